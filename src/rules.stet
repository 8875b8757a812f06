// The rules about where antennas may go. The spec functions at the end state them a second time,
// for the claims, and are kept apart from the code on purpose.
import ./site { Antenna, Arrangement, Bearing, Degrees, Metres, Mount, Separation, Site }

pub type MountFault = moved | too_low | misaimed
pub type PairFault = shared_mount | overlapping | too_close

// A broken rule, with the indexes of the antennas that break it.
pub type Breach = unplaced(Size) | unsuitable(Size, MountFault) | clash(Size, Size, PairFault)

fn angle_between(a: Bearing, b: Bearing) -> Degrees {
  turn = (a - b).abs()
  min(turn, 360 - turn)
}

fn has_mount_fault(site: Site, antenna: Antenna, mount: Size, fault: MountFault) -> Bool {
  require mount < site.mounts.size
  claim result == breaks_mount_rule(antenna, mount, site.mounts[mount], fault)

  Mount { height, bearing, .. } = site.mounts[mount]
  match fault {
    :moved => antenna.standing is :fixed(home) and mount != home
    :too_low => height < antenna.lowest_height
    :misaimed => {
      antenna.pointing is some(wanted) and angle_between(bearing, wanted.bearing) > wanted.tolerance
    }
  }
}

// Says whether an antenna could have a mount if it were alone on the mast.
pub fn is_suitable(site: Site, antenna: Antenna, mount: Size) -> Bool {
  require mount < site.mounts.size
  claim result == suits(antenna, mount, site.mounts[mount])

  not MountFault.all.any(fault => has_mount_fault(site, antenna, mount, fault))
}

// How far apart two antennas have to be, wherever they go.
pub data Spacing {
  lengths: Metres,     // their two lengths together
  separation: Metres,  // the greatest that's listed for them, in either order, or 0
}

pub fn spacing(site: Site, a: Size, b: Size) -> Spacing {
  require a < site.antennas.size and b < site.antennas.size
  claim is_spacing(site, a, b, result)

  var separation: Metres = 0
  for listed in site.separations {
    if listed.first == a and listed.second == b or listed.first == b and listed.second == a {
      separation = max(separation, listed.distance)
    }
  }

  lengths: Metres = site.antennas[a].dimensions.length + site.antennas[b].dimensions.length
  Spacing { lengths, separation }
}

inline fn Spacing.has_fault(self, mounts: [Mount], a: Size, b: Size, fault: PairFault) -> Bool {
  gap: Metres = (mounts[a].height - mounts[b].height).abs()
  match fault {
    :shared_mount => a == b
    :overlapping => a != b and gap * 2 < @lengths and mounts[a].face == mounts[b].face
    :too_close => gap < @separation
  }
}

// Says whether the two antennas may have these two mounts.
pub fn Spacing.allows(self, mounts: [Mount], a: Size, b: Size) -> Bool {
  not @has_fault(mounts, a, b, :shared_mount)
    and not @has_fault(mounts, a, b, :overlapping)
    and not @has_fault(mounts, a, b, :too_close)
}

fn mount_breaches(site: Site, antenna: Size, mount: Size) -> List<Breach> {
  require antenna < site.antennas.size and mount < site.mounts.size
  claim every breach: Breach {
    result.has(breach)
      == (breach is :unsuitable(named, fault)
        and named == antenna
        and breaks_mount_rule(site.antennas[antenna], mount, site.mounts[mount], fault))
  }

  claim result.is_empty() == suits(site.antennas[antenna], mount, site.mounts[mount])

  MountFault.all
    .filter(fault => has_mount_fault(site, site.antennas[antenna], mount, fault))
    .map(fault => Breach.unsuitable(antenna, fault))
}

fn pair_breaches(site: Site, a: Size, mount_a: Size, b: Size, mount_b: Size) -> List<Breach> {
  require a < site.antennas.size and b < site.antennas.size
  require mount_a < site.mounts.size and mount_b < site.mounts.size
  claim every breach: Breach {
    result.has(breach)
      == (breach is :clash(first, second, fault)
        and (first, second) == (a, b)
        and breaks_pair_rule(site, a, mount_a, b, mount_b, fault))
  }

  claim result.is_empty() == are_apart(site, a, mount_a, b, mount_b)

  needed = spacing(site, a, b)
  PairFault.all
    .filter(fault => needed.has_fault(site.mounts, mount_a, mount_b, fault))
    .map(fault => Breach.clash(a, b, fault))
}

pub fn breaches(site: Site, arrangement: Arrangement) -> List<Breach> {
  require site.can_hold(arrangement)
  claim result.is_empty() == keeps_rules(site, arrangement)

  // It lists every rule that's broken, and no other.
  claim every breach: Breach { result.has(breach) == is_real(site, arrangement, breach) }

  var found = List<Breach>()
  for antenna, place in arrangement {
    invariant every breach: Breach {
      found.has(breach) == (is_real(site, arrangement, breach) and last_antenna(breach) < antenna)
    }

    mount = place else {
      found.push(:unplaced(antenna))
      continue
    }

    found.append(mount_breaches(site, antenna, mount))
    for other in 0..antenna {
      invariant every breach: Breach {
        found.has(breach)
          == (is_real(site, arrangement, breach)
            and last_antenna(breach) <= antenna
            and (if breach is :clash(a, b, _) and b == antenna { a < other }))
      }

      other_mount = arrangement[other] else continue
      found.append(pair_breaches(site, other, other_mount, antenna, mount))
    }
  }

  found
}

spec fn last_antenna(breach: Breach) -> Int {
  match breach {
    :unplaced(antenna) | :unsuitable(antenna, _) | :clash(_, antenna, _) => antenna
  }
}

// Every antenna has a mount that suits it, and is far enough from every other antenna.
pub spec fn keeps_rules(site: Site, arrangement: [Size?]) -> Bool {
  arrangement.size == site.antennas.size and every a in 0..arrangement.size {
    arrangement[a] is some(mount)
      and mount < site.mounts.size
      and suits(site.antennas[a], mount, site.mounts[mount])
      and every b in 0..a {
        if arrangement[b] is some(other) { are_apart(site, b, other, a, mount) }
      }
  }
}

pub spec fn suits(antenna: Antenna, index: Size, mount: Mount) -> Bool {
  (if antenna.standing is :fixed(home) { index == home })
    and mount.height >= antenna.lowest_height
    and (if antenna.pointing is some(wanted) {
      any turns in -1..=1 {
        (mount.bearing.units - wanted.bearing.units + 3600 * turns).abs() <= wanted.tolerance.units
      }
    })
}

pub spec fn are_apart(site: Site, a: Size, mount_a: Size, b: Size, mount_b: Size) -> Bool {
  here = site.mounts.get(mount_a) else return false
  there = site.mounts.get(mount_b) else return false
  first = site.antennas.get(a) else return false
  second = site.antennas.get(b) else return false
  lengths = first.dimensions.length.units + second.dimensions.length.units
  gap = (here.height.units - there.height.units).abs()

  mount_a != mount_b
    and (if here.face == there.face { 2 * gap >= lengths })
    and every listed in site.separations {
      if (listed.first, listed.second) == (a, b) or (listed.first, listed.second) == (b, a) {
        gap >= listed.distance.units
      }
    }
}

// Two antennas that point the same way are at different heights, and don't overlap. This goes by
// where the mounts are, and not by their faces' names.
pub spec fn has_own_places(site: Site, arrangement: [Size?]) -> Bool {
  every a in 0..arrangement.size {
    every b in 0..a {
      if arrangement[a] is some(mount_a) and arrangement[b] is some(mount_b) {
        site.mounts.get(mount_a) is some(here)
          and site.mounts.get(mount_b) is some(there)
          and site.antennas.get(a) is some(first)
          and site.antennas.get(b) is some(second)
          and if here.bearing == there.bearing {
            here.height != there.height
              and 2 * (here.height.units - there.height.units).abs()
                >= first.dimensions.length.units + second.dimensions.length.units
          }
      }
    }
  }
}

pub spec fn is_spacing(site: Site, a: Size, b: Size, needed: Spacing) -> Bool {
  first = site.antennas.get(a) else return false
  second = site.antennas.get(b) else return false

  needed.lengths.units == first.dimensions.length.units + second.dimensions.length.units
    and needed.separation >= 0
    and (every listed in site.separations {
      if is_between(listed, a, b) { listed.distance <= needed.separation }
    })
    and (needed.separation == 0 or any listed in site.separations {
      is_between(listed, a, b) and listed.distance == needed.separation
    })
}

spec fn is_between(listed: Separation, a: Size, b: Size) -> Bool {
  (listed.first, listed.second) == (a, b) or (listed.first, listed.second) == (b, a)
}

// The arrangement does break this rule. A clash names the earlier antenna first.
pub spec fn is_real(site: Site, arrangement: [Size?], breach: Breach) -> Bool {
  match breach {
    :unplaced(a) => a < arrangement.size and arrangement[a] is none
    :unsuitable(a, fault) => {
      a < arrangement.size
        and arrangement[a] is some(index)
        and site.antennas.get(a) is some(antenna)
        and site.mounts.get(index) is some(mount)
        and breaks_mount_rule(antenna, index, mount, fault)
    }
    :clash(a, b, fault) => {
      a < b < arrangement.size
        and arrangement[a] is some(mount_a)
        and arrangement[b] is some(mount_b)
        and breaks_pair_rule(site, a, mount_a, b, mount_b, fault)
    }
  }
}

spec fn breaks_mount_rule(antenna: Antenna, index: Size, mount: Mount, fault: MountFault) -> Bool {
  match fault {
    :moved => antenna.standing is :fixed(home) and index != home
    :too_low => mount.height < antenna.lowest_height
    :misaimed => antenna.pointing is some(wanted) and every turns in -1..=1 {
      (mount.bearing.units - wanted.bearing.units + 3600 * turns).abs() > wanted.tolerance.units
    }
  }
}

spec fn breaks_pair_rule(
  site: Site,
  a: Size,
  mount_a: Size,
  b: Size,
  mount_b: Size,
  fault: PairFault,
) -> Bool {
  here = site.mounts.get(mount_a) else return false
  there = site.mounts.get(mount_b) else return false
  first = site.antennas.get(a) else return false
  second = site.antennas.get(b) else return false
  lengths = first.dimensions.length.units + second.dimensions.length.units
  gap = (here.height.units - there.height.units).abs()

  match fault {
    :shared_mount => mount_a == mount_b
    :overlapping => mount_a != mount_b and here.face == there.face and 2 * gap < lengths
    :too_close => any listed in site.separations {
      is_between(listed, a, b) and gap < listed.distance.units
    }
  }
}
