// The rules about where antennas may go. The spec functions at the end state them a second time,
// for the claims, and are kept apart from the code on purpose.
import ./site { Antenna, Arrangement, Bearing, Degrees, Metres, Mount, Site }

pub type MountFault = moved | too_low | misaimed
pub type PairFault = shared_mount | overlapping | too_close

// A broken rule, with the indexes of the antennas that break it.
pub type Breach = unplaced(Size) | unsuitable(Size, MountFault) | clash(Size, Size, PairFault)

fn angle_between(a: Bearing, b: Bearing) -> Degrees {
  turn = (a - b).abs()
  min(turn, 360 - turn)
}

// Says why an antenna can't have a mount, even if it's alone on the mast.
pub fn mount_fault(site: Site, antenna: Antenna, mount: Size) -> MountFault? {
  require mount < site.mounts.size
  claim (result is none) == suits(antenna, mount, site.mounts[mount])

  Mount { height, bearing, .. } = site.mounts[mount]
  if antenna.standing is :fixed(home) and mount != home { return :moved }
  if height < antenna.lowest_height { return :too_low }
  if antenna.pointing is some(wanted)
      and angle_between(bearing, wanted.bearing) > wanted.tolerance {
    return :misaimed
  }

  none
}

// How far apart two antennas have to be, wherever they go.
pub data Spacing {
  lengths: Metres,     // their two lengths together
  separation: Metres,  // the greatest that's listed for them, in either order, or 0
}

pub fn spacing(site: Site, a: Size, b: Size) -> Spacing {
  var separation: Metres = 0
  for listed in site.separations {
    if listed.first == a and listed.second == b or listed.first == b and listed.second == a {
      separation = max(separation, listed.distance)
    }
  }

  lengths: Metres = site.antennas[a].dimensions.length + site.antennas[b].dimensions.length
  Spacing { lengths, separation }
}

// Says why the two antennas can't have these two mounts.
pub fn Spacing.fault(self, mounts: [Mount], a: Size, b: Size) -> PairFault? {
  if a == b { return :shared_mount }

  gap: Metres = (mounts[a].height - mounts[b].height).abs()
  if gap * 2 < @lengths and mounts[a].face == mounts[b].face { return :overlapping }
  if gap < @separation { :too_close } else { none }
}

fn pair_fault(site: Site, a: Size, mount_a: Size, b: Size, mount_b: Size) -> PairFault? {
  require a < site.antennas.size and b < site.antennas.size
  require mount_a < site.mounts.size and mount_b < site.mounts.size
  claim (result is none) == are_apart(site, a, mount_a, b, mount_b)

  spacing(site, a, b).fault(site.mounts, mount_a, mount_b)
}

pub fn breaches(site: Site, arrangement: Arrangement) -> List<Breach> {
  require site.can_hold(arrangement)
  claim result.is_empty() == keeps_rules(site, arrangement)

  var found = List<Breach>()
  for antenna, place in arrangement {
    mount = place else {
      found.push(:unplaced(antenna))
      continue
    }

    if mount_fault(site, site.antennas[antenna], mount) is some(fault) {
      found.push(:unsuitable(antenna, fault))
    }

    for other in 0..antenna {
      other_mount = arrangement[other] else continue
      if pair_fault(site, other, other_mount, antenna, mount) is some(fault) {
        found.push(:clash(other, antenna, fault))
      }
    }
  }

  found
}

// Every antenna has a mount that suits it, and is far enough from every other antenna.
pub spec fn keeps_rules(site: Site, arrangement: [Size?]) -> Bool {
  arrangement.size == site.antennas.size and every a in 0..arrangement.size {
    arrangement[a] is some(mount)
      and mount < site.mounts.size
      and suits(site.antennas[a], mount, site.mounts[mount])
      and every b in 0..a {
        if arrangement[b] is some(other) { are_apart(site, b, other, a, mount) }
      }
  }
}

pub spec fn suits(antenna: Antenna, index: Size, mount: Mount) -> Bool {
  (if antenna.standing is :fixed(home) { index == home })
    and mount.height >= antenna.lowest_height
    and (if antenna.pointing is some(wanted) {
      any turns in -1..=1 {
        (mount.bearing.units - wanted.bearing.units + 3600 * turns).abs() <= wanted.tolerance.units
      }
    })
}

pub spec fn are_apart(site: Site, a: Size, mount_a: Size, b: Size, mount_b: Size) -> Bool {
  here = site.mounts.get(mount_a) else return false
  there = site.mounts.get(mount_b) else return false
  first = site.antennas.get(a) else return false
  second = site.antennas.get(b) else return false
  lengths = first.dimensions.length.units + second.dimensions.length.units
  gap = (here.height.units - there.height.units).abs()

  mount_a != mount_b
    and (if here.face == there.face { 2 * gap >= lengths })
    and every listed in site.separations {
      if (listed.first, listed.second) == (a, b) or (listed.first, listed.second) == (b, a) {
        gap >= listed.distance.units
      }
    }
}
