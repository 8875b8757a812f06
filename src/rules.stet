// The rules about where antennas may go. The spec functions at the end state them a second time,
// for the claims, and are kept apart from the code on purpose.
import ./site { Antenna, Arrangement, Bearing, Degrees, Metres, Mount, Site }

pub type MountFault = moved | too_low | misaimed
pub type PairFault = shared_mount | overlapping | too_close

// A broken rule, with the indexes of the antennas that break it.
pub type Breach = unplaced(Size) | unsuitable(Size, MountFault) | clash(Size, Size, PairFault)

fn angle_between(a: Bearing, b: Bearing) -> Degrees {
  turn = (a - b).abs()
  min(turn, 360 - turn)
}

// Says why an antenna can't have a mount, even if it's alone on the mast.
pub fn mount_fault(site: Site, antenna: Antenna, mount: Size) -> MountFault? {
  require mount < site.mounts.size
  claim (result is none) == suits(antenna, mount, site.mounts[mount])

  Mount { height, bearing, .. } = site.mounts[mount]
  if antenna.standing is :fixed(home) and mount != home { return :moved }
  if height < antenna.lowest_height { return :too_low }
  if antenna.pointing is some(wanted)
      and angle_between(bearing, wanted.bearing) > wanted.tolerance {
    return :misaimed
  }

  none
}

pub data Placement { antenna: Size, mount: Size }

// Says why two different antennas can't both have these mounts.
pub fn pair_fault(site: Site, a: Placement, b: Placement) -> PairFault? {
  require a.antenna < site.antennas.size and b.antenna < site.antennas.size
  require a.mount < site.mounts.size and b.mount < site.mounts.size
  claim (result is none) == are_apart(site, a.antenna, a.mount, b.antenna, b.mount)

  if a.mount == b.mount { return :shared_mount }

  gap: Metres = (site.mounts[a.mount].height - site.mounts[b.mount].height).abs()
  lengths: Metres =
    site.antennas[a.antenna].dimensions.length + site.antennas[b.antenna].dimensions.length
  if gap * 2 < lengths and site.mounts[a.mount].face == site.mounts[b.mount].face {
    return :overlapping
  }

  if gap < separation(site, a.antenna, b.antenna) { :too_close } else { none }
}

// Returns the greatest separation that's listed for two antennas, in either order, or 0.
pub fn separation(site: Site, a: Size, b: Size) -> Metres {
  var greatest: Metres = 0
  for listed in site.separations {
    if listed.first == a and listed.second == b or listed.first == b and listed.second == a {
      greatest = max(greatest, listed.distance)
    }
  }

  greatest
}

pub fn breaches(site: Site, arrangement: Arrangement) -> List<Breach> {
  require site.can_hold(arrangement)
  claim result.is_empty() == keeps_rules(site, arrangement)

  var found = List<Breach>()
  for antenna, place in arrangement {
    mount = place else {
      found.push(:unplaced(antenna))
      continue
    }

    if mount_fault(site, site.antennas[antenna], mount) is some(fault) {
      found.push(:unsuitable(antenna, fault))
    }

    for other in 0..antenna {
      earlier = Placement { antenna: other, mount: arrangement[other] else continue }
      if pair_fault(site, earlier, Placement { antenna, mount }) is some(fault) {
        found.push(:clash(other, antenna, fault))
      }
    }
  }

  found
}

// Every antenna has a mount that suits it, and is far enough from every other antenna.
pub spec fn keeps_rules(site: Site, arrangement: [Size?]) -> Bool {
  arrangement.size == site.antennas.size and every a in 0..arrangement.size {
    arrangement[a] is some(mount)
      and mount < site.mounts.size
      and suits(site.antennas[a], mount, site.mounts[mount])
      and every b in 0..a {
        if arrangement[b] is some(other) { are_apart(site, b, other, a, mount) }
      }
  }
}

pub spec fn suits(antenna: Antenna, index: Size, mount: Mount) -> Bool {
  (if antenna.standing is :fixed(home) { index == home })
    and mount.height >= antenna.lowest_height
    and (if antenna.pointing is some(wanted) {
      any turns in -1..=1 {
        (mount.bearing.units - wanted.bearing.units + 3600 * turns).abs() <= wanted.tolerance.units
      }
    })
}

pub spec fn are_apart(site: Site, a: Size, mount_a: Size, b: Size, mount_b: Size) -> Bool {
  here = site.mounts.get(mount_a) else return false
  there = site.mounts.get(mount_b) else return false
  first = site.antennas.get(a) else return false
  second = site.antennas.get(b) else return false
  lengths = first.dimensions.length.units + second.dimensions.length.units
  gap = (here.height.units - there.height.units).abs()

  mount_a != mount_b
    and (if here.face == there.face { 2 * gap >= lengths })
    and every listed in site.separations {
      if (listed.first, listed.second) == (a, b) or (listed.first, listed.second) == (b, a) {
        gap >= listed.distance.units
      }
    }
}
