// A site together with the leverage that each antenna would have on each mount in each wind.
import ./site { Arrangement, Leverage, Site }

pub type Study { pub readonly site: Site, pub readonly leverages: List<List<List<Leverage>>> }
  claim is_complete(@site, @leverages)

pub fn is_complete(site: Site, leverages: [List<List<Leverage>>]) -> Bool {
  leverages.size == site.antennas.size and leverages.all(by_mount => {
    by_mount.size == site.mounts.size and by_mount.all(by_wind => by_wind.size == site.winds.size)
  })
}

// Returns none unless there's exactly one leverage for each antenna, mount and wind.
pub fn Study.of(take site: Site, take leverages: List<List<List<Leverage>>>) -> Study? {
  if is_complete(site, leverages) { Study { site, leverages } } else { none }
}

// Returns the load on the mast in one wind. An antenna with no mount adds nothing.
pub fn Study.load(self, arrangement: Arrangement, wind: Size) -> Int {
  var total = 0
  for antenna, place in arrangement {
    if place is some(mount) { total += @leverages[antenna][mount][wind] }
  }

  total
}

pub fn Study.worst_load(self, arrangement: Arrangement) -> Int {
  var worst = 0
  for wind in 0..@site.winds.size { worst = max(worst, @load(arrangement, wind)) }
  worst
}
