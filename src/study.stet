// A site together with the leverage that each antenna would have on each mount in each wind.
import ./rules
import ./site { Arrangement, Leverage, Site }

pub type Study { pub readonly site: Site, pub readonly leverages: List<List<List<Leverage>>> }
  claim is_complete(@site, @leverages)

fn is_complete(site: Site, leverages: [List<List<Leverage>>]) -> Bool {
  leverages.size == site.antennas.size and leverages.all(by_mount => {
    by_mount.size == site.mounts.size and by_mount.all(by_wind => by_wind.size == site.winds.size)
  })
}

// Returns none unless there's exactly one leverage for each antenna, mount and wind.
pub fn Study.of(take site: Site, take leverages: List<List<List<Leverage>>>) -> Study? {
  claim (result is not none) == is_complete(site, leverages)
  claim if result is some(study) { study.site == site and study.leverages == leverages }

  if is_complete(site, leverages) { Study { site, leverages } } else { none }
}

// Returns the load on the mast in one wind. An antenna with no mount adds nothing.
pub fn Study.load(self, arrangement: Arrangement, wind: Size) -> Int {
  require @site.can_hold(arrangement), wind < @site.winds.size
  claim result == total_leverage(self, arrangement, wind)

  var total = 0
  for antenna, place in arrangement {
    if place is some(mount) { total += @leverages[antenna][mount][wind] }
  }

  total
}

pub fn Study.worst_load(self, arrangement: Arrangement) -> Int {
  require @site.can_hold(arrangement)
  claim every wind in 0..@site.winds.size { total_leverage(self, arrangement, wind) <= result }
  claim any wind in 0..@site.winds.size { total_leverage(self, arrangement, wind) == result }
  claim result == worst_leverage(self, arrangement)

  var worst = @load(arrangement, 0)
  for wind in 1..@site.winds.size { worst = max(worst, @load(arrangement, wind)) }
  worst
}

// Says whether an arrangement may be offered.
pub fn Study.allows(self, arrangement: Arrangement) -> Bool {
  claim result == (rules.keeps_rules(@site, arrangement) and is_within_limit(self, arrangement))

  @site.can_hold(arrangement)
    and rules.breaches(@site, arrangement).is_empty()
    and @worst_load(arrangement) <= @site.load_limit
}

pub spec fn is_within_limit(study: Study, arrangement: [Size?]) -> Bool {
  every wind in 0..study.site.winds.size {
    total_leverage(study, arrangement, wind) <= study.site.load_limit
  }
}

// The load in the worst wind.
pub spec fn worst_leverage(study: Study, arrangement: [Size?]) -> Int {
  opaque

  claim every wind in 0..study.site.winds.size {
    total_leverage(study, arrangement, wind) <= result
  }

  claim any wind in 0..study.site.winds.size { total_leverage(study, arrangement, wind) == result }

  var worst = total_leverage(study, arrangement, 0)
  for wind in 1..study.site.winds.size {
    worst = max(worst, total_leverage(study, arrangement, wind))
  }

  worst
}

pub spec fn total_leverage(study: Study, arrangement: [Size?], wind: Int) -> Int {
  range_list(0, arrangement.size).sum(antenna => leverage_of(study, arrangement, antenna, wind))
}

spec fn leverage_of(study: Study, arrangement: [Size?], antenna: Int, wind: Int) -> Int {
  place = arrangement.get(antenna) else return 0
  mount = place else return 0
  by_mount = study.leverages.get(antenna) else return 0
  by_wind = by_mount.get(mount) else return 0
  by_wind.get(wind) else 0
}
