// Generated sites for the other modules' tests. Each is the same for the same seed.
import random
import ./model
import ./site {
  Antenna, Arrangement, Dimensions, Leverage, Metres, Mount, Outage, Pointing, Separation, Site,
  Standing, Wind,
}
import ./study { Study }

// Masts that are drawn at random, in three sizes.

// Up to five antennas on up to nine mounts, so that every arrangement can be tried.
pub fn small_study(seed: u64) -> Study {
  draw_study(seed, [0, 2, 3, 4, 6, 8, 9], mounts_per_face: (1, 3), antenna_counts: (0, 5))
}

// Eight to ten antennas on 18 to 24 mounts.
pub fn medium_study(seed: u64) -> Study {
  heights = List.filled_by(24, height => height)
  draw_study(seed, heights, mounts_per_face: (6, 8), antenna_counts: (8, 10))
}

// Fourteen to eighteen antennas on 30 to 36 mounts, which a short search seldom settles.
pub fn large_study(seed: u64) -> Study {
  heights = List.filled_by(40, height => height)
  draw_study(seed, heights, mounts_per_face: (10, 12), antenna_counts: (14, 18))
}

// The leverages are arbitrary, so the search can't rely on the stand-in's formula. They're often
// tiny, to make ties.
fn draw_study(
  seed: u64,
  heights: [Int],
  mounts_per_face: (Int, Int),
  antenna_counts: (Int, Int),
) -> Study {
  var rng = random.new(seed), mounts = List<Mount>(), antennas = List<Antenna>()
  for face in 0..3 {
    for height in rng.sample(heights, rng.between(mounts_per_face.0, mounts_per_face.1)) {
      mounts.push(mount_on(face, 3, height))
    }
  }

  var homes = List.filled_by(mounts.size, mount => mount)
  rng.shuffle(edit homes)
  for index in 0..rng.between(antenna_counts.0, antenna_counts.1) {
    standing: Standing = match (homes.pop(), rng.below(8)) {
      (some(home), 0) => :fixed(home)
      (some(home), 1..=5) => :movable(home)
      else => :new
    }

    antennas.push(draw_antenna(edit rng, index, standing))
  }

  var separations = List<Separation>()
  density = if rng.chance(0.4) { 0.7 } else { 0.1 }  // A high one makes stacks.
  for first in 0..antennas.size {
    for second in 0..antennas.size {
      if first != second and rng.chance(density) {
        separations.push(Separation {
          first,
          second,
          distance: metres(rng.below(if density > 0.5 { 4 } else { 5 })),
        })
      }
    }
  }

  winds = List.filled(1 + rng.below(3), Wind { from: 0, speed: 1 })
  scale = if rng.chance(0.5) { 3 } else { 1000 }
  leverages: List<List<List<Leverage>>> =
    antennas.map(_ => mounts.map(_ => winds.map(_ => Leverage(rng.below(scale)))))
  load_limit = rng.below(scale * antennas.size + 1)
  Study.of(Site { load_limit, winds, mounts, antennas, separations }, leverages)
    else panic("the table is complete")
}

fn draw_antenna(edit rng: random.Rng, index: Size, standing: Standing) -> Antenna {
  pointing = Pointing { bearing: site.Degrees.units(rng.below(6) * 600), tolerance: 60 }
  Antenna {
    name: "a{index}",
    tenant: "t",
    dimensions: Dimensions { length: metres(1 + rng.below(3)), width: 1, depth: 1 },
    lowest_height: metres(if rng.chance(0.5) { 0 } else { rng.below(8) }),
    pointing: if rng.chance(0.3) { pointing } else { none },
    standing,
  }
}

// Masts that are built to be hard in one way.

// A mast with a mount every metre, and as many new antennas as its faces hold. They differ in
// length, but each takes up the same number of mounts.
pub fn full_study(seed: u64, extra_antennas: Int) -> Study {
  var rng = random.new(seed), mounts = List<Mount>(), capacity = 0
  mounts_each = rng.between(2, 3)
  face_count = rng.between(1, 4)
  for face in 0..face_count {
    levels = rng.between(1, 12)
    capacity += levels.ceil_div(mounts_each)
    for level in 0..levels { mounts.push(mount_on(face, face_count, level)) }
  }

  rng.shuffle(edit mounts)
  var antennas = List<Antenna>()
  for index in 0..capacity + extra_antennas {
    length = Metres.units(1000 * mounts_each - rng.below(1000))
    antennas.push(Antenna {
      ..plain_antenna(index, 0, :new),
      dimensions: Dimensions { length, width: 1, depth: 1 },
    })
  }

  winds: List<Wind> = [Wind { from: 0, speed: 1 }]
  leverages: List<List<List<Leverage>>> =
    antennas.map(_ => mounts.map(_ => winds.map(_ => Leverage(rng.below(1000)))))
  Study.of(Site { load_limit: 1_000_000, winds, mounts, antennas, separations: [] }, leverages)
    else panic("the table is complete")
}

// The last antenna is new, and needs the top of the mast. So either the long one before it comes
// down the south face, or all the others go one mount down the north face. There's room either way,
// and the costs, the loads and the limit are of any size that's allowed.
pub fn top_filled_study(seed: u64) -> Study {
  var rng = random.new(seed), mounts = List<Mount>(), antennas = List<Antenna>()
  top = 100
  bottom = top - rng.between(1, 80)
  for height in bottom..=top {
    if height > bottom {
      antenna = plain_antenna(antennas.size, height - 1, :movable(mounts.size))
      antennas.push(Antenna { ..antenna, pointing: Pointing { bearing: 0, tolerance: 30 } })
    }

    mounts.push(Mount { face: "N", bearing: 0, height: metres(height) })
  }

  antennas.push(Antenna {
    ..plain_antenna(antennas.size, 0, :movable(mounts.size)),
    dimensions: Dimensions { length: 4, width: 1, depth: 1 },
    pointing: Pointing { bearing: 180, tolerance: 30 },
  })

  for height in [top - 1, top, 0] {
    mounts.push(Mount { face: "S", bearing: 180, height: metres(height) })
  }

  dearest = Int(10).pow(rng.between(0, 9))
  cheapest = if rng.chance(0.5) { dearest } else { rng.between(0, dearest) }
  for edit antenna in antennas { antenna.move_cost = rng.between(cheapest, dearest) }
  antennas.push(plain_antenna(antennas.size, top, :new))

  greatest_limit = 1_000_000_000_000
  heaviest = min(Int(10).pow(rng.between(0, 11)), greatest_limit / antennas.size)
  leverages: List<List<List<Leverage>>> =
    antennas.map(_ => mounts.map(_ => [Leverage(rng.between(0, heaviest))]))
  load_limit = if rng.chance(0.5) { heaviest * antennas.size } else { greatest_limit }
  winds: List<Wind> = [Wind { from: 0, speed: 1 }]
  Study.of(Site { load_limit, winds, mounts, antennas, separations: [] }, leverages)
    else panic("the table is complete")
}

// Every leverage is about as great as it may be, and is 1 less for each mount further down. The
// lowest mount is free, and only the two highest antennas may move.
pub fn heaviest_study(antenna_count: Size) -> Study {
  mounts = List.filled_by(antenna_count + 1, mount => {
    Mount { face: "N", bearing: 0, height: metres(1000 - mount) }
  })

  antennas = List.filled_by(antenna_count, index => {
    plain_antenna(index, 0, if index < 2 { :movable(index) } else { :fixed(index) })
  })

  leverages: List<List<List<Leverage>>> =
    antennas.map(_ => List.filled_by(mounts.size, mount => [Leverage(100_000_000_000 - mount)]))
  winds: List<Wind> = [Wind { from: 0, speed: 1 }]
  Study.of(Site { load_limit: 0, winds, mounts, antennas, separations: [] }, leverages)
    else panic("the table is complete")
}

// Variations on a mast.

// Shares the antennas among three tenants and one whose outage is free. The costs are often tiny,
// to make ties and free moves, and sometimes as great as they may be.
pub fn with_costs(study: Study, seed: u64) -> Study {
  var rng = random.new(~seed), site = copy study.site
  most = [1, 3, 1000, 1_000_000_000][rng.below(4)]
  site.outages = List.filled_by(3, _ => Outage { antennas: [], cost: rng.between(0, most) })
  for index, edit antenna in site.antennas {
    antenna.move_cost = rng.between(0, most)
    if edit site.outages.get(rng.below(4)) is some(outage) { outage.antennas.push(index) }
  }

  Study.of(site, study.leverages) else panic("only the costs changed")
}

pub fn with_limit(study: Study, load_limit: Int) -> Study {
  Study.of(Site { ..study.site, load_limit }, study.leverages) else panic("only the limit changed")
}

pub fn with_today(study: Study, today: Arrangement) -> Study {
  var site = copy study.site
  for index, edit antenna in site.antennas {
    if today[index] == antenna.mount_today() { continue }
    antenna.standing = if today[index] is some(mount) { :movable(mount) } else { :new }
  }

  Study.of(site, study.leverages) else panic("only the antennas' standings changed")
}

// Budgets and limits at which the answer for a small mast changes.

pub fn telling_budgets(study: Study, seed: u64) -> List<Int> {
  around(
    model.every_arrangement(study.site).map(arrangement => model.cost(study.site, arrangement)),
    seed,
  )
}

pub fn telling_limits(study: Study, seed: u64) -> List<Int> {
  around(model.every_arrangement(study.site).map(it => model.load_and_moves(study, it).0), seed)
}

// Nothing, plenty, and some of the values, with one less than each of those.
fn around(values: [Int], seed: u64) -> List<Int> {
  var rng = random.new(seed), chosen: List<Int> = [0, 1_000_000_000_000]
  distinct = Set.of(values).keys()
  for exact in rng.sample(distinct, min(4, distinct.size)) { chosen += [exact, max(exact - 1, 0)] }
  chosen
}

// The parts that the masts are made of.

fn plain_antenna(index: Size, lowest_height: Int, standing: Standing) -> Antenna {
  Antenna {
    name: "a{index}",
    tenant: "t",
    dimensions: Dimensions { length: 1, width: 1, depth: 1 },
    lowest_height: metres(lowest_height),
    pointing: none,
    standing,
  }
}

// The faces are spread evenly round the mast, since no two may have the same bearing.
fn mount_on(face: Int, face_count: Int, height: Int) -> Mount {
  bearing = site.Degrees.units(face * 3600 / face_count)
  Mount { face: "f{face}", bearing, height: metres(height) }
}

fn metres(count: Int) -> Metres { Metres.units(count * 1000) }
