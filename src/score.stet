// What the search's scores mean. Only claims and proofs use this.
import ./site { Site }
import ./study { Study, is_within_limit, total_leverage, worst_leverage }

// The number of antennas that leave the mounts that they have today.
pub spec fn move_count(site: Site, arrangement: [Size?]) -> Int {
  claim 0 <= result <= site.antennas.size

  range_list(0, site.antennas.size).sum(antenna => {
    if arrangement.get(antenna) is some(some(mount)) { moves_for(site, antenna, mount) } else { 0 }
  })
}

spec fn moves_for(site: Site, antenna: Int, mount: Size) -> Int {
  found = site.antennas.get(antenna) else return 0
  if found.standing is :movable(home) | :fixed(home) and home != mount { 1 } else { 0 }
}

pub spec fn score_for(site: Site, load: Int, moves: Int) -> Int {
  load * (site.antennas.size + 1) + moves
}

pub spec fn score_of(study: Study, arrangement: [Size?]) -> Int {
  opaque
  score_for(study.site, worst_leverage(study, arrangement), move_count(study.site, arrangement))
}

// It's lighter than the rival, or as light and has no more moves.
pub spec fn is_as_good(study: Study, arrangement: [Size?], rival: [Size?]) -> Bool {
  load = worst_leverage(study, arrangement)
  load < worst_leverage(study, rival)
    or load == worst_leverage(study, rival)
      and move_count(study.site, arrangement) <= move_count(study.site, rival)
}

pub proof fn scores_give_the_order(study: Study, arrangement: [Size?], rival: [Size?]) {
  claim (score_of(study, arrangement) <= score_of(study, rival))
    == is_as_good(study, arrangement, rival)
}

pub proof fn scores_show_an_overload(study: Study, arrangement: [Size?]) {
  claim (score_of(study, arrangement) < score_for(study.site, study.site.load_limit + 1, 0))
    == is_within_limit(study, arrangement)
}

// An arrangement's score in each wind.
pub spec fn wind_scores(study: Study, arrangement: [Size?]) -> [Int] {
  opaque

  claim result.size == study.site.winds.size
  claim every score in result { 0 <= score <= score_of(study, arrangement) }
  claim any score in result { score == score_of(study, arrangement) }
  claim if every place in arrangement { place is none } {
    every score in result { score == 0 }
  }

  moves = move_count(study.site, arrangement)
  range_list(0, study.site.winds.size)
    .map(wind => score_for(study.site, total_leverage(study, arrangement, wind), moves))
}

// What one antenna adds to the score in each wind.
pub spec fn antenna_scores(study: Study, antenna: Size, mount: Size) -> [Int] {
  claim result.size == study.site.winds.size and every score in result { score >= 0 }

  range_list(0, study.site.winds.size).map(wind => {
    leverage = study.leverages.get(antenna)?.get(mount)?.get(wind) else 0
    score_for(study.site, leverage, moves_for(study.site, antenna, mount))
  })
}

pub spec fn is_sum(total: [Int], a: [Int], b: [Int]) -> Bool {
  total.size == a.size and a.size == b.size and every i in 0..a.size { total[i] == a[i] + b[i] }
}

pub proof fn placing_adds(study: Study, arrangement: [Size?], antenna: Size, mount: Size) {
  require arrangement.size == study.site.antennas.size
  require antenna < arrangement.size and arrangement[antenna] is none
  claim is_sum(
    wind_scores(study, arrangement.with_item_at(antenna, some(mount))),
    wind_scores(study, arrangement),
    antenna_scores(study, antenna, mount),
  )

  placed = arrangement.with_item_at(antenna, some(mount))
  prove move_count(study.site, placed)
    == move_count(study.site, arrangement) + moves_for(study.site, antenna, mount)
  prove every wind in 0..study.site.winds.size {
    total_leverage(study, placed, wind)
      == total_leverage(study, arrangement, wind)
        + (study.leverages.get(antenna)?.get(mount)?.get(wind) else 0)
  }

  unfold wind_scores(study, placed)
  unfold wind_scores(study, arrangement)
}

pub spec fn are_weights(weights: [Int]) -> Bool {
  weights.sum() > 0 and every weight in weights { weight >= 0 }
}

pub spec fn weighted(scores: [Int], weights: [Int]) -> Int {
  last = scores.last() else return 0
  weighted(scores[..scores.size - 1], weights) + last * (weights.get(scores.size - 1) else 0)
}

pub proof fn weighted_adds(total: [Int], a: [Int], b: [Int], weights: [Int]) {
  require is_sum(total, a, b)
  claim weighted(total, weights) == weighted(a, weights) + weighted(b, weights)

  if not a.is_empty() {
    last = a.size - 1
    weighted_adds(total[..last], a[..last], b[..last], weights)
  }
}

pub proof fn average_is_at_most(scores: [Int], weights: [Int], top: Int) {
  require scores.size <= weights.size and every weight in weights { weight >= 0 }
  require every score in scores { score <= top }
  claim weighted(scores, weights) <= top * weights[..scores.size].sum()

  if not scores.is_empty() { average_is_at_most(scores[..scores.size - 1], weights, top) }
}
