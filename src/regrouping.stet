// On a large site, a depth-first search never gets back to its early choices. Regrouping revisits
// them, by placing a small group of antennas afresh while the rest stay as in the best arrangement.
part of search

const largest_group = 14
const groups_without_gain = 1000
const branchings_per_group = 200  // A group that takes more work than this is given up.

// How far regrouping has got. `misses` counts the groups since the last one that gained anything.
type Regrouping { rng: random.Rng, misses: Int = 0, work_done: Int = 0 }

fn Regrouping.new() -> Regrouping { Regrouping { rng: random.new(1) } }

fn Searcher.regroup(edit self, edit regrouping: Regrouping, empty: Partial, allowance: Int) {
  proved require empty.is_sound(@problem.study) and empty.can_become_any(@problem.study.site)
  claim @follows(old self)

  start_at = @work_left
  while start_at - @work_left < allowance and regrouping.misses < groups_without_gain {
    best = @best else break
    group = choose_group(@problem.study, best, edit regrouping.rng)
    var rest = copy empty
    @work_left -= empty.work(@problem)
    for antenna, place in best {
      invariant rest.is_sound(@problem.study) and rest.can_become(@problem.study.site, best)
      invariant every later in antenna..best.size { rest.arrangement[later] is none }

      if place is some(mount) and not group.has(antenna) { rest.place(@problem, antenna, mount) }
    }

    @tune(edit rest)
    before = (@cutoff, @budget)
    _ = @explore(rest, branchings_per_group * rest.work(@problem))
    regrouping.misses = if (@cutoff, @budget) != before { 0 } else { regrouping.misses + 1 }
  }

  regrouping.work_done += start_at - @work_left
}

// Chooses antennas that are mostly near one another in height, as those get in each other's way.
fn choose_group(study: Study, arrangement: Arrangement, edit rng: random.Rng) -> List<Size> {
  heights = arrangement.filter_map(place => study.site.mounts[try place].height.units)
  centre = rng.choice(heights) else return []
  spread = 1 + rng.below(1 + (heights.max() else centre) - (heights.min() else centre))
  distances = heights.map(height => (height - centre).abs() + rng.below(spread))
  var group = List.filled_by(heights.size, antenna => Size(antenna))
  group.sort_by(antenna => distances[antenna])
  group.truncate(rng.between(2, largest_group))
  group
}
