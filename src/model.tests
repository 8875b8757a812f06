// A slow model that tries every arrangement of a small site. It's written from the words of SPEC.md
// and README.md, and calls none of the program's rules.
import ./goal { Goal }
import ./site { Arrangement, Site }
import ./study { Study }

fn may_add(site: Site, earlier: [Size], mount: Size) -> Bool {
  index = earlier.size
  antenna = site.antennas[index]
  here = site.mounts[mount]
  if earlier.has(mount) or here.height < antenna.lowest_height { return false }
  if antenna.standing is :fixed(home) and home != mount { return false }
  if antenna.pointing is some(wanted) {
    clockwise = (here.bearing.units - wanted.bearing.units).floor_mod(3600)
    if wanted.tolerance.units < clockwise < 3600 - wanted.tolerance.units { return false }
  }

  for other, other_mount in earlier {
    there = site.mounts[other_mount]
    rise = (here.height.units - there.height.units).abs()
    reach = (antenna.dimensions.length.units + site.antennas[other].dimensions.length.units) / 2
    if here.face == there.face and rise < reach { return false }
    for listed in site.separations {
      pair = [listed.first, listed.second]
      if pair.has(index) and pair.has(other) and rise < listed.distance.units { return false }
    }
  }

  true
}

// Returns every arrangement that keeps the placement rules, whatever its load.
pub fn every_arrangement(site: Site) -> List<Arrangement> {
  var found: List<List<Size>> = [[]]
  for _ in site.antennas {
    var longer = List<List<Size>>()
    for start in found {
      for mount in 0..site.mounts.size {
        if may_add(site, start, mount) { longer.push(start + [mount]) }
      }
    }

    found = longer
  }

  found.map(mounts => mounts.map(mount => some(mount)))
}

pub fn load_and_moves(study: Study, arrangement: Arrangement) -> (Int, Int) {
  var loads = List.filled(study.site.winds.size, 0), moves = 0
  for antenna, place in arrangement {
    mount = place else panic("every antenna is placed")
    for wind, edit load in loads { load += study.leverages[antenna][mount][wind] }
    if study.site.antennas[antenna].standing is :movable(home) and home != mount { moves += 1 }
  }

  (loads.max() else panic("a site has a wind"), moves)
}

pub fn cost(site: Site, arrangement: Arrangement) -> Int {
  var total = 0, unpaid = copy site.outages
  for index, antenna in site.antennas {
    if antenna.standing is :new or arrangement[index] == antenna.mount_today() { continue }
    total += antenna.move_cost
    if unpaid.find_where(outage => outage.antennas.has(index)) is some(tenant) {
      total += unpaid.remove(tenant).cost
    }
  }

  total
}

// Each goal's order, with its ties, as README.md gives it. The least is the best.
pub fn rank(study: Study, wanted: Goal, arrangement: Arrangement) -> (Int, Int, Int) {
  (load, moves) = load_and_moves(study, arrangement)
  cost = cost(study.site, arrangement)
  match wanted {
    :lightest => (load, moves, 0)
    :cheapest => (cost, load, moves)
    :within(_) => (load, cost, moves)
  }
}
