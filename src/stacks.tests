import ./efforts { one_round }
import ./legacy
import ./site { Antenna, Dimensions, Separation, Site, Wind }
import ./verdict { Verdict }

// Ten antennas that all need 6 m from each other, on three faces with a mount every 3 m.
fn tower_verdict(levels: Size) -> Verdict {
  var mounts = List<Mount>(), antennas = List<Antenna>(), separations = List<Separation>()
  for face in 0..3 {
    bearing = site.Degrees.units(1200 * face)
    for level in 0..levels {
      mounts.push(Mount { face: "{face}", bearing, height: Metres.units(20_000 + 3000 * level) })
    }
  }

  for index in 0..10 {
    antennas.push(Antenna {
      name: "{index}",
      tenant: "t",
      dimensions: Dimensions { length: 2, width: Metres.units(300 + 50 * index), depth: 0.2 },
      lowest_height: 0,
      pointing: none,
      standing: :new,
    })

    for first in 0..index {
      separations.push(Separation { first, second: index, distance: 6 })
    }
  }

  winds: List<Wind> = [Wind { from: 0, speed: 35 }, Wind { from: 90, speed: 35 }]
  tower = Site { load_limit: 10_000_000, winds, mounts, antennas, separations }
  verdict.decide(legacy.study_site(tower), one_round(10_000_000))
}

test "a stack that just fits is placed, and one that just doesn't is ruled out" {
  expect tower_verdict(19) is :fits(_)
  expect tower_verdict(18) == :no_room(none)
}

test "a stack's members all need its separation, and are in no other stack" (
  distances: [[u8; 6]; 6],
) {
  spacings = List.filled_by(6, a => List.filled_by(6, b => {
    distance = if a == b { 0 } else { distances[min(a, b)][max(a, b)] % 4 }
    Spacing { lengths: 0, separation: Metres.units(distance) }
  }))

  var seen = Set<Size>()
  for stack in find_stacks(spacings) {
    expect stack.separation > 0
    for index, a in stack.members {
      expect not seen.has(a)
      seen.add(a)
      for b in stack.members[..index] { expect spacings[a][b].separation >= stack.separation }
    }
  }
}
