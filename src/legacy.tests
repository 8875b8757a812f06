// These tests call the real Python module, unless they set its answer.
import random
import ./samples { serra }
import ./site { Degrees, Dimensions, Metres, MetresPerSecond }

test "leverages match sums done by hand, rounded up" {
  leverages = study_site(serra()).leverages

  // FM at N 48 m, with 30 m/s on its front: 0.735 × 900 × 2.4 × 0.4 × 48 = 30481.92.
  expect leverages[1][4][0] == 30482

  // TV at N 60 m, with 32 m/s on its side: 0.735 × 1024 × 3.2 × 0.3 × 60 = 43352.06.
  expect leverages[0][6][1] == 43353

  // Link at SW 54 m, with 38 m/s at 15° to its front:
  // 0.735 × 1444 × 1.2 × (1.2 cos 15° + 0.5 sin 15°) × 54 = 88617.8.
  expect leverages[2][18][3] == 88618
}

// With the wind square on to an antenna, the formula needs no floats, and round numbers often give
// a whole leverage.
test "leverages match exact arithmetic, rounded up" (seed: u64) {
  var rng = random.new(seed), site = serra()
  for edit wind in site.winds {
    wind.from = Degrees.units(900 * rng.below(4))
    wind.speed = MetresPerSecond.units(500 * rng.below(13))
  }

  for edit mount in site.mounts {
    mount.bearing = Degrees.units(900 * rng.below(4))
    mount.height = Metres.units(1000 * rng.below(300))
  }

  leverages = study_site(site).leverages
  for a, antenna in site.antennas {
    Dimensions { length, width, depth } = antenna.dimensions
    for m, mount in site.mounts {
      for w, wind in site.winds {
        across = if (wind.from.units - mount.bearing.units) % 1800 == 0 { width } else { depth }
        speed = wind.speed.units / 100
        billionths = 735 * speed * speed * length.units * across.units * (mount.height.units / 1000)
        expect leverages[a][m][w] == billionths.ceil_div(1_000_000_000)
      }
    }
  }
}

test "the old rule leaves a fixed antenna, and gives each other one the highest free mount" {
  site = serra()
  labels = old_arrangement(site).filter_map(place => site.mounts[try place].label())
  expect labels == ["N 60 m", "N 54 m", "SE 54 m", "SW 54 m", "N 48 m", "SE 48 m"]
}

test "the old rule leaves out the antennas for which there's no mount" {
  site = serra()
  small = Site { ..site, mounts: copy site.mounts[..2], antennas: copy site.antennas[1..4] }
  expect old_arrangement(small) == [1, 0, none]
}

test "a table with a leverage missing is refused" {
  var leverages = copy study_site(serra()).leverages
  match each(0..3) {
    0 => _ = leverages.pop()
    1 => _ = leverages[5].pop()
    else => _ = leverages[5][18].pop()
  }

  Legacy.leverages.answer_next(:ok(leverages))
  expect study_site(serra()) fails LegacyFailure { .. }
}

test "an old arrangement that doesn't fit the site is refused" {
  too_short: Arrangement = [0, 1]
  off_the_mast: Arrangement = [0, 1, 2, 3, 4, 19]
  Legacy.highest_free.answer_next(:ok(each(too_short, off_the_mast)))
  expect old_arrangement(serra()) fails LegacyFailure { .. }
}

test "a Python exception is passed on" {
  Legacy.leverages.answer_next(:failed(glue.LibraryError { message: "division by zero" }))
  expect study_site(serra()) fails LegacyFailure { reason: "division by zero" }
  Legacy.highest_free.answer_next(:failed(glue.LibraryError { message: "no mounts" }))
  expect old_arrangement(serra()) fails LegacyFailure { reason: "no mounts" }
}
