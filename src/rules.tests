import ./samples { serra }

// Returns what's broken when one antenna's place is changed in an arrangement that's valid. The
// mounts go up in steps of 6 m from 24 m, and the faces N, SE and SW start at 0, 7 and 13.
fn breaches_with(site: Site, antenna: Size, place: Size?) -> List<Breach> {
  var arrangement: Arrangement = [6, 4, 14, 8, 1, 9]
  arrangement[antenna] = place
  breaches(site, arrangement)
}

test "each rule is reported by itself" {
  expect breaches_with(serra(), 0, 6) == []
  expect breaches_with(serra(), 3, none) == [:unplaced(3)]
  expect breaches_with(serra(), 3, 7) == [:unsuitable(3, :too_low)]
  expect breaches_with(serra(), 2, 2) == [:unsuitable(2, :misaimed)]
  expect breaches_with(serra(), 3, 14) == [:clash(2, 3, :shared_mount)]
  expect breaches_with(serra(), 1, 12) == [:clash(0, 1, :too_close)]

  var relaxed = Site { ..serra(), separations: [] }
  relaxed.antennas[0].lowest_height = 54
  expect breaches_with(relaxed, 0, 5) == [:unsuitable(0, :moved)]
}

test "one broken rule doesn't hide another" {
  expect breaches_with(Site { ..serra(), separations: [] }, 0, 5)
    == [:unsuitable(0, :moved), :unsuitable(0, :too_low)]
  expect breaches_with(serra(), 2, 7) == [:unsuitable(2, :too_low), :unsuitable(2, :misaimed)]

  var site = serra()
  site.antennas[0].dimensions.length = 10
  expect breaches_with(site, 1, 5) == [:clash(0, 1, :overlapping), :clash(0, 1, :too_close)]
}

test "the greatest of a pair's separations counts, and may be met exactly" {
  exact = Separation { first: 1, second: 0, distance: 12 }
  greater = Separation { first: 0, second: 1, distance: 12.001 }
  expect breaches_with(Site { ..serra(), separations: [exact] }, 0, 6) == []
  expect breaches_with(Site { ..serra(), separations: [exact, greater, exact] }, 0, 6)
    == [:clash(0, 1, :too_close)]
}

test "antennas on one face may touch, but not overlap" {
  var site = serra()
  site.antennas[3].dimensions.length = 10
  expect breaches_with(site, 3, 8) == []
  site.antennas[3].dimensions.length = 10.001
  expect breaches_with(site, 3, 8) == [:clash(3, 5, :overlapping)]
}

test "angles are measured the short way round" {
  expect angle_between(350, 0) == 10 and angle_between(0.5, 359.5) == 1
  expect angle_between(90, 270) == 180 and angle_between(120, 110) == 10
}
