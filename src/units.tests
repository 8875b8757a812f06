const kn = Unit.kilonewton_metres

test "a load is rounded to the nearest tenth, and a half goes up" {
  expect [0, 49, 50, 949, 950, 22049, 22050, 99950, 4417565].map(load => kn.figure(load))
    == ["0.0", "0.0", "0.1", "0.9", "1.0", "22.0", "22.1", "100.0", "4417.6"]
  expect kn.amount(1_000_000_000_000) == "1000000000.0 kN·m"
}

test "an excess is rounded like a load, but is at least 0.1" {
  expect kn.excess(each(1, 49, 50, 149)) == "0.1 kN·m"
  expect kn.excess(150) == "0.2 kN·m"
}

test "a needed limit is rounded up" {
  expect kn.needed_limit(each(182001, 182049, 182050, 182100)) == "182.1 kN·m"
}

test "an unmet limit is rounded like a load, but stays below the needed one" {
  expect kn.unmet_limit(182049, 182050) == "182.0 kN·m"
  expect kn.unmet_limit(182050, each(182051, 182100)) == "182.0 kN·m"
  expect kn.unmet_limit(182050, 182101) == "182.1 kN·m"
  expect kn.unmet_limit(182050, none) == "182.1 kN·m"
  expect kn.unmet_limit(0, 1) == "0.0 kN·m"
}

test "newton metres aren't rounded" {
  load = each(1, 49, 22049, 1_000_000_000_000)
  unit = Unit.newton_metres
  expect unit.unmet_limit(load, load + 1) == "{load} N·m"
  expect [unit.amount(load), unit.excess(load), unit.needed_limit(load)].all(
    text => text == "{load} N·m"
  )
}
