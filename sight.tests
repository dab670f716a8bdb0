import ./route { Stretch }

test "a corner hides people unless one of them is within a meter of it" {
  route = Route.new([Stretch { length: 1000, ends_in_corner: true }, Stretch { length: 2000 }])
  expect horizon(route, 0) == 1100 and horizon(route, 899) == 1100
  expect horizon(route, 900) == 3000 and horizon(route, 1000) == 3000
}

test "a crowd shortens the view into it and out of it, but not up to it or after it" {
  route = Route.new([
    Stretch { length: 2000 },
    Stretch { length: 1000, sight: 500 },
    Stretch { length: 9000 },
  ])

  expect horizon(route, 0) == 2000
  expect horizon(route, 1800) == 2300
  expect horizon(route, 2999) == 3499
  expect horizon(route, 3000) == 8000
}

test "sight is the same both ways" {
  route = Route.new([Stretch { length: 1000, ends_in_corner: true }, Stretch { length: 9000 }])
  for (back, front, is_seen) in [(900, 2000, true), (899, 2000, false), (1000, 6001, false)] {
    expect is_in_sight(route, back, front) == is_seen and is_in_sight(route, front, back) == is_seen
  }
}
