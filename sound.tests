import ./route { Stretch }

test "earshot is within half a percent of doubling every 6 dB, and always grows" {
  for margin in 0..=194 {
    exact = 100.0 * F64(2).pow(F64(margin) / 6.0)
    expect (F64(earshot(margin)) / exact - 1.0).abs() < 0.005
    expect margin == 0 or earshot(margin) > earshot(margin - 1)
  }
}

test "noise and hearing loss both shorten earshot" {
  route = Route.new([Stretch { length: 9000, noise: 50 }])
  expect is_within_earshot(route, 0, 1600, 74, 0) and not is_within_earshot(route, 0, 1601, 74, 0)
  expect is_within_earshot(route, 0, 800, 74, 6) and not is_within_earshot(route, 0, 801, 74, 6)
}

test "a voice that's quieter than the street reaches nobody" {
  route = Route.new([Stretch { length: 9000, noise: 70 }])
  expect is_within_earshot(route, 0, 100, 70, 0) and not is_within_earshot(route, 0, 0, 69, 0)
}

test "traffic drowns a voice from across the street, and at either curb" {
  quiet = Stretch { length: 1000, noise: 40 }
  route = Route.new([quiet, Stretch { length: 500, noise: 70 }, quiet])
  expect not is_within_earshot(route, 990, 1510, 76, 0)
  expect is_within_earshot(route, 0, 999, 76, 0) and not is_within_earshot(route, 0, 1000, 76, 0)
  expect is_within_earshot(route, 1501, 2500, 76, 0)
    and not is_within_earshot(route, 1500, 2500, 76, 0)
}

test "a voice carries as far ahead as behind, over the same noise" {
  route = Route.new([Stretch { length: 1000, noise: 70 }, Stretch { length: 9000, noise: 50 }])
  expect is_within_earshot(route, 3600, 2000, 74, 0)
    and not is_within_earshot(route, 3601, 2000, 74, 0)
  expect is_within_earshot(route, 2000, 1001, 74, 0)
    and not is_within_earshot(route, 2000, 1000, 74, 0)
}
