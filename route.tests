fn crossing(light: Light) -> Route {
  Route.new([Stretch { length: 250 }, Stretch { length: 900, ground: :crossing(light) }])
}

test "a light is green first, and its offset moves the cycle" {
  leg = crossing(Light { green: 2, red: 3 }).legs[1]
  expect [0, 1, 2, 4, 5].map(time => leg.is_red(time)) == [false, false, true, true, false]

  later = crossing(Light { green: 2, red: 3, offset: 9 }).legs[1]
  expect [0, 1, 2, 3].map(time => later.is_red(time)) == [true, false, false, true]
}

test "a red light holds people at the curb, but not those who are already crossing" {
  route = crossing(Light { green: 1, red: 9 })
  expect route.stride(200, 100, 50, 5) == 250
  expect route.stride(250, 100, 50, 5) == 250
  expect route.stride(250, 100, 50, 10) == 350
  expect route.stride(251, 100, 50, 5) == 351
}

test "a red light holds someone who's walking back at the far curb, and not at the near one" {
  route = crossing(Light { green: 1, red: 9 })
  expect route.stride_back(1150, 100, 50, 5) == 1150
  expect route.stride_back(1150, 100, 50, 10) == 1050
  expect route.stride_back(1149, 100, 50, 5) == 1049
  expect route.stride_back(300, 100, 50, 5) == 250
  expect route.stride_back(250, 100, 50, 5) == 150
}

// Short stretches of every kind, with a light that's red at odd times.
fn some_stretch() -> Stretch {
  Stretch {
    length: 2,
    ground: each(Ground.level, Ground.stairs, Ground.crossing(Light { green: 1, red: 1 })),
    abreast: each(1, 2),
  }
}

test "walking back is walking on along the same streets in reverse" {
  (first, second, third) = (some_stretch(), some_stretch(), some_stretch())
  is_forked = each(false, true)
  route = Route.new([Stretch { ..first, ends_in_junction: is_forked }, second, third])
  mirror = Route.new([third, Stretch { ..second, ends_in_junction: is_forked }, first])
  for from in 0..=6 {
    for pace in 1..=7 {
      for time in 0..2 {
        expect route.stride_back(from, pace, 3, time) == 6 - mirror.stride(6 - from, pace, 3, time)
      }
    }
  }
}

test "a route that can't be walked is refused" {
  expect Route.new([]) fails :empty
  expect Route.new([Stretch { length: max_distance }]).length == max_distance
  expect Route.new([Stretch { length: max_distance }, Stretch { length: 1 }]) fails :too_long

  shop = Stretch { length: 500, windows: [Window { at: 500, wares: "hats" }] }
  expect Route.new([shop, Stretch { ..shop, length: 499 }]) fails :window_past_end(1)
}

test "a refusal says what's wrong with the route" {
  expect "{BadRoute.empty}" == "the route has no stretches"
  expect "{BadRoute.too_long}" == "the route is longer than 40,000 km"
  expect "{BadRoute.window_past_end(3)}" == "stretch 3 has a window past its end"
}
