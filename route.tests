fn crossing(light: Light) -> Route {
  Route.new([Stretch { length: 250 }, Stretch { length: 900, ground: :crossing(light) }])
}

test "a light is green first, and its offset moves the cycle" {
  leg = crossing(Light { green: 2, red: 3 }).legs[1]
  expect [0, 1, 2, 4, 5].map(time => leg.is_red(time)) == [false, false, true, true, false]

  later = crossing(Light { green: 2, red: 3, offset: 9 }).legs[1]
  expect [0, 1, 2, 3].map(time => later.is_red(time)) == [true, false, false, true]
}

test "a red light holds people at the curb, but not those who are already crossing" {
  route = crossing(Light { green: 1, red: 9 })
  expect route.stride(200, 100, 50, 5) == 250
  expect route.stride(250, 100, 50, 5) == 250
  expect route.stride(250, 100, 50, 10) == 350
  expect route.stride(251, 100, 50, 5) == 351
}

test "a route that can't be walked is refused" {
  expect Route.new([]) fails :empty
  expect Route.new([Stretch { length: max_distance }]).length == max_distance
  expect Route.new([Stretch { length: max_distance }, Stretch { length: 1 }]) fails :too_long

  shop = Stretch { length: 500, windows: [Window { at: 500, wares: "hats" }] }
  expect Route.new([shop, Stretch { ..shop, length: 499 }]) fails :window_past_end(1)
}

test "a refusal says what's wrong with the route" {
  expect "{BadRoute.empty}" == "the route has no stretches"
  expect "{BadRoute.too_long}" == "the route is longer than 40,000 km"
  expect "{BadRoute.window_past_end(3)}" == "stretch 3 has a window past its end"
}
