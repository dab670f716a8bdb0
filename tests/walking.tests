// Paces, borders, stairs and lights, for the guide and for guests.

import ../group { Guest }
import ../route { Ground, Light, Stretch }
import ../stories { Story }
import ../tour { Scene, Tour }
import ./helpers {
  activities_of, keep_on, passages_heard, places_of, silent_tour, speak, wait_until,
}

test "the guide waits for green, takes stairs at half pace and stops at the end" {
  var tour = silent_tour(
    [
      Stretch { length: 100, ground: :crossing(Light { green: 5, red: 1, offset: 5 }) },
      Stretch { length: 100, ground: :stairs },
    ],
    [],
  )

  expect tour.scene() == Scene { time: 0, guide: 0, guests: [], red_lights: [0] }
  expect tour.step(:walk(120)) == :held_at_light
  expect tour.step(:walk(120)) == :walked and tour.scene().guide == 100
  expect tour.step(:wait) == :waited and tour.scene().guide == 100
  expect tour.step(:walk(120)) == :walked and tour.scene().guide == 160
  expect tour.step(:walk(120)) == :walked
  expect tour.scene() == Scene { time: 5, guide: 200, guests: [], red_lights: [] }
  expect tour.step(:walk(120)) == :at_end
}

test "walking back obeys the light at the far curb, the stairs and the start" {
  street = Stretch { length: 1000 }
  road = Stretch { ..street, ground: :crossing(Light { green: 30, red: 30 }) }
  var tour = silent_tour([street, Stretch { length: 300, ground: :stairs }, road, street], [])
  keep_on(edit tour, :walk(500), 7)
  expect tour.scene().guide == 2800

  wait_until(edit tour, 30)
  expect tour.step(:walk_back(500)) == :walked and tour.scene().guide == 2300
  for _ in 31..=59 {
    expect tour.step(:walk_back(500)) == :held_at_light and tour.scene().guide == 2300
  }

  for place in [1800, 1300, 1050, 1000, 500, 0] {
    expect tour.step(:walk_back(500)) == :walked and tour.scene().guide == place
  }

  expect tour.step(:walk_back(500)) == :at_start and tour.scene().time == 67
}

test "the guide's pace on stairs is rounded up, so even the slowest makes headway" {
  for (pace, climbed) in [(1, 1), (2, 1), (121, 61)] {
    var tour = silent_tour([Stretch { length: 500, ground: :stairs }], [])
    expect tour.step(:walk(pace)) == :walked and tour.scene().guide == climbed
  }
}

test "the guide's pace back down the stairs is rounded up too" {
  for (pace, descended) in [(1, 1), (2, 1), (121, 61)] {
    var tour = silent_tour([Stretch { length: 500, ground: :stairs }], [])
    keep_on(edit tour, :walk(1000), 1)
    expect tour.step(:walk_back(pace)) == :walked and tour.scene().guide == 500 - descended
  }
}

test "guests walk at their own paces, and gather behind a guide who waits" {
  var tour = silent_tour([Stretch { length: 5000 }], [Guest { pace: 200 }, Guest { pace: 50 }])
  keep_on(edit tour, :walk(100), 10)
  expect places_of(tour) == [820, 420] and activities_of(tour) == [:walking, :walking]

  keep_on(edit tour, :wait, 11)
  expect places_of(tour) == [920, 920] and activities_of(tour) == [:standing, :standing]
}

test "stairs slow each guest to their own pace for stairs" {
  guests = [Guest { stair_pace: 70 }, Guest { stair_pace: 20 }]
  var tour = silent_tour([Stretch { length: 5000, ground: :stairs }], guests)
  keep_on(edit tour, :walk(400), 11)
  expect places_of(tour) == [700, 200] and activities_of(tour) == [:on_stairs, :on_stairs]
}

test "a guest who's quicker on stairs keeps each pace to its own ground" {
  stretches = [Stretch { length: 100 }, Stretch { length: 5000, ground: :stairs }]
  var tour = silent_tour(stretches, [Guest { pace: 40, stair_pace: 90 }])
  keep_on(edit tour, :walk(400), 3)
  expect places_of(tour) == [60] and activities_of(tour) == [:walking]

  keep_on(edit tour, :walk(400), 3)
  expect places_of(tour) == [280] and activities_of(tour) == [:on_stairs]
}

test "a slow guest falls as far behind on a street in fifty stretches as on one" {
  pieces = each(1, 50)
  stretches = List.filled(pieces, Stretch { length: 10_000 / pieces })
  var tour = Tour.new(stretches, [Guest { pace: 100 }], [Story { passages: [30] }])
  keep_on(edit tour, :walk(130), 77)
  expect tour.scene().guide == 10_000 and places_of(tour) == [7550]

  keep_on(edit tour, speak(0, 0), 30)
  expect passages_heard(tour, 0) == [[12]]
}

fn place_after_one_walk(stretches: [Stretch]) -> Int {
  var tour = silent_tour(stretches, [])
  keep_on(edit tour, :walk(130), 1)
  tour.scene().guide
}

test "a walk goes on past a corner, a change of noise or sight, or the top of a flight" {
  street = [
    Stretch { length: 100 },
    Stretch { length: 10, noise: 70, ends_in_corner: true },
    Stretch { length: 1000, sight: 900 },
  ]

  expect place_after_one_walk(street) == 130
  expect place_after_one_walk(List.filled(2, Stretch { length: 50, ground: :stairs })) == 65
}

test "a walk ends at a junction, a curb, or a change of width or ground" {
  (first, second) = (Stretch { length: 100 }, Stretch { length: 1000 })
  green = Ground.crossing(Light { green: 30, red: 30 })
  for (before, after) in [
    (Stretch { ..first, ends_in_junction: true }, second),
    (first, Stretch { ..second, abreast: 1 }),
    (first, Stretch { ..second, abreast: 4 }),
    (first, Stretch { ..second, ground: :stairs }),
    (first, Stretch { ..second, ground: green }),
    (Stretch { ..first, ground: green }, second),
    (Stretch { ..first, ground: green }, Stretch { ..second, ground: green }),
  ] {
    expect place_after_one_walk([before, after]) == 100
  }

  expect place_after_one_walk([Stretch { length: 50, ground: :stairs }, second]) == 50
}

test "a light that changes splits the group until it's green again" {
  var tour = silent_tour(
    [
      Stretch { length: 500 },
      Stretch { length: 1000, ground: :crossing(Light { green: 8, red: 20 }) },
      Stretch { length: 500 },
    ],
    [Guest {}, Guest { pace: 50 }],
  )

  keep_on(edit tour, :walk(100), 28)
  expect places_of(tour) == [1920, 500] and activities_of(tour) == [:standing, :at_red_light]

  keep_on(edit tour, :wait, 1)
  expect places_of(tour) == [1920, 550]
}

test "the scene lists every light that's red" {
  reds = [1, 3, 2].map(red => Light { green: 1, red, offset: 1 })
  crossings = reds.map(light => Stretch { length: 100, ground: :crossing(light) })
  var tour = silent_tour([Stretch { length: 100 }] + crossings, [])
  expect tour.scene().red_lights == [1, 2, 3]

  keep_on(edit tour, :wait, 1)
  expect tour.scene().red_lights == [2, 3]
}
