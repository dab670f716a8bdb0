// The order that guests keep in lanes and streets. road.tests has those who leave the road in
// single file.

import ../group { Guest }
import ../route { Light, Stretch, Window }
import ./helpers {
  activities_of, fond_of, keep_on, lost_at, places_of, silent_tour, wait_until, walk_to,
}

test "a group gathers in rows as wide as the street" {
  guests = List.filled(5, Guest {})
  for (abreast, places) in [
    (1, [920, 840, 760, 680, 600]),
    (2, [920, 920, 840, 840, 760]),
    (9, [920, 920, 920, 920, 920]),
  ] {
    var tour = silent_tour([Stretch { length: 1000, abreast }], guests)
    keep_on(edit tour, :walk(100), 30)
    expect places_of(tour) == places
  }
}

test "a slow guest holds up a lane, and is passed in a wider street" {
  guests = [Guest { pace: 50 }, Guest { pace: 200 }]
  var lane = silent_tour([Stretch { length: 9000, abreast: 1 }], guests)
  keep_on(edit lane, :walk(300), 21)
  expect places_of(lane) == [1000, 870]

  var street = silent_tour([Stretch { length: 9000, abreast: 2 }], guests)
  keep_on(edit street, :walk(300), 21)
  expect places_of(street) == [1000, 4000]
}

test "a group stretches as it files into a lane" {
  stretches = [Stretch { length: 1000, abreast: 4 }, Stretch { length: 9000, abreast: 1 }]
  var tour = silent_tour(stretches, List.filled(4, Guest { pace: 100 }))
  keep_on(edit tour, :walk(200), 11)
  expect places_of(tour) == [1000, 1000, 1000, 1000]

  keep_on(edit tour, :walk(200), 10)
  expect places_of(tour) == [2000, 1820, 1640, 1460]
}

test "guests go up narrow stairs in the order they reached them, however they're listed" {
  stretches = [
    Stretch { length: 600, abreast: 4 },
    Stretch { length: 1000, abreast: 1, ground: :stairs },
  ]

  for (paces, places) in [
    ([150, 120, 100, 90], [1520, 1440, 1360, 1280]),
    ([90, 100, 120, 150], [1280, 1360, 1440, 1520]),
  ] {
    var tour = silent_tour(stretches, paces.map(pace => Guest { pace }))
    keep_on(edit tour, :walk(300), 60)
    expect places_of(tour) == places
  }
}

test "a lost guest doesn't block the lane" {
  stretches = [
    Stretch { length: 1000, abreast: 1, ends_in_junction: true },
    Stretch { length: 9000 },
  ]
  var tour = silent_tour(stretches, [Guest {}, Guest {}])
  keep_on(edit tour, :walk(9000), 20)
  expect tour.wrong_turns().map(lost => lost.guest) == [0, 1]
}

test "guests who wait at the mouth of a lane show its light, and keep their order" {
  stretches = [
    Stretch { length: 600 },
    Stretch { length: 1000, abreast: 1, ground: :crossing(Light { green: 2, red: 20 }) },
  ]

  var tour = silent_tour(stretches, [Guest { pace: 100 }, Guest { pace: 150 }])
  keep_on(edit tour, :walk(600), 2)
  wait_until(edit tour, 10)
  keep_on(edit tour, :walk_back(600), 2)
  expect tour.scene().guide == 0 and activities_of(tour) == [:at_red_light, :at_red_light]

  wait_until(edit tour, 23)
  expect places_of(tour) == [600, 600] and activities_of(tour) == [:standing, :standing]

  walk_to(edit tour, 1600)
  wait_until(edit tour, 200)
  expect places_of(tour) == [1440, 1520]
}

test "a guest who leaves a window at the mouth of a lane goes behind those who were waiting" {
  stretches = [
    Stretch { length: 200, windows: [Window { at: 200, wares: "books" }] },
    Stretch { length: 1000, abreast: 1, ground: :crossing(Light { green: 3, red: 20 }) },
  ]

  var tour = silent_tour(stretches, [fond_of("books", 10), Guest { pace: 50 }])
  keep_on(edit tour, :walk(1000), 23)
  expect places_of(tour) == [200, 200] and activities_of(tour) == [:at_red_light, :at_red_light]

  keep_on(edit tour, :wait, 1)
  expect places_of(tour) == [200, 250]
}

test "a guest who gets back goes behind those who are waiting, and passes the window there" {
  windows = [Window { at: 1000, wares: "books" }]
  stretches = [
    Stretch { length: 1000, windows, ends_in_junction: true },
    Stretch { length: 9000, abreast: 1, sight: 1000 },
  ]

  var tour = silent_tour(stretches, [fond_of("books", 90), Guest { pace: 50 }])
  keep_on(edit tour, :walk(500), 12)
  keep_on(edit tour, :walk_back(9000), 1)
  keep_on(edit tour, :wait, 17)
  keep_on(edit tour, :walk(80), 1)
  keep_on(edit tour, :call(90), 1)
  keep_on(edit tour, :wait, 10)
  expect places_of(tour) == [1000, 1000] and activities_of(tour) == [:standing, :standing]
  expect tour.wrong_turns() == [lost_at(0, 0, 11, got_back: 40)]

  keep_on(edit tour, :walk(100), 5)
  expect places_of(tour) == [1070, 1200] and activities_of(tour) == [:walking, :walking]
}
