// Who can be seen, whom guests follow, and head counts.

import ../group { Guest }
import ../route { Stretch, Window }
import ./helpers {
  activities_of, fond_of, keep_on, lost_at, places_of, silent_tour, tour_at_junction, walk_back_to,
  walk_to,
}

test "a guest who can't see the guide follows the furthest guest in sight" {
  guests = [Guest { pace: 10 }, Guest { pace: 50 }, Guest { pace: 80 }, Guest { pace: 200 }]
  var tour = silent_tour([Stretch { length: 9000, abreast: 4, sight: 1000 }], guests)
  keep_on(edit tour, :walk(200), 11)
  expect places_of(tour) == [100, 500, 800, 1920]
  expect tour.scene().guests.map(guest => guest.following)
    == [some(:guest(2)), some(:guest(2)), none, some(:guide)]
  expect tour.head_count() == [3]
}

test "a guest who can only see a window shopper waits behind them" {
  street = Stretch { length: 9000, sight: 1000, windows: [Window { at: 500, wares: "books" }] }
  var tour = silent_tour([street], [fond_of("books", 60), Guest { pace: 50 }])
  keep_on(edit tour, :walk(300), 30)
  expect places_of(tour) == [500, 420] and tour.scene().guests[1].following == some(:guest(0))
}

test "one shopper can get everyone behind them lost, even in a wide street" {
  windows = [Window { at: 1500, wares: "books" }]
  stretches = [
    Stretch { length: 2000, sight: 1000, windows, ends_in_junction: true },
    Stretch { length: 4000, sight: 1000 },
  ]

  for (wares, times) in [("books", [82, 87, 87, 87, 90]), ("hats", List<Int>())] {
    var tour = silent_tour(stretches, [fond_of(wares, 60)] + List.filled(4, Guest { pace: 70 }))
    keep_on(edit tour, :walk(130), 300)
    expect tour.wrong_turns()
      == List.filled_by(times.size, guest => lost_at(guest, 0, times[guest]))
  }
}

test "a head count at a corner sees both streets, and one past it doesn't" {
  stretches = [Stretch { length: 1000, ends_in_corner: true }, Stretch { length: 1000 }]
  var tour = silent_tour(stretches, [Guest { pace: 10 }, Guest {}])
  keep_on(edit tour, :walk(100), 11)
  expect tour.head_count() == [0, 1]

  keep_on(edit tour, :walk(1), 1)
  expect tour.head_count() == [1]
}

test "a guest who's ahead is counted while in sight, and waits even at a junction" {
  var tour = tour_at_junction()
  expect places_of(tour) == [2000]

  walk_back_to(edit tour, 900)
  expect tour.head_count() == [0] and tour.scene().guests[0].following is none

  walk_back_to(edit tour, 899)
  expect tour.head_count() == []

  keep_on(edit tour, :wait, 100)
  expect places_of(tour) == [2000] and activities_of(tour) == [:standing]
  expect tour.scene().guests[0].following is none
  expect tour.wrong_turns() == [] and tour.stragglers(0) == []

  walk_to(edit tour, 2000)
  expect tour.scene().guests[0].following == some(:guide)

  keep_on(edit tour, :walk(130), 2)
  expect places_of(tour) == [2050]
}
