// Stopping at shop windows, and being called away from them.

import ../group { Guest }
import ../route { Stretch, Window }
import ./helpers { activities_of, fond_of, keep_on, places_of, silent_tour, wait_until }

test "a guest stops once at a window that tempts them, and the rest file past" {
  lane = Stretch { length: 9000, abreast: 1, windows: [Window { at: 250, wares: "books" }] }
  var tour = silent_tour([lane], [fond_of("books", 5), fond_of("hats", 5)])
  keep_on(edit tour, :walk(200), 4)
  expect places_of(tour)[0] == 250 and activities_of(tour)[0] == :browsing(5)

  keep_on(edit tour, :walk(200), 5)
  expect places_of(tour) == [250, 620] and activities_of(tour) == [:standing, :walking]

  keep_on(edit tour, :walk(200), 1)
  expect places_of(tour) == [350, 720]
}

test "windows tempt in the order they're reached, and the best of those in one place counts" {
  windows = [
    Window { at: 60, wares: "hats" },
    Window { at: 30, wares: "hats" },
    Window { at: 30, wares: "books" },
  ]

  guest = Guest { temptations: Map.of_pairs([("hats", 1), ("books", 2)]) }
  var tour = silent_tour([Stretch { length: 9000, windows }], [guest])
  keep_on(edit tour, :walk(500), 2)
  expect places_of(tour) == [30] and activities_of(tour) == [:browsing(2)]

  keep_on(edit tour, :wait, 3)
  expect places_of(tour) == [60] and activities_of(tour) == [:browsing(1)]
}

test "a window is placed from the start of its own stretch, and may be at its very end" {
  windows = [Window { at: 250, wares: "books" }, Window { at: 400, wares: "books" }]
  stretches = [Stretch { length: 300 }, Stretch { length: 400, windows }, Stretch { length: 900 }]
  var tour = silent_tour(stretches, [fond_of("books", 2)])
  keep_on(edit tour, :walk(500), 7)
  expect places_of(tour) == [550] and activities_of(tour) == [:browsing(2)]

  keep_on(edit tour, :wait, 4)
  expect places_of(tour) == [700] and activities_of(tour) == [:browsing(2)]

  keep_on(edit tour, :wait, 3)
  expect places_of(tour) == [800] and activities_of(tour) == [:walking]
}

test "a guest stops at a window just past a plain border" {
  shop = Stretch { length: 1000, windows: [Window { at: 20, wares: "books" }] }
  guest = Guest { temptations: Map.of_pairs([("books", 5)]) }
  var tour = silent_tour([Stretch { length: 100 }, shop], [guest])
  keep_on(edit tour, :walk(500), 2)
  expect tour.scene().guide == 1000
  expect places_of(tour) == [120] and activities_of(tour) == [:browsing(5)]
}

test "a shopper who's ahead of the guide finishes browsing, and then waits" {
  street = Stretch { length: 9000, windows: [Window { at: 200, wares: "books" }] }
  var tour = silent_tour([street], [fond_of("books", 5)])
  keep_on(edit tour, :walk(500), 1)
  keep_on(edit tour, :wait, 2)
  keep_on(edit tour, :walk_back(500), 4)
  expect tour.scene().guide == 0 and activities_of(tour) == [:browsing(1)]

  keep_on(edit tour, :wait, 9)
  expect places_of(tour) == [200] and activities_of(tour) == [:standing]
}

test "a call brings the shoppers who hear it away from their window" {
  street = Stretch { length: 3000, windows: [Window { at: 200, wares: "books" }] }
  shopper = Guest { temptations: Map.of_pairs([("books", 90)]) }
  var tour = silent_tour([street], [shopper, Guest { ..shopper, hearing_loss: 6 }])
  keep_on(edit tour, :walk(500), 2)
  wait_until(edit tour, 10)
  expect tour.step(:call(73)) == :called and tour.scene().guide == 1000
  expect places_of(tour) == [200, 200] and activities_of(tour) == [:standing, :browsing(82)]

  keep_on(edit tour, :wait, 1)
  expect places_of(tour) == [330, 200]
}

test "a call doesn't keep a guest from a window, and reaches a shopper who's ahead" {
  street = Stretch { length: 3000, windows: [Window { at: 200, wares: "books" }] }
  var tour = silent_tour([street], [fond_of("books", 90)])
  keep_on(edit tour, :walk(500), 2)
  keep_on(edit tour, :call(100), 1)
  expect places_of(tour) == [200] and activities_of(tour) == [:browsing(90)]

  keep_on(edit tour, :walk_back(1000), 1)
  keep_on(edit tour, :call(60), 1)
  expect activities_of(tour) == [:browsing(88)]

  keep_on(edit tour, :call(61), 1)
  expect activities_of(tour) == [:standing]
}
