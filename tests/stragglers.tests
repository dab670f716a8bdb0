// Who's reported as a straggler, and in what order.

import ../group { Guest }
import ../route { Light, Stretch, Window }
import ../tour { Straggler }
import ./helpers { fond_of, forked_route, keep_on, silent_tour }

test "stragglers come furthest first, and stop being stragglers once they're lost" {
  var tour = silent_tour(forked_route(), [Guest { pace: 100 }, Guest { pace: 10 }])
  keep_on(edit tour, :walk(500), 6)
  near = Straggler { guest: 0, behind: 2500, activity: :walking }
  far = Straggler { guest: 1, behind: 2950, activity: :walking }
  expect tour.stragglers(2499) == [far, near] and tour.stragglers(2500) == [far]

  keep_on(edit tour, :wait, 6)
  expect tour.stragglers(0).map(straggler => straggler.guest) == [1]
}

test "stragglers who are equally far behind are in the order of the guest list" {
  guests = [100, 50, 100, 50].map(pace => Guest { pace })
  var tour = silent_tour([Stretch { length: 5000, abreast: 4 }], guests)
  keep_on(edit tour, :walk(500), 5)
  expect tour.stragglers(1000).map(straggler => (straggler.guest, straggler.behind))
    == [(1, 2300), (3, 2300), (0, 2100), (2, 2100)]
}

test "each straggler is reported with what they're doing" {
  stretches = [
    Stretch { length: 200, abreast: 9, windows: [Window { at: 50, wares: "books" }] },
    Stretch { length: 100, abreast: 9, ground: :stairs },
    Stretch { length: 1000, ground: :crossing(Light { green: 3, red: 60 }) },
  ]

  guests = [Guest {}, Guest { stair_pace: 1 }, fond_of("books", 60), Guest { pace: 1 }]
  var tour = silent_tour(stretches, guests)
  keep_on(edit tour, :walk(1000), 10)
  expect tour.stragglers(0) == [
    Straggler { guest: 3, behind: 1291, activity: :walking },
    Straggler { guest: 2, behind: 1250, activity: :browsing(52) },
    Straggler { guest: 1, behind: 1093, activity: :on_stairs },
    Straggler { guest: 0, behind: 1000, activity: :at_red_light },
  ]
}
