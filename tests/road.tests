// Who's in the road on red, and how a call gets them out of it.

import ../group { Activity, Guest }
import ../route { Light, Stretch, Window }
import ../tour { Choice, Tour }
import ./helpers { activities_of, fond_of, keep_on, places_of, silent_tour, wait_until, walk_to }

// Three stretches of 10 m, of which the second is a crossing that's red from 30 to 59 seconds.
fn road_tour(guests: [Guest], windows: [Window] = []) -> Tour {
  street = Stretch { length: 1000 }
  road = Stretch { ..street, ground: :crossing(Light { green: 30, red: 30 }), windows }
  silent_tour([street, road, street], guests)
}

test "a guide who stops a meter past a crossing leaves six of nine in the road while it's red" {
  var tour = road_tour(List.filled(9, Guest {}))
  walk_to(edit tour, 2100)
  for time in [29, 30, 59, 60] {
    wait_until(edit tour, time)
    expect tour.in_the_road() == if 30 <= time < 60 { [3, 4, 5, 6, 7, 8] } else { [] }
  }
}

test "a guest who's exactly at either curb isn't in the road" {
  var near = road_tour(List.filled(9, Guest {}))
  walk_to(edit near, 1160)
  wait_until(edit near, 30)
  expect places_of(near)[..6] == [1080, 1080, 1080, 1000, 1000, 1000]
  expect near.in_the_road() == [0, 1, 2]

  var far = road_tour(List.filled(4, Guest {}))
  walk_to(edit far, 2080)
  wait_until(edit far, 30)
  expect places_of(far) == [2000, 2000, 2000, 1920] and far.in_the_road() == [3]
}

test "a guest who's walking across in good time on red isn't in the road" {
  var tour = road_tour([Guest { pace: 50 }])
  keep_on(edit tour, :walk(130), 30)
  expect tour.scene().red_lights == [1]
  expect places_of(tour) == [1450]
    and activities_of(tour) == [:walking]
    and tour.in_the_road() == []
}

test "a guest who browses on a crossing is in the road once it's red" {
  var tour = road_tour([Guest {}, fond_of("books", 60)], [Window { at: 500, wares: "books" }])
  keep_on(edit tour, :walk(130), 29)
  expect activities_of(tour)[1] is :browsing(_) and tour.in_the_road() == []

  keep_on(edit tour, :wait, 1)
  expect tour.in_the_road() == [1]
}

test "a guide who walks back past a guest on a crossing leaves them in the road" {
  var tour = road_tour([Guest { pace: 50 }])
  keep_on(edit tour, :walk(500), 5)
  wait_until(edit tour, 25)
  keep_on(edit tour, :walk_back(500), 4)
  for time in 29..100 {
    expect places_of(tour) == [1350] and activities_of(tour) == [:standing]
    expect tour.in_the_road() == if time % 60 >= 30 { [0] } else { [] }
    keep_on(edit tour, :wait, 1)
  }
}

test "guests behind a guide who creeps over a crossing are in the road for the rest of the red" {
  var tour = road_tour(List.filled(3, Guest {}))
  keep_on(edit tour, :walk(130), 9)
  expect tour.scene().guide == 1130

  keep_on(edit tour, :walk(1), 21)
  for time in 30..=60 {
    expect tour.scene().time == time and places_of(tour) == List.filled(3, 1040 + time)
    expect activities_of(tour) == List.filled(3, Activity.walking)
    expect tour.in_the_road() == if 32 <= time <= 59 { [0, 1, 2] } else { [] }
    keep_on(edit tour, :walk(1), 1)
  }
}

// The guide has stopped at 1180, with the only guest a meter into the road.
fn tour_paused_on_road() -> Tour {
  var tour = road_tour([Guest {}])
  keep_on(edit tour, :walk(130), 9)
  keep_on(edit tour, :walk(50), 1)
  expect tour.scene().guide == 1180
  tour
}

test "a guest who's led across too slowly is in the road once they're behind 50 cm a second" {
  var tour = tour_paused_on_road()
  wait_until(edit tour, 28)
  for _ in 28..44 {
    keep_on(edit tour, :walk(40), 1)
    expect tour.in_the_road() == []
  }

  expect places_of(tour) == [1700] and activities_of(tour) == [:walking]

  keep_on(edit tour, :walk(40), 1)
  expect places_of(tour) == [1740]
    and activities_of(tour) == [:walking]
    and tour.in_the_road() == [0]

  keep_on(edit tour, :walk(40), 7)
  expect places_of(tour) == [2000] and tour.in_the_road() == []
}

test "a guest who can't walk 50 cm a second isn't in the road while they keep their own pace" {
  var tour = road_tour([Guest { pace: 40 }])
  for time in 1..=60 {
    keep_on(edit tour, :walk(130), 1)
    expect tour.in_the_road() == []
    if time is 30 | 50 {
      expect places_of(tour) == [if time == 30 { 1160 } else { 1960 }]
      expect activities_of(tour) == [:walking]
    }
  }
}

test "a guest who sets off late is in the road until they've made up for it, called or not" {
  var tour = tour_paused_on_road()
  wait_until(edit tour, 39)
  keep_on(edit tour, :walk(500), 3)
  expect tour.scene().guide == 2500

  keep_on(edit tour, each(Choice.wait, Choice.call(90)), 2)
  expect places_of(tour) == [1620]
    and activities_of(tour) == [:walking]
    and tour.in_the_road() == [0]

  wait_until(edit tour, 45)
  expect places_of(tour) == [1750]
    and activities_of(tour) == [:walking]
    and tour.in_the_road() == []
}

test "a guest who's still on a crossing from an earlier red is measured against the present one" {
  street = Stretch { length: 1000 }
  road = Stretch { length: 3000, ground: :crossing(Light { green: 10, red: 20 }) }
  var tour = silent_tour([street, road, street], [Guest {}])
  keep_on(edit tour, :walk(500), 2)
  for (time, place, is_in_the_road) in [(29, 1700, true), (40, 2030, false), (59, 2600, false)] {
    keep_on(edit tour, :walk(30), time - tour.scene().time)
    expect tour.scene().red_lights == [1]
    expect places_of(tour) == [place] and activities_of(tour) == [:walking]
    expect tour.in_the_road() == if is_in_the_road { [0] } else { [] }
  }
}

// A guide who has stopped a meter past the road, with seven of ten guests in it at time 30.
fn crowded_road(last_guest: Guest) -> Tour {
  var tour = road_tour(List.filled(9, Guest {}) + [last_guest])
  keep_on(edit tour, :walk(500), 4)
  keep_on(edit tour, :walk(100), 1)
  wait_until(edit tour, 30)
  expect places_of(tour) == [2020, 2020, 2020, 1940, 1940, 1940, 1860, 1860, 1860, 1780]
  expect tour.in_the_road() == [3, 4, 5, 6, 7, 8, 9]
  tour
}

// What the ten are doing, when three stand past the curb and the other seven do `activity`.
fn three_stand_and_seven(activity: Activity) -> List<Activity> {
  List.filled(3, Activity.standing) + List.filled(7, activity)
}

test "one call brings everyone who hears it out of the road, to bunch up at the far curb" {
  for (hearing_loss, voice) in [(0, 80), (6, 72)] {
    var tour = crowded_road(Guest { hearing_loss })
    expect tour.step(:call(voice)) == :called
    expect places_of(tour) == [2020, 2020, 2020, 2000, 2000, 2000, 1990, 1990, 1990, 1910]
    expect activities_of(tour) == three_stand_and_seven(:walking)

    at_curb = List.filled(3, 2020) + List.filled(7, 2000)
    wait_until(edit tour, 32)
    expect places_of(tour) == at_curb

    wait_until(edit tour, 100)
    expect places_of(tour) == at_curb and activities_of(tour) == three_stand_and_seven(:standing)
    expect tour.in_the_road() == []
  }
}

test "a guest who doesn't hear the call is left in the road" {
  var tour = crowded_road(Guest { hearing_loss: 6 })
  keep_on(edit tour, :call(71), 1)
  expect places_of(tour) == [2020, 2020, 2020, 2000, 2000, 2000, 1990, 1990, 1990, 1780]
  expect activities_of(tour)[..9] == three_stand_and_seven(:walking)[..9]
  expect activities_of(tour)[9] == :standing

  wait_until(edit tour, 32)
  expect places_of(tour)[..9] == List.filled(3, 2020) + List.filled(6, 2000)

  wait_until(edit tour, 40)
  expect places_of(tour) == List.filled(3, 2020) + List.filled(6, 2000) + [1920]
  expect activities_of(tour) == three_stand_and_seven(:standing) and tour.in_the_road() == [9]
}

test "a road that a call has cleared fills again at the next green" {
  var tour = road_tour(List.filled(60, Guest {}))
  keep_on(edit tour, :walk(500), 4)
  keep_on(edit tour, :walk(100), 1)
  wait_until(edit tour, 30)
  expect tour.scene().guide == 2100 and tour.in_the_road().size == 24

  keep_on(edit tour, :call(90), 1)
  wait_until(edit tour, 59)
  expect tour.in_the_road() == []

  wait_until(edit tour, 100)
  expect tour.in_the_road().size == 27
}

// Waits until each time, and expects the only guest to be in that place and doing that.
fn expect_guest(edit tour: Tour, moments: [(Int, Int, Activity)]) {
  for (time, place, activity) in moments {
    wait_until(edit tour, time)
    expect tour.scene().time == time
      and places_of(tour) == [place]
      and activities_of(tour) == [activity]
  }
}

test "a guest who's ahead of the guide is called on to the far curb, and waits there" {
  var tour = road_tour([Guest { pace: 50 }])
  keep_on(edit tour, :walk(500), 5)
  wait_until(edit tour, 25)
  keep_on(edit tour, :walk_back(500), 4)
  wait_until(edit tour, 30)
  expect tour.scene().guide == 500 and places_of(tour) == [1350] and tour.in_the_road() == [0]

  keep_on(edit tour, :call(80), 1)
  expect tour.scene().guests[0].following is none
  expect_guest(edit tour, [
    (31, 1400, :walking),
    (42, 1950, :walking),
    (43, 2000, :walking),
    (100, 2000, :standing),
  ])
}

test "no window stops a guest who's called out of the road, on the way or at the curb" {
  windows = [200, 600, 1000].map(at => Window { at, wares: "books" })
  var tour = road_tour([Guest { ..fond_of("books", 90), pace: 130 }], windows)
  keep_on(edit tour, :walk(500), 6)
  wait_until(edit tour, 20)
  expect places_of(tour) == [1200] and activities_of(tour)[0] is :browsing(_)

  keep_on(edit tour, :call(90), 1)
  expect_guest(edit tour, [
    (21, 1330, :walking),
    (24, 1720, :walking),
    (27, 2000, :walking),
    (28, 2130, :walking),
  ])
}

test "a call takes a guest over one crossing, and not onto the next" {
  (street, light) = (Stretch { length: 1000 }, Light { green: 30, red: 30 })
  first = Stretch { length: 400, ground: :crossing(light) }
  second = Stretch { length: 400, ground: :crossing(Light { ..light, offset: 30 }) }
  var tour = silent_tour([street, first, second, street], [Guest {}])
  keep_on(edit tour, :walk(500), 3)
  wait_until(edit tour, 15)
  keep_on(edit tour, :walk_back(500), 1)
  expect tour.scene().guide == 1000
  expect_guest(edit tour, [(16, 1320, :standing)])

  keep_on(edit tour, :call(80), 1)
  expect_guest(edit tour, [(17, 1400, :walking), (18, 1400, :at_red_light), (40, 1400, :standing)])
}

test "a call doesn't bring a guest at the near curb over on red" {
  street = Stretch { length: 1000 }
  road = Stretch { ..street, ground: :crossing(Light { green: 5, red: 55 }) }
  var tour = silent_tour([street, road, street], [Guest {}])
  keep_on(edit tour, :walk(500), 5)
  expect_guest(edit tour, [(20, 1000, :at_red_light)])

  keep_on(edit tour, :call(90), 1)
  expect_guest(edit tour, [
    (21, 1000, :at_red_light),
    (60, 1000, :at_red_light),
    (61, 1130, :walking),
  ])
}

test "a shopper at the far curb only stops browsing for a call" {
  var tour = road_tour([fond_of("books", 90)], [Window { at: 1000, wares: "books" }])
  keep_on(edit tour, :walk(500), 6)
  wait_until(edit tour, 30)
  keep_on(edit tour, :call(90), 1)
  expect_guest(edit tour, [(31, 2000, :standing), (32, 2100, :walking)])
}

test "a guest who's called out of the road doesn't pass the guide, and goes on once they can" {
  var tour = road_tour([Guest {}])
  keep_on(edit tour, :walk(500), 3)
  expect_guest(edit tour, [(30, 1420, :standing)])

  keep_on(edit tour, :call(80), 1)
  expect_guest(edit tour, [(31, 1500, :walking), (40, 1500, :standing)])
  expect tour.in_the_road() == [0]

  keep_on(edit tour, each(Choice.walk(500), Choice.walk_back(500)), 1)
  expect_guest(edit tour, [(41, 1500, :standing), (42, 1630, :walking), (100, 2000, :standing)])
}

// Guests have filed into a single-file crossing, with a lane beyond it. The last in the list is in
// front, at 1900, and the guide is back at the near curb.
fn narrow_road(guests: [Guest], windows: [Window] = []) -> Tour {
  lane = Stretch { length: 1000, abreast: 1 }
  road = Stretch { ..lane, ground: :crossing(Light { green: 90, red: 30 }), windows }
  var tour = silent_tour([Stretch { length: 1000 }, road, lane], guests)
  keep_on(edit tour, :walk(1000), 1)
  keep_on(edit tour, :walk(980), 1)
  wait_until(edit tour, 60)
  keep_on(edit tour, :walk_back(1000), 1)
  tour
}

test "guests in single file set off together, bunch up at the curb and go on in their order" {
  var tour = narrow_road([90, 110, 130].map(pace => Guest { pace }))
  expect places_of(tour) == [1740, 1820, 1900]

  keep_on(edit tour, :call(90), 1)
  expect places_of(tour) == [1830, 1930, 2000]

  keep_on(edit tour, :wait, 2)
  expect places_of(tour) == [2000, 2000, 2000]

  keep_on(edit tour, :walk(1000), 30)
  expect places_of(tour) == [2760, 2840, 2920]
}

test "guests in single file who reach the curb in the same second keep their order" {
  var tour = narrow_road([300, 400, 600].map(pace => Guest { pace }))
  keep_on(edit tour, :call(90), 1)
  expect places_of(tour) == [2000, 2000, 2000]

  keep_on(edit tour, :walk(1000), 30)
  expect places_of(tour) == [2760, 2840, 2920]
}

test "a guest who's called out of the road doesn't overtake a slower one in single file" {
  // The quicker one is held up by a window on the way, so that the slower one is in front.
  windows = [Window { at: 100, wares: "books" }]
  var tour = narrow_road([Guest { ..fond_of("books", 30), pace: 200 }, Guest { pace: 40 }], windows)
  expect places_of(tour) == [1820, 1900]

  keep_on(edit tour, :call(90), 1)
  for place in [1940, 1980, 2000] {
    expect places_of(tour) == [place, place] and activities_of(tour) == [:walking, :walking]
    keep_on(edit tour, :wait, 1)
  }

  keep_on(edit tour, :walk(1000), 40)
  expect places_of(tour) == [2840, 2920]
}

test "a guest who doesn't hear the call holds up those behind them in single file" {
  var tour = narrow_road([Guest { pace: 100 }, Guest { hearing_loss: 40 }])
  keep_on(edit tour, :call(90), 1)
  wait_until(edit tour, 90)
  expect places_of(tour) == [1900, 1900] and tour.in_the_road() == [0, 1]

  // One call was enough, so the guest who heard it keeps up as soon as the other moves.
  wait_until(edit tour, 120)
  keep_on(edit tour, :walk(1000), 1)
  keep_on(edit tour, :walk(80), 2)
  expect places_of(tour) == [2000, 2000]

  keep_on(edit tour, :walk(1000), 30)
  expect places_of(tour) == [2840, 2920]
}

test "a guest who's called out of the road passes a shopper who didn't hear, even in single file" {
  shopper = Guest { ..fond_of("books", 900), pace: 130, hearing_loss: 40 }
  var tour = narrow_road([Guest { pace: 100 }, shopper], [Window { at: 900, wares: "books" }])
  keep_on(edit tour, :call(90), 1)
  keep_on(edit tour, :wait, 5)
  expect places_of(tour) == [2000, 1900]
}
