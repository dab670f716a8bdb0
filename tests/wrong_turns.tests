// Getting lost at a junction, and being called back.

import ../group { Guest }
import ../route { Decibels, Light, Stretch, Window }
import ../stories { Story }
import ../tour { Speech, Tour }
import ./helpers {
  activities_of, fond_of, forked_route, keep_on, lost_at, passages_heard, places_of, silent_tour,
  speak, wait_until,
}

test "a guest who sees nobody walks on, and only gets lost at the junction" {
  var tour = silent_tour(forked_route(), [Guest { pace: 50 }, Guest { pace: 100 }])
  keep_on(edit tour, :walk(500), 11)
  expect tour.head_count() == [] and tour.wrong_turns() == []

  keep_on(edit tour, :wait, 60)
  expect tour.wrong_turns() == [lost_at(1, 0, 11), lost_at(0, 0, 22)]
  expect places_of(tour) == [1000, 1000]
}

test "a guide who stays just in sight of a junction loses nobody" {
  beyond = each(0, 1)
  var tour = silent_tour(forked_route(), [Guest { pace: 50 }])
  keep_on(edit tour, :walk(500), 3)
  keep_on(edit tour, :walk(500 + beyond), 1)
  keep_on(edit tour, :wait, 60)
  expect tour.wrong_turns().size == beyond
}

test "a chain of guests leads the last one through, though the guide is long gone" {
  var tour =
    silent_tour(forked_route(), [Guest { pace: 70 }, Guest { pace: 130 }, Guest { pace: 250 }])
  keep_on(edit tour, :walk(250), 200)
  expect tour.wrong_turns() == [] and tour.head_count() == [0, 1, 2]
}

test "two guests who reach a junction side by side can't lead each other" {
  var tour = silent_tour(forked_route(), [Guest { pace: 100 }, Guest { pace: 100 }])
  keep_on(edit tour, :walk(500), 12)
  expect tour.wrong_turns() == [lost_at(0, 0, 11), lost_at(1, 0, 11)]
}

fn off_routes_of(tour: Tour) -> List<Int> { tour.scene().guests.map(guest => Int(guest.off_route)) }

test "a call saves nobody from turning wrong, even a shopper" {
  windows = [Window { at: 1000, wares: "books" }]
  stretches = [Stretch { ..forked_route()[0], windows }, forked_route()[1]]
  var tour = silent_tour(stretches, [fond_of(each("books", "hats"), 90)])
  keep_on(edit tour, :walk(500), 11)
  keep_on(edit tour, :call(194), 1)
  expect tour.wrong_turns() == [lost_at(0, 0, 11)]

  keep_on(edit tour, :wait, 1)
  expect off_routes_of(tour) == [200]
}

// The guide has hurried to 2000, around a corner that hides them from the junction at 1000.
fn hurried_tour(guests: [Guest], noise: Decibels = 55) -> Tour {
  stretches = [
    Stretch { length: 1000, noise, ends_in_junction: true },
    Stretch { length: 500, ends_in_corner: true },
    Stretch { length: 2000 },
  ]

  var tour = Tour.new(stretches, guests, [Story { passages: [1] }])
  keep_on(edit tour, :walk(500), 4)
  tour
}

test "a guest who turns wrong walks down the side street at once, and stops 10 m down" {
  var tour = hurried_tour([Guest { pace: 100 }])
  for (time, off_route) in [(11, 0), (12, 100), (20, 900), (21, 1000), (30, 1000)] {
    wait_until(edit tour, time)
    expect places_of(tour) == [1000] and off_routes_of(tour) == [off_route]
  }

  expect tour.wrong_turns() == [lost_at(0, 0, 11)]
}

test "a guest in a side street isn't seen or told a story, even from the junction" {
  var tour = hurried_tour([Guest { pace: 100 }])
  wait_until(edit tour, 30)
  keep_on(edit tour, :walk_back(500), 2)
  expect tour.scene().guide == 1000 and tour.head_count() == []

  keep_on(edit tour, :speak(Speech { story: 0, passage: 0, voice: 194 }), 1)
  expect passages_heard(tour, 0) == [[0]] and off_routes_of(tour) == [1000]
}

test "a lost guest who hears one call walks back to the junction, and is counted there" {
  var tour = hurried_tour([Guest { pace: 100 }])
  wait_until(edit tour, 30)
  keep_on(edit tour, :walk_back(500), 2)
  expect tour.step(:call(74)) == :called and off_routes_of(tour) == [1000]
  expect tour.step(:call(75)) == :called and off_routes_of(tour) == [900]

  wait_until(edit tour, 42)
  expect off_routes_of(tour) == [100] and tour.head_count() == []
  expect tour.wrong_turns() == [lost_at(0, 0, 11)]

  wait_until(edit tour, 43)
  expect places_of(tour) == [1000]
    and off_routes_of(tour) == [0]
    and activities_of(tour) == [:standing]
  expect tour.head_count() == [0] and tour.wrong_turns() == [lost_at(0, 0, 11, got_back: 42)]
}

test "a call from the junction has to be 20 dB over its noise plus the guest's hearing loss" {
  // The street beyond the junction has 55 dB, and the louder of the two counts.
  for (noise, hearing_loss, enough) in [(70, 6, 96), (70, 0, 90), (45, 12, 87)] {
    for voice in [enough, enough - 1] {
      var tour = hurried_tour([Guest { pace: 100, hearing_loss }], noise)
      wait_until(edit tour, 30)
      keep_on(edit tour, :walk_back(500), 2)
      expect tour.scene().guide == 1000

      keep_on(edit tour, :call(voice), 1)
      wait_until(edit tour, 60)
      got_back: Size? = if voice == enough { 41 } else { none }
      expect tour.wrong_turns() == [lost_at(0, 0, 11, got_back)]
    }
  }
}

test "a guest who's called back from afar and sees nobody turns wrong again" {
  var tour = hurried_tour([Guest { pace: 100 }])
  wait_until(edit tour, 30)
  voice = each(80, 81)
  keep_on(edit tour, :call(voice), 1)
  wait_until(edit tour, 41)
  if voice == 80 {
    expect off_routes_of(tour) == [1000] and tour.wrong_turns() == [lost_at(0, 0, 11)]
  } else {
    expect off_routes_of(tour) == [100]
    expect tour.wrong_turns() == [lost_at(0, 0, 11, got_back: 39), lost_at(0, 0, 40)]
  }
}

test "a guest who's still going down the side street turns at once, however fast they are" {
  var tour = hurried_tour([Guest { pace: each(1000, 4_000_000_000) }])
  keep_on(edit tour, :call(194), 3)
  expect tour.wrong_turns() == [lost_at(0, 0, 4, got_back: 5), lost_at(0, 0, 6)]
}

test "a guest who's called back to a junction ahead of the guide waits there" {
  var tour = hurried_tour([Guest { pace: 300 }])
  wait_until(edit tour, 30)
  keep_on(edit tour, :walk_back(500), 4)
  keep_on(edit tour, :call(80), 1)
  expect tour.scene().guide == 0 and off_routes_of(tour) == [1000]

  keep_on(edit tour, :call(81), 1)
  keep_on(edit tour, :wait, 100)
  expect places_of(tour) == [1000] and activities_of(tour) == [:standing]
  expect tour.wrong_turns() == [lost_at(0, 0, 5, got_back: 38)]
}

test "a guest who gets back to a red light is standing for a second before they show it" {
  stretches = [
    Stretch { length: 1000, ends_in_junction: true },
    Stretch { length: 1000, sight: 500, ground: :crossing(Light { green: 5, red: 55 }) },
    Stretch { length: 1000 },
  ]

  var tour = silent_tour(stretches, [Guest { pace: 100 }])
  keep_on(edit tour, :walk(500), 4)
  wait_until(edit tour, 60)
  keep_on(edit tour, :walk_back(500), 2)
  expect tour.scene().guide == 1000

  wait_until(edit tour, 70)
  keep_on(edit tour, :call(75), 1)
  wait_until(edit tour, 80)
  expect tour.wrong_turns() == [lost_at(0, 0, 11, got_back: 79)]
  expect tour.scene().red_lights == [1] and activities_of(tour) == [:standing]

  wait_until(edit tour, 81)
  expect activities_of(tour) == [:at_red_light]
}
