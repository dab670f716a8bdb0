// What the tests of small, hand-made tours share.

import ../group { Activity, Guest, WrongTurn }
import ../route { Stretch }
import ../stories { Story }
import ../tour { Choice, Speech, Tour }
import ../turns { LostGuest }

pub fn silent_tour(stretches: [Stretch], guests: [Guest]) -> Tour {
  Tour.new(stretches, guests, [])
}

// A junction 10 m along, from which one can see 10 m up the next street.
pub fn forked_route() -> List<Stretch> {
  [Stretch { length: 1000, ends_in_junction: true }, Stretch { length: 9000, sight: 1000 }]
}

// A guest has come up to a junction at 2000, which is 10 m past a corner.
pub fn tour_at_junction() -> Tour {
  street = Stretch { length: 1000 }
  stretches = [
    Stretch { ..street, ends_in_corner: true },
    Stretch { ..street, ends_in_junction: true },
    street,
  ]
  var tour = Tour.new(stretches, [Guest {}], [Story { passages: [10] }])
  walk_to(edit tour, 2080)
  wait_until(edit tour, 30)
  tour
}

pub fn fond_of(wares: Str, seconds: Int) -> Guest {
  Guest { pace: 100, temptations: Map.of_pairs([(wares, seconds)]) }
}

// At 72 dB over 60 dB of noise, a voice carries 4 m.
pub fn speak(story: Size, passage: Size) -> Choice { :speak(Speech { story, passage, voice: 72 }) }

pub fn lost_at(guest: Size, stretch: Size, time: Size, got_back: Size? = none) -> LostGuest {
  LostGuest { guest, turn: WrongTurn { stretch, time }, got_back }
}

pub fn keep_on(edit tour: Tour, choice: Choice, seconds: Int) {
  for _ in 0..seconds { _ = tour.step(choice) }
}

pub fn wait_until(edit tour: Tour, time: Int) {
  keep_on(edit tour, :wait, time - tour.scene().time)
}

pub fn walk_to(edit tour: Tour, place: Int) {
  while tour.scene().guide < place { _ = tour.step(:walk(min(130, place - tour.scene().guide))) }
}

pub fn walk_back_to(edit tour: Tour, place: Int) {
  while tour.scene().guide > place {
    _ = tour.step(:walk_back(min(130, tour.scene().guide - place)))
  }
}

pub fn places_of(tour: Tour) -> List<Int> { tour.scene().guests.map(guest => Int(guest.place)) }

pub fn activities_of(tour: Tour) -> List<Activity> {
  tour.scene().guests.map(guest => guest.activity)
}

pub fn passages_heard(tour: Tour, story: Size) -> List<List<Size>> {
  tour.heard()[story].map(heard => heard.passages)
}
