// What a guide who gathers the group after every meter can count on.

import random
import ../group { Guest }
import ../route { Light, Stretch }
import ../tour { Speech, Tour }
import ../turns { LostGuest }
import ./invented { begin, invent_setting }
import ./plain_version { Setting, is_lost }

// Waits until each guest has stood idle at some time since anyone last moved, browsed or got lost.
// Guests at two curbs may never be standing at once.
fn gather(edit tour: Tour) {
  var settled = Set<Size>()
  loop {
    before = tour.scene()
    expect before.time < 5000
    if settled.size == before.guests.size { return }

    _ = tour.step(:wait)
    for index, guest in tour.scene().guests {
      was = before.guests[index]
      if guest.place > was.place or was.activity is :browsing(_) or is_lost(guest) != is_lost(was) {
        settled.clear()
        break
      }

      if guest.activity is not :at_red_light { settled.add(index) }
    }
  }
}

// Gathers the group after every meter, and tells a story at the end, which all who get there have
// to hear. Returns the wrong turns.
fn lead_patiently(setting: Setting) -> List<LostGuest> {
  var tour = begin(setting)
  loop {
    gather(edit tour)
    var outcome = tour.step(:walk(100))
    while outcome is :held_at_light { outcome = tour.step(:walk(100)) }
    if outcome is :at_end { break }
  }

  for _ in 0..4 {
    _ = tour.step(:speak(Speech { story: 1, passage: 0, voice: 100 }))
  }

  expect tour.heard()[1].map(heard => heard.seconds)
    == tour.scene().guests.map(guest => if is_lost(guest) { 0 } else { 4 })
  tour.wrong_turns()
}

test "a patient guide loses nobody at a junction with a view as long as the group" (seed: u32) {
  var rng = random.new(seed)
  setting = invent_setting(edit rng)
  view = 80 * setting.guests.size + 100
  junctions = lead_patiently(setting).map(lost => setting.end_of(lost.turn.stretch))
  expect junctions.all(junction => not setting.is_in_sight(junction, junction + view))
}

test "in most towns a patient guide brings everyone to the end, whatever the view" {
  for seed in 0..1000 {
    var rng = random.new(seed)
    expect lead_patiently(invent_setting(edit rng)) == []
  }
}

test "a patient guide gets through two lights that are never green together" {
  stretches = [
    Stretch { length: 67, abreast: 2, ground: :crossing(Light { green: 4, red: 5, offset: 5 }) },
    Stretch { length: 419, abreast: 1, ground: :crossing(Light { green: 4, red: 5, offset: 1 }) },
  ]

  setting = Setting { stretches, guests: List.filled(5, Guest {}) }
  expect lead_patiently(setting) == []
}

test "a queue that opens up past a corner leaves its tail at the junction just before it" {
  light = Light { green: 3, red: 3, offset: 7 }
  stretches = [
    Stretch { length: 1549, abreast: 2 },
    Stretch { length: 141, abreast: 1, ground: :stairs, ends_in_junction: true },
    Stretch { length: 165, abreast: 1, ground: :crossing(light), ends_in_corner: true },
    Stretch { length: 278 },
  ]

  setting = Setting { stretches, guests: List.filled(7, Guest { pace: 175, stair_pace: 44 }) }
  expect lead_patiently(setting).map(lost => lost.guest) == [3, 4, 5, 6]
}
