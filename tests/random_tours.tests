// Checks invented tours against the plain version, and watches them only through what the game can
// call.

import random
import ../group { Activity, WrongTurn }
import ../tour { Figure }
import ../turns { LostGuest }
import ./invented { Style, each_style, invent_setting, play, play_at_random }
import ./plain_version { going_before, is_lost, is_queueing, is_still, reach_toward }

test "nobody walks past where the guide was as the second began" (seed: u32) {
  play_at_random(seed, each_style(), (_, second, tour) => {
    before = second.before
    for index, guest in tour.scene().guests {
      expect not (before.guests[index].place <= before.guide < guest.place)
    }
  })
}

test "in single file nobody passes a guest who hasn't stepped aside" (seed: u32) {
  var curbs = Map<Size, Int>()
  play_at_random(seed, each_style(), (setting, second, tour) => {
    before = second.before
    curbs = setting.curbs(before, second.choice, curbs)
    after = tour.scene()
    for index, guest in before.guests {
      if not setting.is_single_file(guest.place) { continue }
      for front, other in before.guests {
        if other.place > guest.place and other.activity is not :lost(_) | :browsing(_) {
          // A guest who's called out of the road keeps no distance, and may come level.
          limit = if curbs.has(index) { after.guests[front].place } else { other.place - 1 }
          expect after.guests[index].place <= limit
        }
      }
    }
  })
}

test "a guest in single file is never passed, however long that would take" (seed: u32) {
  // The pairs of guests of whom the first has been ahead, and has been in single file ever since.
  var leads = Set<(Size, Size)>()
  play_at_random(seed, each_style(), (setting, second, tour) => {
    before = second.before
    after = tour.scene()
    for front, ahead in before.guests {
      for back, behind in before.guests {
        if not is_queueing(ahead) or not setting.is_single_file(ahead.place) {
          _ = leads.swap_remove((front, back))
        } else if ahead.place > behind.place {
          leads.add((front, back))
        }
      }
    }

    for (front, back) in leads { expect after.guests[back].place <= after.guests[front].place }
  })
}

// Checks each guest's every step. Returns how often one who was called out of the road reached the
// curb, was held up by the guide, and was held up by another guest.
fn check_steps(seed: u32, style: Style) -> (Int, Int, Int) {
  var arrivals = List<Size>(), at_curb = 0, at_guide = 0, at_guest = 0
  var curbs = Map<Size, Int>()
  play_at_random(seed, style, (setting, second, tour) => {
    before = second.before
    curbs = setting.curbs(before, second.choice, curbs)
    after = tour.scene()
    if before.time == 0 { arrivals = List.filled_by(after.guests.size, index => index) }

    // Those who take a new place, each with how many they had to stay behind on a crossing.
    var newcomers = List<(Size, Size)>()
    for index, guest in after.guests {
      was = before.guests[index]
      has_moved = guest.place > was.place
      var file = List<Size>()
      if curbs.get(index) is some(curb) {
        if setting.is_single_file(was.place) { file = going_before(before, arrivals, index) }
        stops = file.map(other => Int(after.guests[other].place)) + [Int(before.guide)]
        pace = setting.guests[index].pace
        expect guest.place == reach_toward(curb, was.place, pace, stops)
        expect guest.activity == if has_moved { Activity.walking } else { Activity.standing }
        if guest.place == curb {
          at_curb += 1
        } else if guest.place < was.place + pace {
          if guest.place == before.guide { at_guide += 1 } else { at_guest += 1 }
        }
      } else if is_queueing(was) and not is_lost(guest) {
        reach = setting.reach(before, arrivals, index)
        expect if guest.activity is :browsing(_) {
          guest.place <= reach
        } else {
          guest.place == reach
        }
      }

      if has_moved or not is_queueing(was) {
        newcomers.push((if has_moved { file.size } else { 0 }, index))
      }
    }

    for (_, index) in newcomers.sorted() {
      arrivals.retain(other => other != index)
      arrivals.push(index)
    }
  })

  (at_curb, at_guide, at_guest)
}

test "guests go as far as their leader and the width of the street allow, or a call" (seed: u32) {
  _ = check_steps(seed, each_style())
}

test "in 3,000 towns many guests are called to the curb, and many are held up on the way" {
  counts = List.filled_by(3000, seed => check_steps(u32(seed), :fetching))
  expect counts.sum(count => count.0) > 100
  expect counts.sum(count => count.1) > 100 and counts.sum(count => count.2) > 100
}

test "a head count is of those in sight" (seed: u32) {
  play_at_random(seed, each_style(), (setting, _, tour) => {
    scene = tour.scene()
    var seen = List<Size>()
    for index, guest in scene.guests {
      if not is_lost(guest) and setting.is_in_sight(guest.place, scene.guide) { seen.push(index) }
    }

    expect tour.head_count() == seen
  })
}

test "each guest follows the guide, or else the furthest person in sight" (seed: u32) {
  play_at_random(seed, each_style(), (setting, _, tour) => {
    scene = tour.scene()
    for guest in scene.guests {
      if is_lost(guest) or guest.place > scene.guide {
        expect guest.following is none
        continue
      }

      if setting.is_in_sight(guest.place, scene.guide) {
        expect guest.following == some(:guide)
        continue
      }

      ahead = scene.guests.filter(other => not is_lost(other) and other.place > guest.place)
      places = ahead.map(other => other.place)
      furthest = places.filter(place => setting.is_in_sight(guest.place, place)).max()
      expect furthest == match guest.following {
        some(:guide) => some(scene.guide)
        some(:guest(other)) => some(scene.guests[other].place)
        none => none
      }
    }
  })
}

test "wrong turns and stragglers agree with the scene" (seed: u32) {
  play_at_random(seed, each_style(), (setting, second, tour) => {
    before = second.before
    scene = tour.scene()
    turns = tour.wrong_turns()
    stragglers = tour.stragglers(300)
    expect turns.map(lost => lost.turn.time).is_sorted()
    expect stragglers.map(straggler => -straggler.behind).is_sorted()

    for index, guest in scene.guests {
      is_behind = not is_lost(guest) and scene.guide - guest.place > 300
      expect stragglers.count(straggler => straggler.guest == index)
        == if is_behind { 1 } else { 0 }
      expect turns.count(lost => lost.guest == index and lost.got_back is none)
        == if is_lost(guest) { 1 } else { 0 }
    }

    for lost in turns {
      expect setting.stretches[lost.turn.stretch].ends_in_junction
      if lost.got_back is not none { continue }
      expect setting.end_of(lost.turn.stretch) == scene.guests[lost.guest].place
      expect is_lost(before.guests[lost.guest]) or lost.turn.time == before.time
    }
  })
}

test "those in the road are those whom the scenes show stopped or too slow on red" (seed: u32) {
  var last_green = Map<Size, Int>()
  play_at_random(seed, each_style(), (setting, second, tour) => {
    expect tour.in_the_road() == setting.in_the_road(second.before, tour.scene(), edit last_green)
  })
}

test "in a thousand towns with slow guests and a guide who often creeps, many are too slow" {
  var too_slow = 0
  for seed in 0..1000 {
    var rng = random.new(seed)
    var setting = invent_setting(edit rng)
    for edit guest in setting.guests { guest.pace = 20 + rng.below(60) }

    var last_green = Map<Size, Int>()
    _ = play(edit rng, setting, :creeping, (second, tour) => {
      after = tour.scene()
      in_the_road = setting.in_the_road(second.before, after, edit last_green)
      expect tour.in_the_road() == in_the_road
      too_slow += in_the_road.count(
        index => not is_still(second.before.guests[index], after.guests[index])
      )
    })
  }

  expect too_slow > 100
}

test "a call is just a wait to everyone who isn't lost, browsing or on a crossing" (seed: u32) {
  play_at_random(seed, each_style(), (setting, _, tour) => {
    var called = copy tour, waited = copy tour
    _ = called.step(:call(194))
    _ = waited.step(:wait)
    (after_call, after_wait) = (called.scene().guests, waited.scene().guests)
    for index, guest in tour.scene().guests {
      if not is_queueing(guest) or setting.far_curb(guest.place) is not none { continue }

      // They may go on to follow someone who was called back.
      expect Figure { ..after_call[index], following: none }
        == Figure { ..after_wait[index], following: none }
    }
  })
}

// Plays a guide who rushes ahead and then looks for the group, and works out from each scene who
// turns wrong, who hears a call and who gets back. Returns the wrong turns.
fn check_side_streets(seed: u32) -> List<LostGuest> {
  var turns = List<LostGuest>(), returning = Set<Size>()
  play_at_random(seed, :rushing, (setting, second, tour) => {
    before = second.before
    for index, guest in tour.scene().guests {
      was = before.guests[index]
      pace = setting.guests[index].pace
      hears = second.choice is :call(voice) and setting.reaches(before, index, voice)
      if is_lost(was) {
        if hears { returning.add(index) }
        step = if returning.has(index) { -pace } else { Int(pace) }
        expect guest.place == was.place and guest.off_route == (was.off_route + step).clamp(0, 1000)
        expect guest.activity == if guest.off_route == 0 { Activity.standing } else { was.activity }
        if guest.off_route == 0 {
          _ = returning.swap_remove(index)
          for edit lost in turns {
            if lost.guest == index and lost.got_back is none { lost.got_back = before.time }
          }
        }
      } else if was.following is none
          and was.place <= before.guide
          and setting.junction_at(was.place) is some(stretch) {
        turn = WrongTurn { stretch, time: before.time }
        turns.push(LostGuest { guest: index, turn, got_back: none })
        expect guest.activity == :lost(turn) and guest.off_route == pace
      } else {
        expect not is_lost(guest) and guest.off_route == 0
        leaves_road = hears and setting.far_curb(was.place) is not none
        if was.activity is :browsing(left) and not leaves_road {
          expect guest.activity
            == if hears or left == 1 { Activity.standing } else { Activity.browsing(left - 1) }
        }
      }
    }

    expect tour.wrong_turns() == turns
  })

  turns
}

test "guests turn wrong, hear calls and get back as a plain version says" (seed: u32) {
  _ = check_side_streets(seed)
}

test "in a thousand towns many guests get back, and many turn wrong again" {
  var returns = 0, repeats = 0
  for seed in 0..1000 {
    turns = check_side_streets(u32(seed))
    returns += turns.count(lost => lost.got_back is not none)
    repeats += turns.size - Set.of(turns.map(lost => lost.guest)).size
  }

  expect returns > 100 and repeats > 100
}
