// Plays invented tours, and watches them only through what the game can call.

import random { Rng }
import ../route { Ground, Light, Stretch, Window }
import ../group { Activity, Guest, WrongTurn }
import ../stories { Story }
import ../tour { Choice, Figure, Scene, Speech, Tour }
import ../turns { LostGuest }

type Setting { stretches: List<Stretch>, guests: List<Guest> }

const wares: List<Text> = ["books", "hats"]
const repertoire: List<Story> = [Story { passages: [2, 3] }, Story { passages: [4] }]

fn invent_stretch(edit rng: Rng) -> Stretch {
  length = 50 + rng.below(800)
  ground: Ground = match rng.below(4) {
    0 => :stairs
    1 => :crossing(Light {
      green: 1 + rng.below(6),
      red: 1 + rng.below(9),
      offset: u32(rng.below(9)),
    })
    else => :level
  }

  Stretch {
    length,
    ground,
    abreast: 1 + rng.below(3),
    sight: 300 + rng.below(1500),
    noise: 40 + rng.below(30),
    windows: List.filled_by(rng.below(3), _ => Window {
      at: 1 + rng.below(length),
      wares: wares[rng.below(2)],
    }),
    ends_in_corner: rng.chance(0.5),
    ends_in_junction: rng.chance(0.5),
  }
}

fn invent_guest(edit rng: Rng) -> Guest {
  Guest {
    pace: 60 + rng.below(120),
    stair_pace: 20 + rng.below(60),
    hearing_loss: rng.below(12),
    temptations: Map.of_pairs(
      List.filled_by(rng.below(2), _ => (wares[rng.below(2)], 1 + rng.below(9)))
    ),
  }
}

fn invent_setting(edit rng: Rng) -> Setting {
  Setting {
    stretches: List.filled_by(1 + rng.below(6), _ => invent_stretch(edit rng)),
    guests: List.filled_by(1 + rng.below(7), _ => invent_guest(edit rng)),
  }
}

// A guide who may fetch guests also walks back and calls.
fn invent_choice(edit rng: Rng, may_fetch: Bool) -> Choice {
  story = rng.below(2)
  match rng.below(if may_fetch { 7 } else { 5 }) {
    0 => :wait
    1 => :speak(Speech { story, passage: rng.below(2 - story), voice: 60 + rng.below(30) })
    5 => :walk_back(50 + rng.below(250))
    6 => :call(60 + rng.below(50))
    else => :walk(50 + rng.below(250))
  }
}

fn Setting.begin(self) -> Tour { Tour.new(@stretches, @guests, repertoire) }

fn Setting.end_of(self, index: Size) -> Int {
  @stretches[..index + 1].sum(stretch => stretch.length)
}

fn Setting.is_single_file(self, place: Int) -> Bool {
  for index, stretch in @stretches {
    if place < @end_of(index) { return stretch.abreast == 1 }
  }

  false
}

fn Setting.junction_at(self, place: Int) -> Size? {
  for index, stretch in @stretches {
    if stretch.ends_in_junction and @end_of(index) == place { return index }
  }

  none
}

// Whether a walk goes on past the end of this stretch, as README.md words it.
fn Setting.ends_in_plain_border(self, index: Size) -> Bool {
  before = @stretches[index]
  after = @stretches.get(index + 1) else return false
  not before.ends_in_junction
    and before.abreast == after.abreast
    and (before.ground, after.ground) is (:level, :level) | (:stairs, :stairs)
}

// Sight as README.md words it, worked out without the library.
fn Setting.is_in_sight(self, one: Int, other: Int) -> Bool {
  (back, front) = (min(one, other), max(one, other))
  for index, stretch in @stretches {
    end = @end_of(index)
    is_between = min(front, end) > max(back, end - stretch.length)
    if is_between and front - back > stretch.sight { return false }
    if stretch.ends_in_corner and end - back > 100 and front - end > 100 { return false }
  }

  true
}

// Earshot as README.md words it, to the nearest centimeter at 0 to 5 dB.
fn Setting.reaches(self, scene: Scene, index: Size, voice: Int) -> Bool {
  guest = scene.guests[index]
  (back, front) = (min(guest.place, scene.guide), max(guest.place, scene.guide))
  var noise = 0
  for at, stretch in @stretches {
    if back <= @end_of(at) <= front + stretch.length { noise = max(noise, stretch.noise) }
  }

  margin = voice - noise - @guests[index].hearing_loss
  margin >= 0
    and front - back + guest.off_route
      <= [100, 112, 126, 141, 159, 178][margin % 6] * 2.pow(margin / 6)
}

fn is_lost(guest: Figure) -> Bool { guest.activity is :lost(_) }

// Returns the far curb of the crossing that this place is strictly inside, if there is one.
fn Setting.far_curb(self, place: Int) -> Int? {
  for index, stretch in @stretches {
    end = @end_of(index)
    if stretch.ground is :crossing(_) and end - stretch.length < place < end { return end }
  }

  none
}

// Returns the curb that each guest who's called out of the road makes for in the coming second.
// `earlier` is the same for the second before.
fn Setting.curbs(self, scene: Scene, choice: Choice, earlier: Map<Size, Int>) -> Map<Size, Int> {
  var curbs = copy earlier
  curbs.retain((index, curb) => scene.guests[index].place < curb)
  for index, guest in scene.guests {
    if choice is :call(voice)
        and @reaches(scene, index, voice)
        and @far_curb(guest.place) is some(curb) {
      curbs[index] = curb
    }
  }

  curbs
}

// Plays a careless guide, and calls `check` after each second with the scene from before it, and
// the curbs that guests were making for.
fn play_with_curbs(seed: u32, may_fetch: Bool, check: fn(Setting, Scene, Tour, Map<Size, Int>)) {
  var rng = random.new(seed)
  setting = invent_setting(edit rng)
  var tour = setting.begin(), curbs = Map<Size, Int>()
  for _ in 0..20 {
    choice = invent_choice(edit rng, may_fetch)
    for _ in 0..=rng.below(6) {
      before = tour.scene()
      curbs = setting.curbs(before, choice, curbs)
      _ = tour.step(choice)
      check(setting, before, tour, curbs)
    }
  }
}

fn play_at_random(seed: u32, check: fn(Setting, Scene, Tour)) {
  play_with_curbs(seed, each(false, true), (setting, before, tour, _) => {
    check(setting, before, tour)
  })
}

test "nobody walks past where the guide was as the second began" (seed: u32) {
  play_at_random(seed, (_, before, tour) => {
    for index, guest in tour.scene().guests {
      expect not (before.guests[index].place <= before.guide < guest.place)
    }
  })
}

test "in single file nobody passes a guest who hasn't stepped aside" (seed: u32) {
  play_with_curbs(seed, each(false, true), (setting, before, tour, curbs) => {
    after = tour.scene()
    for index, guest in before.guests {
      if not setting.is_single_file(guest.place) { continue }
      for front, other in before.guests {
        if other.place > guest.place and other.activity is not :lost(_) | :browsing(_) {
          // A guest who's called out of the road keeps no distance, and may come level.
          limit = if curbs.has(index) { after.guests[front].place } else { other.place - 1 }
          expect after.guests[index].place <= limit
        }
      }
    }
  })
}

fn is_queueing(guest: Figure) -> Bool { guest.activity is not :lost(_) | :browsing(_) }

test "a guest in single file is never passed, however long that would take" (seed: u32) {
  // The pairs of guests of whom the first has been ahead, and has been in single file ever since.
  var leads = Set<(Size, Size)>()
  play_at_random(seed, (setting, before, tour) => {
    after = tour.scene()
    for front, ahead in before.guests {
      for back, behind in before.guests {
        if not is_queueing(ahead) or not setting.is_single_file(ahead.place) {
          _ = leads.swap_remove((front, back))
        } else if ahead.place > behind.place {
          leads.add((front, back))
        }
      }
    }

    for (front, back) in leads { expect after.guests[back].place <= after.guests[front].place }
  })
}

// Returns the guests in the queue who go before this one. `arrivals` has all the guests, in the
// order in which they took their present places.
fn going_before(scene: Scene, arrivals: [Size], index: Size) -> List<Size> {
  from = scene.guests[index].place
  earlier = arrivals[..arrivals.find(index) else panic("everyone has arrived")]
  arrivals.filter(other => {
    rival = scene.guests[other]
    is_queueing(rival) and (rival.place > from or (rival.place == from and earlier.has(other)))
  })
}

// Returns how far a guest gets in the coming second if no window tempts them, as README.md words
// it. This counts who's ahead, where the library sorts a queue.
fn Setting.reach(self, scene: Scene, arrivals: [Size], index: Size) -> Int {
  figure = scene.guests[index]
  from = figure.place
  at = List.filled_by(@stretches.size, i => @end_of(i)).find_where(end => from < end)
    else return from
  stretch = @stretches[at]
  if from == @end_of(at) - stretch.length and scene.red_lights.has(at) { return from }

  ahead = going_before(scene, arrivals, index).map(other => scene.guests[other].place)
  followed = if figure.following is some(:guest(other)) {
    scene.guests[other].place
  } else {
    scene.guide
  }

  pace = if stretch.ground is :stairs { @guests[index].stair_pace } else { @guests[index].pace }
  var last = at
  while @ends_in_plain_border(last) { last += 1 }
  var to: Int = min(min(from + pace, @end_of(last)), followed - 80)
  while to > from and ahead.count(place => place < to + 80) >= stretch.abreast { to -= 1 }
  max(from, to)
}

// Returns how far a guest who's called out of the road gets, a centimeter at a time. `stops` are
// the places of those whom they mayn't pass.
fn reach_toward(curb: Int, from: Int, pace: Int, stops: [Int]) -> Int {
  var to = from
  while to < curb and to - from < pace and not stops.has(to) { to += 1 }
  to
}

// Checks each guest's every step. Returns how often one who was called out of the road reached the
// curb, was held up by the guide, and was held up by another guest.
fn check_steps(seed: u32, may_fetch: Bool) -> (Int, Int, Int) {
  var arrivals = List<Size>(), at_curb = 0, at_guide = 0, at_guest = 0
  play_with_curbs(seed, may_fetch, (setting, before, tour, curbs) => {
    after = tour.scene()
    if before.time == 0 { arrivals = List.filled_by(after.guests.size, index => index) }

    // Those who take a new place, each with how many they had to stay behind on a crossing.
    var newcomers = List<(Size, Size)>()
    for index, guest in after.guests {
      was = before.guests[index]
      has_moved = guest.place > was.place
      var file = List<Size>()
      if curbs.get(index) is some(curb) {
        if setting.is_single_file(was.place) { file = going_before(before, arrivals, index) }
        stops = file.map(other => Int(after.guests[other].place)) + [Int(before.guide)]
        pace = setting.guests[index].pace
        expect guest.place == reach_toward(curb, was.place, pace, stops)
        expect guest.activity == if has_moved { Activity.walking } else { Activity.standing }
        if guest.place == curb {
          at_curb += 1
        } else if guest.place < was.place + pace {
          if guest.place == before.guide { at_guide += 1 } else { at_guest += 1 }
        }
      } else if is_queueing(was) and not is_lost(guest) {
        reach = setting.reach(before, arrivals, index)
        expect if guest.activity is :browsing(_) {
          guest.place <= reach
        } else {
          guest.place == reach
        }
      }

      if has_moved or not is_queueing(was) {
        newcomers.push((if has_moved { file.size } else { 0 }, index))
      }
    }

    for (_, index) in newcomers.sorted() {
      arrivals.retain(other => other != index)
      arrivals.push(index)
    }
  })

  (at_curb, at_guide, at_guest)
}

test "guests go as far as their leader and the width of the street allow, or a call" (seed: u32) {
  _ = check_steps(seed, each(false, true))
}

test "in 3,000 towns many guests are called to the curb, and many are held up on the way" {
  counts = List.filled_by(3000, seed => check_steps(u32(seed), true))
  expect counts.sum(count => count.0) > 100
  expect counts.sum(count => count.1) > 100 and counts.sum(count => count.2) > 100
}

test "a head count is of those in sight" (seed: u32) {
  play_at_random(seed, (setting, _, tour) => {
    scene = tour.scene()
    var seen = List<Size>()
    for index, guest in scene.guests {
      if not is_lost(guest) and setting.is_in_sight(guest.place, scene.guide) { seen.push(index) }
    }

    expect tour.head_count() == seen
  })
}

test "each guest follows the guide, or else the furthest person in sight" (seed: u32) {
  play_at_random(seed, (setting, _, tour) => {
    scene = tour.scene()
    for guest in scene.guests {
      if is_lost(guest) or guest.place > scene.guide {
        expect guest.following is none
        continue
      }

      if setting.is_in_sight(guest.place, scene.guide) {
        expect guest.following == some(:guide)
        continue
      }

      ahead = scene.guests.filter(other => not is_lost(other) and other.place > guest.place)
      places = ahead.map(other => other.place)
      furthest = places.filter(place => setting.is_in_sight(guest.place, place)).max()
      expect furthest == match guest.following {
        some(:guide) => some(scene.guide)
        some(:guest(other)) => some(scene.guests[other].place)
        none => none
      }
    }
  })
}

test "wrong turns and stragglers agree with the scene" (seed: u32) {
  play_at_random(seed, (setting, before, tour) => {
    scene = tour.scene()
    turns = tour.wrong_turns()
    stragglers = tour.stragglers(300)
    expect turns.map(lost => lost.turn.time).is_sorted()
    expect stragglers.map(straggler => -straggler.behind).is_sorted()

    for index, guest in scene.guests {
      is_behind = not is_lost(guest) and scene.guide - guest.place > 300
      expect stragglers.count(straggler => straggler.guest == index)
        == if is_behind { 1 } else { 0 }
      expect turns.count(lost => lost.guest == index and lost.got_back is none)
        == if is_lost(guest) { 1 } else { 0 }
    }

    for lost in turns {
      expect setting.stretches[lost.turn.stretch].ends_in_junction
      if lost.got_back is not none { continue }
      expect setting.end_of(lost.turn.stretch) == scene.guests[lost.guest].place
      expect is_lost(before.guests[lost.guest]) or lost.turn.time == before.time
    }
  })
}

// Works out from the scenes who's in the road, and returns how many of them are on the move.
// `last_green` has the last time at which each stretch wasn't shown red.
fn Setting.check_road(self, before: Scene, tour: Tour, edit last_green: Map<Size, Int>) -> Int {
  for at in 0..@stretches.size {
    if not before.red_lights.has(at) { last_green[at] = before.time }
  }

  scene = tour.scene()
  var in_the_road = List<Size>(), moving = 0
  for index, guest in scene.guests {
    is_still = guest.place == before.guests[index].place or guest.activity is :browsing(_)
    for at in scene.red_lights {
      past_curb = guest.place - (@end_of(at) - @stretches[at].length)
      if not (0 < past_curb < @stretches[at].length) { continue }

      seconds_red = scene.time - (last_green[at] + 1)
      if is_still or past_curb < seconds_red * min(@guests[index].pace, 50) {
        in_the_road.push(index)
        if not is_still { moving += 1 }
      }
    }
  }

  expect tour.in_the_road() == in_the_road
  moving
}

test "those in the road are those whom the scenes show stopped or too slow on red" (seed: u32) {
  var last_green = Map<Size, Int>()
  play_at_random(seed, (setting, before, tour) => {
    if before.time == 0 { last_green.clear() }
    _ = setting.check_road(before, tour, edit last_green)
  })
}

test "in a thousand towns with slow guests and a guide who often creeps, many are too slow" {
  var too_slow = 0
  for seed in 0..1000 {
    var rng = random.new(seed)
    var setting = invent_setting(edit rng)
    for edit guest in setting.guests { guest.pace = 20 + rng.below(60) }

    var tour = setting.begin(), last_green = Map<Size, Int>()
    for _ in 0..20 {
      creeps = rng.chance(0.5)
      choice = if creeps { Choice.walk(1 + rng.below(60)) } else { invent_choice(edit rng, true) }
      for _ in 0..=rng.below(6) {
        before = tour.scene()
        _ = tour.step(choice)
        too_slow += setting.check_road(before, tour, edit last_green)
      }
    }
  }

  expect too_slow > 100
}

test "a call is just a wait to everyone who isn't lost, browsing or on a crossing" (seed: u32) {
  play_at_random(seed, (setting, _, tour) => {
    var called = copy tour, waited = copy tour
    _ = called.step(:call(194))
    _ = waited.step(:wait)
    (after_call, after_wait) = (called.scene().guests, waited.scene().guests)
    for index, guest in tour.scene().guests {
      if not is_queueing(guest) or setting.far_curb(guest.place) is not none { continue }

      // They may go on to follow someone who was called back.
      expect Figure { ..after_call[index], following: none }
        == Figure { ..after_wait[index], following: none }
    }
  })
}

// Plays a guide who rushes ahead and then looks for the group, and works out from each scene who
// turns wrong, who hears a call and who gets back. Returns the wrong turns.
fn check_side_streets(seed: u32) -> List<LostGuest> {
  var rng = random.new(seed)
  setting = invent_setting(edit rng)
  var tour = setting.begin(), turns = List<LostGuest>(), returning = Set<Size>()
  for _ in 0..30 {
    choice = if rng.chance(0.2) { Choice.walk(900) } else { invent_choice(edit rng, true) }
    for _ in 0..=rng.below(6) {
      before = tour.scene()
      _ = tour.step(choice)
      for index, guest in tour.scene().guests {
        was = before.guests[index]
        pace = setting.guests[index].pace
        hears = choice is :call(voice) and setting.reaches(before, index, voice)
        if is_lost(was) {
          if hears { returning.add(index) }
          step = if returning.has(index) { -pace } else { Int(pace) }
          expect guest.place == was.place
            and guest.off_route == (was.off_route + step).clamp(0, 1000)
          expect guest.activity
            == if guest.off_route == 0 { Activity.standing } else { was.activity }
          if guest.off_route == 0 {
            _ = returning.swap_remove(index)
            for edit lost in turns {
              if lost.guest == index and lost.got_back is none { lost.got_back = before.time }
            }
          }
        } else if was.following is none
            and was.place <= before.guide
            and setting.junction_at(was.place) is some(stretch) {
          turn = WrongTurn { stretch, time: before.time }
          turns.push(LostGuest { guest: index, turn, got_back: none })
          expect guest.activity == :lost(turn) and guest.off_route == pace
        } else {
          expect not is_lost(guest) and guest.off_route == 0
          leaves_road = hears and setting.far_curb(was.place) is not none
          if was.activity is :browsing(left) and not leaves_road {
            expect guest.activity
              == if hears or left == 1 { Activity.standing } else { Activity.browsing(left - 1) }
          }
        }
      }

      expect tour.wrong_turns() == turns
    }
  }

  turns
}

test "guests turn wrong, hear calls and get back as a plain version says" (seed: u32) {
  _ = check_side_streets(seed)
}

test "in a thousand towns many guests get back, and many turn wrong again" {
  var returns = 0, repeats = 0
  for seed in 0..1000 {
    turns = check_side_streets(u32(seed))
    returns += turns.count(lost => lost.got_back is not none)
    repeats += turns.size - Set.of(turns.map(lost => lost.guest)).size
  }

  expect returns > 100 and repeats > 100
}

// Cuts a level stretch or stairs into pieces, and leaves its windows, corner and junction where
// they were. Some pieces are far shorter than a step, and some end at a window.
fn cut(edit rng: Rng, whole: Stretch) -> List<Stretch> {
  if whole.ground is :crossing(_) { return [whole] }

  var pieces = List<Stretch>(), start = 0
  while start < whole.length {
    at_window = whole.windows.map(window => Int(window.at)).filter(at => at > start).min()
    end = min(whole.length, match rng.below(4) {
      0 => start + 1 + rng.below(3)
      1 => at_window else whole.length
      else => start + 1 + rng.below(200)
    })

    windows = whole.windows.filter(window => start < window.at <= end)
    pieces.push(Stretch {
      ..whole,
      length: end - start,
      windows: windows.map(window => Window { ..window, at: window.at - start }),
      ends_in_corner: whole.ends_in_corner and end == whole.length,
      ends_in_junction: whole.ends_in_junction and end == whole.length,
    })

    start = end
  }

  pieces
}

fn renumbered(activity: Activity, numbers: [Size]) -> Activity {
  :lost(turn) = activity else return activity
  :lost(WrongTurn { ..turn, stretch: numbers[turn.stretch] })
}

test "cutting stretches into pieces changes nothing in a tour but their numbers" (seed: u32) {
  var rng = random.new(seed)
  setting = invent_setting(edit rng)

  // `numbers` has the position of each stretch's last piece.
  var pieces = List<Stretch>(), numbers = List<Size>()
  for stretch in setting.stretches {
    pieces.append(cut(edit rng, stretch))
    numbers.push(pieces.size - 1)
  }

  var whole = setting.begin(), detailed = Setting { ..setting, stretches: pieces }.begin()
  may_fetch = each(false, true)
  for _ in 0..20 {
    choice = invent_choice(edit rng, may_fetch)
    for _ in 0..=rng.below(6) {
      expect detailed.step(choice) == whole.step(choice)

      scene = whole.scene()
      expect detailed.scene() == Scene {
        ..scene,
        guests: scene.guests.map(guest => Figure {
          ..guest,
          activity: renumbered(guest.activity, numbers),
        }),
        red_lights: scene.red_lights.map(index => numbers[index]),
      }

      expect detailed.head_count() == whole.head_count()
      expect detailed.stragglers(300) == whole.stragglers(300)
      expect detailed.in_the_road() == whole.in_the_road()
      expect detailed.heard() == whole.heard()
    }
  }

  expect detailed.wrong_turns() == whole.wrong_turns().map(lost => LostGuest {
    ..lost,
    turn: WrongTurn { ..lost.turn, stretch: numbers[lost.turn.stretch] },
  })
}

// Waits until each guest has stood idle at some time since anyone last moved, browsed or got lost.
// Guests at two curbs may never be standing at once.
fn gather(edit tour: Tour) {
  var settled = Set<Size>()
  loop {
    before = tour.scene()
    expect before.time < 5000
    if settled.size == before.guests.size { return }

    _ = tour.step(:wait)
    for index, guest in tour.scene().guests {
      was = before.guests[index]
      if guest.place > was.place or was.activity is :browsing(_) or is_lost(guest) != is_lost(was) {
        settled.clear()
        break
      }

      if guest.activity is not :at_red_light { settled.add(index) }
    }
  }
}

// Gathers the group after every meter, and tells a story at the end, which all who get there have
// to hear. Returns the wrong turns.
fn Setting.lead_patiently(self) -> List<LostGuest> {
  var tour = @begin()
  loop {
    gather(edit tour)
    var outcome = tour.step(:walk(100))
    while outcome is :held_at_light { outcome = tour.step(:walk(100)) }
    if outcome is :at_end { break }
  }

  for _ in 0..4 {
    _ = tour.step(:speak(Speech { story: 1, passage: 0, voice: 100 }))
  }

  expect tour.heard()[1].map(heard => heard.seconds)
    == tour.scene().guests.map(guest => if is_lost(guest) { 0 } else { 4 })
  tour.wrong_turns()
}

test "a patient guide loses nobody at a junction with a view as long as the group" (seed: u32) {
  var rng = random.new(seed)
  setting = invent_setting(edit rng)
  view = 80 * setting.guests.size + 100
  junctions = setting.lead_patiently().map(lost => setting.end_of(lost.turn.stretch))
  expect junctions.all(junction => not setting.is_in_sight(junction, junction + view))
}

test "in most towns a patient guide brings everyone to the end, whatever the view" {
  for seed in 0..1000 {
    var rng = random.new(seed)
    expect invent_setting(edit rng).lead_patiently() == []
  }
}

test "a patient guide gets through two lights that are never green together" {
  stretches = [
    Stretch { length: 67, abreast: 2, ground: :crossing(Light { green: 4, red: 5, offset: 5 }) },
    Stretch { length: 419, abreast: 1, ground: :crossing(Light { green: 4, red: 5, offset: 1 }) },
  ]

  setting = Setting { stretches, guests: List.filled(5, Guest {}) }
  expect setting.lead_patiently() == []
}

test "a queue that opens up past a corner leaves its tail at the junction just before it" {
  light = Light { green: 3, red: 3, offset: 7 }
  stretches = [
    Stretch { length: 1549, abreast: 2 },
    Stretch { length: 141, abreast: 1, ground: :stairs, ends_in_junction: true },
    Stretch { length: 165, abreast: 1, ground: :crossing(light), ends_in_corner: true },
    Stretch { length: 278 },
  ]

  setting = Setting { stretches, guests: List.filled(7, Guest { pace: 175, stair_pace: 44 }) }
  expect setting.lead_patiently().map(lost => lost.guest) == [3, 4, 5, 6]
}
