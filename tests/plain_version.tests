// A slow, plain version of the rules, for random tours to be checked against. It goes by the scenes
// alone, and mustn't call the library's code, or one slip would change both.

import ../group { Guest }
import ../route { Stretch }
import ../tour { Choice, Figure, Scene }

pub data Setting { stretches: List<Stretch>, guests: List<Guest> }

pub fn is_lost(guest: Figure) -> Bool { guest.activity is :lost(_) }

pub fn is_queueing(guest: Figure) -> Bool { guest.activity is not :lost(_) | :browsing(_) }

pub fn Setting.end_of(self, index: Size) -> Int {
  @stretches[..index + 1].sum(stretch => stretch.length)
}

pub fn Setting.is_single_file(self, place: Int) -> Bool {
  for index, stretch in @stretches {
    if place < @end_of(index) { return stretch.abreast == 1 }
  }

  false
}

pub fn Setting.junction_at(self, place: Int) -> Size? {
  for index, stretch in @stretches {
    if stretch.ends_in_junction and @end_of(index) == place { return index }
  }

  none
}

// Returns the far curb of the crossing that this place is strictly inside, if there is one.
pub fn Setting.far_curb(self, place: Int) -> Int? {
  for index, stretch in @stretches {
    end = @end_of(index)
    if stretch.ground is :crossing(_) and end - stretch.length < place < end { return end }
  }

  none
}

// Whether a walk goes on past the end of this stretch.
fn Setting.ends_in_plain_border(self, index: Size) -> Bool {
  before = @stretches[index]
  after = @stretches.get(index + 1) else return false
  not before.ends_in_junction
    and before.abreast == after.abreast
    and (before.ground, after.ground) is (:level, :level) | (:stairs, :stairs)
}

pub fn Setting.is_in_sight(self, one: Int, other: Int) -> Bool {
  (back, front) = (min(one, other), max(one, other))
  for index, stretch in @stretches {
    end = @end_of(index)
    is_between = min(front, end) > max(back, end - stretch.length)
    if is_between and front - back > stretch.sight { return false }
    if stretch.ends_in_corner and end - back > 100 and front - end > 100 { return false }
  }

  true
}

// Whether a voice reaches a guest. Earshot is to the nearest centimeter at 0 to 5 dB.
pub fn Setting.reaches(self, scene: Scene, index: Size, voice: Int) -> Bool {
  guest = scene.guests[index]
  (back, front) = (min(guest.place, scene.guide), max(guest.place, scene.guide))
  var noise = 0
  for at, stretch in @stretches {
    if back <= @end_of(at) <= front + stretch.length { noise = max(noise, stretch.noise) }
  }

  margin = voice - noise - @guests[index].hearing_loss
  margin >= 0
    and front - back + guest.off_route
      <= [100, 112, 126, 141, 159, 178][margin % 6] * 2.pow(margin / 6)
}

// Returns the curb that each guest who's called out of the road makes for in the coming second.
// `earlier` is the same for the second before.
pub fn Setting.curbs(
  self,
  scene: Scene,
  choice: Choice,
  earlier: Map<Size, Int>,
) -> Map<Size, Int> {
  var curbs = copy earlier
  curbs.retain((index, curb) => scene.guests[index].place < curb)
  for index, guest in scene.guests {
    if choice is :call(voice)
        and @reaches(scene, index, voice)
        and @far_curb(guest.place) is some(curb) {
      curbs[index] = curb
    }
  }

  curbs
}

// Returns the guests in the queue who go before this one. `arrivals` has all the guests, in the
// order in which they took their present places.
pub fn going_before(scene: Scene, arrivals: [Size], index: Size) -> List<Size> {
  from = scene.guests[index].place
  earlier = arrivals[..arrivals.find(index) else panic("everyone has arrived")]
  arrivals.filter(other => {
    rival = scene.guests[other]
    is_queueing(rival) and (rival.place > from or (rival.place == from and earlier.has(other)))
  })
}

// Returns how far a guest gets in the coming second if no window tempts them. This counts who's
// ahead, where the library sorts a queue.
pub fn Setting.reach(self, scene: Scene, arrivals: [Size], index: Size) -> Int {
  figure = scene.guests[index]
  from = figure.place
  at = List.filled_by(@stretches.size, i => @end_of(i)).find_where(end => from < end)
    else return from
  stretch = @stretches[at]
  if from == @end_of(at) - stretch.length and scene.red_lights.has(at) { return from }

  ahead = going_before(scene, arrivals, index).map(other => scene.guests[other].place)
  followed = if figure.following is some(:guest(other)) {
    scene.guests[other].place
  } else {
    scene.guide
  }

  pace = if stretch.ground is :stairs { @guests[index].stair_pace } else { @guests[index].pace }
  var last = at
  while @ends_in_plain_border(last) { last += 1 }
  var to: Int = min(min(from + pace, @end_of(last)), followed - 80)
  while to > from and ahead.count(place => place < to + 80) >= stretch.abreast { to -= 1 }
  max(from, to)
}

// Returns how far a guest who's called out of the road gets, a centimeter at a time. `stops` are
// the places of those whom they mayn't pass.
pub fn reach_toward(curb: Int, from: Int, pace: Int, stops: [Int]) -> Int {
  var to = from
  while to < curb and to - from < pace and not stops.has(to) { to += 1 }
  to
}

// Returns who's in the road after a second. `last_green` keeps the last time at which each stretch
// wasn't shown red.
pub fn Setting.in_the_road(
  self,
  before: Scene,
  after: Scene,
  edit last_green: Map<Size, Int>,
) -> List<Size> {
  for at in 0..@stretches.size {
    if not before.red_lights.has(at) { last_green[at] = before.time }
  }

  var in_the_road = List<Size>()
  for index, guest in after.guests {
    for at in after.red_lights {
      past_curb = guest.place - (@end_of(at) - @stretches[at].length)
      if not (0 < past_curb < @stretches[at].length) { continue }

      seconds_red = after.time - (last_green[at] + 1)
      is_too_slow = past_curb < seconds_red * min(@guests[index].pace, 50)
      if is_still(before.guests[index], guest) or is_too_slow { in_the_road.push(index) }
    }
  }

  in_the_road
}

pub fn is_still(was: Figure, guest: Figure) -> Bool {
  guest.place == was.place or guest.activity is :browsing(_)
}
