// How the guests move. In each second they all act on where everyone was when it began, so nobody
// reacts faster for coming earlier in the list. Only guests who are called out of the road in
// single file go by where those before them get to.

part proofs/group

import ./route { Decibels, Leg, Pace, Place, Route, Seconds, Window }
import ./sight { can_see, horizon }
import ./sound { can_hear, is_within_earshot }

// How many centimeters a guest keeps behind the person in front.
const gap = 80

// How many centimeters down a side street a lost guest goes before they stop.
const side_street_length = 1000

// Centimeters down a side street, which is 0 for someone on the route.
pub type OffRoute = Int where 0 <= it <= side_street_length

// An invented guest.
pub data Guest {
  pace: Pace = 130,
  stair_pace: Pace = 60,
  // How much louder than the street a voice has to be for this guest.
  hearing_loss: Decibels = 0,
  // The wares that this guest can't walk past, and how long they stay at each window of them.
  temptations: Map<Text, Seconds> = Map(),
}

// What a guest is doing. `browsing` has the seconds that they'll still spend at the window.
pub type Activity =
  | standing
  | walking
  | on_stairs
  | at_red_light
  | browsing(Seconds)
  | lost(WrongTurn)

// Where and when a guest left the route.
pub data WrongTurn {
  // The position in the route of the stretch that ends in the junction.
  stretch: Size,
  time: Size,
}

// Where a guest is, and what they're doing. A lost guest's place is the junction that they left by.
pub data Walker {
  place: Place,
  activity: Activity,
  // The seconds that they've stood in the queue at this place.
  waited: Size = 0,
  // How many went before them, if they came to this place when called out of the road in single
  // file. Such guests may arrive together, and this keeps them in order.
  file_rank: Size = 0,
  off_route: OffRoute = 0,
  // Whether a lost guest has heard a call, and is walking back up the side street.
  is_returning: Bool = false,
  // Whether they've heard a call on a crossing, and have yet to reach its far curb.
  is_leaving_road: Bool = false,
}

pub fn Walker.is_lost(self) -> Bool { @activity is :lost(_) }

// The lowest of these goes first in the queue.
fn Walker.turn(self) -> (Int, Int, Int) { (-@place, -@waited, @file_rank) }

// Whom a guest follows. Guests are named by their positions in the list that the tour began with.
pub type Leader = guide | guest(Size)

pub type Group {
  pub readonly guests: List<Guest>,
  pub readonly walkers: List<Walker>,
  pub readonly guide: Place,
}
  claim @walkers.size == @guests.size
  // Just those who are lost are in a side street.
  claim every walker in @walkers { walker.is_lost() == (walker.off_route > 0) }
  claim every walker in @walkers { walker.is_lost() or not walker.is_returning }
  claim every walker in @walkers { not (walker.is_lost() and walker.is_leaving_road) }

pub fn Group.new(guests: [Guest]) -> Group {
  Group { guests, walkers: guests.map(_ => Walker { place: 0, activity: :standing }), guide: 0 }
}

pub fn Group.move_guide(edit self, to: Place) { @guide = to }

// Moves every guest by one second. If the guide calls in that second, `call` is the voice.
pub fn Group.move_guests(edit self, route: Route, call: Decibels?, time: Size) {
  proved require @guide <= route.length
  claim @guide == old @guide and identical(@guests, old @guests)
  claim every index, next in @walkers { (old self).allows(route, index, next, call, time) }
  claim every index in 0..@walkers.size {
    if (old self).is_called_over(route, index, call) { (old self).hurries(route, index, @walkers) }
  }

  claim (old self).keeps_order(route, self, call)
  claim (old self).keeps_turns(route, self)

  spec before = self
  curbs = List.filled_by(@walkers.size, index => @curb_to_reach(route, index, call))
  moves = @moves(route, curbs, call, time)
  walkers = @kept_in_file(route, curbs, moves)
  proof steps_are_allowed(self, route, curbs, moves, walkers, call, time)
  proof called_guests_hurry(self, route, curbs, moves, walkers, call)
  @walkers = walkers
  proof file_is_kept(before, route, self, call, time)
}

// Returns where each guest would get to, if those who make for `curbs` could overtake.
fn Group.moves(self, route: Route, curbs: [Place?], call: Decibels?, time: Size) -> List<Walker> {
  proved require @guide <= route.length and @are_curbs(route, curbs, call)
  claim @are_free_moves(curbs, result)
  claim every index, next in result {
    if curbs[index] is none {
      @allows(route, index, next, call, time) and @counts_wait(index, next)
    }
  }

  blockers = @blockers(route)
  List.filled_by(@walkers.size, index => match curbs[index] {
    some(curb) => @toward_curb(index, curb, curb)
    none => @next_walker(route, index, blockers[index], call, time)
  })
}

// How far a guest can be called in single file depends on how far the others get.
fn Group.kept_in_file(self, route: Route, curbs: [Place?], moves: [Walker]) -> List<Walker> {
  proved require @are_free_moves(curbs, moves)
  claim @are_kept_in_file(route, curbs, moves, result)

  List.filled_by(@walkers.size, index => {
    if curbs[index] is some(curb) and route.fits_one_at(@walkers[index].place) {
      @toward_curb_in_file(index, curb, moves)
    } else {
      moves[index]
    }
  })
}

// The rules for one guest's second. Some give way for a guest who's called out of the road.
pub spec fn Group.allows(
  self,
  route: Route,
  index: Int,
  next: Walker,
  call: Decibels?,
  time: Size,
) -> Bool {
  @is_lost_by_rule(route, index, next, time)
    and @walks_side_street(route, index, next, call)
    and next.is_lost() == (next.off_route > 0)
    and @is_fair_step(route, index, next, time)
    and @is_true_activity(route, index, next, time)
    and if @is_called_over(route, index, call) {
      @makes_for_curb(route, index, next)
    } else {
      not next.is_leaving_road
        and @keeps_file(route, index, next)
        and @keeps_behind_leader(route, index, next)
        and @heeds_windows(route, index, next, call)
        and @walks_on(route, index, next, time)
    }
}

// A guest is being called out of the road: they're strictly between the curbs, and hear a call now
// or have heard one there.
pub spec fn Group.is_called_over(self, route: Route, index: Int, call: Decibels?) -> Bool {
  walker = @walkers[index]
  not walker.is_lost()
    and route.is_between_curbs(walker.place)
    and (walker.is_leaving_road or @is_reached_by(route, index, call))
}

// A guest goes no further than the far curb, and keeps making for it until they're there. They stop
// at no window, and don't walk past the guide.
pub spec fn Group.makes_for_curb(self, route: Route, index: Int, next: Walker) -> Bool {
  from = @walkers[index].place
  from <= next.place <= from + @guests[index].pace
    and not (from <= @guide < next.place)
    and (if next.place > from { next.activity is :walking } else { next.activity is :standing })
    and every leg in route.legs {
      if leg.has_between_curbs(from) {
        next.place <= leg.end and next.is_leaving_road == (next.place < leg.end)
      }
    }
}

// A guest goes at their pace for level ground, and only stops short at the curb, at the guide or on
// coming level with someone who goes before them in single file.
pub spec fn Group.hurries(self, route: Route, index: Int, after: [Walker]) -> Bool {
  (from, to) = (@walkers[index].place, after[index].place)
  to == from + @guests[index].pace
    or (any leg in route.legs { leg.has_between_curbs(from) and leg.end == to })
    or to == @guide
    or (route.is_single_file(from)
      and any other, ahead in after { @goes_before(other, index) and ahead.place == to })
}

// Returns the far curb that this guest makes for, if they've been called out of the road.
fn Group.curb_to_reach(self, route: Route, index: Size, call: Decibels?) -> Place? {
  proved require index < @walkers.size
  claim @is_curb(route, index, result, call)

  walker = @walkers[index]
  if walker.is_lost() or not (walker.is_leaving_road or @hears_call(route, index, call)) {
    return none
  }

  route.far_curb(walker.place)
}

// Takes a guest a second's walk toward the curb, and no further than `limit`. They keep no distance
// from anyone, but still don't walk past the guide.
fn Group.toward_curb(self, index: Size, curb: Place, limit: Place) -> Walker {
  proved require index < @walkers.size
  proved require @can_make_for(index, curb) and @walkers[index].place <= limit <= curb
  claim @is_curb_walk(index, curb, result) and result.place == @reach(index, limit)
  claim result.place == @walkers[index].place or result.file_rank == 0

  walker = @walkers[index]
  from = walker.place
  reach = min(from + @guests[index].pace, limit)
  place = if from <= @guide { min(reach, @guide) } else { reach }
  if place > from {
    return Walker { place, activity: :walking, is_leaving_road: place < curb }
  }

  // A shopper only joins the queue now, and anyone else keeps their turn in it.
  if walker.activity is :browsing(_) {
    return Walker { place, activity: :standing, is_leaving_road: true }
  }

  var held = Walker { ..walker, activity: :standing, is_leaving_road: true }
  held.waited += 1
  held
}

// In single file a guest may come level with those who go before them, but doesn't pass them.
// `moves` has where everyone would get to if they could.
fn Group.toward_curb_in_file(self, index: Size, curb: Place, moves: [Walker]) -> Walker {
  proved require index < @walkers.size and moves.size == @walkers.size
  proved require every other, move in moves { @walkers[other].place <= move.place }
  proved require @can_make_for(index, curb)
  claim @is_curb_walk(index, curb, result) and @stays_in_file(index, curb, moves, result)

  walker = @walkers[index]
  var limit = curb, file_rank: Size = 0
  for other, ahead in @walkers {
    invariant file_rank == range_list(0, other).count(done => @goes_before(done, index))

    if ahead.activity is not :lost(_) | :browsing(_)
        and (ahead.turn(), other) < (walker.turn(), index) {
      limit = min(limit, moves[other].place)
      file_rank += 1
    }
  }

  next = @toward_curb(index, curb, limit)
  if next.place > walker.place { Walker { ..next, file_rank } } else { next }
}

// Returns, for each guest, the place of the person whom they have to stay behind. Where three fit
// abreast that's the third guest ahead, so there's room to pass two, and in single file it's the
// very next.
fn Group.blockers(self, route: Route) -> List<Place> {
  claim result.size == @walkers.size
  claim every index, blocker in result { @guards_file(route, index, blocker) }
  claim every index, blocker in result { @is_someone_ahead(index, blocker) }

  queue = @queue()
  var blockers = List.filled(@walkers.size, @guide)
  for rank, (index, walker) in queue {
    invariant every done in 0..rank { @guards_file(route, queue[done].0, blockers[queue[done].0]) }

    if route.leg_ahead(walker.place) is some(leg) and rank >= leg.stretch.abreast {
      blockers[index] = queue[rank - leg.stretch.abreast].1.place
    }
  }

  blockers
}

// Returns the guests who are in the queue and their walkers, from the front. Of guests who are
// level, the one who has waited longest goes first, or else the one who was first in single file,
// or else the one who's first in the list.
fn Group.queue(self) -> List<(Size, Walker)> {
  claim every entry in result {
    @walkers.get(entry.0) is some(walker) and walker.is_queueing() and entry.1 == walker
  }

  claim every index, walker in @walkers {
    if walker.is_queueing() {
      any entry in result { entry.0 == index }
    }
  }

  claim every j in 0..result.size, i in 0..j { @goes_before(result[i].0, result[j].0) }

  var queue = List<(Size, Walker)>()
  for index, walker in @walkers {
    invariant every j in 0..queue.size, i in 0..j { queue[i].0 < queue[j].0 }

    if walker.activity is not :lost(_) | :browsing(_) { queue.push((index, walker)) }
  }

  queue.sort_by(((_, walker)) => walker.turn())
  queue
}

// Someone at a window has stepped aside, and someone who's lost has left the route.
pub spec fn Walker.is_queueing(self) -> Bool {
  @activity is :standing | :walking | :on_stairs | :at_red_light
}

// The first of these guests is in the queue, and has their turn before the second.
spec fn Group.goes_before(self, first: Int, second: Int) -> Bool {
  @walkers.get(first) is some(ahead)
    and @walkers.get(second) is some(behind)
    and ahead.is_queueing()
    and (-ahead.place, -ahead.waited, ahead.file_rank, first)
      < (-behind.place, -behind.waited, behind.file_rank, second)
}

// If this guest is in single file, everyone who goes before them is at `blocker` or beyond.
spec fn Group.guards_file(self, route: Route, index: Int, blocker: Int) -> Bool {
  if @walkers.get(index) is some(walker)
      and walker.is_queueing()
      and route.is_single_file(walker.place) {
    every other, ahead in @walkers {
      if @goes_before(other, index) { blocker <= ahead.place }
    }
  }
}

// A guest in single file stands still, or keeps their distance from all who go before them.
pub spec fn Group.keeps_file(self, route: Route, index: Int, next: Walker) -> Bool {
  next.place == @walkers[index].place or @guards_file(route, index, next.place + gap)
}

// A guest in single file is still behind everyone who was ahead of them and hadn't stepped aside.
// One who's called out of the road may come level.
pub spec fn Group.keeps_order(self, route: Route, after: Group, call: Decibels?) -> Bool {
  every back, behind in @walkers {
    every front, ahead in @walkers {
      if route.is_single_file(behind.place) and ahead.is_queueing() and behind.place < ahead.place {
        lead = after.walkers[front].place - after.walkers[back].place
        lead > 0 or (lead == 0 and @is_called_over(route, back, call))
      }
    }
  }
}

// A guest who stays in the queue keeps their turn: always in single file, and anywhere else while
// they wait and aren't passed. So drawing level with someone is never a way to get ahead of them.
pub spec fn Group.keeps_turns(self, route: Route, after: Group) -> Bool {
  every back, behind in after.walkers {
    every front, ahead in after.walkers {
      from = @walkers[front].place
      if @goes_before(front, back)
          and ahead.is_queueing()
          and (route.is_single_file(from) or (ahead.place == from and behind.place <= from)) {
        after.goes_before(front, back)
      }
    }
  }
}

// Returns whom someone at `from` follows: the guide if in sight, or else the furthest guest ahead
// who is. Someone who's further along than the guide follows nobody.
pub fn Group.leader(self, route: Route, from: Place) -> Leader? {
  proved require @guide <= route.length
  claim (result == some(:guide)) == (from <= @guide and can_see(route, from, @guide))
  claim (result is not none) == (from <= @guide and @offers_leader(route, from))
  claim @is_leader(route, from, result)

  if from > @guide { return none }

  furthest = horizon(route, from)
  if @guide <= furthest { return :guide }

  var leader: Leader? = none, best = from
  for index, walker in @walkers {
    invariant match leader {
      none => best == from
        and every other in @walkers[..index] { not can_follow(route, from, other) }
      some(:guest(at)) => at < index
        and best == @walkers[at].place
        and can_follow(route, from, @walkers[at])
        and every other in @walkers[..index] {
          if can_follow(route, from, other) { other.place <= best }
        }
      some(:guide) => false
    }

    if not walker.is_lost() and best < walker.place <= furthest {
      (leader, best) = (:guest(index), walker.place)
    }
  }

  leader
}

// Someone at `from` can see this leader, and nobody better to follow.
pub spec fn Group.is_leader(self, route: Route, from: Int, leader: Leader?) -> Bool {
  if from > @guide { return leader is none }
  match leader {
    none => not @offers_leader(route, from)
    some(:guide) => can_see(route, from, @guide)
    some(:guest(index)) => not can_see(route, from, @guide)
      and @walkers.get(index) is some(ahead)
      and can_follow(route, from, ahead)
      and every other in @walkers {
        if can_follow(route, from, other) { other.place <= ahead.place }
      }
  }
}

// A guest stands still, or keeps their distance from the guide and from whomever they follow.
pub spec fn Group.keeps_behind_leader(self, route: Route, index: Int, next: Walker) -> Bool {
  from = @walkers[index].place
  if next.place == from { return true }
  next.place + gap <= @guide and every other, ahead in @walkers {
    if @is_leader(route, from, some(:guest(other))) { next.place + gap <= ahead.place }
  }
}

// Someone at `from` can see somebody to follow.
pub spec fn Group.offers_leader(self, route: Route, from: Int) -> Bool {
  can_see(route, from, @guide) or any other in @walkers { can_follow(route, from, other) }
}

spec fn can_follow(route: Route, from: Int, other: Walker) -> Bool {
  not other.is_lost() and other.place > from and can_see(route, from, other.place)
}

// A guest gets lost exactly when they're at a junction, aren't ahead of the guide and can see
// nobody to follow. Their wrong turn names that junction and that second.
pub spec fn Group.is_lost_by_rule(
  self,
  route: Route,
  index: Int,
  next: Walker,
  time: Size,
) -> Bool {
  now = @walkers[index]
  if now.is_lost() {
    return next.place == now.place and (next.activity == now.activity or next.activity is :standing)
  }

  next.is_lost()
      == (route.has_junction(now.place)
        and now.place <= @guide
        and not @offers_leader(route, now.place))
    and if next.activity is :lost(turn) {
      next.place == now.place and route.is_junction(turn.stretch, now.place) and turn.time == time
    }
}

// A guest who turns wrong walks down the side street from that second on, at their pace for level
// ground, and stops 10 m down. From the second in which they hear a call, they walk up it again.
pub spec fn Group.walks_side_street(
  self,
  route: Route,
  index: Int,
  next: Walker,
  call: Decibels?,
) -> Bool {
  now = @walkers[index]
  pace = @guests[index].pace
  if now.is_lost() and (now.is_returning or @is_reached_by(route, index, call)) {
    next.off_route == max(now.off_route - pace, 0) and next.is_returning == next.is_lost()
  } else {
    not next.is_returning
      and next.off_route
        == if now.is_lost() or next.is_lost() { min(now.off_route + pace, 1000) } else { 0 }
  }
}

// A guest only goes forward, at no more than their own pace for the ground, and stops for lights
// and junctions.
pub spec fn Group.is_fair_step(self, route: Route, index: Int, next: Walker, time: Size) -> Bool {
  guest = @guests[index]
  from = @walkers[index].place
  from <= next.place <= from + max(guest.pace, guest.stair_pace)
    and route.keeps_pace(from, next.place, guest.pace, guest.stair_pace)
    and route.obeys_lights(from, next.place, time)
    and route.skips_no_junction(from, next.place)
    and route.passes_only_plain_borders(from, next.place)
    // Otherwise a guest could stride from a wide street past someone in a lane.
    and route.stops_before_lanes(from, next.place)
}

// The guide calls, and this guest is within earshot.
pub spec fn Group.is_reached_by(self, route: Route, index: Int, call: Decibels?) -> Bool {
  walker = @walkers[index]
  call is some(voice)
    and can_hear(route, walker.place, @guide, voice, @guests[index].hearing_loss, walker.off_route)
}

fn Group.hears_call(self, route: Route, index: Size, call: Decibels?) -> Bool {
  proved require index < @walkers.size
  claim result == @is_reached_by(route, index, call)

  voice = call else return false
  walker = @walkers[index]
  is_within_earshot(
    route,
    walker.place,
    @guide,
    voice,
    @guests[index].hearing_loss,
    walker.off_route,
  )
}

// A guest stays at a window until their time there is up or they hear a call, and otherwise stops
// at just those windows that tempt them.
pub spec fn Group.heeds_windows(
  self,
  route: Route,
  index: Int,
  next: Walker,
  call: Decibels?,
) -> Bool {
  now = @walkers[index]
  if next.is_lost() { return true }
  if now.activity is :browsing(left) {
    return next.place == now.place and match next.activity {
      :browsing(still) => still == left - 1 and not @is_reached_by(route, index, call)
      :standing => left == 1 or @is_reached_by(route, index, call)
      else => false
    }
  }

  stops_when_tempted(route, @guests[index], now.place, next)
}

// On the way from `from`, a guest passes no window that tempts them. They browse exactly when they
// reach one, and for as long as the most tempting one in that place keeps them.
spec fn stops_when_tempted(route: Route, guest: Guest, from: Int, next: Walker) -> Bool {
  :browsing(stay) = next.activity else return is_untempted(route, guest, from, next.place)
  from < next.place
    and is_untempted(route, guest, from, next.place - 1)
    and any leg in route.legs {
      any window in leg.stretch.windows {
        leg.start + window.at == next.place and stay_at(guest, window) == stay
      }
    }
    and every leg in route.legs {
      every window in leg.stretch.windows {
        if leg.start + window.at == next.place { stay_at(guest, window) <= stay }
      }
    }
}

spec fn is_untempted(route: Route, guest: Guest, from: Int, to: Int) -> Bool {
  every leg in route.legs {
    every window in leg.stretch.windows {
      if from < leg.start + window.at <= to { stay_at(guest, window) == 0 }
    }
  }
}

spec fn stay_at(guest: Guest, window: Window) -> Int {
  if guest.temptations.get(window.wares) is some(seconds) { seconds } else { 0 }
}

// A guest who isn't lost or at a window takes a full stride, unless they've come up behind
// somebody.
pub spec fn Group.walks_on(self, route: Route, index: Int, next: Walker, time: Size) -> Bool {
  guest = @guests[index]
  now = @walkers[index]
  if now.is_queueing() and next.is_queueing() {
    route.is_full_stride(now.place, next.place, guest.pace, guest.stair_pace, time)
      or @is_someone_ahead(index, next.place + gap)
  }
}

// The guide, or another guest who's still on the route, is between this guest and `limit`. One
// who's level only counts if it's their turn first, so two guests never wait for each other.
spec fn Group.is_someone_ahead(self, index: Int, limit: Int) -> Bool {
  @guide <= limit or any other, ahead in @walkers {
    not ahead.is_lost()
      and ahead.place <= limit
      and (@walkers[index].place < ahead.place or @goes_before(other, index))
  }
}

// What a guest is said to be doing is what they did in this second.
pub spec fn Group.is_true_activity(
  self,
  route: Route,
  index: Int,
  next: Walker,
  time: Size,
) -> Bool {
  now = @walkers[index]
  has_moved = next.place > now.place
  match next.activity {
    :walking => has_moved and not route.has_stairs(now.place)
    :on_stairs => has_moved and route.has_stairs(now.place)
    :at_red_light => not has_moved and route.is_red_at(now.place, time)
    :standing => not has_moved and not (now.is_queueing() and route.is_red_at(now.place, time))
    // `heeds_windows` and `is_lost_by_rule` cover these.
    :browsing(_) | :lost(_) => true
  }
}

fn Group.next_walker(
  self,
  route: Route,
  index: Size,
  blocker: Place,
  call: Decibels?,
  time: Size,
) -> Walker {
  proved require index < @walkers.size and @guide <= route.length
  claim @keeps_behind_leader(route, index, result)
  claim @heeds_windows(route, index, result, call) and @is_true_activity(route, index, result, time)
  claim if @is_someone_ahead(index, blocker) { @walks_on(route, index, result, time) }
  claim result.place == @walkers[index].place or result.place + gap <= blocker
  claim if not @walkers[index].is_queueing() { result.place == @walkers[index].place }
  claim @counts_wait(index, result)
  claim result.place == @walkers[index].place or result.file_rank == 0
  claim not result.is_leaving_road

  claim @walks_side_street(route, index, result, call)
    and result.is_lost() == (result.off_route > 0)
  claim @is_lost_by_rule(route, index, result, time) and @is_fair_step(route, index, result, time)

  guest = @guests[index]
  walker = @walkers[index]
  if walker.is_lost() {
    is_called = walker.is_returning or @hears_call(route, index, call)
    return if is_called {
      walker.up_side_street(guest.pace)
    } else {
      walker.down_side_street(guest.pace)
    }
  }

  from = walker.place
  leader = @leader(route, from)
  if leader is none and from <= @guide and route.junction_at(from) is some(stretch) {
    return Walker { place: from, activity: :lost(WrongTurn { stretch, time }) }.down_side_street(
      guest.pace
    )
  }

  if walker.activity is :browsing(left) {
    stays = left > 1 and not @hears_call(route, index, call)
    return Walker { place: from, activity: if stays { :browsing(left - 1) } else { :standing } }
  }

  // Between junctions there's only one way to go, so a guest who sees nobody carries on. Nobody
  // walks past the guide, so a guest who's further along already waits.
  followed = if leader is some(:guest(other)) { @walkers[other].place } else { @guide }

  stride = route.stride(from, guest.pace, guest.stair_pace, time)
  place = max(from, min(stride, min(followed, blocker) - gap))
  var waited = walker.waited
  if place == from { waited += 1 } else { waited = 0 }
  file_rank = if place == from { walker.file_rank } else { 0 }
  stop_at_window(route, guest, from, place)
    else Walker { place, activity: activity_of(route, from, place, time), waited, file_rank }
}

fn Walker.down_side_street(self, pace: Pace) -> Walker {
  Walker { ..self, off_route: min(@off_route + pace, side_street_length) }
}

// A guest who reaches the junction hasn't waited there yet, so they go behind anyone who has.
fn Walker.up_side_street(self, pace: Pace) -> Walker {
  if @off_route <= pace { return Walker { place: @place, activity: :standing } }
  Walker { ..self, off_route: @off_route - pace, is_returning: true }
}

// Stops a guest at the first tempting window that their step reaches, if there is one.
fn stop_at_window(route: Route, guest: Guest, from: Place, to: Place) -> Walker? {
  claim if result is some(stop) { from < stop.place <= to and stop.activity is :browsing(_) }
  claim match result {
    some(stop) => stops_when_tempted(route, guest, from, stop)
    none => is_untempted(route, guest, from, to)
  }

  first = try route.legs.find_where(leg => from < leg.end)
  for leg in route.legs[first..] {
    if to <= leg.start { break }
    if first_temptation(leg, guest, from, to) is some((place, seconds)) {
      return Walker { place, activity: :browsing(seconds) }
    }
  }

  none
}

// Returns the place of this leg's first tempting window that the step reaches, and how long the
// guest stays there. Of several in one place, the most tempting counts.
fn first_temptation(leg: Leg, guest: Guest, from: Place, to: Place) -> (Place, Seconds)? {
  claim if result is some((place, seconds)) {
    from < place <= to and any window in leg.stretch.windows {
      leg.start + window.at == place and stay_at(guest, window) == seconds
    }
  }

  claim every window in leg.stretch.windows {
    at = leg.start + window.at
    if from < at <= to and stay_at(guest, window) > 0 {
      result is some((place, seconds))
        and (place < at or (place == at and stay_at(guest, window) <= seconds))
    }
  }

  var stops = List<(Place, Seconds)>()
  for index, window in leg.stretch.windows {
    invariant every stop in stops {
      from < stop.0 <= to and any seen in leg.stretch.windows {
        leg.start + seen.at == stop.0 and stay_at(guest, seen) == stop.1
      }
    }

    invariant every seen in leg.stretch.windows[..index] {
      if from < leg.start + seen.at <= to and stay_at(guest, seen) > 0 {
        any stop in stops {
          leg.start + seen.at == stop.0 and stay_at(guest, seen) == stop.1
        }
      }
    }

    place = leg.start + window.at
    if from < place <= to and guest.temptations.get(window.wares) is some(seconds) {
      stops.push((place, seconds))
    }
  }

  stops.min_by(((at, stay)) => (at, -stay))
}

fn activity_of(route: Route, from: Place, to: Place, time: Size) -> Activity {
  leg = route.leg_ahead(from) else return :standing
  if to > from {
    return if leg.stretch.ground is :stairs { :on_stairs } else { :walking }
  }

  if from == leg.start and leg.is_red(time) { :at_red_light } else { :standing }
}
