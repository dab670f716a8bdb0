// How the guests move. In each second they all act on where everyone was when it began, so nobody
// reacts faster for coming earlier in the list. Only guests who are called out of the road in
// single file go by where those before them get to.
//
// The rules that this code has to keep are in rules/group.stet.

part group/queue, rules/group, proofs/group

import ./route { Decibels, Leg, Pace, Place, Route, Seconds, Window }
import ./sight { can_see, horizon }
import ./sound { can_hear, is_within_earshot }

// How many centimeters a guest keeps behind the person in front.
const gap = 80

// How many centimeters down a side street a lost guest goes before they stop.
const side_street_length = 1000

// Centimeters down a side street, which is 0 for someone on the route.
pub type OffRoute = Int where 0 <= it <= side_street_length

// An invented guest.
pub data Guest {
  pace: Pace = 130,
  stair_pace: Pace = 60,
  // How much louder than the street a voice has to be for this guest.
  hearing_loss: Decibels = 0,
  // The wares that this guest can't walk past, and how long they stay at each window of them.
  temptations: Map<Text, Seconds> = Map(),
}

// What a guest is doing. `browsing` has the seconds that they'll still spend at the window.
pub type Activity =
  | standing
  | walking
  | on_stairs
  | at_red_light
  | browsing(Seconds)
  | lost(WrongTurn)

// Where and when a guest left the route.
pub data WrongTurn {
  // The position in the route of the stretch that ends in the junction.
  stretch: Size,
  time: Size,
}

// Where a guest is, and what they're doing. A lost guest's place is the junction that they left by.
pub data Walker {
  place: Place,
  activity: Activity,
  off_route: OffRoute = 0,
  // Whether a lost guest has heard a call, and is walking back up the side street.
  is_returning: Bool = false,
  // Whether they've heard a call on a crossing, and have yet to reach its far curb.
  is_leaving_road: Bool = false,
}

pub fn Walker.is_lost(self) -> Bool { @activity is :lost(_) }

// Whom a guest follows. Guests are named by their positions in the list that the tour began with.
pub type Leader = guide | guest(Size)

pub type Group {
  pub readonly guests: List<Guest>,
  pub readonly walkers: List<Walker>,
  // With their places, these give the order of the queue. group/queue.stet works them out.
  pub readonly seniorities: List<Seniority>,
  pub readonly guide: Place,
}
  claim @walkers.size == @guests.size and @seniorities.size == @guests.size
  // Just those who are lost are in a side street.
  claim every walker in @walkers { walker.is_lost() == (walker.off_route > 0) }
  claim every walker in @walkers { walker.is_lost() or not walker.is_returning }
  claim every walker in @walkers { not (walker.is_lost() and walker.is_leaving_road) }

pub fn Group.new(guests: [Guest]) -> Group {
  Group {
    guests,
    walkers: guests.map(_ => Walker { place: 0, activity: :standing }),
    seniorities: guests.map(_ => Seniority {}),
    guide: 0,
  }
}

pub fn Group.move_guide(edit self, to: Place) { @guide = to }

// Moves every guest by one second. If the guide calls in that second, `call` is the voice.
pub fn Group.move_guests(edit self, route: Route, call: Decibels?, time: Size) {
  proved require @guide <= route.length
  claim @guide == old @guide and identical(@guests, old @guests)
  claim every index, next in @walkers { (old self).allows(route, index, next, call, time) }
  claim every index in 0..@walkers.size {
    if (old self).must_leave_road(route, index, call) {
      (old self).leaves_road_at_pace(route, index, @walkers)
    }
  }

  claim (old self).has_no_overtaking(route, self, call)
  claim (old self).keeps_queue_order(route, self)

  spec before = self
  queue = @queue()
  exits = List.filled_by(@walkers.size, index => @exit(route, queue, index, call))
  moves = @moves(route, queue, exits, call, time)
  walkers = @kept_in_file(queue, exits, moves)
  proof steps_are_allowed(self, route, exits, moves, walkers, call, time)
  proof road_is_left_at_pace(self, route, exits, moves, walkers, call)
  @update_seniorities(walkers, exits)
  @walkers = walkers
  proof file_is_kept(before, route, self, exits, call, time)
}

// Returns where each guest would get to, if those who are leaving the road could overtake.
fn Group.moves(
  self,
  route: Route,
  queue: [Spot],
  exits: [Exit?],
  call: Decibels?,
  time: Size,
) -> List<Walker> {
  proved require @guide <= route.length and @is_queue(queue) and @are_exits(route, exits, call)
  claim @are_free_moves(exits, result)
  claim every index, next in result {
    if exits[index] is none { @allows(route, index, next, call, time) }
  }

  blockers = @blockers(route, queue)
  List.filled_by(@walkers.size, index => match exits[index] {
    some(exit) => @leave_road(index, exit.curb, exit.curb)
    none => @next_walker(route, index, blockers[index], call, time)
  })
}

// Cuts `moves` short where a guest who's leaving the road in single file would overtake.
fn Group.kept_in_file(self, queue: [Spot], exits: [Exit?], moves: [Walker]) -> List<Walker> {
  proved require @are_free_moves(exits, moves) and @are_ranked_in(queue, exits)
  claim @are_kept_in_file(exits, moves, result)

  List.filled_by(@walkers.size, index => match exits[index] {
    some(exit) if exit.file_rank > 0 => @leave_road_in_file(index, exit, queue, moves)
    else => moves[index]
  })
}

// The way out of the road, for a guest who's leaving it.
data Exit {
  curb: Place,
  // In single file, how many go before them in the queue. It's 0 where there's room to pass.
  file_rank: Size,
}

// Returns this guest's way out, if they're between the curbs and have heard a call there.
fn Group.exit(self, route: Route, queue: [Spot], index: Size, call: Decibels?) -> Exit? {
  proved require index < @walkers.size and @is_queue(queue)
  claim @is_exit(route, index, result, call) and @is_ranked_in(queue, index, result)

  walker = @walkers[index]
  if walker.is_lost() or not (walker.is_leaving_road or @hears_call(route, index, call)) {
    return none
  }

  curb = try route.far_curb(walker.place)
  Exit { curb, file_rank: if route.fits_one_at(walker.place) { @rank_in(queue, index) } else { 0 } }
}

// Takes a guest a second's walk toward the curb, and no further than `limit`. They keep no distance
// from anyone, but still don't walk past the guide.
fn Group.leave_road(self, index: Size, curb: Place, limit: Place) -> Walker {
  proved require index < @walkers.size
  proved require @can_leave_road(index, curb) and @walkers[index].place <= limit <= curb
  claim @is_curb_walk(index, curb, result) and result.place == @reach(index, limit)

  from = @walkers[index].place
  reach = min(from + @guests[index].pace, limit)
  place = if from <= @guide { min(reach, @guide) } else { reach }
  activity: Activity = if place > from { :walking } else { :standing }
  Walker { place, activity, is_leaving_road: place < curb }
}

// In single file a guest may come level with those who go before them, but doesn't pass them.
// `moves` has where everyone would get to if they could.
fn Group.leave_road_in_file(
  self,
  index: Size,
  exit: Exit,
  queue: [Spot],
  moves: [Walker],
) -> Walker {
  proved require index < @walkers.size and moves.size == @walkers.size
  proved require every other, move in moves { @walkers[other].place <= move.place }
  proved require @can_leave_road(index, exit.curb) and @are_before(queue, exit.file_rank, index)
  claim @is_curb_walk(index, exit.curb, result) and @stays_in_file(index, exit.curb, moves, result)

  var limit = exit.curb
  for rank in 0..exit.file_rank { limit = min(limit, moves[queue[rank].guest].place) }
  @leave_road(index, exit.curb, limit)
}

// Returns whom someone at `from` follows: the guide if in sight, or else the furthest guest ahead
// who is. Someone who's further along than the guide follows nobody.
pub fn Group.leader(self, route: Route, from: Place) -> Leader? {
  proved require @guide <= route.length
  claim (result == some(:guide)) == (from <= @guide and can_see(route, from, @guide))
  claim (result is not none) == (from <= @guide and @offers_leader(route, from))
  claim @is_leader(route, from, result)

  if from > @guide { return none }

  furthest = horizon(route, from)
  if @guide <= furthest { return :guide }

  var leader: Leader? = none, best = from
  for index, walker in @walkers {
    invariant match leader {
      none => best == from
        and every other in @walkers[..index] { not can_follow(route, from, other) }
      some(:guest(at)) => at < index
        and best == @walkers[at].place
        and can_follow(route, from, @walkers[at])
        and every other in @walkers[..index] {
          if can_follow(route, from, other) { other.place <= best }
        }
      some(:guide) => false
    }

    if not walker.is_lost() and best < walker.place <= furthest {
      (leader, best) = (:guest(index), walker.place)
    }
  }

  leader
}

fn Group.hears_call(self, route: Route, index: Size, call: Decibels?) -> Bool {
  proved require index < @walkers.size
  claim result == @is_reached_by(route, index, call)

  voice = call else return false
  walker = @walkers[index]
  is_within_earshot(
    route,
    walker.place,
    @guide,
    voice,
    @guests[index].hearing_loss,
    walker.off_route,
  )
}

fn Group.next_walker(
  self,
  route: Route,
  index: Size,
  blocker: Place,
  call: Decibels?,
  time: Size,
) -> Walker {
  proved require index < @walkers.size and @guide <= route.length
  claim @keeps_behind_leader(route, index, result)
  claim @heeds_windows(route, index, result, call) and @is_true_activity(route, index, result, time)
  claim if @is_someone_ahead(index, blocker) { @walks_on(route, index, result, time) }
  claim result.place == @walkers[index].place or result.place + gap <= blocker
  claim if not @walkers[index].is_queueing() { result.place == @walkers[index].place }
  claim not result.is_leaving_road

  claim @walks_side_street(route, index, result, call)
    and result.is_lost() == (result.off_route > 0)
  claim @is_lost_by_rule(route, index, result, time) and @is_fair_step(route, index, result, time)

  guest = @guests[index]
  walker = @walkers[index]
  if walker.is_lost() {
    heads_back = walker.is_returning or @hears_call(route, index, call)
    return if heads_back {
      walker.up_side_street(guest.pace)
    } else {
      walker.down_side_street(guest.pace)
    }
  }

  from = walker.place
  leader = @leader(route, from)
  if leader is none and from <= @guide and route.junction_at(from) is some(stretch) {
    return Walker { place: from, activity: :lost(WrongTurn { stretch, time }) }.down_side_street(
      guest.pace
    )
  }

  if walker.activity is :browsing(left) {
    stays = left > 1 and not @hears_call(route, index, call)
    return Walker { place: from, activity: if stays { :browsing(left - 1) } else { :standing } }
  }

  // Between junctions there's only one way to go, so a guest who sees nobody carries on. Nobody
  // walks past the guide, so a guest who's further along already waits.
  followed = if leader is some(:guest(other)) { @walkers[other].place } else { @guide }

  stride = route.stride(from, guest.pace, guest.stair_pace, time)
  place = max(from, min(stride, min(followed, blocker) - gap))
  stop_at_window(route, guest, from, place)
    else Walker { place, activity: activity_of(route, from, place, time) }
}

fn Walker.down_side_street(self, pace: Pace) -> Walker {
  Walker { ..self, off_route: min(@off_route + pace, side_street_length) }
}

fn Walker.up_side_street(self, pace: Pace) -> Walker {
  if @off_route <= pace { return Walker { place: @place, activity: :standing } }
  Walker { ..self, off_route: @off_route - pace, is_returning: true }
}

// Stops a guest at the first tempting window that their step reaches, if there is one.
fn stop_at_window(route: Route, guest: Guest, from: Place, to: Place) -> Walker? {
  claim if result is some(stop) { from < stop.place <= to and stop.activity is :browsing(_) }
  claim match result {
    some(stop) => stops_when_tempted(route, guest, from, stop)
    none => is_untempted(route, guest, from, to)
  }

  first = try route.legs.find_where(leg => from < leg.end)
  for leg in route.legs[first..] {
    if to <= leg.start { break }
    if first_temptation(leg, guest, from, to) is some((place, seconds)) {
      return Walker { place, activity: :browsing(seconds) }
    }
  }

  none
}

// Returns the place of this leg's first tempting window that the step reaches, and how long the
// guest stays there. Of several in one place, the most tempting counts.
fn first_temptation(leg: Leg, guest: Guest, from: Place, to: Place) -> (Place, Seconds)? {
  claim if result is some((place, seconds)) {
    from < place <= to and any window in leg.stretch.windows {
      leg.start + window.at == place and stay_at(guest, window) == seconds
    }
  }

  claim every window in leg.stretch.windows {
    at = leg.start + window.at
    if from < at <= to and stay_at(guest, window) > 0 {
      result is some((place, seconds))
        and (place < at or (place == at and stay_at(guest, window) <= seconds))
    }
  }

  var stops = List<(Place, Seconds)>()
  for index, window in leg.stretch.windows {
    invariant every stop in stops {
      from < stop.0 <= to and any seen in leg.stretch.windows {
        leg.start + seen.at == stop.0 and stay_at(guest, seen) == stop.1
      }
    }

    invariant every seen in leg.stretch.windows[..index] {
      if from < leg.start + seen.at <= to and stay_at(guest, seen) > 0 {
        any stop in stops {
          leg.start + seen.at == stop.0 and stay_at(guest, seen) == stop.1
        }
      }
    }

    place = leg.start + window.at
    if from < place <= to and guest.temptations.get(window.wares) is some(seconds) {
      stops.push((place, seconds))
    }
  }

  stops.min_by(((at, stay)) => (at, -stay))
}

fn activity_of(route: Route, from: Place, to: Place, time: Size) -> Activity {
  leg = route.leg_ahead(from) else return :standing
  if to > from {
    return if leg.stretch.ground is :stairs { :on_stairs } else { :walking }
  }

  if from == leg.start and leg.is_red(time) { :at_red_light } else { :standing }
}
