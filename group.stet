// How the guests move. In each second they all act on where everyone was when it began, so nobody
// reacts faster for coming earlier in the list. Only guests who are leaving the road in single file
// go by where those before them get to.
//
// `Group.move_guests` plays a second, and `Group.next_walker` decides what one guest does in it.
// Each thing that they can do has a file in group/. The rules that this code has to keep are in
// rules/group.stet.

part group/following, group/queue, group/road, group/side_streets, group/windows
part rules/group, proofs/group

import ./route { Decibels, Leg, Pace, Place, Route, Seconds, Window }
import ./sight { can_see, horizon }
import ./sound { can_hear, is_within_earshot }

// How many centimeters down a side street a lost guest goes before they stop.
const side_street_length = 1000

// Centimeters down a side street, which is 0 for someone on the route.
pub type OffRoute = Int where 0 <= it <= side_street_length

// An invented guest.
pub data Guest {
  pace: Pace = 130,
  stair_pace: Pace = 60,
  // How much louder than the street a voice has to be for this guest.
  hearing_loss: Decibels = 0,
  // The wares that this guest can't walk past, and how long they stay at each window of them.
  temptations: Map<Text, Seconds> = Map(),
}

// What a guest is doing. `browsing` has the seconds that they'll still spend at the window.
pub type Activity =
  | standing
  | walking
  | on_stairs
  | at_red_light
  | browsing(Seconds)
  | lost(WrongTurn)

// Where and when a guest left the route.
pub data WrongTurn {
  // The position in the route of the stretch that ends in the junction.
  stretch: Size,
  time: Size,
}

// Where a guest is, and what they're doing. A lost guest's place is the junction that they left by.
pub data Walker {
  place: Place,
  activity: Activity,
  off_route: OffRoute = 0,
  // Whether a lost guest has heard a call, and is walking back up the side street.
  is_returning: Bool = false,
  // Whether they've heard a call on a crossing, and have yet to reach its far curb.
  is_leaving_road: Bool = false,
}

pub fn Walker.is_lost(self) -> Bool { @activity is :lost(_) }

// Whom a guest follows. Guests are named by their positions in the list that the tour began with.
pub type Leader = guide | guest(Size)

pub type Group {
  pub readonly guests: List<Guest>,
  pub readonly walkers: List<Walker>,
  // With their places, these give the order of the queue. group/queue.stet works them out.
  pub readonly seniorities: List<Seniority>,
  pub readonly guide: Place,
}
  claim @walkers.size == @guests.size and @seniorities.size == @guests.size
  // Just those who are lost are in a side street.
  claim every walker in @walkers { walker.is_lost() == (walker.off_route > 0) }
  claim every walker in @walkers { walker.is_lost() or not walker.is_returning }
  claim every walker in @walkers { not (walker.is_lost() and walker.is_leaving_road) }

pub fn Group.new(guests: [Guest]) -> Group {
  Group {
    guests,
    walkers: guests.map(_ => Walker { place: 0, activity: :standing }),
    seniorities: guests.map(_ => Seniority {}),
    guide: 0,
  }
}

pub fn Group.move_guide(edit self, to: Place) { @guide = to }

// Moves every guest by one second. If the guide calls in that second, `call` is the voice.
pub fn Group.move_guests(edit self, route: Route, call: Decibels?, time: Size) {
  proved require @guide <= route.length
  claim @guide == old @guide and identical(@guests, old @guests)
  claim every index, next in @walkers { (old self).allows(route, index, next, call, time) }
  claim every index in 0..@walkers.size {
    if (old self).must_leave_road(route, index, call) {
      (old self).leaves_road_at_pace(route, index, @walkers)
    }
  }

  claim (old self).has_no_overtaking(route, self, call)
  claim (old self).keeps_queue_order(route, self)

  spec before = self
  queue = @queue()
  exits = List.filled_by(@walkers.size, index => @exit(route, queue, index, call))
  moves = @moves(route, queue, exits, call, time)
  walkers = @kept_in_file(queue, exits, moves)
  proof steps_are_allowed(self, route, exits, moves, walkers, call, time)
  proof road_is_left_at_pace(self, route, exits, moves, walkers, call)
  @update_seniorities(walkers, exits)
  @walkers = walkers
  proof file_is_kept(before, route, self, exits, call, time)
}

// Returns where each guest would get to, if those who are leaving the road could overtake.
fn Group.moves(
  self,
  route: Route,
  queue: [Spot],
  exits: [Exit?],
  call: Decibels?,
  time: Size,
) -> List<Walker> {
  proved require @guide <= route.length and @is_queue(queue) and @are_exits(route, exits, call)
  claim @are_free_moves(exits, result)
  claim every index, next in result {
    if exits[index] is none { @allows(route, index, next, call, time) }
  }

  blockers = @blockers(route, queue)
  List.filled_by(@walkers.size, index => match exits[index] {
    some(exit) => @leave_road(index, exit.curb, exit.curb)
    none => @next_walker(route, index, blockers[index], call, time)
  })
}

// Returns where a second takes a guest who isn't leaving the road. They stay behind `blocker`.
fn Group.next_walker(
  self,
  route: Route,
  index: Size,
  blocker: Place,
  call: Decibels?,
  time: Size,
) -> Walker {
  proved require index < @walkers.size and @guide <= route.length
  claim @keeps_behind_leader(route, index, result)
  claim @heeds_windows(route, index, result, call) and @is_true_activity(route, index, result, time)
  claim if @is_someone_ahead(index, blocker) { @walks_on(route, index, result, time) }
  claim result.place == @walkers[index].place or result.place + gap <= blocker
  claim if not @walkers[index].is_queueing() { result.place == @walkers[index].place }
  claim not result.is_leaving_road

  claim @walks_side_street(route, index, result, call)
    and result.is_lost() == (result.off_route > 0)
  claim @is_lost_by_rule(route, index, result, time) and @is_fair_step(route, index, result, time)

  walker = @walkers[index]
  if walker.is_lost() { return @walk_side_street(route, index, call) }

  leader = @leader(route, walker.place)
  if @wrong_turn(route, walker.place, leader, time) is some(turn) {
    lost = Walker { place: walker.place, activity: :lost(turn) }
    return lost.down_side_street(@guests[index].pace)
  }

  if walker.activity is :browsing(seconds_left) { return @browse(route, index, seconds_left, call) }

  @follow(route, index, leader, blocker, time)
}

fn Group.hears_call(self, route: Route, index: Size, call: Decibels?) -> Bool {
  proved require index < @walkers.size
  claim result == @is_reached_by(route, index, call)

  voice = call else return false
  walker = @walkers[index]
  is_within_earshot(
    route,
    walker.place,
    @guide,
    voice,
    @guests[index].hearing_loss,
    walker.off_route,
  )
}
