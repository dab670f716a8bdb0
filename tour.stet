// Walks a sightseeing group along a route, one second at a time.

must only panic explicitly

import ./group { Activity, Group, Guest, Leader, WrongTurn }
import ./route { BadRoute, Pace, Place, Route, Stretch }
import ./sight { can_see, horizon }

// What the trainee does for one second.
pub type Choice = walk(Pace) | wait

// What came of a choice.
pub type Outcome = walked | held_at_light | at_end | waited

// A guest, as the game draws them.
pub data Figure { place: Place, activity: Activity, following: Leader? }

// Everything that the game needs to draw the tour.
pub data Scene {
  // Seconds since the tour began.
  time: Size,
  guide: Place,
  guests: List<Figure>,
  // The crossings that can't be entered in the coming second, by their positions in the route.
  red_lights: List<Size>,
}

// A guest who has fallen behind.
pub data Straggler {
  guest: Size,
  // Centimeters from the guide.
  behind: Int,
  activity: Activity,
}

// A guest who has left the route.
pub data LostGuest { guest: Size, turn: WrongTurn }

// A tour that's under way.
pub type Tour { route: Route, group: Group, time: Size = 0 }
  claim @group.guide <= @route.length

// Begins a tour, with everyone at the start of the route.
export fn Tour.new(stretches: [Stretch], guests: [Guest]) -> Tour fails BadRoute {
  Tour { route: Route.new(stretches), group: Group.new(guests) }
}

// Plays one second.
export fn Tour.step(edit self, choice: Choice) -> Outcome {
  claim @route.obeys_lights(old @group.guide, @group.guide, old @time)
  claim every guest, next in @group.walkers { (old @group).is_lost_by_rule(@route, guest, next) }

  claim every guest, next in @group.walkers {
    (old @group).is_fair_step(@route, guest, next, old @time)
  }

  // The guide never loses someone whom they've just counted.
  claim every guest in (old self).head_count() { not @group.walkers[guest].is_lost() }

  // The guests move first, so they notice that the guide has set off a second later.
  @group.move_guests(@route, @time)
  outcome = match choice {
    :walk(pace) => @walk(pace)
    :wait => Outcome.waited
  }

  @time += 1
  outcome
}

fn Tour.walk(edit self, pace: Pace) -> Outcome {
  from = @group.guide
  to = @route.stride(from, pace, pace.ceil_div(2), @time)
  @group.move_guide(to)
  if to > from { :walked } else if from == @route.length { :at_end } else { :held_at_light }
}

// Returns the guests whom the guide can see now, in order. Counting takes no time.
export fn Tour.head_count(self) -> List<Size> {
  claim result == range_list(0, @group.walkers.size).filter(guest => { @guide_sees(guest) })

  var seen = List<Size>()
  for guest, walker in @group.walkers {
    if not walker.is_lost() and @group.guide <= horizon(@route, walker.place) { seen.push(guest) }
  }

  seen
}

spec fn Tour.guide_sees(self, guest: Int) -> Bool {
  walker = @group.walkers[guest]
  not walker.is_lost() and can_see(@route, walker.place, @group.guide)
}

// Returns the guests who are more than `allowed` centimeters behind the guide, furthest back first.
// Those who are lost are in `wrong_turns` instead.
export fn Tour.stragglers(self, allowed: Size) -> List<Straggler> {
  var stragglers = List<Straggler>()
  for guest, walker in @group.walkers {
    behind = @group.guide - walker.place
    if not walker.is_lost() and behind > allowed {
      stragglers.push(Straggler { guest, behind, activity: walker.activity })
    }
  }

  stragglers.sort_by(straggler => -straggler.behind)
  stragglers
}

// Returns every wrong turn so far, earliest first.
export fn Tour.wrong_turns(self) -> List<LostGuest> {
  var lost = List<LostGuest>()
  for guest, walker in @group.walkers {
    if walker.activity is :lost(turn) { lost.push(LostGuest { guest, turn }) }
  }

  lost.sort_by(entry => entry.turn.time)
  lost
}

// Returns where everyone is now.
export fn Tour.scene(self) -> Scene {
  guests = @group.walkers.map(walker => Figure {
    place: walker.place,
    activity: walker.activity,
    following: if walker.is_lost() { none } else { @group.leader(@route, walker.place) },
  })

  var red_lights = List<Size>()
  for index, leg in @route.legs {
    if leg.is_red(@time) { red_lights.push(index) }
  }

  Scene { time: @time, guide: @group.guide, guests, red_lights }
}
