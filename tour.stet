// Walks a sightseeing group along a route, one second at a time. Every export says `uses nothing`,
// which rules out clocks and chance, so the same choices always give the same tour.

must only panic explicitly

part rules/tour

import ./group { Activity, Group, Guest, Leader, OffRoute, Seniority, Walker }
import ./route { BadRoute, Decibels, Pace, Place, Route, Stretch, is_walkable }
import ./sight { can_see, is_in_sight }
import ./sound { can_hear, is_within_earshot }
import ./stories { Heard, Line, NoSuchPassage, Story, Telling }
import ./turns { LostGuest, TurnLog }

// The centimeters that a guest has to cover for each second of a red light, if their pace allows.
const least_crossing_pace = 50

// What the trainee does for one second. A call has the guide's voice at one meter: about 80 at a
// shout, and 90 at the top of one's voice. To reach a guest who's 10 m down a side street from its
// junction, it has to be 20 dB over the junction's noise plus the guest's hearing loss.
pub type Choice = walk(Pace) | wait | speak(Speech) | walk_back(Pace) | call(Decibels)

// The next second of a passage, which the guide stands still to tell. Any other choice breaks the
// passage off, and it then starts again from its beginning.
pub data Speech {
  story: Size,
  passage: Size,
  // How loud the guide is at one meter: about 60 in conversation, and 80 at a shout.
  voice: Decibels,
}

// What came of a choice.
pub type Outcome =
  | walked
  | held_at_light
  | at_end
  | waited
  | spoke
  | finished_passage
  | at_start
  | called

// A guest, as the game draws them.
pub data Figure {
  // For a lost guest, this is the junction that they left by.
  place: Place,
  // How many centimeters down the side street a lost guest is. It's 0 for everyone else.
  off_route: OffRoute,
  activity: Activity,
  following: Leader?,
}

// Everything that the game needs to draw the tour.
pub data Scene {
  // Seconds since the tour began.
  time: Size,
  guide: Place,
  guests: List<Figure>,
  // The crossings that can't be entered in the coming second, by their positions in the route.
  red_lights: List<Size>,
}

// A guest who has fallen behind.
pub data Straggler {
  guest: Size,
  // Centimeters from the guide.
  behind: Int,
  activity: Activity,
}

// A tour that's under way.
pub type Tour { route: Route, group: Group, telling: Telling, turns: TurnLog, time: Size = 0 }
  claim @group.guide <= @route.length
  claim every walker in @group.walkers { walker.place <= @route.length }
  claim @turns.is_up_to_date(@group.walkers, @time)
  // A lost guest left by a junction.
  claim every walker in @group.walkers {
    if walker.activity is :lost(turn) { @route.is_junction(turn.stretch, walker.place) }
  }
  // A guest who's leaving the road is still on the crossing.
  claim every walker in @group.walkers {
    if walker.is_leaving_road { @route.is_between_curbs(walker.place) }
  }

// Begins a tour, with everyone at the start of the route.
export fn Tour.new(stretches: [Stretch], guests: [Guest], stories: [Story]) -> Tour fails BadRoute
    uses nothing {
  claim succeeds == is_walkable(stretches)
  claim if succeeds {
    result.time == 0
      and result.telling.heard.is_empty()
      and result.telling.unfinished is none
      and result.turns.entries.is_empty()
      and result.group.guide == 0
      and result.group.seniorities.all(seniority => seniority == Seniority {})
      and every walker in result.group.walkers {
        walker == Walker { place: 0, activity: :standing }
      }
  }

  // The rules are applied to just what the game supplied.
  claim if succeeds {
    result.route.is_laid_from(stretches)
      and result.group.guests == guests
      and result.telling.stories == stories
  }

  Tour {
    route: Route.new(stretches),
    group: Group.new(guests),
    telling: Telling.new(stories),
    turns: TurnLog.new(),
  }
}

// Plays one second.
export fn Tour.step(edit self, choice: Choice) -> Outcome fails NoSuchPassage uses nothing {
  // The numbers are those of the rules in NOTES.md, and rules/tour.stet spells each claim out.
  spec before = old self

  // Rule 7: only a passage that doesn't exist is refused, and that changes nothing.
  claim fails == before.lacks_passage(choice)
  claim if fails { identical(self, before) }

  // Any other choice takes a second, and the game is told what came of it.
  claim if succeeds { @time == before.time + 1 }
  claim if succeeds { @is_outcome(before, choice, result) }
  claim @has_same_setting(before)

  // Rule 1: hearing.
  claim if succeeds { @is_heard_within_earshot(before, choice) }
  claim if succeeds { @is_told_in_order(before, choice) }

  // Rules 3, 11 and 12: getting lost, getting back and the list of wrong turns.
  claim if succeeds { @guests_get_lost_by_rule(before, choice) }
  claim every guest in before.head_count() { not @group.walkers[guest].is_lost() }
  claim @guests_get_back_only_if_called(before, choice)
  claim if succeeds { @turns.follows(before.turns, @group.walkers, before.time) }

  // Rules 5 and 6: the guests' walk, with its lights, paces and queue.
  claim if succeeds { @guests_step_fairly(before) }
  claim if succeeds { @guests_follow(before, choice) }
  claim @guests_stay_behind_guide(before) and @guests_ahead_wait(before, choice)
  claim before.group.has_no_overtaking(@route, @group, call_in(choice))
  claim if succeeds { @guests_keep_queue(before, choice) }

  // Rule 13: leaving the road.
  claim if succeeds { @guests_leave_road_if_called(before, choice) }

  // Rule 5: the guide's walk.
  claim @route.obeys_lights(before.group.guide, @group.guide, before.time)
  claim @guide_walks_as_chosen(before, choice)

  // Speech reaches the guests where they stand as the second begins. They can only come closer.
  if choice is :speak(speech) {
    @telling.say(speech.story, speech.passage, @audience(speech.voice))
  } else {
    @telling.break_off()
  }

  // The guests move first, so they notice that the guide has set off a second later.
  call: Decibels? = if choice is :call(voice) { voice } else { none }
  walkers = @group.walkers
  @group.move_guests(@route, call, @time)
  @turns.record(walkers, @group.walkers, @time)
  outcome = match choice {
    :walk(pace) => walk_guide(edit @group, @route, :onward, pace, @time)
    :walk_back(pace) => walk_guide(edit @group, @route, :back, pace, @time)
    :wait => Outcome.waited
    :call(_) => Outcome.called
    :speak(_) => if @telling.unfinished is none { Outcome.finished_passage } else { Outcome.spoke }
  }

  @time += 1
  outcome
}

fn Tour.audience(self, voice: Decibels) -> List<Size> {
  claim every guest: Size { result.has(guest) == @hears(guest, voice) }

  var audience = List<Size>()
  for guest, walker in @group.walkers {
    loss = @group.guests[guest].hearing_loss
    if not walker.is_lost() and is_within_earshot(@route, walker.place, @group.guide, voice, loss) {
      audience.push(guest)
    }
  }

  audience
}

type Direction = onward | back

// Takes the guide a second's walk, at half the pace on stairs.
fn walk_guide(
  edit group: Group,
  route: Route,
  direction: Direction,
  pace: Pace,
  time: Size,
) -> Outcome {
  proved require group.guide <= route.length

  from = group.guide
  stair_pace = pace.ceil_div(2)
  to = match direction {
    :onward => route.stride(from, pace, stair_pace, time)
    :back => route.stride_back(from, pace, stair_pace, time)
  }

  group.move_guide(to)
  if to != from { return :walked }
  match direction {
    :onward if from == route.length => :at_end
    :back if from == 0 => :at_start
    else => :held_at_light
  }
}

// Returns the guests whom the guide can see now, in order. Counting takes no time.
export fn Tour.head_count(self) -> List<Size> uses nothing {
  // Rule 4: a head count has exactly those whom the guide can see.
  claim result == range_list(0, @group.walkers.size).filter(guest => @guide_sees(guest))
  claim every guest in result { not @group.walkers[guest].is_lost() }

  var seen = List<Size>()
  for guest, walker in @group.walkers {
    if not walker.is_lost() and is_in_sight(@route, walker.place, @group.guide) { seen.push(guest) }
  }

  seen
}

// Returns the guests who are more than `allowed` centimeters behind the guide, furthest back first.
// Those who are lost are in `wrong_turns` instead.
export fn Tour.stragglers(self, allowed: Size) -> List<Straggler> uses nothing {
  // Each entry is true of its guest, and each guest who's that far behind has one entry.
  claim every entry in result {
    @group.walkers.get(entry.guest) is some(walker)
      and entry.behind == @group.guide - walker.place
      and entry.activity == walker.activity
  }

  claim every guest, walker in @group.walkers {
    result.count(entry => entry.guest == guest)
      == if not walker.is_lost() and walker.place + allowed < @group.guide { 1 } else { 0 }
  }

  // Ties are in the order of the guest list.
  claim every j in 0..result.size, i in 0..j {
    (-result[i].behind, result[i].guest) < (-result[j].behind, result[j].guest)
  }

  var stragglers = List<Straggler>()
  for guest, walker in @group.walkers {
    invariant every j in 0..stragglers.size, i in 0..j { stragglers[i].guest < stragglers[j].guest }

    behind = @group.guide - walker.place
    if not walker.is_lost() and behind > allowed {
      stragglers.push(Straggler { guest, behind, activity: walker.activity })
    }
  }

  stragglers.sort_by(straggler => -straggler.behind)
  stragglers
}

// Returns the guests who are stopped or too slow strictly between the curbs of a crossing that's
// red now, in order. Stopped is standing or browsing. Too slow is less than 50 cm past the near
// curb for each second that it has been red, or less than the guest's own pace if that's under 50.
export fn Tour.in_the_road(self) -> List<Size> uses nothing {
  // Rule 8: it has exactly those who are stopped or too slow.
  claim result == range_list(0, @group.walkers.size).filter(guest => @is_in_the_road(guest))

  // However they're led, nobody stays on a red crossing unreported for longer than it takes to walk
  // all of it slowly.
  claim every guest, walker in @group.walkers {
    every leg in @route.legs {
      if leg.has_between_curbs(walker.place) and leg.is_red(@time) and not result.has(guest) {
        leg.seconds_red(@time) * min(@group.guests[guest].pace, 50) < leg.end - leg.start
      }
    }
  }

  var in_the_road = List<Size>()
  for guest, walker in @group.walkers {
    crossing = @route.red_crossing_at(walker.place, @time) else continue
    due = crossing.seconds_red(@time) * min(@group.guests[guest].pace, least_crossing_pace)
    if walker.activity is :standing | :browsing(_) or walker.place - crossing.start < due {
      in_the_road.push(guest)
    }
  }

  in_the_road
}

// Returns every wrong turn so far, earliest first. A guest who got back may be there more than
// once.
export fn Tour.wrong_turns(self) -> List<LostGuest> uses nothing {
  claim result == @turns.entries

  // Rule 12: a guest is lost exactly while their latest entry has no time of return.
  claim every guest, walker in @group.walkers {
    match result.last_where(entry => entry.guest == guest) {
      some(latest) if latest.got_back is none => walker.activity == :lost(latest.turn)
      else => not walker.is_lost()
    }
  }

  // Ties are in the order of the guest list.
  claim every j in 0..result.size, i in 0..j {
    (result[i].turn.time, result[i].guest) < (result[j].turn.time, result[j].guest)
  }

  @turns.entries
}

// Returns how much of each story each guest has heard so far, as `heard[story][guest]`.
export fn Tour.heard(self) -> List<List<Heard>> uses nothing {
  // Rule 2: each second counts once, so nobody hears more of a story than there is.
  claim result.size == @telling.stories.size
  claim every story, row in result {
    row.size == @group.guests.size and every guest, tally in row {
      @telling.is_tally(guest, story, tally) and tally.seconds <= tally.length
    }
  }

  List.filled_by(@telling.stories.size, story => {
    List.filled_by(@group.guests.size, guest => @telling.heard_by(guest, story))
  })
}

// Returns where everyone is now.
export fn Tour.scene(self) -> Scene uses nothing {
  claim result.time == @time and result.guide == @group.guide
  claim result.guests.size == @group.walkers.size
  claim every guest, figure in result.guests { @is_drawn_as(@group.walkers[guest], figure) }
  claim result.red_lights
    == range_list(0, @route.legs.size).filter(index => @route.legs[index].is_red(@time))

  guests = @group.walkers.map(walker => Figure {
    place: walker.place,
    off_route: walker.off_route,
    activity: walker.activity,
    following: if walker.is_lost() { none } else { @group.leader(@route, walker.place) },
  })

  var red_lights = List<Size>()
  for index, leg in @route.legs {
    if leg.is_red(@time) { red_lights.push(index) }
  }

  Scene { time: @time, guide: @group.guide, guests, red_lights }
}
