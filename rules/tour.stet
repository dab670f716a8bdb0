// The rules of a tour, as the spec functions that the claims in tour.stet name. Where one takes
// `before`, that's the tour as a second begins, and `self` is the tour as it ends. Those about
// guests apply rules/group.stet to each of them.

part of tour

// Choices and outcomes

spec fn Tour.lacks_passage(self, choice: Choice) -> Bool {
  choice is :speak(speech) and not @telling.has_passage(speech.story, speech.passage)
}

spec fn call_in(choice: Choice) -> Decibels? {
  if choice is :call(voice) { some(voice) } else { none }
}

// What the game is told of a choice is what happened.
spec fn Tour.is_outcome(self, before: Tour, choice: Choice, outcome: Outcome) -> Bool {
  from = before.group.guide
  match outcome {
    :walked => choice is :walk(_) | :walk_back(_) and @group.guide != from
    :held_at_light => match choice {
      :walk(_) => @route.is_red_at(from, before.time)
      :walk_back(_) => any leg in @route.legs { leg.stops_return(from, before.time) }
      else => false
    }
    :at_start => choice is :walk_back(_) and from == 0
    :at_end => choice is :walk(_) and from == @route.length
    :waited => choice is :wait
    :called => choice is :call(_)
    :spoke => choice is :speak(_) and @telling.unfinished is not none
    :finished_passage => choice is :speak(_) and @telling.unfinished is none
  }
}

// The route, the guests and the stories stay as they were supplied.
spec fn Tour.has_same_setting(self, before: Tour) -> Bool {
  identical(@route, before.route)
    and identical(@group.guests, before.group.guests)
    and @telling.stories == before.telling.stories
}

// Hearing

// Rule 1: a guest hears what's said exactly when they're within earshot, and forgets nothing.
spec fn Tour.is_heard_within_earshot(self, before: Tour, choice: Choice) -> Bool {
  every guest: Size, line: Line {
    @telling.heard.has((guest, line))
      == (before.telling.heard.has((guest, line)) or before.would_hear(guest, line, choice))
  }
}

spec fn Tour.would_hear(self, guest: Size, line: Line, choice: Choice) -> Bool {
  choice is :speak(speech)
    and line == @telling.line_due(speech.story, speech.passage)
    and @hears(guest, speech.voice)
}

spec fn Tour.hears(self, guest: Size, voice: Decibels) -> Bool {
  @group.walkers.get(guest) is some(walker)
    and not walker.is_lost()
    and can_hear(@route, walker.place, @group.guide, voice, @group.guests[guest].hearing_loss, 0)
}

// A passage is told in order, a second at a time, and any other choice breaks it off.
spec fn Tour.is_told_in_order(self, before: Tour, choice: Choice) -> Bool {
  if choice is :speak(speech) {
    @telling.goes_on_after(before.telling.line_due(speech.story, speech.passage))
  } else {
    @telling.unfinished is none
  }
}

// Getting lost and getting back

// Rule 3: guests get lost only at a junction with nobody to follow, and then walk its side street.
spec fn Tour.guests_get_lost_by_rule(self, before: Tour, choice: Choice) -> Bool {
  every guest, next in @group.walkers {
    before.group.is_lost_by_rule(@route, guest, next, before.time)
      and before.group.walks_side_street(@route, guest, next, call_in(choice))
  }
}

// Rule 11: a lost guest gets back only by hearing a call and walking to the junction that they left
// by.
spec fn Tour.guests_get_back_only_if_called(self, before: Tour, choice: Choice) -> Bool {
  every guest, now in before.group.walkers {
    next = @group.walkers[guest]
    if now.is_lost() {
      has_heard = now.is_returning or before.group.is_reached_by(@route, guest, call_in(choice))
      next.place == now.place
        and now.off_route - next.off_route <= if has_heard { @group.guests[guest].pace } else { 0 }
        and (has_heard or not next.is_returning)
    } else {
      not next.is_returning
    }
  }
}

// The guests' walk

// Rules 5 and 6: each guest obeys the lights, only goes forward and keeps to their pace. They're
// said to be doing what they did.
spec fn Tour.guests_step_fairly(self, before: Tour) -> Bool {
  every guest, next in @group.walkers {
    before.group.is_fair_step(@route, guest, next, before.time)
      and before.group.is_true_activity(@route, guest, next, before.time)
  }
}

// Unless they're leaving the road, guests keep their distance from whomever they follow, don't hang
// back without a reason, and stop at just the windows that tempt them.
spec fn Tour.guests_follow(self, before: Tour, choice: Choice) -> Bool {
  every guest, next in @group.walkers {
    if not before.group.must_leave_road(@route, guest, call_in(choice)) {
      before.group.keeps_behind_leader(@route, guest, next)
        and before.group.walks_on(@route, guest, next, before.time)
        and before.group.heeds_windows(@route, guest, next, call_in(choice))
    }
  }
}

// Rule 6: whatever is called, nobody walks past the guide.
spec fn Tour.guests_stay_behind_guide(self, before: Tour) -> Bool {
  every guest, now in before.group.walkers {
    not (now.place <= before.group.guide < @group.walkers[guest].place)
  }
}

// A guest who's further along than the guide can't get lost, and stays there unless they have to
// leave the road.
spec fn Tour.guests_ahead_wait(self, before: Tour, choice: Choice) -> Bool {
  every guest, now in before.group.walkers {
    next = @group.walkers[guest]
    if now.place > before.group.guide and not now.is_lost() {
      not next.is_lost()
        and (next.place == now.place
          or before.group.must_leave_road(@route, guest, call_in(choice)))
    }
  }
}

// Nobody jumps the queue. Guests in single file keep their distance, unless they're leaving the
// road.
spec fn Tour.guests_keep_queue(self, before: Tour, choice: Choice) -> Bool {
  before.group.keeps_queue_order(@route, @group) and every guest, next in @group.walkers {
    if not before.group.must_leave_road(@route, guest, call_in(choice)) {
      before.group.keeps_file(@route, guest, next)
    }
  }
}

// Rule 13: just those who hear a call between the curbs set off for the far one. They go at their
// pace, and no further.
spec fn Tour.guests_leave_road_if_called(self, before: Tour, choice: Choice) -> Bool {
  every guest, next in @group.walkers {
    if before.group.must_leave_road(@route, guest, call_in(choice)) {
      before.group.leaves_road(@route, guest, next)
        and before.group.leaves_road_at_pace(@route, guest, @group.walkers)
    } else {
      not next.is_leaving_road
    }
  }
}

// The guide's walk

// The guide stands still except to walk, and only goes the chosen way. That's at the chosen pace,
// or half of it rounded up on stairs.
spec fn Tour.guide_walks_as_chosen(self, before: Tour, choice: Choice) -> Bool {
  (from, to) = (before.group.guide, @group.guide)
  match choice {
    :walk(pace) =>
      0 <= to - from <= pace and @route.is_full_stride(from, to, pace, (pace + 1) / 2, before.time)
    :walk_back(pace) => 0 <= from - to <= pace
      and @route.is_full_stride_back(from, to, pace, (pace + 1) / 2, before.time)
    :wait | :speak(_) | :call(_) => to == from
  }
}

// The reports

// A lost guest is in a side street, and can't be seen even from its junction.
spec fn Tour.guide_sees(self, guest: Int) -> Bool {
  walker = @group.walkers[guest]
  not walker.is_lost() and can_see(@route, walker.place, @group.guide)
}

spec fn Tour.is_in_the_road(self, guest: Int) -> Bool {
  walker = @group.walkers[guest]
  pace = @group.guests[guest].pace
  any leg in @route.legs {
    leg.has_between_curbs(walker.place)
      and leg.is_red(@time)
      and (walker.activity is :standing | :browsing(_)
        or walker.place - leg.start < leg.seconds_red(@time) * if pace < 50 { pace } else { 50 })
  }
}

spec fn Tour.is_drawn_as(self, walker: Walker, figure: Figure) -> Bool {
  figure.place == walker.place
    and figure.off_route == walker.off_route
    and figure.activity == walker.activity
    and if walker.is_lost() {
      figure.following is none
    } else {
      @group.is_leader(@route, walker.place, figure.following)
    }
}
