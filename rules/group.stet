// The rules for how guests move, as the spec functions that claims name. They never run, and are
// kept apart from the code that they check, so that one slip can't change both. In each, `self` is
// the group as a second begins, and `next` is the guest at `index` as it ends.

part of group

// The rules for one guest's second. Some give way for a guest who's leaving the road.
pub spec fn Group.allows(
  self,
  route: Route,
  index: Int,
  next: Walker,
  call: Decibels?,
  time: Size,
) -> Bool {
  @is_lost_by_rule(route, index, next, time)
    and @walks_side_street(route, index, next, call)
    and next.is_lost() == (next.off_route > 0)
    and @is_fair_step(route, index, next, time)
    and @is_true_activity(route, index, next, time)
    and if @must_leave_road(route, index, call) {
      @leaves_road(route, index, next)
    } else {
      not next.is_leaving_road
        and @keeps_file(route, index, next)
        and @keeps_behind_leader(route, index, next)
        and @heeds_windows(route, index, next, call)
        and @walks_on(route, index, next, time)
    }
}

// Walking

// A guest only goes forward, at no more than their own pace for the ground, and stops for lights
// and junctions.
pub spec fn Group.is_fair_step(self, route: Route, index: Int, next: Walker, time: Size) -> Bool {
  guest = @guests[index]
  from = @walkers[index].place
  from <= next.place <= from + max(guest.pace, guest.stair_pace)
    and route.keeps_pace(from, next.place, guest.pace, guest.stair_pace)
    and route.obeys_lights(from, next.place, time)
    and route.skips_no_junction(from, next.place)
    and route.passes_only_plain_borders(from, next.place)
    // Otherwise a guest could stride from a wide street past someone in a lane.
    and route.stops_before_lanes(from, next.place)
}

// A guest who isn't lost or at a window takes a full stride, unless they've come up behind
// somebody.
pub spec fn Group.walks_on(self, route: Route, index: Int, next: Walker, time: Size) -> Bool {
  guest = @guests[index]
  now = @walkers[index]
  if now.is_queueing() and next.is_queueing() {
    route.is_full_stride(now.place, next.place, guest.pace, guest.stair_pace, time)
      or @is_someone_ahead(index, next.place + gap)
  }
}

// The guide, or another guest who's still on the route, is between this guest and `limit`. One
// who's level only counts if they go first, so two guests never wait for each other.
spec fn Group.is_someone_ahead(self, index: Int, limit: Int) -> Bool {
  @guide <= limit or any other, ahead in @walkers {
    not ahead.is_lost()
      and ahead.place <= limit
      and (@walkers[index].place < ahead.place or @goes_before(other, index))
  }
}

// What a guest is said to be doing is what they did in this second.
pub spec fn Group.is_true_activity(
  self,
  route: Route,
  index: Int,
  next: Walker,
  time: Size,
) -> Bool {
  now = @walkers[index]
  has_moved = next.place > now.place
  match next.activity {
    :walking => has_moved and not route.has_stairs(now.place)
    :on_stairs => has_moved and route.has_stairs(now.place)
    :at_red_light => not has_moved and route.is_red_at(now.place, time)
    :standing => not has_moved and not (now.is_queueing() and route.is_red_at(now.place, time))
    // `heeds_windows` and `is_lost_by_rule` cover these.
    :browsing(_) | :lost(_) => true
  }
}

// Following

// Someone at `from` can see this leader, and nobody better to follow.
pub spec fn Group.is_leader(self, route: Route, from: Int, leader: Leader?) -> Bool {
  if from > @guide { return leader is none }
  match leader {
    none => not @offers_leader(route, from)
    some(:guide) => can_see(route, from, @guide)
    some(:guest(index)) => not can_see(route, from, @guide)
      and @walkers.get(index) is some(ahead)
      and can_follow(route, from, ahead)
      and every other in @walkers {
        if can_follow(route, from, other) { other.place <= ahead.place }
      }
  }
}

// Someone at `from` can see somebody to follow.
pub spec fn Group.offers_leader(self, route: Route, from: Int) -> Bool {
  can_see(route, from, @guide) or any other in @walkers { can_follow(route, from, other) }
}

spec fn can_follow(route: Route, from: Int, other: Walker) -> Bool {
  not other.is_lost() and other.place > from and can_see(route, from, other.place)
}

// A guest stands still, or keeps their distance from the guide and from whomever they follow.
pub spec fn Group.keeps_behind_leader(self, route: Route, index: Int, next: Walker) -> Bool {
  from = @walkers[index].place
  if next.place == from { return true }
  next.place + gap <= @guide and every other, ahead in @walkers {
    if @is_leader(route, from, some(:guest(other))) { next.place + gap <= ahead.place }
  }
}

// The queue

// Someone at a window has stepped aside, and someone who's lost has left the route.
pub spec fn Walker.is_queueing(self) -> Bool {
  @activity is :standing | :walking | :on_stairs | :at_red_light
}

// The first of these guests is in the queue, and goes before the second.
spec fn Group.goes_before(self, first: Int, second: Int) -> Bool {
  @walkers.get(first) is some(ahead)
    and @walkers.get(second) is some(behind)
    and ahead.is_queueing()
    and (-ahead.place, -@seniorities[first].waited, @seniorities[first].file_rank, first)
      < (-behind.place, -@seniorities[second].waited, @seniorities[second].file_rank, second)
}

// If this guest is in single file, everyone who goes before them is at `blocker` or beyond.
spec fn Group.guards_file(self, route: Route, index: Int, blocker: Int) -> Bool {
  if @walkers.get(index) is some(walker)
      and walker.is_queueing()
      and route.is_single_file(walker.place) {
    every other, ahead in @walkers {
      if @goes_before(other, index) { blocker <= ahead.place }
    }
  }
}

// A guest in single file stands still, or keeps their distance from all who go before them.
pub spec fn Group.keeps_file(self, route: Route, index: Int, next: Walker) -> Bool {
  next.place == @walkers[index].place or @guards_file(route, index, next.place + gap)
}

// A guest in single file is still behind everyone who was ahead of them and hadn't stepped aside.
// One who's leaving the road may come level.
pub spec fn Group.has_no_overtaking(self, route: Route, after: Group, call: Decibels?) -> Bool {
  every back, behind in @walkers {
    every front, ahead in @walkers {
      if route.is_single_file(behind.place) and ahead.is_queueing() and behind.place < ahead.place {
        lead = after.walkers[front].place - after.walkers[back].place
        lead > 0 or (lead == 0 and @must_leave_road(route, back, call))
      }
    }
  }
}

// A guest who stays in the queue keeps their position: always in single file, and anywhere else
// while they wait and aren't passed. So drawing level with someone is never a way to get ahead of
// them.
pub spec fn Group.keeps_queue_order(self, route: Route, after: Group) -> Bool {
  every back, behind in after.walkers {
    every front, ahead in after.walkers {
      from = @walkers[front].place
      if @goes_before(front, back)
          and ahead.is_queueing()
          and (route.is_single_file(from) or (ahead.place == from and behind.place <= from)) {
        after.goes_before(front, back)
      }
    }
  }
}

// Windows

// A guest stays at a window until their time there is up or they hear a call, and otherwise stops
// at just those windows that tempt them.
pub spec fn Group.heeds_windows(
  self,
  route: Route,
  index: Int,
  next: Walker,
  call: Decibels?,
) -> Bool {
  now = @walkers[index]
  if next.is_lost() { return true }
  if now.activity is :browsing(left) {
    return next.place == now.place and match next.activity {
      :browsing(still) => still == left - 1 and not @is_reached_by(route, index, call)
      :standing => left == 1 or @is_reached_by(route, index, call)
      else => false
    }
  }

  stops_when_tempted(route, @guests[index], now.place, next)
}

// On the way from `from`, a guest passes no window that tempts them. They browse exactly when they
// reach one, and for as long as the most tempting one in that place keeps them.
spec fn stops_when_tempted(route: Route, guest: Guest, from: Int, next: Walker) -> Bool {
  :browsing(stay) = next.activity else return is_untempted(route, guest, from, next.place)
  from < next.place
    and is_untempted(route, guest, from, next.place - 1)
    and any leg in route.legs {
      any window in leg.stretch.windows {
        leg.start + window.at == next.place and stay_at(guest, window) == stay
      }
    }
    and every leg in route.legs {
      every window in leg.stretch.windows {
        if leg.start + window.at == next.place { stay_at(guest, window) <= stay }
      }
    }
}

spec fn is_untempted(route: Route, guest: Guest, from: Int, to: Int) -> Bool {
  every leg in route.legs {
    every window in leg.stretch.windows {
      if from < leg.start + window.at <= to { stay_at(guest, window) == 0 }
    }
  }
}

spec fn stay_at(guest: Guest, window: Window) -> Int {
  if guest.temptations.get(window.wares) is some(seconds) { seconds } else { 0 }
}

// Wrong turns

// A guest gets lost exactly when they're at a junction, aren't ahead of the guide and can see
// nobody to follow. Their wrong turn names that junction and that second.
pub spec fn Group.is_lost_by_rule(
  self,
  route: Route,
  index: Int,
  next: Walker,
  time: Size,
) -> Bool {
  now = @walkers[index]
  if now.is_lost() {
    return next.place == now.place and (next.activity == now.activity or next.activity is :standing)
  }

  next.is_lost()
      == (route.has_junction(now.place)
        and now.place <= @guide
        and not @offers_leader(route, now.place))
    and if next.activity is :lost(turn) {
      next.place == now.place and route.is_junction(turn.stretch, now.place) and turn.time == time
    }
}

// A guest who turns wrong walks down the side street from that second on, at their pace for level
// ground, and stops 10 m down. From the second in which they hear a call, they walk up it again.
pub spec fn Group.walks_side_street(
  self,
  route: Route,
  index: Int,
  next: Walker,
  call: Decibels?,
) -> Bool {
  now = @walkers[index]
  pace = @guests[index].pace
  if now.is_lost() and (now.is_returning or @is_reached_by(route, index, call)) {
    next.off_route == max(now.off_route - pace, 0) and next.is_returning == next.is_lost()
  } else {
    not next.is_returning
      and next.off_route
        == if now.is_lost() or next.is_lost() { min(now.off_route + pace, 1000) } else { 0 }
  }
}

// Calls, and leaving the road

// The guide calls, and this guest is within earshot.
pub spec fn Group.is_reached_by(self, route: Route, index: Int, call: Decibels?) -> Bool {
  walker = @walkers[index]
  call is some(voice)
    and can_hear(route, walker.place, @guide, voice, @guests[index].hearing_loss, walker.off_route)
}

// A guest has to leave the road: they're strictly between the curbs, and hear a call now or have
// heard one there.
pub spec fn Group.must_leave_road(self, route: Route, index: Int, call: Decibels?) -> Bool {
  walker = @walkers[index]
  not walker.is_lost()
    and route.is_between_curbs(walker.place)
    and (walker.is_leaving_road or @is_reached_by(route, index, call))
}

// A guest goes no further than the far curb, and is leaving the road until they're there. They stop
// at no window, and don't walk past the guide.
pub spec fn Group.leaves_road(self, route: Route, index: Int, next: Walker) -> Bool {
  from = @walkers[index].place
  from <= next.place <= from + @guests[index].pace
    and not (from <= @guide < next.place)
    and (if next.place > from { next.activity is :walking } else { next.activity is :standing })
    and every leg in route.legs {
      if leg.has_between_curbs(from) {
        next.place <= leg.end and next.is_leaving_road == (next.place < leg.end)
      }
    }
}

// A guest goes at their pace for level ground, and only stops short at the curb, at the guide or on
// coming level with someone who goes before them in single file.
pub spec fn Group.leaves_road_at_pace(self, route: Route, index: Int, after: [Walker]) -> Bool {
  (from, to) = (@walkers[index].place, after[index].place)
  to == from + @guests[index].pace
    or (any leg in route.legs { leg.has_between_curbs(from) and leg.end == to })
    or to == @guide
    or (route.is_single_file(from)
      and any other, ahead in after { @goes_before(other, index) and ahead.place == to })
}
