// Why `Group.move_guests` keeps the rules in rules/group.stet, for every guest. The spec functions
// here only say what its helpers hand to one another, and no claim on a tour names them.

part of group

// `curb` is the far curb of this guest's crossing if they're called out of it, and otherwise none.
spec fn Group.is_curb(self, route: Route, index: Int, curb: Place?, call: Decibels?) -> Bool {
  end = curb else return not @must_leave_road(route, index, call)
  @must_leave_road(route, index, call) and any leg in route.legs {
    leg.has_between_curbs(@walkers[index].place) and leg.end == end
  }
}

spec fn Group.are_curbs(self, route: Route, curbs: [Place?], call: Decibels?) -> Bool {
  curbs.size == @walkers.size and every index, curb in curbs { @is_curb(route, index, curb, call) }
}

spec fn Group.can_leave_road(self, index: Int, curb: Int) -> Bool {
  not @walkers[index].is_lost() and @walkers[index].place < curb
}

// How far a guest who's called out of the road gets in a second, if they can't go beyond `limit`.
spec fn Group.reach(self, index: Int, limit: Int) -> Int {
  from = @walkers[index].place
  min(min(from + @guests[index].pace, limit), if from <= @guide { @guide } else { limit })
}

// A guest who waits in the queue keeps their position, and anyone else takes a new one.
spec fn Group.counts_wait(self, index: Int, next: Walker) -> Bool {
  now = @walkers[index]
  if next.is_lost() { return next.waited <= now.waited }
  if now.is_queueing() and next.is_queueing() and next.place == now.place {
    next.waited == now.waited + 1 and next.file_rank == now.file_rank
  } else {
    next.waited == 0
  }
}

spec fn Group.is_curb_walk(self, index: Int, curb: Int, next: Walker) -> Bool {
  from = @walkers[index].place
  from <= next.place <= @reach(index, curb)
    and (if next.place > from { next.activity is :walking } else { next.activity is :standing })
    and next.is_leaving_road == (next.place < curb)
    and next.off_route == 0
    and not next.is_returning
    and @counts_wait(index, next)
}

spec fn Group.are_free_moves(self, curbs: [Place?], moves: [Walker]) -> Bool {
  curbs.size == @walkers.size and moves.size == @walkers.size and every index, move in moves {
    from = @walkers[index].place
    (from == move.place or (from < move.place and move.file_rank == 0))
      and if curbs[index] is some(curb) {
        @can_leave_road(index, curb)
          and @is_curb_walk(index, curb, move)
          and move.place == @reach(index, curb)
      }
  }
}

// How many guests go before this one.
spec fn Group.rank(self, index: Int) -> Int {
  range_list(0, @walkers.size).count(other => @goes_before(other, index))
}

// A guest gets as far as they can without passing the move of anyone who goes before them.
spec fn Group.stays_in_file(self, index: Int, curb: Int, moves: [Walker], next: Walker) -> Bool {
  (next.place == @walkers[index].place or next.file_rank == @rank(index))
    and (every other, move in moves {
      if @goes_before(other, index) { next.place <= move.place }
    })
    and (next.place == @reach(index, curb)
      or any other, move in moves { @goes_before(other, index) and next.place == move.place })
}

spec fn Group.is_kept_in_file(
  self,
  route: Route,
  index: Int,
  curb: Place?,
  moves: [Walker],
  next: Walker,
) -> Bool {
  opaque
  if curb is some(end) and route.is_single_file(@walkers[index].place) {
    @is_curb_walk(index, end, next) and @stays_in_file(index, end, moves, next)
  } else {
    next == moves[index]
  }
}

spec fn Group.are_kept_in_file(
  self,
  route: Route,
  curbs: [Place?],
  moves: [Walker],
  after: [Walker],
) -> Bool {
  after.size == @walkers.size
    and every index, next in after { @is_kept_in_file(route, index, curbs[index], moves, next) }
}

// Those who are called in single file pass nobody, and take ranks that say who was before them.
spec fn Group.ranks_file(self, route: Route, after: [Walker], call: Decibels?) -> Bool {
  every index, next in after {
    from = @walkers[index].place
    if @must_leave_road(route, index, call) and route.is_single_file(from) {
      (next.place == from or next.file_rank == @rank(index)) and every other, ahead in after {
        if @goes_before(other, index) { next.place <= ahead.place }
      }
    } else {
      next.place == from or next.file_rank == 0
    }
  }
}

proof fn curb_walk_is_allowed(
  group: Group,
  route: Route,
  index: Int,
  curb: Place,
  next: Walker,
  call: Decibels?,
  time: Size,
) {
  require 0 <= index < group.walkers.size
  require group.is_curb(route, index, some(curb), call), group.is_curb_walk(index, curb, next)

  claim group.allows(route, index, next, call, time)
}

proof fn steps_are_allowed(
  group: Group,
  route: Route,
  curbs: [Place?],
  moves: [Walker],
  after: [Walker],
  call: Decibels?,
  time: Size,
) {
  require group.are_curbs(route, curbs, call), group.are_free_moves(curbs, moves)
  require group.are_kept_in_file(route, curbs, moves, after)
  require every index, next in moves {
    if curbs[index] is none {
      group.allows(route, index, next, call, time) and group.counts_wait(index, next)
    }
  }

  claim every index, next in after {
    group.allows(route, index, next, call, time) and group.counts_wait(index, next)
  } by {
    if curbs[index] is some(curb) {
      curb_walk_is_allowed(group, route, index, curb, next, call, time)
    }
  }
}

// Whoever holds a guest up is before those in between too, so `moves` is enough to go by.
proof fn road_is_left_at_pace(
  group: Group,
  route: Route,
  curbs: [Place?],
  moves: [Walker],
  after: [Walker],
  call: Decibels?,
) {
  require group.are_curbs(route, curbs, call), group.are_free_moves(curbs, moves)
  require group.are_kept_in_file(route, curbs, moves, after)

  claim group.ranks_file(route, after, call)
  claim every index in 0..after.size {
    if group.must_leave_road(route, index, call) { group.leaves_road_at_pace(route, index, after) }
  }

  prove every index, next in after { next.place <= moves[index].place }
}

proof fn file_is_kept(group: Group, route: Route, after: Group, call: Decibels?, time: Size) {
  require after.walkers.size == group.walkers.size, group.ranks_file(route, after.walkers, call)
  require every index, next in after.walkers {
    group.allows(route, index, next, call, time) and group.counts_wait(index, next)
  }

  claim group.has_no_overtaking(route, after, call)
  claim group.keeps_queue_order(route, after)

  prove every first in 0..group.walkers.size, second in 0..group.walkers.size {
    if group.goes_before(first, second) { 0 <= group.rank(first) < group.rank(second) }
  }
}
