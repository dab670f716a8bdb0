// Why `Group.move_guests` keeps the rules in rules/group.stet, for every guest. The spec functions
// here only say what its helpers hand to one another, and no claim on a tour names them.

part of group

// The queue

// `queue` has just the guests who are queueing, in their order.
spec fn Group.is_queue(self, queue: [Spot]) -> Bool {
  (every spot in queue {
    @walkers.get(spot.guest) is some(walker)
      and walker.is_queueing()
      and spot.place == walker.place
      and spot.seniority == @seniorities[spot.guest]
  })
    and (every index, walker in @walkers {
      if walker.is_queueing() {
        any spot in queue { spot.guest == index }
      }
    })
    and (every j in 0..queue.size, i in 0..j { @goes_before(queue[i].guest, queue[j].guest) })
    and every index in 0..@walkers.size {
      queue.count(spot => @goes_before(spot.guest, index)) == @rank(index)
    }
}

// How many guests go before this one.
spec fn Group.rank(self, index: Int) -> Int {
  range_list(0, @walkers.size).count(other => @goes_before(other, index))
}

// The first `rank` guests in the queue are just those who go before this one.
spec fn Group.are_before(self, queue: [Spot], rank: Int, index: Int) -> Bool {
  0 <= rank <= queue.size
    and (every at in 0..rank { @goes_before(queue[at].guest, index) })
    and every other in 0..@walkers.size {
      if @goes_before(other, index) {
        any at in 0..rank { queue[at].guest == other }
      }
    }
}

// A guest who waits in the queue keeps their position, and anyone else takes a new one.
spec fn Group.counts_waits(
  self,
  after: [Walker],
  exits: [Exit?],
  seniorities: [Seniority],
) -> Bool {
  seniorities.size == @walkers.size and every index, next in seniorities {
    has_moved = after[index].place != @walkers[index].place
    if @walkers[index].is_queueing() and after[index].is_queueing() and not has_moved {
      now = @seniorities[index]
      next.waited == now.waited + 1 and next.file_rank == now.file_rank
    } else {
      next.waited == 0 and next.file_rank == if has_moved { file_rank_of(exits[index]) } else { 0 }
    }
  }
}

// Leaving the road

// `exit` has the far curb of this guest's crossing if they have to leave the road, and their rank
// if that's in single file.
spec fn Group.is_exit(self, route: Route, index: Int, exit: Exit?, call: Decibels?) -> Bool {
  way = exit else return not @must_leave_road(route, index, call)
  from = @walkers[index].place
  @must_leave_road(route, index, call)
    and (any leg in route.legs { leg.has_between_curbs(from) and leg.end == way.curb })
    and way.file_rank == if route.is_single_file(from) { @rank(index) } else { 0 }
}

spec fn Group.are_exits(self, route: Route, exits: [Exit?], call: Decibels?) -> Bool {
  exits.size == @walkers.size and every index, exit in exits { @is_exit(route, index, exit, call) }
}

spec fn Group.is_ranked_in(self, queue: [Spot], index: Int, exit: Exit?) -> Bool {
  file_rank_of(exit) == 0 or @are_before(queue, file_rank_of(exit), index)
}

spec fn Group.are_ranked_in(self, queue: [Spot], exits: [Exit?]) -> Bool {
  exits.size == @walkers.size and every index, exit in exits { @is_ranked_in(queue, index, exit) }
}

spec fn file_rank_of(exit: Exit?) -> Int {
  if exit is some(way) { way.file_rank } else { 0 }
}

spec fn Group.can_leave_road(self, index: Int, curb: Int) -> Bool {
  not @walkers[index].is_lost() and @walkers[index].place < curb
}

// How far a guest who's called out of the road gets in a second, if they can't go beyond `limit`.
spec fn Group.reach(self, index: Int, limit: Int) -> Int {
  from = @walkers[index].place
  min(min(from + @guests[index].pace, limit), if from <= @guide { @guide } else { limit })
}

spec fn Group.is_curb_walk(self, index: Int, curb: Int, next: Walker) -> Bool {
  from = @walkers[index].place
  from <= next.place <= @reach(index, curb)
    and (if next.place > from { next.activity is :walking } else { next.activity is :standing })
    and next.is_leaving_road == (next.place < curb)
    and next.off_route == 0
    and not next.is_returning
}

spec fn Group.are_free_moves(self, exits: [Exit?], moves: [Walker]) -> Bool {
  exits.size == @walkers.size and moves.size == @walkers.size and every index, move in moves {
    @walkers[index].place <= move.place
      and if exits[index] is some(exit) {
        @can_leave_road(index, exit.curb)
          and @is_curb_walk(index, exit.curb, move)
          and move.place == @reach(index, exit.curb)
      }
  }
}

// A guest gets as far as they can without passing the move of anyone who goes before them.
spec fn Group.stays_in_file(self, index: Int, curb: Int, moves: [Walker], next: Walker) -> Bool {
  (every other, move in moves {
    if @goes_before(other, index) { next.place <= move.place }
  })
    and (next.place == @reach(index, curb)
      or any other, move in moves { @goes_before(other, index) and next.place == move.place })
}

spec fn Group.is_kept_in_file(
  self,
  index: Int,
  exit: Exit?,
  moves: [Walker],
  next: Walker,
) -> Bool {
  opaque
  if exit is some(way) and way.file_rank > 0 {
    @is_curb_walk(index, way.curb, next) and @stays_in_file(index, way.curb, moves, next)
  } else {
    next == moves[index]
  }
}

spec fn Group.are_kept_in_file(self, exits: [Exit?], moves: [Walker], after: [Walker]) -> Bool {
  after.size == @walkers.size
    and every index, next in after { @is_kept_in_file(index, exits[index], moves, next) }
}

// Those who are leaving the road in single file pass nobody, and have ranks that say who was before
// them.
spec fn Group.ranks_file(
  self,
  route: Route,
  after: [Walker],
  exits: [Exit?],
  call: Decibels?,
) -> Bool {
  exits.size == after.size and every index, next in after {
    if @must_leave_road(route, index, call) and route.is_single_file(@walkers[index].place) {
      file_rank_of(exits[index]) == @rank(index) and every other, ahead in after {
        if @goes_before(other, index) { next.place <= ahead.place }
      }
    } else {
      file_rank_of(exits[index]) == 0
    }
  }
}

// The lemmas

proof fn counts_those_before(group: Group, queue: [Spot], rank: Int, index: Int) {
  require 0 <= rank <= queue.size
  require every at, spot in queue { group.goes_before(spot.guest, index) == (at < rank) }

  claim queue.count(spot => group.goes_before(spot.guest, index)) == rank

  if queue.size > 0 {
    counts_those_before(group, queue[..queue.size - 1], min(rank, queue.size - 1), index)
  }
}

proof fn curb_walk_is_allowed(
  group: Group,
  route: Route,
  index: Int,
  exit: Exit,
  next: Walker,
  call: Decibels?,
  time: Size,
) {
  require 0 <= index < group.walkers.size
  require group.is_exit(route, index, some(exit), call), group.is_curb_walk(index, exit.curb, next)

  claim group.allows(route, index, next, call, time)
}

proof fn steps_are_allowed(
  group: Group,
  route: Route,
  exits: [Exit?],
  moves: [Walker],
  after: [Walker],
  call: Decibels?,
  time: Size,
) {
  require group.are_exits(route, exits, call), group.are_free_moves(exits, moves)
  require exits.size == group.walkers.size, group.are_kept_in_file(exits, moves, after)
  require every index, next in moves {
    if exits[index] is none { group.allows(route, index, next, call, time) }
  }

  claim every index, next in after { group.allows(route, index, next, call, time) } by {
    if exits[index] is some(exit) {
      curb_walk_is_allowed(group, route, index, exit, next, call, time)
    }
  }
}

// Whoever holds a guest up is before those in between too, so `moves` is enough to go by.
proof fn road_is_left_at_pace(
  group: Group,
  route: Route,
  exits: [Exit?],
  moves: [Walker],
  after: [Walker],
  call: Decibels?,
) {
  require group.are_exits(route, exits, call), group.are_free_moves(exits, moves)
  require group.are_kept_in_file(exits, moves, after)

  claim group.ranks_file(route, after, exits, call)
  claim every index in 0..after.size {
    if group.must_leave_road(route, index, call) { group.leaves_road_at_pace(route, index, after) }
  }

  prove every index, next in after { next.place <= moves[index].place }
}

proof fn file_is_kept(
  group: Group,
  route: Route,
  after: Group,
  exits: [Exit?],
  call: Decibels?,
  time: Size,
) {
  require after.walkers.size == group.walkers.size,
    group.ranks_file(route, after.walkers, exits, call)
  require group.counts_waits(after.walkers, exits, after.seniorities)
  require every index, next in after.walkers { group.allows(route, index, next, call, time) }

  claim group.has_no_overtaking(route, after, call)
  claim group.keeps_queue_order(route, after)

  prove every first in 0..group.walkers.size, second in 0..group.walkers.size {
    if group.goes_before(first, second) { 0 <= group.rank(first) < group.rank(second) }
  }
}
