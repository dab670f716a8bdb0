// Leaving the road. A guest who hears a call between the curbs walks to the far one, and keeps no
// distance from anyone on the way.

part of group

// The way out of the road, for a guest who's leaving it.
data Exit {
  curb: Place,
  // In single file, how many go before them in the queue. It's 0 where there's room to pass.
  file_rank: Size,
}

// Returns this guest's way out, if they're between the curbs and have heard a call there.
fn Group.exit(self, route: Route, queue: [Spot], index: Size, call: Decibels?) -> Exit? {
  proved require index < @walkers.size and @is_queue(queue)
  claim @is_exit(route, index, result, call) and @is_ranked_in(queue, index, result)

  walker = @walkers[index]
  if walker.is_lost() or not (walker.is_leaving_road or @hears_call(route, index, call)) {
    return none
  }

  curb = try route.far_curb(walker.place)
  Exit { curb, file_rank: if route.fits_one_at(walker.place) { @rank_in(queue, index) } else { 0 } }
}

// Takes a guest a second's walk toward the curb, and no further than `limit`. They don't walk past
// the guide.
fn Group.leave_road(self, index: Size, curb: Place, limit: Place) -> Walker {
  proved require index < @walkers.size
  proved require @can_leave_road(index, curb) and @walkers[index].place <= limit <= curb
  claim @is_curb_walk(index, curb, result) and result.place == @reach(index, limit)

  from = @walkers[index].place
  reach = min(from + @guests[index].pace, limit)
  place = if from <= @guide { min(reach, @guide) } else { reach }
  activity: Activity = if place > from { :walking } else { :standing }
  Walker { place, activity, is_leaving_road: place < curb }
}

// Cuts `moves` short where a guest who's leaving the road in single file would overtake.
fn Group.kept_in_file(self, queue: [Spot], exits: [Exit?], moves: [Walker]) -> List<Walker> {
  proved require @are_free_moves(exits, moves) and @are_ranked_in(queue, exits)
  claim @are_kept_in_file(exits, moves, result)

  List.filled_by(@walkers.size, index => match exits[index] {
    some(exit) if exit.file_rank > 0 => @leave_road_in_file(index, exit, queue, moves)
    else => moves[index]
  })
}

// In single file a guest may come level with those who go before them, but doesn't pass them.
// `moves` has where everyone would get to if they could.
fn Group.leave_road_in_file(
  self,
  index: Size,
  exit: Exit,
  queue: [Spot],
  moves: [Walker],
) -> Walker {
  proved require index < @walkers.size and moves.size == @walkers.size
  proved require every other, move in moves { @walkers[other].place <= move.place }
  proved require @can_leave_road(index, exit.curb) and @are_before(queue, exit.file_rank, index)
  claim @is_curb_walk(index, exit.curb, result) and @stays_in_file(index, exit.curb, moves, result)

  var limit = exit.curb
  for rank in 0..exit.file_rank { limit = min(limit, moves[queue[rank].guest].place) }
  @leave_road(index, exit.curb, limit)
}
