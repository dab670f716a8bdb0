// The order in which guests go along the route. Whoever is further along goes first. Of guests who
// are level, that's the one who has waited there longest, or else the one who was first in single
// file, or else the one who's first in the guest list.
//
// The code that moves a guest needn't think about this, since `update_seniorities` works the order
// out from where everyone got to.

part of group

// What settles the order of guests who are level.
pub data Seniority {
  // The seconds that they've stood in the queue at this place.
  waited: Size = 0,
  // How many went before them, if they came to this place while leaving the road in single file.
  // Such guests may arrive together, and this keeps them in order.
  file_rank: Size = 0,
}

// Someone at a window has stepped aside, and someone who's lost has left the route.
fn Walker.is_out_of_queue(self) -> Bool { @activity is :lost(_) | :browsing(_) }

// Where one guest stands in the queue.
data Spot { guest: Size, place: Place, seniority: Seniority }

// The spot with the lowest key goes first.
fn Spot.key(self) -> (Int, Int, Int, Int) {
  (-@place, -@seniority.waited, @seniority.file_rank, @guest)
}

fn Group.spot_of(self, guest: Size) -> Spot {
  proved require guest < @walkers.size

  Spot { guest, place: @walkers[guest].place, seniority: @seniorities[guest] }
}

// Returns the guests who are in the queue, from the front.
fn Group.queue(self) -> List<Spot> {
  claim @is_queue(result)

  var queue = List<Spot>()
  queue.reserve(@walkers.size)
  for index, walker in @walkers {
    invariant every j in 0..queue.size, i in 0..j { queue[i].guest < queue[j].guest }
    invariant every guest in 0..@walkers.size {
      queue.count(spot => @goes_before(spot.guest, guest))
        == range_list(0, index).count(other => @goes_before(other, guest))
    }

    if not walker.is_out_of_queue() { queue.push(@spot_of(index)) }
  }

  queue.sort_by(spot => spot.key())
  queue
}

// Returns how many in the queue go before this guest, who needn't be in it.
fn Group.rank_in(self, queue: [Spot], index: Size) -> Size {
  proved require index < @walkers.size and @is_queue(queue)
  claim result == @rank(index) and @are_before(queue, result, index)

  key = @spot_of(index).key()
  rank = queue.partition_point(spot => spot.key() < key)
  proof counts_those_before(self, queue, rank, index)
  rank
}

// Returns, for each guest, the place of the person whom they have to stay behind. Where three fit
// abreast that's the third guest ahead, so there's room to pass two, and in single file it's the
// very next.
fn Group.blockers(self, route: Route, queue: [Spot]) -> List<Place> {
  proved require @is_queue(queue)
  claim result.size == @walkers.size
  claim every index, blocker in result { @guards_file(route, index, blocker) }
  claim every index, blocker in result { @is_someone_ahead(index, blocker) }

  var blockers = List.filled(@walkers.size, @guide)
  for rank, spot in queue {
    invariant every done in 0..rank {
      @guards_file(route, queue[done].guest, blockers[queue[done].guest])
    }

    if route.leg_ahead(spot.place) is some(leg) and rank >= leg.stretch.abreast {
      blockers[spot.guest] = queue[rank - leg.stretch.abreast].place
    }
  }

  blockers
}

// Brings everyone's seniority up to date for their move to `after`. A guest who waits in the queue
// gains a second, and anyone else starts again.
fn Group.update_seniorities(edit self, after: [Walker], exits: [Exit?]) {
  proved require after.size == @walkers.size and exits.size == @walkers.size
  claim (old self).counts_waits(after, exits, @seniorities)

  for index, next in after {
    now = @walkers[index]
    if next.place != now.place {
      @seniorities[index] = Seniority { file_rank: exits[index]?.file_rank else 0 }
    } else if now.is_out_of_queue() or next.is_out_of_queue() {
      @seniorities[index] = Seniority {}
    } else {
      @seniorities[index].waited += 1
    }
  }
}
