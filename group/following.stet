// Choosing whom to follow, and walking behind them.

part of group

// How many centimeters a guest keeps behind the person in front.
const gap = 80

// Returns whom someone at `from` follows: the guide if in sight, or else the furthest guest ahead
// who is. Someone who's further along than the guide follows nobody.
pub fn Group.leader(self, route: Route, from: Place) -> Leader? {
  proved require @guide <= route.length
  claim (result == some(:guide)) == (from <= @guide and can_see(route, from, @guide))
  claim (result is not none) == (from <= @guide and @offers_leader(route, from))
  claim @is_leader(route, from, result)

  if from > @guide { return none }

  furthest = horizon(route, from)
  if @guide <= furthest { return :guide }

  var leader: Leader? = none, best = from
  for index, walker in @walkers {
    invariant match leader {
      none => best == from
        and every other in @walkers[..index] { not can_follow(route, from, other) }
      some(:guest(at)) => at < index
        and best == @walkers[at].place
        and can_follow(route, from, @walkers[at])
        and every other in @walkers[..index] {
          if can_follow(route, from, other) { other.place <= best }
        }
      some(:guide) => false
    }

    if not walker.is_lost() and best < walker.place <= furthest {
      (leader, best) = (:guest(index), walker.place)
    }
  }

  leader
}

// Takes a guest a second's walk along the route, behind both their leader and `blocker`, or as far
// as a window that tempts them.
fn Group.follow(
  self,
  route: Route,
  index: Size,
  leader: Leader?,
  blocker: Place,
  time: Size,
) -> Walker {
  proved require index < @walkers.size and @is_leader(route, @walkers[index].place, leader)

  // Between junctions there's only one way to go, so a guest who sees nobody carries on. Nobody
  // walks past the guide, so a guest who's further along already waits.
  followed = if leader is some(:guest(other)) { @walkers[other].place } else { @guide }

  guest = @guests[index]
  from = @walkers[index].place
  stride = route.stride(from, guest.pace, guest.stair_pace, time)
  place = max(from, min(stride, min(followed, blocker) - gap))
  stop_at_window(route, guest, from, place)
    else Walker { place, activity: activity_of(route, from, place, time) }
}

fn activity_of(route: Route, from: Place, to: Place, time: Size) -> Activity {
  leg = route.leg_ahead(from) else return :standing
  if to > from {
    return if leg.stretch.ground is :stairs { :on_stairs } else { :walking }
  }

  if from == leg.start and leg.is_red(time) { :at_red_light } else { :standing }
}
