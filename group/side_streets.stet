// Turning wrong at a junction, and walking down the side street and back.

part of group

// Returns the wrong turn that someone at `place` takes, if they're at a junction and have no
// leader. A guest who's ahead of the guide has none either, but only waits.
fn Group.wrong_turn(self, route: Route, place: Place, leader: Leader?, time: Size) -> WrongTurn? {
  if leader is not none or place > @guide { return none }
  WrongTurn { stretch: try route.junction_at(place), time }
}

// A lost guest walks away from the route until they hear a call, and from then on toward it.
fn Group.walk_side_street(self, route: Route, index: Size, call: Decibels?) -> Walker {
  proved require index < @walkers.size

  walker = @walkers[index]
  pace = @guests[index].pace
  if walker.is_returning or @hears_call(route, index, call) {
    walker.up_side_street(pace)
  } else {
    walker.down_side_street(pace)
  }
}

fn Walker.down_side_street(self, pace: Pace) -> Walker {
  Walker { ..self, off_route: min(@off_route + pace, side_street_length) }
}

fn Walker.up_side_street(self, pace: Pace) -> Walker {
  if @off_route <= pace { return Walker { place: @place, activity: :standing } }
  Walker { ..self, off_route: @off_route - pace, is_returning: true }
}
