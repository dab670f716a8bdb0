// Who can see whom.

import ./route { Leg, Place, Route }

// Someone within this many centimeters of a corner can see around it, and be seen from both sides.
const corner_margin = 100

// The rule of sight, for two people on the route. Each sees the other, or neither does.
pub spec fn can_see(route: Route, one: Int, other: Int) -> Bool {
  (back, front) = (min(one, other), max(one, other))
  every leg in route.legs {
    not is_too_far(leg, back, front) and not is_around_corner(leg, back, front)
  }
}

spec fn is_too_far(leg: Leg, back: Int, front: Int) -> Bool {
  back < leg.end and leg.start < front and front - back > leg.stretch.sight
}

spec fn is_around_corner(leg: Leg, back: Int, front: Int) -> Bool {
  leg.stretch.ends_in_corner and back + corner_margin < leg.end < front - corner_margin
}

pub fn is_in_sight(route: Route, one: Place, other: Place) -> Bool {
  claim if max(one, other) <= route.length { result == can_see(route, one, other) }

  max(one, other) <= horizon(route, min(one, other))
}

// Returns the furthest place ahead that can be seen from `from`.
pub fn horizon(route: Route, from: Place) -> Int {
  claim every to in from..=route.length { (to <= result) == can_see(route, from, to) }

  var furthest: Int = route.length
  for leg in route.legs {
    if from < leg.end {
      furthest = min(furthest, max(leg.start, from + leg.stretch.sight))
    }

    if leg.stretch.ends_in_corner and from + corner_margin < leg.end {
      furthest = min(furthest, leg.end + corner_margin)
    }
  }

  furthest
}
