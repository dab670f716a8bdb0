// The streets that a tour goes through. The game keeps the map, so a route here is just a line, and
// a place is a distance along it.

// Once around the Earth, in centimeters. The bound keeps sums of distances from overflowing.
const max_distance = 4_000_000_000

// Centimeters from the start of the route.
pub type Place = Int where 0 <= it <= max_distance

// A length in centimeters.
pub type Length = Int where 1 <= it <= max_distance

// Centimeters per second.
pub type Pace = Int where 1 <= it <= max_distance

// A span of time, up to a day.
pub type Seconds = Int where 1 <= it <= 86_400

// A level of sound, up to the loudest that air can carry.
pub type Decibels = Int where 0 <= it <= 194

pub type Abreast = Int where 1 <= it

// A pedestrian light, which is green and then red, over and over.
pub data Light {
  green: Seconds,
  red: Seconds,
  // How many seconds into its cycle the light is when the tour begins.
  offset: u32 = 0,
}

// What's underfoot. A crossing's light holds people at either curb.
pub type Ground = level | stairs | crossing(Light)

// A shop window.
pub data Window {
  // Centimeters from the start of its stretch.
  at: Length,
  // What's on show, in the game's own words, such as "books".
  wares: Text,
}

// A part of the route that's the same all along.
pub data Stretch {
  length: Length,
  ground: Ground = :level,
  // How many people fit side by side. A lane with room for one is single file.
  abreast: Abreast = 3,
  // How far apart two people can be and still see each other, if any of this stretch is between
  // them. It's short in a crowd or a winding lane.
  sight: Length = 5000,
  // How loud the street is: about 45 in a courtyard, and 70 beside traffic.
  noise: Decibels = 55,
  windows: List<Window> = [],
  // Whether the route turns at the end, so that buildings hide one side from the other.
  ends_in_corner: Bool = false,
  // Whether another street leaves from the end, so that a guest could go the wrong way.
  ends_in_junction: Bool = false,
}

// Whether the border between this stretch and the next is plain, so that a walk goes on over it.
fn Stretch.runs_into(self, next: Stretch) -> Bool {
  if @ends_in_junction or @ground is :crossing(_) { return false }
  @ground == next.ground and @abreast == next.abreast
}

// Why a route was refused. The number is a stretch's position in the route.
pub type BadRoute = empty | too_long | window_past_end(Size)

pub BadRoute is Shown {
  fn text(self) -> Text {
    match self {
      :empty => "the route has no stretches"
      :too_long => "the route is longer than 40,000 km"
      :window_past_end(index) => "stretch {index} has a window past its end"
    }
  }
}

// A stretch, and where it lies on the route.
pub data Leg { start: Place, end: Place, stretch: Stretch }

pub type Route { pub readonly legs: List<Leg>, pub readonly length: Place }
  claim every leg in @legs { leg.start < leg.end <= @length }
  claim every i in 0..@legs.size, j in 0..i { @legs[j].end <= @legs[i].start }
  claim every i, leg in @legs {
    leg.start == if i == 0 { 0 } else { @legs[i - 1].end }
  }
  claim every leg in @legs {
    every window in leg.stretch.windows { leg.start + window.at <= leg.end }
  }
  claim @legs.size > 0 and @legs[@legs.size - 1].end == @length

pub fn Route.new(stretches: [Stretch]) -> Route fails BadRoute {
  claim succeeds == is_walkable(stretches)
  claim if succeeds { result.is_laid_from(stretches) }

  if stretches.is_empty() { fail :empty }

  var legs = List<Leg>(), start: Place = 0
  for index, stretch in stretches {
    if stretch.windows.any(window => window.at > stretch.length) { fail :window_past_end(index) }
    end = Place.of(start + stretch.length) else fail :too_long
    legs.push(Leg { start, end, stretch })
    start = end
  }

  Route { legs, length: start }
}

pub spec fn is_walkable(stretches: [Stretch]) -> Bool {
  stretches.size > 0
    and stretches.sum(stretch => stretch.length) <= max_distance
    and every stretch in stretches {
      every window in stretch.windows { window.at <= stretch.length }
    }
}

// The route is these stretches, end to end and in order.
pub spec fn Route.is_laid_from(self, stretches: [Stretch]) -> Bool {
  @legs.size == stretches.size and every i, leg in @legs {
    leg.stretch == stretches[i] and leg.end == leg.start + leg.stretch.length
  }
}

pub fn Leg.is_red(self, time: Size) -> Bool {
  claim if result { @stretch.ground is :crossing(_) }

  :crossing(light) = @stretch.ground else return false
  (time + light.offset) % (light.green + light.red) >= light.green
}

// Returns how long this leg's light has been red, which is 0 in the first second that it shows red.
pub fn Leg.seconds_red(self, time: Size) -> Size {
  proved require @is_red(time)

  :crossing(light) = @stretch.ground else return 0
  (time + light.offset) % (light.green + light.red) - light.green
}

// In each of its cycles a light is green for its first seconds, and red for the rest.
pub proof fn light_keeps_time(leg: Leg, light: Light, time: Size, cycles: Size, second: Size) {
  require leg.stretch.ground == :crossing(light), second < light.green + light.red
  require time + light.offset == cycles * (light.green + light.red) + second

  claim leg.is_red(time) == (second >= light.green)
  claim if leg.is_red(time) { leg.seconds_red(time) == second - light.green }
}

// Returns the leg that someone at `place` would walk on next, or none at the end of the route.
pub fn Route.leg_ahead(self, place: Place) -> read Leg? {
  @legs.first_where(leg => place < leg.end)
}

// Returns the position of the stretch that ends in a junction at `place`, if there is one.
pub fn Route.junction_at(self, place: Place) -> Size? {
  @legs.find_where(leg => leg.stretch.ends_in_junction and leg.end == place)
}

// Returns the crossing whose curbs `place` is strictly between, if there is one and it's red.
pub fn Route.red_crossing_at(self, place: Place, time: Size) -> read Leg? {
  leg = try @leg_ahead(place)
  if leg.start < place and leg.is_red(time) { leg } else { none }
}

// Returns the far curb of the crossing whose curbs `place` is strictly between, if there is one.
pub fn Route.far_curb(self, place: Place) -> Place? {
  claim match result {
    some(curb) => any leg in @legs { leg.has_between_curbs(place) and leg.end == curb }
    none => not @is_between_curbs(place)
  }

  leg = try @leg_ahead(place)
  if leg.start < place and leg.stretch.ground is :crossing(_) { leg.end } else { none }
}

// Whether someone at `place` would walk on in single file.
pub fn Route.fits_one_at(self, place: Place) -> Bool {
  claim result == @is_single_file(place)

  @leg_ahead(place) is some(leg) and leg.stretch.abreast == 1
}

// Returns where one second's walk leads. It goes on over plain borders, and ends at any other, so
// that nobody can stride past a light or a junction, or onto ground of another kind or width.
pub fn Route.stride(self, from: Place, pace: Pace, stair_pace: Pace, time: Size) -> Place {
  claim @is_full_stride(from, result, pace, stair_pace, time)
  claim from <= result <= from + max(pace, stair_pace)
  claim @keeps_pace(from, result, pace, stair_pace) and @stops_before_lanes(from, result)
  claim if from <= @length { result <= @length }
  claim @obeys_lights(from, result, time) and @skips_no_junction(from, result)

  first = @legs.find_where(leg => from < leg.end) else return from
  leg = @legs[first]
  if from == leg.start and leg.is_red(time) { return from }

  reach = from + if leg.stretch.ground is :stairs { stair_pace } else { pace }
  var last = first
  while @legs[last].end < reach
      and @legs.get(last + 1) is some(next)
      and @legs[last].stretch.runs_into(next.stretch) {
    last += 1
  }

  min(reach, @legs[last].end)
}

// Someone whom nobody holds up goes at the pace for the ground, and only stops short at a red light
// or at the first border that isn't plain.
pub spec fn Route.is_full_stride(
  self,
  from: Int,
  to: Int,
  pace: Int,
  stair_pace: Int,
  time: Size,
) -> Bool {
  if from >= @length { return to == from }
  @passes_only_plain_borders(from, to) and every leg in @legs {
    if leg.holds(from) {
      reach = from + leg.pace_of(pace, stair_pace)
      if leg.stops(from, time) {
        to == from
      } else {
        to == reach or (from < to < reach and @ends_walks_at(to))
      }
    }
  }
}

// Returns where one second's walk toward the start leads. The same borders end it as a walk on.
pub fn Route.stride_back(self, from: Place, pace: Pace, stair_pace: Pace, time: Size) -> Place {
  proved require from <= @length
  claim @is_full_stride_back(from, result, pace, stair_pace, time)
  claim from - max(pace, stair_pace) <= result <= from
  claim @keeps_pace(result, from, pace, stair_pace) and @skips_no_junction(result, from)
  claim @obeys_lights(from, result, time)

  last = @legs.find_last_where(leg => leg.start < from) else return from
  leg = @legs[last]
  if from == leg.end and leg.is_red(time) { return from }

  reach = from - if leg.stretch.ground is :stairs { stair_pace } else { pace }
  var first = last
  while reach < @legs[first].start
      and @legs.get(first - 1) is some(previous)
      and previous.stretch.runs_into(@legs[first].stretch) {
    first -= 1
  }

  max(reach, @legs[first].start)
}

// Someone who walks back goes at the pace for the ground behind them, and only stops short at a red
// light, the first border that isn't plain or the start of the route.
pub spec fn Route.is_full_stride_back(
  self,
  from: Int,
  to: Int,
  pace: Int,
  stair_pace: Int,
  time: Size,
) -> Bool {
  if from <= 0 { return to == from }
  @passes_only_plain_borders(to, from) and every leg in @legs {
    if leg.start < from <= leg.end {
      reach = from - leg.pace_of(pace, stair_pace)
      if leg.stops_return(from, time) {
        to == from
      } else {
        to == reach or (reach < to < from and (to == 0 or @ends_walks_at(to)))
      }
    }
  }
}

// The leg at this position is followed by another, and the border between them is plain.
pub spec fn Route.has_plain_border(self, index: Int) -> Bool {
  @legs.get(index) is some(before)
    and @legs.get(index + 1) is some(after)
    and not before.stretch.ends_in_junction
    and (before.stretch.ground, after.stretch.ground) is (:level, :level) | (:stairs, :stairs)
    and before.stretch.abreast == after.stretch.abreast
}

// This place is a border that isn't plain, or the end of the route.
pub spec fn Route.ends_walks_at(self, place: Int) -> Bool {
  any index, leg in @legs { leg.end == place and not @has_plain_border(index) }
}

pub spec fn Route.passes_only_plain_borders(self, from: Int, to: Int) -> Bool {
  every index, leg in @legs {
    if from < leg.end < to { @has_plain_border(index) }
  }
}

// Someone at `place` would walk on this leg next.
pub spec fn Leg.holds(self, place: Int) -> Bool { @start <= place < @end }

// This leg is a crossing, and `place` is on it and at neither curb.
pub spec fn Leg.has_between_curbs(self, place: Int) -> Bool {
  @stretch.ground is :crossing(_) and @start < place < @end
}

pub spec fn Route.is_between_curbs(self, place: Int) -> Bool {
  any leg in @legs { leg.has_between_curbs(place) }
}

// Someone at `place` is at this leg's curb, and its light is red.
pub spec fn Leg.stops(self, place: Int, time: Size) -> Bool { place == @start and @is_red(time) }

// Someone at `place` is at this leg's far curb, and its light is red.
pub spec fn Leg.stops_return(self, place: Int, time: Size) -> Bool {
  place == @end and @is_red(time)
}

pub spec fn Leg.pace_of(self, pace: Int, stair_pace: Int) -> Int {
  match @stretch.ground {
    :stairs => stair_pace
    :level | :crossing(_) => pace
  }
}

// Going from one place to the other in a second isn't too fast for any ground that it covers.
pub spec fn Route.keeps_pace(self, from: Int, to: Int, pace: Int, stair_pace: Int) -> Bool {
  every leg in @legs {
    if from < leg.end and leg.start < to { to - from <= leg.pace_of(pace, stair_pace) }
  }
}

// Going from one place to the other covers no single file, unless it begins in single file.
pub spec fn Route.stops_before_lanes(self, from: Int, to: Int) -> Bool {
  @is_single_file(from) or every leg in @legs {
    not (leg.stretch.abreast == 1 and from < leg.end and leg.start < to)
  }
}

// Going from one place to the other doesn't enter a crossing whose light is red, at either curb.
pub spec fn Route.obeys_lights(self, from: Int, to: Int, time: Size) -> Bool {
  every leg in @legs {
    not ((from <= leg.start < to or to < leg.end <= from) and leg.is_red(time))
  }
}

pub spec fn Route.skips_no_junction(self, from: Int, to: Int) -> Bool {
  every leg in @legs { not (leg.stretch.ends_in_junction and from < leg.end < to) }
}

pub spec fn Route.has_junction(self, place: Int) -> Bool {
  any leg in @legs { leg.stretch.ends_in_junction and leg.end == place }
}

// The stretch at this position in the route ends in a junction at `place`.
pub spec fn Route.is_junction(self, stretch: Int, place: Int) -> Bool {
  @legs.get(stretch) is some(leg) and leg.stretch.ends_in_junction and leg.end == place
}

pub spec fn Route.is_red_at(self, place: Int, time: Size) -> Bool {
  any leg in @legs { leg.stops(place, time) }
}

pub spec fn Route.is_single_file(self, place: Int) -> Bool {
  any leg in @legs { leg.holds(place) and leg.stretch.abreast == 1 }
}

pub spec fn Route.has_stairs(self, place: Int) -> Bool {
  any leg in @legs { leg.holds(place) and leg.stretch.ground is :stairs }
}
