// Walks a sightseeing group along a route, one second at a time.

must only panic explicitly

import ./route { BadRoute, Pace, Place, Route, Stretch }

// What the trainee does for one second.
pub type Choice = walk(Pace) | wait

// What came of a choice.
pub type Outcome = walked | held_at_light | at_end | waited

// Everything that the game needs to draw the tour.
pub data Scene {
  // Seconds since the tour began.
  time: Size,
  guide: Place,
  // The crossings that can't be entered in the coming second, by their positions in the route.
  red_lights: List<Size>,
}

// A tour that's under way.
pub type Tour { route: Route, time: Size = 0, guide: Place = 0 }

// Begins a tour at the start of the route.
export fn Tour.new(stretches: [Stretch]) -> Tour fails BadRoute {
  Tour { route: Route.new(stretches) }
}

// Plays one second.
export fn Tour.step(edit self, choice: Choice) -> Outcome {
  claim @route.obeys_lights(old @guide, @guide, old @time)

  outcome = match choice {
    :walk(pace) => @walk(pace)
    :wait => Outcome.waited
  }

  @time += 1
  outcome
}

fn Tour.walk(edit self, pace: Pace) -> Outcome {
  from = @guide
  @guide = @route.stride(from, pace, pace.ceil_div(2), @time)
  if @guide > from { :walked } else if from == @route.length { :at_end } else { :held_at_light }
}

// Returns where everyone is now.
export fn Tour.scene(self) -> Scene {
  var red_lights = List<Size>()
  for index, leg in @route.legs {
    if leg.is_red(@time) { red_lights.push(index) }
  }

  Scene { time: @time, guide: @guide, red_lights }
}
