// How far a voice carries.

import ./route { Decibels, Leg, Place, Route }

// A voice is measured at one meter, and fades by 6 dB each time the distance doubles. These are the
// centimeters at which it has faded by 0 to 5 dB.
const fading_distances: [Int; 6] = [100, 112, 126, 141, 159, 178]

// Returns how many centimeters a voice carries if it's `margin` louder than it needs to be.
fn earshot(margin: Decibels) -> Int { fading_distances[margin % 6] << (margin / 6) }

// The rule of hearing, for a listener who's behind the speaker or ahead. The voice has to get over
// the listener's hearing loss, and over the noise of every street between them. A listener who's
// `off_route` centimeters down a side street is that much further away, with the noise of its
// junction.
pub spec fn can_hear(
  route: Route,
  listener: Int,
  speaker: Int,
  voice: Decibels,
  loss: Decibels,
  off_route: Int,
) -> Bool {
  (back, front) = (min(listener, speaker), max(listener, speaker))
  distance = front - back + off_route
  carries(distance, voice - loss) and every leg in route.legs {
    not touches(leg, back, front) or carries(distance, voice - loss - leg.stretch.noise)
  }
}

spec fn carries(distance: Int, margin: Int) -> Bool {
  0 <= margin <= 194 and distance <= earshot(margin)
}

// Someone on the curb hears the traffic, so a leg counts even if only its very end is reached.
spec fn touches(leg: Leg, back: Int, front: Int) -> Bool { back <= leg.end and leg.start <= front }

pub fn is_within_earshot(
  route: Route,
  listener: Place,
  speaker: Place,
  voice: Decibels,
  loss: Decibels,
  off_route: Size = 0,
) -> Bool {
  claim result == can_hear(route, listener, speaker, voice, loss, off_route)

  (back, front) = (min(listener, speaker), max(listener, speaker))
  margin = voice - loss - loudest_noise(route, back, front)

  // A voice that carries over the loudest street carries over the quieter ones.
  prove every louder in 0..=194 {
    if 0 <= margin <= louder { earshot(margin) <= earshot(louder) }
  }

  margin >= 0 and front - back + off_route <= earshot(margin)
}

fn loudest_noise(route: Route, back: Place, front: Place) -> Decibels {
  claim every leg in route.legs {
    if touches(leg, back, front) { leg.stretch.noise <= result }
  }

  claim result == 0
    or any leg in route.legs { touches(leg, back, front) and leg.stretch.noise == result }

  var loudest: Decibels = 0
  for leg in route.legs {
    if back <= leg.end and leg.start <= front { loudest = max(loudest, leg.stretch.noise) }
  }

  loudest
}
