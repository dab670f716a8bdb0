// Stopping at shop windows, and leaving them.

part of group

// A shopper stays until their `seconds_left` are up, or they hear a call.
fn Group.browse(self, route: Route, index: Size, seconds_left: Seconds, call: Decibels?) -> Walker {
  proved require index < @walkers.size

  stays = seconds_left > 1 and not @hears_call(route, index, call)
  activity: Activity = if stays { :browsing(seconds_left - 1) } else { :standing }
  Walker { place: @walkers[index].place, activity }
}

// Stops a guest at the first tempting window that their step reaches, if there is one.
fn stop_at_window(route: Route, guest: Guest, from: Place, to: Place) -> Walker? {
  claim if result is some(stop) { from < stop.place <= to and stop.activity is :browsing(_) }
  claim match result {
    some(stop) => stops_when_tempted(route, guest, from, stop)
    none => is_untempted(route, guest, from, to)
  }

  first = try route.legs.find_where(leg => from < leg.end)
  for leg in route.legs[first..] {
    if to <= leg.start { break }
    if first_temptation(leg, guest, from, to) is some((place, seconds)) {
      return Walker { place, activity: :browsing(seconds) }
    }
  }

  none
}

// Returns the place of this leg's first tempting window that the step reaches, and how long the
// guest stays there. Of several in one place, the most tempting counts.
fn first_temptation(leg: Leg, guest: Guest, from: Place, to: Place) -> (Place, Seconds)? {
  claim if result is some((place, seconds)) {
    from < place <= to and any window in leg.stretch.windows {
      leg.start + window.at == place and stay_at(guest, window) == seconds
    }
  }

  claim every window in leg.stretch.windows {
    at = leg.start + window.at
    if from < at <= to and stay_at(guest, window) > 0 {
      result is some((place, seconds))
        and (place < at or (place == at and stay_at(guest, window) <= seconds))
    }
  }

  var stops = List<(Place, Seconds)>()
  for index, window in leg.stretch.windows {
    invariant every stop in stops {
      from < stop.0 <= to and any seen in leg.stretch.windows {
        leg.start + seen.at == stop.0 and stay_at(guest, seen) == stop.1
      }
    }

    invariant every seen in leg.stretch.windows[..index] {
      if from < leg.start + seen.at <= to and stay_at(guest, seen) > 0 {
        any stop in stops {
          leg.start + seen.at == stop.0 and stay_at(guest, seen) == stop.1
        }
      }
    }

    place = leg.start + window.at
    if from < place <= to and guest.temptations.get(window.wares) is some(seconds) {
      stops.push((place, seconds))
    }
  }

  stops.min_by(((at, stay)) => (at, -stay))
}
