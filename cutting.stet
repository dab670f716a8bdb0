// Proves part of rule 9 in NOTES.md: cutting a stretch in two changes nobody's stride, sight or
// hearing. Any number of pieces can be made by cutting again.

import ./route { Decibels, Pace, Place, Route, Stretch }
import ./sight { can_see }
import ./sound { can_hear }

// `cut` is `whole` with the level stretch or stairs at position `at` cut in two. This leaves the
// windows free, since they don't bear on these rules.
pub spec fn is_cut(whole: Route, cut: Route, at: Int) -> Bool {
  whole.legs.get(at) is some(leg)
    and cut.legs.size == whole.legs.size + 1
    and leg.stretch.ground is :level | :stairs
    and is_piece(cut.legs[at].stretch, leg.stretch, false)
    and is_piece(cut.legs[at + 1].stretch, leg.stretch, true)
    and cut.legs[at + 1].end == leg.end
    and every index, other in whole.legs {
      index == at or other == cut.legs[if index < at { index } else { index + 1 }]
    }
}

spec fn is_piece(piece: Stretch, whole: Stretch, is_last: Bool) -> Bool {
  (piece.ground, piece.abreast, piece.sight, piece.noise)
      == (whole.ground, whole.abreast, whole.sight, whole.noise)
    and piece.ends_in_corner == (is_last and whole.ends_in_corner)
    and piece.ends_in_junction == (is_last and whole.ends_in_junction)
}

pub proof fn cut_keeps_stride(
  whole: Route,
  cut: Route,
  at: Size,
  from: Place,
  pace: Pace,
  stair_pace: Pace,
  time: Size,
) {
  require is_cut(whole, cut, at)

  claim cut.stride(from, pace, stair_pace, time) == whole.stride(from, pace, stair_pace, time)

  to = whole.stride(from, pace, stair_pace, time)
  cut_keeps_borders(whole, cut, at, to)
  cut_keeps_borders(whole, cut, at, cut.stride(from, pace, stair_pace, time))
  if whole.legs.find_where(leg => from < leg.end) is some(first) {
    prove whole.legs[first].holds(from)
    prove cut.legs[first].holds(from) or cut.legs[first + 1].holds(from)
  } else {
    prove from >= whole.length and from >= cut.length
  }
}

pub proof fn cut_keeps_stride_back(
  whole: Route,
  cut: Route,
  at: Size,
  from: Place,
  pace: Pace,
  stair_pace: Pace,
  time: Size,
) {
  require is_cut(whole, cut, at), from <= whole.length

  claim cut.stride_back(from, pace, stair_pace, time)
    == whole.stride_back(from, pace, stair_pace, time)

  cut_keeps_borders(whole, cut, at, whole.stride_back(from, pace, stair_pace, time))
  cut_keeps_borders(whole, cut, at, cut.stride_back(from, pace, stair_pace, time))
  if whole.legs.find_last_where(leg => leg.start < from) is none { prove from == 0 }
}

proof fn cut_keeps_borders(whole: Route, cut: Route, at: Size, place: Int) {
  require is_cut(whole, cut, at)

  claim cut.ends_walks_at(place) == whole.ends_walks_at(place)

  // The new border is plain, and every old one is as it was.
  prove cut.has_plain_border(at)
  prove every index in 0..whole.legs.size {
    moved = if index < at { index } else { index + 1 }
    cut.legs[moved].end == whole.legs[index].end
      and cut.has_plain_border(moved) == whole.has_plain_border(index)
  }
}

pub proof fn cut_keeps_sight(whole: Route, cut: Route, at: Size, one: Place, other: Place) {
  require is_cut(whole, cut, at)

  claim can_see(cut, one, other) == can_see(whole, one, other)
}

pub proof fn cut_keeps_hearing(
  whole: Route,
  cut: Route,
  at: Size,
  listener: Place,
  speaker: Place,
  voice: Decibels,
  loss: Decibels,
  off_route: Size,
) {
  require is_cut(whole, cut, at)

  claim can_hear(cut, listener, speaker, voice, loss, off_route)
    == can_hear(whole, listener, speaker, voice, loss, off_route)
}
