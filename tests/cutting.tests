// Plays invented towns both whole and cut into pieces.

import random { Rng }
import ../group { Activity, WrongTurn }
import ../route { Stretch, Window }
import ../tour { Figure, Scene }
import ../turns { LostGuest }
import ./invented { begin, each_style, invent_setting, play }
import ./plain_version { Setting }

// Cuts a level stretch or stairs into pieces, and leaves its windows, corner and junction where
// they were. Some pieces are far shorter than a step, and some end at a window.
fn cut(edit rng: Rng, whole: Stretch) -> List<Stretch> {
  if whole.ground is :crossing(_) { return [whole] }

  var pieces = List<Stretch>(), start = 0
  while start < whole.length {
    at_window = whole.windows.map(window => Int(window.at)).filter(at => at > start).min()
    end = min(whole.length, match rng.below(4) {
      0 => start + 1 + rng.below(3)
      1 => at_window else whole.length
      else => start + 1 + rng.below(200)
    })

    windows = whole.windows.filter(window => start < window.at <= end)
    pieces.push(Stretch {
      ..whole,
      length: end - start,
      windows: windows.map(window => Window { ..window, at: window.at - start }),
      ends_in_corner: whole.ends_in_corner and end == whole.length,
      ends_in_junction: whole.ends_in_junction and end == whole.length,
    })

    start = end
  }

  pieces
}

fn renumbered(activity: Activity, numbers: [Size]) -> Activity {
  :lost(turn) = activity else return activity
  :lost(WrongTurn { ..turn, stretch: numbers[turn.stretch] })
}

test "cutting stretches into pieces changes nothing in a tour but their numbers" (seed: u32) {
  var rng = random.new(seed)
  setting = invent_setting(edit rng)

  // `numbers` has the position of each stretch's last piece.
  var pieces = List<Stretch>(), numbers = List<Size>()
  for stretch in setting.stretches {
    pieces.append(cut(edit rng, stretch))
    numbers.push(pieces.size - 1)
  }

  var detailed = begin(Setting { ..setting, stretches: pieces })
  played = play(edit rng, setting, each_style(), (second, whole) => {
    expect detailed.step(second.choice) == second.outcome

    scene = whole.scene()
    expect detailed.scene() == Scene {
      ..scene,
      guests: scene.guests.map(guest => Figure {
        ..guest,
        activity: renumbered(guest.activity, numbers),
      }),
      red_lights: scene.red_lights.map(index => numbers[index]),
    }

    expect detailed.head_count() == whole.head_count()
    expect detailed.stragglers(300) == whole.stragglers(300)
    expect detailed.in_the_road() == whole.in_the_road()
    expect detailed.heard() == whole.heard()
  })

  expect detailed.wrong_turns() == played.wrong_turns().map(lost => LostGuest {
    ..lost,
    turn: WrongTurn { ..lost.turn, stretch: numbers[lost.turn.stretch] },
  })
}
