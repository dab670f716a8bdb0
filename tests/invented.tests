// Invents towns, guests and careless guides, and plays their tours.

import random { Rng }
import ../group { Guest }
import ../route { Ground, Light, Stretch, Window }
import ../stories { Story }
import ../tour { Choice, Outcome, Scene, Speech, Tour }
import ./plain_version { Setting }

const wares: List<Text> = ["books", "hats"]
const repertoire: List<Story> = [Story { passages: [2, 3] }, Story { passages: [4] }]

fn invent_stretch(edit rng: Rng) -> Stretch {
  length = 50 + rng.below(800)
  ground: Ground = match rng.below(4) {
    0 => :stairs
    1 => :crossing(Light {
      green: 1 + rng.below(6),
      red: 1 + rng.below(9),
      offset: u32(rng.below(9)),
    })
    else => :level
  }

  Stretch {
    length,
    ground,
    abreast: 1 + rng.below(3),
    sight: 300 + rng.below(1500),
    noise: 40 + rng.below(30),
    windows: List.filled_by(rng.below(3), _ => Window {
      at: 1 + rng.below(length),
      wares: wares[rng.below(2)],
    }),
    ends_in_corner: rng.chance(0.5),
    ends_in_junction: rng.chance(0.5),
  }
}

fn invent_guest(edit rng: Rng) -> Guest {
  Guest {
    pace: 60 + rng.below(120),
    stair_pace: 20 + rng.below(60),
    hearing_loss: rng.below(12),
    temptations: Map.of_pairs(
      List.filled_by(rng.below(2), _ => (wares[rng.below(2)], 1 + rng.below(9)))
    ),
  }
}

pub fn invent_setting(edit rng: Rng) -> Setting {
  Setting {
    stretches: List.filled_by(1 + rng.below(6), _ => invent_stretch(edit rng)),
    guests: List.filled_by(1 + rng.below(7), _ => invent_guest(edit rng)),
  }
}

pub fn begin(setting: Setting) -> Tour { Tour.new(setting.stretches, setting.guests, repertoire) }

// How an invented guide leads. An `onward` one only walks on, waits and speaks, and a `fetching`
// one also walks back and calls. So do the last two, who often creep along or rush ahead as well.
pub type Style = onward | fetching | creeping | rushing

fn invent_choice(edit rng: Rng, style: Style) -> Choice {
  if style is :creeping and rng.chance(0.5) { return :walk(1 + rng.below(60)) }
  if style is :rushing and rng.chance(0.2) { return :walk(900) }

  story = rng.below(2)
  match rng.below(if style is :onward { 5 } else { 7 }) {
    0 => :wait
    1 => :speak(Speech { story, passage: rng.below(2 - story), voice: 60 + rng.below(30) })
    5 => :walk_back(50 + rng.below(250))
    6 => :call(60 + rng.below(50))
    else => :walk(50 + rng.below(250))
  }
}

// A second that has just been played.
pub data Second { before: Scene, choice: Choice, outcome: Outcome }

// Plays random choices, each for a few seconds, and calls `check` after every second. A rushing
// guide gets more of them, to go back for the group.
pub fn play(edit rng: Rng, setting: Setting, style: Style, check: fn(Second, Tour)) -> Tour {
  var tour = begin(setting)
  choices = if style is :rushing { 30 } else { 20 }
  for _ in 0..choices {
    choice = invent_choice(edit rng, style)
    for _ in 0..=rng.below(6) {
      before = tour.scene()
      outcome = tour.step(choice)
      check(Second { before, choice, outcome }, tour)
    }
  }

  tour
}

// Invents a setting, and plays it.
pub fn play_at_random(seed: u32, style: Style, check: fn(Setting, Second, Tour)) {
  var rng = random.new(seed)
  setting = invent_setting(edit rng)
  _ = play(edit rng, setting, style, (second, tour) => check(setting, second, tour))
}

// Runs the test twice: with a guide who never walks back or calls, and with one who does.
pub fn each_style() -> Style { each(Style.onward, Style.fetching) }
