import ./group { WrongTurn }
import ./route { Ground, Light, Window }

fn silent_tour(stretches: [Stretch], guests: [Guest]) -> Tour { Tour.new(stretches, guests, []) }

fn Tour.keep_on(edit self, choice: Choice, seconds: Int) {
  for _ in 0..seconds { _ = @step(choice) }
}

fn Tour.places(self) -> List<Int> { @scene().guests.map(guest => Int(guest.place)) }

fn Tour.activities(self) -> List<Activity> { @scene().guests.map(guest => guest.activity) }

test "the guide waits for green, takes stairs at half pace and stops at the end" {
  var tour = silent_tour(
    [
      Stretch { length: 100, ground: :crossing(Light { green: 5, red: 1, offset: 5 }) },
      Stretch { length: 100, ground: :stairs },
    ],
    [],
  )

  expect tour.scene() == Scene { time: 0, guide: 0, guests: [], red_lights: [0] }
  expect tour.step(:walk(120)) == :held_at_light
  expect tour.step(:walk(120)) == :walked and tour.scene().guide == 100
  expect tour.step(:wait) == :waited and tour.scene().guide == 100
  expect tour.step(:walk(120)) == :walked and tour.scene().guide == 160
  expect tour.step(:walk(120)) == :walked
  expect tour.scene() == Scene { time: 5, guide: 200, guests: [], red_lights: [] }
  expect tour.step(:walk(120)) == :at_end
}

test "the guide's pace on stairs is rounded up, so even the slowest makes headway" {
  for (pace, climbed) in [(1, 1), (2, 1), (121, 61)] {
    var tour = silent_tour([Stretch { length: 500, ground: :stairs }], [])
    expect tour.step(:walk(pace)) == :walked and tour.scene().guide == climbed
  }
}

test "guests walk at their own paces, and gather behind a guide who waits" {
  var tour = silent_tour([Stretch { length: 5000 }], [Guest { pace: 200 }, Guest { pace: 50 }])
  tour.keep_on(:walk(100), 10)
  expect tour.places() == [820, 420] and tour.activities() == [:walking, :walking]

  tour.keep_on(:wait, 11)
  expect tour.places() == [920, 920] and tour.activities() == [:standing, :standing]
}

test "stairs slow each guest to their own pace for stairs" {
  guests = [Guest { stair_pace: 70 }, Guest { stair_pace: 20 }]
  var tour = silent_tour([Stretch { length: 5000, ground: :stairs }], guests)
  tour.keep_on(:walk(400), 11)
  expect tour.places() == [700, 200] and tour.activities() == [:on_stairs, :on_stairs]
}

test "a guest who's quicker on stairs keeps each pace to its own ground" {
  stretches = [Stretch { length: 100 }, Stretch { length: 5000, ground: :stairs }]
  var tour = silent_tour(stretches, [Guest { pace: 40, stair_pace: 90 }])
  tour.keep_on(:walk(400), 3)
  expect tour.places() == [60] and tour.activities() == [:walking]

  tour.keep_on(:walk(400), 3)
  expect tour.places() == [280] and tour.activities() == [:on_stairs]
}

test "a slow guest falls as far behind on a street in fifty stretches as on one" {
  pieces = each(1, 50)
  stretches = List.filled(pieces, Stretch { length: 10_000 / pieces })
  var tour = Tour.new(stretches, [Guest { pace: 100 }], [Story { passages: [30] }])
  tour.keep_on(:walk(130), 77)
  expect tour.scene().guide == 10_000 and tour.places() == [7550]

  tour.keep_on(speak(0, 0), 30)
  expect tour.passages_heard(0) == [[12]]
}

fn place_after_one_walk(stretches: [Stretch]) -> Int {
  var tour = silent_tour(stretches, [])
  tour.keep_on(:walk(130), 1)
  tour.scene().guide
}

test "a walk goes on past a corner, a change of noise or sight, or the top of a flight" {
  street = [
    Stretch { length: 100 },
    Stretch { length: 10, noise: 70, ends_in_corner: true },
    Stretch { length: 1000, sight: 900 },
  ]

  expect place_after_one_walk(street) == 130
  expect place_after_one_walk(List.filled(2, Stretch { length: 50, ground: :stairs })) == 65
}

test "a walk ends at a junction, a curb, or a change of width or ground" {
  (first, second) = (Stretch { length: 100 }, Stretch { length: 1000 })
  green = Ground.crossing(Light { green: 30, red: 30 })
  for (before, after) in [
    (Stretch { ..first, ends_in_junction: true }, second),
    (first, Stretch { ..second, abreast: 1 }),
    (first, Stretch { ..second, abreast: 4 }),
    (first, Stretch { ..second, ground: :stairs }),
    (first, Stretch { ..second, ground: green }),
    (Stretch { ..first, ground: green }, second),
    (Stretch { ..first, ground: green }, Stretch { ..second, ground: green }),
  ] {
    expect place_after_one_walk([before, after]) == 100
  }

  expect place_after_one_walk([Stretch { length: 50, ground: :stairs }, second]) == 50
}

test "a light that changes splits the group until it's green again" {
  var tour = silent_tour(
    [
      Stretch { length: 500 },
      Stretch { length: 1000, ground: :crossing(Light { green: 8, red: 20 }) },
      Stretch { length: 500 },
    ],
    [Guest {}, Guest { pace: 50 }],
  )

  tour.keep_on(:walk(100), 28)
  expect tour.places() == [1920, 500] and tour.activities() == [:standing, :at_red_light]

  tour.keep_on(:wait, 1)
  expect tour.places() == [1920, 550]
}

test "the scene lists every light that's red" {
  reds = [1, 3, 2].map(red => Light { green: 1, red, offset: 1 })
  crossings = reds.map(light => Stretch { length: 100, ground: :crossing(light) })
  var tour = silent_tour([Stretch { length: 100 }] + crossings, [])
  expect tour.scene().red_lights == [1, 2, 3]

  tour.keep_on(:wait, 1)
  expect tour.scene().red_lights == [2, 3]
}

test "a guest who can't see the guide follows the furthest guest in sight" {
  guests = [Guest { pace: 10 }, Guest { pace: 50 }, Guest { pace: 80 }, Guest { pace: 200 }]
  var tour = silent_tour([Stretch { length: 9000, abreast: 4, sight: 1000 }], guests)
  tour.keep_on(:walk(200), 11)
  expect tour.places() == [100, 500, 800, 1920]
  expect tour.scene().guests.map(guest => guest.following)
    == [some(:guest(2)), some(:guest(2)), none, some(:guide)]
  expect tour.head_count() == [3]
}

test "a head count at a corner sees both streets, and one past it doesn't" {
  stretches = [Stretch { length: 1000, ends_in_corner: true }, Stretch { length: 1000 }]
  var tour = silent_tour(stretches, [Guest { pace: 10 }, Guest {}])
  tour.keep_on(:walk(100), 11)
  expect tour.head_count() == [0, 1]

  tour.keep_on(:walk(1), 1)
  expect tour.head_count() == [1]
}

// A junction 10 m along, from which one can see 10 m up the next street.
fn forked_route() -> List<Stretch> {
  [Stretch { length: 1000, ends_in_junction: true }, Stretch { length: 9000, sight: 1000 }]
}

fn lost_at(guest: Size, stretch: Size, time: Size, got_back: Size? = none) -> LostGuest {
  LostGuest { guest, turn: WrongTurn { stretch, time }, got_back }
}

test "a guest who sees nobody walks on, and only gets lost at the junction" {
  var tour = silent_tour(forked_route(), [Guest { pace: 50 }, Guest { pace: 100 }])
  tour.keep_on(:walk(500), 11)
  expect tour.head_count() == [] and tour.wrong_turns() == []

  tour.keep_on(:wait, 60)
  expect tour.wrong_turns() == [lost_at(1, 0, 11), lost_at(0, 0, 22)]
  expect tour.places() == [1000, 1000]
}

test "a guide who stays just in sight of a junction loses nobody" {
  beyond = each(0, 1)
  var tour = silent_tour(forked_route(), [Guest { pace: 50 }])
  tour.keep_on(:walk(500), 3)
  tour.keep_on(:walk(500 + beyond), 1)
  tour.keep_on(:wait, 60)
  expect tour.wrong_turns().size == beyond
}

test "a chain of guests leads the last one through, though the guide is long gone" {
  var tour =
    silent_tour(forked_route(), [Guest { pace: 70 }, Guest { pace: 130 }, Guest { pace: 250 }])
  tour.keep_on(:walk(250), 200)
  expect tour.wrong_turns() == [] and tour.head_count() == [0, 1, 2]
}

test "two guests who reach a junction side by side can't lead each other" {
  var tour = silent_tour(forked_route(), [Guest { pace: 100 }, Guest { pace: 100 }])
  tour.keep_on(:walk(500), 12)
  expect tour.wrong_turns() == [lost_at(0, 0, 11), lost_at(1, 0, 11)]
}

test "a group gathers in rows as wide as the street" {
  guests = List.filled(5, Guest {})
  for (abreast, places) in [
    (1, [920, 840, 760, 680, 600]),
    (2, [920, 920, 840, 840, 760]),
    (9, [920, 920, 920, 920, 920]),
  ] {
    var tour = silent_tour([Stretch { length: 1000, abreast }], guests)
    tour.keep_on(:walk(100), 30)
    expect tour.places() == places
  }
}

test "a slow guest holds up a lane, and is passed in a wider street" {
  guests = [Guest { pace: 50 }, Guest { pace: 200 }]
  var lane = silent_tour([Stretch { length: 9000, abreast: 1 }], guests)
  lane.keep_on(:walk(300), 21)
  expect lane.places() == [1000, 870]

  var street = silent_tour([Stretch { length: 9000, abreast: 2 }], guests)
  street.keep_on(:walk(300), 21)
  expect street.places() == [1000, 4000]
}

test "a group stretches as it files into a lane" {
  stretches = [Stretch { length: 1000, abreast: 4 }, Stretch { length: 9000, abreast: 1 }]
  var tour = silent_tour(stretches, List.filled(4, Guest { pace: 100 }))
  tour.keep_on(:walk(200), 11)
  expect tour.places() == [1000, 1000, 1000, 1000]

  tour.keep_on(:walk(200), 10)
  expect tour.places() == [2000, 1820, 1640, 1460]
}

test "guests go up narrow stairs in the order they reached them, however they're listed" {
  stretches = [
    Stretch { length: 600, abreast: 4 },
    Stretch { length: 1000, abreast: 1, ground: :stairs },
  ]

  for (paces, places) in [
    ([150, 120, 100, 90], [1520, 1440, 1360, 1280]),
    ([90, 100, 120, 150], [1280, 1360, 1440, 1520]),
  ] {
    var tour = silent_tour(stretches, paces.map(pace => Guest { pace }))
    tour.keep_on(:walk(300), 60)
    expect tour.places() == places
  }
}

test "a lost guest doesn't block the lane" {
  stretches = [
    Stretch { length: 1000, abreast: 1, ends_in_junction: true },
    Stretch { length: 9000 },
  ]
  var tour = silent_tour(stretches, [Guest {}, Guest {}])
  tour.keep_on(:walk(9000), 20)
  expect tour.wrong_turns().map(lost => lost.guest) == [0, 1]
}

fn fond_of(wares: Str, seconds: Int) -> Guest {
  Guest { pace: 100, temptations: Map.of_pairs([(wares, seconds)]) }
}

test "a guest stops once at a window that tempts them, and the rest file past" {
  lane = Stretch { length: 9000, abreast: 1, windows: [Window { at: 250, wares: "books" }] }
  var tour = silent_tour([lane], [fond_of("books", 5), fond_of("hats", 5)])
  tour.keep_on(:walk(200), 4)
  expect tour.places()[0] == 250 and tour.activities()[0] == :browsing(5)

  tour.keep_on(:walk(200), 5)
  expect tour.places() == [250, 620] and tour.activities() == [:standing, :walking]

  tour.keep_on(:walk(200), 1)
  expect tour.places() == [350, 720]
}

test "a guest who leaves a window at the mouth of a lane goes behind those who were waiting" {
  stretches = [
    Stretch { length: 200, windows: [Window { at: 200, wares: "books" }] },
    Stretch { length: 1000, abreast: 1, ground: :crossing(Light { green: 3, red: 20 }) },
  ]

  var tour = silent_tour(stretches, [fond_of("books", 10), Guest { pace: 50 }])
  tour.keep_on(:walk(1000), 23)
  expect tour.places() == [200, 200] and tour.activities() == [:at_red_light, :at_red_light]

  tour.keep_on(:wait, 1)
  expect tour.places() == [200, 250]
}

test "windows tempt in the order they're reached, and the best of those in one place counts" {
  windows = [
    Window { at: 60, wares: "hats" },
    Window { at: 30, wares: "hats" },
    Window { at: 30, wares: "books" },
  ]

  guest = Guest { temptations: Map.of_pairs([("hats", 1), ("books", 2)]) }
  var tour = silent_tour([Stretch { length: 9000, windows }], [guest])
  tour.keep_on(:walk(500), 2)
  expect tour.places() == [30] and tour.activities() == [:browsing(2)]

  tour.keep_on(:wait, 3)
  expect tour.places() == [60] and tour.activities() == [:browsing(1)]
}

test "a window is placed from the start of its own stretch, and may be at its very end" {
  windows = [Window { at: 250, wares: "books" }, Window { at: 400, wares: "books" }]
  stretches = [Stretch { length: 300 }, Stretch { length: 400, windows }, Stretch { length: 900 }]
  var tour = silent_tour(stretches, [fond_of("books", 2)])
  tour.keep_on(:walk(500), 7)
  expect tour.places() == [550] and tour.activities() == [:browsing(2)]

  tour.keep_on(:wait, 4)
  expect tour.places() == [700] and tour.activities() == [:browsing(2)]

  tour.keep_on(:wait, 3)
  expect tour.places() == [800] and tour.activities() == [:walking]
}

test "a guest stops at a window just past a plain border" {
  shop = Stretch { length: 1000, windows: [Window { at: 20, wares: "books" }] }
  guest = Guest { temptations: Map.of_pairs([("books", 5)]) }
  var tour = silent_tour([Stretch { length: 100 }, shop], [guest])
  tour.keep_on(:walk(500), 2)
  expect tour.scene().guide == 1000
  expect tour.places() == [120] and tour.activities() == [:browsing(5)]
}

test "a guest who can only see a window shopper waits behind them" {
  street = Stretch { length: 9000, sight: 1000, windows: [Window { at: 500, wares: "books" }] }
  var tour = silent_tour([street], [fond_of("books", 60), Guest { pace: 50 }])
  tour.keep_on(:walk(300), 30)
  expect tour.places() == [500, 420] and tour.scene().guests[1].following == some(:guest(0))
}

test "stragglers come furthest first, and stop being stragglers once they're lost" {
  var tour = silent_tour(forked_route(), [Guest { pace: 100 }, Guest { pace: 10 }])
  tour.keep_on(:walk(500), 6)
  near = Straggler { guest: 0, behind: 2500, activity: :walking }
  far = Straggler { guest: 1, behind: 2950, activity: :walking }
  expect tour.stragglers(2499) == [far, near] and tour.stragglers(2500) == [far]

  tour.keep_on(:wait, 6)
  expect tour.stragglers(0).map(straggler => straggler.guest) == [1]
}

test "each straggler is reported with what they're doing" {
  stretches = [
    Stretch { length: 200, abreast: 9, windows: [Window { at: 50, wares: "books" }] },
    Stretch { length: 100, abreast: 9, ground: :stairs },
    Stretch { length: 1000, ground: :crossing(Light { green: 3, red: 60 }) },
  ]

  guests = [Guest {}, Guest { stair_pace: 1 }, fond_of("books", 60), Guest { pace: 1 }]
  var tour = silent_tour(stretches, guests)
  tour.keep_on(:walk(1000), 10)
  expect tour.stragglers(0) == [
    Straggler { guest: 3, behind: 1291, activity: :walking },
    Straggler { guest: 2, behind: 1250, activity: :browsing(52) },
    Straggler { guest: 1, behind: 1093, activity: :on_stairs },
    Straggler { guest: 0, behind: 1000, activity: :at_red_light },
  ]
}

// Three stretches of 10 m, of which the second is a crossing that's red from 30 to 59 seconds.
fn road_tour(guests: [Guest], windows: [Window] = []) -> Tour {
  street = Stretch { length: 1000 }
  road = Stretch { ..street, ground: :crossing(Light { green: 30, red: 30 }), windows }
  silent_tour([street, road, street], guests)
}

fn Tour.walk_to(edit self, place: Int) {
  while @scene().guide < place { _ = @step(:walk(min(130, place - @scene().guide))) }
}

fn Tour.wait_until(edit self, time: Int) { @keep_on(:wait, time - @scene().time) }

test "a guide who stops a meter past a crossing leaves six of nine in the road while it's red" {
  var tour = road_tour(List.filled(9, Guest {}))
  tour.walk_to(2100)
  for time in [29, 30, 59, 60] {
    tour.wait_until(time)
    expect tour.in_the_road() == if 30 <= time < 60 { [3, 4, 5, 6, 7, 8] } else { [] }
  }
}

test "a guest who's exactly at either curb isn't in the road" {
  var near = road_tour(List.filled(9, Guest {}))
  near.walk_to(1160)
  near.wait_until(30)
  expect near.places()[..6] == [1080, 1080, 1080, 1000, 1000, 1000]
  expect near.in_the_road() == [0, 1, 2]

  var far = road_tour(List.filled(4, Guest {}))
  far.walk_to(2080)
  far.wait_until(30)
  expect far.places() == [2000, 2000, 2000, 1920] and far.in_the_road() == [3]
}

test "a guest who's walking across in good time on red isn't in the road" {
  var tour = road_tour([Guest { pace: 50 }])
  tour.keep_on(:walk(130), 30)
  expect tour.scene().red_lights == [1]
  expect tour.places() == [1450] and tour.activities() == [:walking] and tour.in_the_road() == []
}

test "a guest who browses on a crossing is in the road once it's red" {
  var tour = road_tour([Guest {}, fond_of("books", 60)], [Window { at: 500, wares: "books" }])
  tour.keep_on(:walk(130), 29)
  expect tour.activities()[1] is :browsing(_) and tour.in_the_road() == []

  tour.keep_on(:wait, 1)
  expect tour.in_the_road() == [1]
}

test "guests behind a guide who creeps over a crossing are in the road for the rest of the red" {
  var tour = road_tour(List.filled(3, Guest {}))
  tour.keep_on(:walk(130), 9)
  expect tour.scene().guide == 1130

  tour.keep_on(:walk(1), 21)
  for time in 30..=60 {
    expect tour.scene().time == time and tour.places() == List.filled(3, 1040 + time)
    expect tour.activities() == List.filled(3, Activity.walking)
    expect tour.in_the_road() == if 32 <= time <= 59 { [0, 1, 2] } else { [] }
    tour.keep_on(:walk(1), 1)
  }
}

// The guide has stopped at 1180, with the only guest a meter into the road.
fn tour_paused_on_road() -> Tour {
  var tour = road_tour([Guest {}])
  tour.keep_on(:walk(130), 9)
  tour.keep_on(:walk(50), 1)
  expect tour.scene().guide == 1180
  tour
}

test "a guest who's led across too slowly is in the road once they're behind 50 cm a second" {
  var tour = tour_paused_on_road()
  tour.wait_until(28)
  for _ in 28..44 {
    tour.keep_on(:walk(40), 1)
    expect tour.in_the_road() == []
  }

  expect tour.places() == [1700] and tour.activities() == [:walking]

  tour.keep_on(:walk(40), 1)
  expect tour.places() == [1740] and tour.activities() == [:walking] and tour.in_the_road() == [0]

  tour.keep_on(:walk(40), 7)
  expect tour.places() == [2000] and tour.in_the_road() == []
}

test "a guest who can't walk 50 cm a second isn't in the road while they keep their own pace" {
  var tour = road_tour([Guest { pace: 40 }])
  for time in 1..=60 {
    tour.keep_on(:walk(130), 1)
    expect tour.in_the_road() == []
    if time is 30 | 50 {
      expect tour.places() == [if time == 30 { 1160 } else { 1960 }]
      expect tour.activities() == [:walking]
    }
  }
}

test "a guest who sets off late is in the road until they've made up for it, called or not" {
  var tour = tour_paused_on_road()
  tour.wait_until(39)
  tour.keep_on(:walk(500), 3)
  expect tour.scene().guide == 2500

  tour.keep_on(each(Choice.wait, Choice.call(90)), 2)
  expect tour.places() == [1620] and tour.activities() == [:walking] and tour.in_the_road() == [0]

  tour.wait_until(45)
  expect tour.places() == [1750] and tour.activities() == [:walking] and tour.in_the_road() == []
}

// At 72 dB over 60 dB of noise, a voice carries 4 m.
fn speak(story: Size, passage: Size) -> Choice { :speak(Speech { story, passage, voice: 72 }) }

fn square_tour(guests: [Guest]) -> Tour {
  stories = [Story { passages: [4, 6] }, Story { passages: [3] }]
  Tour.new([Stretch { length: 9000, noise: 60 }], guests, stories)
}

fn Tour.passages_heard(self, story: Size) -> List<List<Size>> {
  @heard()[story].map(heard => heard.passages)
}

test "a guest who's still catching up misses the start of a story" {
  var tour =
    square_tour([Guest { pace: 300 }, Guest { pace: 100 }, Guest { pace: 100, hearing_loss: 6 }])
  tour.keep_on(:walk(300), 3)
  tour.keep_on(speak(0, 0), 4)
  tour.keep_on(speak(0, 1), 6)
  expect tour.passages_heard(0) == [[4, 6], [1, 6], [0, 5]]
  expect tour.heard()[0][1] == Heard { passages: [1, 6], seconds: 7, length: 10 }
  expect tour.passages_heard(1) == [[0], [0], [0]]

  // Telling it again fills in what was missed, and adds nothing for those who heard it.
  tour.keep_on(speak(0, 0), 4)
  expect tour.passages_heard(0) == [[4, 6], [4, 6], [4, 5]]
}

test "a passage that's broken off starts again from its beginning" {
  var tour = square_tour([Guest {}])
  tour.keep_on(speak(1, 0), 2)
  _ = tour.step(
    each(Choice.wait, Choice.walk(1), Choice.walk_back(1), Choice.call(72), speak(0, 0))
  )
  expect tour.step(speak(1, 0)) == :spoke and tour.step(speak(1, 0)) == :spoke
  expect tour.passages_heard(1) == [[2]]
  expect tour.step(speak(1, 0)) == :finished_passage and tour.passages_heard(1) == [[3]]
}

test "switching to another passage of the same story starts that one from its beginning" {
  var tour = square_tour([Guest {}])
  tour.keep_on(speak(0, 0), 3)
  tour.keep_on(speak(0, 1), 4)
  expect tour.passages_heard(0) == [[3, 4]]
  expect tour.step(speak(0, 1)) == :spoke and tour.step(speak(0, 1)) == :finished_passage
  expect tour.passages_heard(0) == [[3, 6]]
}

test "a passage that doesn't exist is refused, and doesn't break off the one being told" {
  var tour = square_tour([Guest {}])
  tour.keep_on(speak(1, 0), 2)
  expect tour.step(speak(1, 1)) fails NoSuchPassage { story: 1, passage: 1 }
  expect tour.step(speak(2, 0)) fails NoSuchPassage { story: 2, passage: 0 }
  expect tour.scene().time == 2 and tour.step(speak(1, 0)) == :finished_passage
}

test "a lost guest hears nothing, however loud the guide" {
  var tour = Tour.new(forked_route(), [Guest {}], [Story { passages: [1] }])
  tour.keep_on(:walk(9000), 20)
  tour.keep_on(:speak(Speech { story: 0, passage: 0, voice: 194 }), 1)
  expect tour.passages_heard(0) == [[0]]
}

test "walking back obeys the light at the far curb, the stairs and the start" {
  street = Stretch { length: 1000 }
  road = Stretch { ..street, ground: :crossing(Light { green: 30, red: 30 }) }
  var tour = silent_tour([street, Stretch { length: 300, ground: :stairs }, road, street], [])
  tour.keep_on(:walk(500), 7)
  expect tour.scene().guide == 2800

  tour.wait_until(30)
  expect tour.step(:walk_back(500)) == :walked and tour.scene().guide == 2300
  for _ in 31..=59 {
    expect tour.step(:walk_back(500)) == :held_at_light and tour.scene().guide == 2300
  }

  for place in [1800, 1300, 1050, 1000, 500, 0] {
    expect tour.step(:walk_back(500)) == :walked and tour.scene().guide == place
  }

  expect tour.step(:walk_back(500)) == :at_start and tour.scene().time == 67
}

test "the guide's pace back down the stairs is rounded up too" {
  for (pace, descended) in [(1, 1), (2, 1), (121, 61)] {
    var tour = silent_tour([Stretch { length: 500, ground: :stairs }], [])
    tour.keep_on(:walk(1000), 1)
    expect tour.step(:walk_back(pace)) == :walked and tour.scene().guide == 500 - descended
  }
}

fn Tour.walk_back_to(edit self, place: Int) {
  while @scene().guide > place { _ = @step(:walk_back(min(130, @scene().guide - place))) }
}

// A guest has come up to a junction at 2000, which is 10 m past a corner.
fn tour_at_junction() -> Tour {
  street = Stretch { length: 1000 }
  stretches = [
    Stretch { ..street, ends_in_corner: true },
    Stretch { ..street, ends_in_junction: true },
    street,
  ]
  var tour = Tour.new(stretches, [Guest {}], [Story { passages: [10] }])
  tour.walk_to(2080)
  tour.wait_until(30)
  tour
}

test "a guest who's ahead is counted while in sight, and waits even at a junction" {
  var tour = tour_at_junction()
  expect tour.places() == [2000]

  tour.walk_back_to(900)
  expect tour.head_count() == [0] and tour.scene().guests[0].following is none

  tour.walk_back_to(899)
  expect tour.head_count() == []

  tour.keep_on(:wait, 100)
  expect tour.places() == [2000] and tour.activities() == [:standing]
  expect tour.scene().guests[0].following is none
  expect tour.wrong_turns() == [] and tour.stragglers(0) == []

  tour.walk_to(2000)
  expect tour.scene().guests[0].following == some(:guide)

  tour.keep_on(:walk(130), 2)
  expect tour.places() == [2050]
}

test "a guest who's ahead hears a story while within earshot" {
  for (place, seconds) in [(1288, 10), (1287, 0)] {
    var tour = tour_at_junction()
    tour.walk_back_to(place)
    tour.keep_on(speak(0, 0), 10)
    expect tour.passages_heard(0) == [[seconds]]
  }
}

test "a guide who walks back past a guest on a crossing leaves them in the road" {
  var tour = road_tour([Guest { pace: 50 }])
  tour.keep_on(:walk(500), 5)
  tour.wait_until(25)
  tour.keep_on(:walk_back(500), 4)
  for time in 29..100 {
    expect tour.places() == [1350] and tour.activities() == [:standing]
    expect tour.in_the_road() == if time % 60 >= 30 { [0] } else { [] }
    tour.keep_on(:wait, 1)
  }
}

test "guests who wait at the mouth of a lane show its light, and keep their order" {
  stretches = [
    Stretch { length: 600 },
    Stretch { length: 1000, abreast: 1, ground: :crossing(Light { green: 2, red: 20 }) },
  ]

  var tour = silent_tour(stretches, [Guest { pace: 100 }, Guest { pace: 150 }])
  tour.keep_on(:walk(600), 2)
  tour.wait_until(10)
  tour.keep_on(:walk_back(600), 2)
  expect tour.scene().guide == 0 and tour.activities() == [:at_red_light, :at_red_light]

  tour.wait_until(23)
  expect tour.places() == [600, 600] and tour.activities() == [:standing, :standing]

  tour.walk_to(1600)
  tour.wait_until(200)
  expect tour.places() == [1440, 1520]
}

test "a shopper who's ahead of the guide finishes browsing, and then waits" {
  street = Stretch { length: 9000, windows: [Window { at: 200, wares: "books" }] }
  var tour = silent_tour([street], [fond_of("books", 5)])
  tour.keep_on(:walk(500), 1)
  tour.keep_on(:wait, 2)
  tour.keep_on(:walk_back(500), 4)
  expect tour.scene().guide == 0 and tour.activities() == [:browsing(1)]

  tour.keep_on(:wait, 9)
  expect tour.places() == [200] and tour.activities() == [:standing]
}

fn Tour.off_route(self) -> List<Int> { @scene().guests.map(guest => Int(guest.off_route)) }

// The guide has hurried to 2000, around a corner that hides them from the junction at 1000.
fn hurried_tour(guests: [Guest], noise: Decibels = 55) -> Tour {
  stretches = [
    Stretch { length: 1000, noise, ends_in_junction: true },
    Stretch { length: 500, ends_in_corner: true },
    Stretch { length: 2000 },
  ]

  var tour = Tour.new(stretches, guests, [Story { passages: [1] }])
  tour.keep_on(:walk(500), 4)
  tour
}

test "a guest who turns wrong walks down the side street at once, and stops 10 m down" {
  var tour = hurried_tour([Guest { pace: 100 }])
  for (time, off_route) in [(11, 0), (12, 100), (20, 900), (21, 1000), (30, 1000)] {
    tour.wait_until(time)
    expect tour.places() == [1000] and tour.off_route() == [off_route]
  }

  expect tour.wrong_turns() == [lost_at(0, 0, 11)]
}

test "a guest in a side street isn't seen or told a story, even from the junction" {
  var tour = hurried_tour([Guest { pace: 100 }])
  tour.wait_until(30)
  tour.keep_on(:walk_back(500), 2)
  expect tour.scene().guide == 1000 and tour.head_count() == []

  tour.keep_on(:speak(Speech { story: 0, passage: 0, voice: 194 }), 1)
  expect tour.passages_heard(0) == [[0]] and tour.off_route() == [1000]
}

test "a call brings the shoppers who hear it away from their window" {
  street = Stretch { length: 3000, windows: [Window { at: 200, wares: "books" }] }
  shopper = Guest { temptations: Map.of_pairs([("books", 90)]) }
  var tour = silent_tour([street], [shopper, Guest { ..shopper, hearing_loss: 6 }])
  tour.keep_on(:walk(500), 2)
  tour.wait_until(10)
  expect tour.step(:call(73)) == :called and tour.scene().guide == 1000
  expect tour.places() == [200, 200] and tour.activities() == [:standing, :browsing(82)]

  tour.keep_on(:wait, 1)
  expect tour.places() == [330, 200]
}

test "a call doesn't keep a guest from a window, and reaches a shopper who's ahead" {
  street = Stretch { length: 3000, windows: [Window { at: 200, wares: "books" }] }
  var tour = silent_tour([street], [fond_of("books", 90)])
  tour.keep_on(:walk(500), 2)
  tour.keep_on(:call(100), 1)
  expect tour.places() == [200] and tour.activities() == [:browsing(90)]

  tour.keep_on(:walk_back(1000), 1)
  tour.keep_on(:call(60), 1)
  expect tour.activities() == [:browsing(88)]

  tour.keep_on(:call(61), 1)
  expect tour.activities() == [:standing]
}

test "a call saves nobody from turning wrong, even a shopper" {
  windows = [Window { at: 1000, wares: "books" }]
  stretches = [Stretch { ..forked_route()[0], windows }, forked_route()[1]]
  var tour = silent_tour(stretches, [fond_of(each("books", "hats"), 90)])
  tour.keep_on(:walk(500), 11)
  tour.keep_on(:call(194), 1)
  expect tour.wrong_turns() == [lost_at(0, 0, 11)]

  tour.keep_on(:wait, 1)
  expect tour.off_route() == [200]
}

test "a lost guest who hears one call walks back to the junction, and is counted there" {
  var tour = hurried_tour([Guest { pace: 100 }])
  tour.wait_until(30)
  tour.keep_on(:walk_back(500), 2)
  expect tour.step(:call(74)) == :called and tour.off_route() == [1000]
  expect tour.step(:call(75)) == :called and tour.off_route() == [900]

  tour.wait_until(42)
  expect tour.off_route() == [100] and tour.head_count() == []
  expect tour.wrong_turns() == [lost_at(0, 0, 11)]

  tour.wait_until(43)
  expect tour.places() == [1000] and tour.off_route() == [0] and tour.activities() == [:standing]
  expect tour.head_count() == [0] and tour.wrong_turns() == [lost_at(0, 0, 11, got_back: 42)]
}

test "a call from the junction has to be 20 dB over its noise plus the guest's hearing loss" {
  // The street beyond the junction has 55 dB, and the louder of the two counts.
  for (noise, hearing_loss, enough) in [(70, 6, 96), (70, 0, 90), (45, 12, 87)] {
    for voice in [enough, enough - 1] {
      var tour = hurried_tour([Guest { pace: 100, hearing_loss }], noise)
      tour.wait_until(30)
      tour.keep_on(:walk_back(500), 2)
      expect tour.scene().guide == 1000

      tour.keep_on(:call(voice), 1)
      tour.wait_until(60)
      got_back: Size? = if voice == enough { 41 } else { none }
      expect tour.wrong_turns() == [lost_at(0, 0, 11, got_back)]
    }
  }
}

test "a guest who's called back from afar and sees nobody turns wrong again" {
  var tour = hurried_tour([Guest { pace: 100 }])
  tour.wait_until(30)
  voice = each(80, 81)
  tour.keep_on(:call(voice), 1)
  tour.wait_until(41)
  if voice == 80 {
    expect tour.off_route() == [1000] and tour.wrong_turns() == [lost_at(0, 0, 11)]
  } else {
    expect tour.off_route() == [100]
    expect tour.wrong_turns() == [lost_at(0, 0, 11, got_back: 39), lost_at(0, 0, 40)]
  }
}

test "a guest who's still going down the side street turns at once, however fast they are" {
  var tour = hurried_tour([Guest { pace: each(1000, 4_000_000_000) }])
  tour.keep_on(:call(194), 3)
  expect tour.wrong_turns() == [lost_at(0, 0, 4, got_back: 5), lost_at(0, 0, 6)]
}

test "a guest who's called back to a junction ahead of the guide waits there" {
  var tour = hurried_tour([Guest { pace: 300 }])
  tour.wait_until(30)
  tour.keep_on(:walk_back(500), 4)
  tour.keep_on(:call(80), 1)
  expect tour.scene().guide == 0 and tour.off_route() == [1000]

  tour.keep_on(:call(81), 1)
  tour.keep_on(:wait, 100)
  expect tour.places() == [1000] and tour.activities() == [:standing]
  expect tour.wrong_turns() == [lost_at(0, 0, 5, got_back: 38)]
}

test "a guest who gets back goes behind those who are waiting, and passes the window there" {
  windows = [Window { at: 1000, wares: "books" }]
  stretches = [
    Stretch { length: 1000, windows, ends_in_junction: true },
    Stretch { length: 9000, abreast: 1, sight: 1000 },
  ]

  var tour = silent_tour(stretches, [fond_of("books", 90), Guest { pace: 50 }])
  tour.keep_on(:walk(500), 12)
  tour.keep_on(:walk_back(9000), 1)
  tour.keep_on(:wait, 17)
  tour.keep_on(:walk(80), 1)
  tour.keep_on(:call(90), 1)
  tour.keep_on(:wait, 10)
  expect tour.places() == [1000, 1000] and tour.activities() == [:standing, :standing]
  expect tour.wrong_turns() == [lost_at(0, 0, 11, got_back: 40)]

  tour.keep_on(:walk(100), 5)
  expect tour.places() == [1070, 1200] and tour.activities() == [:walking, :walking]
}

// A guide who has stopped a meter past the road, with seven of ten guests in it at time 30.
fn crowded_road(last_guest: Guest) -> Tour {
  var tour = road_tour(List.filled(9, Guest {}) + [last_guest])
  tour.keep_on(:walk(500), 4)
  tour.keep_on(:walk(100), 1)
  tour.wait_until(30)
  expect tour.places() == [2020, 2020, 2020, 1940, 1940, 1940, 1860, 1860, 1860, 1780]
  expect tour.in_the_road() == [3, 4, 5, 6, 7, 8, 9]
  tour
}

// What the ten are doing, when three stand past the curb and the other seven do `activity`.
fn three_stand_and_seven(activity: Activity) -> List<Activity> {
  List.filled(3, Activity.standing) + List.filled(7, activity)
}

test "one call brings everyone who hears it out of the road, to bunch up at the far curb" {
  for (hearing_loss, voice) in [(0, 80), (6, 72)] {
    var tour = crowded_road(Guest { hearing_loss })
    expect tour.step(:call(voice)) == :called
    expect tour.places() == [2020, 2020, 2020, 2000, 2000, 2000, 1990, 1990, 1990, 1910]
    expect tour.activities() == three_stand_and_seven(:walking)

    at_curb = List.filled(3, 2020) + List.filled(7, 2000)
    tour.wait_until(32)
    expect tour.places() == at_curb

    tour.wait_until(100)
    expect tour.places() == at_curb and tour.activities() == three_stand_and_seven(:standing)
    expect tour.in_the_road() == []
  }
}

test "a guest who doesn't hear the call is left in the road" {
  var tour = crowded_road(Guest { hearing_loss: 6 })
  tour.keep_on(:call(71), 1)
  expect tour.places() == [2020, 2020, 2020, 2000, 2000, 2000, 1990, 1990, 1990, 1780]
  expect tour.activities()[..9] == three_stand_and_seven(:walking)[..9]
  expect tour.activities()[9] == :standing

  tour.wait_until(32)
  expect tour.places()[..9] == List.filled(3, 2020) + List.filled(6, 2000)

  tour.wait_until(40)
  expect tour.places() == List.filled(3, 2020) + List.filled(6, 2000) + [1920]
  expect tour.activities() == three_stand_and_seven(:standing) and tour.in_the_road() == [9]
}

// Waits until each time, and expects the only guest to be in that place and doing that.
fn Tour.expect_guest(edit self, moments: [(Int, Int, Activity)]) {
  for (time, place, activity) in moments {
    @wait_until(time)
    expect @scene().time == time and @places() == [place] and @activities() == [activity]
  }
}

test "a guest who's ahead of the guide is called on to the far curb, and waits there" {
  var tour = road_tour([Guest { pace: 50 }])
  tour.keep_on(:walk(500), 5)
  tour.wait_until(25)
  tour.keep_on(:walk_back(500), 4)
  tour.wait_until(30)
  expect tour.scene().guide == 500 and tour.places() == [1350] and tour.in_the_road() == [0]

  tour.keep_on(:call(80), 1)
  expect tour.scene().guests[0].following is none
  tour.expect_guest([
    (31, 1400, :walking),
    (42, 1950, :walking),
    (43, 2000, :walking),
    (100, 2000, :standing),
  ])
}

test "no window stops a guest who's called out of the road, on the way or at the curb" {
  windows = [200, 600, 1000].map(at => Window { at, wares: "books" })
  var tour = road_tour([Guest { ..fond_of("books", 90), pace: 130 }], windows)
  tour.keep_on(:walk(500), 6)
  tour.wait_until(20)
  expect tour.places() == [1200] and tour.activities()[0] is :browsing(_)

  tour.keep_on(:call(90), 1)
  tour.expect_guest([
    (21, 1330, :walking),
    (24, 1720, :walking),
    (27, 2000, :walking),
    (28, 2130, :walking),
  ])
}

test "a call takes a guest over one crossing, and not onto the next" {
  (street, light) = (Stretch { length: 1000 }, Light { green: 30, red: 30 })
  first = Stretch { length: 400, ground: :crossing(light) }
  second = Stretch { length: 400, ground: :crossing(Light { ..light, offset: 30 }) }
  var tour = silent_tour([street, first, second, street], [Guest {}])
  tour.keep_on(:walk(500), 3)
  tour.wait_until(15)
  tour.keep_on(:walk_back(500), 1)
  expect tour.scene().guide == 1000
  tour.expect_guest([(16, 1320, :standing)])

  tour.keep_on(:call(80), 1)
  tour.expect_guest([(17, 1400, :walking), (18, 1400, :at_red_light), (40, 1400, :standing)])
}

test "a call doesn't bring a guest at the near curb over on red" {
  street = Stretch { length: 1000 }
  road = Stretch { ..street, ground: :crossing(Light { green: 5, red: 55 }) }
  var tour = silent_tour([street, road, street], [Guest {}])
  tour.keep_on(:walk(500), 5)
  tour.expect_guest([(20, 1000, :at_red_light)])

  tour.keep_on(:call(90), 1)
  tour.expect_guest([(21, 1000, :at_red_light), (60, 1000, :at_red_light), (61, 1130, :walking)])
}

test "a shopper at the far curb only stops browsing for a call" {
  var tour = road_tour([fond_of("books", 90)], [Window { at: 1000, wares: "books" }])
  tour.keep_on(:walk(500), 6)
  tour.wait_until(30)
  tour.keep_on(:call(90), 1)
  tour.expect_guest([(31, 2000, :standing), (32, 2100, :walking)])
}

test "a guest who's called out of the road doesn't pass the guide, and goes on once they can" {
  var tour = road_tour([Guest {}])
  tour.keep_on(:walk(500), 3)
  tour.expect_guest([(30, 1420, :standing)])

  tour.keep_on(:call(80), 1)
  tour.expect_guest([(31, 1500, :walking), (40, 1500, :standing)])
  expect tour.in_the_road() == [0]

  tour.keep_on(each(Choice.walk(500), Choice.walk_back(500)), 1)
  tour.expect_guest([(41, 1500, :standing), (42, 1630, :walking), (100, 2000, :standing)])
}

// Guests have filed into a single-file crossing, with a lane beyond it. The last in the list is in
// front, at 1900, and the guide is back at the near curb.
fn narrow_road(guests: [Guest], windows: [Window] = []) -> Tour {
  lane = Stretch { length: 1000, abreast: 1 }
  road = Stretch { ..lane, ground: :crossing(Light { green: 90, red: 30 }), windows }
  var tour = silent_tour([Stretch { length: 1000 }, road, lane], guests)
  tour.keep_on(:walk(1000), 1)
  tour.keep_on(:walk(980), 1)
  tour.wait_until(60)
  tour.keep_on(:walk_back(1000), 1)
  tour
}

test "guests in single file set off together, bunch up at the curb and go on in their order" {
  var tour = narrow_road([90, 110, 130].map(pace => Guest { pace }))
  expect tour.places() == [1740, 1820, 1900]

  tour.keep_on(:call(90), 1)
  expect tour.places() == [1830, 1930, 2000]

  tour.keep_on(:wait, 2)
  expect tour.places() == [2000, 2000, 2000]

  tour.keep_on(:walk(1000), 30)
  expect tour.places() == [2760, 2840, 2920]
}

test "guests in single file who reach the curb in the same second keep their order" {
  var tour = narrow_road([300, 400, 600].map(pace => Guest { pace }))
  tour.keep_on(:call(90), 1)
  expect tour.places() == [2000, 2000, 2000]

  tour.keep_on(:walk(1000), 30)
  expect tour.places() == [2760, 2840, 2920]
}

test "a guest who's called out of the road doesn't overtake a slower one in single file" {
  // The quicker one is held up by a window on the way, so that the slower one is in front.
  windows = [Window { at: 100, wares: "books" }]
  var tour = narrow_road([Guest { ..fond_of("books", 30), pace: 200 }, Guest { pace: 40 }], windows)
  expect tour.places() == [1820, 1900]

  tour.keep_on(:call(90), 1)
  for place in [1940, 1980, 2000] {
    expect tour.places() == [place, place] and tour.activities() == [:walking, :walking]
    tour.keep_on(:wait, 1)
  }

  tour.keep_on(:walk(1000), 40)
  expect tour.places() == [2840, 2920]
}

test "a guest who doesn't hear the call holds up those behind them in single file" {
  var tour = narrow_road([Guest { pace: 100 }, Guest { hearing_loss: 40 }])
  tour.keep_on(:call(90), 1)
  tour.wait_until(90)
  expect tour.places() == [1900, 1900] and tour.in_the_road() == [0, 1]

  // One call was enough, so the guest who heard it keeps up as soon as the other moves.
  tour.wait_until(120)
  tour.keep_on(:walk(1000), 1)
  tour.keep_on(:walk(80), 2)
  expect tour.places() == [2000, 2000]

  tour.keep_on(:walk(1000), 30)
  expect tour.places() == [2840, 2920]
}

test "a guest who's called out of the road passes a shopper who didn't hear, even in single file" {
  shopper = Guest { ..fond_of("books", 900), pace: 130, hearing_loss: 40 }
  var tour = narrow_road([Guest { pace: 100 }, shopper], [Window { at: 900, wares: "books" }])
  tour.keep_on(:call(90), 1)
  tour.keep_on(:wait, 5)
  expect tour.places() == [2000, 1900]
}

test "a guest who's still on a crossing from an earlier red is measured against the present one" {
  street = Stretch { length: 1000 }
  road = Stretch { length: 3000, ground: :crossing(Light { green: 10, red: 20 }) }
  var tour = silent_tour([street, road, street], [Guest {}])
  tour.keep_on(:walk(500), 2)
  for (time, place, is_in_the_road) in [(29, 1700, true), (40, 2030, false), (59, 2600, false)] {
    tour.keep_on(:walk(30), time - tour.scene().time)
    expect tour.scene().red_lights == [1]
    expect tour.places() == [place] and tour.activities() == [:walking]
    expect tour.in_the_road() == if is_in_the_road { [0] } else { [] }
  }
}

test "a guest who gets back to a red light is standing for a second before they show it" {
  stretches = [
    Stretch { length: 1000, ends_in_junction: true },
    Stretch { length: 1000, sight: 500, ground: :crossing(Light { green: 5, red: 55 }) },
    Stretch { length: 1000 },
  ]

  var tour = silent_tour(stretches, [Guest { pace: 100 }])
  tour.keep_on(:walk(500), 4)
  tour.wait_until(60)
  tour.keep_on(:walk_back(500), 2)
  expect tour.scene().guide == 1000

  tour.wait_until(70)
  tour.keep_on(:call(75), 1)
  tour.wait_until(80)
  expect tour.wrong_turns() == [lost_at(0, 0, 11, got_back: 79)]
  expect tour.scene().red_lights == [1] and tour.activities() == [:standing]

  tour.wait_until(81)
  expect tour.activities() == [:at_red_light]
}

test "a story with no passages can't be told, and has no seconds to hear" {
  stories = [Story { passages: [] }, Story { passages: [2] }]
  var tour = Tour.new([Stretch { length: 1000 }], [Guest {}], stories)
  expect tour.step(speak(0, 0)) fails NoSuchPassage { story: 0, passage: 0 }
  expect tour.scene().time == 0

  tour.keep_on(speak(1, 0), 2)
  expect tour.heard() == [
    [Heard { passages: [], seconds: 0, length: 0 }],
    [Heard { passages: [2], seconds: 2, length: 2 }],
  ]
}

test "stragglers who are equally far behind are in the order of the guest list" {
  guests = [100, 50, 100, 50].map(pace => Guest { pace })
  var tour = silent_tour([Stretch { length: 5000, abreast: 4 }], guests)
  tour.keep_on(:walk(500), 5)
  expect tour.stragglers(1000).map(straggler => (straggler.guest, straggler.behind))
    == [(1, 2300), (3, 2300), (0, 2100), (2, 2100)]
}

test "one shopper can get everyone behind them lost, even in a wide street" {
  windows = [Window { at: 1500, wares: "books" }]
  stretches = [
    Stretch { length: 2000, sight: 1000, windows, ends_in_junction: true },
    Stretch { length: 4000, sight: 1000 },
  ]

  for (wares, times) in [("books", [82, 87, 87, 87, 90]), ("hats", List<Int>())] {
    var tour = silent_tour(stretches, [fond_of(wares, 60)] + List.filled(4, Guest { pace: 70 }))
    tour.keep_on(:walk(130), 300)
    expect tour.wrong_turns()
      == List.filled_by(times.size, guest => lost_at(guest, 0, times[guest]))
  }
}

test "a road that a call has cleared fills again at the next green" {
  var tour = road_tour(List.filled(60, Guest {}))
  tour.keep_on(:walk(500), 4)
  tour.keep_on(:walk(100), 1)
  tour.wait_until(30)
  expect tour.scene().guide == 2100 and tour.in_the_road().size == 24

  tour.keep_on(:call(90), 1)
  tour.wait_until(59)
  expect tour.in_the_road() == []

  tour.wait_until(100)
  expect tour.in_the_road().size == 27
}
