// Telling stories, and how much of them each guest hears.

import ../group { Guest }
import ../route { Stretch }
import ../stories { Heard, NoSuchPassage, Story }
import ../tour { Choice, Speech, Tour }
import ./helpers { forked_route, keep_on, passages_heard, speak, tour_at_junction, walk_back_to }

fn square_tour(guests: [Guest]) -> Tour {
  stories = [Story { passages: [4, 6] }, Story { passages: [3] }]
  Tour.new([Stretch { length: 9000, noise: 60 }], guests, stories)
}

test "a guest who's still catching up misses the start of a story" {
  var tour =
    square_tour([Guest { pace: 300 }, Guest { pace: 100 }, Guest { pace: 100, hearing_loss: 6 }])
  keep_on(edit tour, :walk(300), 3)
  keep_on(edit tour, speak(0, 0), 4)
  keep_on(edit tour, speak(0, 1), 6)
  expect passages_heard(tour, 0) == [[4, 6], [1, 6], [0, 5]]
  expect tour.heard()[0][1] == Heard { passages: [1, 6], seconds: 7, length: 10 }
  expect passages_heard(tour, 1) == [[0], [0], [0]]

  // Telling it again fills in what was missed, and adds nothing for those who heard it.
  keep_on(edit tour, speak(0, 0), 4)
  expect passages_heard(tour, 0) == [[4, 6], [4, 6], [4, 5]]
}

test "a guest who's ahead hears a story while within earshot" {
  for (place, seconds) in [(1288, 10), (1287, 0)] {
    var tour = tour_at_junction()
    walk_back_to(edit tour, place)
    keep_on(edit tour, speak(0, 0), 10)
    expect passages_heard(tour, 0) == [[seconds]]
  }
}

test "a lost guest hears nothing, however loud the guide" {
  var tour = Tour.new(forked_route(), [Guest {}], [Story { passages: [1] }])
  keep_on(edit tour, :walk(9000), 20)
  keep_on(edit tour, :speak(Speech { story: 0, passage: 0, voice: 194 }), 1)
  expect passages_heard(tour, 0) == [[0]]
}

test "a passage that's broken off starts again from its beginning" {
  var tour = square_tour([Guest {}])
  keep_on(edit tour, speak(1, 0), 2)
  _ = tour.step(
    each(Choice.wait, Choice.walk(1), Choice.walk_back(1), Choice.call(72), speak(0, 0))
  )
  expect tour.step(speak(1, 0)) == :spoke and tour.step(speak(1, 0)) == :spoke
  expect passages_heard(tour, 1) == [[2]]
  expect tour.step(speak(1, 0)) == :finished_passage and passages_heard(tour, 1) == [[3]]
}

test "switching to another passage of the same story starts that one from its beginning" {
  var tour = square_tour([Guest {}])
  keep_on(edit tour, speak(0, 0), 3)
  keep_on(edit tour, speak(0, 1), 4)
  expect passages_heard(tour, 0) == [[3, 4]]
  expect tour.step(speak(0, 1)) == :spoke and tour.step(speak(0, 1)) == :finished_passage
  expect passages_heard(tour, 0) == [[3, 6]]
}

test "a passage that doesn't exist is refused, and doesn't break off the one being told" {
  var tour = square_tour([Guest {}])
  keep_on(edit tour, speak(1, 0), 2)
  expect tour.step(speak(1, 1)) fails NoSuchPassage { story: 1, passage: 1 }
  expect tour.step(speak(2, 0)) fails NoSuchPassage { story: 2, passage: 0 }
  expect tour.scene().time == 2 and tour.step(speak(1, 0)) == :finished_passage
}

test "a story with no passages can't be told, and has no seconds to hear" {
  stories = [Story { passages: [] }, Story { passages: [2] }]
  var tour = Tour.new([Stretch { length: 1000 }], [Guest {}], stories)
  expect tour.step(speak(0, 0)) fails NoSuchPassage { story: 0, passage: 0 }
  expect tour.scene().time == 0

  keep_on(edit tour, speak(1, 0), 2)
  expect tour.heard() == [
    [Heard { passages: [], seconds: 0, length: 0 }],
    [Heard { passages: [2], seconds: 2, length: 2 }],
  ]
}
