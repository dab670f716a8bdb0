import ./route { Light }

test "the guide waits for green, takes stairs at half pace and stops at the end" {
  var tour = Tour.new([
    Stretch { length: 100, ground: :crossing(Light { green: 5, red: 1, offset: 5 }) },
    Stretch { length: 100, ground: :stairs },
  ])

  expect tour.scene() == Scene { time: 0, guide: 0, red_lights: [0] }
  expect tour.step(:walk(120)) == :held_at_light
  expect tour.step(:walk(120)) == :walked and tour.scene().guide == 100
  expect tour.step(:wait) == :waited and tour.scene().guide == 100
  expect tour.step(:walk(120)) == :walked and tour.scene().guide == 160
  expect tour.step(:walk(120)) == :walked
  expect tour.scene() == Scene { time: 5, guide: 200, red_lights: [] }
  expect tour.step(:walk(120)) == :at_end
}
