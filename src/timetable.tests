import ./samples { between, minute }

const minutes = 60  // in seconds

test "a session shrinks for a later one, and keeps the time that both could use" {
  var timetable = Timetable(between(0, 500))
  expect timetable.start(between(0, 60), 40 * minutes) == 0
  expect timetable.join(between(0, 69), 30 * minutes) is none
  expect timetable.start(between(0, 69), 30 * minutes) is none
  expect timetable.listed() == [between(0, 60)]

  expect timetable.start(between(0, 80), 30 * minutes) == 1
  expect timetable.listed() == [between(0, 50), between(50, 80)]
}

test "a session can be started before others, which shift as far as their needs allow" {
  var timetable = Timetable(between(0, 500))
  expect timetable.start(between(20, 50), 20 * minutes) == 0
  expect timetable.start(between(20, 80), 20 * minutes) == 1
  expect timetable.start(between(0, 80), 31 * minutes) is none
  expect timetable.start(between(0, 80), 30 * minutes) == 2
  expect timetable.listed() == [between(0, 30), between(30, 50), between(50, 80)]
  expect timetable.positions == [1, 2, 0]

  // The first two are now full.
  expect timetable.join(between(0, 90), 10 * minutes + 1) is none
  expect timetable.join(between(0, 90), 10 * minutes) == 1
}

test "a need joins the earliest session that has room after its window opens" {
  var timetable = Timetable(between(0, 500))
  expect timetable.start(between(0, 30), 10 * minutes) == 0
  expect timetable.start(between(0, 90), 30 * minutes) == 1
  expect timetable.join(between(11, 900), 10 * minutes) == 1
  expect timetable.join(between(10, 900), 10 * minutes) == 0
  expect timetable.listed() == [between(10, 30), between(30, 90)]
}

test "a session with no seconds keeps a microsecond" {
  var timetable = Timetable(between(0, 60))
  expect timetable.start(between(0, 30), 0) == 0
  expect timetable.join(between(30, 60), 0) is none
  expect timetable.start(between(0, 60), 60 * minutes) is none
  expect timetable.start(Span { from: minute(60) - 1us, until: minute(90) }, 0) == 1
}
