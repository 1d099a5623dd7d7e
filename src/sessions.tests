import ./samples { between, minute }

const any_time = [between(0, 1_000)]

test "windows that overlap share a session, for as long as they all do" {
  windows = [between(50, 200), between(0, 100), between(300, 400), between(0, 900)]
  expect schedule(windows, any_time)
    == Schedule { sessions: [between(50, 100), between(300, 400)], session_of: [0, 0, 1, 0] }
}

test "windows that only touch don't share one" {
  expect schedule([between(0, 100), between(100, 200)], any_time).sessions.size == 2
}

test "windows that overlap only between stretches don't share one" {
  stretches = [between(0, 50), between(100, 150)]
  expect schedule([between(0, 90), between(60, 150)], stretches).sessions == stretches
}

test "a window that's empty, or misses every stretch, has no session" {
  windows = [between(20, 20), between(30, 10), between(50, 100)]
  expect schedule(windows, [between(0, 50)])
    == Schedule { sessions: [], session_of: [none, none, none] }
  expect schedule([], any_time).sessions.is_empty() and schedule(windows, []).sessions.is_empty()
}

test "a session takes the first stretch that leaves it 15 minutes, or else the longest" {
  stretches = [between(100, 200), between(0, 50)]
  expect schedule([between(0, 115)], stretches).sessions == [between(100, 115)]
  expect schedule([between(0, 114)], stretches).sessions == [between(0, 50)]
  expect schedule([between(45, 110)], stretches).sessions == [between(100, 110)]
  expect schedule([between(40, 105)], stretches).sessions == [between(40, 50)]
}

test "a schedule is unsound if a session is empty, overlaps, or strays from its stretch or window" {
  (windows, stretches) = ([between(0, 100), between(50, 300)], [between(0, 200), between(200, 300)])
  sound = Schedule { sessions: [between(0, 60), between(60, 200)], session_of: [0, 1] }
  expect sound.is_sound(windows, stretches)
  for second in [between(60, 60), between(59, 200), between(60, 201)] {
    expect not Schedule { ..sound, sessions: [between(0, 60), second] }.is_sound(windows, stretches)
  }

  for position in [0, 2] {
    expect not Schedule { ..sound, session_of: [0, Size(position)] }.is_sound(windows, stretches)
  }
}

type Tick = Int where 0 <= it <= 7
type Windows = List<(Tick, Tick)> where it.size <= 8

test "no choice of times does with fewer sessions" (edges: Windows, is_free: [Bool; 7]) {
  windows = edges.map(((from, until)) => between(from, until))
  free = List.filled_by(7, tick => tick).filter(tick => is_free[tick])
  possible = windows.filter(window => free.any(tick => window.has(minute(tick))))
  var fewest = free.size
  for choice in 0..128 {
    times = free.filter(tick => ((choice >> tick) & 1) == 1).map(minute)
    if possible.all(window => times.any(time => window.has(time))) {
      fewest = min(fewest, times.size)
    }
  }

  expect schedule(windows, free.map(tick => between(tick, tick + 1))).sessions.size == fewest
}
