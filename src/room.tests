import random { Rng }
import ./room_model { Wish }
import ./samples { between }

fn request(from: Int, until: Int, minutes: Int, job: Size) -> Request {
  Request { window: between(from, until), seconds: 60 * minutes, job }
}

test "a need takes the first stretch with room, and later needs get their turn if it finds none" {
  requests = [
    request(0, 900, 80, 0),
    request(0, 900, 45, 1),
    request(0, 900, 21, 2),
    request(0, 900, 5, 3),
  ]
  expect allot(requests, [between(100, 200), between(0, 50)])
    == Schedule { sessions: [between(0, 50), between(100, 200)], session_of: [1, 0, none, 0] }
}

test "a need would rather lengthen a job like it than add its own to an earlier session" {
  requests = [request(0, 50, 10, 0), request(60, 100, 10, 1), request(0, 900, 20, 1)]
  expect allot(requests, [between(0, 900)]).session_of == [0, 1, 1]
}

test "of two jobs like it, a need takes the one that grows less, or else the earlier" {
  for (later_minutes, chosen) in [(9, 0), (10, 0), (11, 1)] {
    requests = [request(0, 50, 10, 0), request(60, 100, later_minutes, 0), request(0, 900, 20, 0)]
    expect allot(requests, [between(0, 900)]).session_of[2] == chosen
  }
}

// Short stretches and few jobs, so that ties and exact fits are common. They're in order of
// deadline.
fn random_wishes(edit rng: Rng) -> List<Wish> {
  (jobs, longest, widest) = (1 + rng.below(8), 1 + rng.below(5), 1 + rng.below(60))
  lengths = List.filled_by(jobs, _ => (60 * rng.below(longest), 60 * rng.below(2)))
  List
    .filled_by(rng.below(30), _ => {
      (job, from) = (rng.below(jobs), rng.below(70) - 10)
      window = between(from, from + rng.below(widest + 1))
      Wish {
        window: Span { ..window, from: window.from + 1us * [-1, 0, 0, 0, 0, 1][rng.below(6)] },
        job: "{job}",
        missing: 1 + rng.below(3),
        exposure_seconds: lengths[job].0,
        setup_seconds: lengths[job].1,
      }
    })
    .sorted_by(wish => wish.window.until)
}

test "needs get just the room that a slow model gives them" (seed: u64) {
  var rng = random.new(seed)
  wishes = random_wishes(edit rng)
  var stretches = List.filled_by(3, i => between(25 * i, 25 * i + 1 + rng.below(25)))
  rng.shuffle(edit stretches)
  if rng.below(2) == 0 { stretches = [between(0, 75)] }

  requests = wishes.map(wish => Request {
    window: wish.window,
    seconds: room_model.seconds_of([wish]),
    job: wish.job.to_int() else panic("it's a number"),
  })

  found = allot(requests, stretches)
  expected = room_model.give_room(wishes, stretches)
  expect found.sessions == expected.map(listing => listing.span)
  for i in 0..wishes.size {
    expect found.session_of[i] == expected.find_where(listing => listing.wishes.has(i))
  }
}
