// Gives needs room one at a time, for when the fewest sessions don't have time for their jobs.
import ./sessions { Schedule }
import ./spans { Span }
import ./timetable { Booking, Timetable }

// A need, as far as room goes.
pub data Request {
  window: Span,
  seconds: Int,  // How long it would take alone.
  job: Size,     // Needs that are alike have the same number, and the same length of exposure.
}

// The requests are in order of deadline. The stretches are in order of preference, and mustn't
// overlap.
pub fn allot(requests: [Request], stretches: [Span]) -> Schedule {
  var diary = Diary(stretches)
  places = requests.map(request => diary.share_job(request) else diary.add_job(request))
  diary.schedule(places)
}

// Names a session, by the position of its timetable and its id there.
data Place { timetable: Size, id: Size }

// A job in one session. It takes as long as the longest of its needs would alone.
data Run { place: Place, seconds: Int }

type Diary {
  timetables: List<Timetable>,         // in order of time
  preferred: List<Size>,               // The timetables' positions, in order of preference.
  runs: Map<Size, List<Run>> = Map(),  // by their job's number, and then in order of time
}

fn Diary.new(stretches: [Span]) -> Diary {
  in_order = stretches.sorted_by(stretch => stretch.from)
  Diary {
    timetables: in_order.map(stretch => Timetable(stretch)),
    preferred: stretches.map(
      stretch => in_order.partition_point(other => other.from < stretch.from)
    ),
  }
}

fn booking_at(timetables: [Timetable], place: Place) -> Booking {
  timetables[place.timetable].booking(place.id)
}

// Adds a need to whichever job like it would grow the least. That always adds fewer seconds than a
// new job would.
fn Diary.share_job(edit self, request: Request) -> Place? {
  edit runs = try @runs.get(request.job)
  (position, added) = try cheapest_run(runs, @timetables, request)
  runs[position].seconds += added
  place = runs[position].place
  @timetables[place.timetable].extend(place.id, request.window, added)
  place
}

// Returns the position of the earliest such run, and the seconds that the need would add to it.
fn cheapest_run(runs: [Run], timetables: [Timetable], request: Request) -> (Size, Int)? {
  first = runs.partition_point(
    run => booking_at(timetables, run.place).latest_start() < request.window.from
  )
  var best: (Size, Int)? = none
  for position in first..runs.size {
    added = max(request.seconds - runs[position].seconds, 0)
    if best is some((_, least)) and least <= added { continue }
    if booking_at(timetables, runs[position].place).can_take(request.window, added) {
      best = (position, added)
      if added == 0 { break }
    }
  }

  best
}

fn Diary.add_job(edit self, request: Request) -> Place? {
  place = try (@join_session(request) else @start_session(request))

  // A need that takes no time adds as little to any session, so it doesn't look for one like it.
  if request.seconds > 0 {
    start = booking_at(@timetables, place).range.from
    edit runs = @runs.get_or_insert(request.job, [])
    position = runs.partition_point(run => booking_at(@timetables, run.place).range.from < start)
    runs.insert(position, Run { place, seconds: request.seconds })
  }

  place
}

fn Diary.join_session(edit self, request: Request) -> Place? {
  for timetable in 0..@timetables.size {
    id = @timetables[timetable].join(request.window, request.seconds) else continue
    return Place { timetable, id }
  }

  none
}

fn Diary.start_session(edit self, request: Request) -> Place? {
  for timetable in @preferred {
    id = @timetables[timetable].start(request.window, request.seconds) else continue
    return Place { timetable, id }
  }

  none
}

fn Diary.schedule(self, places: [Place?]) -> Schedule {
  var listed = List<Span>(), firsts = List<Size>()
  for timetable in @timetables {
    firsts.push(listed.size)
    listed.append(timetable.listed())
  }

  session_of: List<Size?> = places.map(found => {
    found.map(place => firsts[place.timetable] + @timetables[place.timetable].positions[place.id])
  })

  Schedule { sessions: listed, session_of }
}
