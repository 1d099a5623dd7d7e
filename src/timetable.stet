// The sessions in one stretch of daylight, darkness or twilight, while needs get room one at a
// time. Sessions keep their order, and shrink and shift to make room. Needs have to come in order
// of deadline.
import ./peaks { Peaks }
import ./spans { Span, time_for }

pub data Booking {
  id: Size,  // Unlike its position, this stays the same when a session is started before it.
  seconds: Int,

  // From the earliest that it could start to the latest that it could end, given its needs, its
  // stretch and its neighbours. This only ever narrows.
  range: Span,
}

fn Booking.earliest_end(self) -> Moment { @range.from + time_for(@seconds) }

pub fn Booking.latest_start(self) -> Moment { @range.until - time_for(@seconds) }

// Whether it has room for a need with this window, which adds this many seconds to it.
pub fn Booking.can_take(self, window: Span, added: Int) -> Bool {
  @range.overlap(window).has_room_for(@seconds + added)
}

pub type Timetable {
  pub readonly stretch: Span,
  bookings: List<Booking> = [],             // in order of time
  pub readonly positions: List<Size> = [],  // by id
  spare: Peaks = Peaks.new(),               // How much longer each booking could take.
  gaps: Peaks = Peaks.new(),                // The length of each `gap`.
}

pub fn Timetable.new(stretch: Span) -> Timetable {
  var timetable = Timetable { stretch }
  timetable.gaps.set(0, [stretch.length()])
  timetable
}

pub fn Timetable.booking(self, id: Size) -> Booking { @bookings[@positions[id]] }

// The most time that can be cleared just before the booking at a position, or after the last.
fn Timetable.gap(self, position: Size) -> Span {
  Span {
    from: if position > 0 { @bookings[position - 1].earliest_end() } else { @stretch.from },
    until: if position < @bookings.size {
      @bookings[position].latest_start()
    } else {
      @stretch.until
    },
  }
}

// Adds a need to the earliest session that has room for it, and returns that session's id.
pub fn Timetable.join(edit self, window: Span, added: Int) -> Size? {
  if not @stretch.overlap(window).has_room_for(added) { return none }
  if not @spare.has_at_least(1s * added) { return none }

  // A window ends after every session so far, so only its start can rule one out.
  first = @bookings.partition_point(
    booking => booking.range.until - time_for(booking.seconds + added) < window.from
  )
  id = @bookings[try @spare.first_at_least(first, 1s * added)].id
  @extend(id, window, added)
  id
}

// Adds a need to a session that has room for it.
pub fn Timetable.extend(edit self, id: Size, window: Span, added: Int) {
  require @booking(id).can_take(window, added)

  position = @positions[id]
  was = @bookings[position]
  extended = Booking { id, seconds: was.seconds + added, range: was.range.overlap(window) }
  if extended == was { return }
  @bookings[position] = extended
  @make_room(position, position + 1)
}

// Starts a session for a need as early as there's room, and returns its id.
pub fn Timetable.start(edit self, window: Span, seconds: Int) -> Size? {
  if not @stretch.overlap(window).has_room_for(seconds) { return none }
  if not @gaps.has_at_least(time_for(seconds)) { return none }

  first =
    @bookings.partition_point(booking => booking.latest_start() - time_for(seconds) < window.from)
  position = try @gaps.first_at_least(first, time_for(seconds))
  range = @gap(position).overlap(window)
  if not range.has_room_for(seconds) { return none }  // Any later gap is too late as well.

  id = @bookings.size
  @bookings.insert(position, Booking { id, seconds, range })
  @positions.push(position)
  for later in position + 1..@bookings.size { @positions[@bookings[later].id] = later }
  @make_room(position, @bookings.size)
  id
}

// Narrows the ranges on each side of the booking at `position`, which has just changed. Those from
// there up to `changed_until` are measured again even if they aren't narrowed.
fn Timetable.make_room(edit self, position: Size, changed_until: Size) {
  var from = position, until = position + 1
  while from > 0 and @bookings[from - 1].range.until > @bookings[from].latest_start() {
    @bookings[from - 1].range.until = @bookings[from].latest_start()
    from -= 1
  }

  while until < @bookings.size
      and @bookings[until].range.from < @bookings[until - 1].earliest_end() {
    @bookings[until].range.from = @bookings[until - 1].earliest_end()
    until += 1
  }

  changed = @bookings[from..max(until, changed_until)]
  spare = changed.map(booking => booking.range.length() - 1s * booking.seconds)
  gaps = List.filled_by(changed.size + 1, i => @gap(from + i).length())
  @spare.set(from, spare)
  @gaps.set(from, gaps)
}

// Returns each session for as long as it can be, in order. Spare time goes to the earlier of two.
pub fn Timetable.listed(self) -> List<Span> {
  var sessions = List<Span>(), free_from = @stretch.from
  for booking in @bookings {
    sessions.push(Span { from: max(booking.range.from, free_from), until: booking.range.until })
    free_from = booking.range.until
  }

  sessions
}
