import ./samples { moment }

fn date(text: Str) -> Date { Date.parse(text) else panic("that isn't a date") }

// The expected times come from NOAA's solar equations, which are a different method.
test "twilights agree with a reference, in each season and at two sites" {
  santiago = Site { latitude: -33.45, longitude: -70.67 }
  (site, night, expected) = each(
    (paranal, "2027-03-01", ["01T23:11:13", "02T00:01:17", "02T09:46:41", "02T10:36:47"]),
    (paranal, "2027-06-21", ["21T22:01:42", "21T22:55:04", "22T10:31:59", "22T11:25:22"]),
    (santiago, "2027-06-21", ["21T21:42:30", "21T22:41:09", "22T10:48:02", "22T11:46:41"]),
    (santiago, "2027-12-21", ["21T23:52:00", "22T00:56:34", "22T08:25:23", "22T09:29:57"]),
  )
  Twilights { dusk, dawn } = site.twilights(date(night))
  for i, found in [dusk.from, dusk.until, dawn.from, dawn.until] {
    // Times are rounded up to a minute, and the two methods may differ by a few seconds.
    expect -5s <= found - moment("{night[..8]}{expected[i]}Z") <= 65s
  }
}

test "every night has a dusk, darkness and a dawn, at each corner of the allowed sites" {
  site = Site { latitude: each(-50.0, -17.0), longitude: each(-76.0, -66.0) }
  year = each(2000, 2199)
  for night in date("{year}-01-01").through(date("{year}-12-31")) {
    Twilights { dusk, dawn } = site.twilights(night)
    whole = night_span(night)
    edges = [whole.from, dusk.from, dusk.until, dawn.from, dawn.until, whole.until]
    for i in 1..edges.size { expect edges[i] - edges[i - 1] > 30m }
  }
}

test "a night runs from noon to noon in Chile" {
  expect night_of(moment("2027-03-01T11:59:59-04:00")) == date("2027-02-28")
  expect night_of(moment("2027-03-01T12:00:00-04:00")) == date("2027-03-01")
  expect night_of(moment("2027-03-02T05:00:00-04:00")) == date("2027-03-01")
}

type Minutes = Int where 0 <= it <= 5_000

test "each instant of a span is in just one stretch, which is twilight only when the sky is" (
  start: Minutes,
  length: Minutes,
) {
  from = moment("2027-03-01T00:00:00Z") + 1m * start
  span = Span { from, until: from + 1m * length }
  Stretches { daylight, twilight, dark } = paranal.stretches(span)
  all = daylight + twilight + dark
  expect all.sum(stretch => (stretch.until - stretch.from).micros()) == (1m * length).micros()
  for stretch in all {
    for edge in [stretch.from, stretch.until - 1us] {
      expect span.has(edge) and all.count(other => other.has(edge)) == 1
      expect twilight.has(stretch) == paranal.is_twilight(edge)
    }

    altitude = paranal.sun_altitude(stretch.from)
    if daylight.has(stretch) { expect altitude > -1.0 }
    if dark.has(stretch) { expect altitude < -11.0 }
  }
}
