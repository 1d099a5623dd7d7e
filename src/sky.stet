// Nights and their twilights, from where the Sun is.
import time { Date }
import ./spans { holds, Span }

// The Sun's altitudes in degrees between which it's twilight. At the first its upper edge touches
// the horizon, allowing for refraction.
const horizon = -0.833
const darkness = -12.0

// Noon in Chile's standard time. Summer time is ignored, so every night is 24 hours long.
const noon_after_utc_midnight = 16h

// The Sun's formula is good for these years.
pub type NightDate = Date where 2000 <= it.year < 2200

// A time during one of those nights.
pub type Time = Moment
  where 946_742_400 <= it.seconds() < 7_258_176_000, "must be in the years 2000 to 2199"

// Where the telescope is, in degrees north and east. Within these bounds the Sun is up at every
// noon, and it's dark at every midnight.
pub data Site { latitude: F64, longitude: F64 }
  where -50.0 <= latitude <= -17.0 and -76.0 <= longitude <= -66.0

pub const paranal = Site { latitude: -24.6272, longitude: -70.4042 }

// A night is named for the date of its evening, and runs from that day's noon to the next.
pub fn night_span(date: Date) -> Span {
  noon = date.start_of_day() + noon_after_utc_midnight
  Span { from: noon, until: noon + 24h }
}

pub fn night_of(moment: Moment) -> Date { time.date(moment - noon_after_utc_midnight) }

pub data Twilights { dusk: Span, dawn: Span }

pub fn Site.twilights(self, date: Date) -> Twilights {
  claim never panics
  claim terminates
  claim night_span(date).from <= min(result.dusk.from, result.dusk.until)
  claim max(result.dusk.from, result.dusk.until) <= min(result.dawn.from, result.dawn.until)
  claim max(result.dawn.from, result.dawn.until) <= night_span(date).until

  night = night_span(date)

  // The Sun is lowest about then, since Chile's clocks are ahead.
  midnight = night.from + 12h + 40m
  evening = Span { from: night.from, until: midnight }
  morning = Span { from: midnight, until: night.until }
  Twilights {
    dusk: Span { from: @crossing(evening, horizon), until: @crossing(evening, darkness) },
    dawn: Span { from: @crossing(morning, darkness), until: @crossing(morning, horizon) },
  }
}

pub fn Site.is_twilight(self, moment: Moment) -> Bool {
  Twilights { dusk, dawn } = @twilights(night_of(moment))
  dusk.has(moment) or dawn.has(moment)
}

// A twilight begins or ends at this time.
pub spec fn Site.is_edge(self, time: Moment) -> Bool {
  any night: Date {
    Twilights { dusk, dawn } = @twilights(night)
    time == dusk.from or time == dusk.until or time == dawn.from or time == dawn.until
  }
}

// A span lies in one stretch of daylight, twilight or darkness.
pub spec fn Site.is_one_stretch(self, span: Span) -> Bool {
  every time: Moment {
    if span.from < time < span.until { not @is_edge(time) }
  }
}

// A stretch is a span of unbroken daylight, twilight or darkness. Each list is in order of time.
pub data Stretches { daylight: List<Span>, twilight: List<Span>, dark: List<Span> }

// Divides up a span of time.
pub fn Site.stretches(self, span: Span) -> Stretches {
  claim every time: Moment {
    holds(result.twilight, time) == (span.has(time) and @is_twilight(time))
  }

  claim every time: Moment {
    (holds(result.daylight, time) or holds(result.dark, time))
      == (span.has(time) and not @is_twilight(time))
  }

  claim every stretch in result.daylight + result.twilight + result.dark {
    stretch.until == span.until or @is_edge(stretch.until)
  }

  var daylight = List<Span>(), twilight = List<Span>(), dark = List<Span>(), sunrise = span.from
  for done, night in night_of(span.from).through(night_of(span.until)) {
    // The lists are right, and have all that's before `sunrise`.
    invariant every time: Moment {
      if span.has(time) and holds(twilight, time) { @is_twilight(time) }
    }

    invariant every time: Moment {
      if span.has(time) and (holds(daylight, time) or holds(dark, time)) { not @is_twilight(time) }
    }

    invariant every time: Moment {
      if span.has(time) and time < sunrise {
        holds(twilight, time) or holds(daylight, time) or holds(dark, time)
      }
    }

    invariant every stretch in daylight + twilight + dark { @is_edge(stretch.until) }

    // No twilight lies between `sunrise` and this night.
    invariant every time: Moment {
      if span.has(time) {
        if night_of(time).day_number() < night_of(span.from).day_number() + done {
          time < sunrise or not @is_twilight(time)
        } else {
          sunrise <= time
        }
      }
    }

    Twilights { dusk, dawn } = @twilights(night)
    prove every time: Moment {
      if span.has(time) {
        (if night_of(time).day_number() < night.day_number() { time < night_span(night).from })
          and (if night_of(time).day_number() > night.day_number() {
            night_span(night).until <= time
          })
          and (if night_of(time).day_number() == night.day_number() {
            @is_twilight(time) == (dusk.has(time) or dawn.has(time))
          })
      }
    }

    daylight.push(Span { from: sunrise, until: dusk.from })
    twilight.extend([dusk, dawn])
    dark.push(Span { from: dusk.until, until: dawn.from })
    sunrise = dawn.until
  }

  daylight.push(Span { from: sunrise, until: span.until })
  Stretches {
    daylight: span.parts_in(daylight),
    twilight: span.parts_in(twilight),
    dark: span.parts_in(dark),
  }
}

// Returns the first whole minute at which the Sun has passed an altitude. It has to pass it just
// once during `search`.
fn Site.crossing(self, search: Span, altitude: F64) -> Moment {
  proved require search.from <= search.until
    and search.from.round_down(1m) == search.from
    and search.until.round_down(1m) == search.until
  claim never panics
  claim terminates
  claim search.from <= result <= search.until

  starts_above = @sun_altitude(search.from) > altitude
  var early = search.from, late = search.until
  while late - early > 1m {
    invariant search.from <= early <= late <= search.until
    invariant early.round_down(1m) == early and late.round_down(1m) == late
    decreases (late - early).micros()

    middle = (early + (late - early) / 2).round_down(1m)
    if (@sun_altitude(middle) > altitude) == starts_above { early = middle } else { late = middle }
  }

  late
}

// In degrees, by the Astronomical Almanac's low-precision formula.
fn Site.sun_altitude(self, moment: Moment) -> F64 {
  days = F64(moment.seconds() - 946_728_000) / 86_400.0  // since noon UTC on 1 January 2000
  anomaly = (357.528 + 0.9856003 * days).to_radians()
  mean_longitude = 280.460 + 0.9856474 * days
  along_ecliptic =
    (mean_longitude + 1.915 * anomaly.sin() + 0.020 * (2.0 * anomaly).sin()).to_radians()
  tilt = (23.439 - 0.0000004 * days).to_radians()
  declination = (tilt.sin() * along_ecliptic.sin()).asin()
  right_ascension = (tilt.cos() * along_ecliptic.sin()).atan2(along_ecliptic.cos())

  sidereal_time = (280.46061837 + 360.98564736629 * days + @longitude).to_radians()
  hour_angle = sidereal_time - right_ascension
  north = @latitude.to_radians()
  sine = north.sin() * declination.sin() + north.cos() * declination.cos() * hour_angle.cos()
  sine.atan2((1.0 - sine * sine).abs().sqrt()).to_degrees()  // `sine` may round to just over 1.
}
