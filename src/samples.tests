// Values that several modules' tests use.
import time
import ./records { Settings }
import ./spans { Span }

pub fn moment(text: Str) -> Moment { time.parse(text) else panic("that isn't a time") }

// A time in UTC on a day of January 2027. At Paranal on the 7th, dawn is from 09:05 to 10:01,
// daylight lasts until 23:36, and dusk until 00:32. The next dawn is from 09:06 to 10:01.
pub fn jan(day: Int, clock: Str) -> Moment { moment("2027-01-{day.zero_pad(2)}T{clock}:00Z") }

// A time that's some minutes after midnight UTC on 2 March 2027.
pub fn minute(number: Int) -> Moment { moment("2027-03-02T00:00:00Z") + 1m * number }

pub fn with_filter(filter: Str) -> Settings { Map.of_pairs([("filter", filter)]) }

pub fn between(from: Int, until: Int) -> Span { Span { from: minute(from), until: minute(until) } }
