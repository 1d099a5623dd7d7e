// Values that several modules' tests use.
import time
import ./records { Settings }
import ./spans { Span }

pub fn moment(text: Str) -> Moment { time.parse(text) else panic("that isn't a time") }

// A time that's some minutes after midnight UTC on 2 March 2027.
pub fn minute(number: Int) -> Moment { moment("2027-03-02T00:00:00Z") + 1m * number }

pub fn with_filter(filter: Str) -> Settings { Map.of_pairs([("filter", filter)]) }

pub fn between(from: Int, until: Int) -> Span { Span { from: minute(from), until: minute(until) } }
