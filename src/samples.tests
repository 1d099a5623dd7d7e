// Values that several modules' tests use.
import time

pub fn moment(text: Str) -> Moment { time.parse(text) else panic("that isn't a time") }
