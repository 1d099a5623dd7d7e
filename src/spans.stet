// Stretches of time.
import json { Json }

// The instants from `from` up to, but not including, `until`. It's empty unless `from` is earlier.
pub data Span is Json { from: Moment, until: Moment }

pub fn Span.has(self, time: Moment) -> Bool { @from <= time < @until }
