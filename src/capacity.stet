// When the logbook is full. It's kept in memory, and at 75% of the limit the server library
// refuses even a login, or sooner on a small server. So what grows without end has to stop well
// before that, since the same rows may take a few percent more once a restart has read them back.
import error
import serving

// The percentage of the memory limit from which each is refused.
pub table Entry | percent: Int {
  frame         | 50
  change        | 60
}

// Ask before the write, and fail inside it, so that a repeat still gets its first reply.
pub fn is_full_for(entry: Entry) -> Bool { serving.lasts_past(entry.percent, 0) }

pub fn full() -> error.Error { error.new(507, "the logbook is full", code: "memory") }
