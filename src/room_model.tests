// A slow model of how needs get room, written from the owner's words. It shares nothing with the
// code, and tries each choice by laying out all of the sessions again.
import ./spans { Span }

pub data Wish {
  window: Span,
  job: Text,  // Needs that are alike have the same.
  missing: Int,
  exposure_seconds: Int,
  setup_seconds: Int,
}

// `wishes` are positions among all of them.
data Draft { stretch: Span, wishes: List<Size> }

pub data Listing { span: Span, seconds: Int, wishes: List<Size> }

// How long one session takes for all of these.
pub fn seconds_of(wishes: [Wish]) -> Int {
  wishes.group_by(wish => wish.job).values().sum(alike => {
    count = alike.map(wish => wish.missing).max() else panic("a group isn't empty")
    alike[0].setup_seconds + count * alike[0].exposure_seconds
  })
}

fn Draft.seconds(self, all: [Wish]) -> Int { seconds_of(@wishes.map(i => all[i])) }

fn Draft.length(self, all: [Wish]) -> Duration {
  if @seconds(all) == 0 { 1us } else { 1s * @seconds(all) }
}

// Returns when each session would start if all were as early as they could be, or none if they
// don't all fit. The first can't start before `free_from`.
fn earliest_starts(drafts: [Draft], all: [Wish], free_from: Moment) -> List<Moment>? {
  var starts = List<Moment>(), time = free_from
  for draft in drafts {
    limits = draft.wishes.map(i => all[i].window) + [draft.stretch]
    for limit in limits { time = max(time, limit.from) }
    starts.push(time)
    time += draft.length(all)
    if limits.any(limit => limit.until < time) { return none }
  }

  starts
}

const long_ago = Moment.epoch()

fn joined(drafts: [Draft], all: [Wish], wish: Size) -> List<Draft>? {
  var choices = List<(Int, List<Draft>)>()
  for k in 0..drafts.size {
    var tried = copy drafts
    tried[k].wishes.push(wish)
    added = tried[k].seconds(all) - drafts[k].seconds(all)
    if earliest_starts(tried, all, long_ago) is not none { choices.push((added, tried)) }
  }

  (try choices.min_by(choice => choice.0)).1
}

fn started(drafts: [Draft], all: [Wish], wish: Size, stretches: [Span]) -> List<Draft>? {
  for stretch in stretches {
    var choices = List<(Moment, List<Draft>)>()
    for k in 0..=drafts.size {
      tried = drafts[..k] + [Draft { stretch, wishes: [wish] }] + drafts[k..]
      if not tried.map(draft => draft.stretch.from).is_sorted() { continue }
      if earliest_starts(tried, all, long_ago) is some(starts) { choices.push((starts[k], tried)) }
    }

    if choices.min_by(choice => choice.0) is some(choice) { return choice.1 }
  }

  none
}

// The wishes are in order of urgency, and the stretches in order of preference.
pub fn give_room(all: [Wish], stretches: [Span]) -> List<Listing> {
  var drafts = List<Draft>()
  for wish in 0..all.size {
    drafts = joined(drafts, all, wish) else started(drafts, all, wish, stretches) else continue
  }

  var listings = List<Listing>(), free_from = long_ago
  for k, draft in drafts {
    from = (earliest_starts(drafts[k..], all, free_from) else panic("they all fit"))[0]

    // It ends at the last microsecond that its needs and its stretch allow and that leaves room for
    // the later sessions, which this finds by halving.
    var until = from, too_late = draft.stretch.until + 1us
    while too_late - until > 1us {
      tried = until + (too_late - until) / 2
      is_allowed = draft.wishes.all(i => tried <= all[i].window.until)
        and earliest_starts(drafts[k + 1..], all, tried) is not none
      if is_allowed { until = tried } else { too_late = tried }
    }

    listings.push(Listing {
      span: Span { from, until },
      seconds: draft.seconds(all),
      wishes: draft.wishes,
    })

    free_from = until
  }

  listings
}
