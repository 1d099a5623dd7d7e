// What an observation is owed under one rule, and how much of that has been taken.
import json { Json }
import ./records { Exposure, Observation, Rule, Settings }
import ./spans { Span }

// An instrument change lies between two times. Its own instant is on the later side.
pub spec fn is_split(changes: [Moment], one: Moment, other: Moment) -> Bool {
  any change in changes { one < change <= other or other < change <= one }
}

pub spec fn is_in_time(rule: Rule, observed: Moment, taken: Moment) -> Bool {
  observed + 1m * rule.from_minutes <= taken < observed + 1m * rule.until_minutes
}

// An observation's chance is over once its time limit is up, or the instrument has been changed.
pub spec fn is_over(rule: Rule, observed: Moment, changes: [Moment], now: Moment) -> Bool {
  observed + 1m * rule.until_minutes <= now or any change in changes { observed < change <= now }
}

// A window has just the times at which an exposure would count, and ends when the chance is over.
pub spec fn is_window(span: Span, rule: Rule, observed: Moment, changes: [Moment]) -> Bool {
  (every taken: Moment {
    span.has(taken)
      == (is_in_time(rule, observed, taken) and not is_split(changes, observed, taken))
  }) and every now: Moment { (span.until <= now) == is_over(rule, observed, changes, now) }
}

// Returns when an exposure may be taken for an observation. Only the nearest change on each side
// can cut that short.
fn window(rule: Rule, observed: Moment, changes: [Moment]) -> Span {
  proved require changes.is_sorted()
  claim is_window(result, rule, observed, changes)

  var from = observed + 1m * rule.from_minutes, until = observed + 1m * rule.until_minutes
  next = changes.partition_point(change => change <= observed)
  if changes[..next].last() is some(change) { from = max(from, change) }
  if changes.get(next) is some(change) { until = min(until, change) }
  Span { from, until }
}

// Whether an exposure counts toward an observation's need of this kind.
pub spec fn covers(
  exposure: Exposure,
  observation: Observation,
  kind: Str,
  rule: Rule,
  changes: [Moment],
) -> Bool {
  exposure.kind == kind
    and exposure.rejected_for is none
    and (exposure.in_twilight or not rule.twilight)
    and is_in_time(rule, observation.at, exposure.at)
    and not is_split(changes, observation.at, exposure.at)
    and every name in rule.matching {
      observation.settings.get(name) is some(value)
        and exposure.settings.get(name) is some(same)
        and same == value
    }
}

// The values of the settings that a rule matches, in the rule's order.
type Setup = List<Text?>

fn setup_of(rule: Rule, settings: Settings) -> Setup {
  rule.matching.map(name => if settings.get(name) is some(value) { some(value) } else { none })
}

// Whether an exposure can count toward any need of this kind.
fn is_usable(exposure: Exposure, kind: Str, rule: Rule) -> Bool {
  exposure.kind == kind
    and exposure.rejected_for is none
    and (exposure.in_twilight or not rule.twilight)
    and rule.can_match(exposure.settings)
}

pub data Need {
  window: Span,
  missing: Int,  // How many more exposures it takes to close.
}

// An expired need can still close, if exposures that were taken in time are logged late.
pub type Status = open | closed | expired
pub Status is Json

pub fn Need.status(self, now: Moment) -> Status {
  claim (result is :closed) == (@missing == 0)
  claim (result is :open) == (@missing != 0 and now < @window.until)

  if @missing == 0 { :closed } else if now < @window.until { :open } else { :expired }
}

// An instrument's exposures of one kind, arranged so that each need is found by a binary search.
pub type Coverage {
  pub readonly kind: Text,
  pub readonly rule: Rule,
  pub readonly changes: List<Moment>,
  usable: Map<Setup, List<Exposure>>,
  pub readonly logged: ProofOnly<List<Exposure>>,
}
  claim @changes.is_sorted()

  // Each setup has just its own usable exposures, in order of time.
  claim every _, alike in @usable { is_in_order(alike) }
  claim every setup: Setup, span: Span {
    count_with(@usable, setup, span) == @logged.count(
      exposure => is_usable(exposure, @kind, @rule)
        and setup_of(@rule, exposure.settings) == setup
        and span.has(exposure.at)
    )
  }

spec fn is_in_order(exposures: [Exposure]) -> Bool {
  every i in 0..exposures.size {
    every j in 0..i { exposures[j].at <= exposures[i].at }
  }
}

spec fn count_with(usable: Map<Setup, List<Exposure>>, setup: Setup, span: Span) -> Int {
  alike = usable.get(setup) else return 0
  alike.count(exposure => span.has(exposure.at))
}

// The changes and the exposures may be in any order.
pub fn Coverage.new(kind: Str, rule: Rule, changes: [Moment], exposures: [Exposure]) -> Coverage {
  claim result.kind == kind and identical(result.rule, rule)
  claim is_permutation(result.changes, changes) and identical(result.logged, exposures)

  usable = exposures
    .filter(exposure => is_usable(exposure, kind, rule))
    .sorted_by(exposure => exposure.at)
    .group_by(exposure => setup_of(rule, exposure.settings))
  Coverage { kind, rule, changes: changes.sorted(), usable, logged: proof_only(exposures) }
}

// How many of the logged exposures count toward an observation's need.
pub spec fn Coverage.covering(self, observation: Observation) -> Int {
  @logged.count(exposure => covers(exposure, observation, @kind, @rule, @changes))
}

// Returns none if the rule doesn't apply to this observation.
pub fn Coverage.need_of(self, observation: Observation) -> Need? {
  claim (result is not none) == @rule.applies_to(observation)
  claim if result is some(need) { need.missing == max(@rule.count - @covering(observation), 0) }
  claim if result is some(need) { need.window == window(@rule, observation.at, @changes) }
  claim if result is some(need) { is_window(need.window, @rule, observation.at, @changes) }

  // It's open for just as long as it's short and its chance isn't over.
  claim if result is some(need) {
    every now: Moment {
      (need.status(now) is :open)
        == (@covering(observation) < @rule.count
          and not is_over(@rule, observation.at, @changes, now))
    }
  }

  if not @rule.applies_to(observation) { return none }
  open = window(@rule, observation.at, @changes)
  alike = @usable.get(setup_of(@rule, observation.settings))
    else return Need { window: open, missing: @rule.count }
  Need { window: open, missing: max(@rule.count - count_during(alike, open), 0) }
}

// Returns an observation's need if it's short, and one more exposure, `lost`, would close it. So on
// the Coverage after a rejection, given the exposure as it was before, this finds what reopened.
pub fn Coverage.reopened_need(self, observation: Observation, lost: Exposure) -> Need? {
  claim (result is not none)
    == (@rule.applies_to(observation)
      and @covering(observation) == @rule.count - 1
      and covers(lost, observation, @kind, @rule, @changes))
  claim result is none or result == @need_of(observation)

  need = try @need_of(observation)
  did_count = is_usable(lost, @kind, @rule)
    and need.window.has(lost.at)
    and setup_of(@rule, lost.settings) == setup_of(@rule, observation.settings)
  if need.missing == 1 and did_count { need } else { none }
}

fn count_during(exposures: [Exposure], span: Span) -> Int {
  proved require is_in_order(exposures)
  claim result == exposures.count(exposure => span.has(exposure.at))

  first = exposures.partition_point(exposure => exposure.at < span.from)
  exposures[first..].partition_point(exposure => exposure.at < span.until)
}

// One list has each of another's changes that's near an observation, or else one that's nearer.
pub spec fn agree_near(
  some_changes: [Moment],
  all_changes: [Moment],
  rule: Rule,
  observed: Moment,
) -> Bool {
  (every change in some_changes { all_changes.has(change) }) and every change in all_changes {
    if observed + 1m * rule.from_minutes <= change <= observed {
      any nearer in some_changes { change <= nearer <= observed }
    } else if observed < change < observed + 1m * rule.until_minutes {
      any nearer in some_changes { observed < nearer <= change }
    }
  }
}

pub proof fn far_changes_cut_nothing(
  near: [Moment],
  all: [Moment],
  rule: Rule,
  observation: Observation,
  kind: Str,
) {
  require agree_near(near, all, rule, observation.at)
  claim every span: Span {
    if is_window(span, rule, observation.at, near) { is_window(span, rule, observation.at, all) }
  }

  claim every exposure: Exposure {
    covers(exposure, observation, kind, rule, near)
      == covers(exposure, observation, kind, rule, all)
  }
}
