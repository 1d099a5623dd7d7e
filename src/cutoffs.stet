// Finding the needs that a change cuts off, which were open or closed and are left expired.
import json { Json }
import ./records { Change, Observation, Rule }
import ./spans { Span }
import ./state { found_need_is_owed, NeedId, State }
import ./needs

const max_listed = 200

pub data CutOff is Json { observation: Text, kind: Text, missing: Int }

// The first that a change cuts off, by kind and then observation's name, and how many there are.
pub data CutOffs { listed: List<CutOff> = [], count: Int = 0 }

// Returns what a change at this time would cut off, if it were logged now.
pub fn find(before: State, instrument: Str, at: Moment, now: Moment) -> CutOffs {
  claim result.listed.size == min(result.count, 200)
  claim if with_change(before, instrument, at) returns after {
    every item in result.listed { is_cut_off_as_shown(item, before, after, instrument, now) }
  }

  // Unless there are too many to list, no need is lost without a word.
  claim if with_change(before, instrument, at) returns after and result.count <= 200 {
    every id: NeedId {
      if id.instrument == instrument and is_cut_off(id, before, after, now) {
        is_listed(id, result.listed)
      }
    }
  }

  after = with_change(before, instrument, at)
  var found = CutOffs {}
  rules = before.rules_of(instrument)
  for kind, rule in rules {
    invariant found.listed.size == min(found.count, 200)
    invariant every id: NeedId {
      if found.count <= 200
          and id.instrument == instrument
          and is_cut_off(id, before, after, now)
          and not _rest.has(id.kind) {
        is_listed(id, found.listed)
      }
    }

    var under_rule = cut_off_under_rule(before, after, instrument, kind, rule, at, now)
    found.count += under_rule.size
    if found.listed.size < max_listed {
      under_rule.sort_by(item => item.observation[..])
      found.listed.extend(under_rule.first_items(max_listed - found.listed.size))
    }
  }

  found
}

// No logged change has an empty id.
fn with_change(state: State, instrument: Str, at: Moment) -> State {
  claim is_changed_at(state, result, instrument, at)

  var changed = copy state
  changed.changes.insert((instrument, ""), Change { at, description: "trial" })
  changed
}

// Two logbooks differ only in that an instrument has one more change in force.
spec fn is_changed_at(before: State, after: State, instrument: Str, at: Moment) -> Bool {
  identical(after, State { ..before, changes: after.changes }) and every time: Moment {
    after.changes_of(instrument).has(time)
      == (time == at or before.changes_of(instrument).has(time))
  }
}

spec fn is_expired(id: NeedId, state: State, now: Moment) -> Bool {
  state.lacks(id) > 0 and state.is_over(id, now)
}

spec fn is_cut_off(id: NeedId, before: State, after: State, now: Moment) -> Bool {
  is_expired(id, after, now) and not is_expired(id, before, now)
}

spec fn is_cut_off_as_shown(
  item: CutOff,
  before: State,
  after: State,
  instrument: Str,
  now: Moment,
) -> Bool {
  id = NeedId { instrument, kind: item.kind, observation: item.observation }
  is_cut_off(id, before, after, now) and item.missing == after.lacks(id)
}

spec fn is_listed(id: NeedId, items: [CutOff]) -> Bool {
  any item in items { item.kind == id.kind and item.observation == id.observation }
}

fn cut_off_under_rule(
  before: State,
  after: State,
  instrument: Str,
  kind: Str,
  rule: Rule,
  at: Moment,
  now: Moment,
) -> List<CutOff> {
  proved require is_changed_at(before, after, instrument, at)
  proved require identical(before.calibration_rules.row((instrument, kind)), some(rule))
  claim every item in result { is_cut_off_as_shown(item, before, after, instrument, now) }
  claim every id: NeedId {
    if id.instrument == instrument and id.kind == kind and is_cut_off(id, before, after, now) {
      is_listed(id, result)
    }
  }

  in_reach = reach(before, instrument, rule, at, now)
  rows = before.observed_during(instrument, in_reach)
  prove every name: Text {
    if is_cut_off(NeedId { instrument, kind, observation: name }, before, after, now) {
      before.observations.row((instrument, name)) is some(observation)
        and in_reach.has(observation.at)
    }
  } by {
    if before.observations.row((instrument, name)) is some(observation) {
      others_are_spared(before, after, instrument, kind, rule, observation, at, now)
    }
  }

  if rows.is_empty() { return [] }
  old_coverage = before.coverage(instrument, kind, rule, in_reach)
  new_coverage = after.coverage(instrument, kind, rule, in_reach)

  var found = List<CutOff>()
  for done, (name, observation) in rows {
    invariant every (earlier, _) in rows[..done] {
      id = NeedId { instrument, kind, observation: earlier }
      if is_cut_off(id, before, after, now) { is_listed(id, found) }
    }

    proof found_need_is_owed(before, old_coverage, instrument, observation)

    // The same holds with the change.
    proof found_need_is_owed(after, new_coverage, instrument, observation)
    need = new_coverage.need_of(observation) else continue
    if need.status(now) is not :expired { continue }
    if old_coverage.need_of(observation) is some(was) and was.status(now) is :expired { continue }
    found.push(CutOff { observation: name, kind, missing: need.missing })
  }

  found
}

// Returns when an observation must have been made for a change to cut its need off. One from after
// the change may lose exposures too, but one from before it has until the change happens.
fn reach(state: State, instrument: Str, rule: Rule, at: Moment, now: Moment) -> Span {
  claim every observed: Moment {
    if spans.all_time.has(observed) and not result.has(observed) {
      is_spared(rule, observed, state.changes_of(instrument), at, now)
    }
  }

  state.out_to_changes(instrument, Span { from: at, until: at }).overlap(Span {
    from: if now < at { at } else { at - 1m * max(rule.until_minutes, 0) },
    until: at - 1m * min(rule.from_minutes, 0),
  })
}

// One more change would leave a need's chance still to end, or else would make no difference to it.
spec fn is_spared(
  rule: Rule,
  observed: Moment,
  changes: [Moment],
  at: Moment,
  now: Moment,
) -> Bool {
  if needs.is_over(rule, observed, changes, now) {
    every taken: Moment {
      if needs.is_in_time(rule, observed, taken) and not needs.is_split(changes, observed, taken) {
        (taken < at) == (observed < at)
      }
    }
  } else {
    not observed < at <= now
  }
}

proof fn others_are_spared(
  before: State,
  after: State,
  instrument: Str,
  kind: Str,
  rule: Rule,
  observation: Observation,
  at: Moment,
  now: Moment,
) {
  require is_changed_at(before, after, instrument, at)
  claim if is_spared(rule, observation.at, before.changes_of(instrument), at, now)
      and needs.is_over(rule, observation.at, after.changes_of(instrument), now) {
    needs.is_over(rule, observation.at, before.changes_of(instrument), now)
      and after.covering(instrument, kind, rule, observation)
        == before.covering(instrument, kind, rule, observation)
  }
}
