// How needs and logged records are shown in replies.
import json { Json }
import ./names { Name }
import ./needs { Coverage, Need, Status }
import ./records { Change, Exposure, Observation, Settings }

pub data NeedView is Json {
  kind: Text,
  settings: Map<Name, Text?>,  // A null is a setting that the observation was logged without.
  twilight: Bool,
  from: Moment,
  until: Moment,
  required: Int,
  missing: Int,
  status: Status,
}

fn NeedView.of(need: Need, coverage: Coverage, observation: Observation, now: Moment) -> NeedView {
  NeedView {
    kind: coverage.kind,
    settings: Map.of(coverage.rule.matching, name => (name, observation.settings.get(name))),
    twilight: coverage.rule.twilight,
    from: need.window.from,
    until: need.window.until,
    required: coverage.rule.count,
    missing: need.missing,
    status: need.status(now),
  }
}

pub spec fn shows(view: NeedView, kind: Str, need: Need, now: Moment) -> Bool {
  view.kind == kind
    and view.missing == need.missing
    and view.until == need.window.until
    and view.status == need.status(now)
}

pub data ObservationView is Json {
  name: Text,
  at: Moment,
  settings: Settings,
  needs: List<NeedView>,
}

pub fn ObservationView.of(
  name: Str,
  observation: Observation,
  coverages: [Coverage],
  now: Moment,
) -> ObservationView {
  claim result.name == name
  claim every shown in result.needs {
    any coverage in coverages {
      coverage.need_of(observation) is some(need) and shows(shown, coverage.kind, need, now)
    }
  }

  claim every coverage in coverages {
    if coverage.rule.applies_to(observation) {
      result.needs.any(shown => shown.kind == coverage.kind)
    }
  }

  owed = coverages.filter_map(coverage => {
    NeedView.of(try coverage.need_of(observation), coverage, observation, now)
  })

  ObservationView { name, at: observation.at, settings: observation.settings.value, needs: owed }
}

pub data ExposureView is Json {
  name: Text,
  kind: Text,
  at: Moment,
  settings: Settings,
  in_twilight: Bool,
  rejected_for: Text?,
}

pub fn ExposureView.of(name: Str, exposure: Exposure) -> ExposureView {
  Exposure { kind, at, settings, in_twilight, rejected_for } = exposure
  ExposureView { name, kind, at, settings: settings.value, in_twilight, rejected_for }
}

pub data ChangeView is Json {
  id: Text,
  at: Moment,
  description: Text,
  withdrawn_at: Moment?,
  withdrawn_by: Text?,
}

pub fn ChangeView.of(id: Str, change: Change) -> ChangeView {
  Change { at, description, withdrawal } = change
  ChangeView { id, at, description, withdrawn_at: withdrawal?.at, withdrawn_by: withdrawal?.member }
}
