// The work list, as it's sent.
part of plan

pub data WorkList is Json {
  as_of: Moment,
  starting: Moment?,  // The time that it's planned from, if one was asked for.
  night: Date,
  dawn: Span,
  sessions: List<Session>,
  at_risk: List<AtRisk>,
}

// All of its jobs can be done at any time from `from` to `until`. The most urgent is first.
pub data Session is Json {
  instrument: Text,
  twilight: Bool,
  from: Moment,
  until: Moment,
  seconds: Int,  // How long its jobs take in all.
  jobs: List<Job>,
}

// One run of exposures, which closes a need of each of these observations.
pub data Job is Json {
  kind: Text,
  settings: Settings,
  count: Int,
  seconds: Int,
  deadline: Moment,
  observations: List<Text>,
}

// Only a need that `expires_soon` has a session. The others take a decision by a person.
pub type Risk =
  | expires_soon
  | only_twilight_left
  | no_time_left
  | no_room
  | unknown_setting
  | unknown_length

// An observation that's about to lose its chance of one kind of calibration.
pub data AtRisk is Json {
  instrument: Text,
  observation: Text,
  kind: Text,
  missing: Int,
  risk: Risk,
  deadline: Moment,
  seconds: Int?,  // For `no_room`, how long it would take alone.
}
