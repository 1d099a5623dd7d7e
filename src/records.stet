// What scientists define and operators log. Needs and sessions are derived from these, and are
// never stored.
import json { Json }
import ./names { Name }

const max_settings = 32

type Value = Text where 1 <= it.size <= 100

// How an instrument was set up, such as its filter and binning. Values are compared exactly.
pub type Settings = Map<Name, Value> where it.size <= max_settings

// Settings in order, as a Map's key.
pub type SettingList = List<MapEntry<Name, Value>>

type SettingNames = List<Name> where it.size <= max_settings

pub type Count = Int where 1 <= it <= 1_000

// How far a time limit may be from its observation.
const max_minutes = 31 * 24 * 60

// Minutes after an observation, or before it if negative.
type Minutes = Int where -max_minutes <= it <= max_minutes

const max_seconds = 86_400

type Seconds = Int where 0 <= it <= max_seconds

// What an observation is owed of one kind of calibration.
pub data Rule {
  only_when: Settings = Map(),  // It doesn't apply if one of these has another value.
  matching: SettingNames,       // An exposure must have the observation's values for these.
  count: Count,
  from_minutes: Minutes,
  until_minutes: Minutes,
  twilight: Bool = false,  // Only exposures that were taken in twilight count.
  exposure_seconds: Seconds = 0,
  setup_seconds: Seconds = 0,  // This is spent once for each job.
  seconds_from: Name? = none,  // The observation's value for this is added to each exposure.
}
  where from_minutes < until_minutes, "from_minutes must be less than until_minutes",
    seconds_from is not some(name) or matching.has(name), "seconds_from must be in matching"

pub Rule is Json

// A setting that wasn't logged sets nothing aside, since a spare calibration beats a lost frame.
pub fn Rule.applies_to(self, observation: Observation) -> Bool {
  claim (not result) == any name, value in @only_when {
    observation.settings.get(name) is some(logged) and logged != value
  }

  @only_when.all((name, value) => {
    logged = observation.settings.get(name) else return true
    logged == value
  })
}

// Forgetting to log some settings never costs an observation a calibration.
pub proof fn forgetting_cancels_nothing(rule: Rule, complete: Observation, partial: Observation) {
  require every name, value in partial.settings { complete.settings.get(name) == some(value) }
  claim if rule.applies_to(complete) { rule.applies_to(partial) }
}

// Whether these settings have a value for each that the rule matches.
pub fn Rule.can_match(self, settings: Settings) -> Bool {
  @matching.all(name => settings.has(name))
}

// Returns the settings that an observation's calibrations need, in the rule's order, or none if it
// was logged without one of them.
pub fn Rule.settings_for(self, observation: Observation) -> Settings? {
  claim (result is not none) == every name in @matching { observation.settings.has(name) }
  claim if result is some(settings) {
    every name in @matching { settings.get(name) == observation.settings.get(name) }
  }

  if not @can_match(observation.settings) { return none }
  Map.of(@matching, name => (name, observation.settings[name]))
}

// How many seconds each of an observation's exposures takes, if that's known.
pub spec fn Rule.exposure_length(self, observation: Observation) -> Int? {
  name = @seconds_from else return @exposure_seconds
  value = observation.settings.get(name) else return none
  if whole_seconds(value) is some(seconds) { @exposure_seconds + seconds } else { none }
}

// Returns how long a job of `count` exposures takes for an observation, or none if the setting that
// should say isn't a length.
pub fn Rule.seconds_for(self, observation: Observation, count: Int) -> Int? {
  claim (result is not none) == (@exposure_length(observation) is not none)
  claim if result is some(seconds) and @exposure_length(observation) is some(length) {
    seconds == @setup_seconds + count * length
  }

  var length: Int = @exposure_seconds
  if @seconds_from is some(name) {
    length += try whole_seconds(try observation.settings.get(name))
  }

  @setup_seconds + count * length
}

// Reads digits, optionally with a point and more digits, and rounds up.
fn whole_seconds(text: Str) -> Seconds? {
  claim never panics
  claim terminates

  (whole, decimals) = text.cut('.')
  seconds = try Seconds.of(try whole.bytes.parse_digits(10))
  fraction = decimals else return seconds
  if fraction.is_empty() or not fraction.bytes.all(byte => byte.is_digit()) { return none }
  if fraction.bytes.all(byte => byte == '0') { seconds } else { Seconds.of(seconds + 1) }
}

test whole_seconds {
  "0"         => 0
  "600"       => 600
  "0.5"       => 1
  "2.000"     => 2
  "86399.001" => 86_400
  "86400.0"   => 86_400
  "86400.001" => none
  "86401"     => none
}

expect whole_seconds("0".repeat(99) + "7") == 7 and whole_seconds("7." + "0".repeat(97) + "1") == 8

expect whole_seconds(each("long", "-5", "+5", "1e3", "5.", ".5", "1.2.3", "1.-2", " 5", "1_0", "٥"))
  is none

expect whole_seconds("9".repeat(100)) is none

// A client's clock may be a little ahead, and a change's time is rounded down to a millisecond.
const clock_allowance = 5s

pub fn has_happened(at: Moment, now: Moment) -> Bool {
  // `State.rules` calls this too, so it wouldn't notice a slip here.
  claim result == (at <= now + 5s)

  at <= now + clock_allowance
}

// A request may hold months of frames, so a copy of one shares its settings with the stored row.
pub data Observation { at: Moment, settings: Frozen<Settings> }

pub type Remark = Text where 1 <= it.size <= 1_000

pub data Exposure {
  kind: Name,
  at: Moment,
  settings: Frozen<Settings>,
  in_twilight: Bool,
  rejected_for: Remark? = none,
}

// Work on an instrument, such as a warm-up or a new lamp. It may be logged before it happens.
// It's in force until it's withdrawn, and after that is only kept for the record.
pub data Change { at: Moment, description: Remark, withdrawal: Withdrawal? = none }

// This has the member's name and not their id, since they may be removed.
pub data Withdrawal { at: Moment, member: Text }
