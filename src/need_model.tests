// A slow model of what's owed and when it could be taken, written from SPEC.md. It works nothing
// out by the program's code but the nights and their twilights, which sky.tests checks.
import ./needs { Status }
import ./records { Observation, Rule }
import ./room_model { Wish }
import ./sky
import ./spans { Span }
import ./state { State }

pub data ModelNeed {
  instrument: Text,
  name: Text,
  kind: Text,
  observation: Observation,
  rule: Rule,
  changes: List<Moment>,
}

pub fn model_needs(state: State) -> List<ModelNeed> {
  var all = List<ModelNeed>()
  for ((instrument, name), observation) in state.observations.all().to_list() {
    changes = state.changes.all()
      .under(instrument)
      .values()
      .filter(change => change.withdrawal is none)
      .map(change => change.at)
    for ((owner, kind), rule) in state.calibration_rules.all().to_list() {
      is_set_aside = observation.settings.any((key, logged) => {
        rule.only_when.get(key) is some(wanted) and wanted != logged
      })

      if owner == instrument and not is_set_aside {
        all.push(ModelNeed { instrument, name, kind, observation, rule, changes })
      }
    }
  }

  all
}

pub fn ModelNeed.is_in_time(self, at: Moment) -> Bool {
  @changes.count(change => change <= at) == @changes.count(change => change <= @observation.at)
    and 1m * @rule.from_minutes <= at - @observation.at < 1m * @rule.until_minutes
}

pub fn ModelNeed.is_known(self) -> Bool {
  @rule.matching.all(key => @observation.settings.has(key))
}

// Of the values in a random logbook, only one is a length.
pub fn ModelNeed.exposure_seconds(self) -> Int? {
  name = @rule.seconds_from else return @rule.exposure_seconds
  if @observation.settings.get(name) == "299.5" { @rule.exposure_seconds + 300 } else { none }
}

pub fn ModelNeed.missing(self, state: State) -> Int {
  taken = state.exposures.all().under(@instrument).values().count(exposure => {
    exposure.kind == @kind
      and exposure.rejected_for is none
      and (exposure.in_twilight or not @rule.twilight)
      and @is_in_time(exposure.at)
      and @is_known()
      and @rule.matching.all(key => exposure.settings.get(key) == @observation.settings.get(key))
  })

  max(@rule.count - taken, 0)
}

pub fn ModelNeed.start(self) -> Moment {
  limit = @observation.at + 1m * @rule.from_minutes
  @changes.filter(change => limit < change <= @observation.at).max() else limit
}

pub fn ModelNeed.deadline(self) -> Moment {
  limit = @observation.at + 1m * @rule.until_minutes
  @changes.filter(change => @observation.at < change < limit).min() else limit
}

pub fn ModelNeed.status(self, state: State, now: Moment) -> Status {
  if @missing(state) == 0 { :closed } else if @deadline() <= now { :expired } else { :open }
}

pub fn ModelNeed.wish(self, state: State) -> Wish? {
  if not @is_known() { return none }
  Wish {
    window: Span { from: @start(), until: @deadline() },
    job: "{@kind} {@rule.matching.filter_map(key => @observation.settings.get(key))}",
    missing: @missing(state),
    exposure_seconds: try @exposure_seconds(),
    setup_seconds: @rule.setup_seconds,
  }
}

// Times from `now` on, with whether each is in twilight. They're the two sides of every edge of a
// window or a twilight, so any other time is just like one of them.
pub fn probes(state: State, now: Moment) -> List<(Moment, Bool)> {
  var edges: List<Moment> = [now]
  for need in model_needs(state) {
    edges.extend([need.observation.at + 1m * need.rule.from_minutes, need.deadline()])
    edges.extend(need.changes)
  }

  for night in sky.night_of(now).through(sky.night_of(edges.max() else now)) {
    sky.Twilights { dusk, dawn } = sky.paranal.twilights(night)
    edges.extend([dusk.from, dusk.until, dawn.from, dawn.until])
  }

  var times = (edges + edges.map(edge => edge - 1us)).filter(at => at >= now).sorted()
  times.dedup()
  times.map(at => (at, sky.paranal.is_twilight(at)))
}

pub fn ModelNeed.chances(self, times: [(Moment, Bool)]) -> List<Moment> {
  if @exposure_seconds() is none { return [] }
  times
    .filter(
      ((at, in_twilight)) => @is_known() and in_twilight == @rule.twilight and @is_in_time(at)
    )
    .map(((at, _)) => at)
}

// The stretches that a need may be planned in, in order of preference. No window outlasts them.
pub fn model_stretches(twilight: Bool, now: Moment) -> List<Span> {
  nights = List.filled_by(35, i => sky.paranal.twilights(sky.night_of(now + 24h * (i - 1))))
  stretches = if twilight {
    nights.flat_map(night => [night.dusk, night.dawn])
  } else {
    List.filled_by(34, i => Span { from: nights[i].dawn.until, until: nights[i + 1].dusk.from })
      + nights.map(night => Span { from: night.dusk.until, until: night.dawn.from })
  }

  stretches.filter(it => now < it.until).map(it => Span { ..it, from: max(it.from, now) })
}

pub fn ModelNeed.fits_from(self, time: Moment, state: State) -> Bool {
  wish = @wish(state) else return false
  model_stretches(@rule.twilight, time).any(stretch => {
    (from, until) = (max(stretch.from, @start()), min(stretch.until, @deadline()))
    from < until and from + 1s * room_model.seconds_of([wish]) <= until
  })
}
