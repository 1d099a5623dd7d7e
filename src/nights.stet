// The routes that read the logbook back, mostly a night at a time.
import json { Json }
import settings
import time { Date }
import server/http { Request }
import server/verbs { Verbs }
import ./access { Operator }
import ./names { Name }
import ./paging { Paging }
import ./records { Observation }
import ./sky { NightDate, Site }
import ./spans { Span }
import ./state { database, found_need_is_owed, NeedId, State }
import ./views { ChangeView, ExposureView, ObservationView }

pub fn add_routes(edit router: http.Router<Text>) {
  router.read("GET /nights/:night", show_night)
  router.read("GET /instruments/:instrument/nights/:night/observations", list_observations)
  router.read("GET /instruments/:instrument/nights/:night/exposures", list_exposures)
  router.read("GET /instruments/:instrument/changes", list_changes)
}

data NightReply is Json { night: Date, from: Moment, until: Moment, dusk: Span, dawn: Span }

fn show_night(_: Operator, night: NightDate) -> NightReply {
  Span { from, until } = sky.night_span(night)
  sky.Twilights { dusk, dawn } = settings.Given<Site>.get().twilights(night)
  NightReply { night, from, until, dusk, dawn }
}

data ObservationsReply is Json { observations: List<ObservationView>, next: Text? }

fn list_observations(
  _: Operator,
  request: Request,
  instrument: Name,
  night: NightDate,
  paging: Paging,
) -> ObservationsReply {
  now = Clock.now()
  span = sky.night_span(night)
  database.read(request, state => {
    state.check_instrument(instrument)
    coverages = state.coverages(instrument, span)
    rows = state.observations
      .all_by(it => it.time)
      .from((instrument, span.from))
      .before((instrument, span.until))
    page = paging.page(request.path, rows, ((_, name), observation) => {
      ObservationView.of(name, observation, coverages, now)
    })

    ObservationsReply { observations: page.items, next: page.next }
  })
}

// This is about each row of that page. A proof doesn't know which rows those are.
pub proof fn page_shows_what_is_owed(
  state: State,
  instrument: Str,
  span: Span,
  name: Text,
  observation: Observation,
  now: Moment,
) {
  require identical(state.observations.row((instrument, name)), some(observation)),
    span.has(observation.at)
  claim if state.coverages(instrument, span) returns coverages
      and ObservationView.of(name, observation, coverages, now) returns view {
    shows_what_is_owed(view, state, instrument, now)
  } by {
    if state.coverages(instrument, span) returns coverages {
      prove every coverage in coverages {
        if coverage.need_of(observation) returns some(need) {
          state.owes(instrument, coverage.kind, coverage.rule, observation, need)
        }
      } by {
        found_need_is_owed(state, coverage, instrument, observation)
      }
    }
  }
}

// Each need is shown as the stored rows have it, and none that's short is left out.
spec fn shows_what_is_owed(
  view: ObservationView,
  state: State,
  instrument: Str,
  now: Moment,
) -> Bool {
  (every need in view.needs {
    id = NeedId { instrument, kind: need.kind, observation: view.name }
    need.missing == state.lacks(id) and state.stands(id, now, need.status, need.until)
  })
    and every kind: Text {
      if state.lacks(NeedId { instrument, kind, observation: view.name }) > 0 {
        view.needs.any(need => need.kind == kind)
      }
    }
}

data ExposuresReply is Json { exposures: List<ExposureView>, next: Text? }

fn list_exposures(
  _: Operator,
  request: Request,
  instrument: Name,
  night: NightDate,
  paging: Paging,
) -> ExposuresReply {
  span = sky.night_span(night)
  database.read(request, state => {
    state.check_instrument(instrument)
    rows = state.exposures
      .all_by(it => it.time)
      .from((instrument, span.from))
      .before((instrument, span.until))
    page = paging.page(request.path, rows, ((_, name), exposure) => ExposureView.of(name, exposure))
    ExposuresReply { exposures: page.items, next: page.next }
  })
}

data ChangesReply is Json { changes: List<ChangeView>, next: Text? }

// A change affects the nights around it, so this lists them all, latest first.
fn list_changes(_: Operator, request: Request, instrument: Name, paging: Paging) -> ChangesReply {
  database.read(request, state => {
    state.check_instrument(instrument)
    rows = state.changes.all_by(it => it.time).under(instrument).reversed()
    page = paging.page(request.path, rows, ((_, id), change) => ChangeView.of(id, change))
    ChangesReply { changes: page.items, next: page.next }
  })
}
