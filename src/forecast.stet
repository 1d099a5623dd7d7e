// Works out what a change will cut off, ahead of the write that logs it. A change has to be logged
// whatever the backlog, but a write that runs out of time or memory is lost. Here the work can be
// stopped without harm.
import runtime
import tasks
import server/http { Request }
import ./budgets
import ./cutoffs { CutOffs }
import ./state { database, State, Version }

pub type Forecast {
  instrument: Text,
  at: Moment,
  cut_offs: CutOffs,
  version: Version,  // of the logbook that it was made from
  took: Duration,    // in CPU time
}

// Returns none if it was stopped, as it is when the backlog is too large.
pub fn Forecast.of_change(request: Request, instrument: Str, at: Moment) -> Forecast? {
  (state, now) = (database.state(), Clock.now())
  tasks.isolated(limits: budgets.forecast, () => {
    started = cpu_time()
    cut_offs = request.compute(() => cutoffs.find(state, instrument, at, now))
    Forecast { instrument, at, cut_offs, version: state.version(), took: cpu_time() - started }
  }) catch _ {
    none
  }
}

fn cpu_time() -> Duration { 1us * (runtime.read(:cpu_micros) else 0) }

// If another write has come since, it's worked out again, unless that would take too long.
pub fn Forecast.cut_offs_in(self, state: State) -> CutOffs? {
  if @version == state.version() { return @cut_offs }
  if @took > budgets.forecast_in_write { return none }
  cutoffs.find(state, @instrument, @at, Clock.now())
}
