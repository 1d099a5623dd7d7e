import random
import ./need_model { model_needs }
import ./random_logbooks { Grid, random_grid }
import ./spans { Span }

test "every need has the shortfall, the status and the deadline that the model says" (seed: u64) {
  var rng = random.new(seed)
  grid = Grid { ..random_grid(edit rng), has_lengths: each(false, true) }
  now = grid.now
  state = grid.state(edit rng)
  expected = model_needs(state)
  for ((instrument, name), observation) in state.observations.all().to_list() {
    // The narrowest span leaves out the most rows.
    coverages =
      state.coverages(instrument, Span { from: observation.at, until: observation.at + 1us })
    found = ObservationView.of(name, observation, coverages, now).needs
    own = expected.filter(need => need.instrument == instrument and need.name == name)
    expect found.map(need => (need.kind, need.missing, need.status, need.until))
      == own.map(need => (need.kind, need.missing(state), need.status(state, now), need.deadline()))

    // No claim covers the rest of what's shown, though an operator goes by it too.
    for i, shown in found {
      rule = own[i].rule
      expect (shown.from, shown.required, shown.twilight)
        == (own[i].start(), rule.count, rule.twilight)
      expect Set.of(shown.settings.keys()) == Set.of(rule.matching)
      expect shown.settings.all((key, value) => value == observation.settings.get(key))
    }
  }
}
