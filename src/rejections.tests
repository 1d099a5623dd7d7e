import random
import ./need_model { model_needs }
import ./random_logbooks { Grid, random_grid }

test "each rejection reports just the needs that were closed and now aren't" (seed: u64) {
  var rng = random.new(seed)
  grid = Grid { ..random_grid(edit rng), has_lengths: each(false, true) }
  now = grid.now
  var state = grid.state(edit rng)
  all = model_needs(state)
  for ((instrument, name), exposure) in state.exposures.all().to_list() {
    if exposure.rejected_for is not none { continue }
    closed = all.filter(need => need.missing(state) == 0)
    found = reject(edit state, instrument, name, "noisy", now).reopened
    short = closed.filter(need => need.missing(state) > 0)
    expect short.all(need => need.instrument == instrument and need.kind == exposure.kind)
    expect found.sorted_by(item => item.observation[..]) == short.map(need => Reopened {
      observation: need.name,
      status: need.status(state, now),
      deadline: need.deadline(),
    })
  }
}
