import random
import ./example_logbooks { observe, plain_rule, set_change, with_rule }
import ./need_model { model_needs }
import ./random_logbooks { random_grid }
import ./samples { minute }

test "needs are listed by kind and then name, byte by byte, and the first 200 aren't the oldest" {
  var state = with_rule(["arc", "a2", "Bias", "a10"], Rule { ..plain_rule, until_minutes: 1_000 })
  names = List.filled_by(70, i => if i % 2 == 0 { "o{i}" } else { "P{i}" })
  for i, name in names { observe(edit state, name, minute(-i)) }

  found = find(state, "UVES", minute(1), minute(1))
  all = ["Bias", "a10", "a2"].flat_map(kind => {
    names.sorted().map(name => CutOff { observation: name, kind, missing: 1 })
  })

  expect found == CutOffs { listed: all[..200], count: 280 }
  expect found.listed[..3].map(item => item.observation) == ["P1", "P11", "P13"]
  expect find(state, "UVES", minute(1) + 1us, minute(1)) == CutOffs {}
}

test "each change cuts off just the needs that weren't expired and now are" (seed: u64) {
  var rng = random.new(seed)
  grid = random_grid(edit rng)
  (instrument, now) = (random_logbooks.instruments[rng.below(2)], grid.now)
  var state = grid.state(edit rng)
  for i in 0..4 {
    at = now + grid.ticks(rng.below(24) - 20) + 1us * (rng.below(3) - 1)
    found = find(state, instrument, at, now)
    was_expired = model_needs(state).map(need => need.status(state, now) is :expired)
    set_change(edit state, "new{i}", at, instrument)
    var lost = List<CutOff>()
    for j, need in model_needs(state) {
      if need.status(state, now) is :expired and not was_expired[j] {
        lost.push(CutOff { observation: need.name, kind: need.kind, missing: need.missing(state) })
      }
    }

    expect found.listed == lost.sorted_by(item => (item.kind[..], item.observation[..]))
    expect found.count == lost.size
  }
}
