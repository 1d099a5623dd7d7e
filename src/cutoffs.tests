import random
import ./need_model { model_needs }
import ./random_logbooks { random_grid }
import ./samples { minute }
import ./state { Instrument }

test "needs are listed by kind and then name, byte by byte, and the first 200 aren't the oldest" {
  var state = State {}
  state.instruments.insert("UVES", Instrument {})
  for kind in ["arc", "a2", "Bias", "a10"] {
    rule = Rule { matching: [], count: 1, from_minutes: 0, until_minutes: 1_000 }
    state.calibration_rules.insert(("UVES", kind), rule)
  }

  names = List.filled_by(70, i => if i % 2 == 0 { "o{i}" } else { "P{i}" })
  for i, name in names {
    observation = Observation { at: minute(-i), settings: Frozen.of(Map()) }
    state.observations.insert(("UVES", name), observation)
  }

  found = find(state, "UVES", minute(1), minute(1))
  all = ["Bias", "a10", "a2"].flat_map(kind => {
    names.sorted().map(name => CutOff { observation: name, kind, missing: 1 })
  })

  expect found == CutOffs { listed: all[..200], count: 280 }
  expect found.listed[..3].map(item => item.observation) == ["P1", "P11", "P13"]
  expect find(state, "UVES", minute(1) + 1us, minute(1)) == CutOffs {}
}

test "each change cuts off just the needs that weren't expired and now are" (seed: u64) {
  var rng = random.new(seed)
  grid = random_grid(edit rng)
  (instrument, now) = (random_logbooks.instruments[rng.below(2)], grid.now)
  var state = grid.state(edit rng)
  for i in 0..4 {
    at = now + grid.ticks(rng.below(24) - 20) + 1us * (rng.below(3) - 1)
    found = find(state, instrument, at, now)
    was_expired = model_needs(state).map(need => need.status(state, now) is :expired)
    state.changes.insert((instrument, "new{i}"), Change { at, description: "warm-up" })
    var lost = List<CutOff>()
    for j, need in model_needs(state) {
      if need.status(state, now) is :expired and not was_expired[j] {
        lost.push(CutOff { observation: need.name, kind: need.kind, missing: need.missing(state) })
      }
    }

    expect found.listed == lost.sorted_by(item => (item.kind[..], item.observation[..]))
    expect found.count == lost.size
  }
}
