import ./samples { minute }
import ./state { Instrument }

test "needs are listed by kind and then name, byte by byte, and the first 200 aren't the oldest" {
  var state = State {}
  state.instruments.insert("UVES", Instrument {})
  for kind in ["arc", "a2", "Bias", "a10"] {
    rule = Rule { matching: [], count: 1, from_minutes: 0, until_minutes: 1_000 }
    state.calibration_rules.insert(("UVES", kind), rule)
  }

  names = List.filled_by(70, i => if i % 2 == 0 { "o{i}" } else { "P{i}" })
  for i, name in names {
    observation = Observation { at: minute(-i), settings: Frozen.of(Map()) }
    state.observations.insert(("UVES", name), observation)
  }

  found = find(state, "UVES", minute(1), minute(1))
  all = ["Bias", "a10", "a2"].flat_map(kind => {
    names.sorted().map(name => CutOff { observation: name, kind, missing: 1 })
  })

  expect found == CutOffs { listed: all[..200], count: 280 }
  expect found.listed[..3].map(item => item.observation) == ["P1", "P11", "P13"]
  expect find(state, "UVES", minute(1) + 1us, minute(1)) == CutOffs {}
}
