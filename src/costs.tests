// What's derived from a logbook has to stay cheap as the logbook grows. A request that goes over
// its limits fails again on every retry, since the rows that it reads are still there.
import tasks
import ./names { Name }
import ./plan
import ./records { Exposure, Observation, Rule, Settings }
import ./rejections
import ./samples { minute }
import ./sky
import ./spans
import ./state { Instrument, State }

const frames = 1_000
const kinds = ["arc", "bias"]

// Has a frame each minute up to minute 0. The arcs have been taken, and the biases haven't.
fn logbook(matching: [Name], settings: Frozen<Settings>) -> State {
  var state = State {}
  state.instruments.insert("UVES", Instrument {})
  rule = Rule { matching: copy matching, count: 1, from_minutes: -2_000, until_minutes: 2_000 }
  for kind in kinds { state.calibration_rules.insert(("UVES", kind), rule) }
  for i in 0..frames {
    at = minute(-i)
    state.observations.insert(("UVES", "o{i}"), Observation { at, settings })
    state.exposures.insert(("UVES", "e{i}"), Exposure {
      kind: "arc",
      at,
      settings,
      in_twilight: false,
    })
  }

  state
}

// The reads that go through a whole month of rows.
type Question = night | rejection | work_list

fn ask(state: State, question: Question) {
  match question {
    :night => _ = state.coverages("UVES", spans.all_time)
    :rejection => {
      var draft = copy state
      _ = rejections.reject(edit draft, "UVES", "e0", "noisy", minute(0))
    }
    :work_list => _ = plan.work_list(state, sky.paranal, minute(0), 1h)
  }
}

type SettingCount = Int where 0 <= it <= 32

test "a frame takes under 2 KB to answer for, whatever its settings" (
  logged: SettingCount,
  matched: SettingCount,
) {
  names: List<Name> = List.filled_by(logged, i => i.zero_pad(100))
  state = logbook(names.first_items(matched), Frozen.of(Map.of(names, name => (name, name))))
  for question in Question.all {
    expect tasks.isolated(
      limits: tasks.Limits { memory: frames * 2_000 },
      () => ask(state, question),
    ) succeeds
  }
}
