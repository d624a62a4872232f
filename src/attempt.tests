import ./plan { Flow, Step }
import ./samples { bathroom_round, cottage }

fn extract() -> System { cottage().systems[1] }

// An attempt whose rounds had the bathroom at these steps and flows.
fn after(rounds: [(Step, Flow?)]) -> Attempt {
  measured = rounds.map(((step, flow)) => bathroom_round(step, step, flow))
  var attempt = Attempt(measured[0])
  for round in measured[1..] { attempt.record(round) }
  attempt
}

test "a system that's on target is left alone" {
  var attempt = after([(30, 51)])
  expect attempt.next_settings(extract(), :interrupted) is none and attempt.abandoned is none
}

test "the same error gets a smaller correction once the room has swung" {
  var calm = after([(40, 70)]), swung = after([(45, 80), (20, 30), (40, 70)])
  expect calm.next_settings(extract(), none) is some(full)
    and swung.next_settings(extract(), none) is some(gentle)
    and full.steps[1] < gentle.steps[1] < 40
}

test "a room that keeps swinging is given up on, and the best settings are put back" {
  var attempt = after([(50, 80), (20, 30), (40, 70), (30, 45), (39, 68), (21, 32), (38, 66)])
  expect attempt.next_settings(extract(), none) == bathroom_round(30, 30, 45).reached
  expect attempt.abandoned == :swinging

  attempt.record(bathroom_round(30, 30, 45))
  expect attempt.next_settings(extract(), :out_of_rounds) is none
  expect attempt.abandoned == :swinging
}

test "an unsteady system goes back to settings that were measured, if there are any" {
  var once_steady = after([(50, 70), (30, none)]), never_steady = after([(50, none)])
  expect once_steady.next_settings(extract(), none) == bathroom_round(50, 50, 70).reached
  expect never_steady.next_settings(extract(), none) is none
  expect once_steady.abandoned == :unsteady and never_steady.abandoned == :unsteady
}

test "a valve that jams on the way back isn't sent there again" {
  var attempt = after([(40, 55), (20, 30)])
  expect attempt.next_settings(extract(), :out_of_rounds) == bathroom_round(40, 40, 55).reached
  attempt.record(bathroom_round(40, 20, 30))
  expect attempt.next_settings(extract(), :out_of_rounds) is none
}
