import ./generated { TightTolerance }
import ./house { House }
import ./models { ends_at_best }
import ./plan { Flow, Step }
import ./samples {
  bathroom_round, cottage, cottage_extract, cottage_json, cottage_with_tolerance, exact_flows,
  extract_index, holding,
}

// An attempt whose rounds had the bathroom at these steps and flows.
fn after(rounds: [(Step, Flow?)]) -> Attempt {
  measured = rounds.map(((step, flow)) => bathroom_round(step, step, flow))
  var attempt = Attempt(measured[0])
  for round in measured[1..] { attempt.record(round) }
  attempt
}

test "a system that's on target is left alone" {
  var attempt = after([(30, 51)])
  expect attempt.next_settings(cottage_extract(), :interrupted) is none
    and attempt.abandoned is none
}

test "the same error gets a smaller correction once the room has swung" {
  var calm = after([(40, 70)]), swung = after([(45, 80), (20, 30), (40, 70)])
  expect calm.next_settings(cottage_extract(), none) is some(full)
    and swung.next_settings(cottage_extract(), none) is some(gentle)
    and full.steps[1] < gentle.steps[1] < 40
}

// The bathroom goes from too much air to too little, or back, six times.
const six_crossings: List<(Step, Flow?)> = [
  (50, 80),
  (20, 30),
  (40, 70),
  (30, 45),
  (33, 55),
  (21, 32),
  (38, 66),
]

test "a room that keeps swinging is given up on, and the best settings are put back" {
  var attempt = after(six_crossings)
  expect attempt.next_settings(cottage_extract(), none) == bathroom_round(33, 33, 55).reached
  expect attempt.abandoned == :swinging

  attempt.record(bathroom_round(33, 33, 55))
  expect attempt.next_settings(cottage_extract(), :out_of_rounds) is none
  expect attempt.abandoned == :swinging
}

test "crossings from before a valve stuck are no reason to give up" {
  var attempt = after(six_crossings[..6])
  attempt.record(bathroom_round(45, 38, 66))
  expect attempt.next_settings(cottage_extract(), none) is not none and attempt.abandoned is none
}

test "a held room's crossings aren't swings, and the fan corrects it" {
  system = holding(cottage(), ["Bathroom=30"]).systems[extract_index]
  var attempt = after(six_crossings.map(((_, flow)) => (Step(30), flow)))
  attempt.record(bathroom_round(30, 30, 40))
  expect attempt.next_settings(system, none) is some(next)
    and next.steps[1] == 30
    and next.speed > 60
  expect attempt.abandoned is none and not attempt.history.has_swung(system, system.rooms[1])
}

test "a system keeps its reason if the valve that swung then jams on the way back" {
  var attempt = after(six_crossings)
  _ = attempt.next_settings(cottage_extract(), none)
  attempt.record(bathroom_round(33, 38, 66))
  expect attempt.next_settings(cottage_extract(), none) is none and attempt.abandoned == :swinging
  expect not attempt.history.has_swung(cottage_extract(), cottage_extract().rooms[1])
}

test "a system that's reopened is corrected again, unless its room has crossed six times" {
  var attempt = after([(40, 55), (20, 30)])
  _ = attempt.next_settings(cottage_extract(), :out_of_rounds)
  attempt.record(bathroom_round(40, 40, 55))
  attempt.reopen()
  expect attempt.next_settings(cottage_extract(), none) is some(settings) and settings.steps[1] < 40
  expect attempt.abandoned is none and attempt.returns == 0

  var swung = after(six_crossings)
  _ = swung.next_settings(cottage_extract(), :out_of_rounds)
  swung.reopen()
  _ = swung.next_settings(cottage_extract(), none)
  expect swung.abandoned == :swinging
}

test "an unsteady system goes back to settings that were measured, if there are any" {
  var once_steady = after([(50, 70), (30, none)]), never_steady = after([(50, none)])
  expect once_steady.next_settings(cottage_extract(), none) == bathroom_round(50, 50, 70).reached
  expect never_steady.next_settings(cottage_extract(), none) is none
  expect once_steady.abandoned == :unsteady and never_steady.abandoned == :unsteady
}

test "a valve that jams on the way back isn't sent there again" {
  var attempt = after([(40, 55), (20, 30)])
  expect attempt.next_settings(cottage_extract(), :out_of_rounds)
    == bathroom_round(40, 40, 55).reached
  attempt.record(bathroom_round(40, 20, 30))
  expect attempt.next_settings(cottage_extract(), :out_of_rounds) is none
}

type NearPercent = Int where 92 <= it <= 108

test "a system that's stopped near its targets is left at its best, at any tight tolerance" (
  percents: [[NearPercent; 3]; 4],
  tolerance: TightTolerance,
) {
  home = cottage_with_tolerance(tolerance)
  system = each(home, holding(home, ["Utility=4"])).systems[extract_index]
  rounds = List.filled_by(4, number => {
    settings = Settings { speed: 50 + number, steps: [50, 50, 4] }
    flows =
      system.rooms.map(room => Flow.units(room.target.units * percents[number][room.index] / 100))
    Measurement { commanded: settings, reached: settings, readings: :steady(flows) }
  })

  var attempt = Attempt(rounds[0])
  for round in rounds[1..] { attempt.record(round) }
  left = attempt.next_settings(system, :out_of_rounds) else rounds[3].reached
  way_back = rounds.filter(round => round.reached == left)
  expect judging.is_on_target(system, rounds[3])
    or ends_at_best(system.rooms, rounds + way_back, tolerance)
}

type CoarseStep = Int where 3 <= it <= 10
type WorkingSpeed = Int where 50 <= it <= 90
type FewSwings = Int where 0 <= it <= 3

// The extract system with valves of 10 steps, and these targets.
fn coarse_extract(targets: [Flow]) -> System {
  var written: Text = cottage_json
  for at, before in [`65, "min_step": 8`, `50, "min_step": 8`, `25, "min_step": 4`] {
    written = written.replace(before, "{targets[at]}" + `, "min_step": 0, "max_step": 10`)
  }

  House.parse(written).systems[extract_index]
}

fn exact_round(system: System, settings: Settings) -> Measurement {
  Measurement {
    commanded: settings,
    reached: settings,
    readings: :steady(exact_flows(system, settings)),
  }
}

// Corrects a system whose targets are its flows at `speed` and `steps`, until it may be left.
fn corrected_after_swings(
  speed: WorkingSpeed,
  steps: [CoarseStep; 3],
  start_steps: [CoarseStep; 3],
  swings: FewSwings,
) -> (System, Attempt) {
  answer = Settings { speed, steps: steps.map(step => Step(step)) }
  system = coarse_extract(exact_flows(coarse_extract([65, 50, 25]), answer))

  // Every room has had too much air and too little, by turns.
  var attempt = Attempt(exact_round(system, Settings { ..answer, speed: 100 }))
  for swing in 0..swings {
    attempt.record(exact_round(system, Settings { ..answer, speed: [20, 100][swing % 2] }))
  }

  attempt.record(exact_round(system, Settings {
    speed,
    steps: start_steps.map(step => Step(step)),
  }))

  while attempt.next_settings(system, none) is some(settings) {
    attempt.record(exact_round(system, settings))
  }

  (system, attempt)
}

test "a system that's built to plan is balanced if it can be, though its rooms have swung" (
  speed: WorkingSpeed,
  steps: [CoarseStep; 3],
  start_steps: [CoarseStep; 3],
  swings: FewSwings,
) {
  (system, attempt) = corrected_after_swings(speed, steps, start_steps, swings)

  // Only a room's sixth crossing is a reason to give up.
  expect judging.is_on_target(system, attempt.history.latest())
    or system.rooms.any(room => attempt.history.crossing_count(system, room) >= 6)
}

test "valves that may only go a step at a time get past settings that no one step improves" {
  (system, attempt) = corrected_after_swings(50, [4, 4, 7], [3, 3, 3], 3)
  expect judging.is_on_target(system, attempt.history.latest())
}

type Share = Int where 60 <= it <= 100

test "no room is left LOW by a coarse valve, when the fan has air to spare" (
  steps: [CoarseStep; 3],
  percents: [Share; 3],
) {
  // These settings leave no room LOW, though the targets may fall between two steps.
  enough = Settings { speed: 70, steps: steps.map(step => Step(step)) }
  flows = exact_flows(coarse_extract([65, 50, 25]), enough)
  system = coarse_extract(List.filled_by(3, at => Flow.units(flows[at].units * percents[at] / 100)))

  // The fan is stuck, so no other speed can make the nearest steps fit.
  found = exact_round(system, Settings { speed: 70, steps: [3, 3, 3] })
  var attempt = Attempt(Measurement { ..found, commanded: Settings { ..found.reached, speed: 60 } })
  while attempt.next_settings(system, none) is some(settings) {
    attempt.record(exact_round(system, settings))
  }

  left = exact_flows(system, attempt.history.latest().reached)
  expect system.rooms.all(room => left[room.index] * 100 >= room.target * 95)
}
