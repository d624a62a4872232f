import sim
import ./generated { DrawnBreakdown, EarlyRound, FewRounds }
import ./models { ends_at_best, misses }
import ./plan { Flow, Speed }
import ./rig { Rig }
import ./samples {
  cottage, cottage_supply, cottage_with_modes, cottage_with_tolerance, extract_index, holding,
  house_from, reasons, simulated, supply_index,
}
import ./settings { Motor }
import ./simulator { FaultKind }
import ./unreliable { Breakdown, UnreliableRig, true_flows }

fn run_on(
  home: House,
  faults: [(Str, FaultKind)] = [],
  max_rounds: Int = 20,
  seed: Int = 1,
) -> Run {
  pace = Pace.start(1)
  with Rig = simulated(home, faults, pace, seed) {
    balance(home, max_rounds, pace, _ => {})
  }
}

test "the cottage is balanced in a few rounds, however it was built" (seed: u8) {
  run = run_on(cottage(), seed: seed)
  expect run.is_balanced(cottage()) and run.rounds <= 5
}

test "the order of tasks changes nothing" {
  expected = run_on(cottage(), max_rounds: 2)
  expect simulate(only: [], () => run_on(cottage(), max_rounds: 2)) == expected
}

test "the systems are measured side by side" {
  sim.set_max_delay(0ms)
  pace = Pace.start(1)
  _ = run_on(cottage(), max_rounds: 1)
  expect pace.elapsed().seconds() == 20 + 10
}

test "a stuck valve leaves only its own room off target" (seed: u8) {
  run = run_on(cottage(), [("Study", :stuck)], seed: seed)
  expect reasons(run) == [:no_better_settings, none] and not run.is_balanced(cottage())
  expect run.attempts[supply_index].history.latest().readings is :steady(flows)
    and judging.rooms_off_target(cottage_supply(), flows) == [1]
}

test "a valve that starts late isn't taken for a stuck one" {
  run = run_on(cottage(), [("Study", :sticky)])
  expect run.is_balanced(cottage()) and not run.attempts[supply_index].history.is_stuck(:valve(1))
}

test "a touchy valve's swings are calmed, or else given up on" {
  supply = cottage_supply()
  calmed = run_on(cottage(), [("Study", :touchy)], seed: 2)
  expect calmed.is_balanced(cottage())
  expect calmed.attempts[supply_index].history.has_swung(supply, supply.rooms[1])
  expect run_on(cottage(), [("Study", :touchy)], seed: 0).is_balanced(cottage())
  expect reasons(run_on(cottage(), [("Study", :touchy)], seed: 83)) == [:swinging, none]
}

test "a sound house isn't given up on because its eased correction changes nothing" {
  home = cottage_with_tolerance(3)
  expect run_on(home, seed: 74).is_balanced(home)
}

test "whichever room is shut, the others are put right, however the cottage was built" (seed: u8) {
  set_time_limit(120s)
  shut = cottage().systems.flat_map(system => system.rooms)[each(0..7)]
  home = holding(cottage(), ["{shut.name}={shut.min_step}"])
  run = run_on(home, seed: seed)

  // In some builds, a fast fan gives even the shut room its air.
  if run.is_balanced(home) { return }
  left = run.attempts[shut.system].history.latest()
  expect left.readings is :steady(flows)
    and judging.rooms_off_target(home.systems[shut.system], flows) == [shut.index]

  usual = run_on(cottage(), seed: seed).attempts[shut.system].history.latest()
  expect left.reached.speed <= usual.reached.speed
}

test "a cancel lets the round finish, and then ends the run" {
  run = tasks.limit_waits(5s, () => run_on(cottage()))
  expect run.rounds == 1 and reasons(run) == [:interrupted, :interrupted]
  expect run.attempts.all(each => each.history.latest().readings is :steady(_))
}

test "unsteady readings aren't blamed on a cancel" {
  run = tasks.limit_waits(5s, () => run_on(cottage(), [("Utility", :gusty)]))
  expect reasons(run) == [:interrupted, :unsteady]
}

fn run_with(home: House, breakdowns: [Breakdown], max_rounds: Int) -> Run {
  with Rig = UnreliableRig(home, breakdowns) {
    balance(home, max_rounds, Pace.start(1), _ => {})
  }
}

test "a fan that jams on the way back isn't sent there again" {
  // The second round is worse than the first, and has another speed.
  run = run_with(cottage(), [Breakdown { system: extract_index, motor: :fan, from_round: 3 }], 2)
  rounds = run.attempts[extract_index].history.rounds
  expect rounds[2].commanded == rounds[0].reached and rounds[2].reached.speed != 50
  expect run.rounds == 3 and run.attempts[extract_index].history.is_stuck(:fan)
}

test "a fan that never moves is worked around, and doesn't use up the rounds" {
  run = run_with(cottage(), [Breakdown { system: extract_index, motor: :fan, from_round: 1 }], 1000)
  expect run.attempts[extract_index].history.rounds[2..].all(round => round.commanded.speed == 50)
  expect reasons(run)[extract_index] != :out_of_rounds
}

test "a valve that slips on every way back doesn't keep the run going" {
  // Wherever this valve lands, the best round has the other valves where they've just left.
  slipping = Breakdown {
    system: extract_index,
    motor: :valve(0),
    from_round: 2,
    slips_to: [10, 25],
  }

  run = run_with(cottage(), [slipping], 3)

  // The supply system's one return comes first, and this valve slips off its best during it.
  expect run.attempts[extract_index].returns == 4 and run.rounds == 3 + 1 + 4
}

test "a mode starts where the last one ended, and leaves its stuck motors alone" {
  home = cottage_with_modes(`{"name": "Night", "percent": 60}`)
  pace = Pace.start(1)
  with Rig = simulated(home, [("Study", :stuck)], pace) {
    normal = balance(home, 20, pace, _ => {})
    night = balance(home.in_mode(home.modes[0]), 20, pace, _ => {}, normal)
    for at, each in night.attempts {
      expect each.history.rounds[0].commanded == normal.attempts[at].history.latest().reached
    }

    supply = night.attempts[supply_index].history
    expect supply.is_stuck(:valve(1)) and supply.rounds.all(round => round.commanded.steps[1] == 50)
    expect reasons(night)[extract_index] is none
      and night.attempts[extract_index].history.latest().reached.speed < 40
  }
}

// Returns the cottage's run before and after a night mode, and the night's own.
fn run_around_night(faults: [(Str, FaultKind)], max_rounds: Int) -> (Run, Run, Run) {
  home = cottage_with_modes(`{"name": "Night", "percent": 60, "targets": {"Utility": 25}}`)
  pace = Pace.start(1)
  with Rig = simulated(home, faults, pace) {
    first = balance(home, max_rounds, pace, _ => {})
    night = balance(home.in_mode(home.modes[0]), max_rounds, pace, _ => {}, first)
    var resumed = copy first
    resumed.resume(home, max_rounds, pace, _ => {}, night)
    (first, resumed, night)
  }
}

test "a run that's resumed goes back to where it left the house" {
  (first, resumed, _) = run_around_night([], 20)
  expect resumed.rounds == first.rounds + 1 and resumed.is_balanced(cottage())
  for at, each in resumed.attempts {
    expect each.history.latest().reached == first.attempts[at].history.latest().reached
  }
}

test "a run whose rounds ran out gets as many again, and loses its reason" {
  (first, resumed, _) = run_around_night([], 3)
  expect reasons(first) == [:out_of_rounds, none] and first.rounds == 3
  expect reasons(resumed) == [none, none] and resumed.is_balanced(cottage())

  (_, resumed_briefly, _) = run_around_night([], 2)
  expect resumed_briefly.rounds == 2 + 2
}

test "a motor that stuck in another mode isn't sent back" {
  home = cottage_with_modes(`{"name": "Night", "percent": 60}`)
  motor = each(Motor.fan, Motor.valve(1))

  // It slips once Normal has had its one round.
  with Rig = UnreliableRig(home, [
    Breakdown { system: extract_index, motor, from_round: 2, slips_to: [33] },
  ]) {
    pace = Pace.start(1)
    var run = balance(home, 1, pace, _ => {})
    night = balance(home.in_mode(home.modes[0]), 1, pace, _ => {}, run)
    run.resume(home, 1, pace, _ => {}, night)
    expect run.rounds == 2
      and run.attempts[extract_index].history.latest().commanded
        == if motor == :fan {
          Settings { speed: 33, steps: [50, 50, 50] }
        } else {
          Settings { speed: 50, steps: [50, 33, 50] }
        }
  }
}

const drawn_max_step = 30

type DrawnStep = Int where 0 <= it <= drawn_max_step
type TargetNotch = Int where 0 <= it <= 30  // Targets go up from 1 m³/h, by 2.5 for each notch.
type DuctMeters = Int where 0 <= it <= 30
type DrawnRooms = List<DrawnRoom> where 1 <= it.size <= 4

data DrawnRoom {
  target_notch: TargetNotch,
  length: DuctMeters,
  min_step: DrawnStep,
  start_step: DrawnStep,
  faults: [FaultKind?; 2],
}

// Each room branches off one long duct.
fn drawn_system(name: Str, rooms: [DrawnRoom], start_speed: Speed) -> plan.System {
  var ducts = List<plan.Duct>()
  for at, drawn in reverse rooms {
    room = plan.Room {
      name: "{name}{at}",
      target: Flow.units(10 + 25 * drawn.target_notch),
      min_step: drawn.min_step,
      max_step: drawn_max_step,
      start_step: drawn.start_step,
    }

    ducts.insert(0, plan.Duct { length: F64(drawn.length), diameter: 75, room })
    ducts = [plan.Duct { length: 2.0, diameter: 125, room: none, branches: ducts }]
  }

  fan = plan.Fan { max_pressure: 300, max_flow: 400, min_speed: 45, max_speed: 65, start_speed }
  plan.System { name, fan, ducts }
}

test "the rules hold in any house, with any faults" (
  drawn: [DrawnRooms; 2],
  start_speed: Speed,
  max_rounds: FewRounds,
  seed: u8,
) {
  set_time_limit(120s)
  tolerance = 10
  systems = [drawn_system("a", drawn[0], start_speed), drawn_system("b", drawn[1], start_speed)]
  home = house_from(plan.House {
    name: "Drawn",
    tolerance_percent: tolerance,
    systems: copy systems[..],
  })

  var faults = List<(Str, FaultKind)>()
  for system in home.systems {
    for room in system.rooms {
      for fault in drawn[room.system][room.index].faults {
        if fault is some(kind) { faults.push((room.name, kind)) }
      }
    }
  }

  pace = Pace.start(1)
  with Rig = simulated(home, faults, pace, seed) {
    run = balance(home, max_rounds, pace, _ => {})
    expect run.rounds <= max_rounds + 1 + faults.count(fault => fault.1 == :jams)
    for call in Rig.move_valve.calls {
      room = call.args.room
      expect call.args.step >= drawn[room.system][room.index].min_step
    }

    pace.wait(3600)
    var all_within = true
    for at, system in home.systems {
      rounds = run.attempts[at].history.rounds
      expect rounds.size == run.rounds
      last = rounds[rounds.size - 1]
      expect last.reached == measuring.positions(system)
      :steady(flows) = last.readings else {
        all_within = false
        continue
      }

      targets = system.rooms.map(room => Flow(room.target))
      if misses(targets, flows, tolerance).rooms == 0 { continue }
      all_within = false
      expect ends_at_best(system.rooms, rounds, tolerance)
    }

    expect run.is_balanced(home) == all_within
  }
}

type DrawnBreakdowns = List<DrawnBreakdown> where it.size <= 6

test "the run ends whatever the motors do, and at its best unless one keeps slipping" (
  drawn: DrawnBreakdowns,
  max_rounds: EarlyRound,
) {
  set_time_limit(120s)
  may_slip = each(false, true)
  tolerance = 10
  home = cottage_with_tolerance(tolerance)
  with Rig = UnreliableRig(home, drawn.map(each => each.placed(may_slip))) {
    run = balance(home, max_rounds, Pace.start(1), _ => {})
    expect run.rounds <= max_rounds + drawn.size + if may_slip { 2 * 3 } else { 1 }
    for at, system in home.systems {
      past = run.attempts[at].history
      left = measuring.positions(system)
      flows = true_flows(system, left)
      expect past.latest().reached == left and past.latest().readings == :steady(flows)

      targets = system.rooms.map(room => Flow(room.target))
      if not may_slip and misses(targets, flows, tolerance).rooms > 0 {
        expect ends_at_best(system.rooms, past.rounds, tolerance)
      }
    }
  }
}
