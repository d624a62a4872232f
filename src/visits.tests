import ./rig { Rig }
import ./samples {
  cottage, cottage_with_modes, extract_index, holding, reasons, simulated, supply_index,
}
import ./settings { Motor }
import ./simulator { FaultKind }
import ./unreliable { Breakdown, UnreliableRig }

fn three_modes() -> House {
  cottage_with_modes(`{"name": "Boost", "percent": 130}, {"name": "Night", "percent": 60}`)
}

// Also returns the mode of each round, as it was reported.
fn visit_to(home: House, faults: [(Str, FaultKind)] = []) -> (Visit, List<Text>) {
  pace = Pace.start(1)
  var modes = List<Text>()
  visit = with Rig = simulated(home, faults, pace) {
    balance(home, 20, pace, round => {
      modes.push(round.mode)
      expect round.number == modes.size
    })
  }

  expect visit.rounds() == modes.size
  (visit, modes)
}

test "the modes are balanced in the plan's order, and Normal comes first and last" {
  var (visit, modes) = visit_to(three_modes())
  modes.dedup()
  expect modes == ["Normal", "Boost", "Night", "Normal"] and visit.is_balanced(three_modes())
}

test "a house with no modes has just the one run" {
  (visit, modes) = visit_to(cottage())
  expect modes.size == 4 and visit.others.is_empty() and visit.is_balanced(cottage())
}

test "a mode that fails spoils the verdict, but not the other modes" {
  home = cottage_with_modes(`{"name": "Gale", "percent": 1000}, {"name": "Night", "percent": 60}`)
  (visit, _) = visit_to(home)
  expect not visit.is_mode_balanced(home, 0) and not visit.is_balanced(home)
  expect visit.is_mode_balanced(home, 1) and visit.normal.is_balanced(home)
  expect reasons(visit.others[1]) == [none, none] and reasons(visit.normal) == [none, none]
}

test "a cancel in Normal skips the other modes, and needs no way back" {
  (visit, modes) = tasks.limit_waits(5s, () => visit_to(three_modes()))
  expect modes == ["Normal"] and reasons(visit.normal) == [:interrupted, :interrupted]
  expect not visit.is_mode_balanced(three_modes(), 0)
}

test "a cancel in another mode skips the rest, and still goes back to Normal" {
  pace = Pace.start(1)
  (alone, _) = visit_to(cottage())
  (visit, modes) = tasks.limit_waits(pace.elapsed() + 5s, () => visit_to(three_modes()))
  expect modes[4..] == ["Boost", "Normal"]
  expect reasons(visit.others[0]) == [:interrupted, :interrupted]
  expect visit.normal.is_balanced(cottage()) and not visit.is_balanced(three_modes())
  for at, each in visit.normal.attempts {
    expect each.history.latest().reached == alone.normal.attempts[at].history.latest().reached
  }
}

test "a motor that sticks in a later mode is stuck in all, and rules out where it was before" {
  // With one round for each mode, the third is Night's.
  motor = each(Motor.fan, Motor.valve(1))
  slipping = Breakdown { system: extract_index, motor, from_round: 3, slips_to: [33] }
  home = three_modes()
  visit = with Rig = UnreliableRig(home, [slipping]) {
    balance(home, 1, Pace.start(1), _ => {})
  }

  for run in visit.others + [visit.normal] {
    counts =
      home.systems.map(system => run.attempts[system.index].history.stuck_motor_count(system))
    expect counts == [0, 1]
  }

  expect visit.can_reach(0, 0) and not visit.can_reach(0, 1) and visit.can_reach(1, 1)
}

test "a motor that stuck two modes ago is still left where it is" {
  slipping = Breakdown { system: extract_index, motor: :valve(1), from_round: 2, slips_to: [33] }
  visit = with Rig = UnreliableRig(three_modes(), [slipping]) {
    balance(three_modes(), 1, Pace.start(1), _ => {})
  }

  expect visit.normal.attempts[extract_index].history.latest().commanded.steps == [50, 33, 50]
}

// Where a room's valve was sent in each round.
fn commands_to(name: Str) -> List<Int> {
  Rig.move_valve.calls.filter(call => call.args.room.name == name).map(call => Int(call.args.step))
}

test "every mode is balanced around a held valve, which doesn't count as stuck" {
  home = holding(three_modes(), ["Study=15"])
  pace = Pace.start(1)
  with Rig = simulated(home, [], pace) {
    visit = balance(home, 20, pace, _ => {})
    expect visit.is_balanced(home) and commands_to("Study") == List.filled(visit.rounds(), 15)
    expect visit.normal.attempts[supply_index].history.stuck_motor_count(home.systems[supply_index])
      == 0
  }
}

test "a held valve that starts late is in place for the first readings" {
  (visit, _) = visit_to(holding(cottage(), ["Study=16"]), [("Study", :sticky)])
  first = visit.normal.attempts[supply_index].history.rounds[0]
  expect first.reached.steps == [50, 16, 50, 50] and first.readings is :steady(_)
}

test "a held valve that sticks is left where it is, in every later mode too" {
  home = holding(three_modes(), ["Bathroom=40"])
  from_round = each(1..=4)
  slipping = Breakdown { system: extract_index, motor: :valve(1), from_round, slips_to: [33] }
  with Rig = UnreliableRig(home, [slipping]) {
    visit = balance(home, 2, Pace.start(1), _ => {})
    expect visit.normal.attempts[extract_index].history.is_stuck(:valve(1))
    expect commands_to("Bathroom")
      == List.filled(from_round, 40) + List.filled(visit.rounds() - from_round, 33)
  }
}
