import ./generated { DrawnBreakdown, FewRounds, TightTolerance }
import ./holds
import ./house { System }
import ./measuring { Measurement }
import ./models { Reported, ends_at_best, furthest_move, misses, was_balanced }
import ./plan { Flow }
import ./rig { Rig }
import ./samples {
  cottage, cottage_plan, cottage_with_modes, extract_index, holding, house_from, reasons, simulated,
  supply_index,
}
import ./settings { Motor }
import ./simulator { FaultKind }
import ./unreliable { Breakdown, UnreliableRig, true_flows }

fn three_modes() -> House {
  cottage_with_modes(`{"name": "Boost", "percent": 130}, {"name": "Night", "percent": 60}`)
}

// Also returns the mode of each round, as it was reported.
fn visit_to(home: House, faults: [(Str, FaultKind)] = []) -> (Visit, List<Text>) {
  pace = Pace.start(1)
  var modes = List<Text>()
  visit = with Rig = simulated(home, faults, pace) {
    balance(home, 20, pace, round => {
      modes.push(round.mode)
      expect round.number == modes.size
    })
  }

  expect visit.rounds() == modes.size
  (visit, modes)
}

test "the modes are balanced in the plan's order, and Normal comes first and last" {
  var (visit, modes) = visit_to(three_modes())
  modes.dedup()
  expect modes == ["Normal", "Boost", "Night", "Normal"] and visit.is_balanced(three_modes())
}

test "a house with no modes has just the one run" {
  (visit, modes) = visit_to(cottage())
  expect modes.size == 4 and visit.others.is_empty() and visit.is_balanced(cottage())
}

test "a mode that fails spoils the verdict, but not the other modes" {
  home = cottage_with_modes(`{"name": "Gale", "percent": 1000}, {"name": "Night", "percent": 60}`)
  (visit, _) = visit_to(home)
  expect not visit.is_mode_balanced(home, 0) and not visit.is_balanced(home)
  expect visit.is_mode_balanced(home, 1) and visit.normal.is_balanced(home)
  expect reasons(visit.others[1]) == [none, none] and reasons(visit.normal) == [none, none]
}

test "a cancel in Normal skips the other modes, and needs no way back" {
  (visit, modes) = tasks.limit_waits(5s, () => visit_to(three_modes()))
  expect modes == ["Normal"] and reasons(visit.normal) == [:interrupted, :interrupted]
  expect not visit.is_mode_balanced(three_modes(), 0)
}

test "a cancel in another mode skips the rest, and still goes back to Normal" {
  pace = Pace.start(1)
  (alone, _) = visit_to(cottage())
  (visit, modes) = tasks.limit_waits(pace.elapsed() + 5s, () => visit_to(three_modes()))
  expect modes[4..] == ["Boost", "Normal"]
  expect reasons(visit.others[0]) == [:interrupted, :interrupted]
  expect visit.normal.is_balanced(cottage()) and not visit.is_balanced(three_modes())
  for at, each in visit.normal.attempts {
    expect each.history.latest().reached == alone.normal.attempts[at].history.latest().reached
  }
}

test "a motor that sticks in a later mode is stuck in all, and rules out where it was before" {
  // With one round for each mode, the third is Night's.
  motor = each(Motor.fan, Motor.valve(1))
  slipping = Breakdown { system: extract_index, motor, from_round: 3, slips_to: [33] }
  home = three_modes()
  visit = with Rig = UnreliableRig(home, [slipping]) {
    balance(home, 1, Pace.start(1), _ => {})
  }

  for run in visit.others + [visit.normal] {
    counts =
      home.systems.map(system => run.attempts[system.index].history.stuck_motor_count(system))
    expect counts == [0, 1]
  }

  expect visit.can_reach(0, 0) and not visit.can_reach(0, 1) and visit.can_reach(1, 1)
}

test "a motor that stuck two modes ago is still left where it is" {
  slipping = Breakdown { system: extract_index, motor: :valve(1), from_round: 2, slips_to: [33] }
  visit = with Rig = UnreliableRig(three_modes(), [slipping]) {
    balance(three_modes(), 1, Pace.start(1), _ => {})
  }

  expect visit.normal.attempts[extract_index].history.latest().commanded.steps == [50, 33, 50]
}

// Where a room's valve was sent in each round.
fn commands_to(name: Str) -> List<Int> {
  Rig.move_valve.calls.filter(call => call.args.room.name == name).map(call => Int(call.args.step))
}

test "every mode is balanced around a held valve, which doesn't count as stuck" {
  home = holding(three_modes(), ["Study=15"])
  pace = Pace.start(1)
  with Rig = simulated(home, [], pace) {
    visit = balance(home, 20, pace, _ => {})
    expect visit.is_balanced(home) and commands_to("Study") == List.filled(visit.rounds(), 15)
    expect visit.normal.attempts[supply_index].history.stuck_motor_count(home.systems[supply_index])
      == 0
  }
}

test "a held valve that starts late is in place for the first readings" {
  (visit, _) = visit_to(holding(cottage(), ["Study=16"]), [("Study", :sticky)])
  first = visit.normal.attempts[supply_index].history.rounds[0]
  expect first.reached.steps == [50, 16, 50, 50] and first.readings is :steady(_)
}

test "a held valve that sticks is left where it is, in every later mode too" {
  home = holding(three_modes(), ["Bathroom=40"])
  from_round = each(1..=4)
  slipping = Breakdown { system: extract_index, motor: :valve(1), from_round, slips_to: [33] }
  with Rig = UnreliableRig(home, [slipping]) {
    visit = balance(home, 2, Pace.start(1), _ => {})
    expect visit.normal.attempts[extract_index].history.is_stuck(:valve(1))
    expect commands_to("Bathroom")
      == List.filled(from_round, 40) + List.filled(visit.rounds() - from_round, 33)
  }
}

type Tenths = Int where 5 <= it <= 15
type DrawnModes = List<Tenths> where 1 <= it.size <= 2
type ShortRun = Int where 1 <= it <= 4
type DelayRounds = Int where 0 <= it <= 7
type DelayedBreakdowns = List<(DrawnBreakdown, DelayRounds)> where it.size <= 6
type HalfMinutes = Int where 0 <= it <= 30
type HeldStep = Int where 8 <= it <= 50  // This suits any valve in the cottage.

// The unreliable rig's valves overreact, so with less than this few modes would be balanced.
const wide_tolerance = 60

// A held valve is sent to its step in every round, up to the first in which it doesn't get there.
fn expect_holds_kept(system: System, rounds: [Measurement]) {
  for at, room in system.rooms {
    step = room.held_step else continue
    for round in rounds {
      expect round.commanded.steps[at] == step
      if round.reached.steps[at] != step { break }
    }
  }
}

test "a visit ends in Normal with true verdicts, whatever breaks and whenever it's canceled" (
  drawn: DelayedBreakdowns,
  modes: DrawnModes,
  max_rounds: ShortRun,
  cancel_after: HalfMinutes,
  may_slip: Bool,
  held_steps: [HeldStep?; 3],
) {
  set_time_limit(120s)
  var written = cottage_plan()
  written.tolerance_percent = wide_tolerance
  for at, tenths in modes {
    written.modes.push(plan.Mode { name: "{at}", percent: 10 * tenths })
  }

  var home = house_from(written)
  if each(false, true) {
    for at, name in ["Study", "Kitchen", "Utility"] {
      if held_steps[at] is some(step) { holds.apply(edit home, "{name}={step}") }
    }
  }

  // The delays spread the breakdowns over the modes.
  breakdowns = drawn.map(((each, delay)) => Breakdown {
    ..each.placed(may_slip),
    from_round: each.from_round + delay,
  })

  limit = (modes.size + 2) * (max_rounds + drawn.size + if may_slip { 2 * 3 } else { 1 })
  with Rig = UnreliableRig(home, breakdowns, limit) {
    var log = List<Reported>()
    visit = tasks.limit_waits(cancel_after * 30s + 1s, () => {
      balance(home, max_rounds, Pace.start(1), round => log.push(Reported {
        mode: round.mode,
        was_canceled: tasks.is_canceled(),
        measured: round.run.attempts.map(each => each.history.latest()),
      }))
    })

    expect log[log.size - 1].mode == "Normal" and log.size == visit.rounds()
    for call in Rig.move_valve.calls {
      expect call.args.step >= home.room(call.args.room.name).min_step
    }

    // After a cancel, no mode but Normal is begun.
    for at in 1..log.size {
      if log[at - 1].was_canceled and log[at].mode != "Normal" {
        expect log[at].mode == log[at - 1].mode
      }
    }

    for at, system in home.systems {
      rounds = log.filter(round => round.mode == "Normal").map(round => round.measured[at])
      others = log.filter(round => round.mode != "Normal").map(round => round.measured[at])
      left = measuring.positions(system)
      expect rounds[rounds.size - 1].reached == left
      expect_holds_kept(system, log.map(round => round.measured[at]))

      targets = system.rooms.map(room => Flow(room.target))
      if not may_slip and misses(targets, true_flows(system, left), wide_tolerance).rooms > 0 {
        expect ends_at_best(system.rooms, rounds, wide_tolerance, others)
      }
    }

    var all_balanced = was_balanced(home, log, "Normal", 10, wide_tolerance)
    for at, tenths in modes {
      is_balanced = was_balanced(home, log, "{at}", tenths, wide_tolerance)
      expect visit.is_mode_balanced(home, at) == is_balanced
      if not is_balanced { all_balanced = false }
    }

    expect visit.is_balanced(home) == all_balanced
  }
}

test "no correction moves a swinging room's valve past its limit, in any mode" (
  are_touchy: [Bool; 7],
  tolerance: TightTolerance,
  max_rounds: FewRounds,
  seed: u8,
) {
  set_time_limit(120s)
  var written = cottage_plan()
  written.tolerance_percent = tolerance
  written.modes.push(plan.Mode { name: "Night", percent: 60 })
  home = house_from(written)

  rooms = home.systems.flat_map(system => system.rooms)
  var faults = List<(Str, FaultKind)>()
  for at, room in rooms {
    if are_touchy[at] { faults.push((room.name, :touchy)) }
  }

  pace = Pace.start(1)
  with Rig = simulated(home, faults, pace, seed) {
    _ = balance(home, max_rounds, pace, round => {
      for room in round.home.systems.flat_map(system => system.rooms) {
        // An abandoned system only goes back to its best settings.
        attempt = round.run.attempts[room.system]
        if attempt.abandoned is not none { continue }
        earlier = attempt.history.rounds[..round.run.rounds - 1]
        previous = earlier.last() else continue
        sent_to = attempt.history.latest().commanded.steps[room.index]
        expect (sent_to - previous.reached.steps[room.index]).abs()
          <= furthest_move(room, earlier, tolerance)
      }
    })
  }
}
