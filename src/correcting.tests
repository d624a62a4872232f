import ./holds
import ./samples { cottage_supply, cottage_with, exact_flows, house_from, supply_index }

fn wide_open() -> Settings { Settings { speed: 50, steps: [50, 50, 50, 50] } }

const full_gains = [1.0; 4]

fn full_travels(system: System) -> List<Travel> { system.rooms.map(room => Travel.full(room)) }

fn corrected(system: System, study_travel: Travel? = none, study_gain: F64 = 1.0) -> Settings {
  var travels = full_travels(system)
  if study_travel is some(travel) { travels[1] = travel }
  gains = [1.0, study_gain, 1.0, 1.0]
  propose(system, wide_open(), exact_flows(system, wide_open()), travels, gains)
}

test "one correction balances a house that's built to plan, without a needlessly fast fan" {
  supply = cottage_supply()
  settings = corrected(supply)
  expect judging.rooms_off_target(supply, exact_flows(supply, settings)).is_empty()
  expect settings.steps.max() is some(widest) and widest >= 45
}

test "the other rooms are balanced around a stuck valve" {
  supply = cottage_supply()
  settings = corrected(supply, study_travel: Travel.fixed(50))
  expect settings.steps[1] == 50
  expect judging.rooms_off_target(supply, exact_flows(supply, settings)) == [1]
}

test "the other rooms are balanced around a valve at its minimum" {
  supply = cottage_with(`20, "min_step": 4`, `20, "min_step": 35`).systems[supply_index]
  settings = corrected(supply)
  expect settings.steps[1] == 35
  expect judging.rooms_off_target(supply, exact_flows(supply, settings)) == [1]
}

test "a room whose valve is stuck nearly shut gets its air, though another is left HIGH" {
  supply = cottage_with(`20, "min_step": 4`, `20, "min_step": 15`).systems[supply_index]
  current = Settings { speed: 50, steps: [50, 50, 50, 13] }
  var travels = full_travels(supply)
  travels[3] = Travel.fixed(13)
  settings = propose(supply, current, exact_flows(supply, current), travels, full_gains)
  flows = exact_flows(supply, settings)
  expect supply.rooms.map(room => judging.level(flows[room.index], room.target, 5))
    == [:ok, :high, :ok, :ok]
}

test "the rooms are balanced around a stuck fan" {
  supply = cottage_supply()
  current = Settings { ..wide_open(), speed: 70 }
  flows = exact_flows(supply, current)
  settings = propose(supply, current, flows, full_travels(supply), full_gains, is_fan_stuck: true)
  expect settings.speed == 70 and corrected(supply).speed < 70
  expect judging.rooms_off_target(supply, exact_flows(supply, settings)).is_empty()
}

test "a lower gain makes a smaller correction" {
  supply = cottage_supply()
  expect corrected(supply).steps[1] < corrected(supply, study_gain: 0.5).steps[1] < 50
}

test "the other rooms are balanced around a valve that may only go part of the way" {
  supply = cottage_supply()
  settings = corrected(supply, study_travel: Travel.full(supply.rooms[1]).near(50, max_move: 5))
  expect settings.steps[1] == 45
  expect judging.rooms_off_target(supply, exact_flows(supply, settings)) == [1]
}

test "rooms that read zero get a faster fan" {
  supply = cottage_supply()
  for speed in [1, 20, 50] {
    current = Settings { ..wide_open(), speed }
    settings = propose(supply, current, [0, 0, 0, 0], full_travels(supply), full_gains)
    expect settings.steps == current.steps and settings.speed > speed
  }
}

type ShutStep = Int where 10 <= it <= 49
type Demand = Int where 92 <= it <= 108
type WorkingSpeed = Int where 30 <= it <= 60

// A room that's shut at a step, or else always fully open. Its target is `demand` percent of what
// it gets at some speed, or twice that if it's shut and `is_starved`.
data FixedRoom { shut_at: ShutStep?, demand: Demand, is_starved: Bool }

fn fixed_system(rooms: [FixedRoom], targets: [Flow]) -> System {
  ducts = List.filled_by(rooms.size, at => plan.Duct {
    length: 5.0,
    diameter: 75,
    room: plan.Room {
      name: "{at}",
      target: targets[at],
      min_step: rooms[at].shut_at else 50,
      start_step: none,
    },
  })

  fan = plan.Fan { max_pressure: 300, max_flow: 400 }
  written = plan.House { name: "Fixed", systems: [plan.System { name: "Supply", fan, ducts }] }
  var home = house_from(written)
  for at, room in rooms {
    if room.shut_at is some(step) { holds.apply(edit home, "{at}={step}") }
  }

  home.systems[0]
}

test "the fan puts every room right, or else is the slowest that suits those that aren't shut" (
  rooms: [FixedRoom; 3],
  speed: WorkingSpeed,
) {
  current = Settings { speed, steps: rooms.map(room => Step(room.shut_at else 50)) }
  flows = exact_flows(fixed_system(rooms, [10, 10, 10]), current)
  system = fixed_system(rooms, List.filled_by(3, at => {
    times = if rooms[at].is_starved and rooms[at].shut_at is not none { 2 } else { 1 }
    Flow.units(flows[at].units * rooms[at].demand * times / 100)
  }))

  // No valve can move, so every choice can be tried.
  travels = current.steps.map(step => Travel.fixed(step))
  forecast = Forecast(system, current, flows, full_gains[..3])
  var all_right = List<Int>(), others_right = List<Int>(), with_margin = List<Int>()
  for choice in 1..=100 {
    expected = forecast.flows(Settings { ..current, speed: choice })
    errors = system.rooms.map(room => expected[room.index] - room.target)
    missed = system.rooms.filter(room => errors[room.index].abs() * 20 > room.target)
    if missed.is_empty() { all_right.push(choice) }
    if missed.any(room => not room.is_held() or errors[room.index] > 0) { continue }
    others_right.push(choice)
    if system.rooms.all(room => room.is_held() or errors[room.index].abs() * 60 <= room.target) {
      with_margin.push(choice)
    }
  }

  chosen = propose(system, current, flows, travels, full_gains[..3]).speed
  if not all_right.is_empty() {
    expect all_right.has(chosen)
  } else if (with_margin.first() else others_right.first()) is some(slowest) {
    expect chosen == slowest
  }
}
