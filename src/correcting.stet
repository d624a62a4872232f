// Proposes the next settings. The plan's duct tree says how a change in one room affects the
// others, and the latest readings say how far each room is from what the plan predicts.
import ./airflow { Network, opening }
import ./house { Room, System }
import ./judging
import ./plan { Flow, Speed, Step }
import ./settings { Settings }

const refining_passes = 40  // at each fan speed, to find the ideal openings
const max_candidates = 40   // at each fan speed, from the nearest steps to ever wider ones
const margin = 3            // Aim for a third of the tolerance, since a prediction is never exact.
const least_flow = 0.05     // A reading of 0.0 only means less than this.

// How to treat a room. A valve that's stuck or held is fixed, `gain` is the share of the room's
// error to correct, and `max_move` is how many steps its valve may go.
pub data Handling { is_fixed: Bool = false, gain: F64 = 1.0, max_move: Size? = none }

// The steps that one correction may choose from for a valve. The search stays within them, so that
// the fan and the other valves are chosen to suit a valve that can't go as far as it needs to.
data Travel { lowest: Step, highest: Step }

fn Travel.new(room: Room, step: Step, handling: Handling) -> Travel {
  if handling.is_fixed { return Travel { lowest: step, highest: step } }
  limit = handling.max_move else return Travel { lowest: room.min_step, highest: room.max_step }
  Travel { lowest: max(step - limit, room.min_step), highest: min(step + limit, room.max_step) }
}

// A room is expected to get its flow in `network`, times its scale.
type Forecast { system: read System, network: Network, scales: List<F64> }

data Candidate { settings: Settings, rank: Rank }

// Returns the settings with the slowest fan that should put every room well within tolerance, or
// else those that should rank best.
pub fn propose(
  system: System,
  current: Settings,
  flows: [Flow],
  handling: [Handling],
  is_fan_stuck: Bool = false,
) -> Settings {
  claim obeys(system, current, handling, result)

  forecast = Forecast(system, current, flows, handling)
  travels = system.rooms.map(room => Travel(room, current.steps[room.index], handling[room.index]))
  (slowest, fastest) = if is_fan_stuck {
    (current.speed, current.speed)
  } else {
    (system.fan.min_speed, system.fan.max_speed)
  }

  var best = Candidate(system, current, forecast.flows(current))
  var ideal = openings(system, current)  // Each speed starts from the openings of the one before.
  for speed in slowest..=fastest {
    forecast.refine(speed, edit ideal, travels)
    nearest = Settings { speed, steps: nearest_steps(system, ideal, travels) }
    candidate = forecast.best_widening(nearest, travels)
    if candidate.rank.is_well_within_tolerance() { return candidate.settings }
    if candidate.rank < best.rank { best = candidate }
  }

  best.settings
}

// Goes as far as the limits allow toward the settings that would be proposed without them, even if
// the rooms get worse on the way.
pub fn approach(
  system: System,
  current: Settings,
  flows: [Flow],
  handling: [Handling],
  is_fan_stuck: Bool,
) -> Settings {
  claim obeys(system, current, handling, result)

  unlimited = handling.map(each => Handling { ..each, max_move: none })
  goal = propose(system, current, flows, unlimited, is_fan_stuck)
  steps: List<Step> = system.rooms.map(room => {
    travel = Travel(room, current.steps[room.index], handling[room.index])
    goal.steps[room.index].clamp(travel.lowest, travel.highest)
  })

  Settings { speed: goal.speed, steps }
}

// Whether `next` leaves each fixed valve where it is, and moves no valve past its limit.
spec fn obeys(system: System, current: Settings, handling: [Handling], next: Settings) -> Bool {
  every at in 0..system.rooms.size {
    handling.get(at) is some(allowed)
      and current.steps.get(at) is some(from)
      and next.steps.get(at) is some(to)
      and (to == from or not allowed.is_fixed)
      and if allowed.max_move is some(limit) { (to - from).abs() <= limit }
  }
}

fn nearest_steps(system: System, ideal: [F64], travels: [Travel]) -> List<Step> {
  system.rooms.map(room => {
    Travel { lowest, highest } = travels[room.index]
    airflow.nearest_step(room, ideal[room.index]).clamp(lowest, highest)
  })
}

// The nearest step can leave a room LOW, so wider ones are tried too. Each takes air from the other
// rooms, whose valves may then have to follow.
fn Forecast.best_widening(self, take settings: Settings, travels: [Travel]) -> Candidate {
  var expected = @flows(settings)
  var best = Candidate(@system, settings, expected)
  for _ in 1..max_candidates {
    if not widen_low_rooms(@system, edit settings.steps, expected, travels) { break }
    expected = @flows(settings)
    wider = Candidate(@system, settings, expected)
    if wider.rank < best.rank { best = wider }
  }

  best
}

// Opens each LOW room's valve by a step, if it can, and returns whether any could be.
fn widen_low_rooms(system: System, edit steps: [Step], flows: [Flow], travels: [Travel]) -> Bool {
  var has_widened = false
  for at, room in system.rooms {
    if steps[at] >= travels[at].highest { continue }
    if judging.level(flows[at], room.target, system.tolerance) == :low {
      steps[at] += 1
      has_widened = true
    }
  }

  has_widened
}

fn openings(system: System, settings: Settings) -> List<F64> {
  system.rooms.map(room => opening(room, settings.steps[room.index]))
}

fn Candidate.new(system: System, settings: Settings, expected: [Flow]) -> Candidate {
  Candidate { settings, rank: Rank(system, settings.speed, expected) }
}

// How good some settings are expected to be. Lower is better, and the first field that differs
// decides. So first come settings that put every room right, then those that leave only shut rooms
// out, and LOW, and then the rest.
data Rank {
  // Some room is out of tolerance, other than a shut one that's LOW. Only then do the next two
  // count.
  fails_a_room: Bool = false,
  points: Int = 0,
  rooms_off_target: Int = 0,

  // Only shut rooms are out, and they're LOW. Only then do the next two count.
  leaves_shut_rooms_low: Bool = false,
  others_lack_margin: Bool = false,
  speed: Int = 0,

  // Margins come before the total error. Otherwise a room that can't be put right would drag the
  // others to the edge of their tolerance, where the sensors' noise decides whether they pass.
  rooms_without_margin: Int,
  total_error: Int,
}

Rank is Ordered

fn Rank.new(system: System, speed: Speed, flows: [Flow]) -> Rank {
  (points, rooms_off_target, total_error) = judging.score(system, flows)
  low_by_choice =
    system.rooms.count(room => judging.is_low_by_choice(flows[room.index], room, system.tolerance))
  without_margin = system.rooms.count(room => not has_margin(system, room, flows))
  rank = Rank { rooms_without_margin: without_margin - low_by_choice, total_error }
  if rooms_off_target == 0 { return rank }
  if rooms_off_target > low_by_choice {
    return Rank { ..rank, fails_a_room: true, points, rooms_off_target }
  }

  others_lack_margin =
    system.rooms.any(room => not room.is_shut() and not has_margin(system, room, flows))
  Rank { ..rank, leaves_shut_rooms_low: true, others_lack_margin, speed }
}

fn Rank.is_well_within_tolerance(self) -> Bool {
  not @fails_a_room and not @leaves_shut_rooms_low and @rooms_without_margin == 0
}

fn has_margin(system: System, room: Room, flows: [Flow]) -> Bool {
  (flows[room.index] - room.target).abs() * 100 * margin <= room.target * system.tolerance
}

fn Forecast.new(
  system: System,
  current: Settings,
  flows: [Flow],
  handling: [Handling],
) -> Forecast {
  network = Network(system)
  planned = network.flows(current.speed, openings(system, current))
  scales = system.rooms.map(room => {
    // To correct part of an error, act as if that part were all of it.
    ratio = max(F64(flows[room.index]), least_flow) / F64(room.target)
    F64(room.target) * ratio.pow(handling[room.index].gain) / planned[room.index]
  })

  Forecast { system, network, scales }
}

fn Forecast.flows(self, settings: Settings) -> List<Flow> {
  planned = @network.flows(settings.speed, openings(@system, settings))
  List.filled_by(planned.size, at => {
    // Scaling up a reading near zero can promise more than the fan has to give.
    flow = min(planned[at] * @scales[at], F64(@system.fan.max_flow))
    Flow.from_float(flow, :half_even) else panic("a fan's max_flow is a Flow")
  })
}

// Opens each valve in proportion to what its room lacks, as far as its travel allows. That takes
// air from the other rooms, so it's repeated.
fn Forecast.refine(self, speed: Int, edit ideal: [F64], travels: [Travel]) {
  for _ in 0..refining_passes {
    planned = @network.flows(speed, ideal)
    for at, room in @system.rooms {
      Travel { lowest, highest } = travels[at]
      wanted = ideal[at] * F64(room.target) / (planned[at] * @scales[at])
      ideal[at] = wanted.clamp(opening(room, lowest), opening(room, highest))
    }
  }
}
