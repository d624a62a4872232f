// Proposes the next settings. The plan's duct tree says how a change in one room affects the
// others, and the latest readings say how far each room is from what the plan predicts.
import ./airflow { Network, opening }
import ./house { Room, System }
import ./judging
import ./plan { Flow, Speed, Step }
import ./settings { Settings }

const refining_passes = 40  // at each fan speed, to find the ideal openings
const max_candidates = 40   // at each fan speed, from the nearest steps to ever wider ones
const margin = 3            // Aim for a third of the tolerance, since a prediction is never exact.
const least_flow = 0.05     // A reading of 0.0 only means less than this.

// The steps that one correction may choose from for a valve. The search stays within them, so that
// the fan and the other valves are chosen to suit a valve that can't go as far as it needs to.
pub data Travel { lowest: Step, highest: Step }

pub fn Travel.full(room: Room) -> Travel {
  Travel { lowest: room.min_step, highest: room.max_step }
}

pub fn Travel.fixed(step: Step) -> Travel { Travel { lowest: step, highest: step } }

// The part of this travel that's no more than `max_move` from a step.
pub fn Travel.near(self, step: Step, max_move: Size) -> Travel {
  Travel { lowest: max(step - max_move, @lowest), highest: min(step + max_move, @highest) }
}

fn Travel.nearest_to(self, step: Step) -> Step { step.clamp(@lowest, @highest) }

// A room is expected to get its flow in `network`, times its scale.
type Forecast { system: read System, network: Network, scales: List<F64> }

data Candidate { settings: Settings, rank: Rank }

// Returns the settings with the slowest fan that should put every room well within tolerance, or
// else those that should rank best. A room's gain is the share of its error to correct.
pub fn propose(
  system: System,
  current: Settings,
  flows: [Flow],
  travels: [Travel],
  gains: [F64],
  is_fan_stuck: Bool = false,
) -> Settings {
  claim result == current or is_within_travels(system, result, travels)

  forecast = Forecast(system, current, flows, gains)
  (slowest, fastest) = if is_fan_stuck {
    (current.speed, current.speed)
  } else {
    (system.fan.min_speed, system.fan.max_speed)
  }

  var best = Candidate(system, current, forecast.flows(current))
  var ideal = openings(system, current)  // Each speed starts from the openings of the one before.
  for speed in slowest..=fastest {
    forecast.refine(speed, edit ideal, travels)
    nearest = Settings { speed, steps: nearest_steps(system, ideal, travels) }
    candidate = forecast.best_widening(nearest, travels)
    if candidate.rank.is_well_within_tolerance() { return candidate.settings }
    if candidate.rank < best.rank { best = candidate }
  }

  best.settings
}

// Goes as far toward a goal as each valve's travel allows, even if the rooms get worse on the way.
pub fn approach(system: System, goal: Settings, travels: [Travel]) -> Settings {
  claim is_within_travels(system, result, travels)

  steps = system.rooms.map(room => travels[room.index].nearest_to(goal.steps[room.index]))
  Settings { speed: goal.speed, steps }
}

spec fn is_within_travels(system: System, settings: Settings, travels: [Travel]) -> Bool {
  every at in 0..system.rooms.size {
    travels.get(at) is some(travel)
      and settings.steps.get(at) is some(step)
      and travel.lowest <= step <= travel.highest
  }
}

fn nearest_steps(system: System, ideal: [F64], travels: [Travel]) -> List<Step> {
  system.rooms.map(room => {
    travels[room.index].nearest_to(airflow.nearest_step(room, ideal[room.index]))
  })
}

// The nearest step can leave a room LOW, so wider ones are tried too. Each takes air from the other
// rooms, whose valves may then have to follow.
fn Forecast.best_widening(self, take settings: Settings, travels: [Travel]) -> Candidate {
  claim if is_within_travels(@system, old settings, travels) {
    is_within_travels(@system, result.settings, travels)
  }

  var expected = @flows(settings)
  var best = Candidate(@system, settings, expected)
  for _ in 1..max_candidates {
    if not widen_low_rooms(@system, edit settings.steps, expected, travels) { break }
    expected = @flows(settings)
    wider = Candidate(@system, settings, expected)
    if wider.rank < best.rank { best = wider }
  }

  best
}

// Opens each LOW room's valve by a step, if it can, and returns whether any could be.
fn widen_low_rooms(system: System, edit steps: [Step], flows: [Flow], travels: [Travel]) -> Bool {
  var has_widened = false
  for at, room in system.rooms {
    if steps[at] >= travels[at].highest { continue }
    if judging.level(flows[at], room.target, system.tolerance) == :low {
      steps[at] += 1
      has_widened = true
    }
  }

  has_widened
}

fn openings(system: System, settings: Settings) -> List<F64> {
  system.rooms.map(room => opening(room, settings.steps[room.index]))
}

fn Candidate.new(system: System, settings: Settings, expected: [Flow]) -> Candidate {
  Candidate { settings, rank: Rank(system, settings.speed, expected) }
}

// How good some settings are expected to be. Lower is better, and the first field that differs
// decides. So first come settings that put every room right, then those that leave only shut rooms
// out, and LOW, and then the rest.
data Rank {
  // Some room is out of tolerance, other than a shut one that's LOW. Only then do the next two
  // count.
  fails_a_room: Bool = false,
  points: Int = 0,
  rooms_off_target: Int = 0,

  // Only shut rooms are out, and they're LOW. Only then do the next two count.
  leaves_shut_rooms_low: Bool = false,
  others_lack_margin: Bool = false,
  speed: Int = 0,

  // Margins come before the total error. Otherwise a room that can't be put right would drag the
  // others to the edge of their tolerance, where the sensors' noise decides whether they pass.
  rooms_without_margin: Int,
  total_error: Int,
}

Rank is Ordered

fn Rank.new(system: System, speed: Speed, flows: [Flow]) -> Rank {
  (points, rooms_off_target, total_error) = judging.score(system, flows)
  low_by_choice =
    system.rooms.count(room => judging.is_low_by_choice(flows[room.index], room, system.tolerance))
  without_margin = system.rooms.count(room => not has_margin(system, room, flows))
  rank = Rank { rooms_without_margin: without_margin - low_by_choice, total_error }
  if rooms_off_target == 0 { return rank }
  if rooms_off_target > low_by_choice {
    return Rank { ..rank, fails_a_room: true, points, rooms_off_target }
  }

  others_lack_margin =
    system.rooms.any(room => not room.is_shut() and not has_margin(system, room, flows))
  Rank { ..rank, leaves_shut_rooms_low: true, others_lack_margin, speed }
}

fn Rank.is_well_within_tolerance(self) -> Bool {
  not @fails_a_room and not @leaves_shut_rooms_low and @rooms_without_margin == 0
}

fn has_margin(system: System, room: Room, flows: [Flow]) -> Bool {
  (flows[room.index] - room.target).abs() * 100 * margin <= room.target * system.tolerance
}

fn Forecast.new(system: System, current: Settings, flows: [Flow], gains: [F64]) -> Forecast {
  network = Network(system)
  planned = network.flows(current.speed, openings(system, current))
  scales = system.rooms.map(room => {
    // To correct part of an error, act as if that part were all of it.
    ratio = max(F64(flows[room.index]), least_flow) / F64(room.target)
    F64(room.target) * ratio.pow(gains[room.index]) / planned[room.index]
  })

  Forecast { system, network, scales }
}

fn Forecast.flows(self, settings: Settings) -> List<Flow> {
  planned = @network.flows(settings.speed, openings(@system, settings))
  List.filled_by(planned.size, at => {
    // Scaling up a reading near zero can promise more than the fan has to give.
    flow = min(planned[at] * @scales[at], F64(@system.fan.max_flow))
    Flow.from_float(flow, :half_even) else panic("a fan's max_flow is a Flow")
  })
}

// Opens each valve in proportion to what its room lacks, as far as its travel allows. That takes
// air from the other rooms, so it's repeated.
fn Forecast.refine(self, speed: Int, edit ideal: [F64], travels: [Travel]) {
  for _ in 0..refining_passes {
    planned = @network.flows(speed, ideal)
    for at, room in @system.rooms {
      Travel { lowest, highest } = travels[at]
      wanted = ideal[at] * F64(room.target) / (planned[at] * @scales[at])
      ideal[at] = wanted.clamp(opening(room, lowest), opening(room, highest))
    }
  }
}
