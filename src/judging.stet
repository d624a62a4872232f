// How close readings are to the targets.
import ./house { House, Room, System }
import ./measuring { Measurement }
import ./plan { Flow, Target, Tolerance }

// A room that lacks no more than this gets no points, even if it's LOW.
const near_miss_percent = 5

pub type Level = low | ok | high

pub spec fn is_within(flow: Flow, target: Target, tolerance: Tolerance) -> Bool {
  target.units * (100 - tolerance) <= flow.units * 100 <= target.units * (100 + tolerance)
}

pub spec fn is_low(flow: Flow, target: Target, tolerance: Tolerance) -> Bool {
  flow.units * 100 < target.units * (100 - tolerance)
}

pub fn level(flow: Flow, target: Target, tolerance: Tolerance) -> Level {
  claim (result == :ok) == is_within(flow, target, tolerance)
  claim (result == :low) == is_low(flow, target, tolerance)
  claim if result == :low { flow < target }
  claim if result == :high { flow > target }

  // A room that gets no air never passes, however small its target or wide the tolerance.
  claim if flow <= 0 { result == :low }

  if (flow - target).abs() * 100 <= target * tolerance { return :ok }
  if flow < target { :low } else { :high }
}

pub spec fn every_room_is_within(system: System, measurement: Measurement) -> Bool {
  measurement.readings is :steady(flows)
    and flows.size == system.rooms.size
    and every at in 0..flows.size {
      is_within(flows[at], system.rooms[at].target, system.tolerance)
    }
}

pub fn is_on_target(system: System, measurement: Measurement) -> Bool {
  claim result == every_room_is_within(system, measurement)

  :steady(flows) = measurement.readings else return false
  rooms_off_target(system, flows).is_empty()
}

pub spec fn count_out_of_tolerance(system: System, flows: [Flow]) -> Int {
  range_list(0, min(flows.size, system.rooms.size))
    .count(at => not is_within(flows[at], system.rooms[at].target, system.tolerance))
}

pub fn rooms_off_target(system: System, flows: [Flow]) -> List<Size> {
  require flows.size == system.rooms.size
  claim result.size == count_out_of_tolerance(system, flows)

  var rooms = List<Size>()
  for at, room in system.rooms {
    if level(flows[at], room.target, system.tolerance) != :ok { rooms.push(at) }
  }

  rooms
}

// Takes one round, which has a measurement of each system.
pub fn is_balanced(home: House, round: [Measurement]) -> Bool {
  require round.size == home.systems.size
  claim result == every at in 0..round.size { every_room_is_within(home.systems[at], round[at]) }

  for at, system in home.systems {
    if not is_on_target(system, round[at]) { return false }
  }

  true
}

// Whether a room is LOW with its valve held at its minimum step, and that isn't fully open.
spec fn is_shut_and_low(flow: Flow, room: Room, tolerance: Tolerance) -> Bool {
  room.held_step is some(step)
    and step == room.min_step
    and step != room.max_step
    and is_low(flow, room.target, tolerance)
}

// Whether a room is LOW by more than 5% of its target, and isn't shut.
spec fn is_short(flow: Flow, room: Room, tolerance: Tolerance) -> Bool {
  is_low(flow, room.target, tolerance)
    and flow.units * 100 < room.target.units * 95
    and not is_shut_and_low(flow, room, tolerance)
}

pub spec fn has_short_room(system: System, flows: [Flow]) -> Bool {
  any at in 0..min(flows.size, system.rooms.size) {
    is_short(flows[at], system.rooms[at], system.tolerance)
  }
}

// A short room gets a point for every tenth of its target that it lacks, or part of a tenth.
spec fn points(flow: Flow, room: Room, tolerance: Tolerance) -> Int {
  whole_tenths_received = (flow.units * 10).floor_div(room.target.units)
  if is_short(flow, room, tolerance) { 10 - whole_tenths_received } else { 0 }
}

// The installer chose that a shut room should go without air, so nothing is spent on what it lacks.
pub fn is_low_by_choice(flow: Flow, room: Room, tolerance: Tolerance) -> Bool {
  claim result == is_shut_and_low(flow, room, tolerance)

  room.is_shut() and level(flow, room.target, tolerance) == :low
}

fn shortage_points(flow: Flow, room: Room, tolerance: Tolerance) -> Int {
  claim result == points(flow, room, tolerance)

  if level(flow, room.target, max(tolerance, near_miss_percent)) != :low { return 0 }
  if is_low_by_choice(flow, room, tolerance) { return 0 }
  ((room.target - flow).units * 10).ceil_div(room.target.units)
}

// A room's error either way, in millionths of its target, rounded down. A shut room has none while
// it's LOW.
spec fn error(flow: Flow, room: Room, tolerance: Tolerance) -> Int {
  if is_shut_and_low(flow, room, tolerance) { return 0 }
  target = room.target.units
  max(flow.units - target, target - flow.units) * 1_000_000 / target
}

// Lower is better: first the rooms' points for lacking air, then the number of rooms out of
// tolerance, and then the sum of the rooms' errors, each in millionths of its target.
pub fn score(system: System, flows: [Flow]) -> (Int, Int, Int) {
  require flows.size == system.rooms.size
  claim result.0
    == range_list(0, flows.size).sum(at => points(flows[at], system.rooms[at], system.tolerance))

  claim result.0 >= 0 and (result.0 > 0) == has_short_room(system, flows)
  claim result.1 == count_out_of_tolerance(system, flows)
  claim result.2
    == range_list(0, flows.size).sum(at => error(flows[at], system.rooms[at], system.tolerance))

  total_points =
    system.rooms.sum(room => shortage_points(flows[room.index], room, system.tolerance))
  total_error = system.rooms.sum(room => {
    if is_low_by_choice(flows[room.index], room, system.tolerance) { return 0 }
    (flows[room.index] - room.target).abs().units * 1_000_000 / room.target.units
  })

  (total_points, rooms_off_target(system, flows).size, total_error)
}

// The score never prefers readings that miss to readings that are on target.
pub proof fn on_target_scores_best(system: System, good: [Flow], bad: [Flow]) {
  require good.size == system.rooms.size and bad.size == system.rooms.size
  require every at, room in system.rooms { is_within(good[at], room.target, system.tolerance) }
  require any at, room in system.rooms { not is_within(bad[at], room.target, system.tolerance) }
  claim score(system, good) < score(system, bad)
}

// Nor does it prefer readings that leave a room short to any that don't, however HIGH those are.
pub proof fn no_short_room_scores_better(system: System, enough: [Flow], short: [Flow]) {
  require enough.size == system.rooms.size and short.size == system.rooms.size
  require not has_short_room(system, enough) and has_short_room(system, short)
  claim score(system, enough) < score(system, short)
}

// Nor readings that put another room out of tolerance, for the sake of shut rooms that stay LOW.
pub proof fn no_room_is_spoiled_for_a_shut_one(system: System, quiet: [Flow], forced: [Flow]) {
  require quiet.size == system.rooms.size and forced.size == system.rooms.size
  require every at, room in system.rooms {
    is_within(quiet[at], room.target, system.tolerance)
      or (is_shut_and_low(quiet[at], room, system.tolerance)
        and is_low(forced[at], room.target, system.tolerance))
  }

  require any at, room in system.rooms {
    is_within(quiet[at], room.target, system.tolerance)
      and not is_within(forced[at], room.target, system.tolerance)
  }

  claim score(system, quiet) < score(system, forced)
}

// Nor readings with more rooms out of tolerance to a near miss, which has every room within 5%.
pub proof fn near_miss_is_kept(system: System, near: [Flow], far: [Flow]) {
  require near.size == system.rooms.size and far.size == system.rooms.size
  require every at, room in system.rooms { is_within(near[at], room.target, 5) }
  require count_out_of_tolerance(system, near) < count_out_of_tolerance(system, far)
  claim score(system, near) < score(system, far)
}

// Nor readings in which no room is any closer to its target, and no LOW room has more air, unless a
// shut room has gone from HIGH to LOW.
pub proof fn closer_never_scores_worse(system: System, near: [Flow], far: [Flow]) {
  require near.size == system.rooms.size and far.size == system.rooms.size
  require every at, room in system.rooms {
    (near[at].units - room.target.units).abs() <= (far[at].units - room.target.units).abs()
  }

  require every at, room in system.rooms {
    if is_low(near[at], room.target, system.tolerance) { far[at] <= near[at] }
  }

  require every at, room in system.rooms {
    if is_shut_and_low(far[at], room, system.tolerance) {
      is_low(near[at], room.target, system.tolerance)
        or is_within(near[at], room.target, system.tolerance)
    }
  }

  claim score(system, near) <= score(system, far)

  prove every at, room in system.rooms {
    is_within(near[at], room.target, system.tolerance)
      or not is_within(far[at], room.target, system.tolerance)
  }

  prove count_out_of_tolerance(system, near) <= count_out_of_tolerance(system, far)

  sum_le(
    range_list(0, near.size),
    at => points(near[at], system.rooms[at], system.tolerance),
    at => points(far[at], system.rooms[at], system.tolerance),
  )

  // A shut room gains an error by coming within tolerance, but then there's one room fewer out.
  spec puts_a_room_right = any at, room in system.rooms {
    is_within(near[at], room.target, system.tolerance)
      and not is_within(far[at], room.target, system.tolerance)
  }

  if puts_a_room_right {
    prove count_out_of_tolerance(system, near) < count_out_of_tolerance(system, far)
  } else {
    sum_le(
      range_list(0, near.size),
      at => error(near[at], system.rooms[at], system.tolerance),
      at => error(far[at], system.rooms[at], system.tolerance),
    )
  }
}
