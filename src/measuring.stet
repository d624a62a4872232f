// One duct system's part of a round: move, wait until all is still, and read every room at once.
import tasks
import ./house { Room, System }
import ./pace { Pace }
import ./plan { Flow }
import ./rig { Rig }
import ./settings { Motor, Settings }

const stall_seconds = 10  // A motor that gets no closer for this long isn't waited for.
const samples_per_reading = 10
const tries_to_settle = 3
const steady_percent = 2
const sensor_jitter: Flow = 0.2  // A tiny flow may vary by this much, and still be steady.

// `reached` differs from `commanded` where a motor stuck.
pub data Measurement { commanded: Settings, reached: Settings, readings: Readings }

// While any room is unsteady its system hasn't settled, so no room has a reading.
pub type Readings = steady(flows: List<Flow>) | unsteady(rooms: List<Size>)

pub fn positions(system: System) -> Settings {
  claim any Rig.fan_speed(asked) returned speed {
    identical(asked, system) and speed == result.speed
  }

  claim result.steps.size == system.rooms.size
  claim every at, room in system.rooms {
    any Rig.valve_step(asked) returned step { asked == room and step == result.steps[at] }
  }

  Settings { speed: Rig.fan_speed(system), steps: system.rooms.map(room => Rig.valve_step(room)) }
}

pub fn measure(system: System, wanted: Settings, pace: Pace) -> Measurement {
  // Every motor is told where to go before the waiting starts, and the measurement says where.
  claim result.commanded == wanted.within_limits(system)
  claim command_motors(system, result.commanded) returned _
  claim before command_motors(_, _) { settle_and_read never called }

  claim last settle_and_read(system, result.commanded, pace) returned measured
    and measured == result

  // It gives up on a reading after three tries, and no sooner.
  claim settle_and_read.calls.size <= 3
  claim if result.readings is :unsteady(_) { settle_and_read.calls.size == 3 }

  commanded = wanted.within_limits(system)
  command_motors(system, commanded)
  var measurement = settle_and_read(system, commanded, pace)
  for _ in 1..tries_to_settle {
    if measurement.readings is :steady(_) { break }
    measurement = settle_and_read(system, commanded, pace)
  }

  measurement
}

fn command_motors(system: System, commanded: Settings) {
  proved require commanded.is_within_limits(system)
  claim Rig.set_fan.calls.size == 1 and Rig.set_fan(system, commanded.speed) called
  claim Rig.move_valve.calls.size == system.rooms.size
  claim every at, call in Rig.move_valve.calls {
    call.args.room == system.rooms[at] and call.args.step == commanded.steps[at]
  }

  Rig.set_fan(system, commanded.speed)
  for at, room in system.rooms { Rig.move_valve(room, commanded.steps[at]) }
}

fn settle_and_read(system: System, commanded: Settings, pace: Pace) -> Measurement {
  // No room is sampled until the motors have stopped, and the air has then had its time.
  claim before positions(_) { wait_for_motors(system, commanded, pace) returned _ }
  claim before wait_for_air(_, _) { wait_for_motors returned _ and positions returned _ }
  claim before Rig.sample_flow(_) { wait_for_air(system, pace) returned _ }
  claim Rig.move_valve never called and Rig.set_fan never called

  // Readings are only kept if the motors were in the same place at every look, and there's a look
  // for each second of the wait for the air and of the samples.
  claim positions.calls.size >= 2 + system.settle_seconds + 10
  claim if result.readings is :steady(_) {
    every positions(_) returned seen { seen == result.reached }
  }

  // The first look comes before the wait for the air, and the last one after every sample.
  claim before wait_for_air(_, _) { positions.calls.size == 1 }
  claim after read_rooms(_, _) returned _ { positions called }
  claim last positions(system) returned seen and seen == result.reached
  claim result.commanded == commanded

  // Each room's reading comes from its own samples.
  claim if result.readings is :steady(flows) {
    flows.size == system.rooms.size and every at, room in system.rooms {
      any read_room(asked, _) returned flow { asked == room and flow == flows[at] }
    }
  }

  wait_for_motors(system, commanded, pace)
  stopped = positions(system)

  // A motor that had stalled may break free, and one that had arrived may hunt.
  while_settling = wait_for_air(system, pace)
  (flows, while_reading) = read_rooms(system, pace)
  reached = positions(system)
  earlier = [stopped] + while_settling + while_reading
  Measurement { commanded, reached, readings: accept_readings(earlier, flows, reached) }
}

fn wait_for_motors(system: System, commanded: Settings, pace: Pace) {
  claim wait_for_motor(system, Motor.fan, commanded, pace) returned _
  claim every at in 0..system.rooms.size {
    wait_for_motor(system, Motor.valve(at), commanded, pace) returned _
  }

  _ = tasks.all(
    () => wait_for_motor(system, :fan, commanded, pace),
    () => tasks.each_index(system.rooms.size, at => {
      wait_for_motor(system, :valve(at), commanded, pace)
    }),
  )
}

// Takes a motor's distance from its goal at each look. It has stopped if it has arrived, or if the
// last 10 looks found it no closer than the look before them.
spec fn has_stopped(distances: [Int?]) -> Bool {
  size = distances.size
  size > 0 and distances[size - 1] == 0
    or size > 10
      and distances[size - 11] is some(closest)
      and every at in size - 10..size { distances[at] is some(distance) and distance >= closest }
}

// Waits until a motor has arrived or stalled.
fn wait_for_motor(system: System, motor: Motor, commanded: Settings, pace: Pace) {
  claim has_stopped(distance_left.calls.map(call => call.result))

  // It looks at this motor, once a second.
  claim before distance_left(on, seen, goal) {
    identical(on, system) and seen == motor and goal == commanded
  }

  claim before Pace.wait(used, seconds) { used == pace and seconds == 1 }
  claim before distance_left(_, _, _) { Pace.wait.calls.size == distance_left.calls.size }

  // Even a motor that hunts back and forth can only get closer 10,000 times, a step at a time.
  claim distance_left.calls.size <= 1 + 10 * 10_000

  var closest = distance_left(system, motor, commanded), idle_seconds = 0
  while closest > 0 and idle_seconds < stall_seconds {
    invariant Pace.wait.calls.size + 1 == distance_left.calls.size
    invariant distance_left.calls.size <= 1 + 10 * (10_000 - closest) + idle_seconds
    invariant distance_left.calls[distance_left.calls.size - 1 - idle_seconds].result == closest
    invariant every at in distance_left.calls.size - idle_seconds..distance_left.calls.size {
      distance_left.calls[at].result is some(distance) and distance >= closest
    }

    pace.wait(1)
    distance = distance_left(system, motor, commanded)
    idle_seconds = if distance < closest { 0 } else { idle_seconds + 1 }
    closest = min(closest, distance)
  }
}

fn distance_left(system: System, motor: Motor, commanded: Settings) -> Int {
  claim match motor {
    :fan => any Rig.fan_speed(asked) returned speed {
      identical(asked, system) and result == (commanded.speed - speed).abs()
    }
    :valve(at) => any Rig.valve_step(asked) returned step {
      asked == system.rooms[at] and result == (commanded.steps[at] - step).abs()
    }
  }

  match motor {
    :fan => (commanded.speed - Rig.fan_speed(system)).abs()
    :valve(at) => (commanded.steps[at] - Rig.valve_step(system.rooms[at])).abs()
  }
}

fn wait_for_air(system: System, pace: Pace) -> List<Settings> {
  claim watch_motors(system, system.settle_seconds, pace) returned result

  watch_motors(system, system.settle_seconds, pace)
}

// Waits, and returns each of the positions that the motors were seen in meanwhile.
fn watch_motors(system: System, seconds: Size, pace: Pace) -> List<Settings> {
  // It looks at the whole system once a second.
  claim positions.calls.size == seconds and Pace.wait.calls.size == seconds
  claim before Pace.wait(used, time) { used == pace and time == 1 }
  claim before positions(on) {
    identical(on, system) and Pace.wait.calls.size == positions.calls.size + 1
  }

  claim every positions(_) returned seen { result.has(seen) }

  var all_seen = List<Settings>()
  for _ in 0..seconds {
    pace.wait(1)
    all_seen.push_unique(positions(system))
  }

  all_seen
}

// Returns each room's reading, and the positions that the motors were seen in meanwhile.
fn read_rooms(system: System, pace: Pace) -> (List<Flow?>, List<Settings>) {
  claim last watch_motors(system, 10, pace) returned seen and seen == result.1
  claim every at, room in system.rooms {
    any read_room(asked, _) returned flow { asked == room and flow == result.0[at] }
  }

  tasks.all(
    () => tasks.map(system.rooms, room => read_room(room, pace)),
    () => watch_motors(system, samples_per_reading, pace),
  )
}

fn read_room(room: Room, pace: Pace) -> Flow? {
  claim last take_samples(room, pace) returned samples and result == steady_flow(samples)

  steady_flow(take_samples(room, pace))
}

fn take_samples(room: Room, pace: Pace) -> List<Flow> {
  // There are 10 samples of this room, a second apart.
  claim result.size == 10 and Rig.sample_flow.calls.size == 10
  claim every at, call in Rig.sample_flow.calls {
    call.args.room == room and call.result == result[at]
  }

  claim before Pace.wait(used, seconds) { used == pace and seconds == 1 }
  claim before Rig.sample_flow(_) { Pace.wait.calls.size == Rig.sample_flow.calls.size + 1 }

  List.filled_by(samples_per_reading, _ => {
    pace.wait(1)
    Rig.sample_flow(room)
  })
}

// No two samples are further apart than 0.2 m³/h, or else than 2% of the reading.
spec fn agree(samples: [Flow], reading: Flow) -> Bool {
  every a in samples {
    every b in samples {
      a.units - b.units <= 2 or (a.units - b.units) * 100 <= reading.units * 2
    }
  }
}

// Returns the mean of the samples, if they agree.
fn steady_flow(samples: [Flow]) -> Flow? {
  claim if samples.is_empty() {
    result is none
  } else {
    mean = samples.sum().div(samples.size, :half_even)
    result == if agree(samples, mean) { some(mean) } else { none }
  }

  spread = (try samples.max()) - (try samples.min())
  mean = samples.sum().div(samples.size, :half_even)
  if spread <= sensor_jitter or spread * 100 <= mean * steady_percent { mean } else { none }
}

// Takes the positions that were seen since the wait for the air began, and after the last sample.
fn accept_readings(earlier: [Settings], flows: [Flow?], after: Settings) -> Readings {
  claim (result is :steady(_))
    == (earlier.all(seen => seen == after) and flows.all(flow => flow is not none))
  claim if result is :steady(kept) {
    kept.size == flows.size and every at, flow in flows { flow == kept[at] }
  }

  if earlier.all(seen => seen == after) and flows.all(flow => flow is not none) {
    return :steady(flows.filter_map(flow => flow))
  }

  var rooms = List<Size>()
  for at, flow in flows {
    if flow is none or earlier.any(seen => seen.steps[at] != after.steps[at]) { rooms.push(at) }
  }

  :unsteady(rooms)
}
