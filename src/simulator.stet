// A simulated house. As on a real site, the ducts and valves aren't quite as the plan has them, the
// motors and the air take time, and the sensors are a little noisy.
import random
import ./airflow { Network }
import ./house { House, Room, System }
import ./pace { Pace }
import ./plan { Flow, Speed, Step }
import ./rig { Rig }

const fan_percent_per_second = 5
const valve_travel_seconds = 25  // from closed to open, at most
const sticky_seconds = 15
const sensor_noise = 0.005
const gust_noise = 0.25

pub type FaultKind =
  | stuck   // The valve never moves.
  | jams    // The valve makes one move, and no more.
  | sticky  // The valve starts each move late.
  | touchy  // A step changes the flow far more than the plan suggests.
  | gusty   // The flow never steadies.

pub data Fault { room: Room, kind: FaultKind }

pub shared type Simulator { pace: Pace, plants: List<Plant> }

// One duct system, whose state changes a second at a time.
type Plant {
  network: Network,
  settle_seconds: Int,
  speed: Speed,
  wanted_speed: Speed,
  valves: List<Valve>,
  flows: List<F64> = [],
  settled_flows: List<F64> = [],
  seconds_to_settle: Int = 0,
  second: Int = 0,
  is_idle: Bool = false,  // It was found at rest, and has had no command since.
}

type Valve {
  room: Room,
  faults: List<FaultKind>,
  curve: F64,  // The true opening is the planned one to this power.
  step: Step,
  wanted_step: Step,
  has_moved: Bool = false,
  seconds_to_start: Int = 0,
  noise: random.Rng,  // Each sensor has its own, so that the order of tasks changes no reading.
}

pub fn Simulator.new(home: House, faults: [Fault], seed: Int, pace: Pace) -> Simulator {
  var rng = random.new(seed)
  Simulator { pace, plants: home.systems.map(system => Plant(system, faults, edit rng)) }
}

fn Plant.new(system: System, faults: [Fault], edit rng: random.Rng) -> Plant {
  var network = Network(system)
  network.scale_ducts(() => 0.7 + 0.8 * rng.float())
  var plant = Plant {
    network,
    settle_seconds: system.settle_seconds,
    speed: system.fan.start_speed,
    wanted_speed: system.fan.start_speed,
    valves: system.rooms.map(room => Valve(room, faults, edit rng)),
  }

  plant.disturb()
  plant.flows = plant.settled_flows
  plant
}

fn Valve.new(room: Room, all_faults: [Fault], edit rng: random.Rng) -> Valve {
  faults = all_faults.filter(fault => fault.room == room).map(fault => fault.kind)
  usual_curve = 0.85 + 0.35 * rng.float()
  Valve {
    room,
    curve: if faults.has(:touchy) { 4.0 } else { usual_curve },
    faults,
    step: room.start_step,
    wanted_step: room.start_step,
    noise: random.new(rng.next()),
  }
}

fn Valve.command(edit self, step: Step) {
  if step == @wanted_step or @faults.has(:stuck) or (@faults.has(:jams) and @has_moved) { return }
  @wanted_step = step
  @seconds_to_start = if @faults.has(:sticky) { sticky_seconds } else { 0 }
}

// Runs the motor for a second, and returns whether it moved.
fn Valve.tick(edit self) -> Bool {
  if @step == @wanted_step { return false }
  if @seconds_to_start > 0 {
    @seconds_to_start -= 1
    return false
  }

  @step = toward(@step, @wanted_step, @room.max_step.ceil_div(valve_travel_seconds))
  @has_moved = true
  true
}

fn toward(from: Int, to: Int, stride: Int) -> Int { from + (to - from).clamp(-stride, stride) }

// Starts the air on its way to the flows that the fan and the valves now call for.
fn Plant.disturb(edit self) {
  openings = @valves.map(valve => airflow.opening(valve.room, valve.step).pow(valve.curve))
  @settled_flows = @network.flows(@speed, openings)
  @seconds_to_settle = @settle_seconds + 1
}

fn Plant.tick(edit self) {
  var has_moved = @speed != @wanted_speed
  @speed = toward(@speed, @wanted_speed, fan_percent_per_second)
  for edit valve in @valves {
    if valve.tick() { has_moved = true }
  }

  if has_moved { @disturb() }
  if @seconds_to_settle == 0 { return }
  for at in 0..@flows.size {
    @flows[at] += (@settled_flows[at] - @flows[at]) / F64(@seconds_to_settle)
  }

  @seconds_to_settle -= 1
}

fn Plant.is_at_rest(self) -> Bool {
  @seconds_to_settle == 0
    and @speed == @wanted_speed
    and @valves.all(valve => valve.step == valve.wanted_step)
}

fn Simulator.catch_up(edit self, system: Size) {
  now = @pace.elapsed().seconds()
  edit plant = @plants[system]
  for _ in plant.second..now {
    if plant.is_idle { break }
    plant.tick()
    plant.is_idle = plant.is_at_rest()
  }

  plant.second = now
}

pub Simulator is Rig {
  fn set_fan(edit self, system: System, speed: Speed) {
    @catch_up(system.index)
    @plants[system.index].wanted_speed = speed
    @plants[system.index].is_idle = false
  }

  fn fan_speed(edit self, system: System) -> Speed {
    @catch_up(system.index)
    @plants[system.index].speed
  }

  fn move_valve(edit self, room: Room, step: Step) {
    @catch_up(room.system)
    @plants[room.system].valves[room.index].command(step)
    @plants[room.system].is_idle = false
  }

  fn valve_step(edit self, room: Room) -> Step {
    @catch_up(room.system)
    @plants[room.system].valves[room.index].step
  }

  fn sample_flow(edit self, room: Room) -> Flow {
    @catch_up(room.system)
    edit plant = @plants[room.system]
    edit valve = plant.valves[room.index]
    noise = if valve.faults.has(:gusty) { gust_noise } else { sensor_noise }
    flow = plant.flows[room.index] * (1.0 + noise * (2.0 * valve.noise.float() - 1.0))
    Flow.from_float(flow, :half_even) else panic("no room gets more than the fan's max_flow")
  }
}
