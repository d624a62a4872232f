// How air divides in a duct tree once it has settled. Each part loses `resistance * flow²` of
// pressure, in pascals, with flows in m³/h.
import math { pi }
import ./house { Duct, Room, System }
import ./plan { Step }

const air_density = 1.2  // in kg/m³
const friction_factor = 0.025
const fittings_loss = 1.5  // the loss coefficient of one duct's bends and joints
const open_valve_loss = 4.0
const closed_opening = 0.02  // A valve leaks a little even at step 0.

// Far down a tree of long, thin ducts a flow would round to 0, which the corrections divide by.
const least_flow = 1e-100

pub type Network {
  fan_pressure: F64,
  fan_resistance: F64,
  runs: List<Run>,      // Each comes before its branches.
  valves: List<Valve>,  // one for each room
}

data Run { parent: Size?, resistance: F64 }
data Valve { run: Size, open_conductance: F64 }

pub fn Network.new(system: System) -> Network {
  fan_pressure = F64(system.fan.max_pressure)
  Network {
    fan_pressure,
    fan_resistance: fan_pressure / F64(system.fan.max_flow).powi(2),
    runs: system.ducts.map(duct => {
      loss = fittings_loss + friction_factor * duct.length_m / diameter_m(duct)
      Run { parent: duct.parent, resistance: resistance(duct, loss) }
    }),
    valves: system.rooms.map(room => Valve {
      run: room.duct,
      open_conductance: 1.0 / resistance(system.ducts[room.duct], open_valve_loss).sqrt(),
    }),
  }
}

fn diameter_m(duct: Duct) -> F64 { F64(duct.diameter_mm) / 1000.0 }

fn resistance(duct: Duct, loss_coefficient: F64) -> F64 {
  area = pi * diameter_m(duct).powi(2) / 4.0
  loss_coefficient * air_density / 2.0 / (3600.0 * area).powi(2)
}

// Multiplies each duct's resistance by a factor of its own.
pub fn Network.scale_ducts(edit self, next_factor: fn() -> F64) {
  for edit run in @runs { run.resistance *= next_factor() }
}

// The share of a valve's full area that's open at a step.
pub fn opening(room: Room, step: Int) -> F64 {
  closed_opening + (1.0 - closed_opening) * F64(step) / F64(room.max_step)
}

pub fn nearest_step(room: Room, wanted_opening: F64) -> Step {
  step = (wanted_opening - closed_opening) / (1.0 - closed_opening) * F64(room.max_step)
  step.round().to_int(0, room.max_step) else panic("the opening is within the valve's travel")
}

// Returns each room's flow, given the fan's speed in percent and each valve's opening.
pub fn Network.flows(self, speed: Int, openings: [F64]) -> List<F64> {
  // A conductance is flow / √pressure, so those of branches add up. `beyond` has the conductance of
  // all that's past the end of each run, and is filled in from the rooms toward the fan.
  var beyond = List.filled(@runs.size, 0.0), beyond_fan = 0.0
  for at, valve in @valves { beyond[valve.run] = valve.open_conductance * openings[at] }
  for at, run in reverse @runs {
    through = beyond[at] * share_left(run.resistance, beyond[at])
    if run.parent is some(parent) { beyond[parent] += through } else { beyond_fan += through }
  }

  // `drives` has the √pressure at the end of each run. A fan's is proportional to its speed.
  fan_drive = F64(speed) / 100.0 * @fan_pressure.sqrt() * share_left(@fan_resistance, beyond_fan)
  var drives = List<F64>()
  for at, run in @runs {
    upstream = if run.parent is some(parent) { drives[parent] } else { fan_drive }
    drives.push(upstream * share_left(run.resistance, beyond[at]))
  }

  @valves.map(valve => max(beyond[valve.run] * drives[valve.run], least_flow))
}

// The share of the √pressure that's left after a resistance, when this conductance follows it.
fn share_left(resistance: F64, conductance: F64) -> F64 {
  1.0 / (1.0 + resistance * conductance * conductance).sqrt()
}
