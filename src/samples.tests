// Houses and helpers that the tests share.
import json
import ./airflow { Network, opening }
import ./attempt { Reason }
import ./balancing { Run }
import ./holds
import ./house { House, System }
import ./measuring { Measurement }
import ./pace { Pace }
import ./plan { Flow, Step, Tolerance }
import ./settings { Settings }
import ./simulator { Fault, FaultKind, Simulator }

pub const cottage_json: Str = embed "../examples/cottage.json"

pub fn cottage() -> House { House.parse(cottage_json) }

// The places of the cottage's systems, in the house and in a run's attempts.
pub const supply_index = 0
pub const extract_index = 1

pub fn cottage_supply() -> System { cottage().systems[supply_index] }

pub fn cottage_extract() -> System { cottage().systems[extract_index] }

// The cottage's plan, to change and then pass to `house_from`.
pub fn cottage_plan() -> plan.House { json.decode<plan.House>(cottage_json) }

pub fn house_from(written: plan.House) -> House { House.parse(json.encode_deep(written)) }

pub fn cottage_with_tolerance(tolerance_percent: Tolerance) -> House {
  house_from(plan.House { ..cottage_plan(), tolerance_percent })
}

// The cottage, with some of its plan's text replaced.
pub fn cottage_with(before: Str, after: Str) -> House {
  require cottage_json.contains(before)

  House.parse(cottage_json.replace(before, after))
}

// The cottage, with these modes, in JSON.
pub fn cottage_with_modes(modes: Str) -> House {
  cottage_with(`"systems":`, `"modes": [` + modes + `], "systems":`)
}

// A house with some valves held, each given as ROOM=STEP.
pub fn holding(take home: House, written_holds: [Str]) -> House {
  for written in written_holds { holds.apply(edit home, written) }
  home
}

pub fn simulated(home: House, faults: [(Str, FaultKind)], pace: Pace, seed: Int = 1) -> Simulator {
  placed = faults.map(((name, kind)) => Fault { room: home.room(name), kind })
  Simulator(home, placed, seed, pace)
}

// Why each system was abandoned, if it was.
pub fn reasons(run: Run) -> List<Reason?> { run.attempts.map(each => each.abandoned) }

// What a house that was built exactly to plan would measure.
pub fn exact_flows(system: System, settings: Settings) -> List<Flow> {
  openings = system.rooms.map(room => opening(room, settings.steps[room.index]))
  flows = Network(system).flows(settings.speed, openings)
  flows.filter_map(flow => Flow.from_float(flow, :half_even))
}

// A round of the cottage's extract system, in which only the bathroom's valve and flow are of
// interest. Its target is 50. With no flow, the round was unsteady.
pub fn bathroom_round(commanded: Step, reached: Step, flow: Flow?) -> Measurement {
  Measurement {
    commanded: Settings { speed: 60, steps: [50, commanded, 20] },
    reached: Settings { speed: 60, steps: [50, reached, 20] },
    readings: if flow is some(steady) { :steady([65, steady, 25]) } else { :unsteady([1]) },
  }
}
