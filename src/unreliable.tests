// A rig whose motors fail in ways that the simulator's don't. Its motors and air take no time, and
// its sensors are exact, so a test can work out what each room should have read.
import ./airflow { Network, opening }
import ./house { House, Room, System }
import ./plan { Flow, Speed, Step }
import ./rig { Rig }
import ./settings { Motor, Settings }

pub type Position = Int where 1 <= it <= 50  // This suits any fan or valve in the cottage.

// From a round on, one motor ignores what it's told. It stays where it is, or else slips to another
// of `slips_to` in each round.
pub data Breakdown { system: Size, motor: Motor, from_round: Int, slips_to: List<Position> = [] }

pub shared type UnreliableRig { plants: List<Plant>, max_rounds: Int }

type Plant { system: System, breakdowns: List<Breakdown>, settings: Settings, round: Int = 0 }

pub fn UnreliableRig.new(
  home: House,
  breakdowns: [Breakdown],
  max_rounds: Int = 50,
) -> UnreliableRig {
  UnreliableRig {
    max_rounds,
    plants: home.systems.map(system => Plant {
      system,
      breakdowns: breakdowns.filter(each => each.system == system.index),
      settings: Settings {
        speed: system.fan.start_speed,
        steps: system.rooms.map(room => room.start_step),
      },
    }),
  }
}

// The valves overreact, so that later rounds are often worse than earlier ones.
pub fn true_flows(system: System, settings: Settings) -> List<Flow> {
  openings = system.rooms.map(room => opening(room, settings.steps[room.index]).powi(4))
  flows = Network(system).flows(settings.speed, openings)
  flows.map(flow => Flow.from_float(flow, :half_even) else panic("a fan's max_flow is a Flow"))
}

// Where a motor ends up when it's sent from one position to another.
fn Plant.landing(self, motor: Motor, from: Int, to: Int) -> Int {
  broken = @breakdowns.first_where(each => each.motor == motor and each.from_round <= @round)
    else return to
  if broken.slips_to.is_empty() { from } else { broken.slips_to[@round % broken.slips_to.size] }
}

pub UnreliableRig is Rig {
  // Each round begins with a command to the fan.
  fn set_fan(edit self, system: System, speed: Speed) {
    edit plant = @plants[system.index]
    plant.round += 1
    if plant.round > @max_rounds { panic("the run doesn't end") }
    plant.settings.speed = plant.landing(:fan, plant.settings.speed, speed)
  }

  fn fan_speed(edit self, system: System) -> Speed { @plants[system.index].settings.speed }

  fn move_valve(edit self, room: Room, step: Step) {
    edit plant = @plants[room.system]
    at = room.index
    plant.settings.steps[at] = plant.landing(:valve(at), plant.settings.steps[at], step)
  }

  fn valve_step(edit self, room: Room) -> Step { @plants[room.system].settings.steps[room.index] }

  fn sample_flow(edit self, room: Room) -> Flow {
    plant = @plants[room.system]
    true_flows(plant.system, plant.settings)[room.index]
  }
}
