// The equipment in the house.
import ./house { Room, System }
import ./plan { Flow, Speed, Step }

// A command returns at once, and the motor then takes its time, if it moves at all.
pub port Rig {
  set_fan(system: System, speed: Speed)
    proved require system.fan.min_speed <= speed <= system.fan.max_speed

  fan_speed(system: System) -> Speed

  move_valve(room: Room, step: Step)
    proved require room.min_step <= step <= room.max_step

  valve_step(room: Room) -> Step
  sample_flow(room: Room) -> Flow
}
