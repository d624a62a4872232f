import ./house { System }
import ./plan { Speed, Step }

pub type Motor = fan | valve(room: Size)

pub spec fn Motor.is_on(self, system: System) -> Bool {
  if self is :valve(at) { at < system.rooms.size } else { true }
}

pub fn Motor.all_on(system: System) -> List<Motor> {
  claim result.size == 1 + system.rooms.size and result[0] == :fan
  claim every at in 0..system.rooms.size { result[1 + at] == :valve(at) }
  claim every motor: Motor { result.has(motor) == motor.is_on(system) }

  var motors: List<Motor> = [:fan]
  for at in 0..system.rooms.size { motors.push(:valve(at)) }
  motors
}

// The position of one system's fan, and of the valve in each of its rooms.
pub data Settings { speed: Speed, steps: List<Step> }

// A fan's speed, or a valve's step.
pub fn Settings.position(self, motor: Motor) -> Int {
  match motor {
    :fan => @speed
    :valve(at) => @steps[at]
  }
}

pub spec fn Settings.is_within_limits(self, system: System) -> Bool {
  system.fan.min_speed <= @speed <= system.fan.max_speed
    and @steps.size == system.rooms.size
    and every at, room in system.rooms { room.min_step <= @steps[at] <= room.max_step }
}

// Returns the nearest settings that may be commanded. A valve can be found, or stick, outside its
// limits, so even "stay where you are" has to go through this.
pub fn Settings.within_limits(self, system: System) -> Settings {
  claim result.is_within_limits(system)
  claim if @is_within_limits(system) { result == self }

  Settings {
    speed: @speed.clamp(system.fan.min_speed, system.fan.max_speed),
    steps: system.rooms.map(room => @steps[room.index].clamp(room.min_step, room.max_step)),
  }
}
