import ./house { System }
import ./plan { Speed, Step }

pub type Motor = fan | valve(room: Size)

pub spec fn Motor.is_on(self, system: System) -> Bool {
  if self is :valve(at) { at < system.rooms.size } else { true }
}

// The position of one system's fan, and of the valve in each of its rooms.
pub data Settings { speed: Speed, steps: List<Step> }

pub spec fn Settings.is_within_limits(self, system: System) -> Bool {
  system.fan.min_speed <= @speed <= system.fan.max_speed
    and @steps.size == system.rooms.size
    and every at, room in system.rooms { room.min_step <= @steps[at] <= room.max_step }
}

// Returns the nearest settings that may be commanded. A valve can be found, or stick, outside its
// limits, so even "stay where you are" has to go through this.
pub fn Settings.within_limits(self, system: System) -> Settings {
  claim result.is_within_limits(system)
  claim if @is_within_limits(system) { result == self }

  Settings {
    speed: @speed.clamp(system.fan.min_speed, system.fan.max_speed),
    steps: system.rooms.map(room => @steps[room.index].clamp(room.min_step, room.max_step)),
  }
}
