import ./house { System }
import ./plan { Speed, Step }

pub type Motor = fan | valve(room: Size)

// The position of one system's fan, and of the valve in each of its rooms.
pub data Settings { speed: Speed, steps: List<Step> }

// Returns the nearest settings that may be commanded. A valve can be found, or stick, outside its
// limits, so even "stay where you are" has to go through this.
pub fn Settings.within_limits(self, system: System) -> Settings {
  claim system.fan.min_speed <= result.speed <= system.fan.max_speed
  claim result.steps.size == system.rooms.size
  claim every at in 0..system.rooms.size {
    system.rooms[at].min_step <= result.steps[at] <= system.rooms[at].max_step
  }

  Settings {
    speed: @speed.clamp(system.fan.min_speed, system.fan.max_speed),
    steps: system.rooms.map(room => @steps[room.index].clamp(room.min_step, room.max_step)),
  }
}
