// Works out each room's target in a mode, from what the plan says of that mode.
import unicode
import ./house { NoSuchRoom, System }
import ./plan { Flow, Percent, Target }

// The name of the mode that has the rooms' own targets.
pub const normal_name: Str = "Normal"

// Other flows for the same house, such as boost or night. It has a target for each room of each
// system.
pub type Mode { pub readonly name: Text, pub readonly targets: List<List<Target>> }

pub type BadMode =
  | named_normal
  | repeated_room(mode: Text, room: Text)
  | out_of_range(mode: Text, room: Text, target: Flow)

pub BadMode is Shown {
  fn text(self) -> LogLine {
    match self {
      :named_normal => "no mode can be named Normal, which is the rooms' own targets"
      :repeated_room(mode, room) => "the mode {mode} has two targets for {room}"
      :out_of_range(mode, room, target) =>
        "the mode {mode} gives {room} a target of {target}, which must be 1 to 100000"
    }
  }
}

pub fn Mode.new(written: plan.Mode, systems: [System]) -> Mode {
  if unicode.name_key(written.name) == unicode.name_key(normal_name) { fail BadMode.named_normal }
  named = named_targets(written, systems)
  targets = systems.map(system => system.rooms.map(room => {
    target = named.get(room.name) else scaled(room.target, written.percent)
    Target.of(target) else fail BadMode.out_of_range(written.name, room.name, target)
  }))

  Mode { name: written.name, targets }
}

// Returns a mode's `targets`, with each name spelled as its room has it.
fn named_targets(written: plan.Mode, systems: [System]) -> Map<Text, Flow> {
  names = systems.flat_map(system => system.rooms.map(room => room.name))
  spellings = Map.of(names, name => (unicode.name_key(name), name))
  var targets = Map<Text, Flow>()
  for name, target in written.targets {
    room = spellings.get(unicode.name_key(name)) else fail NoSuchRoom { name }
    if targets.has(room) { fail BadMode.repeated_room(written.name, room) }
    targets[room] = target
  }

  targets
}

fn scaled(target: Target, percent: Percent) -> Flow {
  // It's the nearest tenth, and a half goes up.
  claim -50 < result.units * 100 - target.units * percent <= 50

  Flow.units((target.units * percent + 50) / 100)
}
