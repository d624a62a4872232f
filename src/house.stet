// A checked plan, with each duct tree laid out as a list. Only this module can make or change a
// Room, and all that it changes is a hold or a mode's target, so the limits on a valve are always
// the installer's.
import unicode
import ./modes { Mode }
import ./plan { Fan, SettleSeconds, Step, Target, Tolerance }

pub type House {
  pub readonly name: Text,
  pub readonly systems: List<System>,
  pub readonly modes: List<Mode> = [],  // apart from Normal
}
  claim every at, system in @systems { system.index == at }

// One fan, with all the ducts and rooms that share its air.
pub type System {
  pub readonly index: Size,
  pub readonly name: Text,
  pub readonly tolerance: Tolerance,
  pub readonly settle_seconds: SettleSeconds,
  pub readonly fan: Fan,
  pub readonly ducts: List<Duct> = [],  // Each duct comes before its branches.
  pub readonly rooms: List<Room> = [],
}
  // Steps and flows are looked up by a room's index, so no room may have another's.
  claim every at, room in @rooms { room.index == at and room.system == @index }

// A duct with no parent starts at the fan.
pub data Duct { parent: Size?, length_m: F64, diameter_mm: Int }

// A room and its valve.
pub type Room {
  pub readonly system: Size,
  pub readonly index: Size,  // among its system's rooms
  pub readonly duct: Size,
  pub readonly name: Text,
  pub readonly target: Target,
  pub readonly min_step: Step,
  pub readonly max_step: Step,
  pub readonly start_step: Step,
  pub readonly held_step: Step? = none,  // where the installer wants the valve to stay
} where min_step <= (held_step else min_step) <= max_step

pub fn Room.is_held(self) -> Bool { @held_step is not none }

pub fn Room.is_shut(self) -> Bool { @held_step == @min_step and @min_step < @max_step }

pub fn House.parse(source: [u8]) -> House {
  written = plan.decode(source)
  var systems = List<System>()
  for index, entry in written.systems {
    var system = System {
      index,
      name: entry.name,
      tolerance: written.tolerance_percent,
      settle_seconds: entry.settle_seconds,
      fan: entry.fan,
    }

    for duct in entry.ducts { system.add_duct(duct, none) }
    systems.push(system)
  }

  refuse_repeats(systems.map(system => system.name))
  refuse_repeats(systems.flat_map(system => system.rooms.map(room => room.name)))
  refuse_repeats(written.modes.map(mode => mode.name))
  modes = written.modes.map(mode => Mode(mode, systems))
  House { name: written.name, systems, modes }
}

fn System.add_duct(edit self, duct: plan.Duct, parent: Size?) {
  claim @index == old @index

  index = @ducts.size
  @ducts.push(Duct { parent, length_m: duct.length, diameter_mm: duct.diameter })
  if duct.room is some(room) {
    @rooms.push(Room {
      system: @index,
      index: @rooms.size,
      duct: index,
      name: room.name,
      target: room.target,
      min_step: room.min_step,
      max_step: room.max_step,
      start_step: room.start_step else room.max_step,
    })
  }

  for branch in duct.branches { @add_duct(branch, index) }
}

pub data RepeatedName { name: Text }

pub RepeatedName is Shown {
  fn text(self) -> LogLine { "the name {@name} is used twice" }
}

fn refuse_repeats(names: [Text]) {
  var seen = Set<Text>()
  for name in names {
    if not seen.add(unicode.name_key(name)) { fail RepeatedName { name } }
  }
}

pub data NoSuchRoom { name: Text }

pub NoSuchRoom is Shown {
  fn text(self) -> LogLine { "the plan has no room named {@name}" }
}

pub fn House.room(self, name: Str) -> Room {
  key = unicode.name_key(name)
  for system in @systems {
    if system.rooms.first_where(room => unicode.name_key(room.name) == key) is some(found) {
      return found
    }
  }

  fail NoSuchRoom { name }
}

pub fn House.hold(edit self, room: Room, step: Step) {
  require room.min_step <= step <= room.max_step

  @systems[room.system].rooms[room.index].held_step = step
}

// Returns the house with a mode's targets in place of its own. It has no modes itself, since theirs
// were worked out from Normal's targets.
pub fn House.in_mode(self, mode: Mode) -> House {
  claim result.modes.is_empty()

  // Nothing else changes, so neither do the tolerance, the motors' limits and the holds.
  claim result.systems.size == @systems.size
  claim every at, system in @systems {
    identical(result.systems[at], system.with_targets(mode.targets[at]))
  }

  House {
    name: @name,
    systems: @systems.map(system => system.with_targets(mode.targets[system.index])),
  }
}

fn System.with_targets(self, targets: [Target]) -> System {
  claim identical(result, System { ..self, rooms: result.rooms })
  claim result.rooms.size == @rooms.size
  claim every at, room in @rooms { result.rooms[at] == Room { ..room, target: targets[at] } }

  System { ..self, rooms: @rooms.map(room => Room { ..room, target: targets[room.index] }) }
}
