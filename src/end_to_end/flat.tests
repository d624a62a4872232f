// Writes the plan of a small flat, in JSON. Each argument is the plan's field of that name, and one
// that's none is left out, so that the program's own default applies.
import server/scenarios { CommandResult, run_command }
import ../plan { Flow }

// Runs the command on a flat. `modes` is the items of the plan's list, in JSON.
pub fn run(
  systems: [Text],
  options: Str = "",
  modes: Str = "",
  tolerance_percent: Int? = none,
) -> CommandResult {
  run_command("- --speedup 100000 {options}", input: house(systems, modes, tolerance_percent))
}

pub fn house(systems: [Text], modes: Str = "", tolerance_percent: Int? = none) -> Text {
  """
    \{"name": "Flat", {optional_field("tolerance_percent", tolerance_percent)}
      "modes": [{modes}], "systems": [{systems.join(", ")}]}
    """
}

pub fn system(name: Str, fan: Str, rooms: [Text]) -> Text {
  """
    \{"name": "{name}", "fan": {fan}, "ducts": [{rooms.join(", ")}]}
    """
}

pub fn fan(min_speed: Int, max_speed: Int, start_speed: Int) -> Text {
  """
    \{"max_pressure": 2000, "max_flow": 500,
      "min_speed": {min_speed}, "max_speed": {max_speed}, "start_speed": {start_speed}}
    """
}

// A room with its own duct from the fan. With a `min_step` of 50, its valve can't move.
pub fn room(
  name: Str,
  length: Int,
  target: Flow,
  min_step: Int,
  max_step: Int? = none,
  start_step: Int? = none,
) -> Text {
  """
    \{"length": {length}, "diameter": 75, "room": \{"name": "{name}", "min_step": {min_step},
      {optional_field("max_step", max_step)} {optional_field("start_step", start_step)}
      "target": {target}}}
    """
}

fn optional_field(name: Str, value: Int?) -> Text {
  if value is some(given) { "\"{name}\": {given}," } else { "" }
}
