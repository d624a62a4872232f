// What the installer reads: a line after each round, and a room-by-room sheet of each mode's last
// one.
import unicode
import ./attempt { Attempt, Reason }
import ./balancing { Run }
import ./history { History }
import ./house { House, Room, System }
import ./judging { Level }
import ./modes { normal_name }
import ./plan { Flow, Target }
import ./visits { Progress, Visit }

const alignments: List<unicode.Align> = [:left, :right, :right, :right, :right]

pub fn progress(round: Progress, names_mode: Bool) -> Text {
  attempts = round.run.attempts
  parts = round.home.systems.map(system => match attempts[system.index].history.latest().readings {
    :steady(flows) => {
      within = flows.size - judging.rooms_off_target(system, flows).size
      "{system.name} {within}/{flows.size} within tolerance"
    }
    :unsteady(_) => "{system.name} didn't settle"
  })

  mode = if names_mode { " ({round.mode})" } else { "" }
  "round {round.number}{mode}: {parts.join(", ")}"
}

pub fn format(home: House, visit: Visit) -> Text {
  // It opens with the verdict on all the modes, and then has each mode's own part.
  claim if visit.is_balanced(home) {
    result.starts_with("{home.name}: balanced after ")
  } else {
    result.starts_with("{home.name}: NOT BALANCED after ")
  }

  claim result.ends_with(normal_part(home, visit) + other_parts(home, visit))

  rounds = visit.rounds().with_noun("round", "rounds")
  "{home.name}: {verdict(visit.is_balanced(home))} after {rounds}\n"
    + normal_part(home, visit)
    + other_parts(home, visit)
}

fn verdict(is_balanced: Bool) -> Str {
  if is_balanced { "balanced" } else { "NOT BALANCED" }
}

fn normal_part(home: House, visit: Visit) -> Text {
  claim if not home.modes.is_empty() {
    if visit.normal.is_balanced(home) {
      result.starts_with("\nMode Normal: balanced\n")
    } else {
      result.starts_with("\nMode Normal: NOT BALANCED\n")
    }
  }

  claim result.bytes.ends_with(range_list(0, home.systems.size).flat_map(at => {
    ['\n'] + section(home.systems[at], visit.normal.attempts[at], :normal).bytes
  }))

  body = sections(home, visit.normal, List.filled(home.systems.size, Standing.normal))
  if home.modes.is_empty() { return body }
  mode_heading(normal_name, verdict(visit.normal.is_balanced(home))) + body
}

fn other_parts(home: House, visit: Visit) -> Text {
  claim result.bytes
    == range_list(0, home.modes.size).flat_map(mode => mode_part(home, visit, mode).bytes)

  var text = ""
  for mode in 0..home.modes.size { text.add(mode_part(home, visit, mode)) }
  text
}

fn mode_part(home: House, visit: Visit, mode: Size) -> Text {
  claim if mode >= visit.others.size {
    result == "\nMode {home.modes[mode].name}: not tried\n"
  } else if visit.is_mode_balanced(home, mode) {
    result.starts_with("\nMode {home.modes[mode].name}: balanced\n")
  } else {
    result.starts_with("\nMode {home.modes[mode].name}: NOT BALANCED\n")
  }

  // Each system is shown with this mode's targets and rounds.
  claim if mode < visit.others.size {
    result.bytes.ends_with(range_list(0, home.systems.size).flat_map(at => {
      system = home.in_mode(home.modes[mode]).systems[at]
      ['\n'] + section(system, visit.others[mode].attempts[at], standing_of(visit, mode, at)).bytes
    }))
  }

  name = home.modes[mode].name
  run = visit.others.get(mode) else return mode_heading(name, "not tried")
  standings = List.filled_by(home.systems.size, at => standing_of(visit, mode, at))
  mode_heading(name, verdict(visit.is_mode_balanced(home, mode)))
    + sections(home.in_mode(home.modes[mode]), run, standings)
}

fn mode_heading(name: Str, outcome: Str) -> Text { "\nMode {name}: {outcome}\n" }

// One mode's sections, given the house with that mode's targets, and each system's standing.
fn sections(home: House, run: Run, standings: [Standing]) -> Text {
  claim result.bytes == range_list(0, home.systems.size).flat_map(at => {
    ['\n'] + section(home.systems[at], run.attempts[at], standings[at]).bytes
  })

  var text = ""
  for at, system in home.systems {
    text.add("\n{section(system, run.attempts[at], standings[at])}")
  }

  text
}

// The house is left at Normal's settings. Another mode's can be gone back to, or can't.
type Standing = normal | within_reach | out_of_reach

fn standing_of(visit: Visit, mode: Int, system: Int) -> Standing {
  claim result == if visit.can_reach(mode, system) { :within_reach } else { :out_of_reach }

  if visit.can_reach(mode, system) { :within_reach } else { :out_of_reach }
}

fn section(system: System, attempt: Attempt, standing: Standing) -> Text {
  claim result.starts_with(
    heading(system, attempt.history)
      + unicode.format_table(rows(system, attempt.history), alignments)
  )

  // A system that was given up on, and is still off target, ends with the reason that it was given.
  claim if attempt.abandoned is some(reason)
      and not judging.every_room_is_within(system, attempt.history.latest()) {
    result.ends_with(
      "Abandoned, because {explain(reason)}.\n" + match standing {
        :normal => "{where_left(system, attempt.history)}\n"
        :within_reach => ""
        :out_of_reach => "These settings can no longer be reached.\n"
      }
    )
  }

  claim if standing == :out_of_reach {
    result.ends_with("These settings can no longer be reached.\n")
  }

  var text = heading(system, attempt.history)
  text.add(unicode.format_table(rows(system, attempt.history), alignments))
  if attempt.abandoned is some(reason)
      and not judging.is_on_target(system, attempt.history.latest()) {
    text.add("Abandoned, because {explain(reason)}.\n")
    if standing == :normal { text.add("{where_left(system, attempt.history)}\n") }
  }

  if standing == :out_of_reach { text.add("These settings can no longer be reached.\n") }
  text
}

fn heading(system: System, past: History) -> Text {
  claim if past.is_stuck(:fan) {
    result.starts_with("{system.name}: fan stuck at {past.latest().reached.speed}%")
  } else {
    result.starts_with("{system.name}: fan at {past.latest().reached.speed}%")
  }

  speed = past.latest().reached.speed
  fan = if past.is_stuck(:fan) { "fan stuck" } else { "fan" }
  "{system.name}: {fan} at {speed}%, tolerance ±{system.tolerance}%\n"
}

fn rows(system: System, past: History) -> List<List<Text>> {
  // Below the titles, every room has a row.
  claim result.size == 1 + system.rooms.size
  claim every at, room in system.rooms { result[1 + at] == row(system, room, past) }

  var all: List<List<Text>> = [
    ["Room", "Target m³/h", "Flow m³/h", "Error", "Valve", "Result", "Notes"],
  ]
  for room in system.rooms { all.push(row(system, room, past)) }
  all
}

fn where_left(system: System, past: History) -> Str {
  claim result.starts_with("Left at the best")
    == (past.best(system) is some(best) and best.reached == past.latest().reached)

  best = past.best(system) else return "There are no measured settings to go back to."
  if best.reached == past.latest().reached {
    "Left at the best measured settings that can still be reached."
  } else {
    "NOT left at the best measured settings, because a stuck motor kept slipping."
  }
}

table explain(reason: Reason) -> Str {
  :no_better_settings => "no better settings were found"
  :swinging           => "the corrections kept swinging back and forth"
  :unsteady           => "the readings didn't settle"
  :out_of_rounds      => "the rounds ran out"
  :interrupted        => "the run was interrupted"
}

table describe(level: Level) -> Str {
  :low  => "LOW"
  :ok   => "ok"
  :high => "HIGH"
}

fn row(system: System, room: Room, past: History) -> List<Text> {
  spec latest = past.latest()
  claim result.size >= 6 and result[0] == room.name and result[1] == "{room.target}"

  // The flow and the result are the last round's, and a room with no reading never passes.
  claim if latest.readings is :steady(flows) {
    result[2] == "{flows[room.index]}"
      and result[3] == percent_off(flows[room.index], room.target)
      and (result[5] == "ok") == judging.is_within(flows[room.index], room.target, system.tolerance)
      and (result[5] == "LOW") == judging.is_low(flows[room.index], room.target, system.tolerance)
  } else {
    result[2] == "-" and result[5] == "NO READING"
  }

  // The step is where the valve was found, and not where it was sent.
  claim result[4] == "{latest.reached.steps[room.index]}/{room.max_step}"
  claim (result.size > 6 and result[6].starts_with("valve stuck"))
    == past.is_stuck(:valve(room.index))

  // Only "valve stuck" comes before "held".
  claim (room.held_step is not none)
    == (result.size > 6
      and (result[6].starts_with("held") or result[6].starts_with("valve stuck, held")))

  // A room whose valve is stuck or held is never said to have swung.
  claim if past.is_stuck(:valve(room.index)) or room.held_step is not none {
    not result[6].contains("swung")
  }

  valve = "{past.latest().reached.steps[room.index]}/{room.max_step}"
  var cells: List<Text> = [room.name, "{room.target}"]
  match past.latest().readings {
    :steady(flows) => {
      flow = flows[room.index]
      level = judging.level(flow, room.target, system.tolerance)
      cells.append(["{flow}", percent_off(flow, room.target), valve, describe(level)])
    }
    :unsteady(_) => cells.append(["-", "-", valve, "NO READING"])
  }

  notes = notes_on(system, room, past)
  if not notes.is_empty() { cells.push(notes.join(", ")) }
  cells
}

// Returns a room's notes, in the order that they're printed.
fn notes_on(system: System, room: Room, past: History) -> List<Str> {
  step = past.latest().reached.steps[room.index]
  var notes = List<Str>()
  if past.is_stuck(:valve(room.index)) { notes.push("valve stuck") }
  if room.is_held() { notes.push("held") }
  if step < room.min_step { notes.push("below its minimum step") }
  if past.has_swung(system, room) { notes.push("swung back and forth") }
  if past.latest().readings is :steady(flows) {
    level = judging.level(flows[room.index], room.target, system.tolerance)
    if level == :high and step == room.min_step { notes.push("at its minimum step") }
    if level == :low and step == room.max_step { notes.push("fully open") }
  }

  if past.latest().readings is :unsteady(rooms) and rooms.has(room.index) {
    notes.push("didn't settle")
  }

  notes
}

type PrintedError = Decimal(1)  // in percent of a room's target

// This rounds away from zero, so that a room that's just out of tolerance doesn't look within it.
fn percent_off(flow: Flow, target: Target) -> Text {
  size = PrintedError.from_ratio((flow - target).abs().units * 100, target.units, :up)
    else panic("a flow is at most the fan's")
  sign = if flow < target { "-" } else if flow > target { "+" } else { "" }
  "{sign}{size}%"
}
