// What the installer reads: a line after each round, and a room-by-room sheet of the last one.
import unicode
import ./attempt { Attempt, Reason }
import ./balancing { Run }
import ./history { History }
import ./house { House, Room, System }
import ./judging { Level }
import ./plan { Flow, Target }

type Percent = Decimal(1)

const alignments: List<unicode.Align> = [:left, :right, :right, :right, :right]

pub fn progress(home: House, run: Run) -> Text {
  parts = home.systems.map(system => match run.attempts[system.index].history.latest().readings {
    :steady(flows) => {
      within = flows.size - judging.rooms_off_target(system, flows).size
      "{system.name} {within}/{flows.size} within tolerance"
    }
    :unsteady(_) => "{system.name} didn't settle"
  })

  "round {run.rounds}: {parts.join(", ")}"
}

pub fn format(home: House, run: Run) -> Text {
  // It opens with the verdict on the last round, and then has each system's own section.
  claim if run.is_balanced(home) {
    result.starts_with("{home.name}: balanced after ")
  } else {
    result.starts_with("{home.name}: NOT BALANCED after ")
  }

  claim result.bytes.ends_with(
    range_list(0, home.systems.size)
      .flat_map(at => ['\n'] + section(home.systems[at], run.attempts[at]).bytes)
  )

  verdict = if run.is_balanced(home) { "balanced" } else { "NOT BALANCED" }
  var sheet = "{home.name}: {verdict} after {run.rounds.with_noun("round", "rounds")}\n"
  for at, system in home.systems { sheet.add("\n{section(system, run.attempts[at])}") }
  sheet
}

fn section(system: System, attempt: Attempt) -> Text {
  claim result.starts_with(
    heading(system, attempt.history)
      + unicode.format_table(rows(system, attempt.history), alignments)
  )

  // A system that was given up on, and is still off target, ends with the reason that it was given.
  claim if attempt.abandoned is some(reason)
      and not judging.every_room_is_within(system, attempt.history.latest()) {
    result.ends_with(
      "Abandoned, because {explain(reason)}.\n{where_left(system, attempt.history)}\n"
    )
  }

  var text = heading(system, attempt.history)
  text.add(unicode.format_table(rows(system, attempt.history), alignments))
  if attempt.abandoned is some(reason)
      and not judging.is_on_target(system, attempt.history.latest()) {
    text.add("Abandoned, because {explain(reason)}.\n")
    text.add("{where_left(system, attempt.history)}\n")
  }

  text
}

fn heading(system: System, past: History) -> Text {
  claim if past.is_fan_stuck() {
    result.starts_with("{system.name}: fan stuck at {past.latest().reached.speed}%")
  } else {
    result.starts_with("{system.name}: fan at {past.latest().reached.speed}%")
  }

  speed = past.latest().reached.speed
  fan = if past.is_fan_stuck() { "fan stuck" } else { "fan" }
  "{system.name}: {fan} at {speed}%, tolerance ±{system.tolerance}%\n"
}

fn rows(system: System, past: History) -> List<List<Text>> {
  // Below the titles, every room has a row.
  claim result.size == 1 + system.rooms.size
  claim every at, room in system.rooms { result[1 + at] == row(system, room, past) }

  var all: List<List<Text>> = [
    ["Room", "Target m³/h", "Flow m³/h", "Error", "Valve", "Result", "Notes"],
  ]
  for room in system.rooms { all.push(row(system, room, past)) }
  all
}

fn where_left(system: System, past: History) -> Str {
  claim result.starts_with("Left at the best")
    == (past.best(system) is some(best) and best.reached == past.latest().reached)

  best = past.best(system) else return "There are no measured settings to go back to."
  if best.reached == past.latest().reached {
    "Left at the best measured settings that can still be reached."
  } else {
    "NOT left at the best measured settings, because a stuck motor kept slipping."
  }
}

table explain(reason: Reason) -> Str {
  :no_better_settings => "no better settings were found"
  :swinging           => "the corrections kept swinging back and forth"
  :unsteady           => "the readings didn't settle"
  :out_of_rounds      => "the rounds ran out"
  :interrupted        => "the run was interrupted"
}

table describe(level: Level) -> Str {
  :low  => "LOW"
  :ok   => "ok"
  :high => "HIGH"
}

fn row(system: System, room: Room, past: History) -> List<Text> {
  spec latest = past.latest()
  claim result.size >= 6 and result[0] == room.name and result[1] == "{room.target}"

  // The flow and the result are the last round's, and a room with no reading never passes.
  claim if latest.readings is :steady(flows) {
    result[2] == "{flows[room.index]}"
      and result[3] == percent_off(flows[room.index], room.target)
      and (result[5] == "ok") == judging.is_within(flows[room.index], room.target, system.tolerance)
      and (result[5] == "LOW") == judging.is_low(flows[room.index], room.target, system.tolerance)
  } else {
    result[2] == "-" and result[5] == "NO READING"
  }

  // The step is where the valve was found, and not where it was sent.
  claim result[4] == "{latest.reached.steps[room.index]}/{room.max_step}"
  claim (result.size > 6 and result[6].starts_with("valve stuck")) == past.is_stuck(room.index)

  // A room whose valve is stuck is never said to have swung.
  claim if past.is_stuck(room.index) { not result[6].contains("swung") }

  step = past.latest().reached.steps[room.index]
  valve = "{step}/{room.max_step}"
  var cells: List<Text> = [room.name, "{room.target}"], notes = List<Str>()
  if past.is_stuck(room.index) { notes.push("valve stuck") }
  if step < room.min_step { notes.push("below its minimum step") }
  if past.has_swung(system, room) { notes.push("swung back and forth") }

  match past.latest().readings {
    :steady(flows) => {
      flow = flows[room.index]
      level = judging.level(flow, room.target, system.tolerance)
      cells.append(["{flow}", percent_off(flow, room.target), valve, describe(level)])
      if level == :high and step == room.min_step { notes.push("at its minimum step") }
      if level == :low and step == room.max_step { notes.push("fully open") }
    }
    :unsteady(rooms) => {
      cells.append(["-", "-", valve, "NO READING"])
      if rooms.has(room.index) { notes.push("didn't settle") }
    }
  }

  if not notes.is_empty() { cells.push(notes.join(", ")) }
  cells
}

// This rounds away from zero, so that a room that's just out of tolerance doesn't look within it.
fn percent_off(flow: Flow, target: Target) -> Text {
  size = Percent.from_ratio((flow - target).abs().units * 100, target.units, :up)
    else panic("a flow is at most the fan's")
  sign = if flow < target { "-" } else if flow > target { "+" } else { "" }
  "{sign}{size}%"
}
