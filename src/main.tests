// These tests run the real main on a simulated machine.
import unix
import server/scenarios { CommandResult, becomes_true, run_command, start_command }
import ./end_to_end/flat
import ./plan { Flow }
import ./samples { cottage_json }

const modes_json: Str = embed "../examples/cottage-modes.json"

fn with_tool(scene: fn()) {
  files = [("cottage.json", cottage_json.bytes), ("cottage-modes.json", modes_json.bytes)]
  scenarios.run(main, autostart: false, files: files, scene)
}

const balanced_sheet = """
  Alder Cottage: balanced after 4 rounds

  Supply: fan at 58%, tolerance ±5%
  Room          Target m³/h  Flow m³/h  Error  Valve  Result  Notes
  Living room          55.0       54.7  -0.6%  28/50  ok
  Study                20.0       19.5  -2.5%  16/50  ok
  Main bedroom         40.0       39.9  -0.3%  48/50  ok
  Nursery              25.0       26.0  +4.0%  24/50  ok      swung back and forth

  Extract: fan at 55%, tolerance ±5%
  Room      Target m³/h  Flow m³/h  Error  Valve  Result  Notes
  Kitchen          65.0       66.2  +1.9%  37/50  ok
  Bathroom         50.0       50.6  +1.2%  50/50  ok
  Utility          25.0       23.9  -4.4%  20/50  ok

  """

test "the cottage is balanced, from a file or from standard input, at any speed" with scenarios {
  with_tool(() => {
    balanced = run_command("cottage.json")
    expect balanced.exit_code == 0 and balanced.stdout == balanced_sheet
    expect run_command("- --speedup 1000000", input: cottage_json) == balanced
  })
}

test "a run that's abandoned exits with 1" with scenarios {
  with_tool(() => {
    abandoned = run_command("cottage.json --rounds 1")
    expect abandoned.exit_code == 1
    expect abandoned.stdout.starts_with("Alder Cottage: NOT BALANCED after 1 round\n")
    expect abandoned.stdout.count("Abandoned, because the rounds ran out.\nLeft at the best") == 2
  })
}

const unsteady_sheet = """
  Alder Cottage: NOT BALANCED after 1 round

  Supply: fan at 50%, tolerance ±5%
  Room          Target m³/h  Flow m³/h   Error  Valve  Result  Notes
  Living room          55.0       50.5   -8.2%  50/50  LOW     fully open
  Study                20.0       35.9  +79.5%  50/50  HIGH
  Main bedroom         40.0       24.7  -38.3%  50/50  LOW     fully open
  Nursery              25.0       30.6  +22.4%  50/50  HIGH
  Abandoned, because the rounds ran out.
  Left at the best measured settings that can still be reached.

  Extract: fan at 50%, tolerance ±5%
  Room      Target m³/h  Flow m³/h  Error  Valve  Result      Notes
  Kitchen          65.0          -      -  50/50  NO READING
  Bathroom         50.0          -      -  50/50  NO READING
  Utility          25.0          -      -  50/50  NO READING  didn't settle
  Abandoned, because the readings didn't settle.
  There are no measured settings to go back to.

  """

test "unsteady readings in the last round aren't blamed on the rounds" with scenarios {
  with_tool(() => {
    abandoned = run_command("cottage.json --rounds 1 --gusty Utility")
    expect abandoned.exit_code == 1 and abandoned.stdout == unsteady_sheet
  })
}

test "a sheet that's lost exits with 3" with scenarios {
  with_tool(() => {
    process = start_command("cottage.json --rounds 1")
    process.close_output()
    expect process.wait_for_exit(1m) == 3
  })
}

test "a bad option exits with 2, and prints no sheet" with scenarios {
  option = each("--rounds 0", "--speedup 0", "--fast")
  with_tool(() => {
    refused = run_command("cottage.json {option}")
    expect refused.exit_code == 2 and refused.stdout == ""
  })
}

test "a plan that can't be used exits with 2" with scenarios {
  with_tool(() => {
    expect run_command("x")
      == CommandResult { exit_code: 2, stderr: "airbalance: \"x\": no such file or folder\n" }
    expect run_command("-", input: cottage_json.replace("Study", "Kitchen"))
      == CommandResult { exit_code: 2, stderr: "airbalance: the name Kitchen is used twice\n" }
  })
}

fn sheet_line(arguments: Str, room: Str) -> Text {
  lines = run_command("cottage.json {arguments}").stdout
    .lines()
    .map(line => line.words().list().join(" "))
  lines.first_where(line => line.starts_with(room)) else panic("every room is on the sheet")
}

test "each simulated fault shows on the sheet" with scenarios {
  with_tool(() => {
    expect sheet_line("--stuck study", "Study").ends_with("50/50 HIGH valve stuck")
    expect sheet_line("--jams Study --touchy Study", "Study").ends_with("LOW valve stuck")
    expect sheet_line("--touchy Study", "Study").ends_with("swung back and forth")
    expect sheet_line("--sticky Study", "Study").ends_with("ok")
    expect sheet_line("--gusty Utility", "Utility")
      == "Utility 25.0 - - 50/50 NO READING didn't settle"
    expect sheet_line("--gusty Utility", "Kitchen") == "Kitchen 65.0 - - 50/50 NO READING"
    expect run_command("cottage.json --stuck Attic")
      == CommandResult { exit_code: 2, stderr: "airbalance: the plan has no room named Attic\n" }
  })
}

const three_stuck = `cottage.json --stuck Study --stuck Nursery --stuck "Living room"`

test "valves that never moved aren't said to have swung" with scenarios {
  with_tool(() => {
    printed = run_command(three_stuck).stdout
    expect printed.count("valve stuck") == 3 and not printed.contains("swung")
    expect printed.contains("Abandoned, because no better settings were found.")
  })
}

test "a room isn't starved to put right those that have too much" with scenarios {
  with_tool(() => {
    printed = run_command(three_stuck).stdout
    expect printed.count("HIGH    valve stuck") == 3 and not printed.contains("LOW")
  })
}

// Runs two rounds on a flat whose valves can't move, so that only the fan's speed is chosen.
// Expects it to be abandoned, and returns the rest of the sheet.
fn fan_choice(fan: Str, bedroom: Flow, store: Flow, tolerance_percent: Int? = none) -> Text {
  supply = flat.system("Supply", fan, [
    flat.room("Bedroom", length: 9, target: bedroom, min_step: 50),
    flat.room("Store", length: 8, target: store, min_step: 50),
  ])
  ended = flat.run([supply], "--rounds 2", tolerance_percent: tolerance_percent)
  opening = "Flat: NOT BALANCED after 2 rounds\n\n"
  ending = "\nAbandoned, because the rounds ran out.\n"
    + "Left at the best measured settings that can still be reached.\n"
  expect ended.exit_code == 1
  expect ended.stdout.starts_with(opening) and ended.stdout.ends_with(ending)
  ended.stdout.trim_prefix(opening).trim_suffix(ending)
}

test "the fewest points come before the rooms out of tolerance, and the error" with scenarios {
  with_tool(() => {
    expect fan_choice(flat.fan(min_speed: 8, max_speed: 16, start_speed: 8), bedroom: 30, store: 16)
      == """
        Supply: fan at 16%, tolerance ±5%
        Room     Target m³/h  Flow m³/h   Error  Valve  Result  Notes
        Bedroom         30.0       30.0    0.0%  50/50  ok
        Store           16.0       31.8  +98.8%  50/50  HIGH    at its minimum step
        """

    expect fan_choice(flat.fan(min_speed: 8, max_speed: 15, start_speed: 8), bedroom: 34, store: 16)
      == """
        Supply: fan at 15%, tolerance ±5%
        Room     Target m³/h  Flow m³/h   Error  Valve  Result  Notes
        Bedroom         34.0       28.1  -17.4%  50/50  LOW     fully open
        Store           16.0       29.8  +86.3%  50/50  HIGH    at its minimum step
        """
  })
}

test "more air is only worth a HIGH room if it saves a point" with scenarios {
  with_tool(() => {
    expect fan_choice(
      flat.fan(min_speed: 15, max_speed: 16, start_speed: 16),
      bedroom: 34.5,
      store: 29.5,
    ) == """
      Supply: fan at 15%, tolerance ±5%
      Room     Target m³/h  Flow m³/h   Error  Valve  Result  Notes
      Bedroom         34.5       28.1  -18.6%  50/50  LOW     fully open
      Store           29.5       29.8   +1.1%  50/50  ok
      """

    expect fan_choice(
      flat.fan(min_speed: 15, max_speed: 16, start_speed: 15),
      bedroom: 37.5,
      store: 29.5,
    ) == """
      Supply: fan at 16%, tolerance ±5%
      Room     Target m³/h  Flow m³/h   Error  Valve  Result  Notes
      Bedroom         37.5       30.0  -20.0%  50/50  LOW     fully open
      Store           29.5       31.8   +7.8%  50/50  HIGH    at its minimum step
      """
  })
}

test "each round is reported on standard error" with scenarios {
  with_tool(() => {
    expect run_command("cottage.json --rounds 1 --gusty Utility").stderr
      == "round 1: Supply 0/4 within tolerance, Extract didn't settle\n"
  })
}

test "a signal ends the run at the best settings, with a sheet" with scenarios {
  (signal, exit_code) =
    each((unix.SignalKind.int, 130), (unix.SignalKind.term, 143), (unix.SignalKind.hup, 129))
  with_tool(() => {
    // These valves make the second round worse than the first.
    process = start_command("cottage.json --speedup 1 --touchy Utility --touchy Kitchen")
    expect becomes_true(1m, () => process.stderr().contains("round 1"))
    process.signal(signal)
    expect process.wait_for_exit(10m) == exit_code

    printed = process.stdout()
    expect printed.starts_with("Alder Cottage: NOT BALANCED after 3 rounds\n")
    expect printed.cut_text("Extract: fan at 50%").1 is some(extract)
      and extract.count("50/50") == 3
      and extract.contains("Abandoned, because the run was interrupted.")
  })
}

// It starts on its Normal targets, and only its fan can move.
fn supply_with_fixed_valves() -> Text {
  flat.system("Supply", flat.fan(min_speed: 5, max_speed: 16, start_speed: 12), [
    flat.room("Bedroom", length: 9, target: 22.5, min_step: 50),
    flat.room("Store", length: 8, target: 23.8, min_step: 50),
  ])
}

test "each mode is balanced on its own targets, and the house is put back" with scenarios {
  with_tool(() => {
    supply = supply_with_fixed_valves()
    modes = `{"name": "Boost", "percent": 133},`
      + `{"name": "Away", "percent": 50, "targets": {"store": 12}}`
    ended = flat.run([supply], modes: modes)
    expect ended.exit_code == 0 and ended.stdout == """
      Flat: balanced after 6 rounds

      Mode Normal: balanced

      Supply: fan at 12%, tolerance ±5%
      Room     Target m³/h  Flow m³/h  Error  Valve  Result  Notes
      Bedroom         22.5       22.5   0.0%  50/50  ok
      Store           23.8       23.8   0.0%  50/50  ok

      Mode Boost: balanced

      Supply: fan at 16%, tolerance ±5%
      Room     Target m³/h  Flow m³/h  Error  Valve  Result  Notes
      Bedroom         29.9       30.0  +0.4%  50/50  ok
      Store           31.7       31.8  +0.4%  50/50  ok

      Mode Away: balanced

      Supply: fan at 6%, tolerance ±5%
      Room     Target m³/h  Flow m³/h  Error  Valve  Result  Notes
      Bedroom         11.3       11.3   0.0%  50/50  ok
      Store           12.0       11.9  -0.9%  50/50  ok

      """

    expect ended.stderr == """
      round 1 (Normal): Supply 2/2 within tolerance
      round 2 (Boost): Supply 0/2 within tolerance
      round 3 (Boost): Supply 2/2 within tolerance
      round 4 (Away): Supply 0/2 within tolerance
      round 5 (Away): Supply 2/2 within tolerance
      round 6 (Normal): Supply 2/2 within tolerance

      """
  })
}

test "each mode has its own rounds" with scenarios {
  with_tool(() => {
    supply = supply_with_fixed_valves()
    modes = `{"name": "Boost", "percent": 160}`
    ended = flat.run([supply], "--rounds 2", modes)
    expect ended.exit_code == 1 and ended.stdout == """
      Flat: NOT BALANCED after 4 rounds

      Mode Normal: balanced

      Supply: fan at 12%, tolerance ±5%
      Room     Target m³/h  Flow m³/h  Error  Valve  Result  Notes
      Bedroom         22.5       22.6  +0.5%  50/50  ok
      Store           23.8       23.8   0.0%  50/50  ok

      Mode Boost: NOT BALANCED

      Supply: fan at 16%, tolerance ±5%
      Room     Target m³/h  Flow m³/h   Error  Valve  Result  Notes
      Bedroom         36.0       30.0  -16.7%  50/50  LOW     fully open
      Store           38.1       31.8  -16.6%  50/50  LOW     fully open
      Abandoned, because the rounds ran out.

      """
  })
}

test "a valve that's found stuck in one mode is named in all" with scenarios {
  with_tool(() => {
    extract = flat.system("Extract", flat.fan(min_speed: 10, max_speed: 10, start_speed: 10), [
      flat.room("Kitchen", length: 2, target: 19.5, min_step: 1, max_step: 2, start_step: 1),
    ])
    modes = `{"name": "Boost", "targets": {"Kitchen": 29}}`
    ended = flat.run([extract], "--rounds 2 --stuck Kitchen", modes)
    expect ended.exit_code == 1 and ended.stdout == """
      Flat: NOT BALANCED after 4 rounds

      Mode Normal: balanced

      Extract: fan at 10%, tolerance ±5%
      Room     Target m³/h  Flow m³/h  Error  Valve  Result  Notes
      Kitchen         19.5       19.5   0.0%    1/2  ok      valve stuck

      Mode Boost: NOT BALANCED

      Extract: fan at 10%, tolerance ±5%
      Room     Target m³/h  Flow m³/h   Error  Valve  Result  Notes
      Kitchen         29.0       19.5  -32.8%    1/2  LOW     valve stuck
      Abandoned, because the rounds ran out.

      """
  })
}

test "Normal is corrected again if a valve can't go back" with scenarios {
  with_tool(() => {
    extract = flat.system("Extract", flat.fan(min_speed: 8, max_speed: 12, start_speed: 12), [
      flat.room("Kitchen", length: 2, target: 23.3, min_step: 1, max_step: 2, start_step: 1),
    ])
    modes = `{"name": "Boost", "targets": {"Kitchen": 34.7}}`
    ended = flat.run([extract], "--jams Kitchen", modes)
    expect ended.exit_code == 0 and ended.stdout == """
      Flat: balanced after 5 rounds

      Mode Normal: balanced

      Extract: fan at 8%, tolerance ±5%
      Room     Target m³/h  Flow m³/h  Error  Valve  Result  Notes
      Kitchen         23.3       23.1  -0.9%    2/2  ok      valve stuck

      Mode Boost: balanced

      Extract: fan at 12%, tolerance ±5%
      Room     Target m³/h  Flow m³/h  Error  Valve  Result  Notes
      Kitchen         34.7       34.7   0.0%    2/2  ok      valve stuck

      """
  })
}

test "a mode isn't balanced if a valve has since jammed somewhere else" with scenarios {
  with_tool(() => {
    extract = flat.system("Extract", flat.fan(min_speed: 8, max_speed: 12, start_speed: 8), [
      flat.room("Kitchen", length: 2, target: 23.3, min_step: 1, max_step: 2, start_step: 2),
    ])
    modes = `{"name": "Boost", "targets": {"Kitchen": 34.7}},`
      + `{"name": "Night", "targets": {"Kitchen": 15.6}}`
    ended = flat.run([extract], "--jams Kitchen", modes)
    expect ended.exit_code == 1 and ended.stdout == """
      Flat: NOT BALANCED after 7 rounds

      Mode Normal: balanced

      Extract: fan at 12%, tolerance ±5%
      Room     Target m³/h  Flow m³/h  Error  Valve  Result  Notes
      Kitchen         23.3       23.4  +0.5%    1/2  ok      valve stuck

      Mode Boost: NOT BALANCED

      Extract: fan at 12%, tolerance ±5%
      Room     Target m³/h  Flow m³/h  Error  Valve  Result  Notes
      Kitchen         34.7       34.7   0.0%    2/2  ok      valve stuck
      These settings can no longer be reached.

      Mode Night: balanced

      Extract: fan at 8%, tolerance ±5%
      Room     Target m³/h  Flow m³/h  Error  Valve  Result  Notes
      Kitchen         15.6       15.6   0.0%    1/2  ok      valve stuck

      """
  })
}

test "the other modes are tried after Normal fails" with scenarios {
  with_tool(() => {
    extract = flat.system("Extract", flat.fan(min_speed: 8, max_speed: 12, start_speed: 10), [
      flat.room("Kitchen", length: 2, target: 19.5, min_step: 1, max_step: 2, start_step: 1),
    ])
    modes = `{"name": "Boost", "percent": 133}`
    ended = flat.run([supply_with_fixed_valves(), extract], "--gusty Kitchen", modes)
    expect ended.exit_code == 1 and ended.stdout == """
      Flat: NOT BALANCED after 4 rounds

      Mode Normal: NOT BALANCED

      Supply: fan at 12%, tolerance ±5%
      Room     Target m³/h  Flow m³/h  Error  Valve  Result  Notes
      Bedroom         22.5       22.6  +0.5%  50/50  ok
      Store           23.8       23.8   0.0%  50/50  ok

      Extract: fan at 10%, tolerance ±5%
      Room     Target m³/h  Flow m³/h  Error  Valve  Result      Notes
      Kitchen         19.5          -      -    1/2  NO READING  didn't settle
      Abandoned, because the readings didn't settle.
      There are no measured settings to go back to.

      Mode Boost: NOT BALANCED

      Supply: fan at 16%, tolerance ±5%
      Room     Target m³/h  Flow m³/h  Error  Valve  Result  Notes
      Bedroom         29.9       30.0  +0.4%  50/50  ok
      Store           31.7       31.8  +0.4%  50/50  ok

      Extract: fan at 10%, tolerance ±5%
      Room     Target m³/h  Flow m³/h  Error  Valve  Result      Notes
      Kitchen         25.9          -      -    1/2  NO READING  didn't settle
      Abandoned, because the readings didn't settle.

      """
  })
}

test "a bad mode exits with 2, and names the room" with scenarios {
  (mode, room) = each(
    (`{"name": "Boost", "targets": {"Attic": 40}}`, "Attic"),
    (`{"name": "Away", "percent": 4}`, "Bedroom"),
    (`{"name": "Away", "targets": {"Store": 0.9}}`, "Store"),
    (`{"name": "Away", "targets": {"Store": 9, "Store": 9}}`, "Store"),
  )
  with_tool(() => {
    refused = flat.run([supply_with_fixed_valves()], modes: mode)
    expect refused.exit_code == 2 and refused.stdout == "" and refused.stderr.contains(room)
  })
}

test "an empty list of modes changes nothing" with scenarios {
  with_tool(() => {
    plan = cottage_json.replace(`"systems":`, `"modes": [], "systems":`)
    expect run_command("-", input: plan) == run_command("cottage.json")
  })
}

fn verdicts(printed: Str) -> List<Str> {
  printed.lines().filter(line => line.starts_with("Mode ") or line.starts_with("Alder"))
}

test "the example with boost and night modes is balanced" with scenarios {
  with_tool(() => {
    balanced = run_command("cottage-modes.json")
    expect balanced.exit_code == 0
      and verdicts(balanced.stdout) == [
        "Alder Cottage: balanced after 10 rounds",
        "Mode Normal: balanced",
        "Mode Boost: balanced",
        "Mode Night: balanced",
      ]
  })
}

fn sheet_if_interrupted_after(round: Str) -> Text {
  process = start_command("cottage-modes.json --speedup 1")
  expect becomes_true(20m, () => process.stderr().contains(round))
  process.signal(:int)
  expect process.wait_for_exit(10m) == 130
  process.stdout()
}

test "Ctrl-C in Normal leaves the other modes untried" with scenarios {
  with_tool(() => {
    printed = sheet_if_interrupted_after("round 1 (Normal)")
    expect printed.starts_with("Alder Cottage: NOT BALANCED after 2 rounds\n")
    expect printed.ends_with("ok\n\nMode Boost: not tried\n\nMode Night: not tried\n")
  })
}

test "Ctrl-C in another mode still puts Normal's settings back" with scenarios {
  with_tool(() => {
    printed = sheet_if_interrupted_after("round 4 (Normal)")
    expect verdicts(printed) == [
      "Alder Cottage: NOT BALANCED after 6 rounds",
      "Mode Normal: balanced",
      "Mode Boost: NOT BALANCED",
      "Mode Night: not tried",
    ]

    expect printed.contains("Mode Normal: balanced\n\nSupply: fan at 58%")
    expect printed.ends_with(
      "Abandoned, because the run was interrupted.\n\nMode Night: not tried\n"
    )
  })
}

test "the fan puts a held room right" with scenarios {
  with_tool(() => {
    extract = flat.system("Extract", flat.fan(min_speed: 8, max_speed: 12, start_speed: 8), [
      flat.room("Kitchen", length: 2, target: 23.3, min_step: 1, max_step: 4, start_step: 4),
    ])
    ended = flat.run([extract], "--hold kitchen=2")
    expect ended.exit_code == 0 and ended.stdout == """
      Flat: balanced after 2 rounds

      Extract: fan at 12%, tolerance ±5%
      Room     Target m³/h  Flow m³/h  Error  Valve  Result  Notes
      Kitchen         23.3       23.4  +0.5%    2/4  ok      held

      """
  })
}

test "a held room isn't excused from its target" with scenarios {
  with_tool(() => {
    extract = flat.system("Extract", flat.fan(min_speed: 10, max_speed: 10, start_speed: 10), [
      flat.room("Kitchen", length: 2, target: 29, min_step: 1, max_step: 4, start_step: 4),
    ])
    ended = flat.run([extract], "--rounds 2 --hold Kitchen=2")
    expect ended.exit_code == 1 and ended.stdout == """
      Flat: NOT BALANCED after 2 rounds

      Extract: fan at 10%, tolerance ±5%
      Room     Target m³/h  Flow m³/h   Error  Valve  Result  Notes
      Kitchen         29.0       19.5  -32.8%    2/4  LOW     held
      Abandoned, because the rounds ran out.
      Left at the best measured settings that can still be reached.

      """
  })
}

test "the other valves work around a held one" with scenarios {
  with_tool(() => {
    supply = flat.system("Supply", flat.fan(min_speed: 12, max_speed: 12, start_speed: 12), [
      flat.room("Living room", length: 9, target: 18, min_step: 1, max_step: 2),
      flat.room("Store", length: 8, target: 18.8, min_step: 0, max_step: 4),
    ])
    ended = flat.run([supply], "--hold Store=2")
    expect ended.exit_code == 0 and ended.stdout == """
      Flat: balanced after 2 rounds

      Supply: fan at 12%, tolerance ±5%
      Room         Target m³/h  Flow m³/h  Error  Valve  Result  Notes
      Living room         18.0       18.4  +2.3%    1/2  ok
      Store               18.8       18.4  -2.2%    2/4  ok      held

      """
  })
}

test "valves can be held closed and fully open, from the first round" with scenarios {
  with_tool(() => {
    supply = flat.system("Supply", flat.fan(min_speed: 12, max_speed: 12, start_speed: 12), [
      flat.room("Living room", length: 9, target: 40, min_step: 1, max_step: 2),
      flat.room("Store", length: 8, target: 19.5, min_step: 0, max_step: 4),
    ])
    ended = flat.run([supply], `--rounds 1 --hold Store=0 --hold "Living room=2"`)
    expect ended.exit_code == 1 and ended.stdout == """
      Flat: NOT BALANCED after 1 round

      Supply: fan at 12%, tolerance ±5%
      Room         Target m³/h  Flow m³/h   Error  Valve  Result  Notes
      Living room         40.0       30.3  -24.3%    2/2  LOW     held, fully open
      Store               19.5        0.7  -96.5%    0/4  LOW     held
      Abandoned, because the rounds ran out.
      Left at the best measured settings that can still be reached.

      """
  })
}

test "a valve is held in every mode" with scenarios {
  with_tool(() => {
    extract = flat.system("Extract", flat.fan(min_speed: 8, max_speed: 12, start_speed: 10), [
      flat.room("Kitchen", length: 2, target: 19.5, min_step: 1, max_step: 4, start_step: 4),
    ])
    modes = `{"name": "Boost", "percent": 150}, {"name": "Night", "percent": 80}`
    ended = flat.run([extract], "--rounds 2 --hold Kitchen=2", modes)
    expect ended.exit_code == 1 and ended.stdout == """
      Flat: NOT BALANCED after 6 rounds

      Mode Normal: balanced

      Extract: fan at 10%, tolerance ±5%
      Room     Target m³/h  Flow m³/h  Error  Valve  Result  Notes
      Kitchen         19.5       19.5   0.0%    2/4  ok      held

      Mode Boost: NOT BALANCED

      Extract: fan at 12%, tolerance ±5%
      Room     Target m³/h  Flow m³/h   Error  Valve  Result  Notes
      Kitchen         29.3       23.4  -20.2%    2/4  LOW     held
      Abandoned, because the rounds ran out.

      Mode Night: balanced

      Extract: fan at 8%, tolerance ±5%
      Room     Target m³/h  Flow m³/h  Error  Valve  Result  Notes
      Kitchen         15.6       15.6   0.0%    2/4  ok      held

      """
  })
}

test "a held valve that doesn't arrive is stuck" with scenarios {
  with_tool(() => {
    extract = flat.system("Extract", flat.fan(min_speed: 8, max_speed: 12, start_speed: 8), [
      flat.room("Kitchen", length: 2, target: 23.3, min_step: 1, max_step: 4, start_step: 4),
    ])
    ended = flat.run([extract], "--hold Kitchen=2 --stuck Kitchen")
    expect ended.exit_code == 0 and ended.stdout == """
      Flat: balanced after 1 round

      Extract: fan at 8%, tolerance ±5%
      Room     Target m³/h  Flow m³/h  Error  Valve  Result  Notes
      Kitchen         23.3       23.1  -0.9%    4/4  ok      valve stuck, held

      """
  })
}

test "a bad hold exits with 2, prints no sheet, and names the room" with scenarios {
  holds = each("Kitchen=5", "Kitchen=2 --hold Kitchen=3", "Kitchen=0", "Kitchen", "Kitchenette=2")
  with_tool(() => {
    extract = flat.system("Extract", flat.fan(min_speed: 8, max_speed: 12, start_speed: 8), [
      flat.room("Kitchen", length: 2, target: 23.3, min_step: 1, max_step: 4, start_step: 4),
    ])
    refused = flat.run([extract], "--hold {holds}")
    expect refused.exit_code == 2 and refused.stdout == ""
    expect refused.stderr.contains(holds.cut('=').0)
  })
}

test "a hold below the room's minimum step is refused" with scenarios {
  with_tool(() => {
    supply = flat.system("Supply", flat.fan(min_speed: 8, max_speed: 12, start_speed: 8), [
      flat.room("Bedroom", length: 9, target: 18.5, min_step: 50),
      flat.room("Store", length: 8, target: 9.8, min_step: 1, max_step: 4),
    ])
    expect flat.run([supply], "--hold Store=0") == CommandResult {
      exit_code: 2,
      stderr: "airbalance: can't hold Store below step 1, which is its min_step in the plan\n",
    }
  })
}

test "the help shows how to hold a valve" with scenarios {
  with_tool(() => {
    expect run_command("--help").stdout.contains("--hold ROOM=STEP")
  })
}

test "a touchy valve that swings from end to end is brought to the step between" with scenarios {
  with_tool(() => {
    extract = flat.system("Extract", flat.fan(min_speed: 20, max_speed: 20, start_speed: 20), [
      flat.room("Kitchen", length: 1, target: 27.8, min_step: 2, max_step: 4, start_step: 4),
    ])
    ended = flat.run([extract], "--touchy Kitchen")
    expect ended.exit_code == 0 and ended.stdout == """
      Flat: balanced after 4 rounds

      Extract: fan at 20%, tolerance ±5%
      Room     Target m³/h  Flow m³/h  Error  Valve  Result  Notes
      Kitchen         27.8       27.8   0.0%    3/4  ok      swung back and forth

      """
  })
}

test "the cottage is balanced though a touchy valve makes its room swing" with scenarios {
  options = each(`--touchy "Living room" --seed 109`, "--touchy Utility --seed 2")
  with_tool(() => { expect run_command("cottage.json {options}").exit_code == 0 })
}

test "the fan slows down for the other rooms, though a shut room then gets less" with scenarios {
  with_tool(() => {
    supply = flat.system("Supply", flat.fan(min_speed: 8, max_speed: 12, start_speed: 11), [
      flat.room("Bedroom", length: 9, target: 20.2, min_step: 50),
      flat.room("Store", length: 8, target: 6, min_step: 0, max_step: 4),
    ])
    ended = flat.run([supply], "--rounds 2 --hold Store=0")
    expect ended.exit_code == 1 and ended.stdout == """
      Flat: NOT BALANCED after 2 rounds

      Supply: fan at 8%, tolerance ±5%
      Room     Target m³/h  Flow m³/h   Error  Valve  Result  Notes
      Bedroom         20.2       20.2    0.0%  50/50  ok
      Store            6.0        0.4  -93.4%    0/4  LOW     held
      Abandoned, because the rounds ran out.
      Left at the best measured settings that can still be reached.

      """
  })
}

test "a shut room gets its air in a mode where every room can, and only there" with scenarios {
  with_tool(() => {
    supply = flat.system("Supply", flat.fan(min_speed: 8, max_speed: 12, start_speed: 8), [
      flat.room("Bedroom", length: 9, target: 27.7, min_step: 50),
      flat.room("Store", length: 8, target: 9.8, min_step: 1, max_step: 4),
    ])
    modes = `{"name": "Night", "targets": {"Bedroom": 18.5}}`
    ended = flat.run([supply], "--rounds 2 --hold Store=1", modes)
    expect ended.exit_code == 1 and ended.stdout == """
      Flat: NOT BALANCED after 5 rounds

      Mode Normal: balanced

      Supply: fan at 12%, tolerance ±5%
      Room     Target m³/h  Flow m³/h  Error  Valve  Result  Notes
      Bedroom         27.7       27.7   0.0%  50/50  ok
      Store            9.8        9.8   0.0%    1/4  ok      held

      Mode Night: NOT BALANCED

      Supply: fan at 8%, tolerance ±5%
      Room     Target m³/h  Flow m³/h   Error  Valve  Result  Notes
      Bedroom         18.5       18.5    0.0%  50/50  ok
      Store            9.8        6.5  -33.7%    1/4  LOW     held
      Abandoned, because the rounds ran out.

      """
  })
}

test "a valve that's held above its minimum step still drives the fan" with scenarios {
  with_tool(() => {
    supply = flat.system("Supply", flat.fan(min_speed: 8, max_speed: 12, start_speed: 8), [
      flat.room("Bedroom", length: 9, target: 18.5, min_step: 50),
      flat.room("Store", length: 8, target: 9.8, min_step: 0, max_step: 4),
    ])
    ended = flat.run([supply], "--rounds 2 --hold Store=1")
    expect ended.exit_code == 1 and ended.stdout == """
      Flat: NOT BALANCED after 2 rounds

      Supply: fan at 12%, tolerance ±5%
      Room     Target m³/h  Flow m³/h   Error  Valve  Result  Notes
      Bedroom         18.5       27.7  +49.8%  50/50  HIGH    at its minimum step
      Store            9.8        9.8    0.0%    1/4  ok      held
      Abandoned, because the rounds ran out.
      Left at the best measured settings that can still be reached.

      """
  })
}

fn extract_speeds(printed: Str) -> List<Int> {
  printed.lines()
    .filter_map(line => (try line.strip_prefix("Extract: fan at ")).cut('%').0.to_int())
}

test "shutting a room leaves only that room out, and speeds no fan up" with scenarios {
  with_tool(() => {
    shut = run_command("cottage-modes.json --hold Utility=4")
    missed = shut.stdout.lines().filter(line => line.contains(" LOW") or line.contains(" HIGH"))
    expect missed.size == 3 and missed.all(line => line.starts_with("Utility"))
    expect shut.exit_code == 1 and verdicts(shut.stdout).all(line => line.contains("NOT BALANCED"))

    usual = extract_speeds(run_command("cottage-modes.json").stdout)
    for mode in 0..3 { expect extract_speeds(shut.stdout)[mode] <= usual[mode] }
  })
}

test "a LOW room is only worth a HIGH one if it lacks more than 5%" with scenarios {
  with_tool(() => {
    expect fan_choice(
      flat.fan(min_speed: 15, max_speed: 16, start_speed: 16),
      bedroom: 29,
      store: 29.8,
      tolerance_percent: 1,
    ) == """
      Supply: fan at 15%, tolerance ±1%
      Room     Target m³/h  Flow m³/h  Error  Valve  Result  Notes
      Bedroom         29.0       28.1  -3.2%  50/50  LOW     fully open
      Store           29.8       29.8   0.0%  50/50  ok
      """

    expect fan_choice(
      flat.fan(min_speed: 15, max_speed: 16, start_speed: 15),
      bedroom: 30,
      store: 29.8,
      tolerance_percent: 1,
    ) == """
      Supply: fan at 16%, tolerance ±1%
      Room     Target m³/h  Flow m³/h  Error  Valve  Result  Notes
      Bedroom         30.0       30.0   0.0%  50/50  ok
      Store           29.8       31.8  +6.8%  50/50  HIGH    at its minimum step
      """
  })
}

const near_miss_json = `
  {"name": "T", "tolerance_percent": 1, "systems": [{"name": "S",
    "fan": {"max_pressure": 500, "max_flow": 250}, "ducts": [
    {"length": 10, "diameter": 75, "room": {"name": "R0", "target": 11.2, "min_step": 0}},
    {"length": 15, "diameter": 100, "room": {"name": "R1", "target": 25.1, "min_step": 0}},
    {"length": 4, "diameter": 63, "room": {"name": "R2", "target": 10.9, "min_step": 4}},
    {"length": 15, "diameter": 160, "room": {"name": "R3", "target": 49.6, "min_step": 4}}]}]}
  `

test "a house that nearly met a tight tolerance isn't put back as it was found" with scenarios {
  with_tool(() => {
    cells = run_command("- --seed 411", input: near_miss_json).stdout
      .lines()[4..8]
      .map(row => row.words().list()[3])
    expect cells.all(cell => cell.trim_suffix("%").to_float() is some(error) and error.abs() <= 5.0)
  })
}

test "a name with a right-to-left mark is refused for that" with scenarios {
  with_tool(() => {
    supply = flat.system("Supply", flat.fan(min_speed: 5, max_speed: 16, start_speed: 12), [
      flat.room(`\u05e1\u05dc\u05d5\u05df\u200f`, length: 9, target: 22.5, min_step: 50),
      flat.room("Store", length: 8, target: 23.8, min_step: 50),
    ])
    refused = flat.run([supply])
    expect refused.exit_code == 2 and refused.stdout == ""
    expect refused.stderr.contains("can't have control characters or direction marks")
  })
}
