// Valves that stick, jam, start late or overreact, and flows that never steady.
import server/scenarios { CommandResult, run_command }
import ../main { with_tool }
import ./flat

fn sheet_line(arguments: Str, room: Str) -> Text {
  lines = run_command("cottage.json {arguments}").stdout
    .lines()
    .map(line => line.words().list().join(" "))
  lines.first_where(line => line.starts_with(room)) else panic("every room is on the sheet")
}

test "each simulated fault shows on the sheet" with scenarios {
  with_tool(() => {
    expect sheet_line("--stuck study", "Study").ends_with("50/50 HIGH valve stuck")
    expect sheet_line("--jams Study --touchy Study", "Study").ends_with("LOW valve stuck")
    expect sheet_line("--touchy Study", "Study").ends_with("swung back and forth")
    expect sheet_line("--sticky Study", "Study").ends_with("ok")
    expect sheet_line("--gusty Utility", "Utility")
      == "Utility 25.0 - - 50/50 NO READING didn't settle"
    expect sheet_line("--gusty Utility", "Kitchen") == "Kitchen 65.0 - - 50/50 NO READING"
    expect run_command("cottage.json --stuck Attic")
      == CommandResult { exit_code: 2, stderr: "airbalance: the plan has no room named Attic\n" }
  })
}

test "a valve that's stuck below its minimum step is said to be" with scenarios {
  with_tool(() => {
    extract = flat.system("Extract", flat.fan(min_speed: 10, max_speed: 10, start_speed: 10), [
      flat.room("Kitchen", length: 2, target: 19.5, min_step: 1, max_step: 2, start_step: 0),
    ])
    ended = flat.run([extract], "--stuck Kitchen")
    expect ended.exit_code == 1 and ended.stdout == """
      Flat: NOT BALANCED after 2 rounds

      Extract: fan at 10%, tolerance ±5%
      Room     Target m³/h  Flow m³/h   Error  Valve  Result  Notes
      Kitchen         19.5        0.8  -95.9%    0/2  LOW     valve stuck, below its minimum step
      Abandoned, because no better settings were found.
      Left at the best measured settings that can still be reached.

      """
  })
}

test "a valve that starts late is still put right" with scenarios {
  with_tool(() => {
    extract = flat.system("Extract", flat.fan(min_speed: 4, max_speed: 4, start_speed: 4), [
      flat.room("Kitchen", length: 2, target: 7.8, min_step: 1, max_step: 2),
    ])
    ended = flat.run([extract], "--sticky Kitchen")
    expect ended.exit_code == 0 and ended.stdout == """
      Flat: balanced after 2 rounds

      Extract: fan at 4%, tolerance ±5%
      Room     Target m³/h  Flow m³/h  Error  Valve  Result  Notes
      Kitchen          7.8        7.8   0.0%    1/2  ok

      """
  })
}

const three_stuck = `cottage.json --stuck Study --stuck Nursery --stuck "Living room"`

test "valves that never moved aren't said to have swung" with scenarios {
  with_tool(() => {
    printed = run_command(three_stuck).stdout
    expect printed.count("valve stuck") == 3 and not printed.contains("swung")
    expect printed.contains("Abandoned, because no better settings were found.")
  })
}

test "a room isn't starved to put right those that have too much" with scenarios {
  with_tool(() => {
    printed = run_command(three_stuck).stdout
    expect printed.count("HIGH    valve stuck") == 3 and not printed.contains("LOW")
  })
}

test "a touchy valve that swings from end to end is brought to the step between" with scenarios {
  with_tool(() => {
    extract = flat.system("Extract", flat.fan(min_speed: 20, max_speed: 20, start_speed: 20), [
      flat.room("Kitchen", length: 1, target: 27.8, min_step: 2, max_step: 4, start_step: 4),
    ])
    ended = flat.run([extract], "--touchy Kitchen")
    expect ended.exit_code == 0 and ended.stdout == """
      Flat: balanced after 4 rounds

      Extract: fan at 20%, tolerance ±5%
      Room     Target m³/h  Flow m³/h  Error  Valve  Result  Notes
      Kitchen         27.8       27.8   0.0%    3/4  ok      swung back and forth

      """
  })
}

test "a touchy valve that has no right step is given up on for swinging" with scenarios {
  with_tool(() => {
    extract = flat.system("Extract", flat.fan(min_speed: 20, max_speed: 20, start_speed: 20), [
      flat.room("Kitchen", length: 1, target: 35, min_step: 2, max_step: 4),
    ])
    ended = flat.run([extract], "--touchy Kitchen")
    expect ended.exit_code == 1 and ended.stdout == """
      Flat: NOT BALANCED after 5 rounds

      Extract: fan at 20%, tolerance ±5%
      Room     Target m³/h  Flow m³/h   Error  Valve  Result  Notes
      Kitchen         35.0       59.0  +68.6%    4/4  HIGH    swung back and forth
      Abandoned, because the corrections kept swinging back and forth.
      Left at the best measured settings that can still be reached.

      """
  })
}

test "the cottage is balanced though a touchy valve makes its room swing" with scenarios {
  options = each(`--touchy "Living room" --seed 109`, "--touchy Utility --seed 2")
  with_tool(() => { expect run_command("cottage.json {options}").exit_code == 0 })
}

const unsteady_sheet = """
  Alder Cottage: NOT BALANCED after 1 round

  Supply: fan at 50%, tolerance ±5%
  Room          Target m³/h  Flow m³/h   Error  Valve  Result  Notes
  Living room          55.0       50.5   -8.2%  50/50  LOW     fully open
  Study                20.0       35.9  +79.5%  50/50  HIGH
  Main bedroom         40.0       24.7  -38.3%  50/50  LOW     fully open
  Nursery              25.0       30.6  +22.4%  50/50  HIGH
  Abandoned, because the rounds ran out.
  Left at the best measured settings that can still be reached.

  Extract: fan at 50%, tolerance ±5%
  Room      Target m³/h  Flow m³/h  Error  Valve  Result      Notes
  Kitchen          65.0          -      -  50/50  NO READING
  Bathroom         50.0          -      -  50/50  NO READING
  Utility          25.0          -      -  50/50  NO READING  didn't settle
  Abandoned, because the readings didn't settle.
  There are no measured settings to go back to.

  """

test "unsteady readings in the last round aren't blamed on the rounds" with scenarios {
  with_tool(() => {
    abandoned = run_command("cottage.json --rounds 1 --gusty Utility")
    expect abandoned.exit_code == 1 and abandoned.stdout == unsteady_sheet
  })
}
