// Valves that are held by --hold, and then rooms that are shut by it.
import server/scenarios { CommandResult, run_command }
import ../main { with_tool, verdicts }
import ./flat

test "the help shows how to hold a valve" with scenarios {
  with_tool(() => {
    expect run_command("--help").stdout.contains("--hold ROOM=STEP")
  })
}

test "the fan puts a held room right" with scenarios {
  with_tool(() => {
    extract = flat.system("Extract", flat.fan(min_speed: 8, max_speed: 12, start_speed: 8), [
      flat.room("Kitchen", length: 2, target: 23.3, min_step: 1, max_step: 4, start_step: 4),
    ])
    ended = flat.run([extract], "--hold kitchen=2")
    expect ended.exit_code == 0 and ended.stdout == """
      Flat: balanced after 2 rounds

      Extract: fan at 12%, tolerance ±5%
      Room     Target m³/h  Flow m³/h  Error  Valve  Result  Notes
      Kitchen         23.3       23.4  +0.5%    2/4  ok      held

      """
  })
}

test "a held room isn't excused from its target" with scenarios {
  with_tool(() => {
    extract = flat.system("Extract", flat.fan(min_speed: 10, max_speed: 10, start_speed: 10), [
      flat.room("Kitchen", length: 2, target: 29, min_step: 1, max_step: 4, start_step: 4),
    ])
    ended = flat.run([extract], "--rounds 2 --hold Kitchen=2")
    expect ended.exit_code == 1 and ended.stdout == """
      Flat: NOT BALANCED after 2 rounds

      Extract: fan at 10%, tolerance ±5%
      Room     Target m³/h  Flow m³/h   Error  Valve  Result  Notes
      Kitchen         29.0       19.5  -32.8%    2/4  LOW     held
      Abandoned, because the rounds ran out.
      Left at the best measured settings that can still be reached.

      """
  })
}

test "the other valves work around a held one" with scenarios {
  with_tool(() => {
    supply = flat.system("Supply", flat.fan(min_speed: 12, max_speed: 12, start_speed: 12), [
      flat.room("Living room", length: 9, target: 18, min_step: 1, max_step: 2),
      flat.room("Store", length: 8, target: 18.8, min_step: 0, max_step: 4),
    ])
    ended = flat.run([supply], "--hold Store=2")
    expect ended.exit_code == 0 and ended.stdout == """
      Flat: balanced after 2 rounds

      Supply: fan at 12%, tolerance ±5%
      Room         Target m³/h  Flow m³/h  Error  Valve  Result  Notes
      Living room         18.0       18.4  +2.3%    1/2  ok
      Store               18.8       18.4  -2.2%    2/4  ok      held

      """
  })
}

test "valves can be held closed and fully open, from the first round" with scenarios {
  with_tool(() => {
    supply = flat.system("Supply", flat.fan(min_speed: 12, max_speed: 12, start_speed: 12), [
      flat.room("Living room", length: 9, target: 40, min_step: 1, max_step: 2),
      flat.room("Store", length: 8, target: 19.5, min_step: 0, max_step: 4),
    ])
    ended = flat.run([supply], `--rounds 1 --hold Store=0 --hold "Living room=2"`)
    expect ended.exit_code == 1 and ended.stdout == """
      Flat: NOT BALANCED after 1 round

      Supply: fan at 12%, tolerance ±5%
      Room         Target m³/h  Flow m³/h   Error  Valve  Result  Notes
      Living room         40.0       30.3  -24.3%    2/2  LOW     held, fully open
      Store               19.5        0.7  -96.5%    0/4  LOW     held
      Abandoned, because the rounds ran out.
      Left at the best measured settings that can still be reached.

      """
  })
}

test "a valve is held in every mode" with scenarios {
  with_tool(() => {
    extract = flat.system("Extract", flat.fan(min_speed: 8, max_speed: 12, start_speed: 10), [
      flat.room("Kitchen", length: 2, target: 19.5, min_step: 1, max_step: 4, start_step: 4),
    ])
    modes = `{"name": "Boost", "percent": 150}, {"name": "Night", "percent": 80}`
    ended = flat.run([extract], "--rounds 2 --hold Kitchen=2", modes)
    expect ended.exit_code == 1 and ended.stdout == """
      Flat: NOT BALANCED after 6 rounds

      Mode Normal: balanced

      Extract: fan at 10%, tolerance ±5%
      Room     Target m³/h  Flow m³/h  Error  Valve  Result  Notes
      Kitchen         19.5       19.5   0.0%    2/4  ok      held

      Mode Boost: NOT BALANCED

      Extract: fan at 12%, tolerance ±5%
      Room     Target m³/h  Flow m³/h   Error  Valve  Result  Notes
      Kitchen         29.3       23.4  -20.2%    2/4  LOW     held
      Abandoned, because the rounds ran out.

      Mode Night: balanced

      Extract: fan at 8%, tolerance ±5%
      Room     Target m³/h  Flow m³/h  Error  Valve  Result  Notes
      Kitchen         15.6       15.6   0.0%    2/4  ok      held

      """
  })
}

test "a held valve that doesn't arrive is stuck" with scenarios {
  with_tool(() => {
    extract = flat.system("Extract", flat.fan(min_speed: 8, max_speed: 12, start_speed: 8), [
      flat.room("Kitchen", length: 2, target: 23.3, min_step: 1, max_step: 4, start_step: 4),
    ])
    ended = flat.run([extract], "--hold Kitchen=2 --stuck Kitchen")
    expect ended.exit_code == 0 and ended.stdout == """
      Flat: balanced after 1 round

      Extract: fan at 8%, tolerance ±5%
      Room     Target m³/h  Flow m³/h  Error  Valve  Result  Notes
      Kitchen         23.3       23.1  -0.9%    4/4  ok      valve stuck, held

      """
  })
}

test "a room with an equals sign in its name can be held" with scenarios {
  with_tool(() => {
    extract = flat.system("Extract", flat.fan(min_speed: 10, max_speed: 12, start_speed: 12), [
      flat.room("Store=2", length: 2, target: 15, min_step: 1, max_step: 2),
    ])
    ended = flat.run([extract], "--hold store=2=1")
    expect ended.exit_code == 1 and ended.stdout == """
      Flat: NOT BALANCED after 3 rounds

      Extract: fan at 10%, tolerance ±5%
      Room     Target m³/h  Flow m³/h   Error  Valve  Result  Notes
      Store=2         15.0       19.5  +30.0%    1/2  HIGH    held, at its minimum step
      Abandoned, because no better settings were found.
      Left at the best measured settings that can still be reached.

      """
  })
}

test "a bad hold exits with 2, prints no sheet, and names the room" with scenarios {
  holds = each("Kitchen=5", "Kitchen=2 --hold Kitchen=3", "Kitchen=0", "Kitchen", "Kitchenette=2")
  with_tool(() => {
    extract = flat.system("Extract", flat.fan(min_speed: 8, max_speed: 12, start_speed: 8), [
      flat.room("Kitchen", length: 2, target: 23.3, min_step: 1, max_step: 4, start_step: 4),
    ])
    refused = flat.run([extract], "--hold {holds}")
    expect refused.exit_code == 2 and refused.stdout == ""
    expect refused.stderr.contains(holds.cut('=').0)
  })
}

test "a hold below the room's minimum step is refused" with scenarios {
  with_tool(() => {
    supply = flat.system("Supply", flat.fan(min_speed: 8, max_speed: 12, start_speed: 8), [
      flat.room("Bedroom", length: 9, target: 18.5, min_step: 50),
      flat.room("Store", length: 8, target: 9.8, min_step: 1, max_step: 4),
    ])
    expect flat.run([supply], "--hold Store=0") == CommandResult {
      exit_code: 2,
      stderr: "airbalance: can't hold Store below step 1, which is its min_step in the plan\n",
    }
  })
}

fn extract_speeds(printed: Str) -> List<Int> {
  printed.lines()
    .filter_map(line => (try line.strip_prefix("Extract: fan at ")).cut('%').0.to_int())
}

test "shutting a room leaves only that room out, and speeds no fan up" with scenarios {
  with_tool(() => {
    shut = run_command("cottage-modes.json --hold Utility=4")
    missed = shut.stdout.lines().filter(line => line.contains(" LOW") or line.contains(" HIGH"))
    expect missed.size == 3 and missed.all(line => line.starts_with("Utility"))
    expect shut.exit_code == 1 and verdicts(shut.stdout).all(line => line.contains("NOT BALANCED"))

    usual = extract_speeds(run_command("cottage-modes.json").stdout)
    for mode in 0..3 { expect extract_speeds(shut.stdout)[mode] <= usual[mode] }
  })
}

test "the fan slows down for the other rooms, though a shut room then gets less" with scenarios {
  with_tool(() => {
    supply = flat.system("Supply", flat.fan(min_speed: 8, max_speed: 12, start_speed: 11), [
      flat.room("Bedroom", length: 9, target: 20.2, min_step: 50),
      flat.room("Store", length: 8, target: 6, min_step: 0, max_step: 4),
    ])
    ended = flat.run([supply], "--rounds 2 --hold Store=0")
    expect ended.exit_code == 1 and ended.stdout == """
      Flat: NOT BALANCED after 2 rounds

      Supply: fan at 8%, tolerance ±5%
      Room     Target m³/h  Flow m³/h   Error  Valve  Result  Notes
      Bedroom         20.2       20.2    0.0%  50/50  ok
      Store            6.0        0.4  -93.4%    0/4  LOW     held
      Abandoned, because the rounds ran out.
      Left at the best measured settings that can still be reached.

      """
  })
}

test "a shut room gets its air in a mode where every room can, and only there" with scenarios {
  with_tool(() => {
    supply = flat.system("Supply", flat.fan(min_speed: 8, max_speed: 12, start_speed: 8), [
      flat.room("Bedroom", length: 9, target: 27.7, min_step: 50),
      flat.room("Store", length: 8, target: 9.8, min_step: 1, max_step: 4),
    ])
    modes = `{"name": "Night", "targets": {"Bedroom": 18.5}}`
    ended = flat.run([supply], "--rounds 2 --hold Store=1", modes)
    expect ended.exit_code == 1 and ended.stdout == """
      Flat: NOT BALANCED after 5 rounds

      Mode Normal: balanced

      Supply: fan at 12%, tolerance ±5%
      Room     Target m³/h  Flow m³/h  Error  Valve  Result  Notes
      Bedroom         27.7       27.7   0.0%  50/50  ok
      Store            9.8        9.8   0.0%    1/4  ok      held

      Mode Night: NOT BALANCED

      Supply: fan at 8%, tolerance ±5%
      Room     Target m³/h  Flow m³/h   Error  Valve  Result  Notes
      Bedroom         18.5       18.5    0.0%  50/50  ok
      Store            9.8        6.5  -33.7%    1/4  LOW     held
      Abandoned, because the rounds ran out.

      """
  })
}

test "a valve that's held above its minimum step still drives the fan" with scenarios {
  with_tool(() => {
    supply = flat.system("Supply", flat.fan(min_speed: 8, max_speed: 12, start_speed: 8), [
      flat.room("Bedroom", length: 9, target: 18.5, min_step: 50),
      flat.room("Store", length: 8, target: 9.8, min_step: 0, max_step: 4),
    ])
    ended = flat.run([supply], "--rounds 2 --hold Store=1")
    expect ended.exit_code == 1 and ended.stdout == """
      Flat: NOT BALANCED after 2 rounds

      Supply: fan at 12%, tolerance ±5%
      Room     Target m³/h  Flow m³/h   Error  Valve  Result  Notes
      Bedroom         18.5       27.7  +49.8%  50/50  HIGH    at its minimum step
      Store            9.8        9.8    0.0%    1/4  ok      held
      Abandoned, because the rounds ran out.
      Left at the best measured settings that can still be reached.

      """
  })
}
