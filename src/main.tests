// These tests run the real main on a simulated machine, as do those in end_to_end/, which has a
// file for each subject.
import server/scenarios { run_command, start_command, write_file }
import ./samples { cottage, cottage_json }
import ./end_to_end/flat

const modes_json: Str = embed "../examples/cottage-modes.json"

pub fn with_tool(scene: fn()) {
  files = [("cottage.json", cottage_json.bytes), ("cottage-modes.json", modes_json.bytes)]
  scenarios.run(main, autostart: false, files: files, scene)
}

pub fn verdicts(printed: Str) -> List<Str> {
  printed.lines().filter(line => line.starts_with("Mode ") or line.starts_with("Alder"))
}

const balanced_sheet = """
  Alder Cottage: balanced after 4 rounds

  Supply: fan at 58%, tolerance ±5%
  Room          Target m³/h  Flow m³/h  Error  Valve  Result  Notes
  Living room          55.0       54.7  -0.6%  28/50  ok
  Study                20.0       19.5  -2.5%  16/50  ok
  Main bedroom         40.0       39.9  -0.3%  48/50  ok
  Nursery              25.0       26.0  +4.0%  24/50  ok      swung back and forth

  Extract: fan at 55%, tolerance ±5%
  Room      Target m³/h  Flow m³/h  Error  Valve  Result  Notes
  Kitchen          65.0       66.2  +1.9%  37/50  ok
  Bathroom         50.0       50.6  +1.2%  50/50  ok
  Utility          25.0       23.9  -4.4%  20/50  ok

  """

test "the cottage is balanced, from a file or from standard input, at any speed" with scenarios {
  with_tool(() => {
    balanced = run_command("cottage.json")
    expect balanced.exit_code == 0 and balanced.stdout == balanced_sheet
    expect run_command("- --speedup 1000000", input: cottage_json) == balanced
  })
}

test "a fan and a valve that start outside their limits are brought within them" with scenarios {
  with_tool(() => {
    extract = flat.system("Extract", flat.fan(min_speed: 8, max_speed: 10, start_speed: 50), [
      flat.room("Kitchen", length: 2, target: 19.5, min_step: 1, max_step: 2, start_step: 0),
    ])
    write_file("flat.json", flat.house([extract]))
    ended = run_command("flat.json --speedup 100000")
    expect ended.exit_code == 0 and ended.stdout == """
      Flat: balanced after 1 round

      Extract: fan at 10%, tolerance ±5%
      Room     Target m³/h  Flow m³/h  Error  Valve  Result  Notes
      Kitchen         19.5       19.5   0.0%    1/2  ok

      """
  })
}

test "each round is reported on standard error" with scenarios {
  with_tool(() => {
    expect run_command("cottage.json --rounds 1 --gusty Utility").stderr
      == "round 1: Supply 0/4 within tolerance, Extract didn't settle\n"
  })
}

test "a run that's abandoned exits with 1" with scenarios {
  with_tool(() => {
    abandoned = run_command("cottage.json --rounds 1")
    expect abandoned.exit_code == 1
    expect abandoned.stdout.starts_with("Alder Cottage: NOT BALANCED after 1 round\n")
    expect abandoned.stdout.count("Abandoned, because the rounds ran out.\nLeft at the best") == 2
  })
}

test "a system whose fan is too weak is given up on" with scenarios {
  with_tool(() => {
    extract = flat.system("Extract", flat.fan(min_speed: 8, max_speed: 10, start_speed: 8), [
      flat.room("Kitchen", length: 2, target: 40, min_step: 2, max_step: 2),
    ])
    ended = flat.run([extract], tolerance_percent: 10)
    expect ended.exit_code == 1 and ended.stdout == """
      Flat: NOT BALANCED after 3 rounds

      Extract: fan at 10%, tolerance ±10%
      Room     Target m³/h  Flow m³/h   Error  Valve  Result  Notes
      Kitchen         40.0       28.9  -27.8%    2/2  LOW     fully open
      Abandoned, because no better settings were found.
      Left at the best measured settings that can still be reached.

      """
  })
}

test "a sheet that's lost exits with 3" with scenarios {
  with_tool(() => {
    process = start_command("cottage.json --rounds 1")
    process.close_output()
    expect process.wait_for_exit(1m) == 3
  })
}
