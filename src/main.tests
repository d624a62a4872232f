// These tests run the real main on a simulated machine, as do those in end_to_end/, which has a
// file for each subject.
import server/scenarios { run_command, start_command }
import ./samples { cottage_json }

const modes_json: Str = embed "../examples/cottage-modes.json"

pub fn with_tool(scene: fn()) {
  files = [("cottage.json", cottage_json.bytes), ("cottage-modes.json", modes_json.bytes)]
  scenarios.run(main, autostart: false, files: files, scene)
}

pub fn verdicts(printed: Str) -> List<Str> {
  printed.lines().filter(line => line.starts_with("Mode ") or line.starts_with("Alder"))
}

const balanced_sheet = """
  Alder Cottage: balanced after 4 rounds

  Supply: fan at 58%, tolerance ±5%
  Room          Target m³/h  Flow m³/h  Error  Valve  Result  Notes
  Living room          55.0       54.7  -0.6%  28/50  ok
  Study                20.0       19.5  -2.5%  16/50  ok
  Main bedroom         40.0       39.9  -0.3%  48/50  ok
  Nursery              25.0       26.0  +4.0%  24/50  ok      swung back and forth

  Extract: fan at 55%, tolerance ±5%
  Room      Target m³/h  Flow m³/h  Error  Valve  Result  Notes
  Kitchen          65.0       66.2  +1.9%  37/50  ok
  Bathroom         50.0       50.6  +1.2%  50/50  ok
  Utility          25.0       23.9  -4.4%  20/50  ok

  """

test "the cottage is balanced, from a file or from standard input, at any speed" with scenarios {
  with_tool(() => {
    balanced = run_command("cottage.json")
    expect balanced.exit_code == 0 and balanced.stdout == balanced_sheet
    expect run_command("- --speedup 1000000", input: cottage_json) == balanced
  })
}

test "each round is reported on standard error" with scenarios {
  with_tool(() => {
    expect run_command("cottage.json --rounds 1 --gusty Utility").stderr
      == "round 1: Supply 0/4 within tolerance, Extract didn't settle\n"
  })
}

test "a run that's abandoned exits with 1" with scenarios {
  with_tool(() => {
    abandoned = run_command("cottage.json --rounds 1")
    expect abandoned.exit_code == 1
    expect abandoned.stdout.starts_with("Alder Cottage: NOT BALANCED after 1 round\n")
    expect abandoned.stdout.count("Abandoned, because the rounds ran out.\nLeft at the best") == 2
  })
}

test "a sheet that's lost exits with 3" with scenarios {
  with_tool(() => {
    process = start_command("cottage.json --rounds 1")
    process.close_output()
    expect process.wait_for_exit(1m) == 3
  })
}
