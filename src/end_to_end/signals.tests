// Runs that are interrupted.
import unix
import server/scenarios { becomes_true, start_command }
import ../main { with_tool, verdicts }

test "a signal ends the run at the best settings, with a sheet" with scenarios {
  (signal, exit_code) =
    each((unix.SignalKind.int, 130), (unix.SignalKind.term, 143), (unix.SignalKind.hup, 129))
  with_tool(() => {
    // These valves make the second round worse than the first.
    process = start_command("cottage.json --speedup 1 --touchy Utility --touchy Kitchen")
    expect becomes_true(1m, () => process.stderr().contains("round 1"))
    process.signal(signal)
    expect process.wait_for_exit(10m) == exit_code

    printed = process.stdout()
    expect printed.starts_with("Alder Cottage: NOT BALANCED after 3 rounds\n")
    expect printed.cut_text("Extract: fan at 50%").1 is some(extract)
      and extract.count("50/50") == 3
      and extract.contains("Abandoned, because the run was interrupted.")
  })
}

fn sheet_if_interrupted_after(round: Str) -> Text {
  process = start_command("cottage-modes.json --speedup 1")
  expect becomes_true(20m, () => process.stderr().contains(round))
  process.signal(:int)
  expect process.wait_for_exit(10m) == 130
  process.stdout()
}

test "Ctrl-C in Normal leaves the other modes untried" with scenarios {
  with_tool(() => {
    printed = sheet_if_interrupted_after("round 1 (Normal)")
    expect printed.starts_with("Alder Cottage: NOT BALANCED after 2 rounds\n")
    expect printed.ends_with("ok\n\nMode Boost: not tried\n\nMode Night: not tried\n")
  })
}

test "Ctrl-C in another mode still puts Normal's settings back" with scenarios {
  with_tool(() => {
    printed = sheet_if_interrupted_after("round 4 (Normal)")
    expect verdicts(printed) == [
      "Alder Cottage: NOT BALANCED after 6 rounds",
      "Mode Normal: balanced",
      "Mode Boost: NOT BALANCED",
      "Mode Night: not tried",
    ]

    expect printed.contains("Mode Normal: balanced\n\nSupply: fan at 58%")
    expect printed.ends_with(
      "Abandoned, because the run was interrupted.\n\nMode Night: not tried\n"
    )
  })
}
