// These tests run the real main on a simulated machine.
import server/scenarios { CommandResult, run_command }
import ./samples { cottage_json }

fn with_tool(scene: fn()) {
  scenarios.run(main, autostart: false, files: [("cottage.json", cottage_json)], scene)
}

test "a plan is read from a file or from standard input" with scenarios {
  with_tool(() => {
    expect run_command("cottage.json") == CommandResult { stdout: "Alder Cottage: 7 rooms\n" }
    expect run_command("-", input: cottage_json) == run_command("cottage.json")
  })
}

test "a plan that can't be used exits with 2" with scenarios {
  with_tool(() => {
    expect run_command("x")
      == CommandResult { exit_code: 2, stderr: "airbalance: \"x\": no such file or folder\n" }
    expect run_command("-", input: cottage_json.replace("Study", "Kitchen"))
      == CommandResult { exit_code: 2, stderr: "airbalance: the name Kitchen is used twice\n" }
  })
}
