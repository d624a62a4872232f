// A plan or an option that can't be used exits with 2, and prints no sheet.
import server/scenarios { CommandResult, run_command }
import ../main { with_tool }
import ../samples { cottage_json }
import ./flat

test "a bad option exits with 2, and prints no sheet" with scenarios {
  option = each("--rounds 0", "--speedup 0", "--fast")
  with_tool(() => {
    refused = run_command("cottage.json {option}")
    expect refused.exit_code == 2 and refused.stdout == ""
  })
}

test "a plan that can't be used exits with 2" with scenarios {
  with_tool(() => {
    expect run_command("x")
      == CommandResult { exit_code: 2, stderr: "airbalance: \"x\": no such file or folder\n" }
    expect run_command("-", input: cottage_json.replace("Study", "Kitchen"))
      == CommandResult { exit_code: 2, stderr: "airbalance: the name Kitchen is used twice\n" }
  })
}

test "two systems can't have a room of the same name, in any letter case" with scenarios {
  with_tool(() => {
    supply = flat.system("Supply", flat.fan(min_speed: 10, max_speed: 10, start_speed: 10), [
      flat.room("KITCHEN", length: 2, target: 20, min_step: 1, max_step: 2),
    ])
    extract = flat.system("Extract", flat.fan(min_speed: 10, max_speed: 10, start_speed: 10), [
      flat.room("Kitchen", length: 2, target: 19.5, min_step: 1, max_step: 2),
    ])
    refused = flat.run([supply, extract])
    expect refused.exit_code == 2 and refused.stdout == "" and refused.stderr.contains("twice")
  })
}

test "a name with a right-to-left mark is refused for that" with scenarios {
  with_tool(() => {
    supply = flat.system("Supply", flat.fan(min_speed: 5, max_speed: 16, start_speed: 12), [
      flat.room(`\u05e1\u05dc\u05d5\u05df\u200f`, length: 9, target: 22.5, min_step: 50),
      flat.room("Store", length: 8, target: 23.8, min_step: 50),
    ])
    refused = flat.run([supply])
    expect refused.exit_code == 2 and refused.stdout == ""
    expect refused.stderr.contains("can't have control characters or direction marks")
  })
}
