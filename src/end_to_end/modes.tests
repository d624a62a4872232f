// Houses with other modes, such as boost and night.
import server/scenarios { run_command }
import ../main { with_tool, verdicts }
import ../samples { cottage_json }
import ./flat

// It starts on its Normal targets, and only its fan can move.
fn supply_with_fixed_valves() -> Text {
  flat.system("Supply", flat.fan(min_speed: 5, max_speed: 16, start_speed: 12), [
    flat.room("Bedroom", length: 9, target: 22.5, min_step: 50),
    flat.room("Store", length: 8, target: 23.8, min_step: 50),
  ])
}

test "the example with boost and night modes is balanced" with scenarios {
  with_tool(() => {
    balanced = run_command("cottage-modes.json")
    expect balanced.exit_code == 0
      and verdicts(balanced.stdout) == [
        "Alder Cottage: balanced after 10 rounds",
        "Mode Normal: balanced",
        "Mode Boost: balanced",
        "Mode Night: balanced",
      ]
  })
}

test "an empty list of modes changes nothing" with scenarios {
  with_tool(() => {
    plan = cottage_json.replace(`"systems":`, `"modes": [], "systems":`)
    expect run_command("-", input: plan) == run_command("cottage.json")
  })
}

test "each mode is balanced on its own targets, and the house is put back" with scenarios {
  with_tool(() => {
    supply = supply_with_fixed_valves()
    modes = `{"name": "Boost", "percent": 133},`
      + `{"name": "Away", "percent": 50, "targets": {"store": 12}}`
    ended = flat.run([supply], modes: modes)
    expect ended.exit_code == 0 and ended.stdout == """
      Flat: balanced after 6 rounds

      Mode Normal: balanced

      Supply: fan at 12%, tolerance ±5%
      Room     Target m³/h  Flow m³/h  Error  Valve  Result  Notes
      Bedroom         22.5       22.5   0.0%  50/50  ok
      Store           23.8       23.8   0.0%  50/50  ok

      Mode Boost: balanced

      Supply: fan at 16%, tolerance ±5%
      Room     Target m³/h  Flow m³/h  Error  Valve  Result  Notes
      Bedroom         29.9       30.0  +0.4%  50/50  ok
      Store           31.7       31.8  +0.4%  50/50  ok

      Mode Away: balanced

      Supply: fan at 6%, tolerance ±5%
      Room     Target m³/h  Flow m³/h  Error  Valve  Result  Notes
      Bedroom         11.3       11.3   0.0%  50/50  ok
      Store           12.0       11.9  -0.9%  50/50  ok

      """

    expect ended.stderr == """
      round 1 (Normal): Supply 2/2 within tolerance
      round 2 (Boost): Supply 0/2 within tolerance
      round 3 (Boost): Supply 2/2 within tolerance
      round 4 (Away): Supply 0/2 within tolerance
      round 5 (Away): Supply 2/2 within tolerance
      round 6 (Normal): Supply 2/2 within tolerance

      """
  })
}

test "each mode has its own rounds" with scenarios {
  with_tool(() => {
    supply = supply_with_fixed_valves()
    modes = `{"name": "Boost", "percent": 160}`
    ended = flat.run([supply], "--rounds 2", modes)
    expect ended.exit_code == 1 and ended.stdout == """
      Flat: NOT BALANCED after 4 rounds

      Mode Normal: balanced

      Supply: fan at 12%, tolerance ±5%
      Room     Target m³/h  Flow m³/h  Error  Valve  Result  Notes
      Bedroom         22.5       22.6  +0.5%  50/50  ok
      Store           23.8       23.8   0.0%  50/50  ok

      Mode Boost: NOT BALANCED

      Supply: fan at 16%, tolerance ±5%
      Room     Target m³/h  Flow m³/h   Error  Valve  Result  Notes
      Bedroom         36.0       30.0  -16.7%  50/50  LOW     fully open
      Store           38.1       31.8  -16.6%  50/50  LOW     fully open
      Abandoned, because the rounds ran out.

      """
  })
}

test "the other modes are tried after Normal fails" with scenarios {
  with_tool(() => {
    extract = flat.system("Extract", flat.fan(min_speed: 8, max_speed: 12, start_speed: 10), [
      flat.room("Kitchen", length: 2, target: 19.5, min_step: 1, max_step: 2, start_step: 1),
    ])
    modes = `{"name": "Boost", "percent": 133}`
    ended = flat.run([supply_with_fixed_valves(), extract], "--gusty Kitchen", modes)
    expect ended.exit_code == 1 and ended.stdout == """
      Flat: NOT BALANCED after 4 rounds

      Mode Normal: NOT BALANCED

      Supply: fan at 12%, tolerance ±5%
      Room     Target m³/h  Flow m³/h  Error  Valve  Result  Notes
      Bedroom         22.5       22.6  +0.5%  50/50  ok
      Store           23.8       23.8   0.0%  50/50  ok

      Extract: fan at 10%, tolerance ±5%
      Room     Target m³/h  Flow m³/h  Error  Valve  Result      Notes
      Kitchen         19.5          -      -    1/2  NO READING  didn't settle
      Abandoned, because the readings didn't settle.
      There are no measured settings to go back to.

      Mode Boost: NOT BALANCED

      Supply: fan at 16%, tolerance ±5%
      Room     Target m³/h  Flow m³/h  Error  Valve  Result  Notes
      Bedroom         29.9       30.0  +0.4%  50/50  ok
      Store           31.7       31.8  +0.4%  50/50  ok

      Extract: fan at 10%, tolerance ±5%
      Room     Target m³/h  Flow m³/h  Error  Valve  Result      Notes
      Kitchen         25.9          -      -    1/2  NO READING  didn't settle
      Abandoned, because the readings didn't settle.

      """
  })
}

test "a valve that's found stuck in one mode is named in all" with scenarios {
  with_tool(() => {
    extract = flat.system("Extract", flat.fan(min_speed: 10, max_speed: 10, start_speed: 10), [
      flat.room("Kitchen", length: 2, target: 19.5, min_step: 1, max_step: 2, start_step: 1),
    ])
    modes = `{"name": "Boost", "targets": {"Kitchen": 29}}`
    ended = flat.run([extract], "--rounds 2 --stuck Kitchen", modes)
    expect ended.exit_code == 1 and ended.stdout == """
      Flat: NOT BALANCED after 4 rounds

      Mode Normal: balanced

      Extract: fan at 10%, tolerance ±5%
      Room     Target m³/h  Flow m³/h  Error  Valve  Result  Notes
      Kitchen         19.5       19.5   0.0%    1/2  ok      valve stuck

      Mode Boost: NOT BALANCED

      Extract: fan at 10%, tolerance ±5%
      Room     Target m³/h  Flow m³/h   Error  Valve  Result  Notes
      Kitchen         29.0       19.5  -32.8%    1/2  LOW     valve stuck
      Abandoned, because the rounds ran out.

      """
  })
}

test "Normal is corrected again if a valve can't go back" with scenarios {
  with_tool(() => {
    extract = flat.system("Extract", flat.fan(min_speed: 8, max_speed: 12, start_speed: 12), [
      flat.room("Kitchen", length: 2, target: 23.3, min_step: 1, max_step: 2, start_step: 1),
    ])
    modes = `{"name": "Boost", "targets": {"Kitchen": 34.7}}`
    ended = flat.run([extract], "--jams Kitchen", modes)
    expect ended.exit_code == 0 and ended.stdout == """
      Flat: balanced after 5 rounds

      Mode Normal: balanced

      Extract: fan at 8%, tolerance ±5%
      Room     Target m³/h  Flow m³/h  Error  Valve  Result  Notes
      Kitchen         23.3       23.1  -0.9%    2/2  ok      valve stuck

      Mode Boost: balanced

      Extract: fan at 12%, tolerance ±5%
      Room     Target m³/h  Flow m³/h  Error  Valve  Result  Notes
      Kitchen         34.7       34.7   0.0%    2/2  ok      valve stuck

      """
  })
}

test "a mode isn't balanced if a valve has since jammed somewhere else" with scenarios {
  with_tool(() => {
    extract = flat.system("Extract", flat.fan(min_speed: 8, max_speed: 12, start_speed: 8), [
      flat.room("Kitchen", length: 2, target: 23.3, min_step: 1, max_step: 2, start_step: 2),
    ])
    modes = `{"name": "Boost", "targets": {"Kitchen": 34.7}},`
      + `{"name": "Night", "targets": {"Kitchen": 15.6}}`
    ended = flat.run([extract], "--jams Kitchen", modes)
    expect ended.exit_code == 1 and ended.stdout == """
      Flat: NOT BALANCED after 7 rounds

      Mode Normal: balanced

      Extract: fan at 12%, tolerance ±5%
      Room     Target m³/h  Flow m³/h  Error  Valve  Result  Notes
      Kitchen         23.3       23.4  +0.5%    1/2  ok      valve stuck

      Mode Boost: NOT BALANCED

      Extract: fan at 12%, tolerance ±5%
      Room     Target m³/h  Flow m³/h  Error  Valve  Result  Notes
      Kitchen         34.7       34.7   0.0%    2/2  ok      valve stuck
      These settings can no longer be reached.

      Mode Night: balanced

      Extract: fan at 8%, tolerance ±5%
      Room     Target m³/h  Flow m³/h  Error  Valve  Result  Notes
      Kitchen         15.6       15.6   0.0%    1/2  ok      valve stuck

      """
  })
}

test "no mode can be named Normal, in any letter case" with scenarios {
  with_tool(() => {
    extract = flat.system("Extract", flat.fan(min_speed: 10, max_speed: 10, start_speed: 10), [
      flat.room("Kitchen", length: 2, target: 19.5, min_step: 1, max_step: 2),
    ])
    refused = flat.run([extract], modes: `{"name": "normal", "percent": 80}`)
    expect refused.exit_code == 2 and refused.stdout == "" and refused.stderr.contains("Normal")
  })
}

test "a bad mode exits with 2, and names the room" with scenarios {
  (mode, room) = each(
    (`{"name": "Boost", "targets": {"Attic": 40}}`, "Attic"),
    (`{"name": "Away", "percent": 4}`, "Bedroom"),
    (`{"name": "Away", "targets": {"Store": 0.9}}`, "Store"),
    (`{"name": "Away", "targets": {"Store": 9, "Store": 9}}`, "Store"),
  )
  with_tool(() => {
    refused = flat.run([supply_with_fixed_valves()], modes: mode)
    expect refused.exit_code == 2 and refused.stdout == "" and refused.stderr.contains(room)
  })
}
