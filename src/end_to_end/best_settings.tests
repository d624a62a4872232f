// Where a system is left when it can't be balanced.
import server/scenarios { run_command }
import ../main { with_tool }
import ../plan { Flow }
import ./flat

// Runs two rounds on a flat whose valves can't move, so that only the fan's speed is chosen.
// Expects it to be abandoned, and returns the rest of the sheet.
fn fan_choice(fan: Str, bedroom: Flow, store: Flow, tolerance_percent: Int? = none) -> Text {
  supply = flat.system("Supply", fan, [
    flat.room("Bedroom", length: 9, target: bedroom, min_step: 50),
    flat.room("Store", length: 8, target: store, min_step: 50),
  ])
  ended = flat.run([supply], "--rounds 2", tolerance_percent: tolerance_percent)
  opening = "Flat: NOT BALANCED after 2 rounds\n\n"
  ending = "\nAbandoned, because the rounds ran out.\n"
    + "Left at the best measured settings that can still be reached.\n"
  expect ended.exit_code == 1
  expect ended.stdout.starts_with(opening) and ended.stdout.ends_with(ending)
  ended.stdout.trim_prefix(opening).trim_suffix(ending)
}

test "the fewest points come before the rooms out of tolerance, and the error" with scenarios {
  with_tool(() => {
    expect fan_choice(flat.fan(min_speed: 8, max_speed: 16, start_speed: 8), bedroom: 30, store: 16)
      == """
        Supply: fan at 16%, tolerance ±5%
        Room     Target m³/h  Flow m³/h   Error  Valve  Result  Notes
        Bedroom         30.0       30.0    0.0%  50/50  ok
        Store           16.0       31.8  +98.8%  50/50  HIGH    at its minimum step
        """

    expect fan_choice(flat.fan(min_speed: 8, max_speed: 15, start_speed: 8), bedroom: 34, store: 16)
      == """
        Supply: fan at 15%, tolerance ±5%
        Room     Target m³/h  Flow m³/h   Error  Valve  Result  Notes
        Bedroom         34.0       28.1  -17.4%  50/50  LOW     fully open
        Store           16.0       29.8  +86.3%  50/50  HIGH    at its minimum step
        """
  })
}

test "more air is only worth a HIGH room if it saves a point" with scenarios {
  with_tool(() => {
    expect fan_choice(
      flat.fan(min_speed: 15, max_speed: 16, start_speed: 16),
      bedroom: 34.5,
      store: 29.5,
    ) == """
      Supply: fan at 15%, tolerance ±5%
      Room     Target m³/h  Flow m³/h   Error  Valve  Result  Notes
      Bedroom         34.5       28.1  -18.6%  50/50  LOW     fully open
      Store           29.5       29.8   +1.1%  50/50  ok
      """

    expect fan_choice(
      flat.fan(min_speed: 15, max_speed: 16, start_speed: 15),
      bedroom: 37.5,
      store: 29.5,
    ) == """
      Supply: fan at 16%, tolerance ±5%
      Room     Target m³/h  Flow m³/h   Error  Valve  Result  Notes
      Bedroom         37.5       30.0  -20.0%  50/50  LOW     fully open
      Store           29.5       31.8   +7.8%  50/50  HIGH    at its minimum step
      """
  })
}

test "a LOW room is only worth a HIGH one if it lacks more than 5%" with scenarios {
  with_tool(() => {
    expect fan_choice(
      flat.fan(min_speed: 15, max_speed: 16, start_speed: 16),
      bedroom: 29,
      store: 29.8,
      tolerance_percent: 1,
    ) == """
      Supply: fan at 15%, tolerance ±1%
      Room     Target m³/h  Flow m³/h  Error  Valve  Result  Notes
      Bedroom         29.0       28.1  -3.2%  50/50  LOW     fully open
      Store           29.8       29.8   0.0%  50/50  ok
      """

    expect fan_choice(
      flat.fan(min_speed: 15, max_speed: 16, start_speed: 15),
      bedroom: 30,
      store: 29.8,
      tolerance_percent: 1,
    ) == """
      Supply: fan at 16%, tolerance ±1%
      Room     Target m³/h  Flow m³/h  Error  Valve  Result  Notes
      Bedroom         30.0       30.0   0.0%  50/50  ok
      Store           29.8       31.8  +6.8%  50/50  HIGH    at its minimum step
      """
  })
}

const near_miss_json = `
  {"name": "T", "tolerance_percent": 1, "systems": [{"name": "S",
    "fan": {"max_pressure": 500, "max_flow": 250}, "ducts": [
    {"length": 10, "diameter": 75, "room": {"name": "R0", "target": 11.2, "min_step": 0}},
    {"length": 15, "diameter": 100, "room": {"name": "R1", "target": 25.1, "min_step": 0}},
    {"length": 4, "diameter": 63, "room": {"name": "R2", "target": 10.9, "min_step": 4}},
    {"length": 15, "diameter": 160, "room": {"name": "R3", "target": 49.6, "min_step": 4}}]}]}
  `

test "a house that nearly met a tight tolerance isn't put back as it was found" with scenarios {
  with_tool(() => {
    cells = run_command("- --seed 411", input: near_miss_json).stdout
      .lines()[4..8]
      .map(row => row.words().list()[3])
    expect cells.all(cell => cell.trim_suffix("%").to_float() is some(error) and error.abs() <= 5.0)
  })
}
