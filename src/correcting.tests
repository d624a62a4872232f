import ./samples { cottage, cottage_with, exact_flows }

fn wide_open() -> Settings { Settings { speed: 50, steps: [50, 50, 50, 50] } }

fn corrected(system: System, study: Handling = Handling {}) -> Settings {
  handling = [Handling {}, study, Handling {}, Handling {}]
  propose(system, wide_open(), exact_flows(system, wide_open()), handling)
}

test "one correction balances a house that's built to plan, without a needlessly fast fan" {
  supply = cottage().systems[0]
  settings = corrected(supply)
  expect judging.rooms_off_target(supply, exact_flows(supply, settings)).is_empty()
  expect settings.steps.max() is some(widest) and widest >= 45
}

test "the other rooms are balanced around a stuck valve" {
  supply = cottage().systems[0]
  settings = corrected(supply, Handling { is_fixed: true })
  expect settings.steps[1] == 50
  expect judging.rooms_off_target(supply, exact_flows(supply, settings)) == [1]
}

test "the other rooms are balanced around a valve at its minimum" {
  supply = cottage_with(`20, "min_step": 4`, `20, "min_step": 35`).systems[0]
  settings = corrected(supply)
  expect settings.steps[1] == 35
  expect judging.rooms_off_target(supply, exact_flows(supply, settings)) == [1]
}

test "a room whose valve is stuck nearly shut gets its air, though another is left HIGH" {
  supply = cottage_with(`20, "min_step": 4`, `20, "min_step": 15`).systems[0]
  current = Settings { speed: 50, steps: [50, 50, 50, 13] }
  handling = [Handling {}, Handling {}, Handling {}, Handling { is_fixed: true }]
  flows = exact_flows(supply, propose(supply, current, exact_flows(supply, current), handling))
  expect supply.rooms.map(room => judging.level(flows[room.index], room.target, 5))
    == [:ok, :high, :ok, :ok]
}

test "the rooms are balanced around a stuck fan" {
  supply = cottage().systems[0]
  current = Settings { ..wide_open(), speed: 70 }
  settings = propose(supply, current, exact_flows(supply, current), [Handling {}; 4], true)
  expect settings.speed == 70 and corrected(supply).speed < 70
  expect judging.rooms_off_target(supply, exact_flows(supply, settings)).is_empty()
}

test "a lower gain makes a smaller correction" {
  supply = cottage().systems[0]
  expect corrected(supply).steps[1] < corrected(supply, Handling { gain: 0.5 }).steps[1] < 50
}

test "the other rooms are balanced around a valve that may only go part of the way" {
  supply = cottage().systems[0]
  settings = corrected(supply, Handling { max_move: 5 })
  expect settings.steps[1] == 45
  expect judging.rooms_off_target(supply, exact_flows(supply, settings)) == [1]
}

test "rooms that read zero get a faster fan" {
  for speed in [1, 20, 50] {
    current = Settings { ..wide_open(), speed }
    settings = propose(cottage().systems[0], current, [0, 0, 0, 0], [Handling {}; 4])
    expect settings.steps == current.steps and settings.speed > speed
  }
}
