import ./samples { cottage, cottage_with }

test "a duct tree is laid out with each duct before its branches" {
  supply = cottage().systems[0]
  expect supply.ducts.map(duct => duct.parent else -1) == [-1, 0, 0, 0, 3, 3]
  expect supply.rooms.map(room => room.name) == ["Living room", "Study", "Main bedroom", "Nursery"]
  expect supply.rooms.map(room => room.duct) == [1, 2, 4, 5]
}

test "each room keeps the plan's numbers" {
  house = cottage_with(`"target": 50,`, `"target": 50.5, "max_step": 30, "start_step": 2,`)
  expect house.systems[1].rooms[1] == Room {
    system: 1,
    index: 1,
    duct: 2,
    name: "Bathroom",
    target: 50.5,
    min_step: 8,
    max_step: 30,
    start_step: 2,
  }

  expect house.systems[1].rooms[0].start_step == 50
  expect cottage_with(`_percent": 5`, `_percent": 8`).systems.all(system => system.tolerance == 8)
}

fn refusal(before: Str, after: Str) -> Text {
  _ = cottage_with(before, after) catch e { return "{e}" }
  "accepted"
}

test "a plan that makes no sense is refused, with the reason" {
  expect refusal("Nursery", "kitchen") == "the name Kitchen is used twice"
  expect refusal("Extract", "Supply") == "the name Supply is used twice"
  expect refusal("Nursery", " ").contains("isn't blank")
  expect refusal("Nursery", `a\nb`).contains("one line")
  expect refusal(`"target": 20`, `"target": 0`).contains("branches[1].room.target")
  expect refusal(`"min_step": 8`, `"min_step": 51`).contains("min_step is above max_step")
  expect refusal(`"min_step": 8`, `"min_step": 0, "max_step": 0`).contains("at least 1")
  expect refusal(`"min_step": 8`, `"min_step": 8, "start_step": 51`).contains("start_step is above")
  expect refusal(`, "min_step": 8`, "").contains("min_step")
  expect refusal(`"min_speed": 20`, `"min_speed": 20, "max_speed": 19`).contains("above max_speed")
  expect refusal(`"length": 7`, `"length": -1`).contains("must be 0 to 10000")
  expect refusal("settle_seconds", "setle_seconds").contains("setle_seconds")
  expect refusal(`"ducts": [`, `"ducts": [{"length": 1, "diameter": 75},`).contains("either a room")
  expect House.parse(`{"name": "Empty", "systems": []}`) fails json.Error { .. }
}
