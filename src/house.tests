import json
import ./modes { mode_refusal }
import ./samples { cottage_supply, cottage_with, cottage_with_tolerance, extract_index }

test "a duct tree is laid out with each duct before its branches" {
  supply = cottage_supply()
  expect supply.ducts.map(duct => duct.parent else -1) == [-1, 0, 0, 0, 3, 3]
  expect supply.rooms.map(room => room.name) == ["Living room", "Study", "Main bedroom", "Nursery"]
  expect supply.rooms.map(room => room.duct) == [1, 2, 4, 5]
}

test "each room keeps the plan's numbers" {
  house = cottage_with(`"target": 50,`, `"target": 50.5, "max_step": 30, "start_step": 2,`)
  expect house.systems[extract_index].rooms[1] == Room {
    system: 1,
    index: 1,
    duct: 2,
    name: "Bathroom",
    target: 50.5,
    min_step: 8,
    max_step: 30,
    start_step: 2,
  }

  expect house.systems[extract_index].rooms[0].start_step == 50
  expect cottage_with_tolerance(8).systems.all(system => system.tolerance == 8)
}

fn refusal(before: Str, after: Str) -> Text {
  _ = cottage_with(before, after) catch e { return "{e}" }
  "accepted"
}

test "a plan that makes no sense is refused, with the reason" {
  expect refusal("Nursery", "kitchen") == "the name Kitchen is used twice"
  expect refusal("Extract", "Supply") == "the name Supply is used twice"
  expect refusal("Nursery", " ").contains("isn't blank")
  expect refusal("Nursery", `a\nb`).contains("one line")
  expect refusal(`"target": 20`, `"target": 0`).contains("branches[1].room.target")
  expect refusal(`"min_step": 8`, `"min_step": 51`).contains("min_step is above max_step")
  expect refusal(`"min_step": 8`, `"min_step": 0, "max_step": 0`).contains("at least 1")
  expect refusal(`"min_step": 8`, `"min_step": 8, "start_step": 51`).contains("start_step is above")
  expect refusal(`, "min_step": 8`, "").contains("min_step")
  expect refusal(`"min_speed": 20`, `"min_speed": 20, "max_speed": 19`).contains("above max_speed")
  expect refusal(`"length": 7`, `"length": -1`).contains("must be 0 to 10000")
  expect refusal("settle_seconds", "setle_seconds").contains("setle_seconds")
  expect refusal(`"ducts": [`, `"ducts": [{"length": 1, "diameter": 75},`).contains("either a room")
  expect House.parse(`{"name": "Empty", "systems": []}`) fails json.Error { .. }
}

test "any name with any hidden character is refused, for a reason that's true of it" {
  name = each("Alder Cottage", "Extract", "Nursery")
  (first, last, reason) = each(
    (0x00, 0x1f, "control characters"),
    (0x7f, 0x9f, "control characters"),
    (0x061c, 0x061c, "direction marks"),
    (0x200e, 0x200f, "direction marks"),
    (0x2028, 0x2029, "one line"),
    (0x202a, 0x202e, "direction marks"),
    (0x2066, 0x2069, "direction marks"),
  )

  for code in first..=last {
    written = `a\u` + code.hex(4) + "b"
    expect refusal(name, written).contains(reason)
    expect mode_refusal(`{"name": "` + written + `"}`).contains(reason)
  }

  // U+10FE80 stands for a byte that isn't UTF-8.
  expect refusal(name, `a\udbff\ude80`).contains("unsafe to print")
  expect refusal(name, `\u05e1\u05dc\u05d5\u05df`) == "accepted"
}
