import ./house { House }
import ./samples { cottage, cottage_json, cottage_with_modes, extract_index }

test scaled {
  22.5, 50  => 11.3
  22.5, 133 => 29.9
  23.8, 133 => 31.7
  1.9, 50   => 1.0
  1.8, 52   => 0.9
}

// The targets of the cottage's extract system, which are 65, 50 and 25 in Normal.
fn extract_targets(mode: Str) -> Text {
  house = cottage_with_modes(mode)
  house.in_mode(house.modes[0]).systems[extract_index].rooms.map(room => "{room.target}").join(" ")
}

test extract_targets {
  `{"name": "Same"}`                   => "65.0 50.0 25.0"
  `{"name": "Boost", "percent": 133}`  => "86.5 66.5 33.3"
  `{"name": "Boost", "percent": 1000}` => "650.0 500.0 250.0"
  `{"name": "Boost", "percent": 130, "targets": {"KITCHEN": 90}}` => "90.0 65.0 32.5"
  `{"name": "Away", "percent": 4, "targets": {"Study": 100000.0}}` => "2.6 2.0 1.0"
}

test "a mode that changes no target is the same house" {
  house = cottage_with_modes(`{"name": "Same"}`)
  expect house.in_mode(house.modes[0]) == cottage() and cottage_with_modes("") == cottage()
}

pub fn mode_refusal(modes: Str) -> Text {
  _ = cottage_with_modes(modes) catch e { return "{e}" }
  "accepted"
}

test "a mode that makes no sense is refused, with the reason" {
  expect mode_refusal(`{"name": "Boost"}, {"name": "BOOST"}`) == "the name BOOST is used twice"
  expect mode_refusal(`{"name": "nORMAL"}`).starts_with("no mode can be named Normal")
  expect mode_refusal(`{"name": " "}`).contains("isn't blank")
  expect mode_refusal(`{"name": "A", "percent": 0}`).contains("must be 1 to 1000")
  expect mode_refusal(`{"name": "A", "percent": 1001}`).contains("must be 1 to 1000")
  expect mode_refusal(`{"name": "A", "percent": 99.5}`).contains("modes[0].percent")
  expect mode_refusal(`{"name": "A", "tolerance_percent": 9}`).contains("isn't allowed here")
}

fn targets_refusal(targets: Str) -> Text {
  mode_refusal(`{"name": "A", "targets": ` + targets + "}")
}

test "a bad target is refused, with its room's name" {
  expect targets_refusal(`{"Attic": 40}`) == "the plan has no room named Attic"
  expect targets_refusal(`{"Study": 9, "STUDY": 9}`) == "the mode A has two targets for Study"
  expect targets_refusal(`{"Study": 9, "Study": 9}`) == `"modes[0].targets.Study": appears twice`
  expect targets_refusal(`{"Living room": ` + each("0.9", "100000.1", "-5", "1e30", "9.25") + "}")
    .starts_with(`"modes[0].targets.Living room": `)

  expect targets_refusal(`{"K\u00fcche": 0}`).contains("targets.Küche")
  expect mode_refusal(`{"name": "Away", "percent": 4}`)
    == "the mode Away gives Study a target of 0.8, which must be 1 to 100000"
  expect House.parse(
    cottage_json
      .replace(`"target": 65`, `"target": 10000.1`)
      .replace(`"systems":`, `"modes": [{"name": "A", "percent": 1000}], "systems":`)
  ) fails BadMode.out_of_range("A", "Kitchen", 100001.0)
}
