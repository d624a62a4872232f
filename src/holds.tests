import ./samples { cottage, cottage_with, holding, supply_index }

fn held_steps(home: House) -> List<Step?> {
  home.systems.flat_map(system => system.rooms.map(room => room.held_step))
}

test "a valve can be held anywhere within its limits, by its room's name in any case" {
  home = holding(cottage(), ["living ROOM=4", "Study=016", "utility=50"])
  expect held_steps(home) == [4, 16, none, none, none, none, 50]
  expect held_steps(cottage()).all(step => step is none)
}

test "a hold's room is all that comes before the last equals sign" {
  home = holding(cottage_with("Study", "Büro=2"), ["BÜRO=2=16"])
  expect home.systems[supply_index].rooms[1].held_step == 16
}

fn second_hold(written: Str) -> Text {
  _ = holding(cottage(), ["Kitchen=20", written]) catch e { return "{e}" }
  "accepted"
}

test second_hold {
  "Attic=5"                    => "the plan has no room named Attic"
  "kitchen=20"                 => "can't hold Kitchen twice"
  "Study=51"                   => "can't hold Study past step 50, which is fully open"
  "Study=99999999999999999999" => "can't hold Study past step 50, which is fully open"
  "Study=3"                    => "can't hold Study below step 4, which is its min_step in the plan"
}

test "a hold that isn't ROOM=STEP is refused" {
  written = each("", "Study", "16", "Study=", "Study=-1", "Study=+9", "Study=9.0", "Study= 9")
  expect holding(cottage(), [written]) fails BadHold.malformed(_)
}
