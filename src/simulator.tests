import sim
import ./samples { cottage, cottage_extract, cottage_supply, simulated }

// The cottage with these faults in its study, on a clock that keeps exact time.
fn with_study_faults(kinds: [FaultKind], pace: Pace) -> Simulator {
  sim.set_max_delay(0ms)
  simulated(cottage(), kinds.map(kind => (Str("Study"), kind)), pace)
}

fn study() -> Room { cottage_supply().rooms[1] }

fn is_near(a: Flow, b: Flow) -> Bool { (a - b).abs() <= a.div(80, :up) }

test "a valve takes time, and then so does the air, on its own system only" {
  pace = Pace.start(1)
  (nursery, kitchen) = (cottage_supply().rooms[3], cottage_extract().rooms[0])
  with Rig = with_study_faults([], pace) {
    (nursery_before, kitchen_before) = (Rig.sample_flow(nursery), Rig.sample_flow(kitchen))
    Rig.move_valve(study(), 10)
    pace.wait(5)
    expect Rig.valve_step(study()) == 40
    pace.wait(15)
    expect Rig.valve_step(study()) == 10

    on_arrival = Rig.sample_flow(study())
    pace.wait(20)
    settled = Rig.sample_flow(study())
    pace.wait(3600)
    expect on_arrival > settled + 5 and is_near(settled, Rig.sample_flow(study()))
    expect Rig.sample_flow(nursery) > nursery_before + 1
    expect is_near(kitchen_before, Rig.sample_flow(kitchen))
  }
}

test "twice the fan's speed gives twice the flow" {
  pace = Pace.start(1)
  supply = cottage_supply()
  with Rig = with_study_faults([], pace) {
    before = Rig.sample_flow(study())
    Rig.set_fan(supply, 100)
    pace.wait(2)
    expect Rig.fan_speed(supply) == 60
    pace.wait(28)
    expect is_near(before * 2, Rig.sample_flow(study()))
  }
}

// Where the study's valve is 10 and 60 seconds after each of two commands.
fn travel(kind: FaultKind) -> List<Int> {
  pace = Pace.start(1)
  var steps = List<Int>()
  with Rig = with_study_faults([kind], pace) {
    for step in [40, 30] {
      Rig.move_valve(study(), step)
      for seconds in [10, 50] {
        pace.wait(seconds)
        steps.push(Rig.valve_step(study()))
      }
    }
  }

  steps
}

test travel {
  :stuck  => [50, 50, 50, 50]
  :jams   => [40, 40, 40, 40]
  :sticky => [50, 40, 40, 30]
  :touchy => [40, 40, 30, 30]
}
