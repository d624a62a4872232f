import sim
import ./plan { Speed, Step }
import ./samples { cottage, cottage_supply, cottage_with, simulated, supply_index }
import ./simulator { FaultKind }

type NearStep = Step where it <= 60

fn throttled() -> Settings { Settings { speed: 70, steps: [30, 10, 50, 20] } }

test steady_flow {
  [49.5, 50.5] => 50.0
  [49.5, 50.6] => none
  [1.0, 1.2]   => 1.1
  [1.0, 1.3]   => none
  []           => none
}

test "readings are those that the rooms still have an hour later" (
  speed: Speed,
  steps: [NearStep; 4],
  seed: u8,
) {
  // With a long settling time the air drifts too slowly for the samples to disagree.
  home = cottage_with(`"settle_seconds": 20`, `"settle_seconds": ` + each("0", "20", "900"))
  kind = each(FaultKind.sticky, :stuck, :touchy)
  pace = Pace.start(1)
  with Rig = simulated(home, [("Study", kind)], pace, seed) {
    system = home.systems[supply_index]
    measurement = measure(system, Settings { speed, steps: steps.map(step => Step(step)) }, pace)
    :steady(flows) = measurement.readings else panic("it should have settled")
    pace.wait(3600)
    expect measurement.reached == positions(system)
    for at, room in system.rooms {
      expect (Rig.sample_flow(room) - flows[at]).abs() <= flows[at].div(100, :up) + 0.1
    }
  }
}

test "commands outside the limits are brought within them" {
  pace = Pace.start(1)
  with Rig = simulated(cottage(), [], pace) {
    _ = measure(cottage_supply(), Settings { speed: 1, steps: [0, 3, 5, 51] }, pace)
    expect positions(cottage_supply()) == Settings { speed: 20, steps: [4, 4, 5, 50] }
  }
}

test "the motors move together, and the rooms are read together, in any order" {
  sim.set_max_delay(0ms)
  pace = Pace.start(1)
  with Rig = simulated(cottage(), [], pace) {
    simulate(only: [], () => {
      expect measure(cottage_supply(), throttled(), pace).reached == throttled()

      // The longest move, then the air, and then one room's samples.
      expect pace.elapsed().seconds() == 20 + 20 + 10
    })
  }
}

test "a stuck valve is reported where it is, and the rooms are still read" {
  pace = Pace.start(1)
  with Rig = simulated(cottage(), [("Study", :stuck)], pace) {
    measurement = measure(cottage_supply(), throttled(), pace)
    expect measurement.commanded == throttled() and measurement.reached.steps == [30, 50, 50, 20]
    expect measurement.readings is :steady(_)
  }
}

test "one unsteady room voids the readings of its system, and of no other" {
  pace = Pace.start(1)
  with Rig = simulated(cottage(), [("Study", :gusty)], pace) {
    both = tasks.map(cottage().systems, system => measure(system, positions(system), pace))
    expect both[0].readings == :unsteady([1])
    expect both[1].readings is :steady(_)
  }
}

test "a valve that breaks free while the air settles has its system read again" {
  sim.set_max_delay(0ms)
  pace = Pace.start(1)
  with Rig = simulated(cottage(), [("Study", :sticky)], pace) {
    wanted = Settings { speed: 50, steps: [50, 48, 50, 50] }
    measurement = measure(cottage_supply(), wanted, pace)
    expect measurement.reached == wanted and measurement.readings is :steady(_)

    // The stall, and then the air and the samples twice over.
    expect pace.elapsed().seconds() == 10 + 2 * (20 + 10)
  }
}

test "steady samples don't count if a valve or the fan moved meanwhile" {
  before = Settings { speed: 50, steps: [7, 9] }
  flows: List<Flow?> = [20.0, 30.0]
  expect accept_readings([before], flows, before) == :steady([20.0, 30.0])
  expect accept_readings([before], flows, Settings { speed: 50, steps: [7, 8] }) == :unsteady([1])
  expect accept_readings([before], flows, Settings { ..before, speed: 51 }) == :unsteady([])
}

test "a motor that hunts back and forth isn't waited for forever" {
  for poll in 1..=11 { Rig.valve_step.answer_next(poll % 2) }
  wait_for_motor(cottage_supply(), :valve(1), throttled(), Pace.start(1))
  expect Rig.valve_step.calls.size == 11
}

// The supply system, already throttled. One motor is 5 steps off during some seconds, and the ducts
// smooth that out, so the samples always agree.
shared type RestlessRig { pace: Pace, motor: Motor, off_seconds: List<Int>, last_sampled: Int = 0 }

fn RestlessRig.offset(self, motor: Motor) -> Int {
  if motor == @motor and @off_seconds.has(@pace.elapsed().seconds()) { -5 } else { 0 }
}

RestlessRig is Rig {
  fn set_fan(edit self, _system: System, _speed: Speed) {}
  fn move_valve(edit self, _room: Room, _step: Step) {}
  fn fan_speed(edit self, _system: System) -> Speed { throttled().speed + @offset(:fan) }

  fn valve_step(edit self, room: Room) -> Step {
    throttled().steps[room.index] + @offset(:valve(room.index))
  }

  fn sample_flow(edit self, room: Room) -> Flow {
    @last_sampled = @pace.elapsed().seconds()
    room.target
  }
}

test "a valve that never stops hunting leaves its system with no reading" {
  sim.set_max_delay(0ms)
  pace = Pace.start(1)
  odd_seconds = List.filled_by(100, at => 2 * at + 1)
  with Rig = RestlessRig { pace, motor: :valve(1), off_seconds: odd_seconds } {
    expect measure(cottage_supply(), throttled(), pace).readings == :unsteady([1])
  }
}

type EarlySecond = Int where 0 <= it <= 70
type OffSeconds = List<EarlySecond> where it.size <= 6

test "a reading counts only if no motor moved during it, or while the air settled" (
  drawn: OffSeconds,
) {
  sim.set_max_delay(0ms)
  motor = each(Motor.fan, :valve(0), :valve(3))
  settle_seconds = each(0, 1, 20)
  home = cottage_with(`"settle_seconds": 20`, `"settle_seconds": ` + "{settle_seconds}")
  pace = Pace.start(1)
  off_seconds = drawn.map(second => Int(second))
  with Rig = RestlessRig { pace, motor, off_seconds } {
    if measure(home.systems[supply_index], throttled(), pace).readings is :steady(_) {
      end = Rig.last_sampled
      for second in end - 10 - settle_seconds..end {
        expect off_seconds.has(second) == off_seconds.has(end)
      }
    } else {
      // It takes a disturbance in each of the three tries.
      expect off_seconds.any(second => second >= 2 * (settle_seconds + 10))
    }
  }
}
