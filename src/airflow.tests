import ./plan { Speed }
import ./samples { cottage_supply }

type CottageStep = Int where 1 <= it <= 50

fn supply_flows(speed: Int, steps: [Int]) -> List<F64> {
  supply = cottage_supply()
  Network(supply).flows(speed, supply.rooms.map(room => opening(room, steps[room.index])))
}

test "closing one room's valve pushes more air into the others" (
  speed: Speed,
  drawn: [CottageStep; 4],
) {
  closed = each(0..4)
  var steps = drawn.map(step => Int(step))
  before = supply_flows(speed, steps)
  steps[closed] -= 1
  after = supply_flows(speed, steps)
  for at in 0..4 { expect (after[at] > before[at]) == (at != closed) }
  expect after.sum() < before.sum()
}

// The textbook's Darcy-Weisbach loss, in pascals.
fn loss(flow: F64, length: F64, diameter: F64, valve_loss: F64 = 0.0) -> F64 {
  velocity = flow / 3600.0 / (pi * diameter * diameter / 4.0)
  (0.025 * length / diameter + 1.5 + valve_loss) * 0.6 * velocity * velocity
}

test "the losses on the way to each room add up to the fan's pressure" (
  speed: Speed,
  steps: [CottageStep; 4],
) {
  q = supply_flows(speed, steps.map(step => Int(step)))
  valves = steps.map(step => 4.0 / (0.02 + 0.98 * F64(step) / 50.0).powi(2))
  fan = 300.0 * ((F64(speed) / 100.0).powi(2) - (q.sum() / 400.0).powi(2))
  trunk = loss(q.sum(), 3.0, 0.125)
  upstairs = trunk + loss(q[2] + q[3], 6.0, 0.1)
  paths = [
    trunk + loss(q[0], 5.0, 0.09, valves[0]),
    trunk + loss(q[1], 3.0, 0.075, valves[1]),
    upstairs + loss(q[2], 9.0, 0.075, valves[2]),
    upstairs + loss(q[3], 4.0, 0.075, valves[3]),
  ]
  for path in paths { expect (path - fan).abs() < 1e-9 }
}
