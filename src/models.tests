// Slow, plain models of the rules, to compare the program with. They're written from the words of
// README.md and NOTES.md, and mustn't call the code that they check.
import ./house { House, Room }
import ./measuring { Measurement }
import ./plan { Flow }
import ./settings { Settings }
import ./unreliable { true_flows }

// The points, the rooms out of tolerance and the total error.
pub data Misses { points: Int = 0, rooms: Int = 0, error: F64 = 0.0 }

pub fn misses(targets: [Flow], flows: [Flow], tolerance: Int, shut: [Int] = []) -> Misses {
  var found = Misses {}
  for at, flow in flows {
    is_low = flow * 100 < targets[at] * (100 - tolerance)
    if is_low or flow * 100 > targets[at] * (100 + tolerance) { found.rooms += 1 }
    if is_low and shut.has(at) { continue }
    is_short = is_low and (targets[at] - flow) * 20 > targets[at]
    for tenths in 1..=10 {
      if is_short and flow * 10 < targets[at] * tenths { found.points += 1 }
    }

    found.error += (F64(flow) / F64(targets[at]) - 1.0).abs()
  }

  found
}

// The program counts errors in millionths.
fn Misses.is_no_worse_than(self, other: Misses) -> Bool {
  if @points != other.points { return @points < other.points }
  if @rooms != other.rooms { return @rooms < other.rooms }
  @error <= other.error + 1e-5
}

// Whether the last round's settings did as well, in some round, as any others that the stuck motors
// still allow. A motor may also have stuck in the rounds of `other_modes`.
pub fn ends_at_best(
  rooms: [Room],
  rounds: [Measurement],
  tolerance: Int,
  other_modes: [Measurement] = [],
) -> Bool {
  targets = rooms.map(room => Flow(room.target))
  shut = rooms
    .filter(room => room.held_step == room.min_step and room.held_step != room.max_step)
    .map(room => Int(room.index))
  all_rounds = rounds + other_modes
  left = rounds[rounds.size - 1].reached
  stuck = List.filled_by(targets.size, at => at).filter(at => {
    all_rounds.any(round => round.commanded.steps[at] != round.reached.steps[at])
  })

  is_fan_free = all_rounds.all(round => round.commanded.speed == round.reached.speed)
  var here = List<Misses>(), anywhere = List<Misses>()
  for round in rounds {
    :steady(flows) = round.readings else continue
    if round.reached == left { here.push(misses(targets, flows, tolerance, shut)) }
    if (is_fan_free or round.reached.speed == left.speed)
        and stuck.all(at => round.reached.steps[at] == left.steps[at]) {
      anywhere.push(misses(targets, flows, tolerance, shut))
    }
  }

  here.any(a => anywhere.all(b => a.is_no_worse_than(b)))
}

// The furthest that a room's valve may be corrected after these rounds.
pub fn furthest_move(room: Room, rounds: [Measurement], tolerance: Int) -> Int {
  var furthest: Int = room.max_step, crossings = 0, largest = 0, was_high: Bool? = none
  for at, round in rounds {
    if at > 0 {
      moved = round.reached.steps[room.index] - rounds[at - 1].reached.steps[room.index]
      largest = max(largest, moved.abs())
    }

    :steady(flows) = round.readings else continue
    if misses([room.target], [flows[room.index]], tolerance).rooms == 0 { continue }
    is_high = flows[room.index] > room.target
    if was_high is some(before) and before != is_high {
      crossings += 1
      if crossings >= 2 { furthest = max(largest / 2, 1) }
      largest = 0
    }

    was_high = is_high
  }

  furthest
}

// One round of a visit, with a measurement of each system.
pub data Reported { mode: Text, was_canceled: Bool, measured: List<Measurement> }

// Whether some settings have a motor that stuck in some round away from where it's `left`.
fn is_ruled_out(settings: Settings, left: Settings, rounds: [Measurement]) -> Bool {
  rounds.any(round => {
    (round.reached.speed != round.commanded.speed and settings.speed != left.speed)
      or List.filled_by(left.steps.size, at => at).any(at => {
        round.reached.steps[at] != round.commanded.steps[at]
          and settings.steps[at] != left.steps[at]
      })
  })
}

// Whether a mode with `tenths` of Normal's targets ended balanced, on the unreliable rig.
pub fn was_balanced(home: House, log: [Reported], mode: Str, tenths: Int, tolerance: Int) -> Bool {
  last = log.last_where(round => round.mode == mode) else return false
  home.systems.all(system => {
    settings = last.measured[system.index].reached
    targets = system.rooms.map(room => Flow.units(room.target.units * tenths / 10))
    rounds = log.map(round => round.measured[system.index])
    misses(targets, true_flows(system, settings), tolerance).rooms == 0
      and not is_ruled_out(settings, measuring.positions(system), rounds)
  })
}
