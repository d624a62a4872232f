// What one mode's rounds so far show about one duct system: which motors are stuck, whether the
// holds were kept, which rooms have swung, and which settings were best.
import ./house { Room, System }
import ./judging { Level }
import ./measuring { Measurement }
import ./settings { Motor, Settings }

pub type History {
  pub readonly rounds: List<Measurement>,            // oldest first
  pub readonly stuck_elsewhere: Set<Motor> = Set(),  // the motors that stuck in other modes
} where rounds.size > 0

pub fn History.new(take first: Measurement) -> History { History { rounds: [first] } }

pub fn History.add(edit self, take measurement: Measurement) {
  claim @rounds == old @rounds + [measurement]
  claim identical(@stuck_elsewhere, old @stuck_elsewhere)

  @rounds.push(measurement)
}

pub fn History.latest(self) -> read Measurement {
  claim @rounds.last() == result

  @rounds[@rounds.size - 1]
}

// ---- Stuck motors, and the settings that they still allow

// Whether a motor ended some round of this mode away from where it was sent.
pub spec fn History.failed_to_arrive(self, motor: Motor) -> Bool {
  any round in @rounds {
    match motor {
      :fan => round.reached.speed != round.commanded.speed
      :valve(at) => round.reached.steps.get(at) != round.commanded.steps.get(at)
    }
  }
}

pub spec fn History.has_stuck(self, motor: Motor) -> Bool {
  @failed_to_arrive(motor) or @stuck_elsewhere.has(motor)
}

// A motor that has once failed to arrive isn't relied on again.
pub fn History.is_stuck(self, motor: Motor) -> Bool {
  claim result == @has_stuck(motor)

  // A motor that isn't where it was last sent never passes for a sound one.
  claim result or @latest().reached.position(motor) == @latest().commanded.position(motor)

  @rounds.any(round => round.reached.position(motor) != round.commanded.position(motor))
    or @stuck_elsewhere.has(motor)
}

// Takes note of the motors that another mode's history of this system knows to be stuck.
pub fn History.note_stuck_motors(edit self, system: System, other: History) {
  claim @rounds == old @rounds
  claim every motor: Motor {
    @stuck_elsewhere.has(motor)
      == ((old @stuck_elsewhere).has(motor) or (motor.is_on(system) and other.has_stuck(motor)))
  }

  @stuck_elsewhere.extend(Motor.all_on(system).filter(motor => other.is_stuck(motor)))
}

pub fn History.stuck_motor_count(self, system: System) -> Int {
  claim result == Motor.all_on(system).count(motor => @has_stuck(motor))

  Motor.all_on(system).count(motor => @is_stuck(motor))
}

// Whether some settings have every stuck motor where the latest round found it.
pub spec fn History.allows(self, settings: Settings) -> Bool {
  now = @rounds[@rounds.size - 1].reached
  (settings.speed == now.speed or not @has_stuck(:fan)) and every at, step in now.steps {
    if settings.steps.get(at) != step { not @has_stuck(:valve(at)) }
  }
}

pub fn History.can_reach(self, settings: Settings) -> Bool {
  require settings.steps.size == @latest().reached.steps.size
  claim result == @allows(settings)

  if settings.speed != @latest().reached.speed and @is_stuck(:fan) { return false }
  for at, step in @latest().reached.steps {
    if settings.steps[at] != step and @is_stuck(:valve(at)) { return false }
  }

  true
}

// Returns the latest round's settings, but with each stuck motor staying where it is `now`.
pub fn History.way_back(self, now: Settings) -> Settings {
  spec left = @latest().reached
  claim result.speed == if @is_stuck(:fan) { now.speed } else { left.speed }
  claim result.steps.size == left.steps.size
  claim every at, step in result.steps {
    step == if @is_stuck(:valve(at)) { now.steps[at] } else { left.steps[at] }
  }

  var settings = @latest().reached
  if @is_stuck(:fan) { settings.speed = now.speed }
  for at in 0..settings.steps.size {
    if @is_stuck(:valve(at)) { settings.steps[at] = now.steps[at] }
  }

  settings
}

// ---- Holds

// Whether some settings have every held valve at its step, apart from any that has stuck.
pub spec fn History.fits_holds(self, system: System, settings: Settings) -> Bool {
  every at, room in system.rooms {
    if room.held_step is some(step) { settings.steps.get(at) == step or @has_stuck(:valve(at)) }
  }
}

pub spec fn History.keeps_holds(self, system: System) -> Bool {
  every round in @rounds { @fits_holds(system, round.reached) }
}

// ---- Swings

// Whether a round had a room LOW or HIGH. One with no readings had neither.
spec fn History.side(self, system: System, room: Room, number: Int) -> Level {
  if @rounds.get(number) is some(round)
      and round.readings is :steady(flows)
      and flows.get(room.index) is some(flow)
      and not judging.is_within(flow, room.target, system.tolerance) {
    if judging.is_low(flow, room.target, system.tolerance) { :low } else { :high }
  } else {
    :ok
  }
}

// Whether a round had a room off target, on the other side from the last round that did.
spec fn History.is_crossing(self, system: System, room: Room, number: Int) -> Bool {
  @side(system, room, number) != :ok and any earlier in 0..number {
    @side(system, room, earlier) != :ok
      and @side(system, room, earlier) != @side(system, room, number)
      and every between in earlier + 1..number { @side(system, room, between) == :ok }
  }
}

// The rounds that had a room off target, on the other side from the last round that did.
fn History.crossings(self, system: System, room: Room) -> List<Int> {
  claim result == range_list(0, @rounds.size).filter(number => @is_crossing(system, room, number))

  var crossings = List<Int>(), last_side: Level? = none
  spec var last_off_target = -1
  for number, round in @rounds {
    invariant crossings == range_list(0, number).filter(each => @is_crossing(system, room, each))
    invariant -1 <= last_off_target < number
      and @side(system, room, last_off_target) == (last_side else :ok)
    invariant last_side != :ok and (last_side is none) == (last_off_target == -1)
    invariant every since in last_off_target + 1..number { @side(system, room, since) == :ok }

    :steady(flows) = round.readings else continue
    level = judging.level(flows[room.index], room.target, system.tolerance)
    if level == :ok { continue }
    if last_side is some(before) and before != level { crossings.push(number) }
    last_side = level
    spec last_off_target = number
  }

  crossings
}

// How often a room has gone from too little air to too much, or back. If its valve is stuck or
// held, that's put down to the fan and the other valves, and none of it counts.
pub fn History.crossing_count(self, system: System, room: Room) -> Int {
  claim if @is_stuck(:valve(room.index)) or room.held_step is not none { result == 0 }

  if @is_stuck(:valve(room.index)) or room.is_held() { return 0 }
  @crossings(system, room).size
}

// One crossing is just an overshoot.
pub fn History.has_swung(self, system: System, room: Room) -> Bool {
  @crossing_count(system, room) >= 2
}

spec fn History.step_in(self, room: Room, number: Int) -> Int {
  round = @rounds.get(number) else return 0
  round.reached.steps.get(room.index) else 0
}

// Whether a room's valve may be corrected by this many steps. From the room's second crossing on,
// that's one step, or up to half of some move between its last two crossings.
spec fn History.allows_move(self, system: System, room: Room, distance: Int) -> Bool {
  crossings = range_list(0, @rounds.size).filter(number => @is_crossing(system, room, number))
  crossings.size < 2
    or distance <= 1
    or any number in crossings[crossings.size - 2]..crossings[crossings.size - 1] {
      2 * distance <= (@step_in(room, number + 1) - @step_in(room, number)).abs()
    }
}

// Whether some settings are within every swinging room's limit, from the latest round's.
pub spec fn History.fits_swings(self, system: System, settings: Settings) -> Bool {
  every at, room in system.rooms {
    settings.steps.get(at) is some(step)
      and @allows_move(system, room, (step - @step_in(room, @rounds.size - 1)).abs())
  }
}

// How many steps a correction may move a room's valve, or none if it hasn't crossed twice.
pub fn History.max_move(self, system: System, room: Room) -> Size? {
  claim every distance: Int {
    @allows_move(system, room, distance) == (distance <= (result else distance))
  }

  [.., earlier, later] = @crossings(system, room) else return none
  var largest = 0
  for number in earlier..later {
    from = @rounds[number].reached.steps[room.index]
    to = @rounds[number + 1].reached.steps[room.index]
    largest = max(largest, (to - from).abs())
  }

  max(largest / 2, 1)
}

// ---- The best settings

// A round can be gone back to if it has readings, and had every stuck motor where it is now.
pub fn History.can_restore(self, round: Measurement) -> Bool {
  require round.reached.steps.size == @latest().reached.steps.size
  claim result == (round.readings is :steady(_) and @allows(round.reached))

  round.readings is :steady(_) and @can_reach(round.reached)
}

// Returns the best round that can be gone back to. A tie goes to the later one, to save a move.
pub fn History.best(self, system: System) -> Measurement? {
  claim (result is none) == not @rounds.any(round => @can_restore(round))
  claim if result is some(best) { @rounds.has(best) and @can_restore(best) }
  claim if result is some(best) {
    every round in @rounds {
      if @can_restore(round) { score(system, best) <= score(system, round) }
    }
  }

  // Readings that were just taken are never passed over as out of reach.
  claim if @latest().readings is :steady(_) {
    result is some(best) and score(system, best) <= score(system, @latest())
  }

  @rounds.filter(round => @can_restore(round)).reversed().min_by(round => score(system, round))
}

fn score(system: System, round: Measurement) -> (Int, Int, Int) {
  claim round.readings is :steady(flows) and result == judging.score(system, flows)

  :steady(flows) = round.readings else panic("only a round with readings is scored")
  judging.score(system, flows)
}
