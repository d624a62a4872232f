// Decides, after each round, what to do next with one duct system.
import ./correcting { Travel }
import ./history { History }
import ./house { Room, System }
import ./judging
import ./measuring { Measurement }
import ./plan { Flow }
import ./settings { Settings }

const max_crossings = 6
const max_tries_of_settings = 2
const spare_returns = 3

// Why a system was given up on.
pub type Reason = no_better_settings | swinging | unsteady | out_of_rounds | interrupted

pub type Attempt {
  pub readonly history: History,
  pub readonly abandoned: Reason? = none,
  pub readonly returns: Size = 0,  // how often it has been sent back to its best settings
  last_correction: Correction? = none,
}

pub fn Attempt.new(take first: Measurement) -> Attempt {
  claim result.returns == 0 and result.abandoned is none

  Attempt { history: History(first) }
}

pub fn Attempt.record(edit self, take measurement: Measurement) { @history.add(measurement) }

pub fn Attempt.note_stuck_motors(edit self, system: System, other: Attempt) {
  @history.note_stuck_motors(system, other.history)
}

// Gives the system another chance, with all that its rounds so far have shown.
pub fn Attempt.reopen(edit self) {
  @abandoned = none
  @returns = 0
}

// A system is on target, or was abandoned at the best settings that it can reach, or has been sent
// back to them three times, and once more for each stuck motor.
pub spec fn Attempt.may_be_left(self, system: System) -> Bool {
  latest = @history.latest()
  if judging.every_room_is_within(system, latest) { return true }
  if @abandoned is none { return false }
  if @returns >= 3 + @history.stuck_motor_count(system) { return true }
  if @history.best(system) is some(best) { best.reached == latest.reached } else { true }
}

// If any settings that can still be reached left no room short, a system is left at settings that
// did too, unless it has used up its returns.
pub proof fn no_room_is_starved(attempt: Attempt, system: System, reachable: Measurement) {
  spec past = attempt.history

  require attempt.may_be_left(system)
  require past.rounds.has(reachable) and past.can_restore(reachable)
  require has_enough_air(system, reachable)

  claim if past.best(system) returns _ and attempt.returns < 3 + past.stuck_motor_count(system) {
    any round in past.rounds {
      round.reached == past.latest().reached and has_enough_air(system, round)
    }
  }
}

spec fn has_enough_air(system: System, round: Measurement) -> Bool {
  round.readings is :steady(flows) and not judging.has_short_room(system, flows)
}

// Whether a reason for giving up is true just after a system's latest round, given what has stopped
// the run, if anything. Unsteady readings come first, since more rounds wouldn't cure them.
pub spec fn is_true_reason(reason: Reason, system: System, past: History, stop: Reason?) -> Bool {
  if past.latest().readings is :unsteady(_) { return reason == :unsteady }
  if stop is some(cause) { return reason == cause }
  match reason {
    :swinging => any room in system.rooms {
      past.has_swung(system, room) and not past.is_stuck(:valve(room.index))
    }
    :no_better_settings => was_off_target_twice(system, past)
    :unsteady | :out_of_rounds | :interrupted => false
  }
}

// Whether the same settings have been off target in two rounds.
spec fn was_off_target_twice(system: System, past: History) -> Bool {
  any tried in past.rounds {
    past.rounds.count(round => {
      round.reached == tried.reached and not judging.every_room_is_within(system, round)
    }) >= 2
  }
}

// The most times that a system is sent back, which is if its fan and all its valves stick.
pub spec fn most_returns(system: System) -> Int { 3 + 1 + system.rooms.size }

// Whether some settings keep to every swinging room's limit, or are an abandoned system's best.
pub spec fn Attempt.may_move_to(self, system: System, settings: Settings) -> Bool {
  @history.fits_swings(system, settings)
    or (@abandoned is not none and @history.best(system) is some(best) and settings == best.reached)
}

// Returns the settings for another round, or none if the system should be left as it is. With a
// `stop`, no new settings are tried.
pub fn Attempt.next_settings(edit self, system: System, stop: Reason?) -> Settings? {
  claim identical(@history, old @history)
  claim if result is none { @may_be_left(system) }
  claim if result is some(settings) { @may_move_to(system, settings) }
  claim if result is some(settings) and @history.keeps_holds(system) {
    @history.fits_holds(system, settings)
  }

  // A system is only given up on for a true reason, and it keeps the first that it's given.
  claim if @abandoned != old @abandoned {
    old @abandoned is none
      and @abandoned is some(reason)
      and is_true_reason(reason, system, @history, stop)
  }

  // After a stop, a system only goes back to its best settings, and only so many times.
  claim if stop is not none and result is some(settings) {
    @history.best(system) is some(best) and settings == best.reached and @returns > old @returns
  }

  claim if @returns != old @returns {
    @history.best(system) is some(best) and result == best.reached
  }

  claim @returns == old @returns
    or (@returns == old @returns + 1 and @returns <= most_returns(system))

  if judging.is_on_target(system, @history.latest()) { return none }
  if @abandoned is none {
    match decide(system, @history, @last_correction, stop) {
      :move_to(settings, correction) => {
        @last_correction = correction
        return settings
      }
      :abandon(reason) => @abandoned = reason
    }
  }

  // If a motor jams on the way back, that rules this round out, and the next call picks another.
  best = try @history.best(system)
  if best.reached == @history.latest().reached or @is_out_of_returns(system) { return none }
  @returns += 1
  best.reached
}

// A motor that jams for good spoils at most one return. One that keeps slipping can spoil them all,
// since each place that it lands in has another best round.
fn Attempt.is_out_of_returns(self, system: System) -> Bool {
  @returns >= spare_returns + @history.stuck_motor_count(system)
}

type Decision = move_to(Settings, Correction) | abandon(Reason)

fn decide(system: System, past: History, previous: Correction?, stop: Reason?) -> Decision {
  claim if result is :abandon(reason) { is_true_reason(reason, system, past, stop) }
  claim if result is :move_to(settings, _) { past.fits_swings(system, settings) }
  claim if result is :move_to(settings, _) and past.keeps_holds(system) {
    past.fits_holds(system, settings)
  }

  :steady(flows) = past.latest().readings else return :abandon(:unsteady)
  if stop is some(reason) { return :abandon(reason) }
  if system.rooms.any(room => past.crossing_count(system, room) >= max_crossings) {
    return :abandon(:swinging)
  }

  for rejected, correction in corrections_after(previous) {
    invariant rejected == 0 or was_off_target_twice(system, past)

    proposed = corrected(system, past, flows, correction)
    if is_worth_trying(system, past, proposed) { return :move_to(proposed, correction) }
  }

  :abandon(reason_for_dead_end(system, past, flows))
}

fn is_worth_trying(system: System, past: History, settings: Settings) -> Bool {
  claim result or was_off_target_twice(system, past)

  tries = past.rounds.filter(round => round.reached == settings)
  tries.count(round => not judging.is_on_target(system, round)) < max_tries_of_settings
}

// Why no correction leads to settings that are worth trying.
fn reason_for_dead_end(system: System, past: History, flows: [Flow]) -> Reason {
  off_target = judging.rooms_off_target(system, flows)
  has_swung = off_target.any(at => past.has_swung(system, system.rooms[at]))
  if has_swung { :swinging } else { :no_better_settings }
}

// An eased correction can be too small to move anything, so the full one comes next. That can find
// nothing better within the swinging rooms' limits, so the last resort is to approach settings that
// lie beyond them.
type Correction = eased | full | approach

// The order to try them in. An approach can take several rounds, and either of the others would
// undo it.
fn corrections_after(previous: Correction?) -> [Correction; 3] {
  if previous == :approach { [:approach, :eased, :full] } else { [:eased, :full, :approach] }
}

// Returns the settings that one kind of correction leads to, given the latest round's flows.
fn corrected(system: System, past: History, flows: [Flow], correction: Correction) -> Settings {
  claim past.fits_swings(system, result)
  claim every at, room in system.rooms {
    if past.has_stuck(:valve(at)) or room.held_step is not none {
      result.steps.get(at) == past.latest().reached.steps.get(at)
    }
  }

  current = past.latest().reached
  is_fan_stuck = past.is_stuck(:fan)
  travels = system.rooms.map(room => limited_travel(system, past, room))
  full_gains = List.filled(system.rooms.size, 1.0)
  match correction {
    :eased => {
      gains = system.rooms.map(room => eased_gain(past.crossing_count(system, room)))
      correcting.propose(system, current, flows, travels, gains, is_fan_stuck)
    }
    :full => correcting.propose(system, current, flows, travels, full_gains, is_fan_stuck)
    :approach => {
      unlimited = system.rooms.map(room => unlimited_travel(past, room))
      goal = correcting.propose(system, current, flows, unlimited, full_gains, is_fan_stuck)
      correcting.approach(system, goal, travels)
    }
  }
}

// A valve that's stuck or held stays where it is.
fn unlimited_travel(past: History, room: Room) -> Travel {
  is_fixed = past.is_stuck(:valve(room.index)) or room.is_held()
  if is_fixed { Travel.fixed(past.latest().reached.steps[room.index]) } else { Travel.full(room) }
}

// A swinging room's valve also keeps to the limit on its moves.
fn limited_travel(system: System, past: History, room: Room) -> Travel {
  travel = unlimited_travel(past, room)
  max_move = past.max_move(system, room) else return travel
  travel.near(past.latest().reached.steps[room.index], max_move)
}

// Each swing makes a room's corrections gentler.
fn eased_gain(crossings: Int) -> F64 { 1.0 / F64(max(crossings, 1)) }
