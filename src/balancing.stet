// One mode's run: rounds in which all the duct systems are moved and measured side by side.
import tasks
import ./attempt { Attempt, Reason, is_true_reason, most_returns }
import ./house { House, System }
import ./judging
import ./measuring { Measurement }
import ./pace { Pace }
import ./settings { Motor, Settings }

// An attempt for each system. Every system is measured in every round, even one that's finished, so
// their latest measurements are always from the same round.
pub type Run { pub readonly attempts: List<Attempt>, pub readonly rounds: Int }
  claim @rounds >= 1 and every each in @attempts { each.history.rounds.size == @rounds }

pub fn Run.is_balanced(self, home: House) -> Bool {
  claim result == every at in 0..home.systems.size {
    judging.every_room_is_within(home.systems[at], @attempts[at].history.rounds[@rounds - 1])
  }

  judging.is_balanced(home, @attempts.map(each => each.history.latest()))
}

// Tries no new settings after `max_rounds` or a cancel, but may take more rounds to go back to the
// best ones. The first round measures the house as it was found, apart from the holds. Of the
// `previous` mode's run, only the stuck motors carry over.
pub fn balance(
  home: House,
  max_rounds: Int,
  pace: Pace,
  on_round: fn(Run),
  previous: read Run? = none,
) -> Run {
  claim every at in 0..home.systems.size { result.attempts[at].may_be_left(home.systems[at]) }

  // The histories hold just what was measured, round by round, up to the last time that anything
  // moved.
  claim result.rounds == measure_all.calls.size and result.attempts.size == home.systems.size
  claim every number, call in measure_all.calls {
    call.result is some(round) and result.has_round(number, round)
  }

  claim result.ends_with_last_round(home)
  claim result.keeps_holds(home)

  // It knows of just the stuck motors that the previous mode did, and those that it found.
  claim every at: Int, motor: Motor {
    result.stuck_elsewhere(at, motor)
      == (previous is some(other) and is_motor(home, at, motor) and other.has_stuck(at, motor))
  }

  // Each round after the first has the settings that were last chosen.
  claim before measure_all(_, settings, _) {
    if measure_all called {
      last Run.next_settings returned some(chosen) and chosen == settings
    }
  }

  // The limit counts from the first round.
  claim before Run.finish(run, _, limit, _, _) {
    limit == max_rounds and measure_all.calls.size == 1 and run.is_open()
  }

  // Whatever the motors do, the rounds run out.
  claim measure_all.calls.size <= most_rounds(home, max_rounds)

  start = home.systems.map(system => first_settings(system, measuring.positions(system), previous))
  prove every at, system in home.systems {
    every valve, room in system.rooms {
      if room.held_step is some(step) and start[at].steps.get(valve) != step {
        previous is some(other) and other.has_stuck(at, :valve(valve))
      }
    }
  }

  var run = Run { attempts: measure_all(home, start, pace).map(first => Attempt(first)), rounds: 1 }

  if previous is some(other) { run.note_stuck_motors(home, other) }

  // A valve that wasn't sent to its held step is known to be stuck in this mode too.
  prove every at, system in home.systems {
    every valve in 0..system.rooms.size {
      run.stuck_elsewhere(at, :valve(valve))
        == (previous is some(other) and other.has_stuck(at, :valve(valve)))
    }
  }

  prove every at, system in home.systems { run.attempts[at].history.fits_holds(system, start[at]) }
  prove run.keeps_holds(home)
  run.finish(home, max_rounds, pace, on_round)
  run
}

// Leaves each motor where it was `found`, except for a held valve that isn't known to be stuck.
fn first_settings(system: System, found: Settings, previous: read Run?) -> Settings {
  claim result.speed == found.speed and result.steps.size == system.rooms.size
  claim every at, room in system.rooms {
    has_stuck = previous is some(run) and run.has_stuck(system.index, :valve(at))
    result.steps[at]
      == if has_stuck { found.steps[at] } else { room.held_step else found.steps[at] }
  }

  steps = system.rooms.map(room => {
    at = room.index
    is_stuck = previous is some(run) and run.attempts[system.index].history.is_stuck(:valve(at))
    if room.held_step is some(step) and not is_stuck { step } else { found.steps[at] }
  })

  Settings { speed: found.speed, steps }
}

// Sends every system back to where this run left it, from where the `previous` mode's run did.
// That's the first of another `max_rounds` rounds.
pub fn Run.resume(
  edit self,
  home: House,
  max_rounds: Int,
  pace: Pace,
  on_round: fn(Run),
  previous: Run,
) {
  claim every at in 0..home.systems.size { @attempts[at].may_be_left(home.systems[at]) }
  claim @rounds == old @rounds + measure_all.calls.size
  claim every number, call in measure_all.calls {
    call.result is some(round) and @has_round(old @rounds + number, round)
  }

  claim @ends_with_last_round(home)
  claim if (old self).keeps_holds(home) { @keeps_holds(home) }
  claim 1 <= measure_all.calls.size <= most_rounds(home, max_rounds)

  // The earlier rounds still count, and so do the motors that have stuck since.
  claim @continues(old self)
  claim every at: Int, motor: Motor {
    @stuck_elsewhere(at, motor)
      == ((old self).stuck_elsewhere(at, motor)
        or (is_motor(home, at, motor) and previous.has_stuck(at, motor)))
  }

  // The limit counts from the way back, and no system keeps its old reason.
  claim before Run.finish(run, _, limit, _, _) {
    limit == max_rounds and measure_all.calls.size == 1 and run.is_open()
  }

  @note_stuck_motors(home, previous)
  way_back = List.filled_by(@attempts.size, at => {
    @attempts[at].history.way_back(previous.attempts[at].history.latest().reached)
  })

  for edit each in @attempts { each.reopen() }
  prove if (old self).keeps_holds(home) { @keeps_holds(home) }
  prove if @keeps_holds(home) {
    every at, system in home.systems { @attempts[at].history.fits_holds(system, way_back[at]) }
  }

  @record(measure_all(home, way_back, pace))
  prove if (old self).keeps_holds(home) { @keeps_holds(home) }
  @finish(home, max_rounds, pace, on_round)
}

// Takes more rounds until every system may be left. The latest round is the first of `max_rounds`.
fn Run.finish(edit self, home: House, max_rounds: Int, pace: Pace, on_round: fn(Run)) {
  proved require @is_within_returns(home)
  claim every at in 0..home.systems.size { @attempts[at].may_be_left(home.systems[at]) }
  claim @rounds == old @rounds + measure_all.calls.size
  claim every number, call in measure_all.calls {
    call.result is some(round) and @has_round(old @rounds + number, round)
  }

  claim @continues(old self)
  claim every at, each in @attempts {
    identical(each.history.stuck_elsewhere, (old @attempts)[at].history.stuck_elsewhere)
  }

  claim if measure_all called { @ends_with_last_round(home) }
  claim if (old self).keeps_holds(home) { @keeps_holds(home) }

  // Each round has the settings that were last chosen.
  claim before measure_all(_, settings, _) {
    last Run.next_settings returned some(chosen) and chosen == settings
  }

  // The systems are only told that the rounds ran out if they did.
  claim before Run.next_settings(_, _, stop) {
    stop is none
      or stop == :interrupted
      or (stop == :out_of_rounds and 1 + measure_all.calls.size >= max_rounds)
  }

  claim 1 + measure_all.calls.size <= most_rounds(home, max_rounds)

  earlier_rounds = @rounds - 1
  loop {
    invariant @rounds == old @rounds + measure_all.calls.size
    invariant every number, call in measure_all.calls {
      call.result is some(round) and @has_round(old @rounds + number, round)
    }

    invariant if measure_all called { @ends_with_last_round(home) }
    invariant if (old self).keeps_holds(home) { @keeps_holds(home) }
    invariant @continues(old self)
    invariant every at, each in @attempts {
      identical(each.history.stuck_elsewhere, (old @attempts)[at].history.stuck_elsewhere)
    }

    invariant @rounds - earlier_rounds <= max(max_rounds, 1) + @returns()
    invariant @is_within_returns(home)

    on_round(self)
    stop = reason_to_stop(@rounds - earlier_rounds, max_rounds)
    settings = @next_settings(home, stop) else return

    // A round past the limit is always some system's return, and there are only so many of those.
    prove @rounds + 1 - earlier_rounds <= max(max_rounds, 1) + @returns() by { cases stop is none }
    proof returns_are_limited(home.systems, @attempts)
    @record(measure_all(home, settings, pace))
  }
}

pub spec fn most_rounds(home: House, max_rounds: Int) -> Int {
  max(max_rounds, 1) + home.systems.sum(system => most_returns(system))
}

spec fn Run.has_round(self, number: Int, round: [Measurement]) -> Bool {
  0 <= number < @rounds
    and round.size == @attempts.size
    and every at, each in @attempts { each.history.rounds[number] == round[at] }
}

// Whether this run's latest round is the last that was measured at all, and was of this house.
pub spec fn Run.ends_with_last_round(self, home: House) -> Bool {
  last measure_all(measured, _, _) returned round
    and identical(measured, home)
    and @has_round(@rounds - 1, round)
}

// Whether this run's histories begin with all of another's rounds.
pub spec fn Run.continues(self, earlier: Run) -> Bool {
  @attempts.size == earlier.attempts.size
    and @rounds >= earlier.rounds
    and every at, each in earlier.attempts {
      every number, round in each.history.rounds { @attempts[at].history.rounds[number] == round }
    }
}

// Whether two runs are the same, apart from what they know of other modes.
pub spec fn Run.has_findings_of(self, other: Run) -> Bool {
  @rounds == other.rounds
    and @attempts.size == other.attempts.size
    and every at, each in @attempts {
      each.history.rounds == other.attempts[at].history.rounds
        and each.abandoned == other.attempts[at].abandoned
        and each.returns == other.attempts[at].returns
    }
}

pub spec fn is_motor(home: House, system: Int, motor: Motor) -> Bool {
  0 <= system < home.systems.size and motor.is_on(home.systems[system])
}

pub spec fn Run.failed_to_arrive(self, system: Int, motor: Motor) -> Bool {
  0 <= system < @attempts.size and @attempts[system].history.failed_to_arrive(motor)
}

pub spec fn Run.stuck_elsewhere(self, system: Int, motor: Motor) -> Bool {
  0 <= system < @attempts.size and @attempts[system].history.stuck_elsewhere.has(motor)
}

pub spec fn Run.has_stuck(self, system: Int, motor: Motor) -> Bool {
  @failed_to_arrive(system, motor) or @stuck_elsewhere(system, motor)
}

// Whether each held valve was at its step in every round, unless it has stuck.
pub spec fn Run.keeps_holds(self, home: House) -> Bool {
  @attempts.size == home.systems.size
    and every at, system in home.systems { @attempts[at].history.keeps_holds(system) }
}

spec fn Run.is_open(self) -> Bool {
  every each in @attempts { each.abandoned is none and each.returns == 0 }
}

spec fn Run.returns(self) -> Int { @attempts.sum(each => each.returns) }

spec fn Run.is_within_returns(self, home: House) -> Bool {
  @attempts.size == home.systems.size
    and every at, each in @attempts { each.returns <= most_returns(home.systems[at]) }
}

proof fn returns_are_limited(systems: [System], attempts: [Attempt]) {
  require attempts.size == systems.size
  require every at, each in attempts { each.returns <= most_returns(systems[at]) }
  claim attempts.sum(each => each.returns) <= systems.sum(system => most_returns(system))

  if systems.size > 0 {
    returns_are_limited(systems[..systems.size - 1], attempts[..attempts.size - 1])
  }
}

fn Run.record(edit self, round: [Measurement]) {
  require round.size == @attempts.size
  claim @attempts.size == old @attempts.size and @rounds == old @rounds + 1
  claim every at in 0..round.size { @attempts[at].returns == (old @attempts)[at].returns }
  claim every at in 0..round.size { @attempts[at].abandoned == (old @attempts)[at].abandoned }
  claim @returns() == (old self).returns()
  claim every at in 0..round.size {
    @attempts[at].history.rounds == (old @attempts)[at].history.rounds + [round[at]]
  }

  claim every at, each in @attempts {
    identical(each.history.stuck_elsewhere, (old @attempts)[at].history.stuck_elsewhere)
  }

  for at, measurement in round { @attempts[at].record(measurement) }

  @rounds += 1
}

pub fn Run.note_stuck_motors(edit self, home: House, other: Run) {
  claim @has_findings_of(old self)
  claim every at: Int, motor: Motor {
    @stuck_elsewhere(at, motor)
      == ((old self).stuck_elsewhere(at, motor)
        or (is_motor(home, at, motor) and other.has_stuck(at, motor)))
  }

  for at, system in home.systems { @attempts[at].note_stuck_motors(system, other.attempts[at]) }
}

fn reason_to_stop(rounds: Int, max_rounds: Int) -> Reason? {
  if tasks.is_canceled() {
    :interrupted
  } else if rounds >= max_rounds {
    :out_of_rounds
  } else {
    none
  }
}

// Returns each system's settings for another round, or none if no system needs one.
fn Run.next_settings(edit self, home: House, stop: Reason?) -> List<Settings>? {
  claim if result is none {
    every at in 0..home.systems.size { @attempts[at].may_be_left(home.systems[at]) }
  }

  claim terminates
  claim @rounds == old @rounds and @attempts.size == old @attempts.size
  claim every at, each in @attempts { identical(each.history, (old @attempts)[at].history) }

  // Each system's reason is true of that system, and it keeps the first that it's given.
  claim every at, system in home.systems {
    if @attempts[at].abandoned != (old @attempts)[at].abandoned {
      (old @attempts)[at].abandoned is none
        and @attempts[at].abandoned is some(reason)
        and is_true_reason(reason, system, @attempts[at].history, stop)
    }
  }

  // A system that's counted as sent back is really given its best settings.
  claim every at, system in home.systems {
    if @attempts[at].returns != (old @attempts)[at].returns {
      result is some(settings)
        and @attempts[at].history.best(system) is some(best)
        and settings[at] == best.reached
    }
  }

  // No correction moves a swinging room's valve past its limit.
  claim if result is some(settings) {
    every at, system in home.systems {
      settings[at] == @attempts[at].history.latest().reached
        or @attempts[at].may_move_to(system, settings[at])
    }
  }

  claim if result is some(settings) and @keeps_holds(home) {
    every at, system in home.systems { @attempts[at].history.fits_holds(system, settings[at]) }
  }

  claim if (old self).is_within_returns(home) { @is_within_returns(home) }
  claim @returns() >= (old self).returns()
  claim if stop is not none and result is not none { @returns() > (old self).returns() }

  var settings = List<Settings>(), is_finished = true
  for at, system in home.systems {
    invariant if is_finished {
      every i in 0..at { @attempts[i].may_be_left(home.systems[i]) }
    }

    invariant every i in 0..at {
      if @attempts[i].returns != (old @attempts)[i].returns {
        not is_finished
          and @attempts[i].history.best(home.systems[i]) is some(best)
          and settings[i] == best.reached
      }
    }

    next = @attempts[at].next_settings(system, stop)
    if next is not none { is_finished = false }
    settings.push(next else @attempts[at].history.latest().reached)
  }

  if is_finished { none } else { settings }
}

fn measure_all(home: House, settings: [Settings], pace: Pace) -> List<Measurement> {
  claim result.size == home.systems.size
  claim every at, system in home.systems {
    any measuring.measure(asked, wanted, _) returned measured {
      identical(asked, system) and wanted == settings[at] and measured == result[at]
    }
  }

  // A held step is within its valve's limits, so it's commanded as it's asked for.
  claim every at, system in home.systems {
    every valve, room in system.rooms {
      if room.held_step is some(step) and settings[at].steps.get(valve) == step {
        result[at].commanded.steps.get(valve) == step
      }
    }
  }

  tasks.map_index(home.systems.size, at => measuring.measure(home.systems[at], settings[at], pace))
}
