// One mode's run: rounds in which all the duct systems are moved and measured side by side.
import tasks
import ./attempt { Attempt, Reason, is_true_reason, most_returns }
import ./house { House, System }
import ./judging
import ./measuring { Measurement }
import ./pace { Pace }
import ./settings { Settings }

// An attempt for each system. Every system is measured in every round, even one that's finished, so
// their latest measurements are always from the same round.
pub type Run { pub readonly attempts: List<Attempt>, pub readonly rounds: Int }
  claim every each in @attempts { each.history.rounds.size == @rounds }

pub fn Run.is_balanced(self, home: House) -> Bool {
  claim result == every at in 0..home.systems.size {
    judging.every_room_is_within(home.systems[at], @attempts[at].history.rounds[@rounds - 1])
  }

  judging.is_balanced(home, @attempts.map(each => each.history.latest()))
}

// Tries no new settings after `max_rounds` or a cancel, but may take more rounds to go back to the
// best ones. The first round measures the house as it was found. Of the `previous` mode's run, only
// the stuck motors carry over.
pub fn balance(
  home: House,
  max_rounds: Int,
  pace: Pace,
  on_round: fn(Run),
  previous: read Run? = none,
) -> Run {
  claim every at in 0..home.systems.size { result.attempts[at].may_be_left(home.systems[at]) }

  // The histories hold just what was measured, round by round, up to the last time that anything
  // moved.
  claim result.rounds == measure_all.calls.size and result.attempts.size == home.systems.size
  claim every number, call in measure_all.calls {
    call.result is some(round) and result.has_round(number, round)
  }

  // Whatever the motors do, the rounds run out.
  claim measure_all.calls.size <= most_rounds(home, max_rounds)

  as_found = home.systems.map(system => measuring.positions(system))
  var run = Run {
    attempts: measure_all(home, as_found, pace).map(first => Attempt(first)),
    rounds: 1,
  }

  if previous is some(other) { run.note_stuck_motors(home, other) }
  run.finish(home, max_rounds, pace, on_round)
  run
}

// Sends every system back to where this run left it, from where the `previous` mode's run did.
// That's the first of another `max_rounds` rounds.
pub fn Run.resume(
  edit self,
  home: House,
  max_rounds: Int,
  pace: Pace,
  on_round: fn(Run),
  previous: Run,
) {
  claim every at in 0..home.systems.size { @attempts[at].may_be_left(home.systems[at]) }
  claim @rounds == old @rounds + measure_all.calls.size
  claim every number, call in measure_all.calls {
    call.result is some(round) and @has_round(old @rounds + number, round)
  }

  claim 1 <= measure_all.calls.size <= most_rounds(home, max_rounds)

  @note_stuck_motors(home, previous)
  way_back = List.filled_by(@attempts.size, at => {
    @attempts[at].history.way_back(previous.attempts[at].history.latest().reached)
  })

  for edit each in @attempts { each.reopen() }
  @record(measure_all(home, way_back, pace))
  @finish(home, max_rounds, pace, on_round)
}

// Takes more rounds until every system may be left. The latest round is the first of `max_rounds`.
fn Run.finish(edit self, home: House, max_rounds: Int, pace: Pace, on_round: fn(Run)) {
  proved require @is_within_returns(home)
  claim every at in 0..home.systems.size { @attempts[at].may_be_left(home.systems[at]) }
  claim @rounds == old @rounds + measure_all.calls.size
  claim every number, call in measure_all.calls {
    call.result is some(round) and @has_round(old @rounds + number, round)
  }

  // Each round has the settings that were last chosen.
  claim before measure_all(_, settings, _) {
    last Run.next_settings returned some(chosen) and chosen == settings
  }

  // The systems are only told that the rounds ran out if they did.
  claim before Run.next_settings(_, _, stop) {
    stop is none
      or stop == :interrupted
      or (stop == :out_of_rounds and 1 + measure_all.calls.size >= max_rounds)
  }

  claim 1 + measure_all.calls.size <= most_rounds(home, max_rounds)

  earlier_rounds = @rounds - 1
  loop {
    invariant @rounds == old @rounds + measure_all.calls.size
    invariant every number, call in measure_all.calls {
      call.result is some(round) and @has_round(old @rounds + number, round)
    }

    invariant @rounds - earlier_rounds <= max(max_rounds, 1) + @returns()
    invariant @is_within_returns(home)

    on_round(self)
    settings =
      @next_settings(home, reason_to_stop(@rounds - earlier_rounds, max_rounds)) else return
    proof returns_are_limited(home.systems, @attempts)
    @record(measure_all(home, settings, pace))
  }
}

pub spec fn most_rounds(home: House, max_rounds: Int) -> Int {
  max(max_rounds, 1) + home.systems.sum(system => most_returns(system))
}

spec fn Run.has_round(self, number: Int, round: [Measurement]) -> Bool {
  0 <= number < @rounds
    and round.size == @attempts.size
    and every at, each in @attempts { each.history.rounds[number] == round[at] }
}

spec fn Run.returns(self) -> Int { @attempts.sum(each => each.returns) }

spec fn Run.is_within_returns(self, home: House) -> Bool {
  @attempts.size == home.systems.size
    and every at, each in @attempts { each.returns <= most_returns(home.systems[at]) }
}

proof fn returns_are_limited(systems: [System], attempts: [Attempt]) {
  require attempts.size == systems.size
  require every at, each in attempts { each.returns <= most_returns(systems[at]) }
  claim attempts.sum(each => each.returns) <= systems.sum(system => most_returns(system))

  if systems.size > 0 {
    returns_are_limited(systems[..systems.size - 1], attempts[..attempts.size - 1])
  }
}

fn Run.record(edit self, round: [Measurement]) {
  require round.size == @attempts.size
  claim @attempts.size == old @attempts.size and @rounds == old @rounds + 1
  claim every at in 0..round.size { @attempts[at].returns == (old @attempts)[at].returns }
  claim every at in 0..round.size { @attempts[at].abandoned == (old @attempts)[at].abandoned }
  claim @returns() == (old self).returns()
  claim every at in 0..round.size {
    @attempts[at].history.rounds == (old @attempts)[at].history.rounds + [round[at]]
  }

  for at, measurement in round { @attempts[at].record(measurement) }

  @rounds += 1
}

pub fn Run.note_stuck_motors(edit self, home: House, other: Run) {
  for at, system in home.systems { @attempts[at].note_stuck_motors(system, other.attempts[at]) }
}

fn reason_to_stop(rounds: Int, max_rounds: Int) -> Reason? {
  if tasks.is_canceled() {
    :interrupted
  } else if rounds >= max_rounds {
    :out_of_rounds
  } else {
    none
  }
}

// Returns each system's settings for another round, or none if no system needs one.
fn Run.next_settings(edit self, home: House, stop: Reason?) -> List<Settings>? {
  claim if result is none {
    every at in 0..home.systems.size { @attempts[at].may_be_left(home.systems[at]) }
  }

  claim terminates
  claim @rounds == old @rounds and @attempts.size == old @attempts.size
  claim every at, each in @attempts { each.history == (old @attempts)[at].history }

  // Each system's reason is true of that system, and it keeps the first that it's given.
  claim every at, system in home.systems {
    if @attempts[at].abandoned != (old @attempts)[at].abandoned {
      (old @attempts)[at].abandoned is none
        and @attempts[at].abandoned is some(reason)
        and is_true_reason(reason, system, @attempts[at].history, stop)
    }
  }

  // A system that's counted as sent back is really given its best settings.
  claim every at, system in home.systems {
    if @attempts[at].returns != (old @attempts)[at].returns {
      result is some(settings)
        and @attempts[at].history.best(system) is some(best)
        and settings[at] == best.reached
    }
  }

  claim if (old self).is_within_returns(home) { @is_within_returns(home) }
  claim @returns() >= (old self).returns()
  claim if stop is not none and result is not none { @returns() > (old self).returns() }

  var settings = List<Settings>(), is_finished = true
  for at, system in home.systems {
    invariant if is_finished {
      every i in 0..at { @attempts[i].may_be_left(home.systems[i]) }
    }

    invariant every i in 0..at {
      if @attempts[i].returns != (old @attempts)[i].returns {
        not is_finished
          and @attempts[i].history.best(home.systems[i]) is some(best)
          and settings[i] == best.reached
      }
    }

    next = @attempts[at].next_settings(system, stop)
    if next is not none { is_finished = false }
    settings.push(next else @attempts[at].history.latest().reached)
  }

  if is_finished { none } else { settings }
}

fn measure_all(home: House, settings: [Settings], pace: Pace) -> List<Measurement> {
  claim result.size == home.systems.size
  claim every at, system in home.systems {
    any measuring.measure(asked, wanted, _) returned measured {
      identical(asked, system) and wanted == settings[at] and measured == result[at]
    }
  }

  tasks.map_index(home.systems.size, at => measuring.measure(home.systems[at], settings[at], pace))
}
