// The run: rounds in which all the duct systems are moved and measured side by side.
import tasks
import ./attempt { Attempt, Reason }
import ./house { House }
import ./judging
import ./measuring { Measurement }
import ./pace { Pace }
import ./settings { Settings }

// An attempt for each system. Every system is measured in every round, even one that's finished, so
// their latest measurements are always from the same round.
pub type Run { pub readonly attempts: List<Attempt>, pub readonly rounds: Int }
  claim every each in @attempts { each.history.rounds.size == @rounds }

pub fn Run.is_balanced(self, home: House) -> Bool {
  claim result == every at in 0..home.systems.size {
    judging.every_room_is_within(home.systems[at], @attempts[at].history.rounds[@rounds - 1])
  }

  judging.is_balanced(home, @attempts.map(each => each.history.latest()))
}

// Tries no new settings after `max_rounds` or a cancel, but may take more rounds to go back to the
// best ones. The first round measures the house as it was found.
pub fn balance(home: House, max_rounds: Int, pace: Pace, on_round: fn(Run)) -> Run {
  claim every at in 0..home.systems.size { result.attempts[at].may_be_left(home.systems[at]) }

  as_found = home.systems.map(system => measuring.positions(system))
  var run = Run {
    attempts: measure_all(home, as_found, pace).map(first => Attempt(first)),
    rounds: 1,
  }

  loop {
    on_round(run)
    settings = run.next_settings(home, reason_to_stop(run.rounds, max_rounds)) else return run
    run.record(measure_all(home, settings, pace))
  }
}

fn Run.record(edit self, round: [Measurement]) {
  require round.size == @attempts.size

  for at, measurement in round { @attempts[at].record(measurement) }

  @rounds += 1
}

fn reason_to_stop(rounds: Int, max_rounds: Int) -> Reason? {
  if tasks.is_canceled() {
    :interrupted
  } else if rounds >= max_rounds {
    :out_of_rounds
  } else {
    none
  }
}

// Returns each system's settings for another round, or none if no system needs one.
fn Run.next_settings(edit self, home: House, stop: Reason?) -> List<Settings>? {
  claim if result is none {
    every at in 0..home.systems.size { @attempts[at].may_be_left(home.systems[at]) }
  }

  var settings = List<Settings>(), is_finished = true
  for at, system in home.systems {
    invariant if is_finished {
      every i in 0..at { @attempts[i].may_be_left(home.systems[i]) }
    }

    next = @attempts[at].next_settings(system, stop)
    if next is not none { is_finished = false }
    settings.push(next else @attempts[at].history.latest().reached)
  }

  if is_finished { none } else { settings }
}

fn measure_all(home: House, settings: [Settings], pace: Pace) -> List<Measurement> {
  tasks.map_index(home.systems.size, at => measuring.measure(home.systems[at], settings[at], pace))
}
