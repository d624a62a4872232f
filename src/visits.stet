// The whole visit: Normal, then each other mode in turn, and then back to Normal.
import tasks
import ./balancing { Run, is_motor, most_rounds }
import ./house { House }
import ./modes { normal_name }
import ./pace { Pace }
import ./settings { Motor }

pub type Visit {
  pub readonly normal: Run,        // with its rounds from before and after the other modes
  pub readonly others: List<Run>,  // one for each mode that was begun, in the plan's order
}

// A round that has just been measured. `number` counts through the whole visit, and `home` has the
// mode's targets.
pub data Progress { number: Int, mode: Str, home: read House, run: read Run }

pub fn Visit.rounds(self) -> Int { @normal.rounds + @others.sum(run => run.rounds) }

// Whether the stuck motors end the visit where another mode's last round had them on this system.
spec fn Visit.allows(self, mode: Int, system: Int) -> Bool {
  @others.get(mode) is some(run)
    and run.attempts.get(system) is some(then)
    and @normal.attempts.get(system) is some(now)
    and now.history.allows(then.history.rounds[run.rounds - 1].reached)
}

pub fn Visit.can_reach(self, mode: Int, system: Int) -> Bool {
  claim result == @allows(mode, system)

  settings = @others[mode].attempts[system].history.latest().reached
  @normal.attempts[system].history.can_reach(settings)
}

pub fn Visit.is_mode_balanced(self, home: House, mode: Int) -> Bool {
  claim result
    == (mode < @others.size
      and @others[mode].is_balanced(home.in_mode(home.modes[mode]))
      and every at in 0..home.systems.size { @allows(mode, at) })

  mode < @others.size
    and @others[mode].is_balanced(home.in_mode(home.modes[mode]))
    and home.systems.all(system => @can_reach(mode, system.index))
}

pub fn Visit.is_balanced(self, home: House) -> Bool {
  claim result
    == (@normal.is_balanced(home)
      and every mode in 0..home.modes.size { @is_mode_balanced(home, mode) })

  for mode in 0..home.modes.size {
    if not @is_mode_balanced(home, mode) { return false }
  }

  @normal.is_balanced(home)
}

// A cancel ends the current mode and skips the rest, but the house still goes back to Normal.
pub fn balance(home: House, max_rounds: Int, pace: Pace, on_round: fn(Progress)) -> Visit {
  // However it ends, the last round is Normal's, and each system may be left as it then was.
  claim result.normal.ends_with_last_round(home)
  claim every at in 0..home.systems.size {
    result.normal.attempts[at].may_be_left(home.systems[at])
  }

  // The modes come in the plan's order, and each is given the same limit.
  claim before balancing.balance(asked, limit, _, _, _) {
    begun = balancing.balance.calls.size
    limit == max_rounds
      and identical(asked, if begun == 0 { home } else { home.in_mode(home.modes[begun - 1]) })
  }

  claim before Run.resume(_, _, limit, _, _, _) { limit == max_rounds }

  // Each other mode keeps the rounds and the reasons of its own run.
  claim balancing.balance.calls.size == 1 + result.others.size
  claim every mode, run in result.others {
    balancing.balance.calls[1 + mode].result is some(own) and run.has_findings_of(own)
  }

  // In every mode, a motor counts as stuck exactly if it failed to arrive in some round of any
  // mode.
  claim every at: Int, motor: Motor {
    if is_motor(home, at, motor) {
      failed_to_arrive = failed_to_arrive_anywhere(result.normal, result.others, at, motor)
      result.normal.has_stuck(at, motor) == failed_to_arrive
        and every run in result.others { run.has_stuck(at, motor) == failed_to_arrive }
    }
  }

  // Unless it sticks, a held valve is at its step in every round of every mode.
  claim result.normal.keeps_holds(home) and every run in result.others { run.keeps_holds(home) }

  // Every round is counted, and they run out.
  claim balancing.measure_all.calls.size == result.rounds()
  claim balancing.measure_all.calls.size <= (home.modes.size + 2) * most_rounds(home, max_rounds)

  var normal = balancing.balance(home, max_rounds, pace, run => {
    on_round(Progress { number: run.rounds, mode: normal_name, home, run })
  })

  var others = List<Run>(), other_rounds = 0
  for begun, mode in home.modes {
    invariant others.size == begun and balancing.balance.calls.size == 1 + begun
    invariant other_rounds == others.sum(run => run.rounds)
    invariant balancing.measure_all.calls.size == normal.rounds + other_rounds
    invariant balancing.measure_all.calls.size <= (begun + 1) * most_rounds(home, max_rounds)
    invariant if begun == 0 { normal.ends_with_last_round(home) }
    invariant every at, run in others {
      balancing.balance.calls[1 + at].result is some(own) and identical(run, own)
    }

    invariant every at: Int, motor: Motor {
      if is_motor(home, at, motor) {
        failed_to_arrive = failed_to_arrive_anywhere(normal, others, at, motor)
        (others.last() else normal).has_stuck(at, motor) == failed_to_arrive
          and every run in others {
            if run.has_stuck(at, motor) { failed_to_arrive }
          }
      }
    }

    if tasks.is_canceled() { break }
    in_mode = home.in_mode(mode)
    finished = balancing.balance(in_mode, max_rounds, pace, run => {
      number = normal.rounds + other_rounds + run.rounds
      on_round(Progress { number, mode: mode.name, home: in_mode, run })
    }, others.last() else normal)

    other_rounds += finished.rounds
    others.push(finished)
  }

  if others.last() is some(previous) {
    normal.resume(home, max_rounds, pace, run => {
      on_round(Progress { number: other_rounds + run.rounds, mode: normal_name, home, run })
    }, previous)
  }

  for edit run in others { run.note_stuck_motors(home, normal) }
  Visit { normal, others }
}

spec fn failed_to_arrive_anywhere(normal: Run, others: [Run], system: Int, motor: Motor) -> Bool {
  normal.failed_to_arrive(system, motor)
    or any run in others { run.failed_to_arrive(system, motor) }
}
