// The whole visit: Normal, then each other mode in turn, and then back to Normal.
import tasks
import ./balancing { Run }
import ./house { House, normal_name }
import ./judging
import ./pace { Pace }

pub type Visit {
  pub readonly normal: Run,        // with its rounds from before and after the other modes
  pub readonly others: List<Run>,  // one for each mode that was begun, in the plan's order
}

// A round that has just been measured. `number` counts through the whole visit, and `home` has the
// mode's targets.
pub data Progress { number: Int, mode: Str, home: read House, run: read Run }

pub fn Visit.rounds(self) -> Int { @normal.rounds + @others.sum(run => run.rounds) }

// Whether the stuck motors end the visit where another mode's last round had them on this system.
pub fn Visit.can_reach(self, mode: Int, system: Int) -> Bool {
  settings = @others[mode].attempts[system].history.latest().reached
  @normal.attempts[system].history.can_reach(settings)
}

pub fn Visit.is_mode_balanced(self, home: House, mode: Int) -> Bool {
  claim result
    == (mode < @others.size and every at in 0..home.systems.size {
      past = @others[mode].attempts[at].history
      judging.every_room_is_within(home.in_mode(home.modes[mode]).systems[at], past.latest())
        and @normal.attempts[at].history.can_reach(past.latest().reached)
    })

  mode < @others.size
    and @others[mode].is_balanced(home.in_mode(home.modes[mode]))
    and home.systems.all(system => @can_reach(mode, system.index))
}

pub fn Visit.is_balanced(self, home: House) -> Bool {
  claim result
    == (@normal.is_balanced(home)
      and every mode in 0..home.modes.size { @is_mode_balanced(home, mode) })

  for mode in 0..home.modes.size {
    if not @is_mode_balanced(home, mode) { return false }
  }

  @normal.is_balanced(home)
}

// A cancel ends the current mode and skips the rest, but the house still goes back to Normal.
pub fn balance(home: House, max_rounds: Int, pace: Pace, on_round: fn(Progress)) -> Visit {
  var normal = balancing.balance(home, max_rounds, pace, run => {
    on_round(Progress { number: run.rounds, mode: normal_name, home, run })
  })

  var others = List<Run>(), other_rounds = 0
  for mode in home.modes {
    if tasks.is_canceled() { break }
    in_mode = home.in_mode(mode)
    finished = balancing.balance(in_mode, max_rounds, pace, run => {
      number = normal.rounds + other_rounds + run.rounds
      on_round(Progress { number, mode: mode.name, home: in_mode, run })
    }, others.last() else normal)

    other_rounds += finished.rounds
    others.push(finished)
  }

  if others.last() is some(previous) {
    normal.resume(home, max_rounds, pace, run => {
      on_round(Progress { number: other_rounds + run.rounds, mode: normal_name, home, run })
    }, previous)
  }

  for edit run in others { run.note_stuck_motors(home, normal) }
  Visit { normal, others }
}
