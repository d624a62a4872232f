// airbalance PLAN
//
// Exits with 0 if the house is balanced, 1 if it isn't, 2 for a bad plan or option, and 3 if the
// sheet couldn't be written.
import cli
import io
import sockets
import system
import tasks
import ./balancing
import ./holds
import ./house { House }
import ./measuring
import ./pace { Pace, Speedup }
import ./rig { Rig }
import ./sheet
import ./simulator { Fault, FaultKind, Simulator }
import ./visits

// Every sample is taken by the one function that first waits for things to settle.
claim never uses Rig.sample_flow except [measuring.settle_and_read]

// Nothing else can move a motor, whether during a reading or after the last one.
claim never uses Rig.move_valve except [measuring.command_motors]
claim never uses Rig.set_fan except [measuring.command_motors]
claim never uses measuring.command_motors except [measuring.measure]
claim never uses measuring.measure except [balancing.measure_all]
claim never uses balancing.measure_all except [balancing.balance, balancing.Run.resume]
claim never uses balancing.balance except [visits.balance]
claim never uses balancing.Run.resume except [visits.balance]

// Only the sheet, or the help, goes to standard output.
claim never uses Stdout except [balance_and_print, cli.read, cli.report]

type Rounds = Int where it >= 1

// Balances a house's ventilation, on simulated valves.
data Options {
  plan: cli.FileOrDash,    // the target flows and duct trees, in JSON
  rounds: Rounds = 20,     // try no new settings after N rounds of a mode
  hold: List<Text>,        // keep a valve at a step, where 0 is closed
  speedup: Speedup = 100,  // run the house N times as fast as real time
  seed: Int = 1,           // choose how the house differs from its plan
  stuck: List<Text>,       // simulate a valve that never moves
  jams: List<Text>,        // simulate a valve that jams after one move
  sticky: List<Text>,      // simulate a valve that starts each move late
  touchy: List<Text>,      // simulate a valve that overreacts
  gusty: List<Text>,       // simulate a flow that never steadies
}

Options is cli.Cli {
  plan as "PLAN"
  hold as "--hold ROOM=STEP"
  stuck as "--stuck ROOM"
  jams as "--jams ROOM"
  sticky as "--sticky ROOM"
  touchy as "--touchy ROOM"
  gusty as "--gusty ROOM"
}

fn Options.rooms_with(self, kind: FaultKind) -> [Text] {
  match kind {
    :stuck => @stuck
    :jams => @jams
    :sticky => @sticky
    :touchy => @touchy
    :gusty => @gusty
  }
}

fn Options.faults(self, home: House) -> List<Fault> {
  FaultKind.all.flat_map(kind => @rooms_with(kind)
    .map(name => Fault { room: home.room(name), kind }))
}

fn report_error(exit_code: u8, message: Str) -> u8 {
  io.report(exit_code, "airbalance: {system.unquoted_line(message)}")
}

fn balance_and_print(home: House, faults: [Fault], options: Options) -> u8 {
  // The sheet and the exit code are both those of the one visit, which is given the user's limit.
  claim visits.balance.calls.size == 1
  claim before visits.balance(_, max_rounds, _, _) { max_rounds == options.rounds }
  claim result == 3 or any visits.balance(balanced, _, _, _) returned visit {
    identical(balanced, home)
      and io.printed() == sheet.format(home, visit).bytes
      and result == if visit.is_balanced(home) { 0 } else { 1 }
  }

  claim (result == 3) == (io.write_stdout failed _)

  pace = Pace.start(options.speedup)
  visit = with Rig = Simulator(home, faults, options.seed, pace) {
    visits.balance(home, options.rounds, pace, round => {
      line = sheet.progress(round, names_mode: not home.modes.is_empty())
      Log.line("{system.unquoted_line(line)}")
    })
  }

  tasks.uncanceled(forever, () => io.write_stdout(sheet.format(home, visit))) catch e {
    return report_error(3, "the sheet is incomplete: {e}")
  }

  if visit.is_balanced(home) { 0 } else { 1 }
}

fn main() -> u8 {
  claim if balance_and_print called { balance_and_print returned result }
  claim if not balance_and_print called { result == 2 or cli.report returned result }

  options = cli.read<Options>("airbalance") catch e { return cli.report(e) }
  var home = House.parse(io.reader_or_stdin(options.plan.path()).read_all()) catch e {
    return report_error(2, "{e}")
  }

  for written in options.hold {
    holds.apply(edit home, written) catch e { return report_error(2, "{e}") }
  }

  faults = options.faults(home) catch e { return report_error(2, "{e}") }

  // The first signal abandons the run, which then takes the time that it needs to go back to the
  // best settings, and to Normal.
  (exit_code, received) = sockets.until_signal([:int, :term, :hup], forever, () => {
    balance_and_print(home, faults, options)
  })

  if received is some(signal) { Signals.exit_with_signal(signal) }
  exit_code
}
