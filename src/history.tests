import ./plan { Flow, Step }
import ./samples { bathroom_round, cottage_extract }

fn best_step(rounds: [Measurement]) -> Int? {
  best = try History { rounds: copy rounds }.best(cottage_extract())
  best.reached.steps[1]
}

test "the best round needn't be the last, and an unsteady one never is" {
  rounds = [bathroom_round(50, 50, 70), bathroom_round(30, 30, 54), bathroom_round(40, 40, 60)]
  expect best_step(rounds) == 30
  expect best_step([bathroom_round(50, 50, 70), bathroom_round(30, 30, none)]) == 50
  expect best_step([bathroom_round(50, 50, none)]) is none
}

test "a tie goes to the later round" {
  expect best_step([bathroom_round(40, 40, 55), bathroom_round(30, 30, 55)]) == 30
}

test "a draught is better than a room that's short of air" {
  expect best_step([bathroom_round(50, 50, 90), bathroom_round(30, 30, 47)]) == 50
}

test "a round from before a valve jammed somewhere else can't be the best" {
  rounds = [bathroom_round(50, 50, 55), bathroom_round(30, 30, 30), bathroom_round(45, 30, 30)]
  expect best_step(rounds[..2]) == 50
  expect best_step(rounds) == 30
}

test "a round from before the fan jammed at another speed can't be the best" {
  var jammed = bathroom_round(30, 30, 30)
  jammed.reached.speed = 70
  expect best_step([bathroom_round(50, 50, 55), jammed]) == 30

  jammed.commanded.speed = 70
  expect best_step([bathroom_round(50, 50, 55), jammed]) == 50
}

test "a valve is still stuck after it has been told to stay where it is" {
  history = History { rounds: [bathroom_round(30, 50, 70), bathroom_round(50, 50, 70)] }
  expect history.is_stuck(:valve(1)) and not history.is_stuck(:valve(0))
}

fn crossings_in(flows: [Flow]) -> Int {
  extract = cottage_extract()
  history = History { rounds: flows.map(flow => bathroom_round(30, 30, flow)) }
  history.crossing_count(extract, extract.rooms[1])
}

test crossings_in {
  [70, 60, 55]     => 0
  [51, 49, 51, 49] => 0
  [70, 40]         => 1
  [70, 40, 50, 60] => 2
}

// The bathroom's limit, after rounds with these steps and flows. Its target is 50.
fn max_move_after(rounds: [(Step, Flow?)]) -> Size? {
  extract = cottage_extract()
  history = History { rounds: rounds.map(((step, flow)) => bathroom_round(step, step, flow)) }
  history.max_move(extract, extract.rooms[1])
}

test max_move_after {
  [(50, 70), (20, 30)]                               => none
  [(50, 70), (20, 30), (31, 60)]                     => 5
  [(50, 70), (20, 30), (28, 50), (31, 60)]           => 4
  [(50, 70), (20, 30), (34, none), (31, 60)]         => 7
  [(50, 70), (20, 30), (31, 60), (50, 70)]           => 5
  [(50, 70), (20, 30), (31, 60), (26, 55), (25, 45)] => 2
  [(50, 70), (20, 30), (20, 60)]                     => 1
}

test "a motor that stuck in another mode is stuck here, and its room hasn't swung" {
  extract = cottage_extract()
  var here = History { rounds: [70, 40, 60].map(flow => bathroom_round(30, 30, Flow(flow))) }
  here.note_stuck_motors(extract, History(bathroom_round(20, 20, 30)))
  expect here.stuck_motor_count(extract) == 0 and here.has_swung(extract, extract.rooms[1])

  var jammed = bathroom_round(20, 30, 50)
  jammed.reached.speed = 70
  here.note_stuck_motors(extract, History(jammed))
  expect here.is_stuck(:valve(1)) and here.is_stuck(:fan) and here.stuck_motor_count(extract) == 2
  expect here.rounds.size == 3 and not here.has_swung(extract, extract.rooms[1])
}
