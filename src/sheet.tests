import ./plan { Step }
import ./samples { bathroom_round, cottage }

test percent_off {
  1050.0, 1000 => "+5.0%"
  1050.1, 1000 => "+5.1%"
  949.9, 1000  => "-5.1%"
  20, 20       => "0.0%"
}

fn bathroom_row(commanded: Step, reached: Step, flow: Flow?) -> Text {
  extract = cottage().systems[1]
  row(extract, extract.rooms[1], History(bathroom_round(commanded, reached, flow)))[1..].join("|")
}

test bathroom_row {
  30, 30, 51.0 => "50.0|51.0|+2.0%|30/50|ok"
  8, 8, 60.0   => "50.0|60.0|+20.0%|8/50|HIGH|at its minimum step"
  50, 50, 40.0 => "50.0|40.0|-20.0%|50/50|LOW|fully open"
  8, 2, 5.0    => "50.0|5.0|-90.0%|2/50|LOW|valve stuck, below its minimum step"
  30, 30, none => "50.0|-|-|30/50|NO READING|didn't settle"
}

test "a stuck fan is named, at the speed that it really has" {
  var round = bathroom_round(30, 30, 50)
  round.reached.speed = 45
  expect section(cottage().systems[1], Attempt(round)).starts_with("Extract: fan stuck at 45%,")
}

test "the sheet only says that a system is at its best settings if it is" {
  extract = cottage().systems[1]
  var past = History(bathroom_round(50, 50, none))
  expect where_left(extract, past).starts_with("There are no measured settings")
  past.add(bathroom_round(40, 40, 55))
  expect where_left(extract, past).starts_with("Left at the best")
  past.add(bathroom_round(20, 20, 30))
  expect where_left(extract, past).starts_with("NOT left at the best")
}
