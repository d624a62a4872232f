import ./measuring
import ./pace { Pace }
import ./plan { Step, Tolerance }
import ./rig { Rig }
import ./samples { bathroom_round, cottage, cottage_extract, extract_index, holding, supply_index }
import ./unreliable { Breakdown, UnreliableRig, true_flows }
import ./visits

test percent_off {
  1050.0, 1000 => "+5.0%"
  1050.1, 1000 => "+5.1%"
  949.9, 1000  => "-5.1%"
  20, 20       => "0.0%"
}

type Offset = Int where -2 <= it <= 2

test "the printed error is within the tolerance exactly when the room is" (
  target: Target,
  tolerance: Tolerance,
  offset: Offset,
) {
  edge = target.units * (100 + each(-1, 1) * tolerance) / 100
  flow = Flow.units(max(edge + offset, 0))
  expect PrintedError.read(percent_off(flow, target).trim_chars(ascii_set("+-%"))) is some(shown)
    and (shown.units <= tolerance * 10) == (judging.level(flow, target, tolerance) == :ok)
}

fn bathroom_row(commanded: Step, reached: Step, flow: Flow?) -> Text {
  extract = cottage_extract()
  row(extract, extract.rooms[1], History(bathroom_round(commanded, reached, flow)))[1..].join("|")
}

test bathroom_row {
  30, 30, 51.0 => "50.0|51.0|+2.0%|30/50|ok"
  8, 8, 60.0   => "50.0|60.0|+20.0%|8/50|HIGH|at its minimum step"
  50, 50, 40.0 => "50.0|40.0|-20.0%|50/50|LOW|fully open"
  8, 2, 5.0    => "50.0|5.0|-90.0%|2/50|LOW|valve stuck, below its minimum step"
  30, 30, none => "50.0|-|-|30/50|NO READING|didn't settle"
}

fn held_notes(step: Step, reached: Step, flow: Flow?) -> Text {
  extract = holding(cottage(), ["Bathroom={step}"]).systems[extract_index]
  row(extract, extract.rooms[1], History(bathroom_round(step, reached, flow)))[6]
}

test held_notes {
  30, 30, 51.0 => "held"
  8, 8, 60.0   => "held, at its minimum step"
  8, 2, 5.0    => "valve stuck, held, below its minimum step"
  30, 30, none => "held, didn't settle"
}

test "a stuck fan is named, at the speed that it really has" {
  var round = bathroom_round(30, 30, 50)
  round.reached.speed = 45
  expect section(cottage_extract(), Attempt(round), :normal)
    .starts_with("Extract: fan stuck at 45%,")
}

test "the sheet only says that a system is at its best settings if it is" {
  extract = cottage_extract()
  var past = History(bathroom_round(50, 50, none))
  expect where_left(extract, past).starts_with("There are no measured settings")
  past.add(bathroom_round(40, 40, 55))
  expect where_left(extract, past).starts_with("Left at the best")
  past.add(bathroom_round(20, 20, 30))
  expect where_left(extract, past).starts_with("NOT left at the best")
}

const broken_down_sheet = """
  Alder Cottage: NOT BALANCED after 8 rounds

  Supply: fan stuck at 50%, tolerance ±5%
  Room          Target m³/h  Flow m³/h   Error  Valve  Result  Notes
  Living room          55.0       52.2   -5.1%  50/50  LOW     fully open
  Study                20.0       37.3  +86.5%  50/50  HIGH    swung back and forth
  Main bedroom         40.0       26.6  -33.5%  50/50  LOW     swung back and forth, fully open
  Nursery              25.0       29.7  +18.8%  50/50  HIGH    swung back and forth
  Abandoned, because the rounds ran out.
  Left at the best measured settings that can still be reached.

  Extract: fan at 100%, tolerance ±5%
  Room      Target m³/h  Flow m³/h    Error  Valve  Result  Notes
  Kitchen          65.0        0.5   -99.3%  10/50  LOW     valve stuck
  Bathroom         50.0        2.0   -96.0%  16/50  LOW     swung back and forth
  Utility          25.0      127.3  +409.2%  50/50  HIGH    swung back and forth
  Abandoned, because the rounds ran out.
  NOT left at the best measured settings, because a stuck motor kept slipping.

  """

test "the whole sheet of a house whose motors broke down" {
  breakdowns = [
    Breakdown { system: supply_index, motor: :fan, from_round: 1 },
    Breakdown { system: extract_index, motor: :valve(0), from_round: 2, slips_to: [10, 25] },
  ]
  with Rig = UnreliableRig(cottage(), breakdowns) {
    visit = visits.balance(cottage(), 3, Pace.start(1), _ => {})
    expect format(cottage(), visit) == broken_down_sheet

    extract = cottage_extract()
    left = measuring.positions(extract)
    expect left.speed == 100 and left.steps == [10, 16, 50]
    expect true_flows(extract, left) == [0.5, 2.0, 127.3]
  }
}
