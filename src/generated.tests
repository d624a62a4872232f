// The kinds of generated input that several test files share.
import ./samples { extract_index, supply_index }
import ./settings { Motor }
import ./unreliable { Breakdown, Position }

pub type FewRounds = Int where 1 <= it <= 12
pub type TightTolerance = Int where 1 <= it <= 5

type MotorNumber = Int where 0 <= it <= 3  // the fan, and then the first three valves
pub type EarlyRound = Int where 1 <= it <= 6
type Slips = List<Position> where it.size <= 3

pub data DrawnBreakdown {
  is_on_supply: Bool,
  motor: MotorNumber,
  from_round: EarlyRound,
  slips_to: Slips,
}

pub fn DrawnBreakdown.placed(self, may_slip: Bool) -> Breakdown {
  motors: [Motor; 4] = [:fan, :valve(0), :valve(1), :valve(2)]
  Breakdown {
    system: if @is_on_supply { supply_index } else { extract_index },
    motor: motors[@motor],
    from_round: @from_round,
    slips_to: if may_slip { @slips_to } else { [] },
  }
}
