// Houses that the tests share.
import ./house { House }
import ./pace { Pace }
import ./simulator { Fault, FaultKind, Simulator }

pub const cottage_json: Str = embed "../examples/cottage.json"

pub fn cottage() -> House { House.parse(cottage_json) }

// The cottage, with some of its plan's text replaced.
pub fn cottage_with(before: Str, after: Str) -> House {
  require cottage_json.contains(before)

  House.parse(cottage_json.replace(before, after))
}

pub fn simulated(home: House, faults: [(Str, FaultKind)], pace: Pace, seed: Int = 1) -> Simulator {
  rooms = home.systems.flat_map(system => system.rooms)
  placed = faults.map(((name, kind)) => {
    Fault { room: rooms.first_where(room => room.name == name) else panic("no such room"), kind }
  })

  Simulator(home, placed, seed, pace)
}
