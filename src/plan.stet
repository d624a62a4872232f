// The installer's plan, as it's written in JSON. The ranges are far wider than any house needs, and
// are there to keep the arithmetic on pressures and flows finite.
import json { Json }
import system { unquoted_line }
import unicode

pub type Flow = Decimal(1)  // in m³/h
pub type Target = Flow where 1 <= it <= 100_000
pub type Step = Int where 0 <= it <= 10_000   // A valve is as closed as it gets at step 0.
pub type Speed = Int where 1 <= it <= 100     // in percent of the fan's full speed
pub type Tolerance = Int where 1 <= it <= 99  // in percent of a room's target
pub type SettleSeconds = Int where 0 <= it <= 3600
pub type Percent = Int where 1 <= it <= 1000  // of a room's own target

type Pascals = Int where 1 <= it <= 100_000
type Meters = F64 where 0.0 <= it <= 10_000.0, "must be 0 to 10000"
type Millimeters = Int where 10 <= it <= 10_000

type Name = Text
  where is_name(it),
    "must be one line of text that isn't blank, and can't have control characters or direction marks, or anything else that's unsafe to print"

fn is_name(text: Str) -> Bool {
  not unicode.trim(text).is_empty() and not text.chars.any(c => c.is_unsafe_to_print())
}

pub data House {
  name: Name,
  tolerance_percent: Tolerance = 5,
  systems: List<System>,
  modes: List<Mode> = [],
} where systems.size > 0, "a house needs at least one duct system"

pub data Mode { name: Name, percent: Percent = 100, targets: Map<Text, Target> = Map() }

pub data System { name: Name, settle_seconds: SettleSeconds = 20, fan: Fan, ducts: List<Duct> }
  where ducts.size > 0, "a system needs at least one duct"

pub data Fan {
  max_pressure: Pascals,  // at full speed, with the outlet blocked
  max_flow: Target,       // at full speed, with no ducts
  min_speed: Speed = 1,
  max_speed: Speed = 100,
  start_speed: Speed = 50,
} where min_speed <= max_speed, "min_speed is above max_speed"

pub data Duct { length: Meters, diameter: Millimeters, room: Room?, branches: List<Duct> = [] }
  where (room is none) == (branches.size > 0), "a duct needs either a room or branches"

pub data Room { name: Name, target: Target, min_step: Step, max_step: Step = 50, start_step: Step? }
  where max_step >= 1, "max_step must be at least 1",
    min_step <= max_step, "min_step is above max_step",
    (start_step else max_step) <= max_step, "start_step is above max_step"

pub House is Json

pub fn decode(source: [u8]) -> House {
  json.decode_strict<House>(source) catch e { fail naming_the_room(e) }
}

// An error's message has a * in place of a map's key, which here is the room in a mode's `targets`.
fn naming_the_room(take error: json.Error) -> json.Error {
  if not error.logged_path().contains(".targets.*") { return error }
  (mode, some(written)) = error.path.cut_text(".targets.") else return error

  // The path spells the name as the JSON did, with any escapes.
  room = json.unquote("\"{written}\"") else written
  path = unquoted_line("{mode}.targets.{room}")
  error.with_logged_path(path)
}
