// Reads and checks the text of --hold.
import ./house { House }
import ./plan { Step }

pub type BadHold =
  | malformed(written: Text)
  | repeated(room: Text)
  | past_fully_open(room: Text, max_step: Step)
  | below_minimum(room: Text, min_step: Step)

pub BadHold is Shown {
  fn text(self) -> LogLine {
    match self {
      :malformed(written) => "--hold takes ROOM=STEP, with a whole number, and not {written}"
      :repeated(room) => "can't hold {room} twice"
      :past_fully_open(room, max_step) =>
        "can't hold {room} past step {max_step}, which is fully open"
      :below_minimum(room, min_step) =>
        "can't hold {room} below step {min_step}, which is its min_step in the plan"
    }
  }
}

// Holds a room's valve at a step, given as ROOM=STEP.
pub fn apply(edit home: House, written: Str) {
  (name, some(digits)) = written.cut_last('=') else fail BadHold.malformed(written)
  if digits.is_empty() or not digits.bytes.all(c => c.is_digit()) {
    fail BadHold.malformed(written)
  }

  room = home.room(name)
  if room.is_held() { fail BadHold.repeated(room.name) }

  // Digits only fail to parse if there are too many for an Int.
  too_far = BadHold.past_fully_open(room.name, room.max_step)
  step = digits.to_int() else fail too_far
  if step > room.max_step { fail too_far }
  if step < room.min_step { fail BadHold.below_minimum(room.name, room.min_step) }
  home.hold(room, step)
}
