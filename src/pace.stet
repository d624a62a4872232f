// The house's own time, which can run faster than the clock so that nobody waits for simulated air.
import tasks
import ./plan { SettleSeconds }

pub type Speedup = Int where 1 <= it <= 1_000_000

pub type Pace { began: MonotonicTime, speedup: Speedup }

pub fn Pace.start(speedup: Speedup) -> Pace { Pace { began: Clock.monotonic(), speedup } }

pub fn Pace.elapsed(self) -> Duration { (Clock.monotonic() - @began) * @speedup }

// Waits for at least this much of the house's time.
pub fn Pace.wait(self, seconds: SettleSeconds) {
  claim any sleep_in_full(time) returned _ { time.micros() * @speedup >= seconds * 1_000_000 }

  sleep_in_full((seconds * 1s).micros().ceil_div(@speedup) * 1us)
}

// A cancel doesn't cut this short, since the air wouldn't settle any sooner.
fn sleep_in_full(time: Duration) {
  ended = tasks.uncanceled(forever, () => tasks.sleep(time))
  if ended is not :woke { panic("an uncanceled sleep runs its course") }
}

test "a wait is never shorter than was asked, even past a deadline" (speedup: Speedup) {
  pace = Pace.start(speedup)
  tasks.limit_waits(1us, () => pace.wait(20))
  expect pace.elapsed() >= 20s
}
