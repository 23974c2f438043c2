// How long to wait between calls to the provider.
import tasks

const first_delay = 100ms
const max_delay = 1900ms  // A sleep can end late, and polls have to be at most 2 seconds apart.

// Polls start out quick, and slow down while nothing finishes.
pub type Pace { delay: Duration, last_poll: MonotonicTime }
  claim first_delay <= @delay < 2s

pub fn Pace.new() -> Pace { Pace { delay: first_delay, last_poll: Clock.monotonic() } }

// The time that the last poll took counts toward the delay, but there's always a short pause.
pub fn Pace.wait(edit self) {
  claim before pause(time) { 0s < time < 2s }
  claim pause.calls.size == 1

  pause((@last_poll + @delay - Clock.monotonic()).clamp(first_delay, @delay))
  @last_poll = Clock.monotonic()
  @delay = min(@delay * 2, max_delay)
}

pub fn pause(time: Duration) {
  if tasks.sleep(time) is not :woke { panic("a run is never canceled, only killed") }
}
