// How long to wait between calls to the provider.
import tasks

const first_delay = 100ms
const max_delay = 2s

// Polls start out quick, and slow down while nothing finishes.
pub type Pace { delay: Duration }

pub fn Pace.new() -> Pace { Pace { delay: first_delay } }

pub fn Pace.wait(edit self) {
  pause(@delay)
  @delay = min(@delay * 2, max_delay)
}

pub fn pause(time: Duration) {
  if tasks.sleep(time) is not :woke { panic("a run is never canceled, only killed") }
}
