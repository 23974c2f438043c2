// Decides whether a call to the provider is tried again, and when.
import web { SendResult }

const max_tries = 6
const first_pause = 250ms
const max_pause = 4s

// The most that a call's Retry-After headers may ask for in all.
const max_asked_for = 84s

// How a call's tries have gone so far.
pub type Tries {
  count: Int = 0,
  backoff: Duration = first_pause,
  asked_for: Duration = 0s,
  // One of them may still take effect, whatever a later one is told.
  pub readonly is_in_doubt: Bool = false,
}

pub fn Tries.new() -> Tries { Tries {} }

// Counts a try. Returns how long to wait before the next, or none if this result is the last.
pub fn Tries.pause_after(edit self, result: SendResult) -> Duration? {
  if not is_turned_away(result) { @is_in_doubt = true }
  if not is_setback(result) { return none }

  retry_after = web.retry_wait(result)
  @count += 1
  @asked_for += retry_after
  if @count >= max_tries or @asked_for > max_asked_for { return none }

  pause = @backoff - @backoff * Random.below(500) / 1000
  @backoff = min(@backoff * 2, max_pause)
  max(pause, retry_after)
}

fn is_setback(result: SendResult) -> Bool {
  match result {
    :response(response) => response.status is 429 | 500 | 502..=504
    :truncated(status, _) => status is 200..=399 | 429 | 500 | 502..=504
    :not_sent(reason) => not reason.is_lasting()
    :lost(_) | :timed_out => true
    :too_large(_, _) | :invalid(_) | :canceled(_) => false
  }
}

// PROVIDER.md only promises that nothing has started after a 4xx.
fn is_turned_away(result: SendResult) -> Bool {
  result.shows_not_done() and result.status() is none | some(400..=499)
}
