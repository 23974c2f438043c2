// Decides whether a call to the provider is tried again, and when.
import web { SendResult }
import ./report { progress }

const first_pause = 250ms
const max_pause = 4s

// These two are for setbacks other than a 429. The time is the most that their Retry-After headers
// may ask for in all.
const max_failures = 6
const max_asked_for = 84s

// How long after a call's first 429 it may still be tried.
const patience = 5m

const longest_silent_wait = 10s

// How a call's tries have gone so far.
pub type Tries {
  failures: Int = 0,
  asked_for: Duration = 0s,
  backoff: Duration = first_pause,
  first_limited: MonotonicTime? = none,
  pub readonly times_limited: Int = 0,
  // One of them may still take effect, whatever a later one is told.
  pub readonly is_in_doubt: Bool = false,
}
  claim first_pause <= @backoff <= max_pause

pub fn Tries.new() -> Tries { Tries {} }

// Counts a try. Returns how long to wait before the next, or none if this result is the last.
pub fn Tries.pause_after(edit self, result: SendResult) -> Duration? {
  if not is_turned_away(result) { @is_in_doubt = true }

  // A random spread keeps calls that were turned away together from coming back together.
  spread = Spread(Random.below(500))
  if result.status() == 429 {
    pause = try @count_limit(whole_seconds_asked(result), Clock.monotonic(), spread)
    if pause > longest_silent_wait {
      progress("waiting {pause}, since the provider is limiting the rate of calls")
    }

    return pause
  }

  if not is_setback(result) { return none }
  @count_failure(web.retry_wait(result), Clock.monotonic(), spread)
}

type Spread = Int where 0 <= it <= 500  // thousandths of a pause

fn Tries.count_limit(edit self, asked: Duration, now: MonotonicTime, spread: Spread) -> Duration? {
  // A 429 doesn't use up a try.
  claim @failures == old @failures and @asked_for == old @asked_for
  claim @first_limited == ((old @first_limited) else now)
  claim if result is some(pause) {
    pause >= asked and pause >= old @backoff and now + pause - (@first_limited else now) <= 5m
  }

  // A provider that holds a call off for no more than 4 minutes never makes it give up.
  claim if 0s <= asked and now - (@first_limited else now) + asked <= 4m { result is not none }

  @times_limited += 1
  @first_limited = @first_limited else now
  @back_off(max(@backoff + @backoff * spread / 1000, asked), now)
}

fn Tries.count_failure(
  edit self,
  asked: Duration,
  now: MonotonicTime,
  spread: Spread,
) -> Duration? {
  @failures += 1
  @asked_for += asked
  if @failures >= max_failures or @asked_for > max_asked_for { return none }
  @back_off(max(@backoff - @backoff * spread / 1000, asked), now)
}

fn Tries.back_off(edit self, pause: Duration, now: MonotonicTime) -> Duration? {
  @backoff = min(@backoff * 2, max_pause)
  if @first_limited is some(first) and now + pause - first > patience { none } else { pause }
}

// The client would also read a date or a fraction.
fn whole_seconds_asked(result: SendResult) -> Duration {
  :response(response) = result else return 0s
  header = response.header("retry-after") else return 0s
  if header.bytes.all(byte => byte.is_digit()) { web.retry_wait(result) } else { 0s }
}

fn is_setback(result: SendResult) -> Bool {
  match result {
    :response(response) => response.status is 500 | 502..=504
    :truncated(status, _) => status is 200..=399 | 500 | 502..=504
    :not_sent(reason) => not reason.is_lasting()
    :lost(_) | :timed_out => true
    :too_large(_, _) | :invalid(_) | :canceled(_) => false
  }
}

// PROVIDER.md only promises that nothing has started after a 4xx.
fn is_turned_away(result: SendResult) -> Bool {
  result.shows_not_done() and result.status() is none | some(400..=499)
}
