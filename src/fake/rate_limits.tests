// The ways in which the fake provider limits the rate of calls. Each keeps its own records.
import server/scenarios { FakeResponse, PeerRequest }
import ./faults { refusal }

pub type RateLimit = unlimited | per_second(PerSecond) | steady(Steady) | holding(Holding)

// Returns the 429, if this call gets one.
pub fn RateLimit.turn_away(edit self, call: PeerRequest) -> FakeResponse? {
  match edit self {
    :unlimited => none
    :per_second(limit) => limit.turn_away(call.at)
    :steady(limit) => limit.turn_away(call.at)
    :holding(limit) => limit.turn_away(call)
  }
}

// ## So many calls in each second

pub type PerSecond { allowed: Int, calls_by_second: Map<Int, Int> = Map() }

pub fn per_second(allowed: Int) -> RateLimit { :per_second(PerSecond { allowed }) }

fn PerSecond.turn_away(edit self, now: Moment) -> FakeResponse? {
  @calls_by_second.increment(now.seconds())
  if @calls_by_second[now.seconds()] > @allowed { refusal(429, none) } else { none }
}

// ## A steady limit, with no burst

pub type Steady { gap: Duration, has_retry_after: Bool, last_taken: Moment? = none }

// It takes a call only this long after the last that it took. A 429 may say how long is left.
pub fn steady(gap_ms: Int, has_retry_after: Bool) -> RateLimit {
  :steady(Steady { gap: 1ms * gap_ms, has_retry_after })
}

fn Steady.turn_away(edit self, now: Moment) -> FakeResponse? {
  left = if @last_taken is some(last) { last + @gap - now } else { 0s }
  if left > 0s {
    return refusal(429, if @has_retry_after { left.round_up(1s).seconds() } else { none })
  }

  @last_taken = now
  none
}

// ## Holding each call off for a time

pub type HoldSeconds = Int where 0 <= it <= 240

// The Retry-After asks for all of the time that's left, or half of it.
pub type Hint = silent | half | whole

pub data Hold { seconds: HoldSeconds, hint: Hint }

pub type Holding {
  holds: List<Hold>,
  holds_used: Size = 0,
  held: Map<List<Text>, (Moment, Hold)> = Map(),  // Since when, by the call's route.
}

// Each call gets 429s for the next of these times, which are used in turn.
pub fn holding(take holds: List<Hold>) -> RateLimit { :holding(Holding { holds }) }

pub fn RateLimit.is_holding(self, call: PeerRequest) -> Bool {
  self is :holding(limit) and limit.held.has(call.route)
}

fn Holding.turn_away(edit self, call: PeerRequest) -> FakeResponse? {
  if not @held.has(call.route) {
    @held[call.route] = (call.at, @holds[@holds_used % @holds.size])
    @holds_used += 1
  }

  (since, hold) = @held[call.route]
  left = since + 1s * hold.seconds - call.at
  if left <= 0s {
    @held.swap_remove(call.route)
    return none
  }

  refusal(429, match hold.hint {
    :silent => none
    :half => left.seconds() / 2
    :whole => left.round_up(1s).seconds()
  })
}
