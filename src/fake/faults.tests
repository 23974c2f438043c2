// What a test can have go wrong at the fake provider, apart from a rate limit.
import server/scenarios { FakeResponse, PeerRequest }

// An answer to a request that doesn't say that it has started, though it may have.
pub data Hiccup {
  status: Int = 429,
  retry_after: Int? = none,
  delay_ms: Int = 0,
  starts_anyway: Bool = false,
}

pub type Faults {
  // Operations on these names are rejected, or start and then fail. `rejected` may also have ids.
  pub rejected: Set<Text> = Set(),
  pub failing: Set<Text> = Set(),
  // The next requests for each name get these answers.
  pub hiccups: Map<Text, List<Hiccup>> = Map(),
  // Each call's first tries get these statuses, where 0 is no answer.
  pub setbacks: List<Int> = [],
  tries: Map<List<Text>, Int> = Map(),
  // The next request for each of these names takes almost as long to arrive as PROVIDER.md allows.
  pub delayed: Set<Text> = Set(),
  pub readonly on_their_way: Map<Text, PeerRequest> = Map(),
}

pub fn Faults.new() -> Faults { Faults {} }

pub fn Faults.next_hiccup(edit self, name: Str) -> Hiccup? {
  edit queued = @hiccups.get(name) else return none
  if queued.is_empty() { none } else { queued.remove(0) }
}

pub fn Hiccup.response(self) -> FakeResponse {
  FakeResponse { ..refusal(@status, @retry_after), delay_ms: @delay_ms }
}

pub fn refusal(status: Int, retry_after: Int?) -> FakeResponse {
  seconds = retry_after else return FakeResponse { status }
  FakeResponse { status, headers: [("retry-after", "{seconds}")] }
}

pub fn Faults.next_setback(edit self, call: PeerRequest) -> Int? {
  edit tries = @tries.get_or_insert(call.route, 0)
  status = @setbacks.get(tries)
  tries = if status is none { 0 } else { tries + 1 }
  status
}

pub fn Faults.delay(edit self, id: Str, call: PeerRequest) -> FakeResponse {
  @delayed.swap_remove(call.text_at("name"))
  @on_their_way[id] = PeerRequest { ..call, at: call.at + 59s }
  FakeResponse { status: 202, delay_ms: 59_000 }
}

// The delayed requests that have arrived since this was last asked, by their ids.
pub fn Faults.take_arrivals(edit self, now: Moment) -> Map<Text, PeerRequest> {
  arrived = @on_their_way.filter((_, call) => call.at <= now)
  @on_their_way.retain((_, call) => call.at > now)
  arrived
}
