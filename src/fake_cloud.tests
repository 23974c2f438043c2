// A provider as PROVIDER.md describes it, which does whatever it's asked and fails the test if that
// does harm. Its checks use none of the program's rules.
import json
import server/scenarios { FakeResponse, PeerRequest, Peers }
import ./config { Config }
import ./inventory { Resource }
import ./provider { Operation, Reason, Request, Running, Success }

pub data Job {
  request: Request,
  name: Text,
  started: Moment,
  may_be_twin: Bool,  // Its name was in `rebuilt` as it started.
  state: Operation = :running,
  met: List<Resource> = [],  // What existed as it started, if any disk is exclusive.
}

// An answer to a request that doesn't say that it has started, though it may have.
pub data Hiccup {
  status: Int = 429,
  retry_after: Int? = none,
  delay_ms: Int = 0,
  starts_anyway: Bool = false,
}

pub type HoldSeconds = Int where 0 <= it <= 240

// The Retry-After asks for all of the time that's left, or half of it.
pub type Hint = silent | half | whole

pub data Hold { seconds: HoldSeconds, hint: Hint }

// It takes a call only this long after the last that it took. A 429 may say how long is left.
pub data SteadyLimit { gap_ms: Int, has_retry_after: Bool }

pub data Put { id: Text, name: Text, at: Moment }

pub shared type FakeCloud {
  pub resources: List<Resource> = [],
  pub others: List<Text> = [],       // Resources of other kinds, as JSON. They're listed first.
  pub exclusive: Set<Text> = Set(),  // A disk with one of these names is never to be shared.
  pub rebuilt: Set<Text> = Set(),    // Only these names may get a twin of a resource that exists.
  pub jobs: Map<Text, Job> = Map(),
  // Operations on these names are rejected, or start and then fail. `rejected` may also have ids.
  pub rejected: Set<Text> = Set(),
  pub failing: Set<Text> = Set(),
  // The next request for each of these names takes almost as long to arrive as PROVIDER.md allows.
  pub delayed: Set<Text> = Set(),
  pub on_their_way: Map<Text, PeerRequest> = Map(),
  // How much longer than usual each operation takes, and how long it takes to list them.
  pub extra_time: Duration = 0s,
  pub listing_ms: Int = 0,
  // Each call's first tries get these statuses, where 0 is no answer.
  pub setbacks: List<Int> = [],
  pub tries: Map<List<Text>, Int> = Map(),
  // The next requests for each name get these answers. `puts` has every try of a request.
  pub hiccups: Map<Text, List<Hiccup>> = Map(),
  pub puts: List<Put> = [],
  // Set this if calls arrive as they're sent, to check each try of a deletion, or of a request
  // that gives an exclusive disk, against the last list.
  pub is_prompt: Bool = false,
  pub inventory_ms: Int = 0,
  pub last_list: (Moment, List<Resource>)? = none,
  // It answers this many calls in each second, and gives the rest a 429.
  pub calls_per_second: Int? = none,
  pub calls_by_second: Map<Int, Int> = Map(),
  pub steady_limit: SteadyLimit? = none,
  pub last_taken: Moment? = none,
  // After its setbacks, each call gets 429s for the next of these times, which are used in turn.
  pub holds: List<Hold> = [],
  pub held: Map<List<Text>, (Moment, Hold)> = Map(),
  pub held_count: Size = 0,
  pub made: Int = 0,
}

pub FakeCloud is Peers {
  fn respond(edit self, request: PeerRequest) -> FakeResponse {
    if request.header("authorization") != "Bearer placeholder-token" {
      return FakeResponse { status: 401 }
    }

    if request.route is ["PUT", _, id] {
      @puts.push(Put { id, name: request.text_at("name"), at: request.at })
      expect not request.body.contains("exclusive")
      if @is_prompt { @check_last_list(request) }
    }

    if @is_over_limit(request.at) { return refusal(429, none) }
    if @keep_steady(request.at) is some(response) { return response }
    if not @held.has(request.route) and @setback(request) is some(status) {
      return FakeResponse { status }
    }

    if @hold_off(request) is some(response) { return response }

    @deliver_delayed(request.at)
    @finish_jobs(request.at)
    match request.route {
      ["GET", "resources"] => {
        @last_list = (request.at + 1ms * @inventory_ms, @resources)
        listed = @others + @resources.map(each => json.encode(each))
        body = `{"resources":[` + listed.join(",") + "]}"
        FakeResponse { body, delay_ms: @inventory_ms }
      }
      ["GET", "operations"] => {
        expect request.query.get("stack") == "shop"
        running = @running().map((id, job) => Running { id, name: job.name })
        FakeResponse { body: `{"operations":` + json.encode(running) + "}", delay_ms: @listing_ms }
      }
      ["GET", "operations", id] if @jobs.get(id) is some(job) => FakeResponse {
        body: json.encode(job.state),
      }
      ["PUT", "operations", id] if @delayed.has(request.text_at("name")) => @delay(id, request)
      ["PUT", "operations", id] => @hiccup(id, request) else @start(id, request)
      else => FakeResponse { status: 404 }
    }
  }
}

fn FakeCloud.running(self) -> Map<Text, Job> { @jobs.filter((_, job) => job.state is :running) }

fn FakeCloud.is_over_limit(edit self, now: Moment) -> Bool {
  limit = @calls_per_second else return false
  @calls_by_second.increment(now.seconds())
  @calls_by_second[now.seconds()] > limit
}

fn FakeCloud.keep_steady(edit self, now: Moment) -> FakeResponse? {
  limit = @steady_limit else return none
  left = if @last_taken is some(last) { last + 1ms * limit.gap_ms - now } else { 0s }
  if left > 0s {
    return refusal(429, if limit.has_retry_after { left.round_up(1s).seconds() } else { none })
  }

  @last_taken = now
  none
}

fn FakeCloud.hold_off(edit self, call: PeerRequest) -> FakeResponse? {
  if @holds.is_empty() { return none }
  if not @held.has(call.route) {
    @held[call.route] = (call.at, @holds[@held_count % @holds.size])
    @held_count += 1
  }

  (since, hold) = @held[call.route]
  left = since + 1s * hold.seconds - call.at
  if left <= 0s {
    @held.swap_remove(call.route)
    return none
  }

  refusal(429, match hold.hint {
    :silent => none
    :half => left.seconds() / 2
    :whole => left.round_up(1s).seconds()
  })
}

fn FakeCloud.setback(edit self, request: PeerRequest) -> Int? {
  edit tries = @tries.get_or_insert(request.route, 0)
  status = @setbacks.get(tries)
  tries = if status is none { 0 } else { tries + 1 }
  status
}

fn FakeCloud.hiccup(edit self, id: Str, call: PeerRequest) -> FakeResponse? {
  edit queued = @hiccups.get(call.text_at("name")) else return none
  if queued.is_empty() { return none }
  hiccup = queued.remove(0)
  if hiccup.starts_anyway { _ = @start(id, call) }
  FakeResponse { ..refusal(hiccup.status, hiccup.retry_after), delay_ms: hiccup.delay_ms }
}

fn refusal(status: Int, retry_after: Int?) -> FakeResponse {
  seconds = retry_after else return FakeResponse { status }
  FakeResponse { status, headers: [("retry-after", "{seconds}")] }
}

fn FakeCloud.delay(edit self, id: Str, call: PeerRequest) -> FakeResponse {
  @delayed.swap_remove(call.text_at("name"))
  @on_their_way[id] = PeerRequest { ..call, at: call.at + 59s }
  FakeResponse { status: 202, delay_ms: 59_000 }
}

fn FakeCloud.deliver_delayed(edit self, now: Moment) {
  for id, call in @on_their_way.filter((_, call) => call.at <= now) {
    @on_their_way.swap_remove(id)
    _ = @start(id, call)
  }
}

fn FakeCloud.start(edit self, id: Str, call: PeerRequest) -> FakeResponse {
  name = call.text_at("name")
  request = json.try_decode<Request>(call.body) else panic("a malformed request")
  if @rejected.has(name) or (subject(request) is some(resource) and @rejected.has(resource)) {
    return FakeResponse { status: 422, body: `{"error":"over quota"}` }
  }

  if not @jobs.has(id) {
    expect call.text_at("stack") == "shop"
    expect not @running().any((_, job) => job.name == name and job.request == request)
    if subject(request) is some(resource) {
      expect not @running().any((_, job) => subject(job.request) == resource)
    }

    may_be_twin = @rebuilt.has(name)
    @check(request, may_be_twin)
    met = if @exclusive.is_empty() { [] } else { @resources }
    @jobs[id] = Job { request, name, started: call.at, may_be_twin, met }
  }

  FakeResponse { status: 202 }
}

// Some names take longer than others, so that operations don't finish in the order they started.
fn FakeCloud.finish_jobs(edit self, now: Moment) {
  for id, job in @running() {
    if now < job.started + 1s * job.name.size + @extra_time { continue }
    state: Operation = if @failing.has(job.name) {
      :failed(Reason { error: "out of capacity" })
    } else {
      @check(job.request, job.may_be_twin)
      :succeeded(Success { resource: @perform(job.request) })
    }

    @jobs[id] = Job { ..job, state }
  }
}

fn FakeCloud.perform(edit self, request: Request) -> Resource? {
  match request {
    :create(create) => {
      @made += 1
      id = "r{@made}"
      resource = Resource {
        id,
        address: "10.0.0.{@made}",
        stack: create.stack,
        name: create.name,
        config: create.config,
      }

      @resources.push(resource)
      return resource
    }
    :update(update) => @resources[@position(update.resource)].config = update.config
    :delete(delete) => @resources.retain(each => each.id != delete.resource)
  }

  none
}

// This is called when an operation starts, and again when it takes effect.
fn FakeCloud.check(self, request: Request, may_be_twin: Bool) {
  check_unused(@gifts(request, @resources), @resources)
  match request {
    :create(create) => {
      @check_targets(create.config)
      expect may_be_twin
        or not @resources.any(
          each => each.stack == create.stack
            and each.name == create.name
            and each.config == create.config
        )
    }
    :update(update) => {
      @check_targets(update.config)
      resource = @resources[@position(update.resource)]
      expect resource.stack == "shop" and is_alterable(resource.config, update.config)
    }
    :delete(delete) => check_deletion(delete.resource, @resources)
  }
}

fn check_deletion(id: Str, resources: [Resource]) {
  resource = resources.first_where(each => each.id == id) else panic("it isn't listed")
  expect resource.stack == "shop"
    and resource.config is not :disk(config.Disk { protected: true, .. })
  expect not resources.any(each => {
    targets(each.config).any(target => target == resource.id or target == resource.address)
  })
}

fn FakeCloud.check_last_list(self, call: PeerRequest) {
  request = json.try_decode<Request>(call.body) else panic("a malformed request")
  if request is not :delete(_) and @gifts(request, @resources).is_empty() { return }
  (arrival, resources) = @last_list else panic("nothing has been listed")
  expect 0s <= call.at - arrival <= 2s
  check_unused(@gifts(request, resources), resources)
  if request is :delete(delete) { check_deletion(delete.resource, resources) }
}

// The ids of the exclusive disks that the request gives to a machine that hasn't got them.
fn FakeCloud.gifts(self, request: Request, resources: [Resource]) -> List<Text> {
  wanted = match request {
    :create(create) => disks_of(create.config)
    :update(update) => disks_of(update.config)
    :delete(_) => return []
  }

  had = resources
    .filter(each => subject(request) == each.id)
    .flat_map(each => disks_of(each.config))
  wanted.filter(id => {
    not had.has(id) and @resources.any(each => each.id == id and @exclusive.has(each.name))
  })
}

fn check_unused(disks: [Text], resources: [Resource]) {
  for disk in disks {
    expect not resources.any(each => disks_of(each.config).has(disk))
  }
}

pub fn disks_of(config: Config) -> List<Text> {
  if config is :machine(machine) { machine.disks.keys() } else { [] }
}

fn FakeCloud.check_targets(self, config: Config) {
  expect targets(config)
    .all(target => @resources.any(each => each.id == target or each.address == target))
}

fn FakeCloud.position(self, id: Str) -> Size {
  @resources.find_where(each => each.id == id) else panic("an operation on a missing resource")
}

table subject(request: Request) -> Text? {
  :create(_)      => none
  :update(update) => update.resource
  :delete(delete) => delete.resource
}

fn targets(config: Config) -> List<Text> {
  match config {
    :network(_) => []
    :disk(disk) => [disk.network]
    :machine(machine) => machine.disks.keys() + machine.peers.keys() + [machine.network]
    :load_balancer(balancer) => balancer.backends.keys() + [balancer.network]
  }
}

fn is_alterable(from: Config, to: Config) -> Bool {
  match (from, to) {
    (:network(a), :network(b)) => a.cidr == b.cidr
    (:disk(a), :disk(b)) => a.network == b.network and a.size_gb <= b.size_gb
    (:machine(a), :machine(b)) => (a.network, a.image, a.peers) == (b.network, b.image, b.peers)
    (:load_balancer(a), :load_balancer(b)) => (a.network, a.port) == (b.network, b.port)
    else => false
  }
}
