// A provider as PROVIDER.md describes it, which does whatever it's asked and fails the test if that
// does harm.
import json
import server/scenarios { FakeResponse, PeerRequest, Peers }
import ../inventory { Resource }
import ../provider { Operation, Reason, Running, Success }
import ../requests { Body }
import ./checks { Checks, subject }
import ./faults { Faults }
import ./rate_limits { RateLimit }

pub shared type FakeCloud {
  // The account.
  pub resources: List<Resource> = [],
  pub others: List<Text> = [],  // Resources of other kinds, as JSON. They're listed first.

  // What has been asked of it.
  pub puts: List<Put> = [],          // every try of a request
  pub jobs: Map<Text, Job> = Map(),  // the operations that have started, by their ids
  pub made: Int = 0,                 // how many resources they've created

  // How it behaves.
  pub checks: Checks = Checks(),
  pub faults: Faults = Faults(),
  pub delays: Delays = Delays {},
  pub rate_limit: RateLimit = :unlimited,
}

pub data Put { id: Text, name: Text, at: Moment }

pub data Job {
  request: Body,
  name: Text,
  started: Moment,
  may_be_twin: Bool,  // Its name was in `checks.rebuilt` as it started.
  state: Operation = :running,
  met: List<Resource> = [],  // What existed as it started, if any disk is exclusive.
}

// How much longer than usual each of these takes.
pub data Delays { operation: Duration = 0s, operation_list_ms: Int = 0, resource_list_ms: Int = 0 }

pub FakeCloud is Peers {
  fn respond(edit self, call: PeerRequest) -> FakeResponse {
    if call.header("authorization") != "Bearer placeholder-token" {
      return FakeResponse { status: 401 }
    }

    if call.route is ["PUT", _, id] {
      @puts.push(Put { id, name: call.text_at("name"), at: call.at })
      expect not call.body.contains("exclusive")
      if @checks.is_prompt { @checks.check_try(request_in(call), call.at, @resources) }
    }

    // A call that's being held off has had its setbacks already.
    if not @rate_limit.is_holding(call) and @faults.next_setback(call) is some(status) {
      return FakeResponse { status }
    }

    if @rate_limit.turn_away(call) is some(response) { return response }

    for id, arrived in @faults.take_arrivals(call.at) { _ = @start(id, arrived) }
    @finish_jobs(call.at)
    match call.route {
      ["GET", "resources"] => @list_resources(call)
      ["GET", "operations"] => @list_operations(call)
      ["GET", "operations", id] if @jobs.get(id) is some(job) => FakeResponse {
        body: json.encode(job.state),
      }
      ["PUT", "operations", id] => @receive(id, call)
      else => FakeResponse { status: 404 }
    }
  }
}

fn request_in(call: PeerRequest) -> Body {
  json.try_decode<Body>(call.body) else panic("a malformed request")
}

fn FakeCloud.list_resources(edit self, call: PeerRequest) -> FakeResponse {
  delay_ms = @delays.resource_list_ms
  @checks.note_list(call.at + 1ms * delay_ms, @resources)
  listed = @others + @resources.map(each => json.encode(each))
  FakeResponse { body: `{"resources":[` + listed.join(",") + "]}", delay_ms }
}

fn FakeCloud.list_operations(self, call: PeerRequest) -> FakeResponse {
  expect call.query.get("stack") == "shop"
  running = @running().map((id, job) => Running { id, name: job.name })
  body = `{"operations":` + json.encode(running) + "}"
  FakeResponse { body, delay_ms: @delays.operation_list_ms }
}

fn FakeCloud.running(self) -> Map<Text, Job> { @jobs.filter((_, job) => job.state is :running) }

fn FakeCloud.receive(edit self, id: Str, call: PeerRequest) -> FakeResponse {
  name = call.text_at("name")
  if @faults.delayed.has(name) { return @faults.delay(id, call) }
  hiccup = @faults.next_hiccup(name) else return @start(id, call)
  if hiccup.starts_anyway { _ = @start(id, call) }
  hiccup.response()
}

fn FakeCloud.start(edit self, id: Str, call: PeerRequest) -> FakeResponse {
  name = call.text_at("name")
  request = request_in(call)
  if @faults.rejected.has(name)
      or (subject(request) is some(resource) and @faults.rejected.has(resource)) {
    return FakeResponse { status: 422, body: `{"error":"over quota"}` }
  }

  if not @jobs.has(id) {
    expect call.text_at("stack") == "shop"
    expect not @running().any((_, job) => job.name == name and job.request == request)
    if subject(request) is some(resource) {
      expect not @running().any((_, job) => subject(job.request) == resource)
    }

    may_be_twin = @checks.rebuilt.has(name)
    @checks.check_operation(request, may_be_twin, @resources)
    met = if @checks.exclusive.is_empty() { [] } else { @resources }
    @jobs[id] = Job { request, name, started: call.at, may_be_twin, met }
  }

  FakeResponse { status: 202 }
}

// Some names take longer than others, so that operations don't finish in the order they started.
fn FakeCloud.finish_jobs(edit self, now: Moment) {
  for id, job in @running() {
    if now < job.started + 1s * job.name.size + @delays.operation { continue }
    state: Operation = if @faults.failing.has(job.name) {
      :failed(Reason { error: "out of capacity" })
    } else {
      @checks.check_operation(job.request, job.may_be_twin, @resources)
      :succeeded(Success { resource: @perform(job.request) })
    }

    @jobs[id] = Job { ..job, state }
  }
}

fn FakeCloud.perform(edit self, request: Body) -> Resource? {
  match request {
    :create(create) => {
      @made += 1
      id = "r{@made}"
      resource = Resource {
        id,
        address: "10.0.0.{@made}",
        stack: create.stack,
        name: create.name,
        config: create.config,
      }

      @resources.push(resource)
      return resource
    }
    :update(update) => @resources[@position(update.resource)].config = update.config
    :delete(delete) => @resources.retain(each => each.id != delete.resource)
  }

  none
}

fn FakeCloud.position(self, id: Str) -> Size {
  @resources.find_where(each => each.id == id) else panic("an operation on a missing resource")
}
