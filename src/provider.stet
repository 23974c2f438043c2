// The calls to the provider, which PROVIDER.md describes.
import error
import json { Json }
import system
import tasks
import web
import ./config { Config, Filled, Kind }
import ./inventory { Inventory, RepeatedHandle, Resource }
import ./others { Other, strings_in }
import ./preflight { list_need, needs_fresh_list_each_try }
import ./requests { Request }
import ./retries { Tries }

pub type Provider { api: web.Client }

// A call failed, even after retries, or its answer made no sense.
pub data CallFailed { reason: Text }

// A request takes effect within this time of being sent, or never.
pub const arrival_limit = 60s

pub fn from_env() -> Provider {
  Provider { api: web.from_env(url: "PROVIDER_URL", bearer: "PROVIDER_TOKEN") }
}

// What existed shortly before the provider's answer arrived.
pub type Listing { pub readonly inventory: Inventory, pub readonly arrived: MonotonicTime }

pub fn Listing.age(self) -> Duration { Clock.monotonic() - @arrived }

// A resource of any kind, as it's listed.
data Entry is Json { id: Filled, address: Filled, stack: Text?, name: Text, config: json.RawJson }
data EntryList is Json { resources: List<Entry> }
data Tagged is Json { kind: Text }

// Fails if `stack` has a resource of a kind that a file can't declare.
pub fn Provider.list(self, stack: Str) -> Listing {
  response = @get("/resources") catch e { fail failed("list the resources", e) }
  arrived = Clock.monotonic()
  list = response.parse_json<EntryList>() catch e { fail failed("list the resources", e) }
  Listing { inventory: inventory_of(list.resources, stack), arrived }
}

fn inventory_of(entries: [Entry], own_stack: Str) -> Inventory {
  var resources = List<Resource>(), others = List<Other>()
  for entry in entries {
    Entry { id, address, stack, name, .. } = entry
    config = entry.config.decode<Config>() catch e {
      kind = other_kind(entry.config) else fail CallFailed {
        reason: "can't list the resources: the config of {id} is malformed: {e}",
      }

      other = Other { id, name, kind, strings: strings_in(entry.config) }
      if stack == own_stack {
        fail CallFailed { reason: "{other.label()} is in the stack, but its kind isn't supported" }
      }

      others.push(other)
      continue
    }

    resources.push(Resource { id, address, stack, name, config })
  }

  Inventory(resources, others) catch RepeatedHandle { handle } {
    fail CallFailed { reason: "the provider lists {handle} twice" }
  }
}

// The config's kind, if it has one that isn't among the four.
fn other_kind(config: json.RawJson) -> Text? {
  kind = (config.decode<Tagged>() catch _ { return none }).kind
  if Kind.from_name(kind) is none { kind } else { none }
}

// A list is as long as the account is large, so its size isn't limited.
fn Provider.get(self, path: Url) -> web.Response {
  call = web.Request { max_body: system.no_limit, truncate_body: true }
  var tries = Tries()
  loop {
    result = @api.send(path, call)

    // The wait is canceled if a call beside this one has failed.
    if tries.pause_after(result) is some(pause) and tasks.sleep(pause) is :woke { continue }
    return result.require_success(call)
  }
}

fn failed(task: Str, cause: error.Error) -> CallFailed {
  CallFailed { reason: "can't {task}: {cause.operator_message()}" }
}

pub data Reason is Json { error: Text }

pub type Answer = started | rejected(reason: Text) | again(Tries, pause: Duration)

// Makes one try at starting an operation. The id makes it harmless to try again. Fails if there are
// no tries left, and it's unknown whether it has started.
pub fn Provider.start(self, id: Str, request: Request, take tries: Tries) -> Answer {
  claim if needs_fresh_list_each_try(request) { web.Http.send.calls.size <= 1 }
  claim if succeeds and (old tries).is_in_doubt {
    result is :started or (result is :again(later, _) and later.is_in_doubt)
  }

  body = json.encode(request.body())

  // Otherwise the client would repeat it by itself, unchecked, if the connection closed on it.
  effect: web.Effect = if list_need(request) is :fresh_list_each_try { :once } else { :repeatable }
  call = web.Request { method: "PUT", body: :json(body), effect, truncate_body: true }
  result = @api.send("/operations/{id}", call)
  if tries.pause_after(result) is some(pause) { return :again(tries, pause) }
  if result is :response(response) {
    if response.ok() { return :started }
    if not tries.is_in_doubt {
      reason = json.try_decode<Reason>(response.lossy_text())?.error
      return :rejected(reason else "status {response.status}")
    }
  }

  fail CallFailed { reason: "can't tell whether operation {id} has started: {result.describe()}" }
}

pub data Running is Json { id: Text, name: Text }
data RunningList is Json { operations: List<Running> }

pub fn Provider.running(self, stack: Str) -> List<Running> {
  list = @get("/operations?stack={stack}").parse_json<RunningList>() catch e {
    fail failed("list the operations", e)
  }

  list.operations
}

pub type Operation = running | succeeded(Success) | failed(Reason)

pub Operation is Json { tag = :member("status") }

pub data Success { resource: Resource? }

// Returns none if the provider doesn't have this id.
pub fn Provider.operation(self, id: Str) -> Operation? {
  @get("/operations/{id}").parse_json<Operation>() catch e {
    if e.cause is not :missing { fail failed("poll operation {id}", e) }
    none
  }
}
