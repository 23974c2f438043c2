// The calls to the provider, which PROVIDER.md describes.
import error
import json { Json }
import system
import tasks
import web
import ./config { Config }
import ./inventory { Inventory, RepeatedHandle, Resource }
import ./retries { Tries }

pub type Provider { api: web.Client }

// A call failed, even after retries, or its answer made no sense.
pub data CallFailed { reason: Text }

// A request takes effect within this time of being sent, or never.
pub const arrival_limit = 60s

pub fn from_env() -> Provider {
  Provider { api: web.from_env(url: "PROVIDER_URL", bearer: "PROVIDER_TOKEN") }
}

// Returns the result of the last try. A wait is canceled if a call beside this one has failed.
fn Provider.send(self, path: Url, call: web.Request, edit tries: Tries) -> web.SendResult {
  loop {
    result = @api.send(path, call)
    pause = tries.pause_after(result) else return result
    if tasks.sleep(pause) is not :woke { return :canceled(none) }
  }
}

data ResourceList is Json { resources: List<Resource> }

pub fn Provider.inventory(self) -> Inventory {
  list = @get<ResourceList>("/resources") catch e { fail failed("list the resources", e) }
  Inventory(list.resources) catch RepeatedHandle { handle } {
    fail CallFailed { reason: "the provider lists {handle} twice" }
  }
}

// A list is as long as the account is large, so its size isn't limited.
fn Provider.get<T: Json + Owned>(self, path: Url) -> T {
  call = web.Request { max_body: system.no_limit, truncate_body: true }
  var tries = Tries()
  @send(path, call, edit tries).require_success(call).parse_json<T>()
}

fn failed(task: Str, cause: error.Error) -> CallFailed {
  CallFailed { reason: "can't {task}: {cause.operator_message()}" }
}

pub type Request = create(Create) | update(Update) | delete(Delete)

pub Request is Json { tag = :member("action") }

pub data Create { stack: Text, name: Text, config: Config }
pub data Update { stack: Text, name: Text, resource: Text, config: Config }
pub data Delete { stack: Text, name: Text, resource: Text }

pub data Reason is Json { error: Text }

// Starts an operation. Returns the reason if the provider rejects it, and fails if it's unknown
// whether it has started. The id makes it harmless to try again.
pub fn Provider.start(self, id: Str, request: Request) -> Text? {
  body = json.encode(request)
  call = web.Request { method: "PUT", body: :json(body), truncate_body: true }
  var tries = Tries()
  result = @send("/operations/{id}", call, edit tries)
  if result is :response(response) {
    if response.ok() { return none }
    if not tries.is_in_doubt {
      return json.try_decode<Reason>(response.lossy_text())?.error else "status {response.status}"
    }
  }

  fail CallFailed { reason: "can't tell whether operation {id} has started: {result.describe()}" }
}

pub data Running is Json { id: Text, name: Text }
data RunningList is Json { operations: List<Running> }

pub fn Provider.running(self, stack: Str) -> List<Running> {
  list = @get<RunningList>("/operations?stack={stack}") catch e {
    fail failed("list the operations", e)
  }

  list.operations
}

pub type Operation = running | succeeded(Success) | failed(Reason)

pub Operation is Json { tag = :member("status") }

pub data Success { resource: Resource? }

// Returns none if the provider doesn't have this id.
pub fn Provider.operation(self, id: Str) -> Operation? {
  @get<Operation>("/operations/{id}") catch e {
    if e.cause is not :missing { fail failed("poll operation {id}", e) }
    none
  }
}
