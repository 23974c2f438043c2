// The calls to the provider, which PROVIDER.md describes.
import error
import json { Json }
import system
import web
import ./inventory { Inventory, RepeatedHandle, Resource }

pub type Provider { api: web.Client }

// A call failed, even after retries, or its answer made no sense.
pub data CallFailed { reason: Text }

pub fn from_env() -> Provider {
  api = web.from_env(url: "PROVIDER_URL", bearer: "PROVIDER_TOKEN")
  retry = web.Retry {
    max_attempts: 6,
    statuses: [429, 500, 502, 503, 504],
    first_delay: 250ms,
    max_delay: 4s,
  }

  Provider { api: web.Client { ..api, retry } }
}

data ResourceList is Json { resources: List<Resource> }

pub fn Provider.inventory(self) -> Inventory {
  list = @get<ResourceList>("/resources") catch e { fail failed("list the resources", e) }
  Inventory(list.resources) catch RepeatedHandle { handle } {
    fail CallFailed { reason: "the provider lists {handle} twice" }
  }
}

// A list is as long as the account is large, so its size isn't limited.
fn Provider.get<T: Json + Owned>(self, path: Url) -> T {
  @api.request(path, web.Request { max_body: system.no_limit }).parse_json<T>()
}

fn failed(task: Str, cause: error.Error) -> CallFailed {
  CallFailed { reason: "can't {task}: {cause.operator_message()}" }
}
