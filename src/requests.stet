// A request for an operation: the body that's sent, and what preflight.stet checks it by.
import json { Json }
import ./config { Config }

// All that's in these is sent, as PROVIDER.md describes.
pub type Body = create(Create) | update(Update) | delete(Delete)

pub Body is Json { tag = :member("action") }

pub data Create { stack: Text, name: Text, config: Config }
pub data Update { stack: Text, name: Text, resource: Text, config: Config }
pub data Delete { stack: Text, name: Text, resource: Text }

// `exclusive`, here and below, has the ids of the exclusive disks in the body's config.
pub type Request =
  | create(Create, exclusive: List<Text>)
  | update(Update, Conditions)
  | delete(Delete)

pub data Conditions {
  // The config that the plan and its earlier steps have left the resource with.
  expected: Config,
  exclusive: List<Text>,
  is_detach: Bool,
}

pub fn Request.body(self) -> Body {
  claim match self {
    :create(create, _) => result is :create(sent) and identical(sent, create)
    :update(update, _) => result is :update(sent) and identical(sent, update)
    :delete(delete) => result is :delete(sent) and identical(sent, delete)
  }

  match self {
    :create(create, _) => :create(create)
    :update(update, _) => :update(update)
    :delete(delete) => :delete(delete)
  }
}

pub fn Request.is_detach(self) -> Bool { self is :update(_, conditions) and conditions.is_detach }
