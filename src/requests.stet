// A request for an operation: the body that's sent, and what it's checked by beforehand.
import json { Json }
import ./config { Config }

// All that's in these is sent, as PROVIDER.md describes.
pub type Body = create(Create) | update(Update) | delete(Delete)

pub Body is Json { tag = :member("action") }

pub data Create { stack: Text, name: Text, config: Config }
pub data Update { stack: Text, name: Text, resource: Text, config: Config }
pub data Delete { stack: Text, name: Text, resource: Text }

// `exclusive`, here and below, has the ids of the exclusive disks in the body's config.
pub type Request =
  | create(Create, exclusive: List<Text>)
  | update(Update, Conditions)
  | delete(Delete)

pub data Conditions {
  // The config that the plan and its earlier steps have left the resource with.
  expected: Config,
  exclusive: List<Text>,
  is_detach: Bool,
}

pub table Request.body(self) -> Body {
  :create(create, _) => :create(create)
  :update(update, _) => :update(update)
  :delete(delete)    => :delete(delete)
}

pub fn Request.is_detach(self) -> Bool { self is :update(_, conditions) and conditions.is_detach }

// Whether each try has to be checked against a fresh list. That includes an update that only keeps
// an exclusive disk, since it would give the disk back if someone had moved it.
pub table Request.needs_fresh_list(self) -> Bool {
  :create(_, exclusive)  => not exclusive.is_empty()
  :update(_, conditions) => conditions.is_detach or not conditions.exclusive.is_empty()
  :delete(_)             => true
}

// Any other update is checked against the list that there is as its turn comes. So it can get
// through a rate limit that leaves no time for a list before each try.
pub fn Request.needs_list(self) -> Bool { self is :update(_, _) or @needs_fresh_list() }

// It's a creation with no exclusive disk.
pub spec fn is_always_safe(request: Request) -> Bool {
  request is :create(_, exclusive) and exclusive.size == 0
}

// It isn't a deletion or a detach, and has no exclusive disk.
pub spec fn is_safe_to_repeat(request: Request) -> Bool {
  is_always_safe(request)
    or (request is :update(_, conditions)
      and conditions.exclusive.size == 0
      and not conditions.is_detach)
}
