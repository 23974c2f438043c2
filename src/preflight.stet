// What a request needs from the list of resources before it may be sent: whether it needs one, how
// recent that has to be, and what it has to show.
import ./config { Config }
import ./inventory { Inventory }
import ./requests { Request, Update }

pub type ListNeed =
  // Nothing that a list could show would stop a creation with no exclusive disk.
  | no_list
  // An update sends a whole config, which would undo any change since the plan. The list that there
  // is as its turn comes does for all of its tries, so it can get through a rate limit that leaves
  // no time for a list before each.
  | one_list
  // Someone may begin to use a resource, or protect it, at any time before its deletion, and may
  // take an exclusive disk at any time before it's attached. An update that only keeps such a disk
  // counts, since it would give the disk back if someone had moved it. So does a detach, or it
  // could get through a rate limit that its attach can't.
  | fresh_list_each_try

pub fn list_need(request: Request) -> ListNeed {
  claim (result is :no_list) == needs_no_list(request)
  claim (result is :fresh_list_each_try) == needs_fresh_list_each_try(request)

  match request {
    :create(_, exclusive) if exclusive.is_empty() => :no_list
    :update(_, conditions) if conditions.exclusive.is_empty() and not conditions.is_detach =>
      :one_list
    :create(_, _) | :update(_, _) | :delete(_) => :fresh_list_each_try
  }
}

// ## How recent it has to be

// A list is fresh for this long after it has arrived.
pub const max_list_age = 2s

// A list is reused for this long, which leaves the tries time to set out. Reading one for every
// batch would take quadratic time.
pub const list_reuse = max_list_age - 500ms

// README.md promises to get through a provider that takes a call only this often.
const tightest_limit = 1800ms

// Both gaps outlast that limit, and end while the list is fresh, even if a sleep ends late. A
// detach leaves less than its attach will, so that a limit which only just lets it through lets the
// attach through too.
const detach_gap = tightest_limit + 10ms
const longest_gap = max_list_age - 100ms

// Under a tight rate limit, the list can take the very turn that its request needs, time after
// time. So a request that keeps getting 429s leaves this long after the list.
pub table list_gap(times_limited: Int, is_detach: Bool) -> Duration {
  0 or 1 | _     => 0s
  2      | _     => 1s
  _      | true  => detach_gap
  _      | false => longest_gap
}

claim every times_limited: Int {
  if times_limited > 2 {
    tightest_limit < list_gap(times_limited, true) < list_gap(times_limited, false) < max_list_age
  }
}

// ## What it has to show

// Why the request may not be sent, if the list shows a reason.
pub fn obstacle(request: Request, inventory: Inventory) -> Text? {
  claim if result is none { is_safe(request, inventory) }

  match request {
    :create(_, exclusive) => obstacle_to_attaching(exclusive, none, inventory)
    :update(update, conditions) => obstacle_to_updating(update, conditions.expected, inventory)
      else obstacle_to_attaching(conditions.exclusive, update.resource, inventory)
    :delete(delete) => obstacle_to_deleting(delete.resource, inventory)
  }
}

fn obstacle_to_updating(update: Update, expected: Config, inventory: Inventory) -> Text? {
  claim (result is none) == is_as_expected(update, expected, inventory)

  is_unchanged = inventory.find(update.resource) is some(listed)
    and listed.is_in(update.stack)
    and listed.name == update.name
    and expected == listed.config
  if is_unchanged { none } else { "it has changed since the plan was made" }
}

fn obstacle_to_attaching(disks: [Text], machine: Text?, inventory: Inventory) -> Text? {
  claim (result is none) == every disk in disks { inventory.is_safe_to_attach(disk, machine) }

  for disk in disks {
    if inventory.rival(disk, machine) is some(rival) {
      return "{disk} is exclusive, and {rival.label()} has it"
    }
  }

  none
}

fn obstacle_to_deleting(id: Str, inventory: Inventory) -> Text? {
  claim if result is none { inventory.is_safe_to_delete(id) }

  match inventory.clearance(id) {
    :clear => none
    :gone => "something else has deleted it"
    :protected => "it has been protected since the plan was made"
    :in_use => "another resource refers to it"
  }
}

// ## Terms for the claims

// It's a creation with no exclusive disk.
pub spec fn needs_no_list(request: Request) -> Bool {
  request is :create(_, exclusive) and exclusive.size == 0
}

// It's a deletion or a detach, or has an exclusive disk.
pub spec fn needs_fresh_list_each_try(request: Request) -> Bool {
  request is :delete(_)
    or (request is :create(_, exclusive) and exclusive.size > 0)
    or (request is :update(_, conditions)
      and (conditions.exclusive.size > 0 or conditions.is_detach))
}

pub spec fn is_safe(request: Request, inventory: Inventory) -> Bool {
  match request {
    :create(_, exclusive) => every disk in exclusive { inventory.is_safe_to_attach(disk, none) }
    :update(update, conditions) => is_as_expected(update, conditions.expected, inventory)
      and every disk in conditions.exclusive { inventory.is_safe_to_attach(disk, update.resource) }
    :delete(delete) => inventory.is_safe_to_delete(delete.resource)
  }
}

spec fn is_as_expected(update: Update, expected: Config, inventory: Inventory) -> Bool {
  any listed in inventory.resources {
    listed.id == update.resource
      and listed.stack == update.stack
      and listed.name == update.name
      and expected == listed.config
  }
}
