// Sends a batch of requests, and tries each again until it's known what became of it.
//
// Someone may begin to use a resource, or protect it, at any time before its deletion, and may take
// an exclusive disk at any time before it's attached. So each try of such a request needs a fresh
// list. So does a detach, or it could get through a rate limit that its attach can't. The tries go
// in rounds, which lets them share the list.
//
// An update sends a whole config, which would undo any change since the plan. So it needs a list
// too, though one may do for all of its tries.
import tasks
import ./config { Config }
import ./inventory { Inventory }
import ./polling { pause }
import ./provider { CallFailed, Listing, Provider }
import ./requests { Request, Update, is_always_safe, is_safe_to_repeat }
import ./retries { Tries }

const max_list_age = 2s

// A list is reused for this long, which leaves the tries time to set out. Reading one for every
// batch would take quadratic time.
const list_reuse = 1500ms

// Under a tight rate limit, the list can take the very turn that its request needs, time after
// time. So a request that keeps getting 429s leaves this long after the list. A detach leaves less
// than its attach will, so that a limit which only just lets it through lets the attach through
// too.
table list_gap(times_limited: Int, is_detach: Bool) -> Duration {
  0 or 1 | _     => 0s
  2      | _     => 1s
  _      | true  => 1810ms
  _      | false => 1900ms
}

pub data Launch { id: Text, step: Size, request: Request }

pub type Outcome =
  | started
  | failed(reason: Text)
  | unconfirmed(reason: Text)  // It has failed, but one of its tries may still be on its way.

type State = pending(Tries, due: MonotonicTime) | settled(Outcome)

pub fn send(cloud: Provider, stack: Str, batch: [Launch], edit listing: Listing?) -> List<Outcome> {
  claim before Provider.start(_, id, request, _) {
    any launch in batch { launch.id == id and identical(launch.request, request) }
  }

  claim before Provider.start(_, _, request, _) { is_allowed_by_latest(request, old listing) }
  claim if succeeds { is_latest(listing, old listing) }

  // The outcomes are true to what the provider answered.
  claim if succeeds {
    result.size == batch.size
      and every at, launch in batch { result[at] is not :started or was_sent(launch) }
  }

  claim if succeeds {
    every id: Text {
      not has_started(id) or any at, launch in batch { launch.id == id and result[at] is :started }
    }
  }

  claim if succeeds {
    every id: Text {
      not has_doubtful_try(id)
        or is_confirmed(id)
        or any at, launch in batch { launch.id == id and result[at] is :unconfirmed(_) }
    }
  }

  var states = List.filled(batch.size, State.pending(Tries(), Clock.monotonic()))
  while next_due(states) is some(due) {
    invariant states.size == batch.size and is_latest(listing, old listing)
    invariant every at, launch in batch { not states[at].implies_a_try() or was_sent(launch) }
    invariant has_every_start(states, batch)
    invariant has_every_doubt(states, batch)

    wait = due - Clock.monotonic()
    if wait > 0s { pause(wait) }
    if needs_fresh_list(batch) { refresh(cloud, stack, batch, edit listing) }
    states = advance_all(cloud, batch, states, listing)
  }

  states.map(state => match state {
    :settled(outcome) => outcome
    :pending(_, _) => panic("a request is still due")
  })
}

fn next_due(states: [State]) -> MonotonicTime? {
  states.filter_map(state => if state is :pending(_, due) { due } else { none }).min()
}

fn needs_fresh_list(batch: [Launch]) -> Bool {
  batch.any(launch => launch.request.needs_fresh_list())
}

// Reads the list if the batch needs one, and there's none that's recent.
pub fn refresh(cloud: Provider, stack: Str, batch: [Launch], edit listing: Listing?) {
  if batch.all(launch => not launch.request.needs_list()) { return }
  if listing is some(latest) and latest.age() <= list_reuse { return }

  latest = cloud.list(stack)
  if needs_fresh_list(batch) and latest.age() > max_list_age {
    fail CallFailed { reason: "the list of resources was out of date by the time it was read" }
  }

  listing = latest
}

fn advance_all(
  cloud: Provider,
  batch: [Launch],
  states: [State],
  listing: Listing?,
) -> List<State> {
  proved require states.size == batch.size
  claim if succeeds { result.size == batch.size }
  claim if succeeds {
    every at, launch in batch { result[at].may_follow(states[at], launch) }
  }

  claim if succeeds { has_every_start(result, batch) }
  claim if succeeds { has_every_doubt(result, batch) }

  tasks.map_index(batch.size, at => advance(cloud, batch[at], states[at], listing))
}

// Makes the request's next try, if it's due and may be made.
fn advance(cloud: Provider, launch: Launch, state: State, listing: Listing?) -> State {
  claim before Provider.start(_, id, request, _) {
    id == launch.id and identical(request, launch.request)
  }

  // No update is sent unless the list shows its resource as expected.
  claim before Provider.start(_, _, request, _) {
    if not is_always_safe(request) { listing is some(held) and is_safe(request, held.inventory) }
  }

  // A try of a deletion, a detach or a request with an exclusive disk begins within 2 seconds of
  // the arrival of a list that allows it.
  claim before Provider.start(_, _, request, _) {
    if not is_safe_to_repeat(request) {
      listing is some(held)
        and is_safe(request, held.inventory)
        and last Listing.age(aged) returned age
        and aged.arrived == held.arrived
        and age <= 2s
    }
  }

  claim if succeeds { result.may_follow(state, launch) }
  claim if succeeds {
    every id: Text {
      not has_started(id) or (id == launch.id and result is :settled(:started))
    }
  }

  claim if succeeds {
    every id: Text {
      not has_doubtful_try(id) or (id == launch.id and result.is_in_doubt())
    }
  }

  :pending(tries, due) = state else return state
  if Clock.monotonic() < due { return state }
  if launch.request.needs_list() {
    latest = listing else panic("there's no list to check a request against")
    if launch.request.needs_fresh_list() {
      // Waiting within the round keeps the next round's list from taking the turn.
      wait = list_gap(tries.times_limited, launch.request.is_detach()) - latest.age()
      if wait > 0s and tasks.sleep(wait) is not :woke { return state }
      if latest.age() > max_list_age { return state }
    }

    if obstacle(launch.request, latest.inventory) is some(reason) {
      return :settled(withdraw(cloud, launch.id, tries, reason))
    }
  }

  match cloud.start(launch.id, launch.request, tries) {
    :started => :settled(:started)
    :rejected(reason) => :settled(:failed(reason))
    :again(later, wait) => :pending(later, Clock.monotonic() + wait)
  }
}

fn obstacle(request: Request, inventory: Inventory) -> Text? {
  claim if result is none { is_safe(request, inventory) }

  match request {
    :create(_, exclusive) => obstacle_to_attaching(exclusive, none, inventory)
    :update(update, conditions) => obstacle_to_updating(update, conditions.expected, inventory)
      else obstacle_to_attaching(conditions.exclusive, update.resource, inventory)
    :delete(delete) => obstacle_to_deleting(delete.resource, inventory)
  }
}

fn obstacle_to_updating(update: Update, expected: Config, inventory: Inventory) -> Text? {
  claim (result is none) == is_as_expected(update, expected, inventory)

  is_unchanged = inventory.find(update.resource) is some(listed)
    and listed.is_in(update.stack)
    and listed.name == update.name
    and expected == listed.config
  if is_unchanged { none } else { "it has changed since the plan was made" }
}

fn obstacle_to_attaching(disks: [Text], machine: Text?, inventory: Inventory) -> Text? {
  claim (result is none) == every disk in disks { inventory.is_safe_to_attach(disk, machine) }

  for disk in disks {
    if inventory.rival(disk, machine) is some(rival) {
      return "{disk} is exclusive, and {rival.label()} has it"
    }
  }

  none
}

fn obstacle_to_deleting(id: Str, inventory: Inventory) -> Text? {
  claim if result is none { inventory.is_safe_to_delete(id) }

  match inventory.clearance(id) {
    :clear => none
    :gone => "something else has deleted it"
    :protected => "it has been protected since the plan was made"
    :in_use => "another resource refers to it"
  }
}

// A try that seemed to fail may have started the operation, and may even be why its resource is
// gone or changed, or its disk is taken.
fn withdraw(cloud: Provider, id: Str, tries: Tries, reason: Str) -> Outcome {
  if not tries.is_in_doubt { return :failed(reason) }
  if cloud.operation(id) is none { :unconfirmed(reason) } else { :started }
}

// ## Terms for the claims

pub spec fn is_safe(request: Request, inventory: Inventory) -> Bool {
  match request {
    :create(_, exclusive) => every disk in exclusive { inventory.is_safe_to_attach(disk, none) }
    :update(update, conditions) => is_as_expected(update, conditions.expected, inventory)
      and every disk in conditions.exclusive { inventory.is_safe_to_attach(disk, update.resource) }
    :delete(delete) => inventory.is_safe_to_delete(delete.resource)
  }
}

spec fn is_as_expected(update: Update, expected: Config, inventory: Inventory) -> Bool {
  any listed in inventory.resources {
    listed.id == update.resource
      and listed.stack == update.stack
      and listed.name == update.name
      and expected == listed.config
  }
}

pub spec fn has_started(id: Str) -> Bool {
  any Provider.start(_, sent, _, _) returned :started { sent == id }
}

spec fn was_sent(launch: Launch) -> Bool {
  any Provider.start(_, id, request, _) returned _ {
    id == launch.id and identical(request, launch.request)
  }
}

// A try with this id has ended without showing whether it will take effect.
pub spec fn has_doubtful_try(id: Str) -> Bool {
  any Provider.start(_, sent, _, _) returned :again(tries, _) { sent == id and tries.is_in_doubt }
}

// The provider has said whether the operation has started.
pub spec fn is_confirmed(id: Str) -> Bool {
  any Provider.start(_, sent, _, _) returned :started | :rejected(_) { sent == id }
    or any Provider.operation(_, asked) returned some(_) { asked == id }
}

spec fn State.is_in_doubt(self) -> Bool {
  self is :settled(:unconfirmed(_)) or (self is :pending(tries, _) and tries.is_in_doubt)
}

spec fn State.implies_a_try(self) -> Bool { self is :settled(:started) or @is_in_doubt() }

// A start is never forgotten, and nor is a doubt until the provider has cleared it up.
spec fn State.may_follow(self, earlier: State, launch: Launch) -> Bool {
  (not @implies_a_try() or earlier.implies_a_try() or was_sent(launch))
    and (earlier is not :settled(:started) or self is :settled(:started))
    and (not earlier.is_in_doubt() or @is_in_doubt() or is_confirmed(launch.id))
}

spec fn has_every_start(states: [State], batch: [Launch]) -> Bool {
  states.size == batch.size and every id: Text {
    not has_started(id)
      or any at in 0..batch.size { batch[at].id == id and states[at] is :settled(:started) }
  }
}

spec fn has_every_doubt(states: [State], batch: [Launch]) -> Bool {
  states.size == batch.size and every id: Text {
    not has_doubtful_try(id)
      or is_confirmed(id)
      or any at in 0..batch.size { batch[at].id == id and states[at].is_in_doubt() }
  }
}

// It's the list that was read last, or if none has been, the one that there was already.
pub spec fn is_latest(listing: Listing?, earlier: Listing?) -> Bool {
  if Provider.list called {
    last Provider.list returned latest and listing is some(held) and identical(held, latest)
  } else {
    identical(listing, earlier)
  }
}

pub spec fn is_allowed_by_latest(request: Request, earlier: Listing?) -> Bool {
  is_always_safe(request)
    or (last Provider.list returned latest and is_safe(request, latest.inventory))
    or (Provider.list never called and earlier is some(held) and is_safe(request, held.inventory))
}
