// Sends a batch of requests, and tries each again until it's known what became of it.
//
// preflight.stet says what each request needs from the list of resources. The tries go in rounds,
// which lets them share that list.
import tasks
import ./polling { pause }
import ./preflight {
  ListNeed, is_safe, list_gap, list_need, list_reuse, max_list_age, needs_fresh_list_each_try,
  needs_no_list, obstacle,
}
import ./provider { CallFailed, Listing, Provider }
import ./requests { Request }
import ./retries { Tries }

pub data Launch { id: Text, step: Size, request: Request }

pub type Outcome =
  | started
  | failed(reason: Text)
  | unconfirmed(reason: Text)  // It has failed, but one of its tries may still be on its way.

type State = pending(Tries, due: MonotonicTime) | settled(Outcome)

pub fn send(cloud: Provider, stack: Str, batch: [Launch], edit listing: Listing?) -> List<Outcome> {
  claim before Provider.start(_, id, request, _) {
    any launch in batch { launch.id == id and identical(launch.request, request) }
  }

  claim before Provider.start(_, _, request, _) { is_allowed_by_latest(request, old listing) }
  claim if succeeds { holds_last_list(listing, old listing) }

  // The outcomes are true to what the provider answered.
  claim if succeeds {
    result.size == batch.size
      and every at, launch in batch { result[at] is not :started or was_sent(launch) }
  }

  claim if succeeds {
    every id: Text {
      not has_started(id) or any at, launch in batch { launch.id == id and result[at] is :started }
    }
  }

  claim if succeeds {
    every id: Text {
      not has_doubtful_try(id)
        or is_confirmed(id)
        or any at, launch in batch { launch.id == id and result[at] is :unconfirmed(_) }
    }
  }

  var states = List.filled(batch.size, State.pending(Tries(), Clock.monotonic()))
  while next_due(states) is some(due) {
    invariant states.size == batch.size and holds_last_list(listing, old listing)
    invariant every at, launch in batch { not states[at].implies_a_try() or was_sent(launch) }
    invariant has_every_start(states, batch)
    invariant has_every_doubt(states, batch)

    wait = due - Clock.monotonic()
    if wait > 0s { pause(wait) }
    if greatest_need(batch) is :fresh_list_each_try { refresh(cloud, stack, batch, edit listing) }
    states = advance_all(cloud, batch, states, listing)
  }

  states.map(state => match state {
    :settled(outcome) => outcome
    :pending(_, _) => panic("a request is still due")
  })
}

fn next_due(states: [State]) -> MonotonicTime? {
  states.filter_map(state => if state is :pending(_, due) { due } else { none }).min()
}

fn greatest_need(batch: [Launch]) -> ListNeed {
  needs = batch.map(launch => list_need(launch.request))
  if needs.has(:fresh_list_each_try) { return :fresh_list_each_try }
  if needs.has(:one_list) { :one_list } else { :no_list }
}

// Reads the list if the batch needs one, and there's none that's recent.
pub fn refresh(cloud: Provider, stack: Str, batch: [Launch], edit listing: Listing?) {
  need = greatest_need(batch)
  if need is :no_list { return }
  if listing is some(latest) and latest.age() <= list_reuse { return }

  latest = cloud.list(stack)
  if need is :fresh_list_each_try and latest.age() > max_list_age {
    fail CallFailed { reason: "the list of resources was out of date by the time it was read" }
  }

  listing = latest
}

fn advance_all(
  cloud: Provider,
  batch: [Launch],
  states: [State],
  listing: Listing?,
) -> List<State> {
  proved require states.size == batch.size
  claim if succeeds { result.size == batch.size }
  claim if succeeds {
    every at, launch in batch { result[at].may_follow(states[at], launch) }
  }

  claim if succeeds { has_every_start(result, batch) }
  claim if succeeds { has_every_doubt(result, batch) }

  tasks.map_index(batch.size, at => advance(cloud, batch[at], states[at], listing))
}

// Makes the request's next try, if it's due and may be made.
fn advance(cloud: Provider, launch: Launch, state: State, listing: Listing?) -> State {
  claim before Provider.start(_, id, request, _) {
    id == launch.id and identical(request, launch.request)
  }

  // No update is sent unless the list shows its resource as expected.
  claim before Provider.start(_, _, request, _) {
    if not needs_no_list(request) { listing is some(held) and is_safe(request, held.inventory) }
  }

  // A try of a deletion, a detach or a request with an exclusive disk begins within 2 seconds of
  // the arrival of a list that allows it.
  claim before Provider.start(_, _, request, _) {
    if needs_fresh_list_each_try(request) {
      listing is some(held)
        and is_safe(request, held.inventory)
        and last Listing.age(aged) returned age
        and aged.arrived == held.arrived
        and age <= 2s
    }
  }

  claim if succeeds { result.may_follow(state, launch) }
  claim if succeeds {
    every id: Text {
      not has_started(id) or (id == launch.id and result is :settled(:started))
    }
  }

  claim if succeeds {
    every id: Text {
      not has_doubtful_try(id) or (id == launch.id and result.is_in_doubt())
    }
  }

  :pending(tries, due) = state else return state
  if Clock.monotonic() < due { return state }
  match consult_list(launch.request, tries, listing) {
    :go_ahead => try_once(cloud, launch, tries)
    :too_old => state  // The next round reads another.
    :obstructed(reason) => :settled(withdraw(cloud, launch.id, tries, reason))
  }
}

type Verdict = go_ahead | too_old | obstructed(reason: Text)

fn consult_list(request: Request, tries: Tries, listing: Listing?) -> Verdict {
  need = list_need(request)
  if need is :no_list { return :go_ahead }
  latest = listing else panic("there's no list to check a request against")
  if need is :fresh_list_each_try {
    gap = list_gap(tries.times_limited, request.is_detach())
    if not is_fresh_after(gap, latest) { return :too_old }
  }

  if obstacle(request, latest.inventory) is some(reason) { :obstructed(reason) } else { :go_ahead }
}

// Waits until the list is as old as `gap`. Doing that within the round keeps the next round's list
// from taking the request's turn.
fn is_fresh_after(gap: Duration, listing: Listing) -> Bool {
  wait = gap - listing.age()
  if wait > 0s and tasks.sleep(wait) is not :woke { return false }
  listing.age() <= max_list_age
}

fn try_once(cloud: Provider, launch: Launch, tries: Tries) -> State {
  match cloud.start(launch.id, launch.request, tries) {
    :started => :settled(:started)
    :rejected(reason) => :settled(:failed(reason))
    :again(later, wait) => :pending(later, Clock.monotonic() + wait)
  }
}

// A try that seemed to fail may have started the operation, and may even be why its resource is
// gone or changed, or its disk is taken.
fn withdraw(cloud: Provider, id: Str, tries: Tries, reason: Str) -> Outcome {
  if not tries.is_in_doubt { return :failed(reason) }
  if cloud.operation(id) is none { :unconfirmed(reason) } else { :started }
}

// ## Terms for the claims

pub spec fn has_started(id: Str) -> Bool {
  any Provider.start(_, sent, _, _) returned :started { sent == id }
}

spec fn was_sent(launch: Launch) -> Bool {
  any Provider.start(_, id, request, _) returned _ {
    id == launch.id and identical(request, launch.request)
  }
}

// A try with this id has ended without showing whether it will take effect.
pub spec fn has_doubtful_try(id: Str) -> Bool {
  any Provider.start(_, sent, _, _) returned :again(tries, _) { sent == id and tries.is_in_doubt }
}

// The provider has said whether the operation has started.
pub spec fn is_confirmed(id: Str) -> Bool {
  any Provider.start(_, sent, _, _) returned :started | :rejected(_) { sent == id }
    or any Provider.operation(_, asked) returned some(_) { asked == id }
}

spec fn State.is_in_doubt(self) -> Bool {
  self is :settled(:unconfirmed(_)) or (self is :pending(tries, _) and tries.is_in_doubt)
}

spec fn State.implies_a_try(self) -> Bool { self is :settled(:started) or @is_in_doubt() }

// A start is never forgotten, and nor is a doubt until the provider has cleared it up.
spec fn State.may_follow(self, earlier: State, launch: Launch) -> Bool {
  (not @implies_a_try() or earlier.implies_a_try() or was_sent(launch))
    and (earlier is not :settled(:started) or self is :settled(:started))
    and (not earlier.is_in_doubt() or @is_in_doubt() or is_confirmed(launch.id))
}

spec fn has_every_start(states: [State], batch: [Launch]) -> Bool {
  states.size == batch.size and every id: Text {
    not has_started(id)
      or any at in 0..batch.size { batch[at].id == id and states[at] is :settled(:started) }
  }
}

spec fn has_every_doubt(states: [State], batch: [Launch]) -> Bool {
  states.size == batch.size and every id: Text {
    not has_doubtful_try(id)
      or is_confirmed(id)
      or any at in 0..batch.size { batch[at].id == id and states[at].is_in_doubt() }
  }
}

// It's the list that was read last, or if none has been, the one that there was already.
pub spec fn holds_last_list(listing: Listing?, earlier: Listing?) -> Bool {
  if Provider.list called {
    last Provider.list returned latest and listing is some(held) and identical(held, latest)
  } else {
    identical(listing, earlier)
  }
}

pub spec fn is_allowed_by_latest(request: Request, earlier: Listing?) -> Bool {
  needs_no_list(request)
    or (last Provider.list returned latest and is_safe(request, latest.inventory))
    or (Provider.list never called and earlier is some(held) and is_safe(request, held.inventory))
}
