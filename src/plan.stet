// Compares a stack with the provider's inventory, and works out the steps from one to the other.
//
// Replacing isn't a step of its own. A declared resource takes over an existing one that can be
// altered to fit, or else is created, and whatever nothing took over is deleted. So a run that was
// cut short, with both the old and the new resource in place, needs no special case.
part plan_rules

import graph
import ./config { Config, Difference }
import ./inventory { Inventory, Resource, resolve }
import ./spread
import ./stack { Stack }

// Each `declared` config refers to other resources by name.
pub type Action =
  | keep(Resource)
  | create(declared: Config)
  | update(Resource, declared: Config)
  | delete(Resource)

pub data Step {
  name: Text,
  action: Action,
  // What an update alters, or why the resource that a create replaces doesn't fit.
  differences: List<Difference> = [],
  // The positions of the steps that have to succeed first, which all come earlier in the plan.
  after: List<Size> = [],
}

pub type Plan { pub readonly steps: List<Step> }

pub type Refusal =
  | protected(disk: Resource, why_replaced: List<Difference>)
  | used_outside(Resource, user: Resource)
  | cycle(List<Resource>)

pub fn make(stack: Stack, inventory: Inventory) -> Plan {
  claim if succeeds {
    every step in result.steps { is_allowed(step.action, stack) }
  }

  // Each declared name has one step, which keeps its survivor or else creates it.
  claim if succeeds {
    builds_all(result.steps, stack, spread.survivors(stack, inventory))
  }

  kept = spread.survivors(stack, inventory)
  var steps = declared_steps(stack, inventory, kept)
  steps.append(deletions(stack, inventory, steps))
  Plan { steps }
}

// One step for each declared resource.
fn declared_steps(stack: Stack, inventory: Inventory, kept: Map<Text, Resource>) -> List<Step> {
  proved require spread.are_from(kept, stack, inventory)
  claim every step in result { is_allowed(step.action, stack) }
  claim result.size == stack.resources.size and builds_all(result, stack, kept)

  existing = inventory.by_name(stack.name)
  var steps = List<Step>(), positions = Map<Text, Size>()
  for name, declared in stack.resources {
    invariant steps.size + _rest.size() == stack.resources.size
    invariant every known, at in positions { at < steps.size and steps[at].name == known }
    invariant every at, step in steps {
      entry = stack.resources.entry_list()[at]
      step.name == entry.key
        and builds(step, entry.value, kept)
        and waits_for_targets(steps, at, entry.value)
    }

    wanted = resolve(declared, kept)
    var step = Step { name, action: :create(declared) }
    if kept.get(name) is some(resource) {
      step.differences = resource.config.differences(wanted)
      step.action = if step.differences.is_empty() {
        :keep(resource)
      } else {
        :update(resource, declared)
      }
    } else if existing.get(name) is some(candidates) and candidates.first() is some(replaced) {
      step.differences = replaced.config.differences(wanted)
    }

    // Waiting even for a resource that's kept means that all that a link leads to is as declared by
    // the time it's made. So runs that stop halfway can't add up to a cycle, which couldn't be
    // deleted.
    step.after = declared.links().map(link => positions[link.target])
    positions[name] = steps.size
    steps.push(step)
  }

  steps
}

// The steps that delete what `earlier` leaves over. Each waits for its replacement, and for every
// resource that refers to it to be updated or deleted.
fn deletions(stack: Stack, inventory: Inventory, earlier: [Step]) -> List<Step> {
  claim if succeeds {
    every step in result { is_allowed(step.action, stack) }
  }

  var step_by_name = Map<Text, Size>(), step_by_id = Map<Text, Size>()
  for at, step in earlier {
    step_by_name[step.name] = at
    if step.action is :keep(resource) | :update(resource, _) { step_by_id[resource.id] = at }
  }

  referrers = inventory.referrers()
  var leftovers = List<Int>()
  for at, resource in inventory.resources {
    invariant every found in leftovers {
      0 <= found < at and inventory.resources[found].is_in(stack.name)
    }

    if resource.is_in(stack.name) and not step_by_id.has(resource.id) { leftovers.push(at) }
  }

  var steps = List<Step>()
  for at in referrers_first(leftovers, referrers, inventory) {
    invariant every done in steps { is_allowed(done.action, stack) }

    resource = inventory.resources[at]
    prove resource.is_in(stack.name)
    var after = List<Size>()
    if step_by_name.get(resource.name) is some(replacement) { after.push(replacement) }
    if is_protected(resource, stack) {
      fail Refusal.protected(
        resource,
        after.flat_map(replacement => earlier[replacement].differences),
      )
    }

    for referrer in referrers[at] {
      user = inventory.resources[referrer]
      if not user.is_in(stack.name) { fail Refusal.used_outside(resource, user) }
      after.push(step_by_id[user.id])
    }

    prove is_allowed(:delete(resource), stack)
    step_by_id[resource.id] = earlier.size + steps.size
    steps.push(Step { name: resource.name, action: :delete(resource), after })
  }

  steps
}

// The provider's mark counts, so that a disk stays protected when it's dropped from the file. The
// file's counts too, so that protection holds from the moment it's written.
fn is_protected(resource: Resource, stack: Stack) -> Bool {
  is_declared_so = stack.resources.get(resource.name) is some(declared) and declared.is_protected()
  resource.config.is_protected() or (resource.config is :disk(_) and is_declared_so)
}

// Orders `leftovers`, which are positions in the inventory, so that each comes after its referrers.
fn referrers_first(leftovers: [Int], referrers: [List<Size>], inventory: Inventory) -> List<Int> {
  claim if succeeds {
    every at in result { leftovers.has(at) }
  }

  var nodes = Map<Int, Int>(), edges = List<(Int, Int)>()
  for node, at in leftovers { nodes[at] = node }
  for node, at in leftovers {
    for referrer in referrers[at] {
      if nodes.get(referrer) is some(other) { edges.push((node, other)) }
    }
  }

  match graph.dependency_order(nodes.values(), edges) {
    :sorted(order) => order.map(node => leftovers[node])
    :cycle(cycle) => fail Refusal.cycle(cycle.map(node => inventory.resources[leftovers[node]]))
  }
}
