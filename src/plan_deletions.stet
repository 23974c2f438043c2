// Orders the deletions of what's left over, refuses any that would do harm, and builds their steps.
part of plan

// Adds the steps that delete what's left over. Each waits for its replacement, for the disks that
// it hands over to be attached, and for every resource that refers to it to be updated or deleted.
fn add_deletions(
  edit list: StepList,
  stack: Stack,
  inventory: Inventory,
  kept: Map<Text, Resource>,
) {
  proved require builds_all(list.steps, stack, kept)
    and every step in list.steps { step.action is not :delete(_) }
  claim if succeeds {
    (old list.steps).size <= list.steps.size
      and identical(list.steps[..(old list.steps).size], (old list.steps)[..])
  }

  claim if succeeds {
    every step in list.steps[(old list.steps).size..] {
      step.action is :delete(_) and is_allowed(step.action, stack)
    }
  }

  claim if succeeds { own_names(list.steps) == own_names(old list.steps) }
  claim if succeeds { deletes_the_rest(list.steps, stack, inventory, kept) }
  claim if fails refusal { is_justified(refusal, stack, inventory, kept) }

  referrers = inventory.referrers()
  order = referrers_first(leftovers(stack, inventory, kept), referrers, inventory)
  for done, at in order {
    invariant list.steps.size == (old list.steps).size + done
      and identical(list.steps[..(old list.steps).size], (old list.steps)[..])
    invariant every i in (old list.steps).size..list.steps.size {
      is_fair_deletion(list.steps, i, stack, inventory, kept)
    }

    invariant every i in 0..done {
      deletes(list.steps[(old list.steps).size + i], inventory.resources[order[i]].id)
    }

    resource = inventory.resources[at]
    why_replaced = list.causes_for(resource.name)
    check_deletable(resource, referrers[at], why_replaced, stack, inventory)
    list.push(deletion(resource, referrers[at], list, stack, inventory))
  }
}

// `referrers` has the positions in the inventory of all that refer to the resource.
fn check_deletable(
  resource: Resource,
  referrers: [Size],
  why_replaced: [Cause],
  stack: Stack,
  inventory: Inventory,
) {
  proved require are_referrers(referrers, resource, inventory)
  claim if succeeds {
    not has_protection(resource, stack) and is_only_used_within(resource, stack, inventory)
  }

  claim if fails refusal {
    match refusal {
      :protected(disk, _) => identical(disk, resource) and has_protection(disk, stack)
      :used_by_other(used, user) =>
        identical(used, resource) and is_other_user(user, used, inventory)
      :used_outside(used, user) => identical(used, resource)
        and inventory.lists(user)
        and user.stack != stack.name
        and user.uses(used)
      else => false
    }
  }

  if is_protected(resource, stack) { fail Refusal.protected(resource, why_replaced) }
  if inventory.other_users(resource).first() is some(at) {
    fail Refusal.used_by_other(resource, inventory.others[at])
  }

  for referrer in referrers {
    user = inventory.resources[referrer]
    if not user.is_in(stack.name) { fail Refusal.used_outside(resource, user) }
  }
}

fn deletion(
  resource: Resource,
  referrers: [Size],
  earlier: StepList,
  stack: Stack,
  inventory: Inventory,
) -> Step {
  proved require every name, _ in stack.resources { earlier.by_name.has(name) }
  proved require are_referrers(referrers, resource, inventory)
  proved require is_only_used_within(resource, stack, inventory)
  claim result.action is :delete(deleted) and identical(deleted, resource)
  claim waits_for_users(result.after, earlier.steps, resource, stack, inventory)

  var after = List<Size>()
  if earlier.by_name.get(resource.name) is some(replacement) { after.push(replacement) }
  if earlier.attaches.get(resource.name) is some(attach) { after.push(attach) }
  if earlier.receivers.get(resource.id) is some(receivers) {
    for receiver in receivers { after.push(earlier.attaches[receiver]) }
  }

  for referrer in referrers { after.push(earlier.by_id[inventory.resources[referrer].id]) }
  Step { name: resource.name, action: :delete(resource), after }
}

// The positions in the inventory of the stack's resources that aren't kept.
fn leftovers(stack: Stack, inventory: Inventory, kept: Map<Text, Resource>) -> List<Size> {
  claim every at in result {
    at < inventory.resources.size and is_left_over(inventory.resources[at], stack, kept)
  }

  claim every at, resource in inventory.resources {
    if is_left_over(resource, stack, kept) { result.has(at) }
  }

  var found = List<Size>()
  for at, resource in inventory.resources {
    if is_unwanted(resource, stack, kept) { found.push(at) }
  }

  found
}

fn is_unwanted(resource: Resource, stack: Stack, kept: Map<Text, Resource>) -> Bool {
  is_kept = kept.get(resource.name) is some(survivor) and survivor.id == resource.id
  resource.is_in(stack.name) and not is_kept
}

// The provider's mark counts, so that a disk stays protected when it's dropped from the file. The
// file's counts too, so that protection holds from the moment it's written.
fn is_protected(resource: Resource, stack: Stack) -> Bool {
  is_declared_so = stack.resources.get(resource.name) is some(declared) and declared.is_protected()
  resource.config.is_protected() or (resource.config is :disk(_) and is_declared_so)
}

// Orders `positions`, which are in the inventory, so that each comes after its referrers.
fn referrers_first(positions: [Size], referrers: [List<Size>], inventory: Inventory) -> List<Size> {
  proved require referrers.size == inventory.resources.size
    and every at, resource in inventory.resources {
      every user in referrers[at] {
        user < inventory.resources.size and inventory.resources[user].uses(resource)
      }
    }

  claim if succeeds {
    result.size == positions.size
      and every at in result { positions.has(at) }
      and every at in positions { result.has(at) }
  }

  claim if fails refusal {
    refusal is :cycle(resources) and is_cycle(resources) and every resource in resources {
      any at in positions {
        at < inventory.resources.size and identical(inventory.resources[at], resource)
      }
    }
  }

  var nodes = Map<Size, Int>(), edges = List<(Int, Int)>()
  for node, at in positions { nodes[at] = node }
  for node, at in positions {
    for referrer in referrers[at] {
      if nodes.get(referrer) is some(other) { edges.push((node, other)) }
    }
  }

  uses = graph.Graph.from_edges(positions.size, edges) else panic("an edge leads out of the graph")
  order = uses.reverse_toposort() catch cycle {
    // The library's order is proved, but its cycle isn't.
    members = cycle.nodes.map(node => positions[node])
    if not is_ring(members, referrers) { panic("this isn't a cycle") }
    fail Refusal.cycle(members.map(at => inventory.resources[at]))
  }

  order.map(node => positions[node])
}

// Whether the next refers to each, and the first to the last.
fn is_ring(members: [Size], referrers: [List<Size>]) -> Bool {
  claim if result {
    members.size > 0 and every at in members {
      at < referrers.size and any user in members { referrers[at].has(user) }
    }
  }

  for i, at in members {
    if not referrers[at].has(members.get(i + 1) else members[0]) { return false }
  }

  not members.is_empty()
}
