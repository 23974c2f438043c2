// The terms that a plan's claims use. None of this runs.
part of plan

// What a step may do to an existing resource, in the words of the rules.
spec fn is_allowed(action: Action, stack: Stack) -> Bool {
  match action {
    :keep(_) | :create(_) | :attach(_, _) => true
    :detach(detach) => detach.holder.stack == stack.name
    :update(resource, _) => resource.stack == stack.name
    :delete(resource) => resource.stack == stack.name and not has_protection(resource, stack)
  }
}

spec fn has_protection(resource: Resource, stack: Stack) -> Bool {
  resource.config is :disk(disk)
    and (disk.protected
      or (stack.resources.get(resource.name) is some(:disk(declared)) and declared.protected))
}

spec fn has_disk(user: Resource, id: Str) -> Bool {
  user.config is :machine(machine) and machine.disks.has(id)
}

spec fn is_attached(disk: Resource, inventory: Inventory) -> Bool {
  any user in inventory.resources { has_disk(user, disk.id) }
}

// The file declares this disk, and nothing that it says forces a replacement. That doesn't depend
// on which copy of the disk, or of its network, is kept.
spec fn fits_file(resource: Resource, stack: Stack, inventory: Inventory) -> Bool {
  resource.config is :disk(disk)
    and stack.resources.get(resource.name) is some(:disk(declared))
    and disk.size_gb <= declared.size_gb
    and stack.resources.get(declared.network) is some(:network(wanted))
    and any host in inventory.resources {
      host.id == disk.network
        and host.name == declared.network
        and host.config is :network(network)
        and network.cidr.text() == wanted.cidr.text()
    }
}

// ## The steps for what's declared

// The first steps are one for each declared name, in the stack's order.
spec fn builds_all(steps: [Step], stack: Stack, kept: Map<Text, Resource>) -> Bool {
  stack.resources.size <= steps.size and every at, entry in stack.resources.entry_list() {
    steps[at].name == entry.key
      and builds(steps[at], entry.value, kept)
      and waits_for_targets(steps, at, entry.value)
  }
}

spec fn builds(step: Step, declared: Config, kept: Map<Text, Resource>) -> Bool {
  match step.action {
    :keep(resource) => kept.get(step.name) is some(survivor) and identical(survivor, resource)
    :update(resource, config) => kept.get(step.name) is some(survivor)
      and identical(survivor, resource)
      and identical(config, declared)
    :create(config) => not kept.has(step.name) and identical(config, declared)
    :detach(_) | :attach(_, _) | :delete(_) => false
  }
}

// It waits for each resource that it refers to, and for nothing else.
spec fn waits_for_targets(steps: [Step], at: Int, declared: Config) -> Bool {
  0 <= at < steps.size
    and every needed in steps[at].after { needed < at and declared.refers_to(steps[needed].name) }
    and every name: Text {
      if declared.refers_to(name) {
        any needed in steps[at].after { needed < at and steps[needed].name == name }
      }
    }
}

// ## The deletions

// It's in the stack, and no declared name keeps it.
spec fn is_left_over(resource: Resource, stack: Stack, kept: Map<Text, Resource>) -> Bool {
  resource.stack == stack.name
    and not (kept.get(resource.name) is some(survivor) and survivor.id == resource.id)
}

// The other steps delete all that's left over, and nothing else.
spec fn deletes_the_rest(
  steps: [Step],
  stack: Stack,
  inventory: Inventory,
  kept: Map<Text, Resource>,
) -> Bool {
  every at in stack.resources.size..steps.size {
    is_fair_deletion(steps, at, stack, inventory, kept)
  }
    and every resource in inventory.resources {
      if is_left_over(resource, stack, kept) {
        any step in steps { deletes(step, resource.id) }
      }
    }
}

spec fn is_fair_deletion(
  steps: [Step],
  at: Int,
  stack: Stack,
  inventory: Inventory,
  kept: Map<Text, Resource>,
) -> Bool {
  0 <= at < steps.size
    and steps[at].action is :delete(resource)
    and inventory.lists(resource)
    and is_left_over(resource, stack, kept)
    and waits_for_users(steps[at].after, steps[..at], resource, stack, inventory)
}

// It waits for its replacement, for the step of each resource that refers to it, and for nothing
// else. Those resources are all in the stack, so none is of another kind.
spec fn waits_for_users(
  after: [Size],
  earlier: [Step],
  resource: Resource,
  stack: Stack,
  inventory: Inventory,
) -> Bool {
  every at in after {
    at < earlier.size
      and (declares(earlier[at], resource.name) or any user in inventory.resources {
        user.uses(resource) and acts_on(earlier[at], user.id)
      })
  }
    and (not stack.resources.has(resource.name)
      or any at in after { at < earlier.size and declares(earlier[at], resource.name) })
    and every other in inventory.others { not resource.is_used_by(other) }
    and every user in inventory.resources {
      if user.uses(resource) {
        user.stack == stack.name
          and any at in after { at < earlier.size and acts_on(earlier[at], user.id) }
      }
    }
}

spec fn declares(step: Step, name: Str) -> Bool {
  step.name == name and step.action is :keep(_) | :create(_) | :update(_, _)
}

spec fn deletes(step: Step, id: Str) -> Bool {
  step.action is :delete(resource) and resource.id == id
}

spec fn acts_on(step: Step, id: Str) -> Bool {
  step.action is :keep(resource) | :update(resource, _) | :delete(resource) and resource.id == id
}

// ## Refusals

spec fn spares_outsiders(stack: Stack, inventory: Inventory, kept: Map<Text, Resource>) -> Bool {
  every user in inventory.resources {
    every id: Text {
      if user.stack != stack.name and has_disk(user, id) { not is_gift(id, stack, kept) }
    }
  }
}

spec fn is_gift(id: Str, stack: Stack, kept: Map<Text, Resource>) -> Bool {
  any disk: Text {
    any receiver: Text { is_given(id, disk, receiver, stack, kept) }
  }
}

// Something that would have to be deleted or attached can't be, for the reason that's given.
spec fn is_justified(
  refusal: Refusal,
  stack: Stack,
  inventory: Inventory,
  kept: Map<Text, Resource>,
) -> Bool {
  match refusal {
    :attached(disk, _, _) => inventory.lists(disk)
      and is_left_over(disk, stack, kept)
      and is_attached(disk, inventory)
      and fits_file(disk, stack, inventory)
    :protected(disk, _) =>
      inventory.lists(disk) and is_left_over(disk, stack, kept) and has_protection(disk, stack)
    :used_outside(resource, user) => inventory.lists(resource)
      and is_left_over(resource, stack, kept)
      and inventory.lists(user)
      and user.stack != stack.name
      and user.uses(resource)
    :used_by_other(resource, user) => inventory.lists(resource)
      and is_left_over(resource, stack, kept)
      and is_other_user(user, resource, inventory)
    :cycle(resources) => is_cycle(resources) and every resource in resources {
      inventory.lists(resource) and is_left_over(resource, stack, kept)
    }
    :held_outside(disk, machine) => is_gift(disk.id, stack, kept)
      and inventory.lists(machine)
      and machine.stack != stack.name
      and has_disk(machine, disk.id)
    :spare_in_the_way(disk, spare) => inventory.lists(spare)
      and is_left_over(spare, stack, kept)
      and stack.exclusive.has(disk)
      and stack.resources.get(disk) is some(:disk(declared))
      and not declared.protected
      and (spare.name == disk or spare.name == declared.network)
  }
}

spec fn is_other_user(user: Other, resource: Resource, inventory: Inventory) -> Bool {
  resource.is_used_by(user) and any other in inventory.others { identical(other, user) }
}

// None of these can be deleted first.
spec fn is_cycle(resources: [Resource]) -> Bool {
  resources.size > 0 and every resource in resources {
    any user in resources { user.uses(resource) }
  }
}
