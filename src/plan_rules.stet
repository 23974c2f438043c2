// The terms that a plan's claims use. None of this runs.
part of plan

// What a step may do to an existing resource, in the words of the rules.
spec fn is_allowed(action: Action, stack: Stack) -> Bool {
  match action {
    :keep(_) | :create(_) | :attach(_, _) => true
    :detach(detach) => detach.holder.stack == stack.name
    :update(resource, _) => resource.stack == stack.name
    :delete(resource) => resource.stack == stack.name and not has_protection(resource, stack)
  }
}

spec fn has_protection(resource: Resource, stack: Stack) -> Bool {
  resource.config is :disk(disk)
    and (disk.protected
      or (stack.resources.get(resource.name) is some(:disk(declared)) and declared.protected))
}

spec fn is_attached(disk: Resource, inventory: Inventory) -> Bool {
  any user in inventory.resources { has_disk(user, disk.id) }
}

// The file declares this disk, and nothing that it says forces a replacement. That doesn't depend
// on which copy of the disk, or of its network, is kept.
spec fn fits_file(resource: Resource, stack: Stack, inventory: Inventory) -> Bool {
  resource.config is :disk(disk)
    and stack.resources.get(resource.name) is some(:disk(declared))
    and disk.size_gb <= declared.size_gb
    and is_network_for(disk.network, declared.network, stack, inventory)
}

// The resource with this id has this name, and the range that the file declares for it.
spec fn is_network_for(id: Str, name: Str, stack: Stack, inventory: Inventory) -> Bool {
  stack.resources.get(name) is some(:network(wanted)) and any host in inventory.resources {
    host.id == id
      and host.name == name
      and host.config is :network(network)
      and network.cidr.text() == wanted.cidr.text()
  }
}

// It's attached, and would fit the file but for being larger. Nobody has asked for it to be
// replaced, and it has no copy that fits.
spec fn may_have_been_enlarged(resource: Resource, stack: Stack, inventory: Inventory) -> Bool {
  resource.config is :disk(disk)
    and stack.resources.get(resource.name) is some(:disk(declared))
    and disk.size_gb > declared.size_gb
    and is_network_for(disk.network, declared.network, stack, inventory)
    and is_attached(resource, inventory)
    and not stack.asked_for.has(resource.name)
    and not has_fitting_copy(resource.name, stack, inventory)
}

spec fn has_fitting_copy(name: Str, stack: Stack, inventory: Inventory) -> Bool {
  any each in inventory.resources {
    each.stack == stack.name and each.name == name and fits_file(each, stack, inventory)
  }
}

// It fits the file, neither it nor its network was asked for, and no copy that's kept is attached
// or protected.
spec fn may_have_the_data(
  disk: Resource,
  stack: Stack,
  inventory: Inventory,
  kept: Map<Text, Resource>,
) -> Bool {
  fits_file(disk, stack, inventory)
    and not stack.asked_for.has(disk.name)
    and not (stack.resources.get(disk.name) is some(:disk(declared))
      and stack.asked_for.has(declared.network))
    and not (kept.get(disk.name) is some(survivor)
      and (is_attached(survivor, inventory)
        or (survivor.config is :disk(config) and config.protected)))
}

spec fn is_at_risk(
  disk: Resource,
  risk: Risk,
  stack: Stack,
  inventory: Inventory,
  kept: Map<Text, Resource>,
) -> Bool {
  match risk {
    :attached_copy => is_attached(disk, inventory)
      and fits_file(disk, stack, inventory)
      and not has_protection(disk, stack)
    :unattached_copy => may_have_the_data(disk, stack, inventory, kept)
    :larger_disk => may_have_been_enlarged(disk, stack, inventory)
  }
}

// It has each attached disk's id, with the position of a machine that has that disk.
spec fn are_holders(holders: Map<Text, Size>, resources: [Resource]) -> Bool {
  every id, at in holders { at < resources.size and has_disk(resources[at], id) }
    and every user in resources {
      every id: Text {
        if has_disk(user, id) { holders.has(id) }
      }
    }
}

// ## The steps for what's declared

// Each declared name has one step of its own, and so may have a handover.
spec fn builds_all(steps: [Step], stack: Stack, kept: Map<Text, Resource>) -> Bool {
  every name, _ in stack.resources {
    any step in steps { declares(step, name) }
  } and every at, step in steps { is_fair_step(step, steps[..at], stack, kept) }
}

// The names of the steps that keep, update or create a resource, in the plan's order.
spec fn own_names(steps: [Step]) -> [Text] {
  steps.filter(step => declares(step, step.name)).map(step => step.name)
}

spec fn is_fair_step(step: Step, earlier: [Step], stack: Stack, kept: Map<Text, Resource>) -> Bool {
  opaque
  match step.action {
    :keep(_) | :create(_) | :update(_, _) => stack.resources.get(step.name) is some(declared)
      and builds(step, declared, stack, kept)
      and waits_for_targets(step, earlier, declared, kept)
      and every other in earlier { not declares(other, step.name) }
    :detach(detach) => is_for_receiver(detach, stack)
      and any at in step.after { at < earlier.size and declares(earlier[at], detach.receiver) }
    :attach(_, _) => completes(step, stack)
    :delete(_) => true
  }
}

spec fn builds(step: Step, declared: Config, stack: Stack, kept: Map<Text, Resource>) -> Bool {
  match step.action {
    :keep(resource) => kept.get(step.name) is some(survivor) and identical(survivor, resource)
    :update(resource, wanted) => kept.get(step.name) is some(survivor)
      and identical(survivor, resource)
      and wanted.differs_only_in(declared, stack.exclusive)
    :create(wanted) => not kept.has(step.name) and wanted.differs_only_in(declared, stack.exclusive)
    :detach(_) | :attach(_, _) | :delete(_) => false
  }
}

// It waits for each resource that it refers to. It waits for nothing else, but for their attaches
// and for an operation on its own resource.
spec fn waits_for_targets(
  step: Step,
  earlier: [Step],
  declared: Config,
  kept: Map<Text, Resource>,
) -> Bool {
  every at in step.after {
    at < earlier.size
      and (is_about_target(earlier[at], declared)
        or (step.action is :update(resource, _) and alters(earlier[at], resource.id, kept)))
  }
    and every name: Text {
      if declared.refers_to(name) {
        any at in step.after { at < earlier.size and declares(earlier[at], name) }
      }
    }
}

spec fn is_about_target(step: Step, declared: Config) -> Bool {
  declared.refers_to(step.name) and (declares(step, step.name) or attaches_to(step, step.name))
}

// ## Handovers

// It's from a machine of the stack, and the file gives each of its disks to its receiver.
spec fn is_for_receiver(detach: Detach, stack: Stack) -> Bool {
  detach.holder.stack == stack.name
    and every disk in detach.disks { is_assigned(disk, detach.receiver, stack) }
}

// It's an attach, of exclusive disks that the file gives to its machine.
spec fn completes(step: Step, stack: Stack) -> Bool {
  step.action is :attach(wanted, disks)
    and stack.resources.get(step.name) is some(declared)
    and wanted.differs_only_in(declared, stack.exclusive)
    and every disk in disks { is_assigned(disk, step.name, stack) }
}

spec fn attaches_to(step: Step, name: Str) -> Bool {
  step.name == name and step.action is :attach(_, _)
}

// It's an update, a detach or an attach on the existing resource with this id.
spec fn alters(step: Step, id: Str, kept: Map<Text, Resource>) -> Bool {
  match step.action {
    :update(resource, _) => resource.id == id
    :detach(detach) => detach.holder.id == id
    :attach(_, _) => kept.get(step.name) is some(resource) and resource.id == id
    :keep(_) | :create(_) | :delete(_) => false
  }
}

// The two are the same, except that a detach may wait for more.
spec fn only_delays_detaches(later: [Step], steps: [Step]) -> Bool {
  later.size == steps.size and every at, step in steps {
    later[at].name == step.name
      and identical(later[at].action, step.action)
      and if step.action is :detach(_) {
        every needed in step.after { later[at].after.has(needed) }
      } else {
        identical(later[at], step)
      }
  }
}

// ## The deletions

// It's in the stack, and no declared name keeps it.
spec fn is_left_over(resource: Resource, stack: Stack, kept: Map<Text, Resource>) -> Bool {
  resource.stack == stack.name
    and not (kept.get(resource.name) is some(survivor) and survivor.id == resource.id)
}

// The other steps delete all that's left over, and nothing else.
spec fn deletes_the_rest(
  steps: [Step],
  stack: Stack,
  inventory: Inventory,
  kept: Map<Text, Resource>,
) -> Bool {
  every at, step in steps {
    step.action is not :delete(_) or is_fair_deletion(steps, at, stack, inventory, kept)
  }
    and every resource in inventory.resources {
      if is_left_over(resource, stack, kept) {
        any step in steps { deletes(step, resource.id) }
      }
    }
}

spec fn is_fair_deletion(
  steps: [Step],
  at: Int,
  stack: Stack,
  inventory: Inventory,
  kept: Map<Text, Resource>,
) -> Bool {
  0 <= at < steps.size
    and steps[at].action is :delete(resource)
    and inventory.lists(resource)
    and is_left_over(resource, stack, kept)
    and waits_for_users(steps[at].after, steps[..at], resource, stack, inventory)
}

// It waits for its replacement, for the step of each resource that refers to it, for the attach of
// each disk that it gives up, and for nothing else but its replacement's attach. Those resources
// are all in the stack, so none is of another kind.
spec fn waits_for_users(
  after: [Size],
  earlier: [Step],
  resource: Resource,
  stack: Stack,
  inventory: Inventory,
) -> Bool {
  every at in after {
    at < earlier.size
      and (declares(earlier[at], resource.name)
        or attaches_to(earlier[at], resource.name)
        or any step in earlier {
          hands_over(step, resource.id, earlier[at].name)
            and attaches_to(earlier[at], earlier[at].name)
        }
        or any user in inventory.resources {
          user.uses(resource) and acts_on(earlier[at], user.id)
        })
  }
    and every step in earlier {
      if step.action is :detach(detach) and detach.holder.id == resource.id {
        any at in after {
          at < earlier.size and attaches_to(earlier[at], detach.receiver)
        }
      }
    }
    and (not stack.resources.has(resource.name)
      or any at in after { at < earlier.size and declares(earlier[at], resource.name) })
    and every other in inventory.others { not resource.is_used_by(other) }
    and every user in inventory.resources {
      if user.uses(resource) {
        user.stack == stack.name
          and any at in after { at < earlier.size and acts_on(earlier[at], user.id) }
      }
    }
}

// These are the positions in the inventory of just those that refer to the resource.
spec fn are_referrers(positions: [Size], resource: Resource, inventory: Inventory) -> Bool {
  every at in positions {
    at < inventory.resources.size and inventory.resources[at].uses(resource)
  }
    and every at, user in inventory.resources {
      if user.uses(resource) { positions.has(at) }
    }
}

spec fn is_only_used_within(resource: Resource, stack: Stack, inventory: Inventory) -> Bool {
  every other in inventory.others { not resource.is_used_by(other) }
    and every user in inventory.resources {
      if user.uses(resource) { user.stack == stack.name }
    }
}

spec fn declares(step: Step, name: Str) -> Bool {
  step.name == name and step.action is :keep(_) | :create(_) | :update(_, _)
}

spec fn hands_over(step: Step, holder: Str, receiver: Str) -> Bool {
  step.action is :detach(detach) and detach.holder.id == holder and detach.receiver == receiver
}

spec fn deletes(step: Step, id: Str) -> Bool {
  step.action is :delete(resource) and resource.id == id
}

spec fn acts_on(step: Step, id: Str) -> Bool {
  step.action is :keep(resource) | :update(resource, _) | :delete(resource) and resource.id == id
}

// ## Refusals

spec fn gives_no_outsiders_disk(
  stack: Stack,
  inventory: Inventory,
  kept: Map<Text, Resource>,
) -> Bool {
  every user in inventory.resources {
    every id: Text {
      if user.stack != stack.name and has_disk(user, id) { not is_gift(id, stack, kept) }
    }
  }
}

spec fn is_gift(id: Str, stack: Stack, kept: Map<Text, Resource>) -> Bool {
  any disk: Text {
    any receiver: Text { is_given(id, disk, receiver, stack, kept) }
  }
}

// Something that would have to be deleted or attached can't be, for the reason that's given.
spec fn is_justified(
  refusal: Refusal,
  stack: Stack,
  inventory: Inventory,
  kept: Map<Text, Resource>,
) -> Bool {
  match refusal {
    :deletes_attached_copy(disk, _, _) | :asked_while_attached(disk, _, _) => inventory.lists(disk)
      and is_left_over(disk, stack, kept)
      and is_attached(disk, inventory)
      and fits_file(disk, stack, inventory)
    :protected(disk, _) =>
      inventory.lists(disk) and is_left_over(disk, stack, kept) and has_protection(disk, stack)
    :used_outside(resource, user) => inventory.lists(resource)
      and is_left_over(resource, stack, kept)
      and inventory.lists(user)
      and user.stack != stack.name
      and user.uses(resource)
    :used_by_other(resource, user) => inventory.lists(resource)
      and is_left_over(resource, stack, kept)
      and is_other_user(user, resource, inventory)
    :cycle(resources) => is_cycle(resources) and every resource in resources {
      inventory.lists(resource) and is_left_over(resource, stack, kept)
    }
    :held_outside(disk, machine) => is_gift(disk.id, stack, kept)
      and inventory.lists(machine)
      and machine.stack != stack.name
      and has_disk(machine, disk.id)
    :spare_in_the_way(disk, spare) => inventory.lists(spare)
      and is_left_over(spare, stack, kept)
      and stack.exclusive.has(disk)
      and is_spare_for(disk, spare, stack)
    :deletes_unattached_copy(disk, _) => inventory.lists(disk)
      and is_left_over(disk, stack, kept)
      and may_have_the_data(disk, stack, inventory, kept)
    :shrinks_attached_disk(disk, _, _) => inventory.lists(disk)
      and is_left_over(disk, stack, kept)
      and may_have_been_enlarged(disk, stack, inventory)
  }
}

// It's a copy of this unprotected disk, or of its network.
spec fn is_spare_for(disk: Str, spare: Resource, stack: Stack) -> Bool {
  stack.resources.get(disk) is some(:disk(declared))
    and not declared.protected
    and (spare.name == disk or spare.name == declared.network)
}

spec fn is_other_user(user: Other, resource: Resource, inventory: Inventory) -> Bool {
  resource.is_used_by(user) and any other in inventory.others { identical(other, user) }
}

// None of these can be deleted first.
spec fn is_cycle(resources: [Resource]) -> Bool {
  resources.size > 0 and every resource in resources {
    any user in resources { user.uses(resource) }
  }
}

// ## Lemmas

spec fn are_alike(a: [Step], b: [Step]) -> Bool {
  a.size == b.size and every at in 0..a.size {
    a[at].name == b[at].name and identical(a[at].action, b[at].action)
  }
}

proof fn step_stays_fair(
  later: [Step],
  steps: [Step],
  at: Int,
  stack: Stack,
  kept: Map<Text, Resource>,
) {
  require only_delays_detaches(later, steps) and 0 <= at < steps.size
  require is_fair_step(steps[at], steps[..at], stack, kept)
  claim is_fair_step(later[at], later[..at], stack, kept)
}

proof fn waits_alike(
  after: [Size],
  later: [Step],
  earlier: [Step],
  resource: Resource,
  stack: Stack,
  inventory: Inventory,
) {
  require are_alike(later, earlier) and waits_for_users(after, earlier, resource, stack, inventory)
  claim waits_for_users(after, later, resource, stack, inventory)
}

proof fn deletions_stay_fair(
  later: [Step],
  steps: [Step],
  stack: Stack,
  inventory: Inventory,
  kept: Map<Text, Resource>,
) {
  require only_delays_detaches(later, steps) and deletes_the_rest(steps, stack, inventory, kept)
  claim deletes_the_rest(later, stack, inventory, kept)

  prove every at, step in later {
    if step.action is :delete(resource) {
      waits_for_users(step.after, later[..at], resource, stack, inventory)
    }
  } by {
    if step.action is :delete(deleted) {
      waits_alike(step.after, later[..at], steps[..at], deleted, stack, inventory)
    }
  }
}
