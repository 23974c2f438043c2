// Refuses a plan that could lose a disk's data.
part of plan

// A copy of a disk that's attached and fits the file may be the one with the data, however it
// ranks. Asking for its replacement doesn't let it go either.
fn spare_attached_disks(stack: Stack, inventory: Inventory, kept: Map<Text, Resource>) {
  claim if succeeds {
    every disk in inventory.resources {
      if is_attached(disk, inventory) and fits_file(disk, stack, inventory) {
        not is_left_over(disk, stack, kept) or has_protection(disk, stack)
      }
    }
  }

  claim if fails refusal { is_justified(refusal, stack, inventory, kept) }

  holders = disk_holders(inventory.resources)
  for disk in inventory.resources {
    holder = holders.get(disk.id) else continue
    if not (is_unwanted(disk, stack, kept) and is_fitting_disk(disk, stack, inventory)) { continue }
    machine = inventory.resources[holder]
    if request_reaching(disk.name, stack) is some(name) {
      if is_protected(disk, stack) { continue }  // Its deletion is refused for that.
      fail Refusal.asked_while_attached(disk, machine, name)
    }

    fail Refusal.attached(disk, machine, copies_to_choose_from(disk, stack, inventory))
  }
}

// A disk that no machine has may still be the one with the data, as in the middle of a move.
fn check_unclear_copies(stack: Stack, inventory: Inventory, kept: Map<Text, Resource>) {
  claim if succeeds {
    every disk in inventory.resources {
      not (is_left_over(disk, stack, kept) and may_have_the_data(disk, stack, inventory, kept))
    }
  }

  claim if fails refusal { is_justified(refusal, stack, inventory, kept) }

  holders = disk_holders(inventory.resources)
  for disk in inventory.resources {
    if not (is_unwanted(disk, stack, kept) and is_fitting_disk(disk, stack, inventory)) { continue }
    is_settled = kept.get(disk.name) is some(survivor)
      and (holders.has(survivor.id) or survivor.config.is_protected())
    if is_settled or request_reaching(disk.name, stack) is not none { continue }
    fail Refusal.unclear(disk, copies_to_choose_from(disk, stack, inventory))
  }
}

// A disk that was enlarged at the provider looks just like one that the file shrinks.
fn check_larger_disks(stack: Stack, inventory: Inventory, kept: Map<Text, Resource>) {
  claim if succeeds {
    every disk in inventory.resources {
      not (is_left_over(disk, stack, kept) and may_have_been_enlarged(disk, stack, inventory))
    }
  }

  claim if fails refusal { is_justified(refusal, stack, inventory, kept) }

  holders = disk_holders(inventory.resources)
  fitting = names_that_fit(stack, inventory)
  for resource in inventory.resources {
    :disk(disk) = resource.config else continue
    some(:disk(declared)) = stack.resources.get(resource.name) else continue
    if is_unwanted(resource, stack, kept)
        and disk.size_gb > declared.size_gb
        and is_fitting_network(disk.network, declared.network, stack, inventory)
        and holders.has(resource.id)
        and not (stack.asked_for.has(resource.name) or fitting.has(resource.name)) {
      fail Refusal.larger(resource, disk.size_gb, declared.size_gb)
    }
  }
}

// The names of the disks that have a copy which fits the file.
fn names_that_fit(stack: Stack, inventory: Inventory) -> Set<Text> {
  claim every name: Text { result.has(name) == has_fitting_copy(name, stack, inventory) }

  var names = Set<Text>()
  for disk in inventory.resources {
    if disk.is_in(stack.name) and is_fitting_disk(disk, stack, inventory) { names.add(disk.name) }
  }

  names
}

// A disk's only copy can still be on a copy of its network that isn't kept.
fn copies_to_choose_from(disk: Resource, stack: Stack, inventory: Inventory) -> List<Resource> {
  copies = copies_of(disk, stack, inventory)
  if copies.size > 1 { return copies }
  network = inventory.resources.first_where(each => disk.is_bound_to(each))
  copies_of(network else panic("a disk that fits has a network"), stack, inventory)
}

// The resource, and the others of its name and kind in the stack.
fn copies_of(resource: Resource, stack: Stack, inventory: Inventory) -> List<Resource> {
  inventory.resources.filter(each => {
    is_alike = each.name == resource.name and each.config.kind() == resource.config.kind()
    each.id == resource.id or (each.is_in(stack.name) and is_alike)
  })
}

// The name that was asked for, if it's that of this disk or of its network.
fn request_reaching(disk: Str, stack: Stack) -> Text? {
  some(:disk(declared)) = stack.resources.get(disk) else return none
  if stack.asked_for.has(disk) { return disk }
  if stack.asked_for.has(declared.network) { declared.network } else { none }
}

// For each attached disk's id, the position of a machine that has it.
fn disk_holders(resources: [Resource]) -> Map<Text, Size> {
  claim every id, at in result { at < resources.size and has_disk(resources[at], id) }
  claim every user in resources {
    every id: Text {
      if has_disk(user, id) { result.has(id) }
    }
  }

  var holders = Map<Text, Size>()
  for at, user in resources {
    :machine(machine) = user.config else continue
    for id in machine.disks { holders[id] = at }
  }

  holders
}

fn is_fitting_disk(resource: Resource, stack: Stack, inventory: Inventory) -> Bool {
  claim result == fits_file(resource, stack, inventory)

  :disk(disk) = resource.config else return false
  some(:disk(declared)) = stack.resources.get(resource.name) else return false
  disk.size_gb <= declared.size_gb
    and is_fitting_network(disk.network, declared.network, stack, inventory)
}

fn is_fitting_network(id: Str, name: Str, stack: Stack, inventory: Inventory) -> Bool {
  claim result == is_network_for(id, name, stack, inventory)

  network = inventory.find(id) else return false
  network.name == name
    and stack.resources.get(name) is some(wanted)
    and wanted is :network(_)
    and network.config.can_become(wanted)
}
