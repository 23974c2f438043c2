// Refuses a plan that could lose a disk's data.
part of plan

// The ways in which deleting a disk could lose data that its owner means to keep.
type Risk = attached_copy | unattached_copy | larger_disk

type DataGuard {
  stack: read Stack,
  inventory: read Inventory,
  kept: read Map<Text, Resource>,
  holders: Map<Text, Size>,
  names_that_fit: Set<Text>,
}
  claim are_holders(@holders, @inventory.resources)
  claim every name: Text {
    @names_that_fit.has(name) == has_fitting_copy(name, @stack, @inventory)
  }

fn DataGuard.new(stack: Stack, inventory: Inventory, kept: Map<Text, Resource>) -> DataGuard {
  holders = disk_holders(inventory.resources)
  DataGuard { stack, inventory, kept, holders, names_that_fit: names_that_fit(stack, inventory) }
}

// Refuses the plan for the first disk that it would delete at this risk.
fn DataGuard.check(self, risk: Risk) {
  claim if succeeds {
    every disk in @inventory.resources {
      not (is_left_over(disk, @stack, @kept) and is_at_risk(disk, risk, @stack, @inventory, @kept))
    }
  }

  claim if fails refusal { is_justified(refusal, @stack, @inventory, @kept) }

  for disk in @inventory.resources {
    if disk.config is not :disk(_) or not is_unwanted(disk, @stack, @kept) { continue }
    match risk {
      :attached_copy => @check_attached_copy(disk)
      :unattached_copy => @check_unattached_copy(disk)
      :larger_disk => @check_larger_disk(disk)
    }
  }
}

// A copy of a disk that's attached and fits the file may be the one with the data, however it
// ranks. Asking for its replacement doesn't let it go either.
fn DataGuard.check_attached_copy(self, disk: Resource) {
  holder = @holders.get(disk.id) else return
  if not is_fitting_disk(disk, @stack, @inventory) { return }
  machine = @inventory.resources[holder]
  if request_reaching(disk.name, @stack) is some(name) {
    if is_protected(disk, @stack) { return }  // Its deletion is refused for that.
    fail Refusal.asked_while_attached(disk, machine, name)
  }

  fail Refusal.deletes_attached_copy(disk, machine, copies_to_choose_from(disk, @stack, @inventory))
}

// A disk that no machine has may still be the one with the data, as in the middle of a move.
fn DataGuard.check_unattached_copy(self, disk: Resource) {
  if not is_fitting_disk(disk, @stack, @inventory) { return }
  is_settled = @kept.get(disk.name) is some(survivor)
    and (@holders.has(survivor.id) or survivor.config.is_protected())
  if is_settled or request_reaching(disk.name, @stack) is not none { return }
  fail Refusal.deletes_unattached_copy(disk, copies_to_choose_from(disk, @stack, @inventory))
}

// A disk that was enlarged at the provider looks just like one that the file shrinks.
fn DataGuard.check_larger_disk(self, resource: Resource) {
  :disk(disk) = resource.config else return
  some(:disk(declared)) = @stack.resources.get(resource.name) else return
  if disk.size_gb > declared.size_gb
      and is_fitting_network(disk.network, declared.network, @stack, @inventory)
      and @holders.has(resource.id)
      and not (@stack.asked_for.has(resource.name) or @names_that_fit.has(resource.name)) {
    fail Refusal.shrinks_attached_disk(resource, disk.size_gb, declared.size_gb)
  }
}

// The names of the disks that have a copy which fits the file.
fn names_that_fit(stack: Stack, inventory: Inventory) -> Set<Text> {
  claim every name: Text { result.has(name) == has_fitting_copy(name, stack, inventory) }

  var names = Set<Text>()
  for disk in inventory.resources {
    if disk.is_in(stack.name) and is_fitting_disk(disk, stack, inventory) { names.add(disk.name) }
  }

  names
}

// A disk's only copy can still be on a copy of its network that isn't kept.
fn copies_to_choose_from(disk: Resource, stack: Stack, inventory: Inventory) -> List<Resource> {
  copies = copies_of(disk, stack, inventory)
  if copies.size > 1 { return copies }
  network = inventory.resources.first_where(each => disk.is_bound_to(each))
  copies_of(network else panic("a disk that fits has a network"), stack, inventory)
}

// The resource, and the others of its name and kind in the stack.
fn copies_of(resource: Resource, stack: Stack, inventory: Inventory) -> List<Resource> {
  inventory.resources.filter(each => {
    is_alike = each.name == resource.name and each.config.kind() == resource.config.kind()
    each.id == resource.id or (each.is_in(stack.name) and is_alike)
  })
}

// The name that was asked for, if it's that of this disk or of its network.
fn request_reaching(disk: Str, stack: Stack) -> Text? {
  some(:disk(declared)) = stack.resources.get(disk) else return none
  if stack.asked_for.has(disk) { return disk }
  if stack.asked_for.has(declared.network) { declared.network } else { none }
}

// For each attached disk's id, the position of a machine that has it.
fn disk_holders(resources: [Resource]) -> Map<Text, Size> {
  claim are_holders(result, resources)

  var holders = Map<Text, Size>()
  for at, user in resources {
    :machine(machine) = user.config else continue
    for id in machine.disks { holders[id] = at }
  }

  holders
}

fn is_fitting_disk(resource: Resource, stack: Stack, inventory: Inventory) -> Bool {
  claim result == fits_file(resource, stack, inventory)

  :disk(disk) = resource.config else return false
  some(:disk(declared)) = stack.resources.get(resource.name) else return false
  disk.size_gb <= declared.size_gb
    and is_fitting_network(disk.network, declared.network, stack, inventory)
}

fn is_fitting_network(id: Str, name: Str, stack: Stack, inventory: Inventory) -> Bool {
  claim result == is_network_for(id, name, stack, inventory)

  network = inventory.find(id) else return false
  network.name == name
    and stack.resources.get(name) is some(wanted)
    and wanted is :network(_)
    and network.config.can_become(wanted)
}
