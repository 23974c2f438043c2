import ./model { Design, Sort }
import ./plan
import ./stack as stacks

// What became of one declared resource when two machines applied the same file at once. One of them
// finished, and its rival may have stopped anywhere.
data Past {
  has_existed: Bool,
  is_reached_by_rival: [Bool; 2],  // Either will do, so that the rival often gets far.
  ages: [u8; 2],
}

data Race { resources: List<Resource>, has_rival_updated: Bool }

fn fixed_targets(config: Config) -> List<Text> {
  match config {
    :network(_) => []
    :disk(disk) => [disk.network]
    :machine(machine) => machine.peers.keys() + [machine.network]
    :load_balancer(balancer) => [balancer.network]
  }
}

fn made(maker: Str, name: Str, declared: Config, known: Map<Text, Resource>) -> Resource {
  id = "{name}-{maker}"
  Resource { id, address: "{id}.example", stack: "shop", name, config: resolve(declared, known) }
}

fn race(stack: Stack, pasts: [Past]) -> Race {
  var finisher = Map<Text, Resource>(), rival = Map<Text, Resource>(), existed = Set<Text>()
  var aged = List<(u8, Resource)>(), has_rival_updated = false
  for at, entry in stack.resources.entry_list() {
    (name, declared, past) = (entry.key, entry.value, pasts[at])
    is_reached =
      past.is_reached_by_rival.has(true) and declared.links().all(link => rival.has(link.target))
    if past.has_existed and fixed_targets(declared).all(target => existed.has(target)) {
      // Both runs update this in place, and the rival does so last.
      existed.add(name)
      finisher[name] = made("old", name, declared, if is_reached { rival } else { finisher })
      if is_reached { rival[name] = finisher[name] }
      if finisher[name].config != resolve(declared, finisher) { has_rival_updated = true }
    } else {
      finisher[name] = made("finisher", name, declared, finisher)
      if is_reached {
        rival[name] = made("rival", name, declared, rival)
        aged.push((past.ages[0], rival[name]))
      }
    }

    aged.push((past.ages[1], finisher[name]))
  }

  Race { resources: aged.sorted_by(each => each.0).map(each => each.1), has_rival_updated }
}

fn has_attached(user: Resource, disk: Resource) -> Bool {
  user.config is :machine(machine) and machine.disks.has(disk.id)
}

test "once one of two racing runs has built the stack, none of it is replaced" (
  design: Design,
  pasts: [Past; 7],
) {
  stack = stacks.parse(design.file())
  Race { resources, has_rival_updated } = race(stack, pasts)

  // Every disk here fits the file, so an attached one can't be given up. Unless the two runs left
  // things mixed, that only gets in the way if the rival has attached its own copy too.
  kept = survivors(stack, Inventory(resources))
  attached = resources.filter(disk => resources.any(each => has_attached(each, disk)))
  if attached.any(disk => kept[disk.name].id != disk.id) {
    expect has_rival_updated or attached.any(each => each.id.ends_with("-rival"))
    expect kept.size == stack.resources.size
    expect plan.make(stack, Inventory(resources)) fails :deletes_attached_copy(_, _, _)
    return
  }

  if resources.any(each => each.id.ends_with("-rival") and each.config.is_protected()) {
    expect plan.make(stack, Inventory(resources)) fails :protected(_, _)
    return
  }

  // The owner has to choose between two copies that no machine has.
  unclear = resources.filter(each => {
    survivor = kept[each.name]
    each.config is :disk(_) and each.id != survivor.id and not attached.has(survivor)
  })

  if not unclear.is_empty() {
    expect plan.make(stack, Inventory(resources)) fails :deletes_unattached_copy(_, _)
  }

  for step in plan.make(stack, Inventory(resources.filter(each => not unclear.has(each)))).steps {
    expect step.action is not :create(_)

    // Nor is a machine moved to another copy of its disk, unless the two runs left things mixed.
    expect has_rival_updated or step.action is not :update(_, _)
  }
}

// So a run that has deleted some of them, and then stopped, leaves the next one the same choice.
test "the same copies are kept, whichever of the resources that the file drops are left" (
  design: Design,
  pasts: [Past; 7],
  new_sorts: [Sort?; 5],
  is_gone: [Bool; 14],
) {
  var next = design
  for slot, sort in new_sorts { next.drafts[slot].sort = sort else design.drafts[slot].sort }
  stack = stacks.parse(next.file())

  var resources = race(stacks.parse(design.file()), pasts).resources, left = List<Resource>()
  for at, edit resource in resources {
    is_dropped = stack.resources.get(resource.name)?.kind() != resource.config.kind()

    // An attachment shows where the data is, whoever has the disk.
    if is_dropped and edit resource.config is :machine(machine) { machine.disks.clear() }
    if not (is_dropped and is_gone[at]) { left.push(resource) }
  }

  expect survivors(stack, Inventory(left)) == survivors(stack, Inventory(resources))
}
