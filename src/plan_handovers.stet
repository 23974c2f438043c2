// What can stand in the way of giving an exclusive disk to a machine.
part of plan

fn check_outsiders(
  stack: Stack,
  inventory: Inventory,
  kept: Map<Text, Resource>,
  gifts: Map<Text, Gift>,
) {
  proved require every id, gift in gifts { is_given(id, gift.disk, gift.receiver, stack, kept) }
  claim if succeeds {
    every user in inventory.resources {
      every id, _ in gifts { user.stack == stack.name or not has_disk(user, id) }
    }
  }

  claim if fails refusal { is_justified(refusal, stack, inventory, kept) }

  for user in inventory.resources {
    :machine(machine) = user.config else continue
    if user.is_in(stack.name) { continue }
    for id in machine.disks {
      if gifts.get(id) is some(gift) { fail Refusal.held_outside(kept[gift.disk], user) }
    }
  }
}

// Unless a disk is protected, being attached may be all that tells it from a spare copy, or its
// network from one. If a run stopped after the detach, the next could keep the wrong one. So this
// finds the deletions that have to come before each disk's detach.
fn spare_deletions(steps: [Step], stack: Stack, inventory: Inventory) -> Map<Text, List<Size>> {
  claim if fails refusal {
    refusal is :spare_in_the_way(disk, spare)
      and any step in steps {
        step.action is :delete(deleted) and identical(deleted, spare)
      }
      and any step in steps { step.action is :attach(_, disks) and disks.has(disk) }
      and is_spare_for(disk, spare, stack)
  }

  var spares = Map<Text, List<(Size, Resource)>>(), follows_handover = List<Bool>()
  for at, step in steps {
    invariant every name, found in spares {
      every spare in found {
        spare.0 < at
          and spare.1.name == name
          and steps[spare.0].action is :delete(deleted)
          and identical(deleted, spare.1)
      }
    }

    follows_handover.push(
      step.action is :detach(_) or step.after.any(needed => follows_handover[needed])
    )
    if step.action is :delete(resource) and could_be_kept(resource, stack, inventory) {
      spares.get_or_insert(resource.name, []).push((at, resource))
    }
  }

  var deletions = Map<Text, List<Size>>()
  for step in steps {
    :attach(_, disks) = step.action else continue
    for disk in disks {
      :disk(declared) = stack.resources[disk] else panic("only a disk is handed over")
      if declared.protected { continue }
      for (at, spare) in (spares.get(disk) else []) + (spares.get(declared.network) else []) {
        if follows_handover[at] { fail Refusal.spare_in_the_way(disk, spare) }
        deletions.get_or_insert(disk, []).push(at)
      }
    }
  }

  deletions
}

// Whether it's a disk or a network that fits the file.
fn could_be_kept(resource: Resource, stack: Stack, inventory: Inventory) -> Bool {
  declared = stack.resources.get(resource.name) else return false
  if declared is :network(_) {
    resource.config.can_become(declared)
  } else {
    is_fitting_disk(resource, stack, inventory)
  }
}

fn await_spares(edit steps: List<Step>, deletions: Map<Text, List<Size>>) {
  claim only_delays_detaches(steps, old steps)

  for edit step in steps {
    :detach(detach) = step.action else continue
    step.after += detach.disks.flat_map(disk => deletions.get(disk) else [])
  }
}
