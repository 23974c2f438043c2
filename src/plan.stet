// Compares a stack with the provider's inventory, and works out the steps from one to the other.
//
// Replacing isn't a step of its own. A declared resource takes over an existing one that can be
// altered to fit, or else is created, and whatever nothing took over is deleted. So a run that was
// cut short, with both the old and the new resource in place, needs no special case.
part plan_deletions, plan_disks, plan_handovers, plan_list, plan_rules, plan_steps

import graph
import ./config { Config, Difference }
import ./handovers { Gift, Handovers, Holding, is_assigned, is_given }
import ./inventory { Inventory, Resource, has_disk, resolve }
import ./others { Other }
import ./spread
import ./stack { Stack }

// Each `wanted` config refers to other resources by name. It's as declared, but for the disks that
// a later step of a handover attaches or detaches. Lists of `disks` hold names too, in order.
pub type Action =
  | keep(Resource)
  | create(wanted: Config)
  | update(Resource, wanted: Config)
  | detach(Detach)
  | attach(wanted: Config, disks: List<Text>)
  | delete(Resource)

pub data Detach { holder: Resource, receiver: Text, disks: List<Text>, remainder: Remainder }

// What a detach leaves its holder with. Until its own step a holder is as it's listed, with ids and
// addresses, some of which have no name in the file. After that it refers to others by name.
pub type Remainder = listed(Config) | wanted(Config)

pub type Cause = asked_for | differs(Difference)

pub table Cause.forces_replacement(self) -> Bool {
  :asked_for           => true
  :differs(difference) => difference.forces_replacement
}

pub data Step {
  name: Text,  // That of the resource which it acts on.
  action: Action,
  // The declared disks that a create leaves to a handover.
  awaited: List<Text> = [],
  // What an update alters, or why the resource that a create replaces can't stay.
  causes: List<Cause> = [],
  // The positions of the steps that have to succeed first. They come earlier in the plan, except
  // that a detach may wait for the deletion of a spare copy.
  after: List<Size> = [],
}

// `exclusive` has the names of the exclusive disks.
pub type Plan { pub readonly steps: List<Step>, pub readonly exclusive: Set<Text> }

// These are in the order in which `make` looks for them, except that it takes the first two disk by
// disk, and the three after `cycle` deletion by deletion. `copies` are those of the disk, or of its
// network if the disk has no other.
pub type Refusal =
  | deletes_attached_copy(disk: Resource, machine: Resource, copies: List<Resource>)
  | asked_while_attached(disk: Resource, machine: Resource, asked_for: Text)
  | cycle(List<Resource>)
  | protected(disk: Resource, why_replaced: List<Cause>)
  | used_by_other(Resource, user: Other)
  | used_outside(Resource, user: Resource)
  | held_outside(disk: Resource, machine: Resource)
  | spare_in_the_way(disk: Text, spare: Resource)
  | deletes_unattached_copy(disk: Resource, copies: List<Resource>)
  | shrinks_attached_disk(disk: Resource, size_gb: Int, declared_gb: Int)

pub fn make(stack: Stack, inventory: Inventory) -> Plan {
  claim if succeeds {
    every step in result.steps { is_allowed(step.action, stack) }
  }

  // Each declared name has one step, which keeps its survivor or else creates it. A detach waits
  // for that step of its receiver.
  claim if succeeds {
    builds_all(result.steps, stack, spread.survivors(stack, inventory))
  }

  claim if succeeds { own_names(result.steps) == stack.resources.keys() }

  // All else in the stack is deleted, after its replacement and the steps of what refers to it.
  claim if succeeds {
    deletes_the_rest(result.steps, stack, inventory, spread.survivors(stack, inventory))
  }

  // Each name that was asked for gets a new resource, and every one that it had is deleted.
  claim if succeeds {
    every step in result.steps {
      if stack.asked_for.has(step.name) { step.action is not :keep(_) | :update(_, _) }
    }
  }

  claim if succeeds {
    every resource in inventory.resources {
      if resource.stack == stack.name and stack.asked_for.has(resource.name) {
        any step in result.steps { deletes(step, resource.id) }
      }
    }
  }

  // It's only refused for one of these reasons.
  claim if fails refusal {
    is_justified(refusal, stack, inventory, spread.survivors(stack, inventory))
  }

  // Unless it's refused, every protected disk stays, and none gets a new disk in its place.
  claim if succeeds {
    every disk in inventory.resources {
      if disk.stack == stack.name and has_protection(disk, stack) {
        every step in result.steps {
          not deletes(step, disk.id) and not (step.name == disk.name and step.action is :create(_))
        }
      }
    }
  }

  // An attached disk is only deleted if the file drops it, or forces its replacement.
  claim if succeeds {
    every disk in inventory.resources {
      if is_attached(disk, inventory) and fits_file(disk, stack, inventory) {
        every step in result.steps { not deletes(step, disk.id) }
      }
    }
  }

  // Unless it's asked for, a disk that fits the file only goes for a copy that's evidently in use.
  claim if succeeds {
    every disk in inventory.resources {
      if may_have_the_data(disk, stack, inventory, spread.survivors(stack, inventory)) {
        every step in result.steps { not deletes(step, disk.id) }
      }
    }
  }

  // An attached disk isn't emptied just for being larger than declared.
  claim if succeeds {
    every disk in inventory.resources {
      if may_have_been_enlarged(disk, stack, inventory) {
        every step in result.steps { not deletes(step, disk.id) }
      }
    }
  }

  // No machine is given an exclusive disk that one outside the stack has.
  claim if succeeds {
    gives_no_outsiders_disk(stack, inventory, spread.survivors(stack, inventory))
  }

  kept = spread.survivors(stack, inventory)
  gifts = handovers.gifts(stack, kept)
  guard = DataGuard(stack, inventory, kept)

  // The user sees only the first refusal, so the order of these calls is a rule, which NOTES.md
  // gives. Besides the checks, `add_deletions` and `spare_deletions` may refuse the plan.
  guard.check(:attached_copy)
  var list = declared_steps(stack, inventory, kept, gifts)
  add_deletions(edit list, stack, inventory, kept)
  check_outsiders(stack, inventory, kept, gifts)
  var steps = take list.steps
  spec undelayed = steps
  await_spares(edit steps, spare_deletions(steps, stack, inventory))
  prove every at, step in steps { is_fair_step(step, steps[..at], stack, kept) } by {
    step_stays_fair(steps, undelayed, at, stack, kept)
  }

  proof deletions_stay_fair(steps, undelayed, stack, inventory, kept)
  guard.check(:unattached_copy)
  guard.check(:larger_disk)
  Plan { steps, exclusive: stack.exclusive }
}
