// The last word on whether a stack is built, which doesn't rely on the plan or on how its steps
// went.
import ./inventory { Inventory, Resource, resolve }
import ./stack { Stack }

pub data Mismatch { name: Text }
pub data NotReplaced { name: Text }

// The ids of the resources that a run has been asked to replace. They may be just as declared, so
// nothing else tells them from their replacements.
pub fn outgoing(stack: Stack, inventory: Inventory) -> Set<Text> {
  claim has_all_asked_for(result, stack, inventory)

  var ids = Set<Text>()
  for resource in inventory.resources {
    if resource.is_in(stack.name) and stack.asked_for.has(resource.name) { ids.add(resource.id) }
  }

  ids
}

pub spec fn has_all_asked_for(ids: Set<Text>, stack: Stack, inventory: Inventory) -> Bool {
  every resource in inventory.resources {
    if resource.stack == stack.name and stack.asked_for.has(resource.name) { ids.has(resource.id) }
  }
}

// Returns the resource for each declared name. Fails unless each exists exactly once, as it's
// declared, none is outgoing, and the stack has nothing else.
pub fn confirm(stack: Stack, outgoing_ids: Set<Text>, inventory: Inventory) -> Map<Text, Resource> {
  claim if succeeds {
    every name, _ in stack.resources {
      inventory.resources.count(each => each.stack == stack.name and each.name == name) == 1
    }
  }

  claim if succeeds {
    every each in inventory.resources { each.stack != stack.name or not outgoing_ids.has(each.id) }
  }

  var found = Map<Text, Resource>()
  for at, resource in inventory.resources {
    invariant every name: Text {
      inventory.resources[..at].count(each => each.stack == stack.name and each.name == name)
        == if found.has(name) { 1 } else { 0 }
    }

    if not resource.is_in(stack.name) { continue }
    if outgoing_ids.has(resource.id) { fail NotReplaced { name: resource.name } }
    if found.has(resource.name) or not stack.resources.has(resource.name) {
      fail Mismatch { name: resource.name }
    }

    found[resource.name] = resource
  }

  for name, declared in stack.resources {
    resource = found.get(name) else fail Mismatch { name }
    if resource.config != resolve(declared, found) { fail Mismatch { name } }
  }

  found
}
