// The last word on whether a stack is built, which doesn't rely on the plan or on how its steps
// went.
import ./inventory { Inventory, Resource, resolve }
import ./stack { Stack }

pub data Mismatch { name: Text }

// Returns the resource for each declared name. Fails unless each exists exactly once, as it's
// declared, and the stack has nothing else.
pub fn confirm(stack: Stack, inventory: Inventory) -> Map<Text, Resource> {
  var found = Map<Text, Resource>()
  for resource in inventory.resources {
    if not resource.is_in(stack.name) { continue }
    if found.has(resource.name) or not stack.resources.has(resource.name) {
      fail Mismatch { name: resource.name }
    }

    found[resource.name] = resource
  }

  for name, declared in stack.resources {
    resource = found.get(name) else fail Mismatch { name }
    if resource.config != resolve(declared, found) { fail Mismatch { name } }
  }

  found
}
