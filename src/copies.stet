// Ranks a name's copies, so that the one that's kept is the one that the stack is built on.
//
// Copies come from runs that raced, and each run's copies refer to its own. So they're ranked in
// groups. Choosing name by name could keep half of each run's work, and replace what rests on both.
import graph
import ./inventory { Inventory, Resource }
import ./stack { Stack }

// The greater is the better, and the fields are compared in order.
pub data Rank {
  is_protected: Bool,
  // When a disk's shrinking is taken back, the larger one is the original.
  size_gb: Int,
  group: Group,
  is_used: Bool,
}

// Copies that refer to each other, and what would be replaced along with them.
pub data Group {
  must_stay: Bool = false,  // Deleting it would get the plan refused.
  disks: Int = 0,
  members: Int = 0,
  uses: Int = 0,
  age: Int = 0,  // How far its oldest member is from the end of the list.
}

pub Rank is Ordered
pub Group is Ordered

// The rank of each resource, by its id.
pub fn ranks(stack: Stack, inventory: Inventory) -> Map<Text, Rank> {
  resources = inventory.resources
  referrers = users_that_count(stack, inventory)
  other_uses = resources.map(resource => inventory.other_users(resource).size)
  group_of = grouped(stack, resources, referrers)

  var groups = List.filled(resources.size, Group {})
  for at, resource in resources {
    edit group = groups[group_of[at]]
    is_used_outside =
      other_uses[at] > 0 or referrers[at].any(user => not resources[user].is_in(stack.name))
    if resource.config.is_protected() or is_used_outside { group.must_stay = true }
    if resource.config is :disk(_) { group.disks += 1 }
    group.members += 1
    group.uses += referrers[at].size + other_uses[at]
    group.age = max(group.age, resources.size - at)
  }

  var found = Map<Text, Rank>()
  for at, resource in resources {
    found[resource.id] = Rank {
      is_protected: resource.config.is_protected(),
      size_gb: if resource.config is :disk(disk) { disk.size_gb } else { 0 },
      group: groups[group_of[at]],
      is_used: referrers[at].size + other_uses[at] > 0,
    }
  }

  found
}

// For each resource, the positions of those that refer to it. What the file drops is deleted
// whichever copy is kept, so it's left out. But an attachment still shows which disk has the data.
fn users_that_count(stack: Stack, inventory: Inventory) -> List<List<Size>> {
  var referrers = inventory.referrers()
  for at, resource in inventory.resources {
    referrers[at].retain(position => {
      user = inventory.resources[position]
      not user.is_in(stack.name) or is_in_file(user, stack) or user.config.has_disk(resource.id)
    })
  }

  referrers
}

// It's in the stack, and the file still declares its name as that kind.
fn is_in_file(resource: Resource, stack: Stack) -> Bool {
  resource.is_in(stack.name)
    and stack.resources.get(resource.name)?.kind() == resource.config.kind()
}

// For each resource, a position that stands for its group.
fn grouped(stack: Stack, resources: [Resource], referrers: [List<Size>]) -> List<Size> {
  var counts = Map<Text, Int>()
  for resource in resources {
    if is_in_file(resource, stack) { counts.increment(resource.name) }
  }

  is_copy = resources.map(each => is_in_file(each, stack) and counts[each.name] > 1)
  var groups = graph.UnionFind()
  for at, resource in resources {
    if not is_copy[at] { continue }
    for user in referrers[at] {
      if is_copy[user] or resources[user].is_bound_to(resource) { _ = groups.union(at, user) }
    }
  }

  groups.labels(resources.size)
}
