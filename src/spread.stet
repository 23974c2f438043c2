// Works out how far a replacement spreads: which existing resources can stay.
import ./config { Config }
import ./copies { Rank }
import ./inventory { Inventory, Resource, is_placeholder, resolve }
import ./stack { Stack }

// The resource that each declared name keeps. A name that's left out gets a new one, and then every
// property that refers to it differs from what exists.
pub fn survivors(stack: Stack, inventory: Inventory) -> Map<Text, Resource> {
  claim are_from(result, stack, inventory)

  claim every name in stack.asked_for { not result.has(name) }

  // A replacement spreads as far as it has to, and no further.
  claim all_fit(result, stack)
  claim every resource in inventory.resources {
    if could_stay(resource, stack, result) { result.has(resource.name) }
  }

  existing = inventory.by_name(stack.name)
  ranks = copies.ranks(stack, inventory)
  var kept = Map<Text, Resource>()
  for name, declared in stack.resources {
    invariant are_from(kept, stack, inventory) and all_fit(kept, stack)
    invariant every done, _ in kept { not _rest.has(done) }
    invariant every resource in inventory.resources {
      if not _rest.has(resource.name) and could_stay(resource, stack, kept) {
        kept.has(resource.name)
      }
    }

    if stack.asked_for.has(name) { continue }
    candidates = existing.get(name) else continue
    spec earlier = kept
    if best_fit(candidates, declared, kept, ranks) is some(resource) { kept[name] = resource }

    // What was decided before this name doesn't depend on it.
    prove every other, config in stack.resources {
      if other == name or not _rest.has(other) { not config.refers_to(name) }
    }

    prove every _, config in stack.resources {
      if not config.refers_to(name) {
        every old_config: Config {
          fits(old_config, config, kept) == fits(old_config, config, earlier)
        }
      }
    }
  }

  kept
}

// Of those that fit, the one with the highest rank, or the oldest if several have it.
fn best_fit(
  candidates: [Resource],
  declared: Config,
  kept: Map<Text, Resource>,
  ranks: Map<Text, Rank>,
) -> Resource? {
  claim result is not none or every each in candidates { not fits(each.config, declared, kept) }
  claim if result is some(chosen) {
    any each in candidates { identical(each, chosen) }
      and (fits(chosen.config, declared, kept) or has_placeholder(chosen.config))
  }

  wanted = resolve(declared, kept)
  prove every each in candidates {
    if fits(each.config, declared, kept) { each.config.can_become(wanted) }
  }

  prove every each in candidates {
    if each.config.can_become(wanted) {
      fits(each.config, declared, kept) or has_placeholder(each.config)
    }
  }

  fitting = candidates.filter(each => each.config.can_become(wanted))
  fitting.max_by(each => ranks[each.id])
}

// ## Terms for the claims

// Each is one of the stack's resources, under its own name, which is declared.
pub spec fn are_from(kept: Map<Text, Resource>, stack: Stack, inventory: Inventory) -> Bool {
  every name, resource in kept {
    inventory.lists(resource)
      and resource.stack == stack.name
      and resource.name == name
      and stack.resources.has(name)
  }
}

// This leaves out a resource that refers to an id or an address such as "(new lan)".
spec fn all_fit(kept: Map<Text, Resource>, stack: Stack) -> Bool {
  every _, resource in kept {
    could_stay(resource, stack, kept) or has_placeholder(resource.config)
  }
}

spec fn could_stay(resource: Resource, stack: Stack, kept: Map<Text, Resource>) -> Bool {
  resource.stack == stack.name
    and not stack.asked_for.has(resource.name)
    and stack.resources.get(resource.name) is some(declared)
    and fits(resource.config, declared, kept)
}

// What can't be changed is already as declared, and refers only to resources that stay.
spec fn fits(existing: Config, declared: Config, kept: Map<Text, Resource>) -> Bool {
  match (existing, declared) {
    (:network(a), :network(b)) => a.cidr.text() == b.cidr.text()
    (:disk(a), :disk(b)) => is_id_of(a.network, b.network, kept) and a.size_gb <= b.size_gb
    (:machine(a), :machine(b)) => is_id_of(a.network, b.network, kept)
      and a.image == b.image
      and are_addresses_of(a.peers, b.peers, kept)
    (:load_balancer(a), :load_balancer(b)) =>
      is_id_of(a.network, b.network, kept) and a.port == b.port
    else => false
  }
}

spec fn is_id_of(id: Str, name: Str, kept: Map<Text, Resource>) -> Bool {
  kept.get(name) is some(target) and target.id == id
}

spec fn are_addresses_of(
  addresses: Set<Text>,
  names: Set<Text>,
  kept: Map<Text, Resource>,
) -> Bool {
  every name in names {
    kept.get(name) is some(target) and addresses.has(target.address)
  }
    and every address in addresses {
      any name in names { kept.get(name) is some(target) and target.address == address }
    }
}

spec fn has_placeholder(config: Config) -> Bool {
  any handle: Text { config.refers_to(handle) and is_placeholder(handle) }
}
