// Reads the file in which a developer declares a stack.
import graph
import json { Json }
import ./config { Config, Disk, LoadBalancer, Machine, Network, Positive }

// A stack's name is also used for a file and in a URL.
pub type Name = Text where is_name(it), "must be made of letters, digits, - and _"

fn is_name(text: Str) -> Bool {
  not text.is_empty()
    and text.bytes.all(byte => byte.is_letter() or byte.is_digit() or byte is '-' | '_')
}

pub type Stack {
  pub readonly name: Name,
  pub readonly resources: Map<Text, Config>,
  // The names of the disks that two machines may never have at once.
  pub readonly exclusive: Set<Text>,
  // The names whose resources this run has been asked to replace, even if they fit the file.
  pub readonly asked_for: Set<Text> = Set(),
}
  claim is_in_order(@resources)

// Every link names a declared resource, which comes earlier.
pub spec fn is_in_order(resources: Map<Text, Config>) -> Bool {
  entries = resources.entry_list()
  every at, entry in entries {
    every name: Text {
      if entry.value.refers_to(name) {
        any earlier in 0..at { entries[earlier].key == name }
      }
    }
  }
}

pub data Invalid { reason: Text }

data StackFile is Json { stack: Name, resources: Map<Name, Entry> }

// Only the file says that a disk is exclusive. A Config has no place for it, so it can't be sent to
// the provider or compared with what's there.
type Entry = network(Network) | disk(DiskEntry) | machine(Machine) | load_balancer(LoadBalancer)

Entry is Json { tag = :member("kind") }

data DiskEntry {
  network: Text,
  size_gb: Positive,
  protected: Bool = false,
  exclusive: Bool = false,
}

fn Entry.into_config(take self) -> Config {
  match take self {
    :network(network) => :network(network)
    :disk(disk) =>
      :disk(Disk { network: disk.network, size_gb: disk.size_gb, protected: disk.protected })
    :machine(machine) => :machine(machine)
    :load_balancer(balancer) => :load_balancer(balancer)
  }
}

pub fn parse(source: [u8]) -> Stack {
  file = json.decode_strict<StackFile>(source) catch e {
    // The error's own text leaves out the resource's name, as a log would.
    fail Invalid { reason: if e.path.is_empty() { "{e.reason}" } else { "{e.path}: {e.reason}" } }
  }

  var resources = Map<Name, Config>(), exclusive = Set<Text>()
  for name, entry in take file.resources {
    if entry is :disk(disk) and disk.exclusive { exclusive.add(name) }
    resources[name] = entry.into_config()
  }

  var names = List<Text>(), edges = List<(Text, Text)>()
  for name, config in resources {
    names.push(name)
    for link in config.links() {
      target = resources.get(link.target) else fail Invalid {
        reason: "{name} refers to {json.quote(link.target)}, which isn't declared",
      }

      if link.need is :id_of(kind) and target.kind() != kind {
        fail Invalid {
          reason: "{name} uses {link.target} as a {kind.name}, but it's a {target.kind().name}",
        }
      }

      edges.push((name, link.target))
    }
  }

  check_unshared(resources, exclusive)
  match graph.dependency_order(names, edges) {
    :sorted(order) => Stack { name: file.stack, resources: arranged(resources, order), exclusive }
    :cycle(cycle) => fail Invalid {
      reason: "the references form a cycle: {cycle.join(" -> ")} -> {cycle[0]}",
    }
  }
}

pub data Undeclared { name: Text }

pub fn Stack.replacing(take self, names: [Text]) -> Stack {
  claim succeeds == every name in names { (old @resources).has(name) }
  claim if succeeds {
    every name: Text { result.asked_for.has(name) == names.has(name) }
  }

  claim if succeeds {
    identical(result, Stack { ..old self, asked_for: result.asked_for })
  }

  for name in names {
    if not @resources.has(name) { fail Undeclared { name } }
  }

  @asked_for = Set.of(names)
  self
}

fn check_unshared(resources: Map<Name, Config>, exclusive: Set<Text>) {
  var users = Map<Text, Text>()
  for name, config in resources {
    :machine(machine) = config else continue
    for disk in machine.disks {
      if not exclusive.has(disk) { continue }
      if users.get(disk) is some(other) {
        fail Invalid { reason: "{disk} is exclusive, but both {other} and {name} list it" }
      }

      users[disk] = name
    }
  }
}

// Nothing is proved of the order that the library finds, so it's checked here.
fn arranged(resources: Map<Name, Config>, order: [Text]) -> Map<Text, Config> {
  claim is_in_order(result)

  var done = Map<Text, Config>()
  for name in order {
    config = resources[name]
    if done.has(name) or config.links().any(link => not done.has(link.target)) {
      panic("the resources aren't in dependency order")
    }

    done[name] = config
  }

  if done.size != resources.size { panic("the dependency order leaves out a resource") }
  done
}
