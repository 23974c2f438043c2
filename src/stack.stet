// Reads the file in which a developer declares a stack.
import graph
import json { Json }
import ./config { Config }

// A stack's name is also used for a file and in a URL.
pub type Name = Text where is_name(it), "must be made of letters, digits, - and _"

fn is_name(text: Str) -> Bool {
  not text.is_empty()
    and text.bytes.all(byte => byte.is_letter() or byte.is_digit() or byte is '-' | '_')
}

pub type Stack { pub readonly name: Name, pub readonly resources: Map<Text, Config> }
  claim is_in_order(@resources)

// Every link names a declared resource, which comes earlier.
pub spec fn is_in_order(resources: Map<Text, Config>) -> Bool {
  entries = resources.entry_list()
  every at, entry in entries {
    every name: Text {
      if entry.value.refers_to(name) {
        any earlier in 0..at { entries[earlier].key == name }
      }
    }
  }
}

pub data Invalid { reason: Text }

data StackFile is Json { stack: Name, resources: Map<Name, Config> }

pub fn parse(source: [u8]) -> Stack {
  file = json.decode_strict<StackFile>(source) catch e {
    // The error's own text leaves out the resource's name, as a log would.
    fail Invalid { reason: if e.path.is_empty() { "{e.reason}" } else { "{e.path}: {e.reason}" } }
  }

  var names = List<Text>(), edges = List<(Text, Text)>()
  for name, config in file.resources {
    names.push(name)
    for link in config.links() {
      target = file.resources.get(link.target) else fail Invalid {
        reason: "{name} refers to {json.quote(link.target)}, which isn't declared",
      }

      if link.need is :id_of(kind) and target.kind() != kind {
        fail Invalid {
          reason: "{name} uses {link.target} as a {kind.name}, but it's a {target.kind().name}",
        }
      }

      edges.push((name, link.target))
    }
  }

  match graph.dependency_order(names, edges) {
    :sorted(order) => Stack { name: file.stack, resources: arranged(file.resources, order) }
    :cycle(cycle) => fail Invalid {
      reason: "the references form a cycle: {cycle.join(" -> ")} -> {cycle[0]}",
    }
  }
}

// Nothing is proved of the order that the library finds, so it's checked here.
fn arranged(resources: Map<Name, Config>, order: [Text]) -> Map<Text, Config> {
  claim is_in_order(result)

  var done = Map<Text, Config>()
  for name in order {
    config = resources[name]
    if done.has(name) or config.links().any(link => not done.has(link.target)) {
      panic("the resources aren't in dependency order")
    }

    done[name] = config
  }

  if done.size != resources.size { panic("the dependency order leaves out a resource") }
  done
}
