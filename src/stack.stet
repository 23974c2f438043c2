// Reads the file in which a developer declares a stack.
import graph
import json { Json }
import ./config { Config }

// A stack's name is also used for a file and in a URL.
pub type Name = Text where is_name(it), "must be made of letters, digits, - and _"

fn is_name(text: Str) -> Bool {
  not text.is_empty()
    and text.bytes.all(byte => byte.is_letter() or byte.is_digit() or byte is '-' | '_')
}

// Every link names a declared resource, which comes earlier in `resources`.
pub type Stack { pub readonly name: Name, pub readonly resources: Map<Text, Config> }

pub data Invalid { reason: Text }

data StackFile is Json { stack: Name, resources: Map<Name, Config> }

pub fn parse(source: [u8]) -> Stack {
  file = json.decode_strict<StackFile>(source) catch e {
    // The error's own text leaves out the resource's name, as a log would.
    fail Invalid { reason: if e.path.is_empty() { "{e.reason}" } else { "{e.path}: {e.reason}" } }
  }

  var names = List<Text>(), edges = List<(Text, Text)>()
  for name, config in file.resources {
    names.push(name)
    for link in config.links() {
      target = file.resources.get(link.target) else fail Invalid {
        reason: "{name} refers to {json.quote(link.target)}, which isn't declared",
      }

      if link.need is :id_of(kind) and target.kind() != kind {
        fail Invalid {
          reason: "{name} uses {link.target} as a {kind.name}, but it's a {target.kind().name}",
        }
      }

      edges.push((name, link.target))
    }
  }

  match graph.dependency_order(names, edges) {
    :sorted(order) => Stack {
      name: file.stack,
      resources: Map.of(order, name => (name, file.resources[name])),
    }
    :cycle(cycle) => fail Invalid {
      reason: "the references form a cycle: {cycle.join(" -> ")} -> {cycle[0]}",
    }
  }
}
