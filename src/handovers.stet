// Works out which exclusive disks change machines.
import ./inventory { Resource }
import ./stack { Stack }

// A kept exclusive disk that the file gives to a machine that hasn't got it. These are their names.
pub data Gift { disk: Text, receiver: Text }

// Each gift, by its disk's id.
pub fn gifts(stack: Stack, kept: Map<Text, Resource>) -> Map<Text, Gift> {
  claim every id, gift in result { is_given(id, gift.disk, gift.receiver, stack, kept) }
  claim every id: Text {
    every disk: Text {
      every receiver: Text {
        not is_given(id, disk, receiver, stack, kept) or result.has(id)
      }
    }
  }

  var found = Map<Text, Gift>()
  for receiver, declared in stack.resources {
    :machine(machine) = declared else continue
    for disk in machine.disks {
      if not stack.exclusive.has(disk) { continue }
      survivor = kept.get(disk) else continue
      has_it = kept.get(receiver) is some(own) and own.config.has_disk(survivor.id)
      if not has_it { found[survivor.id] = Gift { disk, receiver } }
    }
  }

  found
}

// ## Terms for the claims

pub spec fn is_given(
  id: Str,
  disk: Str,
  receiver: Str,
  stack: Stack,
  kept: Map<Text, Resource>,
) -> Bool {
  stack.exclusive.has(disk)
    and kept.get(disk) is some(survivor)
    and survivor.id == id
    and stack.resources.get(receiver) is some(:machine(declared))
    and declared.disks.has(disk)
    and not (kept.get(receiver) is some(own) and own.config is :machine(has) and has.disks.has(id))
}
