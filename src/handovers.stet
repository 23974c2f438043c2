// Works out which exclusive disks change machines.
import ./config { Config }
import ./inventory { Inventory, Resource }
import ./stack { Stack }

// A kept exclusive disk that the file gives to a machine that hasn't got it. These are their names.
pub data Gift { disk: Text, receiver: Text }

// Each gift, by its disk's id.
pub fn gifts(stack: Stack, kept: Map<Text, Resource>) -> Map<Text, Gift> {
  claim every id, gift in result { is_given(id, gift.disk, gift.receiver, stack, kept) }
  claim every id: Text {
    every disk: Text {
      every receiver: Text {
        not is_given(id, disk, receiver, stack, kept) or result.has(id)
      }
    }
  }

  var found = Map<Text, Gift>()
  for receiver, declared in stack.resources {
    :machine(machine) = declared else continue
    for disk in machine.disks {
      if not stack.exclusive.has(disk) { continue }
      survivor = kept.get(disk) else continue
      has_it = kept.get(receiver) is some(own) and own.config.has_disk(survivor.id)
      if not has_it { found[survivor.id] = Gift { disk, receiver } }
    }
  }

  found
}

// The names of the disks that one machine gives up to one receiver, in order.
pub data Holding { holder: Resource, disks: List<Text> }

// The handovers that a plan needs, and how far its steps have got with them.
pub type Handovers {
  gifts: read Map<Text, Gift>,
  // By the receiver's name, and then in the order of the holders' ids.
  holdings: Map<Text, List<Holding>>,
  // The receivers whose disks have been detached.
  served: Set<Text> = Set(),
}

pub fn Handovers.new(stack: Str, inventory: Inventory, gifts: Map<Text, Gift>) -> Handovers {
  var holdings = Map<Text, List<Holding>>()
  for holder in inventory.resources {
    if not holder.is_in(stack) { continue }
    held = holder.config.disks().filter_map(id => gifts.get(id))
    for receiver, given in held.group_by(gift => gift.receiver) {
      disks = given.map(gift => gift.disk).sorted()
      holdings.get_or_insert(receiver, []).push(Holding { holder, disks })
    }
  }

  for _, edit list in holdings { list.sort_by(holding => holding.holder.id[..]) }
  Handovers { gifts, holdings }
}

// The names of the disks that are handed to this machine.
pub fn Handovers.disks_for(self, receiver: Str) -> Set<Text> {
  holdings = @holdings.get(receiver) else return Set()
  Set.of(holdings.flat_map(holding => holding.disks))
}

// Returns who has this machine's disks, which count as detached from now on.
pub fn Handovers.detach_for(edit self, receiver: Str) -> List<Holding> {
  holdings = @holdings.get(receiver) else return []
  @served.add(receiver)
  holdings
}

// The resource's config as it's listed, less the disks that have been detached.
pub fn Handovers.remainder(self, resource: Resource) -> Config {
  resource.config.without_disks(id => @gifts.get(id) is some(gift) and @served.has(gift.receiver))
}

// The names of the disks that the resource has to hold on to until they're detached.
pub fn Handovers.still_held(self, resource: Resource) -> List<Text> {
  held = resource.config.disks().filter_map(id => @gifts.get(id))
  held.filter(gift => not @served.has(gift.receiver)).map(gift => gift.disk)
}

// ## Terms for the claims

pub spec fn is_given(
  id: Str,
  disk: Str,
  receiver: Str,
  stack: Stack,
  kept: Map<Text, Resource>,
) -> Bool {
  stack.exclusive.has(disk)
    and kept.get(disk) is some(survivor)
    and survivor.id == id
    and stack.resources.get(receiver) is some(:machine(declared))
    and declared.disks.has(disk)
    and not (kept.get(receiver) is some(own) and own.config is :machine(has) and has.disks.has(id))
}
