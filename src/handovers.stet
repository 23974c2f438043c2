// Works out which exclusive disks change machines.
import ./config { Config }
import ./inventory { Inventory, Resource, has_disk }
import ./stack { Stack }

// A kept exclusive disk that the file gives to a machine that hasn't got it. These are their names.
pub data Gift { disk: Text, receiver: Text }

// Each gift, by its disk's id.
pub fn gifts(stack: Stack, kept: Map<Text, Resource>) -> Map<Text, Gift> {
  claim every id, gift in result { is_given(id, gift.disk, gift.receiver, stack, kept) }
  claim every id: Text {
    every disk: Text {
      every receiver: Text {
        not is_given(id, disk, receiver, stack, kept) or result.has(id)
      }
    }
  }

  var found = Map<Text, Gift>()
  for receiver, declared in stack.resources {
    invariant every id: Text {
      every disk: Text {
        every done: Text {
          _rest.has(done) or not is_given(id, disk, done, stack, kept) or found.has(id)
        }
      }
    }

    :machine(machine) = declared else continue
    spec earlier = found
    for disk in machine.disks {
      invariant every id, _ in earlier { found.has(id) }
      invariant every id: Text {
        every done: Text {
          _rest.has(done) or not is_given(id, done, receiver, stack, kept) or found.has(id)
        }
      }

      if not stack.exclusive.has(disk) { continue }
      survivor = kept.get(disk) else continue
      has_it = kept.get(receiver) is some(own) and own.config.has_disk(survivor.id)
      if not has_it { found[survivor.id] = Gift { disk, receiver } }
    }
  }

  found
}

// The names of the disks that one machine gives up to one receiver, in order.
pub data Holding { holder: Resource, disks: List<Text> }

// The handovers that a plan needs, and how far its steps have got with them.
pub type Handovers {
  gifts: read Map<Text, Gift>,
  // By the receiver's name, and then in the order of the holders' ids.
  holdings: Map<Text, List<Holding>>,
  // The receivers whose disks have been detached.
  served: Set<Text> = Set(),
}

pub fn Handovers.new(stack: Stack, inventory: Inventory, gifts: Map<Text, Gift>) -> Handovers {
  proved require are_assigned(gifts, stack)
  claim result.are_for(stack)

  var holdings = Map<Text, List<Holding>>()
  for holder in inventory.resources {
    invariant are_fair(holdings, stack)

    if not holder.is_in(stack.name) { continue }
    held = holder.config.disks().filter_map(id => gifts.get(id))
    for receiver, given in held.group_by(gift => gift.receiver) {
      disks = given.map(gift => gift.disk).sorted()
      holdings.get_or_insert(receiver, []).push(Holding { holder, disks })
    }
  }

  for _, edit list in holdings { list.sort_by(holding => holding.holder.id[..]) }
  Handovers { gifts, holdings }
}

// The names of the disks that are handed to this machine, in order.
pub fn Handovers.disks_for(self, receiver: Str) -> List<Text> {
  claim every stack: Stack {
    not @are_for(stack) or every disk in result { is_assigned(disk, receiver, stack) }
  }

  holdings = @holdings.get(receiver) else return []
  Set.of(holdings.flat_map(holding => holding.disks)).keys().sorted()
}

// Returns who has this machine's disks, which count as detached from now on.
pub fn Handovers.detach_for(edit self, receiver: Str) -> List<Holding> {
  holdings = @holdings.get(receiver) else return []
  @served.add(receiver)
  holdings
}

// The resource's config as it's listed, less the disks that have been detached.
pub fn Handovers.remainder(self, resource: Resource) -> Config {
  var config = resource.config
  if edit config is :machine(machine) {
    machine.disks.retain(id => not (@gifts.get(id) is some(gift) and @served.has(gift.receiver)))
  }

  config
}

// The declared config, without the disks that the machine is yet to be handed, and with those that
// it has to hold on to until they're detached.
pub fn Handovers.interim(self, name: Str, declared: Config, kept: Map<Text, Resource>) -> Config {
  claim every stack: Stack {
    not @are_for(stack) or result.differs_only_in(declared, stack.exclusive)
  }

  var config = declared
  if edit config is :machine(machine) {
    if not @served.has(name) {
      for disk in @disks_for(name) { machine.disks.swap_remove(disk) }
    }

    if kept.get(name) is some(own) {
      for id in own.config.disks() {
        if @gifts.get(id) is some(gift) and not @served.has(gift.receiver) {
          machine.disks.add(gift.disk)
        }
      }
    }
  }

  config
}

// ## Terms for the claims

pub spec fn is_given(
  id: Str,
  disk: Str,
  receiver: Str,
  stack: Stack,
  kept: Map<Text, Resource>,
) -> Bool {
  is_assigned(disk, receiver, stack)
    and kept.get(disk) is some(survivor)
    and survivor.id == id
    and not (kept.get(receiver) is some(own) and has_disk(own, id))
}

// The file gives this exclusive disk to this machine.
pub spec fn is_assigned(disk: Str, receiver: Str, stack: Stack) -> Bool {
  stack.exclusive.has(disk)
    and stack.resources.get(receiver) is some(:machine(declared))
    and declared.disks.has(disk)
}

pub spec fn are_assigned(gifts: Map<Text, Gift>, stack: Stack) -> Bool {
  every _, gift in gifts { is_assigned(gift.disk, gift.receiver, stack) }
}

pub spec fn Holding.is_for(self, receiver: Str, stack: Stack) -> Bool {
  @holder.stack == stack.name and every disk in @disks { is_assigned(disk, receiver, stack) }
}

spec fn are_fair(holdings: Map<Text, List<Holding>>, stack: Stack) -> Bool {
  every receiver, list in holdings {
    every holding in list { holding.is_for(receiver, stack) }
  }
}

pub spec fn Handovers.are_for(self, stack: Stack) -> Bool {
  are_assigned(@gifts, stack) and are_fair(@holdings, stack)
}
