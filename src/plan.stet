// Compares a stack with the provider's inventory, and works out the steps from one to the other.
//
// Replacing isn't a step of its own. A declared resource takes over an existing one that can be
// altered to fit, or else is created, and whatever nothing took over is deleted. So a run that was
// cut short, with both the old and the new resource in place, needs no special case.
part plan_rules

import graph
import ./config { Config, Difference }
import ./handovers { Gift, Handovers, Holding, is_declared, is_given }
import ./inventory { Inventory, Resource, has_disk, resolve }
import ./others { Other }
import ./spread
import ./stack { Stack }

// Each `wanted` config refers to other resources by name. It's as declared, but for the disks that
// a later step of a handover attaches or detaches. Lists of `disks` hold names too, in order.
pub type Action =
  | keep(Resource)
  | create(wanted: Config)
  | update(Resource, wanted: Config)
  | detach(Detach)
  | attach(wanted: Config, disks: List<Text>)
  | delete(Resource)

pub data Detach { holder: Resource, receiver: Text, disks: List<Text>, remainder: Remainder }

// What a detach leaves its holder with. Until its own step a holder is as it's listed, with ids and
// addresses, some of which have no name in the file. After that it refers to others by name.
pub type Remainder = listed(Config) | wanted(Config)

pub type Cause = asked_for | differs(Difference)

pub table Cause.forces_replacement(self) -> Bool {
  :asked_for           => true
  :differs(difference) => difference.forces_replacement
}

pub data Step {
  name: Text,  // That of the resource which it acts on.
  action: Action,
  // The declared disks that a create leaves to a handover.
  awaited: List<Text> = [],
  // What an update alters, or why the resource that a create replaces can't stay.
  causes: List<Cause> = [],
  // The positions of the steps that have to succeed first. They come earlier in the plan, except
  // that a detach may wait for the deletion of a spare copy.
  after: List<Size> = [],
}

// `exclusive` has the names of the exclusive disks.
pub type Plan { pub readonly steps: List<Step>, pub readonly exclusive: Set<Text> }

// `copies` are those of the disk, or of its network if the disk has no other.
pub type Refusal =
  | attached(disk: Resource, machine: Resource, copies: List<Resource>)
  | asked_while_attached(disk: Resource, machine: Resource, asked_for: Text)
  | protected(disk: Resource, why_replaced: List<Cause>)
  | used_outside(Resource, user: Resource)
  | used_by_other(Resource, user: Other)
  | cycle(List<Resource>)
  | held_outside(disk: Resource, machine: Resource)
  | spare_in_the_way(disk: Text, spare: Resource)
  | unclear(disk: Resource, copies: List<Resource>)
  | larger(disk: Resource, size_gb: Int, declared_gb: Int)

pub fn make(stack: Stack, inventory: Inventory) -> Plan {
  claim if succeeds {
    every step in result.steps { is_allowed(step.action, stack) }
  }

  // Each declared name has one step, which keeps its survivor or else creates it. A detach waits
  // for that step of its receiver.
  claim if succeeds {
    builds_all(result.steps, stack, spread.survivors(stack, inventory))
  }

  claim if succeeds { own_names(result.steps) == stack.resources.keys() }

  // All else in the stack is deleted, after its replacement and the steps of what refers to it.
  claim if succeeds {
    deletes_the_rest(result.steps, stack, inventory, spread.survivors(stack, inventory))
  }

  // Each name that was asked for gets a new resource, and every one that it had is deleted.
  claim if succeeds {
    every step in result.steps {
      if stack.asked_for.has(step.name) { step.action is not :keep(_) | :update(_, _) }
    }
  }

  claim if succeeds {
    every resource in inventory.resources {
      if resource.stack == stack.name and stack.asked_for.has(resource.name) {
        any step in result.steps { deletes(step, resource.id) }
      }
    }
  }

  // It's only refused for one of these reasons.
  claim if fails refusal {
    is_justified(refusal, stack, inventory, spread.survivors(stack, inventory))
  }

  // Unless it's refused, every protected disk stays, and none gets a new disk in its place.
  claim if succeeds {
    every disk in inventory.resources {
      if disk.stack == stack.name and has_protection(disk, stack) {
        every step in result.steps {
          not deletes(step, disk.id) and not (step.name == disk.name and step.action is :create(_))
        }
      }
    }
  }

  // An attached disk is only deleted if the file drops it, or forces its replacement.
  claim if succeeds {
    every disk in inventory.resources {
      if is_attached(disk, inventory) and fits_file(disk, stack, inventory) {
        every step in result.steps { not deletes(step, disk.id) }
      }
    }
  }

  // Unless it's asked for, a disk that fits the file only goes for a copy that's evidently in use.
  claim if succeeds {
    every disk in inventory.resources {
      if may_have_the_data(disk, stack, inventory, spread.survivors(stack, inventory)) {
        every step in result.steps { not deletes(step, disk.id) }
      }
    }
  }

  // An attached disk isn't emptied just for being larger than declared.
  claim if succeeds {
    every disk in inventory.resources {
      if may_have_been_enlarged(disk, stack, inventory) {
        every step in result.steps { not deletes(step, disk.id) }
      }
    }
  }

  // No machine is given an exclusive disk that one outside the stack has.
  claim if succeeds {
    spares_outsiders(stack, inventory, spread.survivors(stack, inventory))
  }

  kept = spread.survivors(stack, inventory)
  gifts = handovers.gifts(stack, kept)
  spare_attached_disks(stack, inventory, kept)
  var steps = declared_steps(stack, inventory, kept, gifts)
  add_deletions(edit steps, stack, inventory, kept)
  check_outsiders(stack, inventory, kept, gifts)
  spec undelayed = steps
  await_spares(edit steps, spare_deletions(steps, stack, inventory))
  prove every at, step in steps { is_fair_step(step, steps[..at], stack, kept) } by {
    step_stays_fair(steps, undelayed, at, stack, kept)
  }

  proof deletions_stay_fair(steps, undelayed, stack, inventory, kept)
  check_unclear_copies(stack, inventory, kept)
  check_larger_disks(stack, inventory, kept)
  Plan { steps, exclusive: stack.exclusive }
}

fn check_outsiders(
  stack: Stack,
  inventory: Inventory,
  kept: Map<Text, Resource>,
  gifts: Map<Text, Gift>,
) {
  proved require every id, gift in gifts { is_given(id, gift.disk, gift.receiver, stack, kept) }
  claim if succeeds {
    every user in inventory.resources {
      every id, _ in gifts { user.stack == stack.name or not has_disk(user, id) }
    }
  }

  claim if fails refusal { is_justified(refusal, stack, inventory, kept) }

  for user in inventory.resources {
    :machine(machine) = user.config else continue
    if user.is_in(stack.name) { continue }
    for id in machine.disks {
      if gifts.get(id) is some(gift) { fail Refusal.held_outside(kept[gift.disk], user) }
    }
  }
}

// A copy of a disk that's attached and fits the file may be the one with the data, however it
// ranks. Asking for its replacement doesn't let it go either.
fn spare_attached_disks(stack: Stack, inventory: Inventory, kept: Map<Text, Resource>) {
  claim if succeeds {
    every disk in inventory.resources {
      if is_attached(disk, inventory) and fits_file(disk, stack, inventory) {
        not is_left_over(disk, stack, kept) or has_protection(disk, stack)
      }
    }
  }

  claim if fails refusal { is_justified(refusal, stack, inventory, kept) }

  holders = disk_holders(inventory.resources)
  for disk in inventory.resources {
    holder = holders.get(disk.id) else continue
    if not (is_unwanted(disk, stack, kept) and is_fitting_disk(disk, stack, inventory)) { continue }
    machine = inventory.resources[holder]
    if request_reaching(disk.name, stack) is some(name) {
      if is_protected(disk, stack) { continue }  // Its deletion is refused for that.
      fail Refusal.asked_while_attached(disk, machine, name)
    }

    fail Refusal.attached(disk, machine, copies_to_choose_from(disk, stack, inventory))
  }
}

// A disk that no machine has may still be the one with the data, as in the middle of a move.
fn check_unclear_copies(stack: Stack, inventory: Inventory, kept: Map<Text, Resource>) {
  claim if succeeds {
    every disk in inventory.resources {
      not (is_left_over(disk, stack, kept) and may_have_the_data(disk, stack, inventory, kept))
    }
  }

  claim if fails refusal { is_justified(refusal, stack, inventory, kept) }

  holders = disk_holders(inventory.resources)
  for disk in inventory.resources {
    if not (is_unwanted(disk, stack, kept) and is_fitting_disk(disk, stack, inventory)) { continue }
    is_settled = kept.get(disk.name) is some(survivor)
      and (holders.has(survivor.id) or survivor.config.is_protected())
    if is_settled or request_reaching(disk.name, stack) is not none { continue }
    fail Refusal.unclear(disk, copies_to_choose_from(disk, stack, inventory))
  }
}

// A disk that was enlarged at the provider looks just like one that the file shrinks.
fn check_larger_disks(stack: Stack, inventory: Inventory, kept: Map<Text, Resource>) {
  claim if succeeds {
    every disk in inventory.resources {
      not (is_left_over(disk, stack, kept) and may_have_been_enlarged(disk, stack, inventory))
    }
  }

  claim if fails refusal { is_justified(refusal, stack, inventory, kept) }

  holders = disk_holders(inventory.resources)
  fitting = names_that_fit(stack, inventory)
  for resource in inventory.resources {
    :disk(disk) = resource.config else continue
    some(:disk(declared)) = stack.resources.get(resource.name) else continue
    if is_unwanted(resource, stack, kept)
        and disk.size_gb > declared.size_gb
        and is_fitting_network(disk.network, declared.network, stack, inventory)
        and holders.has(resource.id)
        and not (stack.asked_for.has(resource.name) or fitting.has(resource.name)) {
      fail Refusal.larger(resource, disk.size_gb, declared.size_gb)
    }
  }
}

// The names of the disks that have a copy which fits the file.
fn names_that_fit(stack: Stack, inventory: Inventory) -> Set<Text> {
  claim every name: Text { result.has(name) == has_fitting_copy(name, stack, inventory) }

  var names = Set<Text>()
  for disk in inventory.resources {
    if disk.is_in(stack.name) and is_fitting_disk(disk, stack, inventory) { names.add(disk.name) }
  }

  names
}

// A disk's only copy can still be on a copy of its network that isn't kept.
fn copies_to_choose_from(disk: Resource, stack: Stack, inventory: Inventory) -> List<Resource> {
  copies = copies_of(disk, stack, inventory)
  if copies.size > 1 { return copies }
  network = inventory.resources.first_where(each => disk.is_bound_to(each))
  copies_of(network else panic("a disk that fits has a network"), stack, inventory)
}

// The resource, and the others of its name and kind in the stack.
fn copies_of(resource: Resource, stack: Stack, inventory: Inventory) -> List<Resource> {
  inventory.resources.filter(each => {
    is_alike = each.name == resource.name and each.config.kind() == resource.config.kind()
    each.id == resource.id or (each.is_in(stack.name) and is_alike)
  })
}

// The name that was asked for, if it's that of this disk or of its network.
fn request_reaching(disk: Str, stack: Stack) -> Text? {
  some(:disk(declared)) = stack.resources.get(disk) else return none
  if stack.asked_for.has(disk) { return disk }
  if stack.asked_for.has(declared.network) { declared.network } else { none }
}

// For each attached disk's id, the position of a machine that has it.
fn disk_holders(resources: [Resource]) -> Map<Text, Size> {
  claim every id, at in result { at < resources.size and has_disk(resources[at], id) }
  claim every user in resources {
    every id: Text {
      if has_disk(user, id) { result.has(id) }
    }
  }

  var holders = Map<Text, Size>()
  for at, user in resources {
    :machine(machine) = user.config else continue
    for id in machine.disks { holders[id] = at }
  }

  holders
}

fn is_fitting_disk(resource: Resource, stack: Stack, inventory: Inventory) -> Bool {
  claim result == fits_file(resource, stack, inventory)

  :disk(disk) = resource.config else return false
  some(:disk(declared)) = stack.resources.get(resource.name) else return false
  disk.size_gb <= declared.size_gb
    and is_fitting_network(disk.network, declared.network, stack, inventory)
}

fn is_fitting_network(id: Str, name: Str, stack: Stack, inventory: Inventory) -> Bool {
  claim result == is_network_for(id, name, stack, inventory)

  network = inventory.find(id) else return false
  network.name == name
    and stack.resources.get(name) is some(wanted)
    and wanted is :network(_)
    and network.config.can_become(wanted)
}

// Unless a disk is protected, being attached may be all that tells it from a spare copy, or its
// network from one. If a run stopped after the detach, the next could keep the wrong one. So this
// finds the deletions that have to come before each disk's detach.
fn spare_deletions(steps: [Step], stack: Stack, inventory: Inventory) -> Map<Text, List<Size>> {
  claim if fails refusal {
    refusal is :spare_in_the_way(disk, spare)
      and any step in steps {
        step.action is :delete(deleted) and identical(deleted, spare)
      }
      and any step in steps { step.action is :attach(_, disks) and disks.has(disk) }
      and is_spare_for(disk, spare, stack)
  }

  var spares = Map<Text, List<(Size, Resource)>>(), follows_handover = List<Bool>()
  for at, step in steps {
    invariant every name, found in spares {
      every spare in found {
        spare.0 < at
          and spare.1.name == name
          and steps[spare.0].action is :delete(deleted)
          and identical(deleted, spare.1)
      }
    }

    follows_handover.push(
      step.action is :detach(_) or step.after.any(needed => follows_handover[needed])
    )
    if step.action is :delete(resource) and could_be_kept(resource, stack, inventory) {
      spares.get_or_insert(resource.name, []).push((at, resource))
    }
  }

  var deletions = Map<Text, List<Size>>()
  for step in steps {
    :attach(_, disks) = step.action else continue
    for disk in disks {
      :disk(declared) = stack.resources[disk] else panic("only a disk is handed over")
      if declared.protected { continue }
      for (at, spare) in (spares.get(disk) else []) + (spares.get(declared.network) else []) {
        if follows_handover[at] { fail Refusal.spare_in_the_way(disk, spare) }
        deletions.get_or_insert(disk, []).push(at)
      }
    }
  }

  deletions
}

// Whether it's a disk or a network that fits the file.
fn could_be_kept(resource: Resource, stack: Stack, inventory: Inventory) -> Bool {
  declared = stack.resources.get(resource.name) else return false
  if declared is :network(_) {
    resource.config.can_become(declared)
  } else {
    is_fitting_disk(resource, stack, inventory)
  }
}

fn await_spares(edit steps: List<Step>, deletions: Map<Text, List<Size>>) {
  claim only_delays_detaches(steps, old steps)

  for edit step in steps {
    :detach(detach) = step.action else continue
    step.after += detach.disks.flat_map(disk => deletions.get(disk) else [])
  }
}

// A step of its own for each declared resource, followed by the handover that it receives.
fn declared_steps(
  stack: Stack,
  inventory: Inventory,
  kept: Map<Text, Resource>,
  gifts: Map<Text, Gift>,
) -> List<Step> {
  proved require spread.are_from(kept, stack, inventory) and handovers.are_declared(gifts, stack)
  claim every step in result {
    is_allowed(step.action, stack) and step.action is not :delete(_)
  }

  claim builds_all(result, stack, kept)
  claim own_names(result) == stack.resources.keys()

  existing = inventory.by_name(stack.name)
  var moves = Handovers(stack, inventory, gifts), draft = Draft { stack, kept }
  for name, declared in stack.resources {
    invariant moves.are_for(stack) and identical(draft.stack, stack) and identical(draft.kept, kept)
    invariant every each, _ in stack.resources { draft.own.has(each) == not _rest.has(each) }
    invariant own_names(draft.steps)
      == stack.resources.keys()[..stack.resources.size - _rest.size()]

    step = own_step(name, declared, stack.asked_for.has(name), kept, existing, moves)
    draft.add_own(step, declared)
    draft.add_handover(name, declared, edit moves)
  }

  take draft.steps
}

fn own_step(
  name: Str,
  declared: Config,
  is_asked_for: Bool,
  kept: Map<Text, Resource>,
  existing: Map<Text, List<Resource>>,
  moves: Handovers,
) -> Step {
  claim result.name == name and every stack: Stack {
    not moves.are_for(stack) or builds(result, declared, stack, kept)
  }

  wanted = moves.interim(name, declared, kept)
  if kept.get(name) is some(resource) {
    causes = causes_between(moves.remainder(resource), resolve(wanted, kept))
    if causes.is_empty() { return Step { name, action: :keep(resource) } }
    return Step { name, action: :update(resource, wanted), causes }
  }

  var step = Step { name, action: :create(wanted), awaited: moves.disks_for(name) }
  if existing.get(name) is some(candidates) and candidates.first() is some(replaced) {
    if is_asked_for { step.causes.push(:asked_for) }
    step.causes += causes_between(replaced.config, resolve(declared, kept))
  }

  step
}

fn causes_between(existing: Config, wanted: Config) -> List<Cause> {
  existing.differences(wanted).map(difference => Cause.differs(difference))
}

// The steps so far, and the positions of those that later ones wait for.
type Draft {
  stack: read Stack,
  kept: read Map<Text, Resource>,
  steps: List<Step> = [],
  own: Map<Text, Size> = Map(),       // by name
  attaches: Map<Text, Size> = Map(),  // by the receiver's name
  latest: Map<Text, Size> = Map(),    // the last operation on each existing resource, by its id
}
  claim every at, step in @steps { is_fair_step(step, @steps[..at], @stack, @kept) }
  claim every step in @steps {
    step.action is not :delete(_) and (not declares(step, step.name) or @own.has(step.name))
  }

  claim every name, at in @own { at < @steps.size and declares(@steps[at], name) }
  claim every name, at in @attaches { at < @steps.size and attaches_to(@steps[at], name) }
  claim every id, at in @latest { at < @steps.size and alters(@steps[at], id, @kept) }

// It's for the same plan, and has new steps of their own for just these names.
spec fn Draft.extends(self, earlier: Draft, names: [Text]) -> Bool {
  identical(@stack, earlier.stack)
    and identical(@kept, earlier.kept)
    and own_names(@steps) == own_names(earlier.steps) + names
    and every name: Text { @own.has(name) == (earlier.own.has(name) or names.has(name)) }
}

fn Draft.add_own(edit self, take step: Step, declared: Config) {
  proved require @stack.resources.get(step.name) is some(config) and identical(config, declared)
  proved require builds(step, declared, @stack, @kept) and not @own.has(step.name)
  claim @extends(old self, [(old step).name])

  // Waiting even for a resource that's kept means that all that a link leads to is as declared by
  // the time it's made. So runs that stop halfway can't add up to a cycle, which couldn't be
  // deleted.
  links = declared.links()
  step.after =
    links.map(link => @own[link.target]) + links.filter_map(link => @attaches.get(link.target))
  @add(step)
}

fn Draft.add_handover(edit self, receiver: Str, declared: Config, edit moves: Handovers) {
  proved require @stack.resources.get(receiver) is some(config) and identical(config, declared)
  proved require moves.are_for(@stack)
  claim @extends(old self, []) and moves.are_for(@stack)

  holdings = moves.detach_for(receiver)
  if holdings.is_empty() { return }

  var detaches = List<Size>()
  for holding in holdings {
    Holding { holder, disks } = holding
    detach = Detach { holder, receiver, disks, remainder: @remainder(holder, moves) }
    detaches.push(@steps.size)
    @add(Step { name: holder.name, action: :detach(detach), after: [@own[receiver]] })
  }

  attach = Action.attach(moves.interim(receiver, declared, @kept), moves.disks_for(receiver))
  @add(Step { name: receiver, action: attach, after: detaches })
}

fn Draft.remainder(self, holder: Resource, moves: Handovers) -> Remainder {
  has_had_own_step = @own.has(holder.name) and not is_unwanted(holder, @stack, @kept)
  if not has_had_own_step { return :listed(moves.remainder(holder)) }
  :wanted(moves.interim(holder.name, @stack.resources[holder.name], @kept))
}

// Each operation sends a whole config, so those on one resource have to go one at a time.
fn Draft.add(edit self, take step: Step) {
  proved require is_fair_step(step, @steps, @stack, @kept) and step.action is not :delete(_)
  claim @extends(old self, own_names([old step]))

  at = @steps.size
  if altered_id(step, @kept) is some(id) {
    if @latest.get(id) is some(previous) { step.after.push(previous) }
    @latest[id] = at
  }

  prove is_fair_step(step, @steps, @stack, @kept)
  if step.action is :keep(_) | :create(_) | :update(_, _) { @own[step.name] = at }
  if step.action is :attach(_, _) { @attaches[step.name] = at }
  @steps.push(step)
}

// A receiver that's still to be created has no id, and nothing but its attach alters it.
fn altered_id(step: Step, kept: Map<Text, Resource>) -> Text? {
  match step.action {
    :update(resource, _) => resource.id
    :detach(detach) => detach.holder.id
    :attach(_, _) => kept.get(step.name)?.id
    :keep(_) | :create(_) | :delete(_) => none
  }
}

// Adds the steps that delete what's left over. Each waits for its replacement, for the disks that
// it hands over to be attached, and for every resource that refers to it to be updated or deleted.
fn add_deletions(
  edit steps: List<Step>,
  stack: Stack,
  inventory: Inventory,
  kept: Map<Text, Resource>,
) {
  proved require builds_all(steps, stack, kept)
    and every step in steps { step.action is not :delete(_) }
  claim if succeeds {
    (old steps).size <= steps.size and identical(steps[..(old steps).size], (old steps)[..])
  }

  claim if succeeds {
    every step in steps[(old steps).size..] {
      step.action is :delete(_) and is_allowed(step.action, stack)
    }
  }

  claim if succeeds { own_names(steps) == own_names(old steps) }
  claim if succeeds { deletes_the_rest(steps, stack, inventory, kept) }
  claim if fails refusal { is_justified(refusal, stack, inventory, kept) }

  var index = StepIndex.of(steps)
  referrers = inventory.referrers()
  order = referrers_first(leftovers(stack, inventory, kept), referrers, inventory)
  for done, at in order {
    invariant steps.size == (old steps).size + done
      and identical(steps[..(old steps).size], (old steps)[..])
    invariant every i in (old steps).size..steps.size {
      is_fair_deletion(steps, i, stack, inventory, kept)
    }

    invariant every i in 0..done {
      deletes(steps[(old steps).size + i], inventory.resources[order[i]].id)
    }

    resource = inventory.resources[at]
    step = deletion(resource, referrers[at], steps, index, stack, inventory)
    index.by_id[resource.id] = steps.size
    steps.push(step)
  }
}

data StepIndex {
  // Where each declared name's own step is, and each existing resource's.
  by_name: Map<Text, Size> = Map(),
  by_id: Map<Text, Size> = Map(),
  // Where each receiver's attach is, and the receivers of each holder's disks, by its id.
  attaches: Map<Text, Size> = Map(),
  receivers: Map<Text, List<Text>> = Map(),
}

spec fn StepIndex.is_of(self, steps: [Step]) -> Bool {
  every name, at in @by_name { at < steps.size and declares(steps[at], name) }
    and every id, at in @by_id { at < steps.size and acts_on(steps[at], id) }
    and every name, at in @attaches { at < steps.size and attaches_to(steps[at], name) }
    and every id, names in @receivers {
      every name in names {
        any step in steps { hands_over(step, id, name) }
      }
    }
    and every step in steps {
      if step.action is :detach(detach) {
        @receivers.get(detach.holder.id) is some(names) and names.has(detach.receiver)
      }
    }
}

fn StepIndex.of(steps: [Step]) -> StepIndex {
  proved require every step in steps { step.action is not :delete(_) }
  claim result.is_of(steps) and every step in steps {
    not declares(step, step.name) or result.by_name.has(step.name)
  }

  var index = StepIndex {}
  for at, step in steps {
    match step.action {
      :detach(detach) => index.receivers.get_or_insert(detach.holder.id, []).push(detach.receiver)
      :attach(_, _) => index.attaches[step.name] = at
      else => index.by_name[step.name] = at
    }

    if step.action is :keep(resource) | :update(resource, _) { index.by_id[resource.id] = at }
  }

  index
}

// `referrers` has the positions in the inventory of all that refer to the resource.
fn deletion(
  resource: Resource,
  referrers: [Size],
  earlier: [Step],
  index: StepIndex,
  stack: Stack,
  inventory: Inventory,
) -> Step {
  proved require index.is_of(earlier)
    and every name, _ in stack.resources { index.by_name.has(name) }
  proved require every at in referrers {
    at < inventory.resources.size and inventory.resources[at].uses(resource)
  }

  proved require every at, user in inventory.resources {
    if user.uses(resource) { referrers.has(at) }
  }

  claim if succeeds {
    result.action is :delete(deleted)
      and identical(deleted, resource)
      and not has_protection(resource, stack)
      and waits_for_users(result.after, earlier, resource, stack, inventory)
  }

  claim if fails refusal {
    match refusal {
      :protected(disk, _) => identical(disk, resource) and has_protection(disk, stack)
      :used_outside(used, user) => identical(used, resource)
        and inventory.lists(user)
        and user.stack != stack.name
        and user.uses(used)
      :used_by_other(used, user) =>
        identical(used, resource) and is_other_user(user, used, inventory)
      :attached(_, _, _) | :asked_while_attached(_, _, _) | :unclear(_, _) => false
      :cycle(_) | :held_outside(_, _) | :spare_in_the_way(_, _) | :larger(_, _, _) => false
    }
  }

  var after = List<Size>()
  if index.by_name.get(resource.name) is some(replacement) { after.push(replacement) }
  if is_protected(resource, stack) {
    fail Refusal.protected(resource, after.flat_map(replacement => earlier[replacement].causes))
  }

  if inventory.other_users(resource).first() is some(at) {
    fail Refusal.used_by_other(resource, inventory.others[at])
  }

  if index.attaches.get(resource.name) is some(attach) { after.push(attach) }
  if index.receivers.get(resource.id) is some(receivers) {
    for receiver in receivers { after.push(index.attaches[receiver]) }
  }

  for referrer in referrers {
    user = inventory.resources[referrer]
    if not user.is_in(stack.name) { fail Refusal.used_outside(resource, user) }
    after.push(index.by_id[user.id])
  }

  Step { name: resource.name, action: :delete(resource), after }
}

// The positions in the inventory of the stack's resources that aren't kept.
fn leftovers(stack: Stack, inventory: Inventory, kept: Map<Text, Resource>) -> List<Size> {
  claim every at in result {
    at < inventory.resources.size and is_left_over(inventory.resources[at], stack, kept)
  }

  claim every at, resource in inventory.resources {
    if is_left_over(resource, stack, kept) { result.has(at) }
  }

  var found = List<Size>()
  for at, resource in inventory.resources {
    if is_unwanted(resource, stack, kept) { found.push(at) }
  }

  found
}

fn is_unwanted(resource: Resource, stack: Stack, kept: Map<Text, Resource>) -> Bool {
  is_kept = kept.get(resource.name) is some(survivor) and survivor.id == resource.id
  resource.is_in(stack.name) and not is_kept
}

// The provider's mark counts, so that a disk stays protected when it's dropped from the file. The
// file's counts too, so that protection holds from the moment it's written.
fn is_protected(resource: Resource, stack: Stack) -> Bool {
  is_declared_so = stack.resources.get(resource.name) is some(declared) and declared.is_protected()
  resource.config.is_protected() or (resource.config is :disk(_) and is_declared_so)
}

// Orders `positions`, which are in the inventory, so that each comes after its referrers.
fn referrers_first(positions: [Size], referrers: [List<Size>], inventory: Inventory) -> List<Size> {
  proved require referrers.size == inventory.resources.size
    and every at, resource in inventory.resources {
      every user in referrers[at] {
        user < inventory.resources.size and inventory.resources[user].uses(resource)
      }
    }

  claim if succeeds {
    result.size == positions.size
      and every at in result { positions.has(at) }
      and every at in positions { result.has(at) }
  }

  claim if fails refusal {
    refusal is :cycle(resources) and is_cycle(resources) and every resource in resources {
      any at in positions {
        at < inventory.resources.size and identical(inventory.resources[at], resource)
      }
    }
  }

  var nodes = Map<Size, Int>(), edges = List<(Int, Int)>()
  for node, at in positions { nodes[at] = node }
  for node, at in positions {
    for referrer in referrers[at] {
      if nodes.get(referrer) is some(other) { edges.push((node, other)) }
    }
  }

  uses = graph.Graph.from_edges(positions.size, edges) else panic("an edge leads out of the graph")
  order = uses.reverse_toposort() catch cycle {
    // The library's order is proved, but its cycle isn't.
    members = cycle.nodes.map(node => positions[node])
    if not is_ring(members, referrers) { panic("this isn't a cycle") }
    fail Refusal.cycle(members.map(at => inventory.resources[at]))
  }

  order.map(node => positions[node])
}

// Whether the next refers to each, and the first to the last.
fn is_ring(members: [Size], referrers: [List<Size>]) -> Bool {
  claim if result {
    members.size > 0 and every at in members {
      at < referrers.size and any user in members { referrers[at].has(user) }
    }
  }

  for i, at in members {
    if not referrers[at].has(members.get(i + 1) else members[0]) { return false }
  }

  not members.is_empty()
}
