// What exists at the provider at one moment, in every stack and outside them.
import json { Json }
import ./config { Config, Filled, Link }
import ./others { Other }

pub data Resource is Json { id: Filled, address: Filled, stack: Text?, name: Text, config: Config }

pub fn Resource.is_in(self, stack: Str) -> Bool { @stack is some(own) and own == stack }

pub spec fn Resource.uses(self, other: Resource) -> Bool {
  @config.refers_to(other.id) or @config.refers_to(other.address)
}

// Whether it refers to `other` by a property that can't change, and so is replaced along with it.
pub fn Resource.is_bound_to(self, other: Resource) -> Bool {
  match @config {
    :network(_) => false
    :disk(disk) => disk.network == other.id
    :machine(machine) => machine.network == other.id or machine.peers.has(other.address)
    :load_balancer(balancer) => balancer.network == other.id
  }
}

pub fn Resource.label(self) -> Text { "{@config.kind().name} {@name} ({@id})" }

// A handle is an id or an address. `resources` has the oldest first.
pub type Inventory {
  pub readonly resources: List<Resource>,
  positions: Map<Text, Size>,
  referenced: Set<Text>,
  pub readonly others: List<Other>,
  // For each string in those, the positions of the ones that have it.
  mentions: Map<Text, List<Size>>,
}
  claim is_index_of(@mentions, @others)
  claim covers(@referenced, @resources)
  claim every at, resource in @resources { @positions.get(resource.id) == at }
  claim every at, resource in @resources { @positions.get(resource.address) == at }
  claim every handle, at in @positions {
    at < @resources.size and (@resources[at].id == handle or @resources[at].address == handle)
  }

spec fn covers(handles: Set<Text>, resources: [Resource]) -> Bool {
  every resource in resources {
    every handle: Text {
      if resource.config.refers_to(handle) { handles.has(handle) }
    }
  }
}

spec fn is_index_of(mentions: Map<Text, List<Size>>, others: [Other]) -> Bool {
  every string, users in mentions {
    users.size > 0 and every at in users { at < others.size and others[at].strings.has(string) }
  }
    and every other in others {
      every string in other.strings { mentions.has(string) }
    }
}

pub spec fn Resource.is_used_by(self, other: Other) -> Bool {
  other.strings.has(@id) or other.strings.has(@address)
}

pub spec fn Inventory.lists(self, resource: Resource) -> Bool {
  any each in @resources { identical(each, resource) }
}

spec fn Resource.has_handle(self, handle: Str) -> Bool { @id == handle or @address == handle }

pub data RepeatedHandle { handle: Text }

// A handle that two resources share would leave it unclear which of them is in use.
pub fn Inventory.new(take resources: List<Resource>, take others: List<Other> = []) -> Inventory {
  claim if fails RepeatedHandle { handle } {
    any second in 0..(old resources).size {
      any first in 0..second {
        (old resources)[first].has_handle(handle) and (old resources)[second].has_handle(handle)
      }
    }
  }

  var positions = Map<Text, Size>()
  for at, resource in resources {
    invariant every handle, owner in positions {
      owner < at and resources[owner].has_handle(handle)
    }

    if positions.has(resource.id) { fail RepeatedHandle { handle: resource.id } }
    if positions.has(resource.address) { fail RepeatedHandle { handle: resource.address } }
    positions[resource.id] = at
    positions[resource.address] = at
  }

  referenced = referenced_by(resources)
  mentions = mentions_in(others)
  Inventory { resources, positions, referenced, others, mentions }
}

fn mentions_in(others: [Other]) -> Map<Text, List<Size>> {
  claim is_index_of(result, others)

  var mentions = Map<Text, List<Size>>()
  for at, other in others {
    for string in other.strings { mentions.get_or_insert(string, []).push(at) }
  }

  mentions
}

// The positions in `others` of those that refer to the resource.
pub fn Inventory.other_users(self, resource: Resource) -> List<Size> {
  claim every at in result { at < @others.size and resource.is_used_by(@others[at]) }
  claim if result.is_empty() {
    every other in @others { not resource.is_used_by(other) }
  }

  var users = List<Size>()
  if @mentions.get(resource.id) is some(by_id) { users.extend(by_id) }
  if @mentions.get(resource.address) is some(by_address) { users.extend(by_address) }
  users
}

fn referenced_by(resources: [Resource]) -> Set<Text> {
  claim covers(result, resources)

  var handles = Set<Text>()
  for resource in resources {
    for link in resource.config.links() { handles.add(link.target) }
  }

  handles
}

pub fn Inventory.find(self, id: Str) -> read Resource? {
  claim if result is some(found) { found.id == id and @lists(found) }
  claim every resource in @resources {
    if resource.id == id { result is some(found) and identical(found, resource) }
  }

  resource = @resources[try @positions.get(id)]
  if resource.id == id { resource } else { none }
}

pub type Clearance = clear | gone | protected | in_use

pub spec fn Inventory.is_safe_to_delete(self, id: Str) -> Bool {
  any resource in @resources { resource.id == id } and every resource in @resources {
    if resource.id == id {
      not (resource.config is :disk(disk) and disk.protected)
        and every user in @resources { not user.uses(resource) }
        and every other in @others { not resource.is_used_by(other) }
    }
  }
}

// Whether the resource with this id may be deleted now.
pub fn Inventory.clearance(self, id: Str) -> Clearance {
  claim if result is :clear { @is_safe_to_delete(id) }

  resource = @find(id) else return :gone
  if resource.config.is_protected() { return :protected }
  if @referenced.has(resource.id) or @referenced.has(resource.address) { return :in_use }
  if @other_users(resource).is_empty() { :clear } else { :in_use }
}

// The machine with this id has the disk already, or else none has. One that's still to be created
// has no id.
pub spec fn Inventory.is_safe_to_attach(self, disk: Str, machine: Text?) -> Bool {
  any own in @resources { machine == own.id and has_disk(own, disk) }
    or every other in @resources { not has_disk(other, disk) }
}

pub spec fn has_disk(user: Resource, id: Str) -> Bool {
  user.config is :machine(machine) and machine.disks.has(id)
}

// Another machine that has the disk, if this one hasn't.
pub fn Inventory.rival(self, disk: Str, machine: Text?) -> read Resource? {
  claim (result is none) == @is_safe_to_attach(disk, machine)

  // These two answer without a search whenever all is well.
  if not @referenced.has(disk) { return none }
  if machine is some(id) and @find(id) is some(own) and own.config.has_disk(disk) { return none }
  @resources.first_where(each => each.config.has_disk(disk))
}

// For each resource, the positions of those that refer to it. A link may lead nowhere, if someone
// deleted its target by hand.
pub fn Inventory.referrers(self) -> List<List<Size>> {
  claim result.size == @resources.size
  claim every at, resource in @resources {
    every user in result[at] { user < @resources.size and @resources[user].uses(resource) }
  }

  claim every at, resource in @resources {
    every user in 0..@resources.size {
      if @resources[user].uses(resource) { result[at].has(user) }
    }
  }

  var found = List.filled(@resources.size, List<Size>())
  for at, resource in @resources {
    invariant found.size == @resources.size and every target, used in @resources {
      every user in 0..at { not @resources[user].uses(used) or found[target].has(user) }
    }

    links = resource.config.links()
    for done, link in links {
      invariant every earlier in links[..done] {
        if @positions.get(earlier.target) is some(target) { found[target].has(at) }
      }

      if @positions.get(link.target) is some(target) { found[target].push(at) }
    }
  }

  found
}

// A stack's resources under each name. There are several while a replacement is under way.
pub fn Inventory.by_name(self, stack: Str) -> Map<Text, List<Resource>> {
  claim every name, named in result {
    every resource in named {
      resource.is_in(stack) and resource.name == name and @lists(resource)
    }
  }

  claim every resource in @resources {
    if resource.is_in(stack) {
      result.get(resource.name) is some(named) and any each in named { identical(each, resource) }
    }
  }

  var found = Map<Text, List<Resource>>()
  for resource in @resources {
    if resource.is_in(stack) { found.get_or_insert(resource.name, []).push(resource) }
  }

  found
}

// Turns the names in a declared config into ids and addresses. A name that isn't in `known` is of a
// resource that's still to be created, and gets a placeholder, which differs from what any existing
// resource refers to.
pub fn resolve(declared: Config, known: Map<Text, Resource>) -> Config {
  claim result.has_settings_of(declared)
  claim match (result, declared) {
    (:disk(a), :disk(b)) => is_id_for(a.network, b.network, known)
    (:machine(a), :machine(b)) =>
      is_id_for(a.network, b.network, known) and are_addresses_for(a.peers, b.peers, known)
    (:load_balancer(a), :load_balancer(b)) => is_id_for(a.network, b.network, known)
    else => true
  }

  declared.relinked(link => handle_for(link, known) else "(new {link.target})")
}

pub spec fn is_placeholder(handle: Str) -> Bool { handle.starts_with("(new ") }

spec fn is_id_for(handle: Str, name: Str, known: Map<Text, Resource>) -> Bool {
  if known.get(name) is some(target) { handle == target.id } else { is_placeholder(handle) }
}

spec fn is_address_for(handle: Str, name: Str, known: Map<Text, Resource>) -> Bool {
  if known.get(name) is some(target) { handle == target.address } else { is_placeholder(handle) }
}

spec fn are_addresses_for(
  handles: Set<Text>,
  names: Set<Text>,
  known: Map<Text, Resource>,
) -> Bool {
  every name in names {
    any handle in handles { is_address_for(handle, name, known) }
  }
    and every handle in handles {
      any name in names { is_address_for(handle, name, known) }
    }
}

fn handle_for(link: Link, known: Map<Text, Resource>) -> Text? {
  target = try known.get(link.target)
  match link.need {
    :id_of(_) => target.id
    :address => target.address
  }
}
