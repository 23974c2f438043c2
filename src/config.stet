// The four kinds of resource, and which of their properties can change after creation.
//
// One type serves for the file and for the provider. In the file, a property that refers to another
// resource holds its name. At the provider, it holds that resource's id or address.
import addr
import json { Json }

pub type Config = network(Network) | disk(Disk) | machine(Machine) | load_balancer(LoadBalancer)

pub Config is Json { tag = :member("kind") }

pub type Positive = Int where it > 0, "must be above 0"
pub type Port = Int where 1 <= it <= 65_535
pub type Filled = Text where not it.is_empty(), "can't be empty"

pub data Network { cidr: addr.Net, mtu: Positive = 1500 }
pub data Disk { network: Text, size_gb: Positive, protected: Bool = false }

pub data Machine {
  network: Text,
  image: Filled,
  size: Filled,
  disks: Set<Text> = Set(),
  peers: Set<Text> = Set(),  // These addresses are written into the machine at its first boot.
}

pub data LoadBalancer { network: Text, port: Port, backends: Set<Text> = Set() }

pub type Kind = network | disk | machine | load_balancer

pub table Config.kind(self) -> Kind {
  :network(_)       => :network
  :disk(_)          => :disk
  :machine(_)       => :machine
  :load_balancer(_) => :load_balancer
}

pub fn Config.is_protected(self) -> Bool { self is :disk(disk) and disk.protected }

pub fn Config.has_disk(self, disk: Str) -> Bool {
  self is :machine(machine) and machine.disks.has(disk)
}

pub fn Config.disks(self) -> List<Text> {
  if self is :machine(machine) { machine.disks.keys() } else { [] }
}

// Whether the two are the same, apart from any of these disks.
pub spec fn Config.differs_only_in(self, other: Config, disks: Set<Text>) -> Bool {
  match (self, other) {
    (:machine(a), :machine(b)) => a.network == b.network
      and a.image == b.image
      and a.size == b.size
      and identical(a.peers, b.peers)
      and every disk: Text { disks.has(disk) or a.disks.has(disk) == b.disks.has(disk) }
    else => identical(self, other)
  }
}

pub fn Config.with_disks(take self, added: [Text]) -> Config {
  if edit self is :machine(machine) { machine.disks.extend(added) }
  self
}

// What a property needs of the resource that it refers to.
pub type Need = id_of(Kind) | address

pub data Link { target: Text, need: Need }

pub spec fn Config.refers_to(self, handle: Text) -> Bool {
  match self {
    :network(_) => false
    :disk(disk) => disk.network == handle
    :machine(machine) =>
      machine.network == handle or machine.disks.has(handle) or machine.peers.has(handle)
    :load_balancer(balancer) => balancer.network == handle or balancer.backends.has(handle)
  }
}

pub fn Config.links(self) -> List<Link> {
  claim every handle: Text {
    if @refers_to(handle) {
      any link in result { link.target == handle }
    }
  }

  claim every link in result { @refers_to(link.target) }

  match self {
    :network(_) => []
    :disk(disk) => [network_link(disk.network)]
    :machine(machine) => [network_link(machine.network)]
      + links_to(machine.disks, :id_of(:disk))
      + links_to(machine.peers, :address)
    :load_balancer(balancer) =>
      [network_link(balancer.network)] + links_to(balancer.backends, :address)
  }
}

fn network_link(target: Str) -> Link { Link { target, need: :id_of(:network) } }

fn links_to(targets: Set<Text>, need: Need) -> List<Link> {
  targets.keys().map(target => Link { target, need })
}

// Whether the two are the same, apart from what they refer to.
pub spec fn Config.has_settings_of(self, other: Config) -> Bool {
  match (self, other) {
    (:network(a), :network(b)) => a.cidr == b.cidr and a.mtu == b.mtu
    (:disk(a), :disk(b)) => a.size_gb == b.size_gb and a.protected == b.protected
    (:machine(a), :machine(b)) => a.image == b.image and a.size == b.size
    (:load_balancer(a), :load_balancer(b)) => a.port == b.port
    else => false
  }
}

// Returns a copy in which each link's target is replaced by what `lookup` gives for it.
pub fn Config.relinked(self, lookup: fn(Link) -> Text) -> Config {
  match self {
    :network(_) => self
    :disk(disk) => :disk(Disk { ..disk, network: lookup(network_link(disk.network)) })
    :machine(machine) => :machine(Machine {
      ..machine,
      network: lookup(network_link(machine.network)),
      disks: Set.of(links_to(machine.disks, :id_of(:disk)).map(lookup)),
      peers: Set.of(links_to(machine.peers, :address).map(lookup)),
    })
    :load_balancer(balancer) => :load_balancer(LoadBalancer {
      ..balancer,
      network: lookup(network_link(balancer.network)),
      backends: Set.of(links_to(balancer.backends, :address).map(lookup)),
    })
  }
}

type Value = text(Text) | number(Int) | flag(Bool) | set(Set<Text>)

// How a property may change once its resource exists.
type Rule = fixed | may_grow | free

data Property { name: Text, value: Value, rule: Rule }

fn property(name: Str, take value: Value, rule: Rule) -> Property { Property { name, value, rule } }

fn Config.properties(self) -> List<Property> {
  match self {
    :network(network) => [
      property("cidr", :text(network.cidr.text()), :fixed),
      property("mtu", :number(network.mtu), :free),
    ]
    :disk(disk) => [
      property("network", :text(disk.network), :fixed),
      property("size_gb", :number(disk.size_gb), :may_grow),
      property("protected", :flag(disk.protected), :free),
    ]
    :machine(machine) => [
      property("network", :text(machine.network), :fixed),
      property("image", :text(machine.image), :fixed),
      property("size", :text(machine.size), :free),
      property("disks", :set(machine.disks), :free),
      property("peers", :set(machine.peers), :fixed),
    ]
    :load_balancer(balancer) => [
      property("network", :text(balancer.network), :fixed),
      property("port", :number(balancer.port), :fixed),
      property("backends", :set(balancer.backends), :free),
    ]
  }
}

fn Rule.allows(self, from: Value, to: Value) -> Bool {
  match self {
    :fixed => from == to
    :may_grow => from is :number(before) and to is :number(after) and before <= after
    :free => true
  }
}

fn Value.shown(self) -> Text {
  match self {
    :text(text) => text
    :number(number) => "{number}"
    :flag(flag) => "{flag}"
    :set(items) => "[{items.keys().sorted().join(", ")}]"
  }
}

// Whether a resource can be altered in place to be `wanted`.
pub fn Config.can_become(self, wanted: Config) -> Bool {
  claim result == match (self, wanted) {
    (:network(a), :network(b)) => a.cidr.text() == b.cidr.text()
    (:disk(a), :disk(b)) => a.network == b.network and a.size_gb <= b.size_gb
    (:machine(a), :machine(b)) =>
      a.network == b.network and a.image == b.image and a.peers == b.peers
    (:load_balancer(a), :load_balancer(b)) => a.network == b.network and a.port == b.port
    else => false
  }

  if @kind() != wanted.kind() { return false }
  after = wanted.properties()
  for at, before in @properties() {
    if not before.rule.allows(before.value, after[at].value) { return false }
  }

  true
}

pub data Difference { property: Text, from: Text, to: Text, forces_replacement: Bool }

pub fn Config.differences(self, wanted: Config) -> List<Difference> {
  if @kind() != wanted.kind() {
    return [
      Difference {
        property: "kind",
        from: @kind().name,
        to: wanted.kind().name,
        forces_replacement: true,
      },
    ]
  }

  var found = List<Difference>()
  after = wanted.properties()
  for at, before in @properties() {
    value = after[at].value
    if before.value == value { continue }
    found.push(Difference {
      property: before.name,
      from: before.value.shown(),
      to: value.shown(),
      forces_replacement: not before.rule.allows(before.value, value),
    })
  }

  found
}

// Each property with its value, as in "port: 443".
pub fn Config.settings(self) -> List<Text> {
  @properties().map(each => "{each.name}: {each.value.shown()}")
}
