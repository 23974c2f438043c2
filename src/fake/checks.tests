// The fake provider's checks, which fail the test if a request would do harm. They use none of the
// program's rules.
import ../config { Config }
import ../inventory { Resource }
import ../requests { Body }

pub type Checks {
  pub exclusive: Set<Text> = Set(),  // A disk with one of these names is never to be shared.
  pub rebuilt: Set<Text> = Set(),    // Only these names may get a twin of a resource that exists.
  // Set this if calls arrive as they're sent, to check each try of a deletion, or of a request
  // that gives an exclusive disk, against the last list.
  pub is_prompt: Bool = false,
  last_list: (Moment, List<Resource>)? = none,
}

pub fn Checks.new() -> Checks { Checks {} }

// This is called when an operation starts, and again when it takes effect.
pub fn Checks.check_operation(self, request: Body, may_be_twin: Bool, existing: [Resource]) {
  check_unused(@gifts(request, existing, existing), existing)
  match request {
    :create(create) => {
      check_targets(create.config, existing)
      expect may_be_twin
        or not existing.any(
          each => each.stack == create.stack
            and each.name == create.name
            and each.config == create.config
        )
    }
    :update(update) => {
      check_targets(update.config, existing)
      resource = existing.first_where(each => each.id == update.resource)
        else panic("an operation on a missing resource")
      expect resource.stack == "shop" and is_alterable(resource.config, update.config)
    }
    :delete(delete) => check_deletion(delete.resource, existing)
  }
}

pub fn Checks.note_list(edit self, arrival: Moment, listed: [Resource]) {
  @last_list = (arrival, listed)
}

pub fn Checks.check_try(self, request: Body, sent: Moment, existing: [Resource]) {
  if request is not :delete(_) and @gifts(request, existing, existing).is_empty() { return }
  (arrival, listed) = @last_list else panic("nothing has been listed")
  expect 0s <= sent - arrival <= 2s
  check_unused(@gifts(request, listed, existing), listed)
  if request is :delete(delete) { check_deletion(delete.resource, listed) }
}

fn check_deletion(id: Str, resources: [Resource]) {
  resource = resources.first_where(each => each.id == id) else panic("it isn't listed")
  expect resource.stack == "shop"
    and resource.config is not :disk(config.Disk { protected: true, .. })
  expect not resources.any(each => {
    targets(each.config).any(target => target == resource.id or target == resource.address)
  })
}

// The ids of the exclusive disks that the request gives to a machine that hasn't got them in
// `listed`.
fn Checks.gifts(self, request: Body, listed: [Resource], existing: [Resource]) -> List<Text> {
  wanted = match request {
    :create(create) => disks_of(create.config)
    :update(update) => disks_of(update.config)
    :delete(_) => return []
  }

  had = listed.filter(each => subject(request) == each.id).flat_map(each => disks_of(each.config))
  wanted.filter(id => {
    not had.has(id) and existing.any(each => each.id == id and @exclusive.has(each.name))
  })
}

fn check_unused(disks: [Text], resources: [Resource]) {
  for disk in disks {
    expect not resources.any(each => disks_of(each.config).has(disk))
  }
}

pub fn disks_of(config: Config) -> List<Text> {
  if config is :machine(machine) { machine.disks.keys() } else { [] }
}

fn check_targets(config: Config, existing: [Resource]) {
  expect targets(config)
    .all(target => existing.any(each => each.id == target or each.address == target))
}

pub table subject(request: Body) -> Text? {
  :create(_)      => none
  :update(update) => update.resource
  :delete(delete) => delete.resource
}

fn targets(config: Config) -> List<Text> {
  match config {
    :network(_) => []
    :disk(disk) => [disk.network]
    :machine(machine) => machine.disks.keys() + machine.peers.keys() + [machine.network]
    :load_balancer(balancer) => balancer.backends.keys() + [balancer.network]
  }
}

fn is_alterable(from: Config, to: Config) -> Bool {
  match (from, to) {
    (:network(a), :network(b)) => a.cidr == b.cidr
    (:disk(a), :disk(b)) => a.network == b.network and a.size_gb <= b.size_gb
    (:machine(a), :machine(b)) => (a.network, a.image, a.peers) == (b.network, b.image, b.peers)
    (:load_balancer(a), :load_balancer(b)) => (a.network, a.port) == (b.network, b.port)
    else => false
  }
}
