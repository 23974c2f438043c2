// Ways to look at the fake provider's account, and to change it by hand.
import server/scenarios { Peers }
import ../config { Config, Disk, Positive }
import ../fake/checks { disks_of }
import ../fake/cloud { FakeCloud }
import ../inventory { Resource }

with Peers = FakeCloud {}

// ## What exists

pub fn names() -> List<Text> { Peers.resources.map(each => each.name).sorted() }

pub fn ids() -> List<Text> { Peers.resources.map(each => each.id).sorted() }

pub fn with_id(id: Str) -> Resource { Peers.resources[position_of(id)] }

fn position_of(id: Str) -> Size {
  Peers.resources.find_where(each => each.id == id) else panic("there's no such resource")
}

pub fn is_held(disk_id: Str) -> Bool {
  Peers.resources.any(each => disks_of(each.config).has(disk_id))
}

// Each machine with this name, as in "pg16 large [r2]".
pub fn machines_named(name: Str) -> List<Text> {
  Peers.resources.filter(each => each.name == name).filter_map(each => {
    :machine(machine) = each.config else return none
    "{machine.image} {machine.size}{disk_list(each.config)}"
  })
}

fn disk_list(config: Config) -> Text {
  if config is :machine(_) { " [{disks_of(config).sorted().join(", ")}]" } else { "" }
}

// ## What has been asked for

// Each operation, as in "create data" or "delete r4". One that creates or updates a machine has the
// disks that it leaves it with, as in "update r3 [r2]".
pub fn operations() -> List<Text> {
  Peers.jobs.map((_, job) => match job.request {
    :create(create) => "create {create.name}{disk_list(create.config)}"
    :update(update) => "update {update.resource}{disk_list(update.config)}"
    :delete(delete) => "delete {delete.resource}"
  })
}

// Afterward, a test sees only what later runs ask for.
pub fn forget_requests() {
  Peers.jobs.clear()
  Peers.puts.clear()
}

// ## Changes by hand

pub fn edit_by_hand(id: Str, change: fn(edit Resource)) {
  var changed = with_id(id)
  change(edit changed)
  at = position_of(id)
  Peers.resources[at] = changed
}

fn edit_disk_by_hand(id: Str, change: fn(edit Disk)) {
  edit_by_hand(id, resource => {
    if edit resource.config is :disk(disk) { change(edit disk) } else { panic("it isn't a disk") }
  })
}

pub fn protect_by_hand(id: Str) { edit_disk_by_hand(id, disk => disk.protected = true) }

pub fn enlarge_by_hand(id: Str, size_gb: Positive) {
  edit_disk_by_hand(id, disk => disk.size_gb = size_gb)
}

pub fn delete_by_hand(id: Str) { Peers.resources.retain(each => each.id != id) }
