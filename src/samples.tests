// Small stacks that many tests start from, and the same stacks as they exist at a provider.
import json
import ./config { Config }
import ./inventory { Resource }

pub const lan = `"lan":{"kind":"network","cidr":"10.0.0.0/16"}`
pub const data_disk = `"data":{"kind":"disk","network":"lan","size_gb":100}`

pub const db =
  `"db":{"kind":"machine","network":"lan","image":"pg16","size":"large","disks":["data"]}`

pub const web =
  `"web":{"kind":"machine","network":"lan","image":"v1","size":"small","peers":["db"]}`

pub const front = `"front":{"kind":"load_balancer","network":"lan","port":443,"backends":["web"]}`

pub fn stack_file(entries: [Str]) -> Text {
  `{"stack":"shop","resources":{` + entries.join(",") + "}}"
}

pub fn shop() -> Text { stack_file([lan, data_disk, db, web, front]) }

pub const shop_names: List<Text> = ["data", "db", "front", "lan", "web"]

pub fn database(size_gb: Int = 100) -> Text {
  stack_file([lan, data_disk, db]).replace("100", "{size_gb}")
}

// The same, but db hasn't got the disk.
pub fn detached_database() -> Text { stack_file([lan, data_disk, db.replace(`"data"`, "")]) }

// The machines a and b, of which `owner` has the disk.
pub fn disk_on(owner: Str) -> Text {
  machines = ["a", "b"].map(name => machine(name, if name == owner { ["data"] } else { [] }))
  stack_file([lan, data_disk, machines[0], machines[1]])
}

// A network with disks that are named data0, data1 and so on.
pub fn disks_file(count: Size) -> Text {
  disks = List.filled_by(count, i => disk_named("data{i}"))
  stack_file([lan] + disks.map(disk => disk[..]))
}

pub fn protect(file: Str) -> Text { file.replace(`"size_gb"`, `"protected":true,"size_gb"`) }

pub fn exclusive(file: Str) -> Text { file.replace(`"size_gb"`, `"exclusive":true,"size_gb"`) }

pub fn disk_named(name: Str) -> Text { data_disk.replace("data", name) }

pub fn machine(name: Str, disks: [Str], size: Str = "small", peers: [Str] = []) -> Text {
  config = json.object()
    .put("kind", "machine")
    .put("network", "lan")
    .put("image", "v1")
    .put("size", size)
    .put("disks", disks.map(disk => "{disk}"))
    .put("peers", peers.map(peer => "{peer}"))
  "{json.quote(name)}:{config.finish()}"
}

// A network, the exclusive disks d1 and d2, and these.
pub fn two_disks(entries: [Str]) -> Text {
  disks = ["d1", "d2"].map(name => exclusive(disk_named(name)))
  stack_file([lan, disks[0], disks[1]] + entries)
}

// What a file's resources would be once built, with ids such as "lan-1" and addresses such as
// "lan-1.example".
pub fn built(file: Str, generation: Int = 1) -> List<Resource> {
  declared = json.parse(file).at("resources").decode<Map<Text, Config>>()
  declared.map((name, config) => Resource {
    id: "{name}-{generation}",
    address: "{name}-{generation}.example",
    stack: "shop",
    name,
    config: config.relinked(link => {
      "{link.target}-{generation}{if link.need is :address { ".example" } else { "" }}"
    }),
  })
}

// The one of those that has this name.
pub fn built_one(file: Str, name: Str) -> Resource {
  built(file).first_where(each => each.name == name) else panic("it isn't declared")
}

// Another stack's machine, which has db-1 for a peer.
pub fn peer_of_db() -> Resource { Resource { ..built_one(shop(), "web"), stack: "blog" } }

// Another stack's machine, which has this disk.
pub fn outsider_with(disk: Str) -> Resource {
  config = built_one(database(), "db").config.relinked(link => link.target.replace("data-1", disk))
  Resource { id: "machine-7", address: "x.example", stack: "blog", name: "db", config }
}

// A resource of another kind, as JSON.
pub fn bucket(sources: Str) -> Text {
  `{"id":"bucket-4","address":"logs.example","name":"logs","config":{"kind":"bucket","sources":`
    + sources
    + "}}"
}

// A short time, for a test to draw.
pub type Seconds = Int where 1 <= it <= 9
