// Someone changes the account while a run is under way.
import server/scenarios { Behavior, Peers, set_peer_behavior, wait_for }
import ../config { Config }
import ../fake/cloud { FakeCloud }
import ../inventory { Resource }
import ../main { with_cloud }
import ../model { Design, Edit }
import ../moves { Move }
import ../samples {
  Seconds, built, built_one, data_disk, disk_named, disk_on, disks_file, exclusive, lan, machine,
  protect, shop, shop_names, stack_file,
}
import ./account {
  delete_by_hand, edit_by_hand, machines_named, names, operations, protect_by_hand, with_id,
}
import ./commands { apply_until_try, apply_with_meddling, run_on, start_apply }
import ./demo { build_demo, demo, expect_upgrade_to_finish }
import ./generated_handovers { start_from }

with scenarios

with Peers = FakeCloud {}

// ## Before a deletion

test "a resource that an outsider starts to use during the run isn't deleted" {
  Peers.resources = built(shop())
  with_cloud(() => {
    outsider = Resource { ..with_id("front-1"), id: "x", address: "x.example", stack: none }
    log = apply_with_meddling(shop().replace("v1", "v2"), () => Peers.resources.push(outsider))
    expect log.contains("delete machine web (web-1): failed: another resource refers to it")
  })
}

test "a disk that's protected during the run isn't deleted" {
  Peers.resources = built(shop())
  with_cloud(() => {
    log = apply_with_meddling(shop().replace("100", "50"), replace: ["data"], () => {
      protect_by_hand("data-1")
    })

    expect log.contains("delete disk data (data-1): failed: it has been protected")
    expect Peers.made == 1
  })
}

test "a disk that's protected while many others are being deleted isn't deleted" {
  Peers.resources = built(disks_file(40))
  with_cloud(() => {
    set_peer_behavior("cloud", Behavior { path: "/operations/", response: :slow(5s) })
    log = apply_with_meddling(stack_file([lan]), () => protect_by_hand("data39-1"))
    expect log.contains("(data39-1): failed: it has been protected")
  })
}

test "a deletion heeds whatever was done a few seconds before it's requested" (
  latency: Seconds,
  is_later: Bool,
  choice: u8,
  is_protected: Bool,
) {
  set_time_limit(120s)
  Peers.resources = built(disks_file(100))
  with_cloud(() => {
    set_peer_behavior("cloud", Behavior { path: "/operations/", response: :slow(1s * latency) })
    process = start_apply(stack_file([lan]))
    sent = if is_later { 32 } else { 16 }
    wait_for(1m, () => Peers.jobs.size >= sent)

    // Requests go 16 at a time, so it's 3 seconds or more until this disk's.
    first = sent + 16 * Int(3).ceil_div(latency)
    name = "data{first + Int(choice) % (100 - first)}"
    expect names().has(name)
    if is_protected {
      protect_by_hand("{name}-1")
    } else {
      user = built_one(shop().replace("data", name), "db")
      Peers.resources.push(Resource { ..user, stack: none })
    }

    expect process.wait_for_exit(5m) == 3 and process.stderr().count(": failed: ") == 1
    expect Peers.resources.filter(each => each.stack == "shop").map(each => each.name)
      == ["lan", name]
  })
}

test "a resource that's deleted during the run is reported, and the next run finishes" {
  Peers.resources = built(shop())
  with_cloud(() => {
    file = shop().replace("443", "80")
    log = apply_with_meddling(file, () => delete_by_hand("front-1"))
    expect log.contains("(front-1): failed: something else has deleted it")
    expect run_on("apply", file).exit_code == 0 and names() == shop_names
  })
}

// ## Before an update, a detach or an attach

const has_changed = "failed: it has changed since the plan was made"

test "an update doesn't turn off protection that a disk was given during the run" {
  Peers.resources = built(stack_file([lan, data_disk]))
  with_cloud(() => {
    file = stack_file([lan.replace("}", `,"mtu":9000}`), data_disk.replace("100", "200")])
    protected = built_one(protect(shop()), "data")
    log = apply_with_meddling(file, () => protect_by_hand("data-1"))
    expect log.contains("update disk data (data-1): {has_changed}")
    expect Peers.puts.map(put => put.name) == ["lan"] and with_id("data-1") == protected
  })
}

test "a detach doesn't undo what was done to its holder during the run" {
  Peers.resources = built(stack_file([lan, data_disk, machine("a", ["data"])]))
  with_cloud(() => {
    theirs = stack_file([disk_named("logs"), machine("a", ["data", "logs"], "huge")])
    log = apply_with_meddling(exclusive(disk_on("b")), () => {
      edit_by_hand("a-1", holder => holder.config = built_one(theirs, "a").config)
      Peers.resources.push(Resource { ..built_one(theirs, "logs"), stack: "blog" })
    })

    expect log.contains("from machine a (a-1): {has_changed}") and not log.contains("left detached")
    expect operations() == ["create b []"] and machines_named("a") == ["v1 huge [data-1, logs-1]"]
  })
}

test "an attach doesn't undo what was done to its new machine during the detach" {
  with_cloud(() => {
    build_demo()
    process = apply_until_try(demo("pg17"), "db", 2)
    edit_by_hand("r7", new_db => {
      if edit new_db.config is :machine(receiver) { receiver.size = "huge" }
    })

    expect process.wait_for_exit(1m) == 3 and Peers.puts.size == 2
    expect process.stderr().contains("to machine db: {has_changed}\nleft detached: data\n")
    expect machines_named("db") == ["pg16 large []", "pg17 huge []"]
    expect_upgrade_to_finish()
  })
}

test "a resource that's deleted or relabeled during the run isn't updated" {
  Peers.resources = built(stack_file([lan, data_disk]))
  with_cloud(() => {
    file = stack_file([lan.replace("}", `,"mtu":9000}`), data_disk.replace("100", "200")])
    log = apply_with_meddling(file, () => match each(0..3) {
      0 => delete_by_hand("data-1")
      1 => edit_by_hand("data-1", disk => disk.stack = "blog")
      else => edit_by_hand("data-1", disk => disk.name = "logs")
    })

    expect log.contains("(data-1): {has_changed}") and Peers.puts.size == 1
  })
}

fn change_by_hand(edit config: Config) {
  match edit config {
    :network(network) => network.mtu += 1
    :disk(disk) => disk.protected = not disk.protected
    :machine(machine) => machine.size = "by hand"
    :load_balancer(balancer) => _ = balancer.backends.add("192.0.2.1")
  }
}

// Changes a resource that the plan alters, as one of the run's operations starts. No update may
// overwrite that, but for one that's already running or starts within 2 seconds.
fn expect_change_to_be_heeded(file: Str, pick: u8, moment: u8) {
  lines = run_on("plan", file).stdout.lines().map(line => "{line}")
  altering = lines.filter(line => line[0] is '~' | '<' | '>')
  if altering.is_empty() { return }
  words = altering[Int(pick) % altering.size].words().list()
  name = words[words.size - if words[0] == ">" { 1 } else { 2 }]

  Peers.delays.operation = 1s
  process = start_apply(file)
  wait_for(5m, () => Peers.jobs.size > Int(moment) % altering.size)
  now = Clock.now()
  running = Peers.jobs.filter((_, job) => job.state is :running).keys()
  changed = Peers.resources.filter(each => each.name == name).map(each => each.id)
  for edit resource in Peers.resources {
    if changed.has(resource.id) { change_by_hand(edit resource.config) }
  }

  expect process.wait_for_exit(10m) is some(0 | 3)
  for id in changed {
    updates = Peers.jobs.filter((key, job) => {
      job.request is :update(update)
        and update.resource == id
        and (job.started >= now or running.has(key))
    })

    expect updates.values().first() is not some(first) or first.started <= now + 2s
  }
}

test "no update of any kind overwrites what was done by hand a few seconds before" (
  design: Design,
  edits: [Edit; 4],
  pick: u8,
  moment: u8,
) {
  var next = design
  for change in edits { next.change(change) }
  Peers.resources = built(design.file())
  with_cloud(() => {
    // A network's update comes first, so that the others have to wait.
    expect_change_to_be_heeded(next.file().replace(`"cidr"`, `"mtu":9000,"cidr"`), pick, moment)
  })
}

test "no step of a rearrangement overwrites what was done by hand a few seconds before" (
  move: Move,
  pick: u8,
  moment: u8,
) {
  start_from(move)
  with_cloud(() => expect_change_to_be_heeded(move.new_file(), pick, moment))
}

// ## Before the end

test "a copy that another machine makes during the run is reported, and the next run removes it" {
  Peers.resources = built(shop())
  with_cloud(() => {
    file = shop().replace("small", "tiny")
    twin = Resource { ..with_id("front-1"), id: "x", address: "x.example" }
    expect apply_with_meddling(file, () => Peers.resources.push(twin))
      .contains("front isn't as declared")
    expect run_on("apply", file).exit_code == 0 and names() == shop_names
  })
}
