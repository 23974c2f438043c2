// These tests run the real main against a fake provider, on a simulated network, disk and clock.
// This file has plain planning and applying, and scenes/ has a file for each other subject.
import server/scenarios {
  Behavior, CommandResult, Peers, checkpoint, peer_address, run_command, set_peer_behavior,
  set_peer_deadline, wait_for,
}
import ./config { Config }
import ./fake/checks { disks_of }
import ./fake/cloud { FakeCloud }
import ./fake/faults { Hiccup }
import ./fake/rate_limits { Hold, RateLimit, holding, per_second, steady }
import ./inventory { Resource }
import ./model { Design, Edit }
import ./moves { Move, Seat, Transfer }
import ./samples {
  Seconds, built, built_one, data_disk, database, db, disk_named, disk_on, disks_file, exclusive,
  lan, machine, protect, shop, shop_names, stack_file,
}
import ./scenes/account {
  delete_by_hand, edit_by_hand, ids, is_held, machines_named, names, operations, protect_by_hand,
  with_id,
}
import ./scenes/commands { apply_until_try, apply_with_meddling, kill_apply, run_on, start_apply }
import ./scenes/demo { build_demo, demo, expect_upgrade_to_finish }
import ./scenes/generated_stacks { changes_shown }

with scenarios

with Peers = FakeCloud {}

pub fn with_cloud(story: fn()) {
  settings: [Str] = [
    "PROVIDER_URL={peer_address("cloud")}",
    "PROVIDER_TOKEN=placeholder-token",
    "XDG_STATE_HOME=state",
  ]
  set_peer_deadline("cloud", 60s)
  scenarios.run(main, autostart: false, settings: settings, story)
}

// ## Planning

test "a plan shows what would be created" {
  with_cloud(() => {
    expect run_on("plan", stack_file([data_disk, lan])).stdout == """
      + create network lan
          cidr: 10.0.0.0/16
          mtu: 1500
      + create disk data
          network: lan
          size_gb: 100
          protected: false
      Plan: 2 to create, 0 to update, 0 to replace, 0 to delete.

      """
  })
}

test "a plan shows how far a replacement spreads, and why" {
  Peers.resources = built(shop())
  with_cloud(() => {
    expect run_on("plan", shop()) == CommandResult { stdout: "No changes.\n" }
    expect run_on("plan", shop().replace("pg16", "pg17").replace("large", "huge")).stdout == """
      * replace machine db
          image: pg16 -> pg17  [forces replacement]
          size: large -> huge
      * replace machine web
          peers: [db-1.example] -> [(new db)]  [forces replacement]
      ~ update load_balancer front (front-1)
          backends: [web-1.example] -> [(new web)]
      - delete machine web (web-1)
      - delete machine db (db-1)
      Plan: 0 to create, 1 to update, 2 to replace, 0 to delete.

      """
  })
}

test "a refusal says what it protects" {
  Peers.resources = built(protect(shop()))
  with_cloud(() => {
    start = "applier: plan refused: disk data (data-1) is protected, and would be"
    expect run_on("plan", shop().replace("/16", "/20"))
      == CommandResult { exit_code: 1, stderr: "{start} replaced (network: lan-1 -> (new lan))\n" }
    expect run_on("plan", stack_file([]))
      == CommandResult { exit_code: 1, stderr: "{start} deleted\n" }
  })
}

test "a mistake in the command, the file or the settings exits with 2" {
  with_cloud(() => {
    expect run_command("").exit_code == 2
    expect run_command("plan x.json")
      == CommandResult { exit_code: 2, stderr: "applier: \"x.json\": no such file or folder\n" }
    expect run_on("plan", stack_file([data_disk])) == CommandResult {
      exit_code: 2,
      stderr: "applier: invalid stack file: data refers to \"lan\", which isn't declared\n",
    }

    result = run_on("PROVIDER_URL= plan", shop())
    expect result.exit_code == 2 and result.stderr.contains("PROVIDER_URL")
  })
}

test "a list that can't be had isn't taken for an empty one" {
  with_cloud(() => {
    set_peer_behavior(
      "cloud",
      each(
        Behavior { response: :down },
        Behavior { path: "/resources", response: :status(404) },
        Behavior { path: "/resources", body: "\{\}" },
        Behavior { path: "/resources", body: "<html>" },
      ),
    )
    result = run_on("plan", shop())
    expect result.exit_code == 3 and result.stdout == "" and result.stderr.contains("can't list")
  })
}

// ## Applying

test "apply prints the plan and then the addresses, and a second one changes nothing" {
  with_cloud(() => {
    planned = run_on("plan", shop()).stdout
    expect Peers.jobs.is_empty()

    addresses = """
      Addresses:
        data = 10.0.0.2
        db = 10.0.0.3
        front = 10.0.0.5
        lan = 10.0.0.1
        web = 10.0.0.4

      """
    result = run_on("apply", shop())
    expect result.exit_code == 0 and result.stdout == planned + addresses
    expect result.stderr.starts_with("create network lan: started\ncreate network lan: done\n")
    new_web = with_id("r4")
    expect new_web.name == "web"
      and new_web.config is :machine(machine)
      and machine.peers.keys() == ["10.0.0.3"]

    expect run_on("apply", shop()) == CommandResult { stdout: "No changes.\n{addresses}" }
    expect Peers.jobs.size == 5
  })
}

test "a whole stack can be replaced, and then deleted" {
  Peers.resources = built(shop())
  with_cloud(() => {
    expect run_on("apply", shop().replace("/16", "/20")).exit_code == 0
    expect names() == shop_names and Peers.resources.all(each => each.id.starts_with("r"))
    expect run_on("apply", stack_file([])).exit_code == 0 and names() == []
  })
}

test "independent operations all run at once" {
  Peers.resources = built(stack_file([lan]))
  with_cloud(() => {
    expect run_on("apply", disks_file(40)).exit_code == 0
    starts = Peers.jobs.map((_, job) => job.started)
    expect starts.size == 40 and starts[39] - starts[0] < 1s
  })
}

// Each of these calls stays open for a second, so those that start within one are open together.
test "at most 16 calls are open, to start operations and to fetch their results" {
  Peers.resources = built(stack_file([lan]))
  Peers.delays.operation_list_ms = 8000  // Many operations then end between two polls.
  with_cloud(() => {
    set_peer_behavior("cloud", Behavior { path: "/operations/", response: :slow(1s) })
    since = checkpoint()
    expect run_on("apply", disks_file(70)).exit_code == 0
    starts = since.outgoing_calls("").filter(call => call.contains(" /operations/"))
    open = starts.map(call => starts.count(other => call.at - 1000 < other.at <= call.at))
    expect starts.size == 140 and open.max() == 16
  })
}

test "calls are still tried again when the provider has been busy for a while" {
  Peers.faults.setbacks = [429, 429, 429, 429]
  with_cloud(() => {
    result = run_on("apply", disks_file(70))
    expect result.exit_code == 0 and Peers.made == 71
  })
}

test "a long operation is polled to its end, at least every 2 seconds" {
  Peers.delays.operation = 3m
  Peers.delays.operation_list_ms = each(0, 1500)
  with_cloud(() => {
    if each(false, true) { kill_apply(stack_file([lan]), () => Peers.jobs.size == 1) }
    since = checkpoint()
    expect run_on("apply", stack_file([lan])).exit_code == 0
    polls =
      since.outgoing_calls("GET").filter(call => call.contains("?stack=")).map(call => call.at)
    expect polls[polls.size - 1] - polls[0] >= 180_000
    for at in 1..polls.size { expect polls[at] - polls[at - 1] <= 2000 }
  })
}

test "a refused plan changes nothing, not even what it safely could" {
  Peers.resources = built(protect(shop()))
  with_cloud(() => {
    result = run_on("apply", protect(shop()).replace("100", "50").replace("small", "tiny"))
    expect result.exit_code == 1 and Peers.jobs.is_empty()
  })
}

test "nothing changes if the plan can't be printed" {
  with_cloud(() => {
    process = start_apply(shop())
    process.close_output()
    expect process.wait_for_exit(1m) == 3 and Peers.jobs.is_empty()
  })
}

test "a step that fails leaves the old resources working, and the next run finishes" {
  Peers.resources = built(shop())
  if each(true, false) { Peers.faults.rejected.add("web") } else { Peers.faults.failing.add("web") }
  with_cloud(() => {
    file = shop().replace("pg16", "pg17").replace("100", "200")
    result = run_on("apply", file)
    expect result.exit_code == 3 and not result.stdout.contains("Addresses")
    expect result.stderr.contains("create machine web: failed: o")
    expect result.stderr.ends_with("applier: 1 step failed, and 3 had to be skipped\n")
    expect names() == ["data", "db", "db", "front", "lan", "web"]

    Peers.faults.rejected.clear()
    Peers.faults.failing.clear()
    expect run_on("apply", file).exit_code == 0 and names() == shop_names
  })
}

test "an operation that the provider forgets stops the run" {
  with_cloud(() => {
    log = apply_with_meddling(shop(), () => Peers.jobs.clear())
    expect log.contains("the provider has lost operation")
    expect run_on("apply", shop()).exit_code == 0 and names() == shop_names
  })
}

test "a name from the provider can't add a line to the plan" {
  Peers.resources = [Resource { ..built_one(shop(), "lan"), name: "a\nNo changes." }]
  with_cloud(() => {
    expect run_on("plan", stack_file([])).stdout.lines().size == 2
  })
}

// ## Changes before a deletion

test "a resource that an outsider starts to use during the run isn't deleted" {
  Peers.resources = built(shop())
  with_cloud(() => {
    outsider = Resource { ..with_id("front-1"), id: "x", address: "x.example", stack: none }
    log = apply_with_meddling(shop().replace("v1", "v2"), () => Peers.resources.push(outsider))
    expect log.contains("delete machine web (web-1): failed: another resource refers to it")
  })
}

test "a disk that's protected during the run isn't deleted" {
  Peers.resources = built(shop())
  with_cloud(() => {
    log = apply_with_meddling(shop().replace("100", "50"), replace: ["data"], () => {
      protect_by_hand("data-1")
    })

    expect log.contains("delete disk data (data-1): failed: it has been protected")
    expect Peers.made == 1
  })
}

test "a disk that's protected while many others are being deleted isn't deleted" {
  Peers.resources = built(disks_file(40))
  with_cloud(() => {
    set_peer_behavior("cloud", Behavior { path: "/operations/", response: :slow(5s) })
    log = apply_with_meddling(stack_file([lan]), () => protect_by_hand("data39-1"))
    expect log.contains("(data39-1): failed: it has been protected")
  })
}

test "a deletion heeds whatever was done a few seconds before it's requested" (
  latency: Seconds,
  is_later: Bool,
  choice: u8,
  is_protected: Bool,
) {
  set_time_limit(120s)
  Peers.resources = built(disks_file(100))
  with_cloud(() => {
    set_peer_behavior("cloud", Behavior { path: "/operations/", response: :slow(1s * latency) })
    process = start_apply(stack_file([lan]))
    sent = if is_later { 32 } else { 16 }
    wait_for(1m, () => Peers.jobs.size >= sent)

    // Requests go 16 at a time, so it's 3 seconds or more until this disk's.
    first = sent + 16 * Int(3).ceil_div(latency)
    name = "data{first + Int(choice) % (100 - first)}"
    expect names().has(name)
    if is_protected {
      protect_by_hand("{name}-1")
    } else {
      user = built_one(shop().replace("data", name), "db")
      Peers.resources.push(Resource { ..user, stack: none })
    }

    expect process.wait_for_exit(5m) == 3 and process.stderr().count(": failed: ") == 1
    expect Peers.resources.filter(each => each.stack == "shop").map(each => each.name)
      == ["lan", name]
  })
}

test "a resource that's deleted during the run is reported, and the next run finishes" {
  Peers.resources = built(shop())
  with_cloud(() => {
    file = shop().replace("443", "80")
    log = apply_with_meddling(file, () => delete_by_hand("front-1"))
    expect log.contains("(front-1): failed: something else has deleted it")
    expect run_on("apply", file).exit_code == 0 and names() == shop_names
  })
}

test "a copy that another machine makes during the run is reported, and the next run removes it" {
  Peers.resources = built(shop())
  with_cloud(() => {
    file = shop().replace("small", "tiny")
    twin = Resource { ..with_id("front-1"), id: "x", address: "x.example" }
    expect apply_with_meddling(file, () => Peers.resources.push(twin))
      .contains("front isn't as declared")
    expect run_on("apply", file).exit_code == 0 and names() == shop_names
  })
}

// ## Changes after the plan

const has_changed = "failed: it has changed since the plan was made"

test "an update doesn't turn off protection that a disk was given during the run" {
  Peers.resources = built(stack_file([lan, data_disk]))
  with_cloud(() => {
    file = stack_file([lan.replace("}", `,"mtu":9000}`), data_disk.replace("100", "200")])
    protected = built_one(protect(shop()), "data")
    log = apply_with_meddling(file, () => protect_by_hand("data-1"))
    expect log.contains("update disk data (data-1): {has_changed}")
    expect Peers.puts.map(put => put.name) == ["lan"] and with_id("data-1") == protected
  })
}

test "a detach doesn't undo what was done to its holder during the run" {
  Peers.resources = built(stack_file([lan, data_disk, machine("a", ["data"])]))
  with_cloud(() => {
    theirs = stack_file([disk_named("logs"), machine("a", ["data", "logs"], "huge")])
    log = apply_with_meddling(exclusive(disk_on("b")), () => {
      edit_by_hand("a-1", holder => holder.config = built_one(theirs, "a").config)
      Peers.resources.push(Resource { ..built_one(theirs, "logs"), stack: "blog" })
    })

    expect log.contains("from machine a (a-1): {has_changed}") and not log.contains("left detached")
    expect operations() == ["create b []"] and machines_named("a") == ["v1 huge [data-1, logs-1]"]
  })
}

test "an attach doesn't undo what was done to its new machine during the detach" {
  with_cloud(() => {
    build_demo()
    process = apply_until_try(demo("pg17"), "db", 2)
    edit_by_hand("r7", new_db => {
      if edit new_db.config is :machine(receiver) { receiver.size = "huge" }
    })

    expect process.wait_for_exit(1m) == 3 and Peers.puts.size == 2
    expect process.stderr().contains("to machine db: {has_changed}\nleft detached: data\n")
    expect machines_named("db") == ["pg16 large []", "pg17 huge []"]
    expect_upgrade_to_finish()
  })
}

test "a resource that's deleted or relabeled during the run isn't updated" {
  Peers.resources = built(stack_file([lan, data_disk]))
  with_cloud(() => {
    file = stack_file([lan.replace("}", `,"mtu":9000}`), data_disk.replace("100", "200")])
    log = apply_with_meddling(file, () => match each(0..3) {
      0 => delete_by_hand("data-1")
      1 => edit_by_hand("data-1", disk => disk.stack = "blog")
      else => edit_by_hand("data-1", disk => disk.name = "logs")
    })

    expect log.contains("(data-1): {has_changed}") and Peers.puts.size == 1
  })
}

// ## Rate limits

// A network with machines that are named db0, db1 and so on.
fn machines_file(count: Size) -> Text {
  machines = List.filled_by(count, i => db.replace("db", "db{i}").replace(`"data"`, ""))
  stack_file([lan] + machines.map(machine => machine[..]))
}

test "a rate limit's long wait is announced and sat out" {
  Peers.resources = built(database())
  Peers.faults.hiccups["db"] = [Hiccup { retry_after: 120 }]
  with_cloud(() => {
    result = run_on("apply", database().replace("large", "huge"))
    expect result.exit_code == 0 and result.stderr.starts_with("waiting 120s")
    expect Peers.puts is [first, second] and first.id == second.id and second.at - first.at >= 120s
  })
}

test "a rate limit's wait is only announced if it's over 10 seconds" {
  seconds = each(10, 11)
  Peers.rate_limit = holding([Hold { seconds, hint: :whole }])
  with_cloud(() => {
    result = run_on("plan", shop())
    expect result.exit_code == 0 and result.stderr.count("waiting ") == 2 * (seconds - 10)
  })
}

test "a poll that fails stops the run, even while another is waiting out a rate limit" {
  Peers.resources = built(stack_file([lan]))
  with_cloud(() => {
    process = apply_until_try(disks_file(2), "data1")
    wait_for(1m, () => Peers.jobs.size == 2)
    for at, id in Peers.jobs.keys() {
      set_peer_behavior("cloud", Behavior {
        path: "/operations/{id}",
        response: :status([429, 500][at]),
      })
    }

    expect process.wait_for_exit(1m) == 3 and process.stderr().contains("responded with 500")
  })
}

test "a rate limit's wait of over 5 minutes fails the step at once" {
  Peers.resources = built(database())
  Peers.faults.hiccups["db"] = [Hiccup { retry_after: 600 }]
  with_cloud(() => {
    began = Clock.now()
    result = run_on("apply", database().replace("large", "huge"))
    expect result.exit_code == 3 and Peers.puts.size == 1 and Clock.now() - began < 1s
    expect result.stderr.starts_with("update machine db (db-1): failed: status 429\n")
  })
}

test "a rate limit of 10 calls a second only slows a large stack down" {
  set_time_limit(120s)
  Peers.rate_limit = per_second(10)
  with_cloud(() => {
    expect run_on("apply", machines_file(100)).exit_code == 0
    expect Peers.jobs.size == 101 and Peers.resources.size == 101
  })
}

test "a provider that holds no call off for over 4 minutes only slows a run down" (
  holds: [Hold; 5],
  has_errors_too: Bool,
) {
  set_time_limit(120s)
  Peers.resources = built(database())
  Peers.checks.is_prompt = true
  Peers.rate_limit = holding(holds[..])
  if has_errors_too { Peers.faults.setbacks = [500, 502, 503, 504, 500] }
  with_cloud(() => {
    expect start_apply(database(50), replace: ["data"]).wait_for_exit(24h) == 0
    expect operations() == ["create data", "update db-1 [r1]", "delete data-1"]
    expect names() == ["data", "db", "lan"]
  })
}

// Even at one call a second, the list that a deletion needs mustn't keep taking its turn.
test "a stack is built and deleted under any steady limit on calls" {
  set_time_limit(120s)
  Peers.rate_limit = per_second(each(1, 2, 5))
  Peers.checks.is_prompt = true
  with_cloud(() => {
    for (file, count) in [(disks_file(20), 21), (stack_file([]), 0)] {
      expect start_apply(file).wait_for_exit(1h) == 0
      expect Peers.resources.size == count and Peers.made == 21
    }
  })
}

// ## Steady limits

// Each try of the attach needs a list, which mustn't keep taking its turn.
test "a rate limit only slows a handover down" {
  set_time_limit(120s)
  with_cloud(() => {
    build_demo()
    Peers.checks.is_prompt = true
    if each(true, false) {
      Peers.rate_limit = per_second(1)
    } else {
      Peers.rate_limit = holding([Hold { seconds: 240, hint: each(:silent, :whole) }])
    }

    expect start_apply(demo("pg17")).wait_for_exit(24h) == 0 and Peers.jobs.size == 9
  })
}

fn apply_under(limit: RateLimit, file: Str) -> CommandResult {
  Peers.rate_limit = limit
  Peers.checks.is_prompt = true
  process = start_apply(file)
  exit_code = process.wait_for_exit(2h) else panic("it never ended")
  CommandResult { exit_code, stdout: process.stdout(), stderr: process.stderr() }
}

fn every_limit(gap_ms: Int) -> RateLimit { steady(gap_ms, has_retry_after: each(false, true)) }

test "one call every 1.2 or 1.8 seconds only slows an upgrade down" {
  limit = every_limit(each(1200, 1800))
  with_cloud(() => {
    build_demo()
    expect apply_under(limit, demo("pg17")).exit_code == 0 and Peers.jobs.size == 9
  })
}

test "one call every 1.2 or 1.8 seconds only slows a machine's deletion down" {
  limit = every_limit(each(1200, 1800))
  Peers.resources = built(machines_file(1))
  with_cloud(() => {
    expect apply_under(limit, stack_file([lan])).exit_code == 0 and ids() == ["lan-1"]
  })
}

test "at one call every 3 seconds, an upgrade stops before its detach" {
  limit = every_limit(3000)
  with_cloud(() => {
    build_demo()
    result = apply_under(limit, demo("pg17"))
    expect result.exit_code == 3 and not result.stderr.contains("left detached")
    expect machines_named("db") == ["pg16 large [r2]", "pg17 large []"]
  })
}

test "near the tightest limit that an attach can meet, a disk moves or else stays where it is" {
  limit = steady(gap_ms: 10 * each(180..=201), has_retry_after: false)
  Peers.resources = built(disk_on("a"))
  Peers.checks.exclusive.add("data")
  with_cloud(() => {
    exit_code = apply_under(limit, exclusive(disk_on("b"))).exit_code
    expect machines_named(if exit_code == 0 { "b" } else { "a" }) == ["v1 small [data-1]"]
  })
}

test "a stack is deleted at one call every 1.8 seconds, though its deletions compete" {
  limit = every_limit(1800)
  Peers.resources = built(disks_file(20))
  with_cloud(() => {
    expect apply_under(limit, stack_file([])).exit_code == 0 and ids() == []
  })
}

test "creations and updates with no exclusive disk get through one call every 3 seconds" {
  limit = every_limit(3000)
  Peers.resources = built(machines_file(20))
  with_cloud(() => {
    expect apply_under(limit, machines_file(25).replace("large", "huge")).exit_code == 0
    expect Peers.jobs.size == 25
  })
}

// ## Generated handovers

fn start_from(move: Move) {
  Peers.resources = built(move.old_file())
  Peers.checks.exclusive = Set.of(["d0", "d1", "d2"])
  Peers.checks.is_prompt = true
}

fn holds(resources: [Resource], id: Str, disk: Str) -> Bool {
  resources.any(each => each.id == id and disks_of(each.config).has("{disk}-1"))
}

// `receiver` is the id that the receiver ends up with.
fn expect_orderly(transfer: Transfer, receiver: Str) {
  holder = "{transfer.holder}-1"
  for _, job in Peers.jobs {
    match job.request {
      :update(update) if holds(job.met, update.resource, transfer.disk) => {
        if update.resource != holder or disks_of(update.config).has("{transfer.disk}-1") {
          continue
        }

        // It takes the disk, so the receiver has to exist, and nothing else may change.
        expect job.met.any(each => each.id == receiver)
        expect job.met.first_where(each => each.id == holder)?.config is some(:machine(was))
          and update.config is :machine(now)
          and now == config.Machine { ..was, disks: now.disks }
          and now.disks.all(id => was.disks.has(id))
          and now.disks.has("data-1") == was.disks.has("data-1")
      }
      :delete(delete) if delete.resource == holder => expect holds(job.met, receiver, transfer.disk)
      :create(create) if create.config is :machine(machine) => {
        is_peer = job.met.any(each => each.id == receiver and machine.peers.has(each.address))
        expect not is_peer or holds(job.met, receiver, transfer.disk)
      }
      else => {}
    }
  }
}

// The fake checks that no disk is shared, and that a machine has one operation at a time.
test "any rearrangement hands over just what the model says, in order, and does what it prints" (
  move: Move,
) {
  start_from(move)
  with_cloud(() => {
    result = run_on("apply", move.new_file())
    expect result.exit_code == 0
    survivors = Peers.resources.filter(each => each.id.ends_with("-1")).map(each => each.name)
    transfers = move.transfers(survivors)

    lines = result.stdout.lines().filter(line => line[0] is '<' | '>').map(line => "{line}")
    expect lines.sorted() == moves.lines_for(transfers).sorted()
    expect Peers.jobs.size == lines.size + changes_shown(result.stdout).size
    for transfer in transfers {
      receiver = Peers.resources.first_where(each => each.name == transfer.receiver)
      expect_orderly(transfer, receiver?.id else panic("it's declared"))
    }
  })
}

type Cut = failure(Seat) | rejection(Seat) | kill(Seconds)

// Returns the command's standard error, or none if it was killed.
fn apply_until_cut(file: Str, cut: Cut, replace: [Text] = []) -> Text? {
  match cut {
    :failure(seat) => Peers.faults.failing.add("m{seat}")
    :rejection(seat) => Peers.faults.rejected.add("m{seat}-1")
    :kill(_) => {}
  }

  process = start_apply(file, replace)
  has_ended =
    process.wait_for_exit(if cut is :kill(seconds) { 1s * seconds } else { 5m }) is not none
  if not has_ended {
    process.signal(:kill)
    expect cut is :kill(_) and process.wait_for_exit(1s) == 137
  }

  Peers.faults.failing.clear()
  Peers.faults.rejected.clear()
  if has_ended { process.stderr() } else { none }
}

fn unheld_disks() -> List<Str> { ["d0", "d1", "d2"].filter(disk => not is_held("{disk}-1")) }

test "however a rearrangement is cut short, the same file finishes it with the same disks" (
  move: Move,
  cuts: [Cut; 2],
) {
  start_from(move)
  with_cloud(() => {
    for cut in cuts {
      plan = run_on("plan", move.new_file()).stdout
      log = apply_until_cut(move.new_file(), cut) else continue
      attaches = plan.lines().filter(line => line.starts_with("> "))
      lost = unheld_disks().filter(disk => attaches.any(line => line.contains(disk)))
      expect log.lines().filter_map(line => line.strip_prefix("left detached: ")).join("")
        == lost.join(", ")
    }

    expect run_on("apply", move.new_file()).exit_code == 0
    expect names() == built(move.new_file()).map(each => each.name).sorted()
    expect ids().filter(id => id.starts_with("d")) == ["d0-1", "d1-1", "d2-1", "data-1"]
  })
}

test "however a rearrangement with --replace is cut short, the next run has the same disks" (
  move: Move,
  seats: [Seat; 2],
  cut: Cut,
  is_asked_again: Bool,
) {
  start_from(move)
  declared = built(move.new_file()).map(each => each.name).sorted()
  asked = seats.map(seat => "m{seat}").filter(name => declared.has(name))
  with_cloud(() => {
    _ = apply_until_cut(move.new_file(), cut, asked)
    before = ids()

    expect run_on("apply", move.new_file(), if is_asked_again { asked } else { [] }).exit_code == 0
    expect names() == declared
    expect ids().filter(id => id.starts_with("d")) == ["d0-1", "d1-1", "d2-1", "data-1"]
    if is_asked_again {
      expect not Peers.resources.any(each => asked.has(each.name) and before.has(each.id))
    }
  })
}

type GapMs = Int where 500 <= it <= 3500

test "no steady limit strands a disk, and one of up to 1.8 seconds only slows a rearrangement" (
  move: Move,
  gap_ms: GapMs,
  has_retry_after: Bool,
) {
  set_time_limit(120s)
  start_from(move)
  with_cloud(() => {
    result = apply_under(steady(gap_ms, has_retry_after), move.new_file())
    expect result.exit_code == 0 or (result.exit_code == 3 and gap_ms > 1800)
    attaches = result.stdout.lines().filter(line => line.starts_with("> "))
    expect unheld_disks().all(disk => not attaches.any(line => line.contains(disk)))
  })
}

// ## Generated changes after the plan

fn change_by_hand(edit config: Config) {
  match edit config {
    :network(network) => network.mtu += 1
    :disk(disk) => disk.protected = not disk.protected
    :machine(machine) => machine.size = "by hand"
    :load_balancer(balancer) => _ = balancer.backends.add("192.0.2.1")
  }
}

// Changes a resource that the plan alters, as one of the run's operations starts. No update may
// overwrite that, but for one that's already running or starts within 2 seconds.
fn expect_change_to_be_heeded(file: Str, pick: u8, moment: u8) {
  lines = run_on("plan", file).stdout.lines().map(line => "{line}")
  altering = lines.filter(line => line[0] is '~' | '<' | '>')
  if altering.is_empty() { return }
  words = altering[Int(pick) % altering.size].words().list()
  name = words[words.size - if words[0] == ">" { 1 } else { 2 }]

  Peers.delays.operation = 1s
  process = start_apply(file)
  wait_for(5m, () => Peers.jobs.size > Int(moment) % altering.size)
  now = Clock.now()
  running = Peers.jobs.filter((_, job) => job.state is :running).keys()
  changed = Peers.resources.filter(each => each.name == name).map(each => each.id)
  for edit resource in Peers.resources {
    if changed.has(resource.id) { change_by_hand(edit resource.config) }
  }

  expect process.wait_for_exit(10m) is some(0 | 3)
  for id in changed {
    updates = Peers.jobs.filter((key, job) => {
      job.request is :update(update)
        and update.resource == id
        and (job.started >= now or running.has(key))
    })

    expect updates.values().first() is not some(first) or first.started <= now + 2s
  }
}

test "no update of any kind overwrites what was done by hand a few seconds before" (
  design: Design,
  edits: [Edit; 4],
  pick: u8,
  moment: u8,
) {
  var next = design
  for change in edits { next.change(change) }
  Peers.resources = built(design.file())
  with_cloud(() => {
    // A network's update comes first, so that the others have to wait.
    expect_change_to_be_heeded(next.file().replace(`"cidr"`, `"mtu":9000,"cidr"`), pick, moment)
  })
}

test "no step of a rearrangement overwrites what was done by hand a few seconds before" (
  move: Move,
  pick: u8,
  moment: u8,
) {
  start_from(move)
  with_cloud(() => expect_change_to_be_heeded(move.new_file(), pick, moment))
}
