// These tests run the real main against a fake provider, on a simulated network, disk and clock.
// This file has plain planning and applying, and scenes/ has a file for each other subject.
import server/scenarios {
  Behavior, CommandResult, Peers, checkpoint, peer_address, run_command, set_peer_behavior,
  set_peer_deadline,
}
import ./fake/cloud { FakeCloud }
import ./inventory { Resource }
import ./samples {
  built, built_one, data_disk, disk_named, disks_file, front, lan, machine, protect, shop,
  shop_names, stack_file,
}
import ./scenes/account { names, with_id }
import ./scenes/commands { apply_with_meddling, kill_apply, run_on, start_apply }

with scenarios

with Peers = FakeCloud {}

pub fn with_cloud(story: fn()) {
  settings: [Str] = [
    "PROVIDER_URL={peer_address("cloud")}",
    "PROVIDER_TOKEN=placeholder-token",
    "XDG_STATE_HOME=state",
  ]
  set_peer_deadline("cloud", 60s)
  scenarios.run(main, autostart: false, settings: settings, story)
}

// ## Planning

test "a plan shows what would be created" {
  with_cloud(() => {
    expect run_on("plan", stack_file([data_disk, lan])).stdout == """
      + create network lan
          cidr: 10.0.0.0/16
          mtu: 1500
      + create disk data
          network: lan
          size_gb: 100
          protected: false
      Plan: 2 to create, 0 to update, 0 to replace, 0 to delete.

      """
  })
}

test "a plan shows how far a replacement spreads, and why" {
  Peers.resources = built(shop())
  with_cloud(() => {
    expect run_on("plan", shop()) == CommandResult { stdout: "No changes.\n" }
    expect run_on("plan", shop().replace("pg16", "pg17").replace("large", "huge")).stdout == """
      * replace machine db
          image: pg16 -> pg17  [forces replacement]
          size: large -> huge
      * replace machine web
          peers: [db-1.example] -> [(new db)]  [forces replacement]
      ~ update load_balancer front (front-1)
          backends: [web-1.example] -> [(new web)]
      - delete machine web (web-1)
      - delete machine db (db-1)
      Plan: 0 to create, 1 to update, 2 to replace, 0 to delete.

      """
  })
}

test "a name that changes its kind is replaced" {
  Peers.resources = built(stack_file([lan, disk_named("cache")]))
  with_cloud(() => {
    expect run_on("plan", stack_file([lan, machine("cache", [])])).stdout == """
      * replace machine cache
          kind: disk -> machine  [forces replacement]
      - delete disk cache (cache-1)
      Plan: 0 to create, 0 to update, 1 to replace, 0 to delete.

      """
  })
}

test "a refusal says what it protects" {
  Peers.resources = built(protect(shop()))
  with_cloud(() => {
    start = "applier: plan refused: disk data (data-1) is protected, and would be"
    expect run_on("plan", shop().replace("/16", "/20"))
      == CommandResult { exit_code: 1, stderr: "{start} replaced (network: lan-1 -> (new lan))\n" }
    expect run_on("plan", stack_file([]))
      == CommandResult { exit_code: 1, stderr: "{start} deleted\n" }
  })
}

test "a mistake in the command, the file or the settings exits with 2" {
  with_cloud(() => {
    expect run_command("").exit_code == 2
    expect run_command("plan x.json")
      == CommandResult { exit_code: 2, stderr: "applier: \"x.json\": no such file or folder\n" }
    expect run_on("plan", stack_file([data_disk])) == CommandResult {
      exit_code: 2,
      stderr: "applier: invalid stack file: data refers to \"lan\", which isn't declared\n",
    }

    result = run_on("PROVIDER_URL= plan", shop())
    expect result.exit_code == 2 and result.stderr.contains("PROVIDER_URL")
  })
}

test "a mistake in the file is reported before a missing setting" {
  ring: List<Text> = [machine("a", [], peers: ["b"]), machine("b", [], peers: ["a"])]
  misspelled = data_disk.replace("}", `,"protect":true}`)
  balancer = front.replace("443", "65536")
  (command, file, word) = each(
    ("plan", stack_file([lan, ring[0], ring[1]]), "cycle"),
    ("apply", stack_file([lan, misspelled]), "resources.data.protect"),
    ("plan", stack_file([lan, machine("db", ["lan"])]), "disk"),
    ("apply", stack_file([lan, machine("web", []), balancer]), "port"),
  )
  with_cloud(() => {
    result = run_on("PROVIDER_URL= {command}", file)
    expect result.exit_code == 2 and result.stdout == "" and result.stderr.contains(word)
  })
}

test "a list that can't be had isn't taken for an empty one" {
  with_cloud(() => {
    set_peer_behavior(
      "cloud",
      each(
        Behavior { response: :down },
        Behavior { path: "/resources", response: :status(404) },
        Behavior { path: "/resources", body: "\{\}" },
        Behavior { path: "/resources", body: "<html>" },
      ),
    )
    result = run_on("plan", shop())
    expect result.exit_code == 3 and result.stdout == "" and result.stderr.contains("can't list")
  })
}

// ## Applying

test "apply prints the plan and then the addresses, and a second one changes nothing" {
  with_cloud(() => {
    planned = run_on("plan", shop()).stdout
    expect Peers.jobs.is_empty()

    addresses = """
      Addresses:
        data = 10.0.0.2
        db = 10.0.0.3
        front = 10.0.0.5
        lan = 10.0.0.1
        web = 10.0.0.4

      """
    result = run_on("apply", shop())
    expect result.exit_code == 0 and result.stdout == planned + addresses
    expect result.stderr.starts_with("create network lan: started\ncreate network lan: done\n")
    new_web = with_id("r4")
    expect new_web.name == "web"
      and new_web.config is :machine(machine)
      and machine.peers.keys() == ["10.0.0.3"]

    expect run_on("apply", shop()) == CommandResult { stdout: "No changes.\n{addresses}" }
    expect Peers.jobs.size == 5
  })
}

test "a whole stack can be replaced, and then deleted" {
  Peers.resources = built(shop())
  with_cloud(() => {
    expect run_on("apply", shop().replace("/16", "/20")).exit_code == 0
    expect names() == shop_names and Peers.resources.all(each => each.id.starts_with("r"))
    expect run_on("apply", stack_file([])).exit_code == 0 and names() == []
  })
}

test "independent operations all run at once" {
  Peers.resources = built(stack_file([lan]))
  with_cloud(() => {
    expect run_on("apply", disks_file(40)).exit_code == 0
    starts = Peers.jobs.map((_, job) => job.started)
    expect starts.size == 40 and starts[39] - starts[0] < 1s
  })
}

// Each of these calls stays open for a second, so those that start within one are open together.
test "at most 16 calls are open, to start operations and to fetch their results" {
  Peers.resources = built(stack_file([lan]))
  Peers.delays.operation_list_ms = 8000  // Many operations then end between two polls.
  with_cloud(() => {
    set_peer_behavior("cloud", Behavior { path: "/operations/", response: :slow(1s) })
    since = checkpoint()
    expect run_on("apply", disks_file(70)).exit_code == 0
    starts = since.outgoing_calls("").filter(call => call.contains(" /operations/"))
    open = starts.map(call => starts.count(other => call.at - 1000 < other.at <= call.at))
    expect starts.size == 140 and open.max() == 16
  })
}

test "a long operation is polled to its end, at least every 2 seconds" {
  Peers.delays.operation = 3m
  Peers.delays.operation_list_ms = each(0, 1500)
  with_cloud(() => {
    if each(false, true) { kill_apply(stack_file([lan]), () => Peers.jobs.size == 1) }
    since = checkpoint()
    expect run_on("apply", stack_file([lan])).exit_code == 0
    polls =
      since.outgoing_calls("GET").filter(call => call.contains("?stack=")).map(call => call.at)
    expect polls[polls.size - 1] - polls[0] >= 180_000
    for at in 1..polls.size { expect polls[at] - polls[at - 1] <= 2000 }
  })
}

test "a refused plan changes nothing, not even what it safely could" {
  Peers.resources = built(protect(shop()))
  with_cloud(() => {
    result = run_on("apply", protect(shop()).replace("100", "50").replace("small", "tiny"))
    expect result.exit_code == 1 and Peers.jobs.is_empty()
  })
}

test "nothing changes if the plan can't be printed" {
  with_cloud(() => {
    process = start_apply(shop())
    process.close_output()
    expect process.wait_for_exit(1m) == 3 and Peers.jobs.is_empty()
  })
}

test "a step that fails leaves the old resources working, and the next run finishes" {
  Peers.resources = built(shop())
  if each(true, false) { Peers.faults.rejected.add("web") } else { Peers.faults.failing.add("web") }
  with_cloud(() => {
    file = shop().replace("pg16", "pg17").replace("100", "200")
    result = run_on("apply", file)
    expect result.exit_code == 3 and not result.stdout.contains("Addresses")
    expect result.stderr.contains("create machine web: failed: o")
    expect result.stderr.ends_with("applier: 1 step failed, and 3 had to be skipped\n")
    expect names() == ["data", "db", "db", "front", "lan", "web"]

    Peers.faults.rejected.clear()
    Peers.faults.failing.clear()
    expect run_on("apply", file).exit_code == 0 and names() == shop_names
  })
}

test "an operation that the provider forgets stops the run" {
  with_cloud(() => {
    log = apply_with_meddling(shop(), () => Peers.jobs.clear())
    expect log.contains("the provider has lost operation")
    expect run_on("apply", shop()).exit_code == 0 and names() == shop_names
  })
}

test "a name from the provider can't add a line to the plan" {
  Peers.resources = [Resource { ..built_one(shop(), "lan"), name: "a\nNo changes." }]
  with_cloud(() => {
    expect run_on("plan", stack_file([])).stdout.lines().size == 2
  })
}
