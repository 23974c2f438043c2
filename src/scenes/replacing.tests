// Replacing a resource on request, with --replace.
import json
import server/scenarios { Behavior, CommandResult, Peers, set_peer_behavior, wait, wait_for }
import ../fake/cloud { FakeCloud }
import ../main { with_cloud }
import ../samples {
  built, database, detached_database, disk_on, front, lan, machine, peer_of_db, protect, shop,
  shop_names, stack_file, web,
}
import ./account { delete_by_hand, ids, machines_named, names, operations }
import ./commands { apply_with_faults, expect_refusal, kill_apply, run_on, start_apply }
import ./demo { build_demo, demo }

with scenarios

with Peers = FakeCloud {}

test "a name to replace has to be declared, which is checked before the settings" {
  (command, asked, word) = each(
    ("plan", "wbe1", "wbe1"),
    ("apply", "web1 cache", "cache"),
    ("apply", "machine-4", "machine-4"),
    ("plan", "web1 front web1", "PROVIDER_URL"),
  )
  file = stack_file([lan, machine("web1", []), front.replace("web", "web1")])
  with_cloud(() => {
    result = run_on("PROVIDER_URL= {command}", file, asked.words().map(name => "{name}"))
    expect result.exit_code == 2 and result.stdout == "" and result.stderr.contains(word)
  })
}

test "a disk is named by its name and not its id, and its size is checked even if it's named" {
  (command, file, word) = each(
    ("apply --replace data", database(50), "PROVIDER_URL"),
    ("apply --replace disk-2", database(50), "disk-2"),
    ("apply --replace data", database(0), "size_gb"),
    ("plan", disk_on("b").replace(`["data"]`, `["disk-5"]`), "disk-5"),
  )
  with_cloud(() => {
    result = run_on("PROVIDER_URL= {command}", file)
    expect result.exit_code == 2 and result.stdout == "" and result.stderr.contains(word)
  })
}

test "a machine is replaced on request, however often it's named, and that isn't remembered" {
  asked = List.filled(each(1, 2), Text("web1"))
  with_cloud(() => {
    build_demo()
    planned = """
      * replace machine web1
          asked for  [forces replacement]
      ~ update load_balancer front (r6)
          backends: [10.0.0.4, 10.0.0.5] -> [(new web1), 10.0.0.5]
      - delete machine web1 (r4)
      Plan: 0 to create, 1 to update, 1 to replace, 0 to delete.

      """
    expect run_on("plan", demo(), asked) == CommandResult { stdout: planned }
    expect Peers.puts.is_empty()

    result = run_on("apply", demo(), asked)
    expect result.exit_code == 0 and result.stdout.starts_with(planned)
    expect result.stdout.contains("\n  web1 = 10.0.0.7\n")
    expect operations() == ["create web1 []", "update r6", "delete r4"]
    expect run_on("plan", demo()) == CommandResult { stdout: "No changes.\n" }
  })
}

test "a replacement that's asked for spreads like an upgrade, and hands the disk over" {
  with_cloud(() => {
    build_demo()
    planned = run_on("plan", demo(), replace: ["db"]).stdout
    expect planned
      == run_on("plan", demo("pg17")).stdout.replace("image: pg16 -> pg17", "asked for")
    expect planned.ends_with("1 to update, 3 to replace, 0 to delete, 1 to hand over.\n")

    expect run_on("apply", demo(), replace: ["db"]).exit_code == 0 and Peers.jobs.size == 9
    expect machines_named("db") == ["pg16 large [r2]"] and not ids().has("r3")
  })
}

test "a request to replace is shown before the resource's differences" {
  small = web.replace("web", "web1")
  file = demo().replace(small, small.replace("small", "large"))
  with_cloud(() => {
    build_demo()
    expect run_on("plan", file, replace: ["web1", "front"]).stdout == """
      * replace machine web1
          asked for  [forces replacement]
          size: small -> large
      * replace load_balancer front
          asked for  [forces replacement]
          backends: [10.0.0.4, 10.0.0.5] -> [(new web1), 10.0.0.5]
      - delete load_balancer front (r6)
      - delete machine web1 (r4)
      Plan: 0 to create, 0 to update, 2 to replace, 0 to delete.

      """
  })
}

test "a resource to replace that doesn't exist yet is simply created" {
  with_cloud(() => {
    result = run_on("plan", demo(), replace: [each("web1", "data", "lan")])
    expect result == run_on("plan", demo())
    expect result.stdout.ends_with("Plan: 6 to create, 0 to update, 0 to replace, 0 to delete.\n")
  })
}

test "a resource that's used from outside the stack isn't replaced on request" {
  Peers.resources = built(database()) + [peer_of_db()]
  with_cloud(() => {
    result = run_on("apply", database(), replace: ["db"])
    expect result.exit_code == 1 and result.stderr.contains("refers to it from outside the stack")
    expect Peers.puts.is_empty()
  })
}

test "a protected disk isn't replaced on request, and nor is its network" {
  (name, cause) = each(("data", "asked for"), ("lan", "network: lan-1 -> (new lan)"))
  file = each(database(), detached_database())
  (existing, declared) = each((protect(file), file), (file, protect(file)))
  Peers.resources = built(existing)
  with_cloud(() => {
    expect run_on(each("plan", "apply"), declared, replace: [name]) == CommandResult {
      exit_code: 1,
      stderr: "applier: plan refused: disk data (data-1) is protected, and would be replaced ({cause})\n",
    }

    expect Peers.puts.is_empty()
  })
}

test "a disk that fits the file is only replaced on request once it has been detached" {
  name: Text = each("data", "lan")
  Peers.resources = built(database())
  with_cloud(() => {
    file = each(database(), database(200), detached_database())
    expect run_on(each("plan", "apply"), file, replace: [name]) == CommandResult {
      exit_code: 1,
      stderr: "applier: plan refused: --replace {name} would delete disk data (data-1), but it fits "
        + "the file and machine db (db-1) has it attached. If its data may be lost, first apply a "
        + "file that gives it to no machine\n",
    }

    expect Peers.puts.is_empty()

    expect run_on("apply", detached_database()).exit_code == 0
    expect run_on("apply", database(), replace: [name]).exit_code == 0
    expect names() == ["data", "db", "lan"] and not ids().has("data-1")
  })
}

test "an attached disk may be named if the file forces its replacement anyway" {
  Peers.resources = built(database())
  with_cloud(() => {
    result = run_on("apply", database(50), replace: ["data"])
    expect result.exit_code == 0 and result.stdout.starts_with("""
      * replace disk data
          asked for  [forces replacement]
          size_gb: 100 -> 50  [forces replacement]
      """)
  })
}

test "a run doesn't succeed if the provider ends up listing the old resource in place of the new" {
  Peers.resources = built(shop())
  with_cloud(() => {
    process = start_apply(shop(), replace: ["front"])
    wait_for(1m, () => Peers.jobs.size == 2)
    stale = `{"resources":` + json.encode(built(shop())) + "}"
    set_peer_behavior("cloud", Behavior { path: "/resources", body: stale })
    expect process.wait_for_exit(1m) == 3 and not process.stdout().contains("Addresses")
    expect process.stderr().ends_with("applier: the provider still lists the old front\n")
  })
}

// Applies the demo's file after a `--replace db` was cut short, with the option or without it.
fn expect_rebuild_to_settle(is_asked_again: Bool) {
  wait(2m)
  expect run_on("plan", demo()).exit_code == 0  // The fake only ends operations when it's called.
  before = ids()
  expect run_on("apply", demo(), if is_asked_again { ["db"] } else { [] }).exit_code == 0
  expect names() == ["data", "db", "front", "lan", "web1", "web2"]
  expect machines_named("db") == ["pg16 large [r2]"]
  expect Peers.resources.filter(each => not before.has(each.id)).map(each => each.name).sorted()
    == if is_asked_again { ["db", "web1", "web2"] } else { [] }
}

test "after a kill, asking again replaces every copy, and not asking keeps one of each" {
  (requests, is_asked_again) = (each(1..10), each(false, true))
  with_cloud(() => {
    build_demo()
    kill_apply(demo(), replace: ["db"], () => Peers.jobs.size >= requests)
    expect_rebuild_to_settle(is_asked_again)
  })
}

test "a copy that's still being created is waited for, and replaced too if it's asked for again" {
  Peers.resources = built(shop())
  is_asked_again = each(false, true)
  with_cloud(() => {
    kill_apply(shop(), replace: ["web"], () => Peers.jobs.size == 1)
    result = run_on("apply", shop(), if is_asked_again { ["web"] } else { [] })
    expect result.exit_code == 0 and result.stderr.starts_with("picking up the operation on web\n")
    expect Peers.resources.filter(each => each.name == "web").map(each => each.id)
      == if is_asked_again { ["r2"] } else { ["web-1"] }
  })
}

test "whatever fails during a replacement on request, the next run leaves one of each" {
  set_time_limit(120s)
  with_cloud(() => {
    build_demo()
    apply_with_faults(demo(), replace: ["db"])
    expect_rebuild_to_settle(is_asked_again: each(false, true))
  })
}

// The new disk may have data by then.
test "a network's replacement that stops after its new disk is attached doesn't lose that disk" {
  Peers.resources = built(shop().replace(`["data"]`, "[]"))
  Peers.faults.failing.add("web")
  is_old_disk_left = each(false, true)
  if is_old_disk_left { Peers.faults.rejected.add("data-1") }
  with_cloud(() => {
    expect run_on("apply", shop(), replace: ["lan"]).exit_code == 3
    Peers.faults.failing.clear()
    Peers.faults.rejected.clear()
    Peers.jobs.clear()
    expect run_on("apply", shop(), replace: ["lan"]).exit_code == 1
    if is_old_disk_left {
      expect_refusal(shop(), 1, ["(r2)", "(r3) has it attached", "delete the unwanted copy"])
      delete_by_hand("data-1")
    }

    expect run_on("apply", shop()).exit_code == 0 and names() == shop_names and ids().has("r2")
  })
}
