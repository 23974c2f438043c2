// A disk that may have the user's data isn't deleted or emptied unasked.
import server/scenarios { Peers }
import ../config
import ../fake/cloud { FakeCloud }
import ../inventory { Resource }
import ../main { with_cloud }
import ../samples {
  built, built_one, data_disk, database, db, disk_named, disk_on, exclusive, front, lan, machine,
  protect, stack_file, web,
}
import ./account {
  delete_by_hand, edit_by_hand, enlarge_by_hand, forget_requests, ids, machines_named, operations,
  with_id,
}
import ./commands { expect_refusal, run_on }
import ./demo { demo }

with scenarios

with Peers = FakeCloud {}

// ## Copies of a disk

// Shrinks data-1 to the new disk r1, but the provider rejects a later request.
fn shrink_halfway(rejected: Str) {
  Peers.resources = built(database())
  Peers.faults.rejected.add(rejected)
  expect run_on("apply", database(50), replace: ["data"]).exit_code == 3
  Peers.faults.rejected.clear()
  Peers.jobs.clear()
}

test "the disk that a machine has moved to isn't deleted for a stale, larger one" {
  with_cloud(() => {
    shrink_halfway(rejected: "data-1")
    words: [Str] = ["disk data", "data-1", "r1", "delete the unwanted copy at the provider"]
    expect_refusal(database(each(200, 100)), 1, words)

    delete_by_hand("data-1")
    expect run_on("apply", database(200)).exit_code == 0 and ids() == ["db-1", "lan-1", "r1"]
  })
}

test "a copy of a disk is deleted if it's too large, or isn't attached" {
  (rejected, size_gb, expected) = each(
    ("data-1", 50, "delete data-1"),
    ("data-1", 70, "update r1, delete data-1"),
    ("db-1", 50, "update db-1 [r1], delete data-1"),
    ("db-1", 100, "delete r1"),
  )
  with_cloud(() => {
    shrink_halfway(rejected)
    expect run_on("apply", database(size_gb)).exit_code == 0
    expect operations().join(", ") == expected
  })
}

test "neither of two attached copies that a race left is deleted while their disk is declared" {
  Peers.resources = built(database()) + built(database(), 2)
  with_cloud(() => {
    expect_refusal(database(), 1, ["disk data", "data-1", "data-2"])
    if each(true, false) {
      expect run_on("apply", stack_file([])).exit_code == 0 and ids() == []
    } else {
      delete_by_hand("db-2")
      expect run_on("apply", database()).exit_code == 0
      expect operations() == ["delete data-2", "delete lan-2"]
    }
  })
}

// Leaves the stale data-1 beside r1, which has the data. No machine has either.
fn move_halfway(file: Str) {
  Peers.resources = built(disk_on("nobody"))
  Peers.faults.rejected = Set.of(["data-1", "b-1"])
  expect run_on("apply", disk_on("a"), replace: ["data"]).exit_code == 3
  expect run_on("apply", file).exit_code == 3
  expect machines_named("a") + machines_named("b") == ["v1 small []", "v1 small []"]
  Peers.faults.rejected.clear()
  Peers.jobs.clear()
}

test "a move that was cut short is refused while neither copy of its disk is attached" {
  file = each(disk_on("b"), exclusive(disk_on("nobody")))
  with_cloud(() => {
    move_halfway(file)
    expect_refusal(file, 1, ["data-1, r1", "delete the unwanted copy at the provider"])
  })
}

test "that move is finished once a copy is deleted by hand, or both are replaced on request" {
  is_asked_for = each(false, true)
  with_cloud(() => {
    move_halfway(disk_on("b"))
    if not is_asked_for { delete_by_hand("data-1") }
    expect run_on("apply", disk_on("b"), if is_asked_for { ["data"] } else { [] }).exit_code == 0
    disk = if is_asked_for { "r2" } else { "r1" }
    expect ids() == ["a-1", "b-1", "lan-1", disk] and machines_named("b") == ["v1 small [{disk}]"]
  })
}

test "a refusal for a disk's only copy names its network's copies, and calls neither the spare" {
  logs = disk_named("logs")
  user = if each(true, false) { machine("a", ["logs"]) } else { machine("a", []) }
  Peers.resources =
    built(stack_file([lan, data_disk, db, web, front])) + built(stack_file([lan, logs, user]), 2)
  with_cloud(() => {
    file = stack_file([lan, data_disk, db, web, front, logs, user])
    expect_refusal(file, 1, ["(logs-2)", "lan-1, lan-2"])
    expect not run_on("plan", file).stderr.contains("spare")
  })
}

test "a rerun finishes deleting a spare network, whose disks the file has dropped" {
  (archive, tmp1, tmp2) = (disk_named("archive"), disk_named("tmp1"), disk_named("tmp2"))
  user = each(machine("web", []), machine("web", ["archive"]))
  file = stack_file([lan, archive, user])
  Peers.resources = built(file) + built(stack_file([lan, tmp1, tmp2]), 2)
  with_cloud(() => {
    // With tmp1 declared, each network has a disk's only copy.
    expect_refusal(stack_file([lan, archive, user, tmp1]), 1, ["lan-1, lan-2"])

    expect run_on("plan", file).stdout == """
      - delete disk tmp1 (tmp1-2)
      - delete disk tmp2 (tmp2-2)
      - delete network lan (lan-2)
      Plan: 0 to create, 0 to update, 0 to replace, 3 to delete.

      """
    expect run_on("apply", file).exit_code == 0 and Peers.jobs.size == 3
    expect Peers.resources == built(file)
  })
}

// ## Disks that are larger than declared

// The demo's file without protection. Its disk r2 is then enlarged at the provider.
fn enlarge_demo() -> Text {
  file = demo().replace(`"protected":true,`, "")
  Peers.checks.exclusive.add("data")
  expect run_on("apply", file).exit_code == 0
  enlarge_by_hand("r2", size_gb: 150)
  forget_requests()
  file
}

test "an attached disk that was enlarged at the provider isn't emptied unless it's named" {
  asked: List<Text> = each([], ["lan"], ["db"])
  with_cloud(() => {
    file = enlarge_demo()
    result = run_on(each("plan", "apply"), file, asked)
    expect result.exit_code == 1 and result.stdout == "" and Peers.puts.is_empty()
    for word in ["(r2)", "150", "100", "size_gb", "--replace data"] {
      expect result.stderr.contains(word)
    }

    expect run_on("plan", file.replace("100", "150")).stdout == "No changes.\n"
  })
}

test "a shrink that's asked for goes ahead, and is finished without the option if it stops" {
  is_cut_short = each(false, true)
  with_cloud(() => {
    file = enlarge_demo()
    if is_cut_short { Peers.faults.failing.add("db") }
    expect run_on("apply", file, replace: ["data"]).exit_code == if is_cut_short { 3 } else { 0 }
    Peers.faults.failing.clear()
    if is_cut_short { expect run_on("apply", file).exit_code == 0 }
    expect machines_named("db") == ["pg16 large [r7]"] and not ids().has("r2")
    expect with_id("r7").config == :disk(config.Disk { network: "r1", size_gb: 100 })
  })
}

test "a larger disk is replaced unasked if no machine has it, or its network gets a new range" {
  (existing, file) = each(
    (stack_file([lan, data_disk]), database(50)),
    (database(), database(50).replace("/16", "/20")),
  )
  Peers.resources = built(existing)
  with_cloud(() => {
    expect run_on("apply", file).exit_code == 0 and not ids().has("data-1")
  })
}

// ## Several refusals at once

// Adds a copy of the resource, with an id such as "loose-2".
fn copy_by_hand(name: Str) {
  Peers.resources.push(Resource {
    ..with_id("{name}-1"),
    id: "{name}-2",
    address: "{name}-2.example",
  })
}

test "an attached copy is refused first, then a protected disk, an unattached copy and a larger disk" {
  (big, loose, twin) = (disk_named("big"), disk_named("loose"), disk_named("twin"))
  (vault, a) = (protect(disk_named("vault")), machine("a", ["big", "twin"]))
  without_vault = stack_file([lan, big, loose, twin, a])
  file = stack_file([lan, big, loose, vault, twin, a])
  Peers.resources = built(file)
  enlarge_by_hand("big-1", size_gb: 200)
  copy_by_hand("loose")
  copy_by_hand("twin")
  edit_by_hand("a-1", holder => holder.config = holder.config.with_disks(["twin-2"]))
  with_cloud(() => {
    expect_refusal(without_vault, 1, ["(twin-2) would be deleted", "(a-1) has it attached"])
    edit_by_hand("a-1", holder => holder.config = built_one(file, "a").config)
    delete_by_hand("twin-2")

    expect_refusal(without_vault, 1, ["(vault-1) is protected"])
    expect_refusal(file, 1, ["(loose-2) would be deleted", "may have your data"])
    delete_by_hand("loose-2")

    expect_refusal(file, 1, ["(big-1)", "it has 200 GB"])
    expect run_on("plan", file.replace(big, big.replace("100", "200"))).stdout == "No changes.\n"
  })
}
