// An exclusive disk goes from one machine to another.
import server/scenarios { Behavior, CommandResult, Peers, set_peer_behavior, wait_for }
import ../fake/cloud { FakeCloud }
import ../fake/faults { Hiccup }
import ../inventory { Resource }
import ../main { with_cloud }
import ../samples {
  bucket, built, built_one, data_disk, database, db, disk_named, exclusive, lan, machine,
  outsider_with, protect, stack_file, two_disks,
}
import ./account { forget_requests, ids, machines_named, names, operations }
import ./commands { apply_until_try, apply_with_faults, expect_refusal, kill_apply, run_on }
import ./demo { build_demo, demo, expect_upgrade_to_finish }

with scenarios

with Peers = FakeCloud {}

// ## Upgrades

test "an upgrade hands the disk to the new machine before anything comes to use that" {
  with_cloud(() => {
    build_demo()
    expect run_on("plan", demo().replace(`"exclusive":true`, `"exclusive":false`)).stdout
      == "No changes.\n"
    expect run_on("plan", demo("pg17")).stdout == """
      * replace machine db
          image: pg16 -> pg17  [forces replacement]
      < detach [data] from machine db (r3)
      > attach [data] to machine db
      * replace machine web1
          peers: [10.0.0.3] -> [(new db)]  [forces replacement]
      * replace machine web2
          peers: [10.0.0.3] -> [(new db)]  [forces replacement]
      ~ update load_balancer front (r6)
          backends: [10.0.0.4, 10.0.0.5] -> [(new web1), (new web2)]
      - delete machine web1 (r4)
      - delete machine web2 (r5)
      - delete machine db (r3)
      Plan: 0 to create, 1 to update, 3 to replace, 0 to delete, 1 to hand over.

      """

    // A mention by another kind of resource isn't an attachment.
    if each(false, true) { Peers.others = [bucket(`["r2"]`)] }
    Peers.checks.is_prompt = true
    result = run_on("apply", demo("pg17"))
    expect result.exit_code == 0 and Peers.jobs.size == 9
    expect operations()[..3] == ["create db []", "update r3 []", "update r7 [r2]"]
    expect Peers.jobs.values()[1].request is :update(update)
      and update.config is :machine(machine)
      and machine.image == "pg16"
    expect result.stderr.starts_with("""
      create machine db: started
      create machine db: done
      detach [data] from machine db (r3): started
      detach [data] from machine db (r3): done
      attach [data] to machine db: started
      attach [data] to machine db: done
      create machine web
      """)
  })
}

test "the holder keeps its disk if the receiver can't be created" {
  with_cloud(() => {
    build_demo()
    Peers.faults.failing.add("db")
    result = run_on("apply", demo("pg17"))
    expect result.exit_code == 3 and Peers.puts.size == 1 and not result.stderr.contains("detached")
    expect machines_named("db") == ["pg16 large [r2]"]
  })
}

test "an upgrade is refused while an outsider has the disk too" {
  with_cloud(() => {
    build_demo()
    Peers.resources.push(outsider_with("r2"))
    expect run_on("plan", demo()).stdout == "No changes.\n"
    expect_refusal(demo("pg17"), 1, ["(r2)", "(machine-7)"])
  })
}

// ## Moves

// Applies these machines to a stack in which a has d1 and b has d2.
fn rearrange(machines: [Str], exit_code: Int = 0) -> CommandResult {
  Peers.resources = built(two_disks([machine("a", ["d1"]), machine("b", ["d2"])]))
  Peers.checks.exclusive = Set.of(["d1", "d2"])
  result = run_on("apply", two_disks(machines))
  expect result.exit_code == exit_code
  result
}

test "two machines swap their disks" {
  with_cloud(() => {
    expect rearrange([machine("a", ["d2"]), machine("b", ["d1"])]).stdout.starts_with("""
      < detach [d2] from machine b (b-1)
      > attach [d2] to machine a
      < detach [d1] from machine a (a-1)
      > attach [d1] to machine b
      Plan: 0 to create, 0 to update, 0 to replace, 0 to delete, 2 to hand over.
      """)
    expect operations()
      == ["update b-1 []", "update a-1 [d1-1, d2-1]", "update a-1 [d2-1]", "update b-1 [d1-1]"]
  })
}

test "the detaches of a ring run together, where they're on different machines" {
  Peers.resources = built(two_disks([
    data_disk,
    machine("a", ["d1"]),
    machine("b", ["d2"]),
    machine("c", ["data"]),
  ]))
  Peers.checks.exclusive = Set.of(["d1", "d2", "data"])
  with_cloud(() => {
    ring = two_disks([
      exclusive(data_disk),
      machine("a", ["d2"]),
      machine("b", ["data"]),
      machine("c", ["d1"]),
    ])
    expect run_on("apply", ring).exit_code == 0 and Peers.jobs.size == 6
    expect operations()[..2].sorted() == ["update b-1 []", "update c-1 []"]
    expect Peers.puts[1].at - Peers.puts[0].at < 100ms
  })
}

test "a holder's own update neither takes its disk nor gives it back, before or after the detach" {
  (a, b) = (machine("a", [], "huge"), machine("b", ["d1", "d2"]))
  is_holder_first = each(true, false)
  with_cloud(() => {
    output = rearrange(if is_holder_first { [a, b] } else { [b, a] }).stdout
    expect output.contains("~ update machine a (a-1)\n    size: small -> huge\n")
    expect not output.contains("disks:")
    expect output.contains("1 to update, 0 to replace, 0 to delete, 1 to hand over.\n")
    expect operations().size == 3 and operations().has("update a-1 [d1-1]") == is_holder_first
    expect machines_named("a") + machines_named("b") == ["v1 huge []", "v1 small [d1-1, d2-1]"]
  })
}

test "a new machine gets the disks of two peers, which give them up side by side" {
  with_cloud(() => {
    c = machine("c", ["d2", "d1"], peers: ["a", "b"])
    expect rearrange([machine("b", []), machine("a", []), c]).stdout.starts_with("""
      + create machine c
          network: lan
          image: v1
          size: small
          disks: [d1, d2]
          peers: [a, b]
      < detach [d1] from machine a (a-1)
      < detach [d2] from machine b (b-1)
      > attach [d1, d2] to machine c
      Plan: 1 to create, 0 to update, 0 to replace, 0 to delete, 2 to hand over.
      """)
    expect operations()[0] == "create c []" and operations()[3..] == ["update r1 [d1-1, d2-1]"]
    expect operations()[1..3].sorted() == ["update a-1 []", "update b-1 []"]
    expect Peers.puts[2].at - Peers.puts[1].at < 100ms
  })
}

test "a holder that's dropped is only deleted after the attach" {
  with_cloud(() => {
    log = rearrange([machine("b", ["d1", "d2"])]).stderr
    expect operations() == ["update a-1 []", "update b-1 [d1-1, d2-1]", "delete a-1"]
    expect log.contains("attach [d1] to machine b: done\ndelete machine a (a-1): started\n")
  })
}

test "disks that two machines shared are taken from both, and an update shows what else it does" {
  logs = disk_named("logs")
  shared = ["z", "a"].map(name => machine(name, ["d2", "d1"]))
  Peers.resources = built(two_disks([logs, shared[0], shared[1], machine("b", [])]))
  Peers.checks.exclusive = Set.of(["d1", "d2"])
  with_cloud(() => {
    file = two_disks([
      logs,
      machine("a", ["logs"]),
      machine("b", ["d1", "d2", "logs"]),
      machine("z", ["logs"]),
    ])
    result = run_on("apply", file)
    expect result.exit_code == 0 and result.stdout.starts_with("""
      ~ update machine a (a-1)
          disks: [d1-1, d2-1] -> [d1-1, d2-1, logs-1]
      ~ update machine b (b-1)
          disks: [] -> [logs-1]
      < detach [d1, d2] from machine a (a-1)
      < detach [d1, d2] from machine z (z-1)
      > attach [d1, d2] to machine b
      ~ update machine z (z-1)
          disks: [] -> [logs-1]
      Plan: 0 to create, 3 to update, 0 to replace, 0 to delete, 2 to hand over.
      """)
  })
}

// ## Handovers that stop

test "a failed attach leaves its disk detached, until one file or the other is applied" {
  with_cloud(() => {
    build_demo()
    process = apply_until_try(demo("pg17"), "db", 2)
    wait_for(1m, () => Peers.jobs.size == 3)
    Peers.faults.failing.add("db")
    expect process.wait_for_exit(1m) == 3 and Peers.jobs.size == 3
    expect process.stderr()
      .contains("to machine db: failed: out of capacity\nleft detached: data\n")

    Peers.faults.failing.clear()
    expect run_on("plan", demo("pg17")).stdout
      .ends_with("Plan: 0 to create, 2 to update, 2 to replace, 1 to delete.\n")
    image = each("pg17", "pg16")
    expect run_on("apply", demo(image)).exit_code == 0
    expect machines_named("db") == ["{image} large [r2]"] and ids().has("r3") == (image == "pg16")
  })
}

// The old db has the old wal, and the new db has the new one. Both fit the earlier file.
test "the earlier file is refused if the failed run also replaced another of the machine's disks" {
  wal = disk_named("wal").replace("100", "20")
  earlier = demo().replace(db, "{wal},{db.replace(`"data"`, `"data","wal"`)}")
  later = earlier.replace("pg16", "pg17").replace(wal, wal.replace("20", "10"))
  Peers.resources = built(earlier)
  Peers.checks.exclusive.add("data")
  Peers.faults.rejected.add("r2")  // That's the new db, and r1 is the new wal.
  with_cloud(() => {
    result = run_on("apply", later, replace: ["wal"])
    expect result.exit_code == 3 and result.stderr.contains("\nleft detached: data\n")
    forget_requests()
    expect_refusal(earlier, 1, ["disk wal", "wal-1, r1"])

    Peers.faults.rejected.clear()
    expect run_on("apply", later).exit_code == 0
    expect machines_named("db") == ["pg17 large [data-1, r1]"]
  })
}

test "an attach that had to wait isn't sent again once an outsider has the disk" {
  with_cloud(() => {
    build_demo()
    process = apply_until_try(demo("pg17"), "db", 2)
    wait_for(1m, () => Peers.jobs.size == 2)
    Peers.faults.hiccups["db"] = [Hiccup { retry_after: 5 }]
    wait_for(1m, () => Peers.puts.size == 3)
    Peers.resources.push(outsider_with("r2"))
    expect process.wait_for_exit(1m) == 3 and Peers.puts.size == 3 and ids().has("r3")
    expect process.stderr().contains("(machine-7) has it\nleft detached: data\n")
  })
}

test "if one of two detaches fails, only the other's disk is left detached" {
  Peers.faults.failing.add("a")
  with_cloud(() => {
    log = rearrange([machine("c", ["d1", "d2"])], exit_code: 3).stderr
    expect log.contains("\nleft detached: d2\n") and names() == ["a", "b", "c", "d1", "d2", "lan"]
  })
}

test "a disk isn't left detached while one of its two holders has it" {
  Peers.resources = built(two_disks([machine("a", ["d1"]), machine("b", ["d1"])]))
  Peers.faults.failing.add("a")
  with_cloud(() => {
    // If a is resized, that's the step that fails, and its detach is skipped.
    file = two_disks([machine("a", [], each("small", "huge")), machine("c", ["d1"])])
    result = run_on("apply", file)
    expect result.exit_code == 3 and not result.stderr.contains("left detached")
    expect machines_named("a") + machines_named("b") == ["v1 small [d1-1]", "v1 small []"]
  })
}

test "a run that stops in the middle of a handover names its disk too" {
  with_cloud(() => {
    build_demo()
    process = apply_until_try(demo("pg17"), "db", 2)
    wait_for(1m, () => Peers.jobs.size == 2)
    set_peer_behavior("cloud", Behavior {
      path: each("/resources", "/operations"),
      response: :status(500),
    })

    expect process.wait_for_exit(1m) == 3
    expect process.stderr().contains("\npossibly left detached: data\n")
  })
}

test "a run that stops for want of its detach's list names no disk" {
  with_cloud(() => {
    build_demo()
    process = apply_until_try(demo("pg17"), "db")
    set_peer_behavior("cloud", Behavior { path: "/resources", response: :status(500) })
    expect process.wait_for_exit(1m) == 3 and Peers.puts.size == 1
    expect process.stderr().contains("can't list") and not process.stderr().contains("detached")
  })
}

test "an upgrade that's killed after any one of its requests is finished by the next run" {
  requests = each(1..10)
  with_cloud(() => {
    build_demo()
    kill_apply(demo("pg17"), () => Peers.jobs.size >= requests)
    expect_upgrade_to_finish()
  })
}

test "whatever fails during an upgrade, the next run finishes it with the same disk" {
  set_time_limit(120s)
  with_cloud(() => {
    build_demo()
    apply_with_faults(demo("pg17"))
    expect_upgrade_to_finish()
  })
}

// ## Spare copies

// Only being attached tells data-1 from the older copy, which a race has left.
test "a handover that's cut short doesn't let a spare copy take its disk's place" {
  stray = Resource { ..built_one(database(), "data"), id: "stray", address: "stray.example" }
  Peers.resources = [stray] + built(database())
  Peers.checks.exclusive.add("data")
  Peers.faults.rejected = Set.of(each(["r1"], ["r1", "stray"]))
  with_cloud(() => {
    file = exclusive(database()).replace("pg16", "pg17")
    expect run_on("apply", file).exit_code == 3
    Peers.faults.rejected.clear()
    expect run_on("apply", file).exit_code == 0 and ids() == ["data-1", "lan-1", "r1"]
  })
}

test "a handover is refused if a spare copy of its disk's network can't be deleted first" {
  logs = disk_named("logs")
  (a, b) = (machine("a", []), machine("b", []))
  spares = built(stack_file([lan, logs, a, b]), 2)
  Peers.resources = spares + built(stack_file([lan, data_disk, machine("a", ["data"]), b]))
  with_cloud(() => {
    file = stack_file([lan, exclusive(data_disk), a, machine("b", ["data"])])
    expect_refusal(file, 1, ["data can't be handed over", "(lan-2)"])
    expect not run_on("plan", file).stderr.contains("spare")

    // Either of the remedies that it names will do.
    is_protected = each(true, false)
    if not is_protected { Peers.resources.retain(each => each.id.ends_with("-1")) }
    expect run_on("apply", if is_protected { protect(file) } else { file }).exit_code == 0
    expect ids() == ["a-1", "b-1", "data-1", "lan-1"]
  })
}

test "a detach waits for a spare copy of its disk's network to be deleted" {
  Peers.resources = built(stack_file([lan, data_disk]), 2) + built(database())
  with_cloud(() => {
    expect run_on("apply", exclusive(database()).replace("pg16", "pg17")).exit_code == 0
    expect operations()[1..4] == ["delete data-2", "delete lan-2", "update db-1 []"]
  })
}
