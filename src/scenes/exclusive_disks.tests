// Marking a disk as exclusive, and giving it to a machine when no handover is needed.
import server/scenarios { CommandResult, Peers, checkpoint }
import ../fake/cloud { FakeCloud }
import ../fake/faults { Hiccup }
import ../inventory { Resource }
import ../main { with_cloud }
import ../samples {
  built, data_disk, database, db, detached_database, disk_named, exclusive, lan, outsider_with,
  protect, shop, stack_file,
}
import ./account { names }
import ./commands { apply_until_try, expect_refusal, run_on }
import ./repeated_tries { Stumble }

with scenarios

with Peers = FakeCloud {}

test "an exclusive disk is marked by a Bool on the disk, and only one machine may list it" {
  pgdata = `"pgdata":{"kind":"disk","network":"lan","size_gb":100,"exclusive":true}`
  primary = db.replace(`"db"`, `"primary"`).replace("data", "pgdata")
  standby = primary.replace("primary", "standby")
  (command, file, words) = each(
    ("plan", stack_file([lan, pgdata, primary, standby]), "pgdata primary standby"),
    ("apply", stack_file([lan, pgdata.replace("true", `"yes"`), primary]), "exclusive"),
    (
      "plan",
      stack_file([lan, pgdata, primary.replace("}", `,"exclusive":true}`)]),
      "primary.exclusive",
    ),
    ("plan", stack_file([lan, pgdata.replace("true", "false"), primary, standby]), "PROVIDER_URL"),
  )
  with_cloud(() => {
    result = run_on("PROVIDER_URL= {command}", file)
    expect result.exit_code == 2 and result.stdout == ""
    for word in words.words() { expect result.stderr.contains(word) }
  })
}

test "marking a disk as exclusive isn't shown or sent, and changes nothing" {
  with_cloud(() => {
    expect run_on("plan", exclusive(shop())) == run_on("plan", shop())
    expect run_on("apply", exclusive(shop())).exit_code == 0
    expect run_on("plan", each(shop(), exclusive(shop()))).stdout == "No changes.\n"
  })
}

// The file has db with the disk. This is what's there before, and the disk's id.
table Outset | file: Text                   | disk: Str {
  no_disk    | stack_file([lan])            | "r1"
  no_machine | stack_file([lan, data_disk]) | "data-1"
  detached   | detached_database()          | "data-1"
}

test "every try that gives an exclusive disk follows a fresh list that shows it unused" (
  outset: Outset,
  stumbles: [Stumble?; 3],
  is_taken: Bool,
  is_list_slow: Bool,
) {
  set_time_limit(120s)
  Peers.resources = built(outset.file)
  Peers.checks.exclusive.add("data")
  Peers.checks.is_prompt = true
  Peers.delays.resource_list_ms = if is_list_slow { 3000 } else { 0 }
  hiccups = stumbles.filter_map(stumble => stumble?.hiccup())
  Peers.faults.hiccups["db"] =
    hiccups.map(each => Hiccup { ..each, starts_anyway: false }) + [Hiccup { retry_after: 20 }]
  with_cloud(() => {
    process = apply_until_try(exclusive(database()), "db", hiccups.size + 1)
    if is_taken { Peers.resources.push(outsider_with(outset.disk)) }
    expect process.wait_for_exit(10m) == if is_taken { 3 } else { 0 }
    expect process.stderr().contains("is exclusive, and machine db (machine-7) has it") == is_taken
    expect Peers.puts.count(put => put.name == "db") == hiccups.size + if is_taken { 1 } else { 2 }
  })
}

test "a try that gave an exclusive disk, though it seemed to fail, is seen through" {
  Peers.resources = built(each(Outset.all).file)
  Peers.checks.exclusive.add("data")
  Peers.faults.hiccups["db"] = [
    Hiccup { status: each(0, 503), delay_ms: 9000, starts_anyway: true },
  ]
  with_cloud(() => {
    expect run_on("apply", exclusive(database())).exit_code == 0
      and names() == ["data", "db", "lan"]
  })
}

test "an update may keep an exclusive disk that's shared, but not give back one that was moved" {
  Peers.resources = built(database())
  Peers.checks.exclusive.add("data")
  Peers.faults.hiccups["db"] = [Hiccup { retry_after: 5 }]
  is_moved = each(false, true)
  with_cloud(() => {
    process = apply_until_try(exclusive(database()).replace("large", "huge"), "db")
    if is_moved { Peers.resources = built(detached_database()) }
    Peers.resources.push(outsider_with("data-1"))
    expect process.wait_for_exit(1m) == if is_moved { 3 } else { 0 }
    expect Peers.jobs.is_empty() == is_moved
  })
}

test "a machine is created with a shared disk that another has, and that needs no list" {
  Peers.resources = built(Outset.no_machine.file) + [outsider_with("data-1")]
  with_cloud(() => {
    since = checkpoint()
    expect run_on("apply", database()).exit_code == 0
    expect since.outgoing_calls("GET").count(call => call.contains("/resources")) == 2
  })
}

test "a plan is refused if it would give a machine an exclusive disk that an outsider has" {
  outsider = Resource { ..outsider_with("data-1"), stack: each("blog", none) }
  Peers.resources = built(each(Outset.no_machine.file, detached_database(), shop())) + [outsider]
  file = exclusive(database()).replace("pg16", "pg17")
  with_cloud(() => expect_refusal(file, 1, ["(data-1) is exclusive", "(machine-7)"]))
}

test "an outsider's disk is no reason to refuse a plan that gives it to nobody" {
  Peers.resources = built(database()) + [outsider_with("data-1")]
  with_cloud(() => {
    expect run_on("plan", exclusive(database())) == CommandResult { stdout: "No changes.\n" }
    expect run_on("apply", exclusive(each(detached_database(), Outset.no_machine.file))).exit_code
      == 0
  })
}

test "the other refusals come before the one for an outsider's disk" {
  logs = protect(disk_named("logs"))
  Peers.resources = built(stack_file([lan, data_disk, logs])) + [outsider_with("data-1")]
  with_cloud(() => expect_refusal(exclusive(database()), 1, ["(logs-1) is protected"]))
}
