// A provider that answers calls with 429s.
import server/scenarios { Behavior, CommandResult, Peers, set_peer_behavior, wait_for }
import ../fake/cloud { FakeCloud }
import ../fake/faults { Hiccup }
import ../fake/rate_limits { Hold, RateLimit, holding, per_second, steady }
import ../main { with_cloud }
import ../moves { Move }
import ../samples { built, database, db, disk_on, disks_file, exclusive, lan, shop, stack_file }
import ./account { ids, machines_named, names, operations }
import ./commands { apply_until_try, run_on, start_apply }
import ./demo { build_demo, demo }
import ./generated_handovers { start_from, unheld_disks }

with scenarios

with Peers = FakeCloud {}

// A network with machines that are named db0, db1 and so on.
fn machines_file(count: Size) -> Text {
  machines = List.filled_by(count, i => db.replace("db", "db{i}").replace(`"data"`, ""))
  stack_file([lan] + machines.map(machine => machine[..]))
}

// ## Calls that are held off

test "calls are still tried again when the provider has been busy for a while" {
  Peers.faults.setbacks = [429, 429, 429, 429]
  with_cloud(() => {
    result = run_on("apply", disks_file(70))
    expect result.exit_code == 0 and Peers.made == 71
  })
}

test "a rate limit's long wait is announced and sat out" {
  Peers.resources = built(database())
  Peers.faults.hiccups["db"] = [Hiccup { retry_after: 120 }]
  with_cloud(() => {
    result = run_on("apply", database().replace("large", "huge"))
    expect result.exit_code == 0 and result.stderr.starts_with("waiting 120s")
    expect Peers.puts is [first, second] and first.id == second.id and second.at - first.at >= 120s
  })
}

test "a rate limit's wait is only announced if it's over 10 seconds" {
  seconds = each(10, 11)
  Peers.rate_limit = holding([Hold { seconds, hint: :whole }])
  with_cloud(() => {
    result = run_on("plan", shop())
    expect result.exit_code == 0 and result.stderr.count("waiting ") == 2 * (seconds - 10)
  })
}

test "a poll that fails stops the run, even while another is waiting out a rate limit" {
  Peers.resources = built(stack_file([lan]))
  with_cloud(() => {
    process = apply_until_try(disks_file(2), "data1")
    wait_for(1m, () => Peers.jobs.size == 2)
    for at, id in Peers.jobs.keys() {
      set_peer_behavior("cloud", Behavior {
        path: "/operations/{id}",
        response: :status([429, 500][at]),
      })
    }

    expect process.wait_for_exit(1m) == 3 and process.stderr().contains("responded with 500")
  })
}

test "a rate limit's wait of over 5 minutes fails the step at once" {
  Peers.resources = built(database())
  Peers.faults.hiccups["db"] = [Hiccup { retry_after: 600 }]
  with_cloud(() => {
    began = Clock.now()
    result = run_on("apply", database().replace("large", "huge"))
    expect result.exit_code == 3 and Peers.puts.size == 1 and Clock.now() - began < 1s
    expect result.stderr.starts_with("update machine db (db-1): failed: status 429\n")
  })
}

test "a provider that holds no call off for over 4 minutes only slows a run down" (
  holds: [Hold; 5],
  has_errors_too: Bool,
) {
  set_time_limit(120s)
  Peers.resources = built(database())
  Peers.checks.is_prompt = true
  Peers.rate_limit = holding(holds[..])
  if has_errors_too { Peers.faults.setbacks = [500, 502, 503, 504, 500] }
  with_cloud(() => {
    expect start_apply(database(50), replace: ["data"]).wait_for_exit(24h) == 0
    expect operations() == ["create data", "update db-1 [r1]", "delete data-1"]
    expect names() == ["data", "db", "lan"]
  })
}

// Each try of the attach needs a list, which mustn't keep taking its turn.
test "a rate limit only slows a handover down" {
  set_time_limit(120s)
  with_cloud(() => {
    build_demo()
    Peers.checks.is_prompt = true
    if each(true, false) {
      Peers.rate_limit = per_second(1)
    } else {
      Peers.rate_limit = holding([Hold { seconds: 240, hint: each(:silent, :whole) }])
    }

    expect start_apply(demo("pg17")).wait_for_exit(24h) == 0 and Peers.jobs.size == 9
  })
}

// ## So many calls in each second

test "a rate limit of 10 calls a second only slows a large stack down" {
  set_time_limit(120s)
  Peers.rate_limit = per_second(10)
  with_cloud(() => {
    expect run_on("apply", machines_file(100)).exit_code == 0
    expect Peers.jobs.size == 101 and Peers.resources.size == 101
  })
}

// Even at one call a second, the list that a deletion needs mustn't keep taking its turn.
test "a stack is built and deleted at 1, 2 or 5 calls a second" {
  set_time_limit(120s)
  Peers.rate_limit = per_second(each(1, 2, 5))
  Peers.checks.is_prompt = true
  with_cloud(() => {
    for (file, count) in [(disks_file(20), 21), (stack_file([]), 0)] {
      expect start_apply(file).wait_for_exit(1h) == 0
      expect Peers.resources.size == count and Peers.made == 21
    }
  })
}

// ## Steady limits

fn apply_under(limit: RateLimit, file: Str) -> CommandResult {
  Peers.rate_limit = limit
  Peers.checks.is_prompt = true
  process = start_apply(file)
  exit_code = process.wait_for_exit(2h) else panic("it never ended")
  CommandResult { exit_code, stdout: process.stdout(), stderr: process.stderr() }
}

fn every_limit(gap_ms: Int) -> RateLimit { steady(gap_ms, has_retry_after: each(false, true)) }

test "the demo is built at one call every 1.8 seconds" {
  Peers.checks.exclusive.add("data")
  with_cloud(() => {
    expect apply_under(every_limit(1800), demo()).exit_code == 0 and Peers.jobs.size == 6
  })
}

test "at one call every 3 seconds, a machine with an exclusive disk isn't created" {
  Peers.checks.exclusive.add("data")
  with_cloud(() => {
    result = apply_under(every_limit(3000), demo())
    expect result.exit_code == 3 and names() == ["data", "lan"]
    expect result.stderr.ends_with("1 step failed, and 3 had to be skipped\n")
  })
}

test "one call every 1.2 or 1.8 seconds only slows an upgrade down" {
  limit = every_limit(each(1200, 1800))
  with_cloud(() => {
    build_demo()
    expect apply_under(limit, demo("pg17")).exit_code == 0 and Peers.jobs.size == 9
  })
}

test "one call every 1.2 or 1.8 seconds only slows a machine's deletion down" {
  limit = every_limit(each(1200, 1800))
  Peers.resources = built(machines_file(1))
  with_cloud(() => {
    expect apply_under(limit, stack_file([lan])).exit_code == 0 and ids() == ["lan-1"]
  })
}

test "at one call every 3 seconds, an upgrade stops before its detach" {
  limit = every_limit(3000)
  with_cloud(() => {
    build_demo()
    result = apply_under(limit, demo("pg17"))
    expect result.exit_code == 3 and not result.stderr.contains("left detached")
    expect machines_named("db") == ["pg16 large [r2]", "pg17 large []"]
  })
}

test "near the tightest limit that an attach can meet, a disk moves or else stays where it is" {
  limit = steady(gap_ms: 10 * each(180..=201), has_retry_after: false)
  Peers.resources = built(disk_on("a"))
  Peers.checks.exclusive.add("data")
  with_cloud(() => {
    exit_code = apply_under(limit, exclusive(disk_on("b"))).exit_code
    expect machines_named(if exit_code == 0 { "b" } else { "a" }) == ["v1 small [data-1]"]
  })
}

test "a stack is deleted at one call every 1.8 seconds, though its deletions compete" {
  limit = every_limit(1800)
  Peers.resources = built(disks_file(20))
  with_cloud(() => {
    expect apply_under(limit, stack_file([])).exit_code == 0 and ids() == []
  })
}

test "creations and updates with no exclusive disk get through one call every 3 seconds" {
  limit = every_limit(3000)
  Peers.resources = built(machines_file(20))
  with_cloud(() => {
    expect apply_under(limit, machines_file(25).replace("large", "huge")).exit_code == 0
    expect Peers.jobs.size == 25
  })
}

type GapMs = Int where 500 <= it <= 3500

test "no steady limit strands a disk, and one of up to 1.8 seconds only slows a rearrangement" (
  move: Move,
  gap_ms: GapMs,
  has_retry_after: Bool,
) {
  set_time_limit(120s)
  start_from(move)
  with_cloud(() => {
    result = apply_under(steady(gap_ms, has_retry_after), move.new_file())
    expect result.exit_code == 0 or (result.exit_code == 3 and gap_ms > 1800)
    attaches = result.stdout.lines().filter(line => line.starts_with("> "))
    expect unheld_disks().all(disk => not attaches.any(line => line.contains(disk)))
  })
}
