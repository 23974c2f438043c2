// Calls that have to be tried again. Longer waits for 429s are in rate_limits.tests.
import server/scenarios { Behavior, Peers, read_file, set_peer_behavior }
import ../fake/cloud { FakeCloud }
import ../fake/faults { Hiccup }
import ../inventory { Resource }
import ../main { with_cloud }
import ../samples {
  Seconds, built, built_one, data_disk, database, db, disk_named, disks_file, lan, peer_of_db, shop,
  stack_file,
}
import ./account { ids, protect_by_hand }
import ./commands { apply_until_try, run_on }

with scenarios

with Peers = FakeCloud {}

// ## Any call

// These are the answers that PROVIDER.md says are tried again.
pub table Setback | status: Int {
  no_answer       | 0
  too_many        | 429
  internal        | 500
  bad_gateway     | 502
  unavailable     | 503
  timed_out       | 504
}

test "a run finishes, however long it is, if each call is answered by its sixth try" (
  setbacks: [Setback; 5],
  skipped: [Bool; 2],
) {
  set_time_limit(120s)
  Peers.faults.setbacks =
    setbacks[skipped.count(is_skipped => is_skipped)..].map(each => each.status)
  with_cloud(() => {
    expect run_on("apply", disks_file(40)).exit_code == 0 and Peers.made == 41
  })
}

// ## Deletions

test "a deletion that had to wait isn't sent again once something refers to its resource" {
  Peers.resources = built(database())
  Peers.faults.hiccups["db"] = [Hiccup { retry_after: 5 }]
  with_cloud(() => {
    process = apply_until_try(stack_file([lan, data_disk]), "db")
    Peers.resources.push(peer_of_db())
    expect process.wait_for_exit(1m) == 3 and Peers.puts.size == 1 and ids().has("db-1")
    expect process.stderr().contains("(db-1): failed: another resource refers to it")
    expect read_file("state/applier/shop.json") is none
  })
}

test "a deletion that had to wait is sent again if nothing has changed" {
  Peers.resources = built(database())
  Peers.faults.hiccups["db"] = [Hiccup { retry_after: 5 }]
  with_cloud(() => {
    expect run_on("apply", stack_file([lan, data_disk])).exit_code == 0
    expect Peers.puts is [first, second] and first.id == second.id and second.at - first.at >= 5s
  })
}

test "a deletion whose try worked, though it seemed to fail, is seen through" {
  Peers.resources = built(database())
  Peers.faults.hiccups["db"] = [
    Hiccup { status: each(0, 503), delay_ms: 9000, starts_anyway: true },
  ]
  with_cloud(() => {
    expect run_on("apply", stack_file([lan])).exit_code == 0 and ids() == ["lan-1"]
    expect Peers.puts.count(put => put.name == "db") == 1
  })
}

test "a deletion that's given up stays in the journal while its try may be on its way" {
  Peers.resources = built(stack_file([lan, data_disk, db, disk_named("logs")]))
  Peers.resources.push(Resource {
    ..built_one(shop().replace("data", "logs"), "db"),
    name: "other",
    id: "x",
    address: "x.example",
  })

  Peers.faults.hiccups["db"] = [Hiccup { status: 503, retry_after: 5 }]
  with_cloud(() => {
    // The deletion of logs comes in a later batch.
    file = stack_file([lan, data_disk])
    process = apply_until_try(file, "db")
    Peers.resources.push(peer_of_db())
    expect process.wait_for_exit(1m) == 3 and ids() == ["data-1", "db-1", "lan-1", "web-1"]
    expect process.stderr().contains("(db-1): failed: another resource refers to it")
    expect Peers.puts.count(put => put.name == "db") == 1
    expect read_file("state/applier/shop.json") is some(saved)
      and saved.contains(
        Peers.puts.first_where(put => put.name == "db")?.id else panic("db had a try")
      )
    expect run_on("plan", database()).stderr.starts_with("waiting ")
  })
}

test "a deletion isn't sent again if the list can't be had" {
  Peers.resources = built(database())
  Peers.faults.hiccups["db"] = [Hiccup { retry_after: 5 }]
  with_cloud(() => {
    process = apply_until_try(stack_file([lan, data_disk]), "db")
    set_peer_behavior("cloud", Behavior { path: "/resources", response: :status(500) })
    expect process.wait_for_exit(1m) == 3 and Peers.puts.size == 1
  })
}

pub data Stumble { setback: Setback, retry_after: Seconds?, latency: Seconds?, starts_anyway: Bool }

pub fn Stumble.hiccup(self) -> Hiccup {
  Hiccup {
    status: @setback.status,
    retry_after: @retry_after.map(seconds => Int(seconds)),
    delay_ms: 1000 * (@latency else 0),
    starts_anyway: @starts_anyway and @setback is not :too_many,
  }
}

type Meddling = nothing | protect | attach

// The fake checks every try against the list that came before it.
test "every try of a deletion follows a fresh list that allows it, whatever held it up" (
  stumbles: [[Stumble?; 3]; 3],
  meddling: Meddling,
  is_list_slow: Bool,
) {
  set_time_limit(120s)
  Peers.resources = built(disks_file(3))
  Peers.checks.is_prompt = true
  Peers.delays.resource_list_ms = if is_list_slow { 3000 } else { 0 }
  for at, drawn in stumbles {
    Peers.faults.hiccups["data{at}"] = drawn.filter_map(stumble => stumble?.hiccup())
  }

  // Someone may meddle with data0 while it's waiting, for longer than a list takes.
  for edit hiccup in Peers.faults.hiccups["data0"] { hiccup.starts_anyway = false }
  Peers.faults.hiccups["data0"].push(Hiccup { retry_after: 20 })
  with_cloud(() => {
    process = apply_until_try(stack_file([lan]), "data0", Peers.faults.hiccups["data0"].size)
    match meddling {
      :nothing => {}
      :protect => protect_by_hand("data0-1")
      :attach => Peers.resources.push(Resource {
        ..built_one(shop().replace("data", "data0"), "db"),
        stack: none,
      })
    }

    expect process.wait_for_exit(10m) == if meddling is :nothing { 0 } else { 3 }
    expect process.stderr().count(": failed: ") == if meddling is :nothing { 0 } else { 1 }
    expect ids().filter(id => id.starts_with("data"))
      == if meddling is :nothing { [] } else { ["data0-1"] }
  })
}
