// Runs that are cut short, and runs at the same time.
import tasks
import server/scenarios {
  Behavior, CommandResult, Peers, checkpoint, read_file, run_command, set_peer, set_peer_behavior,
  wait, write_file,
}
import ../fake/cloud { FakeCloud }
import ../main { with_cloud }
import ../samples { built, disks_file, lan, protect, shop, shop_names, stack_file }
import ./account { names }
import ./commands { apply_with_faults, kill_apply, prepare, run_on, start_apply }

with scenarios

with Peers = FakeCloud {}

test "an operation that's running is picked up, even from another machine" {
  with_cloud(() => {
    kill_apply(shop(), () => Peers.jobs.size == 2)
    result = run_on(each("apply", "XDG_STATE_HOME=elsewhere apply"), shop())
    expect result.exit_code == 0 and result.stderr.starts_with("picking up the operation on data\n")
    expect result.stdout.contains("Plan: 3 to create") and Peers.jobs.size == 5
  })
}

// The request is held up for almost as long as the provider allows.
fn kill_with_request_on_its_way(file: Str) {
  set_peer_behavior("cloud", Behavior { path: "/operations/", response: :slow(59s) })
  since = checkpoint()
  kill_apply(file, () => not since.outgoing_calls("PUT").is_empty())
  set_peer_behavior("cloud", Behavior { path: "/operations/" })
  expect Peers.jobs.is_empty()
}

test "a create that arrives after the crash isn't repeated" {
  with_cloud(() => {
    kill_with_request_on_its_way(shop())
    if each(false, true) { write_file("state/applier/shop.json", "damaged") }
    result = run_on("apply", shop())
    expect result.exit_code == 0 and result.stderr.starts_with("waiting ")
    wait(2m)
    expect run_on("plan", shop()) == CommandResult { stdout: "No changes.\n" }
    expect Peers.jobs.size == 5
  })
}

// The late one is the first, a middle or the last of those sent together, or in a later batch.
test "of several creates on their way at a crash, one that arrives late isn't repeated" {
  Peers.resources = built(stack_file([lan]))
  Peers.faults.delayed.add(each("data0", "data7", "data15", "data18"))
  with_cloud(() => {
    kill_apply(disks_file(20), () => Peers.jobs.size >= 15 and Peers.faults.on_their_way.size == 1)
    result = run_on("apply", disks_file(20))
    expect result.exit_code == 0 and result.stderr.starts_with("waiting ")
    wait(2m)
    expect run_on("plan", disks_file(20)) == CommandResult { stdout: "No changes.\n" }
    expect Peers.jobs.size == 20 and Peers.faults.on_their_way.is_empty()
  })
}

test "a crash during the wait for a late request doesn't cut that wait short" {
  with_cloud(() => {
    kill_with_request_on_its_way(shop())
    started = Clock.now()
    kill_apply(shop(), () => Clock.now() > started + 10s)
    expect run_on("apply", shop()).exit_code == 0
    wait(2m)
    expect run_on("plan", shop()).stdout == "No changes.\n" and Peers.jobs.size == 5
  })
}

test "requests that have all arrived aren't waited for" {
  Peers.resources = built(stack_file([lan]))
  with_cloud(() => {
    set_peer_behavior("cloud", Behavior { path: "/operations/", send_duration: 5s })
    kill_apply(disks_file(3), () => Peers.jobs.size == 3)
    expect read_file("state/applier/shop.json") is not none

    set_peer_behavior("cloud", Behavior { path: "/operations/" })
    result = run_on("apply", disks_file(3))
    expect result.exit_code == 0 and result.stderr.starts_with("picking up ")
  })
}

test "a request that never arrived isn't sent again ahead of a refusal" {
  Peers.resources = built(shop())
  with_cloud(() => {
    smaller = shop().replace("100", "50")
    set_peer_behavior("cloud", Behavior { path: "/operations/", response: :drop })
    result = run_on("apply", smaller, replace: ["data"])
    expect result.exit_code == 3 and result.stderr.contains("can't tell whether")

    set_peer_behavior("cloud", Behavior { path: "/operations/" })
    expect run_on("apply", protect(smaller)).exit_code == 1 and Peers.jobs.is_empty()
  })
}

test "whatever fails while a stack is built, each resource is created once" {
  set_time_limit(120s)
  with_cloud(() => {
    apply_with_faults(shop())
    expect run_on("apply", shop()).exit_code == 0
    expect names() == shop_names and Peers.made == 5
  })
}

test "whatever fails during a replacement, the next run finishes it or takes it back" {
  set_time_limit(120s)
  Peers.resources = built(protect(shop()))
  with_cloud(() => {
    changed = protect(shop()).replace("pg16", "pg17").replace("100", "200")
    apply_with_faults(changed)
    expect run_on("apply", each(changed, changed.replace("pg17", "pg16"))).exit_code == 0
    expect names() == shop_names and Peers.resources.any(each => each.id == "data-1")
  })
}

// `simulate` lets late requests arrive before it returns. Here the next run starts at once.
test "runs that follow each other against a flaky provider build the stack once" (
  lifetimes: [u8; 4],
) {
  set_time_limit(120s)
  with_cloud(() => {
    set_peer("cloud", :flaky(40))
    for lifetime in lifetimes {
      process = start_apply(shop())
      if process.wait_for_exit(300ms * Int(lifetime)) is none {
        process.signal(:kill)
        _ = process.wait_for_exit(1s)
      }
    }

    set_peer("cloud", :ok)
    expect run_on("apply", shop()).exit_code == 0
    wait(2m)
    expect run_on("plan", shop()).stdout == "No changes.\n" and Peers.made == 5
  })
}

test "of two runs at once, one builds the stack and the other is turned away" {
  with_cloud(() => {
    command = prepare("apply", shop())
    results = simulate(only: [], () => tasks.map_index(2, _ => run_command(command)))
    expect results.map(result => result.exit_code).sorted() == [0, 3]
    expect results.any(result => result.stderr == "applier: another run is working on shop\n")
    expect names() == shop_names
  })
}
