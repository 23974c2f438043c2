// Generated moves of exclusive disks, judged by the model in moves.tests.
import server/scenarios { Peers }
import ../config
import ../fake/checks { disks_of }
import ../fake/cloud { FakeCloud }
import ../inventory { Resource }
import ../main { with_cloud }
import ../moves { Move, Seat, Transfer }
import ../samples { Seconds, built }
import ./account { ids, is_held, names }
import ./commands { run_on, start_apply }
import ./generated_stacks { changes_shown }

with scenarios

with Peers = FakeCloud {}

pub fn start_from(move: Move) {
  Peers.resources = built(move.old_file())
  Peers.checks.exclusive = Set.of(["d0", "d1", "d2"])
  Peers.checks.is_prompt = true
}

fn holds(resources: [Resource], id: Str, disk: Str) -> Bool {
  resources.any(each => each.id == id and disks_of(each.config).has("{disk}-1"))
}

// `receiver` is the id that the receiver ends up with.
fn expect_orderly(transfer: Transfer, receiver: Str) {
  holder = "{transfer.holder}-1"
  for _, job in Peers.jobs {
    match job.request {
      :update(update) if holds(job.met, update.resource, transfer.disk) => {
        if update.resource != holder or disks_of(update.config).has("{transfer.disk}-1") {
          continue
        }

        // It takes the disk, so the receiver has to exist, and nothing else may change.
        expect job.met.any(each => each.id == receiver)
        expect job.met.first_where(each => each.id == holder)?.config is some(:machine(was))
          and update.config is :machine(now)
          and now == config.Machine { ..was, disks: now.disks }
          and now.disks.all(id => was.disks.has(id))
          and now.disks.has("data-1") == was.disks.has("data-1")
      }
      :delete(delete) if delete.resource == holder => expect holds(job.met, receiver, transfer.disk)
      :create(create) if create.config is :machine(machine) => {
        is_peer = job.met.any(each => each.id == receiver and machine.peers.has(each.address))
        expect not is_peer or holds(job.met, receiver, transfer.disk)
      }
      else => {}
    }
  }
}

// The fake checks that no disk is shared, and that a machine has one operation at a time.
test "any rearrangement hands over just what the model says, in order, and does what it prints" (
  move: Move,
) {
  start_from(move)
  with_cloud(() => {
    result = run_on("apply", move.new_file())
    expect result.exit_code == 0
    survivors = Peers.resources.filter(each => each.id.ends_with("-1")).map(each => each.name)
    transfers = move.transfers(survivors)

    lines = result.stdout.lines().filter(line => line[0] is '<' | '>').map(line => "{line}")
    expect lines.sorted() == moves.lines_for(transfers).sorted()
    expect Peers.jobs.size == lines.size + changes_shown(result.stdout).size
    for transfer in transfers {
      receiver = Peers.resources.first_where(each => each.name == transfer.receiver)
      expect_orderly(transfer, receiver?.id else panic("it's declared"))
    }
  })
}

type Cut = failure(Seat) | rejection(Seat) | kill(Seconds)

// Returns the command's standard error, or none if it was killed.
fn apply_until_cut(file: Str, cut: Cut, replace: [Text] = []) -> Text? {
  match cut {
    :failure(seat) => Peers.faults.failing.add("m{seat}")
    :rejection(seat) => Peers.faults.rejected.add("m{seat}-1")
    :kill(_) => {}
  }

  process = start_apply(file, replace)
  has_ended =
    process.wait_for_exit(if cut is :kill(seconds) { 1s * seconds } else { 5m }) is not none
  if not has_ended {
    process.signal(:kill)
    expect cut is :kill(_) and process.wait_for_exit(1s) == 137
  }

  Peers.faults.failing.clear()
  Peers.faults.rejected.clear()
  if has_ended { process.stderr() } else { none }
}

pub fn unheld_disks() -> List<Str> { ["d0", "d1", "d2"].filter(disk => not is_held("{disk}-1")) }

test "however a rearrangement is cut short, the same file finishes it with the same disks" (
  move: Move,
  cuts: [Cut; 2],
) {
  start_from(move)
  with_cloud(() => {
    for cut in cuts {
      plan = run_on("plan", move.new_file()).stdout
      log = apply_until_cut(move.new_file(), cut) else continue
      attaches = plan.lines().filter(line => line.starts_with("> "))
      lost = unheld_disks().filter(disk => attaches.any(line => line.contains(disk)))
      expect log.lines().filter_map(line => line.strip_prefix("left detached: ")).join("")
        == lost.join(", ")
    }

    expect run_on("apply", move.new_file()).exit_code == 0
    expect names() == built(move.new_file()).map(each => each.name).sorted()
    expect ids().filter(id => id.starts_with("d")) == ["d0-1", "d1-1", "d2-1", "data-1"]
  })
}

test "however a rearrangement with --replace is cut short, the next run has the same disks" (
  move: Move,
  seats: [Seat; 2],
  cut: Cut,
  is_asked_again: Bool,
) {
  start_from(move)
  declared = built(move.new_file()).map(each => each.name).sorted()
  asked = seats.map(seat => "m{seat}").filter(name => declared.has(name))
  with_cloud(() => {
    _ = apply_until_cut(move.new_file(), cut, asked)
    before = ids()

    expect run_on("apply", move.new_file(), if is_asked_again { asked } else { [] }).exit_code == 0
    expect names() == declared
    expect ids().filter(id => id.starts_with("d")) == ["d0-1", "d1-1", "d2-1", "data-1"]
    if is_asked_again {
      expect not Peers.resources.any(each => asked.has(each.name) and before.has(each.id))
    }
  })
}
