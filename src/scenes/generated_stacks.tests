// Generated stacks and changes to them, judged by the model in model.tests.
import server/scenarios { CommandResult, Peers }
import ../fake/cloud { FakeCloud }
import ../inventory { Resource }
import ../main { with_cloud }
import ../model { Design, Edit, Slot }
import ../samples { built, data_disk, db, lan, stack_file }
import ./account { ids, is_held, names, operations }
import ./commands { run_on }

with scenarios

with Peers = FakeCloud {}

const parentheses = ascii_set("()")

// Each change that a printed plan shows, as in "create web" or "delete r4".
pub fn changes_shown(output: Str) -> List<Text> {
  output.lines().filter_map(line => match line.words().list() {
    ["+", "create", _, name] | ["*", "replace", _, name] => "create {name}"
    ["~", "update", _, _, id] => "update {id.trim_chars(parentheses)}"
    ["-", "delete", _, _, id] => "delete {id.trim_chars(parentheses)}"
    else => none
  })
}

fn expect_to_be_shown(requested: [Text], output: Str) {
  without_disks = requested.map(operation => "{operation.cut_text(" [").0}")
  expect changes_shown(output).sorted() == without_disks.sorted()
}

test "a change replaces just what the model says, and does just what it prints" (
  first: Design,
  edits: [Edit; 3],
) {
  with_cloud(() => {
    var design = first
    expect run_on("apply", design.file()).exit_code == 0
    for change in edits {
      var next = design
      next.change(change)
      (before, earlier_jobs) = (copy Peers.resources, Peers.jobs.size)
      result = run_on("apply", next.file())
      exit_code = result.exit_code
      expect_to_be_shown(operations()[earlier_jobs..], result.stdout)
      if model.survivors(design, next) is some(expected) {
        kept = Peers.resources.filter(each => before.any(earlier => earlier.id == each.id))
        expect exit_code == 0 and names() == next.names()
        expect kept.map(each => each.name).sorted() == expected
        design = next
      } else {
        expect exit_code == 1 and Peers.jobs.size == earlier_jobs
      }
    }
  })
}

test "a request replaces just what the model says, and only what it names is shown as asked for" (
  design: Design,
  change: Edit?,
  picks: [u8?; 3],
) {
  var next = design
  if change is some(made) { next.change(made) }
  declared = next.names()
  asked = picks.filter_map(pick => declared[Int(try pick) % declared.size])
  Peers.resources = built(design.file())
  with_cloud(() => {
    result = run_on("apply", next.file(), asked)
    expect_to_be_shown(operations(), result.stdout)
    expected = model.survivors(design, next, asked) else {
      expect result.exit_code == 1 and Peers.puts.is_empty()
      return
    }

    expect result.exit_code == 0 and names() == declared
    expect ids().filter_map(id => id.strip_suffix("-1").map(name => "{name}")) == expected

    shown = declared.filter(name => result.stdout.contains(" {name}\n    asked for  [forces"))
    expect shown == declared.filter(name => asked.has(name) and design.names().has(name))
    expect result.stdout.count("asked for") == shown.size
  })
}

// The disks that are on a network as the file declares it, each with how much it's too large by.
fn disks_in_place(file: Str) -> List<(Resource, Int)> {
  declared = built(file)
  Peers.resources.filter_map(resource => {
    :disk(disk) = resource.config else return none
    :disk(wanted) =
      (try declared.first_where(each => each.name == resource.name)).config else return none
    host = try Peers.resources.first_where(each => each.id == disk.network)
    wanted_host = try declared.first_where(each => each.id == wanted.network)
    is_on_network = host.name == wanted_host.name and host.config == wanted_host.config
    if is_on_network { (resource, disk.size_gb - wanted.size_gb) } else { none }
  })
}

// The names of the attached disks that are too large, and have no copy that fits.
fn shrunk_disks(file: Str) -> List<Text> {
  disks = disks_in_place(file)
  disks
    .filter(((disk, _)) => is_held(disk.id))
    .map(((disk, _)) => disk.name)
    .filter(name => disks.all(((disk, excess)) => disk.name != name or excess > 0))
}

// The ids of the disks that fit the file beside a larger copy, unless only that one is attached.
fn disputed_disks(file: Str) -> List<Text> {
  fitting = disks_in_place(file).filter(((_, excess)) => excess <= 0)
  fitting
    .filter(((disk, excess)) => fitting.any(((other, other_excess)) => {
      other.name == disk.name
        and other_excess > excess
        and (is_held(disk.id) or not is_held(other.id))
    }))
    .map(((disk, _)) => disk.id)
}

// If a disk is disputed, the file has to be refused, and its owner deletes that copy by hand. A
// shrink has to be refused too, until its owner asks for it.
fn apply_undisputed(file: Str) -> CommandResult {
  disputed = disputed_disks(file)
  if not disputed.is_empty() {
    expect run_on("apply", file).exit_code == 1
    Peers.resources.retain(each => not disputed.has(each.id))
  }

  shrunk = shrunk_disks(file)
  if not shrunk.is_empty() { expect run_on("apply", file).exit_code == 1 }
  run_on("apply", file, shrunk)
}

test "a shrink that moved one machine but not the other is finished or taken back" {
  file = stack_file([lan, data_disk, db, db.replace(`"db"`, `"spare"`)])
  Peers.resources = built(file)
  Peers.faults.failing.add("spare")
  with_cloud(() => {
    expect apply_undisputed(file.replace("100", "50")).exit_code == 3
    expect disputed_disks(file) == ["r1"]
    Peers.faults.failing.clear()
    expect apply_undisputed(each(file, file.replace("100", "50"))).exit_code == 0
  })
}

// The fake checks every operation on the way for harm.
test "after any half-finished changes, a stack can still be built or deleted" (
  first: Design,
  attempts: [([Edit; 2], Slot); 3],
  is_deleted: Bool,
) {
  with_cloud(() => {
    var design = first
    for (edits, failing) in attempts {
      for change in edits { design.change(change) }
      for edit draft in design.drafts {
        if draft.sort is :disk { draft.free = false }  // A refusal would leave nothing to finish.
      }

      expect apply_undisputed(design.file()).exit_code is 0 | 3
      Peers.faults.failing = Set.of(["s{failing}"])
    }

    Peers.faults.failing.clear()
    expect apply_undisputed(if is_deleted { stack_file([]) } else { design.file() }).exit_code == 0
    expect names() == if is_deleted { [] } else { design.names() }
  })
}
