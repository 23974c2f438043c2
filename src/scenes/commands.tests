// Ways to run the command on a file. `replace` has the names to give to --replace.
import server/scenarios {
  CommandResult, HostProcess, Peers, run_command, start_command, wait_for, write_file,
}
import ../fake/cloud { FakeCloud }

with scenarios

with Peers = FakeCloud {}

// Writes the file, tells the fake which names may get a twin, and returns the command line.
pub fn prepare(command: Str, file: Str, replace: [Text] = []) -> Text {
  write_file("shop.json", file)
  Peers.checks.rebuilt = Set.of(replace)
  "{command} shop.json" + replace.map(name => " --replace {name}").join("")
}

pub fn run_on(command: Str, file: Str, replace: [Text] = []) -> CommandResult {
  run_command(prepare(command, file, replace))
}

pub fn start_apply(file: Str, replace: [Text] = []) -> HostProcess {
  start_command(prepare("apply", file, replace))
}

// Both commands have to stop before any operation, with these words in their message.
pub fn expect_refusal(file: Str, exit_code: Int, words: [Str]) {
  for command in ["plan", "apply"] {
    result = run_on(command, file)
    expect result.exit_code == exit_code and result.stdout == "" and Peers.jobs.is_empty()
    for word in words { expect result.stderr.contains(word) }
  }
}

// Starts an apply, and waits until this name's request has had that many tries.
pub fn apply_until_try(file: Str, name: Str, count: Int = 1) -> HostProcess {
  process = start_apply(file)
  wait_for(10m, () => Peers.puts.count(put => put.name == name) >= count)
  process
}

// Starts an apply, and kills it as soon as `has_come` is true.
pub fn kill_apply(file: Str, replace: [Text] = [], has_come: fn() -> Bool) {
  process = start_apply(file, replace)
  wait_for(1m, has_come)
  process.signal(:kill)
  expect process.wait_for_exit(1s) == 137
}

// The test is run many times, with kills, power cuts, disk faults and lost calls in this apply.
pub fn apply_with_faults(file: Str, replace: [Text] = []) {
  command = prepare("apply", file, replace)
  _ = simulate(() => run_command(command))
}

// Changes something at the provider while an apply is on its first operation. The run has to fail,
// and this returns its standard error.
pub fn apply_with_meddling(file: Str, replace: [Text] = [], meddle: fn()) -> Text {
  process = start_apply(file, replace)
  wait_for(1m, () => not Peers.jobs.is_empty())
  meddle()
  expect process.wait_for_exit(5m) == 3
  process.stderr()
}
