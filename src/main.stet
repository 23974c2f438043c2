// applier plan FILE [--replace NAME]...
// applier apply FILE [--replace NAME]...
//
// PROVIDER_URL says where the provider is, and PROVIDER_TOKEN is the token for it.
import cli
import io
import json
import system
import ./dispatch
import ./inventory { Inventory, Resource }
import ./journal
import ./outcome
import ./plan { Plan }
import ./provider
import ./recovery
import ./report
import ./runner
import ./stack { Stack }

// Builds the cloud resources that a file declares, at the provider that PROVIDER_URL and
// PROVIDER_TOKEN name.
data Options {
  replace: List<Text>,  // replace this declared resource, even if it fits the file
  command: Command,
}

type Command =
  | plan(file: cli.File)   // print what would change
  | apply(file: cli.File)  // print the plan, carry it out and print the addresses

Options is cli.Cli { replace as "--replace NAME", command as "COMMAND" }

data BadInput { reason: Text }

fn read_stack(file: cli.File, to_replace: [Text]) -> Stack {
  claim if succeeds {
    every name: Text { result.asked_for.has(name) == to_replace.has(name) }
  }

  source = io.read(file.path()) catch e { fail BadInput { reason: "{e}" } }
  parsed = stack.parse(source) catch e {
    fail BadInput { reason: "invalid stack file: {e.reason}" }
  }

  parsed.replacing(to_replace) catch e {
    fail BadInput { reason: "--replace names {json.quote(e.name)}, which isn't declared" }
  }
}

spec fn is_from_file(declared: Stack) -> Bool {
  last read_stack returned parsed and identical(parsed, declared)
}

spec fn is_printed(changes: Plan) -> Bool {
  any report.of_plan(shown) returned text {
    identical(shown, changes) and io.write_stdout(text) returned _
  }
}

spec fn is_from_last_list(listed: Inventory) -> Bool {
  last provider.Provider.list returned latest and identical(latest.inventory, listed)
}

fn run(command: Command, to_replace: [Text]) {
  // Nothing is changed unless there's a plan that wasn't refused, and it has been printed.
  claim before provider.Provider.start(_, _, _, _) {
    plan.make returned _
      and any report.of_plan(_) returned text { io.write_stdout(text) returned _ }
  }

  // That's the plan which is carried out, once, and nothing else sends a request.
  claim before runner.carry_out(_, _, name, carried_out) {
    last plan.make(planned, _) returned made
      and name == planned.name
      and identical(made, carried_out)
      and is_printed(carried_out)
  }

  claim runner.carry_out.calls.size <= 1
  claim never uses provider.Provider.start except [runner.carry_out]

  // The plan is for the file's stack, from a list that was read after earlier runs had settled.
  claim before plan.make(planned, listed) {
    is_from_file(planned)
      and recovery.settle(stack: planned.name) returned _
      and after recovery.settle returned _ { is_from_last_list(listed) }
  }

  // The outcome is judged on a list that was read after the whole plan had been carried out.
  claim before read_outcome(_, judged, _) { is_from_file(judged) and runner.carry_out returned _ }
  claim before read_outcome(_, _, ids) {
    last plan.make(planned, listed) returned _ and outcome.has_all_asked_for(ids, planned, listed)
  }

  claim never uses outcome.confirm except [read_outcome]

  // Every request passes through these three, whose own claims say when it may be sent.
  claim never uses provider.Provider.start except [dispatch.advance]
  claim never uses provider.Provider.start except [runner.Runner.launch]
  claim never uses provider.Provider.start except [runner.Runner.start_ready]
  claim never uses network except [provider.Provider.start, provider.Provider.get]

  claim if command is :plan(_) { provider.Provider.start never called }
  claim if succeeds and command is :apply(_) { outcome.confirm returned _ }

  file = match command {
    :plan(file) | :apply(file) => file
  }

  declared = read_stack(file, to_replace)
  cloud = provider.from_env() catch e { fail BadInput { reason: "{e}" } }
  folder = journal.folder() catch e { fail BadInput { reason: "{e}" } }

  requests = journal.open(folder, declared.name)
  recovery.settle(cloud, declared.name, requests)

  (changes, outgoing) = {
    existing = cloud.list(declared.name).inventory
    (plan.make(declared, existing), outcome.outgoing(declared, existing))
  }

  io.write_stdout(report.of_plan(changes))
  if command is :plan(_) { return }

  runner.carry_out(cloud, requests, declared.name, changes)
  io.write_stdout(report.of_addresses(read_outcome(cloud, declared, outgoing)))
}

fn read_outcome(
  cloud: provider.Provider,
  declared: Stack,
  outgoing: Set<Text>,
) -> Map<Text, Resource> {
  claim before outcome.confirm(judged, ids, listed) {
    identical(judged, declared) and identical(ids, outgoing) and is_from_last_list(listed)
  }

  outcome.confirm(declared, outgoing, cloud.list(declared.name).inventory)
}

const refused: u8 = 1
const bad_input: u8 = 2
const unfinished: u8 = 3

fn stop(exit_code: u8, message: Str) -> u8 {
  io.report(exit_code, "applier: {system.unquoted_line(message)}")
}

fn main() -> u8 {
  options = cli.read<Options>("applier") catch e { return cli.report(e) }
  run(options.command, options.replace) catch failure {
    return match failure {
      plan.Refusal(refusal) => stop(refused, "plan refused: {report.of_refusal(refusal)}")
      BadInput(e) => stop(bad_input, e.reason)
      journal.InUse(e) => stop(unfinished, "another run is working on {e.stack}")
      provider.CallFailed(e) => stop(unfinished, e.reason)
      runner.StepsFailed(e) => stop(
        unfinished,
        "{e.failed.with_noun("step", "steps")} failed, and {e.skipped} had to be skipped",
      )
      outcome.Mismatch(e) => stop(
        unfinished,
        "{e.name} isn't as declared, so something else may have changed it meanwhile",
      )
      outcome.NotReplaced(e) => stop(unfinished, "the provider still lists the old {e.name}")
      io.Error(e) => stop(unfinished, "{e}")
    }
  }

  0
}
