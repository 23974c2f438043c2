// Carries out a plan: starts every step that's ready, polls, and starts those that this frees.
import tasks
import uuid
import ./config { Config }
import ./dispatch { Launch, has_doubtful_try, has_started, is_confirmed }
import ./inventory { Resource, resolve }
import ./journal { Journal }
import ./plan { Plan, Step }
import ./polling { Pace }
import ./preflight { list_need }
import ./provider { CallFailed, Listing, Provider }
import ./report { progress }
import ./requests { Body, Conditions, Create, Delete, Request, Update }
import ./schedule { Schedule }

// This limits HTTP calls. Any number of operations may be running.
const max_calls = 16

pub data StepsFailed { failed: Int, skipped: Int }

type Runner {
  cloud: read Provider,
  journal: read Journal,
  stack: Str,
  schedule: Schedule,
  // The resource that stands for each name so far.
  known: Map<Text, Resource>,
  // The config that this run has last given each resource, by its id.
  given: Map<Text, Config> = Map(),
  // The names of the exclusive disks, and the ids of those that exist so far.
  exclusive_names: read Set<Text>,
  exclusive_ids: Set<Text>,
  // The requests that may have gone out, by their steps. A step that's ready may still be waiting
  // for a list.
  sent: Map<Size, Body> = Map(),
  // The step that each running operation belongs to, by the operation's id.
  running: Map<Text, Size> = Map(),
  // The ids of requests that were given up while a try may be on its way. They stay in the
  // journal.
  unconfirmed: List<Text> = [],
}

// A failed step stops only the steps that depend on it. A call that fails stops the whole run.
pub fn carry_out(cloud: Provider, journal: Journal, stack: Str, plan: Plan) {
  // Each request is for a step of the plan, and all that this step waits for is done.
  claim before Provider.start(_, _, request, _) { may_be_sent(request, plan.steps, stack) }

  // It only succeeds once every operation that it started has been seen to end.
  claim if succeeds {
    every id: Text { not has_started(id) or has_ended(id) }
  }

  var runner = Runner(cloud, journal, stack, plan)
  {
    loop {
      invariant identical(runner.schedule.steps, plan.steps) and runner.stack == stack
      invariant runner.is_true_to(plan.steps, stack)
      invariant every id: Text {
        not has_started(id) or runner.running.has(id) or has_ended(id)
      }

      prove every request: Request {
        not is_due(request, runner.schedule, runner.stack)
          or may_be_sent(request, plan.steps, stack)
      }

      runner.start_ready()
      if runner.running.is_empty() { break }
      prove runner.is_true_to(plan.steps, stack)
      runner.poll_until_one_ends()
    }
  } catch e {
    runner.report_detached("possibly left detached")
    fail e
  }

  runner.report_detached("left detached")
  failed = runner.schedule.count(:failed)
  if failed > 0 {
    fail StepsFailed { failed, skipped: runner.schedule.count(:waiting) }
  }
}

fn Runner.new(cloud: Provider, journal: Journal, stack: Str, plan: Plan) -> Runner {
  var known = Map<Text, Resource>()
  for step in plan.steps {
    if step.action is :keep(resource) | :update(resource, _) { known[step.name] = resource }
  }

  Runner {
    cloud,
    journal,
    stack,
    schedule: Schedule(plan.steps),
    exclusive_names: plan.exclusive,
    exclusive_ids: Set.of(plan.exclusive.filter_map(name => known.get(name)?.id)),
    known,
  }
}

fn Runner.start_ready(edit self) {
  claim if succeeds { watches_all(@running, old @running) }
  claim if succeeds { @has_only_started(old self) }
  claim before Provider.start(_, _, request, _) { is_due(request, old @schedule, old @stack) }
  claim before Provider.start(_, _, request, _) {
    if not preflight.needs_no_list(request) {
      last Provider.list returned latest and preflight.is_safe(request, latest.inventory)
    }
  }

  // Under a rate limit, requests that need a fresh list for each try can take minutes, or never get
  // through. So they go last, in batches of their own, where their lists can't take the others'
  // turns and their gaps can't hold up the others' rounds.
  launches = @take_ready()
  @launch_all(launches.filter(launch => list_need(launch.request) is not :fresh_list_each_try))
  @launch_all(launches.filter(launch => list_need(launch.request) is :fresh_list_each_try))
}

fn Runner.take_ready(edit self) -> List<Launch> {
  claim @has_only_started(old self) and identical(@running, old @running)
  claim every launch in result {
    is_from(launch, @schedule.steps, @stack) and is_due(launch.request, old @schedule, @stack)
  }

  @schedule.start_ready().map(step => {
    Launch { id: "{uuid.v4(Random.bytes(16))}", step, request: @request_for(step) }
  })
}

fn Runner.request_for(self, at: Size) -> Request {
  claim at < @schedule.steps.size and is_request_for(result, @schedule.steps[at], @stack)

  step = @schedule.steps[at]
  match step.action {
    :keep(_) => panic("a kept resource needs no operation")
    :create(wanted) => @creation(step.name, resolve(wanted, @known))
    :update(resource, wanted) => @update_of(resource, resolve(wanted, @known))
    :detach(detach) => {
      remainder = match detach.remainder {
        :listed(config) => config
        :wanted(config) => resolve(config, @known)
      }

      @update_of(detach.holder, remainder, is_detach: true)
    }
    :attach(wanted, _) => @update_of(@known[step.name], resolve(wanted, @known))
    :delete(resource) => :delete(Delete { stack: @stack, name: step.name, resource: resource.id })
  }
}

fn Runner.creation(self, name: Str, take config: Config) -> Request {
  exclusive = @exclusive_in(config)
  :create(Create { stack: @stack, name, config }, exclusive)
}

fn Runner.update_of(
  self,
  resource: Resource,
  take config: Config,
  is_detach: Bool = false,
) -> Request {
  expected = @given.get(resource.id) else resource.config
  conditions = Conditions { expected, exclusive: @exclusive_in(config), is_detach }
  :update(Update { stack: @stack, name: resource.name, resource: resource.id, config }, conditions)
}

fn Runner.exclusive_in(self, config: Config) -> List<Text> {
  config.disks().filter(id => @exclusive_ids.has(id))
}

fn Runner.launch_all(edit self, launches: [Launch]) {
  proved require every launch in launches { is_from(launch, @schedule.steps, @stack) }
  claim if succeeds { watches_all(@running, old @running) }
  claim if succeeds { @has_only_started(old self) }
  claim before Provider.start(_, _, request, _) {
    any launch in launches { identical(launch.request, request) }
  }

  claim before Provider.start(_, _, request, _) { dispatch.is_allowed_by_latest(request, none) }

  var listing: Listing? = none
  for batch in launches.chunks(max_calls) {
    invariant dispatch.holds_last_list(listing, none)
    invariant @has_only_started(old self) and watches_all(@running, old @running)

    @launch(batch, edit listing)
  }
}

fn Runner.launch(edit self, batch: [Launch], edit listing: Listing?) {
  // A batch's calls are open together.
  proved require batch.size <= 16
  proved require every launch in batch { is_from(launch, @schedule.steps, @stack) }
  claim if succeeds { watches_all(@running, old @running) }
  claim if succeeds { @has_only_started(old self) }

  claim before Provider.start(_, _, request, _) {
    any launch in batch { identical(launch.request, request) }
  }

  claim before Provider.start(_, _, request, _) {
    dispatch.is_allowed_by_latest(request, old listing)
  }

  claim if succeeds { dispatch.holds_last_list(listing, old listing) }

  // A request is sent only while its id is in the journal.
  claim before Provider.start(_, id, _, _) {
    any Journal.record(_, ids) returned _ { ids.has(id) } and Journal.clear never called
  }

  // The ids stay there until all tries have ended, and none may still take effect unnoticed.
  claim before Journal.clear(_) {
    dispatch.send returned _
      and (old @unconfirmed).is_empty()
      and every id: Text { not has_doubtful_try(id) or is_confirmed(id) }
  }

  claim before Journal.record(_, ids) {
    every id in old @unconfirmed { ids.has(id) }
  }

  claim if succeeds {
    every id in old @unconfirmed { @unconfirmed.has(id) } and every id: Text {
      not has_doubtful_try(id) or is_confirmed(id) or @unconfirmed.has(id)
    }
  }

  // If the list can't be had, the next run needn't wait for requests that were never sent.
  dispatch.refresh(@cloud, @stack, batch, edit listing)
  @journal.record(@unconfirmed + batch.map(launch => launch.id))
  @note_sent(batch)
  outcomes = dispatch.send(@cloud, @stack, batch, edit listing)

  for at, launch in batch {
    invariant every id: Text { not (old @running).has(id) or @running.has(id) }
    invariant every i in 0..at { outcomes[i] is not :started or @running.has(batch[i].id) }
    invariant every i in 0..at {
      outcomes[i] is not :unconfirmed(_) or @unconfirmed.has(batch[i].id)
    }

    match outcomes[at] {
      :started => {
        @running[launch.id] = launch.step
        progress("{report.of_step(@schedule.steps[launch.step])}: started")
      }
      :failed(reason) => @fail_step(launch.step, reason)
      :unconfirmed(reason) => {
        @unconfirmed.push(launch.id)
        @fail_step(launch.step, reason)
      }
    }
  }

  if @unconfirmed.is_empty() { @journal.clear() }
}

fn Runner.note_sent(edit self, batch: [Launch]) {
  for launch in batch { @sent[launch.step] = launch.request.body() }
}

fn Runner.poll_until_one_ends(edit self) {
  claim if succeeds {
    @has_only_finished(old self) and drops_only_ended(@running, old @running)
  }

  var pace = Pace()
  loop {
    pace.wait()
    if @poll() { return }
  }
}

// Returns whether any operation has ended. One call covers all that are still running.
fn Runner.poll(edit self) -> Bool {
  claim if succeeds { @has_only_finished(old self) }
  claim if succeeds { drops_only_ended(@running, old @running) }

  listed = Set.of(@cloud.running(@stack).map(operation => operation.id))
  ids = @running.keys().filter(id => not listed.has(id))
  operations = tasks.map(ids, max_tasks: max_calls, id => @cloud.operation(id))

  prove every at, id in ids {
    not (operations[at] is some(:succeeded(_) | :failed(_))) or has_ended(id)
  }

  prove every at, id in ids {
    operations[at] is not some(:succeeded(_)) or has_succeeded(id)
  }

  running_before = @running.size
  for at, id in ids {
    invariant @has_only_finished(old self)

    step = @running[id]
    match operations[at] else fail CallFailed { reason: "the provider has lost operation {id}" } {
      :running => continue
      :failed(reason) => @fail_step(step, reason.error)
      :succeeded(success) => @complete_step(step, success.resource)
    }

    @running.swap_remove(id)
  }

  @running.size < running_before
}

fn Runner.complete_step(edit self, at: Size, created: Resource?) {
  step = @schedule.steps[at]
  match @sent[at] {
    :create(create) => {
      resource = created
        else fail CallFailed { reason: "the provider didn't say what it created for {step.name}" }
      if @exclusive_names.has(step.name) { @exclusive_ids.add(resource.id) }
      @given[resource.id] = create.config
      @known[step.name] = resource
    }
    :update(update) => @given[update.resource] = update.config
    :delete(_) => {}
  }

  progress("{report.of_step(step)}: done")
  @schedule.finish(at, true)
}

fn Runner.fail_step(edit self, at: Size, reason: Str) {
  progress("{report.of_step(@schedule.steps[at])}: failed: {reason}")
  @schedule.finish(at, false)
}

fn Runner.report_detached(self, words: Str) {
  disks = @schedule.detached_disks(Set.of(@sent.keys()))
  if not disks.is_empty() { progress("{words}: {disks.join(", ")}") }
}

// ## Terms for the claims

// The operations that were running, and those that have just started, are still being watched.
spec fn watches_all(now: Map<Text, Size>, earlier: Map<Text, Size>) -> Bool {
  every id: Text { now.has(id) or not (earlier.has(id) or has_started(id)) }
}

spec fn drops_only_ended(now: Map<Text, Size>, earlier: Map<Text, Size>) -> Bool {
  every id: Text { not earlier.has(id) or now.has(id) or has_ended(id) }
}

spec fn has_ended(id: Str) -> Bool {
  any Provider.operation(_, asked) returned some(:succeeded(_) | :failed(_)) { asked == id }
}

spec fn has_succeeded(id: Str) -> Bool {
  any Provider.operation(_, asked) returned some(:succeeded(_)) { asked == id }
}

spec fn is_request_for(request: Request, step: Step, stack: Str) -> Bool {
  opaque
  match (request, step.action) {
    (:create(create, _), :create(wanted)) =>
      create.stack == stack and create.name == step.name and create.config.has_settings_of(wanted)
    (:update(update, _), :update(resource, wanted)) => update.stack == stack
      and update.resource == resource.id
      and update.config.has_settings_of(wanted)
    (:update(update, conditions), :detach(detach)) => update.stack == stack
      and update.resource == detach.holder.id
      and conditions.is_detach
      and match detach.remainder {
        :listed(config) => identical(update.config, config)
        :wanted(config) => update.config.has_settings_of(config)
      }
    (:update(update, _), :attach(wanted, _)) =>
      update.stack == stack and update.config.has_settings_of(wanted)
    (:delete(delete), :delete(resource)) => delete.stack == stack and delete.resource == resource.id
    else => false
  }
}

spec fn was_sent_for(id: Str, step: Step, stack: Str) -> Bool {
  any Provider.start(_, sent, request, _) returned _ {
    sent == id and is_request_for(request, step, stack)
  }
}

// The step needs no operation, or the provider has said that its operation succeeded.
spec fn is_done(step: Step, stack: Str) -> Bool {
  step.action is :keep(_) or any id: Text { was_sent_for(id, step, stack) and has_succeeded(id) }
}

// Each step that it counts as succeeded is done, and each operation that it counts as running was
// sent for its step.
spec fn Runner.is_true_to(self, steps: [Step], stack: Str) -> Bool {
  every at, step in steps {
    @schedule.statuses[at] is not :succeeded or is_done(step, stack)
  } and every id, at in @running { at < steps.size and was_sent_for(id, steps[at], stack) }
}

spec fn may_be_sent(request: Request, steps: [Step], stack: Str) -> Bool {
  any step in steps {
    is_request_for(request, step, stack)
      and every at in step.after { steps.get(at) is some(needed) and is_done(needed, stack) }
  }
}

// The request is for a step whose turn has come.
spec fn is_due(request: Request, schedule: Schedule, stack: Str) -> Bool {
  any step in schedule.steps {
    is_request_for(request, step, stack) and schedule.has_finished_all(step.after)
  }
}

spec fn is_from(launch: Launch, steps: [Step], stack: Str) -> Bool {
  launch.step < steps.size and is_request_for(launch.request, steps[launch.step], stack)
}

// Starting steps makes none succeed that needs an operation, and each new id is under its own step.
spec fn Runner.has_only_started(self, earlier: Runner) -> Bool {
  @has_plan_of(earlier)
    and every at, step in @schedule.steps {
      if @schedule.statuses[at] is :succeeded {
        step.action is :keep(_) or earlier.schedule.statuses[at] is :succeeded
      }
    }
    and every id, at in @running {
      earlier.running.get(id) == at
        or (at < @schedule.steps.size and was_sent_for(id, @schedule.steps[at], @stack))
    }
}

// A step only succeeds when its own operation does.
spec fn Runner.has_only_finished(self, earlier: Runner) -> Bool {
  @has_plan_of(earlier)
    and every at, status in @schedule.statuses {
      status is not :succeeded
        or earlier.schedule.statuses[at] is :succeeded
        or any id, step in earlier.running { step == at and has_succeeded(id) }
    }
    and every id, at in @running { earlier.running.get(id) == at }
}

spec fn Runner.has_plan_of(self, earlier: Runner) -> Bool {
  identical(@schedule.steps, earlier.schedule.steps) and @stack == earlier.stack
}
