// Builds the steps for what the file declares, with their handovers.
part of plan

// A step of its own for each declared resource, followed by the handover that it receives.
fn declared_steps(
  stack: Stack,
  inventory: Inventory,
  kept: Map<Text, Resource>,
  gifts: Map<Text, Gift>,
) -> StepList {
  proved require spread.are_from(kept, stack, inventory) and handovers.are_assigned(gifts, stack)
  claim every step in result.steps {
    is_allowed(step.action, stack) and step.action is not :delete(_)
  }

  claim builds_all(result.steps, stack, kept)
  claim own_names(result.steps) == stack.resources.keys()

  existing = inventory.by_name(stack.name)
  var moves = Handovers(stack, inventory, gifts), draft = Draft { stack, kept }
  for name, declared in stack.resources {
    invariant moves.are_for(stack) and identical(draft.stack, stack) and identical(draft.kept, kept)
    invariant every each, _ in stack.resources {
      draft.list.by_name.has(each) == not _rest.has(each)
    }

    invariant own_names(draft.list.steps)
      == stack.resources.keys()[..stack.resources.size - _rest.size()]

    step = own_step(name, declared, stack.asked_for.has(name), kept, existing, moves)
    draft.add_own(step, declared)
    draft.add_handover(name, declared, edit moves)
  }

  take draft.list
}

fn own_step(
  name: Str,
  declared: Config,
  is_asked_for: Bool,
  kept: Map<Text, Resource>,
  existing: Map<Text, List<Resource>>,
  moves: Handovers,
) -> Step {
  claim result.name == name and every stack: Stack {
    not moves.are_for(stack) or builds(result, declared, stack, kept)
  }

  wanted = moves.interim(name, declared, kept)
  if kept.get(name) is some(resource) {
    causes = causes_between(moves.remainder(resource), resolve(wanted, kept))
    if causes.is_empty() { return Step { name, action: :keep(resource) } }
    return Step { name, action: :update(resource, wanted), causes }
  }

  var step = Step { name, action: :create(wanted), awaited: moves.disks_for(name) }
  if existing.get(name) is some(candidates) and candidates.first() is some(replaced) {
    if is_asked_for { step.causes.push(:asked_for) }
    step.causes += causes_between(replaced.config, resolve(declared, kept))
  }

  step
}

fn causes_between(existing: Config, wanted: Config) -> List<Cause> {
  existing.differences(wanted).map(difference => Cause.differs(difference))
}

// The steps for what's declared, while they're being built.
type Draft {
  stack: read Stack,
  kept: read Map<Text, Resource>,
  list: StepList = StepList {},
  latest: Map<Text, Size> = Map(),  // the last operation on each existing resource, by its id
}
  claim every at, step in @list.steps { is_fair_step(step, @list.steps[..at], @stack, @kept) }
  claim every step in @list.steps { step.action is not :delete(_) }
  claim every id, at in @latest { at < @list.steps.size and alters(@list.steps[at], id, @kept) }

// It's for the same plan, and has new steps of their own for just these names.
spec fn Draft.extends(self, earlier: Draft, names: [Text]) -> Bool {
  identical(@stack, earlier.stack)
    and identical(@kept, earlier.kept)
    and own_names(@list.steps) == own_names(earlier.list.steps) + names
    and every name: Text {
      @list.by_name.has(name) == (earlier.list.by_name.has(name) or names.has(name))
    }
}

fn Draft.add_own(edit self, take step: Step, declared: Config) {
  proved require @stack.resources.get(step.name) is some(config) and identical(config, declared)
  proved require builds(step, declared, @stack, @kept) and not @list.by_name.has(step.name)
  claim @extends(old self, [(old step).name])

  // Waiting even for a resource that's kept means that all that a link leads to is as declared by
  // the time it's made. So runs that stop halfway can't add up to a cycle, which couldn't be
  // deleted.
  links = declared.links()
  step.after = links.map(link => @list.by_name[link.target])
    + links.filter_map(link => @list.attaches.get(link.target))
  @add(step)
}

fn Draft.add_handover(edit self, receiver: Str, declared: Config, edit moves: Handovers) {
  proved require @stack.resources.get(receiver) is some(config) and identical(config, declared)
  proved require moves.are_for(@stack)
  claim @extends(old self, []) and moves.are_for(@stack)

  holdings = moves.detach_for(receiver)
  if holdings.is_empty() { return }

  var detaches = List<Size>()
  for holding in holdings {
    Holding { holder, disks } = holding
    detach = Detach { holder, receiver, disks, remainder: @remainder(holder, moves) }
    detaches.push(@list.steps.size)
    @add(Step { name: holder.name, action: :detach(detach), after: [@list.by_name[receiver]] })
  }

  attach = Action.attach(moves.interim(receiver, declared, @kept), moves.disks_for(receiver))
  @add(Step { name: receiver, action: attach, after: detaches })
}

fn Draft.remainder(self, holder: Resource, moves: Handovers) -> Remainder {
  has_had_own_step = @list.by_name.has(holder.name) and not is_unwanted(holder, @stack, @kept)
  if not has_had_own_step { return :listed(moves.remainder(holder)) }
  :wanted(moves.interim(holder.name, @stack.resources[holder.name], @kept))
}

// Each operation sends a whole config, so those on one resource have to go one at a time.
fn Draft.add(edit self, take step: Step) {
  proved require is_fair_step(step, @list.steps, @stack, @kept) and step.action is not :delete(_)
  claim @extends(old self, own_names([old step]))

  at = @list.steps.size
  if altered_id(step, @kept) is some(id) {
    if @latest.get(id) is some(previous) { step.after.push(previous) }
    @latest[id] = at
  }

  prove is_fair_step(step, @list.steps, @stack, @kept)
  @list.push(step)
}

// A receiver that's still to be created has no id, and nothing but its attach alters it.
fn altered_id(step: Step, kept: Map<Text, Resource>) -> Text? {
  match step.action {
    :update(resource, _) => resource.id
    :detach(detach) => detach.holder.id
    :attach(_, _) => kept.get(step.name)?.id
    :keep(_) | :create(_) | :delete(_) => none
  }
}
