// The terms that a plan's claims use. None of this runs.
part of plan

// What a step may do to an existing resource, in the words of the rules.
spec fn is_allowed(action: Action, stack: Stack) -> Bool {
  match action {
    :keep(_) | :create(_) => true
    :update(resource, _) => resource.stack == stack.name
    :delete(resource) => resource.stack == stack.name and not has_protection(resource, stack)
  }
}

spec fn has_protection(resource: Resource, stack: Stack) -> Bool {
  resource.config is :disk(disk)
    and (disk.protected
      or (stack.resources.get(resource.name) is some(:disk(declared)) and declared.protected))
}

// ## The steps for what's declared

// The first steps are one for each declared name, in the stack's order.
spec fn builds_all(steps: [Step], stack: Stack, kept: Map<Text, Resource>) -> Bool {
  stack.resources.size <= steps.size and every at, entry in stack.resources.entry_list() {
    steps[at].name == entry.key
      and builds(steps[at], entry.value, kept)
      and waits_for_targets(steps, at, entry.value)
  }
}

spec fn builds(step: Step, declared: Config, kept: Map<Text, Resource>) -> Bool {
  match step.action {
    :keep(resource) => kept.get(step.name) is some(survivor) and identical(survivor, resource)
    :update(resource, config) => kept.get(step.name) is some(survivor)
      and identical(survivor, resource)
      and identical(config, declared)
    :create(config) => not kept.has(step.name) and identical(config, declared)
    :delete(_) => false
  }
}

// It waits for each resource that it refers to, and for nothing else.
spec fn waits_for_targets(steps: [Step], at: Int, declared: Config) -> Bool {
  0 <= at < steps.size
    and every needed in steps[at].after { needed < at and declared.refers_to(steps[needed].name) }
    and every name: Text {
      if declared.refers_to(name) {
        any needed in steps[at].after { needed < at and steps[needed].name == name }
      }
    }
}
