// The text that the user reads.
import printf
import system
import ./inventory { Resource }
import ./plan { Cause, Plan, Refusal, Step }

// Progress goes to standard error, which leaves standard output for the plan and the addresses.
pub fn progress(line: Str) { Log.line("{system.unquoted_line(line)}") }

pub fn of_plan(plan: Plan) -> Text {
  var lines = List<Text>(), created = 0, updated = 0, replaced = 0, deleted = 0, handed_over = 0
  for step in plan.steps {
    match step.action {
      :keep(_) => continue
      :create(wanted) if step.causes.is_empty() => {
        created += 1
        lines.push("+ {of_step(step)}")
        for setting in wanted.with_disks(step.awaited).settings() { lines.push("    {setting}") }
      }
      :create(wanted) => {
        replaced += 1
        lines.push("* replace {wanted.kind().name} {step.name}")
      }
      :update(_, _) => {
        updated += 1
        lines.push("~ {of_step(step)}")
      }
      :detach(_) => lines.push("< {of_step(step)}")
      :attach(_, disks) => {
        handed_over += disks.size
        lines.push("> {of_step(step)}")
      }
      :delete(_) => {
        deleted += 1
        lines.push("- {of_step(step)}")
      }
    }

    for cause in step.causes {
      note = if cause.forces_replacement() { "  [forces replacement]" } else { "" }
      lines.push("    {of_cause(cause)}{note}")
    }
  }

  if lines.is_empty() { return "No changes.\n" }

  handovers = if handed_over == 0 { "" } else { ", {handed_over} to hand over" }

  // The old half of a replacement has a line of its own, but isn't counted twice.
  lines.push(
    "Plan: {created} to create, {updated} to update, {replaced} to replace, {deleted - replaced} to delete{handovers}."
  )
  printable(lines)
}

pub fn of_step(step: Step) -> Text {
  match step.action {
    :keep(resource) => "keep {resource.label()}"
    :create(wanted) => "create {wanted.kind().name} {step.name}"
    :update(resource, _) => "update {resource.label()}"
    :detach(detach) => "detach [{detach.disks.join(", ")}] from {detach.holder.label()}"
    :attach(_, disks) => "attach [{disks.join(", ")}] to machine {step.name}"
    :delete(resource) => "delete {resource.label()}"
  }
}

table of_cause(cause: Cause) -> Text {
  :asked_for           => "asked for"
  :differs(difference) => "{difference.property}: {difference.from} -> {difference.to}"
}

pub fn of_refusal(refusal: Refusal) -> Text {
  match refusal {
    :deletes_attached_copy(disk, machine, copies) => "{disk.label()} would be deleted, but it fits the file and {machine.label()} has it attached. "
      + of_choice(copies)
    :asked_while_attached(disk, machine, name) =>
      "--replace {name} would delete {disk.label()}, but it fits the file and {machine.label()} "
        + "has it attached. If its data may be lost, first apply a file that gives it to no machine"
    :protected(disk, why_replaced) => {
      causes = why_replaced.filter(each => each.forces_replacement()).map(of_cause)
      fate = if causes.is_empty() { "deleted" } else { "replaced ({causes.join("; ")})" }
      "{disk.label()} is protected, and would be {fate}"
    }
    :used_outside(resource, user) => of_outside_use(resource, user.label())
    :used_by_other(resource, user) => of_outside_use(resource, user.label())
    :cycle(resources) => "these would be deleted, but refer to each other: {resources.map(each => each.label()).join(", ")}"
    :held_outside(disk, machine) => "{disk.label()} is exclusive and would be attached, but {machine.label()} has it outside the stack"
    :spare_in_the_way(disk, spare) => "{disk} can't be handed over while {spare.label()} exists too, since a run that was cut short "
      + "couldn't tell the copies apart. Delete the unwanted copy first, or protect {disk}"
    :deletes_unattached_copy(disk, copies) =>
      "{disk.label()} would be deleted, but it fits the file and may have your data. "
        + of_choice(copies)
    :shrinks_attached_disk(disk, size_gb, declared_gb) =>
      "{disk.label()} is attached and would be replaced by an empty one, since it has {size_gb} GB "
        + "and the file declares {declared_gb}. Raise its size_gb to keep it, or give "
        + "--replace {disk.name} if its data may be lost"
  }
}

fn of_choice(copies: [Resource]) -> Text {
  whose = if copies.all(each => each.config is :network(_)) { "Its network's" } else { "Its" }
  ids = copies.map(each => each.id).join(", ")
  "{whose} copies are {ids}, so delete the unwanted copy at the provider"
}

fn of_outside_use(resource: Resource, user: Str) -> Text {
  "{resource.label()} would be deleted, but {user} refers to it from outside the stack"
}

pub fn of_addresses(built: Map<Text, Resource>) -> Text {
  lines = built.keys().sorted().map(name => "  {name} = {built[name].address}")
  printable(["Addresses:"] + lines)
}

// The provider's text can't add a line or steer the terminal.
fn printable(lines: [Text]) -> Text {
  lines.map(line => "{printf.replace_control_chars(line)}\n").join("")
}
