// Decides which of a plan's steps may start, as others finish.
import ./plan { Step }

pub type Status = waiting | running | succeeded | failed

pub type Schedule { pub readonly steps: List<Step>, pub readonly statuses: List<Status> }
  claim @statuses.size == @steps.size
  // No step gets under way before all that it depends on has succeeded.
  claim every at in 0..@steps.size {
    @statuses[at] is :waiting or is_unblocked(@steps[at], @statuses)
  }

fn is_unblocked(step: Step, statuses: [Status]) -> Bool {
  claim result == every at in step.after { at < statuses.size and statuses[at] is :succeeded }

  step.after.all(at => statuses.get(at) == :succeeded)
}

pub fn Schedule.new(take steps: List<Step>) -> Schedule {
  statuses = List.filled(steps.size, Status.waiting)
  Schedule { steps, statuses }
}

// Each of these steps has succeeded, or needs no operation.
pub spec fn Schedule.has_finished_all(self, positions: [Size]) -> Bool {
  every at in positions {
    at < @steps.size and (@steps[at].action is :keep(_) or @statuses[at] is :succeeded)
  }
}

// Marks every step that can start as running, and returns their positions. A step that only keeps a
// resource succeeds at once, and those that wait for it come later, so one pass finds them all. A
// detach may wait for a later deletion, but no deletion succeeds during the pass.
pub fn Schedule.start_ready(edit self) -> List<Size> {
  claim every at in result {
    at < @steps.size and @statuses[at] is :running and (old @statuses)[at] is :waiting
  }

  claim every at in result {
    at < @steps.size and (old self).has_finished_all(@steps[at].after)
  }

  // Nothing else changes, except that a step which needs no operation succeeds.
  claim identical(@steps, old @steps)
  claim every at, was in old @statuses {
    @statuses[at] == was
      or result.has(at)
      or (was is :waiting and @steps[at].action is :keep(_) and @statuses[at] is :succeeded)
  }

  // Every step that can start does so, and only once.
  claim every at, step in @steps {
    if @statuses[at] is :waiting {
      any needed in step.after { needed >= at or @statuses[needed] is not :succeeded }
    }
  }

  claim every i in 1..result.size { result[i - 1] < result[i] }

  var started = List<Size>()
  for at in 0..@steps.size {
    if @statuses[at] is not :waiting or not is_unblocked(@steps[at], @statuses) { continue }
    if @steps[at].action is :keep(_) {
      @statuses[at] = :succeeded
    } else {
      @statuses[at] = :running
      started.push(at)
    }
  }

  started
}

// What depends on a failed step goes on waiting, and so never starts.
pub fn Schedule.finish(edit self, at: Size, has_succeeded: Bool) {
  require at < @statuses.size and @statuses[at] is :running
  claim identical(@steps, old @steps)
  claim @statuses
    == (old @statuses).with_item_at(at, if has_succeeded { :succeeded } else { :failed })

  @statuses[at] = if has_succeeded { :succeeded } else { :failed }
}

// How many changes have this status.
pub fn Schedule.count(self, status: Status) -> Int {
  var total = 0
  for at, step in @steps {
    if @statuses[at] == status and step.action is not :keep(_) { total += 1 }
  }

  total
}

// The names of the disks that every holder has lost or is losing, and that aren't yet attached.
// `sent` has the positions of the steps whose requests may have gone out.
pub fn Schedule.detached_disks(self, sent: Set<Size>) -> List<Text> {
  var detached = Set<Text>(), held = Set<Text>()
  for at, step in @steps {
    match (step.action, @statuses[at]) {
      (:detach(detach), :running | :succeeded) if sent.has(at) => detached.extend(detach.disks)
      (:detach(detach), _) => held.extend(detach.disks)
      (:attach(_, disks), :succeeded) => held.extend(disks)
      else => {}
    }
  }

  detached.difference(held).keys().sorted()
}
