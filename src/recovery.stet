// Picks up after a run that was cut short.
import ./journal { Journal }
import ./polling { Pace, pause }
import ./provider { Provider }
import ./report { progress }

// Returns once nothing that an earlier run asked for can still change the stack, so that a plan can
// be made from what exists. It only reads from the provider. Sending an old request again would be
// quicker, but the file may have changed since, and the new plan may be one to refuse.
pub fn settle(cloud: Provider, stack: Str, journal: Journal) {
  // Until a late request is ruled out, the journal is kept and the running list isn't believed.
  claim before Journal.clear(_) { is_nothing_on_its_way() }
  claim before Provider.running(_, _) { is_nothing_on_its_way() }
  claim if succeeds {
    last Provider.running(_, asked) returned running and asked == stack and running.is_empty()
  }

  if not has_all_arrived(cloud, journal) {
    progress(
      "waiting {provider.arrival_limit}, in case a request from an earlier run still arrives"
    )
    pause(provider.arrival_limit)
  }

  journal.clear()

  var announced = Set<Text>(), pace = Pace()
  loop {
    running = cloud.running(stack)
    if running.is_empty() { return }
    for operation in running {
      if announced.add(operation.id) { progress("picking up the operation on {operation.name}") }
    }

    pace.wait()
  }
}

// The 60 seconds come from PROVIDER.md.
spec fn is_nothing_on_its_way() -> Bool {
  has_all_arrived returned true or any pause(time) returned _ { time >= 60s }
}

spec fn has_arrived(id: Str) -> Bool {
  any Provider.operation(_, asked) returned some(_) { asked == id }
}

fn has_all_arrived(cloud: Provider, journal: Journal) -> Bool {
  // The journal could be read, and the provider knows every id in it.
  claim if succeeds and result {
    any Journal.unconfirmed(_) returned some(saved) {
      every id in saved { has_arrived(id) }
    }
  }

  ids = journal.unconfirmed() else return false
  for at, id in ids {
    invariant every earlier in ids[..at] { has_arrived(earlier) }

    if cloud.operation(id) is none { return false }
  }

  true
}
