// Picks up after a run that was cut short.
import ./journal { Journal }
import ./polling { Pace, pause }
import ./provider { Provider }
import ./report { progress }

// Returns once nothing that an earlier run asked for can still change the stack, so that a plan can
// be made from what exists. It only reads from the provider. Sending an old request again would be
// quicker, but the file may have changed since, and the new plan may be one to refuse.
pub fn settle(cloud: Provider, stack: Str, journal: Journal) {
  if not has_all_arrived(cloud, journal) {
    progress(
      "waiting {provider.arrival_limit}, in case a request from an earlier run still arrives"
    )
    pause(provider.arrival_limit)
  }

  journal.clear()

  var announced = Set<Text>(), pace = Pace()
  loop {
    running = cloud.running(stack)
    if running.is_empty() { return }
    for operation in running {
      if announced.add(operation.id) { progress("picking up the operation on {operation.name}") }
    }

    pace.wait()
  }
}

fn has_all_arrived(cloud: Provider, journal: Journal) -> Bool {
  ids = journal.unconfirmed() else return false
  ids.all(id => cloud.operation(id) is not none)
}
