import ./inventory { Inventory }
import ./plan as plans
import ./samples { built, data_disk, db, front, lan, shop, stack_file, web }
import ./stack as stacks

fn schedule_for(file: Str, existing: Str = stack_file([])) -> Schedule {
  Schedule(plans.make(stacks.parse(file), Inventory(built(existing))).steps)
}

// The names that start in each round, if every step takes one round.
fn rounds(take schedule: Schedule, failing: Str = "") -> List<Text> {
  var found = List<Text>()
  loop {
    started = schedule.start_ready()
    if started.is_empty() { return found }
    expect schedule.start_ready() == []  // Nothing starts twice.
    found.push(started.map(at => schedule.steps[at].name).join(" "))
    for at in started { schedule.finish(at, schedule.steps[at].name != failing) }
  }
}

const spare = `"spare":{"kind":"machine","network":"lan","image":"v1","size":"small"}`

test "independent steps start together" {
  expect rounds(schedule_for(stack_file([lan, data_disk, db, web, front, spare])))
    == ["lan", "data spare", "db", "web", "front"]
}

test "resources that are kept don't hold a step up" {
  expect rounds(schedule_for(shop().replace("443", "80"), shop())) == ["front", "front"]
}

test "a failure holds up only what depends on it" {
  file = stack_file([lan, data_disk, db, web, front, spare])
  expect rounds(schedule_for(file), failing: "data") == ["lan", "data spare"]
  expect rounds(schedule_for(file), failing: "spare").size == 5
}

test "the old resource stays if its replacement fails" {
  expect rounds(schedule_for(shop().replace("443", "80"), shop()), failing: "front") == ["front"]
}
