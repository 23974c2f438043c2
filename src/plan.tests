import ./inventory { RepeatedHandle }
import ./report
import ./samples { built, data_disk, db, front, lan, protect, shop, stack_file, web }
import ./stack as stacks

fn plan_for(file: Str, existing: [Resource], asked: [Text] = []) -> Plan {
  make(stacks.parse(file).replacing(asked), Inventory(existing))
}

fn Step.summary(self) -> Text {
  match @action {
    :keep(resource) => "keep {resource.id}"
    :create(_) => "create {@name}"
    :update(resource, _) => "update {resource.id}"
    :detach(detach) => "detach {detach.holder.id}"
    :attach(_, _) => "attach {@name}"
    :delete(resource) => "delete {resource.id}"
  }
}

fn changes(file: Str, existing: [Resource] = built(shop()), asked: [Text] = []) -> Text {
  steps = plan_for(file, existing, asked).steps.filter(step => step.action is not :keep(_))
  steps.map(step => step.summary()).join(", ")
}

test "a new stack is created, and one that matches is left alone" {
  expect changes(shop(), []) == "create lan, create data, create db, create web, create front"
  expect changes(shop()) == ""
}

test "a change in place doesn't spread" {
  expect changes(shop().replace("large", "huge").replace("100", "200"))
    == "update data-1, update db-1"
}

test "a replacement spreads through fixed properties, and stops at one that can change" {
  expect changes(shop().replace("100", "50"), asked: ["data"])
    == "create data, update db-1, delete data-1"
  expect changes(shop().replace("pg16", "pg17"))
    == "create db, create web, update front-1, delete web-1, delete db-1"
  expect plan_for(shop().replace("/16", "/20"), built(shop())).steps
      .count(step => step.action is :delete(_))
    == 5
}

test "a deletion waits for its replacement, and for those that refer to it" {
  steps = plan_for(shop().replace("pg16", "pg17"), built(shop())).steps
  expect steps[5].after.map(at => steps[at].summary()) == ["create web", "update front-1"]
  expect steps[6].after.map(at => steps[at].summary()) == ["create db", "delete web-1"]
}

test "a replacement that was cut short goes on, or is undone if the file goes back" {
  smaller = shop().replace("100", "50")
  var second = built(smaller)[1]
  second.id = "data-2"
  second.address = "data-2.example"
  existing = built(shop()) + [second]
  expect changes(smaller, existing) == "update db-1, delete data-1"
  expect changes(shop(), existing) == "delete data-2"
}

test "a resource that was deleted by hand is created again" {
  expect changes(shop(), built(shop()).filter(each => each.name != "web"))
    == "create web, update front-1"
}

test "a protected disk can't be replaced or dropped, whichever side has the mark" {
  (file, existing) = each(
    (protect(shop()).replace("100", "50"), protect(shop())),
    (protect(shop()).replace("/16", "/20"), protect(shop())),
    (protect(shop()).replace("100", "50"), shop()),
    (shop().replace("100", "50"), protect(shop())),
    (protect(shop()).replace(`"data"`, `"renamed"`), protect(shop())),
    (stack_file([]), protect(shop())),
  )
  expect changes(file, built(existing)) fails :protected(Resource { id: "data-1", .. }, _)
}

test "a protected disk can grow, lose its mark and move to a new machine" {
  existing = built(protect(shop()))
  expect changes(protect(shop()).replace("100", "200"), existing) == "update data-1"
  expect changes(shop(), existing) == "update data-1"
  expect changes(protect(shop()).replace("pg16", "pg17"), existing).starts_with("create db")
}

test "of two copies of a disk, the protected one is kept" {
  file = stack_file([lan, data_disk])
  second = Resource { ..built(protect(file))[1], id: "data-2", address: "data-2.example" }
  expect changes(protect(file), built(file) + [second]) fails :protected(
    Resource { id: "data-1", .. },
    _,
  )
  expect changes(file, built(file) + [second]) == "update data-2, delete data-1"
}

test "an older copy that nothing uses doesn't take the place of the one in use" {
  (file, at) = (each(shop(), protect(shop())), each(0, 2, 3))
  stray = Resource { ..built(file)[at], id: "stray", address: "stray.example" }
  expect changes(file, [stray] + built(file)) == "delete stray"
}

test "of two copies of a disk, the one that's attached is kept" {
  stray = Resource { ..built(shop())[1], id: "stray", address: "stray.example" }
  expect changes(shop(), [stray] + built(shop())) == "delete stray"
}

test "the copy that's attached is kept even if the file drops its machine" {
  file = stack_file([lan, data_disk])
  expect changes(file, built(file, 2) + built(stack_file([lan, data_disk, db])))
    == "delete data-2, delete lan-2, delete db-1"
}

test "a disk's shrinking can't be taken back once its machine has moved to the new one" {
  var existing = built(shop().replace("100", "50"))
  existing.insert(0, Resource { ..built(shop())[1], id: "original", address: "original.example" })
  expect changes(shop(), existing) fails :deletes_attached_copy(Resource { id: "data-1", .. }, _, _)
}

test "an attached copy only has to stay if its network has the declared name and range" {
  file = stack_file([lan, data_disk, db])
  stale = each(file.replace("/16", "/20"), file.replace(`"lan"`, `"old"`))
  expect changes(file, built(file) + built(stale, 2)).starts_with("delete db-2, delete data-2")
}

test "a disk's only copy stays too, if it's attached on a copy of its network that isn't kept" {
  file = stack_file([lan, data_disk, db])
  var other = built(stack_file([lan, front.replace(`"web"`, "")]), 2)
  other[1].stack = none
  _ = plan_for(file, built(file) + other) catch Refusal(refusal) {
    expect report.of_refusal(refusal)
      == "disk data (data-1) would be deleted, but it fits the file and machine db (db-1) has it "
        + "attached. Its network's copies are lan-1, lan-2, so delete the unwanted copy at the provider"
    return
  }

  panic("it wasn't refused")
}

test "a copy that can't be deleted is kept, and then one with a disk on it, whatever rests on others" {
  bare_web = web.replace(`"db"`, "")
  file = stack_file([lan, data_disk, bare_web, front])
  larger = built(stack_file([lan, bare_web, front]))
  with_disk = built(stack_file([lan, data_disk]), 2)
  expect changes(file, larger + with_disk)
    == "create web, create front, delete front-1, delete web-1, delete lan-1"

  outsider = Resource { ..larger[2], id: "x", address: "x.example", stack: none }
  expect changes(file, with_disk + larger + [outsider]) fails :deletes_unattached_copy(
    Resource { id: "data-2", .. },
    _,
  )
  expect changes(file, with_disk[..1] + larger + [outsider]) == "create data, delete lan-2"

  protected = built(protect(stack_file([lan, data_disk])), 2)
  expect changes(protect(shop()), built(shop().replace(`"data"`, `"other"`)) + protected)
    .ends_with("delete lan-1")
}

test "a copy that a resource of another kind refers to is the one that's kept" {
  file = stack_file([lan, data_disk])
  bucket = Other { id: "b", name: "logs", kind: "bucket", strings: Set.of(["data-2.example"]) }
  existing = Inventory(built(file) + built(file, 2), [bucket])
  expect spread.survivors(stacks.parse(file), existing).map((_, kept) => kept.id)
    == ["lan-2", "data-2"]

  // That doesn't show which copy has the data.
  expect make(stacks.parse(file), existing) fails :deletes_unattached_copy(
    Resource { id: "data-1", .. },
    _,
  )
}

test "copies with the same users are told apart by age, and one that's used beats one that isn't" {
  file = stack_file([lan, front.replace(`"web"`, "")])
  expect changes(file, built(file, 2) + built(file)) == "delete front-1, delete lan-1"

  // Age doesn't show which copy of a disk has the data.
  disk = stack_file([lan, data_disk])
  expect changes(disk, built(disk, 2) + built(disk)) fails :deletes_unattached_copy(
    Resource { id: "data-1", .. },
    _,
  )

  // These are all in one group, since the network has a copy too.
  strays = [0, 2].map(at => Resource { ..built(shop())[at], id: "x{at}", address: "x{at}.example" })
  expect changes(shop(), strays + built(shop())) == "delete x0, delete x2"
}

test "the other refusals come before the one for copies that nothing tells apart" {
  file = stack_file([lan, data_disk])
  stray = Resource { ..built(file)[1], id: "stray", address: "stray.example" }
  logs = built(protect(file.replace("data", "logs")))[1]
  expect changes(file, built(file) + [stray, logs]) fails :protected(
    Resource { id: "logs-1", .. },
    _,
  )
}

test "another stack's resources are left alone, and so is what they refer to" {
  others = built(shop(), 2).map(each => Resource { ..each, stack: "blog" })
  expect changes(shop(), others + built(shop())) == ""

  var existing = built(shop())
  existing[4].stack = none
  expect changes(stack_file([lan, data_disk, db, web]), existing) == ""
  expect changes(stack_file([lan, data_disk, db]), existing) fails :used_outside(
    Resource { id: "web-1", .. },
    Resource { id: "front-1", .. },
  )
}

test "a cycle that was made by hand can be undone, but not deleted" {
  existing = built(stack_file([lan, web.replace("db", "front"), front]))
  expect changes(stack_file([lan]), existing) fails :cycle(_)
  expect changes(stack_file([lan, front.replace(`"web"`, "")]), existing)
    == "update front-1, delete web-1"
}

test "an inventory that lists a resource twice is refused" {
  expect changes(shop(), built(shop()) + built(shop())) fails RepeatedHandle { handle: "lan-1" }
}

test "a resource may have its id for an address" {
  other = Resource { ..built(shop())[0], id: "x.example", address: "x.example", stack: none }
  expect changes(shop(), [other] + built(shop())) == ""

  var existing = built(stack_file([lan, web.replace(`"db"`, ""), front]))
  existing[1].id = existing[1].address
  expect changes(stack_file([lan]), existing) == "delete front-1, delete web-1.example"
}
