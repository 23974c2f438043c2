import ./samples { built, data_disk, lan, shop, stack_file }
import ./stack as stacks

fn confirm_file(file: Str, existing: [Resource]) -> Int {
  confirm(stacks.parse(file), Set(), Inventory(existing)).size
}

test "a stack is built when each resource exists once, as it's declared" {
  others = built(shop(), 2).map(each => Resource { ..each, stack: "blog" })
  expect confirm_file(shop(), others + built(shop())) == 5
  expect confirm_file(stack_file([]), others) == 0

  expect confirm_file(shop(), built(shop())[..4]) fails Mismatch { name: "front" }
  expect confirm_file(shop(), built(shop()) + built(stack_file([lan]), 2)) fails Mismatch {
    name: "lan",
  }

  expect confirm_file(shop().replace("100", "101"), built(shop())) fails Mismatch { name: "data" }
  expect confirm_file(stack_file([lan, data_disk]), built(shop())) fails Mismatch { name: "db" }
}

test "a resource that was asked for has to be a new one, and the others needn't be" {
  stack = stacks.parse(shop()).replacing(["front"])
  ids = outgoing(stack, Inventory(built(shop())))
  expect confirm(stack, ids, Inventory(built(shop()))) fails NotReplaced { name: "front" }

  fresh = Resource { ..built(shop())[4], id: "front-2", address: "front-2.example" }
  expect confirm(stack, ids, Inventory(built(shop())[..4] + [fresh])).size == 5
}
