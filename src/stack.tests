import ./samples { front, lan, stack_file }

fn complaint(text: Str) -> Text {
  _ = parse(text) catch e { return e.reason }
  "none"
}

const web = `"web":{"kind":"machine","network":"lan","image":"v1","size":"small"}`

test "resources come after those that they refer to" {
  expect parse(stack_file([front, web, lan])).resources.keys() == ["lan", "web", "front"]
  expect parse(stack_file([])).resources.is_empty()
}

test "a reference has to name a declared resource of the right kind" {
  expect complaint(stack_file([lan, front])) == `front refers to "web", which isn't declared`
  expect complaint(stack_file([lan, web, front.replace(`"lan"`, `"web"`)]))
    == "front uses web as a network, but it's a machine"
}

test "a cycle is refused" {
  expect complaint(stack_file([lan, front, web.replace("}", `,"peers":["front"]}`)]))
    == "the references form a cycle: front -> web -> front"
  expect complaint(stack_file([lan, web.replace("}", `,"peers":["web"]}`)]))
    == "the references form a cycle: web -> web"
}

// Each of these slips could otherwise cost a resource.
test "a repeated name, a misspelled property and missing resources are refused" {
  misspelled = `"data":{"kind":"disk","network":"lan","size_gb":1,"protect":true}`
  expect complaint(stack_file([lan, misspelled])).contains("resources.data.protect")
  expect complaint(stack_file([lan, lan])).contains("resources.lan")
  expect complaint(`{"stack":"shop"}`).contains("resources")
}

test "a name can't be empty, or hold a path" {
  name = each("", "../x", "a b")
  expect complaint(stack_file([lan]).replace("shop", name)).contains("letters, digits")
  expect complaint(stack_file([lan.replace("lan", name)])).contains("letters, digits")
}
