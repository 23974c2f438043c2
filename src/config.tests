import json

fn parse(text: Str) -> Config { json.decode_strict<Config>(text) }

fn disk(size_gb: Positive) -> Config { :disk(Disk { network: "lan", size_gb }) }

test "a disk grows in place, but is replaced to shrink" {
  expect disk(10).can_become(disk(10)) and disk(10).can_become(disk(11))
  expect not disk(10).can_become(disk(9))
  expect disk(10).differences(disk(9))
    == [Difference { property: "size_gb", from: "10", to: "9", forces_replacement: true }]
}

test "the order of a list and the spelling of a range make no difference" {
  expect parse(`{"kind":"machine","network":"n","image":"i","size":"s","peers":["a","b"]}`)
      .differences(
        parse(`{"kind":"machine","network":"n","image":"i","size":"s","peers":["b","a"]}`)
      )
    == []
  expect parse(`{"kind":"network","cidr":"FD00:0::/64"}`)
      .differences(parse(`{"kind":"network","cidr":"fd00::/64","mtu":1500}`))
    == []
}

test "the differences that are shown agree with the decision" (a: Config, b: Config) {
  differences = a.differences(b)
  expect differences.is_empty() == (a == b)
  expect differences.any(each => each.forces_replacement) == not a.can_become(b)
}

test "a value that's out of range is refused" {
  text = each(
    `{"kind":"network","cidr":"10.0.0.1/8"}`,
    `{"kind":"disk","network":"n","size_gb":0}`,
    `{"kind":"machine","network":"n","image":"","size":"s"}`,
    `{"kind":"load_balancer","network":"n","port":65536}`,
    `{"kind":"bucket"}`,
  )
  expect parse(text) fails json.Error { .. }
}

// A range can't be generated, so the test above leaves networks out.
test "a network's mtu changes in place, and its range doesn't" {
  network = parse(`{"kind":"network","cidr":"10.0.0.0/8"}`)
  expect network.differences(parse(`{"kind":"network","cidr":"10.0.0.0/9","mtu":9000}`)) == [
    Difference { property: "cidr", from: "10.0.0.0/8", to: "10.0.0.0/9", forces_replacement: true },
    Difference { property: "mtu", from: "1500", to: "9000", forces_replacement: false },
  ]
}

test "a network's differences agree with the decision too" (bits: [Bool; 2], mtus: [Positive; 2]) {
  networks = [0, 1].map(at => {
    parse(
      `{"kind":"network","mtu":0,"cidr":"10.0.0.0/8"}`
        .replace(":0", ":{mtus[at]}")
        .replace("/8", if bits[at] { "/9" } else { "/8" })
    )
  })

  differences = networks[0].differences(networks[1])
  expect differences.is_empty() == (bits[0] == bits[1] and mtus[0] == mtus[1])
  expect differences.any(each => each.forces_replacement) == (bits[0] != bits[1])
}

test "relinking reaches every link, and nothing else" (config: Config) {
  marked = config.relinked(link => "+{link.target}")
  expect marked.links() == config.links().map(link => Link { ..link, target: "+{link.target}" })
  expect marked.relinked(link => link.target[1..]) == config
}
