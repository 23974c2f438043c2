// Resources of kinds that a file can't declare.
import json
import server/scenarios { CommandResult, Peers }
import ../fake/cloud { FakeCloud }
import ../fake/faults { Hiccup }
import ../main { with_cloud }
import ../samples { bucket, built, data_disk, database, lan, stack_file }
import ./account { ids, operations }
import ./commands { apply_until_try, expect_refusal, run_on }

with scenarios

with Peers = FakeCloud {}

fn in_stack(resource: Str, stack: Str) -> Text { `{"stack":"` + stack + `",` + resource[1..] }

test "someone else's bucket is left alone, and so is what it refers to" {
  Peers.resources = built(database())
  logs = bucket(`[{"from":"data-1"}]`)
  Peers.others = [each(logs, in_stack(logs, "blog"))]
  with_cloud(() => {
    expect run_on("plan", database()) == CommandResult { stdout: "No changes.\n" }
    expect_refusal(stack_file([]), 1, ["(data-1)", "bucket logs (bucket-4)", "outside the stack"])

    Peers.others = [bucket(`[{"from":"data-11"}]`)]
    expect run_on("apply", stack_file([])).exit_code == 0
    expect operations() == ["delete db-1", "delete data-1", "delete lan-1"]
  })
}

test "a bucket in my own stack stops both commands" {
  Peers.resources = built(database())
  Peers.others = [in_stack(bucket("[]"), "shop")]
  with_cloud(() => expect_refusal(database(200), 3, ["bucket-4", "bucket logs"]))
}

test "a malformed resource of a known kind isn't taken for a bucket" {
  kind = each(`"network"`, `"disk"`, `"machine"`, `"load_balancer"`, `"d\u0069sk"`, "7", "null")
  Peers.others = [bucket("[]").replace(`"bucket",`, "{kind},")]
  with_cloud(() => expect_refusal(database(), 3, ["can't list the resources"]))
}

test "a file can't declare a bucket, or refer to one" {
  Peers.others = [bucket("[]")]
  (entry, word) = each(
    (`"logs":{"kind":"bucket"}`, "kind"),
    (`"logs":{"kind":"other","network":"lan"}`, "kind"),
    (`"logs":{"cidr":"10.0.0.0/16"}`, "kind"),
    (
      `"db":{"kind":"machine","network":"lan","image":"pg16","size":"large","peers":["logs"]}`,
      "logs",
    ),
  )
  with_cloud(() => expect_refusal(stack_file([lan, entry]), 2, [word]))
}

// A place in a config where a string can be, with decoys and awkward text beside it.
type Nest = item | member | deep

table Spelling | text: Str                  | is_reference: Bool {
  id           | `"db-1"`                   | true
  address      | `"db-1.example"`           | true
  escaped      | `"\u0064b-1"`              | true
  repeated_key | `{"a":"db-1","a":1}`       | true
  key          | `{"db-1" : "db-1.exampl"}` | false
  longer       | `"db-11"`                  | false
  quoted       | `"x\"db-1\""`              | false
  half_a_pair  | `"\ud800"`                 | false
}

fn nested(value: Str, nest: Nest, noise: Str) -> Text {
  quoted = json.quote("{noise}\\")
  match nest {
    :item => "[{quoted}, 1e999, null, {value} ]"
    :member => "\{{quoted}:{quoted},\"network\":{value}\}"
    :deep => "[".repeat(11_000) + value + "]".repeat(11_000)
  }
}

test "a resource of any other kind holds back just what a string value in its config names" (
  kind: Text,
  spelling: Spelling,
  nests: [Nest?; 3],
  noise: Text,
  comes_late: Bool,
) {
  set_time_limit(120s)
  var sources: Text = spelling.text
  for nest in nests {
    if nest is some(around) { sources = nested(sources, around, noise) }
  }

  other = bucket(sources).replace(`"bucket",`, "{json.quote("x{kind}")},")
  Peers.resources = built(database())
  Peers.faults.hiccups["db"] = [Hiccup { retry_after: 5 }]
  with_cloud(() => {
    file = stack_file([lan, data_disk])
    if comes_late {
      process = apply_until_try(file, "db")
      Peers.others = [other]
      expect process.wait_for_exit(1m) == if spelling.is_reference { 3 } else { 0 }
    } else {
      Peers.others = [other]
      expect run_on("apply", file).exit_code == if spelling.is_reference { 1 } else { 0 }
    }

    expect ids().has("db-1") == spelling.is_reference
  })
}
