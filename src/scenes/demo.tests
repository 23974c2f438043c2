// The demo's stack, which many scenes build and then upgrade.
import server/scenarios { Peers }
import ../fake/cloud { FakeCloud }
import ../samples { data_disk, db, exclusive, front, lan, protect, stack_file, web }
import ./account { forget_requests, machines_named, names }
import ./commands { run_on }

with scenarios

with Peers = FakeCloud {}

pub fn demo(image: Str = "pg16") -> Text {
  webs = ["web1", "web2"].map(name => web.replace("web", name))
  balancer = front.replace(`"web"`, `"web1","web2"`)
  file = stack_file([lan, data_disk, db, webs[0], webs[1], balancer])
  exclusive(protect(file)).replace("pg16", image)
}

// Its ids are r1 to r6, from lan to front, so data is r2 and db is r3.
pub fn build_demo() {
  Peers.checks.exclusive.add("data")
  expect run_on("apply", demo()).exit_code == 0
  forget_requests()
}

pub fn expect_upgrade_to_finish() {
  expect run_on("apply", demo("pg17")).exit_code == 0
  expect machines_named("db") == ["pg17 large [r2]"] and Peers.made == 9
  expect names() == ["data", "db", "front", "lan", "web1", "web2"]
}
