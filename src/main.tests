// These tests run the real main against a fake provider, on a simulated network, disk and clock.
import server/scenarios {
  Behavior, CommandResult, Peers, peer_address, run_command, set_peer, set_peer_behavior,
  write_file,
}
import ./fake_cloud { FakeCloud }
import ./samples { built, data_disk, lan, protect, shop, stack_file }

with scenarios

with Peers = FakeCloud {}

fn with_cloud(story: fn()) {
  settings: [Str] = ["PROVIDER_URL={peer_address("cloud")}", "PROVIDER_TOKEN=placeholder-token"]
  scenarios.run(main, autostart: false, settings: settings, story)
}

fn run_on(command: Str, file: Str) -> CommandResult {
  write_file("shop.json", file)
  run_command("{command} shop.json")
}

test "a plan shows what would be created" {
  with_cloud(() => {
    expect run_on("plan", stack_file([data_disk, lan])).stdout == """
      + create network lan
          cidr: 10.0.0.0/16
          mtu: 1500
      + create disk data
          network: lan
          size_gb: 100
          protected: false
      Plan: 2 to create, 0 to update, 0 to replace, 0 to delete.

      """
  })
}

test "a plan shows how far a replacement spreads, and why" {
  Peers.resources = built(shop())
  with_cloud(() => {
    expect run_on("plan", shop()) == CommandResult { stdout: "No changes.\n" }
    expect run_on("plan", shop().replace("pg16", "pg17").replace("large", "huge")).stdout == """
      * replace machine db
          image: pg16 -> pg17  [forces replacement]
          size: large -> huge
      * replace machine web
          peers: [db-1.example] -> [(new db)]  [forces replacement]
      ~ update load_balancer front (front-1)
          backends: [web-1.example] -> [(new web)]
      - delete machine web (web-1)
      - delete machine db (db-1)
      Plan: 0 to create, 1 to update, 2 to replace, 0 to delete.

      """
  })
}

test "a refusal says what it protects" {
  Peers.resources = built(protect(shop()))
  with_cloud(() => {
    start = "applier: plan refused: disk data (data-1) is protected, and would be"
    expect run_on("plan", shop().replace("/16", "/20"))
      == CommandResult { exit_code: 1, stderr: "{start} replaced (network: lan-1 -> (new lan))\n" }
    expect run_on("plan", stack_file([]))
      == CommandResult { exit_code: 1, stderr: "{start} deleted\n" }
  })
}

test "a mistake in the command, the file or the settings exits with 2" {
  with_cloud(() => {
    expect run_command("").exit_code == 2
    expect run_command("plan x.json")
      == CommandResult { exit_code: 2, stderr: "applier: \"x.json\": no such file or folder\n" }
    expect run_on("plan", stack_file([data_disk])) == CommandResult {
      exit_code: 2,
      stderr: "applier: invalid stack file: data refers to \"lan\", which isn't declared\n",
    }

    result = run_on("PROVIDER_URL= plan", shop())
    expect result.exit_code == 2 and result.stderr.contains("PROVIDER_URL")
  })
}

test "a list that can't be had isn't taken for an empty one" {
  with_cloud(() => {
    set_peer_behavior(
      "cloud",
      each(
        Behavior { response: :down },
        Behavior { path: "/resources", response: :status(404) },
        Behavior { path: "/resources", body: "\{\}" },
        Behavior { path: "/resources", body: "<html>" },
      ),
    )
    result = run_on("plan", shop())
    expect result.exit_code == 3 and result.stdout == "" and result.stderr.contains("can't list")
  })
}
