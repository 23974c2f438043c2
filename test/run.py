#!/usr/bin/env python3
# Runs the built program against the demo's provider over a real socket, with a real kill and a large
# stack. It starts in an empty folder. Set MACHINES to try another size.
import json
import os
import pathlib
import subprocess
import sys
import time

demo = pathlib.Path(__file__).resolve().parent.parent / "demo"
sys.dont_write_bytecode = True
sys.path.insert(0, str(demo))
import provider

cloud = provider.Cloud(seconds_per_operation=0)
provider.serve_in_background(cloud, int(os.environ["PORT"]))
os.environ.update(
    PROVIDER_URL=f"http://127.0.0.1:{os.environ['PORT']}",
    PROVIDER_TOKEN="placeholder-token",
    XDG_STATE_HOME=os.path.abspath("state"),
)


def arguments(command, text, replace=()):
    pathlib.Path("stack.json").write_text(text)
    return [os.environ["PROGRAM"], command, "stack.json"] + [f"--replace={name}" for name in replace]


def run(command, text, exit_code=0, replace=()):
    started = time.monotonic()
    result = subprocess.run(arguments(command, text, replace), capture_output=True, text=True, timeout=300)
    assert result.returncode == exit_code, (result.returncode, result.stderr[-2000:])
    print(f"{command}: {len(text)} bytes, {time.monotonic() - started:.1f} s")
    return result.stdout


def names(stack):
    return sorted(each["name"] for each in cloud.resources.values() if each["stack"] == stack)


# A run is killed during its first operation, and the next one picks that up.
shop = (demo / "shop.json").read_text()
cloud.seconds_per_operation = 3600
with subprocess.Popen(arguments("apply", shop), stdout=subprocess.DEVNULL, stderr=subprocess.PIPE) as first:
    try:
        assert first.stderr.readline() == b"create network lan: started\n"
        run("apply", shop, exit_code=3)  # The first run still has the lock.
    finally:
        first.kill()

with subprocess.Popen(arguments("apply", shop), stdout=subprocess.PIPE, stderr=subprocess.PIPE) as second:
    line = second.stderr.readline()
    cloud.seconds_per_operation = 0
    output, _ = second.communicate(timeout=60)
assert line == b"picking up the operation on lan\n", line
assert second.returncode == 0 and b"  lan = 10.0.0.1\n" in output and cloud.made == 6

operations = len(cloud.states)
run("apply", shop.replace("/16", "/20"), exit_code=1)
assert len(cloud.states) == operations

# The demo's disk is handed over to a new db.
assert run("apply", shop.replace("pg16", "pg17")).count("[data]") == 2
assert len(cloud.states) == operations + 9
shop = shop.replace("pg16", "pg17")

# A wide stack is built, updated and replaced whole. Its disks are handed over to new machines, then
# round a ring, and then to one machine. Every machine is replaced on request, and it's deleted.
count = int(os.environ.get("MACHINES", 1000))
machine = {"kind": "machine", "network": "lan", "image": "v1", "size": "small"}
resources = {"lan": {"kind": "network", "cidr": "10.0.0.0/8"}}
for i in range(count):
    resources[f"d{i}"] = {"kind": "disk", "network": "lan", "size_gb": 10}
    resources[f"m{i}"] = {**machine, "disks": [f"d{i}"]}
backends = [f"m{i}" for i in range(count)]
resources["front"] = {"kind": "load_balancer", "network": "lan", "port": 443, "backends": backends}
wide = json.dumps({"stack": "wide", "resources": resources})

run("apply", wide)
grown = wide.replace('"size_gb": 10', '"size_gb": 20')
assert f" {2 * count} to update" in run("apply", grown.replace("small", "large"))
run("apply", wide, exit_code=1)  # Its disks are now larger than declared.
assert f" {len(resources)} to replace" in run("apply", wide.replace("/8", "/9"))
assert names("wide") == sorted(resources)
resources["lan"]["cidr"] = "10.0.0.0/9"
for move in ("upgrade", "ring", "gather"):
    for i in range(count):
        resources[f"d{i}"]["exclusive"] = True
        disks = {"upgrade": [i], "ring": [(i + 1) % count], "gather": range(count if i == 0 else 0)}[move]
        resources[f"m{i}"].update(image="v2", disks=[f"d{disk}" for disk in disks])
    moved = count - 1 if move == "gather" else count
    assert f" {moved} to hand over." in run("apply", json.dumps({"stack": "wide", "resources": resources}))
assert names("wide") == sorted(resources)
before = set(cloud.resources)
output = run("apply", json.dumps({"stack": "wide", "resources": resources}), replace=backends)
assert output.count("asked for") == count and f" {count} to hand over." in output
assert sorted(cloud.resources[key]["name"] for key in cloud.resources.keys() - before) == sorted(backends)
assert names("wide") == sorted(resources)
run("apply", json.dumps({"stack": "wide", "resources": {}}))
assert names("wide") == [] and len(names("shop")) == 6

# Of many buckets, one comes to name a disk, 300 levels down.
disk = next(key for key, each in cloud.resources.items() if each["config"]["kind"] == "disk")
for i in range(100_000):
    config = {"kind": "bucket", "sources": [{"from": f"{disk}-{i}"}]}
    cloud.resources[f"b{i}"] = {"id": f"b{i}", "address": f"b{i}.example", "name": "logs", "config": config}
assert run("plan", shop) == "No changes.\n"
unprotected = shop.replace("true", "false")
run("apply", unprotected)
nothing = json.dumps({"stack": "shop", "resources": {}})
assert "6 to delete" in run("plan", nothing)
source = disk
for _ in range(300):
    source = [source]
config["sources"] = source
run("apply", nothing, exit_code=1)

# Each machine here waits for the next, so a recursive walk would run out of stack.
chain = {f"m{i}": {**machine, "peers": [f"m{i + 1}"]} for i in range(100_000)}
chain.update(m100000=machine, lan=resources["lan"])
assert "Plan: 100002 to create" in run("plan", json.dumps({"stack": "deep", "resources": chain}))
