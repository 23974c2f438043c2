# Cloud Stack Applier
`applier` builds the networks, disks, machines and load balancers that a file declares. It compares the file with an HTTP provider ([PROVIDER.md](PROVIDER.md)), prints a plan, carries it out with independent operations side by side, and prints the addresses. If it's cut short, run it again.

## Try it
    stet release -o out/applier
    python3 demo/provider.py 8642 &
    export PROVIDER_URL=http://127.0.0.1:8642 PROVIDER_TOKEN=anything

    out/applier plan demo/shop.json     # only prints the plan
    out/applier apply demo/shop.json    # doesn't ask before it goes ahead

    sed s/pg16/pg17/ demo/shop.json > /tmp/shop.json
    out/applier apply /tmp/shop.json    # replaces db, and so web1 and web2, and updates front

    sed s,/16,/20, demo/shop.json > /tmp/shop.json
    out/applier apply /tmp/shop.json    # refused: a new network would replace the protected disk

Progress goes to standard error. The exit code is 1 for a refused plan, 2 for a mistake in the command, the file or the settings, and 3 for a run that didn't finish.

## The file
It's JSON, with the stack's name and its resources by name, as in [demo/shop.json](demo/shop.json). Names are made of letters, digits, `-` and `_`.

| `kind` | Changes in place | Forces a replacement |
|-|-|-|
| `network` | `mtu` (1500 by default) | `cidr` |
| `disk` | a larger `size_gb`, `protected` (false by default) | a smaller `size_gb`, `network` |
| `machine` | `size`, `disks` | `image`, `network`, `peers` |
| `load_balancer` | `backends` | `port`, `network` |

`network` and `disks` name other resources. So do `peers` and `backends`, which stand for those resources' generated addresses. The three lists are optional.

A resource that's dropped from the file is deleted, and a replaced disk starts out empty. To replace or delete a protected disk, first apply the file with only `protected` turned off.

## What's proved
- A plan never deletes a protected disk, which replacing it would take, and never updates or deletes a resource outside the stack.
- No change is requested until a plan has been made without refusal and printed, and never by `plan`.
- A deletion is requested only if the latest list from the provider shows that nothing refers to the resource and that it isn't protected. This is checked before every deletion. It can't see what someone else does after that list was read.
- `apply` succeeds only if the provider then lists each declared name exactly once. This is checked on every run. That a run gets there is only tested.
- A resource counts as alterable in place exactly when the table above says so.
- The schedule releases a step only after the steps that it waits for have succeeded. Finding those steps is only tested.
- A request is sent only after its id has been saved in the journal. What the next run does with it is only tested.

## What's only tested
The real `main` runs against a fake provider that fails the test at any harmful call, with kills, power cuts, disk faults, and lost or late requests. That covers picking up after a crash, two runs at once, starting operations together, and that the requests are those of the plan. How far a replacement spreads is compared with a plain model on generated stacks. test/run.py runs the built program over a real socket on 2,000 resources. Nothing has been tried against a real cloud.
