# Cloud Stack Applier
`applier` builds the networks, disks, machines and load balancers that you describe in a file. It compares the file with what exists at a cloud provider, prints a plan, carries the plan out, and prints each resource's address. It alters a resource in place where it can, and replaces it where it has to. If a run is cut short, you run it again.

It talks to the provider over HTTP, as [PROVIDER.md](PROVIDER.md) describes. It hasn't been tried against a real cloud.

## Try it
From the top of the project, build the command and start the toy provider, which stops by itself after an hour. The build takes a few minutes, since it runs the proofs and the tests.

    stet release -o out/applier
    python3 demo/provider.py 8642 &
    export PROVIDER_URL=http://127.0.0.1:8642 PROVIDER_TOKEN=anything

`plan` only prints what would change. `apply` prints the same plan and carries it out, **without asking first**.

    out/applier plan demo/shop.json
    out/applier apply demo/shop.json

Now give the database a new image. That replaces `db` and hands its disk to the new machine. It also replaces `web1` and `web2`, which have the old address of `db`, and updates `front`.

    sed s/pg16/pg17/ demo/shop.json > /tmp/upgrade.json
    out/applier apply /tmp/upgrade.json

A new range for the network would replace the protected disk, so this plan is refused, and nothing changes.

    sed s,/16,/20, /tmp/upgrade.json > /tmp/new-range.json
    out/applier apply /tmp/new-range.json

The plan and the addresses go to standard output, and progress goes to standard error. The exit code is 0 for success, 1 for a [refused plan](#refusals), 2 for a mistake in the command, the file or the settings, and 3 for a [run that didn't finish](#if-a-run-doesnt-finish).

## The file
The file is JSON. It gives the name of a *stack*, which is a set of resources that are managed together, and then each resource by name. This is [demo/shop.json](demo/shop.json):

    {
      "stack": "shop",
      "resources": {
        "lan":   {"kind": "network", "cidr": "10.0.0.0/16"},
        "data":  {"kind": "disk", "network": "lan", "size_gb": 100, "protected": true, "exclusive": true},
        "db":    {"kind": "machine", "network": "lan", "image": "pg16", "size": "large", "disks": ["data"]},
        "web1":  {"kind": "machine", "network": "lan", "image": "shop-v1", "size": "small", "peers": ["db"]},
        "web2":  {"kind": "machine", "network": "lan", "image": "shop-v1", "size": "small", "peers": ["db"]},
        "front": {"kind": "load_balancer", "network": "lan", "port": 443, "backends": ["web1", "web2"]}
      }
    }

Names are made of letters, digits, `-` and `_`. `network` and `disks` name other resources. So do `peers` and `backends`, which stand for those resources' generated addresses. The three lists are optional, and their order makes no difference.

| `kind` | Changes in place | Forces a replacement |
|-|-|-|
| `network` | `mtu` (1500 by default) | `cidr` |
| `disk` | a larger `size_gb`, `protected` (false by default) | a smaller `size_gb`, `network` |
| `machine` | `size`, `disks` | `image`, `network`, `peers` |
| `load_balancer` | `backends` | `port`, `network` |

A replacement creates the new resource, moves its users over, and only then deletes the old one. So for a while two networks can have the same range, and two machines can have the same disk, unless it's [exclusive](#handing-a-disk-over).

**A resource that you drop from the file is deleted, and a replaced disk starts out empty.** To guard against both, give the disk `"protected": true`. A disk is protected if either the file or the provider says so, so it stays protected if you rename it or drop it.

Resources of other kinds, such as someone else's bucket, are never changed. What they refer to counts as used from outside the stack, and isn't deleted.

## If a run doesn't finish
Apply the same file again. Nothing is rolled back. An operation that fails isn't tried again in the same run, the steps that depend on it are skipped, and the rest go on.

Both commands begin by waiting for the stack's running operations. If a request of an earlier run is unaccounted for, they wait 60 seconds before that. They know of such requests from a *journal*, which is kept in `$XDG_STATE_HOME/applier`, or else in `~/.local/state/applier`.

That folder also has a lock for each stack name, so a second run on the same stack exits with 3. Runs from different machines or users don't lock each other out, and may each make a [copy](#copies-of-a-disk) of a resource. A run that sees a second copy at its end exits with 3. The next run removes that copy, unless its plan is refused.

## Replacing on request
To get a fresh resource although the file hasn't changed, name it to `plan` or `apply`. This goes on from the example above:

    out/applier apply /tmp/upgrade.json --replace web1

For this run the resource counts as one that can't be altered in place, so its replacement spreads and is carried out like any other. The plan shows `asked for  [forces replacement]` before its differences. Give the option once for each name. A name that the file doesn't declare exits with 2, and a resource that doesn't exist yet is simply created.

**The option isn't remembered.** After a run that was cut short, giving it again replaces whatever then has that name, even the new copy. Leaving it out may keep either copy, or be refused if they're disks, so give it again if the old one has to go.

The option never deletes a protected disk, or an attached one that [fits the file](#refusals). It lifts just two refusals: the one for an unattached copy of a disk, and the one for a larger disk.

## Handing a disk over
Give a disk `"exclusive": true` if two machines must never have it at once. Only one machine may then list it. The mark stays in the file: it isn't sent to the provider or shown in a plan, and changing it alone changes nothing.

When a plan gives such a disk to a machine, the *receiver*, while another machine of the stack has it, the *holder*, the disk is handed over. That happens when the machine is replaced, and when you move the disk. Each step waits for the one before to succeed:
1. The receiver is created or updated, without the disk.
2. The disk is detached from its holder.
3. It's attached to the receiver.

**The disk is unavailable between the detach and the attach.** What refers to the receiver waits for the attach, and so does the holder's deletion. The demo's upgrade shows these lines after the replacement of `db`, and its count ends with `1 to hand over`:

    < detach [data] from machine db (machine-3)
    > attach [data] to machine db

A receiver's disks move together, and operations on one machine go one at a time, in the plan's order. So machines can swap disks, though an attach may have to wait its turn. A handover replaces nothing, and protection doesn't stop it.

If a step fails between the detach and the attach, standard error has a line such as `left detached: data`. Apply the same file again to finish the handover. Applying the earlier file usually gives the disk back instead, but **not if the failed run also replaced another of that machine's disks.** That other disk then has two attached copies, so the earlier file is refused.

If another machine takes the disk during the run, the step that would attach it fails. If a race has left a spare copy of an unprotected disk or of its network, and that copy fits the file, it's deleted before the detach, since being attached may be all that tells the two apart.

## Refusals
A refused plan changes nothing, and the command exits with 1. The message gives one cause at a time, so you may see another once you've removed the first.

A disk *fits the file* if it's no larger than declared, and its network has the declared name and `cidr`.

| Refusal | The plan would | What to do |
|-|-|-|
| An attached copy | delete a copy of a disk that fits the file, and that a machine has attached. | Delete the unwanted copy at the provider. The message gives the ids of the disk's copies, or of its network's if the disk has no other. |
| An attached disk on request | delete an attached disk that fits the file, because `--replace` names the disk or its network. | If you do want the disk empty, apply a file in which no machine lists it, run `--replace` with that file, and then list the disk again. |
| A cycle | delete resources that were made to refer to each other by hand. | Remove one of the references at the provider. |
| A protected disk | replace or delete a protected disk. | First apply the file that has the disk, with only `protected` turned off. If it's a copy that isn't kept, delete it at the provider, or remove its protection both there and in the file. |
| Used from outside | delete something that a resource outside the stack refers to. | Remove that reference, or change the file so that the resource can stay. |
| Held outside | give an exclusive disk to a machine while one outside the stack has it. | Detach the disk from the outside machine. |
| A spare in the way | hand over an unprotected disk, but a spare copy of it or of its network can't be deleted first, since that deletion waits for a handover itself. | Delete the unwanted copy at the provider, or protect the disk. |
| An unattached copy | delete a disk that fits the file, and keep no copy of it that's attached or protected. | Delete the unwanted copy at the provider. The message gives the ids, as for an attached copy. To discard every copy, name the disk or its network with `--replace`. |
| A larger disk | replace an attached disk that fits the file but for being larger. | Raise `size_gb` to keep the disk, or name it with `--replace` to get an empty one. |

### Copies of a disk
A half-finished replacement or a race can leave several copies of a disk, and the command can't know which has your data. The refusals don't cover these cases, in which a disk is deleted unasked:
- An unattached copy gives way to an attached or protected one. So **check the plan's deletions if you've moved disks by hand.**
- A disk that was enlarged at the provider looks just like one that the file shrinks. It's replaced if no machine has it, or if it has a copy that fits. That finishes a shrink that was cut short, but a stale copy counts too. So **delete any stale copy before you enlarge a disk by hand.**

## Changes during a run
An update, a detach or an attach sends the resource's whole config. So it first checks a recent list, and fails with `it has changed since the plan was made` if the resource isn't as the plan and its earlier steps left it. `apply` then exits with 3. Look at the next plan before you apply it, since that puts the resource back as the file declares it. If it's an attach that fails, its disk is left detached.

The list arrives at most 2 seconds before the step's turn comes. A later change may be missed and overwritten, as while the request waits out a 429, or its operation is running.

## Rate limits
A call that gets a 429 is tried again for up to 5 minutes. A deletion, a detach or a request with an exclusive disk has to follow a list of the resources within 2 seconds, so it needs a provider that takes a call at least every 1.8 seconds, or allows a burst. Under a tighter limit such a step fails after those 5 minutes, and `apply` exits with 3. A handover then stops before its detach, unless the limit only tightens after it. Other creations and updates still get through.

## What's proved
The compiler proves the statements below for every input, and each says where its proof stops. The proofs are about what the command does with the file, the options and the provider's answers once it has read them. Reading them is only tested, including finding the references in another kind's `config`. That the provider keeps to PROVIDER.md is assumed.

**The plan**
- A resource counts as alterable in place exactly when the table of kinds under [The file](#the-file) says so.
- A replacement spreads as far as it has to, and no further. A name gets a new resource exactly when you give it to `--replace`, or it has none that can be altered in place, or its `network` or one of its `peers` gets a new one.
- If a name has several copies that could stay, one does. Which one is only tested, and another choice might have spread less, or avoided a refusal.
- Each declared name has one step that keeps, updates or creates its resource. That step asks for what the file declares, apart from exclusive disks. The rest of the stack is deleted, and nothing outside it is updated, deleted or has a disk detached. Whether a resource that stays needs an update is only tested.
- Such a step waits for the steps of what it refers to. A deletion waits for its replacement, and for the step of each resource that refers to it. Neither waits for anything else, except for steps of a handover.
- A name that's given to `--replace` gets a new resource, and every one that it had is deleted.
- A detach waits for the step that keeps, updates or creates its receiver, and a holder's deletion waits for the attach. The rest of a handover is only tested: that it's planned when it's needed, which disks each request leaves a machine with, and the other waits.
- A plan never deletes a protected disk, or creates anything under its name. Nor does it delete anything that's referred to from outside the stack.
- A plan never deletes a disk that fits the file and is attached when that plan is made, even on request.
- Unless `--replace` names it or its network, a plan deletes a disk that fits the file only if it keeps a copy that's attached or protected when that plan is made.
- A plan never deletes an attached disk that would fit the file but for being larger, unless `--replace` names that disk, or it has a copy that fits.
- A plan is refused if the file gives an exclusive disk to a machine that hasn't got it, while a machine outside the stack has it, unless the disk is being replaced.
- Otherwise a plan is refused only if it would have to delete one of these:
  - a protected disk
  - a disk that fits the file and is attached
  - a disk that fits the file and has no attached or protected copy that's kept, when `--replace` names neither it nor its network
  - an attached disk that would fit the file but for being larger, when `--replace` doesn't name it and it has no copy that fits
  - something that's used from outside the stack
  - resources that refer to each other
  - a spare copy of an unprotected exclusive disk, or of its network. It's only tested that this is refused just when the copy can't be deleted before a detach.
- Which refusal you see when several apply is only tested, and so is its message.

**Carrying it out**
- No change is requested until a plan has been made without refusal and printed, and never by `plan`. That same plan is carried out, once. That the printed text describes it is only tested.
- Each request is for one of that plan's steps, with its action, its resource and the declared settings. The ids and addresses that it refers to are only tested, and so is the machine that an attach goes to.
- A request is sent only after the provider has said that every operation which its step waits for has succeeded. Waiting for a detach or an attach is only tested.
- Whenever the run looks for steps to start, it picks every one that's ready, and none twice. For a detach that waits for a spare copy's deletion, being picked is only tested. It's also only tested that the run looks in time, and that the steps then run together.
- At most 16 requests for operations are sent together, and a pause between polls is under 2 seconds. The limit on other calls, and the time from poll to poll, are only tested. NOTES.md says when a poll can be late.
- A 429 uses up none of a call's tries. The pause that's chosen is at least what the provider asked for, and ends within 5 minutes of the call's first 429. A 429 never makes a call give up if the wait that it asks for ends within 4 minutes of the first. The waiting itself, and that a whole run gets through a rate limit, are only tested.

**After a crash**
- A request is sent only after its id has been saved in the journal, a file on your machine. The run removes the id only once every try has been turned away, or the provider has said whether the operation started. Which answers count as turning it away is only tested, and so is that an id which is still in doubt stays saved for the rest of the run.
- The next run keeps the journal until the provider knows every id in it, or 60 seconds have been waited. It then waits until none of the stack's operations is running, and only then reads the list that it plans from. That the journal reads back, and that the lock keeps a second run out, are only tested.

## What's checked at run time
It's proved that each check in this list is always made. That a run passes them is only tested.
- Each try of a deletion begins only if the latest list from the provider is at most 2 seconds old, and shows the resource unprotected, with nothing referring to it. That the age is counted from the list's arrival is only tested. The list can't show what someone does after that, as while a try is connecting or on its way, or what another stack's running operations are about to do.
- Each try of a request with an exclusive disk needs such a list too. It has to show that the machine has the disk already, or that none has. Finding a request's exclusive disks is only tested. Each try of a detach needs a list that's as recent.
- An update, a detach or an attach is sent only if the latest list shows its resource in the stack, under its name, and with the config that the run expects. That list is read after the steps that it waits for have ended. That the run expects what the plan and those steps left is only tested.
- `apply` succeeds only if the provider lists each declared name exactly once, in a list that was read after every operation that the run started had been seen to end. For a name that's given to `--replace`, it mustn't be a resource that had that name when the plan was made. That the same check compares each resource with the file is only tested.

The order of a file's resources, the order of deletions, and a cycle that a plan is refused for come from a library, and are checked on every call. A wrong one would stop the command with a panic, before any change. Nothing proves that planning never panics.

## What's only tested
The tests run the real `main` against a fake provider, which fails the test at any harmful call. They cover everything that's called only tested above, and these:
- Each resource is created once, despite kills, power cuts, disk faults, lost or late requests, and two runs at once.
- On generated stacks, what survives is compared with a plain model, and the printed lines are compared with the requests.
- Generated races check which copies are kept, and that what the file drops doesn't decide it.
- Random delays, rate limits and configs of other kinds check each try of a deletion or of a request that gives an exclusive disk, and that a run gets through.
- Generated handovers are compared with a model, and run under random steady limits. They're also cut short by failures and kills, to check that the same file finishes them with the same disks.
- Random changes by hand during a run check that no step overwrites them.
- Generated uses of `--replace` are compared with the model too. They're also cut short, and then run again with the option and without it.

Reading the file and the provider's answers has plain tests. test/run.py runs the built program over a real socket on 2,000 resources, with 1,000 disks handed over and 1,000 machines replaced on request, and beside 100,000 buckets.

To run the proofs and the tests, use `stet prove --thorough` and then `stet test --thorough --scripts`. [NOTES.md](NOTES.md) has the rules that must always hold, and the finer rules that this page leaves out.
