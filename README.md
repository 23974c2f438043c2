# Cloud Stack Applier
`applier` builds the networks, disks, machines and load balancers that a file declares. It compares the file with an HTTP provider ([PROVIDER.md](PROVIDER.md)), prints a plan, carries it out with independent operations side by side, and prints the addresses. If it's cut short, run it again.

## Try it
    stet release -o out/applier
    python3 demo/provider.py 8642 &
    export PROVIDER_URL=http://127.0.0.1:8642 PROVIDER_TOKEN=anything

    out/applier plan demo/shop.json     # only prints the plan
    out/applier apply demo/shop.json    # doesn't ask before it goes ahead

    sed s/pg16/pg17/ demo/shop.json > /tmp/shop.json
    out/applier apply /tmp/shop.json    # replaces db and hands it the disk, replaces web1 and web2, and updates front

    sed s,/16,/20, demo/shop.json > /tmp/shop.json
    out/applier apply /tmp/shop.json    # refused: a new network would replace the protected disk

Progress goes to standard error. The exit code is 1 for a refused plan, 2 for a mistake in the command, the file or the settings, and 3 for a run that didn't finish.

## The file
It's JSON, with the stack's name and its resources by name, as in [demo/shop.json](demo/shop.json). Names are made of letters, digits, `-` and `_`.

| `kind` | Changes in place | Forces a replacement |
|-|-|-|
| `network` | `mtu` (1500 by default) | `cidr` |
| `disk` | a larger `size_gb`, `protected` (false by default) | a smaller `size_gb`, `network` |
| `machine` | `size`, `disks` | `image`, `network`, `peers` |
| `load_balancer` | `backends` | `port`, `network` |

`network` and `disks` name other resources. So do `peers` and `backends`, which stand for those resources' generated addresses. The three lists are optional.

Resources of other kinds, such as someone else's bucket, are never changed. What they refer to counts as used from outside the stack, and isn't deleted.

A resource that's dropped from the file is deleted, and a replaced disk starts out empty. To replace or delete a protected disk, first apply the file with only `protected` turned off.

A half-finished replacement or a race can leave several copies of a disk, and the command can't know which has your data. A copy *fits the file* if it's no larger than declared, and its network has the declared name and `cidr`. A plan that would delete such a copy is refused if a machine has it attached. It's also refused if the copy that would be kept is neither attached nor protected, or if none would be kept, unless `--replace` names the disk or its network. The message gives the ids of the disk's copies, or else of its network's. Delete the unwanted one at the provider, and run it again. An unattached copy does give way to an attached or protected one, so check the plan's deletions if you've moved disks by hand.

A disk that was enlarged at the provider looks just like one that the file shrinks. So a plan is refused if it would replace an attached disk that fits the file but for being larger. Raise `size_gb` to keep the disk, or name it with `--replace` to get an empty one. A larger disk is still replaced unasked if no machine has it, or if it has a copy that fits. That finishes a shrink that was cut short, but a stale copy counts too, so delete any before you enlarge a disk by hand.

## Handovers
Give a disk `"exclusive": true` if two machines must never have it at once. Only one machine may then list it. The mark stays in the file: it isn't sent to the provider or shown in a plan, and changing it alone changes nothing.

When a plan gives such a disk to a machine, the *receiver*, while another machine of the stack has it, the *holder*, the disk is handed over. That happens when the machine is replaced, and when you move the disk. Each step waits for the one before to succeed:
1. The receiver is created or updated, without the disk.
2. The disk is detached from its holder.
3. It's attached to the receiver.

**The disk is unavailable between the detach and the attach.** What refers to the receiver waits for the attach, and so does the holder's deletion. The demo's upgrade shows these lines after the replacement of `db`, and its count ends with `1 to hand over`:

    < detach [data] from machine db (machine-3)
    > attach [data] to machine db

A receiver's disks move together, and operations on one machine go one at a time, in the plan's order. So machines can swap disks, though an attach may have to wait its turn. A handover replaces nothing, and protection doesn't stop it.

Nothing is rolled back. If a step fails in between, standard error has a line such as `left detached: data`. Apply the same file again to finish, or the earlier one to give the disk back.

A plan is refused if it would give an exclusive disk to a machine while one outside the stack has it. If another machine takes it during the run, the step that would attach it fails. If a race has left a spare copy of an unprotected disk or of its network, that's deleted before the detach, and the plan is refused if it can't be.

## Replacing on request
To get a fresh resource although the file hasn't changed, name it to `plan` or `apply`:

    out/applier apply demo/shop.json --replace web1

For this run it counts as one that can't be altered in place, so its replacement spreads and is carried out like any other. The plan shows `asked for  [forces replacement]` before its differences. Give the option once for each name. A name that the file doesn't declare exits with 2, and a resource that doesn't exist yet is simply created.

**The option isn't remembered.** After a run that was cut short, giving it again replaces whatever then has that name, even the new copy. Leaving it out may keep either copy, or be refused if they're disks, so give it again if the old one has to go.

It lifts only the two refusals above that mention it. It never deletes an attached disk that fits the file, so naming such a disk or its network is refused. If you do want that disk empty, apply a file in which no machine lists it, run `--replace` with that file, and then list the disk again.

## Changes during a run
An update, a detach or an attach sends the resource's whole config. So it first checks a recent list, and fails with `it has changed since the plan was made` if the resource isn't as the plan and its earlier steps left it. `apply` then exits with 3. Look at the next plan before you apply it, since that puts the resource back as the file declares it. If it's an attach that fails, its disk is left detached.

The list arrives at most 2 seconds before the step's turn comes. A later change may be missed and overwritten, as while the request waits out a 429, or its operation is running.

## Rate limits
A call that gets a 429 is tried again for up to 5 minutes. A deletion, a detach or a request with an exclusive disk has to follow a list of the resources within 2 seconds, so it needs a provider that takes a call at least every 1.8 seconds, or allows a burst. Under a tighter limit such a step fails after those 5 minutes, and `apply` exits with 3. A handover then stops before its detach, unless the limit only tightens after it. Other creations and updates still get through.

## What's proved
The proofs are about what the command does with the file, the options and the provider's answers once it has read them. Reading them is only tested, including finding the references in another kind's `config`. That the provider keeps to PROVIDER.md is assumed.

**The plan**
- A resource counts as alterable in place exactly when the table above says so.
- A replacement spreads as far as it has to, and no further. A name gets a new resource exactly when you give it to `--replace`, or it has none that can be altered in place, or its `network` or one of its `peers` gets a new one.
- If a name has several copies that could stay, one does. Which one is only tested, and another choice might have spread less, or avoided a refusal.
- Each declared name has one step that keeps, updates or creates its resource. That step asks for what the file declares, apart from exclusive disks. The rest of the stack is deleted, and nothing outside it is updated, deleted or has a disk detached. Whether a resource that stays needs an update is only tested.
- Such a step waits for the steps of what it refers to. A deletion waits for its replacement, and for the step of each resource that refers to it. Neither waits for anything else, except for steps of a handover.
- A name that's given to `--replace` gets a new resource, and every one that it had is deleted.
- A detach waits for the step that keeps, updates or creates its receiver, and a holder's deletion waits for the attach. The rest of a handover is only tested: that it's planned when it's needed, which disks each request leaves a machine with, and the other waits.
- A plan never deletes a protected disk, or creates anything under its name. Nor does it delete anything that's referred to from outside the stack.
- A plan never deletes a disk that fits the file and is attached when that plan is made, even on request.
- Unless `--replace` names it or its network, a plan deletes a disk that fits the file only if it keeps a copy that's attached or protected when that plan is made.
- A plan never deletes an attached disk that would fit the file but for being larger, unless `--replace` names that disk, or it has a copy that fits.
- A plan is refused if the file gives an exclusive disk to a machine that hasn't got it, while a machine outside the stack has it, unless the disk is being replaced.
- Otherwise a plan is refused only if it would have to delete one of these:
  - a protected disk, or a disk that the three rules on fitting the file keep
  - something that's used from outside the stack
  - resources that refer to each other
  - a spare copy of an unprotected exclusive disk, or of its network. It's only tested that this is refused just when the copy can't be deleted before a detach.

**Carrying it out**
- No change is requested until a plan has been made without refusal and printed, and never by `plan`. That same plan is carried out, once. That the printed text describes it is only tested.
- Each request is for one of that plan's steps, with its action, its resource and the declared settings. The ids and addresses that it refers to are only tested, and so is the machine that an attach goes to.
- A request is sent only after the provider has said that every operation which its step waits for has succeeded. Waiting for a detach or an attach is only tested.
- Whenever the run looks for steps to start, it picks every one that's ready, and none twice. For a detach that waits for a spare copy's deletion, being picked is only tested. It's also only tested that the run looks in time, and that the steps then run together.
- At most 16 requests for operations are sent together, and a pause between polls is under 2 seconds. The limit on other calls, and the time from poll to poll, are only tested. NOTES.md says when a poll can be late.
- A 429 uses up none of a call's tries. The pause that's chosen is at least what the provider asked for, and ends within 5 minutes of the call's first 429. A 429 never makes a call give up if the wait that it asks for ends within 4 minutes of the first. The waiting itself, and that a whole run gets through a rate limit, are only tested.

**After a crash**
- A request is sent only after its id has been saved in the journal, a file on your machine. The run removes the id only once every try has been turned away, or the provider has said whether the operation started. Which answers count as turning it away is only tested, and so is that an id which is still in doubt stays saved for the rest of the run.
- The next run keeps the journal until the provider knows every id in it, or 60 seconds have been waited. It then waits until none of the stack's operations is running, and only then reads the list that it plans from. That the journal reads back, and that the lock keeps a second run out, are only tested.

## What's checked at run time
It's proved that the first four checks are always made. That a run passes them is only tested.
- Each try of a deletion begins only if the latest list from the provider is at most 2 seconds old, and shows the resource unprotected, with nothing referring to it. That the age is counted from the list's arrival is only tested. The list can't show what someone does after that, as while a try is connecting or on its way, or what another stack's running operations are about to do.
- Each try of a request with an exclusive disk needs such a list too. It has to show that the machine has the disk already, or that none has. Finding a request's exclusive disks is only tested. Each try of a detach needs a list that's as recent.
- An update, a detach or an attach is sent only if the latest list shows its resource in the stack, under its name, and with the config that the run expects. That list is read after the steps that it waits for have ended. That the run expects what the plan and those steps left is only tested.
- `apply` succeeds only if the provider lists each declared name exactly once, in a list that was read after every operation that the run started had been seen to end. For a name that's given to `--replace`, it mustn't be a resource that had that name when the plan was made. That the same check compares each resource with the file is only tested.
- The order of a file's resources, the order of deletions, and a cycle that a plan is refused for come from a library, and are checked on every call. A wrong one would stop the command with a panic, before any change. Nothing proves that planning never panics.

## What's only tested
The real `main` runs against a fake provider that fails the test at any harmful call, with kills, power cuts, disk faults, and lost or late requests. That covers each resource being created once however a run was cut short, two runs at once, and the jobs named above. On generated stacks, what survives is compared with a plain model, and the printed lines with the requests. Generated races check which copies are kept, and that what the file drops doesn't decide it. Drawn delays, rate limits and configs of other kinds check each try of a deletion or of a request that gives an exclusive disk, and that a run gets through. Generated handovers are compared with a model, run under drawn steady limits, and cut short by failures and kills, to check that the same file finishes them with the same disks. Drawn changes by hand during a run check that no step overwrites them. Generated uses of `--replace` are compared with the model too, and cut short, and then run again with the option and without it. Reading the file and the provider's answers has plain tests. test/run.py runs the built program over a real socket on 2,000 resources, with 1,000 disks handed over and 1,000 machines replaced on request, and beside 100,000 buckets. Nothing has been tried against a real cloud.
