# Reviews

## 2027-01-07, at 1040869
I ran the built program against the demo's provider, with faults added, and found one bug.

### Bug: finishing a disk's move can delete the disk in use, and keep a stale copy
The file has a network `lan`, a disk `data` of 10 GB that's neither protected nor exclusive, and two machines, `a` and `b`.

1. Apply it to an empty account, with no machine listing `data`. The disk is disk-2.
2. Give `a` `"disks": ["data"]`, and run `apply --replace data`, with the provider failing the deletion of disk-2. It exits with 3. `a` now has disk-5, and writes to it. disk-2 is the copy that the user asked to be rid of.
3. Move `data` from `a` to `b` in the file, and apply it. The plan is right:

       ~ update machine a (machine-3)
           disks: [disk-5] -> []
       ~ update machine b (machine-4)
           disks: [] -> [disk-5]
       - delete disk data (disk-2)

   The provider takes the update of `a`, and answers 503 to every try for `b`. It exits with 3.
4. Apply the same file again, with the provider healthy.

**The right answer** is that `b` gets disk-5 and disk-2 is deleted, or else that the plan is refused. README.md says to run a command again if it's cut short. The file never dropped `data` or forced its replacement, and nobody detached it by hand, which is the only case that README.md warns of.

**The program** deletes disk-5 with its data, gives `b` the stale disk, and exits with 0. There's no warning:

    ~ update machine b (machine-4)
        disks: [] -> [disk-2]
    - delete disk data (disk-5)

The same happens if step 3 is stopped by Ctrl-C while `b` waits out a 429, or if both the update of `b` and the deletion fail. An exclusive disk survives the move. But it's lost too if step 3's file gives it to no machine, and that run's deletion of disk-2 fails.

### For the owner to decide
README.md or NOTES.md names each of these. I saw each one, and each could hurt a user.
- **A `--replace` that's cut short can be refused both with the option and without it.** Run `--replace lan` with a file that also attaches `data`, and have one machine's creation and the deletions fail. Both commands then exit with 1, until the user changes the file or deletes a disk by hand. The ticket says that giving the option again replaces whatever has the name. This goes with the open question in NOTES.md.
- **`--replace lan` deletes a disk that a failed handover has left detached.** It's refused while `db` has the unprotected disk. After `left detached: data` it goes ahead, exits with 0, and leaves `db` an empty disk.
- **A plain `apply` can undo a nearly finished `--replace`.** On the demo, let `--replace db` fail only at the update of `front`. The next `apply` hands the disk back to the old `db`, which may have been broken into, and deletes the new one. Its plan doesn't say that the old one is being kept.
- **A copy of a disk that's detached by hand is deleted** in favor of an older copy, even if it has the data.
- **An attached, unprotected disk that was enlarged at the provider is replaced by an empty one,** when the unchanged file is applied.
- **A deletion can go ahead on old news.** With a list that took 8 seconds to arrive, a disk that was protected during those seconds was deleted. So was a disk that another stack's running operation was about to attach. The demo's provider refuses neither.
- **A 429 for an unrelated resource prolongs a handover.** With `Retry-After: 30` on another machine's creation, the demo's disk stayed detached for 30 seconds, and not 0.3.

### Tried, with nothing found
- `--replace` in each position and spelling, with odd names. Files that are empty, cut short, doubled, linked or piped, or have repeated keys, nulls or odd ranges. Odd settings, and a full disk for the output.
- Other kinds' configs with escapes, lone surrogates, repeated keys and 5,000 levels.
- 18 bad answers, such as cut bodies and odd `Retry-After` headers, on each of the four calls. Signals during a handover. Two runs at once, with one lock and with two.
- 1,200 random histories of up to four applies, with edits, `--replace`, handovers and failed operations, against a provider that flags harmful calls. None was flagged. 50 reruns with the option were refused for an attached or protected disk, and no rerun without it. Five histories ran over my 45-second limit for a run, with a provider that ends operations at random, and finished when I ran them again.
- Planning 20,000 handovers took 0.7 s, applying 5,000 took 15 s, and `--replace db` beside 1,000,000 machines took 10 s.

## 2027-01-07, at 2a01ac3
This second review looked at what the first didn't: steady rate limits, accounts that races left, and changes by hand between the plan and its steps. I ran the built program against the demo's provider, with faults added, and found three bugs. The code hasn't changed, so the first review's bug is still open too.

### Bug 1: after a race, running the same file again deletes a disk's only copy
The file has a network `lan`, and on it a machine `web` and three unprotected disks, `archive`, `tmp1` and `tmp2`. No machine lists a disk.

1. Apply it to an empty account twice at once, from two state folders, so that each run creates a `lan`. The provider fails the creation of `archive` and `web` on the second. Now network-1 has the whole stack, with `archive` as disk-3, and network-2 has spare copies of `tmp1` and `tmp2`.
2. Drop `tmp1` and `tmp2` from the file, and apply it. The plan is right: it only deletes those four disks and network-2. The provider fails the deletions of the two disks on network-2. It exits with 3.
3. Apply the same file again, with the provider healthy.

**The right answer** is to finish step 2's plan, by deleting network-2 and its two disks. `archive` and `web` each exist once, just as declared, so rule 4 forbids replacing them. README.md says to run a command again if it's cut short.

**The program** keeps network-2, which has nothing that the file declares. It deletes the only `archive` with its data, and exits with 0:

    * replace disk archive
        network: network-1 -> network-2  [forces replacement]
    * replace machine web
        network: network-1 -> network-2  [forces replacement]
    - delete disk archive (disk-3)
    - delete machine web (machine-4)
    - delete network lan (network-1)

If `web` has `archive` attached, step 3 is refused instead. But the message says of disk-3, "Its network is a spare copy, so delete the unwanted copy at the provider", which points the user at the network in use.

The choice does follow the ranking in NOTES.md. But README.md only warns of losing one of several copies of a disk. Unlike in the first review's bug, this disk has no other copy, and nothing is detached.

### Bug 2: at 50 calls a minute, a handover takes the disk away and never attaches it
The provider takes one call every 1.2 seconds, with no burst, and answers the rest with a 429. It makes no difference whether that has a `Retry-After`. Start from the demo's stack, and apply the upgrade to pg17.

**The right answer** is a slower run that exits with 0, by rule 8, since this provider takes any call that comes 1.2 seconds after the last that it took. Rule 9 can be kept too: by hand, I read the list and sent the attach 1.3 seconds later, and it was accepted.

**The program** creates the new `db` and detaches `data`. For the next 5 minutes its lists are answered, and every try of the attach gets a 429. It exits with 3 after 316 seconds:

    attach [data] to machine db: failed: slow down
    left detached: data

Neither remedy in README.md works under that limit, which rule 11 also rules out. With the disk left detached, the same file and the earlier file each failed after 304 seconds, and no machine had the disk.

Deleting a stack's only machine fails too, after 5 minutes. Both failures also happen at one call every 1.5 seconds, and neither at one a second.

### Bug 3: a step undoes a change that was made after the plan, including a disk's protection
Operations take 3 seconds here, and the change is made at the provider while the run's first one is under way.

- The file changes the `mtu` of `lan`, and grows the unprotected disk `data` from 10 to 20 GB. Someone protects `data` while `lan` is being updated. The plan's only line for the disk is `size_gb: 10 -> 20`. **The program** also turns its protection off, and exits with 0.
- The file moves the exclusive disk `data` from `a` to a new machine `b`. While `b` is being created, someone resizes `a` and attaches another stack's disk to it. The plan's only line for `a` is `detach [data]`. **The program** also takes the other disk off `a`, puts its size back, and exits with 0.

**The right answer** is to leave those changes alone, or to fail the step. Rule 5 says that nothing is changed that wasn't in the plan, and the handover's ticket says that a detach changes only the machine's `disks`. This is the least of the three, since the next `apply` would undo the same changes. But that one would print them, and here the user is never told.

### For the owner to decide
README.md or NOTES.md names the rule behind each of these. I saw each one, and each leaves the demo's database without its disk.
- **A detach goes ahead even when no attach could follow it.** Beside 2,000,000 buckets, the list took over 2 seconds to parse. The upgrade detached `data` and stopped, and then both the same file and the earlier one stopped too. It worked beside 1,000,000. The upgrade is also stranded by a limit of one call every 2 seconds, where rules 8 and 9 can't both be kept.
- **The earlier file doesn't always give the disk back.** Give `db` a second, unprotected disk `wal`. Upgrade `db` and shrink `wal` in one file, and let the attach fail. After `left detached: data`, the earlier file is refused, since both copies of `wal` are attached.

### Tried, with nothing else found
- Other rate limits, with and without `Retry-After`: one or two calls a second, one every 1 to 3 seconds with bursts of 5 to 20, and windows from 2 calls in 5 seconds to 60 in a minute. The demo's upgrade got through each. Replacing 40 machines got through each that I tried it with.
- 4,000 random accounts, most of them seeded with spare copies, and some with an outsider. 1,500 plans were refused at the start, and I didn't judge those. Each of the other 2,500 was applied cleanly, and then from the same start with failed operations and reruns. No call was harmful, and no rerun was refused. One lost a disk, which led to bug 1. In 14, a rerun kept a different copy of something other than a disk.
- A connection that closes on a request, followed by a 403, a 409 or a long 429. Redirects, 501 and 507 in answer to a request. The journal was kept each time. A `PROVIDER_URL` with a path works.
