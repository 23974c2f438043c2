# Reviews

## 2027-01-07, at 1040869
I ran the built program against the demo's provider, with faults added, and found one bug.

### Bug: finishing a disk's move can delete the disk in use, and keep a stale copy
The file has a network `lan`, a disk `data` of 10 GB that's neither protected nor exclusive, and two machines, `a` and `b`.

1. Apply it to an empty account, with no machine listing `data`. The disk is disk-2.
2. Give `a` `"disks": ["data"]`, and run `apply --replace data`, with the provider failing the deletion of disk-2. It exits with 3. `a` now has disk-5, and writes to it. disk-2 is the copy that the user asked to be rid of.
3. Move `data` from `a` to `b` in the file, and apply it. The plan is right:

       ~ update machine a (machine-3)
           disks: [disk-5] -> []
       ~ update machine b (machine-4)
           disks: [] -> [disk-5]
       - delete disk data (disk-2)

   The provider takes the update of `a`, and answers 503 to every try for `b`. It exits with 3.
4. Apply the same file again, with the provider healthy.

**The right answer** is that `b` gets disk-5 and disk-2 is deleted, or else that the plan is refused. README.md says to run a command again if it's cut short. The file never dropped `data` or forced its replacement, and nobody detached it by hand, which is the only case that README.md warns of.

**The program** deletes disk-5 with its data, gives `b` the stale disk, and exits with 0. There's no warning:

    ~ update machine b (machine-4)
        disks: [] -> [disk-2]
    - delete disk data (disk-5)

The same happens if step 3 is stopped by Ctrl-C while `b` waits out a 429, or if both the update of `b` and the deletion fail. An exclusive disk survives the move. But it's lost too if step 3's file gives it to no machine, and that run's deletion of disk-2 fails.

### For the owner to decide
README.md or NOTES.md names each of these. I saw each one, and each could hurt a user.
- **A `--replace` that's cut short can be refused both with the option and without it.** Run `--replace lan` with a file that also attaches `data`, and have one machine's creation and the deletions fail. Both commands then exit with 1, until the user changes the file or deletes a disk by hand. The ticket says that giving the option again replaces whatever has the name. This goes with the open question in NOTES.md.
- **`--replace lan` deletes a disk that a failed handover has left detached.** It's refused while `db` has the unprotected disk. After `left detached: data` it goes ahead, exits with 0, and leaves `db` an empty disk.
- **A plain `apply` can undo a nearly finished `--replace`.** On the demo, let `--replace db` fail only at the update of `front`. The next `apply` hands the disk back to the old `db`, which may have been broken into, and deletes the new one. Its plan doesn't say that the old one is being kept.
- **A copy of a disk that's detached by hand is deleted** in favor of an older copy, even if it has the data.
- **An attached, unprotected disk that was enlarged at the provider is replaced by an empty one,** when the unchanged file is applied.
- **A deletion can go ahead on old news.** With a list that took 8 seconds to arrive, a disk that was protected during those seconds was deleted. So was a disk that another stack's running operation was about to attach. The demo's provider refuses neither.
- **A 429 for an unrelated resource prolongs a handover.** With `Retry-After: 30` on another machine's creation, the demo's disk stayed detached for 30 seconds, and not 0.3.

### Tried, with nothing found
- `--replace` in each position and spelling, with odd names. Files that are empty, cut short, doubled, linked or piped, or have repeated keys, nulls or odd ranges. Odd settings, and a full disk for the output.
- Other kinds' configs with escapes, lone surrogates, repeated keys and 5,000 levels.
- 18 bad answers, such as cut bodies and odd `Retry-After` headers, on each of the four calls. Signals during a handover. Two runs at once, with one lock and with two.
- 1,200 random histories of up to four applies, with edits, `--replace`, handovers and failed operations, against a provider that flags harmful calls. None was flagged. 50 reruns with the option were refused for an attached or protected disk, and no rerun without it. Five histories ran over my 45-second limit for a run, with a provider that ends operations at random, and finished when I ran them again.
- Planning 20,000 handovers took 0.7 s, applying 5,000 took 15 s, and `--replace db` beside 1,000,000 machines took 10 s.
