# Notes

## Open questions
None.

## Rules that must always hold
1. A resource is never deleted while the provider's latest list shows that another refers to it, even one outside my stack. No try of a deletion is sent unless a list that arrived at most 2 seconds before shows the resource unprotected, with nothing of any kind referring to it.
2. A plan that would replace or delete a protected disk is refused before any call changes anything.
3. Each resource that I declare ends up existing exactly once, however often a run was cut short. I may first have to choose between copies, by rule 13.
4. A resource is replaced only if I name it with `--replace` or it can't be altered in place, and a replacement spreads no further than it has to.
5. Nothing is changed that wasn't in the plan printed beforehand, and nothing outside my stack is changed at all.
6. An operation starts only after those that it depends on have succeeded, and independent ones run together, though a slow or waiting call may delay their starts.
7. An attached disk is never deleted unless my file drops it, or differs from it in a way that forces a replacement. `--replace` doesn't override that.
8. A provider that holds no call off for over 4 minutes with 429s only slows my run, and each resource still ends up existing exactly once. But where a steady limit is too tight for rules 1 and 9, they outrank this one, and a handover fails before its detach.
9. No request gives an exclusive disk to a machine while the provider's latest list shows another machine with it. Each try of one needs a list that arrived at most 2 seconds before.
10. A handover takes a disk from its holder only once its receiver exists.
11. However a handover was cut short, applying the same file finishes it, with the same disk, and each resource exactly once. Rule 13 may refuse it first.
12. When `apply` exits with 0, each resource that I named with `--replace` is a new one, and exists exactly once.
13. A disk that fits my file is deleted only for a copy that's attached or protected, unless `--replace` names it or its network.
14. An attached disk is never emptied just for being larger than declared, unless I name it or a copy that fits already exists.
15. No step overwrites a change that its list shows. An update, a detach or an attach fails unsent if its resource isn't as the plan and its earlier steps left it, by a list that arrived at most 2 seconds before its turn came.

## Other rules
- PROVIDER.md is the provider's API.
- A replacement creates the new resource, moves its users over, and only then deletes the old one. So for a while two networks can have the same range, and two machines the same disk, unless it's exclusive.
- An update's `disks` line shows the machine as the plan's earlier steps leave it, so a disk that's detached later is on both sides. The lines of a creation or a replacement show all the declared disks.
- Operations on one machine go one at a time. If one fails or is skipped, the later ones are skipped, since each sends the machine's whole config and builds on the one before. So in a ring or a chain of moves, one failure can leave another handover's disk detached.
- After a race, being attached may be all that tells an unprotected disk from a spare copy, or its network from one. So to keep rule 11, its detach waits until the spares that fit the file are deleted. If such a deletion has to wait for a handover itself, the plan is refused. That comes after all other refusals but those of rules 13 and 14.
- A receiver's old copy is deleted only after the attach, even if it isn't a holder. Holders' ids are sorted as text.
- If a machine already has an exclusive disk, keeping it is neither a handover nor refused, whoever else has it. Its updates still need a fresh list, since they'd give the disk back if someone had moved it.
- A disk is `left detached` once all of its holders have lost it. A run that stops, without seeing its operations end, says `possibly left detached` if the detaches may have been sent.
- A plan is also refused if it would delete something that's used from outside the stack, or resources that were made to refer to each other by hand.
- A resource of another kind inside the stack makes both commands exit with 3, with its id and kind, and stops a run that it turns up in. So does a malformed resource of the four kinds, anywhere in the account. A file can't declare other kinds.
- A disk is protected if either the file or the provider says so. That also stops a plain deletion, as when it's renamed or dropped from the file.
- If a name has several resources that fit, one is kept and the rest are deleted. A protected disk comes first, and then a larger one. Other copies are judged along with what's tied to them, and the first of these decides: something there is protected or used from outside the stack, it has more disks, more resources, more that refer to it, or it's older. A resource that the file drops, or declares as another kind, doesn't count, except that a disk which it has attached is in use.
- The refusal for an attached copy of a disk, which README.md describes, comes before any other, and names one disk at a time. The machine and the network may be outside the stack. It applies to a disk's only copy too, if that's on a copy of its network that isn't kept.
- The refusals of rules 13 and 14 come last, in that order, and name one disk at a time. Rule 13's and the one for an attached copy give the ids of the disk's copies, or of its network's if the disk has no other. No refusal calls a copy the spare.
- For rule 14, any copy in the stack that fits the file will do, even if `--replace` names its network, so that it's replaced too.
- `--replace` keeps none of a name's copies. The plan shows the differences from the oldest, and counts the others as deletions.
- If a run with `--replace` is cut short after it has attached a new disk, rule 7 covers that disk too. So naming it or its network again is refused. Without the option the run finishes, unless an old copy of the disk is left and preferred, which is the refusal for an attached copy. If it's cut short while both copies fit and no machine has either, leaving the option out is refused by rule 13.
- If `--replace` reaches a disk that's both protected and attached, the refusal is the one for a protected disk.
- If a copy that isn't kept is protected, the plan is refused until someone removes that copy, or its protection both at the provider and in the file.
- If a deletion, a detach or a request with an exclusive disk may not be tried again, but an earlier try may have started it, the provider is asked. One that has started is seen through. Otherwise the step fails, and the request stays unaccounted for.
- If a list takes over 2 seconds to parse, it can't allow any deletion, detach or request with an exclusive disk, and the run stops.
- A failed operation isn't tried again in the same run. What depends on it is skipped, and the rest goes on. Nothing is rolled back.
- A try of a call gets 10 seconds, and calls aren't paced.
- The pause between tries starts at 250 ms and doubles up to 4 seconds. It's up to half as long again after a 429, and up to half shorter after anything else. A server error's Retry-After is heeded too, up to 84 seconds in all for a call. A wait of over 10 seconds after a 429 is announced on standard error.
- A request that's given up on a 429 fails its step, unless an earlier try may have started it. Any other call that's given up stops the run.
- Giving up is decided when a try ends, by the pause that would follow. So a deletion whose list is held off too still gets its next try, even if that's then past the 5 minutes, as rule 8 needs. So does a detach, or a request with an exclusive disk.
- For rule 15, a resource has changed if it's gone, or has another config, `stack` or `name`, even if it's now as declared. An update with no exclusive disk is judged once, as its turn comes. Creations that are ready with it wait for that list.
- Each try of a detach needs a list that arrived at most 2 seconds before, as its attach will.
- A request that needs such a list and has had two 429s is sent a second after its list, so that they don't compete for the same turn. After more 429s it leaves 1.9 seconds, or 1.81 if it's a detach.
- If the provider still doesn't answer after the retries, the run stops at once, and leaves its operations for the next. A 408 or 499 to a request stops it too, since a gateway may send those after passing the request on.
- An operation is polled for as long as it takes, at least every 2 seconds, unless a slow or waiting call delays the poll. There's no limit on how many run at once, but at most 16 calls are open.
- Both commands first wait for the stack's running operations. If a request of an earlier run is unaccounted for, they wait 60 seconds before that.
- The journal and a lock for each stack name are in `$XDG_STATE_HOME/applier`, or else `~/.local/state/applier`. A second run on the same stack exits with 3.
- Runs from different machines or users don't lock each other out, and may make a second copy of a resource. A run that sees one at its end exits with 3, and the next removes it, unless rule 7 or 13 refuses that.
- The order of `disks`, `peers` and `backends` makes no difference.
