# Notes

## Open questions
None.

## Rules that must always hold
1. A resource is never deleted while the provider's latest list shows that another refers to it, even one outside my stack. No try of a deletion is sent unless a list that arrived at most 2 seconds before shows the resource unprotected, with nothing of any kind referring to it.
2. A plan that would replace or delete a protected disk is refused before any call changes anything.
3. Each resource that I declare ends up existing exactly once, however often a run was cut short. I may first have to choose between copies, by rule 13.
4. A resource is replaced only if I name it with `--replace` or it can't be altered in place, and a replacement spreads no further than it has to.
5. Nothing is changed that wasn't in the plan printed beforehand, and nothing outside my stack is changed at all.
6. An operation starts only after those that it depends on have succeeded, and independent ones run together, though a slow or waiting call may delay their starts.
7. An attached disk is never deleted unless my file drops it, or differs from it in a way that forces a replacement. `--replace` doesn't override that.
8. A provider that holds no call off for over 4 minutes with 429s only slows my run, and each resource still ends up existing exactly once. But where a steady limit is too tight for rules 1 and 9, they outrank this one, and a handover fails before its detach.
9. No request gives an exclusive disk to a machine while the provider's latest list shows another machine with it. Each try of one needs a list that arrived at most 2 seconds before.
10. A handover takes a disk from its holder only once its receiver exists.
11. However a handover was cut short, applying the same file finishes it, with the same disk, and each resource exactly once. Rule 13 may refuse it first.
12. When `apply` exits with 0, each resource that I named with `--replace` is a new one, and exists exactly once.
13. A disk that fits my file is deleted only for a copy that's attached or protected, unless `--replace` names it or its network.
14. An attached disk is never emptied just for being larger than declared, unless I name it or a copy that fits already exists.
15. No step overwrites a change that its list shows. An update, a detach or an attach fails unsent if its resource isn't as the plan and its earlier steps left it, by a list that arrived at most 2 seconds before its turn came.

## Other rules

### Plans and refusals
- If several refusals apply, only the first is given. README.md has their names. First comes an attached copy or an attached disk on request, disk by disk, and then a cycle. Next, each deletion in turn is checked for a protected disk, and then for use from outside. Then come held outside, a spare in the way, an unattached copy and a larger disk. But if `--replace` reaches a disk that's both protected and attached, it's refused as protected.
- The refusal for an attached copy applies even if the machine or the network is outside the stack. It applies to a disk's only copy too, if that's on a copy of its network that isn't kept. No refusal calls a copy the spare.
- If a name has several resources that fit, one is kept and the rest are deleted. A protected disk comes first, and then a larger one. Other copies are judged along with what's tied to them, and the first of these decides: something there is protected or used from outside the stack, it has more disks, more resources, more that refer to it, or it's older. A resource that the file drops, or declares as another kind, doesn't count, except that a disk which it has attached is in use.
- For rule 14, any copy in the stack that fits the file will do, even if `--replace` names its network, so that it's replaced too.
- `--replace` keeps none of a name's copies. The plan shows the differences from the oldest, and counts the others as deletions.
- If a run with `--replace` is cut short after it has attached a new disk, rule 7 covers that disk too. So naming it or its network again is refused. Without the option the run finishes, unless an old copy of the disk is left and preferred, which is the refusal for an attached copy. If it's cut short while both copies fit and no machine has either, leaving the option out is refused by rule 13.
- A resource of another kind inside the stack makes both commands exit with 3, with its id and kind, and stops a run that it turns up in. So does a malformed resource of the four kinds, anywhere in the account. A file that declares another kind exits with 2.

### Handovers
- An update's `disks` line shows the machine as the plan's earlier steps leave it, so a disk that's detached later is on both sides. The lines of a creation or a replacement show all the declared disks.
- If an operation on a machine fails or is skipped, the later ones on that machine are skipped, since each sends its whole config and builds on the one before. So in a ring or a chain of moves, one failure can leave another handover's disk detached.
- A receiver's old copy is deleted only after the attach, even if it isn't a holder. Holders' ids are sorted as text.
- If a machine already has an exclusive disk, keeping it is neither a handover nor refused, whoever else has it.
- A disk is `left detached` once all of its holders have lost it. A run that stops, without seeing its operations end, says `possibly left detached` if the detaches may have been sent.

### Lists
- A request needs no list, one list, or a fresh list for each try. A list is fresh for 2 seconds after it arrives.
  - A creation with no exclusive disk needs none.
  - An update that isn't a detach and has no exclusive disk is judged once, as its turn comes. Creations that are ready with it wait for that list.
  - A deletion, a detach and any request with an exclusive disk need a fresh list for each try, even if the machine only keeps that disk. After two 429s, such a request is sent a second after its list, so that they don't compete for the same turn. After more it leaves 1.9 seconds, or 1.81 if it's a detach. If its list takes over 2 seconds to parse, the run stops.
- For rule 15, a resource has changed if it's gone, or has another config, `stack` or `name`, even if it's now as declared.
- If a list rules out a request's next try, but an earlier try may have started it, the provider is asked. One that has started is seen through. Otherwise the step fails, and the request stays unaccounted for.

### Calls
- A try of a call gets 10 seconds, and calls aren't paced. The pause between tries starts at 250 ms and doubles up to 4 seconds. It's up to half as long again after a 429, and up to half shorter after anything else. A server error's Retry-After is heeded too, up to 84 seconds in all for a call. A wait of over 10 seconds after a 429 is announced on standard error.
- A call is given up when a try ends, by the pause that would follow. So a request whose fresh list is held off too still gets its next try, even if that's then past the 5 minutes, as rule 8 needs. A request that's given up on a 429 fails its step, unless an earlier try may have started it. Any other call that's given up stops the run at once, and leaves its operations for the next. So does a 408 or 499 to a request, since a gateway may send those after passing the request on.
- An operation is polled for as long as it takes, at least every 2 seconds, unless a slow or waiting call delays the poll. There's no limit on how many run at once, but at most 16 calls are open.
