# Notes

## Open questions
- **Which provider?** SPEC.md names none, so PROVIDER.md defines a small API. It has the usual awkward parts: names aren't unique, ids and addresses are generated, and a request that got no answer may still take effect. The command assumes that this happens within 60 seconds or never.
- **May the old and the new resource overlap?** A replacement creates the new one, moves its users over, and only then deletes the old one. So for a while two machines can have the same disk, and two networks the same range. A provider that forbids this would reject the create, and the old resource would stay.
- **Does protection also stop a plain deletion?** SPEC.md only speaks of replacing. It does here, since renaming a disk or dropping it from the file loses the same data.

## Rules that must always hold
1. A resource is never deleted while another still refers to it, even one outside my stack.
2. A plan that would replace or delete a protected disk is refused before any call changes anything.
3. Each resource that I declare ends up existing exactly once, however often a run was cut short.
4. A resource is replaced only if it can't be altered in place, and a replacement spreads no further than it has to.
5. Nothing is changed that wasn't in the plan printed beforehand, and nothing outside my stack is changed at all.
6. An operation starts only after those that it depends on have succeeded, and independent ones run together.
