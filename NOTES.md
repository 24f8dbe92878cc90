# Notes

## Open questions about the spec

1. **How long is a report fresh?** The spec doesn't say. Here it's 30 minutes, and an apartment's
   later word on the same service replaces its earlier one. So if the boiler dies just after someone
   reported hot water, it isn't blamed until they report again or the 30 minutes are up.
2. **How much may a tenant infer?** Questions depend on the neighbors' answers, and so does the answer
   to "is it just my apartment?". A tenant is told only a verdict and what to try next, with no
   apartment, part, count, time or incident. Someone who knows that they share a pipe with a single
   neighbor can still guess how that neighbor is doing. Hiding that would take the verdict away.
3. **Is weak service "working"?** Here it's enough to stop a part being blamed for a total outage,
   but the part can still be blamed for a partial one.

## Rules that must always hold

1. I'm never sent to a shared part for a total outage while a fresh report shows service working
   downstream of it.
2. My complaint is never lost or counted twice. It belongs to exactly one incident, through all merges
   and splits.
3. My neighbors never see my answers.
4. Only my building's superintendent sees its incidents or changes its plan, and only someone he let
   in can speak for an apartment.
5. I'm only asked to try a tap for my neighbors if I volunteered.
