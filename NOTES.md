# Notes

## Open questions about the spec

1. **How long is a report fresh?** The spec doesn't say. Here it's 30 minutes, and an apartment's
   later word on the same service replaces its earlier one. So if the boiler dies just after someone
   reported hot water, it isn't blamed until they report again or the 30 minutes are up.
2. **How much may a tenant infer?** Questions depend on the neighbors' answers, and so does the answer
   to "is it just my apartment?". A tenant is told only a verdict and what to try next, with no
   apartment, part, count, time or incident. Someone who knows that they share a pipe with a single
   neighbor can still guess how that neighbor is doing. Hiding that would take the verdict away.
3. **Is weak service "working"?** Here it's enough to stop a part being blamed for a total outage,
   but the part can still be blamed for a partial one.

## Rules that must always hold

1. I'm never sent to a shared part for a total outage while a fresh report shows service working
   downstream of it.
2. My complaint is never lost or counted twice. It belongs to exactly one incident, through all merges
   and splits.
3. My neighbors never see my answers.
4. Only my building's superintendent sees its incidents or changes its plan, and only someone he let
   in can speak for an apartment.
5. I'm only asked to try a tap for my neighbors if I volunteered.

## Other rules

**Blame**
- A part needs all of the parts that feed it. Describe twin boilers that back each other up as one part.
- A shared part is blamed only if it could explain complaints from two or more apartments.
- A complaint goes to the part that explains the most complaints, and in a tie the furthest downstream.
- A part seen working after a complaint was made stays cleared of that complaint, even once the report
  is stale. Reporting the trouble again starts over, and clears the complaint's answers.
- Weak service can be blamed on a part that works for others, while the weak complaints outnumber the
  working reports since the first of them. An inspection there or downstream overrules that.
- An inspection that finds a part working counts as a working tap there. One that doesn't only
  withdraws the last, and overrules no tenant.
- A complaint is local if the tenant's checks found it, or every shared part that feeds it is cleared.
- Total outages are visited before partial ones, then the part that feeds most, then the oldest.

**Incidents and complaints**
- Each complaint opens an incident, which may be merged at once. In a merge or a split, an incident's
  id follows most of its complaints, and in a tie the older incident carries on.
- An apartment has one open complaint for each service. It stays open until the tenant reports that
  it works, the superintendent resolves its incident, or the tenant is removed.
- A closed complaint stays in the incident that it was closed in, and is no longer evidence.
- Answering a check about another service is a report on it, so it can open or close a complaint.
- Every volunteer whose tap could clear a part is asked, until someone clears it or they complain.

**People**
- An apartment has one account at a time, and an account has one apartment in a building.
- A code works once, for seven days, and a new code for the apartment ends the old one.
- A new tenant doesn't see the last one's complaints. A plan can't drop an apartment that has a tenant.
- The superintendent sees every answer, even if he also lives in the building.
- Accounts, buildings and complaints can't be deleted, and a building can't change superintendent.
