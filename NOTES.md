# Notes

## Open questions about the spec

1. **What should follow a repair that he hasn't resolved yet?** The first "working" from a tenant, or
   his own inspection, clears the part. Its other complaints split off, as local or onto parts
   downstream, and he has to resolve each. The owner will settle this in a ticket of its own.

## Rules that must always hold

1. I'm never sent to a shared part for a total outage while a fresh report shows service working
   downstream of it. Fresh means under 30 minutes old. Fresh weak service rules out a total outage,
   but not a partial one.
2. My complaint is never lost or counted twice. It belongs to exactly one incident, through all merges
   and splits.
3. My neighbors never see my answers. They may have the verdict, the question and the request to try
   a tap, even where my state can be guessed from those, and nothing more.
4. Only my building's superintendent sees its incidents or changes its plan, and only someone he let
   in can speak for an apartment.
5. I'm only asked to try a tap for my neighbors if I volunteered.
6. If I report no service, and a neighbor's later report that hers works has stood for 30 minutes,
   nothing she says afterwards puts my complaint on a part that feeds that tap.
7. My complaint isn't closed by resolving a fault that the superintendent read as a neighbor's alone.
   While an incident blames no part, it only ever has the complaint that it was opened for.
8. Where a key is set, nobody adds a building without it.
9. I'm never sent to a shared part unless its incident has open complaints from two or more apartments.
10. If I report no service, and a later finding that my riser works has stood for 30 minutes, no
    further inspection puts my complaint on it or on what feeds it.

## Other rules

**Reports of working service**
- A "yes" to a check that shows service working is such a report.
- One that has stood for 30 minutes or more can't be taken back. It goes on clearing the complaints
  made before it, even the apartment's own, whatever that apartment says later.
- A word of trouble takes back the apartment's reports on that service that are under 30 minutes old,
  and no older ones. Answering "no" or "skip" about another outlet does the same, so "skip" takes back
  a fresh "yes". A "skip" about another service takes nothing back.
- An apartment's reports outlast its tenant, and go only when a plan drops the apartment.

**Blame**
- A part needs all of the parts that feed it. Describe twin boilers that back each other up as one part.
- Each complaint counts for one part only. Of the parts that could explain unplaced complaints from two
  or more apartments, the one that explains the most takes them, and that's repeated until none is left.
- A tie goes to the furthest downstream, which is the part that depends on the most others, and then
  to the first in the plan.
- A complaint of no service isn't put on a part with a fresh working report downstream, even as a
  partial fault.
- A part seen working after a complaint was made stays cleared of that complaint, even once the report
  is stale. Reporting the trouble again starts over, and clears the complaint's answers.
- A weak complaint goes on a part that has worked since only if the weak complaints counted for that
  part come from two or more apartments, and outnumber the working reports since the first of them.
  Those are the ones that no part has taken yet, and only an apartment's latest word on a service
  counts against them. An inspection there or downstream overrules that.
- An inspection that finds a part working counts as a working tap there. "Not working" withdraws just
  that part's findings that are under 30 minutes old, and overrules no tenant. One that has stood goes
  on counting, against weak complaints too, until a plan drops the part.
- A complaint is local if the tenant's checks found it, or every shared part that feeds it is cleared.
- Listing a part in `also_suspect` isn't blaming it. A part is listed even with a fresh working report
  downstream, if that came before the complaints.
- Total outages are visited before partial ones, then the part that feeds most, then the oldest.

**Incidents and complaints**
- Each complaint opens an incident, which may be merged at once. In a merge or a split, an incident's
  id follows most of its complaints, and in a tie the older incident carries on. But it never follows
  a complaint that's left alone, unless it was opened for that one.
- When a release changes the rules of blame, its first start applies them to the open complaints,
  before it answers anyone.
- A merge can be undone: complaints that split off may go back to a merged incident that was opened
  for one of them. It's then open again, and shows just the latest split. A closed one stays closed.
- An apartment has one open complaint for each service. It stays open until the tenant reports that
  it works, the superintendent resolves its incident, or the tenant is removed.
- A closed complaint stays in the incident that it was closed in. Its report of weak service still
  rules out a total outage while that's fresh, unless the apartment reports no service at that tap.
- Answering a check about another service is a report on it, so it can open or close a complaint.
- A volunteer is asked to try a service that a neighbor has complained of, if that tap could clear a
  part, until someone clears it or they complain of that service too.

**People**
- The key has to match exactly, and is in no reply or log. A body that's otherwise invalid gets its
  400 before the key is looked at.
- An apartment has one account at a time, and an account has one apartment in a building.
- A code works once, for seven days, and a new code for the apartment ends the old one.
- A new tenant doesn't see the last one's complaints. A plan can't drop an apartment that has a tenant.
- Accounts, buildings and complaints can't be deleted, and a building can't change superintendent.
