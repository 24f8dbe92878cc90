# Notes

A report or an inspection is *fresh* while it's under 30 minutes old, and after that it has *stood*.
README.md explains *recovering* and *waiting*.

## Rules that must always hold

1. The superintendent is never sent to a shared part for a total outage while a fresh report shows
   service working downstream of it. Fresh weak service rules out a total outage, but not a partial one.
2. My complaint is never lost or counted twice. It belongs to exactly one incident, through all merges
   and splits.
3. My neighbors never see my answers. They may have the verdict, the question, the request to try a
   tap and the superintendent's `back_at`, even where my state can be guessed from those, and nothing more.
4. Only my building's superintendent sees its incidents or changes its plan, and only someone he let
   in can speak for an apartment.
5. I'm only asked to try a tap for my neighbors if I volunteered.
6. If I report no service, and a later report or inspection that shows service working has stood,
   nothing that's said or inspected afterwards puts my complaint on a part that it cleared. That lasts
   until I report the trouble again, or my "no" has my complaint count from a later moment.
7. My complaint isn't closed by resolving a fault that the superintendent read as a neighbor's alone.
   While an incident has no part, it only ever has the complaint that it was opened for.
8. Where a key is set, nobody adds a building without it.
9. He's never sent to a shared part unless its incident has open complaints from two or more apartments.
10. If I'm asked whether it's back and say that it isn't, no resolve with the cause `recovering` closes
    my complaint, until he records a repair of a part that feeds my tap.
11. A waiting complaint never sends the superintendent anywhere, and neither a repair nor the passing
    of time closes it.
12. If I closed my complaint by saying that it works, nobody opens it again. If he resolved it, and I've
    since said that it works and haven't taken that back, reopening leaves it closed.
13. Reopening never closes a complaint.

## Other rules

**Reports and inspections**
- A "yes" to a check that shows service working is a report of that. Any answer but "skip" to a check
  about another service is a report on that service, so it can open or close a complaint.
- Only what's fresh can be taken back. An apartment takes back its reports that a service works by
  reporting trouble with it, or by answering "no" or "skip" about another outlet. What has stood goes on
  clearing the complaints made before it, even the apartment's own.
- An inspection that finds a part working counts as a working tap there. "Not working" overrules no tenant.
- Reports outlast their tenant. They go only when a plan drops the apartment, and inspections only when
  it drops the part.
- A report of weak service rules out a total outage while it's fresh, even if its complaint waits or has
  been closed. That ends if the apartment reports no service at that tap, unless the weak complaint is reopened.

**Blame**
- A part needs all of the parts that feed it. Describe twin boilers that back each other up as one part.
- Each complaint counts for one part only. Of the parts that could explain unplaced complaints from two
  or more apartments, the one that explains the most takes them, and that's repeated until none is left.
- A tie goes to the furthest downstream, which is the part that depends on the most others, and then
  to the first in the plan.
- A complaint of no service isn't put on a part with a fresh working report downstream, even as a
  partial fault.
- A part seen working after a complaint was made stays cleared of that complaint, even once the report
  is stale. Reporting the trouble again starts over, and clears the complaint's answers.
- A weak complaint goes on a part that has worked since only if the weak complaints counted for that
  part come from two or more apartments, and outnumber the working reports since the first of them.
  Those are the ones that no part has taken yet, and only an apartment's latest word on a service
  counts against them.
- An inspection at a part or downstream, even one that has stood, overrules the weak complaints that came
  before it. Those aren't counted for that part at all, and later ones are weighed as if those weren't there.
- A complaint is local if the tenant's checks found it, or every shared part that feeds it is cleared.
- Listing a part in `also_suspect` isn't blaming it. A part is listed even with a fresh working report
  downstream, if that came before the complaints.
- Total outages are visited before partial ones, then the part that feeds most, then the oldest.
- A volunteer is asked to try a service that a neighbor has complained of, if that tap could clear a
  part, until someone clears it or they complain of that service too.

**Recoveries**
- Any report that it works starts a recovery, if it closes a complaint in an incident that blames a part.
  Other working reports and inspections split the incident.
- A recovering incident keeps its id and part, but that isn't blame. It's listed last, oldest incident
  first, may have one apartment, and has no `also_suspect`. Its waiting complaints count toward no part,
  and no volunteer is asked for them.
- A tenant who closes a waiting complaint makes the recovery due at once, unless it's due already.
- Until it's due, a new or repeated complaint on a tap that the part feeds waits there too. Of several,
  it waits in the one due last, and then in the oldest incident.
- Once it's due, each waiting complaint is asked `is_it_back`, even if it has answered before. New
  complaints don't wait there, so the part may get a second incident.
- Another repair sets a new due time and empties `not_back`, but the recovery keeps its beginning and its
  `back`. An `unknown` complaint from `not_back` waits again if the part feeds it, and hasn't been seen
  working since the moment that the complaint counts from. An earlier report doesn't stop that, even a fresh one.
- A complaint leaves on its tenant's "no", if her checks find it local, or if a new plan doesn't have the
  part feed it. It's then placed like any other, and doesn't come back if that's undone.
- A recovery ends, and all of its complaints leave, when he records that very part as not working, or
  when two apartments are in `not_back` and nothing since it began shows the part working. With no
  repair recorded, it also ends two hours after it began, or as soon as nothing since then shows the
  part working. What shows that is a working report or inspection, there or downstream in the present
  plan, that hasn't been taken back.
- An incident that's closed or merged while it's recovering keeps that cause, `back_at` and its lists.

**A tenant's "no"**
- She gives one by answering no to `is_it_back`, or by reporting the trouble again, while she's being asked.
  Her complaint leaves the recovery, and her apartment is in `not_back` while it's open. Any open complaint
  takes either answer, but at other times a no is only saved with the other answers.
- The answer isn't a report, not even of weak service, and `reported_at` stays. But if no fresh report or
  inspection shows the recovering part working, the complaint counts from that moment, for blame, her
  questions, volunteers and `also_suspect`. That's settled as she answers, even if a fresh report is
  later taken back.
- It stays with her complaint through merges, splits and reopening. If another recovery begins, she waits
  and is asked again, but resolving with `recovering` has her complaint leave. A repair in any incident
  ends the "no" if the plan then has its part feed her tap, even while her complaint is closed.

**Incidents and complaints**
- Each complaint opens an incident, which may be merged at once. In a merge or a split, an incident's
  id follows most of its complaints, and in a tie the older incident carries on. But it stays with any
  that wait in it, and never follows a complaint that's left alone, unless it was opened for that one.
- Complaints that split off may go back to a merged incident that was opened for one of them. It then
  shows just the latest split.
- An apartment has one open complaint for each service. It stays open until the tenant reports that
  it works, the superintendent resolves its incident, or the tenant is removed. It then stays in the
  incident that it was closed in.

**Reopening**
- Nothing but undoing a resolve opens a closed complaint or a closed incident. A resolve that spares a "no"
  leaves the incident open or merged, so it can't be undone.
- The complaints open again as they were, and are placed by today's evidence. So the incident may at once
  be merged, split or given another cause.
- A complaint that reopening leaves `resolved`, for one of README.md's three reasons, stays so for good.
  A report at the very moment of the resolve counts as later. If none can open, he gets 204, and the
  incident closes again for good.
- It isn't a report. It takes nothing back, counts toward no daily limit, and has no complaint join a
  recovery, not even one that was made while the recovery was closed.
- A recovery goes on where it was, and its time has run meanwhile. It ends at once if he has recorded
  its part as not working since the resolve.

**People**
- The key has to match exactly, and is in no reply or log. A body that's otherwise invalid gets its
  400 before the key is looked at.
- An apartment has one account at a time, and an account has one apartment in a building.
- A code works once, for seven days, and a new code for the apartment ends the old one.
- A new tenant doesn't see the last one's complaints. A plan can't drop an apartment that has a tenant.
- Accounts, buildings and complaints can't be deleted, and a building can't change superintendent.

**Upgrades**
- When a release changes the rules of blame, its first start applies them to the open complaints,
  before it answers anyone.
- If a release that didn't record resolves closed an incident that has `resolved` complaints, it counts as
  resolved at its `ended_at`, and reopening it opens all of those.
- An older release's noes are kept, and each complaint in one of its `not_back` lists counts as one. They had
  no time, so one is dropped only if its complaint now waits in another incident, and has done so through a repair.
