# Notes

## Open questions about the spec

None.

## Rules that must always hold

1. I'm never sent to a shared part for a total outage while a fresh report shows service working
   downstream of it. Fresh means under 30 minutes old. Fresh weak service rules out a total outage,
   but not a partial one.
2. My complaint is never lost or counted twice. It belongs to exactly one incident, through all merges
   and splits.
3. My neighbors never see my answers. They may have the verdict, the question, the request to try a
   tap and the superintendent's `back_at`, even where my state can be guessed from those, and nothing more.
4. Only my building's superintendent sees its incidents or changes its plan, and only someone he let
   in can speak for an apartment.
5. I'm only asked to try a tap for my neighbors if I volunteered.
6. If I report no service, and a neighbor's later report that hers works has stood for 30 minutes,
   nothing she says afterwards puts my complaint on a part that feeds that tap. That lasts until I
   report it again, or my "no" redates it.
7. My complaint isn't closed by resolving a fault that the superintendent read as a neighbor's alone.
   While an incident has no part, it only ever has the complaint that it was opened for.
8. Where a key is set, nobody adds a building without it.
9. I'm never sent to a shared part unless its incident has open complaints from two or more apartments.
10. If I report no service, and a later finding that my riser works has stood for 30 minutes, no
    further inspection puts my complaint on it or on what feeds it. That lasts as long as rule 6.
11. If I'm asked whether it's back and say that it isn't, no resolve with the cause `recovering` closes
    my complaint, until he records a repair of a part that feeds my tap.
12. A waiting complaint never sends the superintendent anywhere, and neither a repair nor the passing
    of time closes it.
13. If I closed my complaint by saying that it works, nobody opens it again.
14. Reopening never closes a complaint.
15. If I've said that it works since he resolved my complaint, and haven't taken that back, reopening
    leaves it closed.

## Other rules

**Reports of working service**
- A "yes" to a check that shows service working is such a report.
- One that has stood for 30 minutes or more can't be taken back. It goes on clearing the complaints
  made before it, even the apartment's own, whatever that apartment says later.
- A word of trouble takes back the apartment's reports on that service that are under 30 minutes old,
  and no older ones. Answering "no" or "skip" about another outlet does the same, so "skip" takes back
  a fresh "yes". A "skip" about another service takes nothing back.
- An apartment's reports outlast its tenant, and go only when a plan drops the apartment.

**Blame**
- A part needs all of the parts that feed it. Describe twin boilers that back each other up as one part.
- Each complaint counts for one part only. Of the parts that could explain unplaced complaints from two
  or more apartments, the one that explains the most takes them, and that's repeated until none is left.
- A tie goes to the furthest downstream, which is the part that depends on the most others, and then
  to the first in the plan.
- A complaint of no service isn't put on a part with a fresh working report downstream, even as a
  partial fault.
- A part seen working after a complaint was made stays cleared of that complaint, even once the report
  is stale. Reporting the trouble again starts over, and clears the complaint's answers.
- A weak complaint goes on a part that has worked since only if the weak complaints counted for that
  part come from two or more apartments, and outnumber the working reports since the first of them.
  Those are the ones that no part has taken yet, and only an apartment's latest word on a service
  counts against them.
- An inspection at a part or downstream overrules the weak complaints that came before it. Those aren't
  counted for that part at all, and later ones are weighed as if those weren't there.
- An inspection that finds a part working counts as a working tap there. "Not working" withdraws just
  that part's findings that are under 30 minutes old, and overrules no tenant. One that has stood goes
  on counting, against weak complaints too, until a plan drops the part.
- A complaint is local if the tenant's checks found it, or every shared part that feeds it is cleared.
- Listing a part in `also_suspect` isn't blaming it. A part is listed even with a fresh working report
  downstream, if that came before the complaints.
- Total outages are visited before partial ones, then the part that feeds most, then the oldest.

**Recoveries**
- An incident that blames a part starts to recover when he records a repair, or when a tenant closes
  her complaint in it by any report that it works. Other working reports and inspections split it.
- It keeps its id and part, and its open complaints wait. That isn't blame, and doesn't put them on the
  part. It's listed last, oldest incident first, may have one apartment, and has no `also_suspect`.
- Waiting complaints count toward no part, and no volunteer is asked for them. Their reports of weak
  service still rule out a total outage.
- A tenant who closes a waiting complaint makes the recovery due at once, unless it's due already.
  Another repair sets a new due time and empties `not_back`. It's still the same recovery, with the
  same beginning and the same `back`.
- That repair has each `unknown` complaint in `not_back` wait there again, if the part feeds it and hasn't
  been seen working since it was made or redated. An earlier report doesn't stop that, even a fresh one.
  The others stay where they are.
- Until it's due, a new or repeated complaint on a tap that the part feeds waits there too. Of several,
  it waits in the one due last, and then in the oldest incident.
- Once it's due, each waiting complaint is asked `is_it_back`, even if it has answered before. A "no",
  or trouble reported again, makes it leave, and its apartment is in `not_back` while it's open. New
  complaints don't wait there, so the part may get a second incident.
- Any open complaint takes "yes", which is a report that it works, and "no". A "no" is saved with the
  other answers, and isn't a report. It moves the complaint only while that's being asked.
- A "no" also *redates* the complaint if she's being asked, and no fresh report or inspection shows the
  recovering part working. It then counts as made at that moment, for blame, her questions, volunteers and
  `also_suspect`. That's settled as she answers, even if the fresh report is later taken back. Its
  `reported_at` stays, and a weak one isn't a fresh report of weak service.
- For rule 11, a "no" is that answer or trouble reported again, while she's being asked. It stays with her
  complaint through merges, splits and reopening. If another recovery begins, she waits and is asked again,
  but resolving with `recovering` has her complaint leave.
- A repair in any incident ends that "no", if the plan then has its part feed her tap. That's so even
  while her complaint is closed.
- An older release's noes are kept, and so is each complaint in a `not_back`, as a "no". They had no time,
  so one is dropped only if its complaint now waits in another incident, and has done so through a repair.
- A complaint also leaves if its tenant's checks find it local, or a new plan doesn't have the part feed
  it. One that leaves is placed like any other, and doesn't come back if that's undone.
- A recovery ends, and all of its complaints leave, when he records that very part as not working, or
  when two apartments are in `not_back` and nothing since it began shows the part working. With no
  repair recorded, it also ends two hours after it began, or as soon as nothing since then shows the
  part working. What shows that is a working report or inspection, there or downstream in the present
  plan, that hasn't been taken back.
- An incident that's closed or merged while it's recovering keeps that cause, `back_at` and its lists.

**Incidents and complaints**
- Each complaint opens an incident, which may be merged at once. In a merge or a split, an incident's
  id follows most of its complaints, and in a tie the older incident carries on. But it stays with any
  that wait in it, and never follows a complaint that's left alone, unless it was opened for that one.
- When a release changes the rules of blame, its first start applies them to the open complaints,
  before it answers anyone.
- A merge can be undone: complaints that split off may go back to a merged incident that was opened
  for one of them. It's then open again, and shows just the latest split.
- An apartment has one open complaint for each service. It stays open until the tenant reports that
  it works, the superintendent resolves its incident, or the tenant is removed.
- A closed complaint stays in the incident that it was closed in. Its report of weak service still
  rules out a total outage while that's fresh, unless the apartment reports no service at that tap and
  the weak complaint stays closed.
- Answering a check about another service is a report on it, so it can open or close a complaint.
- A volunteer is asked to try a service that a neighbor has complained of, if that tap could clear a
  part, until someone clears it or they complain of that service too.

**Reopening**
- For under 24 hours, he can undo the resolve that closed an incident. Nothing else opens a closed
  complaint or a closed incident. A resolve that spares a "no" leaves the incident open or merged, so it
  can't be undone.
- The complaints that it closed open again as they were, and are placed by today's evidence. So the
  incident may at once be merged, split or given another cause.
- A complaint stays `resolved`, for good, if its apartment then has another open for that service, or its
  tenant no longer lives there, or by rule 15. A report at the very moment of the resolve counts as later.
- If none can open, he gets 204, and the incident closes again at once, for good.
- It isn't a report. It takes nothing back, counts toward no daily limit, and has no complaint join a
  recovery, not even one that was made while the recovery was closed.
- A recovery goes on where it was, and its time has run meanwhile. It ends at once if he has recorded
  its part as not working since the resolve.
- Older releases didn't record a resolve. An incident that one of them closed counts as resolved at its
  `ended_at` if it has `resolved` complaints, and reopening it opens all of those.

**People**
- The key has to match exactly, and is in no reply or log. A body that's otherwise invalid gets its
  400 before the key is looked at.
- An apartment has one account at a time, and an account has one apartment in a building.
- A code works once, for seven days, and a new code for the apartment ends the old one.
- A new tenant doesn't see the last one's complaints. A plan can't drop an apartment that has a tenant.
- Accounts, buildings and complaints can't be deleted, and a building can't change superintendent.
