# Reviews

## 2027-01-07, of 4c737fe

In each case the main feeds the boiler, which feeds riser A (1A, 2A, 3A) and riser B (1B, 2B, 3B).
Reports are about hot water, and a "yes" or "no" answers `is_it_back`.

### Bugs

**1. A tenant's "no" is forgotten when incidents merge, and resolving then closes her complaint unmended.**
1. 1A and 1B report out. He records a repair of the boiler with no minutes.
2. 1A is asked, and answers no.
3. 2A reports out. She and 1A are an `outage` of riser A.
4. 1B is asked, and answers no. All three are an `outage` of the boiler, under the id that riser A had.
5. 2A reports working. That incident is `recovering`, with 1A and 1B.
6. He resolves it with `{"part": "boiler", "cause": "recovering"}`.

- Right: 1A and 1B stay open. Both were asked and said no, and he has recorded no repair of anything
  since. NOTES.md says that a "no" lasts until his next repair "even if the recovery that asked ends and
  another begins", and that resolving with `recovering` then has her complaint leave. The ticket settles
  it the same way. If 2A reports out in step 1 instead of step 3, both do stay open.
- Seen: 204, both complaints are `resolved` with their "no" still in `answers`, and no incident is left.
  Rule 11's words, "that recovery", don't cover this, but neither tenant can see which id she's under.

**2. After an upgrade, reopening brings back the recovery of a part that he has found dead.** This is
minor, since it needs a resolve from the last 24 hours before the upgrade.
1. On the last release (a2b0579), all six report out. He records a repair of the boiler with 600 minutes,
   resolves it, and then records that the boiler isn't working.
2. This release starts on that data, and he reopens the incident.

- Right: an `outage` of the boiler with all six, to be visited first. NOTES.md says that a reopened
  recovery "ends at once if he has recorded its part as not working since the resolve", and gives no
  exception for older releases. The same steps give that answer when they're all on this release.
- Seen: it's `recovering`, `visit_first` is null, and all six wait, with no question until it's due.

### For the owner to decide

Each of these follows NOTES.md or README.md, was seen, and could hurt someone.

1. **A "skip" wipes out a real report of working service.** All six are out, and he resolves it. 1A
   reports working, and he reopens it. Her old complaint is open again (open question 1), so she's asked
   `shutoff` and `other_outlet`, and skips both. He's then sent to a total `outage` of the boiler with all
   six, seconds after she said that hers works. You agreed that "skip" takes back a "yes" to that check.
   Should it take back a report too, given SPEC.md's first rule?
2. **A boiler that fails again isn't found.** 9:00, all six out. 9:10, a repair. 9:15, 1A says yes. At
   10:00 it fails again: 1A reports out, and the other five say no. He's sent to riser B, and 2A and 3A are
   `local`, with the verdict `just_you`. It's the same a day later, even after he records that the boiler
   isn't working. Should a "no" renew the complaint's time?
3. **Some hasty resolves can't be undone.** All six are out, and he records a repair. 1A and 2A say no,
   and 3B reports working. He resolves it as `recovering`, which closes 3A, 1B and 2B. Reopening gets 409,
   so those three are closed for good, and he's sent to riser A. He had no warning.
4. **Two ways of saying that it's still out don't protect her.** In both, resolving as `recovering`
   closes her complaint. Should they count as a "no"?
   - She answers no before the repair is due, and gets 200. README.md's table of routes said that any "no"
     since his last repair is spared. The ticket protects only one who's asked, so I'm correcting the table.
   - As in 3, but 1A and 2A report out again while they're being asked, instead of answering no.
5. **Reopening a recovery can still send him to a healthy riser,** which is the harm that the ticket
   begins with. All six are out, he records a repair with 60 minutes, and resolves it. 1A and 2A report out,
   and he reopens it. The other four wait for the boiler, and he's sent to an `outage` of riser A.
6. **Reopening splits an outage that has really ended.** All six are out, and he resolves it. 1A and 1B
   report working, and he reopens it. There are six `local` incidents, theirs included, to resolve one by
   one. An old complaint opens even if she has since made another and closed that herself (open question 1).
7. **Reopening may answer 204 and open nothing** (open question 2). 1A and 1B are out, he resolves it,
   and both report again. He reopens it, and the incident is still `closed`.
8. **After an upgrade, he can reopen an incident that its tenants closed.** On the last release, do as in
   3, and have 1A and 2A report working. This release then reopens it with 204, where the ticket says 409.
9. **One mistaken report cancels his due time.** All six are out, and he records a repair with 600 minutes.
   1A reports working, and at once out again. The other five are asked now, and 1A stays listed as `back`.
10. **README.md's first three limits are as it says.** A volunteer's report split a boiler's outage and
    sent him to riser B. Two weak complaints outvoted one working report. Three new complaints on riser B
    waited in a recovery of the main that was a day off, and he was sent nowhere.

### What else I tried, and found nothing

- About 117,000 random changes to the built server, on 998 generated buildings, with every kind of report,
  answer, repair, resolve, reopening, inspection, new plan and change of tenant. None got a 5xx. No complaint
  was lost or put on a part that doesn't feed it, and each reopening opened just the right ones. The real
  clock ran, so no report went stale in these.
- On a simulated clock: reopening at a second under 24 hours and at 24 hours, after a power loss, and a
  reopened `partial` fault that turns into an `outage` as a weak report goes stale.
- Six reopenings at once with two reports, 20 times. Reopening as a stranger, a tenant and another building's
  superintendent, a repeat with an idempotency key, and a cursor from another building.
- Misspelled fields, a part that feeds itself, and names with NULs, newlines, accents and emoji.
- A kill and a restart, data reached through a link, a second server on the same data, and a journal cut
  short. The last two are refused at the start.
- slow/full_building.sh, whose slowest request took 127 ms.

I didn't try the limits on a wrong clock, a resident superintendent or the time of a reply, which you've
already accepted.

## 2027-01-07, of 4e2d663

A second look at the same code, in the same building. **I found no new bug.** The two above are still open.

### For the owner to decide

Each of these was seen, and could hurt someone. NOTES.md allows them, though the last is a close call.

1. **Renaming a part forgets what he knew of it.** On Monday 1A is out, and he finds riser A working. On
   Tuesday the other five are out, and 1A is still `local`. He saves the plan with "riser A" called "east
   riser", and 1A joins the boiler's outage, where a resolve would close her unmended. Likewise, changing
   "boiler" to "Boiler" during a repair of 600 minutes ends the recovery, and sends him back there. Both
   get 204 and no warning. Should a plan be able to rename a part?
2. **One old weak complaint hides a failing pump.** On Monday 1A is weak, and he finds riser A working. On
   Tuesday 2A, 3A, 2B and 3B are weak, and then 1B reports working. He's sent to a `partial` fault of each
   riser. Without Monday's complaint it's the boiler, by four to one. Should an inspection overrule just the
   complaints that came before it?
3. **A tenant who said no isn't asked after his second repair.** All six are out, he records a repair, and
   1A says no. He records another, and 1B says yes. The other four are asked `is_it_back`, but 1A is asked
   about another tap. She says that it's normal, since her water is back. Her complaint stays open, and he's
   shown a `local` fault that isn't there.
4. **A fault upstream of a recovery sends him to a healthy part.** 1A and 2A are out, and he records a
   repair of riser A with 600 minutes. The boiler fails, and the other four report out. 3A waits, and he's
   sent to an `outage` of riser B. README.md's limit names only a second fault downstream.
5. **A complaint never gets too old to count.** 1A is out, and nobody says anything for three weeks. Then 1B
   is out. She's told `shared`, and he's sent to an `outage` of the boiler. SPEC.md speaks of "recent answers".
6. **A small correction of the clock can clear a real outage for good.** 3A reports working, the clock steps
   back 30 seconds, and 10 seconds later 1A and 2A report out. An hour later both are still `local`. A report
   and a complaint in the same millisecond tie in the same way. You accepted the limit on a wrong clock, but
   README.md's example is a whole day.
7. **A volunteer isn't asked about a new outage that joins an old complaint.** On Monday 1A is out, and
   3B, who volunteers, reports working. On Tuesday 2A and 3A are out. He's sent to riser A with nothing in
   `also_suspect`, and 3B isn't asked, though nobody has seen the boiler work for a day. NOTES.md has her
   asked "until someone clears it". Should Monday's report count as that?

### What else I tried, and found nothing

- Upgrades straight from four older releases (fea9390, 489a399, 8a1887e and ce779e0), with 80 generated
  buildings each, and then 12,800 more random steps. Every complaint came through as it was, and verdicts,
  incidents and pages agreed after each step. Each old release then refuses the upgraded data.
- Six tenants and three of his requests at once, with removals, moves in, new plans, repairs and reopenings.
  In about 39,000 replies, through 80 kills and retries by idempotency key, no accepted complaint was lost,
  none that its tenant closed opened again, and nothing got a 5xx.
- The largest building on the real clock. Its 3,996 complaints merged within a second of an inspection going
  stale. With 48 callers polling it and reporting, every request succeeded, and another building's reports
  took under a second.
- A simulated full disk while a review is due. Reports get 507, and the blame catches up once there's room.
  Also a server that's down as a recovery lapses, and a clock set back an hour during a recovery.
- Filling a 64 MB server. A stranger's 4,300 logins and logouts saved no idempotency keys. Two tenants' 137,000
  keys got them 507, but another building's reports still worked, and so did removing them.
- A `BUILDING_KEY` that's a space, ends in a newline, isn't UTF-8, or reads as `null` or a number.
- README.md's two examples as written, odd queries, cursors and bodies, a superintendent who is a tenant of his
  own building and of another, and a tenant who changes apartment before a reopening.
- The largest plan with 80-byte Cyrillic names. It's taken as UTF-8, and gets 413 if they're all `\u` escapes.

I didn't try what the time of a reply gives away.
