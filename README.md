# Is It Just My Apartment

An HTTP service that combines tenants' answers to tell a local fault from a failed shared pipe,
circuit or boiler. A superintendent describes what feeds each apartment. Tenants report trouble and
are led through simple checks, and volunteers may be asked to try a tap. Complaints with one cause
are merged into one incident, and split again if the evidence changes. The superintendent is told
which part to visit first. After a repair, the tenants are asked whether their service is back.

## Running it

    stet build
    tmp/main

It listens on http://127.0.0.1:8080 and keeps its data in data/. `HOST`, `PORT` and `DATA` change
those.

**Set `BUILDING_KEY` wherever strangers can reach the server,** to a long random text. Adding a building
then needs that key, and nothing else does. If it's absent or empty, anyone who signs up can add
buildings until the server is full and refuses every complaint. Those who have the key are trusted
not to, as are the superintendents of buildings that were added before it was set.

With no key set, and in another shell, this sets up a building and breaks its boiler:

```sh
api() { curl -s "127.0.0.1:8080$3" -X "$2" -H "Authorization: Bearer $1" ${4:+--json "$4"}; echo; }
field() { python3 -c "import json, sys; print(json.load(sys.stdin)['$1'])"; }
sign_up() { curl -s 127.0.0.1:8080/join -d "name=$1&password=a+long+password" | field token; }

sam=$(sign_up sam)
b=/buildings/$(api $sam POST /buildings '{"name": "Elm Court"}' | field id)
api $sam PUT $b/plan '{
  "parts": [{"name": "main"}, {"name": "boiler", "fed_by": ["main"]},
            {"name": "riser A", "fed_by": ["boiler"]}, {"name": "riser B", "fed_by": ["boiler"]}],
  "apartments": [{"name": "1A", "hot_water": "riser A", "cold_water": "main"},
                 {"name": "1B", "hot_water": "riser B", "cold_water": "main"}]}'

for apartment in 1A 1B; do
  tenant=$(sign_up tenant$apartment)
  api $tenant POST /move-in "$(api $sam POST $b/invitations "{\"apartment\": \"$apartment\"}")"
  api $tenant POST $b/my/reports '{"service": "hot_water", "level": "out"}'
done

api $sam GET $b/incidents    # {"visit_first":"boiler", …}
```

Then Sam mends it, and the last tenant's hot water comes back early:

```sh
incident=$b/incidents/$(api $sam GET $b/incidents | grep -o '"id":"[^"]*' | cut -d'"' -f4)
api $sam POST $incident/repair '{"part": "boiler", "back_in_minutes": 45}'
api $tenant GET $b/my/complaints    # … "verdict":"recovering","back_at":"…","question":null …

api $tenant POST $b/my/reports '{"service": "hot_water", "level": "working"}'
api $sam GET $incident              # … "apartments":["1A"], … "back":["1B"],"not_back":[] …

# 1A is now being asked `is_it_back`. If she hasn't said no, this closes her complaint.
api $sam POST $incident/resolve '{"part": "boiler", "cause": "recovering"}'

# If that was too hasty, he has 24 hours to undo it. She's then asked again.
api $sam POST $incident/reopen
```

## The API

Bodies are JSON. `POST /join` and `POST /login` take `{name, password}` and return a `token`, which
the other routes need as a bearer token. `POST /logout` ends it. An error is `{error, message}`, with
a `field` if one is at fault. A building that isn't yours gets 404. A list of complaints comes newest
first, and takes `?limit=` and `?from=`, which is the last page's `next`.

| Anyone signed in | |
|-|-|
| `POST /buildings` `{name, key}` | Adds a building, and makes you its superintendent. If `BUILDING_KEY` is set, a missing or wrong `key` gets 403. Otherwise it's ignored |
| `GET /buildings` | Those that you run or live in |
| `POST /move-in` `{code}` | Makes you an apartment's tenant |

| A superintendent, under `/buildings/ID` | |
|-|-|
| `PUT /plan`, `GET /plan` | The `parts`, each with what it's `fed_by`, and the `apartments`, each with the part that brings it `hot_water`, `cold_water`, `heat` and `power`. Leave out a service that no shared part brings |
| `POST /invitations` `{apartment}` | Returns a `code` to hand to its tenant |
| `GET /tenants`, `DELETE /tenants/ID` | Lists tenants, and removes one |
| `GET /incidents` | The part to `visit_first`, and the open incidents in order. A `cause` is `outage`, `partial`, `unknown`, `local` or `recovering` |
| `GET /incidents/ID` | One incident, even if it's `merged` or `closed`, and the parts to `also_suspect`. A split may open a merged one again |
| `POST /incidents/ID/repair` `{part, back_in_minutes}` | Starts it recovering, or sets a new due time. The minutes are 0 (the default) to 1,440. If `part` isn't the one that it shows, you get 409 |
| `POST /incidents/ID/resolve` `{part, cause}` | Closes its complaints. Send the `part` that it showed, if any, and its `cause` if you like. If either has changed, you get 409. The cause `recovering` spares a complaint whose tenant was asked `is_it_back`, and said no or reported the trouble again, since your last repair of a part that feeds her tap |
| `POST /incidents/ID/reopen` | Undoes the `resolve` that closed it, and needs no body. You get 409 at 24 hours or later, or if it's open, merged or closed in another way. A complaint stays `resolved` if its tenant has gone, has another open for that service, or has since reported it working and not taken that back |
| `POST /inspections` `{part, is_working}` | Says that a part is delivering full service. `false` withdraws that part's findings that are under 30 minutes old, and ends its recoveries |
| `GET /complaints` | Every complaint, with its answers and its incident. `?incident=ID` narrows it |

| A tenant, under `/buildings/ID/my` | |
|-|-|
| `POST /reports` `{service, level}` | A level of `out` or `weak` opens or renews a complaint, and `working` closes it. Volunteers answer this way too. Reporting trouble takes back a `working` that's under 30 minutes old |
| `GET /complaints`, `GET /complaints/ID` | Your own. An open one has a `verdict` of `just_you`, `shared`, `unsure` or `recovering`, and may have a `question` or a `back_at` |
| `POST /complaints/ID/answers` `{check, answer}` | Answers a question, and returns the complaint with the next one |
| `PUT /volunteering` `{is_volunteer}` | Says whether you're willing to try a tap |
| `GET /home` | Your apartment, and in `please_try` any tap that you're asked to try. Nothing is pushed, so poll this |

An incident that blames a part starts *recovering* when he records a repair, or when a tenant closes her
complaint in it by saying that it works. Its open complaints then *wait*, and send him nowhere. Until
it's due, their tenants see `back_at`, and after that they're asked `is_it_back`. A `yes` closes the
complaint, and a `no` has it diagnosed afresh. If nothing fresh shows the part working, it then counts
from the moment of that `no`, so a part that fails again is found. The incident shows its due time as
`back_at`, and the apartments that are `back` and `not_back`. On other incidents those three are null.
Another repair has the `unknown` complaints in `not_back` wait again, unless the part is cleared of them.

A plan may have 1,000 apartments and 500 parts, each fed directly by up to 8 others. An account may
run 100 buildings, and a tenant may send 200 reports and answers in a UTC day. NOTES.md has the finer
rules, and the open questions.

## Limits

- **Two unrelated weak faults may be taken for one.** If two apartments have weak service, and their
  complaints outnumber the reports that it works, a part that feeds both can be blamed, though it has
  worked since. Resolving that closes both complaints.
- **A volunteer's report before he records a repair still splits the incident.** She has no complaint
  to close, so nothing starts to recover, and he may be sent to healthy parts downstream.
- **A second fault downstream goes unseen until the recovery is due.** Its complaints wait with the rest.
- **Two late noes with unrelated causes may be taken for one fault.** Once the last report that the part
  works is 30 minutes old, they look just like a second failure.
- **He may be sent to a healthy part** if a fault begins upstream of a recovery, or tenants complain while
  it's closed and he then reopens it. The complaints that wait don't count, so the rest point elsewhere.
- **Renaming a part loses its inspections and its recovery.** A plan knows a part only by its name.
- **An open complaint never gets too old to count.** One from weeks ago can make an outage with a new one.
- **What an older release closed may be reopened wrongly.** For 24 hours after an upgrade from a release
  without `reopen`, he may get back an incident that its tenants closed, or the recovery of a dead part.
- **The server's clock has to be right.** Setting it back even by seconds can clear a real outage, since a
  report of working service then seems to follow the complaints that came after it. Until it catches up,
  gaps between a tenant's complaint ids show that others on the server have been active.
- **A superintendent who lives in the building** sees all of his neighbors' answers.
- **The time that a reply takes can give something away.** A tenant's replies are slower when the
  building has more reports: by about 50 µs for 28 of them.

## How sure the rules are

A rule that's *checked* is tested by the store at every change, which saves nothing if it's broken.
*Downstream* means by any chain of links in the saved plan. A recovering incident blames no part, and
a complaint that waits in one isn't *on* its part.

A report or an inspection is *fresh* for 30 minutes, and after that it has *stood*. While it's fresh it
can be taken back, and then it counts for none of these rules. A tenant takes back a report of working
service by reporting trouble, or by answering "no" or "skip" about another outlet. A complaint counts
from when it was last reported, or from a later "no" to `is_it_back` that *redated* it.

**No total outage is blamed on a part with a fresh report of service downstream.**
- Proved, for every route and job: no open incident blames a total outage on a part that has a fresh
  working report, inspection or report of weak service downstream. No open complaint of no service is on
  a part with a fresh working report or inspection downstream, even as a partial fault. That's about
  the saved rows, so it covers gathering the evidence, the diagnosis and saving the result. The
  superintendent's list has all of the open incidents and no others, as they were saved.
- Checked: those two rules on blame, by code that shares no logic with the diagnosis.
- Only tested: that a saved report of weak service outlasts its complaint, that a part that has really
  failed is found, that the saved blame is on a part that feeds the apartment, the order of visits,
  and turning his list into a reply.

**A report or an inspection that has stood for 30 minutes keeps earlier complaints of no service off
the parts that feed it.**
- Proved: a report of working service, a "yes" that shows it and an inspection are each saved. A report
  or answer of weak service or none takes back just that tap's reports under 30 minutes old, and no
  report or answer touches another tap's. "Not working" withdraws just that part's findings under 30
  minutes old. No route or job takes back a report or a finding that has stood, unless a plan drops
  its apartment or part. None leaves an open complaint of no service on a part with a later report or
  inspection downstream.
- Checked: that nothing that has stood is taken back, and that no such complaint is on such a part.
- Only tested: that "no" or "skip" about another outlet takes a fresh report back.

**A "no" redates a complaint only if its tenant is being asked, and nothing fresh shows the part working.**
- Proved: no other answer redates the complaint that it's about, and the new time is that of the answer.
  Its `reported_at` and its other answers stay.
- Only tested: that every such "no" does redate it, that it isn't a report of weak service, and that a part
  that fails again is found.

**He's never sent to a shared part for one apartment.**
- Proved, for every route and job: an open incident that blames a part has open complaints from two
  or more apartments.
- Checked: the same.
- Only tested: that the part that explains the most takes them, how ties go, and that no part is left
  that could explain two apartments' unplaced complaints.

**One apartment's old weak complaint doesn't join a new outage.**
- Proved: the diagnosis puts a weak complaint on a part that has worked since only along with another
  apartment's weak complaint.
- Only tested: that the same holds of the saved incidents, that the weak complaints outnumber the
  working reports, and that an inspection overrules just those that came before it, which then make no
  difference to the vote.

**Every complaint belongs to exactly one incident.**
- Proved, for every route and job: no complaint is removed, and each has one incident, which exists
  and is open while the complaint is. A tenant's report of trouble opens or renews the apartment's one
  complaint, unless they're at the day's limit or the store refuses the change. The grouping puts two
  complaints together just when the same part is blamed, or they wait in the same incident. Resolving
  an open incident, with the part and any cause that it shows, closes its open complaints and no others.
  The one exception is a tenant who has said that it isn't back, as below.
- Checked: no complaint or incident is removed, and an open complaint's incident is open. A complaint is
  closed only by its tenant or the superintendent, and never changes after that, unless he undoes its resolve.
- Only tested: which incident carries on, the record of merges and splits, that repeating them doesn't
  go on saving incidents, and the superintendent's lists of complaints.

**If I closed my complaint by saying that it works, nobody opens it again.**
- Proved, for every route and job: a complaint that's `working_again` stays so.
- Checked: the same.

**If I've said that it works since he resolved my complaint, and haven't taken that back, reopening
leaves it closed.**
- Proved: reopening leaves a complaint closed if its apartment has a saved report that its service works,
  from the moment of the resolve or later.
- Not covered: my report is lost if he removes me and a plan drops my apartment, even if both then come back.

**Reopening undoes one resolve, and never closes a complaint.**
- Proved: a resolve that closes all of an incident's open complaints records which they were, and when.
  Reopening works just when the incident has such a record that's under 24 hours old, and uses it up. It
  opens just those complaints, apart from any whose tenant has gone, has another open for that service or
  has said that it works, as above. It closes no complaint, and changes no symptom, time, answer or report
  of working service. A refusal changes nothing.
- Checked: a closed complaint or incident opens only by such a record, and only for the superintendent.
- Only tested: that the record is kept until he uses it, and that only an incident closed by a resolve has
  one. Also that the incident opens with the same id, that its recovery goes on, and undoing a resolve
  from an older release.
- Not covered: a resolve that leaves a complaint open, because its tenant said no, can't be undone.

**Resolving one apartment's fault never closes a neighbor's complaint.**
- Only tested: that an incident with no part is always about the same complaint.

**If I'm asked whether it's back and say that it isn't, no resolve with the cause `recovering` closes my
complaint, until he records a repair of a part that feeds my tap.**
- Proved: if a tenant who's being asked answers "no", or reports the trouble again, a "no" goes on her
  complaint's record. No route or job takes it off, except at the moment that a repair is recorded in her
  building. A repair takes off just the noes whose taps it finds its part to feed. Resolving with the cause
  `recovering` is refused if the incident isn't, and otherwise closes no complaint that has a "no".
- Checked: only its tenant gives a complaint a "no", only a repair in that building takes it off, and only
  the superintendent records a repair.
- Only tested: that a part is never found to feed a tap that it doesn't. Also that the complaint leaves,
  and where it goes.
- Not covered: what I say before I'm asked, and a resolve that's sent with no cause.

**A waiting complaint never sends him anywhere, and neither a repair nor time closes it.**
- Proved: the diagnosis puts a complaint that it's told is waiting on no part, so it isn't one of the two
  apartments that a part needs. Recording a repair opens and closes no complaint, and nor does the
  review that runs as time passes.
- Only tested: which complaints wait and where, which wait again after another repair, when a recovery is
  due and when it ends, `back` and `not_back`, that it's never `visit_first`, and that no volunteer is
  asked for it.

**Tenants never see a neighbor's answers.**
- Proved: take any two states that share just one tenant's own tenancies and complaints. Reading a
  complaint or their home, reporting, answering and volunteering get the same reply or refusal in
  both, apart from the verdict, `back_at`, which question is asked and which tap is to be tried. The
  function that picks a tenant's `back_at` gives only the time in the recorded repair. Their list shows
  each complaint as reading it would. An open complaint is always its apartment's present tenant's.
- Checked: nobody else changes what a tenant's complaint says.
- Only tested: the pages and cursors of that list, the id in the reply to a report, `GET /buildings`,
  headers, that the reply has the `back_at` that was picked, that one request leaves nothing of a
  neighbor's in a tenant's rows for the next, and that each handler sends just the reply that's proved.
  Pairs of servers that differ in a neighbor's complaints, answers, working reports, volunteering or
  times have to reply alike, byte for byte.
- Neither: how long a reply takes. What the verdict, the question and the tap may give away isn't limited.

**Only the right people see or change a building.**
- Proved: the two functions that admit callers admit just a building's superintendent to run it, and
  just an apartment's tenant to speak for it.
- Checked: plans, invitations, inspections, tenancies and tenants' words are changed only by those who may.
- Only tested: that each route asks for the right one, and that codes expire.

**Where a key is set, nobody adds a building without it.**
- Proved: the function that tests the key passes just a text with the same SHA-256 hash, or anyone if
  there's no key. The function that adds a building can't be called without its result.
- Only tested: that the key comes from `BUILDING_KEY`, that a refusal saves nothing, and that the key
  is in no reply, log or file.

**Only volunteers are asked to try a tap for others.**
- Proved: the function that picks a tap picks none for anyone else.
- Checked: nobody is volunteered by someone else.
- Only tested: that the tap is worth trying.

The proofs cover calls that return, and take the store's word for what it saves. Those about saved
rows (src/state/promises.stet) show that a new server starts out right and that each change keeps it
so. They take it that an older release's data was right too, and that the clock isn't set back, which
could make a stale report fresh again. That the first start after an upgrade keeps the old inspections
and noes, and places the open complaints by today's rules, is only tested, by test/upgrade.py.

Tests also run generated buildings and histories against a plain model, and complaints that arrive
together through crashes and disk faults. The histories have reports, answers about other outlets,
shutoffs and the other tap, inspections and their withdrawal, repairs, answers to `is_it_back`,
resolutions and their undoing, new plans, and tenants who are removed and replaced. test/largest.py runs
the largest plan, and slow/full_building.sh runs it with 4,000 open complaints, where the slowest request
has taken 100 to 250 ms, depending on the machine.
