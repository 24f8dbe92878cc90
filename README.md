# Is It Just My Apartment

When the hot water fails, a superintendent gets ten complaints, and can't tell whether they're one
problem. This HTTP service tells him. He describes which pipes, circuits and boilers feed each
apartment, and it calls those *parts*. Tenants report trouble and are led through simple checks, and
volunteers may be asked to try a tap.

The service puts complaints that have one cause into one *incident*, splits them again if the evidence
changes, and tells him which part to visit first. It tells each tenant whether it's just her apartment,
without showing her what her neighbors said. After a repair, it asks the tenants whether their service is back.

## Running it

    stet build
    tmp/main

It listens on http://127.0.0.1:8080 and keeps its data in data/. You can change those by setting `HOST`,
`PORT` and `DATA`.

**Set `BUILDING_KEY` wherever strangers can reach the server,** to a long random text. Adding a building
then needs that key, and nothing else does. If it's absent or empty, anyone who signs up can add
buildings until the server is full and refuses every complaint. Those who have the key are trusted
not to, as are the superintendents of buildings that were added before it was set.

**Take a backup before you upgrade,** by stopping the server and copying its data folder. Once a newer
release has started on the data, an older one refuses it, unless the two save it in the same form.

## An example

Start the server on an empty data folder with no key set, and run this in another shell. It needs curl
and Python 3. Sam describes a building whose boiler feeds two risers, and a tenant on each riser
reports that she has no hot water.

```sh
api() { curl -s "127.0.0.1:8080$3" -X "$2" -H "Authorization: Bearer $1" --json "${4-}"; }
sign_up() { curl -s 127.0.0.1:8080/join -d "name=$1&password=a+long+password" | show token; }

# Prints some fields of a JSON reply.
show() { python3 -c '
import json, sys
reply = json.load(sys.stdin)
def field(path):
    value = reply
    for key in path.split("."): value = value[int(key) if key.isdigit() else key]
    return value
print(*map(field, sys.argv[1:]))' "$@"; }

sam=$(sign_up sam)
b=/buildings/$(api $sam POST /buildings '{"name": "Elm Court"}' | show id)
api $sam PUT $b/plan '{
  "parts": [{"name": "main"}, {"name": "boiler", "fed_by": ["main"]},
            {"name": "riser A", "fed_by": ["boiler"]}, {"name": "riser B", "fed_by": ["boiler"]}],
  "apartments": [{"name": "1A", "hot_water": "riser A", "cold_water": "main"},
                 {"name": "1B", "hot_water": "riser B", "cold_water": "main"}]}'

ann=$(sign_up ann) bo=$(sign_up bo)
api $ann POST /move-in "$(api $sam POST $b/invitations '{"apartment": "1A"}')" > /dev/null
api $bo POST /move-in "$(api $sam POST $b/invitations '{"apartment": "1B"}')" > /dev/null

api $ann POST $b/my/reports '{"service": "hot_water", "level": "out"}' | show complaint.verdict
api $bo POST $b/my/reports '{"service": "hot_water", "level": "out"}' | show complaint.verdict
api $sam GET $b/incidents | show visit_first incidents.0.cause incidents.0.apartments
```

It prints:

    unsure
    shared
    boiler outage ['1A', '1B']

One complaint could have any cause, so Ann is told `unsure`. Bo is on the other riser, so the two complaints
point to the boiler, and she's told that the fault is `shared`. Sam sees one outage with both
apartments, and is sent to the boiler.

Now Sam mends it and expects hot water in 45 minutes, but Bo's comes back early. Run this in the same shell.

```sh
incident=$b/incidents/$(api $sam GET $b/incidents | show incidents.0.id)
api $sam POST $incident/repair '{"part": "boiler", "back_in_minutes": 45}'
api $bo POST $b/my/reports '{"service": "hot_water", "level": "working"}' | show complaint.status
api $ann GET $b/my/complaints | show complaints.0.verdict complaints.0.question.check

api $sam POST $incident/resolve '{"part": "boiler", "cause": "recovering"}'
api $sam GET $incident | show status back
```

It prints:

    working_again
    recovering is_it_back
    closed ['1B']

Bo's report closes her complaint, and Ann is then asked whether her hot water is back too. She hasn't
said no, so Sam's resolve closes her complaint and the incident. If that was too hasty, he has 24 hours to
undo it with `api $sam POST $incident/reopen`.

## The API

Bodies are JSON. `POST /join` and `POST /login` take `{name, password}` and return a `token`, which
the other routes need as a bearer token. `POST /logout` ends it. An error is `{error, message}`, with
a `field` if one is at fault. A building that isn't yours gets 404. A list of complaints comes newest
first, and takes `?limit=` and `?from=`, which is the last page's `next`.

| Anyone signed in | |
|-|-|
| `POST /buildings` `{name, key}` | Adds a building, and makes you its superintendent. If `BUILDING_KEY` is set, a missing or wrong `key` gets 403. Otherwise it's ignored |
| `GET /buildings` | Those that you run or live in |
| `POST /move-in` `{code}` | Makes you an apartment's tenant |

| A superintendent, under `/buildings/ID` | |
|-|-|
| `PUT /plan`, `GET /plan` | The `parts`, each with what it's `fed_by`, and the `apartments`, each with the part that brings it `hot_water`, `cold_water`, `heat` and `power`. Leave out a service that no shared part brings |
| `POST /invitations` `{apartment}` | Returns a `code` to hand to its tenant |
| `GET /tenants`, `DELETE /tenants/ID` | Lists tenants, and removes one |
| `GET /incidents` | The part to `visit_first`, and the open incidents in order. A `cause` is `outage`, `partial`, `unknown`, `local` or `recovering` |
| `GET /incidents/ID` | One incident, even if it's `merged` or `closed`, and the parts to `also_suspect`. A split may open a merged one again |
| `POST /incidents/ID/repair` `{part, back_in_minutes}` | Starts it recovering, or sets a new due time. The minutes are 0 (the default) to 1,440. If `part` isn't the one that it shows, you get 409 |
| `POST /incidents/ID/resolve` `{part, cause}` | Closes its complaints. Send the `part` that it showed, if any, and its `cause` if you like. If either has changed, you get 409. The cause `recovering` spares a complaint whose tenant was asked `is_it_back`, and said no or reported the trouble again, since your last repair of a part that feeds her tap |
| `POST /incidents/ID/reopen` | Undoes the `resolve` that closed it, and needs no body. You get 409 at 24 hours or later, or if it's open, merged or closed in another way. A complaint stays `resolved` if its tenant has gone, has another open for that service, or has since reported it working and not taken that back |
| `POST /inspections` `{part, is_working}` | Says that a part is delivering full service. `false` withdraws that part's findings that are under 30 minutes old, and ends its recoveries |
| `GET /complaints` | Every complaint, with its answers and its incident. `?incident=ID` narrows it |

| A tenant, under `/buildings/ID/my` | |
|-|-|
| `POST /reports` `{service, level}` | A level of `out` or `weak` opens or renews a complaint, and `working` closes it. Volunteers answer this way too. Reporting trouble takes back a `working` that's under 30 minutes old |
| `GET /complaints`, `GET /complaints/ID` | Your own. An open one has a `verdict` of `just_you`, `shared`, `unsure` or `recovering`, and may have a `question` or a `back_at` |
| `POST /complaints/ID/answers` `{check, answer}` | Answers a question, and returns the complaint with the next one |
| `PUT /volunteering` `{is_volunteer}` | Says whether you're willing to try a tap |
| `GET /home` | Your apartment, and in `please_try` any tap that you're asked to try. Nothing is pushed, so poll this |

An incident that blames a part starts *recovering* when he records a repair, or when a tenant closes her
complaint in it by saying that it works. Its open complaints then *wait*, and send him nowhere. Until
it's due, their tenants see `back_at`, and after that they're asked `is_it_back`. A `yes` closes the
complaint, and a `no` has it diagnosed afresh. If nothing fresh shows the part working, it then counts
from the moment of that `no`, so a part that fails again is found. The incident shows its due time as
`back_at`, and the apartments that are `back` and `not_back`. On other incidents those three are null.
Another repair has the `unknown` complaints in `not_back` wait again, unless the part is cleared of them.

A plan may have 1,000 apartments and 500 parts, each fed directly by up to 8 others. An account may
run 100 buildings, and a tenant may send 200 reports and answers in a UTC day. NOTES.md has the finer
rules.

## Limits

- **Two unrelated weak faults may be taken for one.** If two apartments have weak service, and their
  complaints outnumber the reports that it works, a part that feeds both can be blamed, though it has
  worked since. Resolving that closes both complaints.
- **A volunteer's report before he records a repair still splits the incident.** She has no complaint
  to close, so nothing starts to recover, and he may be sent to healthy parts downstream.
- **A second fault downstream goes unseen until the recovery is due.** Its complaints wait with the rest.
- **Two late noes with unrelated causes may be taken for one fault.** Once the last report that the part
  works is 30 minutes old, they look just like a second failure.
- **He may be sent to a healthy part** if a fault begins upstream of a recovery, or tenants complain while
  it's closed and he then reopens it. The complaints that wait don't count, so the rest point elsewhere.
- **Renaming a part loses its inspections and its recovery.** A plan knows a part only by its name.
- **An open complaint never gets too old to count.** One from weeks ago can make an outage with a new one.
- **What an older release closed may be reopened wrongly.** For 24 hours after an upgrade from a release
  without `reopen`, he may get back an incident that its tenants closed, or the recovery of a dead part.
- **The server's clock has to be right.** Setting it back even by seconds can clear a real outage, since a
  report of working service then seems to follow the complaints that came after it. Until it catches up,
  gaps between a tenant's complaint ids show that others on the server have been active.
- **A superintendent who lives in the building** sees all of his neighbors' answers.
- **The time that a reply takes can give something away.** A tenant's replies are slower when the
  building has more reports: by about 50 µs for 28 of them.

## What is proved, and what is only tested

What's proved holds for every input, and `stet prove` checks it. What's tested holds for the cases that
`stet test --scripts` tries. A part is *blamed* when it's shown with the cause `outage` or `partial`. A report
or an inspection is *fresh* for 30 minutes, and if it's taken back in that time, it counts for none of these rules.

**Which part is blamed**
- It's proved that a total outage is never blamed on a part with a fresh report or inspection that shows any
  service downstream of it, even weak service.
- It's proved that a complaint of no service is never put on a part that was seen working downstream, either
  in the last 30 minutes or since the complaint. A complaint starts over if its tenant reports it again. It
  may also do so if she answers no when asked whether it's back, and nothing fresh shows the part working.
- It's proved that once a sign of working service is no longer fresh, nobody can take it back. It goes only if
  a plan drops its apartment or part.
- It's proved that a part is blamed only for open complaints from two or more apartments.
- It's only tested that a part that has really failed is found, that the best of the parts that feed a tap is
  chosen, and that he's shown the visits in the right order. It's also only tested that a report of weak service
  outlasts its complaint, and that one old complaint of weak service stays out of a new outage.

**Complaints and incidents**
- It's proved that no complaint is ever removed, and that each belongs to exactly one incident, which is open
  for as long as the complaint is.
- It's proved that resolving an incident closes no other incident's complaints, and that neither a repair nor
  the passing of time closes any.
- It's only tested which incident carries on in a merge or a split, and that an incident with no part is
  always about the same complaint.

**After a repair**
- It's proved that if a tenant is asked whether it's back, and says no or reports the trouble again, no resolve
  with the cause `recovering` closes her complaint until he records another repair in her building. It's only
  tested that the repair has to be of a part that feeds her tap.
- It's only tested which complaints wait, that those never send him anywhere, and when a recovery is due or ends.

**Reopening**
- It's proved that reopening closes no complaint, and opens only those that the resolve closed.
- It's proved that a complaint that its tenant closed is never opened again. One that he resolved stays closed
  if her apartment has a saved report, from then or later, that the service works.
- It's only tested that the incident keeps its id, and that its recovery goes on.

**Privacy and access**
- It's proved that a tenant gets the same reply whatever her neighbors have said, when she reads a complaint or
  her home, reports, answers or volunteers. The exceptions are the verdict, `back_at`, the question, the tap
  that she's asked to try and a new complaint's id.
- It's proved that only a volunteer is asked to try a tap. The functions that check for a building's
  superintendent, an apartment's tenant and the server's key are proved to admit nobody else.
- It's only tested that each route uses the right check and sends just the reply that's proved, and that lists'
  pages, ids, headers and later requests give nothing away. It's also only tested that invitation codes expire,
  and that the key is in no reply, log or file.

**Gaps**
- A tenant isn't protected by a no that she gives before she's asked, or from a resolve that's sent with no cause.
- A resolve that leaves a complaint open, because its tenant said no, can't be undone.
- A tenant's report that it works is lost if he removes her and a plan drops her apartment, even if both then
  come back before he reopens the incident.
- Nothing limits what the verdict, the question, the tap or the time that a reply takes may give away.
- The proofs cover only calls that return. They assume that the store saves what it's given, that an older
  release's data was right, and that the clock isn't set back. Upgrading that data is only tested.

The store also checks 21 rules on every change, about who may act, complaints, evidence and blame, and saves
nothing if one is broken. They're in src/state/rules.stet.

The tests compare generated buildings and histories with a plain model, and send requests together through
crashes and disk faults. test/largest.py runs the largest plan. slow/full_building.sh runs it with 4,000 open
complaints, where the slowest request has taken 100 to 250 ms, depending on the machine.
