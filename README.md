# Is It Just My Apartment

An HTTP service that combines tenants' answers to tell a local fault from a failed shared pipe,
circuit or boiler. A superintendent describes what feeds each apartment. Tenants report trouble and
are led through simple checks, and volunteers may be asked to try a tap. Complaints with one cause
are merged into one incident, and split again if the evidence changes. The superintendent is told
which part to visit first.

## Running it

    stet build
    tmp/main

It listens on http://127.0.0.1:8080 and keeps its data in data/. `HOST`, `PORT` and `DATA` change
those. In another shell, this sets up a building and breaks its boiler:

```sh
api() { curl -s "127.0.0.1:8080$3" -X "$2" -H "Authorization: Bearer $1" ${4:+--json "$4"}; echo; }
field() { python3 -c "import json, sys; print(json.load(sys.stdin)['$1'])"; }
sign_up() { curl -s 127.0.0.1:8080/join -d "name=$1&password=a+long+password" | field token; }

sam=$(sign_up sam)
b=/buildings/$(api $sam POST /buildings '{"name": "Elm Court"}' | field id)
api $sam PUT $b/plan '{
  "parts": [{"name": "main"}, {"name": "boiler", "fed_by": ["main"]},
            {"name": "riser A", "fed_by": ["boiler"]}, {"name": "riser B", "fed_by": ["boiler"]}],
  "apartments": [{"name": "1A", "hot_water": "riser A", "cold_water": "main"},
                 {"name": "1B", "hot_water": "riser B", "cold_water": "main"}]}'

for apartment in 1A 1B; do
  tenant=$(sign_up tenant$apartment)
  api $tenant POST /move-in "$(api $sam POST $b/invitations "{\"apartment\": \"$apartment\"}")"
  api $tenant POST $b/my/reports '{"service": "hot_water", "level": "out"}'
done

api $sam GET $b/incidents    # {"visit_first":"boiler", …}
```

## The API

Bodies are JSON. `POST /join` and `POST /login` take `{name, password}` and return a `token`, which
the other routes need as a bearer token. `POST /logout` ends it. An error is `{error, message}`, with
a `field` if one is at fault. A building that isn't yours gets 404. A list of complaints comes newest
first, and takes `?limit=` and `?from=`, which is the last page's `next`.

| Anyone signed in | |
|-|-|
| `POST /buildings` `{name}` | Adds a building, and makes you its superintendent |
| `GET /buildings` | Those that you run or live in |
| `POST /move-in` `{code}` | Makes you an apartment's tenant |

| A superintendent, under `/buildings/ID` | |
|-|-|
| `PUT /plan`, `GET /plan` | The `parts`, each with what it's `fed_by`, and the `apartments`, each with the part that brings it `hot_water`, `cold_water`, `heat` and `power`. Leave out a service that no shared part brings |
| `POST /invitations` `{apartment}` | Returns a `code` to hand to its tenant |
| `GET /tenants`, `DELETE /tenants/ID` | Lists tenants, and removes one |
| `GET /incidents` | The part to `visit_first`, and the open incidents in order. A `cause` is `outage`, `partial`, `unknown` or `local` |
| `GET /incidents/ID` | One incident, even if it's `merged` or `closed`, and the parts to `also_suspect` |
| `POST /incidents/ID/resolve` `{part}` | Closes its complaints. Send the `part` that it showed, if any. If that has changed, you get 409 |
| `POST /inspections` `{part, is_working}` | Says that a part is delivering full service, or takes that back |
| `GET /complaints` | Every complaint, with its answers and its incident. `?incident=ID` narrows it |

| A tenant, under `/buildings/ID/my` | |
|-|-|
| `POST /reports` `{service, level}` | A level of `out` or `weak` opens or renews a complaint, and `working` closes it. Volunteers answer this way too. Reporting trouble takes back a `working` that's under 30 minutes old |
| `GET /complaints`, `GET /complaints/ID` | Your own. An open one has a `verdict` of `just_you`, `shared` or `unsure`, and may have a `question` |
| `POST /complaints/ID/answers` `{check, answer}` | Answers a question, and returns the complaint with the next one |
| `PUT /volunteering` `{is_volunteer}` | Says whether you're willing to try a tap |
| `GET /home` | Your apartment, and in `please_try` any tap that you're asked to try. Nothing is pushed, so poll this |

A plan may have 1,000 apartments and 500 parts, each fed directly by up to 8 others. An account may
run 100 buildings, and a tenant may send 200 reports and answers in a UTC day. NOTES.md has the finer
rules, and the open questions.

## How sure the rules are

| Rule | Proved | Checked on every change | Only tested |
|-|-|-|-|
| No total outage is blamed on a part with a fresh report of service downstream | The diagnosis never does it, for any evidence that it's given, and its idea of downstream misses no chain of links | What's saved obeys it, by a separate check that starts from the stored plan and reports | That a part that has really failed is found, and the order of visits |
| A report of working service that has stood for 30 minutes keeps earlier complaints of no service off the parts that feed it | A word of trouble takes back just the reports under 30 minutes old, and a new report doesn't push out one that has stood. The diagnosis never puts such a complaint on a part with a later report downstream, for any evidence that it's given | No report that has stood is taken back, unless a plan drops its apartment. No complaint of no service is saved on a part with a later or a fresh report downstream, even as a partial fault | That each report and answer is recorded and reaches the diagnosis, and how weak complaints are weighed |
| Every complaint belongs to exactly one incident | No route or job removes a complaint, or leaves one without an incident that's open while it is. The grouping puts each in one group, together just when the same part is blamed, and gives no incident to two groups | Each complaint's one incident exists, and is open while the complaint is | Which incident carries on, and the record of merges and splits |
| Tenants never see a neighbor's answers | The two functions that give a tenant complaints return only that tenant's | | That no reply shows more. Neighbors' answers do shape the verdict, the question and the request to try a tap |
| Only the right people see or change a building | The two functions that admit callers admit only a building's superintendent to run it, and only an apartment's tenant to speak for it | Plans, invitations, inspections, tenancies and tenants' words are changed only by those who may | That each route asks for the right one, and that codes expire |
| Only volunteers are asked to try a tap for others | The function that picks a tap picks none for anyone else | Nobody is volunteered by someone else | That the tap is worth trying |

The proofs cover calls that return, and take the store's word for what it saves. Tests also run
generated buildings and histories against a plain model, and complaints that arrive together through
crashes and disk faults. test/largest.py runs the largest plan, and slow/full_building.sh runs it with
4,000 open complaints, where the slowest request took 150 to 250 ms.
