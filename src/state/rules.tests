// These tests break each rule on purpose. The routes never do, so nothing else would notice if a
// rule were weakened or removed.
import runtime
import ../logic/plan { Apartment, Part }

// A building "b", whose superintendent is Sam. Ann lives in 1A, and there's a code for 2A.
// Ann has made the complaint "c", which is in the incident "i". She said 30 minutes ago that her
// power works, and 29 minutes ago that her cold water does. Di, in 1B, made the complaint "d" of
// weak service an hour ago, which is in "i" too.
fn sample() -> State {
  var state = State {}
  state.buildings.put("b", Building { name: "Elm Court", superintendent: "sam" })
  state.plans.put("b", Plan {
    parts: [Part { name: "boiler" }, Part { name: "riser", fed_by: ["boiler"] }],
    apartments: [
      Apartment { name: "1A", hot_water: "riser", heat: "riser" },
      Apartment { name: "1B", hot_water: "riser" },
    ],
  })

  state.tenancies.put(("b", "1A"), Tenancy { user_id: "ann" })
  state.tenancies.put(("b", "1B"), Tenancy { user_id: "di" })
  state.invitations.put(("b", "2A"), Invitation { code_hash: [0; 32], expires_at: Moment.epoch() })
  state.complaints.put(("b", "c"), cold_shower())
  state.complaints.put(("b", "d"), lukewarm_shower())
  state.incidents.put(("b", "i"), Incident { opened_at: Moment.epoch() })
  state.working.put(("b", "1A", "power"), Sightings.of(Moment.epoch() - 30m))
  state.working.put(("b", "1A", "cold_water"), Sightings.of(Moment.epoch() - 29m))
  state
}

fn cold_shower() -> Complaint {
  Complaint {
    tenant: "ann",
    apartment: "1A",
    service: :hot_water,
    symptom: :out,
    reported_at: Moment.epoch(),
    incident: "i",
  }
}

fn lukewarm_shower() -> Complaint {
  Complaint {
    ..cold_shower(),
    tenant: "di",
    apartment: "1B",
    symptom: :weak,
    reported_at: Moment.epoch() - 1h,
  }
}

// Returns the name of the rule that refuses this edit, or "" if none does.
fn broken_rule(
  user_id: Str,
  before: State = sample(),
  now: Moment = Moment.epoch(),
  make_edit: fn(edit State),
) -> Text {
  var after = copy before, tx = saved_state.fake_tx(user_id, now)
  make_edit(edit after)
  saved_state.run_rules(before, after, edit tx)
  if tx.broken_rule is some(rule) { "{rule.text()}" } else { "" }
}

test "a building can't be taken over or removed" {
  rule = "a building stays with the superintendent who added it"
  taken = Building { name: "Mine", superintendent: "eve" }
  expect broken_rule("eve", state => state.buildings.put("c", taken)) == ""
  expect broken_rule("eve", state => state.buildings.put("b", taken)) == rule
  expect broken_rule("sam", state => state.buildings.put("c", taken)) == rule
  expect broken_rule("sam", state => state.buildings.remove("b")) == rule
}

test "a superintendent has at most 100 buildings" {
  var state = State {}, tx = saved_state.fake_tx("sam", Moment.epoch())
  for _ in 0..100 { _ = state.add_building(edit tx, KeyHolder {}, "Elm Court") }
  expect state.add_building(edit tx, KeyHolder {}, "One more") fails error.Error { status: 409, .. }
}

test "only its superintendent changes a building's plan" {
  plan = Plan { parts: [], apartments: [] }
  expect broken_rule("sam", state => state.plans.put("b", plan)) == ""
  expect broken_rule("eve", state => state.plans.put("b", plan))
    == "only its superintendent changes a building's plan"
}

test "only its superintendent invites a building's tenants" {
  invitation = Invitation { code_hash: [1; 32], expires_at: Moment.epoch() }
  expect broken_rule("sam", state => state.invitations.put(("b", "3A"), invitation)) == ""
  expect broken_rule("ann", state => state.invitations.put(("b", "3A"), invitation))
    == "only its superintendent invites a building's tenants"
}

test "nobody moves in uninvited, or puts a neighbor out" {
  rule = "a tenant uses up an invitation, and stays until they're removed"
  apartment = each("1A", "2A", "3A")
  eve = Tenancy { user_id: "eve" }
  expect broken_rule("eve", state => state.tenancies.put(("b", apartment), eve)) == rule
  expect broken_rule("eve", state => state.tenancies.remove(("b", "1A"))) == rule
  expect broken_rule("sam", state => state.tenancies.remove(("b", "1A"))) == ""
}

test "only its tenant speaks for an apartment" {
  (user_id, rule) = each(("ann", ""), ("sam", "only its tenant speaks for an apartment"))
  reworded = Complaint { ..cold_shower(), symptom: :weak }
  expect broken_rule(user_id, state => state.complaints.put(("b", "c"), reworded)) == rule
  expect broken_rule(
    user_id,
    state => state.working.put(("b", "1A", "heat"), Sightings.of(Moment.epoch())),
  ) == rule
}

test "removing a tenant can't remove their fresh reports" {
  found = broken_rule("sam", state => {
    state.tenancies.remove(("b", "1A"))
    state.working.remove(("b", "1A", "cold_water"))
  })

  expect found == "only its tenant speaks for an apartment"
}

test "a report that has stood can't be removed, backdated or replaced by a fresh one" {
  (service, rule) = each(
    ("cold_water", ""),
    ("power", "a report that has stood for 30 minutes is never taken back"),
  )
  tap = ("b", "1A", service)
  expect broken_rule("ann", state => state.working.remove(tap)) == rule
  for other in [Sightings.of(Moment.epoch() - 1h), Sightings.of(Moment.epoch())] {
    expect broken_rule("ann", state => state.working.put(tap, other)) == rule
  }
}

test "an inspection that has stood can't be removed, backdated or replaced by a fresh one" {
  (age, rule) =
    each((29m, ""), (30m, "an inspection that has stood for 30 minutes is never withdrawn"))
  var before = sample()
  before.inspections.put(("b", "boiler"), Sightings.of(Moment.epoch() - age))
  new_age = each<Duration?>(none, some(1h), some(0s))
  found = broken_rule("sam", before, state => match new_age {
    none => state.inspections.remove(("b", "boiler"))
    some(other) => state.inspections.put(("b", "boiler"), Sightings.of(Moment.epoch() - other))
  })

  expect found == rule
}

test "a complaint is never removed" {
  expect broken_rule("ann", state => state.complaints.remove(("b", "c")))
    == "a complaint is never removed"
}

const closing_rule =
  "its tenant or superintendent closes a complaint, and only undoing a resolve opens it"

test "a neighbor can't close a complaint, and nobody can give a false reason" {
  (user_id, status) = (each("ann", "sam", "eve"), each(Status.all))
  is_allowed = status is :open or (user_id, status) is ("ann", :working_again) | ("sam", :resolved)
  closed = Complaint { ..cold_shower(), status }
  expect broken_rule(user_id, state => state.complaints.put(("b", "c"), closed))
    == if is_allowed { "" } else { closing_rule }
}

test "with no resolve to undo, a closed complaint can't be opened again, or moved" {
  closed = Complaint { ..cold_shower(), status: :resolved }
  var before = sample()
  before.complaints.put(("b", "c"), closed)
  before.incidents.put(("b", "j"), Incident { opened_at: Moment.epoch() })
  edited = each(cold_shower(), Complaint { ..closed, incident: "j" })
  expect broken_rule("sam", before, state => state.complaints.put(("b", "c"), edited))
    == closing_rule
}

test "only he opens a complaint again, within 24 hours of the resolve that closed it" {
  (user_id, age) = (each("sam", "ann"), each(24h - 1ms, 24h))
  (status, listed) = (each(Status.resolved, Status.working_again, Status.moved_out), each("c", "d"))
  var before = sample()
  before.complaints.put(("b", "c"), Complaint { ..cold_shower(), status })
  resolution = Resolution { at: Moment.epoch() - age, complaints: Set.of([Text(listed)]) }
  before.resolutions.put(("b", "i"), resolution)
  found = broken_rule(user_id, before, state => state.complaints.put(("b", "c"), cold_shower()))
  expect found == match status {
    :working_again => "a complaint that its tenant closed is never opened again"
    :resolved if user_id == "sam" and age < 24h and listed == "c" => ""
    else => closing_rule
  }
}

test "a closed incident opens only by using up a resolve that's under 24 hours old" {
  (age, is_used_up) = (each<Duration?>(none, some(24h - 1ms), some(24h)), each(false, true))
  var before = sample()
  before.incidents.put(("b", "j"), Incident { opened_at: Moment.epoch(), ended_at: Moment.epoch() })
  if age is some(ago) {
    before.resolutions.put(("b", "j"), Resolution { at: Moment.epoch() - ago, complaints: Set() })
  }

  found = broken_rule("sam", before, state => {
    state.incidents.put(("b", "j"), Incident { opened_at: Moment.epoch() })
    if is_used_up { state.resolutions.remove(("b", "j")) }
  })

  is_allowed = age == some(24h - 1ms) and is_used_up
  expect found
    == if is_allowed { "" } else { "a closed incident opens only when its resolve is undone" }
}

test "only its superintendent resolves or reopens an incident" {
  (user_id, rule) =
    each(("sam", ""), ("ann", "only its superintendent resolves or reopens an incident"))
  resolution = Resolution { at: Moment.epoch(), complaints: Set() }
  expect broken_rule(user_id, state => state.resolutions.put(("b", "i"), resolution)) == rule
}

test "a complaint can't be left without an incident" {
  rule = "every complaint is in an incident, which is open while it is"
  strayed = Complaint { ..cold_shower(), incident: "nowhere" }
  ended = Incident { opened_at: Moment.epoch(), ended_at: Moment.epoch() }
  expect broken_rule("ann", state => state.complaints.put(("b", "c"), strayed)) == rule
  expect broken_rule("ann", state => state.incidents.remove(("b", "i"))) == rule
  expect broken_rule("ann", state => state.incidents.put(("b", "i"), ended)) == rule
}

test "an outage can't be blamed on a part with fresh service downstream" {
  rule = "no outage is blamed on a part with fresh service downstream"
  blamed = Incident { blame: :outage("boiler"), opened_at: Moment.epoch() }
  (age, expected) = each((29m, rule), (30m, ""))
  sign = each("working", "weak complaint", "weak tap")
  found = broken_rule("ann", state => {
    state.incidents.put(("b", "i"), blamed)
    at = Moment.epoch() - age
    if sign == "weak complaint" {
      state.complaints.put(("b", "c"), Complaint {
        ..cold_shower(),
        symptom: :weak,
        reported_at: at,
      })
    } else if sign == "weak tap" {
      state.add_trouble(("b", "1A", "heat"), :weak, at)
    } else {
      state.working.put(("b", "1A", "heat"), Sightings.of(at))
    }
  })

  expect found == expected
}

const cleared_rule = "a cleared part isn't blamed for a complaint of no service"

// Ann's complaint is `age` old, and so blamed. Her radiator was warm `report_age` ago.
fn rule_against(blame: Blame, symptom: Symptom, age: Duration, report_age: Duration) -> Text {
  broken_rule("ann", state => {
    state.incidents.put(("b", "i"), Incident { blame, opened_at: Moment.epoch() })
    state.complaints.put(("b", "c"), Complaint {
      ..cold_shower(),
      symptom,
      reported_at: Moment.epoch() - age,
    })

    state.working.put(("b", "1A", "heat"), Sightings.of(Moment.epoch() - report_age))
  })
}

test "no service can't be put down to a part that has worked since, however long ago" {
  blame = each(Blame.outage("boiler"), Blame.partial("boiler"), Blame.outage("riser"))
  (report_age, rule) = each((30m, cleared_rule), (24h, cleared_rule), (24h + 1ms, ""))
  expect rule_against(blame, :out, 24h, report_age) == rule
}

test "no service can't be put down to a partial fault of a part that has just worked" {
  expect rule_against(:partial("boiler"), :out, 0s, 30m - 1ms) == cleared_rule
  expect rule_against(:partial("boiler"), :out, 0s, 30m) == ""
}

test "weak service can be put down to a part that works for others" {
  expect rule_against(:partial("boiler"), :weak, 24h, each(1m, 1h)) == ""
}

test "a part is cleared by its latest report, and not by one upstream of it" {
  (boiler_age, riser_age) = each((1h, 3h), (3h, 1h))
  blamed = each("boiler", "riser")
  now = Moment.epoch() + 2h
  found = broken_rule("sam", now: now, state => {
    state.incidents.put(("b", "i"), Incident { blame: :outage(blamed), opened_at: Moment.epoch() })
    state.inspections.put(("b", "boiler"), Sightings.of(now - boiler_age))
    state.inspections.put(("b", "riser"), Sightings.of(now - riser_age))
  })

  expect found == if blamed == "riser" and riser_age == 3h { "" } else { cleared_rule }
}

test "a part can't be blamed for one apartment, however many complaints it has" {
  blamed = Incident { blame: each(:outage("riser"), :partial("riser")), opened_at: Moment.epoch() }
  (status, rule) =
    each((Status.open, ""), (Status.resolved, "a part is blamed only for two or more apartments"))
  var before = sample()
  before.complaints.put(("b", "e"), Complaint { ..cold_shower(), service: :heat })
  found = broken_rule("sam", before, state => {
    state.incidents.put(("b", "i"), blamed)
    state.complaints.put(("b", "d"), Complaint { ..lukewarm_shower(), status })
  })

  expect found == rule
}

test "only its superintendent inspects a building's parts" {
  (user_id, rule) =
    each(("sam", ""), ("ann", "only its superintendent inspects a building's parts"))
  expect broken_rule(
    user_id,
    state => state.inspections.put(("b", "riser"), Sightings.of(Moment.epoch())),
  ) == rule
}

test "an outage can't be blamed on a part upstream of one that was just found working" {
  found = broken_rule("sam", state => {
    state.incidents.put(("b", "i"), Incident {
      blame: :outage("boiler"),
      opened_at: Moment.epoch(),
    })

    state.inspections.put(("b", "riser"), Sightings.of(Moment.epoch()))
  })

  expect found == "no outage is blamed on a part with fresh service downstream"
}

test "only its superintendent records a building's repairs" {
  (user_id, rule) =
    each(("sam", ""), ("ann", "only its superintendent records a building's repairs"))
  var recovery = Recovery { began_at: Moment.epoch() }
  expect broken_rule(user_id, state => state.recoveries.put(("b", "i"), recovery)) == ""
  recovery.record_repair(Repair { recorded_at: Moment.epoch(), back_at: Moment.epoch() + 1h })
  expect broken_rule(user_id, state => state.recoveries.put(("b", "i"), recovery)) == rule
}

test "only its tenant says that a complaint isn't mended" {
  (user_id, rule) = each(("ann", ""), ("di", "only its tenant says that a complaint isn't mended"))
  expect broken_rule(user_id, state => state.noes.put(("b", "c"), ())) == rule
}

test "only a repair clears an answer that it isn't back" {
  earlier = Repair { recorded_at: Moment.epoch() - 1h, back_at: Moment.epoch() }
  var recovery = Recovery { began_at: earlier.recorded_at, repair: earlier }, before = sample()
  before.buildings.put("other", Building { name: "Oak Court", superintendent: "sam" })
  before.recoveries.put(("b", "i"), recovery)
  before.noes.put(("b", "c"), ())
  recovery.record_repair(Repair { ..earlier, recorded_at: Moment.epoch() })
  repaired = each<Text?>(none, some("other"), some("b"))
  found = broken_rule("sam", before, state => {
    state.noes.remove(("b", "c"))
    if repaired is some(building) { state.recoveries.put((building, "i"), recovery) }
  })

  expect found
    == if repaired == some("b") { "" } else { "only a repair clears an answer that it isn't back" }
}

test "an upgrade may fill in only its own table, and only as it sets its marker" {
  (is_for_noes, was_done) = (each(false, true), each(false, true))
  var before = sample()
  before.has_old_resolves = was_done
  before.has_old_noes = was_done
  resolution = Resolution { at: Moment.epoch(), complaints: Set() }
  for fills_noes in [false, true] {
    found = broken_rule("", before, state => {
      if is_for_noes { state.has_old_noes = true } else { state.has_old_resolves = true }
      if fills_noes {
        state.noes.put(("b", "c"), ())
      } else {
        state.resolutions.put(("b", "i"), resolution)
      }
    })

    expect (found == "") == (fills_noes == is_for_noes and not was_done)
  }
}

test "nobody is volunteered by someone else" {
  (user_id, rule) = each(("ann", ""), ("sam", "nobody is volunteered by someone else"))
  willing = Tenancy { user_id: "ann", is_volunteer: true }
  expect broken_rule(user_id, state => state.tenancies.put(("b", "1A"), willing)) == rule
}

fn part_name(number: Int) -> Name { Name("part {number}".pad_end(80, '-')) }

// The parts form one chain, with every tap at its far end, as in test/largest.py.
fn largest_plan(apartment_kind: Str) -> Plan {
  parts = List.filled_by(500, i => Part {
    name: part_name(i),
    fed_by: List.filled_by(min(i, 8), j => part_name(i - 1 - j)),
  })

  last = part_name(499)
  apartments = List.filled_by(1_000, i => Apartment {
    name: Name("{apartment_kind} {i}"),
    hot_water: last,
    cold_water: last,
    heat: last,
    power: last,
  })

  Plan { parts, apartments }
}

// Every tap was reported working `age` ago, which a script can't wait for.
fn largest_building(age: Duration) -> State {
  var state = State {}
  plan = largest_plan("apartment")
  state.buildings.put("b", Building { name: "Tower", superintendent: "sam" })
  state.plans.put("b", plan)
  for apartment in plan.apartments {
    for service in Service.all {
      state.working.put(("b", apartment.name, service.name), Sightings.of(Moment.epoch() - age))
    }
  }

  state
}

// The work that the rules do to check a plan that renames every apartment.
fn steps_to_rename(before: State) -> Int {
  var after = copy before, tx = saved_state.fake_tx("sam", Moment.epoch())
  after.set_plan(edit tx, Superintendent { building: "b" }, largest_plan("flat"))
  began = steps_so_far()
  saved_state.run_rules(before, after, edit tx)
  expect tx.broken_rule is none
  steps_so_far() - began
}

// Unlike a time, this is the same on every machine.
fn steps_so_far() -> Int {
  runtime.read(:test_steps) else panic("a test counts its steps")
}

// Every building's writes wait for this one.
test "dropping apartments isn't ten times the work once their reports have stood" {
  set_time_limit(120s)
  expect steps_to_rename(largest_building(24h)) < 10 * steps_to_rename(largest_building(1m))
}
