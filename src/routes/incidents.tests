import server/scenarios { power_loss, start, stored_rows, wait }
import ../scenes {
  all_out, all_six, asked, elm_court, mended_for_a_while, one_is_back, Sufferer, with_tenants,
}

with scenarios

test "incidents merge and split as evidence arrives" {
  with_tenants((sam, tenants) => {
    first = tenants["1A"].complain()
    expect sam.incident_of(first).text_at("cause") == "unknown"
    oldest = sam.incident_of(first).text_at("id")

    _ = tenants["2A"].complain()
    expect sam.incident_of(first).text_at("part") == "riser A"
    third = tenants["1B"].complain()
    merged = sam.incident_of(third)
    expect merged.text_at("id") == oldest and merged.text_at("part") == "boiler"
    expect merged.json_at("apartments") == `["1A","1B","2A"]`

    _ = tenants["2B"].report("hot_water", "working")
    (riser, alone) = (sam.incident_of(first), sam.incident_of(third))
    expect riser.text_at("id") == oldest and riser.text_at("part") == "riser A"
    expect alone.text_at("cause") == "local" and alone.text_at("split_from") == oldest
    expect sam.get("/complaints?incident={oldest}").int_at("complaints.size") == 2

    _ = tenants["1B"].report("hot_water", "working")
    expect sam.incident_of(third).text_at("status") == "closed"
  })
}

test "a corrected plan merges incidents, and a tenant who leaves takes their word with them" {
  with_tenants((sam, tenants) => {
    expect sam.put("/plan", elm_court.replace(`,"fed_by":["boiler"]`, "")).status() == 204
    (first, second) = (tenants["1A"].complain(), tenants["1B"].complain())
    (older, newer) = (sam.incident_of(first).text_at("id"), sam.incident_of(second).text_at("id"))
    expect older != newer

    expect sam.put("/plan", elm_court).status() == 204
    merged = sam.get("/incidents/{newer}")
    expect merged.text_at("status") == "merged" and merged.text_at("merged_into") == older
    expect sam.incident_of(second).text_at("part") == "boiler"

    sam.remove_tenant("1B")
    expect sam.incident_of(first).text_at("cause") == "unknown"
  })
}

test "a part is blamed once the report that cleared it goes stale, even across a restart" {
  with_tenants((sam, tenants) => {
    _ = tenants["3A"].report("hot_water", "working")
    wait(1m)
    (id, _) = (tenants["1A"].complain(), tenants["2A"].complain())
    power_loss()
    start([])
    wait(28m)
    expect sam.incident_of(id).text_at("cause") == "unknown"
    wait(2m)
    expect sam.incident_of(id).text_at("part") == "riser A"
  })
}

test "the superintendent is sent to the outage that affects the most apartments" {
  with_tenants((sam, tenants) => {
    _ = tenants["1B"].report("heat", "out")
    id = tenants["1A"].complain()
    expect sam.first_visit() == "null"
    expect sam.incident_of(id).json_at("also_suspect") == `["riser A","boiler","main"]`

    _ = tenants["2A"].complain()
    for apartment in ["1A", "1B"] { _ = tenants[apartment].report("power", "weak") }
    _ = tenants["1A"].report("cold_water", "working")
    rounds = sam.get("/incidents")
    expect rounds.text_at("visit_first") == "riser A"
      and rounds.text_at("incidents.1.cause") == "partial"
    expect rounds.text_at("incidents.2.cause") == "local" and rounds.int_at("incidents.size") == 3
    expect sam.incident_of(id).json_at("also_suspect") == `["boiler"]`

    for apartment in ["1A", "1B"] { _ = tenants[apartment].report("power", "out") }
    expect sam.first_visit() == "panel"
  })
}

test "resolving an incident closes its complaints, unless its blame has moved" {
  with_tenants((sam, tenants) => {
    (id, _) = (tenants["1A"].complain(), tenants["2A"].complain())
    unrelated = tenants["1A"].report("power", "out").text_at("complaint.id")
    _ = tenants["1A"].report("cold_water", "working")
    incident = sam.incident_of(id).text_at("id")

    _ = tenants["1B"].complain()
    expect sam.send_resolve(incident, part: "riser A").text_at("error") == "other_part"
    sam.resolve(incident, part: "boiler")
    expect sam.send_resolve(incident, part: "boiler").text_at("error") == "ended"
    expect tenants["1A"].get("/my/complaints/{id}").text_at("status") == "resolved"
    expect sam.incident_of(id).text_at("status") == "closed"
    expect tenants["1A"].get("/my/complaints/{unrelated}").text_at("status") == "open"
    sam.resolve(sam.incident_of(unrelated).text_at("id"))
  })
}

test "resolving with a cause is refused if the incident's is different" {
  with_tenants((sam, tenants) => {
    (id, _) = (tenants["1A"].complain(), tenants["2A"].complain())
    incident = sam.incident_of(id).text_at("id")

    _ = tenants["2A"].report("hot_water", "weak")
    expect sam.send_resolve(incident, part: "riser A", cause: "leak").status() == 400
    refusal = sam.send_resolve(incident, part: "riser A", cause: "outage")
    expect refusal.status() == 409 and refusal.text_at("error") == "other_cause"
    expect sam.findings() == ["partial of riser A [1A,2A]"]
    sam.resolve(incident, part: "riser A", cause: "partial")
    expect sam.findings().is_empty()
  })
}

test "finding the boiler sound sends the superintendent on to the risers" {
  with_tenants((sam, tenants) => {
    _ = all_out(tenants, ["1A", "2A", "1B", "2B"])
    expect sam.post("/inspections", `{"part":"pump","is_working":true}`).status() == 400
    sam.inspect("boiler", is_working: true)
    rounds = sam.get("/incidents")
    expect rounds.text_at("visit_first") == "riser A"
      and rounds.text_at("incidents.1.part") == "riser B"

    sam.inspect("boiler", is_working: false)
    expect sam.first_visit() == "boiler"
  })
}

test "reports go with the apartments and parts that a plan drops" {
  with_tenants((sam, tenants) => {
    _ = tenants["3B"].report("hot_water", "working")
    if each(false, true) { wait(30m) }  // Even one that has stood.
    sam.remove_tenant("3B")
    sam.inspect("boiler", is_working: true)
    expect stored_rows("working").size == 1 and stored_rows("inspections").size == 1
    expect sam.put("/plan", elm_court.replace("3B", "4B").replace("boiler", "heater")).status()
      == 204
    expect stored_rows("working").is_empty() and stored_rows("inspections").is_empty()
  })
}

test "an old local fault stays out of a new outage, and open when that's resolved" {
  with_tenants((sam, tenants) => {
    id = tenants["1A"].complain()
    wait(5m)
    _ = tenants["2A"].report("hot_water", "working")
    wait(24h - 5m)
    _ = tenants["2A"].complain()
    expect sam.findings() == ["local [1A]", "unknown [2A]"]
    expect tenants["1A"].get("/my/complaints/{id}").text_at("verdict") == "just_you"
    expect sam.first_visit() == "null"

    power_loss()
    start([])
    outage = sam.incident_of(tenants["1B"].complain()).text_at("id")
    expect sam.findings() == ["local [1A]", "outage of boiler [1B,2A]"]
    sam.resolve(outage, part: "boiler")
    expect tenants["1A"].get("/my/complaints/{id}").text_at("status") == "open"
    expect sam.findings() == ["local [1A]"]
  })
}

test "a report of working service can be taken back for 30 minutes" {
  with_tenants((sam, tenants) => {
    _ = all_out(tenants, ["1A", "3A"])
    wait(5m)
    _ = tenants["2A"].report("hot_water", "working")
    wait(29m)
    _ = tenants["2A"].complain()
    expect sam.findings() == ["outage of riser A [1A,2A,3A]"]
  })
}

test "a report that has stood for 30 minutes clears a complaint until that's reported again" {
  with_tenants((sam, tenants) => {
    _ = all_out(tenants, ["1A", "3A"])
    wait(5m)
    _ = tenants["2A"].report("hot_water", "working")
    wait(30m)
    _ = tenants["2A"].complain()
    expect sam.findings() == ["local [1A]", "local [3A]", "unknown [2A]"]
    _ = tenants["3A"].complain()
    expect sam.findings() == ["local [1A]", "outage of riser A [2A,3A]"]
  })
}

test "taking back today's report leaves yesterday's standing" {
  with_tenants((sam, tenants) => {
    _ = tenants["1A"].complain()
    wait(5m)
    _ = tenants["2A"].report("hot_water", "working")
    wait(24h - 5m)
    _ = tenants["3A"].complain()
    wait(5m)
    _ = tenants["2A"].report("hot_water", "working")
    wait(5m)
    _ = tenants["2A"].complain()
    expect sam.findings() == ["local [1A]", "outage of riser A [2A,3A]"]
  })
}

test "an answer that another tap is normal stands like any other report" {
  with_tenants((sam, tenants) => {
    _ = tenants["1A"].complain()
    wait(1m)
    id = tenants["2A"].complain()
    wait(1m)
    _ = tenants["2A"].answer(id, "other_outlet", "yes")
    wait(24h - 2m)
    _ = all_out(tenants, ["2A", "3A"])
    expect sam.findings() == ["local [1A]", "outage of riser A [2A,3A]"]
  })
}

test "weak complaints are weighed against each apartment's latest word" {
  with_tenants((sam, tenants) => {
    _ = tenants["1A"].report("hot_water", "weak")
    wait(5m)
    for apartment in ["2A", "3A"] { _ = tenants[apartment].report("hot_water", "working") }
    wait(24h - 5m)
    _ = tenants["2A"].report("hot_water", "weak")
    expect sam.findings() == ["partial of riser A [1A,2A]"]
  })
}

test "weak service rules out a total outage for 30 minutes, even if its complaint is closed" {
  with_tenants((sam, tenants) => {
    id = tenants["3A"].report("hot_water", "weak").text_at("complaint.id")
    _ = tenants["3A"].answer(id, "shutoff", "yes")
    _ = all_out(tenants, ["1A", "2A"])
    expect sam.findings() == ["local [3A]", "partial of riser A [1A,2A]"]

    if each(false, true) {
      sam.remove_tenant("3A")
    } else {
      sam.resolve(sam.incident_of(id).text_at("id"))
    }

    wait(29m)
    expect sam.findings() == ["partial of riser A [1A,2A]"]
    wait(2m)
    expect sam.findings() == ["outage of riser A [1A,2A]"]
  })
}

test "a report of no service takes back one of weak service, even if that was resolved" {
  with_tenants((sam, tenants) => {
    for apartment in ["1A", "2A"] { _ = tenants[apartment].report("hot_water", "weak") }
    incident = sam.first_incident()
    sam.resolve(incident, part: "riser A")
    _ = all_out(tenants, ["1A", "2A"])
    expect sam.findings() == ["outage of riser A [1A,2A]"]
  })
}

test "resolving one apartment's fault can't close a neighbor's complaint" {
  with_tenants((sam, tenants) => {
    visited = sam.incident_of(tenants["2A"].complain()).text_at("id")

    // While he's mending 2A's tap, 1A complains. Then 2A says that hers works again.
    id = tenants["1A"].complain()
    _ = tenants["2A"].report("hot_water", "working")
    expect sam.send_resolve(visited).status() == 409
    expect tenants["1A"].get("/my/complaints/{id}").text_at("status") == "open"
    expect sam.findings() == ["recovering of riser A [1A]"]

    // Nor can it once the recovery has lapsed, and 1A's fault is her own.
    wait(2h)
    expect sam.send_resolve(visited).status() == 409
    expect tenants["1A"].get("/my/complaints/{id}").text_at("status") == "open"
    expect sam.findings() == ["local [1A]"]
  })
}

test "an incident goes back to being its first apartment's, if the others leave it" {
  with_tenants((sam, tenants) => {
    id = tenants["2A"].complain()
    visited = sam.incident_of(id).text_at("id")
    other = tenants["1A"].complain()
    _ = tenants["3A"].report("hot_water", "working")
    sam.resolve(visited)
    expect tenants["2A"].get("/my/complaints/{id}").text_at("status") == "resolved"
    expect tenants["1A"].get("/my/complaints/{other}").text_at("status") == "open"
  })
}

test "splitting and merging the same complaints again saves no more incidents" {
  with_tenants((sam, tenants) => {
    _ = all_out(tenants, ["1A", "2A", "1B", "2B"])
    boiler = sam.first_incident()
    for _ in 0..10 {
      sam.inspect("riser B", is_working: true)
      expect sam.findings() == ["local [1B]", "local [2B]", "outage of riser A [1A,2A]"]
      sam.inspect("riser B", is_working: false)
      expect sam.get("/incidents/{boiler}").json_at("apartments") == `["1A","1B","2A","2B"]`
    }

    expect stored_rows("incidents").size == 4
  })
}

test "a split can open a merged incident again, but not a closed one" {
  with_tenants((sam, tenants) => {
    id = tenants["1A"].complain()
    riser = sam.incident_of(id).text_at("id")
    _ = all_out(tenants, ["2A", "3A"])
    _ = tenants["1A"].answer(id, "shutoff", "yes")
    alone = sam.incident_of(id).text_at("id")
    _ = tenants["1A"].answer(id, "shutoff", "no")
    expect sam.get("/incidents/{alone}").text_at("merged_into") == riser

    _ = tenants["1A"].answer(id, "shutoff", "yes")
    again = sam.incident_of(id)
    expect again.text_at("id") == alone and again.text_at("status") == "open"
    expect again.text_at("split_from") == riser and again.json_at("merged_into") == "null"

    // The riser's incident was opened for 1A too.
    sam.resolve(riser, part: "riser A")
    _ = tenants["1A"].complain()
    _ = all_out(tenants, ["2A", "3A"])
    _ = tenants["1A"].answer(id, "shutoff", "yes")
    expect sam.findings() == ["local [1A]", "outage of riser A [2A,3A]"]
    expect sam.get("/incidents/{riser}").text_at("status") == "closed"
  })
}

test "a complaint that's put on a riser doesn't count for the boiler too" {
  with_tenants((sam, tenants) => {
    _ = all_out(tenants, ["1A", "2A"])
    wait(5m)
    _ = tenants["2B"].report("hot_water", "working")
    wait(55m)
    (third, id) = (tenants["3A"].complain(), tenants["1B"].complain())
    expect sam.findings() == ["outage of riser A [1A,2A,3A]", "unknown [1B]"]
    expect sam.first_visit() == "riser A"
    expect tenants["1B"].get("/my/complaints/{id}").text_at("verdict") == "unsure"

    riser = sam.incident_of(third).body
    _ = tenants["3B"].complain()
    expect sam.findings() == ["outage of riser A [1A,2A,3A]", "outage of riser B [1B,3B]"]
    expect sam.incident_of(third).body == riser

    _ = tenants["2B"].complain()
    expect sam.findings() == ["outage of boiler [1B,2B,3A,3B]", "outage of riser A [1A,2A]"]
    expect sam.first_visit() == "boiler"
  })
}

test "of two parts that tie, the first in the plan takes the complaints that they share" {
  with_tenants((sam, tenants) => {
    plan = elm_court.replace(`"fed_by":["main"]`, `"fed_by":["main","panel"]`)
    expect sam.put("/plan", plan).status() == 204
    _ = all_out(tenants, ["1A", "2A", "3A"])
    _ = tenants["1B"].report("cold_water", "weak")
    _ = tenants["2B"].report("power", "out")
    expect sam.findings() == ["partial of main [1A,1B,2A,3A]", "unknown [2B]"]
    expect sam.first_visit() == "main"
  })
}

test "an old weak complaint stays out of a new outage, unless a second apartment is weak" {
  with_tenants((sam, tenants) => {
    id = tenants["1A"].report("hot_water", "weak").text_at("complaint.id")
    wait(5m)
    _ = tenants["2A"].report("hot_water", "working")
    wait(24h - 5m)
    _ = all_out(tenants, ["2A", "3A", "1B", "2B", "3B"])
    expect sam.findings() == ["local [1A]", "outage of boiler [1B,2A,2B,3A,3B]"]

    if each(false, true) {
      _ = tenants["3B"].report("hot_water", "weak")
      expect sam.findings() == ["partial of boiler [1A,1B,2A,2B,3A,3B]"]
    } else {
      outage = sam.first_incident()
      sam.resolve(outage, part: "boiler")
      expect tenants["1A"].get("/my/complaints/{id}").text_at("status") == "open"
      expect sam.findings() == ["local [1A]"]
    }
  })
}

test "Monday's inspection stands when the part is found dead on Tuesday" {
  (level, cause) = each(("out", "outage"), ("weak", "partial"))
  with_tenants((sam, tenants) => {
    _ = tenants["1A"].report("hot_water", level)
    wait(5m)
    sam.inspect("riser A", is_working: true)
    power_loss()
    start([])
    wait(24h - 5m)
    for apartment in ["2A", "3A", "1B", "2B", "3B"] {
      _ = tenants[apartment].report("hot_water", level)
    }

    wait(5m)
    sam.inspect("riser A", is_working: false)
    expect sam.findings() == ["local [1A]", "{cause} of boiler [1B,2A,2B,3A,3B]"]

    _ = tenants["1A"].report("hot_water", level)
    expect sam.findings() == ["{cause} of boiler [1A,1B,2A,2B,3A,3B]"]
  })
}

test "an inspection can be withdrawn for 30 minutes, which leaves yesterday's standing" {
  (age, expected) = each<(Duration, List<Text>)>(
    (29m, ["local [1A]", "outage of riser A [2A,3A]"]),
    (30m, ["local [1A]", "local [2A]", "local [3A]"]),
  )
  with_tenants((sam, tenants) => {
    _ = tenants["1A"].complain()
    wait(5m)
    sam.inspect("riser A", is_working: true)
    wait(24h - 5m)
    _ = all_out(tenants, ["2A", "3A"])
    wait(5m)
    sam.inspect("riser A", is_working: true)
    wait(age)
    sam.inspect("riser A", is_working: false)
    expect sam.findings() == expected
  })
}

test "after a repair the complaints wait, through a restart, and he's sent nowhere" {
  with_tenants((sam, tenants) => {
    people = all_out(tenants, ["1A", "2A", "1B", "2B"])
    (boiler, volunteer) = (sam.first_incident(), tenants["3B"])
    volunteer.volunteer(true)
    expect volunteer.get("/my/home").json_at("please_try") != "null"
    outage = sam.get("/incidents/{boiler}")
    expect ["back_at", "back", "not_back"].all(field => outage.json_at(field) == "null")
    expect people["1A"].reads().json_at("back_at") == "null"

    wait(10m)
    sam.repair(boiler, "boiler", minutes: 50)
    back_at = sam.back_at(boiler)
    expect back_at.starts_with(`"2027-03-01T10:00:`)
    power_loss()
    start([])
    expect sam.findings() == ["recovering of boiler [1A,1B,2A,2B]"] and sam.first_visit() == "null"
    expect sam.get("/incidents/{boiler}").json_at("also_suspect") == "[]"
    expect volunteer.get("/my/home").json_at("please_try") == "null"
    for _, it in people {
      expect it.is_told() == "recovering" and it.reads().json_at("back_at") == back_at
    }

    sam.repair(boiler, "boiler", minutes: 1_440)
    later = sam.back_at(boiler)
    expect later.starts_with(`"2027-03-02T09:10:`)
      and people["1A"].reads().json_at("back_at") == later
    sam.resolve(boiler, part: "boiler")
    expect people.all((_, it) => it.is_told() == "resolved")
    expect people["1A"].reads().json_at("back_at") == "null"
  })
}

test "recoveries are listed last, and the oldest incident first" {
  with_tenants((sam, tenants) => {
    people = all_out(tenants, ["1A", "2A"])
    riser = sam.first_incident()
    for _, it in people { _ = it.tenant.report("power", "out") }
    sam.inspect("main", is_working: true)
    sam.repair(sam.first_incident(), "panel")
    expect sam.first_visit() == "riser A"
    sam.repair(riser, "riser A")
    _ = tenants["1A"].report("heat", "out")
    rounds = sam.get("/incidents")
    expect [0, 1, 2].map(i => rounds.json_at("incidents.{i}.part"))
      == ["null", `"riser A"`, `"panel"`]
  })
}

test "a complaint stops waiting if a new plan doesn't have the part feed it" {
  with_tenants((sam, tenants) => {
    people = all_out(tenants, ["1A", "1B", "2B"])
    wait(5m)
    _ = tenants["3A"].report("hot_water", "working")
    expect sam.findings() == ["local [1A]", "outage of riser B [1B,2B]"]
    riser = sam.first_incident()
    sam.repair(riser, "riser B", minutes: 60)
    moved = elm_court.replace(`"2B","hot_water":"riser B"`, `"2B","hot_water":"riser A"`)
    expect sam.put("/plan", moved).status() == 204
    expect sam.findings() == ["local [1A]", "local [2B]", "recovering of riser B [1B]"]
    expect sam.incident_of(people["1B"].complaint).text_at("id") == riser

    expect sam.put("/plan", elm_court.replace("riser B", "riser C")).status() == 204
    expect sam.findings() == ["local [1A]", "outage of riser C [1B,2B]"]
  })
}

test "a complaint stops waiting if its tenant's checks find it local, and doesn't go back" {
  with_tenants((sam, tenants) => {
    ann = all_out(tenants, ["1A", "2A"])["1A"]
    riser = sam.first_incident()
    sam.repair(riser, "riser A", minutes: 60)
    _ = ann.tenant.answer(ann.complaint, "shutoff", "yes")
    expect sam.findings() == ["local [1A]", "recovering of riser A [2A]"]
    _ = ann.tenant.answer(ann.complaint, "shutoff", "no")
    expect sam.findings() == ["recovering of riser A [2A]", "unknown [1A]"]
    expect sam.get("/incidents/{riser}").text_at("cause") == "recovering"
  })
}

test "a repair is refused unless he names an open incident's part, and a time within a day" {
  with_tenants((sam, tenants) => {
    ann = all_out(tenants, ["1A", "1B"])["1A"].tenant
    (boiler, before) = (sam.first_incident(), sam.get("/incidents").body)
    path = "/incidents/{boiler}/repair"
    expect ann.post(path, `{"part":"boiler"}`).status() == 404
    expect sam.post("/incidents/nothing/repair", `{"part":"boiler"}`).status() == 404
    expect sam.post(path, `{"part":"riser A"}`).status() == 409
    expect sam.post(path, "\{}").status() == 400
    for minutes in ["-1", "1.5", "1441"] {
      expect sam.post(path, `{"part":"boiler","back_in_minutes":` + "{minutes}}").status() == 400
    }

    expect sam.get("/incidents").body == before

    local = sam.incident_of(ann.report("heat", "out").text_at("complaint.id"))
    expect local.text_at("cause") == "local"
    expect sam.post("/incidents/{local.text_at("id")}/repair", `{"part":"boiler"}`).status() == 409
    sam.resolve(boiler, part: "boiler")
    expect sam.post(path, `{"part":"boiler"}`).status() == 409
  })
}

test "once a repair is due each tenant is asked, and one who still has trouble leaves" {
  with_tenants((sam, tenants) => {
    people = all_out(tenants, ["1A", "2A", "1B", "2B"])
    boiler = sam.first_incident()
    sam.repair(boiler, "boiler", minutes: 50)
    back_at = sam.back_at(boiler)
    wait(49m)
    expect people.all((_, it) => it.is_told() == "recovering")
    wait(1m)
    expect people.all((_, it) => it.is_told() == asked and it.reads().json_at("back_at") == "null")

    ann = people["1A"]
    expect ann.reads().json_at("question.answers") == `["yes","no"]`
    for answer in ["skip", "barely"] { expect ann.says(answer).status() == 400 }
    _ = ann.tenant.answer(ann.complaint, "shutoff", "no")
    reported_at = ann.reads().text_at("reported_at")
    if each(false, true) {
      left = ann.says("no")
      expect left.text_at("reported_at") == reported_at and left.int_at("answers.size") == 2
    } else {
      _ = ann.tenant.complain()
      expect ann.reads().text_at("reported_at") > reported_at
        and ann.reads().int_at("answers.size") == 0
    }

    expect sam.findings() == ["recovering of boiler [1B,2A,2B]", "unknown [1A]"]
    expect people["2B"].says("yes").text_at("status") == "working_again"
    expect sam.progress(boiler) == "back [2B], not [1A]"
    expect sam.back_at(boiler) == back_at

    // Any open complaint takes a yes, and hers is no longer in the recovery.
    expect ann.says("yes").text_at("status") == "working_again"
    expect sam.progress(boiler) == "back [2B], not []"
    for apartment in ["2A", "1B"] { _ = people[apartment].says("yes") }
    expect sam.get("/incidents/{boiler}").text_at("status") == "closed"
    expect sam.progress(boiler) == "back [1B,2A,2B], not []"
  })
}

test "a tenant whose service is back early has the others asked, until he gives another time" {
  with_tenants((sam, tenants) => {
    people = all_out(tenants, ["1A", "2A", "1B", "2B"])
    boiler = sam.first_incident()
    sam.repair(boiler, "boiler", minutes: 60)
    wait(30m)
    _ = tenants["2B"].report("hot_water", "working")
    expect ["1A", "2A", "1B"].all(it => people[it].is_told() == asked)
    expect sam.get("/incidents/{boiler}").text_at("back_at").starts_with("2027-03-01T09:30:")

    _ = people["1A"].says("no")
    expect sam.progress(boiler) == "back [2B], not [1A]"
    sam.repair(boiler, "boiler", minutes: 10)
    expect sam.progress(boiler) == "back [2B], not []" and people["2A"].is_told() == "recovering"
    expect sam.findings() == ["recovering of boiler [1B,2A]", "unknown [1A]"]
  })
}

test "until a repair is due, new and repeated complaints wait too, and a no moves nothing" {
  with_tenants((sam, tenants) => {
    var people = all_out(tenants, ["1A", "2A", "1B", "2B"])
    boiler = sam.first_incident()
    wait(10m)
    sam.repair(boiler, "boiler", minutes: 50)
    back_at = sam.back_at(boiler)
    wait(10m)
    people["3A"] = all_out(tenants, ["3A"])["3A"]
    _ = tenants["1A"].complain()
    expect people["2A"].says("no").status() == 200
    expect sam.findings() == ["recovering of boiler [1A,1B,2A,2B,3A]"]
    expect sam.progress(boiler) == "back [], not []"
    expect people.all(
      (_, it) => it.is_told() == "recovering" and it.reads().json_at("back_at") == back_at
    )

    power_loss()
    start([])
    if each(false, true) {
      wait(10m)
      _ = tenants["2B"].report("hot_water", "working")
      expect people.all((apartment, it) => apartment == "2B" or it.is_told() == asked)
    } else {
      wait(40m)
      expect people.all((_, it) => it.is_told() == asked)
      _ = all_out(tenants, ["3B"])
      expect sam.findings() == ["recovering of boiler [1A,1B,2A,2B,3A]", "unknown [3B]"]
    }
  })
}

test "a complaint waits for the part that's due last, if that feeds it" {
  (minutes, part) = each((30, "riser A"), (90, "boiler"))
  with_tenants((sam, tenants) => {
    ann = all_out(tenants, ["1A", "2A"])["1A"]
    sam.repair(sam.first_incident(), "riser A", minutes: 60)
    plan = elm_court.replace(`"3B","hot_water":"riser B"`, `"3B","hot_water":"boiler"`)
    expect sam.put("/plan", plan).status() == 204
    _ = all_out(tenants, ["1B", "3B"])
    sam.repair(sam.first_incident(), "boiler", minutes)

    dark = tenants["3A"].report("power", "out")
    expect dark.text_at("complaint.verdict") == "unsure"
      and dark.json_at("complaint.back_at") == "null"
    _ = tenants["3A"].answer(dark.text_at("complaint.id"), "try_hot_water", "no")
    cold = tenants["3A"].get("/my/complaints").text_at("complaints.0.id")
    expect sam.incident_of(cold).text_at("part") == part
    expect sam.incident_of(ann.complaint).text_at("part") == "riser A"
    expect sam.incident_of(ann.tenant.complain()).text_at("part") == part
  })
}

test "once a repair is due, new complaints can give its part a second incident" {
  with_tenants((sam, tenants) => {
    _ = all_out(tenants, ["1A", "1B"])
    boiler = sam.first_incident()
    sam.repair(boiler, "boiler")
    _ = all_out(tenants, ["2A", "3A", "2B"])
    expect sam.findings() == ["outage of boiler [2A,2B,3A]", "recovering of boiler [1A,1B]"]
    expect sam.first_visit() == "boiler" and sam.first_incident() != boiler
  })
}

test "two apartments that aren't back end a recovery, and another repair asks everyone again" {
  with_tenants((sam, tenants) => {
    people = all_out(tenants, all_six)
    boiler = sam.first_incident()

    // With no minutes, it's due at once.
    expect sam.post("/incidents/{boiler}/repair", `{"part":"boiler"}`).status() == 204
    _ = people["1A"].says("no")
    expect sam.findings() == ["recovering of boiler [1B,2A,2B,3A,3B]", "unknown [1A]"]
    _ = people["2A"].says("no")
    expect sam.findings() == ["outage of boiler [1A,1B,2A,2B,3A,3B]"]
    expect sam.first_incident() == boiler and sam.first_visit() == "boiler"
    expect sam.progress(boiler) == "back null, not null"

    expect sam.send_resolve(boiler, part: "boiler", cause: "recovering").status() == 409
    expect sam.findings() == ["outage of boiler [1A,1B,2A,2B,3A,3B]"]
    sam.repair(boiler, "boiler")
    expect people.all((_, it) => it.is_told() == asked)
      and sam.progress(boiler) == "back [], not []"
    sam.resolve(boiler, part: "boiler", cause: "recovering")
    expect people.all((_, it) => it.is_told() == "resolved")
  })
}

test "a part that's seen working goes on recovering, until that's taken back" {
  with_tenants((sam, tenants) => {
    people = all_out(tenants, all_six)
    sam.repair(sam.first_incident(), "boiler")
    sam.inspect("riser A", is_working: true)
    for apartment in ["1B", "2B"] { _ = people[apartment].says("no") }
    expect sam.findings() == ["outage of riser B [1B,2B]", "recovering of boiler [1A,2A,3A,3B]"]
    sam.inspect("riser A", is_working: false)
    expect sam.findings() == ["outage of boiler [1A,1B,2A,2B,3A,3B]"]
  })
}

test "an old local fault stays out of a recovery, which ends if he finds the part dead" {
  with_tenants((sam, tenants) => {
    ann = all_out(tenants, ["1A"])["1A"]
    wait(5m)
    _ = tenants["2A"].report("hot_water", "working")
    wait(24h - 5m)
    _ = all_out(tenants, ["2A", "3A", "1B", "2B", "3B"])
    boiler = sam.first_incident()
    sam.repair(boiler, "boiler")
    expect ann.is_told() == "just_you, shutoff"

    sam.inspect("riser A", is_working: false)
    expect sam.findings() == ["local [1A]", "recovering of boiler [1B,2A,2B,3A,3B]"]
    sam.inspect("boiler", is_working: false)
    expect sam.findings() == ["local [1A]", "outage of boiler [1B,2A,2B,3A,3B]"]
    expect sam.first_incident() == boiler
  })
}

test "when one tenant's service is back the others are asked, and he's sent nowhere" {
  with_tenants((sam, tenants) => {
    people = all_out(tenants, all_six)
    boiler = sam.first_incident()
    wait(30m)
    people["1A"].says_it_works()
    expect sam.findings() == ["recovering of boiler [1B,2A,2B,3A,3B]"]
    expect sam.first_incident() == boiler and sam.first_visit() == "null"
    expect sam.progress(boiler) == "back [1A], not []"
    expect sam.get("/incidents/{boiler}").text_at("back_at").starts_with("2027-03-01T09:30:")
    expect people["2B"].is_told() == asked and people["2B"].reads().json_at("back_at") == "null"

    expect people["2B"].says("yes").text_at("status") == "working_again"
    expect sam.progress(boiler) == "back [1A,2B], not []"
    sam.resolve(boiler, part: "boiler", cause: "recovering")
    expect ["2A", "3A", "1B", "3B"].all(it => people[it].is_told() == "resolved")
  })
}

test "tenants who aren't back are placed afresh, and resolving the recovery leaves them open" {
  with_tenants((sam, tenants) => {
    people = all_out(tenants, all_six)
    boiler = sam.first_incident()
    wait(30m)
    people["1A"].says_it_works()
    for apartment in ["1B", "2B", "2A"] { _ = people[apartment].says("no") }
    left: List<Text> = ["local [2A]", "outage of riser B [1B,2B]"]
    expect sam.findings() == left + ["recovering of boiler [3A,3B]"]
    expect sam.first_visit() == "riser B"
      and sam.get("/incidents").text_at("incidents.2.id") == boiler
    expect sam.progress(boiler) == "back [1A], not [1B,2A,2B]"

    sam.resolve(boiler, part: "boiler", cause: "recovering")
    expect sam.findings() == left and ["3A", "3B"].all(it => people[it].is_told() == "resolved")
  })
}

test "with no repair, a recovery lapses after two hours, even across a restart" {
  with_tenants((sam, tenants) => {
    _ = one_is_back(tenants)
    wait(1h)
    power_loss()
    start([])
    wait(59m)
    expect sam.findings() == ["recovering of boiler [1B,2B]"]
    wait(1m)
    expect sam.findings() == ["outage of riser B [1B,2B]"]
  })
}

test "once he records a repair, a recovery doesn't lapse" {
  with_tenants((sam, tenants) => {
    _ = one_is_back(tenants)
    wait(55m)
    sam.repair(sam.first_incident(), "boiler")
    wait(24h * 7)
    expect sam.findings() == ["recovering of boiler [1B,2B]"]
  })
}

test "with no repair, a recovery ends when the report that began it is taken back" {
  with_tenants((sam, tenants) => {
    people = one_is_back(tenants)
    wait(15m)
    _ = tenants["1A"].complain()
    expect sam.findings() == ["outage of boiler [1A,1B,2B]"]
  })
}

test "my no keeps my complaint open, even if a neighbor starts the same incident recovering again" {
  is_repaired_again = each(false, true)
  with_tenants((sam, tenants) => {
    people = all_out(tenants, all_six)
    boiler = sam.first_incident()
    sam.repair(boiler, "boiler")

    // He reads that it's recovering. Before he resolves it, that recovery ends and another begins.
    for apartment in ["1A", "2A"] { _ = people[apartment].says("no") }
    people["3B"].says_it_works()
    expect sam.findings() == ["recovering of boiler [1A,1B,2A,2B,3A]"]
    expect sam.progress(boiler) == "back [3B], not []" and people["1A"].is_told() == asked

    if is_repaired_again { sam.repair(boiler, "boiler") }
    sam.resolve(boiler, part: "boiler", cause: "recovering")
    expect ["3A", "1B", "2B"].all(it => people[it].is_told() == "resolved")
    expect sam.findings() == if is_repaired_again { [] } else { ["outage of riser A [1A,2A]"] }
  })
}

test "a resolve can be undone, even after a restart" {
  with_tenants((sam, tenants) => {
    people = all_out(tenants, all_six)
    (rounds, hers) = (sam.get("/incidents").body, people["2B"].reads().body)
    wait(10m)
    boiler = sam.resolve_first()
    power_loss()
    start([])
    wait(10m)
    sam.reopen(boiler)
    expect sam.findings() == ["outage of boiler [1A,1B,2A,2B,3A,3B]"]
    expect sam.first_incident() == boiler and sam.first_visit() == "boiler"
    expect sam.get("/incidents/{boiler}").json_at("ended_at") == "null"

    own = people["2B"].reads()
    expect own.text_at("status") == "open" and own.text_at("verdict") == "shared"
    expect own.text_at("reported_at").starts_with("2027-03-01T09:00:")
    expect own.body == hers and sam.get("/incidents").body == rounds
  })
}

test "a reopened complaint keeps its answers" {
  with_tenants((sam, tenants) => {
    ann = all_out(tenants, ["1A"])["1A"]
    _ = ann.tenant.answer(ann.complaint, "shutoff", "yes")
    alone = sam.resolve_first()
    expect sam.post("/incidents/{alone}/reopen", "\{}").status() == 204  // A body is ignored.
    expect sam.findings() == ["local [1A]"] and sam.first_incident() == alone
    expect ann.reads().json_at("answers") == `[{"check":"shutoff","answer":"yes"}]`
    expect ann.is_told() == "just_you"
  })
}

test "a reopened incident takes in a newer one, which can't be reopened" {
  with_tenants((sam, tenants) => {
    _ = all_out(tenants, ["1A", "2A", "1B", "2B"])
    wait(10m)
    boiler = sam.resolve_first()
    wait(10m)
    _ = all_out(tenants, ["3A"])
    newer = sam.first_incident()
    expect sam.findings() == ["unknown [3A]"]
    wait(10m)
    sam.reopen(boiler)
    expect sam.findings() == ["outage of boiler [1A,1B,2A,2B,3A]"]
      and sam.first_incident() == boiler
    merged = sam.get("/incidents/{newer}")
    expect merged.text_at("status") == "merged" and merged.text_at("merged_into") == boiler
    expect sam.send_reopen(newer).status() == 409
  })
}

test "a reopened incident is split by what's been seen since the resolve" {
  with_tenants((sam, tenants) => {
    _ = all_out(tenants, ["1A", "2A", "1B"])
    boiler = sam.resolve_first()
    _ = tenants["2B"].report("hot_water", "working")
    wait(each(1m, 1h))
    sam.reopen(boiler)
    expect sam.findings() == ["local [1B]", "outage of riser A [1A,2A]"]
    expect sam.first_incident() == boiler
  })
}

test "he has 24 hours from each resolve" {
  is_late = each(true, false)
  with_tenants((sam, tenants) => {
    people = all_out(tenants, ["1A", "1B"])
    wait(10m)
    boiler = sam.resolve_first()
    if is_late {
      wait(24h)
      refused = sam.send_reopen(boiler)
      expect refused.status() == 409 and refused.text_at("error") == "too_late"
      expect sam.findings() == [] and people.all((_, it) => it.is_told() == "resolved")
      return
    }

    for _ in 0..2 {
      wait(24h - 1m)
      sam.reopen(boiler)
      expect sam.findings() == ["outage of boiler [1A,1B]"]
      wait(21m)
      expect sam.resolve_first() == boiler
    }
  })
}

test "only he reopens an incident, and only once for each resolve" {
  with_tenants((sam, tenants) => {
    people = all_out(tenants, ["1A", "1B"])
    expect sam.send_reopen(sam.first_incident()).status() == 409
    boiler = sam.resolve_first()
    expect tenants["1A"].send_reopen(boiler).status() == 404
    expect sam.send_reopen("unknown").status() == 404
    expect people.all((_, it) => it.is_told() == "resolved")
    sam.reopen(boiler)
    again = sam.send_reopen(boiler)
    expect again.status() == 409 and again.text_at("error") == "not_resolved"
  })
}

test "an incident that closed in another way can't be reopened, even if it was once resolved" {
  (was_resolved, status) = (each(false, true), each("working_again", "moved_out"))
  with_tenants((sam, tenants) => {
    ann = all_out(tenants, ["1A"])["1A"]
    alone = sam.first_incident()
    if was_resolved { sam.reopen(sam.resolve_first()) }
    if status == "moved_out" { sam.remove_tenant("1A") } else { ann.says_it_works() }
    expect sam.send_reopen(alone).status() == 409
    expect sam.get("/incidents/{alone}").text_at("status") == "closed"
    expect sam.get("/complaints").text_at("complaints.0.status") == status
  })
}

test "a tenant who has complained again keeps just her newer complaint open" {
  with_tenants((sam, tenants) => {
    ann = all_out(tenants, ["1A", "2A", "1B"])["1A"]
    boiler = sam.resolve_first()
    newer = Sufferer { ..ann, complaint: ann.tenant.complain() }
    sam.reopen(boiler)
    expect sam.findings() == ["outage of boiler [1A,1B,2A]"] and sam.first_incident() == boiler
    expect ann.is_told() == "resolved" and newer.reads().text_at("verdict") == "shared"

    // The next resolve doesn't close the older one, so undoing that doesn't open it.
    newer.says_it_works()
    sam.resolve(boiler, part: "boiler")
    sam.reopen(boiler)
    expect ann.is_told() == "resolved" and newer.is_told() == "working_again"
  })
}

test "the complaint of a tenant who has gone stays closed" {
  is_replaced = each(false, true)
  with_tenants((sam, tenants) => {
    gone = all_out(tenants, ["1A", "2A", "1B"])["1A"]
    boiler = sam.resolve_first()
    sam.remove_tenant("1A")
    if is_replaced { _ = sam.new_tenant("1A", "newcomer") }
    sam.reopen(boiler)
    expect sam.findings() == ["outage of boiler [1B,2A]"]
    listed = sam.get("/complaints")
    expect listed.text_at("complaints.2.id") == gone.complaint
      and listed.text_at("complaints.2.status") == "resolved"
  })
}

test "if none of its complaints can open, a reopened incident closes again for good" {
  level = each("out", "working")
  with_tenants((sam, tenants) => {
    people = all_out(tenants, ["1A", "1B"])
    boiler = sam.resolve_first()
    for _, it in people { _ = it.tenant.report("hot_water", level) }
    rounds = sam.get("/incidents").body
    sam.reopen(boiler)
    expect sam.get("/incidents").body == rounds
    expect sam.get("/incidents/{boiler}").text_at("status") == "closed"
    expect sam.send_reopen(boiler).status() == 409
  })
}

test "reopening leaves my complaint closed if I've since said that it works" {
  (has_complained_again, delay) = (each(false, true), each(0s, 2h))
  with_tenants((sam, tenants) => {
    ann = all_out(tenants, all_six)["1A"]
    boiler = sam.resolve_first()
    if has_complained_again { _ = ann.tenant.complain() }
    ann.says_it_works()
    wait(delay)
    sam.reopen(boiler)
    expect sam.findings() == ["local [2A]", "local [3A]", "outage of riser B [1B,2B,3B]"]
    expect ann.is_told() == "resolved"
    newest = ann.tenant.get("/my/complaints").text_at("complaints.0.status")
    expect newest == if has_complained_again { "working_again" } else { "resolved" }
  })
}

test "my complaint reopens if my word that it works came before, was taken back or was of another tap" {
  way = each("before", "taken back", "another tap")
  with_tenants((sam, tenants) => {
    ann = all_out(tenants, ["1A"])["1A"]
    if way == "before" { _ = ann.tenant.answer(ann.complaint, "other_outlet", "yes") }
    alone = sam.resolve_first()
    if way == "another tap" { _ = ann.tenant.report("cold_water", "working") }
    if way == "taken back" {
      ann.says_it_works()
      _ = ann.tenant.complain()
      _ = sam.resolve_first()
    }

    sam.reopen(alone)
    expect ann.reads().text_at("status") == "open"
  })
}

test "a reopened recovery goes on, with its time and its lists" {
  has_no = each(false, true)
  with_tenants((sam, tenants) => {
    people = all_out(tenants, all_six)
    boiler = sam.first_incident()
    wait(10m)
    sam.repair(boiler, "boiler")
    back_at = sam.back_at(boiler)
    wait(5m)
    _ = people["1A"].says("yes")
    if has_no { _ = people["3B"].says("no") }
    wait(5m)
    sam.resolve(boiler, part: "boiler", cause: "recovering")
    wait(40m)
    sam.reopen(boiler)
    if has_no {
      expect sam.findings() == ["recovering of boiler [1B,2A,2B,3A]", "unknown [3B]"]
      expect sam.progress(boiler) == "back [1A], not [3B]"
    } else {
      expect sam.findings() == ["recovering of boiler [1B,2A,2B,3A,3B]"]
      expect sam.progress(boiler) == "back [1A], not []" and people["3B"].is_told() == asked
    }

    expect ["2A", "3A", "1B", "2B"].all(it => people[it].is_told() == asked)
    expect back_at.starts_with(`"2027-03-01T09:10:`) and sam.back_at(boiler) == back_at
    expect sam.first_visit() == "null" and people["1A"].is_told() == "working_again"
  })
}

test "a reopened recovery that isn't due takes just the complaints that come after" {
  with_tenants((sam, tenants) => {
    ann = all_out(tenants, ["1A", "1B"])["1A"]
    sam.repair(sam.first_incident(), "boiler", minutes: 60)
    back_at = sam.back_at(sam.first_incident())
    boiler = sam.resolve_first()
    _ = all_out(tenants, ["2A"])
    sam.reopen(boiler)
    _ = all_out(tenants, ["2B"])
    expect sam.findings() == ["recovering of boiler [1A,1B,2B]", "unknown [2A]"]
    expect ann.is_told() == "recovering" and ann.reads().json_at("back_at") == back_at
  })
}

test "a recovery with no repair lapses when it would have, however long it was closed" {
  closed_for = each(1h, 3h)
  with_tenants((sam, tenants) => {
    _ = one_is_back(tenants)
    boiler = sam.resolve_first()
    wait(closed_for)
    sam.reopen(boiler)
    if closed_for == 1h {
      wait(59m)
      expect sam.findings() == ["recovering of boiler [1B,2B]"]
      wait(1m)
    }

    expect sam.findings() == ["outage of riser B [1B,2B]"]
  })
}

test "reopening doesn't bring back the recovery of a part that he has since found dead" {
  (part, cause) = each(("boiler", "outage"), ("riser A", "recovering"))
  with_tenants((sam, tenants) => {
    _ = all_out(tenants, ["1A", "1B"])
    sam.repair(sam.first_incident(), "boiler")
    boiler = sam.resolve_first()
    sam.inspect(part, is_working: false)
    sam.reopen(boiler)
    expect sam.findings() == ["{cause} of boiler [1A,1B]"] and sam.first_incident() == boiler
  })
}

test "a resolve that spared a no can't be undone, even with a later one" {
  with_tenants((sam, tenants) => {
    people = all_out(tenants, all_six)
    boiler = sam.first_incident()
    sam.repair(boiler, "boiler")
    for apartment in ["1A", "2A"] { _ = people[apartment].says("no") }
    people["3B"].says_it_works()
    expect sam.resolve_first() == boiler and sam.send_reopen(boiler).status() == 409

    expect sam.resolve_first() == boiler and sam.send_reopen(boiler).status() == 204
    expect sam.findings() == ["outage of riser A [1A,2A]"]
    expect ["3A", "1B", "2B"].all(it => people[it].is_told() == "resolved")
  })
}

test "a boiler that fails again is found from its tenants' noes, even after a restart" {
  with_tenants((sam, tenants) => {
    people = mended_for_a_while(sam, tenants)
    bo = people["2A"]
    _ = bo.tenant.answer(bo.complaint, "shutoff", "no")
    wait(45m)
    _ = tenants["1A"].complain()
    for apartment in all_six[1..] { _ = people[apartment].says("no") }
    if each(false, true) {
      power_loss()
      start([])
      expect sam.put("/plan", elm_court).status() == 204  // The blame is worked out afresh.
    }

    expect sam.findings() == ["outage of boiler [1A,1B,2A,2B,3A,3B]"]
    expect sam.first_visit() == "boiler" and bo.reads().text_at("verdict") == "shared"
    expect bo.reads().text_at("reported_at").starts_with("2027-03-01T09:00:")
    expect bo.reads().text_at("answers.0.check") == "shutoff"
  })
}

test "a no counts from that moment only if no fresh report shows the part working" {
  (delay, cause) = each((29m, "local"), (30m, "unknown"))
  with_tenants((sam, tenants) => {
    bo = mended_for_a_while(sam, tenants)["2A"]
    expected: List<Text> = ["{cause} [2A]", "recovering of boiler [1B,2B,3A,3B]"]
    wait(delay)
    _ = bo.says("no")
    expect sam.findings() == expected.sorted()
    wait(1h)
    expect sam.findings() == expected.sorted()

    // She's no longer being asked.
    _ = bo.says("no")
    expect sam.findings() == expected.sorted()
  })
}

test "once a no counts from that moment, what was cleared before is asked about again" {
  with_tenants((sam, tenants) => {
    (people, volunteer) = (all_out(tenants, ["1A", "2A", "1B"]), tenants["3B"])
    volunteer.volunteer(true)
    _ = people["1A"].says("yes")
    wait(45m)
    bo = people["2A"]
    _ = bo.says("no")
    _ = bo.tenant.answer(bo.complaint, "other_outlet", "no")
    expect bo.is_told() == "unsure, try_cold_water"
    expect volunteer.get("/my/home").text_at("please_try.service") == "hot_water"
    expect sam.incident_of(bo.complaint).json_at("also_suspect") == `["riser A","boiler","main"]`
  })
}

test "my no stays with my complaint through merges, until another repair" {
  is_repaired_again = each(false, true)
  with_tenants((sam, tenants) => {
    people = all_out(tenants, ["1A", "1B"])
    sam.repair(sam.first_incident(), "boiler")
    _ = people["1A"].says("no")
    bo = all_out(tenants, ["2A"])["2A"]
    _ = people["1B"].says("no")
    expect sam.findings() == ["outage of boiler [1A,1B,2A]"]

    boiler = sam.first_incident()
    if is_repaired_again { sam.repair(boiler, "boiler") }
    power_loss()
    start([])
    bo.says_it_works()
    sam.resolve(boiler, part: "boiler", cause: "recovering")
    expect sam.findings() == if is_repaired_again { [] } else { ["local [1A]", "unknown [1B]"] }
  })
}

test "reporting the trouble again is a no, but only once I'm asked" {
  minutes = each(0, 60)
  with_tenants((sam, tenants) => {
    people = all_out(tenants, all_six)
    boiler = sam.first_incident()
    sam.repair(boiler, "boiler", minutes)
    _ = all_out(tenants, ["1A", "2A"])
    people["3B"].says_it_works()
    sam.resolve(boiler, part: "boiler", cause: "recovering")
    expect ["3A", "1B", "2B"].all(it => people[it].is_told() == "resolved")
    expect sam.findings() == if minutes == 0 { ["outage of riser A [1A,2A]"] } else { [] }
  })
}

test "a repair in any incident ends my no, if its part feeds my tap" {
  (service, part) = each(("cold_water", "main"), ("power", "panel"))
  is_closed_meanwhile = each(false, true)
  with_tenants((sam, tenants) => {
    for apartment in ["3A", "3B"] { _ = tenants[apartment].report(service, "out") }
    other = sam.first_incident()
    sam.repair(other, part)

    people = all_out(tenants, ["1A", "2A", "1B"])
    boiler = sam.first_incident()
    sam.repair(boiler, "boiler")
    for apartment in ["1A", "2A"] { _ = people[apartment].says("no") }
    if is_closed_meanwhile { expect sam.resolve_first() == boiler }
    sam.repair(other, part)
    if is_closed_meanwhile { sam.reopen(boiler) }

    people["1B"].says_it_works()
    sam.resolve(boiler, part: "boiler", cause: "recovering")
    expect people["1A"].reads().text_at("status")
      == if part == "main" { "resolved" } else { "open" }
  })
}

test "one old weak complaint, and an inspection after it, don't hide a failing boiler" {
  with_tenants((sam, tenants) => {
    _ = tenants["1A"].report("hot_water", "weak")
    wait(5m)
    sam.inspect("riser A", is_working: true)
    wait(24h - 5m)
    for apartment in ["2A", "3A", "2B", "3B"] { _ = tenants[apartment].report("hot_water", "weak") }
    _ = tenants["1B"].report("hot_water", "working")
    expect sam.findings() == ["local [1A]", "partial of boiler [2A,2B,3A,3B]"]

    sam.inspect("boiler", is_working: true)
    expect sam.findings()
      == ["local [1A]", "partial of riser A [2A,3A]", "partial of riser B [2B,3B]"]
  })
}

test "after another repair, a tenant who said no is asked again" {
  minutes = each(0, 60)
  with_tenants((sam, tenants) => {
    people = all_out(tenants, all_six)
    (boiler, ann) = (sam.first_incident(), people["1A"])
    sam.repair(boiler, "boiler")
    _ = ann.says("no")
    alone = sam.incident_of(ann.complaint)
    expect alone.text_at("cause") == "unknown"

    sam.repair(boiler, "boiler", minutes)
    expect sam.findings() == ["recovering of boiler [1A,1B,2A,2B,3A,3B]"]
    expect sam.get("/incidents/{alone.text_at("id")}").text_at("merged_into") == boiler
    wait(1m * minutes)
    expect people.all((_, it) => it.is_told() == asked)
    for apartment in ["1B", "1A"] { _ = people[apartment].says("yes") }
    expect sam.progress(boiler) == "back [1A,1B], not []"
    expect sam.findings() == ["recovering of boiler [2A,2B,3A,3B]"]
  })
}

test "another repair doesn't bring back a complaint that its part has been cleared of" {
  is_riser_out = each(false, true)
  with_tenants((sam, tenants) => {
    people = all_out(tenants, all_six)
    boiler = sam.first_incident()
    people["1A"].says_it_works()
    _ = people["1B"].says("no")
    if is_riser_out { _ = people["2B"].says("no") }
    sam.repair(boiler, "boiler")
    left: Text = if is_riser_out { "outage of riser B [1B,2B]" } else { "unknown [1B]" }
    expect sam.findings().has(left)
    sam.resolve(boiler, part: "boiler", cause: "recovering")
    expect sam.findings() == [left]
  })
}

test "another repair leaves alone a complaint that has been placed, or was never asked" {
  (neighbor, left) = each(("2A", "outage of riser A [1A,2A]"), ("3B", "unknown [3B]"))
  with_tenants((sam, tenants) => {
    ann = all_out(tenants, ["1A", "1B", "2B"])["1A"]
    boiler = sam.first_incident()
    sam.repair(boiler, "boiler")
    _ = ann.says("no")
    if neighbor == "3B" { _ = ann.tenant.answer(ann.complaint, "shutoff", "yes") }
    _ = all_out(tenants, [neighbor])
    before = sam.findings()
    sam.repair(boiler, "boiler")
    expect before.has(left) and sam.findings() == before
  })
}

test "a reopened weak complaint rules out a total outage, even if its tap was since reported out" {
  with_tenants((sam, tenants) => {
    id = tenants["3A"].report("hot_water", "weak").text_at("complaint.id")
    _ = tenants["3A"].answer(id, "shutoff", "yes")
    weak = sam.resolve_first()
    _ = tenants["3A"].complain()
    _ = sam.resolve_first()
    _ = all_out(tenants, ["1A", "2A"])
    expect sam.findings() == ["outage of riser A [1A,2A]"]

    wait(10m)
    sam.reopen(weak)
    wait(19m)
    expect sam.findings() == ["local [3A]", "partial of riser A [1A,2A]"]
    wait(2m)
    expect sam.findings() == ["local [3A]", "outage of riser A [1A,2A]"]
  })
}

test "a no keeps its time if the report that was fresh then is taken back" {
  with_tenants((sam, tenants) => {
    people = mended_for_a_while(sam, tenants)
    boiler = sam.first_incident()
    wait(35m)
    _ = people["1B"].says("yes")
    wait(5m)
    _ = people["2A"].says("no")
    wait(1m)
    _ = tenants["1B"].complain()
    expect sam.findings() == ["local [2A]", "recovering of boiler [2B,3A,3B]", "unknown [1B]"]
    expect sam.progress(boiler) == "back [1A,1B], not [2A]"
  })
}

test "a resolve with no cause closes a complaint with a no, and undoing it keeps the no" {
  with_tenants((sam, tenants) => {
    people = all_out(tenants, all_six)
    boiler = sam.first_incident()
    sam.repair(boiler, "boiler")
    for apartment in ["1A", "2A"] { _ = people[apartment].says("no") }
    people["3B"].says_it_works()
    sam.resolve(boiler, part: "boiler")
    expect sam.findings() == []

    sam.reopen(boiler)
    expect sam.findings() == ["recovering of boiler [1A,1B,2A,2B,3A]"]
    sam.resolve(boiler, part: "boiler", cause: "recovering")
    expect sam.findings() == ["outage of riser A [1A,2A]"]
  })
}

test "trouble that's reported by a check on another complaint is a no too" {
  with_tenants((sam, tenants) => {
    ann = all_out(tenants, all_six)["1A"]
    boiler = sam.first_incident()
    sam.repair(boiler, "boiler")
    dark = ann.tenant.report("power", "out").text_at("complaint.id")
    _ = ann.tenant.answer(dark, "try_hot_water", "no")
    expect sam.findings()
      == ["recovering of boiler [1B,2A,2B,3A,3B]", "unknown [1A]", "unknown [1A]"]
    expect sam.progress(boiler) == "back [], not [1A]"
  })
}

test "the superintendent's complaints come in pages, newest first" {
  with_tenants((sam, tenants) => {
    _ = all_out(tenants, ["1A", "2A", "3A"])
    first = sam.get("/complaints?limit=2")
    expect first.int_at("complaints.size") == 2
    expect [0, 1].map(i => first.text_at("complaints.{i}.apartment")) == ["3A", "2A"]

    last = sam.get("/complaints?limit=2&from={first.text_at("next")}")
    expect last.int_at("complaints.size") == 1 and last.text_at("complaints.0.apartment") == "1A"
    expect last.json_at("next") == "null"
    for limit in [0, 201] { expect sam.get("/complaints?limit={limit}").status() == 400 }
  })
}
