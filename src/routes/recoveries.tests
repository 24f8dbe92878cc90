// Scenes of a recovery: how it starts, who waits in it, and how it ends.
import server/scenarios { power_loss, start, wait }
import ../scenes { all_out, all_six, asked, elm_court, one_is_back, with_tenants }

with scenarios

test "after a repair the complaints wait, through a restart, and he's sent nowhere" {
  with_tenants((sam, tenants) => {
    people = all_out(tenants, ["1A", "2A", "1B", "2B"])
    (boiler, volunteer) = (sam.first_incident(), tenants["3B"])
    volunteer.volunteer(true)
    expect volunteer.get("/my/home").json_at("please_try") != "null"
    outage = sam.get("/incidents/{boiler}")
    expect ["back_at", "back", "not_back"].all(field => outage.json_at(field) == "null")
    expect people["1A"].reads().json_at("back_at") == "null"

    wait(10m)
    sam.repair(boiler, "boiler", minutes: 50)
    back_at = sam.back_at(boiler)
    expect back_at.starts_with(`"2027-03-01T10:00:`)
    power_loss()
    start([])
    expect sam.findings() == ["recovering of boiler [1A,1B,2A,2B]"] and sam.first_visit() == "null"
    expect sam.get("/incidents/{boiler}").json_at("also_suspect") == "[]"
    expect volunteer.get("/my/home").json_at("please_try") == "null"
    for _, it in people {
      expect it.is_told() == "recovering" and it.reads().json_at("back_at") == back_at
    }

    sam.repair(boiler, "boiler", minutes: 1_440)
    later = sam.back_at(boiler)
    expect later.starts_with(`"2027-03-02T09:10:`)
      and people["1A"].reads().json_at("back_at") == later
    sam.resolve(boiler, part: "boiler")
    expect people.all((_, it) => it.is_told() == "resolved")
    expect people["1A"].reads().json_at("back_at") == "null"
  })
}

test "a repair is refused unless he names an open incident's part, and a time within a day" {
  with_tenants((sam, tenants) => {
    ann = all_out(tenants, ["1A", "1B"])["1A"].tenant
    (boiler, before) = (sam.first_incident(), sam.get("/incidents").body)
    path = "/incidents/{boiler}/repair"
    expect ann.post(path, `{"part":"boiler"}`).status() == 404
    expect sam.post("/incidents/nothing/repair", `{"part":"boiler"}`).status() == 404
    expect sam.post(path, `{"part":"riser A"}`).status() == 409
    expect sam.post(path, "\{}").status() == 400
    for minutes in ["-1", "1.5", "1441"] {
      expect sam.post(path, `{"part":"boiler","back_in_minutes":` + "{minutes}}").status() == 400
    }

    expect sam.get("/incidents").body == before

    local = sam.incident_of(ann.report("heat", "out").text_at("complaint.id"))
    expect local.text_at("cause") == "local"
    expect sam.post("/incidents/{local.text_at("id")}/repair", `{"part":"boiler"}`).status() == 409
    sam.resolve(boiler, part: "boiler")
    expect sam.post(path, `{"part":"boiler"}`).status() == 409
  })
}

test "recoveries are listed last, and the oldest incident first" {
  with_tenants((sam, tenants) => {
    people = all_out(tenants, ["1A", "2A"])
    riser = sam.first_incident()
    for _, it in people { _ = it.tenant.report("power", "out") }
    sam.inspect("main", is_working: true)
    sam.repair(sam.first_incident(), "panel")
    expect sam.first_visit() == "riser A"
    sam.repair(riser, "riser A")
    _ = tenants["1A"].report("heat", "out")
    rounds = sam.get("/incidents")
    expect [0, 1, 2].map(i => rounds.json_at("incidents.{i}.part"))
      == ["null", `"riser A"`, `"panel"`]
  })
}

test "when one tenant's service is back the others are asked, and he's sent nowhere" {
  with_tenants((sam, tenants) => {
    people = all_out(tenants, all_six)
    boiler = sam.first_incident()
    wait(30m)
    people["1A"].says_it_works()
    expect sam.findings() == ["recovering of boiler [1B,2A,2B,3A,3B]"]
    expect sam.first_incident() == boiler and sam.first_visit() == "null"
    expect sam.progress(boiler) == "back [1A], not []"
    expect sam.get("/incidents/{boiler}").text_at("back_at").starts_with("2027-03-01T09:30:")
    expect people["2B"].is_told() == asked and people["2B"].reads().json_at("back_at") == "null"

    expect people["2B"].says("yes").text_at("status") == "working_again"
    expect sam.progress(boiler) == "back [1A,2B], not []"
    sam.resolve(boiler, part: "boiler", cause: "recovering")
    expect ["2A", "3A", "1B", "3B"].all(it => people[it].is_told() == "resolved")
  })
}

test "once a repair is due each tenant is asked, and one who still has trouble leaves" {
  with_tenants((sam, tenants) => {
    people = all_out(tenants, ["1A", "2A", "1B", "2B"])
    boiler = sam.first_incident()
    sam.repair(boiler, "boiler", minutes: 50)
    back_at = sam.back_at(boiler)
    wait(49m)
    expect people.all((_, it) => it.is_told() == "recovering")
    wait(1m)
    expect people.all((_, it) => it.is_told() == asked and it.reads().json_at("back_at") == "null")

    ann = people["1A"]
    expect ann.reads().json_at("question.answers") == `["yes","no"]`
    for answer in ["skip", "barely"] { expect ann.says(answer).status() == 400 }
    _ = ann.tenant.answer(ann.complaint, "shutoff", "no")
    reported_at = ann.reads().text_at("reported_at")
    if each(false, true) {
      left = ann.says("no")
      expect left.text_at("reported_at") == reported_at and left.int_at("answers.size") == 2
    } else {
      _ = ann.tenant.complain()
      expect ann.reads().text_at("reported_at") > reported_at
        and ann.reads().int_at("answers.size") == 0
    }

    expect sam.findings() == ["recovering of boiler [1B,2A,2B]", "unknown [1A]"]
    expect people["2B"].says("yes").text_at("status") == "working_again"
    expect sam.progress(boiler) == "back [2B], not [1A]"
    expect sam.back_at(boiler) == back_at

    // Any open complaint takes a yes, and hers is no longer in the recovery.
    expect ann.says("yes").text_at("status") == "working_again"
    expect sam.progress(boiler) == "back [2B], not []"
    for apartment in ["2A", "1B"] { _ = people[apartment].says("yes") }
    expect sam.get("/incidents/{boiler}").text_at("status") == "closed"
    expect sam.progress(boiler) == "back [1B,2A,2B], not []"
  })
}

test "a tenant whose service is back early has the others asked, until he gives another time" {
  with_tenants((sam, tenants) => {
    people = all_out(tenants, ["1A", "2A", "1B", "2B"])
    boiler = sam.first_incident()
    sam.repair(boiler, "boiler", minutes: 60)
    wait(30m)
    _ = tenants["2B"].report("hot_water", "working")
    expect ["1A", "2A", "1B"].all(it => people[it].is_told() == asked)
    expect sam.get("/incidents/{boiler}").text_at("back_at").starts_with("2027-03-01T09:30:")

    _ = people["1A"].says("no")
    expect sam.progress(boiler) == "back [2B], not [1A]"
    sam.repair(boiler, "boiler", minutes: 10)
    expect sam.progress(boiler) == "back [2B], not []" and people["2A"].is_told() == "recovering"
    expect sam.findings() == ["recovering of boiler [1B,2A]", "unknown [1A]"]
  })
}

test "until a repair is due, new and repeated complaints wait too, and a no moves nothing" {
  with_tenants((sam, tenants) => {
    var people = all_out(tenants, ["1A", "2A", "1B", "2B"])
    boiler = sam.first_incident()
    wait(10m)
    sam.repair(boiler, "boiler", minutes: 50)
    back_at = sam.back_at(boiler)
    wait(10m)
    people["3A"] = all_out(tenants, ["3A"])["3A"]
    _ = tenants["1A"].complain()
    expect people["2A"].says("no").status() == 200
    expect sam.findings() == ["recovering of boiler [1A,1B,2A,2B,3A]"]
    expect sam.progress(boiler) == "back [], not []"
    expect people.all(
      (_, it) => it.is_told() == "recovering" and it.reads().json_at("back_at") == back_at
    )

    power_loss()
    start([])
    if each(false, true) {
      wait(10m)
      _ = tenants["2B"].report("hot_water", "working")
      expect people.all((apartment, it) => apartment == "2B" or it.is_told() == asked)
    } else {
      wait(40m)
      expect people.all((_, it) => it.is_told() == asked)
      _ = all_out(tenants, ["3B"])
      expect sam.findings() == ["recovering of boiler [1A,1B,2A,2B,3A]", "unknown [3B]"]
    }
  })
}

test "a complaint waits for the part that's due last, if that feeds it" {
  (minutes, part) = each((30, "riser A"), (90, "boiler"))
  with_tenants((sam, tenants) => {
    ann = all_out(tenants, ["1A", "2A"])["1A"]
    sam.repair(sam.first_incident(), "riser A", minutes: 60)
    plan = elm_court.replace(`"3B","hot_water":"riser B"`, `"3B","hot_water":"boiler"`)
    expect sam.put("/plan", plan).status() == 204
    _ = all_out(tenants, ["1B", "3B"])
    sam.repair(sam.first_incident(), "boiler", minutes)

    dark = tenants["3A"].report("power", "out")
    expect dark.text_at("complaint.verdict") == "unsure"
      and dark.json_at("complaint.back_at") == "null"
    _ = tenants["3A"].answer(dark.text_at("complaint.id"), "try_hot_water", "no")
    cold = tenants["3A"].get("/my/complaints").text_at("complaints.0.id")
    expect sam.incident_of(cold).text_at("part") == part
    expect sam.incident_of(ann.complaint).text_at("part") == "riser A"
    expect sam.incident_of(ann.tenant.complain()).text_at("part") == part
  })
}

test "once a repair is due, new complaints can give its part a second incident" {
  with_tenants((sam, tenants) => {
    _ = all_out(tenants, ["1A", "1B"])
    boiler = sam.first_incident()
    sam.repair(boiler, "boiler")
    _ = all_out(tenants, ["2A", "3A", "2B"])
    expect sam.findings() == ["outage of boiler [2A,2B,3A]", "recovering of boiler [1A,1B]"]
    expect sam.first_visit() == "boiler" and sam.first_incident() != boiler
  })
}

test "a complaint stops waiting if a new plan doesn't have the part feed it" {
  with_tenants((sam, tenants) => {
    people = all_out(tenants, ["1A", "1B", "2B"])
    wait(5m)
    _ = tenants["3A"].report("hot_water", "working")
    expect sam.findings() == ["local [1A]", "outage of riser B [1B,2B]"]
    riser = sam.first_incident()
    sam.repair(riser, "riser B", minutes: 60)
    moved = elm_court.replace(`"2B","hot_water":"riser B"`, `"2B","hot_water":"riser A"`)
    expect sam.put("/plan", moved).status() == 204
    expect sam.findings() == ["local [1A]", "local [2B]", "recovering of riser B [1B]"]
    expect sam.incident_of(people["1B"].complaint).text_at("id") == riser

    expect sam.put("/plan", elm_court.replace("riser B", "riser C")).status() == 204
    expect sam.findings() == ["local [1A]", "outage of riser C [1B,2B]"]
  })
}

test "a complaint stops waiting if its tenant's checks find it local, and doesn't go back" {
  with_tenants((sam, tenants) => {
    ann = all_out(tenants, ["1A", "2A"])["1A"]
    riser = sam.first_incident()
    sam.repair(riser, "riser A", minutes: 60)
    _ = ann.tenant.answer(ann.complaint, "shutoff", "yes")
    expect sam.findings() == ["local [1A]", "recovering of riser A [2A]"]
    _ = ann.tenant.answer(ann.complaint, "shutoff", "no")
    expect sam.findings() == ["recovering of riser A [2A]", "unknown [1A]"]
    expect sam.get("/incidents/{riser}").text_at("cause") == "recovering"
  })
}

test "two apartments that aren't back end a recovery, and another repair asks everyone again" {
  with_tenants((sam, tenants) => {
    people = all_out(tenants, all_six)
    boiler = sam.first_incident()

    // With no minutes, it's due at once.
    expect sam.post("/incidents/{boiler}/repair", `{"part":"boiler"}`).status() == 204
    _ = people["1A"].says("no")
    expect sam.findings() == ["recovering of boiler [1B,2A,2B,3A,3B]", "unknown [1A]"]
    _ = people["2A"].says("no")
    expect sam.findings() == ["outage of boiler [1A,1B,2A,2B,3A,3B]"]
    expect sam.first_incident() == boiler and sam.first_visit() == "boiler"
    expect sam.progress(boiler) == "back null, not null"

    expect sam.send_resolve(boiler, part: "boiler", cause: "recovering").status() == 409
    expect sam.findings() == ["outage of boiler [1A,1B,2A,2B,3A,3B]"]
    sam.repair(boiler, "boiler")
    expect people.all((_, it) => it.is_told() == asked)
      and sam.progress(boiler) == "back [], not []"
    sam.resolve(boiler, part: "boiler", cause: "recovering")
    expect people.all((_, it) => it.is_told() == "resolved")
  })
}

test "a part that's seen working goes on recovering, until that's taken back" {
  with_tenants((sam, tenants) => {
    people = all_out(tenants, all_six)
    sam.repair(sam.first_incident(), "boiler")
    sam.inspect("riser A", is_working: true)
    for apartment in ["1B", "2B"] { _ = people[apartment].says("no") }
    expect sam.findings() == ["outage of riser B [1B,2B]", "recovering of boiler [1A,2A,3A,3B]"]
    sam.inspect("riser A", is_working: false)
    expect sam.findings() == ["outage of boiler [1A,1B,2A,2B,3A,3B]"]
  })
}

test "an old local fault stays out of a recovery, which ends if he finds the part dead" {
  with_tenants((sam, tenants) => {
    ann = all_out(tenants, ["1A"])["1A"]
    wait(5m)
    _ = tenants["2A"].report("hot_water", "working")
    wait(24h - 5m)
    _ = all_out(tenants, ["2A", "3A", "1B", "2B", "3B"])
    boiler = sam.first_incident()
    sam.repair(boiler, "boiler")
    expect ann.is_told() == "just_you, shutoff"

    sam.inspect("riser A", is_working: false)
    expect sam.findings() == ["local [1A]", "recovering of boiler [1B,2A,2B,3A,3B]"]
    sam.inspect("boiler", is_working: false)
    expect sam.findings() == ["local [1A]", "outage of boiler [1B,2A,2B,3A,3B]"]
    expect sam.first_incident() == boiler
  })
}

test "with no repair, a recovery lapses after two hours, even across a restart" {
  with_tenants((sam, tenants) => {
    _ = one_is_back(tenants)
    wait(1h)
    power_loss()
    start([])
    wait(59m)
    expect sam.findings() == ["recovering of boiler [1B,2B]"]
    wait(1m)
    expect sam.findings() == ["outage of riser B [1B,2B]"]
  })
}

test "once he records a repair, a recovery doesn't lapse" {
  with_tenants((sam, tenants) => {
    _ = one_is_back(tenants)
    wait(55m)
    sam.repair(sam.first_incident(), "boiler")
    wait(24h * 7)
    expect sam.findings() == ["recovering of boiler [1B,2B]"]
  })
}

test "with no repair, a recovery ends when the report that began it is taken back" {
  with_tenants((sam, tenants) => {
    people = one_is_back(tenants)
    wait(15m)
    _ = tenants["1A"].complain()
    expect sam.findings() == ["outage of boiler [1A,1B,2B]"]
  })
}
