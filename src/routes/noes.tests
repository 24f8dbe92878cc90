// Scenes of a tenant who's asked whether it's back, and says that it isn't.
import server/scenarios { power_loss, start, wait }
import ../scenes { all_out, all_six, asked, elm_court, mended_for_a_while, with_tenants }

with scenarios

test "tenants who aren't back are placed afresh, and resolving the recovery leaves them open" {
  with_tenants((sam, tenants) => {
    people = all_out(tenants, all_six)
    boiler = sam.first_incident()
    wait(30m)
    people["1A"].says_it_works()
    for apartment in ["1B", "2B", "2A"] { _ = people[apartment].says("no") }
    left: List<Text> = ["local [2A]", "outage of riser B [1B,2B]"]
    expect sam.findings() == left + ["recovering of boiler [3A,3B]"]
    expect sam.first_visit() == "riser B"
      and sam.get("/incidents").text_at("incidents.2.id") == boiler
    expect sam.progress(boiler) == "back [1A], not [1B,2A,2B]"

    sam.resolve(boiler, part: "boiler", cause: "recovering")
    expect sam.findings() == left and ["3A", "3B"].all(it => people[it].is_told() == "resolved")
  })
}

test "reporting the trouble again is a no, but only once I'm asked" {
  minutes = each(0, 60)
  with_tenants((sam, tenants) => {
    people = all_out(tenants, all_six)
    boiler = sam.first_incident()
    sam.repair(boiler, "boiler", minutes)
    _ = all_out(tenants, ["1A", "2A"])
    people["3B"].says_it_works()
    sam.resolve(boiler, part: "boiler", cause: "recovering")
    expect ["3A", "1B", "2B"].all(it => people[it].is_told() == "resolved")
    expect sam.findings() == if minutes == 0 { ["outage of riser A [1A,2A]"] } else { [] }
  })
}

test "trouble that's reported by a check on another complaint is a no too" {
  with_tenants((sam, tenants) => {
    ann = all_out(tenants, all_six)["1A"]
    boiler = sam.first_incident()
    sam.repair(boiler, "boiler")
    dark = ann.tenant.report("power", "out").text_at("complaint.id")
    _ = ann.tenant.answer(dark, "try_hot_water", "no")
    expect sam.findings()
      == ["recovering of boiler [1B,2A,2B,3A,3B]", "unknown [1A]", "unknown [1A]"]
    expect sam.progress(boiler) == "back [], not [1A]"
  })
}

test "my no keeps my complaint open, even if a neighbor starts the same incident recovering again" {
  is_repaired_again = each(false, true)
  with_tenants((sam, tenants) => {
    people = all_out(tenants, all_six)
    boiler = sam.first_incident()
    sam.repair(boiler, "boiler")

    // He reads that it's recovering. Before he resolves it, that recovery ends and another begins.
    for apartment in ["1A", "2A"] { _ = people[apartment].says("no") }
    people["3B"].says_it_works()
    expect sam.findings() == ["recovering of boiler [1A,1B,2A,2B,3A]"]
    expect sam.progress(boiler) == "back [3B], not []" and people["1A"].is_told() == asked

    if is_repaired_again { sam.repair(boiler, "boiler") }
    sam.resolve(boiler, part: "boiler", cause: "recovering")
    expect ["3A", "1B", "2B"].all(it => people[it].is_told() == "resolved")
    expect sam.findings() == if is_repaired_again { [] } else { ["outage of riser A [1A,2A]"] }
  })
}

test "my no stays with my complaint through merges, until another repair" {
  is_repaired_again = each(false, true)
  with_tenants((sam, tenants) => {
    people = all_out(tenants, ["1A", "1B"])
    sam.repair(sam.first_incident(), "boiler")
    _ = people["1A"].says("no")
    bo = all_out(tenants, ["2A"])["2A"]
    _ = people["1B"].says("no")
    expect sam.findings() == ["outage of boiler [1A,1B,2A]"]

    boiler = sam.first_incident()
    if is_repaired_again { sam.repair(boiler, "boiler") }
    power_loss()
    start([])
    bo.says_it_works()
    sam.resolve(boiler, part: "boiler", cause: "recovering")
    expect sam.findings() == if is_repaired_again { [] } else { ["local [1A]", "unknown [1B]"] }
  })
}

test "a resolve with no cause closes a complaint with a no, and undoing it keeps the no" {
  with_tenants((sam, tenants) => {
    people = all_out(tenants, all_six)
    boiler = sam.first_incident()
    sam.repair(boiler, "boiler")
    for apartment in ["1A", "2A"] { _ = people[apartment].says("no") }
    people["3B"].says_it_works()
    sam.resolve(boiler, part: "boiler")
    expect sam.findings() == []

    sam.reopen(boiler)
    expect sam.findings() == ["recovering of boiler [1A,1B,2A,2B,3A]"]
    sam.resolve(boiler, part: "boiler", cause: "recovering")
    expect sam.findings() == ["outage of riser A [1A,2A]"]
  })
}

test "a repair in any incident ends my no, if its part feeds my tap" {
  (service, part) = each(("cold_water", "main"), ("power", "panel"))
  is_closed_meanwhile = each(false, true)
  with_tenants((sam, tenants) => {
    for apartment in ["3A", "3B"] { _ = tenants[apartment].report(service, "out") }
    other = sam.first_incident()
    sam.repair(other, part)

    people = all_out(tenants, ["1A", "2A", "1B"])
    boiler = sam.first_incident()
    sam.repair(boiler, "boiler")
    for apartment in ["1A", "2A"] { _ = people[apartment].says("no") }
    if is_closed_meanwhile { expect sam.resolve_first() == boiler }
    sam.repair(other, part)
    if is_closed_meanwhile { sam.reopen(boiler) }

    people["1B"].says_it_works()
    sam.resolve(boiler, part: "boiler", cause: "recovering")
    expect people["1A"].reads().text_at("status")
      == if part == "main" { "resolved" } else { "open" }
  })
}

test "a boiler that fails again is found from its tenants' noes, even after a restart" {
  with_tenants((sam, tenants) => {
    people = mended_for_a_while(sam, tenants)
    bo = people["2A"]
    _ = bo.tenant.answer(bo.complaint, "shutoff", "no")
    wait(45m)
    _ = tenants["1A"].complain()
    for apartment in all_six[1..] { _ = people[apartment].says("no") }
    if each(false, true) {
      power_loss()
      start([])
      expect sam.put("/plan", elm_court).status() == 204  // The blame is worked out afresh.
    }

    expect sam.findings() == ["outage of boiler [1A,1B,2A,2B,3A,3B]"]
    expect sam.first_visit() == "boiler" and bo.reads().text_at("verdict") == "shared"
    expect bo.reads().text_at("reported_at").starts_with("2027-03-01T09:00:")
    expect bo.reads().text_at("answers.0.check") == "shutoff"
  })
}

test "a no counts from that moment only if no fresh report shows the part working" {
  (delay, cause) = each((29m, "local"), (30m, "unknown"))
  with_tenants((sam, tenants) => {
    bo = mended_for_a_while(sam, tenants)["2A"]
    expected: List<Text> = ["{cause} [2A]", "recovering of boiler [1B,2B,3A,3B]"]
    wait(delay)
    _ = bo.says("no")
    expect sam.findings() == expected.sorted()
    wait(1h)
    expect sam.findings() == expected.sorted()

    // She's no longer being asked.
    _ = bo.says("no")
    expect sam.findings() == expected.sorted()
  })
}

test "a no keeps its time if the report that was fresh then is taken back" {
  with_tenants((sam, tenants) => {
    people = mended_for_a_while(sam, tenants)
    boiler = sam.first_incident()
    wait(35m)
    _ = people["1B"].says("yes")
    wait(5m)
    _ = people["2A"].says("no")
    wait(1m)
    _ = tenants["1B"].complain()
    expect sam.findings() == ["local [2A]", "recovering of boiler [2B,3A,3B]", "unknown [1B]"]
    expect sam.progress(boiler) == "back [1A,1B], not [2A]"
  })
}

test "once a no counts from that moment, what was cleared before is asked about again" {
  with_tenants((sam, tenants) => {
    (people, volunteer) = (all_out(tenants, ["1A", "2A", "1B"]), tenants["3B"])
    volunteer.volunteer(true)
    _ = people["1A"].says("yes")
    wait(45m)
    bo = people["2A"]
    _ = bo.says("no")
    _ = bo.tenant.answer(bo.complaint, "other_outlet", "no")
    expect bo.is_told() == "unsure, try_cold_water"
    expect volunteer.get("/my/home").text_at("please_try.service") == "hot_water"
    expect sam.incident_of(bo.complaint).json_at("also_suspect") == `["riser A","boiler","main"]`
  })
}

test "after another repair, a tenant who said no is asked again" {
  minutes = each(0, 60)
  with_tenants((sam, tenants) => {
    people = all_out(tenants, all_six)
    (boiler, ann) = (sam.first_incident(), people["1A"])
    sam.repair(boiler, "boiler")
    _ = ann.says("no")
    alone = sam.incident_of(ann.complaint)
    expect alone.text_at("cause") == "unknown"

    sam.repair(boiler, "boiler", minutes)
    expect sam.findings() == ["recovering of boiler [1A,1B,2A,2B,3A,3B]"]
    expect sam.get("/incidents/{alone.text_at("id")}").text_at("merged_into") == boiler
    wait(1m * minutes)
    expect people.all((_, it) => it.is_told() == asked)
    for apartment in ["1B", "1A"] { _ = people[apartment].says("yes") }
    expect sam.progress(boiler) == "back [1A,1B], not []"
    expect sam.findings() == ["recovering of boiler [2A,2B,3A,3B]"]
  })
}

test "another repair doesn't bring back a complaint that its part has been cleared of" {
  is_riser_out = each(false, true)
  with_tenants((sam, tenants) => {
    people = all_out(tenants, all_six)
    boiler = sam.first_incident()
    people["1A"].says_it_works()
    _ = people["1B"].says("no")
    if is_riser_out { _ = people["2B"].says("no") }
    sam.repair(boiler, "boiler")
    left: Text = if is_riser_out { "outage of riser B [1B,2B]" } else { "unknown [1B]" }
    expect sam.findings().has(left)
    sam.resolve(boiler, part: "boiler", cause: "recovering")
    expect sam.findings() == [left]
  })
}

test "another repair leaves alone a complaint that has been placed, or was never asked" {
  (neighbor, left) = each(("2A", "outage of riser A [1A,2A]"), ("3B", "unknown [3B]"))
  with_tenants((sam, tenants) => {
    ann = all_out(tenants, ["1A", "1B", "2B"])["1A"]
    boiler = sam.first_incident()
    sam.repair(boiler, "boiler")
    _ = ann.says("no")
    if neighbor == "3B" { _ = ann.tenant.answer(ann.complaint, "shutoff", "yes") }
    _ = all_out(tenants, [neighbor])
    before = sam.findings()
    sam.repair(boiler, "boiler")
    expect before.has(left) and sam.findings() == before
  })
}
