// Scenes of which part is blamed, as reports and inspections arrive, stand or are taken back.
import server/scenarios { power_loss, start, stored_rows, wait }
import ../scenes { all_out, elm_court, with_tenants }

with scenarios

test "a complaint that's put on a riser doesn't count for the boiler too" {
  with_tenants((sam, tenants) => {
    _ = all_out(tenants, ["1A", "2A"])
    wait(5m)
    _ = tenants["2B"].report("hot_water", "working")
    wait(55m)
    (third, id) = (tenants["3A"].complain(), tenants["1B"].complain())
    expect sam.findings() == ["outage of riser A [1A,2A,3A]", "unknown [1B]"]
    expect sam.first_visit() == "riser A"
    expect tenants["1B"].get("/my/complaints/{id}").text_at("verdict") == "unsure"

    riser = sam.incident_of(third).body
    _ = tenants["3B"].complain()
    expect sam.findings() == ["outage of riser A [1A,2A,3A]", "outage of riser B [1B,3B]"]
    expect sam.incident_of(third).body == riser

    _ = tenants["2B"].complain()
    expect sam.findings() == ["outage of boiler [1B,2B,3A,3B]", "outage of riser A [1A,2A]"]
    expect sam.first_visit() == "boiler"
  })
}

test "of two parts that tie, the first in the plan takes the complaints that they share" {
  with_tenants((sam, tenants) => {
    plan = elm_court.replace(`"fed_by":["main"]`, `"fed_by":["main","panel"]`)
    expect sam.put("/plan", plan).status() == 204
    _ = all_out(tenants, ["1A", "2A", "3A"])
    _ = tenants["1B"].report("cold_water", "weak")
    _ = tenants["2B"].report("power", "out")
    expect sam.findings() == ["partial of main [1A,1B,2A,3A]", "unknown [2B]"]
    expect sam.first_visit() == "main"
  })
}

test "a part is blamed once the report that cleared it goes stale, even across a restart" {
  with_tenants((sam, tenants) => {
    _ = tenants["3A"].report("hot_water", "working")
    wait(1m)
    (id, _) = (tenants["1A"].complain(), tenants["2A"].complain())
    power_loss()
    start([])
    wait(28m)
    expect sam.incident_of(id).text_at("cause") == "unknown"
    wait(2m)
    expect sam.incident_of(id).text_at("part") == "riser A"
  })
}

test "an old local fault stays out of a new outage, and open when that's resolved" {
  with_tenants((sam, tenants) => {
    id = tenants["1A"].complain()
    wait(5m)
    _ = tenants["2A"].report("hot_water", "working")
    wait(24h - 5m)
    _ = tenants["2A"].complain()
    expect sam.findings() == ["local [1A]", "unknown [2A]"]
    expect tenants["1A"].get("/my/complaints/{id}").text_at("verdict") == "just_you"
    expect sam.first_visit() == "null"

    power_loss()
    start([])
    outage = sam.incident_of(tenants["1B"].complain()).text_at("id")
    expect sam.findings() == ["local [1A]", "outage of boiler [1B,2A]"]
    sam.resolve(outage, part: "boiler")
    expect tenants["1A"].get("/my/complaints/{id}").text_at("status") == "open"
    expect sam.findings() == ["local [1A]"]
  })
}

test "a report of working service can be taken back for 30 minutes" {
  with_tenants((sam, tenants) => {
    _ = all_out(tenants, ["1A", "3A"])
    wait(5m)
    _ = tenants["2A"].report("hot_water", "working")
    wait(29m)
    _ = tenants["2A"].complain()
    expect sam.findings() == ["outage of riser A [1A,2A,3A]"]
  })
}

test "a report that has stood for 30 minutes clears a complaint until that's reported again" {
  with_tenants((sam, tenants) => {
    _ = all_out(tenants, ["1A", "3A"])
    wait(5m)
    _ = tenants["2A"].report("hot_water", "working")
    wait(30m)
    _ = tenants["2A"].complain()
    expect sam.findings() == ["local [1A]", "local [3A]", "unknown [2A]"]
    _ = tenants["3A"].complain()
    expect sam.findings() == ["local [1A]", "outage of riser A [2A,3A]"]
  })
}

test "taking back today's report leaves yesterday's standing" {
  with_tenants((sam, tenants) => {
    _ = tenants["1A"].complain()
    wait(5m)
    _ = tenants["2A"].report("hot_water", "working")
    wait(24h - 5m)
    _ = tenants["3A"].complain()
    wait(5m)
    _ = tenants["2A"].report("hot_water", "working")
    wait(5m)
    _ = tenants["2A"].complain()
    expect sam.findings() == ["local [1A]", "outage of riser A [2A,3A]"]
  })
}

test "an answer that another tap is normal stands like any other report" {
  with_tenants((sam, tenants) => {
    _ = tenants["1A"].complain()
    wait(1m)
    id = tenants["2A"].complain()
    wait(1m)
    _ = tenants["2A"].answer(id, "other_outlet", "yes")
    wait(24h - 2m)
    _ = all_out(tenants, ["2A", "3A"])
    expect sam.findings() == ["local [1A]", "outage of riser A [2A,3A]"]
  })
}

test "weak complaints are weighed against each apartment's latest word" {
  with_tenants((sam, tenants) => {
    _ = tenants["1A"].report("hot_water", "weak")
    wait(5m)
    for apartment in ["2A", "3A"] { _ = tenants[apartment].report("hot_water", "working") }
    wait(24h - 5m)
    _ = tenants["2A"].report("hot_water", "weak")
    expect sam.findings() == ["partial of riser A [1A,2A]"]
  })
}

test "an old weak complaint stays out of a new outage, unless a second apartment is weak" {
  with_tenants((sam, tenants) => {
    id = tenants["1A"].report("hot_water", "weak").text_at("complaint.id")
    wait(5m)
    _ = tenants["2A"].report("hot_water", "working")
    wait(24h - 5m)
    _ = all_out(tenants, ["2A", "3A", "1B", "2B", "3B"])
    expect sam.findings() == ["local [1A]", "outage of boiler [1B,2A,2B,3A,3B]"]

    if each(false, true) {
      _ = tenants["3B"].report("hot_water", "weak")
      expect sam.findings() == ["partial of boiler [1A,1B,2A,2B,3A,3B]"]
    } else {
      outage = sam.first_incident()
      sam.resolve(outage, part: "boiler")
      expect tenants["1A"].get("/my/complaints/{id}").text_at("status") == "open"
      expect sam.findings() == ["local [1A]"]
    }
  })
}

test "weak service rules out a total outage for 30 minutes, even if its complaint is closed" {
  with_tenants((sam, tenants) => {
    id = tenants["3A"].report("hot_water", "weak").text_at("complaint.id")
    _ = tenants["3A"].answer(id, "shutoff", "yes")
    _ = all_out(tenants, ["1A", "2A"])
    expect sam.findings() == ["local [3A]", "partial of riser A [1A,2A]"]

    if each(false, true) {
      sam.remove_tenant("3A")
    } else {
      sam.resolve(sam.incident_of(id).text_at("id"))
    }

    wait(29m)
    expect sam.findings() == ["partial of riser A [1A,2A]"]
    wait(2m)
    expect sam.findings() == ["outage of riser A [1A,2A]"]
  })
}

test "a report of no service takes back one of weak service, even if that was resolved" {
  with_tenants((sam, tenants) => {
    for apartment in ["1A", "2A"] { _ = tenants[apartment].report("hot_water", "weak") }
    incident = sam.first_incident()
    sam.resolve(incident, part: "riser A")
    _ = all_out(tenants, ["1A", "2A"])
    expect sam.findings() == ["outage of riser A [1A,2A]"]
  })
}

test "finding the boiler sound sends the superintendent on to the risers" {
  with_tenants((sam, tenants) => {
    _ = all_out(tenants, ["1A", "2A", "1B", "2B"])
    expect sam.post("/inspections", `{"part":"pump","is_working":true}`).status() == 400
    sam.inspect("boiler", is_working: true)
    rounds = sam.get("/incidents")
    expect rounds.text_at("visit_first") == "riser A"
      and rounds.text_at("incidents.1.part") == "riser B"

    sam.inspect("boiler", is_working: false)
    expect sam.first_visit() == "boiler"
  })
}

test "Monday's inspection stands when the part is found dead on Tuesday" {
  (level, cause) = each(("out", "outage"), ("weak", "partial"))
  with_tenants((sam, tenants) => {
    _ = tenants["1A"].report("hot_water", level)
    wait(5m)
    sam.inspect("riser A", is_working: true)
    power_loss()
    start([])
    wait(24h - 5m)
    for apartment in ["2A", "3A", "1B", "2B", "3B"] {
      _ = tenants[apartment].report("hot_water", level)
    }

    wait(5m)
    sam.inspect("riser A", is_working: false)
    expect sam.findings() == ["local [1A]", "{cause} of boiler [1B,2A,2B,3A,3B]"]

    _ = tenants["1A"].report("hot_water", level)
    expect sam.findings() == ["{cause} of boiler [1A,1B,2A,2B,3A,3B]"]
  })
}

test "an inspection can be withdrawn for 30 minutes, which leaves yesterday's standing" {
  (age, expected) = each<(Duration, List<Text>)>(
    (29m, ["local [1A]", "outage of riser A [2A,3A]"]),
    (30m, ["local [1A]", "local [2A]", "local [3A]"]),
  )
  with_tenants((sam, tenants) => {
    _ = tenants["1A"].complain()
    wait(5m)
    sam.inspect("riser A", is_working: true)
    wait(24h - 5m)
    _ = all_out(tenants, ["2A", "3A"])
    wait(5m)
    sam.inspect("riser A", is_working: true)
    wait(age)
    sam.inspect("riser A", is_working: false)
    expect sam.findings() == expected
  })
}

test "one old weak complaint, and an inspection after it, don't hide a failing boiler" {
  with_tenants((sam, tenants) => {
    _ = tenants["1A"].report("hot_water", "weak")
    wait(5m)
    sam.inspect("riser A", is_working: true)
    wait(24h - 5m)
    for apartment in ["2A", "3A", "2B", "3B"] { _ = tenants[apartment].report("hot_water", "weak") }
    _ = tenants["1B"].report("hot_water", "working")
    expect sam.findings() == ["local [1A]", "partial of boiler [2A,2B,3A,3B]"]

    sam.inspect("boiler", is_working: true)
    expect sam.findings()
      == ["local [1A]", "partial of riser A [2A,3A]", "partial of riser B [2B,3B]"]
  })
}

test "reports go with the apartments and parts that a plan drops" {
  with_tenants((sam, tenants) => {
    _ = tenants["3B"].report("hot_water", "working")
    if each(false, true) { wait(30m) }  // Even one that has stood.
    sam.remove_tenant("3B")
    sam.inspect("boiler", is_working: true)
    expect stored_rows("working").size == 1 and stored_rows("inspections").size == 1
    expect sam.put("/plan", elm_court.replace("3B", "4B").replace("boiler", "heater")).status()
      == 204
    expect stored_rows("working").is_empty() and stored_rows("inspections").is_empty()
  })
}
