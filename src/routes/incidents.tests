// Scenes of how incidents merge and split, are listed, and are resolved.
import server/scenarios { stored_rows, wait }
import ../scenes { all_out, elm_court, with_tenants }

with scenarios

test "incidents merge and split as evidence arrives" {
  with_tenants((sam, tenants) => {
    first = tenants["1A"].complain()
    expect sam.incident_of(first).text_at("cause") == "unknown"
    oldest = sam.incident_of(first).text_at("id")

    _ = tenants["2A"].complain()
    expect sam.incident_of(first).text_at("part") == "riser A"
    third = tenants["1B"].complain()
    merged = sam.incident_of(third)
    expect merged.text_at("id") == oldest and merged.text_at("part") == "boiler"
    expect merged.json_at("apartments") == `["1A","1B","2A"]`

    _ = tenants["2B"].report("hot_water", "working")
    (riser, alone) = (sam.incident_of(first), sam.incident_of(third))
    expect riser.text_at("id") == oldest and riser.text_at("part") == "riser A"
    expect alone.text_at("cause") == "local" and alone.text_at("split_from") == oldest
    expect sam.get("/complaints?incident={oldest}").int_at("complaints.size") == 2

    _ = tenants["1B"].report("hot_water", "working")
    expect sam.incident_of(third).text_at("status") == "closed"
  })
}

test "a corrected plan merges incidents, and a tenant who leaves takes their word with them" {
  with_tenants((sam, tenants) => {
    expect sam.put("/plan", elm_court.replace(`,"fed_by":["boiler"]`, "")).status() == 204
    (first, second) = (tenants["1A"].complain(), tenants["1B"].complain())
    (older, newer) = (sam.incident_of(first).text_at("id"), sam.incident_of(second).text_at("id"))
    expect older != newer

    expect sam.put("/plan", elm_court).status() == 204
    merged = sam.get("/incidents/{newer}")
    expect merged.text_at("status") == "merged" and merged.text_at("merged_into") == older
    expect sam.incident_of(second).text_at("part") == "boiler"

    sam.remove_tenant("1B")
    expect sam.incident_of(first).text_at("cause") == "unknown"
  })
}

test "splitting and merging the same complaints again saves no more incidents" {
  with_tenants((sam, tenants) => {
    _ = all_out(tenants, ["1A", "2A", "1B", "2B"])
    boiler = sam.first_incident()
    for _ in 0..10 {
      sam.inspect("riser B", is_working: true)
      expect sam.findings() == ["local [1B]", "local [2B]", "outage of riser A [1A,2A]"]
      sam.inspect("riser B", is_working: false)
      expect sam.get("/incidents/{boiler}").json_at("apartments") == `["1A","1B","2A","2B"]`
    }

    expect stored_rows("incidents").size == 4
  })
}

test "a split can open a merged incident again, but not a closed one" {
  with_tenants((sam, tenants) => {
    id = tenants["1A"].complain()
    riser = sam.incident_of(id).text_at("id")
    _ = all_out(tenants, ["2A", "3A"])
    _ = tenants["1A"].answer(id, "shutoff", "yes")
    alone = sam.incident_of(id).text_at("id")
    _ = tenants["1A"].answer(id, "shutoff", "no")
    expect sam.get("/incidents/{alone}").text_at("merged_into") == riser

    _ = tenants["1A"].answer(id, "shutoff", "yes")
    again = sam.incident_of(id)
    expect again.text_at("id") == alone and again.text_at("status") == "open"
    expect again.text_at("split_from") == riser and again.json_at("merged_into") == "null"

    // The riser's incident was opened for 1A too.
    sam.resolve(riser, part: "riser A")
    _ = tenants["1A"].complain()
    _ = all_out(tenants, ["2A", "3A"])
    _ = tenants["1A"].answer(id, "shutoff", "yes")
    expect sam.findings() == ["local [1A]", "outage of riser A [2A,3A]"]
    expect sam.get("/incidents/{riser}").text_at("status") == "closed"
  })
}

test "the superintendent is sent to the outage that affects the most apartments" {
  with_tenants((sam, tenants) => {
    _ = tenants["1B"].report("heat", "out")
    id = tenants["1A"].complain()
    expect sam.first_visit() == "null"
    expect sam.incident_of(id).json_at("also_suspect") == `["riser A","boiler","main"]`

    _ = tenants["2A"].complain()
    for apartment in ["1A", "1B"] { _ = tenants[apartment].report("power", "weak") }
    _ = tenants["1A"].report("cold_water", "working")
    rounds = sam.get("/incidents")
    expect rounds.text_at("visit_first") == "riser A"
      and rounds.text_at("incidents.1.cause") == "partial"
    expect rounds.text_at("incidents.2.cause") == "local" and rounds.int_at("incidents.size") == 3
    expect sam.incident_of(id).json_at("also_suspect") == `["boiler"]`

    for apartment in ["1A", "1B"] { _ = tenants[apartment].report("power", "out") }
    expect sam.first_visit() == "panel"
  })
}

test "the superintendent's complaints come in pages, newest first" {
  with_tenants((sam, tenants) => {
    _ = all_out(tenants, ["1A", "2A", "3A"])
    first = sam.get("/complaints?limit=2")
    expect first.int_at("complaints.size") == 2
    expect [0, 1].map(i => first.text_at("complaints.{i}.apartment")) == ["3A", "2A"]

    last = sam.get("/complaints?limit=2&from={first.text_at("next")}")
    expect last.int_at("complaints.size") == 1 and last.text_at("complaints.0.apartment") == "1A"
    expect last.json_at("next") == "null"
    for limit in [0, 201] { expect sam.get("/complaints?limit={limit}").status() == 400 }
  })
}

test "resolving an incident closes its complaints, unless its blame has moved" {
  with_tenants((sam, tenants) => {
    (id, _) = (tenants["1A"].complain(), tenants["2A"].complain())
    unrelated = tenants["1A"].report("power", "out").text_at("complaint.id")
    _ = tenants["1A"].report("cold_water", "working")
    incident = sam.incident_of(id).text_at("id")

    _ = tenants["1B"].complain()
    expect sam.send_resolve(incident, part: "riser A").text_at("error") == "other_part"
    sam.resolve(incident, part: "boiler")
    expect sam.send_resolve(incident, part: "boiler").text_at("error") == "ended"
    expect tenants["1A"].get("/my/complaints/{id}").text_at("status") == "resolved"
    expect sam.incident_of(id).text_at("status") == "closed"
    expect tenants["1A"].get("/my/complaints/{unrelated}").text_at("status") == "open"
    sam.resolve(sam.incident_of(unrelated).text_at("id"))
  })
}

test "resolving with a cause is refused if the incident's is different" {
  with_tenants((sam, tenants) => {
    (id, _) = (tenants["1A"].complain(), tenants["2A"].complain())
    incident = sam.incident_of(id).text_at("id")

    _ = tenants["2A"].report("hot_water", "weak")
    expect sam.send_resolve(incident, part: "riser A", cause: "leak").status() == 400
    refusal = sam.send_resolve(incident, part: "riser A", cause: "outage")
    expect refusal.status() == 409 and refusal.text_at("error") == "other_cause"
    expect sam.findings() == ["partial of riser A [1A,2A]"]
    sam.resolve(incident, part: "riser A", cause: "partial")
    expect sam.findings().is_empty()
  })
}

test "resolving one apartment's fault can't close a neighbor's complaint" {
  with_tenants((sam, tenants) => {
    visited = sam.incident_of(tenants["2A"].complain()).text_at("id")

    // While he's mending 2A's tap, 1A complains. Then 2A says that hers works again.
    id = tenants["1A"].complain()
    _ = tenants["2A"].report("hot_water", "working")
    expect sam.send_resolve(visited).status() == 409
    expect tenants["1A"].get("/my/complaints/{id}").text_at("status") == "open"
    expect sam.findings() == ["recovering of riser A [1A]"]

    // Nor can it once the recovery has lapsed, and 1A's fault is her own.
    wait(2h)
    expect sam.send_resolve(visited).status() == 409
    expect tenants["1A"].get("/my/complaints/{id}").text_at("status") == "open"
    expect sam.findings() == ["local [1A]"]
  })
}

test "an incident goes back to being its first apartment's, if the others leave it" {
  with_tenants((sam, tenants) => {
    id = tenants["2A"].complain()
    visited = sam.incident_of(id).text_at("id")
    other = tenants["1A"].complain()
    _ = tenants["3A"].report("hot_water", "working")
    sam.resolve(visited)
    expect tenants["2A"].get("/my/complaints/{id}").text_at("status") == "resolved"
    expect tenants["1A"].get("/my/complaints/{other}").text_at("status") == "open"
  })
}
