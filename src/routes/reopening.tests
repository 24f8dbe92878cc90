// Scenes of undoing a resolve.
import server/scenarios { power_loss, start, wait }
import ../scenes { all_out, all_six, asked, one_is_back, Sufferer, with_tenants }

with scenarios

test "a resolve can be undone, even after a restart" {
  with_tenants((sam, tenants) => {
    people = all_out(tenants, all_six)
    (rounds, hers) = (sam.get("/incidents").body, people["2B"].reads().body)
    wait(10m)
    boiler = sam.resolve_first()
    power_loss()
    start([])
    wait(10m)
    sam.reopen(boiler)
    expect sam.findings() == ["outage of boiler [1A,1B,2A,2B,3A,3B]"]
    expect sam.first_incident() == boiler and sam.first_visit() == "boiler"
    expect sam.get("/incidents/{boiler}").json_at("ended_at") == "null"

    own = people["2B"].reads()
    expect own.text_at("status") == "open" and own.text_at("verdict") == "shared"
    expect own.text_at("reported_at").starts_with("2027-03-01T09:00:")
    expect own.body == hers and sam.get("/incidents").body == rounds
  })
}

test "a reopened complaint keeps its answers" {
  with_tenants((sam, tenants) => {
    ann = all_out(tenants, ["1A"])["1A"]
    _ = ann.tenant.answer(ann.complaint, "shutoff", "yes")
    alone = sam.resolve_first()
    expect sam.post("/incidents/{alone}/reopen", "\{}").status() == 204  // A body is ignored.
    expect sam.findings() == ["local [1A]"] and sam.first_incident() == alone
    expect ann.reads().json_at("answers") == `[{"check":"shutoff","answer":"yes"}]`
    expect ann.is_told() == "just_you"
  })
}

test "a reopened incident takes in a newer one, which can't be reopened" {
  with_tenants((sam, tenants) => {
    _ = all_out(tenants, ["1A", "2A", "1B", "2B"])
    wait(10m)
    boiler = sam.resolve_first()
    wait(10m)
    _ = all_out(tenants, ["3A"])
    newer = sam.first_incident()
    expect sam.findings() == ["unknown [3A]"]
    wait(10m)
    sam.reopen(boiler)
    expect sam.findings() == ["outage of boiler [1A,1B,2A,2B,3A]"]
      and sam.first_incident() == boiler
    merged = sam.get("/incidents/{newer}")
    expect merged.text_at("status") == "merged" and merged.text_at("merged_into") == boiler
    expect sam.send_reopen(newer).status() == 409
  })
}

test "a reopened incident is split by what's been seen since the resolve" {
  with_tenants((sam, tenants) => {
    _ = all_out(tenants, ["1A", "2A", "1B"])
    boiler = sam.resolve_first()
    _ = tenants["2B"].report("hot_water", "working")
    wait(each(1m, 1h))
    sam.reopen(boiler)
    expect sam.findings() == ["local [1B]", "outage of riser A [1A,2A]"]
    expect sam.first_incident() == boiler
  })
}

test "a reopened weak complaint rules out a total outage, even if its tap was since reported out" {
  with_tenants((sam, tenants) => {
    id = tenants["3A"].report("hot_water", "weak").text_at("complaint.id")
    _ = tenants["3A"].answer(id, "shutoff", "yes")
    weak = sam.resolve_first()
    _ = tenants["3A"].complain()
    _ = sam.resolve_first()
    _ = all_out(tenants, ["1A", "2A"])
    expect sam.findings() == ["outage of riser A [1A,2A]"]

    wait(10m)
    sam.reopen(weak)
    wait(19m)
    expect sam.findings() == ["local [3A]", "partial of riser A [1A,2A]"]
    wait(2m)
    expect sam.findings() == ["local [3A]", "outage of riser A [1A,2A]"]
  })
}

test "he has 24 hours from each resolve" {
  is_late = each(true, false)
  with_tenants((sam, tenants) => {
    people = all_out(tenants, ["1A", "1B"])
    wait(10m)
    boiler = sam.resolve_first()
    if is_late {
      wait(24h)
      refused = sam.send_reopen(boiler)
      expect refused.status() == 409 and refused.text_at("error") == "too_late"
      expect sam.findings() == [] and people.all((_, it) => it.is_told() == "resolved")
      return
    }

    for _ in 0..2 {
      wait(24h - 1m)
      sam.reopen(boiler)
      expect sam.findings() == ["outage of boiler [1A,1B]"]
      wait(21m)
      expect sam.resolve_first() == boiler
    }
  })
}

test "only he reopens an incident, and only once for each resolve" {
  with_tenants((sam, tenants) => {
    people = all_out(tenants, ["1A", "1B"])
    expect sam.send_reopen(sam.first_incident()).status() == 409
    boiler = sam.resolve_first()
    expect tenants["1A"].send_reopen(boiler).status() == 404
    expect sam.send_reopen("unknown").status() == 404
    expect people.all((_, it) => it.is_told() == "resolved")
    sam.reopen(boiler)
    again = sam.send_reopen(boiler)
    expect again.status() == 409 and again.text_at("error") == "not_resolved"
  })
}

test "an incident that closed in another way can't be reopened, even if it was once resolved" {
  (was_resolved, status) = (each(false, true), each("working_again", "moved_out"))
  with_tenants((sam, tenants) => {
    ann = all_out(tenants, ["1A"])["1A"]
    alone = sam.first_incident()
    if was_resolved { sam.reopen(sam.resolve_first()) }
    if status == "moved_out" { sam.remove_tenant("1A") } else { ann.says_it_works() }
    expect sam.send_reopen(alone).status() == 409
    expect sam.get("/incidents/{alone}").text_at("status") == "closed"
    expect sam.get("/complaints").text_at("complaints.0.status") == status
  })
}

test "a resolve that spared a no can't be undone, even with a later one" {
  with_tenants((sam, tenants) => {
    people = all_out(tenants, all_six)
    boiler = sam.first_incident()
    sam.repair(boiler, "boiler")
    for apartment in ["1A", "2A"] { _ = people[apartment].says("no") }
    people["3B"].says_it_works()
    expect sam.resolve_first() == boiler and sam.send_reopen(boiler).status() == 409

    expect sam.resolve_first() == boiler and sam.send_reopen(boiler).status() == 204
    expect sam.findings() == ["outage of riser A [1A,2A]"]
    expect ["3A", "1B", "2B"].all(it => people[it].is_told() == "resolved")
  })
}

test "a tenant who has complained again keeps just her newer complaint open" {
  with_tenants((sam, tenants) => {
    ann = all_out(tenants, ["1A", "2A", "1B"])["1A"]
    boiler = sam.resolve_first()
    newer = Sufferer { ..ann, complaint: ann.tenant.complain() }
    sam.reopen(boiler)
    expect sam.findings() == ["outage of boiler [1A,1B,2A]"] and sam.first_incident() == boiler
    expect ann.is_told() == "resolved" and newer.reads().text_at("verdict") == "shared"

    // The next resolve doesn't close the older one, so undoing that doesn't open it.
    newer.says_it_works()
    sam.resolve(boiler, part: "boiler")
    sam.reopen(boiler)
    expect ann.is_told() == "resolved" and newer.is_told() == "working_again"
  })
}

test "the complaint of a tenant who has gone stays closed" {
  is_replaced = each(false, true)
  with_tenants((sam, tenants) => {
    gone = all_out(tenants, ["1A", "2A", "1B"])["1A"]
    boiler = sam.resolve_first()
    sam.remove_tenant("1A")
    if is_replaced { _ = sam.new_tenant("1A", "newcomer") }
    sam.reopen(boiler)
    expect sam.findings() == ["outage of boiler [1B,2A]"]
    listed = sam.get("/complaints")
    expect listed.text_at("complaints.2.id") == gone.complaint
      and listed.text_at("complaints.2.status") == "resolved"
  })
}

test "reopening leaves my complaint closed if I've since said that it works" {
  (has_complained_again, delay) = (each(false, true), each(0s, 2h))
  with_tenants((sam, tenants) => {
    ann = all_out(tenants, all_six)["1A"]
    boiler = sam.resolve_first()
    if has_complained_again { _ = ann.tenant.complain() }
    ann.says_it_works()
    wait(delay)
    sam.reopen(boiler)
    expect sam.findings() == ["local [2A]", "local [3A]", "outage of riser B [1B,2B,3B]"]
    expect ann.is_told() == "resolved"
    newest = ann.tenant.get("/my/complaints").text_at("complaints.0.status")
    expect newest == if has_complained_again { "working_again" } else { "resolved" }
  })
}

test "my complaint reopens if my word that it works came before, was taken back or was of another tap" {
  way = each("before", "taken back", "another tap")
  with_tenants((sam, tenants) => {
    ann = all_out(tenants, ["1A"])["1A"]
    if way == "before" { _ = ann.tenant.answer(ann.complaint, "other_outlet", "yes") }
    alone = sam.resolve_first()
    if way == "another tap" { _ = ann.tenant.report("cold_water", "working") }
    if way == "taken back" {
      ann.says_it_works()
      _ = ann.tenant.complain()
      _ = sam.resolve_first()
    }

    sam.reopen(alone)
    expect ann.reads().text_at("status") == "open"
  })
}

test "if none of its complaints can open, a reopened incident closes again for good" {
  level = each("out", "working")
  with_tenants((sam, tenants) => {
    people = all_out(tenants, ["1A", "1B"])
    boiler = sam.resolve_first()
    for _, it in people { _ = it.tenant.report("hot_water", level) }
    rounds = sam.get("/incidents").body
    sam.reopen(boiler)
    expect sam.get("/incidents").body == rounds
    expect sam.get("/incidents/{boiler}").text_at("status") == "closed"
    expect sam.send_reopen(boiler).status() == 409
  })
}

test "a reopened recovery goes on, with its time and its lists" {
  has_no = each(false, true)
  with_tenants((sam, tenants) => {
    people = all_out(tenants, all_six)
    boiler = sam.first_incident()
    wait(10m)
    sam.repair(boiler, "boiler")
    back_at = sam.back_at(boiler)
    wait(5m)
    _ = people["1A"].says("yes")
    if has_no { _ = people["3B"].says("no") }
    wait(5m)
    sam.resolve(boiler, part: "boiler", cause: "recovering")
    wait(40m)
    sam.reopen(boiler)
    if has_no {
      expect sam.findings() == ["recovering of boiler [1B,2A,2B,3A]", "unknown [3B]"]
      expect sam.progress(boiler) == "back [1A], not [3B]"
    } else {
      expect sam.findings() == ["recovering of boiler [1B,2A,2B,3A,3B]"]
      expect sam.progress(boiler) == "back [1A], not []" and people["3B"].is_told() == asked
    }

    expect ["2A", "3A", "1B", "2B"].all(it => people[it].is_told() == asked)
    expect back_at.starts_with(`"2027-03-01T09:10:`) and sam.back_at(boiler) == back_at
    expect sam.first_visit() == "null" and people["1A"].is_told() == "working_again"
  })
}

test "a reopened recovery that isn't due takes just the complaints that come after" {
  with_tenants((sam, tenants) => {
    ann = all_out(tenants, ["1A", "1B"])["1A"]
    sam.repair(sam.first_incident(), "boiler", minutes: 60)
    back_at = sam.back_at(sam.first_incident())
    boiler = sam.resolve_first()
    _ = all_out(tenants, ["2A"])
    sam.reopen(boiler)
    _ = all_out(tenants, ["2B"])
    expect sam.findings() == ["recovering of boiler [1A,1B,2B]", "unknown [2A]"]
    expect ann.is_told() == "recovering" and ann.reads().json_at("back_at") == back_at
  })
}

test "a recovery with no repair lapses when it would have, however long it was closed" {
  closed_for = each(1h, 3h)
  with_tenants((sam, tenants) => {
    _ = one_is_back(tenants)
    boiler = sam.resolve_first()
    wait(closed_for)
    sam.reopen(boiler)
    if closed_for == 1h {
      wait(59m)
      expect sam.findings() == ["recovering of boiler [1B,2B]"]
      wait(1m)
    }

    expect sam.findings() == ["outage of riser B [1B,2B]"]
  })
}

test "reopening doesn't bring back the recovery of a part that he has since found dead" {
  (part, cause) = each(("boiler", "outage"), ("riser A", "recovering"))
  with_tenants((sam, tenants) => {
    _ = all_out(tenants, ["1A", "1B"])
    sam.repair(sam.first_incident(), "boiler")
    boiler = sam.resolve_first()
    sam.inspect(part, is_working: false)
    sam.reopen(boiler)
    expect sam.findings() == ["{cause} of boiler [1A,1B]"] and sam.first_incident() == boiler
  })
}
