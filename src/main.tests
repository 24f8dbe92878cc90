// Tests of the whole server. Most find every route by themselves, including any that's added later.
import tasks
import server/access_test { Customer }
import server/request_search
import server/scenarios { Reply, TestClient, anonymous, wait }
import server/two_worlds
import ./scenes { elm_court, new_superintendent, Person, with_server }

with scenarios

// A customer is a building's people.
fn set_up_customer(name: Str) -> Customer {
  superintendent = new_superintendent(name)

  // A leak is recognized by the customer's name.
  plan = elm_court.replace("boiler", "{name} boiler").replace(`"power"`, `"heat":"riser A","power"`)
  expect superintendent.put("/plan", plan).status() == 204
  (tenant, leaver) = (superintendent.new_tenant("1A", name), superintendent.new_tenant("2A", name))

  // Two complaints make an outage, which is resolved. Then they make another, which stays open.
  for person in [tenant, leaver] { _ = person.complain() }
  incident = superintendent.get("/incidents").text_at("incidents.0.id")
  expect superintendent.post("/incidents/{incident}/resolve", `{"part":"riser A"}`).status() == 204
  for person in [tenant, leaver] {
    id = person.complain()
    expect person.answer(id, "other_outlet", "no").status() == 200
    expect person.get("/my/complaints/{id}").status() == 200
  }

  radiator = tenant.report("heat", "weak").text_at("complaint.id")
  expect tenant.answer(radiator, "try_hot_water", "barely").status() == 200

  // A fault with no part is resolved by its cause.
  _ = tenant.report("power", "out")
  alone = superintendent.get("/incidents").text_at("incidents.1.id")
  expect superintendent.post("/incidents/{alone}/resolve", `{"cause":"unknown"}`).status() == 204

  // The riser is repaired, and one of its complaints leaves.
  riser = superintendent.get("/incidents").text_at("incidents.0.id")
  repair = `{"part":"riser A","back_in_minutes":0}`
  expect superintendent.post("/incidents/{riser}/repair", repair).status() == 204
  expect tenant.answer(radiator, "is_it_back", "no").status() == 200

  // Without a removal to copy, the access test would try that route on the tenants that it needs.
  _ = superintendent.new_tenant("3A", name)
  superintendent.remove_tenant("3A")

  removal = superintendent.client.new_request("DELETE", superintendent.removal_path("2A"), "")
  Customer {
    people: [superintendent.client, tenant.client],
    refused: [(tenant.client, "/buildings/:building/* except /buildings/:building/my/*")],
    leavers: [(leaver.client, removal)],
  }
}

test "each route keeps buildings apart" {
  set_time_limit(5m)

  // A code works for whoever the superintendent hands it to.
  access_test.run(with_server, set_up_customer, [:shared_input("POST /move-in", "code")])
}

test "no sequence of requests breaks a rule" (seed: request_search.Seed) {
  set_time_limit(5m)
  request_search.run(with_server, seed, set_up_customer)
}

// Bo has no hot water and Cy volunteers, so each is guided by what the neighbors say. The two
// worlds differ in ways that leave that guidance the same, and then no reply to them may differ at
// all.
fn guided_neighbors(sam: Person) -> List<TestClient> {
  (bo, cy) = (sam.new_tenant("1A"), sam.new_tenant("1B"))
  _ = bo.complain()
  cy.volunteer(true)
  [bo.client, cy.client, anonymous()]
}

test "a tenant can't tell which neighbor complained, or of what" {
  set_time_limit(5m)
  two_worlds.run(with_server, worlds => {
    sam = new_superintendent()
    (outsiders, ann, di) = (guided_neighbors(sam), sam.new_tenant("2A"), sam.new_tenant("3A"))
    _ = worlds.secretly_either(
      owner: sam.client,
      outsiders,
      () => ann.report("hot_water", "out"),
      () => di.report("hot_water", "weak"),
    )
  })
}

// The proofs in privacy.stet don't reach a list's pages, its cursors or the ids that are given out.
test "a tenant's pages don't show that a neighbor's complaints came in between" {
  set_time_limit(5m)
  two_worlds.run(with_server, worlds => {
    sam = new_superintendent()
    (bo, ann) = (sam.new_tenant("1A"), sam.new_tenant("2A"))
    _ = cold_spell(bo, is_mended: true)
    _ = worlds.secretly(owner: ann.client, outsiders: [bo.client], () => {
      _ = ann.report("heat", "out")
      ann.report("heat", "working")
    })

    for _ in 0..2 { _ = cold_spell(bo, is_mended: true) }
    next = bo.get("/my/complaints?limit=2").text_at("next")
    expect bo.get("/my/complaints?limit=2&from={next}").int_at("complaints.size") == 1
  })
}

test "a tenant can't tell how a neighbor answered a check" {
  set_time_limit(5m)
  two_worlds.run(with_server, worlds => {
    sam = new_superintendent()
    (outsiders, ann) = (guided_neighbors(sam), sam.new_tenant("2A"))
    id = ann.complain()
    _ = worlds.secretly_either(
      owner: ann.client,
      outsiders,
      () => ann.answer(id, "other_outlet", "no"),
      () => ann.answer(id, "shutoff", "skip"),
    )
  })
}

// No route shows a report of working service by itself, and a secret has to show to its owner. So
// here and below, the report closes a complaint.
test "a tenant can't tell which neighbor reported working service" {
  set_time_limit(5m)
  two_worlds.run(with_server, worlds => {
    sam = new_superintendent()
    (outsiders, ann, di) = (guided_neighbors(sam), sam.new_tenant("2A"), sam.new_tenant("3A"))
    for neighbor in [ann, di] { _ = neighbor.complain() }
    _ = worlds.secretly_either(
      owner: sam.client,
      outsiders,
      () => ann.report("hot_water", "working"),
      () => di.report("hot_water", "working"),
    )
  })
}

test "a tenant can't tell that a neighbor's report was taken back" {
  set_time_limit(5m)
  two_worlds.run(with_server, worlds => {
    sam = new_superintendent()
    (outsiders, ann) = (guided_neighbors(sam), sam.new_tenant("2A"))
    _ = worlds.secretly_either(
      owner: ann.client,
      outsiders,
      () => {
        _ = ann.report("hot_water", "working")
        ann.report("hot_water", "out")
      },
      () => ann.report("hot_water", "out"),
    )
  })
}

test "a tenant can't tell that a neighbor volunteers" {
  set_time_limit(5m)
  two_worlds.run(with_server, worlds => {
    sam = new_superintendent()
    (outsiders, ann) = (guided_neighbors(sam), sam.new_tenant("2A"))
    _ = worlds.secretly(
      owner: ann.client,
      outsiders,
      () => ann.put("/my/volunteering", `{"is_volunteer":true}`),
    )
  })
}

test "a tenant can't tell when a neighbor complained, or said that it works" {
  set_time_limit(5m)
  is_mended = each(false, true)
  two_worlds.run(with_server, worlds => {
    sam = new_superintendent()
    (outsiders, ann) = (guided_neighbors(sam), sam.new_tenant("2A"))
    _ = worlds.secretly_either(
      owner: ann.client,
      outsiders,
      () => {
        wait(20m)
        cold_spell(ann, is_mended)
      },
      () => cold_spell(ann, is_mended),
    )
  })
}

test "a waiting tenant can't tell who said that it's back or isn't, or when" {
  set_time_limit(5m)
  two_worlds.run(with_server, worlds => {
    sam = new_superintendent()
    (outsiders, ann, di) = (guided_neighbors(sam), sam.new_tenant("2A"), sam.new_tenant("3A"))
    (anns, dis) = (ann.complain(), di.complain())
    riser = sam.get("/incidents").text_at("incidents.0.id")
    repair = `{"part":"riser A","back_in_minutes":60}`
    expect sam.post("/incidents/{riser}/repair", repair).status() == 204
    _ = worlds.secretly_either(
      owner: sam.client,
      outsiders,
      () => {
        wait(20m)
        _ = ann.answer(anns, "is_it_back", "yes")
        di.answer(dis, "is_it_back", "no")
      },
      () => di.answer(dis, "is_it_back", "yes"),
    )
  })
}

fn cold_spell(tenant: Person, is_mended: Bool) -> Reply {
  complaint = tenant.report("hot_water", "out")
  if is_mended { tenant.report("hot_water", "working") } else { complaint }
}

// This runs many times, with the requests in other orders, and with crashes and disk faults.
test "complaints that arrive together end up in one incident, whatever fails" {
  set_time_limit(5m)
  with_server(() => {
    sam = new_superintendent()
    people = ["1A", "2A", "1B"].map(apartment => sam.new_tenant(apartment))
    replies = simulate(() => tasks.map_index(3, i => people[i].report("hot_water", "out")))

    // A call that was cut off has no status, and its sender tries again.
    saved = sam.get("/complaints")
    for i, reply in replies {
      if reply.end is :status(200) {
        expect saved.contains(reply.text_at("complaint.id"))
      } else {
        _ = people[i].complain()
      }
    }

    rounds = sam.get("/incidents")
    expect rounds.int_at("incidents.size") == 1 and rounds.text_at("visit_first") == "boiler"
    expect sam.get("/complaints").int_at("complaints.size") == 3
    expect sam.get("/complaints?incident={rounds.text_at("incidents.0.id")}")
        .int_at("complaints.size")
      == 3
  })
}

// Whichever comes first, her complaint is closed only if he resolved it before she answered.
test "a no that races a yes and his resolving is never overruled, whatever fails" {
  set_time_limit(5m)
  with_server(() => {
    sam = new_superintendent()
    people = ["1A", "2A", "1B"].map(apartment => sam.new_tenant(apartment))
    ids = people.map(tenant => tenant.complain())
    path = "/incidents/{sam.get("/incidents").text_at("incidents.0.id")}"
    expect sam.post("{path}/repair", `{"part":"boiler"}`).status() == 204
    replies = simulate(() => tasks.map_index(3, i => match i {
      0 => people[0].answer(ids[0], "is_it_back", "no")
      1 => people[1].answer(ids[1], "is_it_back", "yes")
      else => sam.post("{path}/resolve", `{"part":"boiler","cause":"recovering"}`)
    }))

    hers = people[0].get("/my/complaints/{ids[0]}")
    has_said_no = hers.int_at("answers.size") == 1
    expect has_said_no or replies[0].end is not :status(200)
    if has_said_no {
      expect hers.text_at("status") == "open" and hers.text_at("verdict") != "recovering"
    }

    if replies[2].end is :status(204) {
      expect people[2].get("/my/complaints/{ids[2]}").text_at("status") == "resolved"
    }

    expect sam.get("/incidents").json_at("visit_first") == "null"
  })
}

// Whichever comes first, Ann has one open complaint, and Bo's stays closed if he closed it.
test "reopening that races the tenants' reports loses and doubles nothing, whatever fails" {
  set_time_limit(5m)
  with_server(() => {
    sam = new_superintendent()
    (ann, bo, cy) = (sam.new_tenant("1A"), sam.new_tenant("2A"), sam.new_tenant("1B"))
    (_, bos, cys) = (ann.complain(), bo.complain(), cy.complain())
    path = "/incidents/{sam.get("/incidents").text_at("incidents.0.id")}"
    expect sam.post("{path}/resolve", `{"part":"boiler"}`).status() == 204
    replies = simulate(() => tasks.map_index(4, i => match i {
      0 => ann.report("hot_water", "out")
      1 => bo.answer(bos, "is_it_back", "yes")
      else => sam.post("{path}/reopen", "")
    }))

    // He sends it again, in case both were cut off. Just one of the three takes effect.
    undone = replies[2..] + [sam.post("{path}/reopen", "")]
    expect undone.count(reply => reply.end is :status(204)) <= 1
    expect cy.get("/my/complaints/{cys}").text_at("status") == "open"

    anns = ann.get("/my/complaints")
    statuses =
      List.filled_by(anns.int_at("complaints.size"), i => anns.text_at("complaints.{i}.status"))
    expect statuses == ["open"] or statuses == ["open", "resolved"]

    his = bo.get("/my/complaints/{bos}")
    has_said_yes = his.int_at("answers.size") == 1
    expect has_said_yes or replies[1].end is not :status(200)
    expect his.text_at("status") == if has_said_yes { "working_again" } else { "open" }
  })
}
