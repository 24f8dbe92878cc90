// Tests that find every route by themselves, including any that's added later.
import server/access_test { Customer }
import server/request_search
import server/scenarios
import ./scenes { elm_court, new_superintendent, with_server }

with scenarios

// A customer is a building's people.
fn set_up_customer(name: Str) -> Customer {
  superintendent = new_superintendent(name)

  // A leak is recognized by the customer's name.
  plan = elm_court.replace("boiler", "{name} boiler").replace(`"power"`, `"heat":"riser A","power"`)
  expect superintendent.put("/plan", plan).status() == 204
  (tenant, leaver) = (superintendent.new_tenant("1A", name), superintendent.new_tenant("2A", name))

  // Two complaints make an outage, which is resolved. Then they make another, which stays open.
  for person in [tenant, leaver] { _ = person.complain() }
  incident = superintendent.get("/incidents").text_at("incidents.0.id")
  expect superintendent.post("/incidents/{incident}/resolve", `{"part":"riser A"}`).status() == 204
  for person in [tenant, leaver] {
    id = person.complain()
    expect person.answer(id, "other_outlet", "no").status() == 200
    expect person.get("/my/complaints/{id}").status() == 200
  }

  removal = superintendent.client.new_request("DELETE", superintendent.removal_path("2A"), "")
  Customer {
    people: [superintendent.client, tenant.client],
    refused: [(tenant.client, "/buildings/:building/* except /buildings/:building/my/*")],
    leavers: [(leaver.client, removal)],
  }
}

test "each route keeps buildings apart" {
  set_time_limit(5m)

  // A code works for whoever the superintendent hands it to.
  access_test.run(with_server, set_up_customer, [:shared_input("POST /move-in", "code")])
}

test "no sequence of requests breaks a rule" (seed: request_search.Seed) {
  set_time_limit(5m)
  request_search.run(with_server, seed, set_up_customer)
}
