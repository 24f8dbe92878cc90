// Tests that find every route by themselves, including any that's added later.
import server/access_test { Customer }
import server/request_search
import server/scenarios
import ./scenes { elm_court, log_in, new_superintendent, with_server }

with scenarios

// A customer is a building's people.
fn set_up_customer(name: Str) -> Customer {
  (superintendent, spare) = (new_superintendent(name), log_in(name))

  // A leak is recognized by the customer's name.
  plan = elm_court.replace("boiler", "{name} boiler").replace(`"power"`, `"heat":"riser A","power"`)
  expect superintendent.put("/plan", plan).status() == 204
  Customer {
    people: [superintendent.client],
    leavers: [(spare, spare.new_request("POST", "/logout", ""))],
  }
}

test "each route keeps buildings apart" {
  set_time_limit(5m)
  access_test.run(with_server, set_up_customer)
}

test "no sequence of requests breaks a rule" (seed: request_search.Seed) {
  request_search.run(with_server, seed, set_up_customer)
}
