// Tests that find every route by themselves, including any that's added later.
import server/access_test { Customer }
import server/request_search
import server/scenarios
import ./scenes { log_in, sign_up, with_server }

with scenarios

// A customer is a building's people.
fn set_up_customer(name: Str) -> Customer {
  (owner, spare) = (sign_up(name), log_in(name))
  Customer { people: [owner], leavers: [(spare, spare.new_request("POST", "/logout", ""))] }
}

test "each route keeps buildings apart" {
  set_time_limit(5m)
  access_test.run(with_server, set_up_customer)
}

test "no sequence of requests breaks a rule" (seed: request_search.Seed) {
  request_search.run(with_server, seed, set_up_customer)
}
