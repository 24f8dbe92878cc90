import tasks
import server/scenarios { count_writes_containing, day, wait }
import ../scenes { elm_court, use_code, new_superintendent, sign_up, with_server }

with scenarios

test "a tenant moves in with a code, and the superintendent can remove them" {
  with_server(() => {
    sam = new_superintendent()
    ann = sam.new_tenant("1A")
    expect sam.get("/tenants").text_at("tenants.0.apartment") == "1A"
    expect sam.post("/invitations", `{"apartment":"1A"}`).text_at("error") == "occupied"
    expect sam.post("/invitations", `{"apartment":"9Z"}`).status() == 400
    expect use_code(ann.client, sam.invite("2A")).text_at("error") == "already_a_tenant"
    expect ann.client.get("/buildings").text_at("buildings.0.role") == "tenant"
    expect sam.client.get("/buildings").text_at("buildings.0.role") == "superintendent"

    sam.remove_tenant("1A")
    expect ann.client.get("/buildings").int_at("buildings.size") == 0
    _ = sam.new_tenant("1A", name: "bo")
  })
}

test "a code isn't stored, and ends when it's replaced or after a week" {
  with_server(() => {
    (sam, ann) = (new_superintendent(), sign_up("ann"))
    (first, second) = (sam.invite("1A"), sam.invite("1A"))
    expect count_writes_containing(second) == 0
    expect use_code(ann, first).status() == 404
    wait(day * 7)
    expect use_code(ann, second).status() == 404
  })
}

test "when two people use a code at once, only one moves in" {
  with_server(() => {
    code = new_superintendent().invite("1A")
    people = [sign_up("ann"), sign_up("bo")]
    statuses = simulate(only: [], () => tasks.map_index(2, i => use_code(people[i], code).status()))
    expect statuses.sorted() == [201, 404]
  })
}

test "a plan can drop an apartment only if it's empty, which ends its code" {
  with_server(() => {
    sam = new_superintendent()
    _ = sam.new_tenant("1A")
    code = sam.invite("2A")
    expect sam.put("/plan", elm_court.replace("1A", "9Z")).text_at("error") == "occupied"
    expect sam.put("/plan", elm_court.replace("2A", "9Z")).status() == 204
    expect use_code(sign_up("bo"), code).status() == 404
  })
}
