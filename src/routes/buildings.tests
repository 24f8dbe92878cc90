import json
import server/scenarios { anonymous, checkpoint, count_files_containing, kill, start, stored_rows }
import ../scenes { elm_court, new_superintendent, sign_up, use_code, with_server }

with scenarios

test "anyone with an account can add a building" {
  with_server(() => {
    sam = sign_up("sam")
    added = sam.post("/buildings", `{"name":"Elm Court"}`)
    expect added.status() == 201 and added.text_at("name") == "Elm Court"
    expect sam.post("/buildings", `{"name":" "}`).status() == 400
    expect anonymous().post("/buildings", `{"name":"Elm Court"}`).status() == 401
  })
}

const keyed = `{"name":"Oak Court","key":"brass-door-1912"}`

test "where a key is set, adding a building needs it, and nothing else does" {
  with_server(() => {
    sam = new_superintendent()
    since = checkpoint()
    start(["BUILDING_KEY=brass-door-1912"])
    rows = stored_rows()
    keys = [`""`, `"brass-door-191"`, `"brass-door-19120"`, `"Brass-door-1912"`, "null", "1912"]
    for body in [Text(`{"name":"Oak Court"}`)]
        + keys.map(it => keyed.replace(`"brass-door-1912"`, it)) {
      refused = sam.client.post("/buildings", body)
      expect refused.status() == 403 and not refused.contains("brass-door")
    }

    expect stored_rows() == rows and sam.client.get("/buildings").int_at("buildings.size") == 1
    expect anonymous().post("/buildings", keyed).status() == 401
    expect sam.put("/plan", elm_court.replace("3B", "4B")).status() == 204
    expect sam.new_tenant("4B").report("hot_water", "out").status() == 200

    added = sam.client.post("/buildings", keyed)
    expect added.status() == 201 and not added.contains("brass-door")
    expect sam.client.get("/buildings").int_at("buildings.size") == 2
    for body in [
      keyed.replace("Oak Court", " "),
      keyed.replace("}", ""),
      keyed.replace("key", "kee"),
    ] {
      refused = sam.client.post("/buildings", body)
      expect refused.status() == 400 and not refused.contains("brass-door")
    }

    expect since.places_reached("brass-door").is_empty()
      and count_files_containing("brass-door") == 0
  })
}

test "a repeat of a request with the key adds no second building" {
  with_server(() => {
    start(["BUILDING_KEY=brass-door-1912"])
    sam = sign_up("sam").with_header("idempotency-key", "4f1c2a9e-7b3d-4e58-9a60-d2c81f5b7e34")
    expect sam.post("/buildings", keyed).text_at("id")
      == sam.post("/buildings", keyed).text_at("id")
    expect sam.get("/buildings").int_at("buildings.size") == 1
  })
}

test "where the key is absent or empty, any that's sent is ignored" {
  with_server(() => {
    if each(false, true) { start(["BUILDING_KEY="]) }
    sam = sign_up("sam")
    for body in [`{"name":"Oak Court"}`, keyed, `{"name":"Oak Court","key":1912}`] {
      expect sam.post("/buildings", body).status() == 201
    }
  })
}

test "a plan is kept through a crash, and only its superintendent sees it" {
  with_server(() => {
    sam = new_superintendent()
    kill()
    start([])
    expect sam.get("/plan").text_at("parts.3.fed_by.0") == "boiler"
    expect sign_up("eve").get("{sam.building}/plan").status() == 404
  })
}

test "a plan that makes no sense is refused, and the old one stays" {
  with_server(() => {
    sam = new_superintendent()
    refused = sam.put("/plan", `{"parts":[],"apartments":[{"name":"1A","heat":"boiler"}]}`)
    expect refused.status() == 400 and refused.text_at("field") == "apartments[0].heat"
    expect sam.get("/plan").int_at("apartments.size") == 6
  })
}

// The last part has a name of `name_size` bytes, and is fed by `feeders` of the others.
fn plan_with(parts: Int = 10, apartments: Int = 1, feeders: Int = 0, name_size: Int = 1) -> Text {
  fed_by = List.filled_by(feeders, i => json.quote("{i}")).join(",")
  last = "\{\"name\":\"{"x".repeat(name_size)}\",\"fed_by\":[{fed_by}]}"
  "\{\"parts\":[{named(parts - 1)},{last}],\"apartments\":[{named(apartments)}]}"
}

fn named(count: Int) -> Text {
  List.filled_by(count, i => json.object().put("name", "{i}").finish()).join(",")
}

test "a plan that's past a limit is refused, and the old one stays" {
  with_server(() => {
    sam = new_superintendent()
    before = sam.get("/plan").body
    for plan in [
      plan_with(parts: 501),
      plan_with(apartments: 1_001),
      plan_with(feeders: 9),
      plan_with(name_size: 81),
    ] {
      expect sam.put("/plan", plan).status() == 400 and sam.get("/plan").body == before
    }

    largest = plan_with(parts: 500, apartments: 1_000, feeders: 8, name_size: 80)
    expect sam.put("/plan", largest).status() == 204
  })
}

test "a superintendent who lives in his building has it listed twice" {
  with_server(() => {
    sam = new_superintendent()
    expect use_code(sam.client, sam.invite("1A")).status() == 201
    listed = sam.client.get("/buildings")
    expect listed.int_at("buildings.size") == 2
    expect listed.text_at("buildings.0.id") == listed.text_at("buildings.1.id")
    expect [0, 1].map(i => listed.text_at("buildings.{i}.role")) == ["superintendent", "tenant"]
  })
}
