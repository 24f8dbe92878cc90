import server/scenarios { anonymous, kill, start }
import ../scenes { new_superintendent, sign_up, with_server }

with scenarios

test "anyone with an account can add a building" {
  with_server(() => {
    sam = sign_up("sam")
    added = sam.post("/buildings", `{"name":"Elm Court"}`)
    expect added.status() == 201 and added.text_at("name") == "Elm Court"
    expect sam.post("/buildings", `{"name":" "}`).status() == 400
    expect anonymous().post("/buildings", `{"name":"Elm Court"}`).status() == 401
  })
}

test "a plan is kept through a crash, and only its superintendent sees it" {
  with_server(() => {
    sam = new_superintendent()
    kill()
    start([])
    expect sam.get("/plan").text_at("parts.3.fed_by.0") == "boiler"
    expect sign_up("eve").get("{sam.building}/plan").status() == 404
  })
}

test "a plan that makes no sense is refused, and the old one stays" {
  with_server(() => {
    sam = new_superintendent()
    refused = sam.put("/plan", `{"parts":[],"apartments":[{"name":"1A","heat":"boiler"}]}`)
    expect refused.status() == 400 and refused.text_at("field") == "apartments[0].heat"
    expect sam.get("/plan").int_at("apartments.size") == 6
  })
}
