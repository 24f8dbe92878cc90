import server/scenarios { anonymous }
import ../scenes { sign_up, with_server }

with scenarios

test "anyone with an account can add a building" {
  with_server(() => {
    sam = sign_up("sam")
    added = sam.post("/buildings", `{"name":"Elm Court"}`)
    expect added.status() == 201 and added.text_at("name") == "Elm Court"
    expect sam.post("/buildings", `{"name":" "}`).status() == 400
    expect anonymous().post("/buildings", `{"name":"Elm Court"}`).status() == 401
  })
}
