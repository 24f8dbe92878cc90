import server/scenarios { anonymous }
import ../scenes { sign_up, with_server }

with scenarios

test "logging in takes the right password, and logging out ends just that token" {
  with_server(() => {
    first = sign_up("ann")
    expect anonymous().post("/login", "name=ann&password=wrong+password", :form).status() == 401
    second = scenes.log_in("ann")
    expect second.get("/buildings").status() == 200

    expect second.post("/logout", "").status() == 204
    expect second.get("/buildings").status() == 401
    expect first.get("/buildings").status() == 200
  })
}
