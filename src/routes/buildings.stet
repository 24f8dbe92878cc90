// Adding a building and describing it.
import json { Json }
import server/http { Created, Reply, Request, Response, SignedIn }
import server/verbs { Verbs }
import ../logic/plan { Name }
import ../state/state { database }

pub fn add_routes(edit router: http.Router<Text>) { router.write("POST /buildings", add_building) }

data NewBuilding is Json { name: Name }
data BuildingView is Json { id: Text, name: Text }

fn add_building(caller: SignedIn<Text>, request: Request, new: NewBuilding) -> Response {
  database.write(request, caller, (state, tx) => {
    id = state.add_building(edit tx, new.name)
    Created(BuildingView { id, name: new.name }).respond()
  })
}
