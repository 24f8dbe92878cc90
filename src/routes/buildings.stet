// Adding a building and describing it.
import json { Json }
import settings
import server/http { Created, Reply, Request, Response, SignedIn }
import server/verbs { Verbs }
import ../logic/plan { Name, Plan }
import ../state/state { BuildingKey, database, Role }

pub fn add_routes(edit router: http.Router<Text>) {
  router.write("POST /buildings", add_building)
  router.read("GET /buildings", list_buildings)
  router.read("GET /buildings/:building/plan", show_plan)
  router.with(http.Options { max_body: 2_000_000 }, group => {
    // allow(mass-assignment): the superintendent writes the whole plan.
    group.write("PUT /buildings/:building/plan", set_plan)
  })
}

// `key` may be any JSON, since it's ignored if the server has none.
data NewBuilding is Json { name: Name, key: json.RawJson? }
data BuildingView is Json { id: Text, name: Text, role: Role }

fn add_building(caller: SignedIn<Text>, request: Request, new: NewBuilding) -> Response {
  sent = json.try_decode<Text>(new.key?.text() else "null")
  holder = settings.Given<BuildingKey>.get().holder(sent)
  database.write(request, caller, (state, tx) => {
    id = state.add_building(edit tx, holder, new.name)
    Created(BuildingView { id, name: new.name, role: :superintendent }).respond()
  })
}

data BuildingList is Json { buildings: List<BuildingView> }

fn list_buildings(caller: SignedIn<Text>, request: Request) -> BuildingList {
  found = database.read(request, state => state.memberships(caller))
  BuildingList {
    buildings: found.map(it => BuildingView { id: it.building, name: it.name, role: it.role }),
  }
}

fn show_plan(caller: SignedIn<Text>, request: Request, building: Str) -> Plan {
  database.read(request, state => state.plan(state.superintendent(caller, building)))
}

fn set_plan(caller: SignedIn<Text>, request: Request, building: Str, plan: Plan) -> Response {
  database.write(request, caller, (state, tx) => {
    state.set_plan(edit tx, state.superintendent(caller, building), plan)
    http.empty(204)
  })
}
