// Letting tenants in, and removing them.
import json { Json }
import server/http { Created, Reply, Request, Response, SignedIn }
import server/verbs { Verbs }
import ../logic/plan { Name }
import ../state/state { database }

pub fn add_routes(edit router: http.Router<Text>) {
  router.write("POST /buildings/:building/invitations", invite)
  router.write("POST /move-in", move_in)
  router.read("GET /buildings/:building/tenants", list_tenants)
  router.write("DELETE /buildings/:building/tenants/:id", remove_tenant)
}

data NewInvitation is Json { apartment: Name }
data Code is Json { code: Text }

fn invite(caller: SignedIn<Text>, request: Request, building: Str, new: NewInvitation) -> Response {
  database.write(request, caller, (state, tx) => {
    code = state.invite(edit tx, state.superintendent(caller, building), new.apartment)
    Created(Code { code }).respond()
  })
}

data MovedIn is Json { building: Text, apartment: Text }

fn move_in(caller: SignedIn<Text>, request: Request, given: Code) -> Response {
  database.write(request, caller, (state, tx) => {
    (building, apartment) = state.move_in(tx, given.code)
    Created(MovedIn { building, apartment }).respond()
  })
}

data TenantView is Json { id: Text, name: Text, apartment: Text }
data TenantList is Json { tenants: List<TenantView> }

fn list_tenants(caller: SignedIn<Text>, request: Request, building: Str) -> TenantList {
  found = database.read(request, state => state.tenants(state.superintendent(caller, building)))
  accounts = database.members()
  tenants = found.map(((apartment, tenancy)) => {
    account = accounts.get(tenancy.user_id) else panic("accounts are never removed")
    TenantView { id: tenancy.user_id, name: account.name, apartment }
  })

  TenantList { tenants }
}

fn remove_tenant(caller: SignedIn<Text>, request: Request, building: Str, id: Str) -> Response {
  database.write(request, caller, (state, tx) => {
    state.remove_tenant(edit tx, state.superintendent(caller, building), id)
    http.empty(204)
  })
}
