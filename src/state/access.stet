// Who may do what. A building that isn't the caller's gets 404, as if it didn't exist.
part of state

// What it takes to add a building. Only a hash is kept, which is none if anyone may add one.
pub type BuildingKey { hash: [u8; 32]? }

pub fn BuildingKey.new(text: Str?) -> BuildingKey {
  claim result.hash == text.map(it => sha256.sha256(it))

  BuildingKey { hash: text.map(it => sha256.sha256(it)) }
}

// Stands for the right to add a building.
pub check KeyHolder {}

pub fn BuildingKey.holder(self, sent: Str?) -> KeyHolder {
  claim succeeds == (@hash is none or (sent is some(text) and @hash == some(sha256.sha256(text))))

  hash = @hash else return KeyHolder {}
  if sent is some(text) and sha256.constant_time_eq(sha256.sha256(text), hash) {
    return KeyHolder {}
  }

  fail error.forbidden("Adding a building needs this server's key.", code: "wrong_key")
}

// Stands for the right to run one building.
pub check Superintendent { building: Text }

pub fn State.superintendent(self, caller: SignedIn<Text>, building: Str) -> Superintendent {
  claim succeeds == (@buildings.row(building)?.superintendent == some(caller.id))
  claim if succeeds { result.building == building }

  if error.found(@buildings.get(building)).superintendent != caller.id { fail error.not_found() }
  Superintendent { building }
}

// Stands for the right to speak for one apartment.
pub check Tenant { building: Text, apartment: Text, user_id: Text }

spec fn State.houses(self, tenant: Tenant) -> Bool {
  @tenancies.row((tenant.building, tenant.apartment))?.user_id == some(tenant.user_id)
}

pub fn State.tenant(self, caller: SignedIn<Text>, building: Str) -> Tenant {
  claim if succeeds {
    result.user_id == caller.id
      and result.building == building
      and @tenancies.row((building, result.apartment))?.user_id == some(caller.id)
  }

  // Whoever lives in the building is admitted, for the one apartment that they have.
  claim every apartment: Text {
    if @tenancies.row((building, apartment))?.user_id == some(caller.id) {
      succeeds and result.apartment == apartment
    }
  }

  (home, _) = error.found(@tenancies.find(it => it.user_and_building, (caller.id, building)))
  Tenant { building, apartment: home.1, user_id: caller.id }
}
