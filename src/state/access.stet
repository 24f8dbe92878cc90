// Who may do what. A building that isn't the caller's gets 404, as if it didn't exist.
part of state

// Stands for the right to run one building.
pub check Superintendent { building: Text }

pub fn State.superintendent(self, caller: SignedIn<Text>, building: Str) -> Superintendent {
  claim succeeds == (@buildings.row(building)?.superintendent == some(caller.id))
  claim if succeeds { result.building == building }

  if error.found(@buildings.get(building)).superintendent != caller.id { fail error.not_found() }
  Superintendent { building }
}

// Stands for the right to speak for one apartment.
pub check Tenant { building: Text, apartment: Text, user_id: Text }

spec fn State.houses(self, tenant: Tenant) -> Bool {
  @tenancies.row((tenant.building, tenant.apartment))?.user_id == some(tenant.user_id)
}

pub fn State.tenant(self, caller: SignedIn<Text>, building: Str) -> Tenant {
  claim if succeeds {
    result.user_id == caller.id
      and result.building == building
      and @tenancies.row((building, result.apartment))?.user_id == some(caller.id)
  }

  // Whoever lives in the building is admitted, for the one apartment that they have.
  claim every apartment: Text {
    if @tenancies.row((building, apartment))?.user_id == some(caller.id) {
      succeeds and result.apartment == apartment
    }
  }

  (home, _) = error.found(@tenancies.find(it => it.user_and_building, (caller.id, building)))
  Tenant { building, apartment: home.1, user_id: caller.id }
}
