// Who may do what. A building that isn't the caller's gets 404, as if it didn't exist.
part of state

// Stands for the right to run one building.
pub check Superintendent { building: Text }

pub fn State.superintendent(self, caller: SignedIn<Text>, building: Str) -> Superintendent {
  claim succeeds == (@buildings.row(building)?.superintendent == some(caller.id))
  claim if succeeds { result.building == building }

  if error.found(@buildings.get(building)).superintendent != caller.id { fail error.not_found() }
  Superintendent { building }
}
