// Buildings, and the plans that their superintendents give them.
part of state

const max_buildings_per_superintendent = 100

data Building { name: Name, superintendent: Text }
data BuildingIndexes { superintendent: store.Index<Text> }

BuildingIndexes is store.Indexes<Text, Building> {
  fn add_keys(edit self, _id: Text, building: Building) {
    @superintendent.add(building.superintendent)
  }
}

// Whoever adds a building is its superintendent. Returns its id.
pub fn State.add_building(edit self, edit tx: Tx, name: Name) -> Text {
  if @buildings.count_by(it => it.superintendent, tx.user_id) >= max_buildings_per_superintendent {
    fail error.conflict("You have too many buildings.", code: "too_many_buildings")
  }

  id = tx.new_id()
  @buildings.insert(id, Building { name, superintendent: tx.user_id })
  @plans.insert(id, Plan { parts: [], apartments: [] })
  id
}

pub fn State.plan(self, superintendent: Superintendent) -> Plan {
  @plan_of(superintendent.building)
}

fn State.plan_of(self, building: Str) -> Plan {
  @plans.get(building) else panic("every building has a plan")
}

pub fn State.set_plan(edit self, superintendent: Superintendent, plan: Plan) {
  _ = Layout.of(plan)
  @plans.put(superintendent.building, plan)
}
