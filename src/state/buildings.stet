// Buildings, and the plans that their superintendents give them.
part of state

const max_buildings_per_superintendent = 100

data Building { name: Name, superintendent: Text }
data BuildingIndexes { superintendent: store.Index<Text> }

BuildingIndexes is store.Indexes<Text, Building> {
  fn add_keys(edit self, _id: Text, building: Building) {
    @superintendent.add(building.superintendent)
  }
}

// Whoever adds a building is its superintendent. Returns its id.
pub fn State.add_building(edit self, edit tx: Tx, _: KeyHolder, name: Name) -> Text {
  if @buildings.count_by(it => it.superintendent, tx.user_id) >= max_buildings_per_superintendent {
    fail error.conflict("You have too many buildings.", code: "too_many_buildings")
  }

  id = tx.new_id()
  @buildings.insert(id, Building { name, superintendent: tx.user_id })
  @plans.insert(id, Plan { parts: [], apartments: [] })
  id
}

pub type Role = superintendent | tenant
pub data Membership { building: Text, name: Text, role: Role }

// The buildings that the caller runs or lives in. One is listed twice if they do both.
pub fn State.memberships(self, caller: SignedIn<Text>) -> List<Membership> {
  run = @buildings.all_with_key(it => it.superintendent, caller.id).keys()
  homes = @tenancies.all_by(it => it.user_and_building).under(caller.id).keys()
  run.map(id => @membership(id, :superintendent)) + homes.map(home => @membership(home.0, :tenant))
}

fn State.membership(self, building: Str, role: Role) -> Membership {
  row = @buildings.get(building) else panic("buildings are never removed")
  Membership { building, name: row.name, role }
}

pub fn State.plan(self, superintendent: Superintendent) -> Plan {
  @plan_of(superintendent.building)
}

fn State.plan_of(self, building: Str) -> Plan {
  @plans.get(building) else panic("every building has a plan")
}

fn State.layout_of(self, building: Str) -> Layout {
  claim @plans.row(building) is some(plan) and result.follows(plan)

  Layout.of(@plan_of(building)) catch _ { panic("a plan is checked before it's saved") }
}

pub fn State.set_plan(edit self, edit tx: Tx, superintendent: Superintendent, plan: Plan) {
  claim if succeeds { @is_triaged(old self, superintendent.building, tx.now) }
  claim if succeeds { @plans.row(superintendent.building) == some(plan) }

  // The reports of an apartment that's in the plan are left alone.
  claim every tap: (Text, Text, Text) {
    identical(@working.row(tap), (old @working).row(tap))
      or (@working.row(tap) is none
        and tap.0 == superintendent.building
        and not plan.apartments.any(it => it.name == tap.1))
  }

  // And so are the inspections of a part.
  claim every key: (Text, Text) {
    identical(@inspections.row(key), (old @inspections).row(key))
      or (@inspections.row(key) is none
        and key.0 == superintendent.building
        and not plan.parts.any(it => it.name == key.1))
  }

  (building, layout) = (superintendent.building, Layout.of(plan))
  @keep_apartments(building, layout)
  @forget_dropped(building, layout)
  @plans.put(building, plan)
  @triage(edit tx, building)
}

// Removes the reports about apartments and parts that a new plan doesn't have.
fn State.forget_dropped(edit self, building: Str, layout: Layout) {
  claim @follows_from(old self, building)
  claim every tap: (Text, Text, Text) {
    identical(@working.row(tap), (old @working).row(tap))
      or (@working.row(tap) is none and tap.0 == building and not layout.has_apartment(tap.1))
  }

  claim every key: (Text, Text) {
    identical(@inspections.row(key), (old @inspections).row(key))
      or (@inspections.row(key) is none and key.0 == building and not layout.part_names.has(key.1))
  }

  for tap in @working.all().under(building).keys() {
    if not layout.has_apartment(tap.1) { @working.remove(tap) }
  }

  for key in @inspections.all().under(building).keys() {
    if layout.number_of(key.1) is none { @inspections.remove(key) }
  }
}
