// `World` is one building's state and a clock, with no server around them. Tests in this folder use
// it to make changes, each of which has to pass the store's rules.
import ./testing/shape { Shape, Tapped }

pub fn sam() -> Superintendent { Superintendent { building: "b" } }

pub type World { pub readonly state: State, pub now: Moment = Moment.epoch() }

pub fn World.new(shape: Shape) -> World {
  var state = State {}
  state.buildings.put("b", Building { name: "Elm Court", superintendent: "sam" })
  state.plans.put("b", shape.plan())
  for i in 0..5 {
    state.tenancies.put(("b", "{i}"), Tenancy { user_id: "tenant {i}" })
  }

  World { state }
}

fn World.resident(self, apartment: Int) -> Tenant {
  tenancy = @state.tenancies.get(("b", "{apartment}")) else panic("nobody lives there")
  Tenant { building: "b", apartment: "{apartment}", user_id: tenancy.user_id }
}

// When the next change will be made.
pub fn World.next_moment(self) -> Moment { @now + 1ms }

// Makes a change, which has to pass the store's rules. One that fails saves nothing.
fn World.change(edit self, user_id: Str, make: fn(edit State, edit Tx) fails error.Error) {
  var after = copy @state, tx = saved_state.fake_tx(user_id, @next_moment())
  make(edit after, edit tx)
  saved_state.run_rules(@state, after, edit tx)
  expect tx.broken_rule is none
  @state = after
  @now = @next_moment()
}

pub fn World.answer(edit self, apartment: Int, id: Str, check: Check, answer: Answer) {
  tenant = @resident(apartment)
  @change(tenant.user_id, (state, tx) => state.answer(edit tx, tenant, id, check, answer))
}

pub fn World.report(edit self, apartment: Int, tapped: Tapped, level: Level) -> Text? {
  var id: Text? = none
  tenant = @resident(apartment)
  @change(tenant.user_id, (state, tx) => {
    id = state.report(edit tx, tenant, tapped.service(), level)
  })

  id
}

pub fn World.inspect(edit self, part: Str, is_working: Bool) {
  @change("sam", (state, tx) => state.inspect(edit tx, sam(), part, is_working))
}

pub fn World.repair(edit self, id: Str, part: Str, minutes: Minutes = 0) {
  @change("sam", (state, tx) => state.repair(edit tx, sam(), id, part, minutes))
}

pub fn World.resolve(edit self, id: Str, part: Text?, cause: CauseName? = none) {
  @change("sam", (state, tx) => state.resolve(edit tx, sam(), id, part, cause))
}

pub fn World.reopen(edit self, id: Str) {
  @change("sam", (state, tx) => state.reopen(edit tx, sam(), id))
}

pub fn World.move_in(edit self, apartment: Int, user_id: Str) {
  var code = ""
  @change("sam", (state, tx) => { code = state.invite(edit tx, sam(), "{apartment}") })
  @change(user_id, (state, tx) => { _ = state.move_in(tx, code) })
}

pub fn World.remove_tenant(edit self, user_id: Str) {
  @change("sam", (state, tx) => state.remove_tenant(edit tx, sam(), user_id))
}

pub fn World.replan(edit self, shape: Shape) {
  @change("sam", (state, tx) => state.set_plan(edit tx, sam(), shape.plan()))
}

// This stands in for the server's job.
pub fn World.review_if_due(edit self) {
  if @state.reviews.get("b") is some(due) and due <= @now {
    @change("", (state, tx) => state.triage(edit tx, "b"))
  }
}

pub fn World.rounds(self) -> List<Finding> { @state.rounds(sam()) }

// Every incident, open or not, with its id.
pub fn World.incidents(self) -> List<(Text, Incident)> {
  @state.incidents.all().to_list().map(((key, incident)) => (key.1, incident))
}

// Those on every page of the superintendent's list for the incident.
pub fn World.complaints_in(self, incident: Str) -> List<(Text, Complaint)> {
  var found = List<(Text, Complaint)>(), cursor = ""
  loop {
    page = @state.building_complaints(sam(), incident, cursor, 200)
    found.extend(page.items)
    cursor = page.next else return found
  }
}

// The id of the apartment's open complaint about this tap.
pub fn World.open_complaint(self, apartment: Int, tapped: Tapped) -> Text? {
  (key, _) = try @state.complaints.find(it => it.open, @resident(apartment).tap(tapped.service()))
  key.1
}

pub fn World.guidance(self, apartment: Int, id: Str) -> Guidance? {
  @state.guided_complaint(@resident(apartment), id, @now).guidance
}

pub fn World.complaint(self, id: Str) -> Complaint {
  @state.complaints.get(("b", id)) else panic("it's lost")
}

// The ids on every page of the tenant's list.
pub fn World.listed_for(self, apartment: Int) -> List<Text> {
  var found = List<Text>(), cursor = ""
  loop {
    page = @state.guided_complaints(@resident(apartment), cursor, 3, @now)
    found.extend(page.items.map(item => item.id))
    cursor = page.next else return found
  }
}
