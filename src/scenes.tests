// Helpers for tests that run the real server on a simulated network, disk and clock.
import json { Json }
import server/scenarios { Reply, TestClient, anonymous, as_user, wait }
import ./main

pub fn with_server(scene: fn()) { scenarios.run(main.main, scene) }

pub fn sign_up(name: Str) -> TestClient {
  as_user(name).with_login(anonymous().post("/join", "name={name}&password={name}+password", :form))
}

pub fn log_in(name: Str) -> TestClient {
  as_user(name)
    .with_login(anonymous().post("/login", "name={name}&password={name}+password", :form))
}

// The boiler heats water from the main, and sends it up a riser for each line of apartments.
pub const elm_court = """
  \{"parts":[
    \{"name":"main"},
    \{"name":"panel"},
    \{"name":"boiler","fed_by":["main"]},
    \{"name":"riser A","fed_by":["boiler"]},
    \{"name":"riser B","fed_by":["boiler"]}
  ],"apartments":[
    \{"name":"1A","hot_water":"riser A","cold_water":"main","power":"panel"},
    \{"name":"2A","hot_water":"riser A","cold_water":"main","power":"panel"},
    \{"name":"3A","hot_water":"riser A","cold_water":"main","power":"panel"},
    \{"name":"1B","hot_water":"riser B","cold_water":"main","power":"panel"},
    \{"name":"2B","hot_water":"riser B","cold_water":"main","power":"panel"},
    \{"name":"3B","hot_water":"riser B","cold_water":"main","power":"panel"}
  ]}
  """

// Someone who is signed in, and the path of their building.
pub data Person { client: TestClient, building: Text }

pub fn Person.get(self, path: Str) -> Reply { @client.get("{@building}{path}") }
pub fn Person.post(self, path: Str, body: Str) -> Reply { @client.post("{@building}{path}", body) }
pub fn Person.put(self, path: Str, body: Str) -> Reply { @client.put("{@building}{path}", body) }

// Signs up the superintendent of a new building that's laid out like Elm Court.
pub fn new_superintendent(name: Str = "sam") -> Person {
  client = sign_up(name)
  id = client.post("/buildings", json.object().put("name", "{name} court").finish()).text_at("id")
  superintendent = Person { client, building: "/buildings/{id}" }
  expect superintendent.put("/plan", elm_court).status() == 204
  superintendent
}

// Returns a code for the apartment.
pub fn Person.invite(self, apartment: Str) -> Text {
  @post("/invitations", json.object().put("apartment", apartment).finish()).text_at("code")
}

pub fn use_code(client: TestClient, code: Str) -> Reply {
  client.post("/move-in", json.object().put("code", code).finish())
}

pub fn Person.new_tenant(self, apartment: Str, name: Str = "tenant") -> Person {
  client = sign_up("{name}{apartment}")
  expect use_code(client, @invite(apartment)).status() == 201
  Person { client, building: @building }
}

pub fn Person.removal_path(self, apartment: Str) -> Text {
  listed = @get("/tenants")
  for i in 0..listed.int_at("tenants.size") {
    if listed.text_at("tenants.{i}.apartment") == apartment {
      return "{@building}/tenants/{listed.text_at("tenants.{i}.id")}"
    }
  }

  panic("nobody lives there")
}

pub fn Person.remove_tenant(self, apartment: Str) {
  expect @client.delete(@removal_path(apartment)).status() == 204
}

pub fn Person.report(self, service: Str, level: Str) -> Reply {
  @post("/my/reports", json.object().put("service", service).put("level", level).finish())
}

// Reports that there's no hot water, and returns the complaint's id.
pub fn Person.complain(self) -> Text { @report("hot_water", "out").text_at("complaint.id") }

pub fn Person.answer(self, complaint: Str, check: Str, answer: Str) -> Reply {
  body = json.object().put("check", check).put("answer", answer).finish()
  @post("/my/complaints/{complaint}/answers", body)
}

pub fn Person.volunteer(self, is_volunteer: Bool) {
  body = json.object().put("is_volunteer", is_volunteer).finish()
  expect @put("/my/volunteering", body).status() == 200
}

// Each open incident's cause, any part that it blames, and its apartments, in alphabetical order.
pub fn Person.findings(self) -> List<Text> {
  rounds = @get("/incidents")
  found = List.filled_by(rounds.int_at("incidents.size"), i => {
    part = rounds.json_at("incidents.{i}.part")
    blame = if part == "null" { "" } else { " of {part}" }
    "{rounds.text_at("incidents.{i}.cause")}{blame} {rounds.json_at("incidents.{i}.apartments")}"
  })

  found.map(line => line.replace(`"`, "")).sorted()
}

// The part to visit first, or "null".
pub fn Person.first_visit(self) -> Text {
  @get("/incidents").json_at("visit_first").replace(`"`, "")
}

pub fn Person.first_incident(self) -> Text { @get("/incidents").text_at("incidents.0.id") }

// The incident that a complaint belongs to now.
pub fn Person.incident_of(self, complaint: Str) -> Reply {
  listed = @get("/complaints")
  for i in 0..listed.int_at("complaints.size") {
    if listed.text_at("complaints.{i}.id") == complaint {
      return @get("/incidents/{listed.text_at("complaints.{i}.incident")}")
    }
  }

  panic("the complaint is lost")
}

// A recovery's two lists.
pub fn Person.progress(self, incident: Str) -> Text {
  shown = @get("/incidents/{incident}")
  "back {shown.json_at("back")}, not {shown.json_at("not_back")}".replace(`"`, "")
}

// When a recovery is due, as JSON.
pub fn Person.back_at(self, incident: Str) -> Text {
  @get("/incidents/{incident}").json_at("back_at")
}

pub fn Person.inspect(self, part: Str, is_working: Bool) {
  body = json.object().put("part", part).put("is_working", is_working).finish()
  expect @post("/inspections", body).status() == 204
}

pub fn Person.repair(self, incident: Str, part: Str, minutes: Int = 0) {
  body = json.object().put("part", part).put("back_in_minutes", minutes).finish()
  expect @post("/incidents/{incident}/repair", body).status() == 204
}

// What's none is left out of the body.
data ResolveRequest is Json { part: Text?, cause: Text? }

// This and `send_reopen` are for calls that may be refused.
pub fn Person.send_resolve(self, incident: Str, part: Text? = none, cause: Text? = none) -> Reply {
  @post("/incidents/{incident}/resolve", json.encode(ResolveRequest { part, cause }))
}

pub fn Person.resolve(self, incident: Str, part: Text? = none, cause: Text? = none) {
  expect @send_resolve(incident, part, cause).status() == 204
}

// Resolves the incident that's listed first, with the part and the cause that it shows.
pub fn Person.resolve_first(self) -> Text {
  rounds = @get("/incidents")
  (part, cause) = (rounds.json_at("incidents.0.part"), rounds.json_at("incidents.0.cause"))
  id = rounds.text_at("incidents.0.id")
  expect @post("/incidents/{id}/resolve", "\{\"part\":{part},\"cause\":{cause}}").status() == 204
  id
}

pub fn Person.send_reopen(self, incident: Str) -> Reply {
  @post("/incidents/{incident}/reopen", "")
}

pub fn Person.reopen(self, incident: Str) { expect @send_reopen(incident).status() == 204 }

pub const all_six = ["1A", "2A", "3A", "1B", "2B", "3B"]

pub type Tenants = Map<Text, Person>  // by apartment

// Runs a scene in Elm Court, with its superintendent and a tenant in each apartment.
pub fn with_tenants(scene: fn(Person, Tenants)) {
  with_server(() => {
    sam = new_superintendent()
    var tenants: Tenants = Map()
    for apartment in all_six { tenants[apartment] = sam.new_tenant(apartment) }
    scene(sam, tenants)
  })
}

// A tenant, and the id of her complaint about hot water.
pub data Sufferer { tenant: Person, complaint: Text }

// These apartments report in turn that they have no hot water.
pub fn all_out(tenants: Tenants, apartments: [Str]) -> Map<Text, Sufferer> {
  var found = Map<Text, Sufferer>()
  for apartment in apartments {
    tenant = tenants[apartment]
    found[apartment] = Sufferer { tenant, complaint: tenant.complain() }
  }

  found
}

pub fn Sufferer.reads(self) -> Reply { @tenant.get("/my/complaints/{@complaint}") }

// The verdict and any question, or the status once the complaint is closed.
pub fn Sufferer.is_told(self) -> Text {
  own = @reads()
  if own.text_at("status") != "open" { return own.text_at("status") }
  question = if own.json_at("question") == "null" {
    ""
  } else {
    ", {own.text_at("question.check")}"
  }

  own.text_at("verdict") + question
}

// What a tenant is told while she's being asked whether it's back.
pub const asked = "recovering, is_it_back"

// Answers `is_it_back`.
pub fn Sufferer.says(self, answer: Str) -> Reply {
  @tenant.answer(@complaint, "is_it_back", answer)
}

pub fn Sufferer.says_it_works(self) {
  expect @tenant.report("hot_water", "working").status() == 200
}

// 1A, 1B and 2B have no hot water, and five minutes later 1A's is back.
pub fn one_is_back(tenants: Tenants) -> Map<Text, Sufferer> {
  people = all_out(tenants, ["1A", "1B", "2B"])
  wait(5m)
  people["1A"].says_it_works()
  people
}

// All six are out at 9:00, the boiler is repaired at 9:10, and at 9:15 1A says that it's back.
pub fn mended_for_a_while(sam: Person, tenants: Tenants) -> Map<Text, Sufferer> {
  people = all_out(tenants, all_six)
  wait(10m)
  sam.repair(sam.first_incident(), "boiler")
  wait(5m)
  _ = people["1A"].says("yes")
  people
}
