// What a superintendent sees of his building's faults, and what he does about them.
import format
import json { Json }
import server/http { Request, Response, SignedIn }
import server/verbs { Verbs }
import ../logic/checks { Answered }
import ../logic/diagnosis { Symptom }
import ../logic/plan { Name, Service }
import ../logic/recovery { Minutes }
import ../state/state { cause_name, CauseName, database, Finding, Status }
import ./paging { Paging }

pub fn add_routes(edit router: http.Router<Text>) {
  router.read("GET /buildings/:building/incidents", list_incidents)
  router.read("GET /buildings/:building/incidents/:id", show_incident)
  router.read("GET /buildings/:building/complaints", list_complaints)
  router.write("POST /buildings/:building/incidents/:id/repair", repair)
  router.write("POST /buildings/:building/incidents/:id/resolve", resolve)
  router.write("POST /buildings/:building/incidents/:id/reopen", reopen)
  router.write("POST /buildings/:building/inspections", inspect)
}

type IncidentStatus = open | merged | closed

data IncidentView {
  id: Text,
  status: IncidentStatus,
  cause: CauseName,
  part: Text?,
  apartments: List<Text>,
  opened_at: Moment,
  ended_at: Moment?,
  split_from: Text?,
  merged_into: Text?,
  back_at: Moment?,
  back: List<Text>?,
  not_back: List<Text>?,
}

IncidentView is Json { writes_null = true }

fn view(finding: Finding) -> IncidentView {
  incident = finding.incident
  IncidentView {
    id: finding.id,
    status: match (incident.ended_at, incident.merged_into) {
      (none, _) => :open
      (some(_), some(_)) => :merged
      (some(_), none) => :closed
    },
    cause: cause_name(incident.blame),
    part: incident.blame.shown_part(),
    apartments: finding.apartments,
    opened_at: incident.opened_at,
    ended_at: incident.ended_at,
    split_from: incident.split_from,
    merged_into: incident.merged_into,
    back_at: finding.progress?.due_at,
    back: finding.progress?.back,
    not_back: finding.progress?.not_back,
  }
}

data Rounds { visit_first: Text?, incidents: List<IncidentView> }
Rounds is Json { writes_null = true }

fn list_incidents(caller: SignedIn<Text>, request: Request, building: Str) -> Rounds {
  database.read(request, state => {
    findings = state.rounds(state.superintendent(caller, building))
    Rounds {
      visit_first: findings.first()?.incident.blame.part(),
      incidents: findings.map(finding => view(finding)),
    }
  })
}

data IncidentDetail is Json { incident: format.Flat<IncidentView>, also_suspect: List<Text> }

fn show_incident(
  caller: SignedIn<Text>,
  request: Request,
  building: Str,
  id: Str,
) -> IncidentDetail {
  now = Clock.now()
  database.read(request, state => {
    superintendent = state.superintendent(caller, building)
    finding = state.finding(superintendent, id)
    also_suspect = state.other_suspects(superintendent, finding, now)
    IncidentDetail { incident: format.Flat(view(finding)), also_suspect }
  })
}

data Filter is http.Query { incident: Text? }

data ComplaintRecord is Json {
  id: Text,
  incident: Text,
  apartment: Text,
  service: Service,
  symptom: Symptom,
  reported_at: Moment,
  status: Status,
  answers: List<Answered>,
}

data ComplaintRecords { complaints: List<ComplaintRecord>, next: Text? }
ComplaintRecords is Json { writes_null = true }

fn list_complaints(
  caller: SignedIn<Text>,
  request: Request,
  building: Str,
  filter: Filter,
  paging: Paging,
) -> ComplaintRecords {
  page = database.read(request, state => {
    superintendent = state.superintendent(caller, building)
    state.building_complaints(superintendent, filter.incident, paging.from, paging.limit)
  })

  complaints = page.items.map(((id, complaint)) => ComplaintRecord {
    id,
    incident: complaint.incident,
    apartment: complaint.apartment,
    service: complaint.service,
    symptom: complaint.symptom,
    reported_at: complaint.reported_at,
    status: complaint.status,
    answers: complaint.answers,
  })

  ComplaintRecords { complaints, next: page.next }
}

data NewRepair is Json { part: Text, back_in_minutes: Minutes = 0 }

fn repair(
  caller: SignedIn<Text>,
  request: Request,
  building: Str,
  id: Str,
  sent: NewRepair,
) -> Response {
  database.write(request, caller, (state, tx) => {
    superintendent = state.superintendent(caller, building)
    state.repair(edit tx, superintendent, id, sent.part, sent.back_in_minutes)
    http.empty(204)
  })
}

data ResolveRequest is Json { part: Text?, cause: CauseName? }

fn resolve(
  caller: SignedIn<Text>,
  request: Request,
  building: Str,
  id: Str,
  sent: ResolveRequest,
) -> Response {
  database.write(request, caller, (state, tx) => {
    state.resolve(edit tx, state.superintendent(caller, building), id, sent.part, sent.cause)
    http.empty(204)
  })
}

fn reopen(caller: SignedIn<Text>, request: Request, building: Str, id: Str) -> Response {
  database.write(request, caller, (state, tx) => {
    state.reopen(edit tx, state.superintendent(caller, building), id)
    http.empty(204)
  })
}

data Inspection is Json { part: Name, is_working: Bool }

fn inspect(caller: SignedIn<Text>, request: Request, building: Str, sent: Inspection) -> Response {
  database.write(request, caller, (state, tx) => {
    state.inspect(edit tx, state.superintendent(caller, building), sent.part, sent.is_working)
    http.empty(204)
  })
}
