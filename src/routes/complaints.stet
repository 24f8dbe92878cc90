// What a tenant sends and sees.
import json { Json }
import server/http { Request, Response, SignedIn }
import server/verbs { Verbs }
import ../logic/diagnosis { Symptom }
import ../logic/plan { Service }
import ../state/state { database, Level, OwnComplaint, Status }
import ./paging { Paging }

pub fn add_routes(edit router: http.Router<Text>) {
  router.write("POST /buildings/:building/my/reports", report)
  router.read("GET /buildings/:building/my/complaints", list_complaints)
  router.read("GET /buildings/:building/my/complaints/:id", show_complaint)
}

data ComplaintView {
  id: Text,
  service: Service,
  symptom: Symptom,
  reported_at: Moment,
  status: Status,
}

ComplaintView is Json { writes_null = true }

fn view(own: OwnComplaint) -> ComplaintView {
  complaint = own.complaint
  ComplaintView {
    id: own.id,
    service: complaint.service,
    symptom: complaint.symptom,
    reported_at: complaint.reported_at,
    status: complaint.status,
  }
}

data Report is Json { service: Service, level: Level }
data Reported { complaint: ComplaintView? }
Reported is Json { writes_null = true }

fn report(caller: SignedIn<Text>, request: Request, building: Str, sent: Report) -> Response {
  database.write(request, caller, (state, tx) => {
    tenant = state.tenant(caller, building)
    id = state.report(edit tx, tenant, sent.service, sent.level)
    http.json_of(200, Reported { complaint: id.map(it => view(state.own_complaint(tenant, it))) })
  })
}

data ComplaintList { complaints: List<ComplaintView>, next: Text? }
ComplaintList is Json { writes_null = true }

fn list_complaints(
  caller: SignedIn<Text>,
  request: Request,
  building: Str,
  paging: Paging,
) -> ComplaintList {
  database.read(request, state => {
    page = state.own_complaints(state.tenant(caller, building), paging.from, paging.limit)
    ComplaintList { complaints: page.items.map(own => view(own)), next: page.next }
  })
}

fn show_complaint(
  caller: SignedIn<Text>,
  request: Request,
  building: Str,
  id: Str,
) -> ComplaintView {
  database.read(request, state => view(state.own_complaint(state.tenant(caller, building), id)))
}
