// What a tenant sends and sees.
import json { Json }
import server/http { Request, Response, SignedIn }
import server/verbs { Verbs }
import ../logic/checks { Answer, Answered, Check, Verdict }
import ../logic/diagnosis { Symptom }
import ../logic/plan { Service }
import ../state/state { database, GuidedComplaint, Level, Status }
import ./paging { Paging }

pub fn add_routes(edit router: http.Router<Text>) {
  router.write("POST /buildings/:building/my/reports", report)
  router.read("GET /buildings/:building/my/complaints", list_complaints)
  router.read("GET /buildings/:building/my/complaints/:id", show_complaint)
  router.write("POST /buildings/:building/my/complaints/:id/answers", add_answer)
}

data Question { check: Check, text: Text, answers: List<Answer> }

// This has no incident, since even its id would show when a neighbor complained.
data ComplaintView {
  id: Text,
  service: Service,
  symptom: Symptom,
  reported_at: Moment,
  status: Status,
  answers: List<Answered>,
  verdict: Verdict?,
  question: Question?,
}

ComplaintView is Json { writes_null = true }

fn view(own: GuidedComplaint) -> ComplaintView {
  complaint = own.complaint
  ComplaintView {
    id: own.id,
    service: complaint.service,
    symptom: complaint.symptom,
    reported_at: complaint.reported_at,
    status: complaint.status,
    answers: complaint.answers,
    verdict: own.guidance?.verdict,
    question: own.guidance?.next_check.map(check => {
      Question { check, text: checks.question(check, complaint.service), answers: check.answers() }
    }),
  }
}

data Report is Json { service: Service, level: Level }
data Reported { complaint: ComplaintView? }
Reported is Json { writes_null = true }

fn report(caller: SignedIn<Text>, request: Request, building: Str, sent: Report) -> Response {
  database.write(request, caller, (state, tx) => {
    tenant = state.tenant(caller, building)
    id = state.report(edit tx, tenant, sent.service, sent.level)
    http.json_of(200, Reported {
      complaint: id.map(it => view(state.guided_complaint(tenant, it, tx.now))),
    })
  })
}

data ComplaintList { complaints: List<ComplaintView>, next: Text? }
ComplaintList is Json { writes_null = true }

fn list_complaints(
  caller: SignedIn<Text>,
  request: Request,
  building: Str,
  paging: Paging,
) -> ComplaintList {
  now = Clock.now()
  database.read(request, state => {
    page = state.guided_complaints(state.tenant(caller, building), paging.from, paging.limit, now)
    ComplaintList { complaints: page.items.map(own => view(own)), next: page.next }
  })
}

fn show_complaint(
  caller: SignedIn<Text>,
  request: Request,
  building: Str,
  id: Str,
) -> ComplaintView {
  now = Clock.now()
  database.read(
    request,
    state => view(state.guided_complaint(state.tenant(caller, building), id, now)),
  )
}

data NewAnswer is Json { check: Check, answer: Answer }

fn add_answer(
  caller: SignedIn<Text>,
  request: Request,
  building: Str,
  id: Str,
  sent: NewAnswer,
) -> Response {
  database.write(request, caller, (state, tx) => {
    tenant = state.tenant(caller, building)
    state.answer(edit tx, tenant, id, sent.check, sent.answer)
    http.json_of(200, view(state.guided_complaint(tenant, id, tx.now)))
  })
}
