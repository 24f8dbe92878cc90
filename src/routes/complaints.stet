// What a tenant sends and sees. Each handler only calls a function that makes its reply, which
// privacy.stet has a proof about, so put any new logic there.
import json { Json }
import server/http { Request, Response, SignedIn }
import server/verbs { Verbs }
import ../logic/checks { Answer, Answered, Check, Verdict }
import ../logic/diagnosis { Symptom }
import ../logic/plan { Service }
import ../state/state { database, GuidedComplaint, Level, State, Status }
import ./paging { Paging }

pub fn add_routes(edit router: http.Router<Text>) {
  router.write("POST /buildings/:building/my/reports", report)
  router.read("GET /buildings/:building/my/complaints", list_complaints)
  router.read("GET /buildings/:building/my/complaints/:id", show_complaint)
  router.write("POST /buildings/:building/my/complaints/:id/answers", add_answer)
}

pub data Question { check: Check, text: Text, answers: List<Answer> }

// This has no incident, since even its id would show when a neighbor complained.
pub data ComplaintView {
  id: Text,
  service: Service,
  symptom: Symptom,
  reported_at: Moment,
  status: Status,
  answers: List<Answered>,
  verdict: Verdict?,
  question: Question?,
}

ComplaintView is Json { writes_null = true }

fn view(own: GuidedComplaint) -> ComplaintView {
  complaint = own.complaint
  ComplaintView {
    id: own.id,
    service: complaint.service,
    symptom: complaint.symptom,
    reported_at: complaint.reported_at,
    status: complaint.status,
    answers: complaint.answers,
    verdict: own.guidance?.verdict,
    question: own.guidance?.next_check.map(check => {
      Question { check, text: checks.question(check, complaint.service), answers: check.answers() }
    }),
  }
}

data Report is Json { service: Service, level: Level }
data Reported { complaint: ComplaintView? }
Reported is Json { writes_null = true }

fn report(caller: SignedIn<Text>, request: Request, building: Str, sent: Report) -> Response {
  database.write(request, caller, (state, tx) => {
    tenant = state.tenant(caller, building)
    id = state.report(edit tx, tenant, sent.service, sent.level)
    http.json_of(200, Reported {
      complaint: id.map(it => view(state.guided_complaint(tenant, it, tx.now))),
    })
  })
}

data ComplaintList { complaints: List<ComplaintView>, next: Text? }
ComplaintList is Json { writes_null = true }

fn list_complaints(
  caller: SignedIn<Text>,
  request: Request,
  building: Str,
  paging: Paging,
) -> ComplaintList {
  now = Clock.now()
  database.read(request, state => list_reply(state, caller, building, paging, now))
}

fn list_reply(
  state: State,
  caller: SignedIn<Text>,
  building: Str,
  paging: Paging,
  now: Moment,
) -> ComplaintList {
  // It shows each complaint just as asking for that one would.
  claim if succeeds {
    every item in result.complaints {
      item == complaint_reply(state, caller, building, item.id, now)
    }
  }

  tenant = state.tenant(caller, building)
  page = state.guided_complaints(tenant, paging.from, paging.limit, now)
  prove every own in page.items { view(own).id == own.id }
  prove every own in page.items { state.guided_complaint(tenant, own.id, now) == own }
  prove every own in page.items {
    complaint_reply(state, caller, building, own.id, now) == view(own)
  }

  ComplaintList { complaints: page.items.map(own => view(own)), next: page.next }
}

fn show_complaint(
  caller: SignedIn<Text>,
  request: Request,
  building: Str,
  id: Str,
) -> ComplaintView {
  now = Clock.now()
  database.read(request, state => complaint_reply(state, caller, building, id, now))
}

pub fn complaint_reply(
  state: State,
  caller: SignedIn<Text>,
  building: Str,
  id: Str,
  now: Moment,
) -> ComplaintView {
  view(state.guided_complaint(state.tenant(caller, building), id, now))
}

data NewAnswer is Json { check: Check, answer: Answer }

fn add_answer(
  caller: SignedIn<Text>,
  request: Request,
  building: Str,
  id: Str,
  sent: NewAnswer,
) -> Response {
  database.write(request, caller, (state, tx) => {
    tenant = state.tenant(caller, building)
    state.answer(edit tx, tenant, id, sent.check, sent.answer)
    http.json_of(200, view(state.guided_complaint(tenant, id, tx.now)))
  })
}
