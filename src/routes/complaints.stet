// What a tenant sends and sees. Each handler only calls a function that makes its reply, which
// privacy.stet has a proof about, so put any new logic there.
import error
import json { Json }
import server/http { Request, Response, SignedIn }
import server/saved_state { Tx }
import server/verbs { Verbs }
import ../logic/checks { Answer, Answered, Check, Verdict }
import ../logic/diagnosis { Symptom }
import ../logic/plan { Service }
import ../state/state { database, Guidance, GuidedComplaint, Level, State, Status }
import ./paging { Paging }

pub fn add_routes(edit router: http.Router<Text>) {
  router.write("POST /buildings/:building/my/reports", report)
  router.read("GET /buildings/:building/my/complaints", list_complaints)
  router.read("GET /buildings/:building/my/complaints/:id", show_complaint)
  router.write("POST /buildings/:building/my/complaints/:id/answers", add_answer)
}

pub data Question { check: Check, text: Text, answers: List<Answer> }

// This has no incident, since even its id would show when a neighbor complained.
pub data ComplaintView {
  id: Text,
  service: Service,
  symptom: Symptom,
  reported_at: Moment,
  status: Status,
  answers: List<Answered>,
  verdict: Verdict?,
  back_at: Moment?,
  question: Question?,
}

ComplaintView is Json { writes_null = true }

fn view(own: GuidedComplaint) -> ComplaintView {
  complaint = own.complaint
  ComplaintView {
    id: own.id,
    service: complaint.service,
    symptom: complaint.symptom,
    reported_at: complaint.reported_at,
    status: complaint.status,
    answers: complaint.answers,
    verdict: own.guidance?.verdict,
    back_at: own.guidance?.back_at,
    question: own.guidance?.next_check.map(check => {
      Question { check, text: checks.question(check, complaint.service), answers: check.answers() }
    }),
  }
}

pub data Report is Json { service: Service, level: Level }
pub data Reported { complaint: ComplaintView? }
Reported is Json { writes_null = true }

fn report(caller: SignedIn<Text>, request: Request, building: Str, sent: Report) -> Response {
  database.write(request, caller, (state, tx) => {
    http.json_of(200, report_reply(edit state, edit tx, caller, building, sent))
  })
}

pub fn report_reply(
  edit state: State,
  edit tx: Tx,
  caller: SignedIn<Text>,
  building: Str,
  sent: Report,
) -> Reported {
  // These serve the proof in privacy.stet, as do `answer_reply`'s.
  claim if (old state).open_complaints_have_tenants() {
    succeeds == (report_refusal(old state, caller, building, tx.now) is none)
      and if fails refusal {
        identical(report_refusal(old state, caller, building, tx.now), some(refusal))
      }
  }

  claim if succeeds {
    state.has_heard(
      old state,
      (old state).tenant(caller, building),
      sent.service,
      sent.level,
      tx.now,
      result.complaint?.id,
    ) and if result.complaint is some(shown) { is_shown(shown, state, building, shown.id) }
  }

  tenant = state.tenant(caller, building)
  id = state.report(edit tx, tenant, sent.service, sent.level)
    else return Reported { complaint: none }
  Reported { complaint: view(state.guided_complaint(tenant, id, tx.now)) }
}

data ComplaintList { complaints: List<ComplaintView>, next: Text? }
ComplaintList is Json { writes_null = true }

fn list_complaints(
  caller: SignedIn<Text>,
  request: Request,
  building: Str,
  paging: Paging,
) -> ComplaintList {
  now = Clock.now()
  database.read(request, state => list_reply(state, caller, building, paging, now))
}

fn list_reply(
  state: State,
  caller: SignedIn<Text>,
  building: Str,
  paging: Paging,
  now: Moment,
) -> ComplaintList {
  // It shows each complaint just as asking for that one would.
  claim if succeeds {
    every item in result.complaints {
      item == complaint_reply(state, caller, building, item.id, now)
    }
  }

  tenant = state.tenant(caller, building)
  page = state.guided_complaints(tenant, paging.from, paging.limit, now)
  prove every own in page.items {
    complaint_reply(state, caller, building, own.id, now) == view(own)
  }

  ComplaintList { complaints: page.items.map(own => view(own)), next: page.next }
}

fn show_complaint(
  caller: SignedIn<Text>,
  request: Request,
  building: Str,
  id: Str,
) -> ComplaintView {
  now = Clock.now()
  database.read(request, state => complaint_reply(state, caller, building, id, now))
}

pub fn complaint_reply(
  state: State,
  caller: SignedIn<Text>,
  building: Str,
  id: Str,
  now: Moment,
) -> ComplaintView {
  view(state.guided_complaint(state.tenant(caller, building), id, now))
}

pub data NewAnswer is Json { check: Check, answer: Answer }

fn add_answer(
  caller: SignedIn<Text>,
  request: Request,
  building: Str,
  id: Str,
  sent: NewAnswer,
) -> Response {
  database.write(request, caller, (state, tx) => {
    http.json_of(200, answer_reply(edit state, edit tx, caller, building, id, sent))
  })
}

pub fn answer_reply(
  edit state: State,
  edit tx: Tx,
  caller: SignedIn<Text>,
  building: Str,
  id: Str,
  sent: NewAnswer,
) -> ComplaintView {
  claim succeeds == (answer_refusal(old state, caller, building, id, sent, tx.now) is none)
  claim if fails refusal {
    identical(answer_refusal(old state, caller, building, id, sent, tx.now), some(refusal))
  }

  claim if succeeds {
    state.has_answer(old state, (building, id), Answered { check: sent.check, answer: sent.answer })
      and state.complaint_at(building, id)?.tenant == some(caller.id)
      and is_shown(result, state, building, id)
  }

  tenant = state.tenant(caller, building)
  state.answer(edit tx, tenant, id, sent.check, sent.answer)
  view(state.guided_complaint(tenant, id, tx.now))
}

// The rest of this file is only for those claims.
pub fn report_refusal(
  state: State,
  caller: SignedIn<Text>,
  building: Str,
  now: Moment,
) -> error.Error? {
  state.check_limit(state.tenant(caller, building), now) catch refusal { return refusal }
  none
}

pub fn answer_refusal(
  state: State,
  caller: SignedIn<Text>,
  building: Str,
  id: Str,
  sent: NewAnswer,
  now: Moment,
) -> error.Error? {
  given = Answered { check: sent.check, answer: sent.answer }
  _ = state.check_answer(state.tenant(caller, building), id, given, now) catch refusal {
    return refusal
  }

  none
}

// The reply is the view of that complaint, with some guidance or other.
pub spec fn is_shown(reply: ComplaintView, state: State, building: Str, id: Text) -> Bool {
  state.complaint_at(building, id) is some(complaint)
    and any guidance: Guidance? { reply == view(GuidedComplaint { id, complaint, guidance }) }
}
