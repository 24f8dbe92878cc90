// Proves that a tenant's replies show nothing of their neighbors but the guidance. Each function
// makes one route's reply in two worlds, which share only that tenant's own tenancies and
// complaints, and returns true if the replies agree. Nothing calls them. Add one for each new route
// for tenants.
import error
import server/http { SignedIn }
import server/saved_state { Tx }
import ../state/state { Complaint, State }
import ./complaints { ComplaintView, NewAnswer, Report, Reported }
import ./volunteers { HomeView, Volunteering }

// A refusal could give something away too.
type Outcome<T> = replied(T) | refused(error.Error)

fn outcome<T>(reply: fn() -> T fails error.Error) -> Outcome<T> {
  :replied(reply() catch refusal { return :refused(refusal) })
}

// They may differ in the verdict, when service is expected back, and which question is asked.
spec fn same_complaint(first: ComplaintView, second: ComplaintView) -> Bool {
  first == ComplaintView {
    ..second,
    verdict: first.verdict,
    back_at: first.back_at,
    question: first.question,
  } and if first.question?.check == second.question?.check { first.question == second.question }
}

// They may differ in which tap is to be tried, if the tenant volunteered.
spec fn same_home(first: HomeView, second: HomeView) -> Bool {
  first == HomeView { ..second, please_try: first.please_try }
    and if not first.is_volunteer or first.please_try?.service == second.please_try?.service {
      first.please_try == second.please_try
    }
}

spec fn agree<T>(first: Outcome<T>, second: Outcome<T>, are_same: fn(T, T) -> Bool) -> Bool {
  match (first, second) {
    (:replied(a), :replied(b)) => are_same(a, b)
    else => identical(first, second)
  }
}

pub fn complaint_hides_neighbors(
  one: State,
  other: State,
  caller: SignedIn<Text>,
  building: Str,
  id: Str,
  now: Moment,
) -> ProofOnly<Bool> fails nothing {
  claim if one.has_same_rows_of(other, caller.id) { result }

  first = outcome(() => complaints.complaint_reply(one, caller, building, id, now))
  second = outcome(() => complaints.complaint_reply(other, caller, building, id, now))
  proof_only(agree(first, second, same_complaint))
}

pub fn home_hides_neighbors(
  one: State,
  other: State,
  caller: SignedIn<Text>,
  building: Str,
  now: Moment,
) -> ProofOnly<Bool> fails nothing {
  claim if one.has_same_rows_of(other, caller.id) { result }

  first = outcome(() => volunteers.home_reply(one, caller, building, now))
  second = outcome(() => volunteers.home_reply(other, caller, building, now))
  proof_only(agree(first, second, same_home))
}

pub fn volunteering_hides_neighbors(
  edit one: State,
  edit other: State,
  caller: SignedIn<Text>,
  building: Str,
  sent: Volunteering,
  now: Moment,
) -> ProofOnly<Bool> fails nothing {
  claim if (old one).has_same_rows_of(old other, caller.id) { result }

  first = outcome(() => volunteers.volunteering_reply(edit one, caller, building, sent, now))
  second = outcome(() => volunteers.volunteering_reply(edit other, caller, building, sent, now))
  proof_only(agree(first, second, same_home))
}

pub fn answer_hides_neighbors(
  edit one: State,
  edit other: State,
  edit tx: Tx,
  caller: SignedIn<Text>,
  building: Str,
  id: Str,
  sent: NewAnswer,
) -> ProofOnly<Bool> fails nothing {
  claim if (old one).has_same_rows_of(old other, caller.id) { result }

  prove if one.has_same_rows_of(other, caller.id) {
    identical(
      complaints.answer_refusal(one, caller, building, id, sent, tx.now),
      complaints.answer_refusal(other, caller, building, id, sent, tx.now),
    )
  }

  first = outcome(() => complaints.answer_reply(edit one, edit tx, caller, building, id, sent))
  second = outcome(() => complaints.answer_reply(edit other, edit tx, caller, building, id, sent))
  proof_only(agree(first, second, same_complaint))
}

// A new complaint's id is random, so the ids aren't compared here.
spec fn same_report(first: Reported, second: Reported) -> Bool {
  first == Reported { ..second, complaint: first.complaint }
    and match (first.complaint, second.complaint) {
      (some(a), some(b)) => same_complaint(a, ComplaintView { ..b, id: a.id })
      (a, b) => a == b
    }
}

// promises.stet has the condition on open complaints, which every change keeps true.
pub fn report_hides_neighbors(
  edit one: State,
  edit other: State,
  edit tx: Tx,
  caller: SignedIn<Text>,
  building: Str,
  sent: Report,
) -> ProofOnly<Bool> fails nothing {
  spec are_alike = (old one).has_same_rows_of(old other, caller.id)
    and (old one).open_complaints_have_tenants()
    and (old other).open_complaints_have_tenants()
  claim if are_alike { result }

  prove if are_alike
      and one.tenant(caller, building) returns tenant
      and other.tenant(caller, building) returns twin {
    identical(tenant, twin)
  }

  first = outcome(() => complaints.report_reply(edit one, edit tx, caller, building, sent))
  second = outcome(() => complaints.report_reply(edit other, edit tx, caller, building, sent))
  prove if are_alike and first is :replied(a) and second is :replied(b) {
    (a.complaint is none) == (b.complaint is none)
  }

  prove if are_alike
      and first is :replied(a)
      and second is :replied(b)
      and a.complaint is some(x)
      and b.complaint is some(y) {
    one.complaint_at(building, x.id) is some(saved)
      and other.complaint_at(building, y.id) is some(twin)
      and saved == Complaint { ..twin, redated_at: saved.redated_at, incident: saved.incident }
  }

  proof_only(agree(first, second, same_report))
}
