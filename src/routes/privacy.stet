// Proves that a tenant's replies show nothing of their neighbors but the guidance. Each function
// makes one route's reply in two worlds, which share only that tenant's own tenancies and
// complaints, and returns true if the replies agree. Nothing calls them. Add one for each new route
// for tenants.
import error
import server/http { SignedIn }
import ../state/state { State }
import ./complaints { ComplaintView }
import ./volunteers { HomeView }

// A refusal could give something away too.
type Outcome<T> = replied(T) | refused(error.Error)

fn outcome<T>(reply: fn() -> T fails error.Error) -> Outcome<T> {
  :replied(reply() catch refusal { return :refused(refusal) })
}

// They may differ in the verdict, and in which question is asked.
spec fn same_complaint(first: ComplaintView, second: ComplaintView) -> Bool {
  first == ComplaintView { ..second, verdict: first.verdict, question: first.question }
    and if first.question?.check == second.question?.check { first.question == second.question }
}

// They may differ in which tap is to be tried, if the tenant volunteered.
spec fn same_home(first: HomeView, second: HomeView) -> Bool {
  first == HomeView { ..second, please_try: first.please_try }
    and if not first.is_volunteer or first.please_try?.service == second.please_try?.service {
      first.please_try == second.please_try
    }
}

pub fn complaint_hides_neighbors(
  one: State,
  other: State,
  caller: SignedIn<Text>,
  building: Str,
  id: Str,
  now: Moment,
) -> ProofOnly<Bool> fails nothing {
  claim result

  first = outcome(() => complaints.complaint_reply(one, caller, building, id, now))
  second = outcome(() => complaints.complaint_reply(other, caller, building, id, now))
  proof_only(
    not one.has_same_rows_of(other, caller.id) or match (first, second) {
      (:replied(a), :replied(b)) => same_complaint(a, b)
      else => identical(first, second)
    }
  )
}

pub fn home_hides_neighbors(
  one: State,
  other: State,
  caller: SignedIn<Text>,
  building: Str,
  now: Moment,
) -> ProofOnly<Bool> fails nothing {
  claim result

  first = outcome(() => volunteers.home_reply(one, caller, building, now))
  second = outcome(() => volunteers.home_reply(other, caller, building, now))
  proof_only(
    not one.has_same_rows_of(other, caller.id) or match (first, second) {
      (:replied(a), :replied(b)) => same_home(a, b)
      else => identical(first, second)
    }
  )
}
