// The rules that every change has to pass, whichever route or job made it. A change that breaks one
// saves nothing.
part of state

pub State is saved_state.Stored {
  keeps_members = true

  fn rules(before: State, after: State, edit tx: Tx) {
    // A new table won't compile until it's listed here.
    State { buildings, plans, invitations, tenancies, working, complaints, incidents: _ } = after

    keeps_superintendent = buildings.all_changes(before.buildings, (_, was, now) => {
      now?.superintendent == some(was?.superintendent else tx.user_id)
    })

    tx.guard_rule("a building stays with the superintendent who added it", keeps_superintendent)

    own_plan =
      plans.all_changes(before.plans, (building, _, _) => after.is_run_by(building, tx.user_id))
    tx.guard_rule("only its superintendent changes a building's plan", own_plan)

    own_invitations = invitations.all_changes(before.invitations, (home, _, now) => {
      now is none or after.is_run_by(home.0, tx.user_id)
    })

    tx.guard_rule("only its superintendent invites a building's tenants", own_invitations)

    was_invited = tenancies.all_changes(before.tenancies, (home, was, now) => {
      match (was?.user_id, now?.user_id) {
        (none, some(user_id)) =>
          user_id == tx.user_id and before.invitations.has(home) and not invitations.has(home)
        (some(_), none) => after.is_run_by(home.0, tx.user_id)
        (old_id, new_id) => old_id == new_id
      }
    })

    tx.guard_rule("a tenant uses up an invitation, and stays until they're removed", was_invited)

    own_reports = working.all_changes(before.working, ((building, apartment, _), _, _) => {
      after.is_home_of(building, apartment, tx.user_id)
    })

    own_complaints = complaints.all_changes(before.complaints, (key, was, now) => {
      complaint = now else return true
      was?.words() == some(complaint.words())
        or (complaint.tenant == tx.user_id
          and after.is_home_of(key.0, complaint.apartment, tx.user_id))
    })

    tx.guard_rule("only its tenant speaks for an apartment", own_reports and own_complaints)

    none_lost = complaints.all_changes(before.complaints, (_, _, now) => now is not none)
    kept_none_lost = tx.keeps_rule("a complaint is never removed", none_lost)
    proved require kept_none_lost
  }
}

fn State.is_run_by(self, building: Str, user_id: Str) -> Bool {
  @buildings.get(building) is some(row) and row.superintendent == user_id
}

fn State.is_home_of(self, building: Str, apartment: Str, user_id: Str) -> Bool {
  @tenancies.get((building, apartment)) is some(tenancy) and tenancy.user_id == user_id
}

// The complaint without the fields that others may change.
fn Complaint.words(self) -> Complaint { Complaint { ..self, status: :open, incident: "" } }
