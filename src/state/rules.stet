// The rules that every change has to pass, whichever route or job made it. A change that breaks one
// saves nothing.
part of state

fn check_rules(before: State, after: State, edit tx: Tx) {
  // A new table won't compile until it's listed here.
  State { buildings, plans, invitations, tenancies } = after

  keeps_superintendent = buildings.all_changes(before.buildings, (_, was, now) => {
    now?.superintendent == some(was?.superintendent else tx.user_id)
  })

  tx.guard_rule("a building stays with the superintendent who added it", keeps_superintendent)

  own_plan =
    plans.all_changes(before.plans, (building, _, _) => after.is_run_by(building, tx.user_id))
  tx.guard_rule("only its superintendent changes a building's plan", own_plan)

  own_invitations = invitations.all_changes(before.invitations, (home, _, now) => {
    now is none or after.is_run_by(home.0, tx.user_id)
  })

  tx.guard_rule("only its superintendent invites a building's tenants", own_invitations)

  was_invited = tenancies.all_changes(before.tenancies, (home, was, now) => {
    match (was?.user_id, now?.user_id) {
      (none, some(user_id)) =>
        user_id == tx.user_id and before.invitations.has(home) and not invitations.has(home)
      (some(_), none) => after.is_run_by(home.0, tx.user_id)
      (old_id, new_id) => old_id == new_id
    }
  })

  tx.guard_rule("a tenant uses up an invitation, and stays until they're removed", was_invited)
}

fn State.is_run_by(self, building: Str, user_id: Str) -> Bool {
  @buildings.get(building) is some(row) and row.superintendent == user_id
}
