// The rules that every change has to pass, whichever route or job made it. A change that breaks one
// saves nothing.
part of state

fn check_rules(before: State, after: State, edit tx: Tx) {
  State { buildings, plans } = after  // A new table won't compile until it's listed here.

  keeps_superintendent = buildings.all_changes(before.buildings, (_, was, now) => {
    now?.superintendent == some(was?.superintendent else tx.user_id)
  })

  tx.guard_rule("a building stays with the superintendent who added it", keeps_superintendent)

  own_plan =
    plans.all_changes(before.plans, (building, _, _) => after.is_run_by(building, tx.user_id))
  tx.guard_rule("only its superintendent changes a building's plan", own_plan)
}

fn State.is_run_by(self, building: Str, user_id: Str) -> Bool {
  @buildings.get(building) is some(row) and row.superintendent == user_id
}
