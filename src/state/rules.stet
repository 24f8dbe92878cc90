// The rules that every change has to pass, whichever route or job made it. A change that breaks one
// saves nothing.
part of state

fn check_rules(before: State, after: State, edit tx: Tx) {
  State { buildings } = after  // A new table won't compile until it's listed here.

  keeps_superintendent = buildings.all_changes(before.buildings, (_, was, now) => {
    now?.superintendent == some(was?.superintendent else tx.user_id)
  })

  tx.guard_rule("a building stays with the superintendent who added it", keeps_superintendent)
}
