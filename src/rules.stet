// The rules that every change has to follow, whichever mutation makes it. If one is broken, nothing
// is saved.
part of state

pub State is saved_state.Stored {
  keeps_members = true
  keeps_jobs = true
  staff_role = Role.analyst.rank()  // The lowest rank for an export that takes `Staff`.

  fn rules(before: State, after: State, edit tx: Tx) {
    State { names, addresses, courses } = after
    caller = before.address_of(tx.user_id)
    is_analyst = tx.role >= Role.analyst.rank()

    only_own_name = names.all_changes(before.names, (id, _, _) => id == tx.user_id)
    tx.guard_rule("only the office sets someone else's name", only_own_name or is_analyst)

    matches_account = addresses.all_changes(before.addresses, (id, _, address) => {
      address == tx.members.get(id).map(member => address_key(member.name))
    })

    tx.guard_rule("a person's address is the one that they sign in with", matches_account)

    only_office = is_analyst or courses.all_changes(before.courses, (_, was, now) => was == now)
    kept_office = tx.keeps_rule("only the office changes a course", only_office)
    proved require kept_office

    not_own = courses.all_changes(before.courses, (_, was, now) => {
      was == now or (was?.owner != caller and now?.owner != caller)
    })

    kept_not_own = tx.keeps_rule("nobody changes a course that they teach", not_own)
    proved require kept_not_own
  }
}
