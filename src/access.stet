// Who may see and do what. Queries and mutations get their rows from these functions, and don't
// test the caller themselves.
part of state

// The person who is calling. Only this module can make one, so nobody can ask as someone else.
pub check Viewer { address: Text, pub readonly is_analyst: Bool }

pub fn State.viewer(self, user: User) -> Viewer {
  Viewer { address: @address_of(user.id), is_analyst: user.role >= Role.analyst.rank() }
}

// A change that nobody is signed in for gets "", which is no course's owner.
fn State.address_of(self, user_id: Str) -> Text { @addresses.get(user_id) else "" }

// The courses that the viewer teaches, each with its id.
pub fn State.own_courses(self, viewer: Viewer) -> List<(Text, Record)> {
  claim every entry in result { entry.1.owner == viewer.address }

  @courses.all_with_key(it => it.owner, viewer.address).to_list()
}

// An analyst who also teaches has no say over their own courses.
fn State.check_not_own(self, tx: Tx, owner: Str) {
  if owner == @address_of(tx.user_id) {
    fail calls.forbidden("You teach this course, so another analyst has to do that.")
  }
}
