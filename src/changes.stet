// Every edit to the private tables. Each one refuses, in words, whatever would break a rule.
part of state

// ## People

pub fn State.put_person(edit self, user_id: Str, name: PersonName, address: Str) {
  @names.put(user_id, name)
  @addresses.put(user_id, address_key(address))
}

pub fn State.remove_person(edit self, user_id: Str) {
  @names.remove(user_id)
  @addresses.remove(user_id)
}

// ## Courses
// These take a Staff, which only an export for the office is given.

// Returns the new course's id.
pub fn State.add_course(edit self, _: Staff, edit tx: Tx, entered: Course) -> Text {
  owner = address_key(entered.instructor.email)
  @check_not_own(tx, owner)
  id = tx.new_id()
  @check_not_repeated(id, entered)
  @courses.insert(id, Record { owner, course: entered })
  id
}

fn State.check_not_repeated(self, id: Str, entered: Course) {
  if @courses.find(it => it.class, entered.class_key()) is some((other_id, _)) and other_id != id {
    fail calls.invalid(
      "{entered.code} has already been entered for {entered.term.label()}.",
      field: "code",
    )
  }
}
