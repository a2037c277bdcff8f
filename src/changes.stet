// Every edit to the private tables. Each one refuses, in words, whatever would break a rule.
part of state

// ## People

pub fn State.put_person(edit self, user_id: Str, name: PersonName, address: Str) {
  @names.put(user_id, name)
  @addresses.put(user_id, address_key(address))
}

pub fn State.remove_person(edit self, user_id: Str) {
  @names.remove(user_id)
  @addresses.remove(user_id)
}

// ## Courses
// These take a Staff, which only an export for the office is given.

// Returns the new course's id.
pub fn State.add_course(edit self, _: Staff, edit tx: Tx, entered: Course) -> Text {
  owner = address_key(entered.instructor.email)
  @check_not_own(tx.user_id, owner)
  id = tx.new_id()
  @check_not_repeated(id, entered)
  @courses.insert(id, Record { owner, course: entered })
  id
}

pub fn State.correct_course(edit self, staff: Staff, tx: Tx, id: Str, corrected: Course) {
  _ = @course_to_manage(staff, tx.user_id, id)
  owner = address_key(corrected.instructor.email)
  @check_not_own(tx.user_id, owner)
  @check_not_repeated(id, corrected)
  @courses.put(id, Record { owner, course: corrected })
}

pub fn State.delete_course(edit self, staff: Staff, tx: Tx, id: Str) {
  _ = @course_to_manage(staff, tx.user_id, id)
  @courses.remove(id)
}

fn State.check_not_repeated(self, id: Str, entered: Course) {
  if @courses.find(it => it.class, entered.class_key()) is some((other_id, _)) and other_id != id {
    fail calls.invalid(
      "{entered.code} has already been entered for {entered.term.label()}.",
      field: "code",
    )
  }
}
