// The office enters many courses at once. An import only adds, so it can't undo a correction or a
// ruling.
import server/backend { Staff, Tx, User }
import ../share/course { Class, Course }
import ../share/occasion { Occasion }
import ./records { Record }
import ./state { State, Viewer }

// What an import would make of one course. Only one that's ready can be added.
pub type Outcome = ready | already_entered | entered_differently | repeated | own

// Gives each course's outcome, in order. `unreadable` has the classes of the file's other rows,
// since a course is still repeated if its second row has a mistake.
export query preview(
  staff: Staff,
  db: State,
  found: List<Course>,
  unreadable: List<Class> = [],
) -> List<Outcome> {
  viewer = db.viewer(User.of_staff(staff))
  var copies = Map<(Int, Text), Int>()
  for entered in found { copies.get_or_insert(entered.class_key(), 0) += 1 }
  for class in unreadable { copies.get_or_insert(class.key(), 0) += 1 }
  found.map(entered => {
    if copies.get(entered.class_key()) != 1 { return Outcome.repeated }
    outcome(viewer, entered, db.same_class(staff, entered))
  })
}

fn outcome(viewer: Viewer, entered: Course, saved: Course?) -> Outcome {
  if saved == entered { return :already_entered }
  if saved is not none { return :entered_differently }
  if viewer.may_manage(Record(entered)) { :ready } else { :own }
}

// Adds all of them, or none if any is refused.
export mutation add_all(
  staff: Staff,
  edit db: State,
  edit tx: Tx,
  ready: List<Course>,
  _occasion: Occasion = "",
) {
  for entered in ready { _ = db.add_course(staff, edit tx, entered) }
}
