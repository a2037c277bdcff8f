// The research office enters and corrects courses.
import calls { Edit, Seen }
import text_search
import server/backend { Staff, Tx }
import ../share/course { Course, Instructor }
import ../share/occasion { Occasion }
import ./confirming
import ./state { State }

// Returns the new course's id.
export mutation add(staff: Staff, edit db: State, edit tx: Tx, entered: Course) -> Text {
  db.add_course(staff, edit tx, entered)
}

export query to_edit(staff: Staff, db: State, id: Text) -> Course {
  db.course_to_manage(staff, staff.id, id).course
}

export mutation update(
  staff: Staff,
  edit db: State,
  edit tx: Tx,
  id: Text,
  change: Edit<Course>,
  _occasion: Occasion = "",
) -> Course {
  corrected = change.over(db.course_to_manage(staff, tx.user_id, id).course)
  db.correct_course(staff, tx, id, corrected)
  corrected
}

export mutation delete(
  staff: Staff,
  edit db: State,
  edit tx: Tx,
  id: Text,
  seen: Seen<Course>,
  known: Course?,
) {
  confirming.check(seen, known, db.course_to_manage(staff, tx.user_id, id).course)
  db.delete_course(staff, tx, id)
}

const max_suggestions = 8

// Instructors who already have a course. Picking one avoids a misspelled address, which would count
// as another person.
export query suggest_instructors(staff: Staff, db: State, typed: Text) -> List<Instructor> {
  var by_owner = Map<Text, Instructor>()
  for (_, record) in reverse db.all_courses(staff) {
    known = record.course.instructor
    if text_search.contains(known.name, typed.trim()) {
      _ = by_owner.get_or_insert(record.owner, known)
    }

    if by_owner.size == max_suggestions { break }
  }

  by_owner.values()
}
