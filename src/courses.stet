// The research office enters and corrects courses.
import server/backend { Staff, Tx }
import ../share/course { Course }
import ./state { State }

// Returns the new course's id.
export mutation add(staff: Staff, edit db: State, edit tx: Tx, entered: Course) -> Text {
  db.add_course(staff, edit tx, entered)
}
