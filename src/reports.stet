// What an instructor is shown about their courses.
import server/backend { User }
import ../share/course { Course }
import ./state { State }

pub data Summary { key id: Text, course: Course }

// The user's own courses, with the latest term first.
export query mine(user: User, db: State) -> List<Summary> {
  summaries =
    db.own_courses(db.viewer(user)).map(((id, record)) => Summary { id, course: record.course })
  summaries.sorted_by(it => (-it.course.term.number(), it.course.code[..]))
}
