// The office's lists of the challenges that are waiting, and of those that it has decided.
import fields
import server/backend { Staff, User }
import ../share/challenge { Verdict }
import ../share/course { Course }
import ./account
import ./challenges { Case }
import ./records { Ruling }
import ./state { State }

pub data Waiting { course_id: Text, course: Course, case: Case, may_rule: Bool }

// The one that has waited longest comes first.
export query waiting(staff: Staff, db: State) -> List<Waiting> {
  viewer = db.viewer(User.of_staff(staff))
  db.challenged_courses(staff).filter_map(((course_id, record)) => Waiting {
    course_id,
    course: record.course,
    case: challenges.open_case(try record.open),
    may_rule: viewer.may_manage(record),
  })
}

export query waiting_count(staff: Staff, db: State) -> Int { db.challenged_courses(staff).size }

pub data Decided {
  id: Text,
  course_id: Text,
  class: Text,
  request: Text,
  verdict: Verdict,
  reason: Text,
  analyst: Text,
  ruled_at: Moment,
}

pub Decided is fields.Fields

export query decided(staff: Staff, db: State) -> List<Decided> {
  db.all_courses(staff).flat_map(((id, record)) => {
    record.rulings.map(ruling => describe(db, id, record.course, ruling))
  })
}

fn describe(db: State, course_id: Str, ruled_on: Course, ruling: Ruling) -> Decided {
  Decided {
    id: ruling.challenge.id,
    course_id,
    class: ruled_on.class_label(),
    request: ruling.challenge.described.changes_to(ruling.challenge.proposed),
    verdict: ruling.verdict,
    reason: ruling.reason,
    analyst: account.name_of(db.names, ruling.analyst_id),
    ruled_at: ruling.ruled_at,
  }
}
