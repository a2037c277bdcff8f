// The office's lists of the open challenges, and of those that it has decided.
import fields
import server/backend { Staff, User }
import ../share/challenge { Verdict }
import ../share/course { Course }
import ./challenges { Case }
import ./state { State }

pub data OpenChallenge { course_id: Text, course: Course, case: Case, may_rule: Bool }

// The one that has waited longest comes first.
export query waiting(staff: Staff, db: State) -> List<OpenChallenge> {
  viewer = db.viewer(User.of_staff(staff))
  db.challenged_courses(staff).filter_map(((course_id, record)) => OpenChallenge {
    course_id,
    course: record.course,
    case: challenges.open_case(try record.open),
    may_rule: viewer.may_manage(record),
  })
}

export query waiting_count(staff: Staff, db: State) -> Int { db.challenged_courses(staff).size }

pub data Decided {
  id: Text,
  course_id: Text,
  class: Text,
  request: Text,
  verdict: Verdict,
  is_since_changed: Bool,
  reason: Text,
  analyst: Text,
  ruled_at: Moment,
}

pub Decided is fields.Fields

// These are made from the cards on the office's reports, so that the two agree.
export query decided(staff: Staff, db: State) -> List<Decided> {
  viewer = db.viewer(User.of_staff(staff))
  db.all_courses(staff).flat_map(((id, record)) => {
    oldest_first = challenges.cases_for(db.names, viewer, record).reversed()
    oldest_first.filter_map(case => describe(id, record.course, case))
  })
}

// Returns none for a challenge that's still open.
fn describe(course_id: Str, ruled_on: Course, case: Case) -> Decided? {
  decision = try case.decision
  Decided {
    id: case.id,
    course_id,
    class: ruled_on.class_label(),
    request: case.described.changes_to(case.proposed),
    verdict: decision.verdict,
    is_since_changed: decision.changed_to is not none,
    reason: decision.reason,
    analyst: decision.analyst,
    ruled_at: decision.ruled_at,
  }
}
