// What an instructor is shown about their courses. The office can open the same reports.
import server/backend { User }
import ../share/course { Course, Profile }
import ../share/grouping { Breadth }
import ../share/ratings { Question, Score }
import ./challenges { Case }
import ./comparison { Group, Peer }
import ./standing { Standing }
import ./state { State }

// A course has a standing on every question, or on none.
pub data QuestionResult { key question: Question, score: Score, standing: Standing? }

pub data Summary {
  key id: Text,
  course: Course,
  breadth: Breadth?,
  overall: QuestionResult,
  latest_case: Case?,
}

// The user's own courses, with the latest term first.
export query mine(user: User, db: State) -> List<Summary> {
  viewer = db.viewer(user)
  others = db.peers_of(viewer.address)
  var summaries = List<Summary>()
  for (id, record) in db.own_courses(viewer) {
    group = comparison.choose_group(record.course.profile, others)
    overall = result_for(:overall, record.course, group)
    latest_case = challenges.cases_for(db, viewer, record).first()
    summaries.push(Summary {
      id,
      course: record.course,
      breadth: group?.breadth,
      overall,
      latest_case,
    })
  }

  summaries.sorted_by(it => (-it.course.term.number(), it.course.code[..]))
}

// How many of other instructors' courses were found at one breadth.
pub data Attempt { key breadth: Breadth, matches: Int }

pub data Report {
  id: Text,
  course: Course,
  breadth: Breadth?,
  attempts: List<Attempt>,
  results: List<QuestionResult>,
  cases: List<Case>,
  is_own: Bool,
  may_manage: Bool,
}

export query one(user: User, db: State, id: Text) -> Report {
  viewer = db.viewer(user)
  record = db.course(viewer, id)
  others = db.peers_of(record.owner)
  group = comparison.choose_group(record.course.profile, others)
  Report {
    id,
    course: record.course,
    breadth: group?.breadth,
    attempts: attempts(record.course.profile, others, group?.breadth),
    results: Question.all.map(question => result_for(question, record.course, group)),
    cases: challenges.cases_for(db, viewer, record),
    is_own: viewer.teaches(record),
    may_manage: viewer.may_manage(record),
  }
}

fn result_for(question: Question, own: Course, group: Group?) -> QuestionResult {
  score = own.ratings.tally(question).score()
  found = group else return QuestionResult { question, score, standing: none }
  scores = found.peers.map(peer => peer.ratings.tally(question).score())
  QuestionResult { question, score, standing: standing.among(score, scores) }
}

// Each breadth that was tried, up to the one that was chosen.
fn attempts(profile: Profile, others: [Peer], chosen: Breadth?) -> List<Attempt> {
  var tried = List<Attempt>()
  for breadth in Breadth.all {
    tried.push(Attempt { breadth, matches: comparison.matches(profile, breadth, others).size })
    if chosen == breadth { break }
  }

  tried
}
