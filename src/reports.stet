// What an instructor is shown about their courses. The office can open the same reports.
part proofs/reports

import server/backend { User }
import ../share/course { Course, Profile }
import ../share/grouping { Breadth }
import ../share/ratings { Question, Score }
import ./brief
import ./challenges { Case }
import ./comparison { Group, Peer }
import ./records { Record }
import ./standing { Standing }
import ./state { Names, State, Viewer }

// A course has a standing on every question, or on none.
pub data QuestionResult { key question: Question, score: Score, standing: Standing? }

pub data Summary {
  key id: Text,
  course: Course,
  breadth: Breadth?,
  overall: QuestionResult,
  latest_case: Case?,
}

// The user's own released courses, with the latest term first.
export query mine(user: User, db: State) -> List<Summary> {
  // It has each of their courses once, and compares each as the brief says.
  spec own = db.shown_to(db.saved_address(user.id))
  claim succeeds and is_permutation(result.map(it => it.id), own.map(entry => entry.0))
  claim succeeds and every summary in result {
    db.saved_course(summary.id) is some(record) and is_summary(summary, db, record)
  }

  // Nobody is ranked among a handful, where it would be easy to guess whose each result is.
  claim succeeds and every summary in result { hides_in_a_crowd(summary.overall) }

  viewer = db.viewer(user)
  others = db.peers_of(viewer.address)
  summaries = summarize_all(db.names, viewer, db.own_courses(viewer), others)
  prove summaries.map(it => it.id) == own.map(entry => entry.0)
  prove every (_, record) in own { are_peers(others, db, record) }
  summaries.sorted_by(it => (-it.course.term.number(), it.course.code[..]))
}

// This isn't given the State, which is how privacy.stet knows that it reads no other course.
pub fn summarize_all(
  names: Names,
  viewer: Viewer,
  own: [(Text, Record)],
  others: [Peer],
) -> List<Summary> {
  claim result.size == own.size
  claim every i, it in result { it.id == own[i].0 and summarizes(it, own[i].1, others) }
  claim every i, it in result {
    it.latest_case == challenges.cases_for(names, viewer, own[i].1).first()
  }

  var summaries = List<Summary>()
  for (id, record) in own { summaries.push(summarize(names, viewer, id, record, others)) }
  summaries
}

fn summarize(names: Names, viewer: Viewer, id: Str, record: Record, others: [Peer]) -> Summary {
  claim result.id == id and summarizes(result, record, others)

  group = comparison.choose_group(record.course.profile, others)
  overall = result_for(:overall, record.course, group)
  summary = Summary {
    id,
    course: record.course,
    breadth: group?.breadth,
    overall,
    latest_case: challenges.cases_for(names, viewer, record).first(),
  }

  prove every db: State {
    if are_peers(others, db, record) { is_summary(summary, db, record) }
  } by {
    choice_agrees(others, db, record, group)
    scores_agree(group, db, record)
  }

  summary
}

// How many of other instructors' courses were found at one breadth.
pub data Attempt { key breadth: Breadth, matches: Int }

pub data Report {
  id: Text,
  course: Course,
  is_released: Bool,
  breadth: Breadth?,
  attempts: List<Attempt>,
  results: List<QuestionResult>,
  cases: List<Case>,
  is_own: Bool,
  may_manage: Bool,
}

export query one(user: User, db: State, id: Text) -> Report {
  // It opens for the office, and for its instructor once it's released, and follows the brief.
  claim succeeds
    == (db.saved_course(id) is some(record)
      and (user.role >= 1
        or (record.owner == db.saved_address(user.id) and db.saved_as_released(id))))
  claim if succeeds {
    result.id == id and db.saved_course(id) is some(record) and is_report(result, db, record)
  }

  claim if succeeds {
    every shown in result.results { hides_in_a_crowd(shown) }
  }

  // It never shows an upheld change as standing when the office has undone it.
  claim if succeeds {
    db.saved_course(id) is some(record)
      and challenges.own_up(result.cases, record, db.saved_address(user.id), user.role >= 1)
  }

  viewer = db.viewer(user)
  record = db.course(viewer, id)
  others = db.peers_of(record.owner)
  group = comparison.choose_group(record.course.profile, others)
  proof choice_agrees(others, db, record, group)
  proof scores_agree(group, db, record)
  prove every it: Breadth {
    alike(others, record.course.profile, it).size == brief.group(db, record, it).size
  } by {
    groups_agree(others, db, record, it)
  }

  Report {
    id,
    course: record.course,
    is_released: db.is_released(id),
    breadth: group?.breadth,
    attempts: attempts(record.course.profile, others, group?.breadth),
    results: Question.all.map(question => result_for(question, record.course, group)),
    cases: challenges.cases_for(db.names, viewer, record),
    is_own: viewer.teaches(record),
    may_manage: viewer.may_manage(record),
  }
}

fn result_for(question: Question, own: Course, group: Group?) -> QuestionResult {
  claim result.question == question and result.score == brief.score(own.ratings, question)
  claim match group {
    none => result.standing is none
    some(found) => result.standing is some(shown)
      and shown.places(result.score, found.peers.map(peer => brief.score(peer.ratings, question)))
  }

  score = own.ratings.tally(question).score()
  found = group else return QuestionResult { question, score, standing: none }
  scores = found.peers.map(peer => peer.ratings.tally(question).score())
  QuestionResult { question, score, standing: standing.among(score, scores) }
}

// Each breadth that was tried, up to the one that was chosen.
fn attempts(profile: Profile, others: [Peer], chosen: Breadth?) -> List<Attempt> {
  claim result.map(it => it.breadth) == breadths_tried(chosen)
  claim every it in result { it.matches == alike(others, profile, it.breadth).size }

  var tried = List<Attempt>()
  for breadth in Breadth.all {
    tried.push(Attempt { breadth, matches: comparison.matches(profile, breadth, others).size })
    if chosen == breadth { break }
  }

  tried
}

// ## What's claimed of the replies

spec fn is_summary(shown: Summary, db: State, own: Record) -> Bool {
  shown.course == own.course
    and shown.breadth == brief.breadth(db, own)
    and is_result(shown.overall, db, own, :overall)
}

spec fn is_report(shown: Report, db: State, own: Record) -> Bool {
  shown.course == own.course
    and shown.breadth == brief.breadth(db, own)
    and shown.results.size == Question.all.size
    and (every i, it in shown.results { is_result(it, db, own, Question.all[i]) })
    and shown.attempts.map(it => it.breadth) == breadths_tried(shown.breadth)
    and (every it in shown.attempts { it.matches == brief.group(db, own, it.breadth).size })
}

spec fn is_result(shown: QuestionResult, db: State, own: Record, question: Question) -> Bool {
  shown.question == question
    and shown.score == brief.score(own.course.ratings, question)
    and brief.is_standing(shown.standing, db, own, question)
}

spec fn breadths_tried(chosen: Breadth?) -> List<Breadth> {
  match chosen {
    some(:exact) => [:exact]
    some(:any_level) => [:exact, :any_level]
    some(:any_level_or_size) | none => [:exact, :any_level, :any_level_or_size]
  }
}

spec fn hides_in_a_crowd(shown: QuestionResult) -> Bool {
  if shown.standing is some(found) { found.group_size >= 5 }
}
