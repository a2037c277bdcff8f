// What an instructor is shown about their courses. The office can open the same reports.
part proofs/reports

import server/backend { User }
import ../share/course { Course, Profile, Term }
import ../share/grouping { Breadth }
import ../share/ratings { Question, Score }
import ./brief
import ./challenges { Case }
import ./comparison { Group, Peer }
import ./records { Record, Released }
import ./standing { Standing }
import ./state { Names, State, Viewer }

// A course has a standing on every question, or on none.
pub data QuestionResult { key question: Question, score: Score, standing: Standing? }

pub data Summary {
  key id: Text,
  course: Course,
  breadth: Breadth?,
  overall: QuestionResult,
  latest_case: Case?,
}

// The user's own released courses, with the latest term first.
export query mine(user: User, db: State) -> List<Summary> {
  // It has each of their courses once, and compares each as the brief says.
  spec own = db.shown_to(db.saved_address(user.id))
  claim succeeds and is_permutation(result.map(it => it.id), own.map(entry => entry.0))
  claim succeeds and every summary in result {
    db.saved_course(summary.id) is some(record)
      and is_summary(summary, brief.released_up_to(db, record.course.term), record)
  }

  // Nobody is ranked among a handful, where it would be easy to guess whose each result is.
  claim succeeds and every summary in result { hides_in_a_crowd(summary.overall) }

  viewer = db.viewer(user)
  summaries = summarize_all(db, viewer, db.own_courses(viewer))
  summaries.sorted_by(it => (-it.course.term.number(), it.course.code[..]))
}

// `own` are released courses that the viewer teaches.
pub fn summarize_all(db: State, viewer: Viewer, own: [(Text, Record)]) -> List<Summary> {
  proved require every entry in own { entry.1.owner == viewer.address }
  claim result.size == own.size
  claim every i, it in result {
    it.id == own[i].0 and is_summary(it, brief.released_up_to(db, own[i].1.course.term), own[i].1)
  }

  claim every i, it in result {
    it.latest_case == challenges.cases_for(db.names, viewer, own[i].1).first()
  }

  released = db.released_pool()

  // A term's courses are mostly entered together, so they can share one search for their peers.
  var summaries = List<Summary>(), term: Term? = none, others = List<Peer>()
  for (id, record) in own {
    invariant if term is some(it) { others == released.peers_of(viewer.address, it) }

    if term != record.course.term {
      term = record.course.term
      others = released.peers_of(viewer.address, record.course.term)
    }

    summaries.push(summarize(db.names, viewer, id, record, others))
  }

  summaries
}

fn summarize(names: Names, viewer: Viewer, id: Str, record: Record, others: [Peer]) -> Summary {
  claim result.id == id and summarizes(result, record, others)

  group = comparison.choose_group(record.course.profile, others)
  overall = result_for(:overall, record.course, group)
  summary = Summary {
    id,
    course: record.course,
    breadth: group?.breadth,
    overall,
    latest_case: challenges.cases_for(names, viewer, record).first(),
  }

  prove every pool: List<Released> {
    if are_peers(others, pool, record) { is_summary(summary, pool, record) }
  } by {
    choice_agrees(others, pool, record, group)
    scores_agree(group, pool, record)
  }

  summary
}

// How many of other instructors' courses were found at one breadth.
pub data Attempt { key breadth: Breadth, matches: Int }

pub data Report {
  id: Text,
  course: Course,
  is_released: Bool,

  // This is none if it's unreleased, or if all that it's compared with is from an earlier build.
  released_at: Moment?,
  breadth: Breadth?,
  attempts: List<Attempt>,
  results: List<QuestionResult>,
  cases: List<Case>,
  is_own: Bool,
  may_manage: Bool,
}

export query one(user: User, db: State, id: Text) -> Report {
  // It opens for the office, and for its instructor once it's released, and follows the brief.
  claim succeeds
    == (db.saved_course(id) is some(record)
      and (user.role >= 1
        or (record.owner == db.saved_address(user.id) and db.saved_as_released(id))))
  claim if succeeds {
    result.id == id
      and db.saved_course(id) is some(record)
      and is_report(result, brief.pool_for(db, id, record.course.term), record)
  }

  claim if succeeds {
    result.is_released == db.saved_as_released(id)
      and if result.is_released {
        brief.is_release_date(result.released_at, db, result.course.term)
      } else {
        result.released_at is none
      }
  }

  claim if succeeds {
    every shown in result.results { hides_in_a_crowd(shown) }
  }

  // It never shows an upheld change as standing when the office has undone it.
  claim if succeeds {
    db.saved_course(id) is some(record)
      and challenges.own_up(result.cases, record, db.saved_address(user.id), user.role >= 1)
  }

  viewer = db.viewer(user)
  record = db.course(viewer, id)
  (term, is_released) = (record.course.term, db.is_released(id))
  drawn_from = if is_released { db.released_pool() } else { db.pool_if_released(viewer, term) }
  others = drawn_from.peers_of(record.owner, term)
  spec pool = brief.pool_for(db, id, term)
  group = comparison.choose_group(record.course.profile, others)
  proof choice_agrees(others, pool, record, group)
  proof scores_agree(group, pool, record)
  prove every it: Breadth {
    alike(others, record.course.profile, it).size == brief.group(pool, record, it).size
  } by {
    groups_agree(others, pool, record, it)
  }

  Report {
    id,
    course: record.course,
    is_released,
    released_at: if is_released { db.released_at(term) } else { none },
    breadth: group?.breadth,
    attempts: attempts(record.course.profile, others, group?.breadth),
    results: Question.all.map(question => result_for(question, record.course, group)),
    cases: challenges.cases_for(db.names, viewer, record),
    is_own: viewer.teaches(record),
    may_manage: viewer.may_manage(record),
  }
}

fn result_for(question: Question, own: Course, group: Group?) -> QuestionResult {
  claim result.question == question and result.score == brief.score(own.ratings, question)
  claim match group {
    none => result.standing is none
    some(found) => result.standing is some(shown)
      and shown.places(result.score, found.peers.map(peer => brief.score(peer.ratings, question)))
  }

  score = own.ratings.tally(question).score()
  found = group else return QuestionResult { question, score, standing: none }
  scores = found.peers.map(peer => peer.ratings.tally(question).score())
  QuestionResult { question, score, standing: standing.among(score, scores) }
}

// Each breadth that was tried, up to the one that was chosen.
fn attempts(profile: Profile, others: [Peer], chosen: Breadth?) -> List<Attempt> {
  claim result.map(it => it.breadth) == breadths_tried(chosen)
  claim every it in result { it.matches == alike(others, profile, it.breadth).size }

  var tried = List<Attempt>()
  for breadth in Breadth.all {
    tried.push(Attempt { breadth, matches: comparison.matches(profile, breadth, others).size })
    if chosen == breadth { break }
  }

  tried
}

// ## What's claimed of the replies

spec fn is_summary(shown: Summary, pool: [Released], own: Record) -> Bool {
  shown.course == own.course
    and shown.breadth == brief.breadth(pool, own)
    and is_result(shown.overall, pool, own, :overall)
}

spec fn is_report(shown: Report, pool: [Released], own: Record) -> Bool {
  shown.course == own.course
    and shown.breadth == brief.breadth(pool, own)
    and shown.results.size == Question.all.size
    and (every i, it in shown.results { is_result(it, pool, own, Question.all[i]) })
    and shown.attempts.map(it => it.breadth) == breadths_tried(shown.breadth)
    and (every it in shown.attempts { it.matches == brief.group(pool, own, it.breadth).size })
}

spec fn is_result(
  shown: QuestionResult,
  pool: [Released],
  own: Record,
  question: Question,
) -> Bool {
  shown.question == question
    and shown.score == brief.score(own.course.ratings, question)
    and brief.is_standing(shown.standing, pool, own, question)
}

spec fn breadths_tried(chosen: Breadth?) -> List<Breadth> {
  match chosen {
    some(:exact) => [:exact]
    some(:any_level) => [:exact, :any_level]
    some(:any_level_or_size) | none => [:exact, :any_level, :any_level_or_size]
  }
}

spec fn hides_in_a_crowd(shown: QuestionResult) -> Bool {
  if shown.standing is some(found) { found.group_size >= 5 }
}
