// Proves that an instructor's reports say nothing of whose the other courses are, and give only
// the gist of their results. Nothing calls this code, and main.stet imports it so that it's proved.
//
// Each section's theorems rest on those of the sections above it.
import server/backend { User }
import ../share/course { Profile, Term }
import ../share/grouping { Breadth }
import ../share/ratings { Question, Ratings, Score }
import ./brief
import ./proofs/rows { is_in_order, same_courses_same_list }
import ./records { Record, Released }
import ./reports
import ./standing { Standing, in_order }
import ./state { State }

// Whether two universities have the same accounts' names, and the same address for this user.
spec fn have_same_accounts(a: State, b: State, user: User) -> Bool {
  a.saved_address(user.id) == b.saved_address(user.id) and identical(a.names, b.names)
}

// The course `id`, if it's this user's and has been released.
spec fn own(db: State, user: User, id: Str) -> Record? {
  record = try db.saved_course(id)
  if record.owner == db.saved_address(user.id) and db.saved_as_released(id) { record } else { none }
}

spec fn all_own(db: State, user: User) -> List<(Text, Record)> {
  db.shown_to(db.saved_address(user.id))
}

spec fn pool(db: State, record: Record) -> List<Released> {
  brief.released_up_to(db, record.course.term)
}

spec fn have_same_date(a: State, b: State, record: Record) -> Bool {
  term = record.course.term
  any at: Moment? {
    brief.is_release_date(at, a, term) and brief.is_release_date(at, b, term)
  }
}

// A refusal could give a secret away too, so it's caught and compared.
type Outcome<T, E> = replied(T) | refused(E)

fn outcome<T, E>(ask: fn() -> T fails E) -> Outcome<T, E> {
  :replied(ask() catch refusal { return :refused(refusal) })
}

// ## Other courses' results

// All that an instructor may be told of their group's scores. The badge follows from the counts.
spec data Gist { lower: Int, same: Int, higher: Int, low: Int, median: Int, high: Int }

spec fn gist(score: Score, others: [Score]) -> Gist {
  size = others.size
  Gist {
    lower: others.count(it => it < score),
    same: others.count(it => it == score),
    higher: others.count(it => it > score),
    low: in_order(others, size / 4),
    median: (in_order(others, (size - 1) / 2) + in_order(others, size / 2) + 1) / 2,
    high: in_order(others, size - 1 - size / 4),
  }
}

spec fn gist_in(db: State, record: Record, breadth: Breadth, question: Question) -> Gist {
  gist(
    brief.score(record.course.ratings, question),
    brief.scores(pool(db, record), record, breadth, question),
  )
}

// Whether a course has groups of the same sizes in two universities, and the same gist from the one
// that's used. Anything else about the other courses may differ.
spec fn has_same_gist(a: State, b: State, record: Record) -> Bool {
  (every it: Breadth {
    brief.group(pool(a, record), record, it).size == brief.group(pool(b, record), record, it).size
  })
    and if brief.breadth(pool(a, record), record) is some(used) {
      every it: Question { gist_in(a, record, used, it) == gist_in(b, record, used, it) }
    }
}

// Whichever report an instructor asks for, they get the same answer in both.
pub fn a_report_tells_only_the_gist(a: State, b: State, user: User, id: Text) -> ProofOnly<Bool>
    fails nothing {
  proved require user.role < 1
    and have_same_accounts(a, b, user)
    and own(a, user, id) == own(b, user, id)
  proved require if own(a, user, id) is some(record) {
    have_same_date(a, b, record) and has_same_gist(a, b, record)
  }

  claim result

  in_a = outcome(() => reports.one(user, a, id))
  in_b = outcome(() => reports.one(user, b, id))
  if in_a is :replied(report_a) and in_b is :replied(report_b) {
    spec record = a.saved_course(id) else never
    prove has_same_gist(a, b, record)
    prove every i, it in report_a.results { identical(it, report_b.results[i]) } by {
      gist_decides_standing(a, b, record, it.question, it.standing, report_b.results[i].standing)
    }
  }

  proof_only(identical(in_a, in_b))
}

// So does the list of their own courses, even if they're an analyst.
pub fn my_courses_tell_only_the_gist(a: State, b: State, user: User) -> ProofOnly<Bool>
    fails nothing {
  proved require have_same_accounts(a, b, user) and all_own(a, user) == all_own(b, user)
  proved require every (_, record) in all_own(a, user) { has_same_gist(a, b, record) }
  claim result

  // The query makes the same summaries in both, before it sorts them.
  viewer = a.viewer(user)
  (own_in_a, own_in_b) = (a.own_courses(viewer), b.own_courses(viewer))
  listed_a = reports.summarize_all(a, viewer, own_in_a)
  listed_b = reports.summarize_all(b, viewer, own_in_b)
  prove every i, it in listed_a { identical(it, listed_b[i]) } by {
    gist_decides_standing(
      a,
      b,
      own_in_a[i].1,
      :overall,
      it.overall.standing,
      listed_b[i].overall.standing,
    )
  }

  in_a = outcome(() => reports.mine(user, a))
  in_b = outcome(() => reports.mine(user, b))
  proof_only(identical(in_a, in_b))
}

proof fn gist_decides_standing(
  a: State,
  b: State,
  record: Record,
  question: Question,
  in_a: Standing?,
  in_b: Standing?,
) {
  require has_same_gist(a, b, record)
  require brief.is_standing(in_a, pool(a, record), record, question)
    and brief.is_standing(in_b, pool(b, record), record, question)
  claim identical(in_a, in_b)
}

// ## Other courses' names

// Whether everyone else's courses, up to this one's term, were released with the same descriptions
// and ratings, and entered in the same order. Their ids, codes, titles, terms, instructors,
// challenges and rulings may all differ. So may whatever has been done to them since, and any
// course that's unreleased or in a later term.
spec fn differ_only_in_secrets(a: State, b: State, record: Record) -> Bool {
  unnamed(pool(a, record), record) == unnamed(pool(b, record), record)
}

spec fn unnamed(counted: [Released], record: Record) -> List<(Profile, Ratings)> {
  counted.filter(it => it.owner != record.owner).map(it => (it.profile, it.ratings))
}

// Whichever report an instructor asks for, they get the same answer in both.
pub fn a_report_names_nobody(a: State, b: State, user: User, id: Text) -> ProofOnly<Bool>
    fails nothing {
  proved require user.role < 1
    and have_same_accounts(a, b, user)
    and own(a, user, id) == own(b, user, id)
  proved require if own(a, user, id) is some(record) {
    have_same_date(a, b, record) and differ_only_in_secrets(a, b, record)
  }

  claim result

  prove if own(a, user, id) is some(record) { has_same_gist(a, b, record) } by {
    if own(a, user, id) is some(record) { secrets_leave_the_gist(a, b, record) }
  }

  a_report_tells_only_the_gist(a, b, user, id)
}

// So does the list of their own courses, even if they're an analyst.
pub fn my_courses_name_nobody(a: State, b: State, user: User) -> ProofOnly<Bool> fails nothing {
  proved require have_same_accounts(a, b, user) and all_own(a, user) == all_own(b, user)
  proved require every (_, record) in all_own(a, user) { differ_only_in_secrets(a, b, record) }
  claim result

  prove every (_, record) in all_own(a, user) { has_same_gist(a, b, record) } by {
    secrets_leave_the_gist(a, b, record)
  }

  my_courses_tell_only_the_gist(a, b, user)
}

proof fn secrets_leave_the_gist(a: State, b: State, record: Record) {
  require differ_only_in_secrets(a, b, record)
  claim has_same_gist(a, b, record)

  prove every it: Breadth {
    results(pool(a, record), record, it) == results(pool(b, record), record, it)
  } by {
    // In each university, a group is decided by the unnamed courses alone.
    group_goes_by_unnamed(pool(a, record), record, it)
    group_goes_by_unnamed(pool(b, record), record, it)
  }

  prove every it: Breadth {
    brief.group(pool(a, record), record, it).size == brief.group(pool(b, record), record, it).size
  }

  prove every it: Breadth {
    every question: Question {
      brief.scores(pool(a, record), record, it, question)
        == brief.scores(pool(b, record), record, it, question)
    }
  }
}

spec fn results(counted: [Released], record: Record, breadth: Breadth) -> List<Ratings> {
  brief.group(counted, record, breadth).map(it => it.ratings)
}

proof fn group_goes_by_unnamed(counted: [Released], record: Record, breadth: Breadth) {
  claim results(counted, record, breadth)
    == unnamed(counted, record)
      .filter(it => brief.are_alike(it.0, record.course.profile, breadth))
      .map(it => it.1)

  if counted.size > 0 {
    group_goes_by_unnamed(counted[..counted.size - 1], record, breadth)
  }
}

// ## What can change a report

// What the course `id` brings to this one's groups. That's nothing if it's unreleased, in a later
// term or the same instructor's. By rules.stet, it can only change in a release of its own term, or
// by moving to or from that instructor.
spec fn brought_by(db: State, id: Str, record: Record) -> (Profile, Ratings)? {
  other = try db.saved_release_of(id)
  if other.owner == record.owner or other.term.number() > record.course.term.number() {
    return none
  }

  (other.profile, other.ratings)
}

// A report stays as it is so long as its own course does, its date does, and each other course
// brings the same.
pub fn a_report_stays_true(a: State, b: State, user: User, id: Text) -> ProofOnly<Bool>
    fails nothing {
  proved require user.role < 1
    and have_same_accounts(a, b, user)
    and own(a, user, id) == own(b, user, id)
  proved require if own(a, user, id) is some(record) {
    have_same_date(a, b, record)
      and every other: Text { brought_by(a, other, record) == brought_by(b, other, record) }
  }

  claim result

  prove if own(a, user, id) is some(record) { differ_only_in_secrets(a, b, record) } by {
    if own(a, user, id) is some(record) { rows_decide_the_pool(a, b, record) }
  }

  a_report_names_nobody(a, b, user, id)
}

spec fn brought(saved: [(Text, Released)], record: Record) -> List<(Text, Profile, Ratings)> {
  saved
    .filter(it => it.1.owner != record.owner and it.1.term.number() <= record.course.term.number())
    .map(it => (it.0, it.1.profile, it.1.ratings))
}

proof fn rows_decide_the_pool(a: State, b: State, record: Record) {
  require every other: Text { brought_by(a, other, record) == brought_by(b, other, record) }
  claim differ_only_in_secrets(a, b, record)

  spec in_a = brought(a.saved_released(), record)
  spec in_b = brought(b.saved_released(), record)
  brought_has_each_row(a, record)
  brought_has_each_row(b, record)
  same_members_sorted(in_a, in_b, (x, y) => x.0 < y.0)
  ids_come_off_last(a.saved_released(), record)
  ids_come_off_last(b.saved_released(), record)
}

proof fn brought_has_each_row(db: State, record: Record) {
  spec found = brought(db.saved_released(), record)
  claim found.strictly_sorted((x, y) => x.0 < y.0)
  claim every it in found { brought_by(db, it.0, record) == some((it.1, it.2)) }
  claim every id: Text {
    if brought_by(db, id, record) is some(it) { found.has((id, it.0, it.1)) }
  }
}

proof fn ids_come_off_last(saved: [(Text, Released)], record: Record) {
  claim brought(saved, record).map(it => (it.1, it.2)) == unnamed(
    saved.map(entry => entry.1).filter(it => it.term.number() <= record.course.term.number()),
    record,
  )

  if saved.size > 0 { ids_come_off_last(saved[..saved.size - 1], record) }
}

// ## Discards
// `discards.discard` claims to leave `after.has_discarded(before, …)` true.

// Whichever report an instructor asks for, they get the same answer after a discard.
pub fn a_discard_changes_no_report(
  before: State,
  after: State,
  term: Term,
  caller: Text,
  user: User,
  id: Text,
) -> ProofOnly<Bool> fails nothing {
  proved require user.role < 1 and after.has_discarded(before, term, caller)
  claim result

  // The same date serves for both.
  viewer = before.viewer(user)
  record = before.course(viewer, id) catch _ {
    return a_report_names_nobody(before, after, user, id)
  }

  at = before.released_at(record.course.term)
  prove brief.is_release_date(at, before, record.course.term)
    and brief.is_release_date(at, after, record.course.term)
  a_report_names_nobody(before, after, user, id)
}

// So does the list of their own courses, even if they're an analyst.
pub fn a_discard_leaves_my_courses(
  before: State,
  after: State,
  term: Term,
  caller: Text,
  user: User,
) -> ProofOnly<Bool> fails nothing {
  proved require after.has_discarded(before, term, caller)
  claim result

  proof shown_in_order(before, before.saved_address(user.id))
  proof shown_in_order(after, after.saved_address(user.id))
  proof same_courses_same_list(all_own(before, user), all_own(after, user))
  my_courses_name_nobody(before, after, user)
}

proof fn shown_in_order(db: State, address: Str) {
  claim is_in_order(db.shown_to(address))

  prove is_in_order(db.saved_courses().filter(entry => entry.1.owner == address))
}
