// Proves that an instructor's reports say nothing of whose the other courses are, and give only
// the gist of their results. Nothing calls this code, and main.stet imports it so that it's proved.
import server/backend { User }
import ../share/course { Profile }
import ../share/grouping { Breadth }
import ../share/ratings { Question, Ratings, Score }
import ./brief
import ./records { Record }
import ./reports
import ./standing { Standing, in_order }
import ./state { State }

// Whether two universities have the same accounts' names, the same courses for this user, and the
// same descriptions and ratings for everyone else's, entered in the same order. The ids, codes,
// titles, terms, instructors, challenges and rulings of those may all differ.
spec fn differ_only_in_secrets(a: State, b: State, user: User) -> Bool {
  address = a.saved_address(user.id)
  b.saved_address(user.id) == address
    and identical(a.names, b.names)
    and own(a, address) == own(b, address)
    and unnamed(a, address) == unnamed(b, address)
}

spec fn own(db: State, address: Str) -> List<(Text, Record)> { db.shown_to(address) }

spec fn unnamed(db: State, address: Str) -> List<(Profile, Ratings)> {
  theirs = db.saved_courses().filter(entry => entry.1.owner != address)
  theirs.map(entry => (entry.1.course.profile, entry.1.course.ratings))
}

// A refusal could give a secret away too, so it's caught and compared.
type Outcome<T, E> = replied(T) | refused(E)

fn outcome<T, E>(ask: fn() -> T fails E) -> Outcome<T, E> {
  :replied(ask() catch refusal { return :refused(refusal) })
}

// Whichever report an instructor asks for, they get the same answer in both.
pub fn a_report_names_nobody(a: State, b: State, user: User, id: Text) -> ProofOnly<Bool>
    fails nothing {
  proved require user.role < 1 and differ_only_in_secrets(a, b, user)
  claim result

  // The query reads the same from both.
  viewer = a.viewer(user)
  (peers_in_a, peers_in_b) = (a.peers_of(viewer.address), b.peers_of(viewer.address))
  prove identical(peers_in_a, peers_in_b)
  prove if a.saved_course(id) is some(record) and record.owner == viewer.address {
    own(a, viewer.address).has((id, record)) and b.saved_course(id) == record
  }

  prove if b.saved_course(id) is some(record) and record.owner == viewer.address {
    own(b, viewer.address).has((id, record)) and a.saved_course(id) == record
  }

  in_a = outcome(() => reports.one(user, a, id))
  in_b = outcome(() => reports.one(user, b, id))
  proof_only(identical(in_a, in_b))
}

// So does the list of their own courses, even if they're an analyst.
pub fn my_courses_name_nobody(a: State, b: State, user: User) -> ProofOnly<Bool> fails nothing {
  proved require differ_only_in_secrets(a, b, user)
  claim result

  // The query reads the same from both.
  viewer = a.viewer(user)
  (peers_in_a, peers_in_b) = (a.peers_of(viewer.address), b.peers_of(viewer.address))
  prove identical(peers_in_a, peers_in_b)
  (own_in_a, own_in_b) = (a.own_courses(viewer), b.own_courses(viewer))
  prove identical(own_in_a, own_in_b)

  in_a = outcome(() => reports.mine(user, a))
  in_b = outcome(() => reports.mine(user, b))
  proof_only(identical(in_a, in_b))
}

// ## Other courses' results

// All that an instructor may be told of their group's scores. The badge follows from the counts.
spec data Gist { lower: Int, same: Int, higher: Int, low: Int, median: Int, high: Int }

spec fn gist(score: Score, others: [Score]) -> Gist {
  size = others.size
  Gist {
    lower: others.count(it => it < score),
    same: others.count(it => it == score),
    higher: others.count(it => it > score),
    low: in_order(others, size / 4),
    median: (in_order(others, (size - 1) / 2) + in_order(others, size / 2) + 1) / 2,
    high: in_order(others, size - 1 - size / 4),
  }
}

spec fn gist_in(db: State, record: Record, breadth: Breadth, question: Question) -> Gist {
  gist(brief.score(record.course.ratings, question), brief.scores(db, record, breadth, question))
}

// Whether a course has groups of the same sizes in two universities, and the same gist from the one
// that's used. Anything else about the other courses may differ.
spec fn has_same_gist(a: State, b: State, record: Record) -> Bool {
  (every it: Breadth {
    brief.group(a, record, it).size == brief.group(b, record, it).size
  })
    and if brief.breadth(a, record) is some(used) {
      every it: Question { gist_in(a, record, used, it) == gist_in(b, record, used, it) }
    }
}

spec fn differ_only_beyond_gists(a: State, b: State, user: User) -> Bool {
  address = a.saved_address(user.id)
  b.saved_address(user.id) == address
    and identical(a.names, b.names)
    and own(a, address) == own(b, address)
    and every (_, record) in own(a, address) { has_same_gist(a, b, record) }
}

// Whichever report an instructor asks for, they get the same answer in both.
pub fn a_report_tells_only_the_gist(a: State, b: State, user: User, id: Text) -> ProofOnly<Bool>
    fails nothing {
  proved require user.role < 1 and differ_only_beyond_gists(a, b, user)
  claim result

  // The query finds the same course in both.
  viewer = a.viewer(user)
  prove if a.saved_course(id) is some(record) and record.owner == viewer.address {
    own(a, viewer.address).has((id, record)) and b.saved_course(id) == record
  }

  prove if b.saved_course(id) is some(record) and record.owner == viewer.address {
    own(b, viewer.address).has((id, record)) and a.saved_course(id) == record
  }

  in_a = outcome(() => reports.one(user, a, id))
  in_b = outcome(() => reports.one(user, b, id))
  if in_a is :replied(report_a) and in_b is :replied(report_b) {
    spec record = a.saved_course(id) else never
    prove has_same_gist(a, b, record)
    prove every i, it in report_a.results { identical(it, report_b.results[i]) } by {
      gist_decides_standing(a, b, record, it.question, it.standing, report_b.results[i].standing)
    }
  }

  proof_only(identical(in_a, in_b))
}

// So does the list of their own courses, even if they're an analyst.
pub fn my_courses_tell_only_the_gist(a: State, b: State, user: User) -> ProofOnly<Bool>
    fails nothing {
  proved require differ_only_beyond_gists(a, b, user)
  claim result

  // The query makes the same summaries in both, before it sorts them.
  viewer = a.viewer(user)
  (peers_in_a, peers_in_b) = (a.peers_of(viewer.address), b.peers_of(viewer.address))
  (own_in_a, own_in_b) = (a.own_courses(viewer), b.own_courses(viewer))
  prove identical(own_in_a, own_in_b)
  listed_a = reports.summarize_all(a.names, viewer, own_in_a, peers_in_a)
  listed_b = reports.summarize_all(b.names, viewer, own_in_b, peers_in_b)
  prove every (_, record) in own_in_a {
    reports.are_peers(peers_in_a, a, record) and reports.are_peers(peers_in_b, b, record)
  }

  prove every i, it in listed_a { identical(it, listed_b[i]) } by {
    gist_decides_standing(
      a,
      b,
      own_in_a[i].1,
      :overall,
      it.overall.standing,
      listed_b[i].overall.standing,
    )
  }

  prove identical(listed_a, listed_b)

  in_a = outcome(() => reports.mine(user, a))
  in_b = outcome(() => reports.mine(user, b))
  proof_only(identical(in_a, in_b))
}

proof fn gist_decides_standing(
  a: State,
  b: State,
  record: Record,
  question: Question,
  in_a: Standing?,
  in_b: Standing?,
) {
  require has_same_gist(a, b, record)
  require brief.is_standing(in_a, a, record, question)
    and brief.is_standing(in_b, b, record, question)
  claim identical(in_a, in_b)
}
