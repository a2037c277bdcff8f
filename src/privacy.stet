// Proves that an instructor's reports say nothing of whose the other courses are. Nothing calls
// this code, and main.stet imports it so that it's proved.
import server/backend { User }
import ../share/course { Profile }
import ../share/ratings { Ratings }
import ./records { Record }
import ./reports
import ./state { State }

// Whether two universities have the same accounts' names, the same courses for this user, and the
// same descriptions and ratings for everyone else's, entered in the same order. The ids, codes,
// titles, terms, instructors, challenges and rulings of those may all differ.
spec fn differ_only_in_secrets(a: State, b: State, user: User) -> Bool {
  address = a.saved_address(user.id)
  b.saved_address(user.id) == address
    and identical(a.names, b.names)
    and own(a, address) == own(b, address)
    and unnamed(a, address) == unnamed(b, address)
}

spec fn own(db: State, address: Str) -> List<(Text, Record)> {
  db.saved_courses().filter(entry => entry.1.owner == address)
}

spec fn unnamed(db: State, address: Str) -> List<(Profile, Ratings)> {
  theirs = db.saved_courses().filter(entry => entry.1.owner != address)
  theirs.map(entry => (entry.1.course.profile, entry.1.course.ratings))
}

// A refusal could give a secret away too, so it's caught and compared.
type Outcome<T, E> = replied(T) | refused(E)

fn outcome<T, E>(ask: fn() -> T fails E) -> Outcome<T, E> {
  :replied(ask() catch refusal { return :refused(refusal) })
}

// Whichever report an instructor asks for, they get the same answer in both.
pub fn a_report_names_nobody(a: State, b: State, user: User, id: Text) -> ProofOnly<Bool>
    fails nothing {
  proved require user.role < 1 and differ_only_in_secrets(a, b, user)
  claim result

  // The query reads the same from both.
  viewer = a.viewer(user)
  (peers_in_a, peers_in_b) = (a.peers_of(viewer.address), b.peers_of(viewer.address))
  prove identical(peers_in_a, peers_in_b)
  prove if a.saved_course(id) is some(record) and record.owner == viewer.address {
    own(a, viewer.address).has((id, record)) and b.saved_course(id) == record
  }

  prove if b.saved_course(id) is some(record) and record.owner == viewer.address {
    own(b, viewer.address).has((id, record)) and a.saved_course(id) == record
  }

  in_a = outcome(() => reports.one(user, a, id))
  in_b = outcome(() => reports.one(user, b, id))
  proof_only(identical(in_a, in_b))
}

// So does the list of their own courses, even if they're an analyst.
pub fn my_courses_name_nobody(a: State, b: State, user: User) -> ProofOnly<Bool> fails nothing {
  proved require differ_only_in_secrets(a, b, user)
  claim result

  // The query reads the same from both.
  viewer = a.viewer(user)
  (peers_in_a, peers_in_b) = (a.peers_of(viewer.address), b.peers_of(viewer.address))
  prove identical(peers_in_a, peers_in_b)
  (own_in_a, own_in_b) = (a.own_courses(viewer), b.own_courses(viewer))
  prove identical(own_in_a, own_in_b)

  in_a = outcome(() => reports.mine(user, a))
  in_b = outcome(() => reports.mine(user, b))
  proof_only(identical(in_a, in_b))
}
