// Finds how far every course's comparison is widened, without building a group for each one, which
// would take time in proportion to the square of their number.
import ../share/course { Profile }
import ../share/grouping { Breadth }
import ./comparison { Likeness, likeness }
import ./records { Record, Released }

// Gives each course's breadth, in order. One that isn't among the `released` gets what releasing
// its term now would give.
pub fn breadths(courses: [(Text, Record)], released: [(Text, Released)]) -> List<Breadth?> {
  released_ids = Set.of(released.map(entry => entry.0[..]))
  var terms = Map<Int, Members>()
  for at, (_, counted) in released {
    terms.get_or_insert(counted.term.number(), Members {}).released.push(at)
  }

  for at, (id, record) in courses {
    edit members = terms.get_or_insert(record.course.term.number(), Members {})
    if released_ids.has(id) { members.shown.push(at) } else { members.unreleased.push(at) }
  }

  // This goes from the earliest term, and `so_far` has what has been released in those that it's
  // passed.
  var found = List<Breadth?>.filled(courses.size, none), so_far = Census {}
  for number in terms.keys().sorted() {
    members = terms[number]
    if not members.unreleased.is_empty() {
      var entered = Census {}
      for at in members.shown + members.unreleased {
        entered.add(courses[at].1.owner, courses[at].1.course.profile)
      }

      for at in members.unreleased {
        record = courses[at].1
        found[at] =
          comparison.narrowest(it => so_far.matches(record, it) + entered.matches(record, it))
      }
    }

    for at in members.released { so_far.add(released[at].1.owner, released[at].1.profile) }
    for at in members.shown {
      found[at] = comparison.narrowest(it => so_far.matches(courses[at].1, it))
    }
  }

  found
}

// Where one term's rows are. The first list points into `released`, and the others into `courses`.
data Members { released: List<Int> = [], shown: List<Int> = [], unreleased: List<Int> = [] }

type Census { everyones: Map<Likeness, Int> = Map(), by_owner: Map<(Text, Likeness), Int> = Map() }

fn Census.add(edit self, owner: Str, profile: Profile) {
  for breadth in Breadth.all {
    kind = likeness(profile, breadth)
    @everyones.get_or_insert(kind, 0) += 1
    @by_owner.get_or_insert((owner, kind), 0) += 1
  }
}

// How many of other instructors' courses are like this one.
fn Census.matches(self, record: Record, breadth: Breadth) -> Int {
  kind = likeness(record.course.profile, breadth)
  (@everyones.get(kind) else 0) - (@by_owner.get((record.owner, kind)) else 0)
}
