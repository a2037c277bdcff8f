// A lemma that several proofs share.
import ../records { Record }

pub spec fn is_in_order(courses: [(Text, Record)]) -> Bool {
  courses.strictly_sorted((x, y) => x.0 < y.0)
}

// Courses that are picked from the table come in the order of their ids. So two ways of picking
// them give the same list if they pick the same ones.
pub proof fn same_courses_same_list(a: [(Text, Record)], b: [(Text, Record)]) {
  require every entry in a { b.has(entry) }
  require every entry in b { a.has(entry) }
  require is_in_order(a) and is_in_order(b)
  claim identical(a, b)

  same_members_sorted(a, b, (x, y) => x.0 < y.0)
}
