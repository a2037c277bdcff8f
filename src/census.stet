// Finds how far every course's comparison is widened, without building a group for each one, which
// would take time in proportion to the square of their number.
import ../share/grouping { Breadth }
import ./comparison { Likeness, likeness }
import ./records { Record }

pub type Census {
  everyones: Map<Likeness, Int> = Map(),
  by_owner: Map<(Text, Likeness), Int> = Map(),
}

pub fn Census.new() -> Census { Census {} }

pub fn Census.add(edit self, record: Record) {
  for breadth in Breadth.all {
    kind = likeness(record.course.profile, breadth)
    @everyones.get_or_insert(kind, 0) += 1
    @by_owner.get_or_insert((record.owner, kind), 0) += 1
  }
}

pub fn Census.breadth_for(self, record: Record) -> Breadth? {
  comparison.narrowest(breadth => {
    kind = likeness(record.course.profile, breadth)
    (@everyones.get(kind) else 0) - (@by_owner.get((record.owner, kind)) else 0)
  })
}
