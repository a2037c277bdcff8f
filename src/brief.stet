// The brief's rule on comparisons, said of the saved courses. None of this runs: it's what
// reports.stet claims of its replies. It's kept apart from comparison.stet, and calls none of that,
// so that one slip can't change both.
import ../share/course { Profile }
import ../share/grouping { Breadth }
import ../share/ratings { Question, Ratings, Score }
import ./records { Record }
import ./standing { Standing }
import ./state { State }

pub spec fn are_alike(a: Profile, b: Profile, breadth: Breadth) -> Bool {
  match breadth {
    :exact => a.compulsion == b.compulsion and a.size == b.size and a.level == b.level
    :any_level => a.compulsion == b.compulsion and a.size == b.size
    :any_level_or_size => a.compulsion == b.compulsion
  }
}

// Every other instructor's course that's like this one.
pub spec fn group(db: State, own: Record, breadth: Breadth) -> List<(Text, Record)> {
  db.saved_courses().filter(
    entry => entry.1.owner != own.owner
      and are_alike(entry.1.course.profile, own.course.profile, breadth)
  )
}

// The narrowest group that has five, or none if even the widest is too small.
pub spec fn breadth(db: State, own: Record) -> Breadth? {
  if group(db, own, :exact).size >= 5 { return :exact }
  if group(db, own, :any_level).size >= 5 { return :any_level }
  if group(db, own, :any_level_or_size).size >= 5 { return :any_level_or_size }
  none
}

pub spec fn score(ratings: Ratings, question: Question) -> Score {
  match question {
    :overall => ratings.overall.score()
    :teaching => ratings.teaching.score()
    :organization => ratings.organization.score()
    :feedback => ratings.feedback.score()
  }
}

pub spec fn scores(db: State, own: Record, breadth: Breadth, question: Question) -> List<Score> {
  group(db, own, breadth).map(entry => score(entry.1.course.ratings, question))
}

// Whether this is where the course stands on a question, among all of that group and no others.
pub spec fn is_standing(found: Standing?, db: State, own: Record, question: Question) -> Bool {
  chosen = breadth(db, own) else return found is none
  found is some(shown)
    and shown.places(score(own.course.ratings, question), scores(db, own, chosen, question))
}
