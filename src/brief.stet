// The brief's rule on comparisons, said of the saved courses. None of this runs: it's what
// reports.stet claims of its replies. It's kept apart from comparison.stet, and calls none of that,
// so that one slip can't change both.
import ../share/course { Profile, Term }
import ../share/grouping { Breadth }
import ../share/ratings { Question, Ratings, Score }
import ./records { Record, Released }
import ./standing { Standing }
import ./state { State }

// The courses that the groups of the course `id` are drawn from.
pub spec fn pool_for(db: State, id: Str, term: Term) -> List<Released> {
  if db.saved_as_released(id) { released_up_to(db, term) } else { if_released_now(db, term) }
}

// The courses of this term and of earlier ones, each as it was at its term's last release.
pub spec fn released_up_to(db: State, term: Term) -> List<Released> {
  db.saved_released().map(entry => entry.1).filter(it => it.term.number() <= term.number())
}

// Earlier terms as they were released, and this one as it's entered.
pub spec fn if_released_now(db: State, term: Term) -> List<Released> {
  db.saved_released().map(entry => entry.1).filter(it => it.term.number() < term.number())
    + as_entered(db).filter(it => it.term == term)
}

pub spec fn as_entered(db: State) -> List<Released> {
  db.saved_courses().map(entry => Released {
    owner: entry.1.owner,
    term: entry.1.course.term,
    profile: entry.1.course.profile,
    ratings: entry.1.course.ratings,
  })
}

// Whether this is when the term, or an earlier one, was last released.
pub spec fn is_release_date(shown: Moment?, db: State, term: Term) -> Bool {
  times = db.saved_releases().filter(entry => entry.0 <= term.number()).map(entry => entry.1.at)
  latest = shown else return times.is_empty()
  times.has(latest) and every it in times { it <= latest }
}

pub spec fn are_alike(a: Profile, b: Profile, breadth: Breadth) -> Bool {
  match breadth {
    :exact => a.compulsion == b.compulsion and a.size == b.size and a.level == b.level
    :any_level => a.compulsion == b.compulsion and a.size == b.size
    :any_level_or_size => a.compulsion == b.compulsion
  }
}

// Every other instructor's course that's like this one.
pub spec fn group(pool: [Released], own: Record, breadth: Breadth) -> List<Released> {
  pool.filter(it => it.owner != own.owner and are_alike(it.profile, own.course.profile, breadth))
}

// The narrowest group that has five, or none if even the widest is too small.
pub spec fn breadth(pool: [Released], own: Record) -> Breadth? {
  if group(pool, own, :exact).size >= 5 { return :exact }
  if group(pool, own, :any_level).size >= 5 { return :any_level }
  if group(pool, own, :any_level_or_size).size >= 5 { return :any_level_or_size }
  none
}

pub spec fn score(ratings: Ratings, question: Question) -> Score {
  match question {
    :overall => ratings.overall.score()
    :teaching => ratings.teaching.score()
    :organization => ratings.organization.score()
    :feedback => ratings.feedback.score()
  }
}

pub spec fn scores(
  pool: [Released],
  own: Record,
  breadth: Breadth,
  question: Question,
) -> List<Score> {
  group(pool, own, breadth).map(it => score(it.ratings, question))
}

// Whether this is where the course stands on a question, among all of that group and no others.
pub spec fn is_standing(
  found: Standing?,
  pool: [Released],
  own: Record,
  question: Question,
) -> Bool {
  chosen = breadth(pool, own) else return found is none
  found is some(shown)
    and shown.places(score(own.course.ratings, question), scores(pool, own, chosen, question))
}
