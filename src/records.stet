// A course as it's saved, along with its challenges, and what has been released of it.
import ../share/challenge { Reason, Verdict }
import ../share/course { Course, Profile, Term, address_key }
import ../share/ratings { Ratings }

// `owner` is the key of the instructor's email address. `rulings` has the oldest first.
pub data Record { owner: Text, course: Course, open: Challenge? = none, rulings: List<Ruling> = [] }

pub fn Record.new(entered: Course) -> Record {
  Record { owner: address_key(entered.instructor.email), course: entered }
}

// An instructor's request to have a course's description changed from `described` to `proposed`.
// `raised_by` is the key of their address.
pub data Challenge {
  id: Text,
  raised_by: Text,
  raised_at: Moment,
  described: Profile,
  proposed: Profile,
  reason: Reason,
}

pub data Ruling {
  challenge: Challenge,
  verdict: Verdict,
  reason: Reason,
  analyst_id: Text,
  ruled_at: Moment,
}

// A course as it counts in other courses' groups, which is as it was at its term's last release.
// Only `owner` follows the course between releases, and it's the last one if the course is deleted.
pub data Released { owner: Text, term: Term, profile: Profile, ratings: Ratings }

pub fn Record.as_released(self) -> Released {
  Released { owner: @owner, term: @course.term, profile: @course.profile, ratings: @course.ratings }
}

pub data Release { at: Moment, analyst_id: Text }

// How a course differs from what has been released.
pub type Waiting = new(Course) | changed(Course) | deleted(Term)

pub fn Waiting.term(self) -> Term {
  match self {
    :new(entered) | :changed(entered) => entered.term
    :deleted(term) => term
  }
}
