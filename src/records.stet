// A course as it's saved, along with its challenges.
import ../share/challenge { Reason, Verdict }
import ../share/course { Course, Profile, address_key }

// `owner` is the key of the instructor's email address. `rulings` has the oldest first.
pub data Record { owner: Text, course: Course, open: Challenge? = none, rulings: List<Ruling> = [] }

pub fn Record.new(entered: Course) -> Record {
  Record { owner: address_key(entered.instructor.email), course: entered }
}

// An instructor's request to have a course's description changed from `described` to `proposed`.
// `raised_by` is the key of their address.
pub data Challenge {
  id: Text,
  raised_by: Text,
  raised_at: Moment,
  described: Profile,
  proposed: Profile,
  reason: Reason,
}

pub data Ruling {
  challenge: Challenge,
  verdict: Verdict,
  reason: Reason,
  analyst_id: Text,
  ruled_at: Moment,
}
