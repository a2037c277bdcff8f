// An instructor challenges how a course is described, and an analyst rules on it.
import calls { Seen }
import server/backend { Staff, Tx, User }
import ../share/challenge { Reason, Verdict }
import ../share/course { Profile }
import ./account
import ./records { Challenge, Record, Ruling }
import ./ruling_mail
import ./state { Names, State, Viewer }

// A challenge as it's shown. It has no decision while it's open.
pub data Case {
  key id: Text,
  raised_at: Moment,
  described: Profile,
  proposed: Profile,
  reason: Text,
  decision: Decision? = none,
}

pub data Decision { verdict: Verdict, reason: Text, analyst: Text, ruled_at: Moment }

pub fn open_case(raised: Challenge) -> Case {
  Challenge { id, raised_at, described, proposed, reason, .. } = raised
  Case { id, raised_at, described, proposed, reason }
}

pub fn decided_case(names: Names, ruling: Ruling) -> Case {
  Ruling { verdict, reason, ruled_at, .. } = ruling
  analyst = account.name_of(names, ruling.analyst_id)
  Case { ..open_case(ruling.challenge), decision: Decision { verdict, reason, analyst, ruled_at } }
}

// The course's challenges that this viewer may see, with the newest first.
pub fn cases_for(names: Names, viewer: Viewer, record: Record) -> List<Case> {
  var cases = viewer.visible_rulings(record).map(ruling => decided_case(names, ruling))
  if record.open is some(open) { cases.push(open_case(open)) }
  cases.reversed()
}

pub data Request { proposed: Profile, reason: Reason }

// `described` is what the instructor was shown. If the office has corrected it since, their request
// might undo that without their knowing.
export mutation raise(
  user: User,
  edit db: State,
  edit tx: Tx,
  id: Text,
  described: Seen<Profile>,
  request: Request,
) {
  described.check_unchanged(db.course_to_challenge(user.id, id).course.profile)
  db.raise_challenge(edit tx, id, request.proposed, request.reason)
}

export mutation withdraw(edit db: State, edit tx: Tx, id: Text, challenge_id: Text) {
  db.withdraw_challenge(tx, id, challenge_id)
}

export mutation rule(
  staff: Staff,
  edit db: State,
  edit tx: Tx,
  id: Text,
  challenge_id: Text,
  verdict: Verdict,
  reason: Reason,
) {
  db.rule_on_challenge(staff, tx, id, challenge_id, verdict, reason)
  ruling_mail.queue(edit tx, id, db.course_to_manage(staff, tx.user_id, id), verdict)
}
