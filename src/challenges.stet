// An instructor challenges how a course is described, and an analyst rules on it.
import calls { Seen }
import server/backend { Staff, Tx, User }
import ../share/challenge { Reason, Verdict }
import ../share/course { Profile }
import ./account
import ./records { Challenge, Record, Ruling }
import ./ruling_mail
import ./state { Names, State, Viewer }

// A challenge as it's shown. It has no decision while it's open.
pub data Case {
  key id: Text,
  raised_at: Moment,
  described: Profile,
  proposed: Profile,
  reason: Text,
  decision: Decision? = none,
}

pub data Decision {
  verdict: Verdict,
  reason: Text,
  analyst: Text,
  ruled_at: Moment,

  // If the office has since changed what this granted, the proposal with those changes in it.
  changed_to: Profile?,
}

pub fn open_case(raised: Challenge) -> Case {
  Challenge { id, raised_at, described, proposed, reason, .. } = raised
  Case { id, raised_at, described, proposed, reason }
}

fn decided_case(names: Names, record: Record, ruling: Ruling) -> Case {
  Ruling { verdict, reason, ruled_at, .. } = ruling
  analyst = account.name_of(names, ruling.analyst_id)
  now = Profile {
    size: part_now(record, ruling, it => it.size),
    level: part_now(record, ruling, it => it.level),
    compulsion: part_now(record, ruling, it => it.compulsion),
  }

  changed_to = if now != ruling.challenge.proposed { some(now) } else { none }
  decision = Decision { verdict, reason, analyst, ruled_at, changed_to }
  Case { ..open_case(ruling.challenge), decision }
}

// A ruling answers for a part of the description only while it's the last to have changed that. Any
// other part is given as it was proposed.
fn part_now<T: Equal>(record: Record, ruling: Ruling, part_of: pure fn(Profile) -> T) -> T {
  last = record.rulings.last_where(it => {
    it.verdict is :upheld and part_of(it.challenge.described) != part_of(it.challenge.proposed)
  })

  part_of(if last == ruling { record.course.profile } else { ruling.challenge.proposed })
}

// The course's challenges that this viewer may see, with the newest first.
pub fn cases_for(names: Names, viewer: Viewer, record: Record) -> List<Case> {
  claim own_up(result, record, viewer.address)

  var cases = viewer.visible_rulings(record).map(ruling => decided_case(names, record, ruling))
  if record.open is some(open) { cases.push(open_case(open)) }
  cases.reversed()
}

// Whether these cases tell the instructor at `address` of each upheld change that no longer stands.
pub spec fn own_up(cases: [Case], record: Record, address: Str) -> Bool {
  own_up_to(it => Int(it.size), cases, record, address)
    and own_up_to(it => Int(it.level), cases, record, address)
    and own_up_to(it => Int(it.compulsion), cases, record, address)
}

// If the last upheld challenge to change this part was theirs, then its case ends with what the
// course really has.
spec fn own_up_to(
  part_of: fn(Profile) -> Int,
  cases: [Case],
  record: Record,
  address: Str,
) -> Bool {
  granted = record.rulings.filter(
    it => it.verdict is :upheld
      and part_of(it.challenge.described) != part_of(it.challenge.proposed)
  )
  if granted.last() is some(last) and last.challenge.raised_by == address {
    any shown in cases {
      shown.id == last.challenge.id
        and shown.decision is some(decision)
        and part_of(decision.changed_to else shown.proposed) == part_of(record.course.profile)
    }
  }
}

pub data Request { proposed: Profile, reason: Reason }

// `described` is what the instructor was shown. If the office has corrected it since, their request
// might undo that without their knowing.
export mutation raise(
  user: User,
  edit db: State,
  edit tx: Tx,
  id: Text,
  described: Seen<Profile>,
  request: Request,
) {
  described.check_unchanged(db.course_to_challenge(user.id, id).course.profile)
  db.raise_challenge(edit tx, id, request.proposed, request.reason)
}

export mutation withdraw(edit db: State, edit tx: Tx, id: Text, challenge_id: Text) {
  db.withdraw_challenge(tx, id, challenge_id)
}

export mutation rule(
  staff: Staff,
  edit db: State,
  edit tx: Tx,
  id: Text,
  challenge_id: Text,
  verdict: Verdict,
  reason: Reason,
) {
  db.rule_on_challenge(staff, tx, id, challenge_id, verdict, reason)
  ruling_mail.queue(edit tx, id, db.course_to_manage(staff, tx.user_id, id), verdict)
}
