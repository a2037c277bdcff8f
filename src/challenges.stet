// An instructor challenges how a course is described, and an analyst rules on it.
import calls { Seen }
import server/backend { Staff, Tx, User }
import ../share/challenge { Reason, Verdict }
import ../share/course { Profile }
import ../share/occasion { Occasion }
import ./account
import ./confirming
import ./records { Challenge, Record, Ruling }
import ./ruling_mail
import ./state { Names, State, Viewer }

// A challenge as it's shown. It has no decision while it's open.
pub data Case {
  key id: Text,
  raised_at: Moment,
  described: Profile,
  proposed: Profile,
  reason: Text,
  decision: Decision? = none,
}

pub data Decision {
  verdict: Verdict,
  reason: Text,
  analyst: Text,
  ruled_at: Moment,

  // If the office has since changed what this granted, the proposal with those changes in it.
  changed_to: Profile?,
}

pub fn open_case(raised: Challenge) -> Case {
  Challenge { id, raised_at, described, proposed, reason, .. } = raised
  Case { id, raised_at, described, proposed, reason }
}

// `ruling` is one of those that are `visible` to the reader.
fn decided_case(names: Names, record: Record, visible: [Ruling], ruling: Ruling) -> Case {
  Ruling { verdict, reason, ruled_at, .. } = ruling
  analyst = account.name_of(names, ruling.analyst_id)
  now = Profile {
    size: part_now(record, visible, ruling, it => it.size),
    level: part_now(record, visible, ruling, it => it.level),
    compulsion: part_now(record, visible, ruling, it => it.compulsion),
  }

  changed_to = if now != ruling.challenge.proposed { some(now) } else { none }
  decision = Decision { verdict, reason, analyst, ruled_at, changed_to }
  Case { ..open_case(ruling.challenge), decision }
}

// The office has changed a part of the description if that isn't as the last ruling on it left it.
// The reader's last such ruling says so. Otherwise the part is given as it was proposed.
fn part_now<T: Equal>(
  record: Record,
  visible: [Ruling],
  ruling: Ruling,
  part_of: pure fn(Profile) -> T,
) -> T {
  real = record.course.profile
  is_changed = last_to_change(record.rulings, part_of) is some(last)
    and part_of(last.challenge.proposed) != part_of(real)
  is_told_here = is_changed and last_to_change(visible, part_of) == ruling
  part_of(if is_told_here { real } else { ruling.challenge.proposed })
}

fn last_to_change<T: Equal>(rulings: [Ruling], part_of: pure fn(Profile) -> T) -> read Ruling? {
  claim result == grants(part_of, rulings).last()

  rulings.last_where(it => {
    it.verdict is :upheld and part_of(it.challenge.described) != part_of(it.challenge.proposed)
  })
}

// The course's challenges that this viewer may see, with the newest first.
pub fn cases_for(names: Names, viewer: Viewer, record: Record) -> List<Case> {
  claim own_up(result, record, viewer.address, viewer.is_analyst)

  visible = viewer.visible_rulings(record)
  var cases = visible.map(ruling => decided_case(names, record, visible, ruling))
  if record.open is some(open) { cases.push(open_case(open)) }
  cases.reversed()
}

// Whether these cases tell their reader of each upheld change that the office has undone.
pub spec fn own_up(cases: [Case], record: Record, address: Str, is_analyst: Bool) -> Bool {
  seen = record.rulings.filter(it => is_analyst or it.challenge.raised_by == address)
  own_up_to(it => Int(it.size), cases, record, seen)
    and own_up_to(it => Int(it.level), cases, record, seen)
    and own_up_to(it => Int(it.compulsion), cases, record, seen)
}

// The last change to this part that the reader sees ends with what the course really has, unless a
// later ruling that they don't see has given it that.
spec fn own_up_to(
  part_of: fn(Profile) -> Int,
  cases: [Case],
  record: Record,
  seen: [Ruling],
) -> Bool {
  (some(last), some(last_seen)) =
    (grants(part_of, record.rulings).last(), grants(part_of, seen).last()) else return true
  real = part_of(record.course.profile)
  if last_seen == last or part_of(last.challenge.proposed) != real {
    any shown in cases {
      shown.id == last_seen.challenge.id
        and shown.decision is some(decision)
        and part_of(decision.changed_to else shown.proposed) == real
    }
  }
}

spec fn grants<T: Equal>(part_of: fn(Profile) -> T, rulings: [Ruling]) -> List<Ruling> {
  rulings.filter(
    it => it.verdict is :upheld
      and part_of(it.challenge.described) != part_of(it.challenge.proposed)
  )
}

pub data Request { proposed: Profile, reason: Reason }

// `described` is what the instructor was shown. If the office has corrected it since, their request
// might undo that without their knowing.
export mutation raise(
  user: User,
  edit db: State,
  edit tx: Tx,
  id: Text,
  described: Seen<Profile>,
  request: Request,
  known: Profile?,
  _occasion: Occasion = "",
) {
  confirming.check(described, known, db.course_to_challenge(user.id, id).course.profile)
  db.raise_challenge(edit tx, id, request.proposed, request.reason)
}

export mutation withdraw(edit db: State, edit tx: Tx, id: Text, challenge_id: Text) {
  db.withdraw_challenge(tx, id, challenge_id)
}

export mutation rule(
  staff: Staff,
  edit db: State,
  edit tx: Tx,
  id: Text,
  challenge_id: Text,
  verdict: Verdict,
  reason: Reason,
) {
  db.rule_on_challenge(staff, tx, id, challenge_id, verdict, reason)
  ruling_mail.queue(edit tx, id, db.course_to_manage(staff, tx.user_id, id), verdict)
}
