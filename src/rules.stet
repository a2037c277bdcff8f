// The rules that every change has to follow, whichever mutation makes it. If one is broken, nothing
// is saved. Accounts, courses, challenges and releases each have a section.
//
// All of them are checked on every change. A `keeps_rule` is also proved of every mutation and job,
// and a `guard_rule` isn't.
part of state

pub State is saved_state.Stored {
  keeps_members = true
  keeps_jobs = true
  staff_role = Role.analyst.rank()  // The lowest rank for an export that takes `Staff`.

  fn rules(before: State, after: State, edit tx: Tx) {
    // A new table won't compile until it's listed here. `resent` needs no rule, since it only tells
    // the office that a mail is being tried again, and doesn't decide who is mailed.
    State {
      names: _,
      addresses: _,
      courses: _,
      released: _,
      releases: _,
      resent: _,
      holds_back_courses,
    } = after

    account_rules(before, after, edit tx)
    course_rules(before, after, edit tx)
    challenge_rules(before, after, edit tx)
    release_rules(before, after, edit tx)

    // This one stays here. Stet only passes those functions' `proved require` lines on to each
    // mutation while `rules` has one of its own.
    stays_upgraded = holds_back_courses or not before.holds_back_courses
    kept_upgrade =
      tx.keeps_rule("an earlier build's courses are released only once", stays_upgraded)
    proved require kept_upgrade
  }

  // These two rules on courses are true of every row, so a new build also tests its saved data.
  fn invariants(before: State, after: State, edit checks: saved_state.Checks) {
    courses = after.courses

    // The rules all go by `owner`, while the office types the address.
    owned_by_instructor = courses.all_new_values(
      before.courses,
      record => (record.owner, record.course.instructor.email),
      ((owner, email)) => owner == address_key(email),
    )
    kept_owner = checks.keeps_rule("a course belongs to the address on it", owned_by_instructor)
    proved require kept_owner

    entered_once = courses.all_new_values(
      before.courses,
      record => record.course.class_key(),
      class => courses.count_by(it => it.class, class) <= 1,
    )
    kept_once = checks.keeps_rule("no course is entered twice for one term", entered_once)
    proved require kept_once
  }
}

fn is_by_office(tx: Tx) -> Bool { tx.role >= Role.analyst.rank() }

// Below, `was` is none for a row that's being added, and `now` is none for one that's being
// removed.

// ## Accounts

fn account_rules(before: State, after: State, edit tx: Tx) {
  only_own_name = after.names.all_changes(before.names, (id, _, _) => id == tx.user_id)
  kept_names =
    tx.keeps_rule("only the office sets someone else's name", only_own_name or is_by_office(tx))
  proved require kept_names

  // The other three are only guarded. They rest on the addresses that Stet's sign-in keeps in a
  // table of its own, and a proof doesn't know what's in that.

  // Earlier builds added accounts that this would refuse, and those stay.
  could_have_courses = after.addresses.all_changes(before.addresses, (_, _, now) => {
    address = now else return true
    Address.of(address) is not none
  })

  tx.guard_rule("an account is added at an address that a course could have", could_have_courses)

  matches_sign_in = after.addresses.all_changes(before.addresses, (id, _, now) => {
    now == tx.members.get(id).map(member => address_key(member.name))
  })

  tx.guard_rule("a person's address is the one that they sign in with", matches_sign_in)

  // An account without one would seem to teach nothing, and so pass every test of that below.
  caller = before.address_of(tx.user_id)
  caller_has_address = after.courses.all_changes(before.courses, (_, _, _) => caller != "")
  tx.guard_rule("whoever changes a course has an address", caller_has_address)
}

// ## Courses

fn course_rules(before: State, after: State, edit tx: Tx) {
  (caller, is_analyst) = (before.address_of(tx.user_id), is_by_office(tx))

  only_office = after.courses.all_changes(before.courses, (_, was, now) => {
    is_analyst or not is_office_work(was, now)
  })

  kept_office = tx.keeps_rule("only the office changes a course or rules on it", only_office)
  proved require kept_office

  not_own = after.courses.all_changes(before.courses, (_, was, now) => {
    not is_office_work(was, now) or (was?.owner != caller and now?.owner != caller)
  })

  kept_not_own = tx.keeps_rule("nobody changes or rules on a course that they teach", not_own)
  proved require kept_not_own
}

// That's any change but raising or withdrawing a challenge.
fn is_office_work(was: Record?, now: Record?) -> Bool {
  (some(earlier), some(later)) = (was, now) else return was != now
  earlier.owner != later.owner or earlier.course != later.course or earlier.rulings != later.rulings
}

// ## Challenges

fn challenge_rules(before: State, after: State, edit tx: Tx) {
  courses = after.courses
  caller = before.address_of(tx.user_id)

  by_instructor =
    courses.all_changes(before.courses, (_, was, now) => is_raised_properly(was, now, caller))
  kept_raising = tx.keeps_rule("only its instructor challenges a course", by_instructor)
  proved require kept_raising

  only_if_released = courses.all_changes(before.courses, (id, was, now) => {
    now?.open is none or was?.open is not none or before.released.has(id)
  })

  kept_unreleased = tx.keeps_rule("nobody challenges an unreleased course", only_if_released)
  proved require kept_unreleased

  stays_open =
    courses.all_changes(before.courses, (_, was, now) => respects_open_challenge(was, now, caller))
  kept_open = tx.keeps_rule("a challenge stands until it's withdrawn or ruled on", stays_open)
  proved require kept_open

  rulings_bind =
    courses.all_changes(before.courses, (_, was, now) => follows_rulings(was, now, tx.user_id))
  kept_rulings = tx.keeps_rule("a ruling is carried out, and never changed", rulings_bind)
  proved require kept_rulings
}

fn is_raised_properly(was: Record?, now: Record?, caller: Str) -> Bool {
  later = now else return true
  open = later.open else return true
  earlier = was else return false
  if earlier.open is some(already_open) { return open == already_open }
  later.owner == caller and open.raised_by == caller and open.described == later.course.profile
}

fn respects_open_challenge(was: Record?, now: Record?, caller: Str) -> Bool {
  earlier = was else return true
  if earlier.open is none { return true }
  later = now else return false
  if later.owner != earlier.owner { return false }
  if later.rulings.size > earlier.rulings.size { return later.open is none }
  later.course.profile == earlier.course.profile
    and (later.open is not none or earlier.owner == caller)
}

// The rulings are as they were, or else this analyst has added one on the open challenge.
fn follows_rulings(was: Record?, now: Record?, analyst_id: Str) -> Bool {
  later = now else return true
  earlier = was else return later.rulings.is_empty()
  if later.rulings == earlier.rulings { return true }
  (some(open), some(ruling)) = (earlier.open, later.rulings.last()) else return false
  profile = if ruling.verdict is :upheld { open.proposed } else { earlier.course.profile }
  later.rulings[..later.rulings.size - 1] == earlier.rulings
    and ruling.challenge == open
    and ruling.analyst_id == analyst_id
    and later.course == Course { ..earlier.course, profile }
}

// ## Releases

fn release_rules(before: State, after: State, edit tx: Tx) {
  State { courses, released, releases, holds_back_courses, .. } = after
  is_analyst = is_by_office(tx)
  this_release = Release { at: tx.now, analyst_id: tx.user_id }

  in_own_name =
    releases.all_changes(before.releases, (_, _, now) => is_analyst and now == this_release)
  kept_signed = tx.keeps_rule("only the office releases a term, in their own name", in_own_name)
  proved require kept_signed

  is_first_start = holds_back_courses and not before.holds_back_courses
  only_by_release = released.all_changes(before.released, (id, was, now) => {
    entered = courses.get(id).map(record => record.as_released())
    term = (if now is none { was } else { now })?.term else return true
    is_release = is_analyst and releases.get(term.number()) == this_release
    is_move(was, now, entered) or (now == entered and (is_release or is_first_start))
  })

  kept_released = tx.keeps_rule("what's released changes only in a release", only_by_release)
  proved require kept_released

  keeps_term = courses.all_changes(before.courses, (id, was, now) => {
    now is none or not before.released.has(id) or now?.course.term == was?.course.term
  })

  kept_term = tx.keeps_rule("a released course keeps its term", keeps_term)
  proved require kept_term

  moves_at_once = courses.all_changes(before.courses, (id, was, now) => {
    (some(later), some(counted)) = (now, released.get(id)) else return true
    later.owner == was?.owner or later.owner == counted.owner
  })

  kept_moves = tx.keeps_rule("a released course moves to its instructor at once", moves_at_once)
  proved require kept_moves
}

// Whether a released course has only gone to the instructor that it's now `entered` under.
fn is_move(was: Released?, now: Released?, entered: Released?) -> Bool {
  (some(earlier), some(Released { owner, .. })) = (was, entered) else return false
  now == Released { ..earlier, owner }
}
