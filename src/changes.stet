// Every edit to the private tables. Each one refuses, in words, whatever would break a rule.
// A server that refused everything would keep the rules too, so the claims here say just when an
// edit is accepted, and that it saves what was asked for.
part of state

// ## People

pub fn State.put_person(edit self, user_id: Str, name: PersonName, address: Str) {
  @names.put(user_id, name)
  @addresses.put(user_id, address_key(address))
}

pub fn State.remove_person(edit self, user_id: Str) {
  @names.remove(user_id)
  @addresses.remove(user_id)
}

// ## Courses
// These take a Staff, which only an export for the office is given.

// Returns the new course's id.
pub fn State.add_course(edit self, _: Staff, edit tx: Tx, entered: Course) -> Text {
  spec owner = address_key(entered.instructor.email)
  claim succeeds
    == (owner != (old self).saved_address(old tx.user_id)
      and old @times_entered(entered.class_key()) == 0)
  claim if succeeds {
    (old self).saved_course(result) is none
      and @has_saved(old self, result, Record { owner, course: entered })
      and not @saved_as_released(result)
  }

  // An import calls this in a loop, and its proof goes by this.
  claim every class: (Int, Text) { @times_entered(class) <= max(1, old @times_entered(class)) }

  record = Record(entered)
  @check_not_own(tx.user_id, record.owner)
  id = tx.new_id()
  @check_not_repeated(id, entered)
  if @released.has(id) { panic("a new id was a deleted course's") }
  @courses.insert(id, record)
  id
}

pub fn State.correct_course(edit self, staff: Staff, tx: Tx, id: Str, corrected: Course) {
  spec address = address_key(corrected.instructor.email)
  claim succeeds
    == ((old self).saved_course(id) is some(was)
      and was.owner != old @saved_address(tx.user_id)
      and address != old @saved_address(tx.user_id)
      and (was.open is none or (address == was.owner and corrected.profile == was.course.profile))
      and (not (old self).saved_as_released(id) or corrected.term == was.course.term)
      and not (old self).is_another_course(id, corrected.class_key()))
  claim if succeeds {
    (old self).saved_course(id) is some(was)
      and @has_saved(old self, id, Record { ..was, owner: address, course: corrected })
  }

  saved = @course_to_manage(staff, tx.user_id, id)
  owner = address_key(corrected.instructor.email)
  @check_not_own(tx.user_id, owner)
  if @released.has(id) and corrected.term != saved.course.term {
    fail calls.invalid(
      "This course has been released, so its term can't be changed. Delete it and enter it again."
    )
  }

  @check_not_repeated(id, corrected)
  if saved.open is not none
      and (owner != saved.owner or corrected.profile != saved.course.profile) {
    fail calls.invalid(
      "This course has an open challenge. Rule on that before you change its description or its instructor."
    )
  }

  @courses.put(id, Record { ..saved, owner, course: corrected })
  if @released.get(id) is some(was) { @released.put(id, Released { ..was, owner }) }
}

pub fn State.delete_course(edit self, staff: Staff, tx: Tx, id: Str) {
  claim succeeds
    == ((old self).saved_course(id) is some(was)
      and was.owner != old @saved_address(tx.user_id)
      and was.open is none)
  claim if succeeds { @has_saved(old self, id, none) }

  if @course_to_manage(staff, tx.user_id, id).open is not none {
    fail calls.invalid("This course has an open challenge. Rule on that before you delete it.")
  }

  @courses.remove(id)
}

pub fn State.discard_unreleased(edit self, staff: Staff, tx: Tx, term: Term) {
  spec caller = (old self).saved_address(tx.user_id)

  // An unreleased course never has a challenge, by rules.stet, but this doesn't count on that.
  claim succeeds
    == ((any id: Text { (old self).is_discardable(id, term, caller) }) and every id: Text {
      if (old self).is_discardable(id, term, caller) { (old self).saved_course(id)?.open is none }
    })

  claim if succeeds { @has_discarded(old self, term, caller) }

  due = @courses_to_discard(staff, tx.user_id, term)
  if due.is_empty() {
    if @unreleased_in(staff, term).is_empty() {
      fail calls.invalid("{term.label()} has no unreleased courses, so there's nothing to discard.")
    }

    fail calls.forbidden(
      "You teach every unreleased course in {term.label()}, so another analyst has to do that."
    )
  }

  spec ids = due.map(entry => entry.0)
  for done, (id, _) in due {
    invariant identical(self, State { ..old self, courses: @courses })
    invariant every it: Text {
      @courses.row(it) == if ids[..done].has(it) { none } else { (old self).courses.row(it) }
    }

    invariant every (_, record) in due[..done] { record.open is none }

    @delete_course(staff, tx, id)
  }
}

fn State.check_not_repeated(self, id: Str, entered: Course) {
  if @courses.find(it => it.class, entered.class_key()) is some((other_id, _)) and other_id != id {
    fail calls.invalid(
      "{entered.code} has already been entered for {entered.term.label()}.",
      field: "code",
    )
  }
}

// ## Challenges

pub fn State.raise_challenge(edit self, edit tx: Tx, id: Str, proposed: Profile, reason: Reason) {
  claim succeeds
    == ((old self).saved_course(id) is some(was)
      and was.owner == (old self).saved_address(old tx.user_id)
      and (old self).saved_as_released(id)
      and was.open is none
      and proposed != was.course.profile)
  claim if succeeds {
    (old self).saved_course(id) is some(was)
      and @saved_course(id)?.open is some(raised)
      and raised.proposed == proposed
      and raised.reason == reason
      and @has_saved(old self, id, Record { ..was, open: raised })
  }

  saved = @course_to_challenge(tx.user_id, id)
  described = saved.course.profile
  if saved.open is not none {
    fail calls.invalid("You already have an open challenge for this course.")
  }

  if proposed == described {
    fail calls.invalid("That's how it's already described. Change its size, level or compulsion.")
  }

  open = Challenge {
    id: tx.new_id(),
    raised_by: saved.owner,
    raised_at: tx.now,
    described,
    proposed,
    reason,
  }

  @courses.put(id, Record { ..saved, open })
}

pub fn State.withdraw_challenge(edit self, tx: Tx, id: Str, challenge_id: Str) {
  claim succeeds
    == ((old self).saved_course(id) is some(was)
      and was.owner == old @saved_address(tx.user_id)
      and (old self).saved_as_released(id)
      and was.open?.id == challenge_id)
  claim if succeeds {
    (old self).saved_course(id) is some(was)
      and @has_saved(old self, id, Record { ..was, open: none })
  }

  saved = @course_to_challenge(tx.user_id, id)
  _ = still_open(saved, challenge_id)
  @courses.put(id, Record { ..saved, open: none })
}

pub fn State.rule_on_challenge(
  edit self,
  staff: Staff,
  tx: Tx,
  id: Str,
  challenge_id: Str,
  verdict: Verdict,
  reason: Reason,
) {
  claim succeeds
    == ((old self).saved_course(id) is some(was)
      and was.owner != old @saved_address(tx.user_id)
      and was.open?.id == challenge_id)
  claim if succeeds {
    @saved_course(id) is some(now)
      and now.rulings.last() is some(ruling)
      and ruling.challenge.id == challenge_id
      and ruling.verdict == verdict
      and ruling.reason == reason
      and now.open is none
      and @has_saved(old self, id, now)
  }

  var record = @course_to_manage(staff, tx.user_id, id)
  open = still_open(record, challenge_id)
  if verdict is :upheld { record.course.profile = open.proposed }
  record.rulings.push(Ruling {
    challenge: open,
    verdict,
    reason,
    analyst_id: tx.user_id,
    ruled_at: tx.now,
  })

  record.open = none
  @courses.put(id, record)
}

// A challenge is never edited, so its id is enough to show that it's the one that the person saw.
fn still_open(record: Record, challenge_id: Str) -> Challenge {
  if record.open is some(open) and open.id == challenge_id { return open }
  if record.rulings.first_where(it => it.challenge.id == challenge_id) is some(ruling) {
    fail calls.invalid("That challenge has already been {ruling.verdict.name}.")
  }

  fail calls.invalid("That challenge has been withdrawn.")
}

// ## Releases

pub fn State.release_term(edit self, staff: Staff, tx: Tx, term: Term) {
  claim succeeds == (any id: Text { (old self).is_waiting(id, term) })
  claim if succeeds {
    identical(@courses, old @courses)
      and @releases.row(term.number()) == Release { at: tx.now, analyst_id: tx.user_id }
      and @releases.differs_only_at(old @releases, term.number())
  }

  // It takes all that's waiting in the term, and nothing else.
  claim if succeeds {
    every id: Text {
      @released.row(id)
        == if (old self).is_waiting(id, term) {
          @as_entered(id)
        } else {
          (old self).released.row(id)
        }
    }
  }

  due = @waiting(staff).filter(entry => entry.1.term() == term)
  if due.is_empty() { fail calls.invalid("Nothing is waiting in {term.label()}.") }
  spec ids = due.map(entry => entry.0)
  for done, (id, _) in due {
    invariant every it: Text {
      @released.row(it)
        == if ids[..done].has(it) { (old self).as_entered(it) } else { (old self).released.row(it) }
    }

    match @courses.get(id) {
      some(record) => @released.put(id, record.as_released())
      none => @released.remove(id)
    }
  }

  @releases.put(term.number(), Release { at: tx.now, analyst_id: tx.user_id })
}

// Instructors have already seen what an earlier build saved, so it counts as released as it stands.
pub fn State.release_earlier_courses(edit self) {
  claim @holds_back_courses
  claim if old @holds_back_courses {
    identical(self, old self)
  } else {
    every (id, _) in @courses.entries() { @released.row(id) == @as_entered(id) }
  }

  if @holds_back_courses { return }
  saved = @courses.all().to_list()
  for done, (id, record) in saved {
    invariant every (it, _) in saved[..done] { @released.row(it) == @as_entered(it) }

    @released.put(id, record.as_released())
  }

  @holds_back_courses = true
}

// ## A release's mail

pub fn State.mark_mail_resent(edit self, _: Staff, tx: Tx, term: Str, address: Str) {
  @resent.put((term, address), tx.now)
}

pub fn State.mark_mail_sent(edit self, term: Str, address: Str) { @resent.remove((term, address)) }

// ## For the claims above

// Whether the course `id` is now `record`, and every other course is as it was `before`. So is all
// that has been released, apart from whose this course is.
pub spec fn State.has_saved(self, before: State, id: Str, record: Record?) -> Bool {
  @courses.row(id) == record
    and @courses.differs_only_at(before.courses, id)
    and identical(@releases, before.releases)
    and @released.differs_only_at(before.released, id)
    and @released.row(id).map(it => (it.term, it.profile, it.ratings))
      == before.released.row(id).map(it => (it.term, it.profile, it.ratings))
}

// Whether `id` is an unreleased course in this term, which isn't taught at the address `caller`.
pub spec fn State.is_discardable(self, id: Str, term: Term, caller: Str) -> Bool {
  @courses.row(id) is some(record)
    and record.course.term == term
    and @released.row(id) is none
    and record.owner != caller
}

// Whether all such courses have gone since `before`, and nothing else has changed.
pub spec fn State.has_discarded(self, before: State, term: Term, caller: Str) -> Bool {
  identical(self, State { ..before, courses: @courses }) and every id: Text {
    @courses.row(id)
      == if before.is_discardable(id, term, caller) { none } else { before.courses.row(id) }
  }
}

pub spec fn State.times_entered(self, class: (Int, Text)) -> Int {
  @courses.rows_with(it => it.class, class).size()
}

pub spec fn State.is_another_course(self, id: Str, class: (Int, Text)) -> Bool {
  any other_id: Text {
    other_id != id and @courses.row(other_id) is some(other) and other.course.class_key() == class
  }
}

// The course `id` as it stands, in the form that a release saves.
pub spec fn State.as_entered(self, id: Str) -> Released? {
  Record { owner, course, .. } = try @courses.row(id)
  Released { owner, term: course.term, profile: course.profile, ratings: course.ratings }
}

pub spec fn State.is_waiting(self, id: Str, term: Term) -> Bool {
  (now, was) = (@as_entered(id), @released.row(id))
  now != was and (if now is none { was } else { now })?.term == term
}
