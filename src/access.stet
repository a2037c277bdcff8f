// Who may see and do what. Queries and mutations get their rows from these functions, and don't
// test the caller themselves.
part of state

// The person who is calling. Only this module can make one, so nobody can ask as someone else.
pub check Viewer { pub readonly address: Text, pub readonly is_analyst: Bool }

pub fn State.viewer(self, user: User) -> Viewer {
  claim result.address == @saved_address(user.id)
  claim result.is_analyst == (user.role >= 1)

  Viewer { address: @address_of(user.id), is_analyst: user.role >= Role.analyst.rank() }
}

// A change that nobody is signed in for gets "", which is no course's owner.
fn State.address_of(self, user_id: Str) -> Text { @addresses.get(user_id) else "" }

pub fn Viewer.teaches(self, record: Record) -> Bool { record.owner == @address }
pub fn Viewer.may_manage(self, record: Record) -> Bool { @is_analyst and not @teaches(record) }

// If a course has moved to another instructor, what the last one wrote stays with the office.
pub fn Viewer.visible_rulings(self, record: Record) -> List<Ruling> {
  record.rulings.filter(ruling => @is_analyst or ruling.challenge.raised_by == @address)
}

// ## For claims in other modules
// No code can call these, so they show nothing to anyone.

pub spec fn State.saved_courses(self) -> List<(Text, Record)> { @courses.entries() }
pub spec fn State.saved_course(self, id: Str) -> Record? { @courses.row(id) }
pub spec fn State.saved_released(self) -> List<(Text, Released)> { @released.entries() }
pub spec fn State.saved_release_of(self, id: Str) -> Released? { @released.row(id) }
pub spec fn State.saved_releases(self) -> List<(Int, Release)> { @releases.entries() }
pub spec fn State.saved_as_released(self, id: Str) -> Bool { @released.row(id) is not none }
pub spec fn State.saved_address(self, user_id: Str) -> Text { @addresses.row(user_id) else "" }

// The released courses that are entered under this address.
pub spec fn State.shown_to(self, address: Str) -> List<(Text, Record)> {
  @saved_courses()
    .filter(entry => entry.1.owner == address)
    .filter(entry => @saved_as_released(entry.0))
}

// ## For anyone who is signed in

// Someone else's course, or an unreleased one, is refused just as a missing one is, so that no
// instructor can tell what exists.
pub fn State.course(self, viewer: Viewer, id: Str) -> Record {
  claim succeeds
    == (@courses.row(id) is some(saved)
      and (viewer.is_analyst or (saved.owner == viewer.address and @saved_as_released(id))))
  claim if succeeds { @courses.row(id) == result }

  record = @courses.get(id) else fail no_such_course()
  if not (viewer.is_analyst or (viewer.teaches(record) and @is_released(id))) {
    fail no_such_course()
  }

  record
}

pub fn State.is_released(self, id: Str) -> Bool { @released.has(id) }

fn no_such_course() -> calls.CallError {
  calls.not_found("That course has been deleted, or isn't one that you can open.")
}

// The courses that groups are drawn from. Other modules can only get `Peer`s out of it, and that's
// all of other people's courses that an instructor's query can reach.
pub type Pool { counted: List<Released> }

pub spec fn Pool.up_to(self, term: Term) -> List<Released> {
  @counted.filter(it => it.term.number() <= term.number())
}

pub fn State.released_pool(self) -> Pool {
  Pool { counted: @released.all().to_list().map(entry => entry.1) }
}

// The pool as far as this term, if that were released now.
pub fn State.pool_if_released(self, viewer: Viewer, term: Term) -> Pool {
  proved require viewer.is_analyst
  claim result.up_to(term) == brief.if_released_now(self, term)

  earlier = @released_pool().counted.filter(it => it.term.number() < term.number())
  entered = @courses.all().to_list().map(entry => entry.1.as_released())
  prove identical(entered, brief.as_entered(self))
  prove earlier
    == @saved_released().map(entry => entry.1).filter(it => it.term.number() < term.number())
  Pool { counted: earlier + entered.filter(it => it.term == term) }
}

// Every course up to this term that `owner` doesn't teach, with its names taken off.
pub fn Pool.peers_of(self, owner: Str, term: Term) -> List<Peer> {
  claim result == @up_to(term)
    .filter(it => it.owner != owner)
    .map(it => Peer { profile: it.profile, ratings: it.ratings })

  var peers = List<Peer>()
  for it in @counted {
    if it.term.number() <= term.number() and it.owner != owner {
      peers.push(Peer { profile: it.profile, ratings: it.ratings })
    }
  }

  peers
}

// The time of the latest release of this term or an earlier one.
pub fn State.released_at(self, term: Term) -> Moment? {
  up_to_term = @releases.all().to_list().filter(entry => entry.0 <= term.number())
  up_to_term.map(entry => entry.1.at).max()
}

// A course on which `user_id` may raise or withdraw a challenge.
pub fn State.course_to_challenge(self, user_id: Str, id: Str) -> Record {
  if @courses.get(id) is some(record)
      and record.owner == @address_of(user_id)
      and @is_released(id) {
    return record
  }

  fail calls.not_found("You can only challenge a course that's entered under your address.")
}

// The released courses that the viewer teaches, each with its id.
pub fn State.own_courses(self, viewer: Viewer) -> List<(Text, Record)> {
  claim result == @shown_to(viewer.address)

  @taught_by(viewer).filter(entry => @is_released(entry.0))
}

fn State.taught_by(self, viewer: Viewer) -> List<(Text, Record)> {
  claim result == @courses.entries().filter(entry => entry.1.owner == viewer.address)

  found = @courses.all_with_key(it => it.owner, viewer.address).to_list()
  spec own = @courses.entries().filter(entry => entry.1.owner == viewer.address)
  proof same_courses_same_list(found, own)
  found
}

// ## For the office

pub fn State.all_courses(self, _: Staff) -> List<(Text, Record)> { @courses.all().to_list() }

pub fn State.courses_in(self, staff: Staff, term: Term) -> List<(Text, Record)> {
  @all_courses(staff).filter(((_, record)) => record.course.term == term)
}

pub fn State.unreleased_in(self, staff: Staff, term: Term) -> List<(Text, Record)> {
  claim result == @saved_courses()
    .filter(entry => entry.1.course.term == term and not @saved_as_released(entry.0))

  @all_courses(staff).filter(entry => entry.1.course.term == term and not @is_released(entry.0))
}

// What a discard by the analyst `user_id` would delete. That leaves out the courses they teach.
pub fn State.courses_to_discard(
  self,
  staff: Staff,
  user_id: Str,
  term: Term,
) -> List<(Text, Record)> {
  claim result
    == @saved_courses().filter(entry => @is_discardable(entry.0, term, @saved_address(user_id)))

  own = @address_of(user_id)
  unreleased = @unreleased_in(staff, term)
  prove is_in_order(unreleased)
  found = unreleased.filter(entry => entry.1.owner != own)
  spec due = @saved_courses().filter(entry => @is_discardable(entry.0, term, own))
  proof same_courses_same_list(found, due)
  found
}

pub fn State.all_released(self, _: Staff) -> List<(Text, Released)> { @released.all().to_list() }
pub fn State.all_releases(self, _: Staff) -> List<(Int, Release)> { @releases.all().to_list() }
pub fn State.resent_mail(self, _: Staff) -> List<(Text, Text)> { @resent.all().keys() }

// Each course that's waiting for its term's next release, with its id.
pub fn State.waiting(self, _: Staff) -> List<(Text, Waiting)> {
  claim every entry in result { @is_waiting(entry.0, entry.1.term()) }
  claim every id: Text {
    every term: Term {
      if @is_waiting(id, term) {
        any entry in result { entry.0 == id and entry.1.term() == term }
      }
    }
  }

  entered =
    @courses.all().to_list().filter(entry => @released.get(entry.0) != entry.1.as_released())
  deleted = @released.all().to_list().filter(entry => not @courses.has(entry.0))
  differing: List<(Text, Waiting)> = entered.map(
    ((id, record)) => (
      id,
      if @is_released(id) { Waiting.changed(record.course) } else { Waiting.new(record.course) },
    )
  )
  gone: List<(Text, Waiting)> = deleted.map(((id, was)) => (id, Waiting.deleted(was.term)))
  prove every id: Text {
    if @courses.row(id) is some(record) and @released.row(id) != @as_entered(id) {
      entered.has((id, record))
        and any entry in differing { entry.0 == id and entry.1.term() == record.course.term }
    }
  }

  prove every id: Text {
    if @released.row(id) is some(was) and @courses.row(id) is none {
      deleted.has((id, was)) and any entry in gone { entry.0 == id and entry.1.term() == was.term }
    }
  }

  spec first = differing
  spec second = gone
  found = differing + gone
  prove every entry in first { found.has(entry) }
  prove every entry in second { found.has(entry) }
  found
}

// The saved course that has this one's code and term.
pub fn State.same_class(self, _: Staff, entered: Course) -> Course? {
  (_, record) = try @courses.find(it => it.class, entered.class_key())
  record.course
}

// Those that have an open challenge, with the oldest challenge first.
pub fn State.challenged_courses(self, _: Staff) -> List<(Text, Record)> {
  @courses.all_by(it => it.challenged_at).to_list()
}

// A course that the analyst `user_id` may correct, delete or rule on.
pub fn State.course_to_manage(self, _: Staff, user_id: Str, id: Str) -> Record {
  record = @courses.get(id) else fail no_such_course()
  @check_not_own(user_id, record.owner)
  record
}

// An analyst who also teaches has no say over their own courses.
fn State.check_not_own(self, user_id: Str, owner: Str) {
  if owner == @address_of(user_id) {
    fail calls.forbidden("You teach this course, so another analyst has to do that.")
  }
}
