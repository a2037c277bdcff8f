// Plays drawn steps on the real server and on a plain list, written from the papers alone.
// The proofs stop at the functions that an export calls, and this goes from sign-in to the reply.
import calls { Edit, Seen }
import extra/data_table { Query }
import server/scenarios { TestClient, kill, start }
import ../share/challenge { Verdict }
import ../share/course { Course, Profile, Term }
import ../share/grouping { Breadth }
import ./catalog
import ./challenges { Request }
import ./courses
import ./discards
import ./main { play }
import ./reports
import ./standing { MiddleRange, Standing }
import ./terms { Backlog }
import ./helpers/fixtures { fall, lecture, seminar, spring, taught_by }
import ./helpers/office_work { backlogs, correct, discarding, releasing }
import ./helpers/users { accepts, invited, joined, signed_in }

// Bo is an analyst who also teaches. The admin teaches nothing.
type Person = ann | bo | cy

table Kind    | profile: Profile {
  seminar     | seminar
  other_level | Profile { ..seminar, level: :graduate }
  other_size  | lecture
  required    | Profile { ..seminar, compulsion: :required }
}

table When | term: Term {
  earlier  | spring
  later    | fall
}

// With few codes and few targets, steps often meet.
type Number = Int where 0 <= it <= 3
type Target = Int where 0 <= it <= 1
type Hundredths = Int where 398 <= it <= 402

data Details { teacher: Person, when: When, kind: Kind, score: Hundredths, is_in_capitals: Bool }

// Two batches in three have their term released as soon as they're entered.
data Batch { details: Details, copies: Number, luck: Luck }
type Luck = Int where 0 <= it <= 2

type Action =
  | enter(Number, Details)
  | correct(Number, Details)
  | delete
  | raise(Kind)
  | withdraw
  | rule(Verdict)
  | raise_and_rule(Kind, Verdict)
  | release(When)
  | discard(When)
  | restart

// With no caller, it's done by someone who is allowed to.
data Step { action: Action, target: Target, caller: Person? }
type Steps = List<Step> where it.size <= 12
type Batches = List<Batch> where 3 <= it.size <= 8

data Row {
  id: Text,
  number: Int,
  details: Details,
  released: Details? = none,
  proposed: Kind? = none,
  rulings: List<Ruled> = [],
}

data Ruled { challenger: Person, verdict: Verdict, from: Profile, to: Profile }

// `deleted` has the released courses that have been deleted since their term's last release.
data World {
  office: TestClient,
  clients: List<TestClient>,
  rows: List<Row> = [],
  deleted: List<Details> = [],
}

fn course_of(number: Int, details: Details) -> Course {
  (name, code): (Text, Text) = if details.is_in_capitals {
    (details.teacher.name.upper_ascii(), "BIO {number}")
  } else {
    (details.teacher.name, "bio{number}")
  }

  taught_by(
    name,
    code,
    hundredths: details.score,
    profile: details.kind.profile,
    term: details.when.term,
  )
}

fn Row.course(self) -> Course { course_of(@number, @details) }

fn Row.is_class(self, number: Int, when: When) -> Bool {
  @number == number and @details.when == when
}

// Whether `caller`, or else the admin, may do the office's work on one of this teacher's courses.
fn may_manage(caller: Person?, teacher: Person) -> Bool {
  caller is none or (caller == :bo and teacher != :bo)
}

fn World.client(self, person: Person?) -> TestClient {
  if person is some(it) { @clients[Int(it)] } else { @office }
}

// Makes the call, and expects it to be accepted just if it's allowed. A refusal has to be in words,
// and not the 500 of a broken rule.
fn World.accepts<T: Owned>(
  self,
  caller: Person?,
  call: calls.ExportCall<T>,
  is_allowed: Bool,
) -> Bool {
  status = @client(caller).post_call(call).status()
  expect if is_allowed { status == 200 } else { 400 <= status < 500 }
  is_allowed
}

fn World.enter(edit self, caller: Person?, number: Int, details: Details) {
  adding = Server.courses.add(course_of(number, details))
  if may_manage(caller, details.teacher)
      and @rows.all(it => not it.is_class(number, details.when)) {
    @rows.push(Row { id: @client(caller).send(adding), number, details })
  } else {
    _ = @accepts(caller, adding, false)
  }
}

fn World.backlog(self, when: When) -> Backlog {
  rows = @rows.filter(it => it.details.when == when)
  Backlog {
    new: rows.count(it => it.released is none),
    changed: rows.count(
      it => it.released is some(was)
        and (was.kind, was.score) != (it.details.kind, it.details.score)
    ),
    deleted: @deleted.count(it => it.when == when),
  }
}

fn World.apply_release(edit self, when: When) {
  @deleted.retain(it => it.when != when)
  for edit row in @rows {
    if row.details.when == when { row.released = row.details }
  }
}

fn World.release(edit self, caller: Person?, when: When) {
  is_allowed = (caller is none or caller == :bo) and @backlog(when) != Backlog {}
  var then = copy self
  then.apply_release(when)
  newly_released = @rows.filter(it => it.details.when == when and it.released is none)
  shown = @office.send(Server.terms.plan(when.term)).confirmation
  expect shown.backlog == @backlog(when)
  expect shown.mailed == Set.of(newly_released.map(it => it.details.teacher)).size
  expect shown.without_standing
    == then.rows.count(it => it.details.when == when and then.comparison(it) is none)
  if @accepts(caller, releasing(@office, term: when.term), is_allowed) { @apply_release(when) }
}

// Bo's own courses stay when he discards, since nobody deletes a course that they teach.
fn World.discard(edit self, caller: Person?, when: When) {
  analyst = if caller == :bo { caller } else { none }
  unreleased = @rows.filter(it => it.details.when == when and it.released is none)
  going = unreleased.filter(it => may_manage(analyst, it.details.teacher)).map(it => it.id)
  listed = @client(analyst).send(Server.discards.list(when.term, Query { page_size: 100 })).rows
  expect listed.map(it => it.id).sorted() == going.sorted()
  shown = @client(analyst).send(Server.discards.plan(when.term))
  expect shown.confirmation.count == going.size and shown.own == unreleased.size - going.size
  is_allowed = caller == analyst and not going.is_empty()
  if @accepts(caller, discarding(@client(analyst), term: when.term), is_allowed) {
    @rows.retain(it => not going.has(it.id))
  }
}

fn World.take_step(edit self, step: Step) {
  Step { action, target, caller } = step
  if action is :enter(number, details) { return @enter(caller, number, details) }
  if action is :release(when) { return @release(caller, when) }
  if action is :discard(when) { return @discard(caller, when) }
  var row = copy (@rows.get(target) else return)
  teacher = row.details.teacher
  challenger = caller else teacher
  challenge_id = @office.send(Server.reports.one(row.id)).cases.first()?.id else "none"
  match action {
    :enter(_, _) | :release(_) | :discard(_) => never
    :correct(number, details) => {
      keeps_the_case = details.teacher == teacher and details.kind == row.details.kind
      is_allowed = may_manage(caller, teacher)
        and may_manage(caller, details.teacher)
        and (row.proposed is none or keeps_the_case)
        and (row.released is none or details.when == row.details.when)
        and @rows.all(it => it.id == row.id or not it.is_class(number, details.when))
      update = Server.courses.update(row.id, Edit.of(row.course(), course_of(number, details)))
      if @accepts(caller, update, is_allowed) { row = Row { ..row, number, details } }
    }
    :delete => {
      is_allowed = may_manage(caller, teacher) and row.proposed is none
      if @accepts(caller, Server.courses.delete(row.id, Seen.of(row.course()), none), is_allowed) {
        if row.as_counted() is some(counted) { @deleted.push(counted) }
        _ = @rows.remove(target)
        return
      }
    }
    :raise(kind) => {
      is_allowed = challenger == teacher
        and row.released is not none
        and row.proposed is none
        and kind != row.details.kind
      request = Request { proposed: kind.profile, reason: "Look again." }
      raise = Server.challenges.raise(row.id, Seen.of(row.details.kind.profile), request, none)
      if @accepts(challenger, raise, is_allowed) { row.proposed = kind }
    }
    :withdraw => {
      is_allowed = challenger == teacher and row.proposed is not none
      withdraw = Server.challenges.withdraw(row.id, challenge_id)
      if @accepts(challenger, withdraw, is_allowed) { row.proposed = none }
    }
    :rule(verdict) => {
      is_allowed = may_manage(caller, teacher) and row.proposed is not none
      rule = Server.challenges.rule(row.id, challenge_id, verdict, "I looked.")
      if @accepts(caller, rule, is_allowed) and row.proposed.take() is some(kind) {
        from = row.details.kind.profile
        row.rulings.push(Ruled { challenger: teacher, verdict, from, to: kind.profile })
        if verdict is :upheld { row.details.kind = kind }
      }
    }
    :raise_and_rule(kind, verdict) => {
      @take_step(Step { action: :raise(kind), target, caller: none })
      return @take_step(Step { action: :rule(verdict), target, caller })
    }
    :restart => {
      kill()
      start([])
    }
  }

  @rows[target] = row
}

// A released course counts with what it had then, under whoever teaches it now.
fn Row.as_counted(self) -> Details? { Details { ..try @released, teacher: @details.teacher } }

// The breadth of a row's group, and the scores in it.
fn World.comparison(self, own: Row) -> (Breadth, List<Int>)? {
  (profile, when) = (own.details.kind.profile, own.details.when)
  var then = copy self
  if own.released is none { then.apply_release(when) }
  counted = then.rows.filter_map(it => it.as_counted()) + then.deleted
  others = counted.filter(it => it.teacher != own.details.teacher and Int(it.when) <= Int(when))
  widest = others.filter(it => it.kind.profile.compulsion == profile.compulsion)
  wider = widest.filter(it => it.kind.profile.size == profile.size)
  closest = wider.filter(it => it.kind.profile.level == profile.level)
  groups = [
    (Breadth.exact, closest),
    (Breadth.any_level, wider),
    (Breadth.any_level_or_size, widest),
  ]
  (breadth, group) = try groups.first_where(((_, it)) => it.size >= 5)
  (breadth, group.map(it => Int(it.score)).sorted())
}

// A course is beyond most of its group just when it's outside the middle range.
fn standing_in(sorted: [Int], score: Int) -> Standing {
  middle = sorted[sorted.size / 4..sorted.size - sorted.size / 4]
  (low, high) = (middle[0], middle[middle.size - 1])
  Standing {
    group_size: sorted.size,
    range: MiddleRange { low, high },
    median: (middle[(middle.size - 1) / 2] + middle[middle.size / 2]).ceil_div(2),
    lower: sorted.count(it => it < score),
    same: sorted.count(it => it == score),
    higher: sorted.count(it => it > score),
    band: if score < low {
      :lower_than_most
    } else if score > high {
      :higher_than_most
    } else {
      :middle
    },
  }
}

fn World.expect_own_lists(self) {
  for person in Person.all {
    listed = @client(person).send(Server.reports.mine())
    own = @rows.filter(it => it.details.teacher == person and it.released is not none)
    expect listed.map(it => (it.id, it.breadth, it.overall.standing)).sorted_by(it => it.0[..])
      == own.map(it => (it.id, @comparison(it)?.0, @standing(it))).sorted_by(it => it.0[..])
  }
}

fn World.standing(self, row: Row) -> Standing? {
  @comparison(row).map(((_, scores)) => standing_in(scores, row.details.score))
}

fn World.expect_office_lists(self) {
  listed = @office.send(Server.catalog.list(Query { page_size: 100 })).page.rows
  expect listed.map(it => (it.id, it.is_released, it.breadth)).sorted_by(it => it.0[..])
    == @rows
      .map(it => (it.id, it.released is not none, @comparison(it)?.0))
      .sorted_by(it => it.0[..])
  expect backlogs(@office).filter(it => it != Backlog {})
    == When.all.reversed().map(it => @backlog(it)).filter(it => it != Backlog {})
}

fn World.expect_report(self, row: Row, reader: Person) {
  asking = Server.reports.one(row.id)
  if reader != :bo and (reader != row.details.teacher or row.released is none) {
    expect @client(reader).send(asking) fails e and e.kind is :not_found
    return
  }

  report = @client(reader).send(asking)
  expect report.course == row.course() and report.breadth == @comparison(row)?.0
  expect report.results[0].standing == @standing(row)
  expect report.is_released == (row.released is not none)

  seen = row.rulings.filter(it => reader == :bo or it.challenger == reader)
  var cases = List<(Verdict?, Profile?)>()
  for at, it in seen {
    cases.push((it.verdict, row.changed_since(it, seen[at + 1..])))
  }

  if row.proposed is not none { cases.push((none, none)) }
  expect report.cases.map(it => (it.decision?.verdict, it.decision?.changed_to)) == cases.reversed()
}

// What the office has made of the description that a ruling granted, given the later ones that its
// reader sees.
fn Row.changed_since(self, ruled: Ruled, later: [Ruled]) -> Profile? {
  var now = ruled.to
  real = @details.kind.profile
  if @is_undone(ruled, later, it => it.size) { now.size = real.size }
  if @is_undone(ruled, later, it => it.level) { now.level = real.level }
  if @is_undone(ruled, later, it => it.compulsion) { now.compulsion = real.compulsion }
  if now != ruled.to { now } else { none }
}

fn Row.is_undone<T: Equal>(
  self,
  ruled: Ruled,
  later: [Ruled],
  part_of: pure fn(Profile) -> T,
) -> Bool {
  ruled.changes(part_of)
    and not later.any(it => it.changes(part_of))
    and @rulings.last_where(it => it.changes(part_of)) is some(last)
    and part_of(last.to) != part_of(@details.kind.profile)
}

fn Ruled.changes<T: Equal>(self, part_of: pure fn(Profile) -> T) -> Bool {
  @verdict is :upheld and part_of(@from) != part_of(@to)
}

test "the server agrees with a plain list of courses" (batches: Batches, steps: Steps)
    with scenarios {
  set_time_limit(5m)
  play(() => {
    clients = [joined("ann"), invited("bo", :analyst).0, joined("cy")]
    var world = World { office: signed_in("admin"), clients }
    for batch in batches {
      for _ in 0..=batch.copies { world.enter(none, world.rows.size, batch.details) }
      if batch.luck > 0 { world.release(none, batch.details.when) }
    }

    for step in steps {
      world.take_step(step)
      world.expect_own_lists()
    }

    world.expect_office_lists()
    for row in world.rows {
      for reader in Person.all { world.expect_report(row, reader) }
    }
  })
}
