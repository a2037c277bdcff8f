// These tests break each rule on purpose. The mutations never do, so nothing else would notice if a
// rule were weakened or removed.
import ./helpers/fixtures { fall, lecture, seminar, spring, taught_by }

fn record_of(name: Str, code: Str = "BIO 301") -> Record {
  Record { owner: "{name}@example.com", course: taught_by(name, code) }
}

fn passes_rules(user_id: Str, role: Role, before: State, make_edit: fn(edit State)) -> Bool {
  var after = copy before, tx = saved_state.fake_tx(user_id, Moment.epoch(), role.rank())
  make_edit(edit after)
  saved_state.run_rules(before, after, edit tx)
  tx.broken_rule is none
}

// Whether the rules let this person change a course's row from `was` to `now`.
fn may_change(user_id: Str, role: Role, was: Record?, now: Record?) -> Bool {
  var before = State {}
  before.put_person(user_id, "Someone", "{user_id}@example.com")
  if was is some(record) { before.courses.put("1", record) }

  // A course has to be released before it's challenged.
  if was is some(record) and now?.open is not none {
    before.released.put("1", record.as_released())
  }

  passes_rules(user_id, role, before, db => {
    if now is some(record) { db.courses.put("1", record) } else { db.courses.remove("1") }
    if now is some(record) {
      _ = db.released.update("1", it => { it.owner = record.owner })
    }
  })
}

test "only the office sets someone else's name" {
  expect passes_rules("ann", :instructor, State {}, db => db.names.put("ann", "Ann"))
  expect not passes_rules("bo", :instructor, State {}, db => db.names.put("ann", "Ann"))
  expect passes_rules("bo", :analyst, State {}, db => db.names.put("ann", "Ann"))
}

test "nobody takes an address that isn't their account's" {
  expect not passes_rules(
    "bo",
    each(Role.all),
    State {},
    db => db.addresses.put("bo", "ann@example.com"),
  )
}

test "no account is added at an address that a course can't be entered under" {
  var after = State {}, tx = saved_state.fake_tx("jo", Moment.epoch(), Role.admin.rank())
  after.put_person("jo", "José", "josé@example.com")
  saved_state.run_rules(State {}, after, edit tx)
  expect tx.broken_rule is some(rule) and "{rule}".contains("an address that a course could have")
}

test "an analyst whose address isn't known changes no course" {
  expect not passes_rules("ann", :analyst, State {}, db => db.courses.put("1", record_of("ann")))
}

test "only an analyst who doesn't teach a course enters, changes or deletes it" {
  anns = some(record_of("ann"))
  (was, now) = each<(Record?, Record?)>(
    (none, anns),
    (anns, none),
    (anns, some(record_of("ann", "BIO 302"))),
    (anns, some(record_of("cy"))),
    (some(record_of("cy")), anns),
  )
  expect may_change("bo", :analyst, was, now)
  expect not may_change("bo", :instructor, was, now)
  expect not may_change("ann", each(Role.all), was, now)
}

test "a course belongs to the address on it, and to no other" {
  var readdressed = record_of("ann")
  readdressed.course.instructor.email = "cy@example.com"
  in_capitals = Record { ..record_of("ann"), course: taught_by("ANN", "BIO 301") }
  was = each(none, some(record_of("ann")))
  expect may_change("bo", :analyst, was, in_capitals)
  expect not may_change("bo", :analyst, was, readdressed)
  expect not may_change("bo", :analyst, was, Record { ..in_capitals, owner: "ANN@example.com" })
  expect not may_change("bo", :analyst, was, Record { ..record_of("ann"), owner: "cy@example.com" })
}

test "no course is entered twice, whether it's new or has been given another code" {
  var before = State {}
  before.put_person("bo", "Bo", "bo@example.com")
  before.courses.put("1", record_of("ann"))
  before.courses.put("2", record_of("cy", "ART 310"))
  id = each("2", "3")
  expect passes_rules("bo", :analyst, before, db => db.courses.put(id, record_of("cy", "BIO 302")))
  expect not passes_rules("bo", :analyst, before, db => db.courses.put(id, record_of("cy")))
}

// ## Challenges

fn anns_challenge() -> Challenge {
  Challenge {
    id: "c1",
    raised_by: "ann@example.com",
    raised_at: Moment.epoch(),
    described: seminar,
    proposed: lecture,
    reason: "It had 140 students.",
  }
}

fn challenged(open: Challenge = anns_challenge()) -> Record { Record { ..record_of("ann"), open } }

// Ann's course after Bo has given this verdict, and left it with this profile.
fn ruled(verdict: Verdict, profile: Profile) -> Record {
  var record = record_of("ann")
  record.course.profile = profile
  record.rulings.push(Ruling {
    challenge: anns_challenge(),
    verdict,
    reason: "I checked.",
    analyst_id: "bo",
    ruled_at: Moment.epoch(),
  })

  record
}

test "only its instructor challenges a course, in their own name" {
  unchallenged = record_of("ann")
  in_bos_name = challenged(open: Challenge { ..anns_challenge(), raised_by: "bo@example.com" })
  expect may_change("ann", :instructor, unchallenged, challenged())
  expect not may_change("bo", each(Role.all), unchallenged, challenged())
  expect not may_change(each("ann", "bo"), :analyst, unchallenged, in_bos_name)
  expect not may_change("bo", :analyst, none, challenged())
}

test "a challenge records the description that the course really had" {
  misquoted = challenged(open: Challenge { ..anns_challenge(), described: lecture })
  expect not may_change("ann", :instructor, record_of("ann"), misquoted)
}

test "a challenge stands until it's withdrawn or ruled on" {
  var described_anew = challenged()
  described_anew.course.profile = lecture
  reworded = challenged(open: Challenge { ..anns_challenge(), reason: "No reason." })
  expect may_change("ann", :instructor, challenged(), record_of("ann"))
  expect not may_change("ann", :instructor, challenged(), reworded)

  reassigned = Record { ..record_of("cy"), open: anns_challenge() }
  now = each<Record?>(none, record_of("ann"), described_anew, reworded, reassigned)
  expect not may_change("bo", :analyst, challenged(), now)
}

test "a ruling is an analyst's own, and is carried out" {
  expect may_change("bo", :analyst, challenged(), ruled(:upheld, lecture))
  expect may_change("bo", :analyst, challenged(), ruled(:rejected, seminar))
  expect not may_change("bo", :analyst, challenged(), ruled(:upheld, seminar))
  expect not may_change("bo", :analyst, challenged(), ruled(:rejected, lecture))
  expect not may_change("cy", :analyst, challenged(), ruled(:rejected, seminar))
  expect not may_change("bo", :instructor, challenged(), ruled(:rejected, seminar))
  expect not may_change("bo", :analyst, record_of("ann"), ruled(:rejected, seminar))
}

test "a ruling closes the challenge as it was written, and changes nothing else" {
  var reworded = ruled(:rejected, seminar), rescored = ruled(:rejected, seminar)
  reworded.rulings[0].challenge.reason = "No reason."
  rescored.course.ratings = taught_by("ann", "BIO 301", hundredths: 100).ratings
  left_open = Record { ..ruled(:rejected, seminar), open: anns_challenge() }
  expect not may_change("bo", :analyst, challenged(), each(reworded, rescored, left_open))
}

test "a course isn't entered with a ruling" {
  expect not may_change("bo", :analyst, none, ruled(:rejected, seminar))
}

test "a second ruling leaves the first as it was" {
  once = Record { ..ruled(:rejected, seminar), open: anns_challenge() }
  var twice = ruled(:rejected, seminar)
  twice.rulings.push(once.rulings[0])
  expect may_change("bo", :analyst, once, twice)
  twice.rulings[0].reason = "I never said that."
  expect not may_change("bo", :analyst, once, twice)
}

test "nobody rules on their own challenge" {
  var by_ann = ruled(:upheld, lecture)
  by_ann.rulings[0].analyst_id = "ann"
  expect not may_change("ann", :admin, challenged(), by_ann)
}

test "a ruling is never changed" {
  now = each(record_of("ann"), ruled(:upheld, lecture))
  expect not may_change("bo", :admin, ruled(:rejected, seminar), now)
}

// ## Releases

// Ann's course is "1", and has been released. Cy's is "2", and hasn't.
fn part_released() -> State {
  var db = State { holds_back_courses: true }
  db.put_person("bo", "Bo", "bo@example.com")
  db.courses.put("1", record_of("ann"))
  db.courses.put("2", record_of("cy", "ART 310"))
  db.released.put("1", record_of("ann").as_released())
  db
}

const by_bo = Release { at: Moment.epoch(), analyst_id: "bo" }

fn may_sign(role: Role, signed: Release?) -> Bool {
  var before = part_released()
  before.releases.put(1, Release { ..by_bo, analyst_id: "cy" })
  passes_rules("bo", role, before, db => {
    if signed is some(it) { db.releases.put(1, it) } else { db.releases.remove(1) }
  })
}

test "only the office releases a term, in their own name and for good" {
  expect may_sign(:analyst, by_bo)
  expect not may_sign(:instructor, by_bo)
  expect not may_sign(:admin, Release { ..by_bo, analyst_id: "di" })
  expect not may_sign(:admin, Release { ..by_bo, at: by_bo.at + 1s })
  expect not may_sign(:admin, none)
}

// Whether Bo may set what's released of this course, as he releases `term` or none.
fn may_set_released(term: Term?, id: Str, now: Released?) -> Bool {
  passes_rules("bo", :analyst, part_released(), db => {
    if term is some(it) { db.releases.put(it.number(), by_bo) }
    if now is some(row) { db.released.put(id, row) } else { db.released.remove(id) }
  })
}

test "what's released changes only in its term's release, and to what has been entered" {
  (anns, cys) = (record_of("ann").as_released(), record_of("cy").as_released())
  expect may_set_released(fall, "2", cys)
  expect not may_set_released(each(none, some(spring)), "2", cys)
  term = each(none, some(fall))
  expect not may_set_released(term, "2", Released { ..cys, profile: lecture })
  expect not may_set_released(term, "1", Released { ..anns, profile: lecture })
  expect not may_set_released(term, "1", each(none, some(cys)))
}

test "a released course keeps its term, and takes its place in groups to its new instructor" {
  var moved = record_of("ann")
  moved.course.term = spring
  expect not passes_rules("bo", :analyst, part_released(), db => db.courses.put("1", moved))
  follows = each(true, false)
  expect follows == passes_rules("bo", :analyst, part_released(), db => {
    db.courses.put("1", record_of("di"))
    if follows { db.released.put("1", record_of("di").as_released()) }
  })
}

test "an earlier build's courses can't be released a second time" {
  expect not passes_rules("bo", :admin, part_released(), db => { db.holds_back_courses = false })
}

test "nobody challenges an unreleased course" {
  var before = part_released()
  before.put_person("ann", "Ann", "ann@example.com")
  expect passes_rules("ann", :instructor, before, db => db.courses.put("1", challenged()))
  before.released.remove("1")
  expect not passes_rules("ann", each(Role.all), before, db => db.courses.put("1", challenged()))
}
