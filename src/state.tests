// These tests break each rule on purpose. The mutations never do, so nothing else would notice if a
// rule were weakened or removed.
import ./fixtures { taught_by }

fn record_of(name: Str, code: Str = "BIO 301") -> Record {
  Record { owner: "{name}@example.com", course: taught_by(name, code) }
}

fn passes_rules(user_id: Str, role: Role, before: State, make_edit: fn(edit State)) -> Bool {
  var after = copy before, tx = saved_state.fake_tx(user_id, Moment.epoch(), role.rank())
  make_edit(edit after)
  saved_state.run_rules(before, after, edit tx)
  tx.broken_rule is none
}

// Whether the rules let this person change a course's row from `was` to `now`.
fn may_change(user_id: Str, role: Role, was: Record?, now: Record?) -> Bool {
  var before = State {}
  before.put_person(user_id, "Someone", "{user_id}@example.com")
  if was is some(record) { before.courses.put("1", record) }
  passes_rules(user_id, role, before, db => {
    if now is some(record) { db.courses.put("1", record) } else { db.courses.remove("1") }
  })
}

test "only the office sets someone else's name" {
  expect passes_rules("ann", :instructor, State {}, db => db.names.put("ann", "Ann"))
  expect not passes_rules("bo", :instructor, State {}, db => db.names.put("ann", "Ann"))
  expect passes_rules("bo", :analyst, State {}, db => db.names.put("ann", "Ann"))
}

test "nobody takes an address that isn't their account's" {
  expect not passes_rules(
    "bo",
    each(Role.all),
    State {},
    db => db.addresses.put("bo", "ann@example.com"),
  )
}

test "only an analyst who doesn't teach a course enters, changes or deletes it" {
  anns = some(record_of("ann"))
  (was, now) = each<(Record?, Record?)>(
    (none, anns),
    (anns, none),
    (anns, some(record_of("ann", "BIO 302"))),
    (anns, some(record_of("cy"))),
    (some(record_of("cy")), anns),
  )
  expect may_change("bo", :analyst, was, now)
  expect not may_change("bo", :instructor, was, now)
  expect not may_change("ann", each(Role.all), was, now)
}
