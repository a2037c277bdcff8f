// What the server saves. The tables are private to this module, whose other parts are the only way
// to them: access.stet reads them, changes.stet edits them, and rules.stet limits every edit.
part access
part changes
part rules

import calls
import server/backend { Staff, User }
import server/members
import server/saved_state { Tx }
import server/store
import ../share/challenge { Reason, Verdict }
import ../share/course { Address, Course, PersonName, Profile, Term, address_key }
import ./brief
import ./comparison { Peer }
import ./proofs/rows { is_in_order, same_courses_same_list }
import ./records { Challenge, Record, Release, Released, Ruling, Waiting }
import ./roles { Role }

pub data CourseIndexes {
  owner: store.Index<Text>,
  class: store.Index<(Int, Text)>,
  challenged_at: store.Index<Moment>,
}

pub CourseIndexes is store.Indexes<Text, Record> {
  fn add_keys(edit self, _id: Text, record: Record) {
    @owner.add(record.owner)
    @class.add_unique(record.course.class_key())
    if record.open is some(open) { @challenged_at.add(open.raised_at) }
  }
}

pub type Names = store.Table<Text, PersonName>

pub type State {
  pub names: store.Table<Text, PersonName> = store.Table(),  // by user id

  // The key of each user's email address, by user id. This ties an account to its courses.
  addresses: store.Table<Text, Text> = store.Table(),
  courses: store.Table<Text, Record, store.InMemory, CourseIndexes> = store.Table(),  // by id

  // By course id. An unreleased course has no row, and a deleted one keeps its row until its term's
  // next release.
  released: store.Table<Text, Released> = store.Table(),
  releases: store.Table<Int, Release> = store.Table(),  // each term's last, by the term's number

  // When a release's mail that had been given up was last queued again, by its term's label and its
  // address. The row stays until that mail is sent.
  resent: store.Table<(Text, Text), Moment> = store.Table(),

  // This is false in data from a build that showed each course as soon as it was entered.
  pub readonly holds_back_courses: Bool = false,
}

pub State is store.Tables

pub const database = saved_state.Database<State>.new()

// Users sign in with an email address that they've shown is theirs. Their session is in a cookie.
pub const store_options: saved_state.Options = saved_state.Options {
  members: members.Options {
    token_transport: :cookie,
    names: :confirmed_emails,
    top_role: Role.admin.rank(),  // so that an admin who leaves can be removed by another
  },
}
