// What the office does to courses and terms. A name that ends in "ing" gives a call without sending
// it.
import calls { Edit, ExportCall, Seen }
import test_tabs { BrowserTab }
import extra/data_table { Query }
import server/scenarios { TestClient }
import ../../share/course { Course, Profile, Term }
import ../../share/ratings { Question }
import ../catalog
import ../courses
import ../discards
import ../reports
import ../terms { Backlog }
import ./fixtures { fall, taught_by }
import ./users { signed_in }

// Returns the course's id, as `enter_and_release` does.
pub fn enter_unreleased(office: TestClient, entered: Course) -> Text {
  office.send(Server.courses.add(entered))
}

// This releases all else that's waiting in the course's term too.
pub fn enter_and_release(office: TestClient, entered: Course) -> Text {
  id = enter_unreleased(office, entered)
  release_term(office, term: entered.term)
  id
}

// Enters and releases a course for each score, each by a different instructor.
pub fn release_others(office: TestClient, subject: Str, profile: Profile, scores: [Int]) {
  for i, score in scores {
    _ = enter_unreleased(
      office,
      taught_by("{subject}{i}", "{subject} {i + 101}", hundredths: score, profile: profile),
    )
  }

  if not scores.is_empty() { release_term(office) }
}

pub fn correct(office: TestClient, id: Str, change: fn(edit Course)) {
  saved = office.send(Server.courses.to_edit(id))
  var corrected = copy saved
  change(edit corrected)
  _ = office.send(Server.courses.update(id, Edit.of(saved, corrected)))
}

pub fn delete_course(office: TestClient, id: Str) {
  office.send(Server.courses.delete(id, Seen.of(office.send(Server.courses.to_edit(id))), none))
}

// Every count is different, so that a field that's tied to the wrong one shows.
pub fn fill_in_course(tab: BrowserTab, code: Str) {
  tab.type("Title", "Genetics")
  tab.type("Code", code)
  tab.type("Season", "fall")
  tab.type("Year", "2026")
  tab.type("Instructor's name", "Ann Oyelaran")
  tab.type("Instructor's email", "ann@example.com")
  tab.type("Size", "medium")
  tab.type("Level", "graduate")
  tab.type("Compulsion", "required")
  for i, question in Question.all {
    for answer in 1..=5 {
      tab.type("{question.label}: answered {answer}", "{10 * i + answer}")
    }
  }
}

// The call that confirms what's waiting now.
pub fn releasing(office: TestClient, term: Term = fall) -> ExportCall<()> {
  Server.terms.release(term, Seen.of(office.send(Server.terms.plan(term)).confirmation), none)
}

pub fn release_term(office: TestClient, term: Term = fall) {
  office.send(releasing(office, term: term))
}

pub fn release_all(office: TestClient) {
  for listing in office.send(Server.terms.list()) {
    if listing.backlog != Backlog {} { release_term(office, term: listing.term) }
  }
}

// The call that confirms what this analyst would discard now.
pub fn discarding(office: TestClient, term: Term = fall) -> ExportCall<Int> {
  Server.discards.discard(term, Seen.of(office.send(Server.discards.plan(term)).confirmation), none)
}

// The codes on one page of Fall's discard list.
pub fn codes_to_discard(office: TestClient, query: Query = Query {}) -> List<Text> {
  office.send(Server.discards.list(fall, query)).rows.map(it => it.code)
}

// What's waiting in each term, with the latest first.
pub fn backlogs(office: TestClient) -> List<Backlog> {
  office.send(Server.terms.list()).map(it => it.backlog)
}

pub fn all_courses(office: TestClient) -> List<catalog.Listing> {
  office.send(Server.catalog.list(Query { page_size: 100 })).page.rows
}

pub fn course_id(office: TestClient, code: Str, term: Term) -> Text {
  all_courses(office).first_where(it => it.code == code and it.term == term.label())?.id
    else panic("it's in the sample")
}

// Has the admin release all that's waiting, and returns the codes on this instructor's My courses.
pub fn release_all_and_list(instructor: TestClient) -> List<Text> {
  release_all(signed_in("admin"))
  instructor.send(Server.reports.mine()).map(it => Text(it.course.code))
}
