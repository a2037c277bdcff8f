// For scenes that begin with the sample imported, and Spring released and mailed.
import test_tabs { BrowserTab }
import extra/data_table { Query }
import server/scenarios { Checkpoint, TestClient, checkpoint, wait }
import ../share/course { Term }
import ./account { signed_in }
import ./catalog
import ./courses { correct }
import ./fixtures { spring }
import ./imports { import_sample }
import ./people { invited }
import ./terms { release_term }

with scenarios, test_tabs

pub const winter = Term { season: :winter, year: 2027 }

// `office` is the admin, whose `tab` is at Terms. Bo is another analyst.
pub data Sample { office: TestClient, bo: TestClient, tab: BrowserTab, since: Checkpoint }

pub fn set_up() -> Sample {
  (office, (bo, _)) = (signed_in("admin"), invited("bo", :analyst))
  tab = office.open_tab("/")
  import_sample(tab)
  release_term(office, term: spring)
  wait(1m)
  tab.click("Terms")
  Sample { office, bo, tab, since: checkpoint() }
}

pub fn all_courses(office: TestClient) -> List<catalog.Listing> {
  office.send(Server.catalog.list(Query { page_size: 100 })).page.rows
}

pub fn id_of(office: TestClient, code: Str, term: Term) -> Text {
  all_courses(office).first_where(it => it.code == code and it.term == term.label())?.id
    else panic("it's in the sample")
}

pub fn correct_a_total(office: TestClient, code: Str, term: Term) {
  correct(office, id_of(office, code, term), it => { it.ratings.teaching.ones += 1 })
}

pub fn mails(since: Checkpoint) -> Int {
  wait(1m)
  since.outgoing_calls("MAIL").size
}
