// For scenes that begin with the sample imported, and Spring released and mailed.
import test_tabs { BrowserTab }
import server/scenarios { Checkpoint, TestClient, checkpoint, wait }
import ../../share/course { Term }
import ./fixtures { spring }
import ./importing { import_sample }
import ./office_work { correct, course_id, release_term }
import ./users { invited, signed_in }

with scenarios, test_tabs

// `office` is the admin, whose `tab` is at Terms. Bo is another analyst.
pub data Sample { office: TestClient, bo: TestClient, tab: BrowserTab, since: Checkpoint }

pub fn sample_with_spring_released() -> Sample {
  (office, (bo, _)) = (signed_in("admin"), invited("bo", :analyst))
  tab = office.open_tab("/")
  import_sample(tab)
  release_term(office, term: spring)
  wait(1m)
  tab.click("Terms")
  Sample { office, bo, tab, since: checkpoint() }
}

pub fn correct_a_total(office: TestClient, code: Str, term: Term) {
  correct(office, course_id(office, code, term), it => { it.ratings.teaching.ones += 1 })
}
