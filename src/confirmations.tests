// Nothing is discarded, released or deleted on the strength of a screen that showed something else.
import test_tabs { BrowserTab, css }
import server/scenarios { wait }
import ./account { sign_in_by_form, signed_in }
import ./discards { discarding }
import ./fixtures { fall }
import ./imports { choose_sample }
import ./main { play }
import ./sample { Sample, all_courses, correct_a_total, id_of, mails, set_up }

with scenarios, test_tabs

const told_why = "changed since you opened it"

// Signs this person out of `tab`, by setting their password again in another browser.
fn end_session(tab: BrowserTab, name: Str = "admin") {
  signed_in(name).send(Server.account.change_password("a-password", "a-password"))
  wait(15s)
  expect tab.is_visible("Your session has ended.")
}

test "after signing in again, a discard has to be confirmed afresh just if its courses changed" {
  set_time_limit(2m)
  play(() => {
    Sample { tab, .. } = set_up()
    tab.click("Discard from Fall 2026")
    if each(true, false) { end_session(tab) } else { wait(721h) }
    (bo, change) = (signed_in("bo"), each("correction", "import", "none"))
    if change == "correction" { correct_a_total(bo, "PSY 370", fall) }
    if change == "import" {
      _ = bo.send(discarding(bo))
      bos_tab = bo.open_tab("/")
      choose_sample(bos_tab)
      bos_tab.click("Import 49 courses")
    }

    sign_in_by_form(tab, "admin", "a-password")
    tab.click("Discard for good")
    if change != "none" {
      expect all_courses(bo).size == 67 and tab.has_text(css("body"), told_why)
      tab.click("Discard for good")
    }

    expect all_courses(bo).size == 18
  })
}

test "after signing in again, a release has to be confirmed afresh if a course was corrected" {
  play(() => {
    Sample { bo, tab, since, .. } = set_up()
    tab.click("Release Fall 2026")
    end_session(tab)
    correct_a_total(bo, "PSY 370", fall)
    sign_in_by_form(tab, "admin", "a-password")
    tab.click("Confirm and release")
    expect all_courses(bo).count(it => it.is_released) == 18 and mails(since) == 0
    expect tab.has_text(css("body"), told_why)
    tab.click("Confirm and release")
    expect all_courses(bo).count(it => it.is_released) == 67 and mails(since) == 18
  })
}

fn delete_by_form(tab: BrowserTab) {
  tab.click("Delete course")
  tab.click("Delete")
}

test "after signing in again, a deletion has to be confirmed afresh if its course was corrected" {
  play(() => {
    Sample { bo, tab, .. } = set_up()
    tab.visit("/courses/{id_of(bo, "PSY 370", fall)}/edit")
    end_session(tab)
    correct_a_total(bo, "PSY 370", fall)
    sign_in_by_form(tab, "admin", "a-password")
    delete_by_form(tab)
    expect all_courses(bo).size == 67 and tab.has_text(css("body"), told_why)
    delete_by_form(tab)
    expect all_courses(bo).size == 66
  })
}
