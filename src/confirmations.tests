// Nothing is discarded, released or deleted on the strength of a screen that showed something else.
import test_tabs { BrowserTab, css }
import server/scenarios { kill, move_clock, start, wait }
import ../share/course { Level }
import ./account
import ./main { play }
import ./reports
import ./terms { Backlog }
import ./helpers/fixtures { fall, spring, taught_by }
import ./helpers/importing { choose_sample }
import ./helpers/mailbox { mailed }
import ./helpers/office_work {
  all_courses, backlogs, correct, course_id, delete_course, discarding, enter_and_release,
  enter_unreleased, release_term,
}
import ./helpers/sample { Sample, correct_a_total, set_up_sample }
import ./helpers/users { joined, sign_in_by_form, signed_in }

with scenarios, test_tabs

const told_why = "changed since you opened it"

// Signs this person out of `tab`, by setting their password again in another browser.
fn end_session(tab: BrowserTab, name: Str = "admin") {
  signed_in(name).send(Server.account.change_password("a-password", "a-password"))
  wait(15s)
  expect tab.is_visible("Your session has ended.")
}

test "after signing in again, a discard has to be confirmed afresh just if its courses changed" {
  set_time_limit(2m)
  play(() => {
    Sample { tab, .. } = set_up_sample()
    tab.click("Discard from Fall 2026")
    if each(true, false) {
      end_session(tab)
    } else {
      move_clock(721h)
      wait(1m)
    }

    (bo, change) = (signed_in("bo"), each("correction", "import", "none"))
    if change == "correction" { correct_a_total(bo, "PSY 370", fall) }
    if change == "import" {
      _ = bo.send(discarding(bo))
      bos_tab = bo.open_tab("/")
      choose_sample(bos_tab)
      bos_tab.click("Import 49 courses")
    }

    sign_in_by_form(tab, "admin", "a-password")
    tab.click("Discard for good")
    if change != "none" {
      expect all_courses(bo).size == 67 and tab.has_text(css("body"), told_why)
      tab.click("Discard for good")
    }

    expect all_courses(bo).size == 18
  })
}

test "after signing in again, a release has to be confirmed afresh if a course was corrected" {
  play(() => {
    Sample { bo, tab, since, .. } = set_up_sample()
    tab.click("Release Fall 2026")
    end_session(tab)
    correct_a_total(bo, "PSY 370", fall)
    sign_in_by_form(tab, "admin", "a-password")
    tab.click("Confirm and release")
    expect all_courses(bo).count(it => it.is_released) == 18 and mailed(since).is_empty()
    expect tab.has_text(css("body"), told_why)
    tab.click("Confirm and release")
    expect all_courses(bo).count(it => it.is_released) == 67 and mailed(since).size == 18
  })
}

test "a release has to be confirmed afresh if an earlier term's release changes a figure" {
  play(() => {
    office = signed_in("admin")
    for i in 0..5 {
      _ = enter_unreleased(office, taught_by("bo", "ART {i}", term: spring))
    }

    _ = enter_unreleased(office, taught_by("ann", "BIO 301"))
    tab = office.open_tab("/terms/2026/fall")
    expect tab.texts(css(".stats dd")) == ["1", "0", "0", "1", "1"]
    release_term(signed_in("admin"), term: spring)
    wait(15s)
    expect tab.texts(css(".stats dd")) == ["1", "0", "0", "1", "0"]

    tab.click("Confirm and release")
    expect backlogs(office) == [Backlog { new: 1 }, Backlog {}]
    expect tab.has_text(css("body"), told_why)
    tab.click("Confirm and release")
    expect backlogs(office) == [Backlog {}, Backlog {}]
  })
}

test "a new warning of an address's names doesn't call for a fresh confirmation" {
  play(() => {
    Sample { bo, tab, .. } = set_up_sample()
    tab.click("Release Fall 2026")
    correct(bo, course_id(bo, "BIO 220", spring), it => { it.instructor.name = "A. Okafor" })
    wait(15s)
    expect tab.has_text(css("main"), "1 address has more than one name.")
    expect backlogs(bo) == [Backlog { new: 49 }, Backlog {}]
    tab.click("Confirm and release")
    expect backlogs(bo) == [Backlog {}, Backlog {}]
  })
}

fn delete_by_form(tab: BrowserTab) {
  tab.click("Delete course")
  tab.click("Delete")
}

test "after signing in again, a deletion has to be confirmed afresh if its course was corrected" {
  play(() => {
    Sample { bo, tab, .. } = set_up_sample()
    tab.visit("/courses/{course_id(bo, "PSY 370", fall)}/edit")
    end_session(tab)
    correct_a_total(bo, "PSY 370", fall)
    sign_in_by_form(tab, "admin", "a-password")
    delete_by_form(tab)
    expect all_courses(bo).size == 67 and tab.has_text(css("body"), told_why)
    delete_by_form(tab)
    expect all_courses(bo).size == 66
  })
}

const list_path = "/_calls/discards/list"

test "nothing is discarded while the list is out of date" {
  play(() => {
    Sample { bo, tab, .. } = set_up_sample()
    tab.click("Discard from Fall 2026")
    tab.set_network(:lost_request(1000), only: list_path)
    _ = enter_unreleased(bo, taught_by("ada", "AAA 601"))
    wait(2m)
    for _ in 0..3 {
      tab.click("Discard for good")
      expect all_courses(bo).size == 68
    }

    expect tab.has_text(css("main"), "The list is out of date")
    expect tab.has_text(css("main"), "the 49 unreleased courses below")
    tab.set_network(:ok)
    wait(15s)
    expect tab.texts(css("tbody td"))[0] == "AAA 601"
      and not tab.screen().contains("is out of date")
    tab.click("Discard for good")
    expect all_courses(bo).size == 18
  })
}

// ## However the news of a change reaches the screen

table Decision | path: Str {
  discard      | "/_calls/discards/discard"
  release      | "/_calls/terms/release"
  delete       | "/_calls/courses/delete"
  challenge    | "/_calls/challenges/raise"
}

fn Decision.open(self, id: Str) -> BrowserTab {
  match self {
    :discard => signed_in("admin").open_tab("/terms/2026/fall/discard")
    :release => signed_in("admin").open_tab("/terms/2026/fall")
    :delete => signed_in("admin").open_tab("/courses/{id}/edit")
    :challenge => {
      tab = joined("ann").open_tab("/reports/{id}")
      tab.click("Challenge this description")
      tab.type("Size", "large")
      tab.type("Why is it wrong?", "It had 140 students.")
      tab
    }
  }
}

fn Decision.confirm(self, tab: BrowserTab) {
  match self {
    :discard => tab.click("Discard for good")
    :release => tab.click("Confirm and release")
    :delete => delete_by_form(tab)
    :challenge => tab.click("Send challenge")
  }
}

fn Decision.is_done(self, id: Str) -> Bool {
  office = signed_in("admin")
  if self is :challenge {
    return not office.send(Server.reports.one(id)).cases.is_empty()
  }

  backlogs(office) != [Backlog { new: 1 }]
}

// What's happening to the screen while a colleague works.
type Absence = watching | hidden | offline | restarted | signed_out | lost_press

fn Absence.during(self, tab: BrowserTab, decision: Decision, work: fn()) {
  name = if decision is :challenge { "ann" } else { "admin" }
  match self {
    :watching => {}
    :hidden => tab.hide()
    :offline => tab.set_network(:offline)
    :restarted => {
      kill()
      start([])
    }
    :signed_out => end_session(tab, name: name)
    :lost_press => {
      tab.set_network(:lost_request(1000), only: decision.path)
      decision.confirm(tab)
    }
  }

  work()
  wait(1m)
  tab.set_network(:ok)
  if self is :hidden { tab.show() }
  if self is :signed_out { sign_in_by_form(tab, name, "a-password") }
  wait(15s)
}

test "a confirmation is stopped once just if what it showed has changed, however the page heard" {
  set_time_limit(5m)
  play(() => {
    (decision, absence, level) =
      (each(Decision.all), each(Absence.all), each(Level.graduate, Level.advanced))
    (office, first) = (signed_in("admin"), taught_by("ann", "BIO 301"))
    id = if decision is :challenge {
      enter_and_release(office, first)
    } else {
      enter_unreleased(office, first)
    }

    tab = decision.open(id)
    absence.during(tab, decision, () => correct(signed_in("admin"), id, it => {
      it.profile.level = level
    }))

    decision.confirm(tab)
    if level != first.profile.level {
      expect not decision.is_done(id) and tab.has_text(css("body"), told_why)
      decision.confirm(tab)
    }

    expect decision.is_done(id)
  })
}

// ## Whichever of a discard's queries get through

test "a discard takes just the courses that are on the screen, and works once that's up to date" {
  set_time_limit(2m)
  play(() => {
    office = signed_in("admin")
    ids = List.filled_by(2, i => enter_unreleased(office, taught_by("ann", "BIO {i}")))
    tab = office.open_tab("/terms/2026/fall/discard")
    lost = each(list_path, "/_calls/discards/plan", "/_calls/terms/list")
    tab.set_network(:lost_request(1000), only: lost, optional: true)
    change = each("entry", "title", "deletion", "swap")
    if change is "entry" | "swap" { _ = enter_unreleased(office, taught_by("ann", "ART 1")) }
    if change is "deletion" | "swap" { delete_course(office, ids[0]) }
    if change == "title" {
      correct(office, ids[0], it => { it.title = "Genetics" })
    }

    due = all_courses(office).flat_map(it => [it.code, it.title, it.instructor])

    for presses in 0..5 {
      if presses == 3 { tab.set_network(:ok) }
      wait(1m)
      listed = tab.texts(css("tbody td"))
      expect tab.has_text(css("main"), "This deletes the {listed.size / 3} unreleased")
      tab.click("Discard for good")
      if all_courses(office).is_empty() {
        expect listed == due
        break
      }
    }

    expect all_courses(office).is_empty()
  })
}
