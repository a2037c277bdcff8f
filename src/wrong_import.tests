// The office discards Fall, with the sample imported and Spring released.
import tasks
import test_tabs { css }
import server/scenarios { becomes_true, kill, start, wait }
import ./courses
import ./imports
import ./main { play }
import ./reports
import ./terms { Backlog }
import ./helpers/fixtures { fall, spring, taught_by, winter }
import ./helpers/importing { choose_sample }
import ./helpers/mailbox { mailed }
import ./helpers/office_work {
  all_courses, backlogs, course_id, delete_course, discarding, enter_unreleased, release_term,
  releasing,
}
import ./helpers/sample { Sample, correct_a_total, set_up_sample }
import ./helpers/users { joined }

with scenarios, test_tabs

test "discarding Fall leaves Spring as it was, and lets the file be imported again" {
  set_time_limit(2m)
  play(() => {
    ada = joined("ada")
    Sample { office, tab, since, .. } = set_up_sample()
    id = course_id(office, "BIO 220", spring)
    before = ada.post_call(Server.reports.one(id)).body
    wait(24h)
    expect tab.is_visible("Discard from Fall 2026")
      and not tab.is_visible("Discard from Spring 2026")
    tab.click("Discard from Fall 2026")
    expect tab.has_text(css(".alert"), "the 49 unreleased courses")
      and tab.count(css("tbody tr")) == 49
    expect tab.texts(css("tbody td"))[..3] == ["BIO 101", "Cells and Organisms", "Ada Okafor"]
    tab.click("Cancel")
    expect all_courses(office).size == 67

    tab.click("Discard from Fall 2026")
    tab.click("Discard for good")
    expect tab.is_visible("Discarded 49 unreleased courses from Fall 2026.")
    expect all_courses(office).size == 18 and mailed(since).is_empty()
    only_spring: List<Text> = ["Spring 2026", "Mar 1, 2027 by Admin", "0", "0", "0", ""]
    expect tab.texts(css("tbody td")) == only_spring
    kill()
    start([])
    tab.reload()
    expect tab.texts(css("tbody td")) == only_spring
    expect ada.post_call(Server.reports.one(id)).body == before
    expect ada.send(Server.reports.one(id)).results[0].standing is some(it)
      and (it.group_size, it.range.low, it.range.high, it.median) == (5, 378, 395, 390)

    choose_sample(tab)
    expect tab.is_visible("49 ready, 18 already entered, and 0 with a problem.")
    tab.click("Import 49 courses")
    release_term(office)
    expect mailed(since).size == 18 and ada.send(Server.reports.mine()).size == 5
  })
}

test "in a released term, a discard takes the new courses, and changes and deletions go on waiting" {
  play(() => {
    Sample { office, tab, .. } = set_up_sample()
    release_term(office)
    wait(24h)
    correct_a_total(office, "BIO 101", fall)
    corrected = office.send(Server.courses.to_edit(course_id(office, "BIO 101", fall)))
    delete_course(office, course_id(office, "BIO 120", fall))
    for (code, term) in [("BIO 601", fall), ("BIO 602", fall), ("BIO 603", winter)] {
      _ = enter_unreleased(office, taught_by("ada", code, term: term))
    }

    wait(15s)
    expect tab.texts(css("tbody td"))[6..12]
      == ["Fall 2026", "Mar 1, 2027 by Admin", "2", "1", "1", "Discard…Release…"]
    tab.click("Discard from Fall 2026")
    expect tab.texts(css("tbody td:first-child")) == ["BIO 601", "BIO 602"]
    tab.click("Discard for good")
    expect tab.texts(css("tbody td"))[..12] == [
      "Winter 2027", "Never", "1", "0", "0", "Discard…Release…",
      "Fall 2026", "Mar 1, 2027 by Admin", "0", "1", "1", "Release…",
    ]
    expect all_courses(office).size == 67
    expect office.send(Server.courses.to_edit(course_id(office, "BIO 101", fall))) == corrected
  })
}

test "a discard has to be confirmed afresh if a course is swapped or corrected" {
  play(() => {
    Sample { office, bo, tab, .. } = set_up_sample()
    tab.click("Discard from Fall 2026")

    // The page may or may not have heard of it by the time that the admin confirms.
    is_heard = each(true, false)
    if not is_heard {
      tab.set_network(:late_request(2s), only: "/_calls/discards/discard")
      tab.click("Discard for good")
    }

    if each(true, false) {
      delete_course(bo, course_id(bo, "BIO 120", fall))
      _ = enter_unreleased(bo, taught_by("ada", "BIO 601"))
    } else {
      correct_a_total(bo, "PSY 370", fall)
    }

    wait(15s)
    if is_heard { tab.click("Discard for good") }
    expect tab.has_text(
      css("body"),
      if is_heard { "changed since you opened it" } else { "so this discarded nothing" },
    )
    expect all_courses(office).size == 67
    tab.click("Discard for good")
    expect all_courses(office).size == 18
  })
}

test "correcting and releasing Spring doesn't call for a fresh confirmation" {
  play(() => {
    Sample { bo, tab, .. } = set_up_sample()
    tab.click("Discard from Fall 2026")
    correct_a_total(bo, "BIO 220", spring)
    release_term(bo, term: spring)
    wait(15s)
    tab.click("Discard for good")
    expect tab.is_visible("Discarded 49 unreleased courses from Fall 2026.")
  })
}

test "of a discard and a release at once, just one happens" {
  set_time_limit(2m)
  play(() => {
    Sample { office, bo, tab, since } = set_up_sample()
    tab.close()
    calls = [office.new_call(discarding(office)), bo.new_call(releasing(bo))]
    replies = simulate(only: [], () => tasks.map_index(2, i => calls[i].send()))
    if replies[0].status() == 200 {
      expect replies[1].body.contains("so this released nothing")
      expect all_courses(office).size == 18 and mailed(since).is_empty()
    } else {
      expect replies[0].body.contains("so this discarded nothing") and replies[1].status() == 200
      expect all_courses(office).count(it => it.is_released) == 67 and mailed(since).size == 18
    }
  })
}

test "whoever came second is told on their screen that theirs did nothing" {
  play(() => {
    Sample { office, bo, tab, since } = set_up_sample()
    tab.click("Discard from Fall 2026")
    bos_tab = bo.open_tab("/terms/2026/fall")
    is_discard_first = each(true, false)
    if is_discard_first {
      bos_tab.set_network(:late_request(5s), only: "/_calls/terms/release")
      bos_tab.click("Confirm and release")
      tab.click("Discard for good")
      wait(6s)
      expect bos_tab.has_text(css("body"), "so this released nothing")
      expect all_courses(office).size == 18 and mailed(since).is_empty()
    } else {
      tab.set_network(:late_request(5s), only: "/_calls/discards/discard")
      tab.click("Discard for good")
      bos_tab.click("Confirm and release")
      wait(6s)
      expect tab.has_text(css("body"), "so this discarded nothing")
      expect all_courses(office).size == 67 and mailed(since).size == 18
    }
  })
}

test "a discard that's sent again leaves the courses that were imported in between" {
  play(() => {
    Sample { office, bo, tab, .. } = set_up_sample()
    (bos_tab, without_key) = (bo.open_tab("/"), discarding(office))
    tab.click("Discard from Fall 2026")
    tab.set_network(:lost_reply(100), only: "/_calls/discards/discard")
    tab.click("Discard for good")
    expect all_courses(office).size == 18
    choose_sample(bos_tab)
    bos_tab.click("Import 49 courses")

    // After a long outage the page stops trying, and the admin presses again.
    is_long = each(false, true)
    if is_long { wait(1m) }
    tab.set_network(:ok)
    if is_long { tab.click("Discard for good") }
    expect becomes_true(
      30s,
      () => tab.has_text(
        css("body"),
        if is_long { "Your earlier try was saved" } else { "Discarded 49 unreleased courses" },
      ),
    )
    expect office.send(without_key) fails e and e.code == "changed_elsewhere"
    expect backlogs(office) == [Backlog { new: 49 }, Backlog {}]
  })
}

test "Ada can't open the confirmation, and it looks the same for a term that has no courses" {
  play(() => {
    (Sample { office, .. }, ada) = (set_up_sample(), joined("ada"))
    tab = ada.open_tab("/terms/2026/fall/discard")
    expect tab.is_visible("Go to my courses") and not tab.received_text().contains("BIO 101")
    expect tab.texts(css("body")) == ada.open_tab("/terms/2027/winter/discard").texts(css("body"))
    expect ada.send(discarding(office)) fails e and e.kind is :forbidden
    expect all_courses(office).size == 67
  })
}

// test/full_size.py times this on the built server.
test "20,000 courses can be confirmed on a phone without scrolling" {
  set_time_limit(5m)
  play(() => {
    Sample { office, tab, .. } = set_up_sample()
    courses = List.filled_by(20_000, i => taught_by("ann", "C {i}", term: winter))
    for file in courses.chunks(5000) { office.send(Server.imports.add_all(file)) }
    tab.resize(390, 800)
    tab.visit("/terms/2027/winter/discard")
    expect tab.has_text(css(".alert"), "the 20,000 unreleased courses")
    button = tab.bounding_box("Discard for good")
    expect button.y + button.height < 400.0 and not tab.overflows_horizontally(css("html"))
    tab.click("Discard for good")
    expect tab.is_visible("Discarded 20,000 unreleased courses from Winter 2027.")
    expect backlogs(office) == [Backlog { new: 49 }, Backlog {}]
  })
}
