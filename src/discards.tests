// The office discards a term's unreleased courses. confirming.tests has the stale confirmations.
import test_tabs { css }
import server/scenarios { checkpoint, kill, start, wait }
import ./courses
import ./imports
import ./main { play }
import ./reports
import ./terms { Backlog }
import ./helpers/fixtures { fall, lecture, spring, taught_by, winter }
import ./helpers/importing { choose_sample }
import ./helpers/mailbox { mailed }
import ./helpers/office_work {
  all_courses, backlogs, codes_to_discard, correct, course_id, delete_course, discarding,
  enter_and_release, enter_unreleased, release_term,
}
import ./helpers/sample { Sample, correct_a_total, sample_with_spring_released }
import ./helpers/users { invited, joined, signed_in }

with scenarios

test "a discard takes its term's unreleased courses, whoever entered them, and that lasts" {
  play(() => {
    (office, (bo, _)) = (signed_in("admin"), invited("bo", :analyst))
    ids = List.filled_by(3, i => enter_and_release(office, taught_by("ann", "ART {i}")))
    correct(office, ids[0], it => { it.profile = lecture })
    delete_course(office, ids[1])
    _ = enter_unreleased(office, taught_by("cy", "ART 10"))
    _ = enter_unreleased(bo, taught_by("ann", "ART 1"))
    _ = enter_unreleased(bo, taught_by("di", "ART 9"))
    _ = enter_unreleased(office, taught_by("ann", "BIO 301", term: spring))
    expect codes_to_discard(office) == ["ART 1", "ART 9", "ART 10"]

    wait(1m)  // for the releases' mail
    since = checkpoint()
    expect office.send(discarding(office)) == 3
    kill()
    start([])
    expect backlogs(office) == [Backlog { changed: 1, deleted: 1 }, Backlog { new: 1 }]
    expect mailed(since).is_empty()
    expect office.send(discarding(office)) fails e
      and e.message == "Fall 2026 has no unreleased courses, so there's nothing to discard."
  })
}

test "an analyst's own courses stay for another analyst to discard" {
  play(() => {
    (office, (bo, _)) = (signed_in("admin"), invited("bo", :analyst))
    _ = enter_unreleased(office, taught_by("ann", "BIO 301"))
    _ = enter_unreleased(office, taught_by("BO", "ART 310"))
    confirming = discarding(bo)
    _ = enter_unreleased(office, taught_by("bo", "ART 311"))
    expect bo.send(Server.discards.plan(fall)).own == 2 and bo.send(confirming) == 1
    expect bo.send(discarding(bo)) fails e
      and e.message
        == "You teach every unreleased course in Fall 2026, so another analyst has to do that."
    expect bo.send(discarding(office)) fails e and e.code == "changed_elsewhere"
    expect office.send(discarding(office)) == 2 and backlogs(office).is_empty()
  })
}

test "a discard is saved whole or not at all, even if the server crashes or its disk fails" {
  set_time_limit(2m)
  play(() => {
    office = signed_in("admin")
    _ = enter_unreleased(office, taught_by("ann", "BIO 301"))
    _ = enter_unreleased(office, taught_by("bo", "ART 310"))
    confirming = discarding(office)
    same_call = office.with_header("idempotency-key", "the-discard")
    _ = simulate(() => same_call.post_call(confirming))
    expect backlogs(office) is [] | [Backlog { new: 2, changed: 0, deleted: 0 }]
    expect same_call.send(confirming) == 2 and backlogs(office).is_empty()
  })
}

test "an instructor is refused in the same way whether or not a term has courses" {
  play(() => {
    (office, ann) = (signed_in("admin"), joined("ann"))
    _ = enter_unreleased(office, taught_by("bo", "ART 310"))
    refusals = [fall, spring].flat_map(term => [
      ann.post_call(Server.discards.plan(term)),
      ann.post_call(Server.discards.list(term, Query {})),
      ann.post_call(discarding(office, term: term)),
    ])
    expect refusals.all(it => it.status() == 403 and it.body == refusals[0].body)
    expect backlogs(office) == [Backlog { new: 1 }]
  })
}

// ## Through the page

test "the confirmation is in pages, and confirming on any of them takes them all" with test_tabs {
  play(() => {
    office = signed_in("admin")
    office.send(Server.imports.add_all(List.filled_by(52, i => taught_by("ann", "ART {52 - i}"))))
    tab = office.open_tab("/terms")
    tab.click("Discard from Fall 2026")
    expect tab.texts(css("tbody td:first-child")) == List.filled_by(50, i => Text("ART {i + 1}"))
    tab.click("Next page")
    expect tab.texts(css("tbody td"))
      == ["ART 51", "Topics in ART 51", "Dr. ann", "ART 52", "Topics in ART 52", "Dr. ann"]
    expect tab.has_text(css(".alert"), "the 52 unreleased courses below, and can't be undone.")
    tab.click("Discard for good")
    expect tab.is_visible("Discarded 52 unreleased courses from Fall 2026.")
    expect tab.address() == "/terms" and tab.is_visible("No courses have been entered yet.")
    tab.visit("/terms/2026/fall/discard")
    expect tab.is_visible("Fall 2026 has no unreleased courses, so there's nothing to discard.")
  })
}

test "the confirmation tells an analyst that their own courses will stay" with test_tabs {
  play(() => {
    (office, (bo, _)) = (signed_in("admin"), invited("bo", :analyst))
    for (name, code) in [("ann", "BIO 301"), ("bo", "ART 310"), ("bo", "ART 311")] {
      _ = enter_unreleased(office, taught_by(name, code))
    }

    tab = bo.open_tab("/terms/2026/fall/discard")
    expect tab.texts(css("tbody td")) == ["BIO 301", "Topics in BIO 301", "Dr. ann"]
    expect tab.texts(css(".alert")) == [
      "This deletes the 1 unreleased course below, and can't be undone. Nothing is released, and released courses stay.",
      "The 2 unreleased courses that you teach will stay, for another analyst to discard.",
    ]
    tab.click("Discard for good")
    expect tab.is_visible("Discarded 1 unreleased course from Fall 2026.")
    tab.click("Discard from Fall 2026")
    expect tab.is_visible(
      "You teach every unreleased course in Fall 2026, so another analyst has to do that."
    )
    expect not tab.is_visible("Discard for good")
  })
}

// ## With the sample imported, and Spring released

test "discarding Fall leaves Spring as it was, and lets the file be imported again" with test_tabs {
  set_time_limit(2m)
  play(() => {
    ada = joined("ada")
    Sample { office, tab, since, .. } = sample_with_spring_released()
    id = course_id(office, "BIO 220", spring)
    before = ada.post_call(Server.reports.one(id)).body
    wait(24h)
    expect tab.is_visible("Discard from Fall 2026")
      and not tab.is_visible("Discard from Spring 2026")
    tab.click("Discard from Fall 2026")
    expect tab.has_text(css(".alert"), "the 49 unreleased courses")
      and tab.count(css("tbody tr")) == 49
    expect tab.texts(css("tbody td"))[..3] == ["BIO 101", "Cells and Organisms", "Ada Okafor"]
    tab.click("Cancel")
    expect all_courses(office).size == 67

    tab.click("Discard from Fall 2026")
    tab.click("Discard for good")
    expect tab.is_visible("Discarded 49 unreleased courses from Fall 2026.")
    expect all_courses(office).size == 18 and mailed(since).is_empty()
    only_spring: List<Text> = ["Spring 2026", "Mar 1, 2027 by Admin", "0", "0", "0", ""]
    expect tab.texts(css("tbody td")) == only_spring
    kill()
    start([])
    tab.reload()
    expect tab.texts(css("tbody td")) == only_spring
    expect ada.post_call(Server.reports.one(id)).body == before
    expect ada.send(Server.reports.one(id)).results[0].standing is some(it)
      and (it.group_size, it.range.low, it.range.high, it.median) == (5, 378, 395, 390)

    choose_sample(tab)
    expect tab.is_visible("49 ready, 18 already entered, and 0 with a problem.")
    tab.click("Import 49 courses")
    release_term(office)
    expect mailed(since).size == 18 and ada.send(Server.reports.mine()).size == 5
  })
}

test "in a released term, a discard takes the new courses, and changes and deletions go on waiting"
    with test_tabs {
  play(() => {
    Sample { office, tab, .. } = sample_with_spring_released()
    release_term(office)
    wait(24h)
    correct_a_total(office, "BIO 101", fall)
    corrected = office.send(Server.courses.to_edit(course_id(office, "BIO 101", fall)))
    delete_course(office, course_id(office, "BIO 120", fall))
    for (code, term) in [("BIO 601", fall), ("BIO 602", fall), ("BIO 603", winter)] {
      _ = enter_unreleased(office, taught_by("ada", code, term: term))
    }

    wait(15s)
    expect tab.texts(css("tbody td"))[6..12]
      == ["Fall 2026", "Mar 1, 2027 by Admin", "2", "1", "1", "Discard…Release…"]
    tab.click("Discard from Fall 2026")
    expect tab.texts(css("tbody td:first-child")) == ["BIO 601", "BIO 602"]
    tab.click("Discard for good")
    expect tab.texts(css("tbody td"))[..12] == [
      "Winter 2027", "Never", "1", "0", "0", "Discard…Release…",
      "Fall 2026", "Mar 1, 2027 by Admin", "0", "1", "1", "Release…",
    ]
    expect all_courses(office).size == 67
    expect office.send(Server.courses.to_edit(course_id(office, "BIO 101", fall))) == corrected
  })
}

test "Ada can't open the confirmation, and it looks the same for a term that has no courses"
    with test_tabs {
  play(() => {
    (Sample { office, .. }, ada) = (sample_with_spring_released(), joined("ada"))
    tab = ada.open_tab("/terms/2026/fall/discard")
    expect tab.is_visible("Go to my courses") and not tab.received_text().contains("BIO 101")
    expect tab.texts(css("body")) == ada.open_tab("/terms/2027/winter/discard").texts(css("body"))
    expect ada.send(discarding(office)) fails e and e.kind is :forbidden
    expect all_courses(office).size == 67
  })
}

// test/full_size.py times this on the built server.
test "20,000 courses can be confirmed on a phone without scrolling" with test_tabs {
  set_time_limit(5m)
  play(() => {
    Sample { office, tab, .. } = sample_with_spring_released()
    courses = List.filled_by(20_000, i => taught_by("ann", "C {i}", term: winter))
    for file in courses.chunks(5000) { office.send(Server.imports.add_all(file)) }
    tab.resize(390, 800)
    tab.visit("/terms/2027/winter/discard")
    expect tab.has_text(css(".alert"), "the 20,000 unreleased courses")
    button = tab.bounding_box("Discard for good")
    expect button.y + button.height < 400.0 and not tab.overflows_horizontally(css("html"))
    tab.click("Discard for good")
    expect tab.is_visible("Discarded 20,000 unreleased courses from Winter 2027.")
    expect backlogs(office) == [Backlog { new: 49 }, Backlog {}]
  })
}
