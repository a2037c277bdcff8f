import calls { Edit }
import tasks
import test_tabs { css }
import server/scenarios { TestClient, checkpoint, kill, start, wait }
import ./courses
import ./imports
import ./main { play }
import ./terms { Backlog }
import ./helpers/fixtures { fall, lecture, spring, tally_of, taught_by }
import ./helpers/mailbox { mailed }
import ./helpers/office_work {
  backlogs, correct, delete_course, discarding, enter_and_release, enter_unreleased, release_term,
}
import ./helpers/users { invited, joined, signed_in }

with scenarios

fn listed_codes(office: TestClient, query: Query = Query {}) -> List<Text> {
  office.send(Server.discards.list(fall, query)).rows.map(it => it.code)
}

test "a discard takes its term's unreleased courses, whoever entered them, and that lasts" {
  play(() => {
    (office, (bo, _)) = (signed_in("admin"), invited("bo", :analyst))
    ids = List.filled_by(3, i => enter_and_release(office, taught_by("ann", "ART {i}")))
    correct(office, ids[0], it => { it.profile = lecture })
    delete_course(office, ids[1])
    _ = enter_unreleased(office, taught_by("cy", "ART 10"))
    _ = enter_unreleased(bo, taught_by("ann", "ART 1"))
    _ = enter_unreleased(bo, taught_by("di", "ART 9"))
    _ = enter_unreleased(office, taught_by("ann", "BIO 301", term: spring))
    expect listed_codes(office) == ["ART 1", "ART 9", "ART 10"]

    wait(1m)  // for the releases' mail
    since = checkpoint()
    expect office.send(discarding(office)) == 3
    kill()
    start([])
    expect backlogs(office) == [Backlog { changed: 1, deleted: 1 }, Backlog { new: 1 }]
    expect mailed(since).is_empty()
    expect office.send(discarding(office)) fails e
      and e.message == "Fall 2026 has no unreleased courses, so there's nothing to discard."
  })
}

test "an analyst's own courses stay for another analyst to discard" {
  play(() => {
    (office, (bo, _)) = (signed_in("admin"), invited("bo", :analyst))
    _ = enter_unreleased(office, taught_by("ann", "BIO 301"))
    _ = enter_unreleased(office, taught_by("BO", "ART 310"))
    confirming = discarding(bo)
    _ = enter_unreleased(office, taught_by("bo", "ART 311"))
    expect bo.send(Server.discards.plan(fall)).own == 2 and bo.send(confirming) == 1
    expect bo.send(discarding(bo)) fails e
      and e.message
        == "You teach every unreleased course in Fall 2026, so another analyst has to do that."
    expect bo.send(discarding(office)) fails e and e.code == "changed_elsewhere"
    expect office.send(discarding(office)) == 2 and backlogs(office).is_empty()
  })
}

test "a confirmation discards nothing once its list, or anything about a course on it, has changed" {
  play(() => {
    office = signed_in("admin")
    _ = enter_unreleased(office, taught_by("ann", "ART 1"))
    entered = taught_by("bo", "ART 2")
    id = enter_unreleased(office, entered)

    // The course that changes isn't on the page that was shown.
    expect listed_codes(office, query: Query { page_size: 1 }) == ["ART 1"]
    stale = discarding(office)
    match each(0..11) {
      0 => correct(office, id, it => { it.code = "art 2" })
      1 => correct(office, id, it => { it.title = "Drawing" })
      2 => correct(office, id, it => { it.term = spring })
      3 => correct(office, id, it => { it.instructor.name = "Bo" })
      4 => correct(office, id, it => { it.instructor.email = "cy@example.com" })
      5 => correct(office, id, it => { it.profile = lecture })
      6 => correct(office, id, it => { it.ratings.feedback.ones += 1 })
      7 => delete_course(office, id)
      8 => { _ = enter_unreleased(office, taught_by("cy", "LAW 450")) }
      9 => release_term(office)
      else => {
        delete_course(office, id)
        _ = enter_unreleased(office, entered)
      }
    }

    before = backlogs(office)
    expect office.send(stale) fails e and e.code == "changed_elsewhere"
    expect backlogs(office) == before
  })
}

test "a confirmation outlasts work on its term's released courses, and on other terms" {
  play(() => {
    office = signed_in("admin")
    ids = List.filled_by(2, i => enter_and_release(office, taught_by("ann", "ART {i}")))
    _ = enter_unreleased(office, taught_by("bo", "ART 310"))
    confirming = discarding(office)
    correct(office, ids[0], it => { it.ratings.feedback = tally_of(300) })
    delete_course(office, ids[1])
    _ = enter_and_release(office, taught_by("bo", "ART 310", term: spring))
    expect office.send(confirming) == 1
    expect backlogs(office) == [Backlog { changed: 1, deleted: 1 }, Backlog {}]
  })
}

test "a correction that races a discard is never discarded unseen" {
  play(() => {
    (office, (bo, _), first) =
      (signed_in("admin"), invited("bo", :analyst), taught_by("ann", "BIO 301"))
    correction = Edit.of(first, taught_by("ann", "BIO 301", hundredths: 300))
    calls = [
      bo.new_call(Server.courses.update(enter_unreleased(office, first), correction)),
      office.new_call(discarding(office)),
    ]
    worked = simulate(only: [], () => tasks.map_index(2, i => calls[i].send().status() == 200))
    expect worked[0] != worked[1] and backlogs(office).is_empty() == worked[1]
  })
}

test "a discard is saved whole or not at all, even if the server crashes or its disk fails" {
  set_time_limit(2m)
  play(() => {
    office = signed_in("admin")
    _ = enter_unreleased(office, taught_by("ann", "BIO 301"))
    _ = enter_unreleased(office, taught_by("bo", "ART 310"))
    confirming = discarding(office)
    same_call = office.with_header("idempotency-key", "the-discard")
    _ = simulate(() => same_call.post_call(confirming))
    expect backlogs(office) is [] | [Backlog { new: 2, changed: 0, deleted: 0 }]
    expect same_call.send(confirming) == 2 and backlogs(office).is_empty()
  })
}

test "an instructor is refused in the same way whether or not a term has courses" {
  play(() => {
    (office, ann) = (signed_in("admin"), joined("ann"))
    _ = enter_unreleased(office, taught_by("bo", "ART 310"))
    refusals = [fall, spring].flat_map(term => [
      ann.post_call(Server.discards.plan(term)),
      ann.post_call(Server.discards.list(term, Query {})),
      ann.post_call(discarding(office, term: term)),
    ])
    expect refusals.all(it => it.status() == 403 and it.body == refusals[0].body)
    expect backlogs(office) == [Backlog { new: 1 }]
  })
}

// ## Through the page

test "the confirmation is in pages, and confirming on any of them takes them all" with test_tabs {
  play(() => {
    office = signed_in("admin")
    office.send(Server.imports.add_all(List.filled_by(52, i => taught_by("ann", "ART {52 - i}"))))
    tab = office.open_tab("/terms")
    tab.click("Discard from Fall 2026")
    expect tab.texts(css("tbody td:first-child")) == List.filled_by(50, i => Text("ART {i + 1}"))
    tab.click("Next page")
    expect tab.texts(css("tbody td"))
      == ["ART 51", "Topics in ART 51", "Dr. ann", "ART 52", "Topics in ART 52", "Dr. ann"]
    expect tab.has_text(css(".alert"), "the 52 unreleased courses below, and can't be undone.")
    tab.click("Discard for good")
    expect tab.is_visible("Discarded 52 unreleased courses from Fall 2026.")
    expect tab.address() == "/terms" and tab.is_visible("No courses have been entered yet.")
    tab.visit("/terms/2026/fall/discard")
    expect tab.is_visible("Fall 2026 has no unreleased courses, so there's nothing to discard.")
  })
}

test "a course that joins the list has to be confirmed, even if turning the page brought it"
    with test_tabs {
  play(() => {
    office = signed_in("admin")
    office.send(Server.imports.add_all(List.filled_by(51, i => taught_by("ann", "BIO {i}"))))
    tab = office.open_tab("/terms/2026/fall/discard")
    is_heard = each(true, false)
    _ = enter_unreleased(office, taught_by("bo", "ART 310"))
    if is_heard { wait(15s) }
    expect tab.is_visible("ART 310") == is_heard
    if each(false, true) { tab.click("Next page") }
    tab.double_click("Discard for good")
    expect backlogs(office) == [Backlog { new: 52 }]
    tab.click("Discard for good")
    expect backlogs(office).is_empty()
  })
}

test "the confirmation tells an analyst that their own courses will stay" with test_tabs {
  play(() => {
    (office, (bo, _)) = (signed_in("admin"), invited("bo", :analyst))
    for (name, code) in [("ann", "BIO 301"), ("bo", "ART 310"), ("bo", "ART 311")] {
      _ = enter_unreleased(office, taught_by(name, code))
    }

    tab = bo.open_tab("/terms/2026/fall/discard")
    expect tab.texts(css("tbody td")) == ["BIO 301", "Topics in BIO 301", "Dr. ann"]
    expect tab.texts(css(".alert")) == [
      "This deletes the 1 unreleased course below, and can't be undone. Nothing is released, and released courses stay.",
      "The 2 unreleased courses that you teach will stay, for another analyst to discard.",
    ]
    tab.click("Discard for good")
    expect tab.is_visible("Discarded 1 unreleased course from Fall 2026.")
    tab.click("Discard from Fall 2026")
    expect tab.is_visible(
      "You teach every unreleased course in Fall 2026, so another analyst has to do that."
    )
    expect not tab.is_visible("Discard for good")
  })
}
