// The office lists its terms and releases one. What instructors are then shown is in
// released_reports.tests, their mail in release_mail.tests, and a stale release in
// confirming.tests.
import tasks
import test_tabs { css }
import server/scenarios { TestClient, checkpoint, kill, start, wait }
import ../share/course { Profile }
import ../share/ratings { Ratings, Tally }
import ./main { play }
import ./helpers/fixtures { fall, lecture, seminar, spring, tally_of, taught_by }
import ./helpers/mailbox { mailed }
import ./helpers/office_work {
  backlogs, correct, delete_course, enter_unreleased, release_term, releasing,
}
import ./helpers/users { invited, joined, signed_in }

with scenarios

test "a release takes all that's waiting in its term, and none of another's, and that lasts" {
  play(() => {
    (office, (bo, _)) = (signed_in("admin"), invited("bo", :analyst))
    ids = List.filled_by(3, i => enter_unreleased(office, taught_by("bo", "ART {i}")))
    release_term(office)
    correct(office, ids[0], it => { it.ratings.feedback = tally_of(300) })
    delete_course(office, ids[1])
    _ = enter_unreleased(office, taught_by("ann", "ART 1"))
    _ = enter_unreleased(office, taught_by("ann", "BIO 301", term: spring))
    kill()
    start([])
    expect backlogs(office) == [Backlog { new: 1, changed: 1, deleted: 1 }, Backlog { new: 1 }]

    release_term(bo)
    kill()
    start([])
    expect backlogs(office) == [Backlog {}, Backlog { new: 1 }]
    expect office.send(Server.terms.list()).map(it => (it.term, it.analyst))
      == [(fall, "bo"), (spring, "")]
  })
}

test "a course waits as changed just while its description or totals differ" {
  play(() => {
    office = signed_in("admin")
    id = enter_unreleased(office, taught_by("ann", "BIO 301"))
    release_term(office)
    correct(office, id, it => { it = taught_by("bo", "ART 310") })
    expect backlogs(office) == [Backlog {}]
    correct(office, id, it => { it.profile = lecture })
    expect backlogs(office) == [Backlog { changed: 1 }]
    correct(office, id, it => { it.profile = seminar })
    expect backlogs(office) == [Backlog {}]
    expect office.send(releasing(office)) fails e
      and e.message == "Nothing is waiting in Fall 2026."
  })
}

test "a course's term can be changed until it's released" {
  play(() => {
    office = signed_in("admin")
    id = enter_unreleased(office, taught_by("ann", "BIO 301"))
    correct(office, id, it => { it.term = spring })
    release_term(office, term: spring)
    expect correct(office, id, it => { it.term = fall }) fails e
      and e.message.ends_with("its term can't be changed. Delete it and enter it again.")
  })
}

test "a deleted course waits only if it was released, and its term stays listed if that was" {
  play(() => {
    office = signed_in("admin")
    id = enter_unreleased(office, taught_by("ann", "BIO 301"))
    release_term(office)
    delete_course(office, id)
    delete_course(office, enter_unreleased(office, taught_by("ann", "BIO 301", term: spring)))
    expect backlogs(office) == [Backlog { deleted: 1 }]
    release_term(office)
    expect backlogs(office) == [Backlog {}]
  })
}

test "two analysts who confirm at once make one release, and one mail for each instructor" {
  play(() => {
    analysts = [signed_in("admin"), invited("bo", :analyst).0]
    _ = enter_unreleased(analysts[0], taught_by("ann", "BIO 301"))
    _ = enter_unreleased(analysts[0], taught_by("cy", "LAW 450"))
    (confirming, since) = (releasing(analysts[0]), checkpoint())
    worked = simulate(
      only: [],
      () => tasks.map_index(2, i => analysts[i].post_call(confirming).status() == 200),
    )
    expect worked.count(it => it) == 1 and mailed(since) == ["ann", "cy"]
    expect analysts[0].send(Server.terms.list())[0].analyst
      == if worked[0] { "Admin" } else { "bo" }
  })
}

test "a release is saved whole and mailed, or not at all, even if the server crashes or its disk fails" {
  set_time_limit(2m)
  play(() => {
    office = signed_in("admin")
    _ = enter_unreleased(office, taught_by("ann", "BIO 301"))
    _ = enter_unreleased(office, taught_by("bo", "ART 310"))
    (confirming, since) = (releasing(office), checkpoint())
    same_call = office.with_header("idempotency-key", "the-release")
    _ = simulate(() => same_call.post_call(confirming))
    expect backlogs(office) is [Backlog { new: 0 | 2, changed: 0, deleted: 0 }]
    same_call.send(confirming)
    expect backlogs(office) == [Backlog {}]
    wait(15m)

    // A crash can lose the record that the relay took a mail. It's then sent again under the same
    // id, by which a mailbox knows that it's the same one.
    for name in ["ann", "bo"] {
      ids = Set.of(since.outgoing_calls("MAIL {name}@").map(it => it.header("message-id")))
      expect ids.size == 1 and not ids.has("")
    }
  })
}

// ## Through the page

test "Terms lists each term's last release and what's waiting, with the latest first"
    with test_tabs {
  play(() => {
    (office, (bo, _)) = (signed_in("admin"), invited("bo", :analyst))
    tab = office.open_tab("/")
    tab.click("Terms")
    expect tab.is_visible("No courses have been entered yet.")
    ids = List.filled_by(
      3,
      i => enter_unreleased(office, taught_by("ann", "ART {i}", term: spring)),
    )
    _ = enter_unreleased(office, taught_by("ann", "BIO 301"))
    release_term(office)
    release_term(office, term: spring)
    wait(24h)
    for i in 0..3 {
      _ = enter_unreleased(office, taught_by("cy", "LAW {i}", term: spring))
    }

    release_term(bo, term: spring)

    for i in 0..3 {
      _ = enter_unreleased(office, taught_by("cy", "GEO {i}", term: spring))
    }

    for id in ids[..2] {
      correct(office, id, it => { it.profile = lecture })
    }

    delete_course(office, ids[2])
    _ = enter_unreleased(office, taught_by("ann", "BIO 301", term: Term {
      season: :winter,
      year: 2027,
    }))

    wait(15s)
    expect tab.texts(css("tbody td")) == [
      "Winter 2027", "Never", "1", "0", "0", "Discard…Release…",
      "Fall 2026", "Mar 1, 2027 by Admin", "0", "0", "0", "",
      "Spring 2026", "Mar 2, 2027 by bo", "3", "2", "1", "Discard…Release…",
    ]
    tab.click("Release Spring 2026")
    expect tab.texts(css(".stats dd")) == ["3", "2", "1", "1", "6"]
  })
}

test "the headings on Terms say that they count what's waiting, on a phone too" with test_tabs {
  play(() => {
    office = signed_in("admin")
    _ = enter_unreleased(office, taught_by("ann", "BIO 301"))
    tab = office.open_tab("/terms")
    headings: List<Text> = ["Waiting: new", "Waiting: changed", "Waiting: deleted"]
    expect tab.texts(css("th"))[2..5] == headings

    // There a row is a card, and each of its cells has a label.
    tab.resize(390, 800)
    for i, heading in headings {
      expect tab.attribute(css("td:nth-child({i + 3})"), "data-label") == heading
    }
  })
}

fn answered_by(students: Int) -> Tally {
  Tally { ones: 0, twos: 0, threes: 0, fours: students, fives: 0 }
}

// Enters a course with this many answers to every question but the last.
fn enter_answered(
  office: TestClient,
  name: Str,
  code: Str,
  size: SizeBand,
  most: Int,
  last: Int,
) -> Text {
  tally = answered_by(most)
  ratings = Ratings {
    overall: tally,
    teaching: tally,
    organization: tally,
    feedback: answered_by(last),
  }

  enter_unreleased(office, Course {
    ..taught_by(name, code, profile: Profile { ..seminar, size }),
    ratings,
  })
}

test "the confirmation warns of too many answers, and releases those courses all the same"
    with test_tabs {
  play(() => {
    (office, (bo, _)) = (signed_in("admin"), invited("bo", :analyst))
    _ = enter_answered(office, "bo", "ART 29", :small, 29, 29)
    _ = enter_answered(office, "ann", "ART 30", :small, 29, 30)
    _ = enter_answered(office, "ann", "ART 99", :medium, 99, 99)
    _ = enter_answered(office, "ann", "ART 100", :medium, 100, 100)
    _ = enter_answered(office, "ann", "ART 5000", :large, 5000, 5000)
    _ = enter_unreleased(office, taught_by("ann", "BIO 301", term: spring))
    (tab, since) = (bo.open_tab("/terms/2026/fall"), checkpoint())
    expect tab.texts(css("tbody td")) == [
      "ART 30",
      "Small (under 30 students)",
      "30",
      "ART 100",
      "Medium (30 to 99 students)",
      "100",
    ]
    tab.click("Confirm and release")
    expect mailed(since) == ["ann", "bo"] and backlogs(office)[0] == Backlog {}
  })
}

test "an instructor can't open Terms, or release" with test_tabs {
  play(() => {
    (office, ann) = (signed_in("admin"), joined("ann"))
    _ = enter_unreleased(office, taught_by("ann", "BIO 301"))
    tab = ann.open_tab(each("/terms", "/terms/2026/fall"))
    expect tab.is_visible("Go to my courses") and not tab.screen().contains("Fall 2026")
    tab.click("Go to my courses")
    expect not tab.is_visible("Terms")
    expect ann.send(releasing(office)) fails e and e.kind is :forbidden
  })
}
