// What instructors are shown as the office enters, corrects and releases two terms.
import test_tabs { css }
import server/scenarios { TestClient, checkpoint, kill, start, wait }
import ../share/course { Profile, Term }
import ./main { play }
import ./reports
import ./terms { Backlog }
import ./helpers/challenging { challenge_to }
import ./helpers/fixtures { fall, lecture, seminar, spring, taught_by }
import ./helpers/mailbox { mailed }
import ./helpers/office_work {
  backlogs, correct, course_id, delete_course, enter_and_release, enter_unreleased, release_term,
  releasing,
}
import ./helpers/sample { Sample, sample_with_spring_released }
import ./helpers/users { joined, signed_in }

with scenarios, test_tabs

// `anns` is the id of Ann's course, and `bos` has Bo's, from his lowest to his highest.
data Spring { office: TestClient, ann: TestClient, anns: Text, bos: List<Text> }

fn enter_scores(office: TestClient, name: Str, term: Term, scores: [Int]) -> List<Text> {
  scores.map(
    it => enter_unreleased(office, taught_by(name, "{name} {it}", hundredths: it, term: term))
  )
}

fn enter_spring() -> Spring {
  (office, ann) = (signed_in("admin"), joined("ann"))
  anns = enter_scores(office, "ann", spring, [420])[0]
  Spring { office, ann, anns, bos: enter_scores(office, "bo", spring, [380, 400, 410, 420, 460]) }
}

fn release_spring() -> Spring {
  entered = enter_spring()
  release_term(entered.office, term: spring)
  wait(1m)
  entered
}

// Goes on to the next day, and returns the id of Ann's course.
fn release_fall(office: TestClient) -> Text {
  wait(24h)
  anns = enter_scores(office, "ann", fall, [420])[0]
  _ = enter_scores(office, "cy", fall, [440, 450, 470])
  release_term(office)
  anns
}

// What a report says on paper of its release, and of its overall standing.
fn printed(reader: TestClient, id: Str) -> List<Text> {
  tab = reader.open_tab("/reports/{id}")
  tab.set_printing(true)
  expect tab.is_visible(css(".release"))
  lines =
    tab.texts(css(".release, #overall :is(.standing span:not(.badge), .range-key, .median-key)"))
  tab.set_printing(false)
  tab.close()
  lines
}

fn sent(reader: TestClient, id: Str) -> Text { reader.post_call(Server.reports.one(id)).body }

fn matches(reader: TestClient, id: Str) -> List<Int> {
  reader.send(Server.reports.one(id)).attempts.map(it => it.matches)
}

test "the office previews a term, and a release gives its instructors those same figures" {
  play(() => {
    Spring { office, ann, anns, .. } = enter_spring()
    since = checkpoint()
    figures: List<Text> = [
      "Of 5 other courses, 3 scored lower, 1 tied and 1 scored higher.",
      "Others' middle range, 4.00 to 4.20",
      "Their median, 4.10",
    ]
    preview = printed(office, anns)
    expect preview[0]
      == "Not released This is the standing that releasing Spring 2026 now would give."
    expect preview[1..] == figures

    tab = office.open_tab("/courses")
    expect tab.texts(css(".stats dd")) == ["6", "1", "0", "5"]
      and tab.count(css("tbody .badge")) == 6
    tab.click("Terms")
    tab.click("Release Spring 2026")
    expect tab.texts(css(".stats dd")) == ["6", "0", "0", "2", "5"]
    tab.click("Confirm and release")
    expect mailed(since) == ["ann", "bo"]
    released = printed(ann, anns)
    expect released[0] == "Courses up to Spring 2026, as released on Mar 1, 2027"
    expect released[1..] == figures
  })
}

test "a later term is compared with an earlier one, and leaves its reports as they were" {
  play(() => {
    Spring { office, ann, anns, bos } = release_spring()
    (before, since) = (sent(ann, anns), checkpoint())
    in_fall = release_fall(office)
    expect mailed(since) == ["ann", "cy"]
    expect printed(ann, in_fall) == [
      "Courses up to Fall 2026, as released on Mar 2, 2027",
      "Of 8 other courses, 3 scored lower, 1 tied and 4 scored higher.",
      "Others' middle range, 4.10 to 4.50",
      "Their median, 4.30",
    ]
    expect sent(ann, anns) == before
    expect bos.all(id => matches(office, id) == [1, 1, 1])
  })
}

test "a correction and a late course reach other groups at their term's next release" {
  play(() => {
    Spring { office, ann, anns, bos } = release_spring()
    in_fall = release_fall(office)
    (bo, di, before) = (joined("bo"), joined("di"), [sent(ann, anns), sent(ann, in_fall)])
    correct(office, bos[0], it => { it.ratings = taught_by("bo", "X", hundredths: 480).ratings })
    _ = enter_scores(office, "di", spring, [300])
    expect bo.send(Server.reports.one(bos[0])).results[0].score == 480
    expect di.send(Server.reports.mine()).is_empty()
    expect [sent(ann, anns), sent(ann, in_fall)] == before
    expect backlogs(office) == [Backlog {}, Backlog { new: 1, changed: 1 }]

    wait(24h)
    since = checkpoint()
    release_term(office, term: spring)
    expect mailed(since) == ["di"]
    expect printed(ann, anns) == [
      "Courses up to Spring 2026, as released on Mar 3, 2027",
      "Of 6 other courses, 3 scored lower, 1 tied and 2 scored higher.",
      "Others' middle range, 4.00 to 4.60",
      "Their median, 4.15",
    ]
    expect printed(ann, in_fall) == [
      "Courses up to Fall 2026, as released on Mar 3, 2027",
      "Of 9 other courses, 3 scored lower, 1 tied and 5 scored higher.",
      "Others' middle range, 4.10 to 4.60",
      "Their median, 4.40",
    ]
  })
}

test "an upheld challenge shows at once on its own report, and waits until it's undone" {
  play(() => {
    Spring { office, ann, anns, bos } = release_spring()
    challenge_to(ann, office, anns, lecture, :upheld)
    expect matches(ann, anns) == [0, 0, 5] and bos.all(id => matches(office, id) == [1, 1, 1])
    expect backlogs(office) == [Backlog { changed: 1 }]

    correct(office, anns, it => { it.profile = seminar })
    correct(office, bos[0], it => { it.title = "Drawing" })
    expect backlogs(office) == [Backlog {}]
    expect office.send(releasing(office, term: spring)) fails e and e.kind is :invalid
    expect office.open_tab("/challenges?show=decided").is_visible("Upheld, since changed")
  })
}

test "a deleted course is gone for its instructor, and counts for others until the next release" {
  play(() => {
    Spring { office, ann, anns, bos } = release_spring()
    (bo, before) = (joined("bo"), sent(ann, anns))
    tab = office.open_tab("/courses/{bos[4]}/edit")
    tab.type("Season", "fall")
    tab.click("Save")
    expect tab.has_text(css("form"), "Delete it and enter it again.")
    tab.click("Delete course")
    tab.click("Delete")
    tab.close()
    expect bo.send(Server.reports.mine()).size == 4 and sent(ann, anns) == before
    kill()
    start([])
    expect sent(ann, anns) == before and backlogs(office) == [Backlog { deleted: 1 }]

    since = checkpoint()
    release_term(office, term: spring)
    expect matches(ann, anns) == [4, 4, 4] and ann.send(Server.reports.one(anns)).breadth is none
    expect mailed(since).is_empty()
  })
}

test "a course moves to another instructor at once, and stays their own if it's then deleted" {
  play(() => {
    Spring { office, ann, anns, bos } = release_spring()
    since = checkpoint()
    correct(office, bos[4], it => { it.instructor.email = "ann@example.com" })
    expect ann.send(Server.reports.mine()).map(it => (matches(ann, it.id), it.breadth is none))
      == [([4, 4, 4], true), ([4, 4, 4], true)]
    expect backlogs(office) == [Backlog {}] and mailed(since).is_empty()

    delete_course(office, bos[4])
    expect matches(ann, anns) == [4, 4, 4] and matches(office, bos[0]) == [2, 2, 2]
  })
}

test "a preview has its own term as it's entered, and earlier ones as they were released" {
  play(() => {
    Spring { office, bos, .. } = release_spring()
    _ = release_fall(office)
    delete_course(office, bos[0])
    correct(office, bos[1], it => { it.profile = lecture })
    late = [
      enter_scores(office, "di", spring, [300])[0],
      enter_scores(office, "eve", fall, [300])[0],
    ]
    expect late.map(id => matches(office, id)) == [[4, 4, 5], [10]]
  })
}

test "a year runs Winter, Spring, Summer, Fall, in groups and on Terms" {
  play(() => {
    Sample { office, tab, .. } = sample_with_spring_released()
    adas = course_id(office, "BIO 220", spring)
    expect matches(office, adas) == [5]

    profile = Profile { size: :medium, level: :intermediate, compulsion: :required }
    (early, late) = (Term { ..spring, season: :winter }, Term { ..spring, season: :summer })
    anns = enter_and_release(office, taught_by("ann", "BIO 301", profile: profile, term: early))
    cys = enter_and_release(office, taught_by("cy", "LAW 450", profile: profile, term: late))
    expect [adas, cys, anns].map(id => matches(office, id)) == [[6], [7], [0, 0, 0]]
    wait(15s)
    expect tab.texts(css("tbody td:first-child"))
      == ["Fall 2026", "Summer 2026", "Spring 2026", "Winter 2026"]
  })
}

test "a course that's deleted and entered in a later term counts twice, until its old term's release" {
  play(() => {
    (office, ann) = (signed_in("admin"), joined("ann"))
    bos = enter_scores(office, "bo", spring, [380, 400, 410, 420])
    release_term(office, term: spring)
    delete_course(office, bos[0])
    _ = enter_scores(office, "bo", fall, [380])
    anns = enter_and_release(office, taught_by("ann", "BIO 301"))
    expect matches(ann, anns) == [5]
    expect ann.send(Server.reports.one(anns)).results.all(it => it.standing?.group_size == 5)

    release_term(office, term: spring)
    expect matches(ann, anns) == [4, 4, 4]
    expect ann.send(Server.reports.one(anns)).results.all(it => it.standing is none)
  })
}
