// Nothing is released, discarded, deleted or challenged on the strength of a screen that showed
// something else.
import calls { Edit }
import tasks
import test_tabs { BrowserTab, css }
import extra/data_table { Query }
import server/scenarios { checkpoint, kill, move_clock, start, wait }
import ../share/course { Course, Level, Profile }
import ./account
import ./courses
import ./imports
import ./main { play }
import ./reports
import ./terms { Backlog }
import ./helpers/challenging { raising }
import ./helpers/fixtures { Part, fall, lecture, seminar, spring, tally_of, taught_by, with_part }
import ./helpers/importing { choose_sample }
import ./helpers/mailbox { mailed }
import ./helpers/office_work {
  all_courses, backlogs, codes_to_discard, correct, course_id, delete_course, discarding,
  enter_and_release, enter_unreleased, release_all_and_list, release_term, releasing,
}
import ./helpers/sample { Sample, correct_a_total, sample_with_spring_released }
import ./helpers/users { invited, joined, sign_in_by_form, signed_in }

with scenarios, test_tabs

const told_why = "changed since you opened it"

// Signs this person out of `tab`, by setting their password again in another browser.
fn end_session(tab: BrowserTab, name: Str = "admin") {
  signed_in(name).send(Server.account.change_password("a-password", "a-password"))
  wait(15s)
  expect tab.is_visible("Your session has ended.")
}

// ## Releases

test "a confirmation releases nothing if other courses are waiting, though the counts are the same" {
  play(() => {
    office = signed_in("admin")
    (first, second) = (
      enter_unreleased(office, taught_by("ann", "BIO 301")),
      enter_unreleased(office, taught_by("ann", "BIO 302")),
    )
    release_term(office)
    correct(office, first, it => { it.ratings.feedback = tally_of(300) })
    id = enter_unreleased(office, taught_by("bo", "ART 310"))
    stale = releasing(office)
    match each(0..4) {
      0 => correct(office, id, it => { it.ratings.teaching.ones += 1 })
      1 => correct(office, id, it => { it.instructor.email = "cy@example.com" })
      2 => correct(office, first, it => { it.ratings.feedback = tally_of(301) })
      else => {
        correct(office, first, it => { it.ratings.feedback = tally_of(400) })
        correct(office, second, it => { it.ratings.feedback = tally_of(300) })
      }
    }

    expect office.send(stale) fails e and e.code == "changed_elsewhere"
    expect backlogs(office) == [Backlog { new: 1, changed: 1 }]
  })
}

test "a confirmation outlasts work that leaves what's waiting in its term alone" {
  play(() => {
    office = signed_in("admin")
    id = enter_unreleased(office, taught_by("ann", "BIO 301"))
    release_term(office)
    _ = enter_unreleased(office, taught_by("bo", "ART 310"))
    confirming = releasing(office)
    correct(office, id, it => { it.title = "Genetics" })
    _ = enter_unreleased(office, taught_by("bo", "ART 310", term: spring))
    office.send(confirming)
    expect backlogs(office) == [Backlog {}, Backlog { new: 1 }]
  })
}

test "a correction that races a release is never released unseen" {
  play(() => {
    (office, (bo, _), first) =
      (signed_in("admin"), invited("bo", :analyst), taught_by("ann", "BIO 301"))
    correction = Edit.of(first, taught_by("ann", "BIO 301", hundredths: 300))
    calls = [
      bo.new_call(Server.courses.update(enter_unreleased(office, first), correction)),
      office.new_call(releasing(office)),
    ]
    statuses = simulate(only: [], () => tasks.map_index(2, i => calls[i].send().status()))
    expect statuses[0] == 200
    expect backlogs(office)
      == [if statuses[1] == 200 { Backlog { changed: 1 } } else { Backlog { new: 1 } }]
  })
}

test "a release has to be confirmed afresh after a correction" {
  play(() => {
    (office, (bo, _)) = (signed_in("admin"), invited("bo", :analyst))
    _ = enter_unreleased(office, taught_by("bo", "ART 310"))
    id = enter_unreleased(office, taught_by("ann", "BIO 301"))
    _ = enter_unreleased(office, taught_by("ann", "BIO 301", term: spring))
    (tab, since) = (bo.open_tab("/terms/2026/fall"), checkpoint())

    // The page may or may not have heard of it by the time that Bo confirms.
    is_heard = each(true, false)
    if not is_heard {
      tab.set_network(:late_request(2s), only: "/_calls/terms/release")
      tab.click("Confirm and release")
    }

    correct(office, id, it => { it.ratings.teaching.ones = 1 })
    wait(15s)
    if is_heard { tab.click("Confirm and release") }
    expect tab.has_text(
      css("body"),
      if is_heard { "changed since you opened it" } else { "so this released nothing" },
    )
    expect backlogs(office)[0] == Backlog { new: 2 } and mailed(since).is_empty()

    tab.set_network(each(:ok, :lost_reply(1)), only: "/_calls/terms/release")
    tab.click("Confirm and release")
    expect mailed(since) == ["ann", "bo"] and tab.address() == "/terms"
    expect tab.texts(css("tbody td"))[..5] == ["Fall 2026", "Mar 1, 2027 by bo", "0", "0", "0"]
    tab.visit("/terms/2026/fall")
    expect tab.is_visible("Nothing is waiting in Fall 2026.")
  })
}

test "after signing in again, a release has to be confirmed afresh if a course was corrected" {
  play(() => {
    Sample { bo, tab, since, .. } = sample_with_spring_released()
    tab.click("Release Fall 2026")
    end_session(tab)
    correct_a_total(bo, "PSY 370", fall)
    sign_in_by_form(tab, "admin", "a-password")
    tab.click("Confirm and release")
    expect all_courses(bo).count(it => it.is_released) == 18 and mailed(since).is_empty()
    expect tab.has_text(css("body"), told_why)
    tab.click("Confirm and release")
    expect all_courses(bo).count(it => it.is_released) == 67 and mailed(since).size == 18
  })
}

test "a release has to be confirmed afresh if an earlier term's release changes a figure" {
  play(() => {
    office = signed_in("admin")
    for i in 0..5 {
      _ = enter_unreleased(office, taught_by("bo", "ART {i}", term: spring))
    }

    _ = enter_unreleased(office, taught_by("ann", "BIO 301"))
    tab = office.open_tab("/terms/2026/fall")
    expect tab.texts(css(".stats dd")) == ["1", "0", "0", "1", "1"]
    release_term(signed_in("admin"), term: spring)
    wait(15s)
    expect tab.texts(css(".stats dd")) == ["1", "0", "0", "1", "0"]

    tab.click("Confirm and release")
    expect backlogs(office) == [Backlog { new: 1 }, Backlog {}]
    expect tab.has_text(css("body"), told_why)
    tab.click("Confirm and release")
    expect backlogs(office) == [Backlog {}, Backlog {}]
  })
}

test "a new warning of an address's names doesn't call for a fresh confirmation" {
  play(() => {
    Sample { bo, tab, .. } = sample_with_spring_released()
    tab.click("Release Fall 2026")
    correct(bo, course_id(bo, "BIO 220", spring), it => { it.instructor.name = "A. Okafor" })
    wait(15s)
    expect tab.has_text(css("main"), "1 address has more than one name.")
    expect backlogs(bo) == [Backlog { new: 49 }, Backlog {}]
    tab.click("Confirm and release")
    expect backlogs(bo) == [Backlog {}, Backlog {}]
  })
}

// ## Discards

test "a confirmation discards nothing once its list, or anything about a course on it, has changed" {
  play(() => {
    office = signed_in("admin")
    _ = enter_unreleased(office, taught_by("ann", "ART 1"))
    entered = taught_by("bo", "ART 2")
    id = enter_unreleased(office, entered)

    // The course that changes isn't on the page that was shown.
    expect codes_to_discard(office, query: Query { page_size: 1 }) == ["ART 1"]
    stale = discarding(office)
    match each(0..11) {
      0 => correct(office, id, it => { it.code = "art 2" })
      1 => correct(office, id, it => { it.title = "Drawing" })
      2 => correct(office, id, it => { it.term = spring })
      3 => correct(office, id, it => { it.instructor.name = "Bo" })
      4 => correct(office, id, it => { it.instructor.email = "cy@example.com" })
      5 => correct(office, id, it => { it.profile = lecture })
      6 => correct(office, id, it => { it.ratings.feedback.ones += 1 })
      7 => delete_course(office, id)
      8 => { _ = enter_unreleased(office, taught_by("cy", "LAW 450")) }
      9 => release_term(office)
      else => {
        delete_course(office, id)
        _ = enter_unreleased(office, entered)
      }
    }

    before = backlogs(office)
    expect office.send(stale) fails e and e.code == "changed_elsewhere"
    expect backlogs(office) == before
  })
}

test "a confirmation outlasts work on its term's released courses, and on other terms" {
  play(() => {
    office = signed_in("admin")
    ids = List.filled_by(2, i => enter_and_release(office, taught_by("ann", "ART {i}")))
    _ = enter_unreleased(office, taught_by("bo", "ART 310"))
    confirming = discarding(office)
    correct(office, ids[0], it => { it.ratings.feedback = tally_of(300) })
    delete_course(office, ids[1])
    _ = enter_and_release(office, taught_by("bo", "ART 310", term: spring))
    expect office.send(confirming) == 1
    expect backlogs(office) == [Backlog { changed: 1, deleted: 1 }, Backlog {}]
  })
}

test "a correction that races a discard is never discarded unseen" {
  play(() => {
    (office, (bo, _), first) =
      (signed_in("admin"), invited("bo", :analyst), taught_by("ann", "BIO 301"))
    correction = Edit.of(first, taught_by("ann", "BIO 301", hundredths: 300))
    calls = [
      bo.new_call(Server.courses.update(enter_unreleased(office, first), correction)),
      office.new_call(discarding(office)),
    ]
    worked = simulate(only: [], () => tasks.map_index(2, i => calls[i].send().status() == 200))
    expect worked[0] != worked[1] and backlogs(office).is_empty() == worked[1]
  })
}

test "a discard has to be confirmed afresh if a course is swapped or corrected" {
  play(() => {
    Sample { office, bo, tab, .. } = sample_with_spring_released()
    tab.click("Discard from Fall 2026")

    // The page may or may not have heard of it by the time that the admin confirms.
    is_heard = each(true, false)
    if not is_heard {
      tab.set_network(:late_request(2s), only: "/_calls/discards/discard")
      tab.click("Discard for good")
    }

    if each(true, false) {
      delete_course(bo, course_id(bo, "BIO 120", fall))
      _ = enter_unreleased(bo, taught_by("ada", "BIO 601"))
    } else {
      correct_a_total(bo, "PSY 370", fall)
    }

    wait(15s)
    if is_heard { tab.click("Discard for good") }
    expect tab.has_text(
      css("body"),
      if is_heard { "changed since you opened it" } else { "so this discarded nothing" },
    )
    expect all_courses(office).size == 67
    tab.click("Discard for good")
    expect all_courses(office).size == 18
  })
}

test "correcting and releasing Spring doesn't call for a fresh confirmation" {
  play(() => {
    Sample { bo, tab, .. } = sample_with_spring_released()
    tab.click("Discard from Fall 2026")
    correct_a_total(bo, "BIO 220", spring)
    release_term(bo, term: spring)
    wait(15s)
    tab.click("Discard for good")
    expect tab.is_visible("Discarded 49 unreleased courses from Fall 2026.")
  })
}

test "after signing in again, a discard has to be confirmed afresh just if its courses changed" {
  set_time_limit(2m)
  play(() => {
    Sample { tab, .. } = sample_with_spring_released()
    tab.click("Discard from Fall 2026")
    if each(true, false) {
      end_session(tab)
    } else {
      move_clock(721h)
      wait(1m)
    }

    (bo, change) = (signed_in("bo"), each("correction", "import", "none"))
    if change == "correction" { correct_a_total(bo, "PSY 370", fall) }
    if change == "import" {
      _ = bo.send(discarding(bo))
      bos_tab = bo.open_tab("/")
      choose_sample(bos_tab)
      bos_tab.click("Import 49 courses")
    }

    sign_in_by_form(tab, "admin", "a-password")
    tab.click("Discard for good")
    if change != "none" {
      expect all_courses(bo).size == 67 and tab.has_text(css("body"), told_why)
      tab.click("Discard for good")
    }

    expect all_courses(bo).size == 18
  })
}

test "a course that joins the list has to be confirmed, even if turning the page brought it" {
  play(() => {
    office = signed_in("admin")
    office.send(Server.imports.add_all(List.filled_by(51, i => taught_by("ann", "BIO {i}"))))
    tab = office.open_tab("/terms/2026/fall/discard")
    is_heard = each(true, false)
    _ = enter_unreleased(office, taught_by("bo", "ART 310"))
    if is_heard { wait(15s) }
    expect tab.is_visible("ART 310") == is_heard
    if each(false, true) { tab.click("Next page") }
    tab.double_click("Discard for good")
    expect backlogs(office) == [Backlog { new: 52 }]
    tab.click("Discard for good")
    expect backlogs(office).is_empty()
  })
}

const list_path = "/_calls/discards/list"

test "nothing is discarded while the list is out of date" {
  play(() => {
    Sample { bo, tab, .. } = sample_with_spring_released()
    tab.click("Discard from Fall 2026")
    tab.set_network(:lost_request(1000), only: list_path)
    _ = enter_unreleased(bo, taught_by("ada", "AAA 601"))
    wait(2m)
    for _ in 0..3 {
      tab.click("Discard for good")
      expect all_courses(bo).size == 68
    }

    expect tab.has_text(css("main"), "The list is out of date")
    expect tab.has_text(css("main"), "the 49 unreleased courses below")
    tab.set_network(:ok)
    wait(15s)
    expect tab.texts(css("tbody td"))[0] == "AAA 601"
      and not tab.screen().contains("is out of date")
    tab.click("Discard for good")
    expect all_courses(bo).size == 18
  })
}

test "a discard takes just the courses that are on the screen, and works once that's up to date" {
  set_time_limit(2m)
  play(() => {
    office = signed_in("admin")
    ids = List.filled_by(2, i => enter_unreleased(office, taught_by("ann", "BIO {i}")))
    tab = office.open_tab("/terms/2026/fall/discard")
    lost = each(list_path, "/_calls/discards/plan", "/_calls/terms/list")
    tab.set_network(:lost_request(1000), only: lost, optional: true)
    change = each("entry", "title", "deletion", "swap")
    if change is "entry" | "swap" { _ = enter_unreleased(office, taught_by("ann", "ART 1")) }
    if change is "deletion" | "swap" { delete_course(office, ids[0]) }
    if change == "title" {
      correct(office, ids[0], it => { it.title = "Genetics" })
    }

    due = all_courses(office).flat_map(it => [it.code, it.title, it.instructor])

    for presses in 0..5 {
      if presses == 3 { tab.set_network(:ok) }
      wait(1m)
      listed = tab.texts(css("tbody td"))
      expect tab.has_text(css("main"), "This deletes the {listed.size / 3} unreleased")
      tab.click("Discard for good")
      if all_courses(office).is_empty() {
        expect listed == due
        break
      }
    }

    expect all_courses(office).is_empty()
  })
}

// ## A discard and a release of one term

test "of a discard and a release at once, just one happens" {
  set_time_limit(2m)
  play(() => {
    Sample { office, bo, tab, since } = sample_with_spring_released()
    tab.close()
    calls = [office.new_call(discarding(office)), bo.new_call(releasing(bo))]
    replies = simulate(only: [], () => tasks.map_index(2, i => calls[i].send()))
    if replies[0].status() == 200 {
      expect replies[1].body.contains("so this released nothing")
      expect all_courses(office).size == 18 and mailed(since).is_empty()
    } else {
      expect replies[0].body.contains("so this discarded nothing") and replies[1].status() == 200
      expect all_courses(office).count(it => it.is_released) == 67 and mailed(since).size == 18
    }
  })
}

test "whoever came second is told on their screen that theirs did nothing" {
  play(() => {
    Sample { office, bo, tab, since } = sample_with_spring_released()
    tab.click("Discard from Fall 2026")
    bos_tab = bo.open_tab("/terms/2026/fall")
    is_discard_first = each(true, false)
    if is_discard_first {
      bos_tab.set_network(:late_request(5s), only: "/_calls/terms/release")
      bos_tab.click("Confirm and release")
      tab.click("Discard for good")
      wait(6s)
      expect bos_tab.has_text(css("body"), "so this released nothing")
      expect all_courses(office).size == 18 and mailed(since).is_empty()
    } else {
      tab.set_network(:late_request(5s), only: "/_calls/discards/discard")
      tab.click("Discard for good")
      bos_tab.click("Confirm and release")
      wait(6s)
      expect tab.has_text(css("body"), "so this discarded nothing")
      expect all_courses(office).size == 67 and mailed(since).size == 18
    }
  })
}

// ## Deletions

test "a screen that's out of date can't overwrite or delete a course" {
  play(() => {
    (office, first) = (signed_in("admin"), taught_by("ann", "BIO 301"))
    id = enter_and_release(office, first)
    _ = office.send(Server.courses.update(id, Edit.of(first, taught_by("ann", "BIO 302"))))
    late_edit = Server.courses.update(id, Edit.of(first, taught_by("ann", "BIO 303")))
    expect office.send(late_edit) fails e and e.code == "changed_elsewhere"
    expect office.send(Server.courses.delete(id, Seen.of(first), none)) fails e
      and e.code == "changed_elsewhere"
    expect release_all_and_list(joined("ann")) == ["BIO 302"]
  })
}

fn delete_by_form(tab: BrowserTab) {
  tab.click("Delete course")
  tab.click("Delete")
}

test "after signing in again, a deletion has to be confirmed afresh if its course was corrected" {
  play(() => {
    Sample { bo, tab, .. } = sample_with_spring_released()
    tab.visit("/courses/{course_id(bo, "PSY 370", fall)}/edit")
    end_session(tab)
    correct_a_total(bo, "PSY 370", fall)
    sign_in_by_form(tab, "admin", "a-password")
    delete_by_form(tab)
    expect all_courses(bo).size == 67 and tab.has_text(css("body"), told_why)
    delete_by_form(tab)
    expect all_courses(bo).size == 66
  })
}

// ## Challenges

test "a challenge is refused if the description has changed since it was shown" {
  play(() => {
    (office, first) = (signed_in("admin"), taught_by("ann", "BIO 301"))
    id = enter_and_release(office, first)
    corrected = taught_by("ann", "BIO 301", profile: Profile { ..seminar, level: :graduate })
    _ = office.send(Server.courses.update(id, Edit.of(first, corrected)))
    expect joined("ann").send(raising(id)) fails e and e.code == "changed_elsewhere"
  })
}

test "a correction that's made while a challenge is being written shows in its form" {
  play(() => {
    (office, first) = (signed_in("admin"), taught_by("ann", "BIO 301"))
    id = enter_and_release(office, first)
    tab = joined("ann").open_tab("/reports/{id}")
    tab.click("Challenge this description")
    tab.type("Size", "large")
    tab.type("Why is it wrong?", "It had 140 students.")
    corrected = taught_by("ann", "BIO 301", profile: Profile { ..seminar, level: :graduate })
    _ = office.send(Server.courses.update(id, Edit.of(first, corrected)))
    wait(15s)
    tab.click("Send challenge")
    expect tab.has_text(css("dialog"), "changed since you opened it")
    expect tab.value("Level") == "graduate"
    tab.click("Send challenge")
    expect tab.texts(css(".request")) == ["Small → Large"]
  })
}

// When the office's correction is saved, as the instructor works through the form.
type Timing = before_typing | after_typing | while_sending

test "a challenge asks for just what its writer changed, whatever the office corrects meanwhile" {
  set_time_limit(2m)
  play(() => {
    (office, first) = (signed_in("admin"), taught_by("ann", "BIO 301"))
    id = enter_and_release(office, first)
    tab = joined("ann").open_tab("/reports/{id}")
    tab.click("Challenge this description")

    anns = Profile { size: :large, level: :graduate, compulsion: :required }
    offices = Profile { size: :medium, level: :introductory, compulsion: :required }
    (typed, timing) = (each(Part.all), each(Timing.all))
    corrected = with_part(seminar, each(Part.all), offices)
    correction = Server.courses.update(id, Edit.of(first, Course { ..first, profile: corrected }))
    if timing is :before_typing { _ = office.send(correction) }
    wait(15s)
    match typed {
      :size => tab.type("Size", anns.size.name)
      :level => tab.type("Level", anns.level.name)
      :compulsion => tab.type("Compulsion", anns.compulsion.name)
    }

    tab.type("Why is it wrong?", "Look again.")
    if timing is :after_typing { _ = office.send(correction) }
    wait(15s)
    tab.set_network(:late_request(2s), only: "/_calls/challenges/raise")
    tab.click("Send challenge")
    if timing is :while_sending { _ = office.send(correction) }
    wait(15s)

    // The first press is stopped, so that Ann can look again.
    expect office.send(Server.reports.one(id)).cases.is_empty()
    tab.click("Send challenge")
    wait(15s)
    cases = office.send(Server.reports.one(id)).cases
    wanted = with_part(corrected, typed, anns)
    if wanted == corrected {
      expect cases.is_empty() and tab.has_text(css("dialog"), "That's how it's already described.")
    } else {
      expect cases.map(it => (it.described, it.proposed)) == [(corrected, wanted)]
      expect cases[0].reason == "Look again."
    }
  })
}

// ## Each of those, however the news of a change reaches the screen

table Screen | path: Str {
  discard    | "/_calls/discards/discard"
  release    | "/_calls/terms/release"
  delete     | "/_calls/courses/delete"
  challenge  | "/_calls/challenges/raise"
}

fn Screen.open(self, id: Str) -> BrowserTab {
  match self {
    :discard => signed_in("admin").open_tab("/terms/2026/fall/discard")
    :release => signed_in("admin").open_tab("/terms/2026/fall")
    :delete => signed_in("admin").open_tab("/courses/{id}/edit")
    :challenge => {
      tab = joined("ann").open_tab("/reports/{id}")
      tab.click("Challenge this description")
      tab.type("Size", "large")
      tab.type("Why is it wrong?", "It had 140 students.")
      tab
    }
  }
}

fn Screen.confirm(self, tab: BrowserTab) {
  match self {
    :discard => tab.click("Discard for good")
    :release => tab.click("Confirm and release")
    :delete => delete_by_form(tab)
    :challenge => tab.click("Send challenge")
  }
}

fn Screen.is_done(self, id: Str) -> Bool {
  office = signed_in("admin")
  if self is :challenge {
    return not office.send(Server.reports.one(id)).cases.is_empty()
  }

  backlogs(office) != [Backlog { new: 1 }]
}

// What's happening to the screen while a colleague works.
type Absence = watching | hidden | offline | restarted | signed_out | lost_press

fn Absence.during(self, tab: BrowserTab, screen: Screen, work: fn()) {
  name = if screen is :challenge { "ann" } else { "admin" }
  match self {
    :watching => {}
    :hidden => tab.hide()
    :offline => tab.set_network(:offline)
    :restarted => {
      kill()
      start([])
    }
    :signed_out => end_session(tab, name: name)
    :lost_press => {
      tab.set_network(:lost_request(1000), only: screen.path)
      screen.confirm(tab)
    }
  }

  work()
  wait(1m)
  tab.set_network(:ok)
  if self is :hidden { tab.show() }
  if self is :signed_out { sign_in_by_form(tab, name, "a-password") }
  wait(15s)
}

test "a confirmation is stopped once just if what it showed has changed, however the page heard" {
  set_time_limit(5m)
  play(() => {
    (screen, absence, level) =
      (each(Screen.all), each(Absence.all), each(Level.graduate, Level.advanced))
    (office, first) = (signed_in("admin"), taught_by("ann", "BIO 301"))
    id = if screen is :challenge {
      enter_and_release(office, first)
    } else {
      enter_unreleased(office, first)
    }

    tab = screen.open(id)
    absence.during(tab, screen, () => correct(signed_in("admin"), id, it => {
      it.profile.level = level
    }))

    screen.confirm(tab)
    if level != first.profile.level {
      expect not screen.is_done(id) and tab.has_text(css("body"), told_why)
      screen.confirm(tab)
    }

    expect screen.is_done(id)
  })
}
