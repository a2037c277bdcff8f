// What a press does after the replies to an earlier one were lost.
import test_tabs { BrowserTab, css }
import server/scenarios { becomes_true, checkpoint, set_peer, wait }
import ./courses
import ./main { play }
import ./people
import ./reports
import ./terms { Backlog }
import ./helpers/challenging { ruling }
import ./helpers/fixtures { lecture, seminar, taught_by }
import ./helpers/importing { choose_rows, choose_sample, row_for }
import ./helpers/mailbox { give_up_on_mail, mailed }
import ./helpers/office_work {
  all_courses, backlogs, correct, discarding, enter_and_release, fill_in_course, release_term,
}
import ./helpers/sample { Sample, sample_with_spring_released }
import ./helpers/users { account_id, invited, joined, signed_in }

with scenarios, test_tabs

// The server saves what `press` asks for, and the page gives up on hearing so.
fn lose_replies(tab: BrowserTab, path: Str, press: fn()) {
  tab.set_network(:lost_reply(1000), only: "/_calls/{path}")
  press()
  wait(1m)
  tab.set_network(:ok)
}

// Discards Fall, and chooses the sample again.
fn set_up_import() -> Sample {
  begun = sample_with_spring_released()
  _ = begun.office.send(discarding(begun.office))
  choose_sample(begun.tab)
  begun
}

test "a file that's chosen again is imported, though its lost import was saved and then discarded" {
  play(() => {
    Sample { office, bo, tab, .. } = set_up_import()
    lose_replies(tab, "imports/add_all", () => tab.click("Import 49 courses"))
    expect bo.send(discarding(bo)) == 49
    wait(5m)
    tab.type(css("input[type=file]"), "courses.csv")
    expect tab.is_visible("49 ready, 18 already entered, and 0 with a problem.")
    tab.click("Import 49 courses")
    expect all_courses(office).size == 67
    expect tab.is_visible("Imported 49 courses.") and not tab.screen().contains("earlier try")
  })
}

test "an import that the page sends again by itself doesn't undo a discard" {
  play(() => {
    Sample { office, bo, tab, .. } = set_up_import()
    tab.set_network(:lost_reply(1000), only: "/_calls/imports/add_all")
    tab.click("Import 49 courses")
    expect bo.send(discarding(bo)) == 49
    tab.set_network(:ok)
    wait(5m)
    expect all_courses(office).size == 18
  })
}

test "a discard that's sent again leaves the courses that were imported in between" {
  play(() => {
    Sample { office, bo, tab, .. } = sample_with_spring_released()
    (bos_tab, without_key) = (bo.open_tab("/"), discarding(office))
    tab.click("Discard from Fall 2026")
    tab.set_network(:lost_reply(100), only: "/_calls/discards/discard")
    tab.click("Discard for good")
    expect all_courses(office).size == 18
    choose_sample(bos_tab)
    bos_tab.click("Import 49 courses")

    // After a long outage the page stops trying, and the admin presses again.
    is_long = each(false, true)
    if is_long { wait(1m) }
    tab.set_network(:ok)
    if is_long { tab.click("Discard for good") }
    expect becomes_true(
      30s,
      () => tab.has_text(
        css("body"),
        if is_long { "Your earlier try was saved" } else { "Discarded 49 unreleased courses" },
      ),
    )
    expect office.send(without_key) fails e and e.code == "changed_elsewhere"
    expect backlogs(office) == [Backlog { new: 49 }, Backlog {}]
  })
}

test "Bo can be disabled again, after a lost Disable was saved and then undone" {
  play(() => {
    Sample { office, tab, .. } = sample_with_spring_released()
    tab.click("People")
    tab.click("Change bo@example.com")
    lose_replies(tab, "people/set_disabled", () => tab.click("Disable"))
    _ = office.send(Server.people.set_disabled(account_id(office, "bo"), false))
    wait(15s)
    expect tab.texts(css("tbody .status")) == ["Active", "Active"]
    tab.click("Change bo@example.com")
    tab.click("Disable")
    expect tab.texts(css("tbody .status")) == ["Active", "Disabled"]
  })
}

// ## All the work that someone else can undo

// `ask` asks for the work from the start, without leaving the screen. However its first try ended,
// the work is done once it has been asked for, and isn't while that try is only sent again.
fn check_asking_again(tab: BrowserTab, path: Str, ask: fn(), is_done: fn() -> Bool, undo: fn()) {
  is_saved = each(true, false)
  tab.set_network(
    if is_saved { :lost_reply(1000) } else { :lost_request(1000) },
    only: "/_calls/{path}",
  )
  ask()
  wait(1m)
  expect is_done() == is_saved
  if is_saved { undo() }
  tab.set_network(:ok)
  wait(5m)
  expect not is_done()

  if tab.count(css("dialog")) > 0 { tab.click("Cancel") }
  ask()
  expect is_done() and not (is_saved and tab.screen().contains("earlier try"))
}

test "an import that's asked for afresh is carried out" {
  play(() => {
    office = signed_in("admin")
    tab = office.open_tab("/courses/import")
    check_asking_again(
      tab,
      "imports/add_all",
      () => {
        choose_rows(tab, [row_for("ann", "BIO 301")])
        tab.click("Import 1 course")
      },
      () => all_courses(office).size == 1,
      () => _ = office.send(discarding(office)),
    )
  })
}

test "a correction that's asked for afresh is carried out" {
  play(() => {
    office = signed_in("admin")
    id = enter_and_release(office, taught_by("ann", "BIO 301"))
    tab = office.open_tab("/courses/{id}/edit")
    check_asking_again(
      tab,
      "courses/update",
      () => {
        tab.type("Title", "Genetics")
        tab.click("Save")
      },
      () => office.send(Server.courses.to_edit(id)).title == "Genetics",
      () => correct(office, id, it => { it.title = "Topics in BIO 301" }),
    )
  })
}

test "a release that's asked for afresh is carried out" {
  play(() => {
    office = signed_in("admin")
    id = enter_and_release(office, taught_by("ann", "BIO 301"))
    correct(office, id, it => { it.profile = lecture })
    tab = office.open_tab("/terms/2026/fall")
    check_asking_again(
      tab,
      "terms/release",
      () => {
        tab.click("Confirm and release")
        if tab.screen().contains("changed since you opened it") { tab.click("Confirm and release") }
      },
      () => backlogs(office) == [Backlog {}],
      () => {
        correct(office, id, it => { it.profile = seminar })
        release_term(office)
        correct(office, id, it => { it.profile = lecture })
      },
    )
  })
}

test "a challenge that's raised afresh is carried out" {
  play(() => {
    (office, ann) = (signed_in("admin"), joined("ann"))
    id = enter_and_release(office, taught_by("ann", "BIO 301"))
    tab = ann.open_tab("/reports/{id}")
    check_asking_again(
      tab,
      "challenges/raise",
      () => {
        tab.click("Challenge this description")
        tab.type("Size", "large")
        tab.type("Why is it wrong?", "It had 140 students.")
        tab.click("Send challenge")
      },
      () => ann.send(Server.reports.one(id)).cases.any(it => it.decision is none),
      () => office.send(ruling(id, ann.send(Server.reports.one(id)).cases[0].id, :rejected)),
    )
  })
}

test "an invitation that's asked for afresh is carried out" {
  play(() => {
    office = signed_in("admin")
    tab = office.open_tab("/people")
    check_asking_again(
      tab,
      "people/invite",
      () => {
        tab.click("Invite someone")
        tab.type("Their name", "ann")
        tab.type("Their email", "ann@example.com")
        tab.click("Invite")
      },
      () => office.send(Server.people.list()).size == 2,
      () => office.send(Server.people.withdraw(account_id(office, "ann"))),
    )
  })
}

test "a change to an account that's asked for afresh is carried out" {
  play(() => {
    (office, (_, bo)) = (signed_in("admin"), invited("bo", :analyst))
    (choice, path, undoing) = each(
      ("Disable", "people/set_disabled", Server.people.set_disabled(bo, false)),
      ("Enable", "people/set_disabled", Server.people.set_disabled(bo, true)),
      ("Make an admin", "people/set_role", Server.people.set_role(bo, :analyst)),
    )
    _ = office.send(undoing)
    (before, tab) = (office.send(Server.people.list()), office.open_tab("/people"))
    check_asking_again(
      tab,
      path,
      () => {
        tab.click("Change bo@example.com")
        tab.click(choice)
      },
      () => office.send(Server.people.list()) != before,
      () => _ = office.send(undoing),
    )
  })
}

test "pressing Import again on the same list counts once, and says whether the courses are there" {
  play(() => {
    office = signed_in("admin")
    tab = office.open_tab("/courses/import")
    choose_rows(tab, [row_for("ann", "BIO 301")])
    lose_replies(tab, "imports/add_all", () => tab.click("Import 1 course"))
    is_kept = each(true, false)
    if not is_kept { _ = office.send(discarding(office)) }
    tab.click("Import 1 course")
    expect all_courses(office).size == Int(is_kept)
    expect tab.is_visible("Imported 1 course.") == is_kept
    if not is_kept { tab.click("Import 1 course") }
    expect all_courses(office).size == 1 and tab.address() == "/courses"
  })
}

test "pressing Save again on a new course counts once, and shows whether it's still there" {
  play(() => {
    office = signed_in("admin")
    tab = office.open_tab("/courses/new")
    fill_in_course(tab, "BIO 501")
    lose_replies(tab, "courses/add", () => tab.click("Save"))
    is_kept = each(true, false)
    if not is_kept { _ = office.send(discarding(office)) }
    tab.click("Save")
    expect all_courses(office).size == Int(is_kept)
    expect tab.is_visible("BIO 501 · Fall 2026 · Ann Oyelaran") == is_kept
    expect tab.screen().contains("That course has been deleted") != is_kept
  })
}

test "mail is sent again afresh, after a lost try was saved and its mail was refused too" {
  play(() => {
    office = signed_in("admin")
    give_up_on_mail(office)
    (tab, since) = (office.open_tab("/terms"), checkpoint())
    set_peer("smtp", :status(550))
    lose_replies(tab, "release_mail/send_again", () => tab.click("Send again"))
    wait(1m)
    set_peer("smtp", :ok)
    tab.click("Send again")
    expect mailed(since) == ["ann", "cy"]
  })
}
