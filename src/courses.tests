import tasks
import test_tabs { css }
import server/scenarios { anonymous, kill, start, wait }
import ../share/course { Term }
import ./imports
import ./main { play }
import ./reports
import ./helpers/fixtures { taught_by }
import ./helpers/office_work {
  enter_and_release, enter_unreleased, fill_in_course, release_all, release_all_and_list,
}
import ./helpers/users { invited, joined, signed_in }

test "courses wait for their instructor to join, whatever the address's capitals" with scenarios {
  play(() => {
    office = signed_in("admin")
    _ = enter_and_release(office, taught_by("ANN", "BIO 301"))
    _ = enter_and_release(office, taught_by("bo", "ART 310"))
    expect release_all_and_list(joined("Ann")) == ["BIO 301"]
    expect release_all_and_list(joined("cy")).is_empty()
  })
}

test "only the office enters a course, and never one that they teach" with scenarios {
  play(() => {
    adding = Server.courses.add(taught_by("Admin", "BIO 301"))
    expect anonymous().send(adding) fails e and e.kind is :signed_out
    expect joined("ann").send(adding) fails e and e.kind is :forbidden
    expect signed_in("admin").send(adding) fails e and e.message.contains("You teach this course")
  })
}

test "a code can be entered once in each term" with scenarios {
  play(() => {
    office = signed_in("admin")
    _ = enter_and_release(office, taught_by("ann", "BIO 301"))
    for code in [" bio301", "BIO\u{a0}301", "BIO 301\u{fffc}", "BIO\u{1f}301"] {
      expect office.send(Server.courses.add(taught_by("ann", code))) fails e
        and e.message.contains("has already been entered for Fall 2026.")
    }

    var again = taught_by("ann", " bio301")
    again.term = Term { season: :spring, year: 2027 }
    _ = enter_and_release(office, again)
    expect release_all_and_list(joined("ann")) == [" bio301", "BIO 301"]
  })
}

test "when an entry, an import and a correction race for one code, only one gets it"
    with scenarios {
  play(() => {
    (office, (bo, _), (cy, _)) =
      (signed_in("admin"), invited("bo", :analyst), invited("cy", :analyst))
    first = taught_by("ann", "ART 310")
    id = enter_and_release(office, first)
    statuses = simulate(only: [], () => tasks.map_index(3, racer => {
      reply = match racer {
        0 => office.post_call(Server.courses.add(taught_by("ann", "BIO 301")))
        1 => bo.post_call(Server.imports.add_all([taught_by("ann", "bio301")]))
        else => cy.post_call(Server.courses.update(id, Edit.of(first, taught_by("ann", "Bio 301"))))
      }

      reply.status()
    }))

    expect statuses.sorted() == [200, 400, 400]
    outcomes: List<List<Text>> = [["ART 310", "BIO 301"], ["ART 310", "bio301"], ["Bio 301"]]
    expect statuses.find(200) is some(winner)
      and release_all_and_list(joined("ann")) == outcomes[winner]
  })
}

test "a course is added once, even if it's sent again after a restart" with scenarios {
  play(() => {
    same_call = signed_in("admin").with_header("idempotency-key", "k1")
    id = same_call.send(Server.courses.add(taught_by("ann", "BIO 301")))
    kill()
    start([])
    expect same_call.send(Server.courses.add(taught_by("ann", "BIO 301"))) == id
    expect release_all_and_list(joined("ann")) == ["BIO 301"]
  })
}

test "an analyst can't correct or delete their own course, or take over another"
    with scenarios, test_tabs {
  play(() => {
    (office, (ann, _)) = (signed_in("admin"), invited("ann", :analyst))
    (hers, his) = (taught_by("ann", "BIO 301"), taught_by("bo", "ART 310"))
    (her_id, his_id) = (enter_and_release(office, hers), enter_and_release(office, his))
    expect not ann.open_tab("/reports/{her_id}").is_visible("Edit")

    refusal = "You teach this course, so another analyst has to do that."
    given_away = Edit.of(hers, taught_by("bo", "BIO 301"))
    taken_over = Edit.of(his, taught_by("ann", "ART 310"))
    expect ann.send(Server.courses.update(her_id, given_away)) fails e and e.message == refusal
    expect ann.send(Server.courses.update(his_id, taken_over)) fails e and e.message == refusal
    expect ann.send(Server.courses.delete(her_id, Seen.of(hers), none)) fails e
      and e.message == refusal
  })
}

test "correcting a course's address moves it to that instructor" with scenarios {
  play(() => {
    (office, ann, wrong) = (signed_in("admin"), joined("ann"), taught_by("ann", "BIO 301"))
    id = enter_and_release(office, wrong)
    _ = office.send(Server.courses.update(id, Edit.of(wrong, taught_by("bo", "BIO 301"))))
    expect ann.send(Server.reports.one(id)) fails e and e.kind is :not_found
    expect release_all_and_list(ann).is_empty()
      and release_all_and_list(joined("bo")) == ["BIO 301"]
  })
}

// ## Through the page

test "the office enters a course once, whatever the network does" with scenarios, test_tabs {
  play(() => {
    tab = signed_in("admin").open_tab("/courses")
    expect tab.is_visible("No courses have been entered yet.")
    tab.click("Enter a course")
    fill_in_course(tab, "BIO 501")
    expect tab.is_visible("15 answers, average 3.67")
    tab.set_network(each(:ok, :lost_reply(1)), only: "/_calls/courses/add")
    tab.click("Save")
    wait(45s)
    expect tab.is_visible("BIO 501 · Fall 2026 · Ann Oyelaran")
    expect tab.texts(css(".score")) == ["3.67", "3.15", "3.09", "3.06"]
    expect tab.texts(css("#feedback .count")) == ["35", "34", "33", "32", "31"]
    release_all(signed_in("admin"))
    saved = joined("ann").send(Server.reports.mine())
    expect saved.map(it => it.course.profile.label()) == ["Medium · Graduate · Required"]
  })
}

test "a mistake in a course is explained, and what was typed stays" with scenarios, test_tabs {
  play(() => {
    office = signed_in("admin")
    _ = enter_and_release(office, taught_by("bo", "BIO 501"))
    tab = office.open_tab("/courses/new")
    fill_in_course(tab, "BIO 501")
    tab.click("Save")
    expect tab.texts(css(".field-error")) == ["BIO 501 has already been entered for Fall 2026."]

    tab.type("Instructor's email", "ann@")
    tab.type("Overall: answered 1", "-1")
    tab.click("Save")
    expect tab.is_visible("Enter a number from 0 to 1,000,000.")
    expect tab.is_visible("Enter an email address, such as ada@example.edu.")

    fill_in_course(tab, "BIO 502")
    for answer in 1..=5 { tab.type("Teaching: answered {answer}", "0") }
    tab.click("Save")
    expect tab.has_text(css("form"), "Each question needs at least one answer.")
    expect tab.value("Title") == "Genetics" and release_all_and_list(joined("ann")).is_empty()
  })
}

test "picking a known instructor fills in their address" with scenarios, test_tabs {
  play(() => {
    office = signed_in("admin")
    for (name, code) in [("bo", "ART 1"), ("bo", "ART 2"), ("cy", "ART 3")] {
      _ = enter_and_release(office, taught_by(name, code))
    }

    tab = office.open_tab("/courses/new")
    tab.type("Instructor's name", "BO")
    expect tab.texts(css("[role=option]")) == ["Dr. bo (bo@example.com)"]
    tab.click("Dr. bo (bo@example.com)")
    expect tab.value("Instructor's email") == "bo@example.com"
  })
}

test "two analysts correct a course at once, and then one deletes it" with scenarios, test_tabs {
  play(() => {
    office = signed_in("admin")
    editor: Text = "/courses/{enter_unreleased(office, taught_by("ann", "BIO 301"))}/edit"
    (first, second) = (office.open_tab(editor), invited("bo", :analyst).0.open_tab(editor))
    first.type("Title", "Genetics")
    second.type("Year", "2025")
    first.click("Save")
    second.click("Save")
    expect second.address() == editor and second.value("Title") == "Genetics"
    second.click("Save")
    expect second.is_visible("Genetics") and second.is_visible("BIO 301 · Fall 2025 · Dr. ann")

    second.click("Edit")
    second.click("Delete course")
    second.click("Delete")
    expect second.address() == "/courses" and release_all_and_list(joined("ann")).is_empty()
  })
}
