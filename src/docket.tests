import test_tabs { css }
import server/scenarios { wait }
import ../share/course { Profile }
import ./main { play }
import ./reports
import ./helpers/challenging { challenge_to, raised, ruling }
import ./helpers/fixtures { lecture, seminar, taught_by }
import ./helpers/office_work { correct, enter_and_release }
import ./helpers/users { invited, joined, signed_in }

with scenarios, test_tabs

test "an analyst works through the challenges, oldest first" {
  play(() => {
    (office, ann) = (signed_in("admin"), joined("ann"))
    var genetics = taught_by("ann", "BIO 301")
    genetics.ratings.overall.fives = 12
    (art, bio) =
      (enter_and_release(office, taught_by("ann", "ART 310")), enter_and_release(office, genetics))
    _ = raised(ann, bio, reason: "It filled the hall.")
    wait(1m)
    _ = raised(ann, art, reason: "It felt large.")
    tab = invited("bo", :analyst).0.open_tab("/challenges")
    expect tab.texts(css("nav .badge")) == ["2"]
    expect tab.texts(css("blockquote")) == ["It filled the hall.", "It felt large."]
    expect tab.texts(css(".facts dd"))[..3]
      == ["Dr. ann on Mar 1, 2027", "Small · Advanced · Elective", "112 students"]

    tab.type("Reason for your ruling on BIO 301 · Fall 2026", " ")
    tab.click("Uphold BIO 301 · Fall 2026")
    expect tab.is_visible("Give a reason, in up to 1,000 characters.")
    tab.type("Reason for your ruling on BIO 301 · Fall 2026", "It had 140.")
    tab.click("Uphold BIO 301 · Fall 2026")
    expect tab.is_visible("The challenge to BIO 301 was upheld.") and tab.is_visible("Waiting (1)")
    wait(1m)
    tab.type("Reason for your ruling on ART 310 · Fall 2026", "It had 20.")
    tab.click("Reject ART 310 · Fall 2026")
    expect tab.is_visible("No challenges are waiting.") and tab.count(css("nav .badge")) == 0
    expect ann.send(Server.reports.mine()).map(it => it.course.profile) == [seminar, lecture]

    tab.click("Decided (2)")
    cells = tab.texts(css("tbody td"))
    expect cells[..6]
      == ["ART 310 · Fall 2026", "Small → Large", "Rejected", "It had 20.", "bo", "Mar 1, 2027"]
    expect cells[6..9] == ["BIO 301 · Fall 2026", "Small → Large", "Upheld"]
  })
}

test "the slower of two analysts is told what the other ruled" {
  play(() => {
    office = signed_in("admin")
    id = enter_and_release(office, taught_by("ann", "BIO 301"))
    challenge_id = raised(joined("ann"), id)
    tab = invited("bo", :analyst).0.open_tab("/challenges")
    tab.type("Reason for your ruling on BIO 301 · Fall 2026", "It had 140.")
    tab.set_network(:late_request(2s))
    tab.click("Uphold BIO 301 · Fall 2026")
    office.send(ruling(id, challenge_id, :rejected))
    wait(8s)
    expect tab.has_text(css("body"), "That challenge has already been rejected.")
    expect office.send(Server.reports.one(id)).course.profile == seminar
  })
}

test "an analyst isn't offered a ruling on their own course" {
  play(() => {
    (ann, _) = invited("ann", :analyst)
    _ = raised(ann, enter_and_release(signed_in("admin"), taught_by("ann", "BIO 301")))
    tab = ann.open_tab("/challenges")
    expect tab.is_visible("You teach this course, so another analyst has to rule on it.")
    expect tab.count(css("form")) == 0
  })
}

test "the Decided table says which ruling the office has since changed" {
  play(() => {
    (office, ann) = (signed_in("admin"), joined("ann"))
    id = enter_and_release(office, taught_by("ann", "BIO 301"))
    challenge_to(ann, office, id, lecture, :upheld)
    wait(1m)
    challenge_to(ann, office, id, Profile { ..lecture, level: :graduate }, :upheld)
    tab = office.open_tab("/challenges?show=decided")
    expect tab.texts(css("tbody .badge")) == ["Upheld", "Upheld"]

    correct(office, id, it => { it.profile = Profile { ..seminar, level: :graduate } })
    wait(15s)
    expect tab.texts(css("tbody td:nth-child(2)")) == ["Advanced → Graduate", "Small → Large"]
    expect tab.texts(css("tbody .badge")) == ["Upheld", "Upheld, since changed"]
  })
}
