// Starts this build on the data that earlier builds saved.
import test_tabs { css }
import server/scenarios { Checkpoint, TestClient, checkpoint, kill, start }
import ./reports
import ./terms { Backlog }
import ./helpers/earlier_builds { before_resending, before_terms, play_on_saved }
import ./helpers/fixtures { taught_by }
import ./helpers/mailbox { mailed, not_mailed }
import ./helpers/office_work { backlogs, enter_unreleased, release_term }
import ./helpers/users { joined, signed_in }

with scenarios, test_tabs

// A scene can't check a real password's hash, so this adds an admin of its own.
fn play_before_terms(scene: fn(TestClient)) {
  play_on_saved(before_terms, () => {
    start(["ADMIN_EMAIL=rae@example.com"])
    scene(signed_in("rae"))
  })
}

test "an earlier build's courses count as released, with no mail and no date" {
  play_before_terms(office => {
    expect mailed(Checkpoint {}).is_empty()
    expect office.open_tab("/terms").texts(css("tbody td")) == [
      "Fall 2026", "Before releases were recorded", "0", "0", "0", "",
      "Spring 2026", "Before releases were recorded", "0", "0", "0", "",
    ]

    // The figures for Fall are those that the earlier build gave.
    ada = joined("ada")
    opened = ada.send(Server.reports.mine()).map(it => ada.send(Server.reports.one(it.id)))
    expect opened.filter_map(it => {
      overall = try it.results[0].standing
      (
        Text(it.course.code),
        overall.group_size,
        overall.range.low,
        overall.median,
        overall.range.high,
      )
    })
      == [
        ("BIO 101", 11, 343, 379, 400),
        ("BIO 260", 9, 388, 391, 426),
        ("BIO 340", 17, 422, 433, 452),
        ("BIO 501", 36, 378, 393, 410),
        ("BIO 220", 5, 378, 390, 395),
      ]
    expect opened.flat_map(it => ada.open_tab("/reports/{it.id}").texts(css(".release")))
      == List.filled(4, Text("Courses up to Fall 2026")) + [Text("Courses up to Spring 2026")]
  })
}

test "a course that's entered after the upgrade is unreleased, also after a restart" {
  play_before_terms(office => {
    _ = enter_unreleased(office, taught_by("ada", "BIO 999"))
    kill()
    start([])
    ada = joined("ada")
    expect ada.send(Server.reports.mine()).size == 5
    expect backlogs(office) == [Backlog { new: 1 }, Backlog {}]

    // Only the new course's instructor is mailed, and only Fall gets a date.
    since = checkpoint()
    release_term(office)
    expect mailed(since) == ["ada"]
    opened = ada.send(Server.reports.mine()).map(it => ada.send(Server.reports.one(it.id)))
    expect opened.map(it => it.released_at is not none) == [true, true, true, true, true, false]
  })
}

test "mail that an earlier build gave up on is shown, and can be sent again" {
  play_on_saved(before_resending, () => {
    (tab, since) = (signed_in("admin").open_tab("/terms"), checkpoint())
    expect not_mailed(tab) == [("Fall 2026", "ann@example.com", "Not sent")]
    tab.click("Send again")
    expect mailed(since) == ["ann"] and not tab.is_visible("Send again")
  })
}
