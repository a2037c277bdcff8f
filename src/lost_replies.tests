// What a press does after the replies to an earlier one were lost.
import test_tabs { BrowserTab, css }
import server/scenarios { wait }
import ./discards { discarding }
import ./imports { choose_sample }
import ./main { play }
import ./people
import ./sample { Sample, all_courses, set_up }

with scenarios, test_tabs

// The server saves what `press` asks for, and the page gives up on hearing so.
fn lose_replies(tab: BrowserTab, path: Str, press: fn()) {
  tab.set_network(:lost_reply(1000), only: "/_calls/{path}")
  press()
  wait(1m)
  tab.set_network(:ok)
}

// Discards Fall, and chooses the sample again.
fn set_up_import() -> Sample {
  begun = set_up()
  _ = begun.office.send(discarding(begun.office))
  choose_sample(begun.tab)
  begun
}

test "a file that's chosen again is imported, though its lost import was saved and then discarded" {
  play(() => {
    Sample { office, bo, tab, .. } = set_up_import()
    lose_replies(tab, "imports/add_all", () => tab.click("Import 49 courses"))
    expect bo.send(discarding(bo)) == 49
    wait(5m)
    tab.type(css("input[type=file]"), "courses.csv")
    expect tab.is_visible("49 ready, 18 already entered, and 0 with a problem.")
    tab.click("Import 49 courses")
    expect all_courses(office).size == 67
    expect tab.is_visible("Imported 49 courses.") and not tab.screen().contains("earlier try")
  })
}

test "an import that the page sends again by itself doesn't undo a discard" {
  play(() => {
    Sample { office, bo, tab, .. } = set_up_import()
    tab.set_network(:lost_reply(1000), only: "/_calls/imports/add_all")
    tab.click("Import 49 courses")
    expect bo.send(discarding(bo)) == 49
    tab.set_network(:ok)
    wait(5m)
    expect all_courses(office).size == 18
  })
}

test "Bo can be disabled again, after a lost Disable was saved and then undone" {
  play(() => {
    Sample { office, tab, .. } = set_up()
    tab.click("People")
    tab.click("Change bo@example.com")
    lose_replies(tab, "people/set_disabled", () => tab.click("Disable"))
    _ = office.send(Server.people.set_disabled(people.id_of(office, "bo"), false))
    wait(15s)
    expect tab.texts(css("tbody .status")) == ["Active", "Active"]
    tab.click("Change bo@example.com")
    tab.click("Disable")
    expect tab.texts(css("tbody .status")) == ["Active", "Disabled"]
  })
}
