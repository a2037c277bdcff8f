import test_tabs { css }
import server/scenarios { wait }
import ./main { play }
import ./reports
import ./helpers/fixtures { taught_by }
import ./helpers/importing { choose_rows, import_sample, row_for }
import ./helpers/office_work { enter_and_release, release_all, release_all_and_list }
import ./helpers/users { joined, signed_in }

with scenarios, test_tabs

test "a file is imported once, whatever the network does" {
  play(() => {
    (tab, ann) = (signed_in("admin").open_tab("/courses"), joined("ann"))
    tab.click("Import a file")
    choose_rows(tab, [row_for("ann", "BIO 301"), row_for("ann", "BIO 302")])
    expect release_all_and_list(ann).is_empty()
    tab.set_network(each(:ok, :lost_reply(1)), only: "/_calls/imports/add_all")
    tab.click("Import 2 courses")
    wait(45s)
    expect tab.address() == "/courses" and release_all_and_list(ann) == ["BIO 301", "BIO 302"]
  })
}

test "each row that's left out is explained, and the rest are imported" {
  play(() => {
    office = signed_in("admin")
    _ = enter_and_release(office, taught_by("bo", "SAME 1"))
    _ = enter_and_release(office, taught_by("bo", "DIFF 1", hundredths: 350))
    tab = office.open_tab("/courses/import")
    choose_rows(tab, [
      row_for("ann", "BAD 1").replace("small", "tiny"),
      row_for("ann", "NEW 1"),
      row_for("bo", "SAME 1"),
      row_for("bo", "DIFF 1"),
      row_for("ann", "TWIN 1"),
      row_for("cy", "twin1"),
      row_for("admin", "OWN 1"),
    ])
    expect tab.is_visible("1 ready, 1 already entered, and 5 with a problem.")
    expect tab.texts(css("td:nth-child(6)")) == ["2", "5", "6", "7", "8", "3", "4"]
    expect tab.texts(css("td:nth-child(5)"))[..5] == [
      "The size column has “tiny”, and needs small, medium or large.",
      "It has been entered with other details. Edit it under All courses.",
      "Another row has this code and term. Give each section its own code.",
      "Another row has this code and term. Give each section its own code.",
      "You teach this course, so another analyst has to enter it.",
    ]
    tab.click("Import 1 course")
    expect tab.is_visible("0 ready, 2 already entered, and 5 with a problem.")
    expect release_all_and_list(joined("ann")) == ["NEW 1"]
  })
}

test "a repeated course is left out even if its other row can't be read" {
  play(() => {
    tab = signed_in("admin").open_tab("/courses/import")
    choose_rows(tab, [row_for("ann", "BIO 301"), row_for("bo", "BIO 301").replace("small", "tiny")])
    expect tab.is_visible("0 ready, 0 already entered, and 2 with a problem.")
    expect tab.texts(css("td:nth-child(5)")) == [
      "Another row has this code and term. Give each section its own code.",
      "The size column has “tiny”, and needs small, medium or large.",
    ]
  })
}

// Each of Ann's courses has a second row, under Bo, with one cell left empty. That row only names
// the same class if it still has the code and the term.
test "a course is imported just if no other row has its code and term, whatever else is wrong" {
  play(() => {
    (tab, ann) = (signed_in("admin").open_tab("/courses/import"), joined("ann"))
    (twin_term, is_same_term) =
      each(("Fall 2026", true), ("autumn 2026", true), ("Fall 2025", false))
    var rows = List<Text>(), expected = List<Text>()
    for column in 0..28 {
      code: Text = "BIO {100 + column}"
      twin = row_for("bo", "bio{100 + column}").replace("Fall 2026", twin_term)
      var cells = twin.split(',').list().map(it => Text(it))
      cells[column] = ""
      rows.extend([row_for("ann", code), cells.join(",")])
      if not is_same_term or column is 0 | 2 { expected.push(code) }
    }

    choose_rows(tab, if each(true, false) { rows } else { rows.reversed() })
    expect tab.texts(css(".summary"))
      == ["{expected.size} ready, 0 already entered, and {56 - expected.size} with a problem."]
    tab.click("Import {expected.size} courses")
    expect release_all_and_list(ann) == expected and release_all_and_list(joined("bo")).is_empty()
  })
}

test "nothing is imported if someone else has just entered one of the courses" {
  play(() => {
    (office, ann) = (signed_in("admin"), joined("ann"))
    tab = office.open_tab("/courses/import")
    choose_rows(tab, [row_for("ann", "BIO 301"), row_for("ann", "BIO 302")])
    _ = enter_and_release(office, taught_by("bo", "BIO 302"))
    tab.click("Import 2 courses")
    expect tab.has_text(css("body"), "Nothing was imported. BIO 302 has already been entered")
    expect release_all_and_list(ann).is_empty()
    tab.click("Import 1 course")
    expect release_all_and_list(ann) == ["BIO 301"]
  })
}

test "a file that isn't text is refused, and takes away the last one's plan" {
  play(() => {
    tab = signed_in("admin").open_tab("/courses/import")
    choose_rows(tab, [row_for("ann", "BIO 301")])
    tab.add_file("fall.xlsx", "application/zip", [0x50, 0x4b, 0xff, 0xfe])
    tab.drop_files(css(".drop-zone"), ["fall.xlsx"])
    expect tab.has_text(css("body"), "Save it as “CSV UTF-8”")
      and not tab.is_visible("Import 1 course")
  })
}

test "the sample file gives Ada a course at each breadth, as the README says" {
  play(() => {
    import_sample(signed_in("admin").open_tab("/"))
    release_all(signed_in("admin"))
    adas = joined("ada").send(Server.reports.mine())
    expect adas.map(it => (Text(it.course.code), it.breadth)) == [
      ("BIO 101", some(:exact)),
      ("BIO 260", some(:any_level)),
      ("BIO 340", some(:exact)),
      ("BIO 501", some(:any_level_or_size)),
      ("BIO 220", some(:exact)),
    ]
    expect adas[4].overall.score == 400
      and adas[4].overall.standing is some(it)
      and (it.group_size, it.range.low, it.range.high, it.band) == (5, 378, 395, :higher_than_most)
  })
}
