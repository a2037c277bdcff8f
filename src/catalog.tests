import test_tabs { BrowserTab, css }
import server/scenarios { TestClient, wait }
import ../share/course { Profile, Term }
import ./main { play }
import ./helpers/fixtures { seminar, tally_of, taught_by }
import ./helpers/office_work { enter_and_release, release_others }
import ./helpers/users { joined, signed_in }

with scenarios

// The six in ART match exactly, the two in LAW lose their level, and the one in MED has no group.
fn office_with_courses() -> TestClient {
  office = signed_in("admin")
  release_others(office, "LAW", Profile { ..seminar, level: :graduate }, [480, 290])
  release_others(office, "ART", seminar, [310, 320, 330, 340, 350, 360])
  survey = Profile { size: :large, level: :introductory, compulsion: :required }
  var latest = taught_by("ann", "MED 100", hundredths: 405, profile: survey)
  latest.term = Term { season: :spring, year: 2027 }
  latest.ratings.teaching = tally_of(200)
  _ = enter_and_release(office, latest)
  office
}

fn codes(tab: BrowserTab) -> List<Text> { tab.texts(css("tbody small")) }

test "the office sees every course, and how each was compared" with test_tabs {
  play(() => {
    tab = office_with_courses().open_tab("/courses?page_size=10")
    expect tab.texts(css(".stats dd")) == ["9", "6", "2", "1"]
    expect codes(tab)[..3] == ["MED 100", "ART 101", "ART 102"]
    expect tab.texts(css("tbody td"))[1..8]
      == ["Dr. ann", "Spring 2027", "Large", "Introductory", "Required", "No standing", "4.05"]
    expect tab.texts(css("tbody .status"))[6..] == ["Exact match", "Level dropped", "Level dropped"]

    tab.type("Search", "law 102")
    wait(1s)
    expect codes(tab) == ["LAW 102"] and tab.texts(css(".stats dd"))[0] == "9"
    tab.click("Topics in LAW 102")
    expect tab.texts(css("#overall .score")) == ["2.90"]
  })
}

test "the list can be filtered and sorted" with test_tabs {
  play(() => {
    tab = office_with_courses().open_tab("/courses?filter=breadth:any_level&sort=overall")
    expect codes(tab) == ["LAW 102", "LAW 101"]
    for filter in [
      "breadth:none", "size:large", "level:introductory", "compulsion:required",
      "term:Spring%202027",
    ] {
      tab.visit("/courses?filter={filter}")
      expect codes(tab) == ["MED 100"]
    }

    for (sort, first) in [
      ("-code", "MED 100"), ("term", "ART 101"), ("-instructor", "LAW 102"), ("-level", "LAW 101"),
      ("-size", "MED 100"), ("compulsion", "MED 100"),
    ] {
      tab.visit("/courses?sort={sort}")
      expect codes(tab)[0] == first
    }
  })
}

test "the second page starts where the first one ends" {
  play(() => {
    found = office_with_courses().send(Server.catalog.list(Query { page: 2, page_size: 7 }))
    expect found.page.total == 9 and found.page.rows.map(it => it.code) == ["LAW 101", "LAW 102"]
    expect found.terms == ["Spring 2027", "Fall 2026"]
  })
}

test "an instructor isn't offered the list, and can't ask for it" with test_tabs {
  play(() => {
    ann = joined("ann")
    expect not ann.open_tab("/").is_visible("All courses")
    expect ann.send(Server.catalog.list(Query {})) fails e and e.kind is :forbidden
  })
}
