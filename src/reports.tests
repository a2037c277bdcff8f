import test_tabs { BrowserTab, css }
import server/scenarios { TestClient, anonymous, wait }
import ../share/ratings { Tally }
import ./main { play }
import ./standing { MiddleRange }
import ./helpers/challenging { raising }
import ./helpers/fixtures { seminar, tally_of, taught_by }
import ./helpers/office_work {
  correct, enter_and_release, enter_unreleased, release_others, release_term,
}
import ./helpers/users { invited, joined, signed_in }

with scenarios

test "none of an instructor's courses counts toward their five, whoever opens the report" {
  play(() => {
    (office, ann) = (signed_in("admin"), joined("ann"))
    id = enter_and_release(office, taught_by("ann", "BIO 301"))
    _ = enter_and_release(office, taught_by("ANN", "BIO 302", hundredths: 111))
    release_others(office, "ART", seminar, [450, 310, 420, 350])
    reader = if each(true, false) { ann } else { copy office }

    report = reader.send(Server.reports.one(id))
    expect report.breadth is none and report.results.all(it => it.standing is none)
    expect report.attempts.map(it => it.matches) == [4, 4, 4]

    release_others(office, "LAW", seminar, [390])
    expect reader.send(Server.reports.one(id)).results[0].standing == Standing {
      group_size: 5,
      range: MiddleRange { low: 350, high: 420 },
      median: 390,
      lower: 3,
      same: 0,
      higher: 2,
      band: :middle,
    }
  })
}

test "each question is compared with the same question" {
  play(() => {
    office = signed_in("admin")
    id = enter_and_release(office, taught_by("ann", "BIO 301", hundredths: 300))
    for i in 0..5 {
      var other = taught_by("bo", "ART {i}", hundredths: 100 + i)
      other.ratings.teaching = tally_of(200 + i)
      other.ratings.organization = tally_of(300 + i)
      other.ratings.feedback = tally_of(400 + i)
      _ = enter_and_release(office, other)
    }

    standings = joined("ann").send(Server.reports.one(id)).results.filter_map(it => it.standing)
    expect standings.map(it => it.median) == [102, 202, 302, 402]
    expect standings.map(it => it.higher) == [0, 0, 4, 5]
  })
}

test "someone else's report is refused in the same words as a missing one" {
  play(() => {
    id = enter_and_release(signed_in("admin"), taught_by("ann", "BIO 301"))
    expect anonymous().send(Server.reports.one(id)) fails e and e.kind is :signed_out
    expect joined("bo").send(Server.reports.one(each(id, "missing"))) fails e
      and e.kind is :not_found
      and e.message == "That course has been deleted, or isn't one that you can open."
  })
}

// ## Through the page

// Opens Ann's report on a seminar that scored 4.00, among other electives with these scores.
fn open_report(alike: [Int], other_level: [Int] = [], other_size: [Int] = []) -> BrowserTab {
  office = signed_in("admin")
  id = enter_and_release(office, taught_by("ann", "BIO 301"))
  release_others(office, "ART", seminar, alike)
  release_others(office, "LAW", Profile { ..seminar, level: :graduate }, other_level)
  release_others(office, "GEO", Profile { ..seminar, size: :large }, other_size)
  release_others(office, "MED", Profile { ..seminar, compulsion: :required }, [300, 300])
  joined("ann").open_tab("/reports/{id}")
}

test "a report with five exact matches isn't widened" with test_tabs {
  play(() => {
    tab = open_report([310, 320, 330, 340, 450], other_level: [490])
    expect tab.texts(css(".group-notice")) == [
      "Compared with 5 small advanced elective courses. They match this one in size, level and compulsion.",
    ]
    expect tab.texts(css(".steps small")) == ["5 courses: used", "Not needed", "Not needed"]
    expect tab.texts(css("#overall .standing span"))
      == ["Higher than most", "Of 5 other courses, 4 scored lower and 1 scored higher."]
    expect not tab.received_text().contains("ART 10")
  })
}

test "a report says that level was dropped" with test_tabs {
  play(() => {
    tab = open_report([310, 400, 410, 420], other_level: [390, 490], other_size: [200])
    expect tab.texts(css(".group-notice")) == [
      "Compared with 6 small elective courses of any level. Level was dropped, because fewer than five courses match this one exactly.",
    ]
    expect tab.texts(css(".steps small")) == ["4 courses: too few", "6 courses: used", "Not needed"]
    expect tab.texts(css("#overall .standing span"))
      == ["In the middle", "Of 6 other courses, 2 scored lower, 1 tied and 3 scored higher."]
  })
}

test "a report says that size was dropped too" with test_tabs {
  play(() => {
    tab = open_report([410], other_level: [420, 430], other_size: [440, 450])
    expect tab.has_text(
      css(".group-notice"),
      "Compared with 5 elective courses of any level or size. Level and then size were dropped",
    )
    expect tab.texts(css(".steps small"))
      == ["1 course: too few", "3 courses: too few", "5 courses: used"]
    expect tab.texts(css("#overall .standing span"))
      == ["Lower than most", "Of 5 other courses, all 5 scored higher."]
  })
}

test "a report gives no standing if even the widest group is too small" with test_tabs {
  play(() => {
    tab = open_report([], other_level: [420, 430], other_size: [440, 450])
    expect tab.texts(css(".group-notice")) == [
      "There's no standing for this course. Even with level and size dropped, other instructors have 4 elective courses, and a comparison needs five.",
    ]
    expect tab.texts(css(".steps small"))
      == ["0 courses: too few", "2 courses: too few", "4 courses: too few"]
    expect tab.count(css(".standing")) == 0 and tab.texts(css("#overall .score")) == ["4.00"]
  })
}

test "a report shows how the course's own students answered each question" with test_tabs {
  play(() => {
    var own = taught_by("ann", "BIO 301", hundredths: 425)
    own.ratings.teaching = Tally { ones: 1, twos: 0, threes: 4, fours: 10, fives: 5 }
    own.ratings.organization = tally_of(305)
    own.ratings.feedback = Tally { ones: 0, twos: 0, threes: 0, fours: 0, fives: 9 }
    tab = joined("ann").open_tab("/reports/{enter_and_release(signed_in("admin"), own)}")
    expect tab.texts(css(".score")) == ["4.25", "3.90", "3.05", "5.00"]
    expect tab.count(css(".caution")) == 1 and tab.count(css("#feedback .caution")) == 1
    expect tab.texts(css("#teaching .count")) == ["5", "10", "4", "0", "1"]
    expect tab.texts(css("#teaching .answers figcaption")) == ["20 answers, where 5 is best"]
    expect tab.attribute(css(`[aria-label="10 answered 4"] .bar`), "style") == "width: 50%;"
  })
}

test "the plot puts each mark at its score, on an axis that takes in the range" with test_tabs {
  play(() => {
    tab = open_report([100, 275, 350, 425, 500, 350])
    expect tab.texts(css("#overall .tick")) == ["2.0", "2.5", "3.0", "3.5", "4.0", "4.5", "5.0"]
    expect tab.attribute(css("#overall .range"), "x") == "25%"
    expect tab.attribute(css("#overall .range"), "width") == "50%"
    expect tab.attribute(css("#overall .median"), "x1") == "50%"
    expect tab.attribute(css("#overall .own"), "x1") is some(x) and x.starts_with("66.66")
    expect tab.texts(css("#overall .legend li"))
      == ["This course", "Others' middle range, 2.75 to 4.25", "Their median, 3.50"]
  })
}

test "a range with no width still shows beside the course's own mark" with test_tabs {
  play(() => {
    tab = open_report([400, 400, 400, 400, 400])
    expect tab.texts(css("#overall .range-key")) == ["Others' middle range, 4.00 to 4.00"]
    (range, own) =
      (tab.bounding_box(css("#overall .range-center")), tab.bounding_box(css("#overall .own")))
    expect range.x == own.x - 5.0 and range.width == 10.0
  })
}

test "My courses lists an instructor's own by term, and follows the office's work" with test_tabs {
  play(() => {
    (office, tab) = (signed_in("admin"), joined("ann").open_tab("/"))
    expect tab.is_visible("No results have been released for ann@example.com.")

    var later = taught_by("ann", "BIO 900", hundredths: 333)
    later.term = Term { season: :winter, year: 2027 }
    later.profile.compulsion = :required
    later.ratings.teaching = tally_of(200)
    _ = enter_and_release(office, taught_by("ann", "BIO 302", hundredths: 345, profile: Profile {
      ..seminar,
      level: :graduate,
    }))

    _ = enter_and_release(office, taught_by("ann", "BIO 301", hundredths: 460))
    _ = enter_and_release(office, later)
    release_others(office, "ART", seminar, [310, 320, 350, 440, 450])
    wait(15s)

    expect tab.texts(css("h2")) == ["Winter 2027", "Fall 2026"]
    expect tab.texts(css(".tile h3"))
      == ["Topics in BIO 900", "Topics in BIO 301", "Topics in BIO 302"]
    expect tab.texts(css(".tile .score")) == ["3.33", "4.60", "3.45"]
    expect tab.texts(css(".tile .group")) == [
      "There are too few similar courses to compare with.",
      "Among 5 small advanced elective courses.",
      "Among 5 small elective courses of any level.",
    ]
    expect tab.texts(css(".tile .badge"))
      == ["No standing", "Higher than most", "Exact match", "In the middle", "Level dropped"]
    tab.click("Topics in BIO 301")
    expect tab.texts(css("#overall .score")) == ["4.60"]
  })
}

// ## What a report gives away

const graduate_seminar = Profile { ..seminar, level: :graduate }

// Ann's first course is compared with five of Bo's, and her second with those five and Cy's one.
// Returns the ids of her two, and then of Bo's highest and of Cy's.
fn release_overlapping_groups(office: TestClient) -> List<Text> {
  for i, score in [380, 400, 410, 420] {
    _ = enter_and_release(office, taught_by("bo", "ART {i}", hundredths: score))
  }

  [
    enter_and_release(office, taught_by("ann", "BIO 301", hundredths: 420)),
    enter_and_release(
      office,
      taught_by("ann", "BIO 501", hundredths: 430, profile: graduate_seminar),
    ),
    enter_and_release(office, taught_by("bo", "ART 4", hundredths: 460)),
    enter_and_release(
      office,
      taught_by("cy", "LAW 501", hundredths: 170, profile: graduate_seminar),
    ),
  ]
}

// Corrects a course's results, and releases them to its group.
fn rescore_and_release(office: TestClient, id: Str, hundredths: Int) {
  correct(office, id, it => {
    it.ratings = taught_by("bo", "X", hundredths: hundredths).ratings
  })

  release_term(office)
}

// All that an instructor is sent for My courses and these reports, apart from the time of the last
// release, and what's drawn from it.
fn sent_and_drawn(instructor: TestClient, ids: [Text]) -> List<Text> {
  var seen: List<Text> = [instructor.post_call(Server.reports.mine()).body]
  for id in ids {
    reply = instructor.post_call(Server.reports.one(id))
    seen.push(reply.body.replace(reply.text_at("released_at"), ""))
  }

  for address in [Text("/")] + ids.map(id => Text("/reports/{id}")) {
    tab = instructor.open_tab(address)
    seen.push(tab.screen())
    seen.append(tab.texts(css(".tick")))
    tab.close()
  }

  seen
}

test "overlapping groups are each shown as a range, to the office too" with test_tabs {
  play(() => {
    (office, ann) = (signed_in("admin"), joined("ann"))
    ids = release_overlapping_groups(office)
    expect ann.open_tab("/").texts(css(".range-key, .median-key")) == [
      "Others' middle range, 4.00 to 4.20", "Their median, 4.10",
      "Others' middle range, 3.80 to 4.20", "Their median, 4.05",
    ]

    tab = (if each(true, false) { ann } else { office }).open_tab("/reports/{ids[0]}")
    figures = css("#overall :is(.standing span, .range-key, .median-key)")
    expect tab.texts(figures) == [
      "In the middle",
      "Of 5 other courses, 3 scored lower, 1 tied and 1 scored higher.",
      "Others' middle range, 4.00 to 4.20",
      "Their median, 4.10",
    ]
    tab.visit("/reports/{ids[1]}")
    expect tab.has_text(css(".group-notice"), "Level was dropped")
    expect tab.texts(figures) == [
      "Higher than most",
      "Of 6 other courses, 5 scored lower and 1 scored higher.",
      "Others' middle range, 3.80 to 4.20",
      "Their median, 4.05",
    ]
  })
}

test "a colleague's average can't be read from the difference between two groups" with test_tabs {
  play(() => {
    (office, ann) = (signed_in("admin"), joined("ann"))
    ids = release_overlapping_groups(office)
    before = sent_and_drawn(ann, ids[..2])
    rescore_and_release(office, ids[2], 490)
    rescore_and_release(office, ids[3], 290)
    expect sent_and_drawn(ann, ids[..2]) == before
  })
}

// ## Unreleased courses

test "to its instructor, an unreleased course is just like one that doesn't exist" with test_tabs {
  play(() => {
    (office, ann) = (signed_in("admin"), joined("ann"))
    _ = enter_and_release(office, taught_by("bo", "ART 310"))
    before = sent_and_drawn(ann, [])
    id = enter_unreleased(office, taught_by("ann", "BIO 301"))
    expect sent_and_drawn(ann, []) == before
    expect ann.open_tab("/").is_visible("No results have been released for ann@example.com.")
    expect refusals(ann, id) == refusals(ann, "missing")
  })
}

fn refusals(instructor: TestClient, id: Str) -> List<(Int, Text)> {
  calls = [
    instructor.new_call(Server.reports.one(id)),
    instructor.new_call(raising(id)),
    instructor.new_call(Server.challenges.withdraw(id, "any")),
  ]
  calls.map(call => {
    reply = call.send()
    expect reply.status() == 404
    (reply.status(), reply.body)
  })
}

test "an analyst sees their own unreleased course only as the office does" with test_tabs {
  play(() => {
    (ann, _) = invited("ann", :analyst)
    id = enter_unreleased(signed_in("admin"), taught_by("ann", "BIO 301"))
    tab = ann.open_tab("/")
    expect tab.is_visible("No results have been released for ann@example.com.")
    tab.click("All courses")
    expect tab.texts(css("tbody .badge")) == ["Not released"]
    tab.click("Topics in BIO 301")
    expect tab.is_visible("Not released") and not tab.is_visible("Challenge this description")
    expect ann.send(raising(id)) fails e and e.kind is :not_found

    release_term(ann)
    wait(15s)
    expect not tab.is_visible("Not released") and tab.is_visible("Challenge this description")
  })
}
