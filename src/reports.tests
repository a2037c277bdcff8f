import server/scenarios { anonymous }
import ./account { joined, signed_in }
import ./courses { enter, enter_others }
import ./fixtures { seminar, tally_of, taught_by }
import ./main { play }

with scenarios

test "none of an instructor's courses counts toward their five, whoever opens the report" {
  play(() => {
    (office, ann) = (signed_in("admin"), joined("ann"))
    id = enter(office, taught_by("ann", "BIO 301"))
    _ = enter(office, taught_by("ANN", "BIO 302", hundredths: 111))
    enter_others(office, "ART", seminar, [450, 310, 420, 350])
    reader = if each(true, false) { ann } else { copy office }

    report = reader.send(Server.reports.one(id))
    expect report.breadth is none and report.results.all(it => it.standing is none)
    expect report.attempts.map(it => it.matches) == [4, 4, 4]

    enter_others(office, "LAW", seminar, [390])
    expect reader.send(Server.reports.one(id)).results[0].standing is some(found)
      and found.others == [310, 350, 390, 420, 450]
  })
}

test "each question is compared with the same question" {
  play(() => {
    office = signed_in("admin")
    id = enter(office, taught_by("ann", "BIO 301", hundredths: 300))
    for i in 0..5 {
      var other = taught_by("bo", "ART {i}", hundredths: 100 + i)
      other.ratings.teaching = tally_of(200 + i)
      other.ratings.organization = tally_of(300 + i)
      other.ratings.feedback = tally_of(400 + i)
      _ = enter(office, other)
    }

    standings = joined("ann").send(Server.reports.one(id)).results.filter_map(it => it.standing)
    expect standings.map(it => it.median) == [102, 202, 302, 402]
    expect standings.map(it => it.higher) == [0, 0, 4, 5]
  })
}

test "someone else's report is refused in the same words as a missing one" {
  play(() => {
    id = enter(signed_in("admin"), taught_by("ann", "BIO 301"))
    expect anonymous().send(Server.reports.one(id)) fails e and e.kind is :signed_out
    expect joined("bo").send(Server.reports.one(each(id, "missing"))) fails e
      and e.kind is :not_found
      and e.message == "That course has been deleted, or isn't one that you can open."
  })
}
