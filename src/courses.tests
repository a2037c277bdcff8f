import server/scenarios { TestClient, anonymous, kill, start }
import ../share/course { Profile, Term }
import ./account { joined, signed_in }
import ./fixtures { taught_by }
import ./main { play }
import ./reports

// Enters a course, and returns its id.
pub fn enter(office: TestClient, entered: Course) -> Text {
  office.send(Server.courses.add(entered))
}

// Enters a course for each score, with codes such as "ART 350", each by a different instructor.
pub fn enter_others(office: TestClient, subject: Str, profile: Profile, scores: [Int]) {
  for i, score in scores {
    _ = enter(
      office,
      taught_by("{subject}{i}", "{subject} {i + 101}", hundredths: score, profile: profile),
    )
  }
}

fn own_codes(instructor: TestClient) -> List<Text> {
  instructor.send(Server.reports.mine()).map(it => Text(it.course.code))
}

test "courses wait for their instructor to join, whatever the address's capitals" with scenarios {
  play(() => {
    office = signed_in("admin")
    _ = office.send(Server.courses.add(taught_by("ANN", "BIO 301")))
    _ = office.send(Server.courses.add(taught_by("bo", "ART 310")))
    expect own_codes(joined("Ann")) == ["BIO 301"]
    expect own_codes(joined("cy")).is_empty()
  })
}

test "only the office enters a course, and never one that they teach" with scenarios {
  play(() => {
    adding = Server.courses.add(taught_by("Admin", "BIO 301"))
    expect anonymous().send(adding) fails e and e.kind is :signed_out
    expect joined("ann").send(adding) fails e and e.kind is :forbidden
    expect signed_in("admin").send(adding) fails e and e.message.contains("You teach this course")
  })
}

test "a code can be entered once in each term" with scenarios {
  play(() => {
    office = signed_in("admin")
    _ = office.send(Server.courses.add(taught_by("ann", "BIO 301")))
    var again = taught_by("ann", " bio301")
    expect office.send(Server.courses.add(again)) fails e
      and e.message.contains("has already been entered for Fall 2026.")
    again.term = Term { season: :spring, year: 2027 }
    _ = office.send(Server.courses.add(again))
    expect own_codes(joined("ann")) == [" bio301", "BIO 301"]
  })
}

test "a course is added once, even if it's sent again after a restart" with scenarios {
  play(() => {
    same_call = signed_in("admin").with_header("idempotency-key", "k1")
    id = same_call.send(Server.courses.add(taught_by("ann", "BIO 301")))
    kill()
    start([])
    expect same_call.send(Server.courses.add(taught_by("ann", "BIO 301"))) == id
    expect own_codes(joined("ann")) == ["BIO 301"]
  })
}
