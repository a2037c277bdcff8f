import calls { Edit }
import tasks
import test_tabs { css }
import server/scenarios { TestClient, kill, start, wait }
import ./courses
import ./main { play }
import ./reports
import ./helpers/challenging { challenge_to, raised, raising, ruling }
import ./helpers/fixtures { Part, lecture, seminar, taught_by, with_part }
import ./helpers/office_work { correct, enter_and_release, release_others }
import ./helpers/users { invited, joined, signed_in }

with scenarios

test "only upholding a challenge moves the course to another group, and that lasts" {
  play(() => {
    (office, ann) = (signed_in("admin"), joined("ann"))
    id = enter_and_release(office, taught_by("ann", "BIO 301"))
    release_others(office, "ART", lecture, [310, 320, 330, 340, 350])
    challenge_id = raised(ann, id)
    expect ann.send(Server.reports.one(id)).breadth == :any_level_or_size

    (verdict, profile) = each((Verdict.upheld, lecture), (Verdict.rejected, seminar))
    office.send(ruling(id, challenge_id, verdict))
    kill()
    start([])
    report = ann.send(Server.reports.one(id))
    expect report.course.profile == profile and (report.breadth == :exact) == (verdict is :upheld)
    expect report.cases.map(it => it.decision?.verdict) == [some(verdict)]
  })
}

test "a challenge has to change something, and only one is open at a time" {
  play(() => {
    (id, ann) = (enter_and_release(signed_in("admin"), taught_by("ann", "BIO 301")), joined("ann"))
    no_change = Server.challenges.raise(
      id,
      Seen.of(seminar),
      Request { proposed: seminar, reason: "Look again." },
      none,
    )

    expect ann.send(no_change) fails e
      and e.message.starts_with("That's how it's already described.")
    ann.send(raising(id))
    expect ann.send(raising(id)) fails e and e.message.contains("already have an open challenge")
  })
}

test "nobody raises or withdraws a challenge for someone else, or rules on their own" {
  play(() => {
    (office, bo) = (signed_in("admin"), joined("bo"))
    (ann, _) = invited("ann", each(:instructor, :analyst))
    id = enter_and_release(office, taught_by("ann", "BIO 301"))
    for other in [office, bo] {
      expect other.send(raising(id)) fails e and e.kind is :not_found
    }

    challenge_id = raised(ann, id)
    for other in [office, bo] {
      expect other.send(Server.challenges.withdraw(id, challenge_id)) fails e
        and e.kind is :not_found
    }

    for judge in [ann, bo] {
      expect judge.send(ruling(id, challenge_id, :upheld)) fails e and e.kind is :forbidden
    }
  })
}

test "a ruling on a withdrawn challenge doesn't land on the one that replaced it" {
  play(() => {
    (office, ann) = (signed_in("admin"), joined("ann"))
    id = enter_and_release(office, taught_by("ann", "BIO 301"))
    first = raised(ann, id)
    ann.send(Server.challenges.withdraw(id, first))
    second = raised(ann, id)
    expect office.send(ruling(id, first, :upheld)) fails e
      and e.message == "That challenge has been withdrawn."
    office.send(ruling(id, second, :rejected))
    expect ann.send(Server.challenges.withdraw(id, second)) fails e
      and e.message == "That challenge has already been rejected."
  })
}

test "the office can't sidestep an open challenge, but can correct the ratings" {
  play(() => {
    (office, ann, first) = (signed_in("admin"), joined("ann"), taught_by("ann", "BIO 301"))
    id = enter_and_release(office, first)
    ann.send(raising(id))
    for changed in [taught_by("bo", "BIO 301"), taught_by("ann", "BIO 301", profile: lecture)] {
      expect office.send(Server.courses.update(id, Edit.of(first, changed))) fails e
        and e.message.contains("open challenge")
    }

    expect office.send(Server.courses.delete(id, Seen.of(first), none)) fails e
      and e.message.contains("open challenge")
    _ = office.send(
      Server.courses.update(id, Edit.of(first, taught_by("ann", "BIO 301", hundredths: 450)))
    )
    expect ann.send(Server.reports.one(id)).cases.size == 1
  })
}

test "a course's new instructor doesn't see what the last one wrote" {
  play(() => {
    (office, first) = (signed_in("admin"), taught_by("ann", "BIO 301"))
    id = enter_and_release(office, first)
    office.send(ruling(id, raised(joined("ann"), id), :rejected))
    _ = office.send(Server.courses.update(id, Edit.of(first, taught_by("bo", "BIO 301"))))
    expect joined("bo").send(Server.reports.one(id)).cases.is_empty()
    expect office.send(Server.reports.one(id)).cases.size == 1
  })
}

test "when two rulings and a withdrawal race, exactly one of them counts" {
  play(() => {
    (office, ann, (bo, _)) = (signed_in("admin"), joined("ann"), invited("bo", :analyst))
    id = enter_and_release(office, taught_by("ann", "BIO 301"))
    open = raised(ann, id)
    racers = [
      (office, ruling(id, open, :upheld)),
      (bo, ruling(id, open, :rejected)),
      (ann, Server.challenges.withdraw(id, open)),
    ]
    worked = simulate(
      only: [],
      () => tasks.map_index(3, i => racers[i].0.post_call(racers[i].1).status() == 200),
    )
    report = ann.send(Server.reports.one(id))
    expect worked.count(it => it) == 1
    expect (report.course.profile == lecture) == worked[0] and report.cases.is_empty() == worked[2]
  })
}

test "a ruling is saved once, even if the server crashes or its disk fails" {
  play(() => {
    (office, ann) = (signed_in("admin"), joined("ann"))
    id = enter_and_release(office, taught_by("ann", "BIO 301"))
    upholding = ruling(id, raised(ann, id), :upheld)
    same_call = office.with_header("idempotency-key", "the-ruling")
    _ = simulate(() => same_call.post_call(upholding))
    same_call.send(upholding)
    report = ann.send(Server.reports.one(id))
    expect report.cases.size == 1 and report.course.profile == lecture
  })
}

// ## Through the page

test "an instructor challenges a description, and sees the ruling arrive" with test_tabs {
  play(() => {
    (office, ann) = (signed_in("admin"), joined("ann"))
    id = enter_and_release(office, taught_by("ann", "BIO 301"))
    tab = ann.open_tab("/reports/{id}")
    tab.click("Challenge this description")
    tab.type("Why is it wrong?", "Every major takes it.")
    tab.click("Send challenge")
    expect tab.has_text(css("dialog"), "That's how it's already described.")

    tab.type("Size", "medium")
    tab.type("Compulsion", "required")
    tab.set_network(each(:ok, :lost_reply(1)), only: "/_calls/challenges/raise")
    tab.click("Send challenge")
    wait(45s)
    expect tab.texts(css(".request")) == ["Small → Medium, Elective → Required"]
    expect tab.texts(css(".facts dd")) == ["Small (under 30 students)", "Advanced", "Elective"]
    expect tab.is_visible("Waiting for a ruling")
      and not tab.is_visible("Challenge this description")
    expect tab.count(css("dialog")) == 0

    office.send(ruling(id, ann.send(Server.reports.one(id)).cases[0].id, :upheld))
    wait(15s)
    expect tab.texts(css(".facts dd")) == ["Medium (30 to 99 students)", "Advanced", "Required"]
    expect tab.is_visible("Upheld by Admin on Mar 1, 2027")
    expect tab.texts(css("blockquote")) == ["Every major takes it.", "I checked the register."]
    tab.click("My courses")
    expect tab.is_visible("Challenge upheld")
  })
}

test "an instructor withdraws a second challenge, which leaves the first one's ruling"
    with test_tabs {
  play(() => {
    (office, ann) = (signed_in("admin"), joined("ann"))
    id = enter_and_release(office, taught_by("ann", "BIO 301"))
    office.send(ruling(id, raised(ann, id), :rejected))
    ann.send(raising(id))
    tab = ann.open_tab("/")
    expect tab.is_visible("Challenge waiting")
    tab.click("Topics in BIO 301")
    expect tab.texts(css(".case .badge")) == ["Waiting for a ruling", "Rejected"]
    tab.click("Withdraw challenge")
    expect tab.texts(css(".case .badge")) == ["Rejected"]
      and tab.is_visible("Challenge this description")
  })
}

// ## Corrections after a ruling

// What each of a report's cards says has changed, oldest first, and the badge on My courses.
fn notes_and_badge(instructor: TestClient, id: Str) -> (List<Text>, Text) {
  tab = instructor.open_tab("/")
  badge = tab.texts(css(".tile .badge.primary")).join("")
  tab.click(css(".tile a[href='/reports/{id}']"))
  notes = List.filled_by(tab.count(css(".case")), i => {
    tab.texts(css(".case:nth-last-child({i + 1}) .since-changed")).join("")
  })

  tab.close()
  (notes, badge)
}

test "a report says so while the office has undone an upheld challenge" with test_tabs {
  play(() => {
    (office, ann) = (signed_in("admin"), joined("ann"))
    id = enter_and_release(office, taught_by("ann", "BIO 301"))
    challenge_to(ann, office, id, lecture, :upheld)
    correct(office, id, it => { it.profile = Profile { ..lecture, level: :graduate } })
    expect notes_and_badge(ann, id) == ([""], "Challenge upheld")
    correct(office, id, it => { it.profile = Profile { ..seminar, level: :graduate } })
    expect notes_and_badge(ann, id)
      == (["Since changed by the office: Large → Small"], "Challenge upheld, since changed")
    correct(office, id, it => { it.profile = Profile { ..lecture, level: :graduate } })
    expect notes_and_badge(ann, id) == ([""], "Challenge upheld")
  })
}

test "a later upheld challenge takes over from an earlier one" with test_tabs {
  play(() => {
    (office, ann) = (signed_in("admin"), joined("ann"))
    id = enter_and_release(office, taught_by("ann", "BIO 301"))
    challenge_to(ann, office, id, lecture, :upheld)
    challenge_to(ann, office, id, Profile { ..seminar, size: :medium }, :upheld)
    expect notes_and_badge(ann, id) == (["", ""], "Challenge upheld")
    correct(office, id, it => { it.profile = seminar })
    expect notes_and_badge(ann, id)
      == (["", "Since changed by the office: Medium → Small"], "Challenge upheld, since changed")
  })
}

test "a ruling that an instructor can't see doesn't hide the office's change from them"
    with test_tabs {
  play(() => {
    (office, ann, medium) =
      (signed_in("admin"), joined("ann"), Profile { ..seminar, size: :medium })
    id = enter_and_release(office, taught_by("ann", "BIO 301"))
    challenge_to(ann, office, id, lecture, :upheld)
    correct(office, id, it => { it = taught_by("bo", "BIO 301", profile: lecture) })
    challenge_to(joined("bo"), office, id, medium, :upheld)
    correct(office, id, it => { it = taught_by("ann", "BIO 301", profile: medium) })
    expect notes_and_badge(ann, id) == ([""], "Challenge upheld")
    correct(office, id, it => { it.profile = seminar })
    expect notes_and_badge(ann, id)
      == (["Since changed by the office: Large → Small"], "Challenge upheld, since changed")
    expect office.send(Server.reports.one(id)).cases.map(it => it.decision?.changed_to)
      == [some(seminar), none]
  })
}

type Teacher = ann | bo
type Event = upheld(Profile) | rejected(Profile) | corrected(Profile) | moved_to(Teacher)
type History = List<Event> where 3 <= it.size <= 8

// `holds` has the parts that this challenge changed, until another of its teacher's does.
data Card { teacher: Teacher, asked: Profile, verdict: Verdict, holds: List<Part> = [] }

// `ruled` has each part as the last upheld challenge to change it left it.
fn Card.changed_to(self, profile: Profile, ruled: Profile) -> Profile? {
  var now = @asked
  for held in @holds {
    if with_part(ruled, held, profile) != ruled { now = with_part(now, held, profile) }
  }

  if now == @asked { none } else { now }
}

fn expect_on_page(
  instructor: TestClient,
  id: Str,
  cards: [Card],
  profile: Profile,
  ruled: Profile,
) {
  notes = cards.map(it => {
    now = it.changed_to(profile, ruled) else return Text("")
    "Since changed by the office: {it.asked.changes_to(now)}"
  })

  badge: Text = match cards.last() {
    none => ""
    some(latest) if latest.changed_to(profile, ruled) is not none =>
      "Challenge upheld, since changed"
    some(latest) => "Challenge {latest.verdict.name}"
  }

  expect notes_and_badge(instructor, id) == (notes, badge)
}

test "each card owns up to just what the office has changed since, after any history" (
  history: History,
) with test_tabs {
  set_time_limit(5m)
  play(() => {
    (office, clients) = (signed_in("admin"), [joined("ann"), joined("bo")])
    id = enter_and_release(office, taught_by("ann", "BIO 301"))
    var teacher = Teacher.ann, profile = seminar, ruled = seminar, cards = List<Card>()
    for step, event in history {
      match event {
        :upheld(asked) | :rejected(asked) => if asked != profile {
          var card = Card {
            teacher,
            asked,
            verdict: if event is :upheld(_) { :upheld } else { :rejected },
          }

          challenge_to(clients[Int(teacher)], office, id, asked, card.verdict)
          if card.verdict is :upheld {
            card.holds = Part.all.filter(it => with_part(profile, it, asked) != profile)
            for held in card.holds { ruled = with_part(ruled, held, asked) }
            for edit earlier in cards {
              if earlier.teacher == teacher { earlier.holds.retain(it => not card.holds.has(it)) }
            }

            profile = asked
          }

          cards.push(card)
        }
        :corrected(to) => profile = to
        :moved_to(other) => teacher = other
      }

      if event is :corrected(_) | :moved_to(_) {
        correct(office, id, it => { it = taught_by(teacher.name, "BIO 301", profile: profile) })
      }

      (reader, own) = (clients[Int(teacher)], cards.filter(it => it.teacher == teacher))
      changes = own.map(it => it.changed_to(profile, ruled)).reversed()
      expect reader.send(Server.reports.one(id)).cases.map(it => it.decision?.changed_to) == changes
      expect reader.send(Server.reports.mine())[0].latest_case?.decision?.changed_to
        == (changes.first() else none)

      // Loading the page is slow, so it's only read at the end.
      if step == history.size - 1 { expect_on_page(reader, id, own, profile, ruled) }
    }
  })
}
