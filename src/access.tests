import calls { Seen }
import extra/data_table { Query }
import server/access_test { Customer }
import server/scenarios { Reply, TestClient, anonymous, checkpoint }
import server/two_worlds
import ../share/course { Course, Profile, Season, Term }
import ./challenges { Request }
import ./courses
import ./discards
import ./imports
import ./main { play }
import ./people
import ./reports
import ./reset
import ./terms { Backlog }
import ./helpers/challenging { raised, raising, ruling }
import ./helpers/fixtures { fall, lecture, seminar, tally_of, taught_by }
import ./helpers/office_work { enter_and_release, release_others, releasing }
import ./helpers/users { invited, joined, mailed_code, signed_in }

// This fails if a user can see or change what's another's, or use what's only for staff. It finds
// each export by itself, so only what's meant to be shared is listed here.
test "each route keeps users apart" with scenarios {
  set_time_limit(5m)
  access_test.run(play, set_up_users, [
    :shared("/_calls/account/join"),
    :shared("/_calls/reset/*"),
    // A report is meant to count other people's courses. privacy.stet and the tests below cover
    // what it hides.
    :shared_reply("/_calls/reports/one"),
  ])
}

// The test above lets a `:shared` route send anything. This one plays a scene twice, changing only
// a secret, and fails if any route then sends an outsider something different. The next six do
// the same for other secrets.
test "only the office can tell what someone's email address is" with scenarios {
  set_time_limit(5m)
  two_worlds.run(play, worlds => {
    (admin, (bo, _)) = (signed_in("admin"), invited("bo"))
    _ = worlds.secretly_either(
      owner: admin,
      outsiders: [bo, anonymous()],
      () => admin.post_call(Server.people.invite("Ann", "ann@example.com", :instructor)),
      () => admin.post_call(Server.people.invite("Ann", "amy@example.com", :instructor)),
    )
    try_remaining_calls(bo, enter_and_release(admin, taught_by("bo", "BIO 301")))
  })
}

test "an instructor can't tell the name, term or instructor of a course in their group"
    with scenarios {
  set_time_limit(5m)
  two_worlds.run(play, worlds => {
    (office, ann) = (signed_in("admin"), joined("ann"))
    id = enter_and_release(office, taught_by("ann", "BIO 301"))
    release_others(office, "ART", seminar, [310, 350, 420, 450])
    var renamed = taught_by("cy", "LAW 450", hundredths: 380)
    renamed.term.year = 2019
    _ = worlds.secretly_either(
      owner: office,
      outsiders: [ann, anonymous()],
      () => import_and_release(office, [taught_by("bo", "AERO 320", hundredths: 380)]),
      () => import_and_release(office, [renamed]),
    )
    expect ann.send(Server.reports.one(id)).breadth == :exact
    try_remaining_calls(ann, id)
  })
}

// The secret course is in all three of Ann's groups, and only its description and ratings end up
// the same. In one world it began as a lecture, and was moved by a challenge.
test "an instructor can't tell the season or the challenges of a course in a widened group"
    with scenarios {
  set_time_limit(5m)
  two_worlds.run(play, worlds => {
    (office, ann, bo, cy) = (signed_in("admin"), joined("ann"), joined("bo"), joined("cy"))
    id = enter_and_release(office, taught_by("ann", "BIO 301"))
    _ = enter_and_release(office, taught_by("ann", "BIO 302", profile: Profile {
      ..seminar,
      level: :graduate,
    }))

    _ = enter_and_release(office, taught_by("ann", "BIO 303", profile: lecture))
    release_others(office, "ART", seminar, [310, 350, 420, 450])
    var renamed = taught_by("cy", "LAW 450", hundredths: 380, profile: lecture)
    renamed.term = Term { season: :spring, year: 2019 }
    _ = worlds.secretly_either(
      owner: office,
      outsiders: [ann, anonymous()],
      () => {
        secret = enter_and_release(office, taught_by("bo", "AERO 320", hundredths: 380))
        office.send(ruling(secret, raised(bo, secret), :rejected))
        bo.post_call(raising(secret, reason: "Count them again."))
      },
      () => {
        secret = enter_and_release(office, renamed)
        request = Request { proposed: seminar, reason: "It had 12 students." }
        cy.send(Server.challenges.raise(secret, Seen.of(lecture), request, none))
        office.send(ruling(secret, cy.send(Server.reports.one(secret)).cases[0].id, :upheld))
        office.send(releasing(office, term: renamed.term))
        cy.post_call(Server.challenges.withdraw(secret, raised(cy, secret)))
      },
    )

    // A report tells when the last release was, so that has to be the same in both.
    _ = enter_and_release(office, taught_by("di", "MED 100", profile: Profile {
      ..seminar,
      compulsion: :required,
    }))

    expect ann.send(Server.reports.mine()).map(it => it.breadth)
      == [some(:exact), some(:any_level), some(:any_level_or_size)]
    try_remaining_calls(ann, id)
  })
}

// A file is often in the order of its codes, so the order of the results could name them.
test "an instructor can't tell which of a group's courses got which results" with scenarios {
  set_time_limit(5m)
  two_worlds.run(play, worlds => {
    (office, ann) = (signed_in("admin"), joined("ann"))
    id = enter_and_release(office, taught_by("ann", "BIO 301"))
    _ = worlds.secretly_either(
      owner: office,
      outsiders: [ann],
      () => import_and_release(
        office,
        scoring([310, 350, 380, 420, 450], [310, 350, 380, 420, 450]),
      ),
      () => import_and_release(
        office,
        scoring([420, 450, 310, 380, 350], [350, 380, 450, 310, 420]),
      ),
    )
    expect ann.send(Server.reports.one(id)).breadth == :exact
    try_remaining_calls(ann, id)
  })
}

// Imports these courses, and releases their term.
fn import_and_release(office: TestClient, entered: List<Course>) -> Reply {
  office.send(Server.imports.add_all(entered))
  office.post_call(releasing(office, term: entered[0].term))
}

// ART 0, ART 1 and so on, with these scores overall, and these for the other questions.
fn scoring(overall: [Int], others: [Int]) -> List<Course> {
  List.filled_by(overall.size, i => {
    var entered = taught_by("art{i}", "ART {i}", hundredths: others[i])
    entered.ratings.overall = tally_of(overall[i])
    entered
  })
}

test "an instructor can't tell the results that are outside a group's middle range" with scenarios {
  set_time_limit(5m)
  two_worlds.run(play, worlds => {
    (office, ann) = (signed_in("admin"), joined("ann"))
    id = enter_and_release(office, taught_by("ann", "BIO 301"))
    _ = worlds.secretly_either(
      owner: office,
      outsiders: [ann],
      () => import_and_release(
        office,
        scoring([170, 350, 380, 420, 450], [310, 350, 380, 420, 500]),
      ),
      () => import_and_release(
        office,
        scoring([290, 350, 380, 420, 490], [100, 350, 380, 420, 420]),
      ),
    )
    expect ann.send(Server.reports.one(id)).breadth == :exact
    try_remaining_calls(ann, id)
  })
}

test "an instructor can't tell the results of a group that's too small" with scenarios {
  set_time_limit(5m)
  two_worlds.run(play, worlds => {
    (office, ann) = (signed_in("admin"), joined("ann"))
    id = enter_and_release(office, taught_by("ann", "BIO 301"))
    release_others(office, "ART", seminar, [310, 350, 420])
    _ = worlds.secretly_either(
      owner: office,
      outsiders: [ann],
      () => import_and_release(office, [taught_by("bo", "LAW 450", hundredths: 150)]),
      () => import_and_release(office, [taught_by("bo", "LAW 450", hundredths: 490)]),
    )
    expect ann.send(Server.reports.one(id)).breadth is none
    try_remaining_calls(ann, id)
  })
}

test "an instructor can't tell that a course is waiting, whether it's theirs or in their group"
    with scenarios {
  set_time_limit(5m)
  two_worlds.run(play, worlds => {
    (office, ann) = (signed_in("admin"), joined("ann"))
    id = enter_and_release(office, taught_by("ann", "BIO 301"))
    release_others(office, "ART", seminar, [310, 350, 420, 450])
    _ = worlds.secretly_either(
      owner: office,
      outsiders: [ann],
      () => office.post_call(Server.courses.add(taught_by("ann", "BIO 302"))),
      () => office.post_call(Server.courses.add(taught_by("bo", "LAW 450"))),
    )
    try_remaining_calls(ann, id)
  })
}

// Those tests can't make up these calls by themselves, since two ids have to agree, or a code has
// to come from a mail.
fn try_remaining_calls(instructor: TestClient, id: Str) {
  challenge_id = raised(instructor, id)
  guess = terms.Confirmation {
    backlog: Backlog { new: 1 },
    mailed: 1,
    without_standing: 1,
    fingerprint: "",
  }

  for outsider in [anonymous(), instructor] {
    _ = outsider.post_call(Server.terms.release(fall, Seen.of(guess), none))
    _ = outsider.post_call(
      Server.discards.discard(
        fall,
        Seen.of(discards.Confirmation { count: 1, fingerprint: "" }),
        none,
      )
    )

    _ = outsider.post_call(Server.terms.plan(fall))
    _ = outsider.post_call(Server.discards.plan(fall))
    _ = outsider.post_call(Server.discards.list(fall, Query {}))
    _ = outsider.post_call(ruling(id, challenge_id, :upheld))
    _ = outsider.post_call(Server.challenges.withdraw(id, challenge_id))
  }

  // This is on a spare account, since a new password would sign the instructor out.
  _ = joined("spare")
  since = checkpoint()
  anonymous().send(Server.reset.send_link("spare@example.com"))
  setting = Server.reset.set_password(mailed_code("spare", since), "another-password")
  expect instructor.post_call(setting).status() == 200
  expect anonymous().post_call(setting).status() == 400
}

// List what a lower role may use after `except`, so that a route that's added later is refused too.
const only_for_admins = """
  /_calls/people/* except /_calls/people/list /_calls/people/invite /_calls/people/withdraw
  /_calls/people/set_disabled
  """

// This is called for each of two users, on one server. If the test can't make an export work, it
// prints a line to add here, and a release waits for that.
fn set_up_users(name: Str) -> Customer {
  (user, signed_out, admin) = (joined(name), joined("old-{name}"), signed_in("admin"))
  expect signed_out.post("/_calls/sign_out", "").status() == 204
  ((clerk, _), (leaver, leaver_id)) =
    (invited("clerk-{name}", :analyst), invited("left-{name}", :analyst))
  clerk.send(Server.imports.add_all([taught_by(name, "{name} 100")]))
  for season in Season.all {
    _ = enter_and_release(clerk, taught_by(name, "{name} 101", term: Term { ..fall, season }))
  }

  mistake = taught_by(name, "{name} 103")
  clerk.send(
    Server.courses.delete(clerk.send(Server.courses.add(mistake)), Seen.of(mistake), mistake)
  )
  id = enter_and_release(clerk, taught_by(name, "{name} 102"))
  user.send(Server.challenges.withdraw(id, raised(user, id)))
  clerk.send(ruling(id, raised(user, id, reason: "{name} counted them."), :rejected))
  _ = raised(user, id, reason: "{name} counted them again.")
  Customer {
    people: [user],
    staff: [copy admin, copy clerk],  // They may see every user's data.
    staff_only: [
      "/_calls/people/*", "/_calls/courses/*", "/_calls/catalog/*", "/_calls/imports/*",
      "/_calls/docket/*", "/_calls/terms/*", "/_calls/discards/*", "/_calls/challenges/rule",
      "/_calls/release_mail/*",
    ],
    refused: [(signed_out, "/_calls/account/my_name"), (clerk, only_for_admins)],
    leavers: [(leaver, admin.new_call(Server.people.set_disabled(leaver_id, true)))],
  }
}
