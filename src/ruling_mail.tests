import test_tabs
import server/scenarios { checkpoint, last_as_reply, start, wait }
import ./main { play }
import ./people
import ./helpers/challenging { raised, ruling }
import ./helpers/fixtures { taught_by }
import ./helpers/mailbox { mailed, not_mailed }
import ./helpers/office_work { enter_and_release }
import ./helpers/users { account_id, joined, signed_in }

with scenarios

test "an instructor is mailed the ruling that counted, with a link to their report" {
  play(() => {
    office = signed_in("admin")
    id = enter_and_release(office, taught_by("ann", "BIO 301"))
    challenge_id = raised(joined("ann"), id)
    since = checkpoint()
    office.send(ruling(id, challenge_id, :rejected))
    expect office.send(ruling(id, challenge_id, :upheld)) fails e and e.kind is :invalid
    wait(1m)
    mails = since.outgoing_calls("MAIL ann@example.com")
    body = last_as_reply(mails).body
    expect mails.size == 1
      and body.starts_with("Your challenge to BIO 301 · Fall 2026 was rejected.")
    expect body.contains("https://app.example/reports/{id}")
  })
}

test "a disabled instructor is still mailed a ruling, and a release" {
  play(() => {
    (office, ann) = (signed_in("admin"), joined("ann"))
    id = enter_and_release(office, taught_by("ann", "BIO 301"))
    challenge_id = raised(ann, id)
    _ = office.send(Server.people.set_disabled(account_id(office, "ann"), true))
    wait(1m)
    since = checkpoint()
    office.send(ruling(id, challenge_id, :upheld))
    expect mailed(since) == ["ann"]
    _ = enter_and_release(office, taught_by("ann", "BIO 302"))
    expect mailed(since) == ["ann", "ann"]
    expect since.outgoing_calls("MAIL").map(it => it.header("subject")) == [
      "The research office has ruled on your challenge",
      "Your results for Fall 2026 have been released",
    ]
  })
}

test "a ruling's mail outlasts a wrong setting that a release's mail is given up for"
    with test_tabs {
  play(() => {
    (office, ann) = (signed_in("admin"), joined("ann"))
    id = enter_and_release(office, taught_by("ann", "BIO 301"))
    challenge_id = raised(ann, id)
    wait(1m)
    since = checkpoint()
    start(["SITE_URL=nowhere"])
    office.send(ruling(id, challenge_id, :rejected))
    _ = enter_and_release(office, taught_by("bo", "ART 310"))
    wait(80h)
    expect mailed(since).is_empty()

    start(["SITE_URL=https://app.example"])
    wait(9m)
    expect mailed(since) == ["ann"]
    expect since.outgoing_calls("MAIL")[0].body.contains("was rejected.")
    expect not_mailed(office.open_tab("/terms")) == [("Fall 2026", "bo@example.com", "Not sent")]
  })
}
