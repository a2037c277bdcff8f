import tasks
import test_tabs { BrowserTab, css }
import server/scenarios {
  Behavior, Checkpoint, TestClient, checkpoint, kill, last_as_reply, set_peer, set_peer_behavior,
  start, wait,
}
import ./main { play }
import ./reports
import ./terms { Backlog }
import ./helpers/fixtures { fall, spring, taught_by }
import ./helpers/mailbox { give_up_on_mail, mailed, not_mailed }
import ./helpers/office_work {
  all_courses, backlogs, correct, enter_and_release, enter_unreleased, release_term,
}
import ./helpers/sample { Sample, sample_with_spring_released }
import ./helpers/users { invited, joined, signed_in }

with scenarios, test_tabs

test "each instructor of a newly released course is mailed once, with the term and a link" {
  play(() => {
    (office, _) = (signed_in("admin"), joined("ann"))
    since = checkpoint()
    for (name, code) in [("ann", "BIO 301"), ("bo", "ART 310"), ("BO", "ART 311")] {
      _ = enter_unreleased(office, taught_by(name, code))
    }

    _ = enter_unreleased(office, taught_by("cy", "LAW 450", term: spring))
    expect mailed(since).is_empty()
      and office.send(Server.terms.plan(fall)).confirmation.mailed == 2
    release_term(office)
    expect mailed(since) == ["ann", "bo"]
    expect last_as_reply(since.outgoing_calls("MAIL bo@example.com")).body.lines() == [
      "The research office has released your course evaluations for Fall 2026.",
      "",
      "To read them, sign in or create an account with this address:",
      "https://app.example/",
    ]
  })
}

// ## Mail that's given up

fn fall_addresses(office: TestClient) -> List<Text> {
  Set.of(all_courses(office).filter(it => it.term == "Fall 2026").map(it => it.email))
    .keys()
    .sorted()
}

fn refuse(addresses: [Text]) {
  for address in addresses {
    set_peer_behavior("smtp", Behavior { response: :status(550), path: address })
  }
}

fn are_mailed_once(addresses: [Text], since: Checkpoint) -> Bool {
  addresses.all(it => since.outgoing_calls("MAIL {it}").size == 1)
}

test "Terms shows the mail that the relay refused, until an analyst has sent it again" {
  set_time_limit(2m)
  play(() => {
    Sample { office, bo, tab, since } = sample_with_spring_released()
    addresses = fall_addresses(office)
    refuse(addresses[10..])
    release_term(office)
    eight = addresses[10..].map(it => (Text("Fall 2026"), copy it, Text("Not sent")))
    wait(1m)
    expect eight.size == 8 and not_mailed(tab) == eight and mailed(since).size == 10
    expect tab.has_text(css(".alert"), "8 release mails haven't been sent.")
    kill()
    start([])
    tab.close()
    bos_tab = bo.open_tab("/terms")
    wait(1m)
    expect not_mailed(bos_tab) == eight

    id = all_courses(office)[0].id
    before = (office.send(Server.terms.list()), office.post_call(Server.reports.one(id)).body)
    bos_tab.click("Send again")
    wait(1m)
    expect not_mailed(bos_tab) == eight and mailed(since).size == 10
    for address in addresses[10..] { set_peer_behavior("smtp", Behavior { path: address }) }
    bos_tab.click("Send again")
    wait(1m)
    expect not_mailed(bos_tab).is_empty() and not bos_tab.is_visible("Send again")
    expect are_mailed_once(addresses, since) and mailed(since).size == 18
    expect (office.send(Server.terms.list()), office.post_call(Server.reports.one(id)).body)
      == before
  })
}

test "Terms shows the mail that was given up while the relay was down for 80 hours" {
  set_time_limit(2m)
  play(() => {
    Sample { office, tab, since, .. } = sample_with_spring_released()
    tab.close()
    set_peer("smtp", :down)
    release_term(office)
    wait(80h)
    set_peer("smtp", :ok)
    (addresses, later_tab) = (fall_addresses(office), office.open_tab("/terms"))
    wait(1m)
    expect not_mailed(later_tab).map(it => it.1) == addresses
    later_tab.click("Send again")
    wait(1m)
    expect not_mailed(later_tab).is_empty() and are_mailed_once(addresses, since)
  })
}

test "an instructor can't see that mail, or send it again" {
  play(() => {
    (office, ann) = (signed_in("admin"), joined("ann"))
    give_up_on_mail(office)
    since = checkpoint()
    expect ann.send(Server.release_mail.unsent()) fails e and e.kind is :forbidden
    expect ann.send(Server.release_mail.send_again()) fails e and e.kind is :forbidden
    expect not ann.open_tab("/terms").received_text().contains("cy@example.com")
    expect mailed(since).is_empty()
  })
}

test "two analysts who send it again at once send each mail once" {
  play(() => {
    analysts = [signed_in("admin"), invited("bo", :analyst).0]
    give_up_on_mail(analysts[0])
    since = checkpoint()
    counts = simulate(
      only: [],
      () => tasks.map_index(2, i => analysts[i].send(Server.release_mail.send_again())),
    )
    expect counts.sum() == 2 and mailed(since) == ["ann", "cy"]
    expect analysts[0].send(Server.release_mail.unsent()).is_empty()
  })
}

test "mail that's still on its first tries isn't listed, or sent again" {
  play(() => {
    office = signed_in("admin")
    _ = enter_unreleased(office, taught_by("ann", "BIO 301"))
    set_peer("smtp", :status(452))
    release_term(office)
    wait(1h)
    expect office.send(Server.release_mail.unsent()).is_empty()
    expect office.send(Server.release_mail.send_again()) == 0
  })
}

test "mail that a wrong setting held up goes once that's mended" {
  play(() => {
    (office, since) = (signed_in("admin"), checkpoint())
    _ = enter_unreleased(office, taught_by("ann", "BIO 301"))
    start(["SITE_URL=nowhere"])
    release_term(office)
    wait(1h)
    start(["SITE_URL=https://app.example"])
    wait(10m)
    expect mailed(since) == ["ann"]
  })
}

test "correcting a course's address mails nobody, and leaves the old one's mail on Terms" {
  play(() => {
    (office, since) = (signed_in("admin"), checkpoint())
    set_peer("smtp", :status(550))
    id = enter_and_release(office, taught_by("anne", "BIO 301"))
    wait(1m)
    set_peer("smtp", :ok)
    correct(office, id, it => { it.instructor.email = "ann@example.com" })
    wait(1h)
    expect mailed(since).is_empty()
    expect joined("ann").send(Server.reports.mine()).map(it => it.id) == [id]
    expect backlogs(office) == [Backlog {}]
    expect not_mailed(office.open_tab("/terms")) == [("Fall 2026", "anne@example.com", "Not sent")]
  })
}

// ## Whatever keeps a mail from going

type Trouble = refusal | deferral | outage | silence | bad_setting

fn Trouble.begin(self) {
  match self {
    :refusal => set_peer("smtp", :status(550))
    :deferral => set_peer("smtp", :status(452))
    :outage => set_peer("smtp", :down)
    :silence => set_peer("smtp", :stall)
    :bad_setting => start(["SITE_URL=nowhere"])
  }
}

// Each look has a new tab and a new session, since weeks pass between them.
fn on_terms(look: fn(BrowserTab)) {
  tab = signed_in("admin").open_tab("/terms")
  look(tab)
  tab.close()
}

// Terms has to show these terms and addresses as soon as it's opened.
fn expect_owed(owed: [(Text, Text)]) {
  on_terms(tab => {
    expect not_mailed(tab).map(it => (copy it.0, copy it.1)) == owed
  })
}

test "mail that's given up for any reason is shown from then until it's sent" {
  set_time_limit(5m)
  play(() => {
    office = signed_in("admin")
    for (name, term) in [("ann", fall), ("bo", fall), ("ann", spring)] {
      _ = enter_unreleased(office, taught_by(name, "{name} 1", term: term))
    }

    owed: List<(Text, Text)> = [
      ("Fall 2026", "ann@example.com"),
      ("Fall 2026", "bo@example.com"),
      ("Spring 2026", "ann@example.com"),
    ]
    each(Trouble.all).begin()
    for term in [spring, fall] { release_term(office, term: term) }
    wait(80h)
    expect_owed(owed)
    wait(1000h)
    expect_owed(owed)

    // It stays while it's tried again, and after that has failed too.
    on_terms(tab => tab.click("Send again"))
    for time in [0s, 1m, 80h] {
      wait(time)
      expect_owed(owed)
    }

    set_peer("smtp", :ok)
    start(["SITE_URL=https://app.example"])
    since = checkpoint()
    on_terms(tab => tab.click("Send again"))
    expect mailed(since) == ["ann", "ann", "bo"]
    expect_owed([])
  })
}
