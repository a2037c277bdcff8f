import test_tabs { BrowserTab, css }
import server/scenarios {
  Behavior, Checkpoint, TestClient, checkpoint, kill, set_peer, set_peer_behavior, start, wait,
}
import ./account { signed_in }
import ./courses { enter_unreleased }
import ./fixtures { fall, spring, taught_by }
import ./main { play }
import ./reports
import ./sample { Sample, all_courses, mails, set_up }
import ./terms { release_term }

with scenarios, test_tabs

// Each row's term, address and status, once the page has had any news.
fn unsent(tab: BrowserTab) -> List<(Text, Text, Text)> {
  wait(1m)
  tab.texts(css(".unsent tbody td"))
    .chunks(3)
    .map(cells => (copy cells[0], copy cells[1], copy cells[2]))
}

fn fall_addresses(office: TestClient) -> List<Text> {
  Set.of(all_courses(office).filter(it => it.term == "Fall 2026").map(it => it.email))
    .keys()
    .sorted()
}

fn refuse(addresses: [Text]) {
  for address in addresses {
    set_peer_behavior("smtp", Behavior { response: :status(550), path: address })
  }
}

fn are_mailed_once(addresses: [Text], since: Checkpoint) -> Bool {
  addresses.all(it => since.outgoing_calls("MAIL {it}").size == 1)
}

test "Terms shows the mail that the relay refused, until an analyst has sent it again" {
  set_time_limit(2m)
  play(() => {
    Sample { office, bo, tab, since } = set_up()
    addresses = fall_addresses(office)
    refuse(addresses[10..])
    release_term(office)
    eight = addresses[10..].map(it => (Text("Fall 2026"), copy it, Text("Not sent")))
    expect eight.size == 8 and unsent(tab) == eight and mails(since) == 10
    kill()
    start([])
    tab.close()
    bos_tab = bo.open_tab("/terms")
    expect unsent(bos_tab) == eight

    id = all_courses(office)[0].id
    before = (office.send(Server.terms.list()), office.post_call(Server.reports.one(id)).body)
    bos_tab.click("Send again")
    expect unsent(bos_tab) == eight and mails(since) == 10
    for address in addresses[10..] { set_peer_behavior("smtp", Behavior { path: address }) }
    bos_tab.click("Send again")
    expect unsent(bos_tab).is_empty() and not bos_tab.is_visible("Send again")
    expect are_mailed_once(addresses, since) and mails(since) == 18
    expect (office.send(Server.terms.list()), office.post_call(Server.reports.one(id)).body)
      == before
  })
}

test "Terms shows the mail that was given up while the relay was down for 80 hours" {
  set_time_limit(2m)
  play(() => {
    Sample { office, tab, since, .. } = set_up()
    tab.close()
    set_peer("smtp", :down)
    release_term(office)
    wait(80h)
    set_peer("smtp", :ok)
    (addresses, later_tab) = (fall_addresses(office), office.open_tab("/terms"))
    expect unsent(later_tab).map(it => it.1) == addresses
    later_tab.click("Send again")
    expect unsent(later_tab).is_empty() and are_mailed_once(addresses, since)
  })
}

// ## Whatever keeps a mail from going

type Trouble = refusal | deferral | outage | silence | bad_setting

fn Trouble.begin(self) {
  match self {
    :refusal => set_peer("smtp", :status(550))
    :deferral => set_peer("smtp", :status(452))
    :outage => set_peer("smtp", :down)
    :silence => set_peer("smtp", :stall)
    :bad_setting => start(["SITE_URL=nowhere"])
  }
}

// Whose mail Terms shows as soon as it's opened, and for which term.
fn shown_now() -> List<(Text, Text)> {
  tab = signed_in("admin").open_tab("/terms")
  cells = tab.texts(css(".unsent tbody td"))
  tab.close()
  cells.chunks(3).map(row => (copy row[0], copy row[1]))
}

fn send_again() {
  tab = signed_in("admin").open_tab("/terms")
  tab.click("Send again")
  tab.close()
}

test "mail that's given up for any reason is shown from then until it's sent" {
  set_time_limit(5m)
  play(() => {
    office = signed_in("admin")
    for (name, term) in [("ann", fall), ("bo", fall), ("ann", spring)] {
      _ = enter_unreleased(office, taught_by(name, "{name} 1", term: term))
    }

    owed: List<(Text, Text)> = [
      ("Fall 2026", "ann@example.com"),
      ("Fall 2026", "bo@example.com"),
      ("Spring 2026", "ann@example.com"),
    ]
    each(Trouble.all).begin()
    for term in [spring, fall] { release_term(office, term: term) }
    wait(80h)
    expect shown_now() == owed
    wait(1000h)
    expect shown_now() == owed

    // It stays while it's tried again, and after that has failed too.
    send_again()
    for time in [0s, 1m, 80h] {
      wait(time)
      expect shown_now() == owed
    }

    set_peer("smtp", :ok)
    start(["SITE_URL=https://app.example"])
    since = checkpoint()
    send_again()
    expect mails(since) == 3 and since.outgoing_calls("MAIL bo@example.com").size == 1
    expect shown_now().is_empty()
  })
}
