// The mail that the server has sent, or has given up.
import test_tabs { BrowserTab, css }
import server/scenarios { Checkpoint, TestClient, set_peer, wait }
import ./fixtures { taught_by }
import ./office_work { enter_unreleased, release_term }

// Waits for any mail that's queued, and says who has been sent each one, in alphabetical order. An
// address at example.com is given as just its name.
pub fn mailed(since: Checkpoint) -> List<Text> {
  wait(1m)

  // Each call begins "MAIL", and then has the address that the relay was given.
  addresses = since.outgoing_calls("MAIL").map(it => Text(it.text.words().list()[1]))
  addresses.map(it => it.replace("@example.com", "")).sorted()
}

// The term, address and status of each mail that Terms now lists under "Not mailed".
pub fn not_mailed(tab: BrowserTab) -> List<(Text, Text, Text)> {
  tab.texts(css(".unsent tbody td"))
    .chunks(3)
    .map(cells => (copy cells[0], copy cells[1], copy cells[2]))
}

// Releases a course each for Ann and Cy, whose mail is given up. The relay then recovers.
pub fn give_up_on_mail(office: TestClient) {
  for name in ["ann", "cy"] { _ = enter_unreleased(office, taught_by(name, "{name} 1")) }
  set_peer("smtp", :status(550))
  release_term(office)
  wait(1m)
  set_peer("smtp", :ok)
}
