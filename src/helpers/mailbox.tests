// The mail that the server has sent, or has given up.
import server/scenarios { Checkpoint, TestClient, set_peer, wait }
import ./fixtures { taught_by }
import ./office_work { enter_unreleased, release_term }

pub fn mails(since: Checkpoint) -> Int {
  wait(1m)
  since.outgoing_calls("MAIL").size
}

// How many mails each of Ann, Bo, Cy and Di has been sent, once any that are queued have gone.
pub fn mail_counts(since: Checkpoint) -> List<Int> {
  wait(1m)
  ["ann", "bo", "cy", "di"].map(name => since.outgoing_calls("MAIL {name}@example.com").size)
}

// Releases a course each for Ann and Cy, whose mail is given up. The relay then recovers.
pub fn give_up_on_mail(office: TestClient) {
  for name in ["ann", "cy"] { _ = enter_unreleased(office, taught_by(name, "{name} 1")) }
  set_peer("smtp", :status(550))
  release_term(office)
  wait(1m)
  set_peer("smtp", :ok)
}
