// Tells an instructor that they have newly released results. The figures stay behind the sign-in.
// The office is shown any such mail that's given up, and can send it again.
import fields
import json { Json }
import system
import server/backend { After, Staff, Tx }
import server/http
import server/jobs
import ../share/course { Term }
import ../share/occasion { Occasion }
import ./mail_settings
import ./state { State, database }

data Notice { to: Text, term: Text }

Notice is Json { is_saved = true }

// These have their own queue, so that a release's thousands don't hold up a ruling's mail.
data Notices {}

Notices is jobs.Queue {
  name = "release_notices"
  Value = Notice
}

// The mail is queued in the release's own change, so it goes out even if the server restarts first.
pub fn queue(edit tx: Tx, address: Str, term: Term) {
  Notices {}.add(edit tx, address, Notice { to: address, term: term.label() })
}

// This runs until the server stops.
pub fn send_queued() {
  options = jobs.Options { keep_given_up_for: forever }
  Notices {}.run(database, :one_peer, send, mark_sent, options: options)
}

// A wrong setting fails the try, so that the mail is in the end given up and shown like any other.
fn send(job: jobs.Job<Notice>) {
  Notice { to, term } = job.value
  link: Href = "{mail_settings.site_url()}/"
  mail_settings.mailer().send(
    job.idempotency_key,
    to,
    "Your results for {term} have been released",
    "The research office has released your course evaluations for {term}.\n\nTo read them, sign in or create an account with this address:\n{link}\n",
  )
}

fn mark_sent(edit db: State, edit _tx: Tx, sent: Notice, _answer: ()) {
  db.mark_mail_sent(sent.term, sent.to)
}

// ## For the office

// A mail that was given up, and hasn't been sent since.
pub data Unsent { term: Text, address: Text, is_being_tried: Bool }

pub Unsent is fields.Fields

export query unsent(staff: Staff, request: http.Request) -> List<Unsent> {
  var found = Map<(Text, Text), Bool>()
  for job in given_up(request) { found[(job.value.term, job.value.to)] = false }
  for key in database.read(request, db => db.resent_mail(staff)) {
    _ = found.get_or_insert(key, true)
  }

  found
    .map(((term, address), is_being_tried) => Unsent { term, address, is_being_tried })
    .sorted_by(it => (it.term[..], it.address[..]))
}

fn given_up(request: http.Request) -> List<jobs.Job<Notice>> {
  all = database.jobs()
  database.read(request, _ => {
    all.stuck(Notices {}, most: system.no_limit).filter(job => job.is_given_up)
  })
}

// Queues all the mail that has been given up, and returns how much.
export mutation send_again(
  _: Staff,
  request: http.Request,
  _occasion: Occasion = "",
) -> After<Resending, Int> {
  After(Resending { given_up: given_up(request) })
}

data Resending { given_up: List<jobs.Job<Notice>> }

Resending is backend.Change {
  fn save(self, staff: Staff, edit db: State, edit tx: Tx) -> Int {
    var count = 0
    for job in @given_up {
      // Another analyst may just have done this.
      if not Notices {}.cancel(edit tx, job) { continue }
      Notices {}.add(edit tx, job.value.to, job.value)
      db.mark_mail_resent(staff, tx, job.value.term, job.value.to)
      count += 1
    }

    count
  }
}
