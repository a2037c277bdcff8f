// Tells an instructor that they have newly released results. The figures stay behind the sign-in.
import json { Json }
import server/jobs
import server/saved_state { Tx }
import ../share/course { Term }
import ./mail_settings { Mailer }
import ./state { database }

data Notice { to: Text, term: Text }

Notice is Json { is_saved = true }

// These have their own queue, so that a release's thousands don't hold up a ruling's mail.
data Notices {}

Notices is jobs.Queue {
  name = "release_notices"
  Value = Notice
}

// The mail is queued in the release's own change, so it goes out even if the server restarts first.
pub fn queue(edit tx: Tx, address: Str, term: Term) {
  Notices {}.add(edit tx, address, Notice { to: address, term: term.label() })
}

// This runs until the server stops. account_mail.stet logs what's wrong with the settings.
pub fn send_queued() {
  (mailer, site_url) = (mail_settings.mailer(), mail_settings.site_url()) catch _ { return }
  Notices {}.run_calls(database, :one_peer, job => send(mailer, site_url, job))
}

fn send(mailer: Mailer, site_url: Href, job: jobs.Job<Notice>) {
  Notice { to, term } = job.value
  link: Href = "{site_url}/"
  mailer.send(
    job.idempotency_key,
    to,
    "Your results for {term} have been released",
    "The research office has released your course evaluations for {term}.\n\nTo read them, sign in or create an account with this address:\n{link}\n",
  )
}
