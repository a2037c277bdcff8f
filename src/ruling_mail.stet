// Tells an instructor that their challenge has been ruled on. The reason and the ratings stay
// behind the sign-in.
import json { Json }
import server/jobs
import server/saved_state { Tx }
import ../share/challenge { Verdict }
import ./mail_settings { Mailer }
import ./records { Record }
import ./state { database }

data Notice { to: Text, course_id: Text, news: Text }

Notice is Json { is_saved = true }

data Notices {}

Notices is jobs.Queue {
  name = "ruling_notices"
  Value = Notice
}

// The mail is queued in the ruling's own change, so it goes out even if the server restarts first.
pub fn queue(edit tx: Tx, course_id: Str, record: Record, verdict: Verdict) {
  news: Text = "Your challenge to {record.course.class_label()} was {verdict.name}."
  Notices {}.add(edit tx, record.owner, Notice { to: record.owner, course_id, news })
}

// This runs until the server stops. account_mail.stet logs what's wrong with the settings.
pub fn send_queued() {
  (mailer, site_url) = (mail_settings.mailer(), mail_settings.site_url()) catch _ { return }
  Notices {}.run_calls(database, :one_peer, job => send(mailer, site_url, job))
}

fn send(mailer: Mailer, site_url: Href, job: jobs.Job<Notice>) {
  link: Href = "{site_url}/reports/{job.value.course_id}"
  mailer.send(
    job.idempotency_key,
    job.value.to,
    "The research office has ruled on your challenge",
    "{job.value.news}\n\nThe analyst's reason is beside your report:\n{link}\n",
  )
}
