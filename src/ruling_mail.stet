// Tells an instructor that their challenge has been ruled on. The reason and the ratings stay
// behind the sign-in.
import error
import json { Json }
import smtp
import server/jobs
import server/mail
import server/saved_state { Tx }
import ../share/challenge { Verdict }
import ./mail_settings { Mailer }
import ./records { Record }
import ./state { database }

data Notice { to: Text, course_id: Text, news: Text }

Notice is Json { is_saved = true }

data Notices {}

Notices is jobs.Queue {
  name = "ruling_notices"
  Value = Notice
}

// The mail is queued in the ruling's own change, so it goes out even if the server restarts first.
pub fn queue(edit tx: Tx, course_id: Str, record: Record, verdict: Verdict) {
  news: Text = "Your challenge to {record.course.class_label()} was {verdict.name}."
  Notices {}.add(edit tx, record.owner, Notice { to: record.owner, course_id, news })
}

// This runs until the server stops. account_mail.stet logs what's wrong with the settings.
pub fn send_queued() {
  (mailer, site_url) = (mail_settings.mailer(), mail_settings.site_url()) catch _ { return }
  Notices {}.run_calls(database, :one_peer, job => send(mailer, site_url, job))
}

fn send(mailer: Mailer, site_url: Href, job: jobs.Job<Notice>) {
  address = smtp.Address.parse(job.value.to) else fail jobs.give_up(error.other("bad address"))
  link: Href = "{site_url}/reports/{job.value.course_id}"
  message = smtp.Mail {
    sender: smtp.Mailbox { name: "", address: mailer.sender },
    to: [smtp.Mailbox { name: "", address }],
    subject: "The research office has ruled on your challenge",
    text: "{job.value.news}\n\nThe analyst's reason is beside your report:\n{link}\n",
  }

  jobs.require_sent(mail.try_send_smtp(mailer.relay, job.idempotency_key, message))
}
