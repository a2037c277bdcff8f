// An open challenge, with the form in which an analyst rules on it.
import icons { Icon }
import locale
import widgets/toasts
import ../../share/challenge { Reason, Verdict }
import ../../src/challenges
import ../../src/docket { OpenChallenge }
import ./case_views { CaseRequest }

pub view OpenChallengeCard(entry: OpenChallenge) {
  live course = entry.course

  <article class="card columns">
    <div class="stack">
      <hgroup>
        <h2><a href="/reports/{entry.course_id}">{@course.title}</a></h2>
        <p>{@course.class_label()}</p>
      </hgroup>
      <CaseRequest shown={entry.case}/>
      <dl class="facts">
        <dt>"Raised by"</dt>
        <dd>"{@course.instructor.name} on {locale.moment_date(entry.case.raised_at)}"</dd>
        <dt>"Described as"</dt>
        <dd>{entry.case.described.label()}</dd>

        // This is evidence about a course's size.
        <dt>"Rated by"</dt>
        <dd>{@course.ratings.overall.answers().with_noun("student", "students")}</dd>
      </dl>
    </div>
    if entry.may_rule {
      <RulingForm entry={entry}/>
    } else {
      <p class="empty">"You teach this course, so another analyst has to rule on it."</p>
    }
  </article>
}

view RulingForm(entry: OpenChallenge) {
  live class = entry.course.class_label()

  fn rule(verdict: Verdict, reason: Reason) {
    news: Text = "The challenge to {entry.course.code} was {verdict.name}."
    await Server.challenges.rule(entry.course_id, entry.case.id, verdict, reason)
    toasts.show(news)
  }

  <form style.align-content="start" on.submit={await rule(form)}>
    <div>
      <label>
        "Reason for your ruling"
        <textarea
          name="reason"
          rows="4"
          required
          aria-label="Reason for your ruling on {@class}"
        ></textarea>
        <small>"The instructor will see this and your name. A ruling can't be changed."</small>
      </label>
    </div>
    <div class="row">
      <button name="verdict" value="upheld" aria-label="Uphold {@class}">
        <Icon name={icons.check}/>"Uphold"
      </button>
      <button name="verdict" value="rejected" aria-label="Reject {@class}">
        <Icon name={icons.x}/>"Reject"
      </button>
    </div>
  </form>
}
