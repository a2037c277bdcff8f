// Shows a challenge, and the ruling on it.
import locale
import ../../share/challenge { Verdict }
import ../../src/challenges { Case }
import ../../src/reports { Report }

// A challenge as it appears beside its course's report.
pub view CaseCard(report: Report, shown: Case) {
  <div class="card stack case">
    <div class="heading">
      <hgroup>
        <h2>"Challenge"</h2>
        <p>{locale.moment_date(shown.raised_at)}</p>
      </hgroup>
      <VerdictBadge verdict={shown.decision?.verdict}/>
    </div>
    <CaseRequest shown={shown}/>
    if shown.decision is some(decision) {
      <div class="stack" style.--gap="0.35rem">
        <small class="muted">
          "{decision.verdict.label} by {decision.analyst} on {locale.moment_date(decision.ruled_at)}"
        </small>
        <blockquote>{decision.reason}</blockquote>
      </div>
      if decision.changed_to is some(now) {
        <p class="alert warning since-changed">
          "Since changed by the office: {shown.proposed.changes_to(now)}"
        </p>
      }
    } else if report.is_own {
      <button class="screen-only" on.click={await Server.challenges.withdraw(report.id, shown.id)}>
        "Withdraw challenge"
      </button>
    } else {
      <a class="button screen-only" href="/challenges">"Go to the waiting challenges"</a>
    }
  </div>
}

pub view CaseRequest(shown: Case) {
  <p class="request"><strong>{shown.described.changes_to(shown.proposed)}</strong></p>
  <blockquote>{shown.reason}</blockquote>
}

pub view VerdictBadge(verdict: Verdict?, is_since_changed: Bool = false) {
  <span
    class="badge"
    class.success={verdict == :upheld and not is_since_changed}
    class.warning={is_since_changed}
    class.primary={verdict is none}
  >
    {verdict?.label else "Waiting for a ruling"}
    if is_since_changed { ", since changed" }
  </span>
}
