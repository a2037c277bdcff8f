// Shows a challenge, and the ruling on it.
import locale
import ../../share/challenge { Verdict }
import ../../src/challenges { Case }
import ../../src/reports { Report }

// A challenge as it appears beside its course's report.
pub view CaseCard(report: Report, shown: Case) {
  <div class="card stack case">
    <div class="heading">
      <hgroup>
        <h2>"Challenge"</h2>
        <p>{locale.moment_date(shown.raised_at)}</p>
      </hgroup>
      <VerdictBadge verdict={shown.decision?.verdict}/>
    </div>
    <CaseRequest shown={shown}/>
    if shown.decision is some(decision) {
      <div class="decision">
        <small class="muted">
          "{decision.verdict.label} by {decision.analyst} on {locale.moment_date(decision.ruled_at)}"
        </small>
        <blockquote>{decision.reason}</blockquote>
      </div>
    } else if report.is_own {
      <button class="screen-only" on.click={await Server.challenges.withdraw(report.id, shown.id)}>
        "Withdraw challenge"
      </button>
    }
  </div>
}

pub view CaseRequest(shown: Case) {
  <p class="request"><strong>{changes_text(shown)}</strong></p>
  <blockquote>{shown.reason}</blockquote>
}

// Names only what would change, as in "Small → Large, Elective → Required".
pub fn changes_text(shown: Case) -> Text {
  (from, to) = (shown.described, shown.proposed)
  pairs = [
    (from.size.label, to.size.label),
    (from.level.label, to.level.label),
    (from.compulsion.label, to.compulsion.label),
  ]
  pairs.filter(((was, now)) => was != now).map(((was, now)) => Text("{was} → {now}")).join(", ")
}

pub view VerdictBadge(verdict: Verdict?) {
  <span class="badge" class.success={verdict == :upheld} class.primary={verdict is none}>
    {verdict?.label else "Waiting for a ruling"}
  </span>
}
