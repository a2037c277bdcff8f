// How a course is described, and the form in which its instructor challenges that.
import editing { Draft }
import icons { Icon }
import widgets/dialog
import ../../share/challenge { Reason }
import ../../share/course { Profile }
import ../../src/challenges { Request }
import ../../src/reports { Report }
import ./confirming { confirming }
import ./course_fields { ProfileFields }
import ./kept_occasion { kept_occasion }

pub view DescriptionPanel(report: Report) {
  live profile = report.course.profile
  var is_challenging = false

  <div class="card stack">
    <h2>"How it's described"</h2>
    <dl class="facts">
      <dt>"Size"</dt>
      <dd>"{@profile.size.label} ({@profile.size.students})"</dd>
      <dt>"Level"</dt>
      <dd>{@profile.level.label}</dd>
      <dt>"Compulsion"</dt>
      <dd>{@profile.compulsion.label}</dd>
    </dl>
    if report.is_own and report.is_released and report.cases.all(it => it.decision is not none) {
      <button class="screen-only" on.click={@is_challenging = true}>
        <Icon name={icons.flag}/>"Challenge this description"
      </button>
    }
    if @is_challenging {
      <ChallengeDialog id={report.id} described={@profile} on.close={@is_challenging = false}/>
    }
  </div>
}

view ChallengeDialog(id: Text, described: Profile, on.close) {
  live confirmer = confirming(described)
  live occasion = kept_occasion()

  // This follows the office's corrections, so a part that's left alone never asks for a change.
  // allow(unchecked-edit): a challenge overwrites nothing, and `confirmer` stops a stale one.
  var draft = Draft.of(described)

  fn send(proposed: Profile, reason: Reason) {
    request = Request { proposed, reason }
    await @confirmer.send(
      (shown, known) => await Server.challenges.raise(
        id,
        shown,
        request,
        known,
        _occasion: @occasion.value,
      )
    )
    await on.close()
  }

  <dialog.Dialog aria-label="New challenge" on.close={on.close()}>
    <form edits={edit @draft} key={id} on.submit={await send(form)}>
      <hgroup>
        <h2>"How should it be described?"</h2>
        <p>"An analyst will rule on this. Until then, the description stays as it is."</p>
      </hgroup>
      <ProfileFields draft={edit @draft}/>
      <div>
        <label>"Why is it wrong?" <textarea name="reason" required></textarea></label>
      </div>
      <footer>
        <button type="button" on.click={on.close()}>"Cancel"</button>
        <button class="primary">"Send challenge"</button>
      </footer>
    </form>
  </dialog.Dialog>
}
