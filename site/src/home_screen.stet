// An instructor's own courses, by term.
import icons { Icon }
import ../../share/grouping
import ../../share/ratings { score_text }
import ../../src/account
import ../../src/reports { Summary }
import ./layout { Shell }
import ./plot_layout
import ./score_plot { PlotLegend, ScorePlot }
import ./wording { BandBadge, group_name }

view HomeScreen() at "/" in Shell {
  live summaries = await Server.reports.mine()
  live address = await Server.account.my_address()
  live is_staff = await Server.account.is_staff()
  live terms = Set.of(@summaries.map(it => it.course.term.label()))
  live axis_start = plot_layout.axis_start(@summaries.map(it => it.overall))

  <title>"My courses"</title>
  <hgroup>
    <h1>"My courses"</h1>
    <p>"How students rated each course overall, beside other instructors' courses like it."</p>
  </hgroup>
  if @summaries.is_empty() {
    <div class="empty">
      <Icon name={icons.book_open}/>
      <p>"No results have been released for {@address}."</p>
      if @is_staff {
        <a class="button primary" href="/courses">"Go to the office's courses"</a>
      } else {
        <p>"If you expected some, ask the research office which address they have for you."</p>
      }
    </div>
  }
  for term in @terms {
    <section>
      <h2>{term}</h2>
      <div class="tiles">
        for summary in @summaries if summary.course.term.label() == term {
          <CourseTile summary={summary} axis_start={@axis_start}/>
        }
      </div>
    </section>
  }
}

view CourseTile(summary: Summary, axis_start: Int) {
  live course = summary.course

  <article class="card stack tile">
    <div class="heading">
      <hgroup>
        <h3><a href="/reports/{summary.id}">{@course.title}</a></h3>
        <p>{@course.code}</p>
      </hgroup>
      <p class="score">{score_text(summary.overall.score)}</p>
    </div>
    if summary.overall.standing is some(found) and summary.breadth is some(breadth) {
      <ScorePlot score={summary.overall.score} found={found} start={axis_start}/>
      <PlotLegend found={found}/>
      <p class="group">
        "Among {found.group_size.with_commas()} {group_name(@course.profile, breadth)}."
      </p>
    } else {
      <p class="group">"There are too few similar courses to compare with."</p>
    }
    <div class="row badges">
      if summary.overall.standing is some(found) { <BandBadge band={found.band}/> }
      <span class="badge">{grouping.outcome_label(summary.breadth)}</span>
      if summary.latest_case is some(latest) {
        <span class="badge primary">
          "Challenge {latest.decision?.verdict.name else "waiting"}"
          if latest.decision?.changed_to is not none { ", since changed" }
        </span>
      }
    </div>
  </article>
}
