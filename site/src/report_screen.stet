// One course's report: its standing on each question, and how its group was chosen.
import icons { Icon }
import locale
import ../../src/reports { Report }
import ./case_views { CaseCard }
import ./description_panel { DescriptionPanel }
import ./group_panel { GroupNotice, GroupSteps }
import ./layout { Shell }
import ./plot_layout
import ./question_card { QuestionCard }

view ReportScreen(id: Text) at "/reports/{id}" in Shell {
  live report = await Server.reports.one(id)
  live course = @report.course
  live axis_start = plot_layout.axis_start(@report.results)

  <title>{@course.class_label()}</title>
  <header>
    <hgroup>
      <h1>{@course.title}</h1>
      <p>"{@course.class_label()} · {@course.instructor.name}"</p>
      <ReleaseLine report={@report}/>
    </hgroup>
    <div class="row screen-only">
      <button class="ghost" on.click={Window.print()}><Icon name={icons.printer}/>"Print"</button>
      if @report.may_manage {
        <a class="button" href="/courses/{id}/edit"><Icon name={icons.pencil}/>"Edit"</a>
      }
    </div>
  </header>
  <GroupNotice report={@report}/>
  <div class="report">
    <div class="stack">
      for result in @report.results {
        <QuestionCard
          outcome={result}
          tally={@course.ratings.tally(result.question)}
          axis_start={@axis_start}
        />
      }
    </div>
    <aside class="stack">
      <GroupSteps report={@report}/>
      <DescriptionPanel report={@report}/>
      for shown in @report.cases { <CaseCard report={@report} shown={shown}/> }
    </aside>
  </div>
}

view ReleaseLine(report: Report) {
  term = report.course.term.label()

  <p class="release">
    if report.is_released {
      "Courses up to {term}"
      if report.released_at is some(at) { ", as released on {locale.moment_date(at)}" }
    } else {
      <span class="badge warning">"Not released"</span>
      " This is the standing that releasing {term} now would give."
    }
  </p>
}
