// An instructor's own courses.
import ../../src/reports
import ./layout { Shell }

view HomeScreen() at "/" in Shell {
  live summaries = await Server.reports.mine()

  <header>
    <h1>"My courses"</h1>
  </header>
  <ul class="list">
    for summary in @summaries {
      <li><a href="/reports/{summary.id}">{summary.course.title}</a></li>
    }
  </ul>
}
