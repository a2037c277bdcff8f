// An instructor's own courses.
import ../../src/reports
import ./layout { Layout }

view HomeScreen() at "/" in Layout {
  live summaries = await Server.reports.mine()

  <header>
    <h1>"My courses"</h1>
    <button on.click={Server.sign_out("/")}>"Sign out"</button>
  </header>
  <ul class="list">
    for summary in @summaries { <li>{summary.course.title}</li> }
  </ul>
}
