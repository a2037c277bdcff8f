// Where an analyst rules on challenges, and looks up earlier rulings.
import icons { Icon }
import locale
import extra/data_table { DataTable, column }
import widgets/tabs
import ../../src/docket { Decided }
import ./case_views { VerdictBadge }
import ./layout { Shell }
import ./open_challenge_card { OpenChallengeCard }

type Shelf = waiting | decided

view DocketScreen(edit show: Shelf = :waiting) at "/challenges" in Shell {
  live waiting = await Server.docket.waiting()
  live decided = await Server.docket.decided()

  <title>"Challenges"</title>
  <h1>"Challenges"</h1>
  <tabs.Tabs
    id="docket"
    aria-label="Which challenges"
    items={Shelf.all}
    selected={@show}
    on.select={@show = value}
  >
    view label(shelf) {
      if shelf is :waiting { "Waiting ({@waiting.size})" } else { "Decided ({@decided.size})" }
    }
  </tabs.Tabs>
  <tabs.Panel id="docket" class="stack">
    if @show is :decided {
      <DecidedTable rows={@decided}/>
    } else if @waiting.is_empty() {
      <div class="empty"><Icon name={icons.scale}/><p>"No challenges are waiting."</p></div>
    } else {
      for entry in @waiting key entry.case.id { <OpenChallengeCard entry={entry}/> }
    }
  </tabs.Panel>
}

view DecidedTable(rows: List<Decided>) {
  live columns = [
    column("class", "Course", cell_class: "wrap"),
    column("request", "Request", cell_class: "wrap"),
    column("verdict", "Ruling", filter: true),
    column("reason", "Reason", sortable: false, cell_class: "wrap"),
    column("analyst", "Analyst", cell_class: "wrap"),
    column("ruled_at", "Date"),
  ]
  live table = data_table.table(rows, row => row.id, @columns, default_sort: "-ruled_at")

  <DataTable table={@table} label="Rulings" empty="No challenges have been decided yet.">
    view cell(row, field) {
      match field {
        "class" => <a class="row-link" href="/reports/{row.course_id}">{row.class}</a>
        "verdict" => <VerdictBadge verdict={row.verdict} is_since_changed={row.is_since_changed}/>
        "ruled_at" => "{locale.moment_date(row.ruled_at)}"
        else => "{@table.cell_text(row, field)}"
      }
    }
  </DataTable>
}
