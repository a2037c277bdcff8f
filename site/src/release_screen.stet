// Where an analyst confirms what's waiting in a term, and releases it.
import page
import router
import extra/data_table { DataTable, column }
import widgets/toasts
import ../../share/course { Season, Term, Year }
import ../../src/shared_addresses { Holder }
import ../../src/terms { Backlog, Confirmation, TooManyAnswers }
import ./confirming { confirming }
import ./layout { Shell }

view ReleaseScreen(year: Year, season: Season) at "/terms/{year}/{season}" in Shell {
  live term = Term { season, year }
  live plan = await Server.terms.plan(Term { season, year })
  live confirmer = confirming(@plan.confirmation)

  fn release() {
    await @confirmer.send(
      (shown, known) => await Server.terms.release(@term, shown, known, _occasion: page.uuid())
    )
    toasts.show("{@term.label()} was released.", kind: :success)
    router.replace("/terms")
  }

  <title>"Release {@term.label()}"</title>
  <hgroup>
    <h1>"Release {@term.label()}"</h1>
    <p>"A release takes all that's waiting in this term, and can't be undone."</p>
  </hgroup>
  if @plan.confirmation.backlog == Backlog {} {
    <div class="empty">
      <p>"Nothing is waiting in {@term.label()}."</p>
      <a class="button" href="/terms">"Go to the terms"</a>
    </div>
  } else {
    <Counts confirmation={@plan.confirmation}/>
    if not @plan.holders.is_empty() { <AddressWarning rows={@plan.holders}/> }
    if not @plan.warnings.is_empty() { <SizeWarning rows={@plan.warnings}/> }
    <div class="row">
      <a class="button end" href="/terms">"Cancel"</a>
      <button class="primary" on.click={await release()}>"Confirm and release"</button>
    </div>
  }
}

view Counts(confirmation: Confirmation) {
  Confirmation { backlog, mailed, without_standing, .. } = confirmation

  <dl class="stats">
    <div><dt>"New courses"</dt><dd>{backlog.new.with_commas()}</dd></div>
    <div><dt>"Changed"</dt><dd>{backlog.changed.with_commas()}</dd></div>
    <div><dt>"Deleted"</dt><dd>{backlog.deleted.with_commas()}</dd></div>
    <div><dt>"Instructors to mail"</dt><dd>{mailed.with_commas()}</dd></div>
    <div><dt>"Will have no standing"</dt><dd>{without_standing.with_commas()}</dd></div>
  </dl>
}

view SizeWarning(rows: List<TooManyAnswers>) {
  live columns = [
    column("code", "Course", cell_class: "wrap"),
    column("size", "Size"),
    column("answers", "Most answers"),
  ]
  live table = data_table.table(rows, row => row.id, @columns, default_sort: "code")

  <p class="alert warning">
    "{rows.size.with_noun("course has", "courses have")} more answers to a question than the size allows. A size or a total may be wrong."
  </p>
  <DataTable table={@table} label="Courses with too many answers">
    view cell(row, field) {
      match field {
        "code" => <a class="row-link" href="/reports/{row.id}">{row.code}</a>
        "size" => "{row.size.label} ({row.size.students})"
        else => "{@table.cell_text(row, field)}"
      }
    }
  </DataTable>
}

view AddressWarning(rows: List<Holder>) {
  live count = Set.of(rows.map(row => row.address)).size
  live columns = [
    column("address", "Address", cell_class: "wrap"),
    column("name", "Name", cell_class: "wrap"),
    column("courses", "Courses", cell_class: "wrap", has_data: false),
  ]
  live table = data_table.table(rows, row => "{row.address} {row.name}", @columns)

  <p class="alert warning">
    "{@count.with_noun("address has", "addresses have")} more than one name. Whoever signs in with an address reads all of its reports, so a name or an address may be wrong."
  </p>
  <DataTable table={@table} label="Addresses with more than one name" class="shared-addresses">
    view cell(row, field) {
      if field != "courses" {
        "{@table.cell_text(row, field)}"
      } else if row.courses.is_empty() {
        <span class="muted">"None in this term"</span>
      } else {
        <span>
          for i, link in row.courses {
            if i > 0 { ", " }
            <a href="/reports/{link.id}">{link.code}</a>
          }
        </span>
      }
    }
  </DataTable>
}
