// The office chooses a CSV file, sees what's in it, and imports the courses that are ready.
import calls
import icons { Icon }
import router
import uploads
import extra/data_table { DataTable, column }
import widgets/toasts
import ../../share/course { Course, SizeBand }
import ../../src/imports
import ./course_sheet { SheetRow }
import ./import_plan { Plan, PlanRow }
import ./kept_occasion { kept_occasion }
import ./layout { Shell }

view ImportScreen() at "/courses/import" in Shell {
  var sheet = List<SheetRow>()
  var plan: Plan? = none

  // Each plan is a new request, and pressing Import again only repeats it.
  live occasion = kept_occasion()

  action open(files: List<File>) {
    restart if running

    file = files.first() else return
    @plan = none
    text = await Files.read_text(file)
      else fail calls.invalid("That file can't be read. Save it as “CSV UTF-8”, and try again.")
    @sheet = course_sheet.read(text) catch problem { fail calls.invalid(problem.message) }
    await make_plan()
  }

  fn make_plan() {
    rows = copy @sheet
    (found, unreadable) = (import_plan.readable_courses(rows), import_plan.unreadable_classes(rows))
    @plan = Plan(rows, await Server.imports.preview(found, unreadable: unreadable))
    @occasion.renew()
  }

  // Returns why the courses aren't there, or none if they are.
  fn add_all(ready: List<Course>) -> Text? {
    is_repeat = @occasion.is_unanswered
    await Server.imports.add_all(ready, _occasion: @occasion.value) catch refusal {
      @occasion.note(refusal)
      if refusal.kind is not :invalid { fail refusal }

      // Someone else has entered one of them since the plan was made.
      return "Nothing was imported. {refusal.message}"
    }

    // A repeat gets the first try's answer, however old that is.
    if is_repeat and (await Server.imports.preview(ready)).has(:ready) {
      return "Your earlier try was saved, but courses from it have since been deleted."
    }

    none
  }

  fn carry_out(shown: Plan) {
    trouble = await add_all(shown.ready)
    if trouble is none {
      toasts.show("Imported {shown.ready.size.with_noun("course", "courses")}.", kind: :success)
      if shown.count(:problem) == 0 { return router.push("/courses") }
    }

    await make_plan()
    if trouble is some(why) { fail calls.invalid("{why} The list is now up to date.") }
  }

  <title>"Import courses"</title>
  <header>
    <hgroup>
      <h1>"Import courses"</h1>
      <p>"You'll see what's in the file before anything is saved."</p>
    </hgroup>
    <button class="ghost" on.click={download_template()}>
      <Icon name={icons.download}/>"Download a template"
    </button>
  </header>
  <uploads.DropZone class="empty" on.files={open(value)}>
    <p>"Drop a CSV file here, with one course in each row."</p>
    <uploads.FileButton accept=".csv,text/csv" multiple={false} on.files={open(value)}>
      "Choose a file"
    </uploads.FileButton>
  </uploads.DropZone>
  if @plan is some(plan) {
    <div class="row">
      <p class="summary">
        "{plan.count(:ready)} ready, {plan.count(:skipped)} already entered, and {plan.count(:problem)} with a problem."
      </p>
      <button class="primary end" disabled={plan.ready.is_empty()} on.click={await carry_out(plan)}>
        "Import {plan.ready.size.with_noun("course", "courses")}"
      </button>
    </div>
    <PlanTable rows={plan.rows}/>
  } else {
    <ColumnGuide/>
  }
}

fn download_template() {
  headings: Text = "{course_sheet.headings().join(",")}\r\n"
  Files.download(Files.from_bytes("courses.csv", "text/csv", headings))
}

view PlanTable(rows: List<PlanRow>) {
  live columns = [
    column("code", "Code", cell_class: "wrap"),
    column("title", "Title", cell_class: "wrap"),
    column("term", "Term", sortable: false),
    column("status", "Status", filter: true),
    column("note", "Why", sortable: false, cell_class: "wrap"),
    column("number", "Row"),
  ]
  live table = data_table.table(rows, row => "{row.number}", @columns, default_sort: "status")

  <DataTable table={@table} label="Rows in the file">
    view cell(row, field) {
      if field == "status" {
        <span
          class="badge"
          class.success={row.status is :ready}
          class.danger={row.status is :problem}
        >
          {row.status.label}
        </span>
      } else {
        "{@table.cell_text(row, field)}"
      }
    }
  </DataTable>
}

view ColumnGuide() {
  <section>
    <h2>"What goes in each column"</h2>
    <dl class="facts">
      <dt>"code, title"</dt>
      <dd>"Each section needs its own code, such as BIO 301-2."</dd>
      <dt>"term"</dt>
      <dd>"A season and a year, such as Fall 2026."</dd>
      <dt>"instructor, email"</dt>
      <dd>"Whoever signs in with that address sees the report."</dd>
      <dt>"size"</dt>
      <dd>"{SizeBand.all.map(it => Text("{it.label} ({it.students})")).join(", ")}."</dd>
      <dt>"level"</dt>
      <dd>"Introductory, Intermediate, Advanced or Graduate."</dd>
      <dt>"compulsion"</dt>
      <dd>"Required or Elective."</dd>
      <dt>"overall_1 and on"</dt>
      <dd>
        "How many students gave each answer, from 1 (strongly disagree) to 5 (strongly agree), for overall, teaching, organization and feedback."
      </dd>
    </dl>
  </section>
}
