// Where an analyst confirms which of a term's unreleased courses will go, and discards them.
import icons { Icon }
import router
import extra/data_table { column }
import widgets/toasts
import ../../share/course { Season, Term, Year }
import ../../src/discards
import ./discard_list { discard_list }
import ./layout { Shell }

view DiscardScreen(year: Year, season: Season) at "/terms/{year}/{season}/discard" in Shell {
  live term = Term { season, year }
  live plan = await Server.discards.plan(Term { season, year })
  live list = discard_list(@term, @plan.confirmation)
  live columns = [
    column("code", "Code", sortable: false, cell_class: "wrap"),
    column("title", "Title", sortable: false, cell_class: "wrap"),
    column("instructor", "Instructor", sortable: false, cell_class: "wrap"),
  ]
  live table = data_table.table(
    @list.rows,
    listing => listing.id,
    @columns,
    @list.query,
    server_total: @list.count,
    on.query: @list.turn_to(value),
  )

  fn discard() {
    count = await @list.discard()
    toasts.show("Discarded {courses(count)} from {@term.label()}.", kind: :success)
    router.replace("/terms")
  }

  <title>"Discard from {@term.label()}"</title>
  <h1>"Discard from {@term.label()}"</h1>
  if @plan.confirmation.count == 0 {
    <div class="empty">
      if @plan.own > 0 {
        <p>
          "You teach every unreleased course in {@term.label()}, so another analyst has to do that."
        </p>
      } else {
        <p>"{@term.label()} has no unreleased courses, so there's nothing to discard."</p>
      }
      <a class="button" href="/terms">"Go to the terms"</a>
    </div>
  } else {
    <p class="alert danger">
      "This deletes the {courses(@list.count)} below, and can't be undone. Nothing is released, and released courses stay."
    </p>
    if @list.is_behind {
      <p class="alert warning" role="status">
        "The list is out of date. Nothing can be discarded until it has loaded again."
      </p>
    }
    if @plan.own > 0 {
      <p class="alert warning">
        "The {courses(@plan.own)} that you teach will stay, for another analyst to discard."
      </p>
    }

    <div class="row">
      <button class="danger" disabled={@list.rows is none} on.click={await discard()}>
        <Icon name={icons.trash_2}/>"Discard for good"
      </button>
      <a class="button" href="/terms">"Cancel"</a>
    </div>
    <data_table.Table table={@table} label="Courses to discard"/>
    <data_table.Footer table={@table}/>
  }
}

fn courses(count: Int) -> Text { count.with_noun("unreleased course", "unreleased courses") }
