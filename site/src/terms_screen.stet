// The research office's list of terms, and what's waiting in each.
import locale
import extra/data_table { Column, column }
import ../../share/course { Term }
import ../../src/release_mail
import ../../src/terms { Backlog, Listing }
import ./layout { Shell }
import ./unsent_mail { UnsentMail }

view TermsScreen() at "/terms" in Shell {
  live listings = await Server.terms.list()
  live unsent = await Server.release_mail.unsent()
  live columns = [
    column("term", "Term", has_data: false),
    column("last_release", "Last released", cell_class: "wrap", has_data: false),
    column("backlog.new", "Waiting: new", sortable: false),
    column("backlog.changed", "Waiting: changed", sortable: false),
    column("backlog.deleted", "Waiting: deleted", sortable: false),
    Column { ..data_table.actions_column("Actions"), width: 200 },
  ]
  live table = data_table.table(@listings, listing => listing.term.label(), @columns)

  <title>"Terms"</title>
  <hgroup>
    <h1>"Terms"</h1>
    <p>
      "Instructors see a course once its term is released. Later changes and deletions wait for the next release to reach other courses' groups. The counts are only of what's waiting."
    </p>
  </hgroup>
  if not @unsent.is_empty() {
    <p class="alert warning">
      "{@unsent.size.with_noun("release mail hasn't", "release mails haven't")} been sent. See “Not mailed”, below."
    </p>
  }
  <data_table.Table
    table={@table}
    label="Terms"
    class="terms"
    empty="No courses have been entered yet."
  >
    view cell(listing, field) {
      term = listing.term
      match field {
        "term" => <strong>{term.label()}</strong>
        "last_release" => <LastRelease listing={listing}/>
        "actions" => <Actions term={term} backlog={listing.backlog}/>
        else => "{@table.cell_text(listing, field)}"
      }
    }
  </data_table.Table>
  <data_table.Footer table={@table}/>
  if not @unsent.is_empty() { <UnsentMail rows={@unsent}/> }
}

view Actions(term: Term, backlog: Backlog) {
  if backlog.new > 0 {
    <a
      class="button small ghost danger"
      href="/terms/{term.year}/{term.season.name}/discard"
      aria-label="Discard from {term.label()}"
    >
      "Discard…"
    </a>
  }
  if backlog != Backlog {} {
    <a
      class="button small"
      href="/terms/{term.year}/{term.season.name}"
      aria-label="Release {term.label()}"
    >
      "Release…"
    </a>
  }
}

view LastRelease(listing: Listing) {
  if listing.released_at is some(at) {
    "{locale.moment_date(at)} by {listing.analyst}"
  } else if listing.has_released_courses {
    <span class="muted">"Before releases were recorded"</span>
  } else {
    <span class="muted">"Never"</span>
  }
}
