// The research office's list of every course.
import icons { Icon }
import extra/data_table { Column, DataTable, FilterOption, Query, column }
import ../../share/course { Compulsion, Level, SizeBand }
import ../../share/grouping { Breadth, outcome_label }
import ../../share/ratings { score_text }
import ../../src/catalog { Coverage, Listing }
import ./layout { Shell }

view CatalogScreen(
  edit search: Text = "",
  edit filter: Text = "",
  edit sort: Text = "",
  edit page: Int = 1,
  edit page_size: Int = 25,
) at "/courses" in Shell {
  live found = await Server.catalog.list(Query {
    search: @search,
    filter: @filter,
    sort: @sort,
    page: @page,
    page_size: @page_size,
  })

  live query = Query {
    search: @search,
    filter: @filter,
    sort: @sort,
    page: @page,
    page_size: @page_size,
  }

  live table = data_table.table(
    @found.page.rows,
    listing => listing.id,
    columns(@found.terms),
    @query,
    default_sort: "-term",
    server_total: @found.page.total,
    is_loading: @found.page.query != @query,
    on.query: (@search, @filter, @sort, @page, @page_size) = value.parts(),
  )

  <title>"All courses"</title>
  <header>
    <h1>"All courses"</h1>
    <div class="row">
      <a class="button" href="/courses/import"><Icon name={icons.upload}/>"Import a file"</a>
      <a class="button primary" href="/courses/new"><Icon name={icons.plus}/>"Enter a course"</a>
    </div>
  </header>
  <CoverageStats coverage={@found.coverage}/>
  <DataTable table={@table} label="Courses" empty="No courses have been entered yet.">
    view cell(listing, field) { <Cell listing={listing} field={field}/> }
  </DataTable>
}

view CoverageStats(coverage: Coverage) {
  Coverage { exact, widened, without_standing } = coverage

  <dl class="stats">
    <div><dt>"Courses"</dt><dd>{(exact + widened + without_standing).with_commas()}</dd></div>
    <div><dt>"Matched exactly"</dt><dd>{exact.with_commas()}</dd></div>
    <div><dt>"Widened"</dt><dd>{widened.with_commas()}</dd></div>
    <div><dt>"Without a standing"</dt><dd>{without_standing.with_commas()}</dd></div>
  </dl>
}

fn columns(terms: [Text]) -> List<Column> {
  outcomes = Breadth.all.map(it => option(it.name, outcome_label(it)))
    + [option("none", outcome_label(none))]
  [
    column("code", "Course", cell_class: "wrap"),
    column("instructor", "Instructor", cell_class: "wrap"),
    column("term", "Term", options: terms.map(it => option(it, it))),
    column("size", "Size", options: SizeBand.all.map(it => option(it.name, it.label))),
    column("level", "Level", options: Level.all.map(it => option(it.name, it.label))),
    column(
      "compulsion",
      "Compulsion",
      options: Compulsion.all.map(it => option(it.name, it.label)),
    ),
    column("breadth", "Comparison", sortable: false, options: outcomes),
    column("overall", "Overall", numeric: true),
  ]
}

fn option(value: Str, label: Str) -> FilterOption { FilterOption { value, label } }

view Cell(listing: Listing, field: Str) {
  match field {
    "code" => {
      <div class="two-lines">
        <a class="row-link" href="/reports/{listing.id}">{listing.title}</a>
        <small class="muted">{listing.code}</small>
      </div>
    }
    "instructor" => "{listing.instructor}"
    "term" => {
      <div class="two-lines">
        "{listing.term}"
        if not listing.is_released { <span class="badge warning">"Not released"</span> }
      </div>
    }
    "size" => "{listing.size.label}"
    "level" => "{listing.level.label}"
    "compulsion" => "{listing.compulsion.label}"
    "breadth" => {
      <span
        class="status"
        class.success={listing.breadth == :exact}
        class.warning={listing.breadth is some(:any_level | :any_level_or_size)}
      >
        {outcome_label(listing.breadth)}
      </span>
    }
    else => "{score_text(listing.overall)}"
  }
}
