// The research office's list of every course. A university has thousands, so it's sent in pages.
import fields
import text_search
import extra/data_table { Query, ServerPage }
import extra/text_order
import server/backend { Staff }
import ../share/course { Compulsion, Level, SizeBand }
import ../share/grouping { Breadth }
import ./census
import ./records { Record }
import ./state { State }

pub data Listing {
  id: Text,
  code: Text,
  title: Text,
  term: Text,
  term_number: Int,
  is_released: Bool,
  instructor: Text,
  email: Text,
  size: SizeBand,
  level: Level,
  compulsion: Compulsion,
  overall: Int,
  breadth: Breadth?,
}

pub Listing is fields.Fields

// How many of all the courses have each kind of comparison.
pub data Coverage { exact: Int, widened: Int, without_standing: Int }

// `terms` has each term that has a course, with the latest first.
pub data Catalog { page: ServerPage<Listing>, coverage: Coverage, terms: List<Text> }

export query list(staff: Staff, db: State, query: Query) -> Catalog {
  var listings = list_all(staff, db)
  (coverage, terms) = (coverage_of(listings), terms_of(listings))
  narrow(edit listings, query)
  sort(edit listings, query.order("-term"))
  Catalog { page: query.page_of(listings), coverage, terms }
}

fn list_all(staff: Staff, db: State) -> List<Listing> {
  records = db.all_courses(staff)
  breadths = census.breadths(records, db.all_released(staff))
  List.filled_by(records.size, at => {
    (id, record) = records[at]
    listing(id, record, db.is_released(id), breadths[at])
  })
}

fn listing(id: Str, record: Record, is_released: Bool, breadth: Breadth?) -> Listing {
  entered = record.course
  Listing {
    id,
    code: entered.code,
    title: entered.title,
    term: entered.term.label(),
    term_number: entered.term.number(),
    is_released,
    instructor: entered.instructor.name,
    email: record.owner,
    size: entered.profile.size,
    level: entered.profile.level,
    compulsion: entered.profile.compulsion,
    overall: entered.ratings.overall.score(),
    breadth,
  }
}

fn coverage_of(listings: [Listing]) -> Coverage {
  exact = listings.count(it => it.breadth == :exact)
  without_standing = listings.count(it => it.breadth is none)
  Coverage { exact, widened: listings.size - exact - without_standing, without_standing }
}

fn terms_of(listings: [Listing]) -> List<Text> {
  terms = Set.of(listings.map(it => (-it.term_number, it.term)))
  terms.keys().sorted().map(((_, label)) => label)
}

fn narrow(edit listings: List<Listing>, query: Query) {
  for word in query.search_words() {
    listings.retain(
      it => text_search.contains("{it.code} {it.title} {it.instructor} {it.email}", word)
    )
  }

  keep_checked(edit listings, query.filter_values("term"), it => it.term)
  keep_checked(edit listings, query.filter_values("size"), it => it.size.name)
  keep_checked(edit listings, query.filter_values("level"), it => it.level.name)
  keep_checked(edit listings, query.filter_values("compulsion"), it => it.compulsion.name)
  keep_checked(edit listings, query.filter_values("breadth"), it => it.breadth?.name else "none")
}

// A filter that has nothing checked lets every course through.
fn keep_checked(edit listings: List<Listing>, checked: [Text], value_of: fn(Listing) -> Text) {
  if not checked.is_empty() { listings.retain(it => checked.has(value_of(it))) }
}

// Courses that tie are in the order of their codes, whichever way the column is sorted.
fn sort(edit listings: List<Listing>, order: data_table.Sort) {
  text_order.sort_by(edit listings, it => it.code)
  if order.is_descending { listings.reverse() }
  match order.field {
    "term" => listings.sort_by(it => it.term_number)
    "instructor" => text_order.sort_by(edit listings, it => it.instructor)
    "size" => listings.sort_by(it => Int(it.size))
    "level" => listings.sort_by(it => Int(it.level))
    "compulsion" => listings.sort_by(it => Int(it.compulsion))
    "overall" => listings.sort_by(it => it.overall)
    else => return
  }

  if order.is_descending { listings.reverse() }
}
