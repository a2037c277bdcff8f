// The research office discards a term's unreleased courses, as when it has imported the wrong file.
import calls { Seen }
import fields
import extra/data_table { Query }
import extra/text_order
import server/backend { Staff, Tx }
import ../share/course { Course, Term }
import ./confirming
import ./records { Record }
import ./state { State }

// What an analyst confirms. The fingerprint stands for the courses themselves, on every page.
pub data Confirmation { count: Int, fingerprint: Text }

// `own` is how many of the term's unreleased courses will stay, because the analyst teaches them.
pub data Plan { confirmation: Confirmation, own: Int }

export query plan(staff: Staff, db: State, term: Term) -> Plan {
  due = db.courses_to_discard(staff, staff.id, term)
  Plan { confirmation: confirmation(due), own: db.unreleased_in(staff, term).size - due.size }
}

pub data Listing { id: Text, code: Text, title: Text, instructor: Text }

pub Listing is fields.Fields

// `confirmation` is of the whole list that these rows are from.
pub data Page { rows: List<Listing>, confirmation: Confirmation }

// The courses that would go. They're in the order of their codes, so the query only picks a page.
export query list(staff: Staff, db: State, term: Term, query: Query) -> Page {
  due = db.courses_to_discard(staff, staff.id, term)
  var listings = due.map(((id, record)) => listing(id, record.course))
  text_order.sort_by(edit listings, it => it.code)
  Page { rows: query.page_of(listings).rows, confirmation: confirmation(due) }
}

fn listing(id: Str, entered: Course) -> Listing {
  Listing { id, code: entered.code, title: entered.title, instructor: entered.instructor.name }
}

// Returns how many courses were discarded.
export mutation discard(
  staff: Staff,
  edit db: State,
  edit tx: Tx,
  term: Term,
  confirmed: Seen<Confirmation>,
  known: Confirmation?,
) -> Int {
  // Only the term's unreleased courses go. They're the ones that were confirmed, and it says how
  // many.
  spec caller = (old db).saved_address(old tx.user_id)
  claim if succeeds { db.has_discarded(old db, term, caller) }
  claim if succeeds {
    gone = (old db).saved_courses().filter(entry => (old db).is_discardable(entry.0, term, caller))
    result == gone.size and confirmed.value == confirmation(gone)
  }

  due = db.courses_to_discard(staff, tx.user_id, term)
  confirming.check(
    confirmed,
    known,
    confirmation(due),
    message: "The unreleased courses in {term.label()} have changed, so this discarded nothing. Look again.",
  )
  db.discard_unreleased(staff, tx, term)
  due.size
}

fn confirmation(due: [(Text, Record)]) -> Confirmation {
  Confirmation {
    count: due.size,
    fingerprint: confirming.fingerprint(due, record => :new(record.course)),
  }
}
