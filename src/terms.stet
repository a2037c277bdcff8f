// The research office releases a term's results.
import calls { Seen }
import fields
import server/backend { Staff, Tx }
import server/rules
import ../share/course { Course, SizeBand, Term, address_key, most_students }
import ../share/occasion { Occasion }
import ../share/ratings { Question }
import ./account
import ./census
import ./confirming
import ./records { Release, Waiting }
import ./release_mail
import ./shared_addresses { Holder }
import ./state { State, database }

// How many of a term's courses are waiting.
pub data Backlog { new: Int = 0, changed: Int = 0, deleted: Int = 0 }

fn Backlog.add(edit self, waiting: Waiting) {
  match waiting {
    :new(_) => @new += 1
    :changed(_) => @changed += 1
    :deleted(_) => @deleted += 1
  }
}

// A term may have released courses and no date, if an earlier build saved them.
pub data Listing {
  term: Term,
  has_released_courses: Bool = false,
  released_at: Moment? = none,
  analyst: Text = "",
  backlog: Backlog = Backlog {},
}

pub Listing is fields.Fields

// Each term that has a course or has been released, with the latest first.
export query list(staff: Staff, db: State) -> List<Listing> {
  var listings = Map<Term, Listing>()
  for (_, counted) in db.all_released(staff) {
    listings.get_or_insert(counted.term, Listing { term: counted.term }).has_released_courses = true
  }

  for (_, waiting) in db.waiting(staff) {
    listings.get_or_insert(waiting.term(), Listing { term: waiting.term() }).backlog.add(waiting)
  }

  for (number, last) in db.all_releases(staff) {
    term = Term.with_number(number)
    edit listing = listings.get_or_insert(term, Listing { term })
    listing.released_at = last.at
    listing.analyst = account.name_of(db.names, last.analyst_id)
  }

  listings.values().sorted_by(it => -it.term.number())
}

// What an analyst confirms. The fingerprint stands for the waiting courses themselves.
pub data Confirmation { backlog: Backlog, mailed: Int, without_standing: Int, fingerprint: Text }

// A course that has more answers to a question than its size allows. `answers` is the most.
pub data TooManyAnswers { id: Text, code: Text, size: SizeBand, answers: Int }

pub TooManyAnswers is fields.Fields

// `warnings` is the warning about sizes, and `holders` is the one about addresses.
pub data Plan { confirmation: Confirmation, warnings: List<TooManyAnswers>, holders: List<Holder> }

export query plan(staff: Staff, db: State, term: Term) -> Plan {
  Plan {
    confirmation: confirmation(staff, db, term, waiting_in(staff, db, term)),
    warnings: db.courses_in(staff, term)
      .filter_map(((id, record)) => too_many_answers(id, record.course)),
    holders: shared_addresses.holders(db.all_courses(staff), term),
  }
}

fn too_many_answers(id: Str, entered: Course) -> TooManyAnswers? {
  size = entered.profile.size
  answers = try Question.all.map(it => entered.ratings.tally(it).answers()).max()
  if answers <= try most_students(size) { return none }
  TooManyAnswers { id, code: entered.code, size, answers }
}

export mutation release(
  staff: Staff,
  edit db: State,
  edit tx: Tx,
  term: Term,
  confirmed: Seen<Confirmation>,
  known: Confirmation?,
  _occasion: Occasion = "",
) {
  due = waiting_in(staff, db, term)
  confirming.check(
    confirmed,
    known,
    confirmation(staff, db, term, due),
    message: "What's waiting in {term.label()} has changed, so this released nothing. Look again.",
  )
  db.release_term(staff, tx, term)
  for address in to_mail(due) { release_mail.queue(edit tx, address, term) }
}

// The instructors of the courses that haven't been released before.
fn to_mail(due: [(Text, Waiting)]) -> Set<Text> {
  Set.of(due.filter_map(((_, waiting)) => {
    :new(entered) = waiting else return none
    address_key(entered.instructor.email)
  }))
}

fn waiting_in(staff: Staff, db: State, term: Term) -> List<(Text, Waiting)> {
  db.waiting(staff).filter(((_, waiting)) => waiting.term() == term)
}

fn confirmation(staff: Staff, db: State, term: Term, due: [(Text, Waiting)]) -> Confirmation {
  var backlog = Backlog {}
  for (_, waiting) in due { backlog.add(waiting) }

  // With none of this term's rows released, each of its courses gets what a release would give it.
  earlier = db.all_released(staff).filter(((_, it)) => it.term.number() < term.number())
  without_standing = census.breadths(db.courses_in(staff, term), earlier).count(it => it is none)
  Confirmation {
    backlog,
    mailed: to_mail(due).size,
    without_standing,
    fingerprint: confirming.fingerprint(due, waiting => waiting),
  }
}

// This has to run before the server takes any request.
pub fn release_earlier_courses() {
  if database.state().holds_back_courses { return }
  database.change(rules.no_caller(), (db, _) => db.release_earlier_courses())
}
