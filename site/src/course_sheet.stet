// Reads courses from a spreadsheet that has been saved as CSV, with one course in each row.
import csv
import ../../share/course {
  Address, Class, Code, Compulsion, Course, Instructor, Level, PersonName, Profile, Season,
  SizeBand, Term, Title, Year,
}
import ../../share/ratings { Count, Question, Ratings, Tally }

pub const max_rows = 5_000

// Why a file or one of its rows can't be read, in words for whoever made it.
pub data Unreadable { message: Text }

pub type Reading = course(Course) | unreadable(Text)

// `number` is the row's number in a spreadsheet, where the headings are row 1.
pub data SheetRow { number: Int, code: Text, title: Text, term: Text, reading: Reading }

// Which class the row is about, if its code and its term can be read, whatever else can't.
pub fn SheetRow.class(self) -> Class? {
  Class { code: try Code.of(@code), term: try read_term(@term) }
}

pub fn headings() -> List<Text> {
  var names: List<Text> = [
    "code", "title", "term", "instructor", "email", "size", "level", "compulsion",
  ]
  for question in Question.all {
    for answer in 1..=5 { names.push("{question.name}_{answer}") }
  }

  names
}

// A row that can't be read doesn't stop the others, so that all the mistakes are found at once.
pub fn read(file: Str) -> List<SheetRow> fails Unreadable {
  read_rows(file) catch csv.ParseError(error) {
    fail Unreadable { message: "That file isn't valid CSV: {error}." }
  }
}

fn read_rows(file: Str) -> List<SheetRow> {
  // Only the headings are looked at, since tabs or semicolons in a cell could outvote them.
  separator = csv.guess_separator(file.trim().cut('\n').0.cut('\r').0)
  text = csv.repair(file, separator)
  var reader = csv.named_reader(text, separator), rows = List<SheetRow>()
  reader.rename_columns(name => name.trim().lower_ascii())
  if headings().first_where(name => not reader.names.has(name)) is some(missing) {
    fail Unreadable { message: "That file has no “{missing}” column. The template has them all." }
  }

  while reader.next() {
    if reader.row.all(it => it.is_blank()) { continue }
    if rows.size == max_rows {
      fail Unreadable {
        message: "That file has over {max_rows.with_commas()} courses. Split it into smaller ones.",
      }
    }

    rows.push(read_row(reader))
  }

  rows
}

fn read_row(row: csv.Reader) -> SheetRow {
  term = cell(row, "term")
  SheetRow {
    number: row.row_number,
    code: cell(row, "code"),
    title: cell(row, "title"),
    term: read_term(term)?.label() else term,
    reading: Reading.course(read_course(row)) catch why { Reading.unreadable(why.message) },
  }
}

fn read_course(row: csv.Reader) -> Course {
  Course {
    code: parse(row, "code", "up to 30 characters", it => Code.of(it)),
    title: parse(row, "title", "up to 150 characters", it => Title.of(it)),
    term: parse(row, "term", "a season and a year, such as Fall 2026", it => read_term(it)),
    instructor: Instructor {
      name: parse(row, "instructor", "a name of up to 100 characters", it => PersonName.of(it)),
      email: parse(row, "email", "an email address", it => Address.of(it)),
    },
    profile: read_profile(row),
    ratings: Ratings {
      overall: read_tally(row, :overall),
      teaching: read_tally(row, :teaching),
      organization: read_tally(row, :organization),
      feedback: read_tally(row, :feedback),
    },
  }
}

fn read_term(text: Str) -> Term? {
  words = text.lower_ascii().replace("autumn", "fall")
  (season, some(year)) = words.cut(' ') else return none
  Term { season: try Season.from_name(season), year: try Year.of(try year.trim().to_int()) }
}

fn read_profile(row: csv.Reader) -> Profile {
  levels = "introductory, intermediate, advanced or graduate"
  Profile {
    size: parse(row, "size", "small, medium or large", it => SizeBand.from_name(it.lower_ascii())),
    level: parse(row, "level", levels, it => Level.from_name(it.lower_ascii())),
    compulsion: parse(
      row,
      "compulsion",
      "required or elective",
      it => Compulsion.from_name(it.lower_ascii()),
    ),
  }
}

fn read_tally(row: csv.Reader, question: Question) -> Tally {
  counts = [1, 2, 3, 4, 5].map(answer => {
    parse(row, "{question.name}_{answer}", "a number of students", it => Count.of(try it.to_int()))
  })

  if counts.all(it => it == 0) {
    fail Unreadable { message: "Nobody answered the {question.name} question." }
  }

  Tally { ones: counts[0], twos: counts[1], threes: counts[2], fours: counts[3], fives: counts[4] }
}

fn cell(row: csv.Reader, column: Str) -> Text {
  (row.get(column) else panic("the headings have been checked")).trim()
}

// `wanted` describes what `convert` accepts.
fn parse<T: Owned>(row: csv.Reader, column: Str, wanted: Str, convert: fn(Text) -> T?) -> T {
  text = cell(row, column)
  found: Text = if text.is_empty() { "is empty" } else { "has “{text}”" }
  convert(text) else fail Unreadable { message: "The {column} column {found}, and needs {wanted}." }
}
