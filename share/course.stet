// A course, as the research office enters it. A form shows the message that follows each `where`.
import email { Email }
import unicode
import ./ratings { Ratings }

pub table SizeBand | label: Str | students: Str {
  small            | "Small"    | "under 30 students"
  medium           | "Medium"   | "30 to 99 students"
  large            | "Large"    | "100 or more students"
}

pub table most_students(size: SizeBand) -> Int? {
  :small  => 29
  :medium => 99
  :large  => none
}

pub table Level | label: Str {
  introductory  | "Introductory"
  intermediate  | "Intermediate"
  advanced      | "Advanced"
  graduate      | "Graduate"
}

pub table Compulsion | label: Str {
  required           | "Required"
  elective           | "Elective"
}

// All that decides which courses are like one another.
pub data Profile { size: SizeBand, level: Level, compulsion: Compulsion }

pub fn Profile.label(self) -> Text { "{@size.label} · {@level.label} · {@compulsion.label}" }

// Names only what would change, as in "Small → Large, Elective → Required".
pub fn Profile.changes_to(self, other: Profile) -> Text {
  pairs = [
    (@size.label, other.size.label),
    (@level.label, other.level.label),
    (@compulsion.label, other.compulsion.label),
  ]
  pairs.filter(((was, now)) => was != now).map(((was, now)) => Text("{was} → {now}")).join(", ")
}

pub table Season | label: Str {
  winter         | "Winter"
  spring         | "Spring"
  summer         | "Summer"
  fall           | "Fall"
}

pub type Year = Int where 1000 <= it <= 9999, "Enter a year with four digits."
pub data Term { season: Season, year: Year }

pub fn Term.label(self) -> Text { "{@season.label} {@year}" }

// A later term has a larger number.
pub fn Term.number(self) -> Int { @year * Season.all.size + Int(@season) }

pub fn Term.with_number(number: Int) -> Term {
  Term { season: Season.all[number % Season.all.size], year: number / Season.all.size }
}

pub type Code = Text
  where not it.is_blank() and it.char_count() <= 30, "Enter a code of up to 30 characters."

pub type Title = Text
  where not it.is_blank() and it.char_count() <= 150, "Enter a title of up to 150 characters."

pub type PersonName = Text
  where not it.is_blank() and it.char_count() <= 100, "Enter a name of up to 100 characters."

pub type Address = Text
  where Email.read(it.trim()) is not none, "Enter an email address, such as ada@example.edu."

pub data Instructor { name: PersonName, email: Address }

// Two spellings of a name have the same key, just as two of a code do.
pub fn Instructor.name_key(self) -> Text { code_key(@name) }

pub data Course {
  code: Code,
  title: Title,
  term: Term,
  instructor: Instructor,
  profile: Profile,
  ratings: Ratings,
}

pub fn Course.class_label(self) -> Text { "{@code} · {@term.label()}" }

// Two spellings of one address have the same key. Only ASCII is folded, since Unicode's rules would
// let a look-alike address, such as one with a Kelvin sign, pass for someone else's.
pub fn address_key(address: Str) -> Text { address.trim().lower_ascii() }

// Only capitals and the spaces around it make no difference to an address.
pub proof fn keys_tell_addresses_apart(a: Str, b: Str) {
  claim (address_key(a) == address_key(b)) == a.trim().bytes.equals_no_case_ascii(b.trim())
}

// All that says which class a course is.
pub data Class { code: Code, term: Term }

// Two courses with the same key are one class that has been entered twice.
pub fn Class.key(self) -> (Int, Text) { (@term.number(), code_key(@code)) }
pub fn Course.class_key(self) -> (Int, Text) { Class { code: @code, term: @term }.key() }

// Spaces are left out, since people write both "BIO 101" and "bio101". So is whatever can't be
// seen, which comes along when a code is pasted.
fn code_key(code: Str) -> Text {
  visible = code.char_list().filter(c => not is_gap(c))
  unicode.name_key(Text.from_chars(visible))
}

// Unicode's own list of what's invisible leaves out the control characters, the Braille blank, and
// the marks that stand for a note or a picture.
fn is_gap(c: Char) -> Bool {
  c.is_space()
    or unicode.is_default_ignorable(c)
    or c is '\u{0}'..='\u{1f}' | '\u{7f}'..='\u{9f}' | '\u{2800}' | '\u{fff9}'..='\u{fffc}'
}

// Nothing but its term and its code says which class a course is, and no two terms are confused.
pub proof fn class_is_term_and_code(a: Course, b: Course) {
  claim (a.class_key() == b.class_key())
    == (a.term == b.term and code_key(a.code) == code_key(b.code))
}

// A space, or a character that Unicode lists as invisible, doesn't make a new code wherever it's
// put.
pub proof fn gaps_are_ignored(plain: Str, spaced: Str, front: [Char], gap: Char, back: [Char]) {
  require gap.is_space() or unicode.is_default_ignorable(gap)
  require plain.char_list() == front + back and spaced.char_list() == front + [gap] + back
  claim code_key(spaced) == code_key(plain)
}
