import server/account
import ./ratings { Tally }

// What a reader would tell apart in a code. There are few, so that two codes often agree.
table Sign | capital: Str | small: Str | in_pieces: Str {
  e        | "E"          | "e"        | "e"
  e_acute  | "É"          | "é"        | "e\u{301}"
  de       | "Д"          | "д"        | "д"
  zero     | "0"          | "0"        | "0"
  one      | "1"          | "1"        | "1"
  hyphen   | "-"          | "-"        | "-"
}

// What may come between two signs, in a code that's typed or pasted.
table Gap     | text: Str {
  nothing     | ""
  space       | " "
  tab         | "\t"
  no_break    | "\u{a0}"
  ideographic | "\u{3000}"
  zero_width  | "\u{200b}"
  soft_hyphen | "\u{ad}"
}

type Style = capital | small | in_pieces
data Typed { sign: Sign, style: Style, gap: Gap }
type TypedCode = List<Typed> where 1 <= it.size <= 6

fn spell(typed: [Typed]) -> Text {
  spellings = typed.map(it => match it.style {
    :capital => it.sign.capital + it.gap.text
    :small => it.gap.text + it.sign.small
    :in_pieces => it.sign.in_pieces + it.gap.text
  })

  spellings.join("")
}

fn key_of(code: Str, term: Term = Term { season: :fall, year: 2026 }) -> (Int, Text) {
  tally = Tally { ones: 1, twos: 0, threes: 0, fours: 0, fives: 0 }
  entered = Course {
    code,
    title: "Genetics",
    term,
    instructor: Instructor { name: "Ann", email: "ann@example.com" },
    profile: Profile { size: :small, level: :advanced, compulsion: :elective },
    ratings: Ratings { overall: tally, teaching: tally, organization: tally, feedback: tally },
  }

  entered.class_key()
}

test "a code is the same however it's spaced or capitalized" (typed: TypedCode) {
  expect key_of(spell(typed)) == key_of(typed.map(it => it.sign.capital).join(""))
}

test "two codes are only the same if they have the same signs" (a: TypedCode, b: TypedCode) {
  expect (key_of(spell(a)) == key_of(spell(b))) == (a.map(it => it.sign) == b.map(it => it.sign))
}

// The accounts library has its own test of what can be seen, which shares nothing with code_key. It
// passes the ordinary space and U+FFFC, which a browser leaves blank.
test "of all the characters, just those that can be seen make a new code" {
  set_time_limit(2m)
  plain = code_key("A1")
  var misjudged = List<Text>()
  for number in 0..=0x10ffff {
    added = Char.of(u32(number)) else continue
    code: Text = "A{added}1"
    is_seen = account.is_visible_name(code) and added is not ' ' | '\u{fffc}'
    if (code_key(code) != plain) != is_seen { misjudged.push(number.hex(4)) }
  }

  expect misjudged.join(" ") == ""
}

test "a pasted space doesn't make a new code" {
  expect key_of(each("BIO\u{a0}101", "BIO\t101", "BIO\u{200b}101", "\u{feff}bio101"))
    == key_of("BIO 101")
}

test "a section's letter, a digit or a hyphen makes a new code" {
  expect key_of(each("BIO 101A", "BIO 110", "BIO 0101", "BIO 1010", "BIO-101", "BÍO 101"))
    != key_of("BIO 101")
}
