// A release's confirmation warns of an address that has more than one name.
import test_tabs { BrowserTab, css }
import server/scenarios { wait }
import ../share/course { Course, Instructor }
import ./main { play }
import ./helpers/fixtures { fall, spring, taught_by, winter }
import ./helpers/office_work { all_courses, correct, course_id, enter_unreleased, release_term }
import ./helpers/sample { Sample, sample_with_spring_released }
import ./helpers/users { signed_in }

with scenarios, test_tabs

fn course_under(name: Str, email: Str, code: Str, term: Term) -> Course {
  Course { ..taught_by("ada", code, term: term), instructor: Instructor { name, email } }
}

// Each row's address, name and courses, once the page has had any news.
fn warned(tab: BrowserTab) -> List<Text> {
  wait(15s)
  tab.texts(css(".shared-addresses tbody td"))
}

test "Fall's confirmation warns of Henrik's course under Ada's address, until it's corrected" {
  play(() => {
    Sample { office, tab, .. } = sample_with_spring_released()
    tab.click("Release Fall 2026")
    expect warned(tab).is_empty() and not tab.screen().contains("more than one name")
    id = enter_unreleased(office, course_under("Henrik Lund", "Ada@example.com", "BIO 601", fall))
    expect warned(tab) == [
      "ada@example.com", "Ada Okafor", "BIO 101, BIO 260, BIO 340, BIO 501",
      "ada@example.com", "Henrik Lund", "BIO 601",
    ]
    expect tab.has_text(css("main"), "1 address has more than one name.")
    expect tab.attribute(css(".shared-addresses a", text: "BIO 601"), "href") == "/reports/{id}"
    expect tab.attribute(css(".shared-addresses a", text: "BIO 260"), "href")
      == "/reports/{course_id(office, "BIO 260", fall)}"
    match each(0..3) {
      0 => correct(office, id, it => { it.instructor.email = "henrik@example.com" })
      1 => correct(office, id, it => { it.instructor.name = "ada  OKAFOR" })
      else => {
        tab.reload()
        tab.click("Confirm and release")
        expect all_courses(office).count(it => it.is_released) == 68
      }
    }

    expect warned(tab).is_empty()
  })
}

test "a name from another term counts, and only this term's courses are listed" {
  play(() => {
    Sample { office, tab, .. } = sample_with_spring_released()
    _ = enter_unreleased(office, course_under("Henrik Lund", "Ada@example.com", "BIO 601", winter))
    tab.visit("/terms/2027/winter")
    expect warned(tab) == [
      "ada@example.com", "Ada Okafor", "None in this term",
      "ada@example.com", "Henrik Lund", "BIO 601",
    ]
  })
}

// ## Any mix of names, addresses and terms

// `person` is the same for the spellings of one name.
table Name | typed: Str        | person: Int {
  ada      | "Ada Okafor"      | 0
  shouted  | " ADA  OKAFOR"    | 0
  joined   | "adaokafor"       | 0
  pasted   | "Ada\u{a0}Okafor" | 0
  initial  | "A. Okafor"       | 1
  zoe      | "Zoë Ng"          | 2
  capitals | "ZOË NG"          | 2
  plain    | "Zoe Ng"          | 3
}

table Mailbox | typed: Str         | address: Str {
  ada         | "ada@example.com"  | "ada@example.com"
  capitals    | " ADA@Example.com" | "ada@example.com"
  zoe         | "zoe@example.com"  | "zoe@example.com"
}

data Row { name: Name, mailbox: Mailbox, is_fall: Bool }
type Rows = List<Row> where it.size <= 8

test "each address in a term is warned of just if it has two names, with all its courses there" (
  earlier: Rows,
  later: Rows,
) {
  set_time_limit(2m)
  play(() => {
    office = signed_in("admin")
    rows = earlier + later + [Row { name: :ada, mailbox: :ada, is_fall: true }]
    for i, row in rows {
      term = if row.is_fall { fall } else { spring }
      _ = enter_unreleased(office, course_under(row.name.typed, row.mailbox.typed, "C{i}", term))
      if i + 1 == earlier.size { release_term(office, term: term) }
    }

    // Both of these have an address, a person, and the codes of their courses in Fall.
    var expected = Map<(Text, Int), List<Text>>()
    for i, row in rows {
      same_address = rows.filter(it => it.mailbox.address == row.mailbox.address)
      if same_address.any(it => it.is_fall)
          and same_address.any(it => it.name.person != row.name.person) {
        edit codes = expected.get_or_insert((row.mailbox.address, row.name.person), [])
        if row.is_fall { codes.push("C{i}") }
      }
    }

    shown = warned(office.open_tab("/terms/2026/fall")).chunks(3).map(cells => {
      name = Name.all.first_where(
        it => it.typed.replace("\u{a0}", " ").words().list()
          == cells[1].replace("\u{a0}", " ").words().list()
      )
      (Text(cells[0]), name?.person else panic("it was never entered"), Text(cells[2]))
    })

    expect shown.sorted()
      == expected
        .map(((address, person), codes) => {
          (
            address,
            person,
            if codes.is_empty() { Text("None in this term") } else { codes.join(", ") },
          )
        })
        .sorted()
  })
}
