// A release's confirmation warns of an address that has more than one name.
import test_tabs { BrowserTab, css }
import server/scenarios { wait }
import ../share/course { Course, Instructor, Term }
import ./courses { correct, enter_unreleased }
import ./fixtures { fall, taught_by }
import ./main { play }
import ./sample { Sample, all_courses, id_of, set_up, winter }

with scenarios, test_tabs

fn course_under(name: Str, email: Str, code: Str, term: Term) -> Course {
  Course { ..taught_by("ada", code, term: term), instructor: Instructor { name, email } }
}

// Each row's address, name and courses, once the page has had any news.
fn warned(tab: BrowserTab) -> List<Text> {
  wait(15s)
  tab.texts(css(".shared-addresses tbody td"))
}

test "Fall's confirmation warns of Henrik's course under Ada's address, until it's corrected" {
  play(() => {
    Sample { office, tab, .. } = set_up()
    tab.click("Release Fall 2026")
    expect warned(tab).is_empty() and not tab.screen().contains("more than one name")
    id = enter_unreleased(office, course_under("Henrik Lund", "Ada@example.com", "BIO 601", fall))
    expect warned(tab) == [
      "ada@example.com", "Ada Okafor", "BIO 101, BIO 260, BIO 340, BIO 501",
      "ada@example.com", "Henrik Lund", "BIO 601",
    ]
    expect tab.has_text(css("main"), "1 address has more than one name.")
    expect tab.attribute("BIO 601", "href") == "/reports/{id}"
    expect tab.attribute("BIO 260", "href") == "/reports/{id_of(office, "BIO 260", fall)}"
    match each(0..3) {
      0 => correct(office, id, it => { it.instructor.email = "henrik@example.com" })
      1 => correct(office, id, it => { it.instructor.name = "ada  OKAFOR" })
      else => {
        tab.reload()
        tab.click("Confirm and release")
        expect all_courses(office).count(it => it.is_released) == 68
      }
    }

    expect warned(tab).is_empty()
  })
}

test "a name from another term counts, and only this term's courses are listed" {
  play(() => {
    Sample { office, tab, .. } = set_up()
    _ = enter_unreleased(office, course_under("Henrik Lund", "Ada@example.com", "BIO 601", winter))
    tab.visit("/terms/2027/winter")
    expect warned(tab) == [
      "ada@example.com", "Ada Okafor", "None in this term",
      "ada@example.com", "Henrik Lund", "BIO 601",
    ]
  })
}
