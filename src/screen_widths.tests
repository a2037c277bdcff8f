// Long words in what people type, measured in a real browser.
import test_tabs { BrowserTab, css }
import server/scenarios { start }
import ../share/course { Course }
import ./challenges
import ./main { play }
import ./helpers/challenging { raised }
import ./helpers/fixtures { taught_by }
import ./helpers/importing { choose_rows, row_for }
import ./helpers/office_work { enter_and_release, enter_unreleased, release_term }
import ./helpers/users { joined, signed_in }

with scenarios, test_tabs

test "a title that's one long word hides neither the ruling form nor a column" {
  play(() => {
    var long = taught_by("ann", "BIO 301")
    long.title = "W".repeat(150)
    office = signed_in("admin")
    _ = raised(joined("ann"), enter_and_release(office, long))
    tab = office.open_tab("/challenges")
    tab.resize(1280, 800)
    expect not tab.bounding_box(css("h2 a")).overlaps(tab.bounding_box(css(".card form")))
    tab.click("All courses")
    headings = tab.bounding_boxes(css("th"))
    expect headings.size == 8 and headings.all(it => it.x >= 0.0 and it.x + it.width <= 1280.0)
  })
}

// The screen's name, if anything on it is wider than its box in a window or on a phone.
fn spill(tab: BrowserTab, screen: Str) -> List<Text> {
  [1280, 390].filter_map(width => {
    tab.resize(width, 800)

    // A table reaches into the margins by design, so it's measured against the box that scrolls it.
    boxes = css("html, main, .card, .stack:not(:has(table)), hgroup, dd, :has(> table)")
    if tab.overflows_horizontally(boxes) { Text("{screen} at {width}") } else { none }
  })
}

test "the longest word that fits a field wraps on every screen" {
  set_time_limit(2m)
  play(() => {
    var long = Course { ..taught_by("ann", "W".repeat(30)), title: "W".repeat(150) }
    long.instructor.name = "W".repeat(100)
    reason = "W".repeat(1000)
    start(["ADMIN_EMAIL=rae@example.com", "ADMIN_NAME={long.instructor.name}"])
    (office, ann) = (signed_in("admin"), joined("ann"))
    id = enter_unreleased(office, long)
    release_term(signed_in("rae"))
    _ = enter_unreleased(office, taught_by("bo", "ART 310"))
    _ = enter_unreleased(office, Course { ..long, code: "M".repeat(30) })
    signed_in("rae")
      .send(Server.challenges.rule(id, raised(ann, id, reason: reason), :rejected, reason))
    _ = raised(ann, id, reason: reason)

    var spills = spill(ann.open_tab("/"), "mine")
    tab = office.open_tab("/")
    for (screen, address) in [
      ("report", "/reports/{id}"),
      ("edit", "/courses/{id}/edit"),
      ("courses", "/courses"),
      ("waiting", "/challenges"),
      ("decided", "/challenges?show=decided"),
      ("people", "/people"),
      ("terms", "/terms"),
      ("release", "/terms/2026/fall"),
      ("discard", "/terms/2026/fall/discard"),
    ] {
      tab.visit(address)
      expect tab.screen().contains("WWWW")
      spills.append(spill(tab, screen))
    }

    tab.visit("/courses/import")
    choose_rows(tab, [row_for("ann", long.code).replace("Topics in {long.code}", long.title)])
    expect tab.is_visible(long.title)
    expect spills + spill(tab, "import") == []
  })
}

test "the office's links and the account menu fit side by side at any width from 390 up" {
  set_time_limit(2m)
  play(() => {
    start(["ADMIN_EMAIL=rae@example.com", "ADMIN_NAME={"W".repeat(100)}"])
    office = signed_in("rae")
    id = enter_and_release(office, taught_by("ann", "BIO 301"))
    _ = raised(joined("ann"), id)
    _ = enter_unreleased(office, taught_by("ann", "BIO 302"))
    tab = office.open_tab("/terms")

    // These include both sides of each width at which the bar changes.
    for width in [390, 600, 768, 769, 820, 896, 897, 1024, 1025, 1184, 1185, 1280, 1920] {
      tab.resize(width, 800)
      boxes = tab.bounding_boxes(css(".brand, .shell > header nav a, [aria-label='Account menu']"))
      expect boxes.size == 7 and boxes[0].height < 30.0  // The site's name is on one line.
      for i, box in boxes {
        expect box.x >= 0.0 and box.x + box.width <= F64(width)
        expect not boxes[..i].any(it => it.overlaps(box))
      }

      expect not tab.overflows_horizontally(css("html, .shell > header nav a, td, :has(> table)"))
    }
  })
}
