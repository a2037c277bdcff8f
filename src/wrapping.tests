// Long words in what people type, measured in a real browser.
import test_tabs { css }
import server/scenarios
import ./account { joined, signed_in }
import ./challenges { raised }
import ./courses { enter }
import ./fixtures { taught_by }
import ./main { play }

with scenarios, test_tabs

test "a title that's one long word hides neither the ruling form nor a column" {
  play(() => {
    var long = taught_by("ann", "BIO 301")
    long.title = "W".repeat(150)
    office = signed_in("admin")
    _ = raised(joined("ann"), enter(office, long))
    tab = office.open_tab("/challenges")
    tab.resize(1280, 800)
    expect not tab.bounding_box(css("h2 a")).overlaps(tab.bounding_box(css(".card form")))
    tab.click("All courses")
    headings = tab.bounding_boxes(css("th"))
    expect headings.size == 8 and headings.all(it => it.x >= 0.0 and it.x + it.width <= 1280.0)
  })
}
