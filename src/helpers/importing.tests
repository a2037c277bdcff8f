// Chooses files on the import's screen.
import test_tabs { BrowserTab, css }

// The row for the course that `taught_by` gives.
pub fn row_for(name: Str, code: Str) -> Text {
  "{code},Topics in {code},Fall 2026,Dr. {name},{name}@example.com,small,advanced,elective{",0,0,0,100,0".repeat(4)}"
}

// Adds these rows to the template, and chooses that file.
pub fn choose_rows(tab: BrowserTab, rows: [Text]) {
  tab.click("Download a template")
  tab.add_file("fall.csv", "text/csv", tab.downloads()[0].text() + rows.join("\r\n"))
  tab.type(css("input[type=file]"), "fall.csv")
}

const sample: [u8] = embed "../../samples/courses.csv"

pub fn choose_sample(tab: BrowserTab) {
  tab.visit("/courses/import")
  tab.add_file("courses.csv", "text/csv", sample)
  tab.type(css("input[type=file]"), "courses.csv")
}

pub fn import_sample(tab: BrowserTab) {
  choose_sample(tab)
  tab.click("Import 67 courses")
}
