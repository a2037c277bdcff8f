const good_row = "BIO 301,Genetics,Fall 2026,Ann Li,ann@example.com,Small,Advanced,Elective,1,2,3,4,5,6,7,8,9,10,11,12,13,14,15,16,17,18,19,20"

fn sheet(rows: Str) -> Text { "{headings().join(",")}\r\n{rows}" }

fn reading_with(cells: Str, in_place: Str) -> Reading {
  read(sheet(good_row.replace(cells, in_place)))[0].reading
}

test "each column goes to its own field" {
  :course(found) = read(sheet(good_row))[0].reading else panic("that row is good")
  expect found.class_label() == "BIO 301 · Fall 2026" and found.title == "Genetics"
  expect found.instructor == Instructor { name: "Ann Li", email: "ann@example.com" }
  expect found.profile.label() == "Small · Advanced · Elective"
  expect Question.all.flat_map(it => found.ratings.tally(it).counts())
    == List.filled_by(20, i => Count(i + 1))
}

test "a spreadsheet's habits make no difference" {
  plain = sheet(good_row)
  file = each(
    "\u{feff}" + plain,
    plain.replace(",", ";"),
    plain.replace(",", " , "),
    plain.replace("code", "Code"),
    plain.replace("Fall", "AUTUMN "),
    plain + "\r\n" + ",".repeat(27),
  )
  expect read(file) == read(plain)
}

test "a bad cell is named, with what it needs" {
  expect reading_with("Small", "tiny")
    == :unreadable("The size column has “tiny”, and needs small, medium or large.")
  expect reading_with(",20", ",")
    == :unreadable("The feedback_5 column is empty, and needs a number of students.")
  expect reading_with("6,7,8,9,10", "0,0,0,0,0")
    == :unreadable("Nobody answered the teaching question.")
  expect reading_with(",20", each(",-1", ",2.5", ",1000001")) is :unreadable(_)
  expect reading_with("Fall 2026", each("Fall", "Fall 26", "2026")) is :unreadable(_)
  expect reading_with("@", " at ") is :unreadable(_)
}

test "rows are numbered as in a spreadsheet, and a bad one doesn't hide the next" {
  rows = read(sheet("{good_row.replace("Small", "")}\r\n{",".repeat(27)}\r\n{good_row}"))
  expect rows.map(it => (it.number, it.reading is :course(_))) == [(2, false), (4, true)]
}

test "a file that isn't a list of courses is refused" {
  expect read(each("", "name,price\nmilk,2")) fails e and e.message.contains("no “code” column")
  expect read(sheet("BIO 301,Genetics")) fails e and e.message.contains("line 2")
}

test "a file can have 5,000 courses and no more" {
  full = sheet("{good_row}\n".repeat(5_000))
  expect read(full).size == 5_000
  expect read(full + good_row) fails e and e.message.contains("over 5,000 courses")
}

test "tabs in a cell aren't taken for the separator" {
  expect reading_with("Genetics", "\"\t\n\t\n\ta\"") is :course(found) and found.title == "a"
}

test "whatever is in a cell, its row is read or explained" (column: u8, text: Text) {
  var cells = good_row.split(',').list().map(it => Text(it)), writer = csv.Writer.for_programs(',')
  cells[column % 28] = text
  writer.write_row(cells)
  expect read(sheet(writer.take_text())).size == 1
}
