fn complaint(text: Str) -> Text {
  _ = Sheet.supervisors.rows(text) catch mistake { return "{mistake}" }
  "none"
}

fn row_of(cell: Str) -> Row { Row { sheet: :supervisors, line: 2, cells: [cell] } }

test "a spreadsheet's export is read, with its blank rows and extra columns" {
  text = "\u{feff}Supervisor, Limit,room\r\n,,\r\n\r\n\"Lynch, N\", 4 \r\n"
  expect Sheet.supervisors.rows(text)
    == [Row { sheet: :supervisors, line: 4, cells: ["Lynch, N", "4", ""] }]
}

test "a file without its header is refused" {
  expect complaint(each("", "Lynch,4", "supervisor", "limit,supervisor"))
    == "supervisors.csv:1: the header has to begin with supervisor,limit"
}

test "headings of choices may be words or blank, but their numbers can't go down" {
  accepted =
    each("first,second", "0,1,,4,", "9,10", "1st,2nd", "choix n°1,choix n°2", "第1希望,第2希望")
  expect Sheet.choices.rows("student,{accepted}") == []
  refused = each("1,10,2", "2,,1", "2nd,1st", "choix n°2,choix n°1", "第2希望,第1希望")
  expect Sheet.choices.rows("student,{refused}") fails Mistake { line: 1, .. }
}

test "a damaged row is refused with its line" {
  expect complaint("supervisor,limit\nLynch, N,4")
    == "supervisors.csv:2: this row has more cells than the header"
  expect complaint("supervisor,limit\n\"Lynch,4").starts_with("supervisors.csv:2: ")
}

test "a number is whole, not negative and not too large to count" {
  expect row_of("012").number(0, "limit") == 12
  expect row_of(each("", "-1", "1.5", "four")).number(0, "limit") fails Mistake { line: 2, .. }
  expect row_of(each("9223372036854775807", "99999999999999999999"))
    .number(0, "limit") fails Mistake { message: "the limit is too large", .. }
}

test "names are the same whatever their case, or however an accent was typed" {
  var names = Names("student")
  expect names.add(row_of("Ann"), 0) == "Ann"
  expect names.add(row_of("Zoë"), 0) == "Zoë"
  expect names.id(row_of("ZOE\u{308}"), 0) == 1
  expect names.id(row_of("Zoe"), 0) fails Mistake { message: `there's no student called "Zoe"`, .. }
  expect names.add(row_of("ann"), 0) fails Mistake {
    message: `the student "ann" is listed twice`,
    ..,
  }
}

test "a name can't be blank, or able to forge a line of output" {
  var names = Names("student")
  expect names.add(row_of(each("", "\u{200b}", "Ann\nBo", "\u{1b}[2J")), 0) fails Mistake { .. }
}
