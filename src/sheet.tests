fn complaint(text: Str) -> Text {
  _ = Sheet.supervisors.rows(text) catch mistake { return "{mistake}" }
  "none"
}

fn row_of(cell: Str) -> Row { Row { sheet: :supervisors, line: 2, cells: [cell] } }

test "a spreadsheet's export is read, with its blank rows and extra columns" {
  text = "\u{feff}Supervisor, Limit,room\r\n,,\r\n\r\n\"Lynch, N\", 4 \r\n"
  expect Sheet.supervisors.rows(text)
    == [Row { sheet: :supervisors, line: 4, cells: ["Lynch, N", "4", ""] }]
}

test "a file without its header is refused" {
  expect complaint(each("", "Lynch,4", "supervisor", "limit,supervisor"))
    == "supervisors.csv:1: the header has to begin with supervisor,limit"
}

test "a damaged row is refused with its line" {
  expect complaint("supervisor,limit\nLynch, N,4")
    == "supervisors.csv:2: this row has more cells than the header"
  expect complaint("supervisor,limit\n\"Lynch,4").starts_with("supervisors.csv:2: ")
}

test "a number is whole, not negative and not too large to count" {
  expect row_of("012").number(0, "limit") == 12
  expect row_of(each("", "-1", "1.5", "four", "２", "٢")).number(0, "limit") fails Mistake {
    line: 2,
    ..,
  }

  expect row_of(each("9223372036854775807", "99999999999999999999"))
    .number(0, "limit") fails Mistake { message: "the limit is too large", .. }
}
