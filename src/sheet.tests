fn complaint(text: Str) -> Text {
  _ = Sheet.supervisors.rows(text) catch mistake { return "{mistake}" }
  "none"
}

fn row_of(cell: Str) -> Row { Row { sheet: :supervisors, line: 2, cells: [cell] } }

test "a spreadsheet's export is read, with its blank rows and extra columns" {
  text = "\u{feff}Supervisor, Limit,room\r\n,,\r\n\r\n\"Lynch, N\", 4 \r\n"
  expect Sheet.supervisors.rows(text)
    == [Row { sheet: :supervisors, line: 4, cells: ["Lynch, N", "4", ""] }]
}

test "a file without its header is refused" {
  expect complaint(each("", "Lynch,4", "supervisor", "limit,supervisor"))
    == "supervisors.csv:1: the header has to begin with supervisor,limit"
}

test "headings of choices may be words or blank, but their numbers can't go down" {
  accepted =
    each("first,second", "0,1,,4,", "9,10", "1st,2nd", "choix n°1,choix n°2", "第1希望,第2希望")
  expect Sheet.choices.rows("student,{accepted}") == []
  refused = each("1,10,2", "2,,1", "2nd,1st", "choix n°2,choix n°1", "第2希望,第1希望")
  expect Sheet.choices.rows("student,{refused}") fails Mistake { line: 1, .. }
}

// Unicode gives each script's ten digits in a row, beginning with its 0.
fn zero_of_each_script() -> List<Int> {
  ranges = unicode.category_ranges("Nd") else panic("there's no such category")
  var zeros = List<Int>()
  for range in ranges.chunks(2) {
    for zero in range[0]..=range[1] by 10 { zeros.push(zero) }
  }

  zeros
}

fn written(number: Int, zero: Int) -> Text {
  "{number}".bytes.map(digit => "{Char(u32(zero + Int(digit - '0')))}").join("")
}

test "headings are refused just when their numbers go down, in any scripts" (
  left: u8,
  right: u8,
  pick: u8,
) {
  (before, after) = each(("", ""), ("第", "希望"), ("Q７_", ""))
  zeros = zero_of_each_script()
  for zero in zeros {
    headings = [written(left, zero), written(right, zeros[Int(pick) % zeros.size])]
    header = "student,{before}{headings[0]}{after},{before}{headings[1]}{after}"
    if left <= right {
      expect Sheet.choices.rows(header) == []
    } else {
      expect Sheet.choices.rows(header) fails Mistake { line: 1, .. }
    }
  }
}

test "only decimal digits are read in a heading, and the first numbers that differ decide" {
  accepted = each("Second,First", "②,①", "x²,x¹", "二,一", "Q1 Choice 2,Q2 Choice 1", "9,1０")
  expect Sheet.choices.rows("student,{accepted}") == []
}

test "a damaged row is refused with its line" {
  expect complaint("supervisor,limit\nLynch, N,4")
    == "supervisors.csv:2: this row has more cells than the header"
  expect complaint("supervisor,limit\n\"Lynch,4").starts_with("supervisors.csv:2: ")
}

test "a number is whole, not negative and not too large to count" {
  expect row_of("012").number(0, "limit") == 12
  expect row_of(each("", "-1", "1.5", "four", "２", "٢")).number(0, "limit") fails Mistake {
    line: 2,
    ..,
  }

  expect row_of(each("9223372036854775807", "99999999999999999999"))
    .number(0, "limit") fails Mistake { message: "the limit is too large", .. }
}
