// The CSV files of a course, read as rows that know where they came from.
import csv
import unicode

// A file's header has to begin with these columns. If each of its rows is about a student, the
// student's column is given too, counting from 0.
pub table Sheet | header: Str                         | student_column: Size? {
  supervisors   | "supervisor,limit"                  | none
  projects      | "project,supervisor,minimum,places" | none
  choices       | "student"                           | 0
  rankings      | "supervisor,student,rank"           | 1
  lottery       | "kind,name"                         | none
  withdrawn     | "student"                           | 0
  published     | "student,project"                   | 0
}

pub fn Sheet.file_name(self) -> Text { "{@name}.csv" }

// Something in a file that the user has to mend.
pub data Mistake { sheet: Sheet, line: Size, message: Text }

pub Mistake is Shown {
  fn text(self) -> Text { "{@sheet.file_name()}:{@line}: {@message}" }
}

// The cells are trimmed, and there's one for each column of the header.
pub data Row { sheet: Sheet, line: Size, cells: List<Text> }

// Returns the rows below the header, leaving out blank ones.
pub fn Sheet.rows(self, text: Str) -> List<Row> {
  claim if succeeds {
    every row in result { row.sheet == self }
  }

  (header, rows) = @header_and_rows(text)
  fitted_to(header, rows)
}

// The rows are as long as they were written, until they're given to `fitted_to`.
pub fn Sheet.header_and_rows(self, text: Str) -> (Row, List<Row>) {
  var rows = @all_rows(text) catch e {
    fail Mistake { sheet: self, line: e.line, message: "{e.kind.message()}" }
  }

  header = if rows.is_empty() { Row { sheet: self, line: 1, cells: [] } } else { rows.remove(0) }
  columns = @header.split(',').map(column => "{column}")
  if header.cells.first_items(columns.size).map(cell => cell.lower_ascii()) != columns {
    fail header.mistake("the header has to begin with {@header}")
  }

  (header, rows)
}

// Pads each row to the header's width, and refuses one that's wider.
pub fn fitted_to(header: Row, take rows: List<Row>) -> List<Row> {
  for edit row in rows {
    if row.cells.size > header.cells.size {
      fail row.mistake("this row has more cells than the header")
    }

    row.cells.grow_to(header.cells.size, "")
  }

  rows
}

// A file that's missing has no rows, though one that's there still needs its header.
pub fn Sheet.optional_rows(self, text: Text?) -> List<Row> {
  if text is some(present) { @rows(present) } else { [] }
}

fn Sheet.all_rows(self, text: Str) -> List<Row> {
  var reader = csv.reader(text, ','), rows = List<Row>()
  while reader.next() {
    cells = reader.row.map(cell => "{unicode.trim(cell)}")
    if cells.any(cell => not cell.is_empty()) {
      rows.push(Row { sheet: self, line: reader.line, cells })
    }
  }

  rows
}

pub fn Row.mistake(self, message: Str) -> Mistake {
  Mistake { sheet: @sheet, line: @line, message }
}

pub fn Row.student_column(self) -> Size {
  @sheet.student_column else panic("this file's rows aren't about students")
}

pub fn Row.number(self, column: Size, what: Str) -> Size {
  claim if succeeds { @cells[column].to_int() == result }

  cell = @cells[column]
  if cell.is_empty() or not cell.bytes.all(byte => byte.is_digit()) {
    fail @mistake("the {what} has to be a whole number, and not \"{cell}\"")
  }

  if cell.to_int() is some(number) and Size.of(number) is some(size) { return size }
  fail @mistake("the {what} is too large")
}
