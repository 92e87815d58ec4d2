// The students of withdrawn.csv, whose rows in the other files are passed over.
import ./meaning { has_withdrawn }
import ./names { Names, name_key }
import ./sheet { Row }

pub type Withdrawals { pub readonly rows: List<Row>, keys: Set<Text> }
  claim every key: Text {
    @keys.has(key) == any row in @rows { row.cells.size >= 1 and name_key(row.cells[0]) == key }
  }

pub fn Withdrawals.new(take rows: List<Row>) -> Withdrawals {
  claim result.rows == old rows

  keys = Set.of(rows.map(row => name_key(row.cells[0])))
  Withdrawals { rows, keys }
}

fn Withdrawals.has_student_of(self, row: Row) -> Bool {
  claim result == has_withdrawn(row, row.student_column(), @rows)

  @keys.has(name_key(row.cells[row.student_column()]))
}

// Returns the rows whose students haven't withdrawn.
pub fn Withdrawals.staying(self, take rows: List<Row>) -> List<Row> {
  claim result == (old rows).filter(row => not has_withdrawn(row, row.student_column(), @rows))

  if @rows.is_empty() { return rows }
  rows.retain(row => not @has_student_of(row))
  rows
}

// Each withdrawal has to name just one row of choices.csv, or it could remove a namesake too.
pub fn Withdrawals.check_against(self, enrolled: [Row]) {
  // These two lists are only built for what they refuse. `add` refuses a name that's blank,
  // unprintable or repeated, and `id` one that wasn't added.
  var in_choices = Names("student"), in_withdrawn = Names("student")
  for row in enrolled {
    if @has_student_of(row) { _ = in_choices.add(row, row.student_column()) }
  }

  for row in @rows {
    _ = in_choices.id(row, row.student_column())
    _ = in_withdrawn.add(row, row.student_column())
  }
}
