// The headings of choices.csv, which are the organizer's own and may be numbered.
import unicode
import ./sheet { Row, Sheet, fitted_to }

// Returns the rows of choices.csv as `Sheet.rows` does, unless its headings are out of order.
pub fn choice_rows(text: Str) -> List<Row> {
  claim if succeeds { Sheet.choices.rows(text) returns rows and result == rows }

  (header, rows) = Sheet.choices.header_and_rows(text)
  check_numbering(header)
  fitted_to(header, rows)
}

// Choices are read from left to right, so the numbers in their headings mustn't go down.
fn check_numbering(header: Row) {
  var previous = "", previous_numbers = List<Int>()
  for heading in header.cells {
    numbers = unicode
      .split_where(heading, char => not unicode.is_digit(char))
      .filter_map(digits => in_ascii(digits).to_int())
    if numbers.is_empty() { continue }
    if numbers < previous_numbers {
      fail header.mistake("the column \"{heading}\" has to come before \"{previous}\"")
    }

    previous = heading
    previous_numbers = numbers
  }
}

fn in_ascii(digits: Str) -> Text {
  var ascii = ""
  for digit in digits.chars {
    ascii.add_int(unicode.digit_value(digit) else panic("it's only given digits"))
  }

  ascii
}
