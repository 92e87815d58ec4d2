// What makes two names one, how names are sorted, and how a file's names are looked up.
import text_search
import unicode
import ./sheet { Mistake, Row }

// Two names have the same key if they're just different ways to type one name. The key is empty if
// there's nothing to see.
pub fn name_key(name: Str) -> Text {
  without_case_or_extra_spaces(with_apostrophes_as_accents(standard_spelling(name)))
}

// The claims' word for two spellings of one name.
pub spec fn is_same_name(name: Str, other: Str) -> Bool { name_key(name) == name_key(other) }

// Sorts an accented letter with its plain one, and by the accents only if all else is the same.
pub fn sort_key(name: Str) -> (Text, Text) {
  // Apostrophes aren't made accents here, since `fold` drops accents and would sort O'Brien as
  // O Brien.
  key = without_case_or_extra_spaces(standard_spelling(name))
  (text_search.fold(key), key)
}

// Returns the positions in `names`, in the order of the names that they hold.
pub fn ids_by_name(names: [Text]) -> List<Size> {
  claim is_permutation(result, range_list(0, names.size))
  claim every at in 1..result.size {
    sort_key(names[result[at - 1]]) <= sort_key(names[result[at]])
  }

  var ids: List<Size> = List.filled_by(names.size, id => id)
  ids.sort_by(id => sort_key(names[id]))
  ids
}

// Returns the name in capitals of ordinary width, with its accents separated, with one kind of
// apostrophe and of hyphen, and with no invisible characters.
fn standard_spelling(name: Str) -> Text {
  // Marks are made plain both before NFKD, which would take ´ apart, and after it, since it can
  // make new ones, as from ŉ.
  var visible = ""
  for char in name.chars {
    if not unicode.is_default_ignorable(char) { visible.push_char(plain_mark(char)) }
  }

  var separated = ""
  for char in unicode.nfkd(visible).chars { separated.push_char(plain_mark(char)) }

  // Turkish pairs i with İ and ı with I, so all four have to count as one letter.
  unicode.upper(separated).replace("I\u{307}", "I")
}

// Every apostrophe and hyphen that counts as the plain one is listed here.
fn plain_mark(char: Char) -> Char {
  match char {
    '`' | '´' | '\u{2bb}' | '\u{2bc}' | '\u{2018}' | '\u{2019}' | '\u{201b}' | '\u{2032}' => '\''
    '\u{2010}'..='\u{2015}' | '\u{2212}' => '-'
    else => char
  }
}

// Unicode takes ´ for a space with an accent on it, so that's how every apostrophe is compared. A
// space before one is then an extra space, which makes `van 't Hoff` and `van't Hoff` one name.
fn with_apostrophes_as_accents(spelling: Str) -> Text { spelling.replace("'", " \u{301}") }

fn without_case_or_extra_spaces(spelling: Str) -> Text {
  unicode.name_key(unicode.words(spelling).join(" "))
}

// Numbers names in the order that they're added, and finds them however they're typed.
pub type Names { noun: Text, ids: Map<Text, Size> = Map(), pub readonly added: List<Text> = [] }
  claim @ids.size == @added.size
  claim every key, id in @ids { id < @added.size and name_key(@added[id]) == key }
  claim every id, name in @added { @ids.get(name_key(name)) == id }

pub fn Names.new(noun: Str) -> Names {
  claim result.added.size == 0

  Names { noun }
}

// Adds the name in this column of the row, and returns it as it's written.
pub fn Names.add(edit self, row: Row, column: Size) -> Text {
  claim if succeeds {
    result == row.cells[column] and @added == old @added + [result]
  }

  name = row.cells[column]
  if name_key(name).is_empty() { fail row.mistake("the {@noun} has no name") }
  if name.char_list().any(char => char.is_unsafe_to_print()) {
    fail row.mistake("the {@noun}'s name has a control character in it")
  }

  if @find(name) is not none { fail @listed_twice(row, column) }
  @ids[name_key(name)] = @ids.size
  @added.push(name)
  name
}

pub fn Names.listed_twice(self, row: Row, column: Size) -> Mistake {
  row.mistake("the {@noun} \"{row.cells[column]}\" is listed twice")
}

pub fn Names.find(self, name: Str) -> Size? { @ids.get(name_key(name)) }

// Returns the id of the name in this column of the row.
pub fn Names.id(self, row: Row, column: Size) -> Size {
  claim if succeeds {
    result < @added.size and is_same_name(@added[result], row.cells[column])
  }

  name = row.cells[column]
  @find(name) else fail row.mistake("there's no {@noun} called \"{name}\"")
}
