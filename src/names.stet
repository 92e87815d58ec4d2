// How the names that people type are compared and sorted.
import text_search
import unicode

// Two names have the same key if they're just different ways to type one name. The key is empty if
// there's nothing to see.
pub fn name_key(name: Str) -> Text {
  // Unicode takes ´ for a space with an accent on it, so that's how every apostrophe is compared.
  key_of(plain_capitals(name).replace("'", " \u{301}"))
}

// Sorts an accented letter with its plain one, and by the accents only if all else is the same.
pub fn sort_key(name: Str) -> (Text, Text) {
  key = key_of(plain_capitals(name))
  (text_search.fold(key), key)
}

// Returns the positions in `names`, in the order of the names that they hold.
pub fn ids_by_name(names: [Text]) -> List<Size> {
  claim is_permutation(result, range_list(0, names.size))
  claim every at in 1..result.size {
    sort_key(names[result[at - 1]]) <= sort_key(names[result[at]])
  }

  var ids: List<Size> = List.filled_by(names.size, id => id)
  ids.sort_by(id => sort_key(names[id]))
  ids
}

fn key_of(capitals: Str) -> Text { unicode.name_key(unicode.words(capitals).join(" ")) }

fn plain_capitals(name: Str) -> Text {
  var visible = ""
  for char in name.chars {
    if not unicode.is_default_ignorable(char) { visible.push_char(char) }
  }

  // NFKD would take ´ apart. The other marks are replaced after it, as it can make them, as from ŉ.
  var plain = ""
  for char in unicode.nfkd(visible.replace("´", "'")).chars { plain.push_char(plain_mark(char)) }

  // Turkish pairs i with İ and ı with I, so all four have to count as one letter.
  unicode.upper(plain).replace("I\u{307}", "I")
}

fn plain_mark(char: Char) -> Char {
  match char {
    '`' | '\u{2bb}' | '\u{2bc}' | '\u{2018}' | '\u{2019}' | '\u{201b}' | '\u{2032}' => '\''
    '\u{2010}'..='\u{2015}' | '\u{2212}' => '-'
    else => char
  }
}
