// How the names that people type are compared and sorted.
import text_search
import unicode

// Two names have the same key if they're just different ways to type one name. The key is empty if
// there's nothing to see.
pub fn name_key(name: Str) -> Text {
  var visible = ""
  for char in name.chars {
    if not unicode.is_default_ignorable(char) { visible.push_char(char) }
  }

  // Turkish pairs i with İ and ı with I, so all four have to count as one letter.
  capitals = unicode.upper(unicode.nfkd(visible)).replace("I\u{307}", "I")
  unicode.name_key(unicode.words(capitals).join(" ").replace("’", "'"))
}

// Sorts an accented letter with its plain one, and by the accents only if all else is the same.
pub fn sort_key(name: Str) -> (Text, Text) {
  key = name_key(name)
  (text_search.fold(key), key)
}

test "names that a reader can tell apart have different keys" {
  names = ["Zoe", "Zoë", "Zoé", "Zo e", "Zo-e", "Zoe 2", "Zoe 02", "Zoe'", "C", "C++", "C#", "山田"]
  expect Set.of(names.map(name => name_key(name))).size == names.size
}

test "case and the way that an accent was typed never matter" (name: Text) {
  // Accents are separated first, or putting Greek ᾳ in capitals would move one to another letter.
  separated = unicode.nfd(name)
  expect name_key(each(separated, unicode.upper(separated), unicode.lower(name))) == name_key(name)
}
