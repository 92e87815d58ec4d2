// Ways to type a name differently that leave a reader in no doubt that it's the same one.
import unicode

pub type Retyping =
  | upper_case
  | separate_accents
  | full_width
  | curly_apostrophe
  | double_spaces
  | other_spaces(pick: u8)
  | invisible_char(at: u8, pick: u16)

pub type Retypings = List<Retyping> where it.size <= 4

pub fn retyped(name: Str, retypings: [Retyping]) -> Text {
  var text: Text = name
  for retyping in retypings { text = retyping.apply(text) }
  text
}

fn Retyping.apply(self, name: Str) -> Text {
  match self {
    :upper_case => unicode.upper(name)
    :separate_accents => unicode.nfd(name)
    :full_width => name.replace("e", "ｅ").replace("L", "Ｌ")
    :curly_apostrophe => name.replace("'", "’")
    :double_spaces => name.replace(" ", "  ")
    :other_spaces(pick) => name.replace(" ", "{char_with("White_Space", pick)}")
    :invisible_char(at, pick) => {
      start = name.first_chars(Int(at) % (name.char_count() + 1))
      "{start}{char_with("Default_Ignorable_Code_Point", pick)}{name[start.size..]}"
    }
  }
}

// Picks a character that has this Unicode property, other than those that no name may hold.
fn char_with(property: Str, pick: Int) -> Char {
  ranges = unicode.property_ranges(property) else panic("there's no such property")
  var chars = List<Char>()
  for range in ranges.chunks(2) {
    for code in range[0]..=range[1] { chars.push(Char(u32(code))) }
  }

  chars.retain(char => not char.is_unsafe_to_print())
  chars[pick % chars.size]
}
