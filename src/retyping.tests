// Ways to type a name differently that leave a reader in no doubt that it's the same one.
import unicode

// These are written out from the requirements, and not taken from the code that they test.
pub const apostrophes: List<Text> = [
  "\u{27}",
  "\u{60}",
  "\u{b4}",
  "\u{2bb}",
  "\u{2bc}",
  "\u{2018}",
  "\u{2019}",
  "\u{201b}",
  "\u{2032}",
]

pub const hyphens: List<Text> = [
  "\u{2d}",
  "\u{2010}",
  "\u{2011}",
  "\u{2012}",
  "\u{2013}",
  "\u{2014}",
  "\u{2015}",
  "\u{2212}",
]

pub type Retyping =
  | upper_case
  | separate_accents
  | full_width
  | other_apostrophe(pick: u8)
  | other_hyphen(pick: u8)
  | double_spaces
  | other_spaces(pick: u8)
  | invisible_char(at: u8, pick: u16)

pub type Retypings = List<Retyping> where it.size <= 4

pub fn retyped(name: Str, retypings: [Retyping]) -> Text {
  var text: Text = name
  for retyping in retypings { text = retyping.apply(text) }
  text
}

fn Retyping.apply(self, name: Str) -> Text {
  match self {
    :upper_case => unicode.upper(name)
    :separate_accents => unicode.nfd(name)
    :full_width => name.replace("e", "ｅ").replace("L", "Ｌ")
    :other_apostrophe(pick) => name.replace("'", apostrophes[Int(pick) % apostrophes.size])
    :other_hyphen(pick) => name.replace("-", hyphens[Int(pick) % hyphens.size])
    :double_spaces => name.replace(" ", "  ")
    :other_spaces(pick) => name.replace(" ", "{char_with("White_Space", pick)}")
    :invisible_char(at, pick) => {
      start = name.first_chars(Int(at) % (name.char_count() + 1))
      "{start}{char_with("Default_Ignorable_Code_Point", pick)}{name[start.size..]}"
    }
  }
}

// Picks a character that has this Unicode property, other than those that no name may hold.
fn char_with(property: Str, pick: Int) -> Char {
  ranges = unicode.property_ranges(property) else panic("there's no such property")
  var chars = List<Char>()
  for range in ranges.chunks(2) {
    for code in range[0]..=range[1] { chars.push(Char(u32(code))) }
  }

  chars.retain(char => not char.is_unsafe_to_print())
  chars[pick % chars.size]
}
