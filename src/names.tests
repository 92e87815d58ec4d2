import ./retyping { apostrophes, hyphens }

// Whether these all give one name, when they're put between `start` and `end`.
fn are_alike(start: Str, spellings: [Text], end: Str) -> Bool {
  Set.of(spellings.map(spelling => name_key("{start}{spelling}{end}"))).size == 1
}

test "the kind of apostrophe or hyphen never matters, wherever it is" (start: Text, end: Text) {
  neighbor = each("", " ", "'", "I", "\u{301}", "\u{323}", "\u{345}", "\u{200b}")
  for marks in [apostrophes, hyphens] {
    expect are_alike(start + neighbor, marks, end) and are_alike(start, marks, neighbor + end)
  }
}

test "a character matches what Unicode says it stands for, even if that holds a mark" {
  // These are ´, the Greek accents that look like it, ŉ, the double prime, and raised, small or
  // wide marks.
  char = each("´΄\u{1ffd}\u{1fef}ŉ\u{2033}⁻﹘＇\u{ff40}－".char_list())
  expect are_alike(
    each("", "O", "O "),
    ["{char}", unicode.nfkd("{char}")],
    each("", "B", "\u{323}"),
  )
}

test "a space before ´ doesn't matter, so neither does one before another apostrophe" {
  expect are_alike("van", ["´", " ´", "'", " '"], "t Hoff")
}

test "other look-alikes stay different, and no mark is just dropped" {
  middles = ["", " ", "'", "' ", "''", "-", " - ", "--", "\"", "ʹ", "ʾ", "‚", "⁃", "ー", "Ș", "Ş"]
  expect Set.of(middles.map(middle => name_key("O{middle}Brien"))).size == middles.size
}

test "every apostrophe and hyphen is sorted as the plain one" {
  apostrophe = each(apostrophes)
  hyphen = each(hyphens)
  in_order = ["A {apostrophe}t", "A B", "A'A", "A{apostrophe}B", "A'C", "A-A", "A{hyphen}B", "A-C"]
  expect in_order.reversed().sorted_by(name => sort_key(name)) == in_order
}
