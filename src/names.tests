import server/scenarios { CommandResult, read_file, run_command }
import ./retyping { Retypings, apostrophes, hyphens, retyped }
import ./scenes { CourseRows, drawn, example, refusal, undrawn_example, with_course, write_rows }

// Whether these all give one name, when they're put between `start` and `end`.
fn are_alike(start: Str, spellings: [Text], end: Str) -> Bool {
  Set.of(spellings.map(spelling => name_key("{start}{spelling}{end}"))).size == 1
}

test "the kind of apostrophe or hyphen never matters, wherever it is" (start: Text, end: Text) {
  neighbor = each("", " ", "'", "I", "\u{301}", "\u{323}", "\u{345}", "\u{200b}")
  for marks in [apostrophes, hyphens] {
    expect are_alike(start + neighbor, marks, end) and are_alike(start, marks, neighbor + end)
  }
}

test "a character matches what Unicode says it stands for, even if that holds a mark" {
  // These are ´, the Greek accents that look like it, ŉ, the double prime, and raised, small or
  // wide marks.
  char = each("´΄\u{1ffd}\u{1fef}ŉ\u{2033}⁻﹘＇\u{ff40}－".char_list())
  expect are_alike(
    each("", "O", "O "),
    ["{char}", unicode.nfkd("{char}")],
    each("", "B", "\u{323}"),
  )
}

test "a space before ´ doesn't matter, so neither does one before another apostrophe" {
  expect are_alike("van", ["´", " ´", "'", " '"], "t Hoff")
}

test "other look-alikes stay different, and no mark is just dropped" {
  middles = ["", " ", "'", "' ", "''", "-", " - ", "--", "\"", "ʹ", "ʾ", "‚", "⁃", "ー", "Ș", "Ş"]
  expect Set.of(middles.map(middle => name_key("O{middle}Brien"))).size == middles.size
}

test "names that a reader can tell apart have different keys" {
  names = ["Zoe", "Zoë", "Zoé", "Zo e", "Zo-e", "Zoe 2", "Zoe 02", "Zoe'", "C", "C++", "C#", "山田"]
  expect Set.of(names.map(name => name_key(name))).size == names.size
}

test "case and the way that an accent was typed never matter" (name: Text) {
  // Accents are separated first, or putting Greek ᾳ in capitals would move one to another letter.
  separated = unicode.nfd(name)
  expect name_key(each(separated, unicode.upper(separated), unicode.lower(name))) == name_key(name)
}

fn row_of(name: Str) -> Row { Row { sheet: :choices, line: 2, cells: [name] } }

test "names are the same whatever their case, or however an accent was typed" {
  var names = Names("student")
  expect names.add(row_of("Ann"), 0) == "Ann"
  expect names.add(row_of("Zoë"), 0) == "Zoë"
  expect names.id(row_of("ZOE\u{308}"), 0) == 1
  expect names.id(row_of("Zoe"), 0) fails Mistake { message: `there's no student called "Zoe"`, .. }
  expect names.add(row_of("ann"), 0) fails Mistake {
    message: `the student "ann" is listed twice`,
    ..,
  }
}

test "a name can't be blank, or able to forge a line of output" {
  var names = Names("student")
  expect names.add(row_of(each("", "\u{200b}", "Ann\nBo", "\u{1b}[2J")), 0) fails Mistake { .. }
}

test "a student is found however their accent was typed" with scenarios {
  course = CourseRows {
    ..example,
    choices: example.choices + ["Émile"],
    lottery: drawn(["Ed", "Di", "Cy", "Bo", "Ann", "ÉMILE"]),
  }

  with_course(course, () => {
    expect run_command("explain c {each("émile", "E\u{301}mile")}").stdout
      == "Private: for Émile\nYou have no place, because you chose no projects.\n"
  })
}

test "a student who's listed again, typed a little differently, is refused" with scenarios {
  (name, again) = each(
    ("Flo Lee", "Flo  Lee"),
    ("Flo Lee", "Flo\u{a0}Lee"),
    ("Flo", "Flo\u{200b}"),
    ("Flo O'Neil", "Flo O’Neil"),
    ("Anne-Marie", "Anne–Marie"),
    ("Işık", "IŞIK"),
    ("İpek", "ipek"),
  )

  course = CourseRows {
    ..undrawn_example,
    choices: example.choices + ["{name},Raft", "{again},Gossip"],
  }

  with_course(course, () => {
    expect run_command("draw c")
      == refusal(1, "choices.csv:8: the student \"{again}\" is listed twice")
  })
}

test "a space before an apostrophe doesn't make a second student" with scenarios {
  course = CourseRows {
    supervisors: ["Lynch,2"],
    projects: ["Raft,Lynch,1,2"],
    choices: ["van 't Hoff,Raft", "Van’t Hoff,Raft"],
    rankings: [],
  }

  with_course(course, () => {
    expect run_command("draw c")
      == refusal(1, `choices.csv:3: the student "Van’t Hoff" is listed twice`)
  })
}

test "a student who types their apostrophe in two ways isn't published twice" with scenarios {
  course = CourseRows {
    supervisors: ["Lynch,2"],
    projects: ["Raft,Lynch,1,1", "Paxos,Lynch,1,1"],
    choices: ["O'Brien,Raft", "O‘Brien,Paxos", "Ann,Paxos"],
    rankings: ["Lynch,O'Brien,1", "Lynch,O‘Brien,1", "Lynch,Ann,2"],
    lottery: drawn(["O'Brien", "O‘Brien", "Ann"]),
  }

  with_course(course, () => {
    expect run_command("publish c")
      == refusal(1, `choices.csv:3: the student "O‘Brien" is listed twice`)
    expect read_file("c/published.csv") is none
  })
}

test "a student keeps their rank and turn, whichever apostrophe or hyphen a file has"
    with scenarios {
  course = CourseRows {
    supervisors: ["Lynch,3"],
    projects: ["Two-Phase,Lynch,1,1", "Raft,Lynch,0,2"],
    choices: ["Anne-Marie O'Brien,Two-Phase,Raft", "Bo,Two—Phase,Raft"],
    rankings: ["Lynch,Anne‑Marie O`Brien,1", "Lynch,Bo,1"],
    lottery: ["student,Anne–Marie O´Brien", "student,Bo", "project,Two−Phase", "project,Raft"],
  }

  with_course(course, () => {
    expect run_command(`explain c "Anne‐Marie OʼBrien"`) == CommandResult {
      stdout: "Private: for Anne-Marie O'Brien\nYou have a place on Two-Phase with Lynch, your choice 1.\n",
    }
  })
}

test "a saved file that has two spellings of one name is refused" with scenarios {
  course = CourseRows {
    supervisors: ["Lynch,2"],
    projects: ["Raft,Lynch,0,2"],
    choices: ["O'Brien,Raft"],
    rankings: ["Lynch,O'Brien,1"],
    lottery: drawn(["O'Brien", "O‘Brien"]),
  }

  with_course(course, () => {
    expect run_command(each("draw c", "publish c"))
      == refusal(1, `lottery.csv:7: the student "O‘Brien" is listed twice`)

    write_rows(:lottery, drawn(["O'Brien"]))
    write_rows(:published, ["O'Brien,Raft", "O‘Brien,Raft"])
    expect run_command("publish c")
      == refusal(1, `published.csv:3: the student "O‘Brien" is listed twice`)
  })
}

test "a name is one student in every file and command, however it's typed" (retypings: Retypings)
    with scenarios {
  set_time_limit(120s)
  name = each("Zoë-Ann Lee O'Neil", "İpek Işık", "Οδυσσέας Weiß", "山田 太郎")
  again = retyped(name, retypings)
  course = CourseRows {
    ..example,
    choices: example.choices + ["{name},Raft"],
    rankings: example.rankings + ["Lynch,{again},1"],
    lottery: drawn(["Ed", "Di", "Cy", "Bo", "Ann", again]),
  }

  with_course(course, () => {
    expect run_command("draw c").stdout == "Added 0 students and 0 projects to lottery.csv.\n"
    expect run_command("explain c \"{again}\"").stdout
      == "Private: for {name}\nYou have a place on Raft with Lynch, your choice 1.\n"

    write_rows(:choices, course.choices + ["{again},Gossip"])
    expect run_command("place c")
      == refusal(1, "choices.csv:8: the student \"{again}\" is listed twice")
  })
}

test "a name with an accent is listed under its plain letter" with scenarios {
  course = CourseRows {
    ..undrawn_example,
    projects: example.projects + ["Élection,Lynch,0,1"],
    choices_header: "student",
    choices: ["Zoë", "Øyvind", "Eva", "Łukasz", "Émile", "Zoe"],
    rankings: [],
  }

  with_course(course, () => {
    expect run_command("draw c").exit_code == 0
    in_order = ["Émile", "Eva", "Łukasz", "Øyvind", "Zoe", "Zoë"]
    groups = run_command("place c").stdout
    expect groups.contains("Without a place:\n  {in_order.join("\n  ")}\n")
    expect groups.starts_with("Élection (Lynch): 0 of 1 place\n\nPaxos")
    expect run_command("explain c").stdout
        .lines()
        .filter_map(line => line.strip_prefix("Private: for "))
      == in_order
  })
}

test "every apostrophe and hyphen is sorted as the plain one" {
  apostrophe = each(apostrophes)
  hyphen = each(hyphens)
  in_order = ["A {apostrophe}t", "A B", "A'A", "A{apostrophe}B", "A'C", "A-A", "A{hyphen}B", "A-C"]
  expect in_order.reversed().sorted_by(name => sort_key(name)) == in_order
}
