import server/scenarios {
  CommandResult, check_all_or_nothing, check_concurrent, read_file, run_command,
}
import ./rounds { place_round }
import ./samples { course_of, random_course, random_later_round }
import ./scenes {
  CourseRows, drawn, example, example_groups, example_letters, example_with_late_flo, file_of,
  not_published, refusal, replaced, with_course, write_rows,
}
import ./vacancies { vacancies_report }

fn letter_of(course: Course, id: StudentId) -> Text { letter(course, place_round(course), id) }

test "a student who chose nothing is told so" {
  expect letter_of(course_of([], [], [[]]), 0)
    == "Private: for student0\nYou have no place, because you chose no projects.\n"
}

test "a limit of 0 isn't blamed on other students" {
  course = course_of([(0, [1]), (1, [1])], [(0, 0, 1), (1, 0, 0)], [[0, 1]])
  expect letter_of(course, 0) == """
    Private: for student0
    You have no place on any project that you chose.
      Choice 1, project0: supervisor0 is taking no students.
      Choice 2, project1: It offers no places.

    """
}

test "a project with no places says only that, even if its supervisor's limit is 0" {
  expect letter_of(course_of([(0, [1])], [(0, 0, 0)], [[0]]), 0)
    .ends_with("  Choice 1, project0: It offers no places.\n")
}

test "a letter has a line for each higher choice, and names no other student" (seed: u32) {
  course = each(random_course(seed, 12, 6), random_later_round(seed, 12, 6))
  placement = place_round(course)
  for id, student in course.students {
    text = letter(course, placement, id)
    lines = text.lines()
    expect lines[0] == "Private: for {student.name}"
    for digit in 0..10 {
      expect not lines[1..].any(line => line.contains("student{digit}"))
    }

    var higher = 0
    for choice in student.choices {
      if placement.places[id] == choice {
        expect lines[1].starts_with("You have a place on project{choice} with ")
        break
      }

      higher += 1
      expect lines[higher + 1].starts_with("  Choice {higher}, project{choice}: ")
    }

    expect text.count("\n") == higher + 2
  }
}

test "a student without a place finds each closed choice in the vacancies, or is told of the limit" (
  seed: u32,
) {
  course = each(random_course(seed, 12, 6), random_later_round(seed, 12, 6))
  placement = place_round(course)
  vacancies = vacancies_report(course, placement)
  for id, student in course.students {
    if placement.places[id] is not none { continue }
    lines = letter(course, placement, id).lines()
    for at, choice in student.choices {
      if not placement.closed.has(choice) { continue }
      owner = course.projects[choice].supervisor
      is_told = lines[at + 2].ends_with(
        ". supervisor{owner}'s overall limit leaves too little room to run it."
      )
      expect is_told != vacancies.contains("  project{choice}: ")
    }
  }
}

test "a full project's line leaves out a supervisor who still has room" with scenarios {
  course = CourseRows { ..example, supervisors: ["Lynch,5", "Liskov,4"] }
  with_course(course, () => {
    expect run_command("explain c Di").stdout == """
      Private: for Di
      You have a place on Gossip with Liskov, your choice 3.
        Choice 1, Clocks: It was closed, as its group was below the minimum of 2.
        Choice 2, Raft: It is full. Everyone on it was ranked above you.

      """
    expect run_command("explain c Bo").stdout.ends_with(
      "Raft: It is full. Everyone on it was ranked above you, or tied with you and ahead in the lottery.\n"
    )
  })
}

test "a line that gives both limits mentions a tie on any of the supervisor's projects"
    with scenarios {
  course = CourseRows {
    supervisors: ["Lynch,2"],
    projects: ["Raft,Lynch,1,1", "Paxos,Lynch,1,2"],
    choices: ["Ann,Raft", "Bo,Raft,Paxos", "Cy,Paxos", "Di,Raft"],
    rankings: ["Lynch,Ann,1", "Lynch,Bo,2", "Lynch,Cy,2", "Lynch,Di,3"],
    lottery: drawn(["Di", "Cy", "Bo", "Ann"]),
  }

  with_course(course, () => {
    expect run_command("explain c").stdout == """
      Private: for Ann
      You have a place on Raft with Lynch, your choice 1.

      Private: for Bo
      You have no place on any project that you chose.
        Choice 1, Raft: It is full, and Lynch has reached their limit of 2 students across all their projects. Everyone they took was ranked above you, or tied with you and ahead in the lottery.
        Choice 2, Paxos: Lynch has reached their limit of 2 students across all their projects. Everyone they took was ranked above you, or tied with you and ahead in the lottery.

      Private: for Cy
      You have a place on Paxos with Lynch, your choice 1.

      Private: for Di
      You have no place on any project that you chose.
        Choice 1, Raft: It is full, and Lynch has reached their limit of 2 students across all their projects. Everyone they took was ranked above you.

      """
  })
}

test "a limit of 1 student is given with a full project, but not with one of no places"
    with scenarios {
  course = CourseRows {
    supervisors: ["Lynch,1"],
    projects: ["Raft,Lynch,1,1", "Paxos,Lynch,0,0"],
    choices: ["Ann,Raft", "Bo,Paxos,Raft"],
    rankings: ["Lynch,Ann,1", "Lynch,Bo,2"],
    lottery: drawn(["Bo", "Ann"]),
  }

  with_course(course, () => {
    expect run_command("explain c Bo").stdout == """
      Private: for Bo
      You have no place on any project that you chose.
        Choice 1, Paxos: It offers no places.
        Choice 2, Raft: It is full, and Lynch has reached their limit of 1 student across all their projects. Everyone they took was ranked above you.

      """
  })
}

test "published places count toward the limit that's given with a full project" with scenarios {
  course = CourseRows {
    supervisors: ["Lynch,3"],
    projects: ["Raft,Lynch,1,2", "Paxos,Lynch,1,2"],
    choices: ["Ann,Raft", "Bo,Raft", "Cy,Paxos", "Flo,Raft,Paxos"],
    rankings: ["Lynch,Ann,1", "Lynch,Bo,2", "Lynch,Cy,3", "Lynch,Flo,4"],
    lottery: drawn(["Cy", "Bo", "Ann", "Flo"]),
    published: ["Ann,Raft", "Cy,Paxos"],
  }

  with_course(course, () => {
    expect run_command("explain c Flo").stdout == """
      Private: for Flo
      You have no place on any project that you chose.
        Choice 1, Raft: It is full, and Lynch has reached their limit of 3 students across all their projects. Everyone they took was ranked above you.
        Choice 2, Paxos: Lynch has reached their limit of 3 students across all their projects. Everyone they took was ranked above you.

      """
  })
}

test "a closed project's line says when its supervisor's limit leaves no room for it"
    with scenarios {
  course = CourseRows {
    supervisors: ["Lynch,1"],
    projects: ["Raft,Lynch,1,1", "Paxos,Lynch,1,3"],
    choices: ["Ann,Raft", "Bo,Paxos", "Cy,Paxos"],
    rankings: ["Lynch,Ann,1", "Lynch,Bo,2", "Lynch,Cy,3"],
    lottery: drawn(["Cy", "Bo", "Ann"]),
  }

  with_course(course, () => {
    expect run_command("explain c Bo").stdout == """
      Private: for Bo
      You have no place on any project that you chose.
        Choice 1, Paxos: It was closed, as its group was below the minimum of 1. Lynch's overall limit leaves too little room to run it.

      """
  })
}

test "published places use up the room for a closed project, except the reader's own"
    with scenarios {
  course = CourseRows {
    supervisors: ["Lynch,4", "Liskov,1"],
    projects: ["Raft,Lynch,1,2", "Paxos,Lynch,3,3", "Clocks,Liskov,2,2"],
    choices: ["Ann,Paxos,Raft", "Bo,Raft", "Cy,Paxos,Clocks", "Di,Clocks"],
    rankings: ["Lynch,Ann,2", "Lynch,Bo,3", "Lynch,Cy,1", "Liskov,Cy,1", "Liskov,Di,2"],
    lottery: drawn(["Di", "Cy", "Bo", "Ann"]),
    published: ["Ann,Raft", "Bo,Raft"],
  }

  with_course(course, () => {
    expect run_command("explain c") == CommandResult {
      stdout: """
        Private: for Ann
        You have a place on Raft with Lynch, your choice 2.
          Choice 1, Paxos: It was closed, as its group was below the minimum of 3.

        Private: for Bo
        You have a place on Raft with Lynch, your choice 1.

        Private: for Cy
        You have no place on any project that you chose.
          Choice 1, Paxos: It was closed, as its group was below the minimum of 3. Lynch's overall limit leaves too little room to run it.
          Choice 2, Clocks: It was closed, as its group was below the minimum of 2. Liskov's overall limit leaves too little room to run it.

        Private: for Di
        You have no place on any project that you chose.
          Choice 1, Clocks: It was closed, as its group was below the minimum of 2. Liskov's overall limit leaves too little room to run it.

        """,
    }
  })
}

test "a late student is told that published places are kept, and no other letter changes"
    with scenarios {
  with_course(example_with_late_flo, () => {
    earlier = example_letters.values().join("\n") + "\n"
    result = run_command("explain c")
    expect result.exit_code == 0 and result.stderr == not_published
    expect result.stdout == earlier + """
      Private: for Flo
      You have a place on Gossip with Liskov, your choice 3.
        Choice 1, Raft: It has no room for you, because published places are kept.
        Choice 2, Paxos: It has no room for you, because published places are kept.

      """
  })
}

test "an explanation hides who else applied, their ranks and the order of closings" with scenarios {
  course = CourseRows {
    ..example,
    projects: replaced(example.projects, "Paxos,Lynch,0", "Paxos,Lynch,2"),
    lottery: drawn(["Flo", "Ed", "Di", "Cy", "Bo", "Ann"]),
  }

  with_course(course, () => {
    before = run_command("explain c Di")
    expect before.stdout.contains("Clocks: It was closed")
    expect run_command("place c").stdout.contains("order:\n  Paxos\n  Clocks\n")

    // Flo applies too. Lynch ranks her above Di, and Liskov forgets to rank her.
    write_rows(:choices, example.choices + ["Flo,Paxos,Gossip"])
    write_rows(:rankings, replaced(example.rankings, "Lynch,Di,3", "Lynch,Di,5") + ["Lynch,Flo,3"])
    expect run_command("place c").stdout.contains("order:\n  Clocks\n  Paxos\n")
    expect run_command("explain c Di") == before
  })
}

test "a letter's file is named after its student, and stays in the folder" {
  expect letter_file_name("Zoë O'Neil Jr.") == "Zoë O'Neil Jr..txt"
  expect letter_file_name("../a") == "%2e.%2fa.txt"
  expect letter_file_name("a%2fb") == "a%252fb.txt"
  expect letter_file_name(`\:*?"<>|`) == "%5c%3a%2a%3f%22%3c%3e%7c.txt"
}

test "a file's name gives back its student's, so no two students share one" (name: Text) {
  stem = letter_file_name(name).strip_suffix(".txt") else panic("it has no extension")
  whole = if escaped(name).size <= 251 { stem } else { escaped(name) }
  expect whole.percent_decode() == name
}

test "a name is only shortened if it has to be" {
  expect letter_file_name("a".repeat(251)) == "{"a".repeat(251)}.txt"
  expect letter_file_name("ก".repeat(84)).starts_with("{"ก".repeat(66)}%~")
}

test "a shortened name is still its student's own" (ending: Text, other_ending: Text) {
  start = each("a", "ก", "/").repeat(252)
  file_name = letter_file_name(start + ending)
  expect (file_name == letter_file_name(start + other_ending)) == (ending == other_ending)
  expect file_name != letter_file_name(file_name.trim_suffix(".txt"))
}

test "each student's letter is saved in a file of its own" with scenarios {
  with_course(example, () => {
    expect run_command("place c --letters out") == CommandResult { stdout: example_groups }
    for name, text in example_letters { expect read_file("out/{name}.txt") == text }
  })
}

test "letters never go into a folder that's already there" with scenarios {
  with_course(example, () => {
    expect run_command("place c --letters c")
      == refusal(2, "the letters weren't saved: c: it already exists")
    expect read_file("c/choices.csv") == file_of(:choices, example.choices)
    expect read_file("c/Ann.txt") is none
  })
}

test "whatever fails, all the letters are saved or none" with scenarios {
  set_time_limit(120s)
  with_course(example, () => check_all_or_nothing("place c --letters out"))
}

test "two runs at once don't mix their letters" with scenarios {
  with_course(example, () => check_concurrent("place c --letters out", "place c --letters out"))
}
