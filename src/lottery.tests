import unicode
import server/scenarios {
  CommandResult, check_all_or_nothing, check_concurrent, read_file, read_file_bytes, run_command,
  write_file,
}
import ./samples { course_of, random_course }
import ./scenes { CourseRows, drawn, example, refusal, undrawn_example, with_course, write_rows }
import ./sheet { Mistake }

fn three_by_three() -> Course {
  course_of([(3, [1, 2, none])], [(0, 0, 1), (0, 0, 2), (0, 0, 3)], [[0, 1], [2], []])
}

fn draw_all(course: Course, seed: Int) -> Lottery { Lottery {}.draw_missing(course, seed) }

test "a lottery reads back as it was written" {
  lottery = Lottery { students: ["Lee, Ann", `Bo "B"`, "=Cy"], projects: ["Raft", "=Cy"] }
  expect read_lottery(lottery.appended_to("kind,name\n")) == lottery
}

test "any name that's accepted reads back from the lottery" (typed: Text) {
  row = Row {
    sheet: :choices,
    line: 2,
    cells: ["{unicode.trim(each("", "\"", ",", "\u{feff}") + typed)}"],
  }

  var names = Names("student")
  name = names.add(row, 0) catch Mistake(_) { return }
  lottery = Lottery { students: [name], projects: [name] }
  expect read_lottery(lottery.appended_to("kind,name" + each("", "\n", "\r\n"))) == lottery
}

test "a repeated name or an unknown kind is refused" {
  expect read_lottery(
    "kind,name\nstudent,Ann\n" + each("student,ann", "teacher,Bo")
  ) fails Mistake { sheet: :lottery, line: 3, .. }
}

test "a late student goes after those who were already drawn" {
  recorded =
    "kind,name,note\nstudent,STUDENT2,by hand\nstudent,gone\nstudent,student0" + each("", "\n")
  added = read_lottery(recorded).draw_missing(three_by_three(), 1)
  lottery = read_lottery(added.appended_to(recorded))
  expect lottery.students == ["STUDENT2", "gone", "student0", "student1"]
  expect lottery.projects.sorted() == ["project0", "project1", "project2"]
}

test "every order is about as likely" {
  var counts = Map<List<Text>, Int>()
  for_projects = each(false, true)
  for seed in 0..1200 {
    lottery = draw_all(three_by_three(), seed)
    counts.increment(if for_projects { lottery.projects } else { lottery.students })
  }

  expect counts.size == 6 and counts.values().all(count => 150 <= count <= 250)
}

test "ranks, choices and published places follow their owners into lottery order" {
  lottery = Lottery {
    students: ["student1", "gone", "STUDENT2", "student0"],
    projects: ["project2", "project0", "project1"],
  }

  course = lottery.arrange(Course { ..three_by_three(), published: [1, 2, none] })
  expect course.published == [0, none, 2]
  expect course.projects.map(project => project.places) == [3, 1, 2]
  expect course.supervisors[0].ranks == [2, none, 1]
  expect course.students == [
    Student { name: "student1", choices: [0] },
    Student { name: "student2", choices: [] },
    Student { name: "student0", choices: [1, 2] },
  ]
}

test "someone who wasn't drawn is refused" {
  lottery = Lottery { ..draw_all(three_by_three(), 1), students: ["student0", "student2"] }
  expect lottery.arrange(three_by_three()) fails NotDrawn { name: "student1" }
}

test "the order of the rows makes no difference" (seed: u32) {
  course = random_course(seed, 12, 6)
  lottery = draw_all(course, 1)
  expect lottery.arrange(draw_all(course, 2).arrange(course)) == lottery.arrange(course)
}

fn saved_lottery() -> Text { read_file("c/lottery.csv") else panic("there's no lottery") }

test "the lottery is drawn once, and later only added to" with scenarios {
  with_course(undrawn_example, () => {
    expect run_command("draw c")
      == CommandResult { stdout: "Added 5 students and 4 projects to lottery.csv.\n" }
    first = saved_lottery()
    expect run_command("draw c").stdout == "Added 0 students and 0 projects to lottery.csv.\n"
    expect saved_lottery() == first

    write_rows(:choices, example.choices + ["Flo,Raft"])
    expect run_command("draw c").stdout == "Added 1 student and 0 projects to lottery.csv.\n"
    expect read_lottery(saved_lottery()).students == read_lottery(first).students + ["Flo"]
  })
}

test "a damaged lottery isn't drawn afresh" with scenarios {
  with_course(undrawn_example, () => {
    write_file("c/lottery.csv", "")
    expect run_command("draw c")
      == refusal(1, "lottery.csv:1: the header has to begin with kind,name")
    expect saved_lottery() == ""
  })
}

test "a lottery that isn't UTF-8 is left as it was" with scenarios {
  with_course(undrawn_example, () => {
    latin1 = concat(["kind,name\nstudent,Zo", [0xeb], "\n"])
    write_file("c/lottery.csv", latin1)
    expect run_command("draw c") == refusal(2, `"c/lottery.csv": it isn't UTF-8 text`)
    expect read_file_bytes("c/lottery.csv") == latin1
  })
}

// A lone newcomer has only one possible turn, so that the outcomes of different runs can be
// compared.
fn draw_then_add_a_student() {
  expect run_command("draw c").exit_code == 0
  write_rows(:choices, example.choices + ["Flo,Raft"])
}

test "two draws at once act as if one ran after the other" with scenarios {
  with_course(undrawn_example, () => {
    draw_then_add_a_student()
    check_concurrent("draw c", "draw c")
  })
}

test "whatever fails, the lottery is the old one or the new one" with scenarios {
  with_course(undrawn_example, () => {
    draw_then_add_a_student()
    check_all_or_nothing("draw c")
  })
}

test "the recorded lottery decides who wins a tie" with scenarios {
  course = CourseRows { ..example, lottery: drawn(["Ed", "Di", "Bo", "Cy", "Ann"]) }
  with_course(course, () => {
    expect run_command("place c").stdout.contains("Raft (Lynch): 2 of 2 places\n  Ann\n  Bo\n")
  })
}

test "nobody is placed until everyone is in the lottery" with scenarios {
  with_course(undrawn_example, () => {
    expect run_command("place c")
      == refusal(1, "there's no lottery.csv yet, so run the draw command first")
    write_rows(:lottery, drawn(["Ed", "Di", "Bo", "Ann"]))
    expect run_command("place c")
      == refusal(1, `"Cy" isn't in lottery.csv, so run the draw command again`)
  })
}

test "a late student is drawn last, and doesn't get the turn of one who left" with scenarios {
  course = CourseRows {
    supervisors: ["Lynch,3"],
    projects: ["Raft,Lynch,1,1", "Paxos,Lynch,1,2"],
    choices: ["Abe,Raft,Paxos", "Bo,Raft,Paxos"],
    rankings: ["Lynch,Abe,1", "Lynch,Bo,1"],
    lottery: ["student,Gus", "student,Bo", "project,Paxos", "project,Raft"],
  }

  with_course(course, () => {
    expect run_command("place c")
      == refusal(1, `"Abe" isn't in lottery.csv, so run the draw command again`)
    expect run_command("draw c")
      == CommandResult { stdout: "Added 1 student and 0 projects to lottery.csv.\n" }
    expect run_command("explain c abe") == CommandResult {
      stdout: """
        Private: for Abe
        You have a place on Paxos with Lynch, your choice 2.
          Choice 1, Raft: It is full. Everyone on it was ranked above you, or tied with you and ahead in the lottery.

        """,
    }
  })
}
