import unicode
import ./samples { course_of, random_course }
import ./sheet { Mistake }

fn three_by_three() -> Course {
  course_of([(3, [1, 2, none])], [(0, 0, 1), (0, 0, 2), (0, 0, 3)], [[0, 1], [2], []])
}

fn drawn(course: Course, seed: Int) -> Lottery { Lottery {}.draw_missing(course, seed) }

test "a lottery reads back as it was written" {
  lottery = Lottery { students: ["Lee, Ann", `Bo "B"`, "=Cy"], projects: ["Raft", "=Cy"] }
  expect read_lottery(lottery.appended_to("kind,name\n")) == lottery
}

test "any name that's accepted reads back from the lottery" (typed: Text) {
  row = Row {
    sheet: :choices,
    line: 2,
    cells: ["{unicode.trim(each("", "\"", ",", "\u{feff}") + typed)}"],
  }

  var names = Names("student")
  name = names.add(row, 0) catch Mistake(_) { return }
  lottery = Lottery { students: [name], projects: [name] }
  expect read_lottery(lottery.appended_to("kind,name" + each("", "\n", "\r\n"))) == lottery
}

test "a repeated name or an unknown kind is refused" {
  expect read_lottery(
    "kind,name\nstudent,Ann\n" + each("student,ann", "teacher,Bo")
  ) fails Mistake { sheet: :lottery, line: 3, .. }
}

test "a late student goes after those who were already drawn" {
  recorded =
    "kind,name,note\nstudent,STUDENT2,by hand\nstudent,gone\nstudent,student0" + each("", "\n")
  added = read_lottery(recorded).draw_missing(three_by_three(), 1)
  lottery = read_lottery(added.appended_to(recorded))
  expect lottery.students == ["STUDENT2", "gone", "student0", "student1"]
  expect lottery.projects.sorted() == ["project0", "project1", "project2"]
}

test "every order is about as likely" {
  var counts = Map<List<Text>, Int>()
  for_projects = each(false, true)
  for seed in 0..1200 {
    lottery = drawn(three_by_three(), seed)
    counts.increment(if for_projects { lottery.projects } else { lottery.students })
  }

  expect counts.size == 6 and counts.values().all(count => 150 <= count <= 250)
}

test "ranks, choices and published places follow their owners into lottery order" {
  lottery = Lottery {
    students: ["student1", "gone", "STUDENT2", "student0"],
    projects: ["project2", "project0", "project1"],
  }

  course = lottery.arrange(Course { ..three_by_three(), published: [1, 2, none] })
  expect course.published == [0, none, 2]
  expect course.projects.map(project => project.places) == [3, 1, 2]
  expect course.supervisors[0].ranks == [2, none, 1]
  expect course.students == [
    Student { name: "student1", choices: [0] },
    Student { name: "student2", choices: [] },
    Student { name: "student0", choices: [1, 2] },
  ]
}

test "someone who wasn't drawn is refused" {
  lottery = Lottery { ..drawn(three_by_three(), 1), students: ["student0", "student2"] }
  expect lottery.arrange(three_by_three()) fails NotDrawn { name: "student1" }
}

test "the order of the rows makes no difference" (seed: u32) {
  course = random_course(seed, 12, 6)
  lottery = drawn(course, 1)
  expect lottery.arrange(drawn(course, 2).arrange(course)) == lottery.arrange(course)
}
