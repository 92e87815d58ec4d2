import server/scenarios { CommandResult, read_file, run_command }
import ./rounds { place_round }
import ./samples { course_of }
import ./scenes {
  CourseRows, drawn, example_with_late_flo, file_of, first_round, published_example,
  undrawn_example, with_course, write_rows,
}

fn report_of(course: Course) -> Text { vacancies_report(course, place_round(course)) }

test "free seats are the fewer of a project's places and its supervisor's limit" {
  course = course_of([(4, [1, 1])], [(0, 0, 1), (0, 0, 2), (0, 0, 9), (0, 0, 0)], [[0], [1]])
  expect report_of(course)
    == "supervisor0 can take 2 more:\n  project1: 1 free\n  project2: 2 free\n"
}

test "a closed project is only listed if there's room for its minimum" {
  course = course_of([(2, []), (1, [])], [(0, 3, 3), (0, 2, 3), (1, 2, 2)], [])
  expect report_of(course) == "supervisor0 can take 2 more:\n  project1: 2 free, needs 2 to run\n"
}

test "a short project with a published member is open, so it needs nobody" {
  course = course_of([(2, [1])], [(0, 3, 3)], [[0]])
  expect report_of(Course { ..course, published: [0] })
    == "supervisor0 can take 1 more:\n  project0: 1 free\n"
}

test "a supervisor with room but nothing to list is left out" {
  expect report_of(course_of([(5, [1]), (5, [1])], [(0, 0, 1)], [[0]])) == "No vacancies.\n"
}

test "vacancies are the room that the next round would leave" with scenarios {
  with_course(CourseRows { ..published_example, withdrawn: ["Ann"] }, () => {
    expect run_command("vacancies c") == CommandResult {
      stdout: "Liskov can take 2 more:\n  Clocks: 2 free, needs 2 to run\n  Gossip: 1 free\n",
    }

    expect read_file("c/published.csv") == file_of(:published, first_round)
  })
}

test "a full course has no vacancies" with scenarios {
  course = CourseRows { ..example_with_late_flo, published: first_round + ["Flo,Gossip"] }
  with_course(course, () => {
    expect run_command("vacancies c") == CommandResult { stdout: "No vacancies.\n" }
  })
}

test "vacancies are in order of names, and need the lottery" with scenarios {
  course = CourseRows { ..undrawn_example, supervisors: ["Lynch,6", "liskov,2"] }
  with_course(course, () => {
    expect run_command("vacancies c") == run_command("place c")
    write_rows(:lottery, drawn(["Ed", "Di", "Cy", "Bo", "Ann"]))
    write_rows(:withdrawn, ["Bo", "Cy", "Di"])
    expect run_command("vacancies c").stdout == """
      liskov can take 2 more:
        Clocks: 2 free, needs 2 to run
        Gossip: 2 free, needs 2 to run
      Lynch can take 4 more:
        Paxos: 1 free
        Raft: 1 free

      """
  })
}
