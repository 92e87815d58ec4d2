import ./rounds { place_round }
import ./samples { course_of }

fn report_of(course: Course) -> Text { vacancies_report(course, place_round(course)) }

test "free seats are the fewer of a project's places and its supervisor's limit" {
  course = course_of([(4, [1, 1])], [(0, 0, 1), (0, 0, 2), (0, 0, 9), (0, 0, 0)], [[0], [1]])
  expect report_of(course)
    == "supervisor0 can take 2 more:\n  project1: 1 free\n  project2: 2 free\n"
}

test "a closed project is only listed if there's room for its minimum" {
  course = course_of([(2, []), (1, [])], [(0, 3, 3), (0, 2, 3), (1, 2, 2)], [])
  expect report_of(course) == "supervisor0 can take 2 more:\n  project1: 2 free, needs 2 to run\n"
}

test "a short project with a published member is open, so it needs nobody" {
  course = course_of([(2, [1])], [(0, 3, 3)], [[0]])
  expect report_of(Course { ..course, published: [0] })
    == "supervisor0 can take 1 more:\n  project0: 1 free\n"
}

test "a supervisor with room but nothing to list is left out" {
  expect report_of(course_of([(5, [1]), (5, [1])], [(0, 0, 1)], [[0]])) == "No vacancies.\n"
}
