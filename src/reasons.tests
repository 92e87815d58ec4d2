import ./placement { place }
import ./samples { course_of }

fn reasons_of(course: Course, id: StudentId) -> List<Reason> { reasons(course, place(course), id) }

test "only the choices above a student's place have reasons" {
  course =
    course_of([(9, [1, 2])], [(0, 0, 1), (0, 2, 2), (0, 0, 1), (0, 0, 0)], [[0, 3], [0, 1, 2, 3]])
  expect reasons_of(course, 0) == []
  expect reasons_of(course, 1) == [:project_full(:rank), :closed]
}

test "a supervisor's limit is the reason when the project has room" {
  course = course_of([(1, [1, 1, 2])], [(0, 0, 1), (0, 0, 1)], [[0], [0, 1], [0, 1]])
  expect reasons_of(course, 1) == [:project_full(:lottery), :supervisor_full(:lottery)]
  expect reasons_of(course, 2) == [:project_full(:rank), :supervisor_full(:rank)]
}

test "a tie with someone on another project didn't decide a full one" {
  course = course_of([(2, [1, 2, 2])], [(0, 0, 1), (0, 0, 1)], [[0], [1], [0]])
  expect reasons_of(course, 2) == [:project_full(:rank)]
}

test "unranked students tie with each other" {
  course = course_of([(2, [none, none])], [(0, 0, 1)], [[0], [0]])
  expect reasons_of(course, 1) == [:project_full(:lottery)]
}
