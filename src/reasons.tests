import ./course { Rank }
import ./rounds { place_round }
import ./samples { course_of }

fn reasons_of(course: Course, id: StudentId) -> List<Reason> {
  reasons(course, place_round(course), id)
}

test "only the choices above a student's place have reasons" {
  course =
    course_of([(9, [1, 2])], [(0, 0, 1), (0, 2, 2), (0, 0, 1), (0, 0, 0)], [[0, 3], [0, 1, 2, 3]])
  expect reasons_of(course, 0) == []
  expect reasons_of(course, 1) == [:project_full(:rank), :closed(:enough)]
}

test "a supervisor's limit is the reason when the project has room" {
  course = course_of([(1, [1, 1, 2])], [(0, 0, 1), (0, 0, 1)], [[0], [0, 1], [0, 1]])
  expect reasons_of(course, 1) == [:both_full(:lottery), :supervisor_full(:lottery)]
  expect reasons_of(course, 2) == [:both_full(:rank), :supervisor_full(:rank)]
}

test "a tie with someone on another project only counts if the supervisor is at their limit" {
  (limit, reason) = each((3, Reason.project_full(:rank)), (2, Reason.both_full(:lottery)))
  course = course_of([(limit, [1, 2, 2])], [(0, 0, 1), (0, 0, 1)], [[0], [1], [0]])
  expect reasons_of(course, 2) == [reason]
}

test "the limit isn't given with a full project if the supervisor took someone who's behind" {
  // The last student is ranked lower, is unranked, or is tied and later in the lottery.
  rank: Rank? = each(3, none, 2)
  course = course_of([(2, [1, 2, rank])], [(0, 0, 1), (0, 0, 1)], [[0], [0], [1]])
  expect reasons_of(course, 1) == [:project_full(:rank)]
  expect reasons_of(Course { ..course, published: [none, none, 1] }, 1) == [:project_full(:rank)]
}

test "the limit isn't given with a full project if the student helps to fill it" {
  course = course_of([(2, [1, 2])], [(0, 0, 1), (0, 0, 1)], [[0], [0, 1]])
  expect reasons_of(course, 1) == [:project_full(:rank)]
  expect reasons_of(Course { ..course, published: [0, 1] }, 1) == [:project_full(:rank)]
}

test "enough of a limit is left if a closed project's minimum fits beside the other students" {
  // Ranks don't matter, and nor does whether the reader has a place with this supervisor.
  (limit, reason) = each((3, Reason.closed(:enough)), (2, Reason.closed(:too_little)))
  choices: List<ProjectId> = each([1], [1, 0])
  course = course_of([(limit, [each(1, 3), 2])], [(0, 0, 2), (0, 2, 2)], [choices, [0]])
  expect reasons_of(course, 0) == [reason]
  expect reasons_of(Course { ..course, published: [none, 0] }, 0) == [reason]
}

test "unranked students tie with each other" {
  course = course_of([(2, [none, none])], [(0, 0, 1)], [[0], [0]])
  expect reasons_of(course, 1) == [:project_full(:lottery)]
}

test "published places are only blamed if one of their holders isn't ahead" {
  course = course_of([(2, [2, 1, 2, 2, 3])], [(0, 0, 2), (0, 0, 1)], List.filled(5, [0, 1]))
  later = Course { ..course, published: [none, none, 0, none, none] }
  expect reasons_of(later, 0) == [:others_places_kept, :others_places_kept]
  expect reasons_of(later, 3) == [:both_full(:lottery), :supervisor_full(:lottery)]
  expect reasons_of(later, 4) == [:both_full(:rank), :supervisor_full(:rank)]
}

test "a published student gets an ordinary reason wherever it's true" {
  course = course_of(
    [(1, [2, 1]), (9, [1, 1])],
    [(0, 0, 1), (0, 0, 1), (1, 1, 1), (1, 0, 1), (1, 0, 1)],
    [[0, 1, 2, 3, 4], [0]],
  )
  expect reasons_of(Course { ..course, published: [4, none] }, 0)
    == [:both_full(:rank), :supervisor_full(:rank), :closed(:enough), :own_place_kept]
}

test "a student who helps to fill a supervisor's limit isn't ahead of themselves" {
  course = course_of([(2, [2, 1])], [(0, 0, 1), (0, 0, 2)], [[0, 1], [1]])
  expect reasons_of(Course { ..course, published: [1, 1] }, 0) == [:own_place_kept]
}
