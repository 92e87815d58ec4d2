import ./course { Rank }
import ./samples { course_of, random_course }

// One supervisor, who has room for everyone and ranks nobody, runs projects with these minimums.
fn roomy_course(minimums: [Size], choices: [List<ProjectId>]) -> Course {
  course_of([(9, List.filled(choices.size, none))], minimums.map(least => (0, least, 9)), choices)
}

test "the project furthest below its minimum closes, which saves the other" {
  expect place(roomy_course([3, 3], [[0, 1], [1, 0], [1, 0]]))
    == Placement { places: [1, 1, 1], closed: [0] }
}

test "the lottery decides between equally short projects" {
  expect place(roomy_course([2, 2], [[0, 1], [1, 0]])) == Placement { places: [0, 0], closed: [1] }
}

test "a project with too few applicants closes first" {
  expect place(roomy_course([3, 3], [[0, 1], [0, 1], [1]]))
    == Placement { places: [1, 1, 1], closed: [0] }
}

test "a project whose supervisor's limit is below its minimum closes first" {
  unranked: List<Rank?> = [none, none, none]
  course =
    course_of([(2, unranked), (3, unranked)], [(0, 3, 3), (1, 3, 3)], [[0, 1], [0, 1], [1, 0]])
  expect place(course) == Placement { places: [1, 1, 1], closed: [0] }
}

test "an empty project stays open for the students of other closings" {
  expect place(roomy_course([2, 2, 2], [[0, 2, 1], [1, 2, 0]]))
    == Placement { places: [0, 0], closed: [1, 2] }
  expect place(roomy_course([2, 2, 2], [[0, 2], [1, 2]]))
    == Placement { places: [2, 2], closed: [1, 0] }
}

test "an empty project closes in the end, unless its minimum is 0" {
  expect place(roomy_course([1, 1, 0], [[0, 1, 2]])) == Placement { places: [0], closed: [1] }
}

test "a rerun gives back a place that was lost to a closed project" {
  course = course_of([(1, [1, 2])], [(0, 2, 2), (0, 1, 1)], [[0], [1]])
  expect deferred_acceptance(course, []) == [0, none]
  expect place(course) == Placement { places: [none, 1], closed: [0] }
}

test "a course may have no students" {
  expect place(roomy_course([1], [])) == Placement { places: [], closed: [0] }
}

test "a group is empty if it's closed, and otherwise within its range" (seed: u32) {
  course = random_course(seed, 30, 8)
  placement = place(course)
  for id, project in course.projects {
    size = placement.places.count(held => held == id)
    expect if placement.closed.has(id) {
      size == 0
    } else {
      project.minimum <= size <= project.places
    }
  }
}
