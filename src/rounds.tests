import server/scenarios { read_file, run_command }
import ./course { Place }
import ./samples { course_of, random_course, random_later_round }
import ./scenes {
  CourseRows, example, file_of, first_round, published_example, replaced, with_course,
}

fn round_of(course: Course, published: [Place]) -> Placement {
  place_round(Course { ..course, published })
}

test "a published student isn't displaced, and doesn't move up" {
  course = course_of([(9, [2, 1])], [(0, 0, 1), (0, 0, 1)], [[0, 1], [1]])
  expect round_of(course, [1, none]) == Placement { places: [1, none], closed: [] }
}

test "a published place counts toward its supervisor's limit" {
  course = course_of([(2, [3, 2, 1])], [(0, 0, 5), (0, 0, 5)], [[0], [1], [1]])
  expect round_of(course, [0, none, none]).places == [0, none, 1]
}

test "a project with a published member stays open, and takes others while it's short" {
  course = course_of([(9, [1, 1])], [(0, 3, 3)], [[0], [0]])
  expect round_of(course, [0, none]) == Placement { places: [0, 0], closed: [] }
}

test "students with published places can't save a project, so it closes as hopeless" {
  course =
    course_of([(9, [1, 1, 1, 1])], [(0, 3, 3), (0, 3, 3), (0, 0, 1)], [[0, 1], [0, 1], [1], [0, 2]])
  expect round_of(course, [none, none, none, 2]) == Placement { places: [1, 1, 1, 2], closed: [0] }
}

test "with nothing published, a round is the plain placement" (seed: u32) {
  course = random_course(seed, 30, 8)
  expect place_round(course) == place(course)
}

test "round after round, places are kept and nothing overflows" (seed: u32) {
  var course = random_later_round(seed, 30, 8)
  for _ in 0..3 {
    placement = place_round(course)
    for id, promised in course.published {
      expect promised is none or placement.places[id] == promised
    }

    for id in placement.closed { expect not placement.places.has(id) }
    course = Course { ..course, published: placement.places }  // This checks the limits.
  }
}

test "a closed project may run in a later round, and a short one says so" with scenarios {
  course = CourseRows {
    ..published_example,
    choices: replaced(example.choices, "Ed,Paxos,Raft", "Ed,Paxos,Raft,Clocks") + ["Flo,Clocks"],
    rankings: example.rankings + ["Liskov,Ed,2", "Liskov,Flo,3"],
    withdrawn: ["Di"],
  }

  with_course(course, () => {
    expect run_command("place c").stdout == """
      Clocks (Liskov): 2 of 2 places
        Ed
        Flo

      Gossip (Liskov): 1 of 3 places, below its minimum of 2
        Bo

      Paxos (Lynch): 0 of 2 places

      Raft (Lynch): 2 of 2 places
        Ann
        Cy

      Placed 5 of 5 students.

      """
    expect read_file("c/published.csv") == file_of(:published, first_round)
  })
}
