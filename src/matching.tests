import ./samples { course_of, random_course }

test "an offer is provisional, and a displaced student moves on" {
  course = course_of([(3, [3, 2, 1])], [(0, 0, 1), (0, 0, 1)], [[0, 1], [0, 1], [0]])
  expect deferred_acceptance(course, []) == [none, 1, 0]
}

test "a supervisor's limit displaces a student from another of their projects" {
  course = course_of([(1, [2, 1])], [(0, 0, 5), (0, 0, 5)], [[0], [1]])
  expect deferred_acceptance(course, []) == [none, 1]
}

test "a full project doesn't displace anyone from the supervisor's other projects" {
  course = course_of([(2, [1, 3, 2])], [(0, 0, 1), (0, 0, 1)], [[0], [1], [0]])
  expect deferred_acceptance(course, []) == [0, 1, none]
}

test "the lottery settles a tie" {
  course = course_of([(2, [1, 1])], [(0, 0, 1)], [[0], [0]])
  expect deferred_acceptance(course, []) == [0, none]
}

test "closed projects and limits of 0 are passed over" {
  course =
    course_of([(0, [1]), (1, [1])], [(0, 0, 1), (1, 0, 0), (1, 0, 1), (1, 0, 1)], [[0, 1, 2, 3]])
  expect deferred_acceptance(course, [2]) == [3]
}

// The model below tries every way to place the students, and calls none of the code.
fn every_placement(course: Course) -> List<List<Place>> {
  var placements: List<List<Place>> = [[]]
  for student in course.students {
    var options: List<Place> = [none]
    for choice in student.choices { options.push(choice) }
    placements = placements.flat_map(start => options.map(place => start + [place]))
  }

  placements
}

fn position(course: Course, places: [Place], student: Int) -> Int {
  choices = course.students[student].choices
  choices.find_where(choice => places[student] == choice) else choices.size
}

// A placement is stable as Abraham, Irving and Manlove define it for student-project allocation.
fn is_stable_by_model(course: Course, places: [Place]) -> Bool {
  everyone = List.filled_by(places.size, id => id)
  for id, project in course.projects {
    supervisor = course.supervisors[project.supervisor]
    standing = everyone.map(student => (supervisor.ranks[student] else 99) * 100 + student)
    group = everyone.filter(student => places[student] == id)
    supervised = everyone.filter(student => {
      places[student] is some(held) and course.projects[held].supervisor == project.supervisor
    })

    if group.size > project.places or supervised.size > supervisor.limit { return false }
    for student in everyone {
      if not course.students[student].choices[..position(course, places, student)].has(id) {
        continue
      }

      could_move = if group.size == project.places {
        group.any(other => standing[other] > standing[student])
      } else {
        supervised.size < supervisor.limit
          or supervised.any(other => standing[other] >= standing[student])
      }

      if could_move { return false }
    }
  }

  true
}

fn expect_best_stable_placement(course: Course) {
  places = deferred_acceptance(course, [])
  stable = every_placement(course).filter(other => is_stable_by_model(course, other))
  expect stable.has(places)
  for other in stable {
    for student in 0..places.size {
      expect position(course, places, student) <= position(course, other, student)
    }
  }
}

test "students get their way where the supervisors would have it the other way round" {
  course = course_of([(1, [2, 1]), (1, [1, 2])], [(0, 0, 1), (1, 0, 1)], [[0, 1], [1, 0]])
  expect is_stable_by_model(course, [1, 0])
  expect deferred_acceptance(course, []) == [0, 1]
}

test "no stable placement is better for any student" (seed: u32) {
  expect_best_stable_placement(random_course(seed, 5, 4))
}

test "a larger course is stable" (seed: u32) {
  course = random_course(seed, 30, 8)
  expect is_stable_by_model(course, deferred_acceptance(course, []))
}
