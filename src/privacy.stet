// What a student's letter may depend on. None of this runs, and it shares no code with the letter,
// so a fact that's added to a letter isn't allowed here by accident.
import ./course { Course, ProjectId, StudentId }
import ./fairness {
  is_shut_out, is_supervisor_taken, is_under, limit_covers_minimum, size_of, would_rather,
}
import ./placement { Placement }

// The project's name and size, and its supervisor's name and limit. No student has a say in these.
spec fn terms_of(course: Course, id: ProjectId) -> (Text, Size, Size, Text, Size) {
  project = course.projects[id]
  supervisor = course.supervisors[project.supervisor]
  (project.name, project.minimum, project.places, supervisor.name, supervisor.limit)
}

// `has_tie` is whether the student has the same rank as anyone who got the places: the project's if
// it's just `full`, and otherwise all of its supervisor's. If the places didn't all go to students
// who are ahead, all that counts is whether the student's own is published.
spec type Obstacle =
  | closed(limit_covers_minimum: Bool)
  | published(is_own: Bool)
  | full(has_tie: Bool)
  | full_at_limit(has_tie: Bool)
  | supervisor_at_limit(has_tie: Bool)

spec fn obstacle(
  course: Course,
  placement: Placement,
  id: StudentId,
  choice: ProjectId,
) -> Obstacle {
  project = course.projects[choice]
  ranks = course.supervisors[project.supervisor].ranks
  has_tie_on_any_project = any other, place in placement.places {
    is_under(course.projects, place, project.supervisor) and ranks[other] == ranks[id]
  }

  if placement.closed.has(choice) {
    :closed(limit_covers_minimum(course, placement.places, id, choice))
  } else if not is_shut_out(course, placement.places, id, choice) {
    :published(course.published[id] is not none)
  } else if size_of(placement.places, choice) != project.places {
    :supervisor_at_limit(has_tie_on_any_project)
  } else if project.places > 0
      and is_supervisor_taken(course, placement.places, id, project.supervisor) {
    :full_at_limit(has_tie_on_any_project)
  } else {
    :full(any other, place in placement.places { place == choice and ranks[other] == ranks[id] })
  }
}

// In both courses the student has the same name, choices and place, and the same obstacle to each
// higher choice. All else may differ: who is enrolled, what they chose, how they were ranked, the
// lottery, the other projects and groups, and the order of closings.
pub spec fn looks_the_same(
  course: Course,
  placement: Placement,
  id: StudentId,
  other: Course,
  other_placement: Placement,
  other_id: StudentId,
) -> Bool {
  student = course.students[id]
  twin = other.students[other_id]
  student.name == twin.name
    and student.choices.size == twin.choices.size
    and every at, choice in student.choices {
      terms_of(course, choice) == terms_of(other, twin.choices[at])
        and (placement.places[id] == choice)
          == (other_placement.places[other_id] == twin.choices[at])
        and if would_rather(student, at, placement.places[id]) {
          obstacle(course, placement, id, choice)
            == obstacle(other, other_placement, other_id, twin.choices[at])
        }
    }
}
