// Keeps the published places, and places everyone else in the room that they leave.
import ./closing { shortfall }
import ./course {
  Course, Place, Project, ProjectId, Student, Supervisor, group_size, supervisor_load,
}
import ./fairness { is_fair, is_fair_round, is_ranked_higher, load_of, size_of, would_rather }
import ./placement { Placement, place }

pub fn place_round(course: Course) -> Placement {
  claim terminates
  claim is_fair_round(course, result.closed, result.places)

  // The rest are placed just as a course of their own would be.
  claim result.closed == place(remainder(course)).closed
  claim every id, promised in course.published {
    result.places[id]
      == if promised is none { place(remainder(course)).places[id] } else { promised }
  }

  // Only a project with a published member runs below its minimum.
  claim every id in 0..course.projects.size {
    if not result.closed.has(id) and shortfall(course, result.places, id) > 0 {
      size_of(course.published, id) > 0
    }
  }

  // The harm to avoid: a student who's still waiting sees a project that they wanted more go, in
  // this round, to someone ranked below them.
  claim every id, student in course.students {
    every at, choice in student.choices {
      every other, held in result.places {
        if course.published[id] is none
            and course.published[other] is none
            and held == choice
            and would_rather(student, at, result.places[id]) {
          not is_ranked_higher(course.supervisors[course.projects[choice].supervisor], id, other)
        }
      }
    }
  }

  rest = place(remainder(course))
  places: List<Place> =
    List.filled_by(course.students.size, id => course.published[id] else rest.places[id])
  proof joining_is_fair(course, remainder(course), rest.closed, rest.places, places)
  Placement { places, closed: rest.closed }
}

// The course that's left for the students without a published place. The others stay in it with no
// choices, so that every id and rank still means the same.
fn remainder(course: Course) -> Course {
  claim is_remainder(course, result)

  Course {
    supervisors: List.filled_by(course.supervisors.size, id => {
      supervisor = course.supervisors[id]
      taken = supervisor_load(course.projects, course.published, id)
      Supervisor { ..supervisor, limit: supervisor.limit - taken }
    }),
    projects: List.filled_by(course.projects.size, id => {
      project = course.projects[id]
      taken = group_size(course.published, id)

      // With a minimum of 0, it never closes.
      minimum = if taken > 0 { 0 } else { project.minimum }
      Project { ..project, minimum, places: project.places - taken }
    }),
    students: List.filled_by(course.students.size, id => {
      student = course.students[id]
      if course.published[id] is none {
        student
      } else {
        Student { name: student.name, choices: [] }
      }
    }),
    published: List.filled(course.students.size, none),
  }
}

spec fn is_remainder(course: Course, rest: Course) -> Bool {
  rest.supervisors.size == course.supervisors.size
    and rest.projects.size == course.projects.size
    and rest.students.size == course.students.size
    and every id, supervisor in course.supervisors {
      rest.supervisors[id].ranks == supervisor.ranks
        and rest.supervisors[id].limit
          == supervisor.limit - load_of(course.projects, course.published, id)
    }
    and every id, project in course.projects {
      rest.projects[id].supervisor == project.supervisor
        and rest.projects[id].places == project.places - size_of(course.published, id)
        and rest.projects[id].minimum
          == if size_of(course.published, id) > 0 { 0 } else { project.minimum }
    }
    and every id, student in course.students {
      if course.published[id] is none {
        rest.students[id].choices == student.choices
      } else {
        rest.students[id].choices.size == 0
      }
    }
}

// Each student's place is from one list or the other, and never from both.
spec fn is_joined(published: [Place], rest: [Place], places: [Place]) -> Bool {
  published.size == places.size and rest.size == places.size and every id, held in places {
    if published[id] is none {
      held == rest[id]
    } else {
      held == published[id] and rest[id] is none
    }
  }
}

// A fair placement of the remainder, with the published places put back, is a fair round.
proof fn joining_is_fair(
  course: Course,
  rest: Course,
  closed: [ProjectId],
  rest_places: [Place],
  places: [Place],
) {
  require is_remainder(course, rest), is_fair(rest, closed, rest_places)
  require is_joined(course.published, rest_places, places)
  require every id in closed { id < rest.projects.size and rest.projects[id].minimum > 0 }
  claim is_fair_round(course, closed, places)
  claim every id in 0..course.projects.size {
    size_of(places, id) == size_of(course.published, id) + size_of(rest_places, id)
  }

  prove every id in 0..course.projects.size {
    size_of(places, id) == size_of(course.published, id) + size_of(rest_places, id)
  }

  prove every id in 0..course.supervisors.size {
    load_of(course.projects, places, id)
      == load_of(course.projects, course.published, id) + load_of(rest.projects, rest_places, id)
  }
}
