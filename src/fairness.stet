// The rules of a placement, in the terms that the claims use. None of this runs, and it calls none
// of the code that it describes.
import ./course { Course, Place, Project, ProjectId, Student, Supervisor }

pub spec fn is_ranked_higher(supervisor: Supervisor, student: Int, other: Int) -> Bool {
  supervisor.ranks[student] is some(rank)
    and if supervisor.ranks[other] is some(other_rank) { rank < other_rank }
}

// The student is ranked higher, or has the same rank and is earlier in the lottery.
pub spec fn comes_before(supervisor: Supervisor, student: Int, other: Int) -> Bool {
  is_ranked_higher(supervisor, student, other)
    or (supervisor.ranks[student] == supervisor.ranks[other] and student < other)
}

pub spec fn size_of(places: [Place], project: Int) -> Int {
  places.count(place => place is some(held) and held == project)
}

pub spec fn is_under(projects: [Project], place: Place, supervisor: Int) -> Bool {
  place is some(held) and held < projects.size and projects[held].supervisor == supervisor
}

pub spec fn load_of(projects: [Project], places: [Place], supervisor: Int) -> Int {
  places.count(place => is_under(projects, place, supervisor))
}

pub spec fn is_within_limits(course: Course, places: [Place]) -> Bool {
  places.size == course.students.size
    and every id, project in course.projects { size_of(places, id) <= project.places }
    and every id, supervisor in course.supervisors {
      load_of(course.projects, places, id) <= supervisor.limit
    }
}

// The project's places have all gone to students who come before this one.
pub spec fn is_project_taken(course: Course, places: [Place], student: Int, project: Int) -> Bool {
  supervisor = course.supervisors[course.projects[project].supervisor]
  size_of(places, project) == course.projects[project].places and every other, place in places {
    if place is some(held) and held == project { comes_before(supervisor, other, student) }
  }
}

// The supervisor has reached their limit with students who all come before this one.
pub spec fn is_supervisor_taken(course: Course, places: [Place], student: Int, id: Int) -> Bool {
  load_of(course.projects, places, id) == course.supervisors[id].limit
    and every other, place in places {
      if is_under(course.projects, place, id) {
        comes_before(course.supervisors[id], other, student)
      }
    }
}

pub spec fn is_shut_out(course: Course, places: [Place], student: Int, project: Int) -> Bool {
  is_project_taken(course, places, student, project)
    or is_supervisor_taken(course, places, student, course.projects[project].supervisor)
}

// The supervisor's limit covers the project's minimum on top of everyone else who's placed with
// them.
pub spec fn limit_covers_minimum(
  course: Course,
  places: [Place],
  student: Int,
  project: Int,
) -> Bool {
  owner = course.projects[project].supervisor
  others = load_of(course.projects, places[..student], owner)
    + load_of(course.projects, places[student + 1..], owner)
  others + course.projects[project].minimum <= course.supervisors[owner].limit
}

// The student would rather have their choice at position `at` than `place`.
pub spec fn would_rather(student: Student, at: Int, place: Place) -> Bool {
  every earlier in 0..at + 1 { place != student.choices[earlier] }
}

// Rules 1 to 3 of NOTES.md, when nothing is published. Which spellings are one student is settled
// before this, in names.stet.
pub spec fn is_fair(course: Course, closed: [ProjectId], places: [Place]) -> Bool {
  is_within_limits(course, places)
    and every id, student in course.students {
      if places[id] is some(held) { student.choices.has(held) and not closed.has(held) }
    }
    and every id, student in course.students {
      every at, choice in student.choices {
        if would_rather(student, at, places[id]) {
          closed.has(choice) or is_shut_out(course, places, id, choice)
        }
      }
    }
}

// The project is full, or its supervisor is at their limit, and each of the students who have those
// places has a published one or comes before this student.
pub spec fn is_shut_out_in_round(
  course: Course,
  places: [Place],
  student: Int,
  project: Int,
) -> Bool {
  owner = course.projects[project].supervisor
  supervisor = course.supervisors[owner]
  (size_of(places, project) == course.projects[project].places and every other, place in places {
    if place is some(held) and held == project and course.published[other] is none {
      comes_before(supervisor, other, student)
    }
  })
    or (load_of(course.projects, places, owner) == supervisor.limit
      and every other, place in places {
        if is_under(course.projects, place, owner) and course.published[other] is none {
          comes_before(supervisor, other, student)
        }
      })
}

// Rules 1 to 3 and 8 of NOTES.md, in any round.
pub spec fn is_fair_round(course: Course, closed: [ProjectId], places: [Place]) -> Bool {
  is_within_limits(course, places)
    and every id, promised in course.published { promised is none or places[id] == promised }
    and every id, student in course.students {
      if places[id] is some(held) { student.choices.has(held) and not closed.has(held) }
    }
    and every id, student in course.students {
      every at, choice in student.choices {
        if course.published[id] is none and would_rather(student, at, places[id]) {
          closed.has(choice) or is_shut_out_in_round(course, places, id, choice)
        }
      }
    }
}
