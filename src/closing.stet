// Which undersubscribed project closes next, in the terms that the claims use. None of this runs,
// and it calls none of the code that it describes.
import ./course { Course, Place, ProjectId }
import ./fairness { is_fair, size_of }

// How many more students the project needs.
pub spec fn shortfall(course: Course, places: [Place], id: Int) -> Int {
  course.projects[id].minimum - size_of(places, id)
}

pub spec fn is_undersubscribed(
  course: Course,
  closed: [ProjectId],
  places: [Place],
  id: ProjectId,
) -> Bool {
  id < course.projects.size and not closed.has(id) and shortfall(course, places, id) > 0
}

// Too few students chose it, or its supervisor's limit is too low.
pub spec fn is_hopeless(course: Course, id: ProjectId) -> Bool {
  project = course.projects[id]
  course.students.count(student => student.choices.has(id)) < project.minimum
    or course.supervisors[project.supervisor].limit < project.minimum
}

// The order that README.md gives, for two undersubscribed projects.
pub spec fn closes_before(
  course: Course,
  places: [Place],
  id: ProjectId,
  other: ProjectId,
) -> Bool {
  has_students = size_of(places, id) > 0
  if is_hopeless(course, id) != is_hopeless(course, other) {
    is_hopeless(course, id)
  } else if not is_hopeless(course, id) and has_students != (size_of(places, other) > 0) {
    has_students
  } else if shortfall(course, places, id) != shortfall(course, places, other) {
    shortfall(course, places, id) > shortfall(course, places, other)
  } else {
    id > other
  }
}

pub spec fn is_next_to_close(
  course: Course,
  closed: [ProjectId],
  places: [Place],
  id: ProjectId,
) -> Bool {
  is_undersubscribed(course, closed, places, id) and every other in 0..course.projects.size {
    if other != id and is_undersubscribed(course, closed, places, other) {
      closes_before(course, places, id, other)
    }
  }
}

// Closing a hopeless project first costs nobody a place that they could have kept, since it's below
// its minimum whichever others close.
pub proof fn hopeless_project_never_runs(
  course: Course,
  closed: [ProjectId],
  places: [Place],
  id: ProjectId,
) {
  require id < course.projects.size, is_hopeless(course, id), is_fair(course, closed, places)
  claim shortfall(course, places, id) > 0
}
