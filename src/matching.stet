// Deferred acceptance with students applying, and with limits on both projects and supervisors.
import ./course { Course, Project, ProjectId, StudentId, Supervisor, SupervisorId }

// The project that a student is on, if any. A list of these has one for each student.
pub type Place = ProjectId?

pub fn group_size(places: [Place], project: ProjectId) -> Size {
  places.count(place => place == project)
}

pub fn is_supervised_by(projects: [Project], place: Place, supervisor: SupervisorId) -> Bool {
  place is some(project) and project < projects.size and projects[project].supervisor == supervisor
}

pub fn supervisor_load(projects: [Project], places: [Place], supervisor: SupervisorId) -> Size {
  places.count(place => is_supervised_by(projects, place, supervisor))
}

// Returns the student whom the supervisor wants least, of those whose place is contested.
inline fn weakest(
  supervisor: Supervisor,
  places: [Place],
  is_contested: pure fn(Place) -> Bool,
) -> StudentId? {
  var found: StudentId? = none
  for student, place in places {
    if not is_contested(place) { continue }
    if found is some(other) and supervisor.prefers(student, other) { continue }
    found = student
  }

  found
}

// Has a student with no place apply to a project. Returns whoever is left without a place by that:
// the applicant, a student whose offer they took, or none if there was room.
fn apply(
  course: Course,
  edit places: List<Place>,
  student: StudentId,
  project: ProjectId,
) -> StudentId? {
  owner = course.projects[project].supervisor
  supervisor = course.supervisors[owner]

  // If both are full the project comes first, since a place on another project wouldn't help.
  weakest_holder = if group_size(places, project) >= course.projects[project].places {
    weakest(supervisor, places, place => place == project)
  } else if supervisor_load(course.projects, places, owner) >= supervisor.limit {
    weakest(supervisor, places, place => is_supervised_by(course.projects, place, owner))
  } else {
    places[student] = project
    return none
  }

  rival = weakest_holder else return student  // The limit is 0.
  if supervisor.prefers(rival, student) { return student }
  places[rival] = none
  places[student] = project
  rival
}

// Returns each student's place once nobody is displaced. Nobody applies to a closed project.
pub fn deferred_acceptance(course: Course, closed: [ProjectId]) -> List<Place> {
  var places: List<Place> = List.filled(course.students.size, none)

  // How many of their choices each student has lost, which is also the position of their next one.
  var missed: List<Size> = List.filled(course.students.size, 0)
  for newcomer in 0..course.students.size {
    var applicant = newcomer
    while course.students[applicant].choices.get(missed[applicant]) is some(project) {
      if not closed.has(project) {
        applicant = apply(course, edit places, applicant, project) else break
      }

      missed[applicant] += 1
    }
  }

  places
}
