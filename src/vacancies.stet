// The room that a placement leaves, for students who must choose again. It's in order of names, so
// that it gives away neither the lottery nor the order of closings.
import ./course { Course, ProjectId, SupervisorId, group_size, supervisor_load }
import ./fairness { is_within_limits, load_of, size_of }
import ./names { ids_by_name }
import ./placement { Placement }

pub fn vacancies_report(course: Course, placement: Placement) -> Text {
  proved require is_within_limits(course, placement.places)

  projects = ids_by_name(course.projects.map(project => project.name))
  var text = ""
  for id in ids_by_name(course.supervisors.map(supervisor => supervisor.name)) {
    own_projects = projects.filter(project => course.projects[project].supervisor == id)
    lines = vacancy_lines(course, placement, own_projects)
    if lines.is_empty() { continue }
    text.add(
      "{course.supervisors[id].name} can take {unused_limit(course, placement, id)} more:\n{lines}"
    )
  }

  if text.is_empty() { "No vacancies.\n" } else { text }
}

fn vacancy_lines(course: Course, placement: Placement, ids: [ProjectId]) -> Text {
  proved require is_within_limits(course, placement.places)
  proved require every id in ids { id < course.projects.size }

  var text = ""
  for id in ids {
    free = vacancy(course, placement, id) else continue
    project = course.projects[id]
    needs = if placement.closed.has(id) { ", needs {project.minimum} to run" } else { "" }
    text.add("  {project.name}: {free} free{needs}\n")
  }

  text
}

fn unused_limit(course: Course, placement: Placement, id: SupervisorId) -> Size {
  claim result == course.supervisors[id].limit - load_of(course.projects, placement.places, id)

  course.supervisors[id].limit - supervisor_load(course.projects, placement.places, id)
}

// Returns the project's free seats, if it's to be listed.
fn vacancy(course: Course, placement: Placement, id: ProjectId) -> Size? {
  proved require is_within_limits(course, placement.places) and id < course.projects.size

  // Just so many students could join it, and no more.
  claim if result is some(free) {
    could_take(course, placement, id, free) and not could_take(course, placement, id, free + 1)
  }

  spec needed = if placement.closed.has(id) { course.projects[id].minimum } else { 1 }
  claim (result is not none) == could_take(course, placement, id, needed)

  project = course.projects[id]
  unfilled = project.places - group_size(placement.places, id)
  free = min(unfilled, unused_limit(course, placement, project.supervisor))
  is_listed = if placement.closed.has(id) { free >= project.minimum } else { free > 0 }
  if is_listed { free } else { none }
}

// This many more students would put neither the project nor its supervisor over their limit.
spec fn could_take(course: Course, placement: Placement, id: ProjectId, more: Int) -> Bool {
  project = course.projects[id]
  size_of(placement.places, id) + more <= project.places
    and load_of(course.projects, placement.places, project.supervisor) + more
      <= course.supervisors[project.supervisor].limit
}
