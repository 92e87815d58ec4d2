// Why deferred acceptance gives each student the best place that any fair placement could.
import ./course { Course, Place, Project, ProjectId, StudentId }
import ./fairness {
  is_fair, is_project_taken, is_shut_out, is_within_limits, load_of, size_of, would_rather,
}

// Nobody who has a place in `places` has one that they like better in `rival`.
pub spec fn has_no_better(course: Course, places: [Place], rival: [Place]) -> Bool {
  every id, student in course.students {
    if places[id] is some(held) and rival[id] != held {
      any at in 0..student.choices.size {
        student.choices[at] == held and would_rather(student, at, rival[id])
      }
    }
  }
}

// A student who's shut out of a project along the way can't have it in any fair placement.
pub proof fn lost_for_good(
  course: Course,
  closed: [ProjectId],
  places: [Place],
  rival: [Place],
  loser: StudentId,
  project: ProjectId,
) {
  require is_within_limits(course, places), is_fair(course, closed, rival)
  require every place in places {
    if place is some(held) { not closed.has(held) }
  }

  require has_no_better(course, places, rival)
  require loser < places.size,
    project < course.projects.size,
    is_shut_out(course, places, loser, project)
  claim rival[loser] != project

  if rival[loser] == project {
    // Everyone who holds the project comes before the loser, so a fair rival keeps them on it too.
    // That overfills the project, unless it was the supervisor's limit that shut the loser out.
    prove every id in 0..places.size {
      if places[id] == project { rival[id] == project }
    }

    if not is_project_taken(course, places, loser, project) {
      owner = course.projects[project].supervisor

      // Each of the supervisor's projects is full in the rival or keeps its students, so with the
      // loser the supervisor is over their limit.
      prove every id, sibling in course.projects {
        if sibling.supervisor == owner { size_of(places, id) <= size_of(rival, id) }
      } by {
        if size_of(rival, id) != sibling.places {
          prove every other in 0..places.size {
            if places[other] == id { rival[other] == id }
          }
        }
      }

      smaller_load(course.projects, places, rival, owner, project)
    }
  }
}

proof fn smaller_load(
  projects: [Project],
  places: [Place],
  rival: [Place],
  owner: Size,
  project: ProjectId,
) {
  require every id, sibling in projects {
    if sibling.supervisor == owner { size_of(places, id) <= size_of(rival, id) }
  }

  require project < projects.size,
    projects[project].supervisor == owner,
    size_of(places, project) < size_of(rival, project)
  claim load_of(projects, places, owner) < load_of(projects, rival, owner)

  if projects.size > 0 {
    rest = projects[..projects.size - 1]
    load_by_last(projects, places, owner)  // The last project is counted on its own.
    load_by_last(projects, rival, owner)   // Both loads are split in the same way.
    if project < rest.size {
      smaller_load(rest, places, rival, owner, project)
    } else {
      no_larger_load(rest, places, rival, owner)
    }
  }
}

proof fn no_larger_load(projects: [Project], places: [Place], rival: [Place], owner: Size) {
  require every id, sibling in projects {
    if sibling.supervisor == owner { size_of(places, id) <= size_of(rival, id) }
  }

  claim load_of(projects, places, owner) <= load_of(projects, rival, owner)

  if projects.size > 0 {
    load_by_last(projects, places, owner)  // The last project is counted on its own.
    load_by_last(projects, rival, owner)   // Both loads are split in the same way.
    no_larger_load(projects[..projects.size - 1], places, rival, owner)
  }
}

// A supervisor's load is the sum of their groups, taken here one project at a time.
proof fn load_by_last(projects: [Project], places: [Place], owner: Size) {
  require projects.size > 0

  spec last = projects.size - 1
  claim load_of(projects, places, owner)
    == load_of(projects[..last], places, owner)
      + if projects[last].supervisor == owner { size_of(places, last) } else { 0 }
}
