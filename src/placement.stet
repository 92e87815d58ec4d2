// Closes undersubscribed projects one at a time, and places everyone afresh after each.
import ./closing {
  closes_before, hopeless_project_never_runs, is_hopeless, is_next_to_close, is_undersubscribed,
  shortfall,
}
import ./course { Course, Place, ProjectId, group_size }
import ./fairness { is_fair, is_ranked_higher, would_rather }
import ./matching { deferred_acceptance }

pub data Placement {
  places: List<Place>,
  closed: List<ProjectId>,  // In the order that they were closed.
}

// The kinds of undersubscribed project, in the order that they close. A hopeless one could never
// reach its minimum, so its students are freed to save others. An empty one waits until last, since
// closing it frees nobody and students from other closings may yet fill it.
type Shortage = hopeless | short | empty

fn shortage(course: Course, id: ProjectId, size: Size) -> Shortage {
  claim (result is :hopeless) == is_hopeless(course, id)

  project = course.projects[id]
  applicants = course.students.count(student => student.choices.has(id))
  if min(applicants, course.supervisors[project.supervisor].limit) < project.minimum {
    :hopeless
  } else if size > 0 {
    :short
  } else {
    :empty
  }
}

// Within a kind, the project furthest below its minimum closes, and then the last in the lottery.
fn next_to_close(course: Course, placement: Placement) -> ProjectId? {
  claim if result is some(id) {
    is_next_to_close(course, placement.closed, placement.places, id)
  }

  claim if result is none {
    every id in 0..course.projects.size {
      not is_undersubscribed(course, placement.closed, placement.places, id)
    }
  }

  var first: (Int, Int, ProjectId)? = none
  for id, project in course.projects {
    invariant if first is some((kind, lacking, best)) {
      best < id
        and is_undersubscribed(course, placement.closed, placement.places, best)
        and kind == -Int(shortage(course, best, group_size(placement.places, best)))
        and lacking == shortfall(course, placement.places, best)
    }

    invariant every other in 0..id {
      if is_undersubscribed(course, placement.closed, placement.places, other) {
        first is some((_, _, best))
          and (best == other or closes_before(course, placement.places, best, other))
      }
    }

    size = group_size(placement.places, id)
    if size >= project.minimum or placement.closed.has(id) { continue }
    urgency = (-Int(shortage(course, id, size)), project.minimum - size, id)
    if first is some(other) and other > urgency { continue }
    first = urgency
  }

  first.map(((_, _, id)) => id)
}

// Places everyone, as if nothing were published. `rounds.place_round` keeps what is.
pub fn place(course: Course) -> Placement {
  claim terminates
  claim is_fair(course, result.closed, result.places)
  claim result.places == deferred_acceptance(course, result.closed)
  claim every id in 0..course.projects.size {
    not is_undersubscribed(course, result.closed, result.places, id)
  }

  claim were_closed_in_turn(course, result.closed)

  // The harm to avoid: a student finds someone ranked below them on a project that they wanted
  // more.
  claim every id, student in course.students {
    every at, choice in student.choices {
      every other, place in result.places {
        if place == choice and would_rather(student, at, result.places[id]) {
          not is_ranked_higher(course.supervisors[course.projects[choice].supervisor], id, other)
        }
      }
    }
  }

  // Another harm: a project that could have run is closed, while students who might have saved it
  // are held on one that never could.
  claim every turn, id in result.closed {
    every other in 0..course.projects.size {
      if is_hopeless(course, other) and not is_hopeless(course, id) {
        result.closed[..turn].has(other)
      }
    }
  } by {
    hopeless_projects_close_first(course, result.closed)
  }

  var placement = Placement { places: deferred_acceptance(course, []), closed: [] }
  while next_to_close(course, placement) is some(project) {
    decreases open_count(course, placement.closed)

    proof closing_leaves_fewer_open(course, placement.closed, project)

    placement.closed.push(project)
    placement.places = deferred_acceptance(course, placement.closed)
  }

  placement
}

// Each project was the next to close once all the earlier closings had taken effect.
spec fn were_closed_in_turn(course: Course, closed: [ProjectId]) -> Bool {
  every turn, id in closed {
    is_next_to_close(course, closed[..turn], deferred_acceptance(course, closed[..turn]), id)
  }
}

proof fn hopeless_projects_close_first(course: Course, closed: [ProjectId]) {
  require were_closed_in_turn(course, closed)
  claim every turn, id in closed {
    every other in 0..course.projects.size {
      if is_hopeless(course, other) and not is_hopeless(course, id) { closed[..turn].has(other) }
    }
  } by {
    hopeless_project_never_runs(
      course,
      closed[..turn],
      deferred_acceptance(course, closed[..turn]),
      other,
    )
  }
}

spec fn open_count(course: Course, closed: [ProjectId]) -> Int {
  range_list(0, course.projects.size).count(id => not closed.has(id))
}

proof fn closing_leaves_fewer_open(course: Course, closed: [ProjectId], project: ProjectId) {
  require project < course.projects.size, not closed.has(project)
  claim open_count(course, closed + [project]) == open_count(course, closed) - 1

  count_differs_at(
    range_list(0, course.projects.size),
    project,
    id => not closed.has(id),
    id => not (closed + [project]).has(id),
  )
}
