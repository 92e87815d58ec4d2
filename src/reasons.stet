// Why a student missed each of their higher choices.
import ./course { Course, Place, Project, ProjectId, Rank, StudentId, Supervisor }
import ./fairness {
  is_fair, is_project_taken, is_ranked_higher, is_supervisor_taken, is_under, would_rather,
}
import ./matching { group_size, is_supervised_by }
import ./placement { Placement }

// Whether everyone who got the places was ranked higher, or someone only won the tie.
pub type Decider = rank | lottery

// A reason holds no name or number, so it has nowhere to carry another student's choices.
pub type Reason = closed | project_full(Decider) | supervisor_full(Decider)

// Returns a reason for each choice above the student's place, in the order of their choices.
pub fn reasons(course: Course, placement: Placement, id: StudentId) -> List<Reason> {
  proved require is_fair(course, placement.closed, placement.places) and id < course.students.size
  spec student = course.students[id]
  claim result.size <= student.choices.size
  claim every at in 0..student.choices.size {
    (at < result.size) == would_rather(student, at, placement.places[id])
  }

  claim every at, reason in result { is_true(course, placement, id, student.choices[at], reason) }

  own_reasons(course.supervisors, course.projects, placement, id, course.students[id].choices)
}

// This is given one student's choices and not the Course, so it can't read anyone else's.
fn own_reasons(
  supervisors: [Supervisor],
  projects: [Project],
  placement: Placement,
  id: StudentId,
  choices: [ProjectId],
) -> List<Reason> {
  missed = choices.find_where(choice => placement.places[id] == choice) else choices.size
  choices[..missed].map(choice => reason(supervisors, projects, placement, id, choice))
}

fn reason(
  supervisors: [Supervisor],
  projects: [Project],
  placement: Placement,
  id: StudentId,
  choice: ProjectId,
) -> Reason {
  if placement.closed.has(choice) { return :closed }
  owner = projects[choice].supervisor
  ranks = supervisors[owner].ranks
  if group_size(placement.places, choice) == projects[choice].places {
    :project_full(decider(ranks, placement.places, id, place => place == choice))
  } else {
    :supervisor_full(
      decider(ranks, placement.places, id, place => is_supervised_by(projects, place, owner))
    )
  }
}

inline fn decider(
  ranks: [Rank?],
  places: [Place],
  id: StudentId,
  is_contested: pure fn(Place) -> Bool,
) -> Decider {
  for other, place in places {
    if is_contested(place) and ranks[other] == ranks[id] { return :lottery }
  }

  :rank
}

// What each reason tells the student.
pub spec fn is_true(
  course: Course,
  placement: Placement,
  id: Int,
  choice: Int,
  reason: Reason,
) -> Bool {
  places = placement.places
  owner = course.projects[choice].supervisor
  supervisor = course.supervisors[owner]
  match reason {
    :closed => placement.closed.has(choice)
    :project_full(decider) => is_project_taken(course, places, id, choice)
      and (decider is :rank) == every other, place in places {
        if place is some(held) and held == choice { is_ranked_higher(supervisor, other, id) }
      }
    :supervisor_full(decider) => is_supervisor_taken(course, places, id, owner)
      and (decider is :rank) == every other, place in places {
        if is_under(course.projects, place, owner) { is_ranked_higher(supervisor, other, id) }
      }
  }
}
