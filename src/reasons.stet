// Why a student missed each of their higher choices.
import ./course {
  Course, Place, Project, ProjectId, StudentId, Supervisor, group_size, is_supervised_by,
  supervisor_load,
}
import ./fairness {
  comes_before, is_fair_round, is_project_taken, is_ranked_higher, is_shut_out,
  is_shut_out_in_round, is_supervisor_taken, is_under, limit_covers_minimum, size_of, would_rather,
}
import ./placement { Placement }

// Whether everyone who got the places was ranked higher, or someone only won the tie.
pub type Decider = rank | lottery

// Whether a supervisor's limit, less the other students placed with them, covers a closed project's
// minimum.
pub type LimitLeft = enough | too_little

// A reason holds no name or number, so it has nowhere to carry another student's choices.
pub type Reason =
  | closed(LimitLeft)
  | project_full(Decider)
  | supervisor_full(Decider)
  | both_full(Decider)
  | own_place_kept
  | others_places_kept

// Returns a reason for each choice above the student's place, in the order of their choices.
pub fn reasons(course: Course, placement: Placement, id: StudentId) -> List<Reason> {
  proved require is_fair_round(course, placement.closed, placement.places)
    and id < course.students.size
  spec student = course.students[id]
  claim result.size <= student.choices.size
  claim every at in 0..student.choices.size {
    (at < result.size) == would_rather(student, at, placement.places[id])
  }

  claim every at, reason in result { is_true(course, placement, id, student.choices[at], reason) }

  // The harm to avoid: a student reads that everyone a supervisor took was ahead of them, and then
  // finds that it includes themselves, or someone ranked below them.
  claim every at, reason in result {
    every other, place in placement.places {
      owner = course.projects[student.choices[at]].supervisor
      if (reason is :both_full(_) | :supervisor_full(_))
          and is_under(course.projects, place, owner) {
        other != id and not is_ranked_higher(course.supervisors[owner], id, other)
      }
    }
  }

  is_published = course.published[id] is not none
  own_reasons(
    course.supervisors,
    course.projects,
    placement,
    id,
    course.students[id].choices,
    is_published,
  )
}

// This is given one student's choices and not the Course, so it can't read anyone else's.
fn own_reasons(
  supervisors: [Supervisor],
  projects: [Project],
  placement: Placement,
  id: StudentId,
  choices: [ProjectId],
  is_published: Bool,
) -> List<Reason> {
  missed = choices.find_where(choice => placement.places[id] == choice) else choices.size
  kept: Reason = if is_published { :own_place_kept } else { :others_places_kept }
  choices[..missed].map(
    choice => ordinary_reason(supervisors, projects, placement, id, choice) else kept
  )
}

// Returns none if only published places can explain why the student missed this choice.
fn ordinary_reason(
  supervisors: [Supervisor],
  projects: [Project],
  placement: Placement,
  id: StudentId,
  choice: ProjectId,
) -> Reason? {
  supervisor = supervisors[projects[choice].supervisor]
  if placement.closed.has(choice) {
    :closed(limit_left(supervisor, projects, placement.places, id, choice))
  } else {
    full_reason(supervisor, projects, placement.places, id, choice)
  }
}

fn limit_left(
  supervisor: Supervisor,
  projects: [Project],
  places: [Place],
  id: StudentId,
  choice: ProjectId,
) -> LimitLeft {
  owner = projects[choice].supervisor
  load = supervisor_load(projects, places, owner)

  // The student would give up their own place to join it.
  others = if is_supervised_by(projects, places[id], owner) { load - 1 } else { load }
  if supervisor.limit - others >= projects[choice].minimum { :enough } else { :too_little }
}

// Says whether it's the project, its supervisor or both that students ahead of this one have
// filled. Returns none if it's neither.
fn full_reason(
  supervisor: Supervisor,
  projects: [Project],
  places: [Place],
  id: StudentId,
  choice: ProjectId,
) -> Reason? {
  owner = projects[choice].supervisor
  limit_decider = if supervisor_load(projects, places, owner) == supervisor.limit {
    what_decided(supervisor, places, id, place => is_supervised_by(projects, place, owner))
  } else {
    none
  }

  is_project_full = group_size(places, choice) == projects[choice].places
  if not is_project_full { return :supervisor_full(try limit_decider) }

  // A project that offers no places isn't put down to its supervisor's limit.
  if projects[choice].places > 0 and limit_decider is some(decider) { return :both_full(decider) }
  :project_full(try what_decided(supervisor, places, id, place => place == choice))
}

// Returns none unless everyone whose place is contested is ahead of the student.
inline fn what_decided(
  supervisor: Supervisor,
  places: [Place],
  id: StudentId,
  is_contested: pure fn(Place) -> Bool,
) -> Decider? {
  var found = Decider.rank
  for other, place in places {
    invariant every earlier in 0..other {
      if is_contested(places[earlier]) { comes_before(supervisor, earlier, id) }
    }

    invariant (found is :rank) == every earlier in 0..other {
      if is_contested(places[earlier]) { is_ranked_higher(supervisor, earlier, id) }
    }

    if not is_contested(place) { continue }
    if not supervisor.prefers(other, id) { return none }
    if supervisor.ranks[other] == supervisor.ranks[id] { found = :lottery }
  }

  found
}

// What each reason tells the student.
pub spec fn is_true(
  course: Course,
  placement: Placement,
  id: Int,
  choice: Int,
  reason: Reason,
) -> Bool {
  places = placement.places
  owner = course.projects[choice].supervisor
  supervisor = course.supervisors[owner]
  match reason {
    :closed(left) => placement.closed.has(choice)
      and (left is :enough) == limit_covers_minimum(course, places, id, choice)
    :project_full(decider) => is_project_taken(course, places, id, choice)
      and (course.projects[choice].places == 0
        or not is_supervisor_taken(course, places, id, owner))
      and (decider is :rank) == every other, place in places {
        if place is some(held) and held == choice { is_ranked_higher(supervisor, other, id) }
      }
    :supervisor_full(decider) => size_of(places, choice) < course.projects[choice].places
      and is_limit_decided_by(course, places, id, owner, decider)
    :both_full(decider) => course.projects[choice].places > 0
      and is_project_taken(course, places, id, choice)
      and is_limit_decided_by(course, places, id, owner, decider)
    :own_place_kept => course.published[id] is not none
      and places[id] == course.published[id]
      and has_no_ordinary_reason(course, placement, id, choice)
    :others_places_kept => course.published[id] is none
      and is_shut_out_in_round(course, places, id, choice)
      and has_no_ordinary_reason(course, placement, id, choice)
  }
}

spec fn is_limit_decided_by(
  course: Course,
  places: [Place],
  id: Int,
  owner: Int,
  decider: Decider,
) -> Bool {
  is_supervisor_taken(course, places, id, owner)
    and (decider is :rank) == every other, place in places {
      if is_under(course.projects, place, owner) {
        is_ranked_higher(course.supervisors[owner], other, id)
      }
    }
}

spec fn has_no_ordinary_reason(course: Course, placement: Placement, id: Int, choice: Int) -> Bool {
  not placement.closed.has(choice) and not is_shut_out(course, placement.places, id, choice)
}
