// Deferred acceptance with students applying, and with limits on both projects and supervisors.
import ./course {
  Course, Place, ProjectId, StudentId, Supervisor, group_size, is_supervised_by, supervisor_load,
}
import ./fairness { comes_before, is_fair, is_shut_out, is_within_limits, would_rather }
import ./optimality { has_no_better, lost_for_good }

// Returns the student whom the supervisor wants least, of those whose place is contested.
inline fn weakest(
  supervisor: Supervisor,
  places: [Place],
  is_contested: pure fn(Place) -> Bool,
) -> StudentId? {
  proved require places.size == supervisor.ranks.size

  var found: StudentId? = none
  for student, place in places {
    invariant if found is some(last) { last < student and is_contested(places[last]) }
    invariant every other in 0..student {
      if is_contested(places[other]) {
        found is some(last) and not comes_before(supervisor, last, other)
      }
    }

    if not is_contested(place) { continue }
    if found is some(other) and supervisor.prefers(student, other) { continue }
    found = student
  }

  found
}

// Has a student with no place apply to a project. Returns whoever is left without a place by that:
// the applicant, a student whose offer they took, or none if there was room.
fn apply(
  course: Course,
  edit places: List<Place>,
  student: StudentId,
  project: ProjectId,
) -> StudentId? {
  proved require is_within_limits(course, places)
  proved require student < places.size
    and places[student] is none
    and project < course.projects.size
  claim is_within_limits(course, places)
  claim every other, place in places {
    place
      == if result == other { none } else if other == student { project } else { old places[other] }
  }

  claim if result is some(loser) {
    loser < places.size
      and if loser == student {
        is_shut_out(course, places, student, project)
      } else {
        old places[loser] is some(lost) and is_shut_out(course, places, loser, lost)
      }
  }

  // Whoever has lost a project could never get it by applying again.
  claim every other in 0..places.size {
    every lost in 0..course.projects.size {
      if is_shut_out(course, old places, other, lost) { is_shut_out(course, places, other, lost) }
    }
  }

  owner = course.projects[project].supervisor
  supervisor = course.supervisors[owner]

  // If both are full the project comes first, since a place on another project wouldn't help.
  weakest_holder = if group_size(places, project) >= course.projects[project].places {
    weakest(supervisor, places, place => place == project)
  } else if supervisor_load(course.projects, places, owner) >= supervisor.limit {
    weakest(supervisor, places, place => is_supervised_by(course.projects, place, owner))
  } else {
    places[student] = project
    return none
  }

  rival = weakest_holder else return student  // The limit is 0.
  if supervisor.prefers(rival, student) { return student }
  places[rival] = none
  places[student] = project
  rival
}

// Returns each student's place once nobody is displaced. Nobody applies to a closed project.
pub fn deferred_acceptance(course: Course, closed: [ProjectId]) -> List<Place> {
  claim is_fair(course, closed, result)
  claim terminates

  // No other fair placement gives any student a choice that they missed in this one.
  claim every rival: List<Place> {
    if is_fair(course, closed, rival) {
      every id, student in course.students {
        every at, choice in student.choices {
          if would_rather(student, at, result[id]) { rival[id] != choice }
        }
      }
    }
  }

  var places: List<Place> = List.filled(course.students.size, none)

  // How many of their choices each student has lost, which is also the position of their next one.
  var missed: List<Size> = List.filled(course.students.size, 0)
  for newcomer in 0..course.students.size {
    invariant is_within_limits(course, places) and has_kept_track(course, closed, places, missed)
    invariant every student in 0..newcomer { is_settled(course, places, missed, student) }
    invariant every student in newcomer..places.size { places[student] is none }
    invariant every rival: List<Place> {
      if is_fair(course, closed, rival) { avoids_missed(course, missed, rival) }
    }

    var applicant = newcomer
    while course.students[applicant].choices.get(missed[applicant]) is some(project) {
      invariant is_within_limits(course, places) and has_kept_track(course, closed, places, missed)
      invariant 0 <= applicant <= newcomer and places[applicant] is none
      invariant every student in 0..newcomer + 1 {
        student == applicant or is_settled(course, places, missed, student)
      }

      invariant every student in newcomer + 1..places.size { places[student] is none }
      invariant every rival: List<Place> {
        if is_fair(course, closed, rival) { avoids_missed(course, missed, rival) }
      }

      decreases choices_left(course, missed)

      if not closed.has(project) {
        applicant = apply(course, edit places, applicant, project) else break
      }

      prove every rival: List<Place> {
        if is_fair(course, closed, rival) {
          rival[applicant] != course.students[applicant].choices[missed[applicant]]
        }
      } by {
        lost = course.students[applicant].choices[missed[applicant]]
        if not closed.has(lost) {
          prove has_no_better(course, places, rival)
          lost_for_good(course, closed, places, rival, applicant, lost)
        }
      }

      missed[applicant] += 1
    }
  }

  places
}

// Each student has lost their first `missed` choices for good, and any offer is from the next one.
spec fn has_kept_track(
  course: Course,
  closed: [ProjectId],
  places: [Place],
  missed: [Size],
) -> Bool {
  places.size == course.students.size
    and missed.size == places.size
    and every id, student in course.students {
      missed[id] <= student.choices.size
        and (if places[id] is some(project) {
          missed[id] < student.choices.size
            and student.choices[missed[id]] == project
            and not closed.has(project)
        })
        and every at in 0..missed[id] {
          closed.has(student.choices[at]) or is_shut_out(course, places, id, student.choices[at])
        }
    }
}

// The placement gives nobody any of their first `missed` choices.
spec fn avoids_missed(course: Course, missed: [Size], rival: [Place]) -> Bool {
  every id, student in course.students {
    every at in 0..missed[id] { rival[id] != student.choices[at] }
  }
}

// The student holds an offer, or has no choices left.
spec fn is_settled(course: Course, places: [Place], missed: [Size], student: Int) -> Bool {
  places[student] is not none or missed[student] == course.students[student].choices.size
}

spec fn choices_left(course: Course, missed: [Size]) -> Int {
  course.students.sum(student => student.choices.size) - missed.sum()
}
