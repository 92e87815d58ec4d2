// A student's private explanation.
import ./course { Course, Place, Project, Student, StudentId, Supervisor }
import ./fairness { is_fair }
import ./placement { Placement }
import ./reasons { Decider, Reason, reasons }

pub fn letter(course: Course, placement: Placement, id: StudentId) -> Text {
  proved require is_fair(course, placement.closed, placement.places) and id < course.students.size

  missed = reasons(course, placement, id)
  compose(course.supervisors, course.projects, course.students[id], placement.places[id], missed)
}

// Other students may have chosen anything at all. If the groups and closings come out the same,
// this student's letter is the same, so it tells them nothing more about those choices.
pub proof fn letter_hides_other_choices(
  course: Course,
  other: Course,
  placement: Placement,
  id: StudentId,
) {
  require is_fair(course, placement.closed, placement.places)
  require is_fair(other, placement.closed, placement.places)
  require course.supervisors == other.supervisors and course.projects == other.projects
  require id < course.students.size and course.students[id] == other.students[id]
  claim letter(course, placement, id) == letter(other, placement, id)
}

const awkward_in_file_names = ascii_set(`%/\:*?"<>|`)

// Escapes what a file's name can't hold, in such a way that no two students share a file.
pub fn letter_file_name(student_name: Str) -> Text {
  var name = List<u8>()
  for at, byte in student_name.bytes {
    would_hide_file = at == 0 and byte == '.'
    if would_hide_file or awkward_in_file_names.has(byte) {
      name.extend("%{byte.hex(2)}")
    } else {
      name.push(byte)
    }
  }

  "{name.into_text() else panic("only ASCII was replaced")}.txt"
}

fn compose(
  supervisors: [Supervisor],
  projects: [Project],
  student: Student,
  place: Place,
  missed: [Reason],
) -> Text {
  var text = "Private: for {student.name}\n"
  if place is some(held) {
    project = projects[held]
    supervisor = supervisors[project.supervisor]
    text.add(
      "You have a place on {project.name} with {supervisor.name}, your choice {missed.size + 1}.\n"
    )
  } else if student.choices.is_empty() {
    text.add("You have no place, because you chose no projects.\n")
  } else {
    text.add("You have no place on any project that you chose.\n")
  }

  for at, reason in missed {
    project = projects[student.choices[at]]
    text.add(
      "  Choice {at + 1}, {project.name}: {wording(reason, project, supervisors[project.supervisor])}\n"
    )
  }

  text
}

fn wording(reason: Reason, project: Project, supervisor: Supervisor) -> Text {
  match reason {
    :closed => "It was closed, as its group was below the minimum of {project.minimum}."
    :project_full(_) if project.places == 0 => "It offers no places."
    :project_full(decider) => "It is full. Everyone on it was {standing(decider)}."
    :supervisor_full(_) if supervisor.limit == 0 => "{supervisor.name} is taking no students."
    :supervisor_full(decider) => {
      limit = supervisor.limit.with_noun("student", "students")
      "{supervisor.name} has reached their limit of {limit} across all their projects. "
        + "Everyone they took was {standing(decider)}."
    }
  }
}

table standing(decider: Decider) -> Str {
  :rank    => "ranked above you"
  :lottery => "ranked above you, or tied with you and ahead in the lottery"
}
