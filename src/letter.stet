// A student's private explanation.
import codec
import sha256
import ./course { Course, ProjectId, StudentId }
import ./fairness { is_fair_round }
import ./placement { Placement }
import ./privacy { looks_the_same }
import ./reasons { Decider, Reason, reasons }

pub fn letter(course: Course, placement: Placement, id: StudentId) -> Text {
  proved require is_fair_round(course, placement.closed, placement.places)
    and id < course.students.size

  // It's addressed to this student, and gives the place that they really have.
  spec name = course.students[id].name
  claim if placement.places[id] is some(held) {
    "Private: for {name}\nYou have a place on {course.projects[held].name} with ".bytes.is_prefix_of(
      result.bytes
    )
  } else {
    "Private: for {name}\nYou have no place".bytes.is_prefix_of(result.bytes)
  }

  // It ends with a line for each reason, about the choice that the reason was found for.
  spec choices = course.students[id].choices.map(choice => terms(course, choice))
  claim result.bytes.ends_with(reason_lines(choices, reasons(course, placement, id)))

  student = course.students[id]
  compose(
    student.name,
    student.choices.map(choice => terms(course, choice)),
    reasons(course, placement, id),
  )
}

// A letter depends only on what `looks_the_same` lists, so it tells nothing more of others'
// choices.
pub proof fn letter_hides_other_choices(
  course: Course,
  placement: Placement,
  id: StudentId,
  other: Course,
  other_placement: Placement,
  other_id: StudentId,
) {
  require is_fair_round(course, placement.closed, placement.places), id < course.students.size
  require is_fair_round(other, other_placement.closed, other_placement.places),
    other_id < other.students.size
  require looks_the_same(course, placement, id, other, other_placement, other_id)
  claim letter(course, placement, id) == letter(other, other_placement, other_id)

  prove course.students[id].choices.map(choice => terms(course, choice))
    == other.students[other_id].choices.map(choice => terms(other, choice))
  prove reasons(course, placement, id).size == reasons(other, other_placement, other_id).size
  prove reasons(course, placement, id) == reasons(other, other_placement, other_id)
}

// Names a student's file, in such a way that no two students share one.
pub fn letter_file_name(student_name: Str) -> Text {
  claim result.size <= 255  // The most that a file system allows.

  stem = escaped(student_name)
  whole = "{stem}.txt"
  if whole.size <= 255 { return whole }

  // The hash stands for what's cut off, and no escaped name has a %~ in it.
  "{stem.first_bytes(200)}%~{codec.hex(sha256.sha256(student_name)[..16])}.txt"
}

const awkward_in_file_names = ascii_set(`%/\:*?"<>|`)

// Escapes what a file's name can't hold.
fn escaped(student_name: Str) -> Text {
  var name = List<u8>()
  for at, byte in student_name.bytes {
    would_hide_file = at == 0 and byte == '.'
    if would_hide_file or awkward_in_file_names.has(byte) {
      name.extend("%{byte.hex(2)}")
    } else {
      name.push(byte)
    }
  }

  name.into_text() else panic("only ASCII was replaced")
}

// What a letter may say of a project, which leaves out its supervisor's ranking.
data Terms { project: Text, minimum: Size, places: Size, supervisor: Text, limit: Size }

fn terms(course: Course, id: ProjectId) -> Terms {
  project = course.projects[id]
  supervisor = course.supervisors[project.supervisor]
  Terms {
    project: project.name,
    minimum: project.minimum,
    places: project.places,
    supervisor: supervisor.name,
    limit: supervisor.limit,
  }
}

fn compose(student_name: Str, choices: [Terms], missed: [Reason]) -> Text {
  claim result.bytes
    == opening(student_name, choices, missed.size).bytes + reason_lines(choices, missed)

  var text = opening(student_name, choices, missed.size)
  for at, reason in missed { text.add(reason_line(at, choices[at], reason)) }
  text
}

spec fn reason_lines(choices: [Terms], missed: [Reason]) -> [u8] {
  range_list(0, missed.size).flat_map(at => reason_line(at, choices[at], missed[at]).bytes)
}

// The student's place is the first choice that they didn't miss.
fn opening(student_name: Str, choices: [Terms], missed_count: Size) -> Text {
  var text = "Private: for {student_name}\n"
  if choices.get(missed_count) is some(held) {
    text.add(
      "You have a place on {held.project} with {held.supervisor}, your choice {missed_count + 1}.\n"
    )
  } else if choices.is_empty() {
    text.add("You have no place, because you chose no projects.\n")
  } else {
    text.add("You have no place on any project that you chose.\n")
  }

  text
}

fn reason_line(at: Size, choice: Terms, reason: Reason) -> Text {
  "  Choice {at + 1}, {choice.project}: {wording(reason, choice)}\n"
}

fn wording(reason: Reason, choice: Terms) -> Text {
  match reason {
    :closed(:enough) => below_minimum(choice)
    :closed(:too_little) => "{below_minimum(choice)} {choice.supervisor}'s overall limit leaves too little room to run it."
    :project_full(_) if choice.places == 0 => "It offers no places."
    :project_full(decider) => "It is full. Everyone on it was {standing(decider)}."
    :supervisor_full(_) if choice.limit == 0 => "{choice.supervisor} is taking no students."
    :supervisor_full(decider) => limit_reached(choice, decider)
    :both_full(decider) => "It is full, and {limit_reached(choice, decider)}"
    :own_place_kept => "You are keeping your published place."
    :others_places_kept => "It has no room for you, because published places are kept."
  }
}

fn below_minimum(choice: Terms) -> Text {
  "It was closed, as its group was below the minimum of {choice.minimum}."
}

fn limit_reached(choice: Terms, decider: Decider) -> Text {
  limit = choice.limit.with_noun("student", "students")
  "{choice.supervisor} has reached their limit of {limit} across all their projects. "
    + "Everyone they took was {standing(decider)}."
}

table standing(decider: Decider) -> Str {
  :rank    => "ranked above you"
  :lottery => "ranked above you, or tied with you and ahead in the lottery"
}
