// The recorded order of students and projects that settles every tie.
import csv
import random
import ./course { Course, Student, Supervisor }
import ./names { Names, name_key }
import ./ordering {
  has_drawn_all, is_drawn, is_drawn_no_later, is_in_order, is_renumbering, lists_each_once,
}
import ./sheet { Row, Sheet }

// The winners come first. A name that has left the course stays, and keeps its turn if it returns.
pub data Lottery { students: List<Text> = [], projects: List<Text> = [] }

pub data NotDrawn { name: Text }

pub fn read_lottery(text: Str) -> Lottery {
  claim if succeeds {
    Sheet.lottery.rows(text) returns rows
      and result.students == names_of(rows, "student")
      and result.projects == names_of(rows, "project")
  }

  var lottery = Lottery {}, students = Names("student"), projects = Names("project")
  listed = Sheet.lottery.rows(text)
  for at, row in listed {
    invariant lottery.students == names_of(listed[..at], "student")
    invariant lottery.projects == names_of(listed[..at], "project")

    match row.cells[0].lower_ascii() {
      "student" => lottery.students.push(students.add(row, 1))
      "project" => lottery.projects.push(projects.add(row, 1))
      else => fail row.mistake("the kind has to be student or project")
    }
  }

  lottery
}

// The names on the rows of this kind, from the top down.
spec fn names_of(rows: [Row], kind: Str) -> [Text] {
  rows
    .filter(row => row.cells.size > 1 and row.cells[0].lower_ascii() == kind)
    .map(row => row.cells.get(1) else "")
}

// Returns the file's text with these names added. What it held is kept as it was written.
pub fn Lottery.appended_to(self, recorded: Str) -> Text {
  claim recorded.bytes.is_prefix_of(result.bytes)

  var writer = csv.Writer.for_programs(',', line_ending: :lf)
  for name in @students { writer.write_row(["student", name]) }
  for name in @projects { writer.write_row(["project", name]) }
  rows = writer.take_text()
  if rows.is_empty() or recorded.ends_with("\n") {
    "{recorded}{rows}"
  } else {
    "{recorded}\n{rows}"
  }
}

// Returns the students and projects that this lottery lacks, in a random order.
pub fn Lottery.draw_missing(self, course: Course, seed: Int) -> Lottery {
  // Nobody is left out, and nobody gets a second turn.
  claim are_newcomers(result.students, @students, course.students.map(student => student.name))
  claim are_newcomers(result.projects, @projects, course.projects.map(project => project.name))

  var rng = random.new(seed)
  Lottery {
    students: newcomers(@students, course.students.map(student => student.name), edit rng),
    projects: newcomers(@projects, course.projects.map(project => project.name), edit rng),
  }
}

spec fn are_newcomers(added: [Text], drawn: [Text], names: [Text]) -> Bool {
  is_permutation(added, names.filter(name => not is_drawn(drawn, name)))
}

fn newcomers(drawn: [Text], take names: List<Text>, edit rng: random.Rng) -> List<Text> {
  claim are_newcomers(result, drawn, old names)

  turns = turns_by_key(drawn)
  names.retain(name => not turns.has(name_key(name)))
  rng.shuffle(edit names)
  names
}

// Returns the same course, renumbered so that its students and projects are in lottery order.
pub fn Lottery.arrange(self, course: Course) -> Course {
  claim succeeds == has_drawn_all(self, course)
  claim if succeeds { is_in_order(self, result) }
  claim if succeeds {
    any students: List<Size> {
      any projects: List<Size> { is_renumbering(course, result, students, projects) }
    }
  }

  renumber(
    course,
    order(@students, course.students.map(student => student.name)),
    order(@projects, course.projects.map(project => project.name)),
  )
}

fn renumber(course: Course, student_order: [Size], project_order: [Size]) -> Course {
  proved require lists_each_once(student_order, course.students.size)
  proved require lists_each_once(project_order, course.projects.size)
  claim is_renumbering(course, result, student_order, project_order)

  var new_project_ids: List<Size> = List.filled(project_order.size, 0)
  for new_id, old_id in project_order { new_project_ids[old_id] = new_id }

  prove every old_id, new_id in new_project_ids {
    new_id < project_order.size and project_order[new_id] == old_id
  }

  Course {
    supervisors: course.supervisors.map(supervisor => Supervisor {
      ..supervisor,
      ranks: student_order.map(id => supervisor.ranks[id]),
    }),
    projects: project_order.map(id => course.projects[id]),
    students: student_order.map(id => Student {
      name: course.students[id].name,
      choices: course.students[id].choices.map(choice => new_project_ids[choice]),
    }),
    published: student_order.map(id => course.published[id].map(held => new_project_ids[held])),
  }
}

// Returns the positions in `names`, in the order that those names were drawn.
fn order(drawn: [Text], names: [Text]) -> List<Size> {
  claim succeeds == every name in names { is_drawn(drawn, name) }
  claim if succeeds { lists_each_once(result, names.size) }
  claim if succeeds {
    every at, position in result {
      every earlier in 0..at {
        is_drawn_no_later(drawn, names[result[earlier]], names[position])
      }
    }
  }

  turns = turns_by_key(drawn)
  turn_of = names.map(name => turns.get(name_key(name)) else fail NotDrawn { name })
  var positions: List<Size> = List.filled_by(names.size, position => position)
  positions.sort_by(position => turn_of[position])
  positions
}

fn turns_by_key(drawn: [Text]) -> Map<Text, Size> {
  claim every key, turn in result { turn < drawn.size and name_key(drawn[turn]) == key }
  claim every turn, name in drawn { result.get(name_key(name)) is some(first) and first <= turn }

  var turns = Map<Text, Size>()
  for turn, name in drawn {
    invariant every _, first in turns { first < turn }

    key = name_key(name)
    if not turns.has(key) { turns[key] = turn }
  }

  turns
}
