// The recorded order of students and projects that settles every tie.
import csv
import random
import unicode
import ./course { Course, Student, Supervisor }
import ./sheet { Names, Sheet }

// The winners come first. A name that has left the course stays, and keeps its turn if it returns.
pub data Lottery { students: List<Text> = [], projects: List<Text> = [] }

pub data NotDrawn { name: Text }

pub fn read_lottery(text: Str) -> Lottery {
  var lottery = Lottery {}, students = Names("student"), projects = Names("project")
  for row in Sheet.lottery.rows(text) {
    match row.cells[0].lower_ascii() {
      "student" => lottery.students.push(students.add(row, 1))
      "project" => lottery.projects.push(projects.add(row, 1))
      else => fail row.mistake("the kind has to be student or project")
    }
  }

  lottery
}

// Returns the file's text with these names added. What it held is kept as it was written.
pub fn Lottery.appended_to(self, recorded: Str) -> Text {
  claim recorded.bytes.is_prefix_of(result.bytes)

  var writer = csv.Writer.for_programs(',', line_ending: :lf)
  for name in @students { writer.write_row(["student", name]) }
  for name in @projects { writer.write_row(["project", name]) }
  rows = writer.take_text()
  if rows.is_empty() or recorded.ends_with("\n") {
    "{recorded}{rows}"
  } else {
    "{recorded}\n{rows}"
  }
}

// Returns the students and projects that this lottery lacks, in a random order.
pub fn Lottery.draw_missing(self, course: Course, seed: Int) -> Lottery {
  var rng = random.new(seed)
  Lottery {
    students: newcomers(@students, course.students.map(student => student.name), edit rng),
    projects: newcomers(@projects, course.projects.map(project => project.name), edit rng),
  }
}

fn newcomers(drawn: [Text], take names: List<Text>, edit rng: random.Rng) -> List<Text> {
  turns = turns_by_key(drawn)
  names.retain(name => not turns.has(unicode.name_key(name)))
  rng.shuffle(edit names)
  names
}

// Returns the same course, renumbered so that its students and projects are in lottery order.
pub fn Lottery.arrange(self, course: Course) -> Course {
  student_order = order(@students, course.students.map(student => student.name))
  project_order = order(@projects, course.projects.map(project => project.name))
  var new_project_ids: List<Size> = List.filled(project_order.size, 0)
  for new_id, old_id in project_order { new_project_ids[old_id] = new_id }

  Course {
    supervisors: course.supervisors.map(supervisor => Supervisor {
      ..supervisor,
      ranks: student_order.map(id => supervisor.ranks[id]),
    }),
    projects: project_order.map(id => course.projects[id]),
    students: student_order.map(id => Student {
      name: course.students[id].name,
      choices: course.students[id].choices.map(choice => new_project_ids[choice]),
    }),
  }
}

// Returns the positions in `names`, in the order that those names were drawn.
fn order(drawn: [Text], names: [Text]) -> List<Size> {
  turns = turns_by_key(drawn)
  turn_of = names.map(name => turns.get(unicode.name_key(name)) else fail NotDrawn { name })
  var positions: List<Size> = List.filled_by(names.size, position => position)
  positions.sort_by(position => turn_of[position])
  positions
}

fn turns_by_key(drawn: [Text]) -> Map<Text, Size> {
  var turns = Map<Text, Size>()
  for turn, name in drawn { turns[unicode.name_key(name)] = turn }
  turns
}
