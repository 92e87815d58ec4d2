// Builds a Course from the text of its files.
import ./course { Course, Project, ProjectId, Rank, Student, Supervisor }
import ./sheet { Names, Row, Sheet }

pub data CourseFiles { supervisors: Text, projects: Text, choices: Text, rankings: Text }

// Students and projects come in the order of their rows, since the lottery hasn't been applied yet.
pub fn read_course(files: CourseFiles) -> Course {
  var supervisor_names = Names("supervisor"), supervisors = List<Supervisor>()
  for row in Sheet.supervisors.rows(files.supervisors) {
    name = supervisor_names.add(row, 0)
    supervisors.push(Supervisor { name, limit: row.number(1, "limit"), ranks: [] })
  }

  var project_names = Names("project"), projects = List<Project>()
  for row in Sheet.projects.rows(files.projects) {
    projects.push(read_project(row, project_names.add(row, 0), supervisor_names))
  }

  var student_names = Names("student"), students = List<Student>()
  for row in Sheet.choices.rows(files.choices) {
    name = student_names.add(row, 0)
    students.push(Student { name, choices: read_choices(row, project_names) })
  }

  for edit supervisor in supervisors { supervisor.ranks.grow_to(students.size, none) }
  for row in Sheet.rankings.rows(files.rankings) {
    record_rank(row, edit supervisors[supervisor_names.id(row, 0)], student_names)
  }

  Course { supervisors, projects, students }
}

fn read_project(row: Row, name: Str, supervisor_names: Names) -> Project {
  supervisor = supervisor_names.id(row, 1)
  minimum = row.number(2, "minimum")
  places = row.number(3, "number of places")
  if minimum > places {
    fail row.mistake("the minimum is more than the number of places")
  }

  Project { name, supervisor, minimum, places }
}

fn read_choices(row: Row, project_names: Names) -> List<ProjectId> {
  var choices = List<ProjectId>()
  for column in 1..row.cells.size {
    if row.cells[column].is_empty() { continue }
    project = project_names.id(row, column)
    if choices.has(project) { fail row.mistake("\"{row.cells[column]}\" is chosen twice") }
    choices.push(project)
  }

  choices
}

fn record_rank(row: Row, edit supervisor: Supervisor, student_names: Names) {
  student = student_names.id(row, 1)
  rank = Rank.of(row.number(2, "rank")) else fail row.mistake("ranks start at 1")
  if supervisor.ranks[student] is not none {
    fail row.mistake("{supervisor.name} has already ranked \"{row.cells[1]}\"")
  }

  supervisor.ranks[student] = rank
}
