// Builds a Course from the text of its files.
import ./course {
  Course, Place, Project, ProjectId, Rank, Student, Supervisor, group_size, supervisor_load,
}
import ./headings { choice_rows }
import ./meaning {
  are_choices_of, are_distinct, are_projects_of, are_published_of, are_ranks_of, are_students_of,
  are_supervisors_of, without_withdrawn,
}
import ./names { Names }
import ./sheet { Row, Sheet }
import ./withdrawals { Withdrawals }

pub data CourseFiles {
  supervisors: Text,
  projects: Text,
  choices: Text,
  rankings: Text,
  withdrawn: Text? = none,
  published: Text? = none,
}

// What one file lists, and the names by which later files refer to it. Both have the same ids.
data Listed<T> { items: List<T>, names: Names }

// Students and projects come in the order of their rows, since the lottery hasn't been applied yet.
// Students who have withdrawn are left out.
pub fn read_course(files: CourseFiles) -> Course {
  claim if succeeds {
    Sheet.supervisors.rows(files.supervisors) returns rows
      and are_supervisors_of(result.supervisors, rows)
  }

  claim if succeeds {
    Sheet.projects.rows(files.projects) returns rows
      and are_projects_of(
        result.projects,
        result.supervisors.map(supervisor => supervisor.name),
        rows,
      )
  }

  claim if succeeds {
    choice_rows(files.choices) returns rows
      and Sheet.withdrawn.optional_rows(files.withdrawn) returns withdrawals
      and are_students_of(
        result.students,
        result.projects.map(project => project.name),
        without_withdrawn(rows, 0, withdrawals),
      )
  }

  claim if succeeds {
    Sheet.rankings.rows(files.rankings) returns rows
      and Sheet.withdrawn.optional_rows(files.withdrawn) returns withdrawals
      and are_ranks_of(
        result.supervisors,
        result.students.map(student => student.name),
        without_withdrawn(rows, 1, withdrawals),
      )
  }

  claim if succeeds {
    Sheet.published.optional_rows(files.published) returns rows
      and Sheet.withdrawn.optional_rows(files.withdrawn) returns withdrawals
      and are_published_of(
        result.published,
        result.students.map(student => student.name),
        result.projects.map(project => project.name),
        without_withdrawn(rows, 0, withdrawals),
      )
  }

  claim if succeeds {
    are_distinct(result.supervisors.map(supervisor => supervisor.name))
      and are_distinct(result.projects.map(project => project.name))
      and are_distinct(result.students.map(student => student.name))
  }

  var supervisors = read_supervisors(Sheet.supervisors.rows(files.supervisors))
  projects = read_projects(Sheet.projects.rows(files.projects), supervisors.names)

  enrolled = choice_rows(files.choices)
  withdrawn = Withdrawals(Sheet.withdrawn.optional_rows(files.withdrawn))
  students = read_students(withdrawn.staying(enrolled), projects.names)
  withdrawn.check_against(enrolled)

  rankings = withdrawn.staying(Sheet.rankings.rows(files.rankings))
  read_ranks(rankings, edit supervisors.items, supervisors.names, students.names)

  promises = withdrawn.staying(Sheet.published.optional_rows(files.published))
  published = read_published(promises, supervisors.items, projects, students)
  Course {
    supervisors: supervisors.items,
    projects: projects.items,
    students: students.items,
    published,
  }
}

fn read_supervisors(rows: [Row]) -> Listed<Supervisor> {
  claim if succeeds {
    are_supervisors_of(result.items, rows)
      and result.names.added == result.items.map(supervisor => supervisor.name)
  }

  var supervisors = List<Supervisor>(), names = Names("supervisor")
  for at, row in rows {
    invariant are_supervisors_of(supervisors, rows[..at])
      and names.added == supervisors.map(supervisor => supervisor.name)

    name = names.add(row, 0)
    supervisors.push(Supervisor { name, limit: row.number(1, "limit"), ranks: [] })
  }

  Listed { items: supervisors, names }
}

fn read_projects(rows: [Row], supervisor_names: Names) -> Listed<Project> {
  claim if succeeds {
    are_projects_of(result.items, supervisor_names.added, rows)
      and result.names.added == result.items.map(project => project.name)
  }

  var projects = List<Project>(), names = Names("project")
  for at, row in rows {
    invariant are_projects_of(projects, supervisor_names.added, rows[..at])
      and names.added == projects.map(project => project.name)

    projects.push(read_project(row, names.add(row, 0), supervisor_names))
  }

  Listed { items: projects, names }
}

fn read_project(row: Row, name: Str, supervisor_names: Names) -> Project {
  supervisor = supervisor_names.id(row, 1)
  minimum = row.number(2, "minimum")
  places = row.number(3, "number of places")
  if minimum > places {
    fail row.mistake("the minimum is more than the number of places")
  }

  Project { name, supervisor, minimum, places }
}

fn read_students(rows: [Row], project_names: Names) -> Listed<Student> {
  claim if succeeds {
    are_students_of(result.items, project_names.added, rows)
      and result.names.added == result.items.map(student => student.name)
  }

  var students = List<Student>(), names = Names("student")
  for at, row in rows {
    invariant are_students_of(students, project_names.added, rows[..at])
      and names.added == students.map(student => student.name)

    name = names.add(row, 0)
    students.push(Student { name, choices: read_choices(row, project_names) })
  }

  Listed { items: students, names }
}

fn read_choices(row: Row, project_names: Names) -> List<ProjectId> {
  require not row.cells.is_empty()
  claim if succeeds { are_choices_of(result, project_names.added, row.cells[1..]) }

  var choices = List<ProjectId>()
  for column in 1..row.cells.size {
    if row.cells[column].is_empty() { continue }
    project = project_names.id(row, column)
    if choices.has(project) { fail row.mistake("\"{row.cells[column]}\" is chosen twice") }
    choices.push(project)
  }

  choices
}

fn read_ranks(
  rows: [Row],
  edit supervisors: List<Supervisor>,
  supervisor_names: Names,
  student_names: Names,
) {
  proved require supervisor_names.added == supervisors.map(supervisor => supervisor.name)
  claim supervisors.size == (old supervisors).size and every id, supervisor in supervisors {
    supervisor.name == old supervisors[id].name and supervisor.limit == old supervisors[id].limit
  }

  claim if succeeds { are_ranks_of(supervisors, student_names.added, rows) }

  for edit supervisor in supervisors {
    supervisor.ranks = List.filled(student_names.added.size, none)
  }

  for at, row in rows {
    invariant are_ranks_of(supervisors, student_names.added, rows[..at])

    record_rank(row, edit supervisors[supervisor_names.id(row, 0)], student_names)
  }
}

fn record_rank(row: Row, edit supervisor: Supervisor, student_names: Names) {
  student = student_names.id(row, 1)
  rank = Rank.of(row.number(2, "rank")) else fail row.mistake("ranks start at 1")
  if supervisor.ranks[student] is not none {
    fail row.mistake("{supervisor.name} has already ranked \"{row.cells[1]}\"")
  }

  supervisor.ranks[student] = rank
}

fn read_published(
  rows: [Row],
  supervisors: [Supervisor],
  projects: Listed<Project>,
  students: Listed<Student>,
) -> List<Place> {
  claim if succeeds {
    are_published_of(result, students.names.added, projects.names.added, rows)
  }

  var published: List<Place> = List.filled(students.names.added.size, none)
  for at, row in rows {
    invariant are_published_of(published, students.names.added, projects.names.added, rows[..at])

    id = students.names.id(row, 0)
    if published[id] is not none { fail students.names.listed_twice(row, 0) }

    student = students.items[id]
    project = projects.names.id(row, 1)
    if not student.choices.has(project) {
      fail row.mistake("{student.name} didn't choose \"{row.cells[1]}\"")
    }

    check_limits(row, supervisors, projects.items, published, project)
    published[id] = project
  }

  published
}

// Refuses the row unless the project and its supervisor can each take one more student.
fn check_limits(
  row: Row,
  supervisors: [Supervisor],
  projects: [Project],
  published: [Place],
  id: ProjectId,
) {
  project = projects[id]
  if group_size(published, id) >= project.places {
    fail row.mistake(
      "this goes beyond {project.name}'s {project.places.with_noun("place", "places")}"
    )
  }

  supervisor = supervisors[project.supervisor]
  if supervisor_load(projects, published, project.supervisor) >= supervisor.limit {
    fail row.mistake("this goes beyond {supervisor.name}'s limit of {supervisor.limit}")
  }
}
