// What the rows of a course's files say, in the terms that the claims use. None of this runs, and
// it calls none of the code that it describes.
import ./course { Place, Project, ProjectId, Student, Supervisor }
import ./names { is_same_name }
import ./sheet { Row }

pub spec fn are_distinct(names: [Text]) -> Bool {
  every id, name in names {
    every lower in 0..id { not is_same_name(names[lower], name) }
  }
}

// `cell` holds the name that has this id.
spec fn refers_to(cell: Str, names: [Text], id: Size) -> Bool {
  id < names.size and is_same_name(names[id], cell)
}

// The row has, in this column, a student whom withdrawn.csv names.
pub spec fn has_withdrawn(row: Row, column: Size, withdrawn: [Row]) -> Bool {
  column < row.cells.size and any withdrawal in withdrawn {
    withdrawal.cells.size >= 1 and is_same_name(withdrawal.cells[0], row.cells[column])
  }
}

pub spec fn without_withdrawn(rows: [Row], column: Size, withdrawn: [Row]) -> [Row] {
  rows.filter(row => not has_withdrawn(row, column, withdrawn))
}

pub spec fn are_supervisors_of(supervisors: [Supervisor], rows: [Row]) -> Bool {
  supervisors.size == rows.size and every id, supervisor in supervisors {
    cells = rows[id].cells
    cells.size >= 2 and supervisor.name == cells[0] and cells[1].to_int() == supervisor.limit
  }
}

pub spec fn are_projects_of(projects: [Project], supervisor_names: [Text], rows: [Row]) -> Bool {
  projects.size == rows.size and every id, project in projects {
    cells = rows[id].cells
    cells.size >= 4
      and project.name == cells[0]
      and refers_to(cells[1], supervisor_names, project.supervisor)
      and cells[2].to_int() == project.minimum
      and cells[3].to_int() == project.places
  }
}

// There's a choice for each cell that isn't blank, from left to right.
pub spec fn are_choices_of(choices: [ProjectId], project_names: [Text], cells: [Text]) -> Bool {
  filled = cells.filter(cell => cell.size > 0)
  choices.size == filled.size
    and every at, choice in choices { refers_to(filled[at], project_names, choice) }
}

pub spec fn are_students_of(students: [Student], project_names: [Text], rows: [Row]) -> Bool {
  students.size == rows.size and every id, student in students {
    cells = rows[id].cells
    cells.size >= 1
      and student.name == cells[0]
      and are_choices_of(student.choices, project_names, cells[1..])
  }
}

// The row is this supervisor's rank for this student.
spec fn is_rank_of(row: Row, supervisor_name: Str, student_name: Str) -> Bool {
  row.cells.size >= 3
    and is_same_name(supervisor_name, row.cells[0])
    and is_same_name(student_name, row.cells[1])
}

// A student has the rank that a row gives them, and is unranked if no row does.
pub spec fn are_ranks_of(supervisors: [Supervisor], student_names: [Text], rows: [Row]) -> Bool {
  every supervisor in supervisors {
    supervisor.ranks.size == student_names.size and every id, rank in supervisor.ranks {
      if rank is some(number) {
        any row in rows {
          is_rank_of(row, supervisor.name, student_names[id]) and row.cells[2].to_int() == number
        }
      } else {
        every row in rows { not is_rank_of(row, supervisor.name, student_names[id]) }
      }
    }
  }
}

// A student has the place that each of their rows gives them, and none if they have no row.
pub spec fn are_published_of(
  published: [Place],
  student_names: [Text],
  project_names: [Text],
  rows: [Row],
) -> Bool {
  published.size == student_names.size and every id, place in published {
    (if place is not none {
      any row in rows {
        row.cells.size >= 2 and is_same_name(student_names[id], row.cells[0])
      }
    })
      and every row in rows {
        if row.cells.size >= 2 and is_same_name(student_names[id], row.cells[0]) {
          place is some(held) and refers_to(row.cells[1], project_names, held)
        }
      }
  }
}
