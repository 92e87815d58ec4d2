// The text of published.csv.
import csv
import ./course { Course }
import ./names { sort_key }
import ./placement { Placement }
import ./sheet { Sheet }

pub fn published_text(course: Course, placement: Placement) -> Text {
  proved require placement.places.size == course.students.size

  var writer = csv.Writer.for_programs(',', line_ending: :lf)
  for (student, project) in published_rows(course, placement) {
    writer.write_row([student, project])
  }

  "{Sheet.published.header}\n{writer.take_text()}"
}

// Returns each placed student's name and their project's, in order of the students' names.
fn published_rows(course: Course, placement: Placement) -> List<(Text, Text)> {
  proved require placement.places.size == course.students.size
  claim result.size == placement.places.count(place => place is not none)
  claim every id, place in placement.places {
    if place is some(held) {
      held < course.projects.size
        and result.has((course.students[id].name, course.projects[held].name))
    }
  }

  claim every at in 1..result.size { sort_key(result[at - 1].0) <= sort_key(result[at].0) }

  var rows = List<(Text, Text)>()
  for id, place in placement.places {
    invariant every earlier in 0..id {
      if placement.places[earlier] is some(held) {
        held < course.projects.size
          and rows.has((course.students[earlier].name, course.projects[held].name))
      }
    }

    if place is some(held) {
      rows.push((course.students[id].name, course.projects[held].name))
    }
  }

  rows.sort_by(row => sort_key(row.0))
  rows
}
