// The report of who is on which project. It's in order of names, so that it gives away no ranking.
import ./course { Course, Place }
import ./names { ids_by_name, sort_key }
import ./placement { Placement }

pub fn groups_report(course: Course, placement: Placement) -> Text {
  var sections = List<Text>()
  for id in ids_by_name(course.projects.map(project => project.name)) {
    if placement.closed.has(id) { continue }
    project = course.projects[id]
    members = students_on(course, placement, id)
    supervisor = course.supervisors[project.supervisor].name
    places = project.places.with_noun("place", "places")
    var heading = "{project.name} ({supervisor}): {members.size} of {places}"
    if members.size < project.minimum { heading.add(", below its minimum of {project.minimum}") }
    sections.push(section(heading, members))
  }

  closed = placement.closed.map(id => course.projects[id].name)
  if not closed.is_empty() { sections.push(section("Closed, in this order:", closed)) }

  unplaced = students_on(course, placement, none)
  if not unplaced.is_empty() { sections.push(section("Without a place:", unplaced)) }

  total = course.students.size
  sections.push("Placed {total - unplaced.size} of {total.with_noun("student", "students")}.\n")
  sections.join("\n")
}

fn students_on(course: Course, placement: Placement, wanted: Place) -> List<Text> {
  // Everyone who has this place is listed once, and nobody else is.
  claim is_permutation(
    result,
    range_list(0, course.students.size)
      .filter(id => placement.places.get(id) is some(place) and place == wanted)
      .map(id => course.students[id].name),
  )

  // The order is that of their names alone.
  claim every at in 1..result.size { sort_key(result[at - 1]) <= sort_key(result[at]) }

  var names = List<Text>()
  for id, student in course.students {
    if placement.places[id] == wanted { names.push(student.name) }
  }

  names.sort_by(name => sort_key(name))
  names
}

fn section(heading: Str, names: [Text]) -> Text {
  var text = "{heading}\n"
  for name in names { text.add("  {name}\n") }
  text
}
