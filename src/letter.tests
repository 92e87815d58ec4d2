import ./rounds { place_round }
import ./samples { course_of, random_course, random_later_round }
import ./vacancies { vacancies_report }

fn letter_of(course: Course, id: StudentId) -> Text { letter(course, place_round(course), id) }

test "a student who chose nothing is told so" {
  expect letter_of(course_of([], [], [[]]), 0)
    == "Private: for student0\nYou have no place, because you chose no projects.\n"
}

test "a limit of 0 isn't blamed on other students" {
  course = course_of([(0, [1]), (1, [1])], [(0, 0, 1), (1, 0, 0)], [[0, 1]])
  expect letter_of(course, 0) == """
    Private: for student0
    You have no place on any project that you chose.
      Choice 1, project0: supervisor0 is taking no students.
      Choice 2, project1: It offers no places.

    """
}

test "a project with no places says only that, even if its supervisor's limit is 0" {
  expect letter_of(course_of([(0, [1])], [(0, 0, 0)], [[0]]), 0)
    .ends_with("  Choice 1, project0: It offers no places.\n")
}

test "a letter has a line for each higher choice, and names no other student" (seed: u32) {
  course = each(random_course(seed, 12, 6), random_later_round(seed, 12, 6))
  placement = place_round(course)
  for id, student in course.students {
    text = letter(course, placement, id)
    lines = text.lines()
    expect lines[0] == "Private: for {student.name}"
    for digit in 0..10 {
      expect not lines[1..].any(line => line.contains("student{digit}"))
    }

    var higher = 0
    for choice in student.choices {
      if placement.places[id] == choice {
        expect lines[1].starts_with("You have a place on project{choice} with ")
        break
      }

      higher += 1
      expect lines[higher + 1].starts_with("  Choice {higher}, project{choice}: ")
    }

    expect text.count("\n") == higher + 2
  }
}

test "a student without a place finds each closed choice in the vacancies, or is told of the limit" (
  seed: u32,
) {
  course = each(random_course(seed, 12, 6), random_later_round(seed, 12, 6))
  placement = place_round(course)
  vacancies = vacancies_report(course, placement)
  for id, student in course.students {
    if placement.places[id] is not none { continue }
    lines = letter(course, placement, id).lines()
    for at, choice in student.choices {
      if not placement.closed.has(choice) { continue }
      owner = course.projects[choice].supervisor
      is_told = lines[at + 2].ends_with(
        ". supervisor{owner}'s overall limit leaves too little room to run it."
      )
      expect is_told != vacancies.contains("  project{choice}: ")
    }
  }
}

test "a letter's file is named after its student, and stays in the folder" {
  expect letter_file_name("Zoë O'Neil Jr.") == "Zoë O'Neil Jr..txt"
  expect letter_file_name("../a") == "%2e.%2fa.txt"
  expect letter_file_name("a%2fb") == "a%252fb.txt"
  expect letter_file_name(`\:*?"<>|`) == "%5c%3a%2a%3f%22%3c%3e%7c.txt"
}

test "a file's name gives back its student's, so no two students share one" (name: Text) {
  stem = letter_file_name(name).strip_suffix(".txt") else panic("it has no extension")
  whole = if escaped(name).size <= 251 { stem } else { escaped(name) }
  expect whole.percent_decode() == name
}

test "a name is only shortened if it has to be" {
  expect letter_file_name("a".repeat(251)) == "{"a".repeat(251)}.txt"
  expect letter_file_name("ก".repeat(84)).starts_with("{"ก".repeat(66)}%~")
}

test "a shortened name is still its student's own" (ending: Text, other_ending: Text) {
  start = each("a", "ก", "/").repeat(252)
  file_name = letter_file_name(start + ending)
  expect (file_name == letter_file_name(start + other_ending)) == (ending == other_ending)
  expect file_name != letter_file_name(file_name.trim_suffix(".txt"))
}
