import random
import unicode
import ./placement { place }
import ./publishing { published_text }
import ./rounds { place_round }
import ./samples { random_course, random_later_round }
import ./sheet { Mistake }

pub fn valid_files() -> CourseFiles {
  CourseFiles {
    supervisors: "supervisor,limit\nLynch,3\nLiskov,2\n",
    projects: "project,supervisor,minimum,places\nRaft,Liskov,1,2\nGossip,lynch,0,4\n",
    choices: "student,1,2,3\nAnn,Gossip,,raft\nBo\n",
    rankings: "supervisor,student,rank\nLiskov,ann,7\nLynch,Bo,1\n",
  }
}

fn text_of(edit files: CourseFiles, sheet: Sheet) -> edit Text {
  match sheet {
    :supervisors => files.supervisors
    :projects => files.projects
    :choices => files.choices
    :rankings => files.rankings
    :lottery => panic("the lottery is read separately")
    :withdrawn | :published => panic("it's optional")
  }
}

pub fn complaint_about(files: CourseFiles) -> Text {
  _ = read_course(files) catch mistake { return "{mistake}" }
  "none"
}

// Returns what's wrong once this line is added to one of the valid files.
fn complaint(sheet: Sheet, line: Str) -> Text {
  var files = valid_files()
  text_of(edit files, sheet).add(line)
  complaint_about(files)
}

test "the four files make a course" {
  expect read_course(valid_files()) == Course {
    supervisors: [
      Supervisor { name: "Lynch", limit: 3, ranks: [none, 1] },
      Supervisor { name: "Liskov", limit: 2, ranks: [7, none] },
    ],
    projects: [
      Project { name: "Raft", supervisor: 1, minimum: 1, places: 2 },
      Project { name: "Gossip", supervisor: 0, minimum: 0, places: 4 },
    ],
    students: [Student { name: "Ann", choices: [1, 0] }, Student { name: "Bo", choices: [] }],
    published: [none, none],
  }
}

pub fn files_of(course: Course) -> CourseFiles {
  var files = CourseFiles {
    supervisors: "supervisor,limit\n",
    projects: "project,supervisor,minimum,places\n",
    choices: "student{",choice".repeat(course.projects.size)}\n",
    rankings: "supervisor,student,rank\n",
  }

  for supervisor in course.supervisors {
    files.supervisors.add("{supervisor.name},{supervisor.limit}\n")
  }

  for project in course.projects {
    supervisor = course.supervisors[project.supervisor]
    files.projects.add("{project.name},{supervisor.name},{project.minimum},{project.places}\n")
  }

  for id, student in course.students {
    files.choices.add(student.name)
    for choice in student.choices { files.choices.add(",{course.projects[choice].name}") }
    files.choices.add("\n")
    for supervisor in course.supervisors {
      if supervisor.ranks[id] is some(rank) {
        files.rankings.add("{supervisor.name},{student.name},{rank}\n")
      }
    }

    if course.published[id] is some(held) {
      earlier = files.published else "student,project\n"
      files.published = "{earlier}{student.name},{course.projects[held].name}\n"
    }
  }

  files
}

// The claims on read_course would still hold if it refused every course.
test "a valid course is accepted, and reads back as it was written" (seed: u32) {
  course = each(random_course(seed, 12, 6), random_later_round(seed, 12, 6))
  expect read_course(files_of(course)) == course
}

test "each kind of mistake is refused" {
  (sheet, line, message) = each(
    (Sheet.supervisors, "LYNCH,1", `the supervisor "LYNCH" is listed twice`),
    (Sheet.supervisors, "Gray", `the limit has to be a whole number, and not ""`),
    (Sheet.projects, "Raft,Lynch,1,1", `the project "Raft" is listed twice`),
    (Sheet.projects, "Paxos,Gray,1,1", `there's no supervisor called "Gray"`),
    (Sheet.projects, "Paxos,Lynch,2,1", "the minimum is more than the number of places"),
    (Sheet.choices, "Ann,Raft", `the student "Ann" is listed twice`),
    (Sheet.choices, ",Raft", "the student has no name"),
    (Sheet.choices, "Cy,Paxos", `there's no project called "Paxos"`),
    (Sheet.choices, "Cy,Raft,raft", `"raft" is chosen twice`),
    (Sheet.rankings, "Gray,Ann,1", `there's no supervisor called "Gray"`),
    (Sheet.rankings, "Lynch,Cy,1", `there's no student called "Cy"`),
    (Sheet.rankings, "Lynch,Ann,0", "ranks start at 1"),
    (Sheet.rankings, "Lynch,Bo,2", `Lynch has already ranked "Bo"`),
  )
  expect complaint(sheet, line) == "{sheet.file_name()}:4: {message}"
}

test "a damaged file is refused or placed, and never crashes" (position: u8, byte: u8?) {
  var files = valid_files()
  edit text = text_of(edit files, each(Sheet.supervisors, :projects, :choices, :rankings))
  var bytes = copy text.bytes
  at = Int(position) % bytes.size
  if byte is some(new_byte) { bytes[at] = new_byte } else { bytes.truncate(at) }
  text = bytes.utf8_lossy()
  course = read_course(files) catch Mistake(_) { return }
  expect place(course).places.size == course.students.size
}

// Rearranges the columns of a file that has no quotes, along with their headings.
fn with_columns_moved(text: Str, seed: u32) -> Text {
  rows = text.lines().map(line => line.split(',').list())
  var columns: List<Int> = List.filled_by(rows[0].size, column => column)
  var rng = random.new(seed)
  for _ in 0..rng.below(3) {
    columns.swap(rng.below(columns.size), rng.below(columns.size))
  }

  rows.map(cells => columns.map(column => cells.get(column) else "").join(",") + "\n").join("")
}

test "moving a file's columns never makes a different course" (seed: u32) {
  course = random_course(seed, 6, 12)
  (before, after) = each(("", ""), ("Choice ", ""), ("#", " choice"), ("Q7_", ""))
  headings = List.filled_by(course.projects.size, at => ",{before}{at + 1}{after}").join("")
  var files = files_of(course)
  files.choices = "student{headings}\n{files.choices.cut('\n').1 else panic("it has no header")}"
  expect read_course(files) == course

  edit text = text_of(edit files, each(Sheet.supervisors, :projects, :choices, :rankings))
  text = with_columns_moved(text, seed)
  moved = read_course(files) catch Mistake { line: 1, .. } { return }
  expect moved == course
}

test "each kind of mistake in published.csv is refused" {
  (rows, message) = each(
    ("Anne,Raft", `2: there's no student called "Anne"`),
    ("Ann,Paxos", `2: there's no project called "Paxos"`),
    ("Ann", `2: there's no project called ""`),
    ("Ann,Raft\nann,Gossip", `3: the student "ann" is listed twice`),
    ("Bo,raft", `2: Bo didn't choose "raft"`),
    ("Di,Raft\nCy,Raft\nAnn,Raft\nAnne,Raft", "4: this goes beyond Raft's 2 places"),
    ("Ed,Gossip\nDi,Gossip\nCy,Clocks\nAnn,Gossip", "5: this goes beyond Lynch's limit of 3"),
  )

  var files = CourseFiles { ..valid_files(), published: "student,project\n{rows}" }
  files.projects.add("Clocks,Lynch,0,1\n")
  files.choices.add("Cy,Raft,Clocks\nDi,Raft,Gossip\nEd,Gossip\n")
  expect complaint_about(files) == "published.csv:{message}"
}

test "an empty published.csv isn't taken to release every place" {
  expect complaint_about(CourseFiles { ..valid_files(), published: "" })
    == "published.csv:1: the header has to begin with student,project"
}

test "what's published reads back, whatever a student and a project are called" (
  seed: u32,
  typed: Text,
) {
  name: Text = unicode.trim(each("", "\"", ",", "=", "\u{feff}") + typed)
  quoted = "\"{name.replace("\"", "\"\"")}\""
  var files = files_of(random_later_round(seed, 9, 6))
  files.supervisors.add("Gray,1\n")
  files.projects.add("{quoted},Gray,1,1\n")
  files.choices.add("{quoted},{quoted}\n")
  course = read_course(files) catch Mistake { sheet: :projects, .. } { return }
  placement = place_round(course)
  files.published = published_text(course, placement)
  expect read_course(files).published == placement.places
}
