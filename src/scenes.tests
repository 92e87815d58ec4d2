// What the tests of the commands share. They run the real main on a simulated machine, and each is
// in the .tests file of its subject.
import server/scenarios { CommandResult, write_file }
import ./main
import ./sheet { Sheet }

// The rows of each of a course's files, without their headers. A file that's none isn't there.
pub data CourseRows {
  supervisors: List<Text>,
  projects: List<Text>,
  choices_header: Text = header_of(:choices),
  choices: List<Text>,
  rankings: List<Text>,
  lottery: List<Text>? = none,
  withdrawn: List<Text>? = none,
  published: List<Text>? = none,
}

// Bo and Cy tie for Raft, Clocks closes, and Lynch's limit leaves Ed without a place.
pub const example = CourseRows {
  supervisors: ["Lynch,2", "Liskov,4"],
  projects: ["Raft,Lynch,1,2", "Paxos,Lynch,0,2", "Gossip,Liskov,2,3", "Clocks,Liskov,2,2"],
  choices: [
    "Ann,Raft,Gossip",
    "Bo,Raft,Gossip",
    "Cy,Raft,Gossip",
    "Di,Clocks,Raft,Gossip",
    "Ed,Paxos,Raft",
  ],
  rankings: ["Lynch,Ann,1", "Lynch,Bo,2", "Lynch,Cy,2", "Lynch,Di,3", "Lynch,Ed,4"]
    + ["Liskov,Ann,1", "Liskov,Bo,1", "Liskov,Cy,1", "Liskov,Di,1"],
  lottery: drawn(["Ed", "Di", "Cy", "Bo", "Ann"]),
}

pub const undrawn_example = CourseRows { ..example, lottery: none }

// The places that the example's first round gives.
pub const first_round: List<Text> = ["Ann,Raft", "Bo,Gossip", "Cy,Raft", "Di,Gossip"]

// Its lottery has a turn for Flo, so that a test can add her.
pub const published_example = CourseRows {
  ..example,
  lottery: drawn(["Di", "Cy", "Ed", "Ann", "Bo", "Flo"]),
  published: first_round,
}

// Flo arrives late, and Lynch ranks her as high as anyone.
pub const example_with_late_flo = CourseRows {
  ..published_example,
  choices: example.choices + ["Flo,Raft,Paxos,Gossip"],
  rankings: example.rankings + ["Lynch,Flo,1", "Liskov,Flo,2"],
}

pub const example_groups = """
  Gossip (Liskov): 2 of 3 places
    Bo
    Di

  Paxos (Lynch): 0 of 2 places

  Raft (Lynch): 2 of 2 places
    Ann
    Cy

  Closed, in this order:
    Clocks

  Without a place:
    Ed

  Placed 4 of 5 students.

  """

// Each student's name, and their letter.
pub const example_letters: Map<Text, Text> = Map.of_pairs([
  ("Ann", "Private: for Ann\nYou have a place on Raft with Lynch, your choice 1.\n"),
  (
    "Bo",
    """
      Private: for Bo
      You have a place on Gossip with Liskov, your choice 2.
        Choice 1, Raft: It is full, and Lynch has reached their limit of 2 students across all their projects. Everyone they took was ranked above you, or tied with you and ahead in the lottery.

      """,
  ),
  ("Cy", "Private: for Cy\nYou have a place on Raft with Lynch, your choice 1.\n"),
  (
    "Di",
    """
      Private: for Di
      You have a place on Gossip with Liskov, your choice 3.
        Choice 1, Clocks: It was closed, as its group was below the minimum of 2.
        Choice 2, Raft: It is full, and Lynch has reached their limit of 2 students across all their projects. Everyone they took was ranked above you.

      """,
  ),
  (
    "Ed",
    """
      Private: for Ed
      You have no place on any project that you chose.
        Choice 1, Paxos: Lynch has reached their limit of 2 students across all their projects. Everyone they took was ranked above you.
        Choice 2, Raft: It is full, and Lynch has reached their limit of 2 students across all their projects. Everyone they took was ranked above you.

      """,
  ),
])

pub const not_published = "placement: this shows a place that isn't published yet\n"

pub fn refusal(exit_code: u8, message: Str) -> CommandResult {
  CommandResult { exit_code, stderr: "placement: {message}\n" }
}

// Runs a test's commands on a machine that has this course in the folder c.
pub fn with_course(course: CourseRows, scene: fn()) {
  var files: List<(Text, Text)> = [
    ("c/supervisors.csv", file_of(:supervisors, course.supervisors)),
    ("c/projects.csv", file_of(:projects, course.projects)),
    ("c/choices.csv", csv_text(course.choices_header, course.choices)),
    ("c/rankings.csv", file_of(:rankings, course.rankings)),
  ]

  if course.lottery is some(rows) { files.push(("c/lottery.csv", file_of(:lottery, rows))) }
  if course.withdrawn is some(rows) { files.push(("c/withdrawn.csv", file_of(:withdrawn, rows))) }
  if course.published is some(rows) { files.push(("c/published.csv", file_of(:published, rows))) }
  scenarios.run(
    main.main,
    autostart: false,
    files: files.map(file => (file.0[..], file.1.bytes)),
    scene,
  )
}

// Replaces one of the course's files partway through a test.
pub fn write_rows(sheet: Sheet, rows: [Text]) {
  write_file("c/{sheet.name}.csv", file_of(sheet, rows))
}

// The rows of a lottery that has the example's projects, and these students.
pub fn drawn(students: [Str]) -> List<Text> {
  ["Raft", "Paxos", "Gossip", "Clocks"].map(project => "project,{project}")
    + students.map(student => "student,{student}")
}

pub fn replaced(rows: [Text], from: Str, to: Str) -> List<Text> {
  rows.map(row => row.replace(from, to))
}

pub fn file_of(sheet: Sheet, rows: [Text]) -> Text { csv_text(header_of(sheet), rows) }

fn csv_text(header: Str, rows: [Text]) -> Text { "{header}\n{rows.map(row => "{row}\n").join("")}" }

// These are written out from README.md, and not taken from the code that reads them.
table header_of(sheet: Sheet) -> Str {
  :supervisors => "supervisor,limit"
  :projects    => "project,supervisor,minimum,places"
  :choices     => "student,1,2,3"
  :rankings    => "supervisor,student,rank"
  :lottery     => "kind,name"
  :withdrawn   => "student"
  :published   => "student,project"
}
