// The command line, and all reading and writing of files.
import cli
import error
import file_trees
import io
import system
import unicode
import ./course { Course }
import ./fairness { is_fair }
import ./groups { groups_report }
import ./letter { letter, letter_file_name }
import ./lottery { Lottery, NotDrawn, read_lottery }
import ./placement { Placement, place }
import ./reading { CourseFiles, read_course }
import ./sheet { Mistake, Sheet }

// Places students on course projects. COURSE is a folder that holds supervisors.csv, projects.csv,
// choices.csv and rankings.csv.
type Command =
  | draw(course: cli.File)  // record the lottery order that settles ties, in lottery.csv
  | place(course: cli.File, PlaceOptions)  // print the groups
  | explain(course: cli.File, student: Text?)  // print one student's explanation, or everyone's

data PlaceOptions {
  letters: cli.File?,  // also save each student's explanation, in this new folder
}

Command is cli.Cli
PlaceOptions is cli.Cli { letters as "--letters FOLDER" }

data NoLottery {}
data UnknownStudent { name: Text }

fn path_of(folder: Path, sheet: Sheet) -> Path { "{folder}/{sheet.file_name()}" }

fn load_course(folder: Path) -> Course {
  read_course(CourseFiles {
    supervisors: io.read_text(path_of(folder, :supervisors)),
    projects: io.read_text(path_of(folder, :projects)),
    choices: io.read_text(path_of(folder, :choices)),
    rankings: io.read_text(path_of(folder, :rankings)),
  })
}

fn load_in_lottery_order(folder: Path) -> Course {
  course = load_course(folder)
  recorded = io.read_text(path_of(folder, :lottery)) catch io.Error { reason: :missing, .. } {
    fail NoLottery {}
  }

  read_lottery(recorded).arrange(course)
}

fn draw(folder: Path) {
  course = load_course(folder)
  path = path_of(folder, :lottery)
  seed = Random.below(Int.max_value())
  var added = Lottery {}
  io.update(path, saved => {
    recorded: Text = if saved is some(bytes) {
      bytes.utf8() else fail io.error(path, :not_utf8)
    } else {
      "{Sheet.lottery.header}\n"
    }

    added = read_lottery(recorded).draw_missing(course, seed)
    added.appended_to(recorded).into_bytes()
  })

  students = added.students.size.with_noun("student", "students")
  projects = added.projects.size.with_noun("project", "projects")
  io.write_stdout("Added {students} and {projects} to lottery.csv.\n")
}

fn warn_of_unranked(course: Course) {
  for id, supervisor in course.supervisors {
    count = course.unranked_applicants(id)
    if count == 0 { continue }
    applicants = count.with_noun("applicant, who comes", "applicants, who come")
    io.print_error("placement: {supervisor.name} hasn't ranked {applicants} last")
  }
}

// The folder has to be new and appears whole or not at all, so it never mixes two runs' letters.
fn save_letters(folder: Path, course: Course, placement: Placement) {
  proved require is_fair(course, placement.closed, placement.places)

  options = system.TreeOptions {
    max_total_bytes: Size.largest(),
    max_entries: Size.largest(),
    mode: 0o600,
  }

  file_trees.save_tree_with(folder, options, (edit tree) => {
    for id, student in course.students {
      text = letter(course, placement, id)
      tree.add_file(letter_file_name(student.name), fill: add => add(text))
    }
  })
}

fn print_groups(folder: Path, letters: Path?) {
  course = load_in_lottery_order(folder)
  warn_of_unranked(course)
  placement = place(course)
  if letters is some(to) { save_letters(to, course, placement) }
  io.write_stdout(groups_report(course, placement))
}

fn print_letters(folder: Path, student: Text?) {
  course = load_in_lottery_order(folder)
  placement = place(course)
  if student is some(name) {
    key = unicode.name_key(name)
    id = course.students.find_where(listed => unicode.name_key(listed.name) == key)
      else fail UnknownStudent { name }
    io.write_stdout(letter(course, placement, id))
    return
  }

  var letters = List<(Text, Text)>()
  for id, listed in course.students {
    letters.push((unicode.name_key(listed.name), letter(course, placement, id)))
  }

  io.write_stdout(letters.sorted().map(((_, text)) => text).join("\n"))
}

fn run(command: Command) {
  match command {
    :draw(course) => draw(course.path())
    :place(course, options) => print_groups(course.path(), options.letters?.path())
    :explain(course, student) => print_letters(course.path(), student)
  }
}

fn report_error(exit_code: u8, message: Str) -> u8 {
  io.report(exit_code, "placement: {system.unquoted_line(message)}")
}

fn main() -> u8 {
  command = cli.read<Command>("placement") catch e { return cli.report(e) }
  run(command) catch failure {
    return match failure {
      Mistake(mistake) => report_error(1, "{mistake}")
      NoLottery(_) => report_error(1, "there's no lottery.csv yet, so run the draw command first")
      NotDrawn(missing) =>
        report_error(1, "\"{missing.name}\" isn't in lottery.csv, so run the draw command again")
      UnknownStudent(unknown) => report_error(1, "there's no student called \"{unknown.name}\"")
      error.Error(reason) =>
        report_error(2, "the letters weren't saved: {reason.operator_message()}")
      io.Error(reason) => report_error(2, "{reason}")
    }
  }

  0
}
