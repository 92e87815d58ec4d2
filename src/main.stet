// The command line, and all reading and writing of files.
import cli
import error
import file_trees
import io
import system
import ./course { Course, StudentId }
import ./fairness { is_fair_round }
import ./groups { groups_report }
import ./letter { letter, letter_file_name }
import ./lottery { Lottery, NotDrawn, read_lottery }
import ./names { ids_by_name, is_same_name, name_key }
import ./placement { Placement }
import ./publishing { published_text }
import ./reading { CourseFiles, read_course }
import ./rounds { place_round }
import ./sheet { Mistake, Sheet }
import ./vacancies { vacancies_report }

// Places students on course projects. COURSE is a folder that holds supervisors.csv, projects.csv,
// choices.csv and rankings.csv, and may hold published.csv and withdrawn.csv.
type Command =
  | draw(course: cli.File)  // record the lottery order that settles ties, in lottery.csv
  | place(course: cli.File, PlaceOptions)  // print the groups
  | publish(course: cli.File, PlaceOptions)  // print the groups, and keep them in published.csv
  | explain(course: cli.File, student: Text?)  // print one student's explanation, or everyone's
  | vacancies(course: cli.File)  // print the seats that are still free

data PlaceOptions {
  letters: cli.File?,  // also save each student's explanation, in this new folder
}

Command is cli.Cli
PlaceOptions is cli.Cli { letters as "--letters FOLDER" }

data NoLottery {}
data UnknownStudent { name: Text }

// The proofs of the parts join up: every command places the course that was read, in the order of
// the lottery that was read, and reports on that placement.
claim before Lottery.arrange(lottery, course) {
  (last read_lottery returned recorded and recorded == lottery)
    and (last read_course returned listed and listed == course)
}

claim before place_round(course) {
  last Lottery.arrange returned arranged and arranged == course
}

claim before groups_report(course, placement) {
  last place_round(placed) returned outcome and placed == course and outcome == placement
}

claim before letter(course, placement, _) {
  last place_round(placed) returned outcome and placed == course and outcome == placement
}

claim before published_text(course, placement) {
  last place_round(placed) returned outcome and placed == course and outcome == placement
}

claim before vacancies_report(course, placement) {
  last place_round(placed) returned outcome and placed == course and outcome == placement
}

// Nothing is placed, and so nothing is published, once a file couldn't be read.
claim before place_round(_) { io.read_text never failed }

// Only a draw, publishing and the saving of letters can change a file.
claim never uses files except [files.read, draw, publish, save_letters]

fn path_of(folder: Path, sheet: Sheet) -> Path { "{folder}/{sheet.file_name()}" }

// A read's failure can't show that a file is absent, since a link to nothing is `missing` too.
fn read_optional(path: Path) -> Text? {
  if io.exists(path) { io.read_text(path) } else { none }
}

fn read_files(folder: Path) -> CourseFiles {
  // A file only counts as absent if nothing at all has its name, not even a link.
  claim if succeeds and result.withdrawn is none {
    any io.exists(path) returned is_there { path == path_of(folder, :withdrawn) and not is_there }
  }

  claim if succeeds and result.published is none {
    any io.exists(path) returned is_there { path == path_of(folder, :published) and not is_there }
  }

  CourseFiles {
    supervisors: io.read_text(path_of(folder, :supervisors)),
    projects: io.read_text(path_of(folder, :projects)),
    choices: io.read_text(path_of(folder, :choices)),
    rankings: io.read_text(path_of(folder, :rankings)),
    withdrawn: read_optional(path_of(folder, :withdrawn)),
    published: read_optional(path_of(folder, :published)),
  }
}

fn load_in_lottery_order(folder: Path, texts: CourseFiles) -> Course {
  claim never uses Random
  claim before read_lottery(text) {
    last io.read_text(path, _) returned saved
      and path == path_of(folder, :lottery)
      and saved == text
  }

  course = read_course(texts)
  recorded = read_optional(path_of(folder, :lottery)) else fail NoLottery {}
  read_lottery(recorded).arrange(course)
}

fn draw(folder: Path) {
  claim never uses files except [files.read, io.update]
  claim before io.update(path: updated) { updated == path_of(folder, :lottery) }

  course = read_course(read_files(folder))
  path = path_of(folder, :lottery)
  seed = Random.below(Int.max_value())
  var added = Lottery {}
  io.update(path, saved => {
    // Drawing again never changes a turn that was recorded.
    claim if succeeds and saved is some(before) { before.is_prefix_of(result) }

    // It saves one draw, of the names that this course has and the saved lottery lacks.
    claim before read_lottery(text) {
      if saved is some(bytes) { text.bytes == bytes }
    }

    claim before Lottery.draw_missing(lottery, listed, _) {
      last read_lottery returned earlier and earlier == lottery and listed == course
    }

    claim if succeeds {
      last Lottery.draw_missing returned drawn
        and last Lottery.appended_to(appended, _) returned text
        and appended == drawn
        and result == text.bytes
    }

    recorded: Text = if saved is some(bytes) {
      bytes.utf8() else fail io.error(path, :not_utf8)
    } else {
      "{Sheet.lottery.header}\n"
    }

    added = read_lottery(recorded).draw_missing(course, seed)
    added.appended_to(recorded).into_bytes()
  })

  students = added.students.size.with_noun("student", "students")
  projects = added.projects.size.with_noun("project", "projects")
  io.write_stdout("Added {students} and {projects} to lottery.csv.\n")
}

fn warn_of_unranked(course: Course) {
  for id, supervisor in course.supervisors {
    count = course.unranked_applicants(id)
    if count == 0 { continue }
    applicants = count.with_noun("applicant, who comes", "applicants, who come")
    io.print_error("placement: {supervisor.name} hasn't ranked {applicants} last")
  }
}

// The folder has to be new and appears whole or not at all, so it never mixes two runs' letters.
fn save_letters(folder: Path, course: Course, placement: Placement) {
  proved require is_fair_round(course, placement.closed, placement.places)

  // A letter only goes into the file that's named after its own student.
  claim before add_letter(_, file_name, contents) {
    last letter(_, _, reader) returned text
      and contents == text
      and reader < course.students.size
      and file_name == letter_file_name(course.students[reader].name)
  }

  claim never uses files except [file_trees.save_tree_with, add_letter]

  options = system.TreeOptions {
    max_total_bytes: Size.largest(),
    max_entries: Size.largest(),
    mode: 0o600,
  }

  file_trees.save_tree_with(folder, options, (edit tree) => {
    for id, student in course.students {
      add_letter(edit tree, letter_file_name(student.name), letter(course, placement, id))
    }
  })
}

fn add_letter(edit tree: file_trees.TreeWriter, file_name: Str, text: Str) {
  claim never uses files except [file_trees.TreeWriter.add_file]
  claim before file_trees.TreeWriter.add_file(name: added) { added == file_name }

  tree.add_file(file_name, fill: add => add(text))
}

// All that `place` and `publish` have in common, which stops short of printing the groups.
fn place_and_save_letters(folder: Path, texts: CourseFiles, letters: Path?) -> (Course, Placement) {
  course = load_in_lottery_order(folder, texts)
  warn_of_unranked(course)
  placement = place_round(course)
  if letters is some(to) { save_letters(to, course, placement) }
  (course, placement)
}

fn place(folder: Path, letters: Path?) {
  // No letter gets in among the groups.
  claim never uses Stdout except [io.write_stdout]
  claim before io.write_stdout(printed) {
    last groups_report returned report and printed == report.bytes
  }

  (course, placement) = place_and_save_letters(folder, read_files(folder), letters)
  io.write_stdout(groups_report(course, placement))
}

fn publish(folder: Path, letters: Path?) {
  claim never uses files except [files.read, io.lock, save_letters, save_published]

  // What's saved is the placement of the course that had the places which it replaces.
  claim before save_published(to, earlier, text) {
    to == folder
      and (last read_course(parsed) returned _ and parsed.published == earlier)
      and (last published_text returned written and written == text)
  }

  // Nothing is published if the letters fail, and no groups are printed unless they're published.
  claim before save_published(_, _, _) { letters is none or save_letters returned _ }
  claim never uses Stdout except [io.write_stdout]
  claim before io.write_stdout(printed) {
    save_published returned _ and last groups_report returned report and printed == report.bytes
  }

  // Runs take turns, so that a second one doesn't save letters for places that it can't publish.
  _turn = io.lock("{folder}/")
  texts = read_files(folder)
  (course, placement) = place_and_save_letters(folder, texts, letters)
  save_published(folder, texts.published, published_text(course, placement))
  io.write_stdout(groups_report(course, placement))
}

// Fails if the file no longer holds `earlier`, since the organizer may have just promised a place.
fn save_published(folder: Path, earlier: Text?, text: Str) {
  claim never uses files except [io.update]
  claim before io.update(path: updated) { updated == path_of(folder, :published) }

  path = path_of(folder, :published)
  io.update(path, saved => {
    claim if succeeds {
      result == text.bytes
        and if earlier is some(before) { saved == before.bytes } else { saved is none }
    }

    is_unchanged = if earlier is some(before) { saved == before.bytes } else { saved is none }
    if not is_unchanged { fail io.error(path, :changed) }
    copy text.bytes
  })
}

const unpublished_warning = "placement: this shows a place that isn't published yet"

fn explain(folder: Path, student: Text?) {
  // Asking for one student prints that student's letter, and nothing else but the warning.
  claim never uses Log except [io.print_error]
  claim before io.print_error(warning) { warning == unpublished_warning }
  claim never uses Stdout except [io.write_stdout]
  claim before io.write_stdout(printed) {
    if student is some(name) {
      last letter(placed, _, reader) returned text
        and printed == text.bytes
        and reader < placed.students.size
        and is_same_name(placed.students[reader].name, name)
    }
  }

  // Once there's a published.csv, a letter that gives a place outside it comes with one warning.
  claim io.print_error.calls.size <= 1
  claim before io.write_stdout(_) {
    last read_course(parsed) returned _
      and (io.print_error called)
        == (parsed.published is not none and any letter(placed, outcome, reader) returned _ {
          outcome.places[reader] is some(held) and placed.published[reader] != held
        })
  }

  texts = read_files(folder)
  course = load_in_lottery_order(folder, texts)
  placement = place_round(course)
  readers = students_to_explain(course, student)
  text = letters_to(course, placement, readers)
  has_unpublished_place = readers.any(id => placement.places[id] != course.published[id])
  if texts.published is not none and has_unpublished_place { io.print_error(unpublished_warning) }
  io.write_stdout(text)
}

// Returns the student who has this name, or with no name, everyone in order of names.
fn students_to_explain(course: Course, student: Text?) -> List<StudentId> {
  name = student else return ids_by_name(course.students.map(listed => listed.name))
  key = name_key(name)
  id = course.students.find_where(listed => name_key(listed.name) == key)
    else fail UnknownStudent { name }
  [id]
}

// Returns these students' letters, with a blank line between each and the next.
fn letters_to(course: Course, placement: Placement, readers: [StudentId]) -> Text {
  proved require is_fair_round(course, placement.closed, placement.places)
  proved require every id in readers { id < course.students.size }

  var text = ""
  for at, id in readers {
    // The claims on `explain` rely on these: just the readers' letters are made, and a lone letter
    // is returned as it is.
    invariant every letter(placed, outcome, reader) returned _ {
      placed == course and outcome == placement and readers[..at].has(reader)
    }

    invariant every earlier in readers[..at] {
      any letter(_, _, reader) returned _ { reader == earlier }
    }

    invariant if at == 0 { text == "" }
    invariant if at == 1 {
      last letter(_, _, reader) returned only and reader == readers[0] and text == only
    }

    if at > 0 { text.add("\n") }
    text.add(letter(course, placement, id))
  }

  text
}

fn print_vacancies(folder: Path) {
  claim never uses files except [files.read]
  claim never uses Stdout except [io.write_stdout]
  claim before io.write_stdout(printed) {
    last vacancies_report returned report and printed == report.bytes
  }

  course = load_in_lottery_order(folder, read_files(folder))
  io.write_stdout(vacancies_report(course, place_round(course)))
}

fn run(command: Command) {
  match command {
    :draw(course) => draw(course.path())
    :place(course, options) => place(course.path(), options.letters?.path())
    :publish(course, options) => publish(course.path(), options.letters?.path())
    :explain(course, student) => explain(course.path(), student)
    :vacancies(course) => print_vacancies(course.path())
  }
}

fn report_error(exit_code: u8, message: Str) -> u8 {
  io.report(exit_code, "placement: {system.unquoted_line(message)}")
}

fn main() -> u8 {
  command = cli.read<Command>("placement") catch e { return cli.report(e) }
  run(command) catch failure {
    return match failure {
      Mistake(mistake) => report_error(1, "{mistake}")
      NoLottery(_) => report_error(1, "there's no lottery.csv yet, so run the draw command first")
      NotDrawn(missing) =>
        report_error(1, "\"{missing.name}\" isn't in lottery.csv, so run the draw command again")
      UnknownStudent(unknown) => report_error(1, "there's no student called \"{unknown.name}\"")
      error.Error(reason) =>
        report_error(2, "the letters weren't saved: {reason.operator_message()}")
      io.Error(reason) => report_error(2, "{reason}")
    }
  }

  0
}
