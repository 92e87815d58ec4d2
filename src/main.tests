// Exit codes, and files that can't be read. The commands' other tests are with their subjects, and
// what they share is in scenes.tests.
import file_details
import server/scenarios { main_host, read_file, remove_file, run_command, write_file }
import ./scenes {
  CourseRows, example, file_of, first_round, published_example, refusal, undrawn_example,
  with_course,
}

test "a mistake exits with 1, and a file that can't be read with 2" with scenarios {
  course = CourseRows { ..undrawn_example, choices: example.choices + ["Flo,Rafts"] }
  with_course(course, () => {
    expect run_command("draw c") == refusal(1, `choices.csv:7: there's no project called "Rafts"`)
    expect run_command("draw x") == refusal(2, `"x/supervisors.csv": no such file or folder`)
    expect run_command("").exit_code == 2
  })
}

test "an optional file that can't be read isn't taken to be missing" with scenarios {
  path = each("c/withdrawn.csv", "c/published.csv")
  with_course(example, () => {
    write_file(path, concat(["student\nZo", [0xeb], "\n"]))
    expect run_command(each("place c", "publish c"))
      == refusal(2, "\"{path}\": it isn't UTF-8 text")
  })
}

fn make_link(at: Path, target: Path) {
  main_host().edit_disk(disk => {
    with Fs, Disk, FileInfo, FileControl = edit disk { file_details.make_symlink(target, at) }
  })
}

test "a withdrawn student isn't published when the link to withdrawn.csv breaks" with scenarios {
  with_course(example, () => {
    write_file("c/left.csv", "student\nAnn\n")
    make_link("c/withdrawn.csv", "left.csv")
    expect run_command("place c").stdout.contains("Raft (Lynch): 2 of 2 places\n  Bo\n  Cy\n")

    remove_file("c/left.csv")
    expect run_command("publish c") == refusal(2, `"c/withdrawn.csv": no such file or folder`)
    expect read_file("c/published.csv") is none
  })
}

// Runs a test's commands on a course that has every file, once this one has become c/moved.csv.
fn with_file_moved(sheet: Sheet, scene: fn()) {
  with_course(CourseRows { ..published_example, withdrawn: ["Ann"] }, () => {
    path = "c/{sheet.file_name()}"
    write_file("c/moved.csv", read_file(path) else panic("the course has no such file"))
    remove_file(path)
    scene()
  })
}

fn all_files() -> Map<Text, List<u8>> { main_host().edit_disk(disk => disk.files) }

test "any file that's there but can't be read stops every command, and nothing is saved"
    with scenarios {
  set_time_limit(120s)
  sheet = each(Sheet.all)
  target: Path = each("gone.csv", "gone/moved.csv", "../gone.csv", "broken", "loop", ".")
  with_file_moved(sheet, () => {
    make_link("c/broken", "gone.csv")
    make_link("c/loop", "loop")
    make_link(path_of("c", sheet), target)
    files = all_files()
    for command in [
      "draw c",
      "place c --letters out",
      "publish c --letters out",
      "explain c",
      "explain c Bo",
      "vacancies c",
    ] {
      result = run_command(command)
      expect result.exit_code == 2 and result.stdout == ""
      expect result.stderr.contains("placement: \"c/{sheet.file_name()}\": ")
      expect all_files() == files
    }
  })
}

test "a link that works is read as its file would be" with scenarios {
  sheet = each(Sheet.all)
  with_file_moved(sheet, () => {
    make_link(path_of("c", sheet), "moved.csv")
    expect run_command("explain c Bo").stdout
      .ends_with("Raft: You are keeping your published place.\n")
  })
}

// This isn't in publishing.tests, since nothing outside main.stet may call save_published.
test "an edit that's made while publishing isn't overwritten"
    with Fs, Disk, FileInfo, FileControl = system.FakeDisk.new() {
  text = file_of(:published, first_round)
  edited = "{text}Flo,Gossip\n"
  io.make_folders("c")
  io.save("c/published.csv", edited)
  earlier: Text? = each(none, text)
  expect save_published("c", earlier, text) fails io.Error { reason: :changed, .. }
  expect io.read_text("c/published.csv") == edited
}
