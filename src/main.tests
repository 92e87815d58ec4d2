// These tests run the real main on a simulated machine.
import file_details
import server/scenarios {
  CommandResult, check_all_or_nothing, check_concurrent, main_host, read_file, remove_file,
  run_command, write_file,
}
import ./scenes {
  CourseRows, drawn, example, example_groups, example_letters, file_of, first_round, not_published,
  published_example, refusal, replaced, undrawn_example, with_course, write_rows,
}

test "a mistake exits with 1, and a file that can't be read with 2" with scenarios {
  course = CourseRows { ..undrawn_example, choices: example.choices + ["Flo,Rafts"] }
  with_course(course, () => {
    expect run_command("draw c") == refusal(1, `choices.csv:7: there's no project called "Rafts"`)
    expect run_command("draw x") == refusal(2, `"x/supervisors.csv": no such file or folder`)
    expect run_command("").exit_code == 2
  })
}

test "explanations are printed for one student or for all" with scenarios {
  with_course(example, () => {
    for name, text in example_letters {
      expect run_command("explain c {name.lower_ascii()}") == CommandResult { stdout: text }
    }

    expect run_command("explain c").stdout == example_letters.values().join("\n")
    expect run_command("explain c Flo") == refusal(1, `there's no student called "Flo"`)
    expect run_command("explain c ''") == refusal(1, `there's no student called ""`)
  })
}

test "an optional file that can't be read isn't taken to be missing" with scenarios {
  path = each("c/withdrawn.csv", "c/published.csv")
  with_course(example, () => {
    write_file(path, concat(["student\nZo", [0xeb], "\n"]))
    expect run_command(each("place c", "publish c"))
      == refusal(2, "\"{path}\": it isn't UTF-8 text")
  })
}

fn make_link(at: Path, target: Path) {
  main_host().edit_disk(disk => {
    with Fs, Disk, FileInfo, FileControl = edit disk { file_details.make_symlink(target, at) }
  })
}

test "a withdrawn student isn't published when the link to withdrawn.csv breaks" with scenarios {
  with_course(example, () => {
    write_file("c/left.csv", "student\nAnn\n")
    make_link("c/withdrawn.csv", "left.csv")
    expect run_command("place c").stdout.contains("Raft (Lynch): 2 of 2 places\n  Bo\n  Cy\n")

    remove_file("c/left.csv")
    expect run_command("publish c") == refusal(2, `"c/withdrawn.csv": no such file or folder`)
    expect read_file("c/published.csv") is none
  })
}

// Runs a test's commands on a course that has every file, once this one has become c/moved.csv.
fn with_file_moved(sheet: Sheet, scene: fn()) {
  with_course(CourseRows { ..published_example, withdrawn: ["Ann"] }, () => {
    path = "c/{sheet.file_name()}"
    write_file("c/moved.csv", read_file(path) else panic("the course has no such file"))
    remove_file(path)
    scene()
  })
}

fn all_files() -> Map<Text, List<u8>> { main_host().edit_disk(disk => disk.files) }

test "any file that's there but can't be read stops every command, and nothing is saved"
    with scenarios {
  set_time_limit(120s)
  sheet = each(Sheet.all)
  target: Path = each("gone.csv", "gone/moved.csv", "../gone.csv", "broken", "loop", ".")
  with_file_moved(sheet, () => {
    make_link("c/broken", "gone.csv")
    make_link("c/loop", "loop")
    make_link(path_of("c", sheet), target)
    files = all_files()
    for command in [
      "draw c",
      "place c --letters out",
      "publish c --letters out",
      "explain c",
      "explain c Bo",
      "vacancies c",
    ] {
      result = run_command(command)
      expect result.exit_code == 2 and result.stdout == ""
      expect result.stderr.contains("placement: \"c/{sheet.file_name()}\": ")
      expect all_files() == files
    }
  })
}

test "a link that works is read as its file would be" with scenarios {
  sheet = each(Sheet.all)
  with_file_moved(sheet, () => {
    make_link(path_of("c", sheet), "moved.csv")
    expect run_command("explain c Bo").stdout
      .ends_with("Raft: You are keeping your published place.\n")
  })
}

test "a closed project may run in a later round, and a short one says so" with scenarios {
  course = CourseRows {
    ..published_example,
    choices: replaced(example.choices, "Ed,Paxos,Raft", "Ed,Paxos,Raft,Clocks") + ["Flo,Clocks"],
    rankings: example.rankings + ["Liskov,Ed,2", "Liskov,Flo,3"],
    withdrawn: ["Di"],
  }

  with_course(course, () => {
    expect run_command("place c").stdout == """
      Clocks (Liskov): 2 of 2 places
        Ed
        Flo

      Gossip (Liskov): 1 of 3 places, below its minimum of 2
        Bo

      Paxos (Lynch): 0 of 2 places

      Raft (Lynch): 2 of 2 places
        Ann
        Cy

      Placed 5 of 5 students.

      """
    expect read_file("c/published.csv") == file_of(:published, first_round)
  })
}

test "publishing does what placing does, and saves the places" with scenarios {
  with_course(example, () => {
    expect run_command("publish c --letters out") == CommandResult { stdout: example_groups }
    expect read_file("c/published.csv") == file_of(:published, first_round)
    for name, text in example_letters { expect read_file("out/{name}.txt") == text }
  })
}

test "explain warns of a place that only the next round would give" with scenarios {
  course = CourseRows {
    supervisors: ["Lynch,6", "Liskov,1"],
    projects: ["Raft,Lynch,3,3", "Paxos,Lynch,3,3", "Gossip,Liskov,1,1"],
    choices: ["Ann,Raft,Paxos", "Bo,Raft,Paxos", "Cy,Paxos", "Di,Gossip,Raft"],
    rankings: ["Lynch,Ann,1", "Lynch,Bo,1", "Lynch,Cy,1", "Lynch,Di,1", "Liskov,Di,1"],
    lottery: drawn(["Di", "Cy", "Bo", "Ann"]),
  }

  with_course(course, () => {
    expect run_command("publish c") == CommandResult {
      stdout: """
        Gossip (Liskov): 1 of 1 place
          Di

        Closed, in this order:
          Paxos
          Raft

        Without a place:
          Ann
          Bo
          Cy

        Placed 1 of 4 students.

        """,
    }

    expect run_command("explain c Ann") == CommandResult {
      stdout: """
        Private: for Ann
        You have a place on Paxos with Lynch, your choice 2.
          Choice 1, Raft: It was closed, as its group was below the minimum of 3.

        """,
      stderr: not_published,
    }
  })
}

// Returns the row that published.csv would have for each place that these letters give.
fn places_given(printed: Str) -> List<Text> {
  var student = "", rows = List<Text>()
  for line in printed.lines() {
    if line.strip_prefix("Private: for ") is some(name) { student = name }
    if line.strip_prefix("You have a place on ") is some(rest) {
      rows.push("{student},{rest.cut(' ').0}")
    }
  }

  rows
}

test "only explain warns, and just if it shows a place that published.csv lacks" (kept: [Bool; 4]?)
    with scenarios {
  set_time_limit(120s)
  with_course(example, () => {
    var rows = List<Text>()
    if kept is some(is_kept) {
      for at, row in first_round {
        if is_kept[at] { rows.push(row) }
      }

      write_file("c/published.csv", "student,project\n{rows.join("\n")}")
    }

    for student in ["", "Ann", "Bo", "Cy", "Di", "Ed"] {
      result = run_command("explain c {student}")
      is_misleading = kept is not none and places_given(result.stdout).any(row => not rows.has(row))
      expect result.exit_code == 0
        and result.stderr == if is_misleading { not_published } else { "" }
    }

    for command in ["draw c", "vacancies c", "place c --letters one", "publish c --letters two"] {
      expect run_command(command).stderr == ""
    }
  })
}

test "publishing again keeps the edited places, and drops only those who withdrew" with scenarios {
  course = CourseRows {
    ..published_example,
    rankings: example.rankings.filter(row => row != "Lynch,Ed,4"),
    withdrawn: ["Ann"],
  }

  with_course(course, () => {
    write_file("c/published.csv", "\u{feff}Student,Project,why\r\nED,raft,promised\r\nAnn,Raft\r\n")
    preview = run_command("place c")
    expect preview.stderr != "" and run_command("publish c") == preview
    expect read_file("c/published.csv")
      == "student,project\nBo,Gossip\nCy,Raft\nDi,Gossip\nEd,Raft\n"
  })
}

test "nothing is published if the course or the letters fail" with scenarios {
  with_course(example, () => {
    expect run_command("publish c --letters c")
      == refusal(2, "the letters weren't saved: c: it already exists")
    expect read_file("c/published.csv") is none

    write_rows(:published, first_round + ["Ed,Paxos"])
    expect run_command("publish c --letters out")
      == refusal(1, "published.csv:6: this goes beyond Lynch's limit of 2")
    expect read_file("c/published.csv") == file_of(:published, first_round + ["Ed,Paxos"])
    expect read_file("out/Ann.txt") is none
  })
}

test "whatever fails, the published places are the old ones or the new ones" with scenarios {
  published: List<Text>? = each(none, ["Ed,Raft"])
  with_course(CourseRows { ..example, published }, () => check_all_or_nothing("publish c"))
}

test "two runs that publish at once act as if one ran after the other" with scenarios {
  set_time_limit(120s)
  with_course(example, () => check_concurrent("publish c --letters one", "publish c --letters two"))
}

test "an edit that's made while publishing isn't overwritten"
    with Fs, Disk, FileInfo, FileControl = system.FakeDisk.new() {
  text = file_of(:published, first_round)
  edited = "{text}Flo,Gossip\n"
  io.make_folders("c")
  io.save("c/published.csv", edited)
  earlier: Text? = each(none, text)
  expect save_published("c", earlier, text) fails io.Error { reason: :changed, .. }
  expect io.read_text("c/published.csv") == edited
}
