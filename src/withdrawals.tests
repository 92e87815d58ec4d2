import server/scenarios { CommandResult, read_file, run_command, write_file }
import ./reading { CourseFiles, complaint_about, files_of, read_course, valid_files }
import ./samples { random_later_round }
import ./scenes {
  CourseRows, drawn, example, not_published, published_example, refusal, undrawn_example,
  with_course,
}

fn without_lines_of(name: Str, text: Str) -> Text {
  text.lines().filter(line => not line.contains(name)).join("\n")
}

test "withdrawing a student is like deleting their rows" (seed: u32, pick: u8) {
  course = random_later_round(seed, 9, 6)
  if course.students.is_empty() { return }
  name = course.students[Int(pick) % course.students.size].name
  files = files_of(course)
  deleted = CourseFiles {
    ..files,
    choices: without_lines_of(name, files.choices),
    rankings: without_lines_of(name, files.rankings),
    published: files.published.map(text => without_lines_of(name, text)),
  }

  expect read_course(CourseFiles { ..files, withdrawn: "student\n{name.upper_ascii()}\n" })
    == read_course(deleted)
}

test "a withdrawn student's rows are passed over, whatever they say" {
  var files = CourseFiles { ..valid_files(), withdrawn: "student,why\nCy,moved\n" }
  files.choices.add("Cy,Paxos,Raft,Raft\n")
  files.rankings.add("Gray,Cy,1\nLynch,Cy,0\nLynch,cy,2\n")
  files.published = "student,project\nCy,Paxos\nCy,Raft\n"
  expect read_course(files) == read_course(valid_files())
}

test "each kind of mistake in withdrawn.csv is refused" {
  (text, message) = each(
    ("", "1: the header has to begin with student"),
    ("student\nAnn\nAnne\nAnn\n", `3: there's no student called "Anne"`),
    ("student\nAnn\nann\nAnne\n", `3: the student "ann" is listed twice`),
  )
  expect complaint_about(CourseFiles { ..valid_files(), withdrawn: text })
    == "withdrawn.csv:{message}"
}

test "a late student doesn't vanish with a namesake who has withdrawn" {
  var files = CourseFiles { ..valid_files(), withdrawn: "student\nAnn\n" }
  files.choices.add("Ann,Raft\n")
  expect complaint_about(files) == `choices.csv:4: the student "Ann" is listed twice`
}

test "a withdrawn student has no turn, place, letter or count" with scenarios {
  course = CourseRows {
    ..undrawn_example,
    rankings: example.rankings.filter(row => row != "Lynch,Ann,1"),
    withdrawn: ["Ann"],
  }

  with_course(course, () => {
    expect run_command("draw c").stdout == "Added 4 students and 4 projects to lottery.csv.\n"
    result = run_command("place c --letters out")
    expect result.stderr == "" and result.stdout.ends_with("Placed 2 of 4 students.\n")
    expect not result.stdout.contains("Ann") and not run_command("explain c").stdout.contains("Ann")
    expect read_file("out/Ann.txt") is none and read_file("out/Bo.txt") is not none
    expect run_command("explain c Ann") == refusal(1, `there's no student called "Ann"`)
  })
}

test "the room that a withdrawal frees goes to a student without a published place" with scenarios {
  with_course(CourseRows { ..published_example, withdrawn: ["Ann"] }, () => {
    result = run_command("explain c")
    expect result.exit_code == 0 and result.stderr == not_published
    expect result.stdout == """
      Private: for Bo
      You have a place on Gossip with Liskov, your choice 2.
        Choice 1, Raft: You are keeping your published place.

      Private: for Cy
      You have a place on Raft with Lynch, your choice 1.

      Private: for Di
      You have a place on Gossip with Liskov, your choice 3.
        Choice 1, Clocks: It was closed, as its group was below the minimum of 2.
        Choice 2, Raft: You are keeping your published place.

      Private: for Ed
      You have a place on Paxos with Lynch, your choice 1.

      """
  })
}

test "an unknown name in withdrawn.csv stops every command" with scenarios {
  with_course(CourseRows { ..published_example, withdrawn: ["Ann", "Anne"] }, () => {
    expect run_command("{each("draw", "place", "publish", "explain", "vacancies")} c")
      == refusal(1, `withdrawn.csv:3: there's no student called "Anne"`)
  })
}

test "mistakes in a withdrawn student's rows don't hold up anyone else's letter" with scenarios {
  course = CourseRows {
    supervisors: ["Lynch,2"],
    projects: ["Raft,Lynch,1,1"],
    choices: ["Ann,Rafts,Rafts", "Bo,Raft"],
    rankings: ["Gray,Ann,0", "Lynch,Bo,1"],
    lottery: drawn(["Ann", "Bo"]),
    published: [],
  }

  with_course(course, () => {
    write_file("c/withdrawn.csv", "student,why\nANN,moved away\n")
    expect run_command("explain c Bo") == CommandResult {
      stdout: "Private: for Bo\nYou have a place on Raft with Lynch, your choice 1.\n",
      stderr: not_published,
    }
  })
}

test "a withdrawn student's second row is reported before a mistake in withdrawn.csv"
    with scenarios {
  course = CourseRows {
    supervisors: ["Lynch,2"],
    projects: ["Raft,Lynch,1,1"],
    choices: ["Ann,Raft", "Bo,Raft", "ann,Raft"],
    rankings: ["Gray,Ann,0", "Lynch,Bo,1"],
    lottery: drawn(["Ann", "Bo"]),
    withdrawn: ["Anne", "Ann"],
    published: [],
  }

  with_course(course, () => {
    expect run_command("vacancies c")
      == refusal(1, `choices.csv:4: the student "ann" is listed twice`)
  })
}
