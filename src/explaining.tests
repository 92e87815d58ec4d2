// Which letters the explain command prints, and when it warns. Their words are in letter.tests.
import server/scenarios { CommandResult, run_command, write_file }
import ./scenes {
  CourseRows, drawn, example, example_letters, first_round, not_published, refusal, with_course,
}

test "explanations are printed for one student or for all" with scenarios {
  with_course(example, () => {
    for name, text in example_letters {
      expect run_command("explain c {name.lower_ascii()}") == CommandResult { stdout: text }
    }

    expect run_command("explain c").stdout == example_letters.values().join("\n")
    expect run_command("explain c Flo") == refusal(1, `there's no student called "Flo"`)
    expect run_command("explain c ''") == refusal(1, `there's no student called ""`)
  })
}

test "explain warns of a place that only the next round would give" with scenarios {
  course = CourseRows {
    supervisors: ["Lynch,6", "Liskov,1"],
    projects: ["Raft,Lynch,3,3", "Paxos,Lynch,3,3", "Gossip,Liskov,1,1"],
    choices: ["Ann,Raft,Paxos", "Bo,Raft,Paxos", "Cy,Paxos", "Di,Gossip,Raft"],
    rankings: ["Lynch,Ann,1", "Lynch,Bo,1", "Lynch,Cy,1", "Lynch,Di,1", "Liskov,Di,1"],
    lottery: drawn(["Di", "Cy", "Bo", "Ann"]),
  }

  with_course(course, () => {
    expect run_command("publish c") == CommandResult {
      stdout: """
        Gossip (Liskov): 1 of 1 place
          Di

        Closed, in this order:
          Paxos
          Raft

        Without a place:
          Ann
          Bo
          Cy

        Placed 1 of 4 students.

        """,
    }

    expect run_command("explain c Ann") == CommandResult {
      stdout: """
        Private: for Ann
        You have a place on Paxos with Lynch, your choice 2.
          Choice 1, Raft: It was closed, as its group was below the minimum of 3.

        """,
      stderr: not_published,
    }
  })
}

// Returns the row that published.csv would have for each place that these letters give.
fn places_given(printed: Str) -> List<Text> {
  var student = "", rows = List<Text>()
  for line in printed.lines() {
    if line.strip_prefix("Private: for ") is some(name) { student = name }
    if line.strip_prefix("You have a place on ") is some(rest) {
      rows.push("{student},{rest.cut(' ').0}")
    }
  }

  rows
}

test "only explain warns, and just if it shows a place that published.csv lacks" (kept: [Bool; 4]?)
    with scenarios {
  set_time_limit(120s)
  with_course(example, () => {
    var rows = List<Text>()
    if kept is some(is_kept) {
      for at, row in first_round {
        if is_kept[at] { rows.push(row) }
      }

      write_file("c/published.csv", "student,project\n{rows.join("\n")}")
    }

    for student in ["", "Ann", "Bo", "Cy", "Di", "Ed"] {
      result = run_command("explain c {student}")
      is_misleading = kept is not none and places_given(result.stdout).any(row => not rows.has(row))
      expect result.exit_code == 0
        and result.stderr == if is_misleading { not_published } else { "" }
    }

    for command in ["draw c", "vacancies c", "place c --letters one", "publish c --letters two"] {
      expect run_command(command).stderr == ""
    }
  })
}

test "everyone's letters are printed in order of names, with or without a place" with scenarios {
  course = CourseRows {
    supervisors: ["Lynch,2", "Gray,0"],
    projects: ["Raft,Lynch,1,1", "Paxos,Lynch,1,1", "Logs,Gray,0,2"],
    choices: ["Ann,Raft", "Bo,Raft,Logs", "Cy,Paxos", "Di"],
    rankings: ["Lynch,Ann,1", "Lynch,Bo,2", "Lynch,Cy,3", "Gray,Bo,1"],
    lottery: drawn(["Di", "Cy", "Bo", "Ann"]) + ["project,Logs"],
  }

  with_course(course, () => {
    expect run_command("explain c") == CommandResult {
      stdout: """
        Private: for Ann
        You have a place on Raft with Lynch, your choice 1.

        Private: for Bo
        You have no place on any project that you chose.
          Choice 1, Raft: It is full. Everyone on it was ranked above you.
          Choice 2, Logs: Gray is taking no students.

        Private: for Cy
        You have a place on Paxos with Lynch, your choice 1.

        Private: for Di
        You have no place, because you chose no projects.

        """,
    }
  })
}
