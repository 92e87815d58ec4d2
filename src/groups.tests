import server/scenarios { CommandResult, run_command, write_file }
import ./scenes { CourseRows, drawn, example, example_groups, replaced, with_course }

test "the groups are printed" with scenarios {
  with_course(example, () => {
    expect run_command("place c") == CommandResult { stdout: example_groups }
  })
}

test "groups and their members are in order of names, whatever their case" with scenarios {
  course = CourseRows {
    ..example,
    projects: replaced(example.projects, "Gossip", "gossip"),
    choices: replaced(example.choices, "Bo", "bo"),
  }

  with_course(course, () => {
    expect run_command("place c").stdout
      == example_groups.replace("Gossip", "gossip").replace("Bo", "bo")
  })
}

test "an unranked applicant comes last, with a warning" with scenarios {
  course = CourseRows { ..example, rankings: example.rankings.filter(row => row != "Lynch,Ann,1") }
  with_course(course, () => {
    result = run_command("place c")
    expect result.stderr == "placement: Lynch hasn't ranked 1 applicant, who comes last\n"
    expect result.stdout.contains("Raft (Lynch): 2 of 2 places\n  Bo\n  Cy\n")
  })
}

test "each supervisor who left applicants unranked is named" with scenarios {
  course = CourseRows { ..example, rankings: [] }
  with_course(course, () => {
    expect run_command("place c").stderr == """
      placement: Lynch hasn't ranked 5 applicants, who come last
      placement: Liskov hasn't ranked 4 applicants, who come last

      """
  })
}

test "the groups are printed from a spreadsheet's untidy export" with scenarios {
  course = CourseRows {
    supervisors: ["Lynch,4"],
    projects: ["Raft,Lynch,1,3", "Élection,Lynch,0,1"],
    choices: ["Zoe,Raft", `"Lee, Ann",,raft`, ",,,", "Émile,Raft,,Élection", "Eva,Raft"],
    rankings: ["Lynch,Zoe,1", `Lynch,"Lee, Ann",2`],
    lottery: drawn(["Émile", "Eva", `"Lee, Ann"`, "Zoe"]) + ["project,Élection"],
  }

  with_course(course, () => {
    write_file("c/supervisors.csv", "Supervisor,Limit,room\nLynch,4,G12\n")
    expect run_command("place c") == CommandResult {
      stdout: """
        Élection (Lynch): 0 of 1 place

        Raft (Lynch): 3 of 3 places
          Émile
          Lee, Ann
          Zoe

        Without a place:
          Eva

        Placed 3 of 4 students.

        """,
      stderr: "placement: Lynch hasn't ranked 2 applicants, who come last\n",
    }
  })
}
