import server/scenarios {
  CommandResult, check_all_or_nothing, check_concurrent, read_file, run_command, write_file,
}
import ./scenes {
  CourseRows, example, example_groups, example_letters, file_of, first_round, published_example,
  refusal, with_course, write_rows,
}

test "publishing does what placing does, and saves the places" with scenarios {
  with_course(example, () => {
    expect run_command("publish c --letters out") == CommandResult { stdout: example_groups }
    expect read_file("c/published.csv") == file_of(:published, first_round)
    for name, text in example_letters { expect read_file("out/{name}.txt") == text }
  })
}

test "publishing again keeps the edited places, and drops only those who withdrew" with scenarios {
  course = CourseRows {
    ..published_example,
    rankings: example.rankings.filter(row => row != "Lynch,Ed,4"),
    withdrawn: ["Ann"],
  }

  with_course(course, () => {
    write_file("c/published.csv", "\u{feff}Student,Project,why\r\nED,raft,promised\r\nAnn,Raft\r\n")
    preview = run_command("place c")
    expect preview.stderr != "" and run_command("publish c") == preview
    expect read_file("c/published.csv")
      == "student,project\nBo,Gossip\nCy,Raft\nDi,Gossip\nEd,Raft\n"
  })
}

test "nothing is published if the course or the letters fail" with scenarios {
  with_course(example, () => {
    expect run_command("publish c --letters c")
      == refusal(2, "the letters weren't saved: c: it already exists")
    expect read_file("c/published.csv") is none

    write_rows(:published, first_round + ["Ed,Paxos"])
    expect run_command("publish c --letters out")
      == refusal(1, "published.csv:6: this goes beyond Lynch's limit of 2")
    expect read_file("c/published.csv") == file_of(:published, first_round + ["Ed,Paxos"])
    expect read_file("out/Ann.txt") is none
  })
}

test "whatever fails, the published places are the old ones or the new ones" with scenarios {
  published: List<Text>? = each(none, ["Ed,Raft"])
  with_course(CourseRows { ..example, published }, () => check_all_or_nothing("publish c"))
}

test "two runs that publish at once act as if one ran after the other" with scenarios {
  set_time_limit(120s)
  with_course(example, () => check_concurrent("publish c --letters one", "publish c --letters two"))
}
