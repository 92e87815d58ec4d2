// These tests run the real main on a simulated machine.
import server/scenarios {
  CommandResult, check_all_or_nothing, check_concurrent, read_file, run_command, write_file,
}

const choices = """
  student,1,2,3
  Ann,Raft,Gossip
  Bo,Raft,Gossip
  Cy,Raft,Gossip
  Di,Clocks,Raft,Gossip
  Ed,Paxos,Raft

  """

const rankings = """
  supervisor,student,rank
  Lynch,Ann,1
  Lynch,Bo,2
  Lynch,Cy,2
  Lynch,Di,3
  Lynch,Ed,4
  Liskov,Ann,1
  Liskov,Bo,1
  Liskov,Cy,1
  Liskov,Di,1

  """

const projects = """
  project,supervisor,minimum,places
  Raft,Lynch,1,2
  Paxos,Lynch,0,2
  Gossip,Liskov,2,3
  Clocks,Liskov,2,2

  """

// Runs a test's commands on a machine that has a course in the folder c, but no lottery yet.
fn with_course(scene: fn()) {
  scenarios.run(
    main,
    autostart: false,
    files: [
      ("c/supervisors.csv", "supervisor,limit\nLynch,2\nLiskov,4\n"),
      ("c/projects.csv", projects),
      ("c/choices.csv", choices),
      ("c/rankings.csv", rankings),
    ],
    scene,
  )
}

fn saved_lottery() -> Text { read_file("c/lottery.csv") else panic("there's no lottery") }

fn refusal(exit_code: u8, message: Str) -> CommandResult {
  CommandResult { exit_code, stderr: "placement: {message}\n" }
}

test "the lottery is drawn once, and later only added to" with scenarios {
  with_course(() => {
    expect run_command("draw c")
      == CommandResult { stdout: "Added 5 students and 4 projects to lottery.csv.\n" }
    first = saved_lottery()
    expect run_command("draw c").stdout == "Added 0 students and 0 projects to lottery.csv.\n"
    expect saved_lottery() == first

    write_file("c/choices.csv", "{choices}Flo,Raft\n")
    expect run_command("draw c").stdout == "Added 1 student and 0 projects to lottery.csv.\n"
    expect read_lottery(saved_lottery()).students == read_lottery(first).students + ["Flo"]
  })
}

test "a damaged lottery isn't drawn afresh" with scenarios {
  with_course(() => {
    write_file("c/lottery.csv", "")
    expect run_command("draw c")
      == refusal(1, "lottery.csv:1: the header has to begin with kind,name")
    expect saved_lottery() == ""
  })
}

// A lone newcomer has only one possible turn, so that the outcomes of different runs can be
// compared.
fn draw_then_add_a_student() {
  expect run_command("draw c").exit_code == 0
  write_file("c/choices.csv", "{choices}Flo,Raft\n")
}

test "two draws at once act as if one ran after the other" with scenarios {
  with_course(() => {
    draw_then_add_a_student()
    check_concurrent("draw c", "draw c")
  })
}

test "whatever fails, the lottery is the old one or the new one" with scenarios {
  with_course(() => {
    draw_then_add_a_student()
    check_all_or_nothing("draw c")
  })
}

test "a mistake exits with 1, and a file that can't be read with 2" with scenarios {
  with_course(() => {
    write_file("c/choices.csv", "{choices}Flo,Rafts\n")
    expect run_command("draw c") == refusal(1, `choices.csv:7: there's no project called "Rafts"`)
    expect run_command("draw x") == refusal(2, `"x/supervisors.csv": no such file or folder`)
    expect run_command("").exit_code == 2
  })
}
