import server/scenarios { CommandResult, read_file, run_command, write_file }
import ./scenes { CourseRows, example, refusal, with_course }
import ./sheet { Mistake }

test "headings of choices may be words or blank, but their numbers can't go down" {
  accepted =
    each("first,second", "0,1,,4,", "9,10", "1st,2nd", "choix n°1,choix n°2", "第1希望,第2希望")
  expect choice_rows("student,{accepted}") == []
  refused = each("1,10,2", "2,,1", "2nd,1st", "choix n°2,choix n°1", "第2希望,第1希望")
  expect choice_rows("student,{refused}") fails Mistake { line: 1, .. }
}

// Unicode gives each script's ten digits in a row, beginning with its 0.
fn zero_of_each_script() -> List<Int> {
  ranges = unicode.category_ranges("Nd") else panic("there's no such category")
  var zeros = List<Int>()
  for range in ranges.chunks(2) {
    for zero in range[0]..=range[1] by 10 { zeros.push(zero) }
  }

  zeros
}

fn written(number: Int, zero: Int) -> Text {
  "{number}".bytes.map(digit => "{Char(u32(zero + Int(digit - '0')))}").join("")
}

test "headings are refused just when their numbers go down, in any scripts" (
  left: u8,
  right: u8,
  pick: u8,
) {
  (before, after) = each(("", ""), ("第", "希望"), ("Q７_", ""))
  zeros = zero_of_each_script()
  for zero in zeros {
    headings = [written(left, zero), written(right, zeros[Int(pick) % zeros.size])]
    header = "student,{before}{headings[0]}{after},{before}{headings[1]}{after}"
    if left <= right {
      expect choice_rows(header) == []
    } else {
      expect choice_rows(header) fails Mistake { line: 1, .. }
    }
  }
}

test "only decimal digits are read in a heading, and the first numbers that differ decide" {
  accepted = each("Second,First", "②,①", "x²,x¹", "二,一", "Q1 Choice 2,Q2 Choice 1", "9,1０")
  expect choice_rows("student,{accepted}") == []
}

test "choices whose headings are out of order aren't read as best first" with scenarios {
  course = CourseRows { ..example, choices_header: "student,3,2,1" }
  with_course(course, () => {
    expect run_command("explain c Di")
      == refusal(1, `choices.csv:1: the column "2" has to come before "3"`)
  })
}

test "choices aren't read backwards if their headings' digits aren't ASCII" with scenarios {
  (second, first) = each(("第２希望", "第１希望"), ("٢", "١"))
  course = CourseRows {
    ..example,
    choices_header: "student,{second},{first}",
    choices: ["Ann,Paxos,Raft"],
    rankings: ["Lynch,Ann,1"],
  }

  with_course(course, () => {
    expect run_command("publish c")
      == refusal(1, "choices.csv:1: the column \"{first}\" has to come before \"{second}\"")
    expect read_file("c/published.csv") is none

    write_file("c/choices.csv", "student,٩,١٠\nAnn,Paxos,Raft\n")
    expect run_command("explain c Ann") == CommandResult {
      stdout: "Private: for Ann\nYou have a place on Paxos with Lynch, your choice 1.\n",
    }
  })
}

test "the headings' order is reported after damaged CSV, and before a row that's too long" {
  expect choice_rows("student,2,1\n\"Ann") fails Mistake { line: 2, .. }
  expect choice_rows("student,2,1\nAnn,Raft,Paxos,Gossip") fails Mistake { line: 1, .. }
}
