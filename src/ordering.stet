// What it means to put a course in lottery order, in the terms that the claims use. None of this
// runs, and apart from `is_same_name` it calls none of the code that it describes.
import ./course { Course, Place, ProjectId, StudentId }
import ./fairness { comes_before, is_fair_round, is_ranked_higher }
import ./lottery { Lottery }
import ./names { is_same_name }

pub spec fn is_drawn(drawn: [Text], name: Str) -> Bool {
  any listed in drawn { is_same_name(listed, name) }
}

// Wherever the lottery lists `other`, it has listed `name` by then.
pub spec fn is_drawn_no_later(drawn: [Text], name: Str, other: Str) -> Bool {
  every turn, listed in drawn {
    if is_same_name(listed, other) {
      any earlier in 0..turn + 1 { is_same_name(drawn[earlier], name) }
    }
  }
}

pub spec fn has_drawn_all(lottery: Lottery, course: Course) -> Bool {
  (every student in course.students { is_drawn(lottery.students, student.name) })
    and every project in course.projects { is_drawn(lottery.projects, project.name) }
}

// The lower id, which wins a tie, belongs to whoever was drawn first.
pub spec fn is_in_order(lottery: Lottery, course: Course) -> Bool {
  (every id, student in course.students {
    every lower in 0..id {
      is_drawn_no_later(lottery.students, course.students[lower].name, student.name)
    }
  })
    and every id, project in course.projects {
      every lower in 0..id {
        is_drawn_no_later(lottery.projects, course.projects[lower].name, project.name)
      }
    }
}

// Each id below `count` is there exactly once.
pub spec fn lists_each_once(ids: [Size], count: Int) -> Bool {
  ids.size == count
    and ids.all_distinct(id => id)
    and (every id in ids { id < count })
    and every wanted in 0..count {
      any id in ids { id == wanted }
    }
}

// `new` differs from `course` only in its numbering. Its student i was `students[i]`, and its
// project i was `projects[i]`.
pub spec fn is_renumbering(
  course: Course,
  new: Course,
  students: [Size],
  projects: [Size],
) -> Bool {
  lists_each_once(students, course.students.size)
    and new.students.size == students.size
    and lists_each_once(projects, course.projects.size)
    and new.projects.size == projects.size
    and new.supervisors.size == course.supervisors.size
    and every id, project in new.projects { project == course.projects[projects[id]] }
    and every id, student in new.students {
      was = course.students[students[id]]
      student.name == was.name
        and student.choices.size == was.choices.size
        and every at, choice in student.choices { projects[choice] == was.choices[at] }
    }
    and every id, place in new.published {
      was = course.published[students[id]]
      if place is some(held) { was == projects[held] } else { was is none }
    }
    and every id, supervisor in new.supervisors {
      was = course.supervisors[id]
      supervisor.name == was.name
        and supervisor.limit == was.limit
        and every student, rank in supervisor.ranks { rank == was.ranks[students[student]] }
    }
}

// The harm to avoid, in terms of the course as it was read: someone holds a project that another
// student wanted more, with neither a better rank nor the same rank and an earlier turn. Published
// places are the only exception.
pub proof fn ties_follow_the_lottery(
  lottery: Lottery,
  course: Course,
  arranged: Course,
  students: [Size],
  projects: [Size],
  closed: [ProjectId],
  places: [Place],
  winner: StudentId,
  loser: StudentId,
  at: Size,
) {
  require is_in_order(lottery, arranged), is_renumbering(course, arranged, students, projects)
  require is_fair_round(arranged, closed, places), winner < places.size, loser < places.size
  require course.published[students[winner]] is none, course.published[students[loser]] is none

  spec student = course.students[students[loser]]

  require at < student.choices.size
  require places[winner] is some(won) and projects[won] == student.choices[at]
  require if places[loser] is some(held) {
    every earlier in 0..at + 1 { student.choices[earlier] != projects[held] }
  }

  spec supervisor = course.supervisors[course.projects[student.choices[at]].supervisor]
  claim is_ranked_higher(supervisor, students[winner], students[loser])
    or (supervisor.ranks[students[winner]] == supervisor.ranks[students[loser]]
      and is_drawn_no_later(lottery.students, course.students[students[winner]].name, student.name))

  choice = arranged.students[loser].choices[at]
  prove places[winner] == choice
  prove comes_before(arranged.supervisors[arranged.projects[choice].supervisor], winner, loser)
}
