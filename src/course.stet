// What is known before anyone is placed: the projects, their supervisors and everyone's rankings.
import ./fairness { comes_before, is_under, load_of, size_of }

// Each id is a position in one of the Course's lists.
pub type StudentId = Size
pub type ProjectId = Size
pub type SupervisorId = Size

// 1 is the best rank, and students may share one.
pub type Rank = Int where it >= 1

pub data Supervisor {
  name: Text,
  limit: Size,         // The most students that they take, across all their projects.
  ranks: List<Rank?>,  // One for each student in the course, which is none if they're unranked.
}

pub data Project { name: Text, supervisor: SupervisorId, minimum: Size, places: Size }

// The first choice comes first.
pub data Student { name: Text, choices: List<ProjectId> }

// Students and projects are listed in lottery order, so the lower id wins any tie.
pub data Course {
  supervisors: List<Supervisor>,
  projects: List<Project>,
  students: List<Student>,
  // The places that earlier rounds gave out, or that the organizer promised.
  published: List<Place>,
}
  where every supervisor in supervisors { supervisor.ranks.size == students.size },
    every project in projects { project.supervisor < supervisors.size },
    every student in students {
      every choice in student.choices { choice < projects.size }
    },
    published.size == students.size,
    every id, place in published {
      if place is some(held) { students[id].choices.has(held) }
    },
    every id, project in projects { group_size(published, id) <= project.places },
    every id, supervisor in supervisors {
      supervisor_load(projects, published, id) <= supervisor.limit
    }

// The project that a student is on, if any. A list of these has one for each student.
pub type Place = ProjectId?

pub fn group_size(places: [Place], project: ProjectId) -> Size {
  claim result == size_of(places, project)

  places.count(place => place == project)
}

pub fn is_supervised_by(projects: [Project], place: Place, supervisor: SupervisorId) -> Bool {
  claim result == is_under(projects, place, supervisor)

  place is some(project) and project < projects.size and projects[project].supervisor == supervisor
}

pub fn supervisor_load(projects: [Project], places: [Place], supervisor: SupervisorId) -> Size {
  claim result == load_of(projects, places, supervisor)

  places.count(place => is_supervised_by(projects, place, supervisor))
}

// Whether this supervisor takes `student` before `other`.
pub fn Supervisor.prefers(self, student: StudentId, other: StudentId) -> Bool {
  claim result == comes_before(self, student, other)

  match (@ranks[student], @ranks[other]) {
    (some(rank), some(other_rank)) if rank != other_rank => rank < other_rank
    (some(_), none) => true
    (none, some(_)) => false
    else => student < other
  }
}

// Counts the students who chose one of this supervisor's projects, but have no rank from them.
pub fn Course.unranked_applicants(self, supervisor: SupervisorId) -> Size {
  var count = 0
  for id, student in @students {
    has_applied = student.choices.any(choice => @projects[choice].supervisor == supervisor)
    if has_applied and @supervisors[supervisor].ranks[id] is none { count += 1 }
  }

  count
}

test "rank comes before the lottery, and unranked students come last" {
  supervisor = Supervisor { name: "Lamport", limit: 1, ranks: [none, 2, 1, 2, none] }
  best_first = [2, 1, 3, 0, 4]
  a = each(0..5)
  b = each(0..5)
  expect supervisor.prefers(best_first[a], best_first[b]) == (a < b)
}
