// Courses for the tests of several modules.
import random
import ./course { Course, Project, ProjectId, Rank, Student, Supervisor }

// Each supervisor is a limit and ranks, and each project is a supervisor, a minimum and its places.
pub fn course_of(
  supervisors: [(Size, List<Rank?>)],
  projects: [(Size, Size, Size)],
  choices: [List<ProjectId>],
) -> Course {
  Course {
    supervisors: List.filled_by(supervisors.size, id => {
      (limit, ranks) = supervisors[id]
      Supervisor { name: "supervisor{id}", limit, ranks }
    }),
    projects: List.filled_by(projects.size, id => {
      (supervisor, minimum, places) = projects[id]
      Project { name: "project{id}", supervisor, minimum, places }
    }),
    students: List.filled_by(choices.size, id => Student {
      name: "student{id}",
      choices: choices[id],
    }),
  }
}

pub fn random_choices(edit rng: random.Rng, project_count: Size) -> List<ProjectId> {
  var choices: List<ProjectId> = List.filled_by(project_count, id => id)
  rng.shuffle(edit choices)
  choices.truncate(rng.below(project_count + 1))
  choices
}

// Limits are tight and ranks are few, so that students often compete and tie.
pub fn random_course(seed: u32, max_students: Size, max_projects: Size) -> Course {
  var rng = random.new(seed)
  student_count = rng.below(max_students + 1)
  var supervisors = List<(Size, List<Rank?>)>()
  for _ in 0..=rng.below(3) {
    var ranks = List<Rank?>()
    for _ in 0..student_count { ranks.push(Rank.of(rng.below(5))) }
    supervisors.push((rng.below(max_students / 2 + 2), ranks))
  }

  var projects = List<(Size, Size, Size)>()
  for _ in 0..=rng.below(max_projects) {
    places = rng.below(max_students / 3 + 2)
    projects.push((rng.below(supervisors.size), rng.below(places + 1), places))
  }

  var choices = List<List<ProjectId>>()
  for _ in 0..student_count { choices.push(random_choices(edit rng, projects.size)) }
  course_of(supervisors, projects, choices)
}
