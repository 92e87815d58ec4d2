// Courses for the tests of several modules.
import random
import ./course { Course, Place, Project, ProjectId, Rank, Student, Supervisor }

// Each supervisor is a limit and ranks, and each project is a supervisor, a minimum and its places.
pub fn course_of(
  supervisors: [(Size, List<Rank?>)],
  projects: [(Size, Size, Size)],
  choices: [List<ProjectId>],
) -> Course {
  Course {
    supervisors: List.filled_by(supervisors.size, id => {
      (limit, ranks) = supervisors[id]
      Supervisor { name: "supervisor{id}", limit, ranks }
    }),
    projects: List.filled_by(projects.size, id => {
      (supervisor, minimum, places) = projects[id]
      Project { name: "project{id}", supervisor, minimum, places }
    }),
    students: List.filled_by(choices.size, id => Student {
      name: "student{id}",
      choices: choices[id],
    }),
    published: List.filled(choices.size, none),
  }
}

pub fn random_choices(edit rng: random.Rng, project_count: Size) -> List<ProjectId> {
  var choices: List<ProjectId> = List.filled_by(project_count, id => id)
  rng.shuffle(edit choices)
  choices.truncate(rng.below(project_count + 1))
  choices
}

// Limits are tight and ranks are few, so that students often compete and tie.
pub fn random_course(seed: u32, max_students: Size, max_projects: Size) -> Course {
  var rng = random.new(seed)
  student_count = rng.below(max_students + 1)
  var supervisors = List<(Size, List<Rank?>)>()
  for _ in 0..=rng.below(3) {
    var ranks = List<Rank?>()
    for _ in 0..student_count { ranks.push(Rank.of(rng.below(5))) }
    supervisors.push((rng.below(max_students / 2 + 2), ranks))
  }

  var projects = List<(Size, Size, Size)>()
  for _ in 0..=rng.below(max_projects) {
    places = rng.below(max_students / 3 + 2)
    projects.push((rng.below(supervisors.size), rng.below(places + 1), places))
  }

  var choices = List<List<ProjectId>>()
  for _ in 0..student_count { choices.push(random_choices(edit rng, projects.size)) }
  course_of(supervisors, projects, choices)
}

// About half of the students are promised one of their choices, if it fits, whatever their rank.
pub fn random_later_round(seed: u32, max_students: Size, max_projects: Size) -> Course {
  course = random_course(seed, max_students, max_projects)
  var rng = random.new(Int(seed) + 1), published = List<Place>()
  var places = course.projects.map(project => Int(project.places))
  var limits = course.supervisors.map(supervisor => Int(supervisor.limit))
  for student in course.students {
    if student.choices.get(rng.below(2 * student.choices.size + 1)) is some(choice)
        and places[choice] > 0
        and limits[course.projects[choice].supervisor] > 0 {
      places[choice] -= 1
      limits[course.projects[choice].supervisor] -= 1
      published.push(choice)
    } else {
      published.push(none)
    }
  }

  Course { ..course, published }
}
