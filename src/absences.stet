// A tutor records that a student has left the class, or has returned. They stay on the class list,
// and lose or regain their seat in every project.
import error
import format { Flat }
import json { Json }
import server/db { Tx }
import server/http
import server/verbs { Verbs }
import ./access
import ./callers { Bearer, Tutor }
import ./ids { PersonId, ProjectId }
import ./people { Person }
import ./projects
import ./regroup { Report }
import ./seating { Seats }

pub fn add_routes(edit router: http.Router<Bearer>) {
  // Each of these may repair as many critiques as a regrouping does.
  router.with(http.Options { cpu: 5s }, group => {
    group.change("POST /students/:id/leave", leave)
    group.change("POST /students/:id/return", come_back)
  })
}

data ProjectReport is Json { project_id: ProjectId, report: Flat<Report> }
data Reports is Json { projects: List<ProjectReport> }

fn leave(tutor: Tutor, edit tx: Tx, id: PersonId) -> Reports {
  student = access.student_row(tutor, id)
  if error.found(tx.find<Person>(student, id)).has_left {
    fail error.conflict("that student has already left", code: "has_left")
  }

  // So every project always has a team, on which to seat whoever joins or returns.
  if projects.load_class(edit tx) == [id] {
    fail error.conflict("the only student in the class can't leave", code: "last_student")
  }

  tx.must_change("update {student} set has_left = true where id = {id}")
  reports = every_project(edit tx).map(project_id => {
    before = projects.load_seats(edit tx, project_id)
    report = regroup.save_seats(tutor, edit tx, project_id, before, without(before, id))
    ProjectReport { project_id, report: Flat(report) }
  })

  Reports { projects: reports }
}

fn come_back(tutor: Tutor, edit tx: Tx, id: PersonId) -> Reports {
  student = access.student_row(tutor, id)
  if not error.found(tx.find<Person>(student, id)).has_left {
    fail error.conflict("that student hasn't left", code: "not_left")
  }

  tx.must_change("update {student} set has_left = false where id = {id}")
  projects.seat_on_smallest_teams(tutor, edit tx, id)
  reports = every_project(edit tx).map(project_id => {
    after = projects.load_seats(edit tx, project_id)
    report = regroup.follow_seats(tutor, edit tx, project_id, without(after, id), after)
    ProjectReport { project_id, report: Flat(report) }
  })

  Reports { projects: reports }
}

fn every_project(edit tx: Tx) -> List<ProjectId> {
  tx.all<ProjectId>("select id from {access.projects()} order by id")
}

// The others keep their order, which breaks ties between critics.
fn without(take seats: Seats, student_id: PersonId) -> Seats {
  seats.retain((other, _) => other != student_id)
  seats
}
