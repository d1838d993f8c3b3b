// A tutor changes a project's teams. Each change is one transaction, with all that follows from it.
import error
import json { Json }
import server/db { Tx }
import server/http
import server/verbs { Verbs }
import ./access
import ./callers { Bearer, Tutor }
import ./critiques { Repairs }
import ./ids { PersonId, ProjectId, TeamId }
import ./inputs { Name }
import ./placing { PassedDraft }
import ./projects
import ./seating { Change, Combine, Dissolve, Move, Refusal, Seats, Split }

pub fn add_routes(edit router: http.Router<Bearer>) {
  // At the quotas, a regrouping may find new critics for 10,000 critiques.
  router.with(http.Options { cpu: 5s }, group => {
    group.change("POST /projects/:id/move", move)
    group.change("POST /projects/:id/dissolve", dissolve)
    group.change("POST /projects/:id/combine", combine)
    group.change("POST /projects/:id/split", split)
  })
}

fn move(tutor: Tutor, edit tx: Tx, id: ProjectId, how: Move) -> Report {
  regroup(tutor, edit tx, id, :move(how))
}

fn dissolve(tutor: Tutor, edit tx: Tx, id: ProjectId, how: Dissolve) -> Report {
  regroup(tutor, edit tx, id, :dissolve(how))
}

fn combine(tutor: Tutor, edit tx: Tx, id: ProjectId, how: Combine) -> Report {
  regroup(tutor, edit tx, id, :combine(how))
}

// These students leave the team, and start one with this name.
data NewSplit is Json { team_id: TeamId, student_ids: List<PersonId>, name: Name }

fn split(tutor: Tutor, edit tx: Tx, id: ProjectId, new: NewSplit) -> Report {
  _ = projects.find(edit tx, id)
  new_team_id = projects.add_team(tutor, edit tx, id, new.name)
  how = Split { team_id: new.team_id, student_ids: new.student_ids, new_team_id }
  regroup(tutor, edit tx, id, :split(how))
}

fn regroup(tutor: Tutor, edit tx: Tx, id: ProjectId, change: Change) -> Report {
  _ = projects.find(edit tx, id)
  before = projects.load_seats(edit tx, id)
  after = seating.reseat(before, change) catch Refusal(refusal) {
    fail error.conflict("{refusal.reason}", code: "{refusal}")
  }

  save_seats(tutor, edit tx, id, before, after)
}

// ## Saving and reporting new seats

// What a regrouping changed, or what a leaving or a return changed in one project.
pub data Report is Json {
  moved_students: List<MovedStudent>,
  passed_drafts: List<PassedDraft>,
  critiques: Repairs,
}

pub data MovedStudent { student_id: PersonId, from_team_id: TeamId?, to_team_id: TeamId? }
pub MovedStudent is Json { writes_null = true }

// Moves or unseats the students in `before`, and then the drafts and critiques follow.
pub fn save_seats(tutor: Tutor, edit tx: Tx, id: ProjectId, before: Seats, after: Seats) -> Report {
  for student_id, from_team_id in before {
    to_team_id = after.get(student_id)
    if to_team_id == from_team_id { continue }
    seat = access.seats_for_tutor(tutor).where("project_id = {id} and student_id = {student_id}")
    if to_team_id is some(team_id) {
      tx.must_change("update {seat} set team_id = {team_id}")
    } else {
      tx.must_change("delete from {seat}")
    }

    tx.execute("""
      insert into {access.departures_for_tutor(tutor)} (student_id, team_id, left_at)
      values ({student_id}, {from_team_id}, clock_timestamp())
      """)
  }

  follow_seats(tutor, edit tx, id, before, after)
}

// Places the drafts and repairs the critiques, once `after` has been saved.
pub fn follow_seats(
  tutor: Tutor,
  edit tx: Tx,
  id: ProjectId,
  before: Seats,
  after: Seats,
) -> Report {
  passed_drafts = placing.place_after_reseating(tutor, edit tx, id, before, after)
  repairs = critiques.repair_project(tutor, edit tx, id, after)
  Report { moved_students: moves_between(before, after), passed_drafts, critiques: repairs }
}

fn moves_between(before: Seats, after: Seats) -> List<MovedStudent> {
  students = before.keys() + after.keys().filter(student_id => not before.has(student_id))
  students
    .map(student_id => {
      MovedStudent {
        student_id,
        from_team_id: before.get(student_id),
        to_team_id: after.get(student_id),
      }
    })
    .filter(moved => moved.from_team_id != moved.to_team_id)
}
