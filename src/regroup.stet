// A tutor changes a project's teams. Each change is one transaction, with all that follows from it.
import error
import json { Json }
import server/db { Tx }
import server/http
import server/verbs { Verbs }
import ./access { Tutor }
import ./custody { Draft }
import ./ids { PersonId, ProjectId, TeamId, WorkId }
import ./inputs { Name }
import ./projects
import ./seating { Change, Combine, Dissolve, Move, Refusal, Seats, Split }

pub fn add_routes(edit router: http.Router<Text>) {
  router.change("POST /projects/:id/move", move)
  router.change("POST /projects/:id/dissolve", dissolve)
  router.change("POST /projects/:id/combine", combine)
  router.change("POST /projects/:id/split", split)
}

// What a regrouping changed.
data Report is Json { moved_students: List<MovedStudent>, passed_drafts: List<PassedDraft> }

fn move(tutor: Tutor, edit tx: Tx, id: ProjectId, how: Move) -> Report {
  regroup(tutor, edit tx, id, :move(how))
}

fn dissolve(tutor: Tutor, edit tx: Tx, id: ProjectId, how: Dissolve) -> Report {
  regroup(tutor, edit tx, id, :dissolve(how))
}

fn combine(tutor: Tutor, edit tx: Tx, id: ProjectId, how: Combine) -> Report {
  regroup(tutor, edit tx, id, :combine(how))
}

// These students leave the team, and start one with this name.
data NewSplit is Json { team_id: TeamId, student_ids: List<PersonId>, name: Name }

fn split(tutor: Tutor, edit tx: Tx, id: ProjectId, new: NewSplit) -> Report {
  _ = projects.find(edit tx, id)
  new_team_id = projects.add_team(tutor, edit tx, id, new.name)
  how = Split { team_id: new.team_id, student_ids: new.student_ids, new_team_id }
  regroup(tutor, edit tx, id, :split(how))
}

fn regroup(tutor: Tutor, edit tx: Tx, id: ProjectId, change: Change) -> Report {
  _ = projects.find(edit tx, id)
  before = projects.load_seats(edit tx, id)
  after = seating.reseat(before, change) catch Refusal(refusal) {
    fail error.conflict("{refusal.reason}", code: "{refusal}")
  }

  moved_students = move_students(tutor, edit tx, id, before, after)
  passed_drafts = pass_drafts(tutor, edit tx, id, before, after)
  Report { moved_students, passed_drafts }
}

// ## Students

data MovedStudent is Json { student_id: PersonId, from_team_id: TeamId, to_team_id: TeamId }

fn move_students(
  tutor: Tutor,
  edit tx: Tx,
  id: ProjectId,
  before: Seats,
  after: Seats,
) -> List<MovedStudent> {
  var moved = List<MovedStudent>()
  for student_id, from_team_id in before {
    to_team_id = after[student_id]
    if to_team_id == from_team_id { continue }
    tx.must_change("""
      update {access.seats_for_tutor(tutor)} set team_id = {to_team_id}
      where project_id = {id} and student_id = {student_id}
      """)
    moved.push(MovedStudent { student_id, from_team_id, to_team_id })
  }

  moved
}

// ## Drafts

data PassedDraft is Json { work_id: WorkId, from_team_id: TeamId, to_team_id: TeamId }

fn pass_drafts(
  tutor: Tutor,
  edit tx: Tx,
  id: ProjectId,
  before: Seats,
  after: Seats,
) -> List<PassedDraft> {
  rows = access.drafts_to_pass(tutor)
  drafts = tx.all<Draft>("""
    select id, team_id,
      array(select student_id from {access.makers()} where work_id = work.id) as maker_ids
    from {rows} where project_id = {id} order by id
    """)

  var passed = List<PassedDraft>()
  for draft in drafts {
    to_team_id = custody.next_team(draft, before, after)
    if to_team_id == draft.team_id { continue }
    tx.must_change("update {rows} set team_id = {to_team_id} where id = {draft.id}")
    passed.push(PassedDraft { work_id: draft.id, from_team_id: draft.team_id, to_team_id })
  }

  passed
}
