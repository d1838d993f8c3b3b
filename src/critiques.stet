// A tutor assigns a student to critique a submitted work.
import error
import json { Json }
import sql { Row, Rows }
import server/db { Page, Tx }
import server/http { Created }
import server/row
import server/verbs { Verbs }
import ./access { Bearer, Member, Tutor }
import ./critics { Critique, Loads, Stays, Submission }
import ./ids { CritiqueId, PersonId, ProjectId, TeamId, WorkId }
import ./inputs { Paging }
import ./projects
import ./works

// A regrouping reads all of a project's critiques at once.
const max_critiques_of_work = 5

pub fn add_routes(edit router: http.Router<Bearer>) {
  router.query("GET /projects/:id/critiques", list_critiques)
  router.change("POST /works/:id/critiques", assign)
}

pub data Assignment is Json, Row {
  id: CritiqueId,
  work_id: WorkId,
  critic_id: PersonId,
  is_written: Bool,
  is_on_hold: Bool,
}

// A critique is on hold while it's unwritten, and its critic has left or is an author's teammate.
// That follows from the seats, so it isn't stored.
fn as_assignments(rows: Rows<access.Critiques>) -> Rows<Assignment> {
  """
    select critique.id, critique.work_id, critique.critic_id, critique.is_written,
      not critique.is_written and not exists (
        select 1 from {access.seats()}
        where seat.project_id = critique.project_id and seat.student_id = critique.critic_id
          and seat.team_id not in (
            select seat.team_id
            from {access.makers()} join {access.seats()} on seat.student_id = maker.student_id
            where maker.work_id = critique.work_id and seat.project_id = critique.project_id)
      ) as is_on_hold
    from {rows}
    """
}

pub fn find(member: Member, edit tx: Tx, id: CritiqueId) -> Assignment {
  error.found(tx.find<Assignment>(as_assignments(access.visible_critiques(member)), id))
}

fn list_critiques(member: Member, edit tx: Tx, id: ProjectId, paging: Paging) -> Page<Assignment> {
  _ = projects.find(edit tx, id)
  rows = access.visible_critiques(member).where("project_id = {id}")
  tx.page<Assignment>(as_assignments(rows), "id", paging.page())
}

// With no critic, the service chooses one.
data NewAssignment is Json { critic_id: PersonId? = none }

fn assign(tutor: Tutor, edit tx: Tx, id: WorkId, new: NewAssignment) -> Created<Assignment> {
  work = works.find_submitted(tutor, edit tx, id)
  rows = access.critiques_for_tutor(tutor)
  critiques = tx.all<Critique>("select id, critic_id, is_written from {rows} where work_id = {id}")
  if critiques.size >= max_critiques_of_work {
    fail error.conflict("a work has at most {max_critiques_of_work} critiques", code: "too_many")
  }

  seats = projects.load_seats(edit tx, work.project_id)
  team_id = work.team_id else panic("the database gives submitted work a team")
  submission = Submission { team_id, author_ids: work.maker_ids, critiques }
  critic_id = new.critic_id
    else submission.choose_critic(
      seats,
      load_stays(tutor, edit tx, [team_id]),
      load_loads(tutor, edit tx, work.project_id),
    )
    else fail error.conflict("no student can critique this work", code: "no_critic")

  if not submission.candidates(seats).has(critic_id) {
    fail error.conflict(
      "a critic must be a student whose team has none of the work's authors, and who isn't assigned to it yet",
      code: "not_eligible",
    )
  }

  // No candidate is an author's teammate, so it isn't on hold.
  Created(row.required(tx.execute_one<Assignment>("""
    insert into {rows} (project_id, work_id, critic_id) values ({work.project_id}, {id}, {critic_id})
    returning *, false as is_on_hold
    """)))
}

data Load is Row { critic_id: PersonId, critiques: Int }

pub fn load_loads(tutor: Tutor, edit tx: Tx, project_id: ProjectId) -> Loads {
  loads = tx.all<Load>("""
    select critic_id, count(*) as critiques from {access.critiques_for_tutor(tutor)}
    where project_id = {project_id} group by critic_id
    """)

  Map.of(loads, load => (load.critic_id, load.critiques))
}

data Stay is Row { student_id: PersonId, team_id: TeamId }

// Everyone whose portfolio shows one of these teams.
pub fn load_stays(tutor: Tutor, edit tx: Tx, team_ids: List<TeamId>) -> Stays {
  if team_ids.is_empty() { return Set() }
  stays = tx.all<Stay>("""
    select student_id, team_id from {access.seats()} where team_id = any({team_ids})
    union
    select student_id, team_id from {access.departures_for_tutor(tutor)}
    where team_id = any({team_ids})
    """)

  Set.of(stays.map(stay => (stay.student_id, stay.team_id)))
}
