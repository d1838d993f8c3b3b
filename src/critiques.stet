// A tutor assigns a student to critique a submitted work, and the service repairs the assignments
// when the seats change. critics.stet decides who may be a critic, and who is chosen.
import error
import json { Json }
import sql { Row, Rows }
import server/db { Page, Tx }
import server/http { Created }
import server/row
import server/verbs { Verbs }
import ./access
import ./callers { Bearer, Member, Tutor }
import ./critics { Critique, Loads, Stays, Submission }
import ./ids { CritiqueId, PersonId, ProjectId, TeamId, WorkId }
import ./inputs { Paging }
import ./projects
import ./seating { Seats }
import ./works

// A regrouping reads all of a project's critiques at once.
const max_critiques_of_work = 5

pub fn add_routes(edit router: http.Router<Bearer>) {
  router.query("GET /projects/:id/critiques", list_critiques)
  router.change("POST /works/:id/critiques", assign)
}

// ## Reading

pub data Assignment is Json, Row {
  id: CritiqueId,
  work_id: WorkId,
  critic_id: PersonId,
  is_written: Bool,
  is_on_hold: Bool,
}

// A critique is on hold while it's unwritten, and its critic has left or is an author's teammate.
// That follows from the seats, so it isn't stored. critics.Submission.needs_new_critic has the same
// rule for a repair. This one is in SQL, so that a page of critiques is read without loading the
// project's seats and authors. The generated terms hold both to the model.
fn as_assignments(rows: Rows<access.Critiques>) -> Rows<Assignment> {
  """
    select critique.id, critique.work_id, critique.critic_id, critique.is_written,
      not critique.is_written and not exists (
        select 1 from {access.seats()}
        where seat.project_id = critique.project_id and seat.student_id = critique.critic_id
          and seat.team_id not in (
            select seat.team_id
            from {access.makers()} join {access.seats()} on seat.student_id = maker.student_id
            where maker.work_id = critique.work_id and seat.project_id = critique.project_id)
      ) as is_on_hold
    from {rows}
    """
}

pub fn find(member: Member, edit tx: Tx, id: CritiqueId) -> Assignment {
  error.found(tx.find<Assignment>(as_assignments(access.visible_critiques(member)), id))
}

fn list_critiques(member: Member, edit tx: Tx, id: ProjectId, paging: Paging) -> Page<Assignment> {
  _ = projects.find(edit tx, id)
  rows = access.visible_critiques(member).where("project_id = {id}")
  tx.page<Assignment>(as_assignments(rows), "id", paging.page())
}

// ## Assigning

// With no critic, the service chooses one.
data NewAssignment is Json { critic_id: PersonId? = none }

fn assign(tutor: Tutor, edit tx: Tx, id: WorkId, new: NewAssignment) -> Created<Assignment> {
  work = works.find_submitted(tutor, edit tx, id)
  rows = access.critiques_for_tutor(tutor)
  critiques = tx.all<Critique>("select id, critic_id, is_written from {rows} where work_id = {id}")
  if critiques.size >= max_critiques_of_work {
    fail error.conflict("a work has at most {max_critiques_of_work} critiques", code: "too_many")
  }

  seats = projects.load_seats(edit tx, work.project_id)
  team_id = work.team_id else panic("the database gives submitted work a team")
  submission = Submission { team_id, author_ids: work.maker_ids, critiques }
  critic_id = new.critic_id
    else submission.choose_critic(
      seats,
      load_stays(tutor, edit tx, [team_id]),
      load_loads(tutor, edit tx, work.project_id),
    )
    else fail error.conflict("no student can critique this work", code: "no_critic")

  if not submission.candidates(seats).has(critic_id) {
    fail error.conflict(
      "a critic must be a student whose team has none of the work's authors, and who isn't assigned to it yet",
      code: "not_eligible",
    )
  }

  // No candidate is an author's teammate, so it isn't on hold.
  Created(row.required(tx.execute_one<Assignment>("""
    insert into {rows} (project_id, work_id, critic_id) values ({work.project_id}, {id}, {critic_id})
    returning *, false as is_on_hold
    """)))
}

// ## Repairing

pub data Reassigned is Json {
  critique_id: CritiqueId,
  from_critic_id: PersonId,
  to_critic_id: PersonId,
}

// An unrepaired one is on hold, since nobody else can take it on.
pub data Repairs is Json {
  reassigned: List<Reassigned> = [],
  unrepaired_ids: List<CritiqueId> = [],
}

// Hands on each of the project's critiques that these seats make invalid, if someone can take it.
pub fn repair_project(tutor: Tutor, edit tx: Tx, id: ProjectId, seats: Seats) -> Repairs {
  var repairs = Repairs {}, loads = load_loads(tutor, edit tx, id)
  broken = load_critiqued(tutor, edit tx, id)
    .filter(work => work.critiques.any(critique => work.needs_new_critic(critique, seats)))

  stays = load_stays(tutor, edit tx, Set.of(broken.map(work => work.team_id)).keys())
  for before in broken {
    var work = copy before
    work.repair(seats, stays, edit loads)

    for at, critique in work.critiques {
      if work.needs_new_critic(critique, seats) { repairs.unrepaired_ids.push(critique.id) }
      (from_critic_id, to_critic_id) = (before.critiques[at].critic_id, critique.critic_id)
      if to_critic_id == from_critic_id { continue }
      tx.must_change("""
        update {access.critiques_for_tutor(tutor)} set critic_id = {to_critic_id}
        where id = {critique.id}
        """)
      repairs.reassigned.push(Reassigned { critique_id: critique.id, from_critic_id, to_critic_id })
    }
  }

  repairs
}

// A student who has just been seated may be able to take over critiques in any project.
pub fn repair_every_project(tutor: Tutor, edit tx: Tx) -> Repairs {
  // Asking the database which of these are on hold is much slower than reading them all.
  project_ids = tx.all<ProjectId>("""
    select distinct project_id from {access.critiques_for_tutor(tutor)}
    where not is_written order by project_id
    """)

  var repairs = Repairs {}
  for id in project_ids {
    in_project = repair_project(tutor, edit tx, id, projects.load_seats(edit tx, id))
    repairs.reassigned += in_project.reassigned
    repairs.unrepaired_ids += in_project.unrepaired_ids
  }

  repairs
}

// ## What a choice or a repair reads

data Authors is Row { work_id: WorkId, team_id: TeamId, author_ids: List<PersonId> }
data CritiqueOf is Row { work_id: WorkId, critique: Critique }

// The works that have a critique still to be written, oldest first. They've been submitted, so each
// has a team.
fn load_critiqued(tutor: Tutor, edit tx: Tx, id: ProjectId) -> List<Submission> {
  rows = access.critiques_for_tutor(tutor).where("project_id = {id}")
  critiqued = tx.all<Authors>("""
    select id as work_id, team_id,
      array(select student_id from {access.makers()} where work_id = work.id) as author_ids
    from {access.visible_works(tutor.as_member())}
    where team_id is not null and id in (select critique.work_id from {rows} where not is_written)
    order by id
    """)

  var works = Map.of(critiqued, work => {
    (work.work_id, Submission { team_id: work.team_id, author_ids: work.author_ids, critiques: [] })
  })

  for found in tx.all<CritiqueOf>("select * from {rows} order by id") {
    if edit works.get(found.work_id) is some(work) { work.critiques.push(found.critique) }
  }

  works.values()
}

data Load is Row { critic_id: PersonId, critiques: Int }

fn load_loads(tutor: Tutor, edit tx: Tx, project_id: ProjectId) -> Loads {
  loads = tx.all<Load>("""
    select critic_id, count(*) as critiques from {access.critiques_for_tutor(tutor)}
    where project_id = {project_id} group by critic_id
    """)

  Map.of(loads, load => (load.critic_id, load.critiques))
}

data Stay is Row { student_id: PersonId, team_id: TeamId }

// Everyone whose portfolio shows one of these teams.
fn load_stays(tutor: Tutor, edit tx: Tx, team_ids: List<TeamId>) -> Stays {
  if team_ids.is_empty() { return Set() }
  stays = tx.all<Stay>("""
    select student_id, team_id from {access.seats()} where team_id = any({team_ids})
    union
    select student_id, team_id from {access.departures_for_tutor(tutor)}
    where team_id = any({team_ids})
    """)

  Set.of(stays.map(stay => (stay.student_id, stay.team_id)))
}
