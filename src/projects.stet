// Projects, and who is on which of their teams.
import error
import json { Json }
import sql { Row }
import server/db { Page, Tx }
import server/http { Created }
import server/row
import server/verbs { Verbs }
import ./access
import ./callers { Bearer, Member, Tutor }
import ./ids { PersonId, ProjectId, TeamId }
import ./inputs { Name, Paging }
import ./seating { Seats }

pub fn add_routes(edit router: http.Router<Bearer>) {
  router.read("GET /projects", list_projects)
  router.query("GET /projects/:id", show_project)

  // Its body names every student, and may name a team for each.
  router.with(http.Options { max_body: 1 << 20 }, group => {
    group.change("POST /projects", add_project)
  })
}

pub data Project is Json, Row { id: ProjectId, name: Text }

fn list_projects(_: Member, paging: Paging) -> Page<Project> {
  db.page<Project>(access.projects(), "id", paging.page())
}

pub fn find(edit tx: Tx, id: ProjectId) -> Project {
  error.found(tx.find<Project>(access.projects(), id))
}

data Team is Json, Row { id: TeamId, name: Text, student_ids: List<PersonId> }
data ProjectView is Json { id: ProjectId, name: Text, teams: List<Team> }

// A team that nobody is on has ended, so it's left out.
fn show_project(_: Member, edit tx: Tx, id: ProjectId) -> ProjectView {
  project = find(edit tx, id)
  teams = tx.all<Team>("""
    select team.id, team.name, array_agg(seat.student_id order by seat.student_id) as student_ids
    from {access.teams()} join {access.seats()} on seat.team_id = team.id
    where team.project_id = {id} group by team.id, team.name order by team.id
    """)

  ProjectView { id, name: project.name, teams }
}

pub type Students = List<PersonId> where not it.is_empty(), "must name a student"

data NewTeam is Json { name: Name, student_ids: Students }
data NewProject is Json { name: Name, teams: List<NewTeam> }
data Added is Json { id: ProjectId, team_ids: List<TeamId> }
data Seat is Row { project_id: ProjectId, student_id: PersonId, team_id: TeamId }

fn add_project(tutor: Tutor, edit tx: Tx, new: NewProject) -> Created<Added> {
  error.check(not new.teams.is_empty(), "a project needs a team", code: "no_teams")
  error.check(
    new.teams.flat_map(team => team.student_ids).sorted() == load_class(edit tx),
    "the teams must have every student in the class exactly once, and nobody else",
    code: "not_the_class",
  )

  id = row.required(
    tx.execute_one<ProjectId>(
      "insert into {access.projects_for_tutor(tutor)} (name) values ({new.name}) returning id"
    )
  )

  var team_ids = List<TeamId>(), seats = List<Seat>()
  for team in new.teams {
    team_id = add_team(tutor, edit tx, id, team.name)
    team_ids.push(team_id)
    for student_id in team.student_ids { seats.push(Seat { project_id: id, student_id, team_id }) }
  }

  _ = tx.insert_all(access.seats_for_tutor(tutor), seats)
  Created(Added { id, team_ids })
}

// The students who haven't left, in the order in which they joined.
pub fn load_class(edit tx: Tx) -> List<PersonId> {
  tx.all<PersonId>(
    "select id from {access.people()} where role = 'student' and not has_left order by id"
  )
}

pub fn add_team(tutor: Tutor, edit tx: Tx, project_id: ProjectId, name: Name) -> TeamId {
  tx.execute_one<TeamId>("""
    insert into {access.teams_for_tutor(tutor)} (project_id, name) values ({project_id}, {name})
    on conflict (project_id, name) do nothing returning id
    """)
    else fail error.conflict("the project has had a team of that name", code: "name_taken")
}

data Opening is Row { project_id: ProjectId, team_id: TeamId }

// Puts a student who has just joined the class, or returned, on the smallest team of each project,
// or the oldest of those. seating.smallest_team_but has the same rule for a dissolve. This one is
// in SQL, so that one statement covers every project without loading their seats.
pub fn seat_on_smallest_teams(tutor: Tutor, edit tx: Tx, student_id: PersonId) {
  openings = tx.all<Opening>("""
    select distinct on (project_id) project_id, team_id from {access.seats()}
    group by project_id, team_id order by project_id, count(*), team_id
    """)

  seats = openings.map(at => Seat { project_id: at.project_id, student_id, team_id: at.team_id })
  _ = tx.insert_all(access.seats_for_tutor(tutor), seats)
}

// They're in the order in which the students joined the class.
pub fn load_seats(edit tx: Tx, id: ProjectId) -> Seats {
  seats = tx.all<Seat>("select * from {access.seats()} where project_id = {id} order by student_id")
  Map.of(seats, seat => (seat.student_id, seat.team_id))
}
