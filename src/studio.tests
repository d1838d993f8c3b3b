// Helpers for the scenes, which run the real server beside an empty database, on a simulated
// network and clock.
import json { Json }
import sql
import tasks
import server/db { Schema }
import server/scenarios { Reply, TestClient, as_user, set_peer, wait }
import server/test_db
import ./database
import ./main

const admin_token: Str = "the-admin-token-for-tests"

pub fn with_server(scene: fn()) {
  test_db.run(main.main, database.Migrations.steps, settings: ["ADMIN_TOKEN={admin_token}"], scene)
}

// How many of the migrations each earlier build had. The comments name the first that it lacked.
pub table EarlierBuild      | migrations: Size {
  before_holds              | 30  // critique_is_by_outsider
  before_leaving            | 31  // shelve_drafts
  before_admins_token_ended | 42  // end_admins_stored_token
}

// The database is as that build left it, with these rows. The server runs the later migrations.
pub fn with_old_database(build: EarlierBuild, rows: Sql, scene: fn()) {
  steps = database.Migrations.steps[..build.migrations]
  test_db.run(main.main, steps, settings: ["ADMIN_TOKEN={admin_token}"], inserts: [rows], scene)
}

pub fn with_token(name: Str, token: Str) -> TestClient {
  as_user(name).with_header("authorization", "Bearer {token}")
}

pub fn tutor() -> TestClient { with_token("admin", admin_token) }

pub data User { id: Int, client: TestClient }

pub fn add_person(name: Str, role: Str = "student", caller: TestClient = tutor()) -> Reply {
  caller.post("/people", json.object().put("name", name).put("role", role).finish())
}

pub fn enroll(name: Str, role: Str = "student") -> User {
  sign_in(name, add_person(name, role).int_at("id"))
}

// Gets them a new token.
pub fn sign_in(name: Str, id: Int) -> User {
  User { id, client: with_token(name, tutor().post("/people/{id}/token", "").text_at("token")) }
}

pub fn leave(student: Int, caller: TestClient = tutor()) -> Reply {
  caller.post("/students/{student}/leave", "\{}")
}

pub fn come_back(student: Int, caller: TestClient = tutor()) -> Reply {
  caller.post("/students/{student}/return", "\{}")
}

// The ids that `start_class` gives its students and teams.
pub const ann = 2
pub const bo = 3
pub const cy = 4
pub const di = 5
pub const ed = 6
pub const flo = 7
pub const red = 1
pub const green = 2
pub const blue = 3

pub data Class { students: List<User> }

pub fn Class.by(self, id: Int) -> TestClient { @students[id - ann].client }

// Project 1 has ann and bo on Red, cy and di on Green, and ed and flo on Blue.
pub fn start_class() -> Class {
  students = ["ann", "bo", "cy", "di", "ed", "flo"].map(name => enroll(name))
  expect start_project([[ann, bo], [cy, di], [ed, flo]]).status() == 201
  Class { students }
}

pub fn with_class(scene: fn(Class)) { with_server(() => scene(start_class())) }

// The ids of project 2's teams, in `with_two_projects`.
pub const second_red = 4
pub const second_green = 5
pub const second_blue = 6

// Project 2 starts with the same teams as project 1. The client is Tess, who isn't the admin.
pub fn with_two_projects(scene: fn(Class, TestClient)) {
  with_class(class => {
    expect start_project([[ann, bo], [cy, di], [ed, flo]]).status() == 201
    scene(class, enroll("tess", "tutor").client)
  })
}

data Roster is Json { name: Text, student_ids: List<Int> }

pub fn start_project(members: [List<Int>]) -> Reply {
  names = ["Red", "Green", "Blue"]
  rosters = List.filled_by(members.size, at => Roster { name: names[at], student_ids: members[at] })
  tutor().post("/projects", json.object().put("name", "Still life").put("teams", rosters).finish())
}

// The students on each of a project's teams, oldest team first.
pub fn teams(project: Int = 1) -> List<List<Int>> {
  rosters = json.decode<List<Roster>>(tutor().get("/projects/{project}").json_at("teams"))
  rosters.map(team => team.student_ids)
}

// Starts a draft by these teammates, and returns its id.
pub fn Class.draft(self, teammates: [Int], project: Int = 1) -> Int {
  id = @by(teammates[0]).post("/projects/{project}/works", `{"title":"Pears"}`).int_at("id")
  for student in teammates[1..] { expect @credit(teammates[0], id, student).status() == 204 }
  id
}

// Saves the draft. Whichever of its title and body isn't given is as `draft` started it.
pub fn revise(
  editor: TestClient,
  work: Int,
  title: Str = "Pears",
  body: Str = "",
  version: Int = 1,
) -> Reply {
  edited = json.object().put("version", version).put("title", title).put("body", body)
  editor.put("/works/{work}", edited.finish())
}

pub fn credit(work: Int, student: Int, caller: TestClient = tutor()) -> Reply {
  caller.post("/works/{work}/makers", json.object().put("student_id", student).finish())
}

pub fn Class.credit(self, caller: Int, work: Int, student: Int) -> Reply {
  credit(work, student, @by(caller))
}

pub fn pass_draft(work: Int, team: Int, caller: TestClient = tutor()) -> Reply {
  caller.post("/works/{work}/pass", json.object().put("team_id", team).finish())
}

pub fn holder(work: Int) -> Int { tutor().get("/works/{work}").int_at("team_id") }

pub fn makers(work: Int) -> List<Int> {
  json.decode<List<Int>>(tutor().get("/works/{work}").json_at("maker_ids"))
}

pub fn Class.submit(self, caller: Int, work: Int, version: Int = 1) -> Reply {
  @by(caller).post("/works/{work}/submit", json.object().put("version", version).finish())
}

// Like `draft`, and submits it.
pub fn Class.sketch(self, teammates: [Int], project: Int = 1) -> Int {
  id = @draft(teammates, project)
  expect @submit(teammates[0], id).status() == 204
  id
}

pub fn mark(work: Int, points: Int) -> Reply {
  tutor().put("/works/{work}/mark", json.object().put("mark", points).finish())
}

pub fn assign_to(critic: Int, work: Int, caller: TestClient = tutor()) -> Reply {
  caller.post("/works/{work}/critiques", json.object().put("critic_id", critic).finish())
}

// The service chooses the critic.
pub fn assign_anyone(work: Int, caller: TestClient = tutor()) -> Reply {
  caller.post("/works/{work}/critiques", "\{}")
}

pub fn move_student(
  student: Int,
  team: Int,
  project: Int = 1,
  caller: TestClient = tutor(),
) -> Reply {
  caller.post("/projects/{project}/move", json.encode(Move { student_id: student, team_id: team }))
}

data Move is Json { student_id: Int, team_id: Int }

pub fn dissolve_team(team: Int, named: [(Int, Int)] = [], project: Int = 1) -> Reply {
  moves = named.map(((student_id, team_id)) => Move { student_id, team_id })
  tutor().post(
    "/projects/{project}/dissolve",
    json.object().put("team_id", team).put("moves", moves).finish(),
  )
}

pub fn combine_teams(team: Int, into: Int, project: Int = 1) -> Reply {
  body = json.object().put("team_id", team).put("into_team_id", into)
  tutor().post("/projects/{project}/combine", body.finish())
}

pub fn split_team(team: Int, students: List<Int>, name: Str, project: Int = 1) -> Reply {
  body = json.object().put("team_id", team).put("student_ids", students).put("name", name)
  tutor().post("/projects/{project}/split", body.finish())
}

data Assigned is Json { id: Int, critic_id: Int, is_on_hold: Bool }

fn critiques_seen_by(reader: TestClient) -> List<Assigned> {
  json.decode<List<Assigned>>(reader.get("/projects/1/critiques").json_at("items"))
}

// The critic of each of project 1's critiques, oldest first.
pub fn critic_ids() -> List<Int> {
  critiques_seen_by(tutor()).map(critique => critique.critic_id)
}

// Those of project 1's critiques that the reader's list shows on hold.
pub fn held_ids(reader: TestClient = tutor()) -> List<Int> {
  critiques_seen_by(reader).filter(critique => critique.is_on_hold).map(critique => critique.id)
}

// Its status and its code, as in "409 has_left".
pub fn refusal(reply: Reply) -> Text { "{reply.status()} {reply.text_at("code")}" }

// Gives feedback on whatever is at this path.
pub fn say(writer: TestClient, path: Str, text: Str) -> Reply {
  writer.post("{path}/feedback", json.object().put("text", text).finish())
}

data Heard is Json { text: Text }

pub fn Class.heard(self, student: Int) -> List<Text> {
  items = @by(student).get("/students/{student}/feedback").json_at("items")
  json.decode<List<Heard>>(items).map(feedback => feedback.text)
}

// Calls `send` while a slow database has several seconds of feedback for Flo waiting for its turn.
pub fn behind_a_queue(send: concurrent fn()) {
  set_peer("sql", :down)  // Only new connections are slow.
  set_peer("sql", :slow(100ms))
  _ = tasks.all(
    () => tasks.map_index(12, _ => say(tutor(), "/students/{flo}", "Queued").status()),
    () => {
      wait(2s)
      send()
    },
  )
}
