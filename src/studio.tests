// Helpers for the scenes, which run the real server beside an empty database, on a simulated
// network and clock.
import json { Json }
import server/db { Schema }
import server/scenarios { Reply, TestClient, as_user }
import server/test_db
import ./database
import ./main

const admin_token: Str = "the-admin-token-for-tests"

pub fn with_server(scene: fn()) {
  test_db.run(main.main, database.Migrations.steps, settings: ["ADMIN_TOKEN={admin_token}"], scene)
}

fn with_token(name: Str, token: Str) -> TestClient {
  as_user(name).with_header("authorization", "Bearer {token}")
}

pub fn tutor() -> TestClient { with_token("admin", admin_token) }

pub data User { id: Int, client: TestClient }

pub fn enroll(name: Str, role: Str = "student") -> User {
  body = json.object().put("name", name).put("role", role).finish()
  id = tutor().post("/people", body).int_at("id")
  User { id, client: with_token(name, tutor().post("/people/{id}/token", "").text_at("token")) }
}

// The ids that `with_class` gives its students and teams.
pub const ann = 2
pub const bo = 3
pub const cy = 4
pub const di = 5
pub const ed = 6
pub const flo = 7
pub const red = 1
pub const green = 2
pub const blue = 3

pub data Class { students: List<User> }

pub fn Class.by(self, id: Int) -> TestClient { @students[id - ann].client }

// Project 1 has ann and bo on Red, cy and di on Green, and ed and flo on Blue.
pub fn with_class(scene: fn(Class)) {
  with_server(() => {
    students = ["ann", "bo", "cy", "di", "ed", "flo"].map(name => enroll(name))
    expect start_project([[ann, bo], [cy, di], [ed, flo]]).status() == 201
    scene(Class { students })
  })
}

data Roster is Json { name: Text, student_ids: List<Int> }

pub fn start_project(members: [List<Int>]) -> Reply {
  names = ["Red", "Green", "Blue"]
  rosters = List.filled_by(members.size, at => Roster { name: names[at], student_ids: members[at] })
  tutor().post("/projects", json.object().put("name", "Still life").put("teams", rosters).finish())
}

// The students on each of a project's teams, oldest team first.
pub fn teams(project: Int = 1) -> List<List<Int>> {
  rosters = json.decode<List<Roster>>(tutor().get("/projects/{project}").json_at("teams"))
  rosters.map(team => team.student_ids)
}
