// The class list. Tutors add students and hand out their tokens, and the admin does so for tutors.
import error
import json { Json }
import sql { Row }
import server/auth
import server/db { Page, Tx }
import server/http { Created }
import server/row
import server/verbs { Verbs }
import ./access
import ./callers { Bearer, Listed, Member, Role, Tutor }
import ./critiques { Repairs }
import ./ids { PersonId }
import ./inputs { Name, Paging }
import ./projects

// A regrouping reads all of a project's seats at once.
const max_students = 500

pub fn add_routes(edit router: http.Router<Bearer>) {
  router.read("GET /me", show_self)
  router.read("GET /people", list_people)

  // A student's joining may repair as many critiques as a regrouping does.
  router.with(http.Options { cpu: 5s }, group => group.change("POST /people", add_person))

  // A token is never stored, so a retry can't be sent the same one. It gets a new one.
  router.change("POST /people/:id/token", replace_token, key: :ignored)
}

pub data Person is Json, Row { id: PersonId, name: Text, role: Role, has_left: Bool }

fn show_self(caller: Listed) -> Person { error.found(db.find<Person>(access.people(), caller.id)) }

fn list_people(_: Member, paging: Paging) -> Page<Person> {
  db.page<Person>(access.people(), "id", paging.page())
}

data NewPerson is Json { name: Name, role: Role }
data Added is Json { id: PersonId, critiques: Repairs }

fn add_person(tutor: Tutor, edit tx: Tx, new: NewPerson) -> Created<Added> {
  id = row.required(tx.execute_one<PersonId>("""
    insert into {access.people_to_add(tutor, new.role)} (name, role)
    values ({new.name}, {new.role}) returning id
    """))

  if new.role == :tutor { return Created(Added { id, critiques: Repairs {} }) }

  students =
    row.required(tx.one<Int>("select count(*) from {access.people()} where role = 'student'"))

  if students > max_students {
    fail error.conflict("a class has at most {max_students} students", code: "class_full")
  }

  projects.seat_on_smallest_teams(tutor, edit tx, id)
  Created(Added { id, critiques: critiques.repair_every_project(tutor, edit tx) })
}

// The person's last token stops working.
fn replace_token(tutor: Tutor, edit tx: Tx, id: PersonId) -> http.Response {
  person = error.found(tx.find<Person>(access.people(), id))
  holder = access.token_holder(tutor, id, person.role)
  token = auth.new_token()
  tx.must_change("update {holder} set token_hash = {token.hash} where id = {id}")
  http.json_with_token(201, "token", token)
}
