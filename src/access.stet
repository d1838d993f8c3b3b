// Who is calling, and which rows they may reach. A statement takes each table from one of these
// functions, so a handler can't forget the rule.

import json { Json }
import keys
import sql { Everyone, Row, Rows, Writable }
import server/auth
import server/http { SignedIn, Staff }
import server/tables
import server/verbs { NoDatabase }
import ./ids { PersonId }

// ## Callers

// In order of rank, since the library knows a role by its number.
pub type Role = student | tutor
pub Role is Json
pub Role is Row

pub type Tutor = Staff<Text>

// Anyone in the class.
pub check Member { pub readonly id: PersonId, role: Role }

pub Member is verbs.Caller<Text> {
  checks = []
  never_refuses = true
  fn admit(take by: SignedIn<Text>, _given: (), edit _tx: NoDatabase) -> Member {
    Member { id: person_id(by.id), role: Role.all[by.role] }
  }
}

fn person_id(signed_in_as: Str) -> PersonId {
  PersonId(signed_in_as.to_int() else panic("sign_in only gives ids that are numbers"))
}

// The first migration adds this person, who is a tutor.
const admin_id: Str = "1"

data TokenOwner is Row { id: Int, role: Role }

// The admin's token is a setting. Every other is stored, as its hash.
pub fn sign_in(request: http.SignInRequest, admin_token: keys.Key) -> auth.SignIn<Text> {
  proof = auth.verify_key("ADMIN_TOKEN", request.bearer(), admin_token) catch e {
    return auth.key_unavailable(e)
  }

  if proof is not none {
    return auth.by_proof_lookup(proof, _ => :found(copy admin_id, Int(Role.tutor)))
  }

  auth.by_hash(request.bearer(), hash => {
    owner = People.whole().find_by_token<TokenOwner>("token_hash", hash) else return :unknown
    :found("{owner.id}", Int(owner.role))
  })
}

// ## People
// The whole class may see who is in it.

pub type People {}

People is tables.Shared {
  name = "person"
  fixed = ["role"]
}

pub fn people() -> Rows<People> { People.rows().read_only() }
pub fn people_for_tutor(_: Tutor) -> Writable<People, Everyone> { People.rows() }

// ## Projects and teams
// The whole class may see these, and only tutors may change them.

pub type Projects {}
Projects is tables.Shared { name = "project" }

pub type Teams {}

Teams is tables.Shared {
  name = "team"
  fixed = ["project_id"]
}

pub type Seats {}

Seats is tables.Shared {
  name = "seat"
  fixed = ["project_id", "student_id"]
}

pub fn projects() -> Rows<Projects> { Projects.rows().read_only() }
pub fn teams() -> Rows<Teams> { Teams.rows().read_only() }
pub fn seats() -> Rows<Seats> { Seats.rows().read_only() }
pub fn projects_for_tutor(_: Tutor) -> Writable<Projects, Everyone> { Projects.rows() }
pub fn teams_for_tutor(_: Tutor) -> Writable<Teams, Everyone> { Teams.rows() }
pub fn seats_for_tutor(_: Tutor) -> Writable<Seats, Everyone> { Seats.rows() }
