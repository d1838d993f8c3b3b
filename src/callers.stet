// Who is calling. A request signs in by its token, and is then admitted as the kind of caller that
// its handler takes, which for a write includes waiting for its turn. Only this module can make one
// of those, and access.stet says which rows each may reach.

import error
import json { Json }
import keys
import sql { Row }
import server/auth
import server/db { Tx }
import server/http { MaybeStaff, SignedIn, Staff }
import server/owned
import server/verbs { NoDatabase }
import ./access
import ./ids { PersonId }

// In order of rank, since the library knows a role by its number.
pub type Role = student | tutor
pub Role is Json
pub Role is Row

pub const admin_id = PersonId(1)

// The first migration adds the admin as a tutor, so no other id will do.
claim admin_id == PersonId(1)

// ## Signing in

// Whose token a request came with, and which. The admin's is a setting, and has no stored hash.
// `has_left` is as it was when the request signed in.
pub type Bearer { person_id: PersonId, token_hash: [u8; 32]?, has_left: Bool }
  // No stored token is ever the admin's, since it would outlast a change of the setting.
  claim (@person_id == admin_id) == (@token_hash is none)

const admin = Bearer { person_id: admin_id, token_hash: none, has_left: false }

// The admin's token is a setting. Every other is stored, as its hash.
pub fn sign_in(request: http.SignInRequest, admin_token: keys.Key) -> auth.SignIn<Bearer> {
  proof = auth.verify_key("ADMIN_TOKEN", request.bearer(), admin_token) catch e {
    return auth.key_unavailable(e)
  }

  if proof is not none {
    return auth.by_proof_lookup_with_id(proof, _ => :found(admin, Int(Role.tutor)), account_id)
  }

  auth.by_hash_with_id(request.bearer(), find_bearer, account_id)
}

fn find_bearer(take token_hash: [u8; 32]) -> auth.LookupResult<Bearer> {
  claim if succeeds and result is :found(bearer, _) { bearer.person_id != admin_id }

  owner = access.find_token_owner(token_hash) else return :unknown

  // An earlier build may have given person 1 a token.
  if owner.id == admin_id { return :unknown }
  :found(Bearer { person_id: owner.id, token_hash, has_left: owner.has_left }, Int(owner.role))
}

// A person's idempotency keys are kept under this, so they outlast a token.
fn account_id(bearer: Bearer) -> Text { "{Int(bearer.person_id)}" }

// ## Kinds of caller

// Anyone on the class list, even a student who has left.
pub check Listed { pub readonly id: PersonId }

pub Listed is verbs.Caller<Bearer> {
  checks = []
  may_write = false
  never_refuses = true
  fn admit(take by: SignedIn<Bearer>, _given: (), edit _tx: NoDatabase) -> Listed {
    Listed { id: by.id.person_id }
  }
}

// Anyone in the class, who is reading.
pub check Member { pub readonly id: PersonId, role: Role }

pub Member is verbs.Caller<Bearer> {
  checks = ["in the class"]
  may_write = false
  fn admit(take by: SignedIn<Bearer>, _given: (), edit _tx: NoDatabase) -> Member {
    claim succeeds == not by.id.has_left

    check_in_class(by.id.has_left)
    Member { id: by.id.person_id, role: Role.all[by.role] }
  }
}

pub fn Member.is_tutor(self) -> Bool { @role == :tutor }

// A route that writes takes a Tutor or a Student, and either has waited for its turn with a
// token that's still good.
pub check Tutor { pub readonly id: PersonId }
pub check Student { pub readonly id: PersonId }

pub Tutor is verbs.Caller<Bearer> {
  checks = ["tutor"]
  fn admit(take by: Staff<Bearer>, _given: (), edit tx: Tx) -> Tutor {
    take_turn(edit tx, by.id)
    Tutor { id: by.id.person_id }
  }
}

pub Student is verbs.Caller<Bearer> {
  checks = ["student", "in the class"]

  // What they send while they're away is refused, even if it's a repeat or they're back by its
  // turn.
  fn enter(by: SignedIn<Bearer>, _request: http.Request) { check_in_class(by.id.has_left) }

  fn admit(take by: SignedIn<Bearer>, _given: (), edit tx: Tx) -> Student {
    if by.role != Int(Role.student) { fail error.forbidden("only a student can do that") }
    take_turn(edit tx, by.id)
    Student { id: by.id.person_id }
  }
}

// For a route that does one thing for a tutor and another for a student. Each is admitted as usual.
pub type TutorOrStudent = tutor(Tutor) | student(Student)

pub TutorOrStudent is verbs.Caller<Bearer> {
  checks = ["in the class"]

  fn enter(by: MaybeStaff<Bearer>, request: http.Request) { Student.enter(by.caller, request) }

  fn admit(take by: MaybeStaff<Bearer>, _given: (), edit tx: Tx) -> TutorOrStudent {
    if by.staff is some(staff) { return :tutor(Tutor.admit(staff, (), edit tx)) }
    :student(Student.admit(by.caller, (), edit tx))
  }
}

fn check_in_class(has_left: Bool) {
  if has_left {
    fail error.forbidden("you've left the class", code: "has_left")
  }
}

pub fn Tutor.as_member(self) -> Member { Member { id: @id, role: :tutor } }
pub fn Student.as_member(self) -> Member { Member { id: @id, role: :student } }

// A Tutor or a Student, for a write that either may make.
pub check Writer { pub readonly id: PersonId }

pub fn Tutor.as_writer(self) -> Writer { Writer { id: @id } }
pub fn Student.as_writer(self) -> Writer { Writer { id: @id } }

// The portfolio of the student in the path, which only they and tutors may read.
pub check Portfolio { pub readonly student_id: PersonId }

pub data OfStudent { id: PersonId }

pub Portfolio is verbs.Caller<Bearer> {
  checks = ["that student or a tutor"]
  may_write = false
  fn admit(take by: SignedIn<Bearer>, given: OfStudent, edit tx: Tx) -> Portfolio {
    if by.role != Int(Role.tutor) and by.id.person_id != given.id { fail error.not_found() }
    access.check_is_student(edit tx, given.id)
    Portfolio { student_id: given.id }
  }
}

pub fn Portfolio.owner(self) -> Member { Member { id: @student_id, role: :student } }

// ## Taking turns

type Class {}
Class is auth.TenantKind { name = "class" }

// The class's writes run one at a time, across all copies of the server, so what a handler has read
// is still true when it commits. A regrouping reads most of a project, so serializable transactions
// would keep conflicting in a busy class, and some would give up.
fn take_turn(edit tx: Tx, bearer: Bearer) {
  claim if succeeds { Tx.lock returned _ }

  // Replacing a token and leaving take a turn too, so one that's good now is good until the commit.
  claim before check_token { Tx.lock returned _ }
  claim if succeeds { check_token(_, bearer) returned _ }

  tx.lock(owned.any_tenant<Class>("the class"))
  check_token(edit tx, bearer)
}

// Fails if the token has been replaced, or its student has left, since the request signed in.
fn check_token(edit tx: Tx, bearer: Bearer) {
  token_hash = bearer.token_hash else return
  has_left = tx.one<Bool>("select has_left from {access.people()} where token_hash = {token_hash}")
    else fail error.new(401, "your token has been replaced", code: "token_replaced")
  check_in_class(has_left)
}
