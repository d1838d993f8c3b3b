// Who is calling, and which rows they may reach. A statement takes each table from one of these
// functions, so a handler can't forget the rule.

import error
import json { Json }
import keys
import sql { Everyone, Row, Rows, Writable }
import server/auth
import server/db { Tx }
import server/http { MaybeStaff, SignedIn, Staff }
import server/owned
import server/tables
import server/verbs { NoDatabase }
import ./ids { PersonId, ProjectId }

// ## Callers

// In order of rank, since the library knows a role by its number.
pub type Role = student | tutor
pub Role is Json
pub Role is Row

// Whose token a request came with, and which. The admin's is a setting, and has no stored hash.
// `has_left` is as it was when the request signed in.
pub type Bearer { person_id: PersonId, token_hash: [u8; 32]?, has_left: Bool }
  // No stored token is ever the admin's, since it would outlast a change of the setting.
  claim (@person_id == PersonId(1)) == (@token_hash is none)

// Anyone on the class list, even a student who has left.
pub check Listed { pub readonly id: PersonId }

pub Listed is verbs.Caller<Bearer> {
  checks = []
  may_write = false
  never_refuses = true
  fn admit(take by: SignedIn<Bearer>, _given: (), edit _tx: NoDatabase) -> Listed {
    Listed { id: by.id.person_id }
  }
}

// Anyone in the class, who is reading.
pub check Member { pub readonly id: PersonId, role: Role }

pub Member is verbs.Caller<Bearer> {
  checks = ["in the class"]
  may_write = false
  fn admit(take by: SignedIn<Bearer>, _given: (), edit _tx: NoDatabase) -> Member {
    claim succeeds == not by.id.has_left

    check_in_class(by.id.has_left)
    Member { id: by.id.person_id, role: Role.all[by.role] }
  }
}

// A route that writes takes a Tutor or a Student, and either has waited for its turn with a
// token that's still good.
pub check Tutor { pub readonly id: PersonId }
pub check Student { pub readonly id: PersonId }

pub Tutor is verbs.Caller<Bearer> {
  checks = ["tutor"]
  fn admit(take by: Staff<Bearer>, _given: (), edit tx: Tx) -> Tutor {
    take_turn(edit tx, by.id)
    Tutor { id: by.id.person_id }
  }
}

pub Student is verbs.Caller<Bearer> {
  checks = ["student", "in the class"]

  // What they send while they're away is refused, even if it's a repeat or they're back by its
  // turn.
  fn enter(by: SignedIn<Bearer>, _request: http.Request) { check_in_class(by.id.has_left) }

  fn admit(take by: SignedIn<Bearer>, _given: (), edit tx: Tx) -> Student {
    if by.role != Int(Role.student) { fail error.forbidden("only a student can do that") }
    take_turn(edit tx, by.id)
    Student { id: by.id.person_id }
  }
}

// For a route that does one thing for a tutor and another for a student. Each is admitted as usual.
pub type TutorOrStudent = tutor(Tutor) | student(Student)

pub TutorOrStudent is verbs.Caller<Bearer> {
  checks = ["in the class"]

  fn enter(by: MaybeStaff<Bearer>, request: http.Request) { Student.enter(by.caller, request) }

  fn admit(take by: MaybeStaff<Bearer>, _given: (), edit tx: Tx) -> TutorOrStudent {
    if by.staff is some(staff) { return :tutor(Tutor.admit(staff, (), edit tx)) }
    :student(Student.admit(by.caller, (), edit tx))
  }
}

fn check_in_class(has_left: Bool) {
  if has_left {
    fail error.forbidden("you've left the class", code: "has_left")
  }
}

pub fn Tutor.as_member(self) -> Member { Member { id: @id, role: :tutor } }
pub fn Student.as_member(self) -> Member { Member { id: @id, role: :student } }

// A Tutor or a Student, for a write that either may make.
pub check Writer { pub readonly id: PersonId }

pub fn Tutor.as_writer(self) -> Writer { Writer { id: @id } }
pub fn Student.as_writer(self) -> Writer { Writer { id: @id } }

type Class {}
Class is auth.TenantKind { name = "class" }

// The class's writes run one at a time, across all copies of the server, so what a handler has read
// is still true when it commits. A regrouping reads most of a project, so serializable transactions
// would keep conflicting in a busy class, and some would give up.
fn take_turn(edit tx: Tx, bearer: Bearer) {
  claim if succeeds { Tx.lock returned _ }

  // Replacing a token and leaving take a turn too, so one that's good now is good until the commit.
  claim before check_token { Tx.lock returned _ }
  claim if succeeds { check_token(_, bearer) returned _ }

  tx.lock(owned.any_tenant<Class>("the class"))
  check_token(edit tx, bearer)
}

// Fails if the token has been replaced, or its student has left, since the request signed in.
fn check_token(edit tx: Tx, bearer: Bearer) {
  token_hash = bearer.token_hash else return
  has_left = tx.one<Bool>("select has_left from {people()} where token_hash = {token_hash}")
    else fail error.new(401, "your token has been replaced", code: "token_replaced")
  check_in_class(has_left)
}

// The portfolio of the student in the path, which only they and tutors may read.
pub check Portfolio { pub readonly student_id: PersonId }

pub data OfStudent { id: PersonId }

pub Portfolio is verbs.Caller<Bearer> {
  checks = ["that student or a tutor"]
  may_write = false
  fn admit(take by: SignedIn<Bearer>, given: OfStudent, edit tx: Tx) -> Portfolio {
    if by.role != Int(Role.tutor) and by.id.person_id != given.id { fail error.not_found() }
    check_is_student(edit tx, given.id)
    Portfolio { student_id: given.id }
  }
}

pub fn Portfolio.owner(self) -> Member { Member { id: @student_id, role: :student } }

pub fn check_is_student(edit tx: Tx, id: PersonId) {
  _ = error.found(tx.one<Int>("select id from {people()} where id = {id} and role = 'student'"))
}

// The first migration adds this person, who is a tutor.
const admin = Bearer { person_id: PersonId(1), token_hash: none, has_left: false }

data TokenOwner is Row { id: PersonId, role: Role, has_left: Bool }

// The admin's token is a setting. Every other is stored, as its hash.
pub fn sign_in(request: http.SignInRequest, admin_token: keys.Key) -> auth.SignIn<Bearer> {
  proof = auth.verify_key("ADMIN_TOKEN", request.bearer(), admin_token) catch e {
    return auth.key_unavailable(e)
  }

  if proof is not none {
    return auth.by_proof_lookup_with_id(proof, _ => :found(admin, Int(Role.tutor)), account_id)
  }

  auth.by_hash_with_id(request.bearer(), find_bearer, account_id)
}

fn find_bearer(take token_hash: [u8; 32]) -> auth.LookupResult<Bearer> {
  claim if succeeds and result is :found(bearer, _) { bearer.person_id != PersonId(1) }

  owner = People.whole().find_by_token<TokenOwner>("token_hash", token_hash) else return :unknown

  // An earlier build may have given person 1 a token.
  if owner.id == admin.person_id { return :unknown }
  :found(Bearer { person_id: owner.id, token_hash, has_left: owner.has_left }, Int(owner.role))
}

// A person's idempotency keys are kept under this, so they outlast a token.
fn account_id(bearer: Bearer) -> Text { "{Int(bearer.person_id)}" }

// ## People
// The whole class may see who is in it.

pub type People {}

People is tables.Shared {
  name = "person"
  fixed = ["role"]
}

pub fn people() -> Rows<People> { People.rows().read_only() }

// The rows that a tutor may add with this role.
pub fn people_to_add(tutor: Tutor, role: Role) -> Writable<People, Everyone> {
  claim succeeds == (role == :student or tutor.id == PersonId(1))

  if role == :tutor { check_is_admin(tutor) }
  People.rows().restrict_to("role = {role}")
}

// The row of a person whose token this tutor may replace, if they have this role.
pub fn token_holder(tutor: Tutor, id: PersonId, role: Role) -> Writable<People, Everyone> {
  claim succeeds
    == (id != PersonId(1) and (role == :student or id == tutor.id or tutor.id == PersonId(1)))

  if role == :tutor and id != tutor.id { check_is_admin(tutor) }
  if id == admin.person_id {
    fail error.conflict("only ADMIN_TOKEN signs in the admin", code: "admin_token")
  }

  People.rows().restrict_to("id = {id} and role = {role}")
}

// The row of a student whose leaving or return this tutor may record.
pub fn student_row(_: Tutor, id: PersonId) -> Writable<People, Everyone> {
  People.rows().restrict_to("id = {id} and role = 'student'")
}

fn check_is_admin(tutor: Tutor) {
  if tutor.id != admin.person_id {
    fail error.forbidden("only the admin can do that", code: "admin_only")
  }
}

// ## Projects and teams
// The whole class may see these, and only tutors may change them.

pub type Projects {}
Projects is tables.Shared { name = "project" }

pub type Teams {}

Teams is tables.Shared {
  name = "team"
  fixed = ["project_id"]
}

pub type Seats {}

Seats is tables.Shared {
  name = "seat"
  fixed = ["project_id", "student_id"]
}

pub fn projects() -> Rows<Projects> { Projects.rows().read_only() }
pub fn teams() -> Rows<Teams> { Teams.rows().read_only() }
pub fn seats() -> Rows<Seats> { Seats.rows().read_only() }
pub fn projects_for_tutor(_: Tutor) -> Writable<Projects, Everyone> { Projects.rows() }
pub fn teams_for_tutor(_: Tutor) -> Writable<Teams, Everyone> { Teams.rows() }
pub fn seats_for_tutor(_: Tutor) -> Writable<Seats, Everyone> { Seats.rows() }

// ## Earlier teams

pub type Departures {}
Departures is tables.Shared { name = "departure" }

pub fn departures_for_tutor(_: Tutor) -> Writable<Departures, Everyone> { Departures.rows() }

pub fn departures_in(portfolio: Portfolio) -> Rows<Departures> {
  Departures.rows().read_only().where("student_id = {portfolio.student_id}")
}

// ## Works

pub type Works {}

Works is tables.Shared {
  name = "work"
  fixed = ["project_id", "started_by"]
}

pub type Makers {}

Makers is tables.Shared {
  name = "maker"
  fixed = ["work_id", "student_id"]
}

// A student sees what they helped make, their team's drafts, and what they're to critique.
pub fn visible_works(member: Member) -> Rows<Works> {
  if member.role == :tutor { return Works.rows().read_only() }
  Works.rows().read_only().where_any([
    "id in (select maker.work_id from {makers()} where maker.student_id = {member.id})",
    is_draft_held_by(member.id),
    "id in (select critique.work_id from {visible_critiques(member)})",
  ])
}

fn is_draft_held_by(student_id: PersonId) -> sql.Where<Works> {
  """
    submitted_at is null
    and team_id in (select seat.team_id from {seats()} where seat.student_id = {student_id})
    """
}

pub fn team_drafts(student: Student) -> Writable<Works, Everyone> {
  Works.rows().where(is_draft_held_by(student.id))
}

pub fn drafts_to_pass(_: Tutor) -> Writable<Works, Everyone> {
  Works.rows().where("submitted_at is null")
}

pub data Usage is Row { in_project: Int, by_student: Int }

// The quotas count works that the student can't see.
pub fn count_works(student: Student, project_id: ProjectId) -> sql.Statement<Usage> {
  """
    select count(*) as in_project, count(*) filter (where started_by = {student.id}) as by_student
    from {Works.rows()} where project_id = {project_id}
    """
}

// These are only ids, to be joined to the works that a caller may see.
pub fn makers() -> Rows<Makers> { Makers.rows().read_only() }

pub fn makers_of_team_drafts(student: Student) -> Writable<Makers, Everyone> {
  Makers.rows().restrict_to("work_id in (select work.id from {team_drafts(student)})")
}

pub fn makers_of_drafts(_: Tutor) -> Writable<Makers, Everyone> {
  Makers.rows()
    .restrict_to("work_id in (select work.id from {Works.rows()} where submitted_at is null)")
}

// ## Marks

pub type Marks {}

Marks is tables.Shared {
  name = "mark"
  fixed = ["work_id"]
}

// A student sees only the marks of their own work.
pub fn visible_marks(member: Member) -> Rows<Marks> {
  if member.role == :tutor { return Marks.rows().read_only() }
  Marks.rows()
    .read_only()
    .where("work_id in (select maker.work_id from {makers()} where maker.student_id = {member.id})")
}

pub fn marks_for_tutor(_: Tutor) -> Writable<Marks, Everyone> { Marks.rows() }

// ## Critiques

pub type Critiques {}

Critiques is tables.Shared {
  name = "critique"
  fixed = ["project_id", "work_id"]
}

pub fn visible_critiques(member: Member) -> Rows<Critiques> {
  if member.role == :tutor { return Critiques.rows().read_only() }
  Critiques.rows().read_only().where("critic_id = {member.id}")
}

pub fn critiques_for_tutor(_: Tutor) -> Writable<Critiques, Everyone> { Critiques.rows() }

pub fn own_critiques(student: Student) -> Writable<Critiques, Everyone> {
  Critiques.rows().restrict_to("critic_id = {student.id}")
}

// ## Feedback

pub type Feedback {}
Feedback is tables.Shared { name = "feedback" }

pub type Recipients {}
Recipients is tables.Shared { name = "recipient" }

pub fn feedback_by(writer: Writer) -> Writable<Feedback, Everyone> {
  Feedback.rows().restrict_to("writer_id = {writer.id}")
}

pub fn recipients_chosen_by(writer: Writer) -> Writable<Recipients, Everyone> {
  Recipients.rows().restrict_to("feedback_id in (select feedback.id from {feedback_by(writer)})")
}

pub fn feedback_in(portfolio: Portfolio) -> Rows<Feedback> {
  received = Recipients.rows().where("student_id = {portfolio.student_id}")
  Feedback.rows().read_only().where("id in (select recipient.feedback_id from {received})")
}
