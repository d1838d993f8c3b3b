// Which rows each caller may reach. A statement takes each table from one of these functions, so a
// handler can't forget the rule.

import error
import sql { Everyone, Row, Rows, Writable }
import server/db { Tx }
import server/tables
import ./callers { Member, Portfolio, Role, Student, Tutor, Writer, admin_id }
import ./ids { PersonId, ProjectId }

// ## People
// The whole class may see who is in it.

pub type People {}

People is tables.Shared {
  name = "person"
  fixed = ["role"]
}

pub fn people() -> Rows<People> { People.rows().read_only() }

pub fn check_is_student(edit tx: Tx, id: PersonId) {
  _ = error.found(tx.one<Int>("select id from {people()} where id = {id} and role = 'student'"))
}

pub data TokenOwner is Row { id: PersonId, role: Role, has_left: Bool }

// This is for signing in, before there's a caller.
pub fn find_token_owner(token_hash: [u8; 32]) -> TokenOwner? {
  People.whole().find_by_token<TokenOwner>("token_hash", token_hash)
}

// The rows that a tutor may add with this role.
pub fn people_to_add(tutor: Tutor, role: Role) -> Writable<People, Everyone> {
  claim succeeds == (role == :student or tutor.id == admin_id)

  if role == :tutor { check_is_admin(tutor) }
  People.rows().restrict_to("role = {role}")
}

// The row of a person whose token this tutor may replace, if they have this role.
pub fn token_holder(tutor: Tutor, id: PersonId, role: Role) -> Writable<People, Everyone> {
  claim succeeds
    == (id != admin_id and (role == :student or id == tutor.id or tutor.id == admin_id))

  if role == :tutor and id != tutor.id { check_is_admin(tutor) }
  if id == admin_id {
    fail error.conflict("only ADMIN_TOKEN signs in the admin", code: "admin_token")
  }

  People.rows().restrict_to("id = {id} and role = {role}")
}

// The row of a student whose leaving or return this tutor may record.
pub fn student_row(_: Tutor, id: PersonId) -> Writable<People, Everyone> {
  People.rows().restrict_to("id = {id} and role = 'student'")
}

fn check_is_admin(tutor: Tutor) {
  if tutor.id != admin_id {
    fail error.forbidden("only the admin can do that", code: "admin_only")
  }
}

// ## Projects and teams
// The whole class may see these, and only tutors may change them.

pub type Projects {}
Projects is tables.Shared { name = "project" }

pub type Teams {}

Teams is tables.Shared {
  name = "team"
  fixed = ["project_id"]
}

pub type Seats {}

Seats is tables.Shared {
  name = "seat"
  fixed = ["project_id", "student_id"]
}

pub fn projects() -> Rows<Projects> { Projects.rows().read_only() }
pub fn teams() -> Rows<Teams> { Teams.rows().read_only() }
pub fn seats() -> Rows<Seats> { Seats.rows().read_only() }
pub fn projects_for_tutor(_: Tutor) -> Writable<Projects, Everyone> { Projects.rows() }
pub fn teams_for_tutor(_: Tutor) -> Writable<Teams, Everyone> { Teams.rows() }
pub fn seats_for_tutor(_: Tutor) -> Writable<Seats, Everyone> { Seats.rows() }

// ## Earlier teams

pub type Departures {}
Departures is tables.Shared { name = "departure" }

pub fn departures_for_tutor(_: Tutor) -> Writable<Departures, Everyone> { Departures.rows() }

pub fn departures_in(portfolio: Portfolio) -> Rows<Departures> {
  Departures.rows().read_only().where("student_id = {portfolio.student_id}")
}

// ## Works

pub type Works {}

Works is tables.Shared {
  name = "work"
  fixed = ["project_id", "started_by"]
}

pub type Makers {}

Makers is tables.Shared {
  name = "maker"
  fixed = ["work_id", "student_id"]
}

// A student sees what they helped make, their team's drafts, and what they're to critique.
pub fn visible_works(member: Member) -> Rows<Works> {
  if member.is_tutor() { return Works.rows().read_only() }
  Works.rows().read_only().where_any([
    "id in (select maker.work_id from {makers()} where maker.student_id = {member.id})",
    is_draft_held_by(member.id),
    "id in (select critique.work_id from {visible_critiques(member)})",
  ])
}

fn is_draft_held_by(student_id: PersonId) -> sql.Where<Works> {
  """
    submitted_at is null
    and team_id in (select seat.team_id from {seats()} where seat.student_id = {student_id})
    """
}

pub fn team_drafts(student: Student) -> Writable<Works, Everyone> {
  Works.rows().where(is_draft_held_by(student.id))
}

pub fn drafts_to_pass(_: Tutor) -> Writable<Works, Everyone> {
  Works.rows().where("submitted_at is null")
}

pub data Usage is Row { in_project: Int, by_student: Int }

// The quotas count works that the student can't see.
pub fn count_works(student: Student, project_id: ProjectId) -> sql.Statement<Usage> {
  """
    select count(*) as in_project, count(*) filter (where started_by = {student.id}) as by_student
    from {Works.rows()} where project_id = {project_id}
    """
}

// These are only ids, to be joined to the works that a caller may see.
pub fn makers() -> Rows<Makers> { Makers.rows().read_only() }

pub fn makers_of_team_drafts(student: Student) -> Writable<Makers, Everyone> {
  Makers.rows().restrict_to("work_id in (select work.id from {team_drafts(student)})")
}

pub fn makers_of_drafts(_: Tutor) -> Writable<Makers, Everyone> {
  Makers.rows()
    .restrict_to("work_id in (select work.id from {Works.rows()} where submitted_at is null)")
}

// ## Marks

pub type Marks {}

Marks is tables.Shared {
  name = "mark"
  fixed = ["work_id"]
}

// A student sees only the marks of their own work.
pub fn visible_marks(member: Member) -> Rows<Marks> {
  if member.is_tutor() { return Marks.rows().read_only() }
  Marks.rows()
    .read_only()
    .where("work_id in (select maker.work_id from {makers()} where maker.student_id = {member.id})")
}

pub fn marks_for_tutor(_: Tutor) -> Writable<Marks, Everyone> { Marks.rows() }

// ## Critiques

pub type Critiques {}

Critiques is tables.Shared {
  name = "critique"
  fixed = ["project_id", "work_id"]
}

pub fn visible_critiques(member: Member) -> Rows<Critiques> {
  if member.is_tutor() { return Critiques.rows().read_only() }
  Critiques.rows().read_only().where("critic_id = {member.id}")
}

pub fn critiques_for_tutor(_: Tutor) -> Writable<Critiques, Everyone> { Critiques.rows() }

pub fn own_critiques(student: Student) -> Writable<Critiques, Everyone> {
  Critiques.rows().restrict_to("critic_id = {student.id}")
}

// ## Feedback

pub type Feedback {}
Feedback is tables.Shared { name = "feedback" }

pub type Recipients {}
Recipients is tables.Shared { name = "recipient" }

pub fn feedback_by(writer: Writer) -> Writable<Feedback, Everyone> {
  Feedback.rows().restrict_to("writer_id = {writer.id}")
}

pub fn recipients_chosen_by(writer: Writer) -> Writable<Recipients, Everyone> {
  Recipients.rows().restrict_to("feedback_id in (select feedback.id from {feedback_by(writer)})")
}

pub fn feedback_in(portfolio: Portfolio) -> Rows<Feedback> {
  received = Recipients.rows().where("student_id = {portfolio.student_id}")
  Feedback.rows().read_only().where("id in (select recipient.feedback_id from {received})")
}
