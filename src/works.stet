// A work starts as a draft, which its team edits. Whoever helps is one of its makers, and
// once it's submitted, those are its authors for good.
import error
import json { Json }
import sql { Row, Rows }
import server/db { Page, Tx }
import server/http { Created }
import server/row
import server/verbs { Verbs }
import ./access { Usage }
import ./callers { Bearer, Member, Student, Tutor, TutorOrStudent }
import ./custody { Draft }
import ./ids { PersonId, ProjectId, TeamId, WorkId }
import ./inputs { Name, Paging, Storable }
import ./placing { PassedDraft }
import ./projects

// A regrouping reads all of a project's works at once.
const max_works_in_project = 2_000

// So that one student can't use up a project's room.
const max_works_started = 100

pub fn add_routes(edit router: http.Router<Bearer>) {
  router.query("GET /projects/:id/works", list_works)
  router.change("POST /projects/:id/works", start_draft)
  router.read("GET /works/:id", show_work)
  router.change("PUT /works/:id", edit_draft)
  router.change("POST /works/:id/makers", add_maker)
  router.change("POST /works/:id/pass", settle_tie)
  router.change("POST /works/:id/submit", submit)
}

// ## Reading

// A shelved draft has no team.
pub data Work is Row {
  id: WorkId,
  project_id: ProjectId,
  team_id: TeamId?,
  team_name: Text?,
  title: Text,
  body: Text,
  version: Int,
  maker_ids: List<PersonId>,
  submitted_at: Moment?,
  mark: Int?,
}

pub Work is Json { writes_null = true }

pub fn seen_by(member: Member) -> Rows<Work> {
  """
    select work.id, work.project_id, work.team_id, team.name as team_name,
      work.title, work.body, work.version, work.submitted_at, mark.points as mark,
      array(select student_id from {access.makers()} where work_id = work.id order by student_id)
        as maker_ids
    from {access.visible_works(member)} left join {access.teams()} on team.id = work.team_id
      left join {access.visible_marks(member)} on mark.work_id = work.id
    """
}

fn show_work(member: Member, id: WorkId) -> Work { error.found(db.find<Work>(seen_by(member), id)) }

fn list_works(member: Member, edit tx: Tx, id: ProjectId, paging: Paging) -> Page<Work> {
  _ = projects.find(edit tx, id)
  tx.page<Work>(seen_by(member).where("project_id = {id}"), "id", paging.page())
}

pub fn find(member: Member, edit tx: Tx, id: WorkId) -> Work {
  error.found(tx.find<Work>(seen_by(member), id))
}

pub fn find_submitted(tutor: Tutor, edit tx: Tx, id: WorkId) -> Work {
  work = find(tutor.as_member(), edit tx, id)
  if work.submitted_at is none {
    fail error.conflict("it's still a draft", code: "not_submitted")
  }

  work
}

// ## Drafts

type Body = Storable where it.char_count() <= 4_000

data NewDraft is Json { title: Name, body: Body = "" }
data Saved is Json, Row { id: WorkId, version: Int }

fn start_draft(student: Student, edit tx: Tx, id: ProjectId, new: NewDraft) -> Created<Saved> {
  team_id = error.found(team_of(edit tx, id, student.id))
  usage = row.required(tx.one<Usage>(access.count_works(student, id)))
  if usage.in_project >= max_works_in_project {
    fail error.conflict("a project has at most {max_works_in_project} works", code: "project_full")
  }

  if usage.by_student >= max_works_started {
    fail error.conflict("you can start {max_works_started} works in a project", code: "too_many")
  }

  saved = row.required(tx.execute_one<Saved>("""
    insert into {access.team_drafts(student)} (project_id, team_id, started_by, title, body)
    values ({id}, {team_id}, {student.id}, {new.title}, {new.body}) returning id, version
    """))

  credit(student, edit tx, saved.id, student.id)
  Created(saved)
}

// `version` is the one that the edit began from, so that it can't undo a teammate's.
data Edit is Json { version: Int, title: Name, body: Body }

fn edit_draft(student: Student, edit tx: Tx, id: WorkId, edited: Edit) -> Saved {
  draft = find_team_draft(student, edit tx, id)
  check_version(draft, edited.version)

  // Credit is for good, so it takes more than saving the draft as it was.
  if edited.title == draft.title and edited.body == draft.body {
    return Saved { id, version: draft.version }
  }

  credit(student, edit tx, id, student.id)
  row.required(tx.execute_one<Saved>("""
    update {access.team_drafts(student)}
    set title = {edited.title}, body = {edited.body}, version = version + 1
    where id = {id} returning id, version
    """))
}

data Credit is Json { student_id: PersonId }

data Credited is Json { passed_drafts: List<PassedDraft> = [] }

// A plain http.Response would do, but its body isn't kept for a repeat.
Credited is http.Reply {
  fn respond(take self) -> http.Response {
    if @passed_drafts.is_empty() { http.empty(204) } else { http.json(200, json.encode(self)) }
  }
}

// This is for someone who helped at the easel, and not at the keyboard.
fn add_maker(caller: TutorOrStudent, edit tx: Tx, id: WorkId, helper: Credit) -> Credited {
  match caller {
    :tutor(tutor) => credit_any_student(tutor, edit tx, id, helper)
    :student(student) => {
      credit_teammate(student, edit tx, id, helper)
      Credited {}
    }
  }
}

fn credit_any_student(tutor: Tutor, edit tx: Tx, id: WorkId, helper: Credit) -> Credited {
  draft = find_draft(tutor.as_member(), edit tx, id)
  seats = projects.load_seats(edit tx, draft.project_id)
  if not seats.has(helper.student_id) {
    fail error.conflict("that isn't a student in the class", code: "no_such_student")
  }

  tx.execute("""
    insert into {access.makers_of_drafts(tutor)} (work_id, student_id)
    values ({id}, {helper.student_id}) on conflict do nothing
    """)
  Credited { passed_drafts: placing.place_after_credit(tutor, edit tx, id, seats) }
}

fn credit_teammate(student: Student, edit tx: Tx, id: WorkId, teammate: Credit) {
  draft = find_team_draft(student, edit tx, id)
  check_is_maker(student, draft)
  if team_of(edit tx, draft.project_id, teammate.student_id) != draft.team_id {
    fail error.conflict("only a teammate can be credited", code: "not_on_team")
  }

  credit(student, edit tx, id, teammate.student_id)
}

data Pass is Json { team_id: TeamId }

fn settle_tie(tutor: Tutor, edit tx: Tx, id: WorkId, to: Pass) {
  Work { project_id, team_id, maker_ids, .. } = find_draft(tutor.as_member(), edit tx, id)
  seats = projects.load_seats(edit tx, project_id)
  placing.pass_to_chosen_team(tutor, edit tx, Draft { id, team_id, maker_ids }, to.team_id, seats)
}

data Submit is Json { version: Int }

fn submit(student: Student, edit tx: Tx, id: WorkId, sent: Submit) {
  draft = find_team_draft(student, edit tx, id)
  check_is_maker(student, draft)
  check_version(draft, sent.version)
  tx.must_change(
    "update {access.team_drafts(student)} set submitted_at = clock_timestamp() where id = {id}"
  )
}

fn find_draft(member: Member, edit tx: Tx, id: WorkId) -> Work {
  work = find(member, edit tx, id)
  if work.submitted_at is not none {
    fail error.conflict("it has been submitted", code: "submitted")
  }

  work
}

// Fails unless it's a draft that the student's team holds.
fn find_team_draft(student: Student, edit tx: Tx, id: WorkId) -> Work {
  work = find_draft(student.as_member(), edit tx, id)
  if team_of(edit tx, work.project_id, student.id) != work.team_id {
    fail error.forbidden("the draft is with another team", code: "other_team")
  }

  work
}

fn check_is_maker(student: Student, draft: Work) {
  if not draft.maker_ids.has(student.id) {
    fail error.forbidden("you haven't contributed to this draft", code: "not_a_maker")
  }
}

fn check_version(draft: Work, version: Int) {
  if version != draft.version {
    fail error.conflict("the draft has been edited since you read it", code: "stale_version")
  }
}

fn team_of(edit tx: Tx, project_id: ProjectId, student_id: PersonId) -> TeamId? {
  tx.one<TeamId>("""
    select team_id from {access.seats()}
    where project_id = {project_id} and student_id = {student_id}
    """)
}

fn credit(student: Student, edit tx: Tx, work_id: WorkId, maker_id: PersonId) {
  tx.execute("""
    insert into {access.makers_of_team_drafts(student)} (work_id, student_id)
    values ({work_id}, {maker_id}) on conflict do nothing
    """)
}
