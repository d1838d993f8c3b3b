// A project as a tutor sees it, and what README.md and NOTES.md say should become of it. This is
// slow and plain, and must share no code with the server.
import json { Json }

pub data Team is Json { id: Int, student_ids: List<Int> }

pub data Work is Json {
  id: Int,
  team_id: Int?,
  maker_ids: List<Int>,
  title: Text = "Pears",
  body: Text = "",
  version: Int = 1,
  submitted_at: Text? = none,
  mark: Int? = none,
}

pub data Critique is Json {
  id: Int,
  work_id: Int,
  critic_id: Int,
  is_written: Bool = false,
  is_on_hold: Bool = false,
}

// Each list is oldest first, and so in order of id.
pub data Project {
  id: Int,
  teams: List<Team>,
  works: List<Work>,
  critiques: List<Critique>,

  // Each student with a team that they've left. Only portfolios show these.
  departures: List<(Int, Int)> = [],
}

// Those who are in the class.
pub fn Project.students(self) -> List<Int> { @teams.flat_map(team => team.student_ids).sorted() }

pub fn Project.team_of(self, student: Int) -> Team {
  @teams.first_where(team => team.student_ids.has(student)) else panic("{student} has no team")
}

// It's none if they've left.
pub fn Project.team_id_of(self, student: Int) -> Int? {
  @teams.first_where(team => team.student_ids.has(student))?.id
}

pub fn Project.work(self, id: Int) -> edit Work {
  @works.first_where(work => work.id == id) else panic("work {id} is gone")
}

pub fn Project.is_outsider(self, student: Int, work_id: Int) -> Bool {
  @students().has(student)
    and not @work(work_id).maker_ids.any(maker => @team_of(student).student_ids.has(maker))
}

pub fn Project.count_on(self, team_id: Int?, students: [Int]) -> Int {
  students.count(
    student => @teams.any(team => team.id == team_id and team.student_ids.has(student))
  )
}

pub fn Project.critics_of(self, work_id: Int) -> List<Int> {
  @critiques.filter(critique => critique.work_id == work_id).map(critique => critique.critic_id)
}

pub fn Project.is_invalid(self, critique: Critique) -> Bool {
  not critique.is_written and not @is_outsider(critique.critic_id, critique.work_id)
}

// ## Works

pub fn Project.can_see(self, student: Int, work: Work) -> Bool {
  work.maker_ids.has(student)
    or @critics_of(work.id).has(student)
    or (work.submitted_at is none and @team_of(student).id == work.team_id)
}

pub fn Project.works_seen_by(self, student: Int) -> List<Work> {
  @works
    .filter(work => @can_see(student, work))
    .map(work => Work { ..work, mark: if work.maker_ids.has(student) { work.mark } else { none } })
}

// The status that refuses this student any change to the work, if one does.
pub fn Project.status_refusing_change(self, student: Int, work: Work) -> Int? {
  if not @students().has(student) { return 403 }
  if not @can_see(student, work) { return 404 }
  if work.submitted_at is not none { return 409 }
  if @team_of(student).id != work.team_id { 403 } else { none }
}

// Only a maker may submit a draft, or credit a teammate.
pub fn Project.status_refusing_maker(self, student: Int, work: Work) -> Int? {
  @status_refusing_change(student, work) else if work.maker_ids.has(student) { none } else { 403 }
}

pub fn Work.credit(edit self, student: Int) {
  @maker_ids.push_unique(student)
  @maker_ids.sort()
}

// A tutor's credit can tip a draft to the student's team.
pub fn Project.credit_by_tutor(edit self, work_id: Int, student: Int) {
  @work(work_id).credit(student)
  (draft, team_id) = (@work(work_id), @team_of(student).id)
  if @count_on(team_id, draft.maker_ids) > @count_on(draft.team_id, draft.maker_ids) {
    @work(work_id).team_id = team_id
  }
}

// The teams that a tutor may pass this draft to.
pub fn Project.teams_with_most(self, draft: Work) -> List<Int> {
  team_ids = @teams.map(team => team.id).filter(team => @count_on(team, draft.maker_ids) > 0)
  most = team_ids.map(team => @count_on(team, draft.maker_ids)).max()
  team_ids.filter(team => @count_on(team, draft.maker_ids) == most)
}

// ## Seats

pub fn Project.seat(edit self, student: Int, team_id: Int) {
  @note_departure(student)
  if not @teams.any(team => team.id == team_id) {
    @teams.push(Team { id: team_id, student_ids: [] })
  }

  for edit team in @teams {
    team.student_ids.retain(other => other != student)
    if team.id == team_id { team.student_ids = (team.student_ids + [student]).sorted() }
  }

  @teams.retain(team => not team.student_ids.is_empty())
}

pub fn Project.unseat(edit self, student: Int) {
  @note_departure(student)
  for edit team in @teams { team.student_ids.retain(other => other != student) }
  @teams.retain(team => not team.student_ids.is_empty())
}

fn Project.note_departure(edit self, student: Int) {
  if @team_id_of(student) is some(team_id) { @departures.push((student, team_id)) }
}

fn Project.has_been_on(self, student: Int, team_id: Int?) -> Bool {
  @team_id_of(student) == team_id
    or @departures.any(((who, left)) => who == student and left == team_id)
}

pub fn Project.smallest_team(self, except: Int? = none) -> Int {
  others = @teams.filter(team => team.id != except)
  others.sorted_by(team => (team.student_ids.size, team.id))[0].id
}

// ## Critics

pub fn Project.eligible_critics(self, work_id: Int) -> List<Int> {
  @students()
    .filter(student => @is_outsider(student, work_id) and not @critics_of(work_id).has(student))
}

pub fn Project.chosen_critic(self, work_id: Int) -> Int? {
  eligible = @eligible_critics(work_id)
  strangers = eligible.filter(student => not @has_been_on(student, @work(work_id).team_id))
  preferred = if strangers.is_empty() { eligible } else { strangers }
  preferred.min_by(
    student => (@critiques.count(critique => critique.critic_id == student), student)
  )
}

// Passes on each critique on hold that someone can take over, starting with the oldest work.
pub fn Project.repair(edit self) {
  for work in copy @works {
    for at, critique in copy @critiques {
      if critique.work_id == work.id and @is_invalid(critique) {
        @critiques[at].critic_id = @chosen_critic(work.id) else critique.critic_id
      }
    }
  }

  @critiques =
    @critiques.map(critique => Critique { ..critique, is_on_hold: @is_invalid(critique) })
}

// ## Regrouping

// Passes the drafts and repairs the critiques, once the students have moved.
pub fn Project.settle(edit self, before: Project) {
  for draft in before.works.filter(work => work.submitted_at is none) {
    in_class = draft.maker_ids.filter(maker => @students().has(maker))
    holders = in_class.filter(maker => before.count_on(draft.team_id, [maker]) == 1)
    var best = @teams.map(team => team.id)
    for students in [in_class, holders] {
      most = best.map(team => @count_on(team, students)).max()
      best.retain(team => @count_on(team, students) == most)
      if draft.team_id is some(held_by) and best.has(held_by) { best = [held_by] }
    }

    @work(draft.id).team_id = if in_class.is_empty() { none } else { best[0] }
  }

  @repair()
}

data MovedStudent { student_id: Int, from_team_id: Int?, to_team_id: Int? }
pub data PassedDraft { work_id: Int, from_team_id: Int?, to_team_id: Int? }
pub data Reassigned { critique_id: Int, from_critic_id: Int, to_critic_id: Int }
pub data Repairs is Json { reassigned: List<Reassigned> = [], unrepaired_ids: List<Int> = [] }

pub data Report is Json {
  moved_students: List<MovedStudent> = [],
  passed_drafts: List<PassedDraft> = [],
  critiques: Repairs = Repairs {},
}

// What a regrouping should reply, and a leaving or a return should say of this project.
pub fn report(before: Project, after: Project) -> Report {
  var changes = Report {}
  for student_id in Set.of(before.students() + after.students()) {
    (from_team_id, to_team_id) = (before.team_id_of(student_id), after.team_id_of(student_id))
    if from_team_id != to_team_id {
      changes.moved_students.push(MovedStudent { student_id, from_team_id, to_team_id })
    }
  }

  for work in before.works {
    (from_team_id, to_team_id) = (work.team_id, after.work(work.id).team_id)
    if from_team_id != to_team_id {
      changes.passed_drafts.push(PassedDraft { work_id: work.id, from_team_id, to_team_id })
    }
  }

  changes.critiques.note(before, after)
  changes
}

// Adds what a regrouping or a joining should say of this project's critiques.
pub fn Repairs.note(edit self, before: Project, after: Project) {
  for work in before.works {
    for at, now in after.critiques {
      if now.work_id != work.id { continue }
      if after.is_invalid(now) { @unrepaired_ids.push(now.id) }
      (from_critic_id, to_critic_id) = (before.critiques[at].critic_id, now.critic_id)
      if from_critic_id != to_critic_id {
        @reassigned.push(Reassigned { critique_id: now.id, from_critic_id, to_critic_id })
      }
    }
  }
}
