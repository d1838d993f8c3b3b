// Plays generated terms against the server, which it knows only by its replies. After every step,
// the server has to agree with the model, and to have kept the rules in NOTES.md.
import json { Json }
import random
import server/scenarios { Reply }
import ./model { Critique, Project, Report, Team, Work }
import ./studio { Class, ann, assign_to, bo, cy, di, ed, flo, say, tutor, with_class }

with scenarios

fn look(id: Int) -> Project {
  Project {
    id,
    teams: json.decode<List<Team>>(tutor().get("/projects/{id}").json_at("teams")),
    works: items<Work>(tutor().get("/projects/{id}/works")),
    critiques: items<Critique>(tutor().get("/projects/{id}/critiques")),
  }
}

fn items<T: Json + Owned>(page: Reply) -> List<T> { json.decode<List<T>>(page.json_at("items")) }

// ## The rules
// These don't ask the model what should have happened, in case it shares a mistake with the server.

fn check_rules(before: Project, after: Project, class: Class) {
  expect after.students() == class.students.map(student => student.id)

  for work in before.works {
    now = after.work(work.id)
    if work.submitted_at is not none { expect now == work }
    expect now.maker_ids == work.maker_ids
  }

  for draft in after.works.filter(work => work.submitted_at is none) {
    held = after.count_on(draft.team_id, draft.maker_ids)
    for team in after.teams { expect after.count_on(team.id, draft.maker_ids) <= held }
  }

  for at, was in before.critiques {
    now = after.critiques[at]
    expect now.id == was.id and now.work_id == was.work_id
    if not after.is_invalid(was) { expect now.critic_id == was.critic_id }
  }

  for critique in after.critiques {
    expect not after.work(critique.work_id).maker_ids.has(critique.critic_id)
    if after.is_invalid(critique) { expect after.eligible_critics(critique.work_id).is_empty() }
  }
}

// ## Steps

type Step =
  | move
  | dissolve
  | combine
  | split
  | draft
  | submit
  | assign
  | write_critique
  | praise_team

// `dice` chooses whom and what each step is about. `told` is each student's feedback.
data Term { class: Class, dice: random.Rng, project: Project, told: Map<Int, List<Text>> = Map() }

fn Term.pick<T: Copy>(edit self, choices: [T]) -> T { choices[@dice.below(choices.size)] }

fn Term.pick_some(edit self, students: [Int]) -> List<Int> {
  var shuffled = copy students
  @dice.shuffle(edit shuffled)
  shuffled[..1 + @dice.below(students.size)]
}

fn Term.tell(edit self, students: [Int], text: Str) {
  for student in students { @told.get_or_insert(student, []).push(text) }
}

// Expects the reply to be `status` if the call is allowed, and 409 if it isn't.
fn is_done(reply: Reply, status: Int, is_allowed: Bool) -> Bool {
  expect reply.status() == if is_allowed { status } else { 409 }
  is_allowed
}

// Each of these sends a request, and changes `project` to what the server should then have.

fn Term.move(edit self, edit project: Project) {
  before = copy project
  (student, team) = (@pick(project.students()), @pick(project.teams))
  reply = studio.move_student(student, team.id)
  project.seat(student, team.id)
  settle(before, edit project, reply)
}

fn Term.dissolve(edit self, edit project: Project) {
  before = copy project
  team = @pick(project.teams)
  reply = studio.dissolve_team(team.id)
  if not is_done(reply, 200, project.teams.size > 1) { return }
  for student in team.student_ids { project.seat(student, project.smallest_team(team.id)) }
  settle(before, edit project, reply)
}

fn Term.combine(edit self, edit project: Project) {
  before = copy project
  (team, into) = (@pick(project.teams), @pick(project.teams))
  reply = studio.combine_teams(team.id, into.id)
  if not is_done(reply, 200, team.id != into.id) { return }
  for student in team.student_ids { project.seat(student, into.id) }
  settle(before, edit project, reply)
}

fn Term.split(edit self, edit project: Project, name: Str) {
  before = copy project
  team = project.team_of(@pick(project.students()))
  leavers = @pick_some(team.student_ids)
  reply = studio.split_team(team.id, leavers, name)
  if not is_done(reply, 200, leavers.size < team.student_ids.size) { return }
  new_id = reply.int_at("moved_students.0.to_team_id")
  expect before.teams.all(older => older.id < new_id)
  for student in leavers { project.seat(student, new_id) }
  settle(before, edit project, reply)
}

fn settle(before: Project, edit project: Project, reply: Reply) {
  project.settle(before)
  expect json.decode<Report>(reply.body) == model.report(before, project)
}

fn Term.draft(edit self, edit project: Project) {
  team = @pick(project.teams)
  makers = @pick_some(team.student_ids)
  id = @class.draft(makers)
  project.works.push(Work { id, team_id: team.id, maker_ids: makers.sorted() })
}

fn Term.submit(edit self, edit project: Project) {
  work = @pick(project.works)
  holder = work.maker_ids.first_where(maker => project.team_of(maker).id == work.team_id)
  reply = @class.submit(holder else work.maker_ids[0], work.id)
  if not is_done(reply, 204, work.submitted_at is none) { return }
  project.work(work.id).submitted_at = tutor().get("/works/{work.id}").text_at("submitted_at")
}

fn Term.assign(edit self, edit project: Project) {
  work = @pick(project.works)
  critic = project.chosen_critic(work.id)
  reply = tutor().post("/works/{work.id}/critiques", "\{}")
  is_allowed =
    work.submitted_at is not none and project.critics_of(work.id).size < 5 and critic is not none
  if is_done(reply, 201, is_allowed) and critic is some(critic_id) {
    project.critiques.push(Critique { id: reply.int_at("id"), work_id: work.id, critic_id })
  }
}

fn Term.write_critique(edit self, edit project: Project, text: Str) {
  edit critique = project.critiques[@dice.below(project.critiques.size)]
  reply = say(@class.by(critique.critic_id), "/critiques/{critique.id}", text)
  if not is_done(reply, 201, not critique.is_written) { return }
  critique.is_written = true
  @tell(project.work(critique.work_id).maker_ids, text)
}

fn Term.praise_team(edit self, project: Project, text: Str) {
  team = @pick(project.teams)
  expect say(tutor(), "/teams/{team.id}", text).status() == 201
  @tell(team.student_ids, text)
}

// ## Terms

fn Term.play(edit self, step: Step, label: Str) {
  var project = copy @project
  match step {
    :move => @move(edit project)
    :dissolve => @dissolve(edit project)
    :combine => @combine(edit project)
    :split => @split(edit project, label)
    :draft => @draft(edit project)
    :submit => @submit(edit project)
    :assign => @assign(edit project)
    :write_critique => @write_critique(edit project, label)
    :praise_team => @praise_team(project, label)
  }

  seen = look(project.id)
  check_rules(@project, seen, @class)
  expect seen == project
  @project = project
}

fn Term.check_portfolios(self) {
  for student in @project.students() {
    expect @class.heard(student) == (@told.get(student) else [])
    works = @class.by(student).get("/students/{student}/portfolio").json_at("works.items")
    expect json.decode<List<Work>>(works)
      == @project.works.filter(work => work.maker_ids.has(student))
  }
}

// By midterm there are marks, critiques and drafts for a regrouping to disturb.
fn reach_midterm(class: Class) {
  (first, second) = (class.sketch([ann, bo]), class.sketch([ed]))
  _ = (studio.mark(first, 70), assign_to(cy, first), assign_to(ed, first), assign_to(ann, second))
  _ = (class.draft([ann, bo]), class.draft([cy]))
}

type Steps = List<Step> where it.size <= 8

test "the rules hold through any term" (steps: Steps, seed: Int) {
  set_time_limit(5m)
  with_class(class => {
    reach_midterm(class)
    var term = Term { class, dice: random.new(seed), project: look(1) }
    for at, step in steps { term.play(step, "step {at}") }
    term.check_portfolios()
  })
}

test "a regrouping is done whole and once, whatever fails" {
  set_time_limit(5m)
  with_class(class => {
    reach_midterm(class)
    before = look(1)
    retrying = tutor().with_header("idempotency-key", "k")
    _ = simulate(() => retrying.post("/projects/1/dissolve", `{"team_id":1}`))
    check_rules(before, look(1), class)

    expect retrying.post("/projects/1/dissolve", `{"team_id":1}`).int_at("moved_students.size") == 2
    check_rules(before, look(1), class)
    expect studio.teams() == [[ann, cy, di], [bo, ed, flo]]
    expect tutor().get("/students/{ann}/portfolio").int_at("teams.size") == 2
  })
}
