// The steps of a generated term. Each is sent to the server and taken in the model, and then the
// two have to agree, and the rules in term_rules.tests have to hold.
import json { Json }
import random
import server/scenarios { Reply }
import ./model { Critique, PassedDraft, Project, Repairs, Report, Work }
import ./studio { Class, User, assign_anyone, assign_to, say, tutor }
import ./term_rules { check_credit_is_earned, check_regrouping, check_rules, items, look }

pub type Step =
  | move
  | dissolve
  | combine
  | split
  | draft
  | revise
  | credit
  | submit
  | mark
  | assign
  | write_critique
  | praise_team
  | praise_work
  | praise_student
  | enroll
  | leave
  | come_back
  | tutor_credit
  | pass

// Person 1 is the tutor.
pub data Note is Json {
  text: Text,
  writer_id: Int = 1,
  work_id: Int? = none,
  critique_id: Int? = none,
  team_id: Int? = none,
}

pub data Term {
  class: Class,
  dice: random.Rng,  // It chooses whom and what each step is about.
  projects: List<Project>,
  away: List<Int> = [],
  announced: List<PassedDraft> = [],  // by the replies of the present step

  // Each student's feedback, and the teams that they've been on in each project. A none is a time
  // when they were away.
  told: Map<Int, List<Note>> = Map(),
  team_ids: Map<(Int, Int), List<Int?>> = Map(),
}

pub fn Term.pick<T: Copy>(edit self, choices: [T]) -> T { choices[@dice.below(choices.size)] }

fn Term.everyone(self) -> List<Int> { @class.students.map(student => student.id) }

fn Term.pick_some(edit self, students: [Int], at_least: Int = 1) -> List<Int> {
  var shuffled = copy students
  @dice.shuffle(edit shuffled)
  shuffled[..at_least + @dice.below(students.size + 1 - at_least)]
}

// A work that suits the step is the likelier choice, so that most steps do something.
fn Term.pick_work(edit self, project: Project, is_submitted: Bool = false) -> Work {
  suited = project.works.filter(work => (work.submitted_at is not none) == is_submitted)
  @pick(suited.repeat(3) + project.works)
}

// So is a student on the work's team.
fn Term.pick_student(edit self, project: Project, work: Work) -> Int {
  on_team = project.students().filter(student => project.team_of(student).id == work.team_id)
  @pick(on_team.repeat(6) + @everyone())
}

fn Term.tell(edit self, students: [Int], note: Note, reply: Reply) {
  expect json.decode<List<Int>>(reply.json_at("recipient_ids")) == students
  for student in students { @told.get_or_insert(student, []).push(note) }
}

fn Term.note_announced(edit self, report: Str) {
  @announced += json.decode<Report>(report).passed_drafts
}

// No draft changes hands without the caller's being told, unless that's just what they asked for.
fn Term.check_announced(self, before: Project, after: Project) {
  for work in before.works {
    passed = PassedDraft {
      work_id: work.id,
      from_team_id: work.team_id,
      to_team_id: after.work(work.id).team_id,
    }

    expect @announced.has(passed) == (passed.from_team_id != passed.to_team_id)
  }
}

// The service has chosen this critic. They've only been on the team that submitted the work if
// everyone else who could have been chosen has too. `team_ids` is what portfolios have to show.
fn Term.check_choice(self, project: Project, work_id: Int, critic: Int) {
  team_id = project.work(work_id).team_id
  strangers = @everyone().filter(student => not @team_ids[(student, project.id)].has(team_id))
  if strangers.has(critic) { return }
  expect project.eligible_critics(work_id).filter(student => strangers.has(student)) == []
}

// Expects the reply to be `status` if the call is allowed, and 409 if it isn't.
fn is_done(reply: Reply, status: Int, is_allowed: Bool) -> Bool {
  expect reply.status() == if is_allowed { status } else { 409 }
  is_allowed
}

// ## Steps
// Each of these sends a request, and changes `project` to what the server should then have.

fn Term.move(edit self, edit project: Project) {
  before = copy project
  (student, team) = (@pick(@everyone()), @pick(project.teams))
  reply = studio.move_student(student, team.id, project.id)
  if not is_done(reply, 200, not @away.has(student)) { return }
  project.seat(student, team.id)
  @settle(before, edit project, reply)
}

fn Term.dissolve(edit self, edit project: Project) {
  before = copy project
  team = @pick(project.teams)
  named =
    @pick_some(team.student_ids, at_least: 0).map(student => (student, @pick(before.teams).id))
  reply = studio.dissolve_team(team.id, named, project.id)
  is_allowed = project.teams.size > 1 and named.all(((_, to)) => to != team.id)
  if not is_done(reply, 200, is_allowed) { return }
  for (student, to) in named { project.seat(student, to) }
  for student in team.student_ids {
    if project.team_of(student).id == team.id {
      project.seat(student, project.smallest_team(team.id))
    }
  }

  @settle(before, edit project, reply)
}

fn Term.combine(edit self, edit project: Project) {
  before = copy project
  (team, into) = (@pick(project.teams), @pick(project.teams))
  reply = studio.combine_teams(team.id, into.id, project.id)
  if not is_done(reply, 200, team.id != into.id) { return }
  for student in team.student_ids { project.seat(student, into.id) }
  @settle(before, edit project, reply)
}

fn Term.split(edit self, edit project: Project, name: Str) {
  before = copy project
  team = project.team_of(@pick(project.students()))
  movers = @pick_some(team.student_ids)
  reply = studio.split_team(team.id, movers, name, project.id)
  if not is_done(reply, 200, movers.size < team.student_ids.size) { return }
  new_id = reply.int_at("moved_students.0.to_team_id")
  expect before.teams.all(older => older.id < new_id)
  for student in movers { project.seat(student, new_id) }
  @settle(before, edit project, reply)
}

fn Term.settle(edit self, before: Project, edit project: Project, reply: Reply) {
  @note_announced(reply.body)
  check_regrouping(before, look(before.id))
  project.settle(before)
  expect json.decode<Report>(reply.body) == model.report(before, project)
}

fn Term.draft(edit self, edit project: Project) {
  team = @pick(project.teams)
  makers = @pick_some(team.student_ids)
  id = @class.draft(makers, project.id)
  project.works.push(Work { id, team_id: team.id, maker_ids: makers.sorted() })
}

// It changes the title, the body, both or neither.
fn Term.revise(edit self, edit project: Project, words: Text) {
  work = @pick_work(project)
  student = @pick_student(project, work)
  (title, body) = (@pick([work.title, words]), @pick([work.body, words]))
  reply = studio.revise(@class.by(student), work.id, title, body, work.version)
  refused_with = project.status_refusing_change(student, work)
  expect reply.status() == (refused_with else 200)
  if refused_with is not none or (title, body) == (work.title, work.body) { return }
  project.work(work.id) = Work { ..work, title, body, version: work.version + 1 }
  project.work(work.id).credit(student)
}

fn Term.credit(edit self, edit project: Project) {
  work = @pick_work(project)
  (student, helper) = (@pick_student(project, work), @pick_student(project, work))
  status = project.status_refusing_maker(student, work)
    else if project.team_id_of(helper) == work.team_id { 204 } else { 409 }

  expect @class.credit(student, work.id, helper).status() == status
  if status == 204 { project.work(work.id).credit(helper) }
}

// People 0 and 1 aren't students.
fn Term.tutor_credit(edit self, edit project: Project) {
  (work, helper) = (@pick_work(project), @pick(@everyone() + [0, 1]))
  reply = studio.credit(work.id, helper)
  is_allowed = work.submitted_at is none and project.students().has(helper)
  if is_allowed { project.credit_by_tutor(work.id, helper) }
  is_passed = project.work(work.id).team_id != work.team_id
  if is_done(reply, if is_passed { 200 } else { 204 }, is_allowed) {
    if is_passed { @note_announced(reply.body) }
  } else {
    expect reply.text_at("code")
      == if work.submitted_at is none { "no_such_student" } else { "submitted" }
  }
}

// A tied draft is the likelier choice, and so is a team with one of its makers. Some of the other
// teams have ended, or are in the other project.
fn Term.pass(edit self, edit project: Project) {
  drafts = project.works.filter(work => work.submitted_at is none)
  tied = drafts.filter(draft => project.teams_with_most(draft).size > 1)
  work = @pick(tied.repeat(3) + project.works)
  with_makers = work.maker_ids.filter_map(maker => project.team_id_of(maker))
  team_id = @pick(with_makers.repeat(6) + List.filled_by(8, id => id))
  reply = studio.pass_draft(work.id, team_id)
  if is_done(reply, 204, work.submitted_at is none and project.teams_with_most(work).has(team_id)) {
    project.work(work.id).team_id = team_id
  } else {
    expect reply.text_at("code") == if work.submitted_at is none { "not_most" } else { "submitted" }
  }
}

fn Term.submit(edit self, edit project: Project) {
  work = @pick_work(project)
  student = @pick_student(project, work)
  refused_with = project.status_refusing_maker(student, work)
  expect @class.submit(student, work.id, work.version).status() == (refused_with else 204)
  if refused_with is not none { return }
  project.work(work.id).submitted_at = tutor().get("/works/{work.id}").text_at("submitted_at")
}

fn Term.mark(edit self, edit project: Project) {
  (work, points) = (@pick_work(project, is_submitted: true), @dice.below(101))
  if is_done(studio.mark(work.id, points), 204, work.submitted_at is not none) {
    project.work(work.id).mark = points
  }
}

// Half of the time, the tutor names the critic.
fn Term.assign(edit self, edit project: Project) {
  work = @pick_work(project, is_submitted: true)
  named = @pick([some(@pick(@everyone())), none])
  reply = if named is some(student) { assign_to(student, work.id) } else { assign_anyone(work.id) }
  if named is none and reply.status() == 201 {
    @check_choice(project, work.id, reply.int_at("critic_id"))
  }

  critic = named else project.chosen_critic(work.id)
  is_allowed = work.submitted_at is not none
    and project.critics_of(work.id).size < 5
    and project.eligible_critics(work.id).any(student => student == critic)

  if is_done(reply, 201, is_allowed) and critic is some(critic_id) {
    project.critiques.push(Critique { id: reply.int_at("id"), work_id: work.id, critic_id })
  }
}

fn Term.write_critique(edit self, edit project: Project, text: Str) {
  edit critique = project.critiques[@dice.below(project.critiques.size)]
  reply = say(@class.by(critique.critic_id), "/critiques/{critique.id}", text)
  if @away.has(critique.critic_id) {
    expect studio.refusal(reply) == "403 has_left"
    return
  }

  if not is_done(reply, 201, not critique.is_written and not critique.is_on_hold) {
    expect reply.text_at("code") == if critique.is_written { "written" } else { "on_hold" }
    return
  }

  critique.is_written = true
  note = Note {
    text,
    writer_id: critique.critic_id,
    work_id: critique.work_id,
    critique_id: critique.id,
  }

  @tell(project.work(critique.work_id).maker_ids, note, reply)
}

fn Term.praise(edit self, path: Str, students: [Int], note: Note) {
  @tell(students, note, say(tutor(), path, note.text))
}

// ## Playing a step

pub fn Term.new(class: Class, seed: Int) -> Term {
  var term = Term { class, dice: random.new(seed), projects: [look(1), look(2)] }
  term.note_teams()
  term
}

fn Term.note_teams(edit self) {
  for project in @projects {
    for student in @everyone() {
      edit team_ids = @team_ids.get_or_insert((student, project.id), [])
      team_ids.push(project.team_id_of(student))
      team_ids.dedup()
    }
  }
}

// Every project is checked after each step, since a step in one mustn't disturb another.
pub fn Term.play(edit self, step: Step, label: Str) {
  before = copy @projects
  @announced.clear()
  match step {
    :enroll => @enroll(label)
    :leave => @leave()
    :come_back => @come_back()
    else => {
      at = @dice.below(@projects.size)
      var project = copy @projects[at]
      @play_in(edit project, step, label)
      @projects[at] = project
    }
  }

  @note_teams()
  for at, was in before {
    seen = look(was.id)
    check_rules(was, seen, @class, @away)
    for n, critique in was.critiques {
      critic = seen.critiques[n].critic_id
      if critic != critique.critic_id { @check_choice(seen, critique.work_id, critic) }
    }

    if step is :leave | :come_back | :pass { check_regrouping(was, seen) }
    if step is not :pass { @check_announced(was, seen) }
    if step is not (:credit | :tutor_credit) { check_credit_is_earned(was, seen) }
    expect seen == Project { ..@projects[at], departures: [] }
  }
}

fn Term.enroll(edit self, name: Str) {
  reply = studio.add_person(name)
  student = studio.sign_in(name, reply.int_at("id"))
  var repairs = Repairs {}
  for edit project in @projects {
    before = copy project
    project.seat(student.id, project.smallest_team())
    project.repair()
    repairs.note(before, project)
  }

  expect json.decode<Repairs>(reply.json_at("critiques")) == repairs
  @class.students.push(student)
}

fn Term.leave(edit self) {
  student = @pick(@everyone())
  reply = studio.leave(student)
  if not is_done(reply, 200, not @away.has(student) and @everyone().size - @away.size > 1) {
    return
  }

  @away.push(student)
  @settle_all(reply, project => project.unseat(student))
}

fn Term.come_back(edit self) {
  student = @pick(@away.repeat(2) + @everyone())
  reply = studio.come_back(student)
  if not is_done(reply, 200, @away.has(student)) { return }
  @away.retain(other => other != student)
  @settle_all(reply, project => project.seat(student, project.smallest_team()))
}

fn Term.settle_all(edit self, reply: Reply, reseat: fn(edit Project)) {
  expect reply.int_at("projects.size") == @projects.size
  for at in 0..@projects.size { @note_announced(reply.json_at("projects.{at}")) }
  for at, edit project in @projects {
    before = copy project
    reseat(edit project)
    project.settle(before)
    expect reply.int_at("projects.{at}.project_id") == project.id
    expect json.decode<Report>(reply.json_at("projects.{at}")) == model.report(before, project)
  }
}

fn Term.play_in(edit self, edit project: Project, step: Step, label: Str) {
  match step {
    :move => @move(edit project)
    :dissolve => @dissolve(edit project)
    :combine => @combine(edit project)
    :split => @split(edit project, label)
    :draft => @draft(edit project)
    :revise => @revise(edit project, label)
    :credit => @credit(edit project)
    :tutor_credit => @tutor_credit(edit project)
    :pass => @pass(edit project)
    :submit => @submit(edit project)
    :mark => @mark(edit project)
    :assign => @assign(edit project)
    :write_critique => @write_critique(edit project, label)
    :praise_team => {
      team = @pick(project.teams)
      @praise("/teams/{team.id}", team.student_ids, Note { text: label, team_id: team.id })
    }
    :praise_work => {
      work = @pick_work(project)
      @praise("/works/{work.id}", work.maker_ids, Note { text: label, work_id: work.id })
    }
    :praise_student => {
      student = @pick(@everyone())
      @praise("/students/{student}", [student], Note { text: label })
    }
    :enroll | :leave | :come_back => panic("it isn't in one project")
  }
}

data Stay is Json { team_id: Int, left_at: Text? }

// Each student is shown all that's theirs, and nothing else.
pub fn Term.check_students(self) {
  works = @projects.flat_map(project => project.works).sorted_by(work => work.id)
  for User { id, client } in @class.students {
    portfolio = client.get("/students/{id}/portfolio")
    expect json.decode<List<Note>>(portfolio.json_at("feedback.items")) == (@told.get(id) else [])
    expect json.decode<List<Work>>(portfolio.json_at("works.items"))
      == works.filter(work => work.maker_ids.has(id))

    stays = json.decode<List<Stay>>(portfolio.json_at("teams"))
    expect stays.map(stay => stay.team_id)
      == @projects.flat_map(project => @team_ids[(id, project.id)].filter_map(team => team))
    expect stays.filter(stay => stay.left_at is none).map(stay => stay.team_id)
      == @projects.filter_map(project => project.team_id_of(id))

    expect client.get("/me").json_at("has_left") == "{@away.has(id)}"
    for project in @projects {
      if @away.has(id) {
        expect studio.refusal(client.get("/projects/{project.id}/works")) == "403 has_left"
        continue
      }

      expect items<Work>(client.get("/projects/{project.id}/works")) == project.works_seen_by(id)
      expect items<Critique>(client.get("/projects/{project.id}/critiques"))
        == project.critiques.filter(critique => critique.critic_id == id)
    }
  }
}
