// Plays generated terms against the server, and checks the rules in NOTES.md after every step. It
// knows the server only by its replies.
import json { Json }
import server/scenarios { Reply }
import ./studio { Class, ann, assign_to, bo, cy, di, ed, flo, say, tutor, with_class }

with scenarios

type Student = Int where 2 <= it <= 7
type Pick = Int where 0 <= it < 6

// A team is named by one of its students, so that it always exists.
type Step =
  | move(Student, Student)
  | dissolve(Student)
  | combine(Student, Student)
  | split(Student)
  | draft_as_team(Student)
  | submit(Pick)
  | assign(Pick)
  | write_critique(Pick)
  | praise_team(Student)

type Steps = List<Step> where it.size <= 8

data Team is Json { id: Int, student_ids: List<Int> }
data Work is Json { id: Int, team_id: Int, maker_ids: List<Int>, submitted_at: Text?, mark: Int? }
data Critique is Json { id: Int, work_id: Int, critic_id: Int, is_written: Bool }
data Seen { teams: List<Team>, works: List<Work>, critiques: List<Critique> }

fn look() -> Seen {
  Seen {
    teams: json.decode<List<Team>>(tutor().get("/projects/1").json_at("teams")),
    works: json.decode<List<Work>>(tutor().get("/projects/1/works").json_at("items")),
    critiques: json.decode<List<Critique>>(tutor().get("/projects/1/critiques").json_at("items")),
  }
}

fn Seen.team_of(self, student: Int) -> Team {
  @teams.first_where(team => team.student_ids.has(student)) else panic("{student} has no team")
}

fn Seen.work(self, id: Int) -> Work {
  @works.first_where(work => work.id == id) else panic("it's gone")
}

fn Seen.is_outsider(self, student: Int, work_id: Int) -> Bool {
  not @work(work_id).maker_ids.any(maker => @team_of(student).student_ids.has(maker))
}

fn Seen.makers_on(self, team_id: Int, work: Work) -> Int {
  work.maker_ids.count(maker => @team_of(maker).id == team_id)
}

const everyone = [ann, bo, cy, di, ed, flo]

fn check_rules(before: Seen, after: Seen) {
  expect after.teams.flat_map(team => team.student_ids).sorted() == everyone

  for work in before.works {
    now = after.work(work.id)
    if work.submitted_at is not none { expect now == work }
    expect now.maker_ids == work.maker_ids
  }

  for draft in after.works.filter(work => work.submitted_at is none) {
    held = after.makers_on(draft.team_id, draft)
    for team in after.teams { expect after.makers_on(team.id, draft) <= held }
  }

  for at, was in before.critiques {
    now = after.critiques[at]
    expect now.id == was.id and now.work_id == was.work_id
    if was.is_written or after.is_outsider(was.critic_id, was.work_id) {
      expect now.critic_id == was.critic_id
    }
  }

  for critique in after.critiques {
    expect not after.work(critique.work_id).maker_ids.has(critique.critic_id)
    if critique.is_written or after.is_outsider(critique.critic_id, critique.work_id) { continue }
    for student in everyone.filter(student => after.is_outsider(student, critique.work_id)) {
      expect after.critiques.any(
        other => other.work_id == critique.work_id and other.critic_id == student
      )
    }
  }
}

// What each student should have been told.
type Told = Map<Int, List<Text>>

fn tell(edit told: Told, students: [Int], text: Str) {
  for student in students { told.get_or_insert(student, []).push(text) }
}

fn expect_done_if(is_allowed: Bool, reply: Reply) {
  if is_allowed { expect 200 <= reply.status() <= 204 } else { expect reply.status() == 409 }
}

fn play(class: Class, step: Step, label: Str, seen: Seen, edit told: Told) {
  match step {
    :move(student, to) => expect_done_if(true, studio.move_student(student, seen.team_of(to).id))
    :dissolve(student) =>
      expect_done_if(seen.teams.size > 1, studio.dissolve_team(seen.team_of(student).id))
    :combine(one, other) => {
      (team, into) = (seen.team_of(one).id, seen.team_of(other).id)
      expect_done_if(team != into, studio.combine_teams(team, into))
    }
    :split(student) => {
      team = seen.team_of(student)
      expect_done_if(team.student_ids.size > 1, studio.split_team(team.id, [student], label))
    }
    :draft_as_team(student) => _ = class.draft(seen.team_of(student).student_ids)
    :submit(pick) => {
      work = seen.works[pick % seen.works.size]
      holder = work.maker_ids.first_where(maker => seen.team_of(maker).id == work.team_id)
      expect_done_if(
        work.submitted_at is none,
        class.submit(holder else work.maker_ids[0], work.id),
      )
    }
    :assign(pick) => {
      work = seen.works[pick % seen.works.size]
      critics = seen.critiques.filter(it => it.work_id == work.id).map(it => it.critic_id)
      has_critic =
        everyone.any(student => seen.is_outsider(student, work.id) and not critics.has(student))
      reply = tutor().post("/works/{work.id}/critiques", "\{}")
      expect_done_if(work.submitted_at is not none and has_critic, reply)
    }
    :write_critique(pick) => {
      critique = seen.critiques[pick % seen.critiques.size]
      reply = say(class.by(critique.critic_id), "/critiques/{critique.id}", label)
      expect_done_if(not critique.is_written, reply)
      if not critique.is_written {
        tell(edit told, seen.work(critique.work_id).maker_ids, label)
      }
    }
    :praise_team(student) => {
      team = seen.team_of(student)
      expect_done_if(true, say(tutor(), "/teams/{team.id}", label))
      tell(edit told, team.student_ids, label)
    }
  }
}

// By midterm there are marks, critiques and drafts for a regrouping to disturb.
fn reach_midterm(class: Class) {
  (first, second) = (class.sketch([ann, bo]), class.sketch([ed]))
  _ = (studio.mark(first, 70), assign_to(cy, first), assign_to(ed, first), assign_to(ann, second))
  _ = (class.draft([ann, bo]), class.draft([cy]))
}

test "the rules hold through any term" (steps: Steps) {
  set_time_limit(5m)
  with_class(class => {
    reach_midterm(class)
    var seen = look(), told: Told = Map()
    for at, step in steps {
      play(class, step, "step {at}", seen, edit told)
      after = look()
      check_rules(seen, after)
      seen = after
    }

    for student in everyone {
      expect class.heard(student) == (told.get(student) else [])
      works = class.by(student).get("/students/{student}/portfolio").json_at("works.items")
      expect json.decode<List<Work>>(works)
        == seen.works.filter(work => work.maker_ids.has(student))
    }
  })
}

test "a regrouping is done whole and once, whatever fails" {
  set_time_limit(5m)
  with_class(class => {
    reach_midterm(class)
    before = look()
    retrying = tutor().with_header("idempotency-key", "k")
    _ = simulate(() => retrying.post("/projects/1/dissolve", `{"team_id":1}`))
    check_rules(before, look())

    expect retrying.post("/projects/1/dissolve", `{"team_id":1}`).int_at("moved_students.size") == 2
    check_rules(before, look())
    expect studio.teams() == [[ann, cy, di], [bo, ed, flo]]
    expect tutor().get("/students/{ann}/portfolio").int_at("teams.size") == 2
  })
}
