// Plays generated terms against the server, which it knows only by its replies. term_steps.tests
// has the steps, and what's checked after each.
import server/scenarios
import ./model { Project, Work }
import ./studio { Class, ann, assign_to, bo, cy, di, ed, flo, with_class }
import ./term_steps { Step, Term }

with scenarios

// By midterm there are marks, critiques and drafts for a regrouping to disturb.
pub fn reach_midterm(class: Class) {
  (first, second) = (class.sketch([ann, bo]), class.sketch([ed]))
  _ = (studio.mark(first, 70), assign_to(cy, first), assign_to(ed, first), assign_to(ann, second))
  _ = (class.draft([ann, bo]), class.draft([cy]))
}

// Its teams cut across the first project's.
fn add_second_project(class: Class) {
  project = studio.start_project([[ann, cy, ed], [bo, di], [flo]]).int_at("id")
  _ = (assign_to(bo, class.sketch([ann, cy], project)), class.draft([ann, cy, ed], project))
}

// Plays a term from midterm, and then checks what each student is shown.
fn with_term(seed: Int, play: fn(edit Term)) {
  with_class(class => {
    reach_midterm(class)
    add_second_project(class)
    var term = Term(class, seed)
    play(edit term)
    term.check_students()
  })
}

type Steps = List<Step> where it.size <= 24

test "the rules hold through any term" (steps: Steps, seed: Int) {
  set_time_limit(5m)
  with_term(seed, term => {
    for at, step in steps { term.play(step, "step {at}") }
  })
}

// ## Rare events

type Theme = regroupings | absences | credits | passes

// What a short term seldom reaches. Each long term has to reach all of those that have its theme.
table RareEvent                      | theme: Theme | at_least: Int {
  draft_passed_in_a_tie              | :regroupings | 1
  passed_draft_gained_maker          | :regroupings | 1
  draft_gained_maker_after_feedback  | :regroupings | 1
  critique_left_unrepaired           | :regroupings | 1
  critique_repaired_later            | :regroupings | 1
  critique_passed_to_late_student    | :regroupings | 1
  critique_repaired_at_joining       | :regroupings | 1
  draft_shelved                      | :absences    | 1
  draft_taken_off_the_shelf          | :absences    | 1
  draft_passed_at_leaving            | :absences    | 1
  draft_passed_at_return             | :absences    | 1
  critique_left_with_leaver          | :absences    | 1
  critique_kept_at_return            | :absences    | 1
  critique_passed_at_leaving         | :absences    | 1
  critique_passed_at_return          | :absences    | 1
  credited_draft_stayed_ahead        | :credits     | 1
  credited_draft_stayed_in_a_tie     | :credits     | 1
  credited_draft_passed              | :credits     | 1
  credited_draft_taken_off_the_shelf | :credits     | 1
  tie_settled                        | :passes      | 3
}

// `passed` has the drafts that have changed teams so far.
fn regrouping_events(
  term: Term,
  before: Project,
  after: Project,
  edit passed: Set<Int>,
) -> List<RareEvent> {
  var events = List<RareEvent>()
  for was in before.works {
    now = after.work(was.id)
    if now.team_id != was.team_id {
      passed.add(was.id)
      held = after.count_on(now.team_id, now.maker_ids)
      if after.teams.count(team => after.count_on(team.id, now.maker_ids) == held) > 1 {
        events.push(:draft_passed_in_a_tie)
      }
    }

    if now.maker_ids == was.maker_ids { continue }
    if passed.has(was.id) { events.push(:passed_draft_gained_maker) }
    if term.told.any((_, notes) => notes.any(note => note.work_id == was.id)) {
      events.push(:draft_gained_maker_after_feedback)
    }
  }

  for at, was in before.critiques {
    now = after.critiques[at]
    if after.is_invalid(now) { events.push(:critique_left_unrepaired) }
    if now.critic_id == was.critic_id { continue }
    if before.is_invalid(was) { events.push(:critique_repaired_later) }
    if after.students() != before.students() { events.push(:critique_repaired_at_joining) }
    if now.critic_id > flo { events.push(:critique_passed_to_late_student) }
  }

  events
}

fn absence_events(before: Project, after: Project) -> List<RareEvent> {
  is_leaving = after.students().size < before.students().size
  var events = List<RareEvent>()
  for was in before.works {
    now = after.work(was.id)
    if now.team_id == was.team_id { continue }
    events.push(match (was.team_id, now.team_id) {
      (_, none) => :draft_shelved
      (none, _) => :draft_taken_off_the_shelf
      else => if is_leaving { :draft_passed_at_leaving } else { :draft_passed_at_return }
    })
  }

  for at, was in before.critiques {
    now = after.critiques[at]
    if now.critic_id != was.critic_id {
      events.push(if is_leaving { :critique_passed_at_leaving } else { :critique_passed_at_return })
    } else if now.is_on_hold and not after.students().has(now.critic_id) {
      events.push(:critique_left_with_leaver)
    } else if was.is_on_hold and not now.is_on_hold and not before.students().has(now.critic_id) {
      events.push(:critique_kept_at_return)
    }
  }

  events
}

// What became of the draft, if a tutor has credited someone from another team on it.
fn credit_event(was: Work, after: Project) -> RareEvent? {
  now = after.work(was.id)
  team_id = after.team_of(try now.maker_ids.first_where(maker => not was.maker_ids.has(maker))).id
  if team_id == was.team_id { return none }
  if was.team_id is none { return :credited_draft_taken_off_the_shelf }
  if now.team_id != was.team_id { return :credited_draft_passed }
  is_tie = after.count_on(team_id, now.maker_ids) == after.count_on(now.team_id, now.maker_ids)
  if is_tie { :credited_draft_stayed_in_a_tie } else { :credited_draft_stayed_ahead }
}

// ## Long terms
// Each has one theme, and says why it leaves out any step. The term of passes, and the short terms
// above, mix every step.
//
// The seeds were chosen because they reach every event with just these steps. So if a step is added
// or changed, and an event is then missed, choose other seeds.

// A step that's listed more than once is that much likelier.
fn play_long_term(theme: Theme, steps: [Step], seed: Int) {
  var reached = List<RareEvent>(), passed = Set<Int>()
  with_term(seed, term => {
    for at in 0..200 {
      (before, step) = (copy term.projects, term.pick(steps))
      term.play(step, "step {at}")
      for n, was in before {
        now = term.projects[n]
        match step {
          :leave | :come_back => reached += absence_events(was, now)
          :tutor_credit => reached += was.works.filter_map(work => credit_event(work, now))
          :pass => if now != was { reached.push(:tie_settled) }
          else => reached += regrouping_events(term, was, now, edit passed)
        }
      }
    }
  })

  wanted = RareEvent.all.filter(event => event.theme == theme)
  expect wanted.filter(event => reached.count(other => other == event) < event.at_least) == []
}

fn every_step_but(left_out: [Step]) -> List<Step> {
  Step.all.filter(step => not left_out.has(step))
}

// Nobody leaves, and tutors don't credit or pass, so only regroupings move the drafts, and only
// students add to their makers.
test "the rules hold through a long term in which nobody leaves, which has every rare event" {
  set_time_limit(5m)
  steps = every_step_but([:leave, :come_back, :tutor_credit, :pass])
  play_long_term(:regroupings, steps, seed: each(2, 18, 24))
}

// Nobody joins, so that the class stays small enough to run short of critics. Tutors don't credit,
// since a draft with more makers is seldom shelved, or pass, since few drafts are then tied. Even
// so, few seeds reach every event.
test "the rules hold through a long term of leavings and returns, which has every rare event of those" {
  set_time_limit(5m)
  steps = every_step_but([:enroll, :tutor_credit, :pass]) + [Step.leave, Step.come_back]
  play_long_term(:absences, steps, seed: each(33, 115))
}

// Tutors don't pass, so each credit meets a draft where the service put it.
test "the rules hold through a long term of tutors' credits, which has every rare event of those" {
  set_time_limit(5m)
  steps = List.filled(5, Step.tutor_credit)
    + every_step_but([:pass])
    + [Step.split, Step.split, Step.draft, Step.leave]
  play_long_term(:credits, steps, seed: each(0, 1, 3))
}

// Credits and regroupings make the ties.
test "the rules hold through a long term of passes, in which tutors settle several ties" {
  set_time_limit(5m)
  steps = [Step.pass, Step.tutor_credit].repeat(8)
    + [Step.draft, Step.split, Step.move].repeat(3)
    + Step.all
  play_long_term(:passes, steps, seed: each(2, 3, 5))
}
