// NOTES.md's rules, as checks of a project before and after a step. These don't ask the model what
// should have happened, in case it shares a mistake with the server.
import json { Json }
import server/scenarios { Reply }
import ./model { Critique, Project, Team, Work }
import ./studio { Class, tutor }

// The project as the server shows it to a tutor.
pub fn look(id: Int) -> Project {
  Project {
    id,
    teams: json.decode<List<Team>>(tutor().get("/projects/{id}").json_at("teams")),
    works: items<Work>(tutor().get("/projects/{id}/works")),
    critiques: items<Critique>(tutor().get("/projects/{id}/critiques")),
  }
}

pub fn items<T: Json + Owned>(page: Reply) -> List<T> {
  json.decode<List<T>>(page.json_at("items"))
}

// `away` has the students who have left.
pub fn check_rules(before: Project, after: Project, class: Class, away: [Int] = []) {
  expect after.students()
    == class.students.map(student => student.id).filter(id => not away.has(id))

  for work in before.works {
    now = after.work(work.id)
    if work.submitted_at is not none { expect now == Work { ..work, mark: now.mark } }
    expect work.maker_ids.all(maker => now.maker_ids.has(maker))
  }

  for draft in after.works.filter(work => work.submitted_at is none) {
    expect (draft.team_id is none) == draft.maker_ids.all(maker => away.has(maker))
    held = after.count_on(draft.team_id, draft.maker_ids)
    for team in after.teams { expect after.count_on(team.id, draft.maker_ids) <= held }
  }

  for at, was in before.critiques {
    now = after.critiques[at]
    expect now.id == was.id and now.work_id == was.work_id
    if not after.is_invalid(was) { expect now.critic_id == was.critic_id }
    if now.is_written and not was.is_written {
      expect after.is_outsider(now.critic_id, now.work_id)
    }
  }

  for at, critique in after.critiques {
    if away.has(critique.critic_id) {
      expect before.critiques.get(at)?.critic_id == critique.critic_id
    }

    // After any step, a critique is only on hold if nobody could take it over.
    if after.is_invalid(critique) { expect after.eligible_critics(critique.work_id).is_empty() }
    expect not after.work(critique.work_id).maker_ids.has(critique.critic_id)
    expect critique.is_on_hold == after.is_invalid(critique)
  }
}

// Unless a maker or a tutor credits them, nobody gains credit for a work that's just as it was.
pub fn check_credit_is_earned(before: Project, after: Project) {
  for work in before.works {
    now = after.work(work.id)
    if (now.title, now.body) == (work.title, work.body) { expect now.maker_ids == work.maker_ids }
  }
}

// This holds as well, of a project that has just been regrouped, left or returned to, or has had a
// draft passed.
pub fn check_regrouping(before: Project, after: Project) {
  for work in before.works {
    now = after.work(work.id)
    expect now == Work { ..work, team_id: now.team_id }
  }
}
