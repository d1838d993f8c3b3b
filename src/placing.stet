// Saves which team holds a draft. The service places it whenever its makers or their seats change,
// and a tutor may then pass it to another team that ties. custody.stet has the rule for each.
import error
import json { Json }
import sql { Everyone, Writable }
import server/db { Tx }
import ./access { Works }
import ./callers { Tutor }
import ./custody { Draft }
import ./ids { ProjectId, TeamId, WorkId }
import ./seating { Seats }

// ## The service's placing

// A draft that the service has placed with another team, or put on the shelf or taken off it.
pub data PassedDraft { work_id: WorkId, from_team_id: TeamId?, to_team_id: TeamId? }
pub PassedDraft is Json { writes_null = true }

// For all of a project's drafts.
pub fn place_after_reseating(
  tutor: Tutor,
  edit tx: Tx,
  id: ProjectId,
  before: Seats,
  after: Seats,
) -> List<PassedDraft> {
  place_each(edit tx, access.drafts_to_pass(tutor).where("project_id = {id}"), before, after)
}

// For a draft that has gained a maker, who may be on another team.
pub fn place_after_credit(
  tutor: Tutor,
  edit tx: Tx,
  id: WorkId,
  seats: Seats,
) -> List<PassedDraft> {
  place_each(edit tx, access.drafts_to_pass(tutor).where("id = {id}"), seats, seats)
}

fn place_each(
  edit tx: Tx,
  rows: Writable<Works, Everyone>,
  before: Seats,
  after: Seats,
) -> List<PassedDraft> {
  drafts = tx.all<Draft>("""
    select id, team_id,
      array(select student_id from {access.makers()} where work_id = work.id) as maker_ids
    from {rows} order by id
    """)

  var passed = List<PassedDraft>()
  for draft in drafts {
    to_team_id = custody.next_team(draft, before, after)
    if to_team_id == draft.team_id { continue }
    tx.must_change("update {rows} set team_id = {to_team_id} where id = {draft.id}")
    passed.push(PassedDraft { work_id: draft.id, from_team_id: draft.team_id, to_team_id })
  }

  passed
}

// ## A tutor's choice

// Fails unless that's one of the teams that have the most of the draft's makers.
pub fn pass_to_chosen_team(tutor: Tutor, edit tx: Tx, draft: Draft, team_id: TeamId, seats: Seats) {
  if not custody.has_most(team_id, draft.maker_ids, seats) {
    fail error.conflict("that team doesn't have the most of its contributors", code: "not_most")
  }

  if team_id == draft.team_id { return }
  tx.must_change(
    "update {access.drafts_to_pass(tutor)} set team_id = {team_id} where id = {draft.id}"
  )
}
