// Which team holds a draft after the seats have changed, and which may be given it.
import sql { Row }
import ./ids { PersonId, TeamId, WorkId }
import ./seating { Seats }

// A draft with no team is shelved.
pub data Draft is Row { id: WorkId, team_id: TeamId?, maker_ids: List<PersonId> }

spec fn headcount(students: [PersonId], team: TeamId, seats: Seats) -> Int {
  students.count(student => seats.get(student) == team)
}

// In a tie it stays where it is. If it can't, it follows the most makers from its last team, as
// when that team is combined into another. Failing that, it goes to the oldest team.
pub fn next_team(draft: Draft, before: Seats, after: Seats) -> TeamId? {
  claim never panics

  // It's shelved exactly when none of its makers is in the class.
  claim (result is none) == every maker in draft.maker_ids { not after.has(maker) }

  // No team has more of its makers.
  claim if result is some(chosen) {
    every team: TeamId {
      headcount(draft.maker_ids, team, after) <= headcount(draft.maker_ids, chosen, after)
    }
  }

  // It only leaves its team for another if that has more of them.
  claim if result is some(chosen) and draft.team_id is some(held_by) and chosen != held_by {
    headcount(draft.maker_ids, chosen, after) > headcount(draft.maker_ids, held_by, after)
  }

  // It's never stranded on a team where none of its makers can finish it.
  claim result is none or any maker in draft.maker_ids { after.get(maker) == result }

  makers = tally(draft.maker_ids, after)
  holders = tally(draft.maker_ids.filter(maker => before.get(maker) == draft.team_id), after)

  // If a maker has a seat, there's a team to choose.
  prove every maker in draft.maker_ids {
    if after.get(maker) is some(team) {
      headcount(draft.maker_ids, team, after) > 0 and makers.has(team)
    }
  }

  makers.keys()
    .min_by(team => (-makers[team], team != draft.team_id, -(holders.get(team) else 0), team))
}

// Whether a tutor may pass a draft by these makers to this team.
pub fn has_most(team: TeamId, maker_ids: [PersonId], seats: Seats) -> Bool {
  claim result
    == (headcount(maker_ids, team, seats) > 0 and every other: TeamId {
      headcount(maker_ids, other, seats) <= headcount(maker_ids, team, seats)
    })

  // It's never stranded on a team where none of its makers can finish it.
  claim if result {
    any maker in maker_ids { seats.get(maker) == team }
  }

  makers = tally(maker_ids, seats)
  count = makers.get(team) else return false
  makers.all((_, other) => other <= count)
}

// The next placement doesn't undo a tutor's choice unless another team has come to have more.
pub proof fn a_pass_lasts(draft: Draft, team: TeamId, before: Seats, after: Seats) {
  require draft.team_id == team and has_most(team, draft.maker_ids, after)
  claim next_team(draft, before, after) == team
}

// How many of these students are on each team.
fn tally(students: [PersonId], seats: Seats) -> Map<TeamId, Int> {
  claim every team: TeamId {
    (result.get(team) else 0) == headcount(students, team, seats)
  }

  claim every _, count in result { count > 0 }

  var counts = Map<TeamId, Int>()
  for student in students {
    if seats.get(student) is some(team) { counts.increment(team) }
  }

  counts
}
