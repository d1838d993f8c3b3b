// Who may critique a submitted work, and who is chosen to.
import sql { Row }
import ./ids { CritiqueId, PersonId, TeamId }
import ./seating { Seats }

pub data Critique is Row { id: CritiqueId, critic_id: PersonId, is_written: Bool }
pub data Submission { team_id: TeamId, author_ids: List<PersonId>, critiques: List<Critique> }

// Students, each with a team that they're on or have ever been on.
pub type Stays = Set<(PersonId, TeamId)>

// How many of a project's critiques each student has, written or not.
pub type Loads = Map<PersonId, Int>

// An assignment is valid while its critic is an outsider to the work.
pub spec fn is_outsider(student: PersonId, author_ids: [PersonId], seats: Seats) -> Bool {
  seats.has(student) and every author in author_ids { seats.get(author) != seats.get(student) }
}

pub spec fn can_take_on(student: PersonId, work: Submission, seats: Seats) -> Bool {
  is_outsider(student, work.author_ids, seats)
    and every critique in work.critiques { critique.critic_id != student }
}

// The students who could be given another critique of this work.
pub fn Submission.candidates(self, seats: Seats) -> List<PersonId> {
  claim every student: PersonId { result.has(student) == can_take_on(student, self, seats) }

  // Nobody is offered work that they helped make.
  claim every student in result { not @author_ids.has(student) }

  home_teams = teams_of(@author_ids, seats)
  seats.keys().filter(student => {
    not home_teams.has(seats[student]) and @critiques.all(critique => critique.critic_id != student)
  })
}

spec fn can_stay(critique: Critique, author_ids: [PersonId], seats: Seats) -> Bool {
  critique.is_written or is_outsider(critique.critic_id, author_ids, seats)
}

// Whether the critique is on hold. critiques.as_assignments has the same rule in SQL, for showing
// it. This one is for a repair, which asks about critics that it hasn't saved yet, and can be
// proved.
pub fn Submission.needs_new_critic(self, critique: Critique, seats: Seats) -> Bool {
  claim result == not can_stay(critique, @author_ids, seats)

  if critique.is_written { return false }
  team = seats.get(critique.critic_id) else return true
  @author_ids.any(author => seats.get(author) == team)
}

// Nothing but its critic has changed, and only if that had to, and then to an outsider.
spec fn is_mended(was: Critique, now: Critique, author_ids: [PersonId], seats: Seats) -> Bool {
  if can_stay(was, author_ids, seats) { return now == was }
  now.id == was.id
    and not now.is_written
    and (now.critic_id == was.critic_id or is_outsider(now.critic_id, author_ids, seats))
}

spec fn has_distinct_critics(critiques: [Critique]) -> Bool {
  every i in 0..critiques.size {
    every j in 0..i { critiques[i].critic_id != critiques[j].critic_id }
  }
}

// Gives each critique that's no longer valid to a student who can take it on.
pub fn Submission.repair(edit self, seats: Seats, stays: Stays, edit loads: Loads) {
  claim @team_id == old @team_id and @author_ids == old @author_ids
  claim @critiques.size == (old @critiques).size
  claim every at, was in old @critiques { is_mended(was, @critiques[at], @author_ids, seats) }

  // An invalid one is only left if nobody can take it on.
  claim every critique in @critiques {
    can_stay(critique, @author_ids, seats)
      or every student: PersonId { not can_take_on(student, self, seats) }
  }

  // Nobody is given work that they helped make, or the same work twice.
  claim every at, was in old @critiques {
    @critiques[at] == was or not @author_ids.has(@critiques[at].critic_id)
  }

  claim if has_distinct_critics(old @critiques) { has_distinct_critics(@critiques) }

  // It's only given to someone who has been on the work's team if nobody else is left to take it.
  claim every at, was in old @critiques {
    @critiques[at] == was or is_fair_choice(@critiques[at].critic_id, self, seats, stays)
  }

  for at in 0..@critiques.size {
    if not @needs_new_critic(@critiques[at], seats) { continue }
    critic_id = @choose_critic(seats, stays, loads) else return
    loads.get_or_insert(@critiques[at].critic_id, 0) -= 1
    loads.increment(critic_id)
    @critiques[at].critic_id = critic_id
  }
}

fn teams_of(students: [PersonId], seats: Seats) -> Set<TeamId> {
  claim every team: TeamId {
    result.has(team) == any student in students { seats.get(student) == team }
  }

  Set.of(students.filter_map(student => seats.get(student)))
}

// They've never been on the team that submitted the work, or else everyone who could take it on
// has.
spec fn is_fair_choice(critic: PersonId, work: Submission, seats: Seats, stays: Stays) -> Bool {
  not stays.has((critic, work.team_id)) or every student: PersonId {
    if can_take_on(student, work, seats) { stays.has((student, work.team_id)) }
  }
}

// Anyone who has been on the work's team may have helped with it, so they come last. Within each
// group it's the least busy, and a tie goes to the first.
pub fn Submission.choose_critic(self, seats: Seats, stays: Stays, loads: Loads) -> PersonId? {
  claim (result is none) == every student: PersonId { not can_take_on(student, self, seats) }
  claim if result is some(chosen) {
    can_take_on(chosen, self, seats) and is_fair_choice(chosen, self, seats, stays)
  }

  claim if result is some(chosen) {
    every other: PersonId {
      if can_take_on(other, self, seats)
          and stays.has((other, @team_id)) == stays.has((chosen, @team_id)) {
        (loads.get(chosen) else 0) <= (loads.get(other) else 0)
      }
    }
  }

  @candidates(seats).min_by(student => (stays.has((student, @team_id)), loads.get(student) else 0))
}
