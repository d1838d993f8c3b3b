// Who may critique a submitted work, and who is chosen to.
import sql { Row }
import ./ids { CritiqueId, PersonId, TeamId }
import ./seating { Seats }

pub data Critique is Row { id: CritiqueId, critic_id: PersonId, is_written: Bool }
pub data Submission { author_ids: List<PersonId>, critiques: List<Critique> }

// How many of a project's critiques each student has, written or not.
pub type Loads = Map<PersonId, Int>

// An assignment is valid while its critic is an outsider to the work.
pub spec fn is_outsider(student: PersonId, author_ids: [PersonId], seats: Seats) -> Bool {
  seats.has(student) and every author in author_ids { seats.get(author) != seats.get(student) }
}

pub spec fn can_take_on(student: PersonId, work: Submission, seats: Seats) -> Bool {
  is_outsider(student, work.author_ids, seats)
    and every critique in work.critiques { critique.critic_id != student }
}

// The students who could be given another critique of this work.
pub fn Submission.candidates(self, seats: Seats) -> List<PersonId> {
  claim every student: PersonId { result.has(student) == can_take_on(student, self, seats) }

  // Nobody is offered work that they helped make.
  claim every student in result { not @author_ids.has(student) }

  home_teams = teams_of(@author_ids, seats)
  seats.keys().filter(student => {
    not home_teams.has(seats[student]) and @critiques.all(critique => critique.critic_id != student)
  })
}

fn teams_of(students: [PersonId], seats: Seats) -> Set<TeamId> {
  claim every team: TeamId {
    result.has(team) == any student in students { seats.get(student) == team }
  }

  Set.of(students.filter_map(student => seats.get(student)))
}

// A tie goes to the first.
pub fn least_busy(students: [PersonId], loads: Loads) -> PersonId? {
  claim (result is none) == students.is_empty()
  claim if result is some(chosen) {
    students.has(chosen)
      and every other in students { (loads.get(chosen) else 0) <= (loads.get(other) else 0) }
  }

  students.min_by(student => loads.get(student) else 0)
}
