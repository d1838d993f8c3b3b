// Who is on which of a project's teams.
import ./ids { PersonId, TeamId }

// Each student's team. A team lasts for as long as somebody is on it.
pub type Seats = Map<PersonId, TeamId>
