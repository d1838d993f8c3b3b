import ./ids { PersonId, TeamId }
import ./seating { Seats }

// Students count from 0, and each is on the team at their place in the list.
pub fn seated(teams: [Int]) -> Seats {
  Map.of_pairs(List.filled_by(teams.size, at => (PersonId(at), TeamId(teams[at]))))
}
