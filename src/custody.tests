import ./seating { seated }

// The lists have the teams of the draft's makers. Any past the end of a list aren't in the class.
fn passed(held_by: Int?, before: [Int], after: [Int]) -> Int? {
  maker_ids = List.filled_by(max(before.size, after.size), at => PersonId(at))
  draft = Draft { id: WorkId(1), team_id: held_by.map(team => TeamId(team)), maker_ids }
  next_team(draft, seated(before), seated(after)).map(team => Int(team))
}

test "a draft goes to the team with the most makers, even if that's under half" {
  expect passed(1, [1, 1, 1], [1, 2, 2]) == 2
  expect passed(1, [1, 1, 1, 1, 1], [2, 3, 5, 4, 5]) == 5
  expect passed(1, [1, 1, 2, 3], [1, 1, 3, 3]) == 1
}

test "a tie keeps it in place, or else follows its last team, or else goes to the oldest" {
  expect passed(2, [2, 2], [1, 2]) == 2
  expect passed(2, [1, 2], [1, 3]) == 3
  expect passed(1, [1, 1], [3, 2]) == 2
}

test "only makers who are in the class count, and with none of them it's shelved" {
  expect passed(1, [2, 1, 1, 1], [2]) == 2
  expect passed(1, [3, 2, 1], [3, 2]) == 2
  expect passed(1, [1], []) is none
  expect passed(none, [], []) is none
  expect passed(none, [], [3]) == 3
  expect passed(2, [2], [2, 1]) == 2
}
