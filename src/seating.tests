// Students count from 0, and each is on the team at their place in the list.
pub fn seated(teams: [Int]) -> Seats {
  Map.of_pairs(List.filled_by(teams.size, at => (PersonId(at), TeamId(teams[at]))))
}

fn after(teams: [Int], change: Change) -> List<Int> {
  reseat(seated(teams), change).values().map(team => Int(team))
}

fn to(student: Int, team: Int) -> Move {
  Move { student_id: PersonId(student), team_id: TeamId(team) }
}

fn dissolving(team: Int, take moves: List<Move> = []) -> Change {
  :dissolve(Dissolve { team_id: TeamId(team), moves })
}

fn combining(team: Int, into: Int) -> Change {
  :combine(Combine { team_id: TeamId(team), into_team_id: TeamId(into) })
}

fn splitting(team: Int, students: [Int]) -> Change {
  student_ids = students.map(student => PersonId(student))
  :split(Split { team_id: TeamId(team), student_ids, new_team_id: TeamId(9) })
}

test "a student moves to a team that has somebody on it" {
  expect after([1, 1, 2], :move(to(0, 2))) == [2, 1, 2]
  expect after([1, 1, 2], :move(to(2, 2))) == [1, 1, 2]
  expect after([1, 1, 2], :move(to(0, 3))) fails :no_such_team
  expect after([1, 1, 2], :move(to(3, 1))) fails :no_such_student
}

test "a dissolved team's members go where they're sent, and the rest even out the teams" {
  expect after([1, 1, 1, 3, 2], dissolving(1)) == [2, 3, 2, 3, 2]
  expect after([1, 1, 1, 3, 2], dissolving(1, [to(2, 2), to(1, 2)])) == [3, 2, 2, 3, 2]
  expect after([1, 1], dissolving(1)) fails :last_team
  expect after([1, 2], dissolving(3)) fails :no_such_team
  expect after([1, 2], dissolving(1, [to(0, 3)])) fails :no_such_team
  expect after([1, 2], dissolving(1, [to(0, 1)])) fails :same_team
  expect after([1, 2, 3], dissolving(1, [to(1, 3)])) fails :not_on_team
  expect after([1, 2, 3], dissolving(1, [to(0, 2), to(0, 3)])) fails :named_twice
}

test "two different teams combine" {
  expect after([1, 2, 3, 1], combining(1, 3)) == [3, 2, 3, 3]
  expect after([1, 2], combining(1, 1)) fails :same_team
  expect after([1, 2], combining(1, 3)) fails :no_such_team
  expect after([1, 2], combining(3, 1)) fails :no_such_team
}

test "a split takes some of a team, and not all" {
  expect after([1, 1, 1, 2], splitting(1, [2, 0])) == [9, 1, 9, 2]
  expect after([1, 1, 2], splitting(1, [])) fails :not_a_split
  expect after([1, 1, 2], splitting(1, [0, 1])) fails :not_a_split
  expect after([1, 1, 2], splitting(1, [2])) fails :not_on_team
  expect after([1, 1, 1], splitting(1, [0, 0])) fails :named_twice
  expect after([1, 1, 2], splitting(3, [0])) fails :no_such_team
}
