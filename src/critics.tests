import ./seating { seated }

// Student 0 is the author, and `former` were once on team 1 with them. Returns the critics after a
// repair.
fn repaired(
  teams: [Int],
  critics: [Int],
  written: [Int] = [],
  busy: [Int] = [],
  former: [Int] = [],
) -> List<Int> {
  critiques = critics.map(critic => {
    Critique {
      id: CritiqueId(critic),
      critic_id: PersonId(critic),
      is_written: written.has(critic),
    }
  })

  var work = Submission { team_id: TeamId(1), author_ids: [PersonId(0)], critiques }
  var loads: Loads = Map.of(critics + busy, student => (PersonId(student), 1))
  stays: Stays = Set.of(former.map(student => (PersonId(student), TeamId(1))))
  work.repair(seated(teams), stays, edit loads)
  work.critiques.map(critique => Int(critique.critic_id))
}

test "an author's new teammate is replaced by the least busy outsider" {
  expect repaired([1, 1, 2, 2, 2], [1, 2]) == [3, 2]
  expect repaired([1, 1, 2, 2, 2], [1, 2], busy: [3]) == [4, 2]
  expect repaired([1, 1, 1, 2, 2], [1, 2]) == [3, 4]
}

test "a former teammate only takes over once nobody else can, and keeps a valid critique" {
  expect repaired([1, 1, 2, 2], [1], busy: [3], former: [2]) == [3]
  expect repaired([1, 1, 1, 2, 2], [1, 2], former: [3]) == [4, 3]
  expect repaired([1, 1, 2, 2], [1], busy: [2], former: [2, 3]) == [3]
  expect repaired([1, 2, 2], [1], former: [1]) == [1]
}

test "a written critique stays with whoever wrote it" {
  expect repaired([1, 1, 2], [1], written: [1]) == [1]
}

test "a critique that nobody can take over isn't dropped, or given to its author" {
  expect repaired([1, 1], [1]) == [1]
  expect repaired([1, 1, 1, 2], [1, 2]) == [3, 2]
}
