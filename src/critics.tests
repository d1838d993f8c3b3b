import ./seats { seated }

// Student 0 is the author. Returns the critics after a repair.
fn repaired(teams: [Int], critics: [Int], written: [Int] = [], busy: [Int] = []) -> List<Int> {
  critiques = critics.map(critic => {
    Critique {
      id: CritiqueId(critic),
      critic_id: PersonId(critic),
      is_written: written.has(critic),
    }
  })

  var work = Submission { author_ids: [PersonId(0)], critiques }
  var loads: Loads = Map.of(critics + busy, student => (PersonId(student), 1))
  work.repair(seated(teams), edit loads)
  work.critiques.map(critique => Int(critique.critic_id))
}

test "an author's new teammate is replaced by the least busy outsider" {
  expect repaired([1, 1, 2, 2, 2], [1, 2]) == [3, 2]
  expect repaired([1, 1, 2, 2, 2], [1, 2], busy: [3]) == [4, 2]
  expect repaired([1, 1, 1, 2, 2], [1, 2]) == [3, 4]
}

test "a written critique stays with whoever wrote it" {
  expect repaired([1, 1, 2], [1], written: [1]) == [1]
}

test "a critique that nobody can take over isn't dropped, or given to its author" {
  expect repaired([1, 1], [1]) == [1]
  expect repaired([1, 1, 1, 2], [1, 2]) == [3, 2]
}
