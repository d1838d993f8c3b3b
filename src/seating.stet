// Who is on which of a project's teams, and the ways in which a tutor changes that.
import json { Json }
import ./ids { PersonId, TeamId }

// Each student's team. A team lasts for as long as somebody is on it.
pub type Seats = Map<PersonId, TeamId>

pub data Move is Json { student_id: PersonId, team_id: TeamId }

// Whoever `moves` leaves out goes to the smallest of the other teams.
pub data Dissolve is Json { team_id: TeamId, moves: List<Move> = [] }

pub data Combine is Json { team_id: TeamId, into_team_id: TeamId }
pub data Split { team_id: TeamId, student_ids: List<PersonId>, new_team_id: TeamId }

pub type Change = move(Move) | dissolve(Dissolve) | combine(Combine) | split(Split)

pub table Refusal | reason: Literal {
  no_such_student | "that isn't a student in this project"
  no_such_team    | "that team has ended, or isn't in this project"
  not_on_team     | "a student isn't on the team that they're to leave"
  named_twice     | "a student is named twice"
  same_team       | "students have to go to a different team"
  last_team       | "a project's last team can't be dissolved"
  not_a_split     | "a split must leave somebody on each team"
}

// ## What a change means

spec fn is_team(team: TeamId, seats: Seats) -> Bool {
  any student: PersonId { seats.get(student) == team }
}

// Each of them is on that team, and is named once.
spec fn can_leave(students: [PersonId], team: TeamId, seats: Seats) -> Bool {
  (every student in students { seats.get(student) == team }) and every i in 0..students.size {
    every j in 0..i { students[i] != students[j] }
  }
}

pub spec fn is_allowed(change: Change, seats: Seats) -> Bool {
  match change {
    :move(how) => seats.has(how.student_id) and is_team(how.team_id, seats)
    :dissolve(how) => is_team(how.team_id, seats)
      and (any student: PersonId { seats.has(student) and seats.get(student) != how.team_id })
      and can_leave(how.moves.map(named => named.student_id), how.team_id, seats)
      and every named in how.moves {
        named.team_id != how.team_id and is_team(named.team_id, seats)
      }
    :combine(how) => is_team(how.team_id, seats)
      and is_team(how.into_team_id, seats)
      and how.team_id != how.into_team_id
    :split(how) => not how.student_ids.is_empty()
      and can_leave(how.student_ids, how.team_id, seats)
      and any student: PersonId {
        seats.get(student) == how.team_id and not how.student_ids.has(student)
      }
  }
}

// Whether the change may leave this student on `team`.
pub spec fn may_seat(change: Change, seats: Seats, student: PersonId, team: TeamId?) -> Bool {
  was = seats.get(student)
  match change {
    :move(how) => team == if student == how.student_id { some(how.team_id) } else { was }
    :dissolve(how) => if was == how.team_id {
      team is some(other)
        and other != how.team_id
        and is_team(other, seats)
        and every named in how.moves {
          if named.student_id == student { named.team_id == other }
        }
    } else {
      team == was
    }
    :combine(how) => team == if was == how.team_id { some(how.into_team_id) } else { was }
    :split(how) => team == if how.student_ids.has(student) { some(how.new_team_id) } else { was }
  }
}

// ## Making a change

pub fn reseat(seats: Seats, change: Change) -> Seats {
  claim never panics
  claim succeeds == is_allowed(change, seats)
  claim if succeeds {
    every student: PersonId { may_seat(change, seats, student, result.get(student)) }
  }

  // Nobody is left without a team, and nobody else gets one.
  claim if succeeds {
    every student: PersonId { result.has(student) == seats.has(student) }
  }

  match change {
    :move(how) => move(seats, how)
    :dissolve(how) => dissolve(seats, how)
    :combine(how) => combine(seats, how)
    :split(how) => split(seats, how)
  }
}

fn has_team(seats: Seats, team: TeamId) -> Bool {
  claim result == is_team(team, seats)

  seats.any((_, each_team) => each_team == team)
}

fn members(seats: Seats, team: TeamId) -> List<PersonId> {
  claim every student: PersonId { result.has(student) == (seats.get(student) == team) }

  seats.keys().filter(student => seats[student] == team)
}

fn with_seated(seats: Seats, students: [PersonId], team: TeamId) -> Seats {
  claim every student: PersonId {
    result.get(student) == if students.has(student) { some(team) } else { seats.get(student) }
  }

  var after = copy seats
  for student in students { after[student] = team }
  after
}

fn move(seats: Seats, how: Move) -> Seats {
  claim succeeds == (seats.has(how.student_id) and has_team(seats, how.team_id))
  claim if succeeds {
    every student: PersonId {
      result.get(student)
        == if student == how.student_id { some(how.team_id) } else { seats.get(student) }
    }
  }

  if not seats.has(how.student_id) { fail Refusal.no_such_student }
  if not has_team(seats, how.team_id) { fail Refusal.no_such_team }
  with_seated(seats, [how.student_id], how.team_id)
}

fn combine(seats: Seats, how: Combine) -> Seats {
  claim succeeds
    == (has_team(seats, how.team_id)
      and has_team(seats, how.into_team_id)
      and how.team_id != how.into_team_id)
  claim if succeeds {
    every student: PersonId {
      result.get(student)
        == if seats.get(student) == how.team_id {
          some(how.into_team_id)
        } else {
          seats.get(student)
        }
    }
  }

  if not has_team(seats, how.team_id) or not has_team(seats, how.into_team_id) {
    fail Refusal.no_such_team
  }

  if how.team_id == how.into_team_id { fail Refusal.same_team }
  with_seated(seats, members(seats, how.team_id), how.into_team_id)
}

fn split(seats: Seats, how: Split) -> Seats {
  claim succeeds == is_allowed(:split(how), seats)
  claim if succeeds {
    every student: PersonId {
      if how.student_ids.has(student) {
        seats.get(student) == how.team_id and result.get(student) == how.new_team_id
      } else {
        result.get(student) == seats.get(student)
      }
    }
  }

  team = members(seats, how.team_id)
  if team.is_empty() { fail Refusal.no_such_team }
  check_movers(team, how.student_ids)
  if how.student_ids.is_empty() or team.all(student => how.student_ids.has(student)) {
    fail Refusal.not_a_split
  }

  with_seated(seats, how.student_ids, how.new_team_id)
}

// Only that team's members have moved, and only to teams that were already there.
spec fn only_spreads(before: Seats, after: Seats, team: TeamId) -> Bool {
  every student: PersonId {
    if before.get(student) == team {
      after.get(student) is some(new_team) and has_team(before, new_team)
    } else {
      after.get(student) == before.get(student)
    }
  }
}

fn dissolve(seats: Seats, how: Dissolve) -> Seats {
  claim succeeds == is_allowed(:dissolve(how), seats)
  claim if succeeds {
    every named in how.moves { result.get(named.student_id) == named.team_id }
  }

  claim if succeeds { only_spreads(seats, result, how.team_id) }
  claim if succeeds {
    every student: PersonId { result.get(student) != how.team_id }
  }

  team = members(seats, how.team_id)
  if team.is_empty() { fail Refusal.no_such_team }
  check_movers(team, how.moves.map(named => named.student_id))

  var after = copy seats
  for at, named in how.moves {
    // Each step moves one of the team's members to a team that was already there.
    invariant only_spreads(seats, after, how.team_id)
    invariant every done in how.moves[..at] {
      after.get(done.student_id) == done.team_id
        and done.team_id != how.team_id
        and is_team(done.team_id, seats)
    }

    if named.team_id == how.team_id { fail Refusal.same_team }
    if not has_team(seats, named.team_id) { fail Refusal.no_such_team }
    after[named.student_id] = named.team_id
  }

  for at, student in team {
    // So does each of these, and it leaves that member off the team for good.
    invariant only_spreads(seats, after, how.team_id)
    invariant every done in team[..at] { after.get(done) != how.team_id }

    if after[student] == how.team_id {
      after[student] = smallest_team_but(after, how.team_id) else fail Refusal.last_team
    }
  }

  after
}

// Fails unless each of the movers is on the team, and is named once.
fn check_movers(team: [PersonId], movers: [PersonId]) {
  claim succeeds
    == ((every student in movers { team.has(student) }) and every i in 0..movers.size {
      every j in 0..i { movers[i] != movers[j] }
    })

  if Set.of(movers).size != movers.size { fail Refusal.named_twice }
  if not movers.all(student => team.has(student)) { fail Refusal.not_on_team }
}

// A tie goes to the oldest team. projects.seat_on_smallest_teams has the same rule in SQL. This one
// works on seats that haven't been saved, since each member of a dissolved team changes the sizes.
fn smallest_team_but(seats: Seats, excluded: TeamId) -> TeamId? {
  claim if result is some(team) { team != excluded and has_team(seats, team) }
  claim if result is none {
    every student: PersonId { not seats.has(student) or seats.get(student) == excluded }
  }

  var sizes = Map<TeamId, Int>()
  for _, team in seats {
    // The teams that are counted are exactly the others that have been seen.
    invariant every counted: TeamId {
      if sizes.has(counted) { counted != excluded and is_team(counted, seats) }
    }

    invariant every student, seen in seats {
      _rest.has(student) or seen == excluded or sizes.has(seen)
    }

    if team != excluded { sizes.increment(team) }
  }

  sizes.keys().min_by(team => (sizes[team], team))
}
