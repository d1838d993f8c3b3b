// A tutor settles a tie between the teams that could hold a draft.
import tasks
import server/scenarios { TestClient, wait }
import server/test_db
import ./studio {
  Class, ann, blue, bo, combine_teams, credit, cy, di, ed, enroll, flo, green, holder, leave,
  makers, move_student, pass_draft, red, refusal, revise, second_blue, second_green, second_red,
  start_project, tutor, with_class, with_two_projects,
}

with scenarios

// Red holds it, and Green has as many of its makers.
fn tied_draft(class: Class) -> Int {
  id = class.draft([ann])
  expect credit(id, cy).status() == 204
  id
}

test "any tutor gives a draft back after a mistaken move, and only its team changes" {
  with_class(class => {
    (id, other) = (tied_draft(class), tied_draft(class))
    before = tutor().get("/works/{id}").body
    _ = (move_student(ann, green), move_student(ann, red))
    expect refusal(revise(class.by(ann), id, title: "Plums")) == "403 other_team"

    expect pass_draft(id, red, enroll("tess", "tutor").client).status() == 204
    expect tutor().get("/works/{id}").body == before and holder(other) == green
    expect refusal(revise(class.by(cy), id, title: "Plums")) == "403 other_team"
    expect revise(class.by(ann), id, title: "Plums").status() == 200
  })
}

test "later regroupings place a passed draft as usual" {
  with_class(class => {
    id = tied_draft(class)
    expect pass_draft(id, green).status() == 204
    expect move_student(ed, red).json_at("passed_drafts") == "[]"
    expect move_student(cy, blue).int_at("passed_drafts.0.to_team_id") == blue
  })
}

test "a repeated pass or a refused one changes nothing, and the first refusal is given" {
  with_class(class => {
    (draft, sketch, shelved) = (class.draft([ann, bo]), class.sketch([ann]), class.draft([flo]))
    _ = (credit(draft, cy), leave(flo), start_project([[ann, bo, cy, di, ed]]))

    rows = test_db.read_rows()
    expect pass_draft(draft, red).status() == 204

    // Team 4 has all of the draft's makers, but in another project.
    others: List<Int> = [green, blue, 4, 0, -1, Int.max_value()]
    for team in others { expect refusal(pass_draft(draft, team)) == "409 not_most" }
    for team in others + [red] {
      expect pass_draft(999, team).status() == 404
      expect refusal(pass_draft(sketch, team)) == "409 submitted"
      expect refusal(pass_draft(shelved, team)) == "409 not_most"
    }

    for body in [`{}`, `{"team_id":null}`] {
      expect tutor().post("/works/{draft}/pass", body).status() == 400
    }

    for student in [ann, flo] {
      expect pass_draft(draft, red, class.by(student)).body
        == class.by(student).post("/projects/1/move", `{"student_id":2,"team_id":1}`).body
    }

    expect test_db.read_rows() == rows
  })
}

test "only makers who are in the class count, and a team that has ended has none" {
  with_class(class => {
    id = class.draft([ann, bo])
    _ = (credit(id, cy), credit(id, ed), leave(bo), combine_teams(red, blue))
    expect refusal(pass_draft(id, red)) == "409 not_most"
    expect refusal(pass_draft(id, green)) == "409 not_most"
    _ = leave(ann)
    expect pass_draft(id, green).status() == 204 and holder(id) == green
  })
}

test "a pass doesn't take a draft off the shelf, though a credit does" {
  with_two_projects((class, tess) => {
    id = class.draft([flo], project: 2)
    expect leave(flo, tess).status() == 200
    for team in [second_red, second_blue] {
      expect refusal(pass_draft(id, team, tess)) == "409 not_most"
    }

    reply = credit(id, ann, tess)
    expect reply.status() == 200
    expect reply.body == `{"passed_drafts":[{"work_id":1,"from_team_id":null,"to_team_id":4}]}`
  })
}

// ## One draft, through passes and credits
// It's work 2, in project 2. Work 1 is a sketch in project 1.

fn tess_gives_the_draft_back(class: Class, tess: TestClient) {
  expect class.draft([ann], project: 2) == 2 and credit(2, cy, tess).status() == 204
  for team in [second_green, second_red] {
    expect move_student(ann, team, project: 2, caller: tess).status() == 200
  }

  expect holder(2) == second_green
  for _ in 0..2 { expect pass_draft(2, second_red, tess).status() == 204 }
  expect holder(2) == second_red and makers(2) == [ann, cy]
  expect tess.get("/works/2").int_at("version") == 1

  expect refusal(revise(class.by(cy), 2, title: "Plums")) == "403 other_team"
  expect revise(class.by(ann), 2, title: "Plums").status() == 200
  expect move_student(ed, second_green, project: 2, caller: tess).json_at("passed_drafts") == "[]"
}

fn other_passes_are_refused(class: Class, tess: TestClient) {
  for team in [second_blue, red, 999] {
    expect refusal(pass_draft(2, team, tess)) == "409 not_most"
  }

  expect refusal(pass_draft(1, 999, tess)) == "409 submitted"
  expect pass_draft(999, second_red, tess).status() == 404
  expect tess.post("/works/2/pass", "\{}").status() == 400
  expect pass_draft(2, second_green, class.by(ann)).status() == 403
  expect holder(2) == second_red
}

fn credits_break_the_tie_and_restore_it(tess: TestClient) {
  reply = credit(2, di, tess)
  expect reply.status() == 200
  expect reply.body == `{"passed_drafts":[{"work_id":2,"from_team_id":4,"to_team_id":5}]}`
  expect credit(2, di, tess).status() == 204
  expect refusal(pass_draft(2, second_red, tess)) == "409 not_most"
  expect credit(2, bo, tess).status() == 204 and holder(2) == second_green
  expect pass_draft(2, second_red, tess).status() == 204
}

test "a tutor can pass a draft whenever moves and credits leave it tied, and at no other time" {
  with_two_projects((class, tess) => {
    expect class.sketch([ann]) == 1
    tess_gives_the_draft_back(class, tess)
    other_passes_are_refused(class, tess)
    credits_break_the_tie_and_restore_it(tess)
  })
}

// ## Crashes and races

test "a pass that's retried with its key doesn't undo a later one, whatever fails" {
  set_time_limit(5m)
  with_class(class => {
    id = tied_draft(class)
    retrying = tutor().with_header("idempotency-key", "k")
    _ = simulate(() => pass_draft(id, green, retrying))
    wait(1m)  // A write can outlast its connection.
    expect pass_draft(id, green, retrying).status() == 204 and holder(id) == green

    expect pass_draft(id, red).status() == 204
    expect pass_draft(id, green, retrying).status() == 204 and holder(id) == red
  })
}

test "a draft that's passed as its tie is broken ends with the team that has the most" {
  with_class(class => {
    id = tied_draft(class)
    (passed, _) =
      simulate(only: [], () => tasks.all(() => pass_draft(id, green), () => credit(id, bo)))

    expect passed.status() == 204 or refusal(passed) == "409 not_most"
    expect makers(id) == [ann, bo, cy] and holder(id) == red
  })
}

test "of a pass and a submission at once, one is refused" {
  with_class(class => {
    id = tied_draft(class)
    (passed, submitted) =
      simulate(only: [], () => tasks.all(() => pass_draft(id, green), () => class.submit(ann, id)))

    if submitted.status() == 204 {
      expect refusal(passed) == "409 submitted" and holder(id) == red
    } else {
      expect refusal(submitted) == "403 other_team" and passed.status() == 204
      expect holder(id) == green
    }
  })
}
