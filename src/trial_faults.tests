// The owner's cases for former teammates and stray drafts, played in order on a new database.
import server/scenarios { TestClient }
import ./studio {
  Class, ann, assign_anyone, assign_to, bo, credit, cy, di, ed, enroll, flo, holder, leave, makers,
  move_student, pass_draft, refusal, revise, start_project, with_class,
}

with scenarios

fn bo_is_chosen_last(class: Class, tess: TestClient) {
  expect class.sketch([ann]) == 1
  expect move_student(bo, 2, project: 1, caller: tess).status() == 200
  for critic in [cy, di, ed, flo, bo] {
    expect assign_anyone(1, tess).int_at("critic_id") == critic
  }
}

fn bo_is_passed_over_but_can_be_named(class: Class, tess: TestClient) {
  expect class.sketch([ann], project: 2) == 2
  expect assign_to(cy, 2, tess).int_at("id") == 6
  expect move_student(bo, 6, project: 2, caller: tess).status() == 200
  expect move_student(cy, 4, project: 2, caller: tess).json_at("critiques.reassigned")
    == `[{"critique_id":6,"from_critic_id":4,"to_critic_id":5}]`
  expect assign_to(bo, 2, tess).status() == 201
  expect move_student(ed, 5, project: 2, caller: tess).json_at("critiques.reassigned") == "[]"
}

fn tess_gives_the_draft_back(class: Class, tess: TestClient) {
  expect class.draft([ann], project: 3) == 3 and credit(3, cy, tess).status() == 204
  for team in [8, 7] {
    expect move_student(ann, team, project: 3, caller: tess).status() == 200
  }

  expect holder(3) == 8
  for _ in 0..2 { expect pass_draft(3, 7, tess).status() == 204 }
  expect holder(3) == 7 and tess.get("/works/3").int_at("version") == 1 and makers(3) == [ann, cy]

  expect refusal(revise(class.by(cy), 3, title: "Plums")) == "403 other_team"
  expect revise(class.by(ann), 3, title: "Plums").status() == 200
  expect move_student(ed, 8, project: 3, caller: tess).json_at("passed_drafts") == "[]"
}

fn other_passes_are_refused(class: Class, tess: TestClient) {
  for team in [9, 1, 999] { expect refusal(pass_draft(3, team, tess)) == "409 not_most" }
  expect refusal(pass_draft(1, 999, tess)) == "409 submitted"
  expect pass_draft(999, 7, tess).status() == 404
  expect tess.post("/works/3/pass", "\{}").status() == 400
  expect pass_draft(3, 8, class.by(ann)).status() == 403
  expect holder(3) == 7
}

fn a_credit_says_that_it_passed_the_draft(tess: TestClient) {
  reply = credit(3, di, tess)
  expect reply.status() == 200
  expect reply.body == `{"passed_drafts":[{"work_id":3,"from_team_id":7,"to_team_id":8}]}`
  expect credit(3, di, tess).status() == 204
  expect refusal(pass_draft(3, 7, tess)) == "409 not_most"
  expect credit(3, bo, tess).status() == 204 and holder(3) == 8
  expect pass_draft(3, 7, tess).status() == 204
}

fn only_a_credit_takes_a_draft_off_the_shelf(class: Class, tess: TestClient) {
  expect class.draft([flo], project: 3) == 4 and leave(flo, tess).status() == 200
  for team in [7, 9] { expect refusal(pass_draft(4, team, tess)) == "409 not_most" }
  reply = credit(4, ann, tess)
  expect reply.status() == 200
  expect reply.body == `{"passed_drafts":[{"work_id":4,"from_team_id":null,"to_team_id":7}]}`
}

test "in the trial class, former teammates are chosen last, and a tutor keeps track of a draft" {
  with_class(class => {
    for _ in 0..2 {
      expect start_project([[ann, bo], [cy, di], [ed, flo]]).status() == 201
    }

    tess = enroll("Tess", "tutor").client
    bo_is_chosen_last(class, tess)
    bo_is_passed_over_but_can_be_named(class, tess)
    tess_gives_the_draft_back(class, tess)
    other_passes_are_refused(class, tess)
    a_credit_says_that_it_passed_the_draft(tess)
    only_a_credit_takes_a_draft_off_the_shelf(class, tess)
  })
}
