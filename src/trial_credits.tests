// The owner's cases for a tutor's credit, played in order on a new database.
import server/scenarios { TestClient }
import ./studio {
  Class, ann, assign_to, bo, credit, cy, di, ed, enroll, green, leave, makers, move_student,
  refusal, say, start_project, tutor, with_server,
}

with scenarios

fn set_scene(class: Class) {
  expect start_project([[ann, bo, cy], [di, ed]]).status() == 201
  expect [class.draft([ann, bo]), class.draft([ann])] == [1, 2]
  expect say(tutor(), "/works/1", "Before").status() == 201
  expect move_student(cy, green).status() == 200
}

fn tess_credits_cy(class: Class, tess: TestClient) {
  expect refusal(class.credit(ann, 1, cy)) == "409 not_on_team"
  expect class.by(cy).get("/works/1").status() == 404
  expect credit(1, cy, tess).status() == 204

  draft = class.by(cy).get("/works/1")
  expect draft.status() == 200
  expect draft.json_at("maker_ids") == "[2,3,4]" and draft.int_at("version") == 1

  portfolio = class.by(cy).get("/students/{cy}/portfolio")
  expect portfolio.int_at("works.items.size") == 1 and portfolio.int_at("works.items.0.id") == 1
  expect portfolio.int_at("feedback.items.size") == 0 and portfolio.int_at("teams.size") == 2
  expect portfolio.text_at("teams.0.team_name") == "Red"
  expect portfolio.json_at("teams.0.left_at") != "null"
  expect portfolio.text_at("teams.1.team_name") == "Green"
  expect portfolio.json_at("teams.1.left_at") == "null"
}

fn cy_gets_only_later_feedback(class: Class, tess: TestClient) {
  expect credit(1, cy, tess).status() == 204 and makers(1) == [ann, bo, cy]
  given = say(tess, "/works/1", "After")
  expect given.status() == 201 and given.json_at("recipient_ids") == "[2,3,4]"
  expect class.heard(cy) == ["After"] and class.heard(ann) == ["Before", "After"]
}

fn bo_submits_once_credited(class: Class) {
  expect refusal(class.submit(bo, 2)) == "403 not_a_maker"
  expect credit(2, bo).status() == 204
  expect class.submit(bo, 2).status() == 204 and makers(2) == [ann, bo]
}

fn tess_is_refused(tess: TestClient) {
  for id in [di, 999] { expect refusal(credit(2, id, tess)) == "409 submitted" }
  expect makers(2) == [ann, bo]
  expect credit(999, di, tess).status() == 404
  for id in [1, 7, 999] { expect refusal(credit(1, id, tess)) == "409 no_such_student" }
  expect tess.post("/works/1/makers", "\{}").status() == 400
}

fn nobody_credits_a_leaver_or_themselves(class: Class, tess: TestClient) {
  expect leave(ed).status() == 200
  expect refusal(credit(1, ed, tess)) == "409 no_such_student"
  expect refusal(class.credit(ed, 1, ed)) == "403 has_left"
  expect class.credit(di, 1, di).status() == 404
  expect makers(1) == [ann, bo, cy]
}

fn cy_is_an_author(class: Class, tess: TestClient) {
  expect class.submit(ann, 1).status() == 204
  expect tess.put("/works/1/mark", `{"mark":80}`).status() == 204

  portfolio = class.by(cy).get("/students/{cy}/portfolio")
  expect portfolio.text_at("works.items.0.team_name") == "Red"
  expect portfolio.json_at("works.items.0.maker_ids") == "[2,3,4]"
  expect portfolio.int_at("works.items.0.mark") == 80
  for critic in [cy, di] { expect refusal(assign_to(critic, 1)) == "409 not_eligible" }
}

test "in the trial class, a tutor credits a student who has since been moved" {
  with_server(() => {
    class = Class { students: ["Ann", "Bo", "Cy", "Di", "Ed"].map(name => enroll(name)) }
    tess = enroll("Tess", "tutor").client
    set_scene(class)
    tess_credits_cy(class, tess)
    cy_gets_only_later_feedback(class, tess)
    bo_submits_once_credited(class)
    tess_is_refused(tess)
    nobody_credits_a_leaver_or_themselves(class, tess)
    cy_is_an_author(class, tess)
  })
}
