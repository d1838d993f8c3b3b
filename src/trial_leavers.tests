// The owner's cases for leaving and returning, played in order on a new database.
import json { Json }
import server/scenarios { Reply }
import ./studio {
  Class, ann, assign_to, blue, bo, come_back, critic_ids, cy, di, ed, enroll, green, held_ids,
  leave, mark, move_student, refusal, revise, say, split_team, start_project, teams, tutor,
  with_server,
}

with scenarios

// One of a reply's `projects`, from the contents of its lists.
fn entry(
  project: Int,
  moved: Str,
  passed: Str = "",
  reassigned: Str = "",
  unrepaired: Str = "",
) -> Text {
  "\{\"project_id\":{project},\"moved_students\":[{moved}],\"passed_drafts\":[{passed}],"
    + "\"critiques\":\{\"reassigned\":[{reassigned}],\"unrepaired_ids\":[{unrepaired}]}}"
}

fn handed_on(critique: Int, from: Int, to: Int) -> Text {
  json.object()
    .put("critique_id", critique)
    .put("from_critic_id", from)
    .put("to_critic_id", to)
    .finish()
}

// The JSON of several fields under `path`, with spaces between.
fn fields(reply: Reply, path: Str, names: [Str]) -> Text {
  names.map(name => reply.json_at("{path}{name}")).join(" ")
}

fn start_trial() -> Class {
  class = Class { students: ["Ann", "Bo", "Cy", "Di", "Ed"].map(name => enroll(name)) }
  expect start_project([[ann, bo], [cy, di], [ed]]).status() == 201
  expect mark(class.sketch([ann]), 70).status() == 204
  expect [class.sketch([cy]), class.draft([ann]), class.draft([ann, bo])] == [2, 3, 4]
  _ = (assign_to(ann, 2), assign_to(ed, 1))
  expect move_student(bo, green).json_at("passed_drafts") == "[]" and critic_ids() == [ann, ed]
  class
}

data Person is Json { has_left: Bool }

fn ann_leaves() {
  expect leave(ann).body
    == `{"projects":[{"project_id":1,`
      + `"moved_students":[{"student_id":2,"from_team_id":1,"to_team_id":null}],`
      + `"passed_drafts":[{"work_id":3,"from_team_id":1,"to_team_id":null},`
      + `{"work_id":4,"from_team_id":1,"to_team_id":2}],`
      + `"critiques":{"reassigned":[{"critique_id":1,"from_critic_id":2,"to_critic_id":6}],`
      + `"unrepaired_ids":[]}}]}`
  expect teams() == [[bo, cy, di], [ed]]
  people = json.decode<List<Person>>(tutor().get("/people").json_at("items"))
  expect people.map(person => person.has_left) == [false, true, false, false, false, false]
}

fn ann_keeps_only_her_portfolio(class: Class) {
  written = say(class.by(ed), "/critiques/2", "Too dark")
  expect written.status() == 201 and written.json_at("recipient_ids") == "[2]"

  client = class.by(ann)
  expect client.get("/me").status() == 200
  portfolio = client.get("/students/{ann}/portfolio")
  expect portfolio.int_at("teams.size") == 1 and portfolio.text_at("teams.0.team_name") == "Red"
  expect portfolio.json_at("teams.0.left_at") != "null"
  expect class.heard(ann) == ["Too dark"] and portfolio.int_at("feedback.items.0.writer_id") == ed
  expect portfolio.int_at("works.items.size") == 3
  expect fields(portfolio, "works.items.0.", ["id", "team_name", "mark"]) == `1 "Red" 70`
  expect fields(portfolio, "works.items.1.", ["id", "team_id", "team_name"]) == "3 null null"
  expect fields(portfolio, "works.items.2.", ["id", "team_name", "maker_ids"]) == `4 "Green" [2,3]`

  for reply in [
    client.post("/projects/1/works", `{"title":"Figs"}`),
    revise(client, 3, title: "Plums"),
    client.get("/projects/1"),
  ] {
    expect refusal(reply) == "403 has_left"
  }

  expect class.by(bo).get("/works/3").status() == 404
}

fn the_class_goes_on_without_her(class: Class) {
  gold_and_grey = `{"name":"Ink","teams":[{"name":"Gold","student_ids":[3,4]},`
    + `{"name":"Grey","student_ids":[5,6]}]}`
  expect tutor().post("/projects", gold_and_grey).status() == 201
  expect refusal(start_project([[ann, bo, cy, di, ed]])) == "400 not_the_class"
  expect refusal(move_student(ann, blue)) == "409 no_such_student"
  expect refusal(assign_to(ann, 2)) == "409 not_eligible"
  expect refusal(leave(ann)) == "409 has_left" and refusal(come_back(bo)) == "409 not_left"
  expect leave(1).status() == 404 and leave(999).status() == 404
  expect leave(cy, class.by(bo)).status() == 403
}

fn ed_leaves() {
  reply = leave(ed)
  expect reply.int_at("projects.size") == 2
  expect reply.json_at("projects.0")
    == entry(1, `{"student_id":6,"from_team_id":3,"to_team_id":null}`, unrepaired: "1")
  expect reply.json_at("projects.1")
    == entry(2, `{"student_id":6,"from_team_id":5,"to_team_id":null}`)
  expect teams() == [[bo, cy, di]]
  expect critic_ids() == [ed, ed] and held_ids() == [1]
  expect tutor().get("/projects/1/critiques").json_at("items.1.is_written") == "true"
}

data Stay is Json { team_name: Text, left_at: Text? }

fn stays_of_ann() -> List<Text> {
  stays = json.decode<List<Stay>>(tutor().get("/students/{ann}/portfolio").json_at("teams"))
  stays.map(stay => if stay.left_at is none { stay.team_name } else { "left {stay.team_name}" })
}

fn ann_returns(class: Class) {
  expect split_team(green, [di], "Pink").json_at("critiques.reassigned.0") == handed_on(1, ed, di)
  expect assign_to(di, 1).status() == 201

  reply = come_back(ann)
  expect reply.json_at("projects.0") == entry(
    1,
    `{"student_id":2,"from_team_id":null,"to_team_id":6}`,
    passed: `{"work_id":3,"from_team_id":null,"to_team_id":6}`,
    reassigned: handed_on(3, di, cy),  // Bo was once on Red.
  )
  expect reply.json_at("projects.1")
    == entry(2, `{"student_id":2,"from_team_id":null,"to_team_id":5}`)
  expect tutor().get("/works/4").int_at("team_id") == green and critic_ids() == [di, ed, cy]
  expect stays_of_ann() == ["left Red", "Pink", "Grey"]
  expect revise(class.by(ann), 3, title: "Plums").status() == 200
}

fn all_but_ann_leave() {
  expect leave(bo).json_at("projects.0") == entry(
    1,
    `{"student_id":3,"from_team_id":2,"to_team_id":null}`,
    passed: `{"work_id":4,"from_team_id":2,"to_team_id":6}`,
  )
  expect leave(cy).json_at("projects.0")
    == entry(1, `{"student_id":4,"from_team_id":2,"to_team_id":null}`, unrepaired: "3")
  expect leave(di).json_at("projects.0") == entry(
    1,
    `{"student_id":5,"from_team_id":6,"to_team_id":null}`,
    reassigned: handed_on(1, di, ann),
    unrepaired: "3",
  )

  expect refusal(leave(ann)) == "409 last_student"
  expect stays_of_ann() == ["left Red", "Pink", "Grey"]
  expect fields(tutor().get("/works/1"), "", ["maker_ids", "team_name", "mark"]) == `[2] "Red" 70`
}

test "in the trial class, students leave and return, and their work stays theirs" {
  with_server(() => {
    class = start_trial()
    ann_leaves()
    ann_keeps_only_her_portfolio(class)
    the_class_goes_on_without_her(class)
    ed_leaves()
    ann_returns(class)
    all_but_ann_leave()
  })
}
