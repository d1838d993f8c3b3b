// A student leaves the class.
import json { Json }
import sql
import tasks
import server/scenarios { Reply, wait }
import server/test_db
import ./studio {
  Class, add_person, ann, assign_to, blue, bo, combine_teams, come_back, critic_ids, cy, di,
  dissolve_team, ed, enroll, flo, green, held_ids, leave, mark, move_student, red, refusal, revise,
  say, sign_in, split_team, start_project, teams, tutor, with_class, with_old_database, with_server,
}

with scenarios

test "any tutor takes a student off their team in every project, and an empty team ends" {
  with_class(_ => {
    _ = start_project([[ann], [bo, cy, di, ed, flo]])
    reply = leave(ann, enroll("tess", "tutor").client)
    expect reply.json_at("projects.1")
      == `{"project_id":2,"moved_students":[{"student_id":2,"from_team_id":4,"to_team_id":null}],`
        + `"passed_drafts":[],"critiques":{"reassigned":[],"unrepaired_ids":[]}}`
    expect teams() == [[bo], [cy, di], [ed, flo]] and teams(project: 2) == [[bo, cy, di, ed, flo]]

    portfolio = tutor().get("/students/{ann}/portfolio")
    expect portfolio.int_at("teams.size") == 2
    for at in 0..2 { expect portfolio.json_at("teams.{at}.left_at") != "null" }
  })
}

test "only a student who is in the class can leave it, and not the last one" {
  with_server(() => {
    (first, second, tess) = (enroll("ann"), enroll("bo"), enroll("tess", "tutor"))
    expect leave(ann, first.client).status() == 403
    expect leave(ann).body == `{"projects":[]}`

    rows = test_db.read_rows()
    for id in [1, tess.id, 999] { expect leave(id).status() == 404 }
    expect refusal(leave(ann)) == "409 has_left"
    expect refusal(leave(second.id)) == "409 last_student"
    expect test_db.read_rows() == rows
  })
}

test "a project, a regrouping, a credit or an assignment treats a leaver as it does a tutor" {
  with_class(class => {
    (draft, sketch) = (class.draft([bo, ann]), class.sketch([cy]))
    _ = leave(ann)
    outsider = each(ann, 1)
    expect refusal(start_project([[outsider, bo, cy, di, ed, flo]])) == "400 not_the_class"
    expect refusal(move_student(outsider, green)) == "409 no_such_student"
    expect refusal(dissolve_team(red, [(outsider, green)])) == "409 not_on_team"
    expect refusal(split_team(red, [outsider], "Gold")) == "409 not_on_team"
    expect refusal(class.credit(bo, draft, outsider)) == "409 not_on_team"
    expect refusal(assign_to(outsider, sketch)) == "409 not_eligible"
    expect start_project([[bo, cy, di, ed, flo]]).status() == 201
  })
}

test "a leaver's work is still marked and critiqued, and they get feedback, but not their team's" {
  with_class(class => {
    (sketch, draft) = (class.sketch([ann]), class.draft([ann]))
    _ = leave(ann)
    expect mark(sketch, 70).status() == 204

    // She's no longer Bo's teammate.
    expect assign_to(bo, sketch).status() == 201 and held_ids() == []
    expect say(class.by(bo), "/critiques/1", "Too dark").status() == 201
    for path in ["/works/{sketch}", "/works/{draft}", "/teams/{red}", "/students/{ann}"] {
      expect say(tutor(), path, path).status() == 201
    }

    expect class.heard(ann) == ["Too dark", "/works/{sketch}", "/works/{draft}", "/students/{ann}"]
  })
}

test "a draft is shelved when its last contributor leaves, and its old team loses it" {
  with_class(class => {
    id = class.draft([ann])
    expect leave(ann).json_at("projects.0.passed_drafts")
      == `[{"work_id":1,"from_team_id":1,"to_team_id":null}]`
    expect class.by(bo).get("/projects/1/works").int_at("items.size") == 0
    expect revise(class.by(bo), id, title: "Mine").status() == 404
    expect class.submit(bo, id).status() == 404

    expect combine_teams(red, green).json_at("passed_drafts") == "[]"
    expect tutor().get("/projects/1/works").json_at("items.0.team_name") == "null"
  })
}

test "a leaver's critique is handed on, or is on hold until a later repair, unless it's written" {
  with_class(class => {
    _ = combine_teams(blue, red)
    (first, second) = (class.sketch([ann]), class.sketch([ann]))
    _ = (assign_to(cy, first), assign_to(cy, second), assign_to(di, second))
    _ = (assign_to(cy, class.sketch([ann])), say(class.by(cy), "/critiques/4", "Too dark"))
    expect leave(cy).json_at("projects.0.critiques")
      == `{"reassigned":[{"critique_id":1,"from_critic_id":4,"to_critic_id":5}],"unrepaired_ids":[2]}`
    expect critic_ids() == [di, cy, di, cy] and held_ids() == [2]

    gus = add_person("gus").int_at("id")
    expect critic_ids() == [di, gus, di, cy] and held_ids() == []
  })
}

test "an author's leaving ends their teammate's hold, but not one whose critic has left too" {
  with_server(() => {
    class = Class { students: ["ann", "bo", "cy"].map(name => enroll(name)) }
    _ = start_project([[ann], [bo, cy]])
    id = class.sketch([ann])
    _ = (assign_to(bo, id), assign_to(cy, id), combine_teams(green, red), leave(cy))
    expect held_ids() == [1, 2]
    expect leave(ann).json_at("projects.0.critiques") == `{"reassigned":[],"unrepaired_ids":[2]}`
    expect critic_ids() == [bo, cy] and held_ids() == [2]
  })
}

test "a leaver's token reads only who they are and their portfolio, and can still be replaced" {
  with_class(class => {
    _ = (class.sketch([ann]), class.draft([ann]), leave(ann))
    client = if each(false, true) { sign_in("ann", ann).client } else { class.by(ann) }
    expect client.get("/me").body == `{"id":2,"name":"ann","role":"student","has_left":true}`
    for part in ["portfolio", "works", "feedback"] {
      expect client.get("/students/{ann}/{part}").status() == 200
      expect client.get("/students/{bo}/{part}").status() == 404
    }

    next = client.get("/students/{ann}/works?limit=1").text_at("next")
    expect client.get("/students/{ann}/works?after={next}").int_at("items.0.id") == 2

    for path in [
      "/people",
      "/projects",
      "/projects/1",
      "/projects/1/works",
      "/projects/1/critiques",
      "/works/1",
      "/works/999",
    ] {
      expect refusal(client.get(path)) == "403 has_left"
    }
  })
}

test "a leaver's repeat of an earlier write is refused too" {
  with_class(class => {
    keyed = class.by(ann).with_header("idempotency-key", "k")
    expect keyed.post("/projects/1/works", `{"title":"Pears"}`).status() == 201
    _ = leave(ann)
    expect refusal(keyed.post("/projects/1/works", `{"title":"Pears"}`)) == "403 has_left"
  })
}

// Ann has a draft, and is to critique Bo's sketch.
const old_rows: Sql = """
  insert into project (name) values ('Still life');
  insert into team (project_id, name) values (1, 'Red'), (1, 'Green');
  with joined as (insert into person (name, role) values ('ann', 'student'), ('bo', 'student'))
  insert into seat values (1, 2, 1), (1, 3, 2);
  insert into work (project_id, team_id, started_by, title, body)
    values (1, 1, 2, 'Pears', ''), (1, 2, 3, 'Plums', '');
  insert into maker values (1, 2), (2, 3);
  update work set submitted_at = now() where id = 2;
  insert into critique (project_id, work_id, critic_id) values (1, 2, 2)
  """

test "everyone who was stored before students could leave is in the class, and can leave it" {
  with_old_database(:before_leaving, rows: old_rows, () => {
    for at in 0..3 {
      expect tutor().get("/people").json_at("items.{at}.has_left") == "false"
    }

    expect held_ids() == []

    expect leave(ann).json_at("projects.0.passed_drafts.0.to_team_id") == "null"
    expect teams() == [[bo]] and held_ids() == [1]
    expect come_back(ann).int_at("projects.0.passed_drafts.0.to_team_id") == green
  })
}

// ## Crashes and races

// Ann is in two projects, and has a draft in each. She's to critique Cy's sketch.
pub fn keep_ann_busy(class: Class) {
  _ = start_project([[ann], [bo, cy, di, ed, flo]])
  _ = (class.draft([ann]), class.draft([ann], project: 2), assign_to(ann, class.sketch([cy])))
}

// Whether each thing that follows from Ann's being in the class is so.
pub fn signs_of_ann() -> List<Bool> {
  [
    tutor().get("/people").json_at("items.1.has_left") == "false",
    teams().any(team => team.has(ann)),
    teams(project: 2).any(team => team.has(ann)),
    tutor().get("/works/1").json_at("team_id") != "null",
    tutor().get("/works/2").json_at("team_id") != "null",
  ]
}

test "a leaving is saved whole and once, whatever fails" {
  set_time_limit(5m)
  with_class(class => {
    keep_ann_busy(class)
    retrying = tutor().with_header("idempotency-key", "k")
    _ = simulate(() => leave(ann, retrying))
    wait(1m)  // A write can outlast its connection.
    expect signs_of_ann() == List.filled(5, critic_ids() == [ann])

    expect leave(ann, retrying).int_at("projects.0.critiques.reassigned.0.to_critic_id") == bo
    expect not signs_of_ann().has(true) and critic_ids() == [bo]
    expect tutor().get("/students/{ann}/portfolio").int_at("teams.size") == 2
  })
}

test "when the last two students leave at once, one of them stays" {
  with_server(() => {
    _ = start_project([[enroll("ann").id], [enroll("bo").id]])
    replies = simulate(only: [], () => tasks.map_index(2, at => leave(ann + at)))
    stayed = replies.find_where(reply => reply.status() != 200) else panic("both left")
    expect refusal(replies[stayed]) == "409 last_student" and teams() == [[ann + stayed]]
  })
}

test "a draft that's started as its maker leaves is refused or shelved" {
  with_class(class => {
    (started, left) = simulate(only: [], () => {
      tasks.all(
        () => class.by(ann).post("/projects/1/works", `{"title":"Pears"}`),
        () => leave(ann),
      )
    })

    if left.json_at("projects.0.passed_drafts") == "[]" {
      expect refusal(started) == "403 has_left" and tutor().get("/works/1").status() == 404
    } else {
      expect started.status() == 201 and tutor().get("/works/1").json_at("team_id") == "null"
    }
  })
}

test "a critique that's assigned as its critic leaves is refused or handed on" {
  with_class(class => {
    id = class.sketch([cy])
    (assigned, _) = simulate(only: [], () => tasks.all(() => assign_to(ann, id), () => leave(ann)))
    if assigned.status() == 201 {
      expect critic_ids() == [bo]
    } else {
      expect refusal(assigned) == "409 not_eligible" and critic_ids() == []
    }
  })
}

// ## One class, until only one student is left

// One of a reply's `projects`, from the contents of its lists.
fn entry(
  project: Int,
  moved: Str,
  passed: Str = "",
  reassigned: Str = "",
  unrepaired: Str = "",
) -> Text {
  "\{\"project_id\":{project},\"moved_students\":[{moved}],\"passed_drafts\":[{passed}],"
    + "\"critiques\":\{\"reassigned\":[{reassigned}],\"unrepaired_ids\":[{unrepaired}]}}"
}

fn handed_on(critique: Int, from: Int, to: Int) -> Text {
  json.object()
    .put("critique_id", critique)
    .put("from_critic_id", from)
    .put("to_critic_id", to)
    .finish()
}

// The JSON of several fields under `path`, with spaces between.
fn fields(reply: Reply, path: Str, names: [Str]) -> Text {
  names.map(name => reply.json_at("{path}{name}")).join(" ")
}

fn start_class_of_five() -> Class {
  class = Class { students: ["Ann", "Bo", "Cy", "Di", "Ed"].map(name => enroll(name)) }
  expect start_project([[ann, bo], [cy, di], [ed]]).status() == 201
  expect mark(class.sketch([ann]), 70).status() == 204
  expect [class.sketch([cy]), class.draft([ann]), class.draft([ann, bo])] == [2, 3, 4]
  _ = (assign_to(ann, 2), assign_to(ed, 1))
  expect move_student(bo, green).json_at("passed_drafts") == "[]" and critic_ids() == [ann, ed]
  class
}

data Person is Json { has_left: Bool }

fn ann_leaves() {
  expect leave(ann).body
    == `{"projects":[{"project_id":1,`
      + `"moved_students":[{"student_id":2,"from_team_id":1,"to_team_id":null}],`
      + `"passed_drafts":[{"work_id":3,"from_team_id":1,"to_team_id":null},`
      + `{"work_id":4,"from_team_id":1,"to_team_id":2}],`
      + `"critiques":{"reassigned":[{"critique_id":1,"from_critic_id":2,"to_critic_id":6}],`
      + `"unrepaired_ids":[]}}]}`
  expect teams() == [[bo, cy, di], [ed]]
  people = json.decode<List<Person>>(tutor().get("/people").json_at("items"))
  expect people.map(person => person.has_left) == [false, true, false, false, false, false]
}

fn ann_keeps_only_her_portfolio(class: Class) {
  written = say(class.by(ed), "/critiques/2", "Too dark")
  expect written.status() == 201 and written.json_at("recipient_ids") == "[2]"

  client = class.by(ann)
  expect client.get("/me").status() == 200
  portfolio = client.get("/students/{ann}/portfolio")
  expect portfolio.int_at("teams.size") == 1 and portfolio.text_at("teams.0.team_name") == "Red"
  expect portfolio.json_at("teams.0.left_at") != "null"
  expect class.heard(ann) == ["Too dark"] and portfolio.int_at("feedback.items.0.writer_id") == ed
  expect portfolio.int_at("works.items.size") == 3
  expect fields(portfolio, "works.items.0.", ["id", "team_name", "mark"]) == `1 "Red" 70`
  expect fields(portfolio, "works.items.1.", ["id", "team_id", "team_name"]) == "3 null null"
  expect fields(portfolio, "works.items.2.", ["id", "team_name", "maker_ids"]) == `4 "Green" [2,3]`

  for reply in [
    client.post("/projects/1/works", `{"title":"Figs"}`),
    revise(client, 3, title: "Plums"),
    client.get("/projects/1"),
  ] {
    expect refusal(reply) == "403 has_left"
  }

  expect class.by(bo).get("/works/3").status() == 404
}

fn the_class_goes_on_without_her(class: Class) {
  gold_and_grey = `{"name":"Ink","teams":[{"name":"Gold","student_ids":[3,4]},`
    + `{"name":"Grey","student_ids":[5,6]}]}`
  expect tutor().post("/projects", gold_and_grey).status() == 201
  expect refusal(start_project([[ann, bo, cy, di, ed]])) == "400 not_the_class"
  expect refusal(move_student(ann, blue)) == "409 no_such_student"
  expect refusal(assign_to(ann, 2)) == "409 not_eligible"
  expect refusal(leave(ann)) == "409 has_left" and refusal(come_back(bo)) == "409 not_left"
  expect leave(1).status() == 404 and leave(999).status() == 404
  expect leave(cy, class.by(bo)).status() == 403
}

fn ed_leaves() {
  reply = leave(ed)
  expect reply.int_at("projects.size") == 2
  expect reply.json_at("projects.0")
    == entry(1, `{"student_id":6,"from_team_id":3,"to_team_id":null}`, unrepaired: "1")
  expect reply.json_at("projects.1")
    == entry(2, `{"student_id":6,"from_team_id":5,"to_team_id":null}`)
  expect teams() == [[bo, cy, di]]
  expect critic_ids() == [ed, ed] and held_ids() == [1]
  expect tutor().get("/projects/1/critiques").json_at("items.1.is_written") == "true"
}

data Stay is Json { team_name: Text, left_at: Text? }

fn stays_of_ann() -> List<Text> {
  stays = json.decode<List<Stay>>(tutor().get("/students/{ann}/portfolio").json_at("teams"))
  stays.map(stay => if stay.left_at is none { stay.team_name } else { "left {stay.team_name}" })
}

fn ann_returns(class: Class) {
  expect split_team(green, [di], "Pink").json_at("critiques.reassigned.0") == handed_on(1, ed, di)
  expect assign_to(di, 1).status() == 201

  reply = come_back(ann)
  expect reply.json_at("projects.0") == entry(
    1,
    `{"student_id":2,"from_team_id":null,"to_team_id":6}`,
    passed: `{"work_id":3,"from_team_id":null,"to_team_id":6}`,
    reassigned: handed_on(3, di, cy),  // Bo was once on Red.
  )
  expect reply.json_at("projects.1")
    == entry(2, `{"student_id":2,"from_team_id":null,"to_team_id":5}`)
  expect tutor().get("/works/4").int_at("team_id") == green and critic_ids() == [di, ed, cy]
  expect stays_of_ann() == ["left Red", "Pink", "Grey"]
  expect revise(class.by(ann), 3, title: "Plums").status() == 200
}

fn all_but_ann_leave() {
  expect leave(bo).json_at("projects.0") == entry(
    1,
    `{"student_id":3,"from_team_id":2,"to_team_id":null}`,
    passed: `{"work_id":4,"from_team_id":2,"to_team_id":6}`,
  )
  expect leave(cy).json_at("projects.0")
    == entry(1, `{"student_id":4,"from_team_id":2,"to_team_id":null}`, unrepaired: "3")
  expect leave(di).json_at("projects.0") == entry(
    1,
    `{"student_id":5,"from_team_id":6,"to_team_id":null}`,
    reassigned: handed_on(1, di, ann),
    unrepaired: "3",
  )

  expect refusal(leave(ann)) == "409 last_student"
  expect stays_of_ann() == ["left Red", "Pink", "Grey"]
  expect fields(tutor().get("/works/1"), "", ["maker_ids", "team_name", "mark"]) == `[2] "Red" 70`
}

test "as students leave one by one and one returns, their work stays theirs" {
  with_server(() => {
    class = start_class_of_five()
    ann_leaves()
    ann_keeps_only_her_portfolio(class)
    the_class_goes_on_without_her(class)
    ed_leaves()
    ann_returns(class)
    all_but_ann_leave()
  })
}
