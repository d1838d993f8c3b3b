// A tutor credits a student on a draft.
import tasks
import server/scenarios { TestClient, wait }
import server/test_db
import ./studio {
  Class, ann, assign_to, blue, bo, come_back, credit, cy, di, ed, enroll, flo, green, holder, leave,
  makers, move_student, red, refusal, revise, say, start_project, tutor, with_class, with_server,
}

with scenarios

test "any tutor credits a student from any team, and only the draft's makers change" {
  with_class(class => {
    id = class.draft([ann])
    expect revise(class.by(ann), id, title: "Plums", body: "In charcoal").int_at("version") == 2
    expected = tutor().get("/works/{id}").body.replace(`"maker_ids":[2]`, `"maker_ids":[2,4]`)
    expect credit(id, cy, enroll("tess", "tutor").client).status() == 204
    expect class.by(cy).get("/works/{id}").body == expected

    // As for any maker on another team, the draft isn't his to change.
    expect refusal(class.credit(cy, id, di)) == "403 other_team"
    expect refusal(class.submit(cy, id, version: 2)) == "403 other_team"
    expect class.by(di).get("/works/{id}").status() == 404
  })
}

test "a repeated credit or a refused one changes nothing, and the first refusal is given" {
  with_class(class => {
    (draft, sketch) = (class.draft([ann, bo]), class.sketch([ann]))
    _ = (credit(draft, cy), leave(bo))
    tess = enroll("tess", "tutor")

    rows = test_db.read_rows()
    for maker in [ann, cy] { expect credit(draft, maker).status() == 204 }
    for id in [ann, bo, di, tess.id, 999] {
      expect credit(999, id).status() == 404
      expect refusal(credit(sketch, id)) == "409 submitted"
    }

    for id in [bo, 1, tess.id, 0, -1, 999] {
      expect refusal(credit(draft, id)) == "409 no_such_student"
    }

    expect test_db.read_rows() == rows
  })
}

test "a credit passes the draft to a team that then has more of its makers, and not in a tie" {
  with_class(class => {
    (id, other) = (class.draft([ann]), class.draft([ann]))
    for student in [cy, ed] {
      expect credit(id, student).status() == 204 and holder(id) == red
    }

    expect credit(id, flo).status() == 200 and holder(id) == blue
    expect credit(id, di).status() == 204 and holder(id) == blue
    expect holder(other) == red and makers(other) == [ann]

    expect class.by(bo).get("/works/{id}").status() == 404
    expect refusal(class.submit(ann, id)) == "403 other_team"
    expect class.submit(flo, id).status() == 204
    expect tutor().get("/works/{id}").text_at("team_name") == "Blue"
  })
}

test "a credit counts the teams of the draft's own project, and only makers who are in the class" {
  with_class(class => {
    project = start_project([[ann, bo, ed], [cy, flo], [di]])
    id = class.draft([ann, bo, ed], project: 2)
    _ = (leave(bo), leave(ed))
    for student in [cy, di] { _ = credit(id, student) }
    expect holder(id) == project.int_at("team_ids.0")
    expect credit(id, flo).status() == 200 and holder(id) == project.int_at("team_ids.1")
  })
}

test "a credit takes a draft off the shelf, and its first maker's return doesn't take it back" {
  with_class(class => {
    id = class.draft([ann])
    _ = leave(ann)
    expect refusal(credit(id, ann)) == "409 no_such_student"
    expect credit(id, cy).status() == 200 and holder(id) == green
    expect revise(class.by(di), id, title: "Plums", body: "In charcoal").status() == 200
    expect come_back(ann).json_at("projects.0.passed_drafts") == "[]"
    expect makers(id) == [ann, cy, di]
  })
}

test "a credit that passes a draft, or takes it off the shelf, says so, and so does its repeat" {
  with_class(class => {
    (held, shelved) = (class.draft([ann]), class.draft([flo]))
    _ = (credit(held, cy), leave(flo))
    for (id, passed) in [
      (held, `{"passed_drafts":[{"work_id":1,"from_team_id":1,"to_team_id":2}]}`),
      (shelved, `{"passed_drafts":[{"work_id":2,"from_team_id":null,"to_team_id":2}]}`),
    ] {
      keyed = tutor().with_header("idempotency-key", "k{id}")
      for _ in 0..2 {
        reply = credit(id, di, keyed)
        expect reply.status() == 200 and reply.body == passed
      }

      expect credit(id, di).status() == 204
    }
  })
}

test "a credit that passes nothing gets a bare 204, and so does its repeat" {
  with_class(class => {
    id = class.draft([ann])
    keyed = each(tutor(), class.by(ann)).with_header("idempotency-key", "k")
    for _ in 0..2 {
      reply = credit(id, bo, keyed)
      expect reply.status() == 204 and reply.body == ""
    }
  })
}

test "a leaver's credit is refused before its body is read, even as a repeat" {
  with_class(class => {
    id = class.draft([ann])
    keyed = class.by(ann).with_header("idempotency-key", "k")
    expect credit(id, bo, keyed).status() == 204
    _ = leave(ann)
    expect refusal(credit(id, bo, keyed)) == "403 has_left"
    expect refusal(class.by(ann).post("/works/{id}/makers", "\{}")) == "403 has_left"
  })
}

// ## One class, from a missed credit to a mark

fn start_drafts_and_move_cy(class: Class) {
  expect start_project([[ann, bo, cy], [di, ed]]).status() == 201
  expect [class.draft([ann, bo]), class.draft([ann])] == [1, 2]
  expect say(tutor(), "/works/1", "Before").status() == 201
  expect move_student(cy, green).status() == 200
}

fn tess_credits_cy(class: Class, tess: TestClient) {
  expect refusal(class.credit(ann, 1, cy)) == "409 not_on_team"
  expect class.by(cy).get("/works/1").status() == 404
  expect credit(1, cy, tess).status() == 204

  draft = class.by(cy).get("/works/1")
  expect draft.status() == 200
  expect draft.json_at("maker_ids") == "[2,3,4]" and draft.int_at("version") == 1

  portfolio = class.by(cy).get("/students/{cy}/portfolio")
  expect portfolio.int_at("works.items.size") == 1 and portfolio.int_at("works.items.0.id") == 1
  expect portfolio.int_at("feedback.items.size") == 0 and portfolio.int_at("teams.size") == 2
  expect portfolio.text_at("teams.0.team_name") == "Red"
  expect portfolio.json_at("teams.0.left_at") != "null"
  expect portfolio.text_at("teams.1.team_name") == "Green"
  expect portfolio.json_at("teams.1.left_at") == "null"
}

fn cy_gets_only_later_feedback(class: Class, tess: TestClient) {
  expect credit(1, cy, tess).status() == 204 and makers(1) == [ann, bo, cy]
  given = say(tess, "/works/1", "After")
  expect given.status() == 201 and given.json_at("recipient_ids") == "[2,3,4]"
  expect class.heard(cy) == ["After"] and class.heard(ann) == ["Before", "After"]
}

fn bo_submits_once_credited(class: Class) {
  expect refusal(class.submit(bo, 2)) == "403 not_a_maker"
  expect credit(2, bo).status() == 204
  expect class.submit(bo, 2).status() == 204 and makers(2) == [ann, bo]
}

fn tess_is_refused(tess: TestClient) {
  for id in [di, 999] { expect refusal(credit(2, id, tess)) == "409 submitted" }
  expect makers(2) == [ann, bo]
  expect credit(999, di, tess).status() == 404
  for id in [1, 7, 999] { expect refusal(credit(1, id, tess)) == "409 no_such_student" }
  expect tess.post("/works/1/makers", "\{}").status() == 400
}

fn nobody_credits_a_leaver_or_themselves(class: Class, tess: TestClient) {
  expect leave(ed).status() == 200
  expect refusal(credit(1, ed, tess)) == "409 no_such_student"
  expect refusal(class.credit(ed, 1, ed)) == "403 has_left"
  expect class.credit(di, 1, di).status() == 404
  expect makers(1) == [ann, bo, cy]
}

fn cy_is_an_author(class: Class, tess: TestClient) {
  expect class.submit(ann, 1).status() == 204
  expect tess.put("/works/1/mark", `{"mark":80}`).status() == 204

  portfolio = class.by(cy).get("/students/{cy}/portfolio")
  expect portfolio.text_at("works.items.0.team_name") == "Red"
  expect portfolio.json_at("works.items.0.maker_ids") == "[2,3,4]"
  expect portfolio.int_at("works.items.0.mark") == 80
  for critic in [cy, di] { expect refusal(assign_to(critic, 1)) == "409 not_eligible" }
}

test "a tutor credits a student who has since been moved, and they become an author" {
  with_server(() => {
    class = Class { students: ["Ann", "Bo", "Cy", "Di", "Ed"].map(name => enroll(name)) }
    tess = enroll("Tess", "tutor").client
    start_drafts_and_move_cy(class)
    tess_credits_cy(class, tess)
    cy_gets_only_later_feedback(class, tess)
    bo_submits_once_credited(class)
    tess_is_refused(tess)
    nobody_credits_a_leaver_or_themselves(class, tess)
    cy_is_an_author(class, tess)
  })
}

// ## Crashes and races

test "a credit and the passing of its draft are saved together, whatever fails" {
  set_time_limit(5m)
  with_class(class => {
    id = class.draft([ann])
    _ = credit(id, cy)
    _ = simulate(() => credit(id, di))
    wait(1m)  // A write can outlast its connection.
    saved = (makers(id), holder(id))
    expect saved == ([ann, cy], red) or saved == ([ann, cy, di], green)

    expect credit(id, di).status() == if saved.1 == red { 200 } else { 204 }
    expect makers(id) == [ann, cy, di] and holder(id) == green
  })
}

test "when two teammates are credited at once, the draft passes to their team" {
  with_class(class => {
    id = class.draft([ann])
    statuses = simulate(only: [], () => tasks.map_index(2, at => credit(id, cy + at).status()))
    expect statuses.sorted() == [200, 204] and makers(id) == [ann, cy, di] and holder(id) == green
  })
}

test "a credit that's sent as the draft is submitted is refused or makes an author" {
  with_class(class => {
    id = class.draft([ann])
    (credited, submitted) =
      simulate(only: [], () => { tasks.all(() => credit(id, cy), () => class.submit(ann, id)) })

    expect submitted.status() == 204
    if credited.status() == 204 {
      expect makers(id) == [ann, cy]
    } else {
      expect refusal(credited) == "409 submitted" and makers(id) == [ann]
    }
  })
}

test "a shelved draft stays shelved if a student is credited on it as they leave" {
  with_class(class => {
    id = class.draft([ann])
    _ = leave(ann)
    (credited, _) = simulate(only: [], () => tasks.all(() => credit(id, cy), () => leave(cy)))
    expect tutor().get("/works/{id}").json_at("team_id") == "null"
    if credited.status() == 200 {
      expect makers(id) == [ann, cy]
    } else {
      expect refusal(credited) == "409 no_such_student" and makers(id) == [ann]
    }
  })
}

test "a shelved draft follows a student who is credited on it as they're moved" {
  with_class(class => {
    id = class.draft([ann])
    _ = leave(ann)
    _ = simulate(only: [], () => tasks.all(() => credit(id, cy), () => move_student(cy, blue)))
    expect makers(id) == [ann, cy] and holder(id) == blue
  })
}
