// A student leaves the class.
import server/scenarios
import server/test_db
import ./studio {
  add_person, ann, assign_to, blue, bo, combine_teams, critic_ids, cy, di, dissolve_team, ed,
  enroll, flo, green, held_ids, leave, mark, move_student, red, refusal, revise, say, split_team,
  start_project, teams, tutor, with_class, with_server,
}

with scenarios

test "any tutor takes a student off their team in every project, and an empty team ends" {
  with_class(_ => {
    _ = start_project([[ann], [bo, cy, di, ed, flo]])
    reply = leave(ann, enroll("tess", "tutor").client)
    expect reply.json_at("projects.1")
      == `{"project_id":2,"moved_students":[{"student_id":2,"from_team_id":4,"to_team_id":null}],`
        + `"passed_drafts":[],"critiques":{"reassigned":[],"unrepaired_ids":[]}}`
    expect teams() == [[bo], [cy, di], [ed, flo]] and teams(project: 2) == [[bo, cy, di, ed, flo]]

    portfolio = tutor().get("/students/{ann}/portfolio")
    expect portfolio.int_at("teams.size") == 2
    for at in 0..2 { expect portfolio.json_at("teams.{at}.left_at") != "null" }
  })
}

test "only a student who is in the class can leave it, and not the last one" {
  with_server(() => {
    (first, second, tess) = (enroll("ann"), enroll("bo"), enroll("tess", "tutor"))
    expect leave(ann, first.client).status() == 403
    expect leave(ann).body == `{"projects":[]}`

    rows = test_db.read_rows()
    for id in [1, tess.id, 999] { expect leave(id).status() == 404 }
    expect refusal(leave(ann)) == "409 has_left"
    expect refusal(leave(second.id)) == "409 last_student"
    expect test_db.read_rows() == rows
  })
}

test "a project, a regrouping, a credit or an assignment treats a leaver as it does a tutor" {
  with_class(class => {
    (draft, sketch) = (class.draft([bo, ann]), class.sketch([cy]))
    _ = leave(ann)
    outsider = each(ann, 1)
    expect refusal(start_project([[outsider, bo, cy, di, ed, flo]])) == "400 not_the_class"
    expect refusal(move_student(outsider, green)) == "409 no_such_student"
    expect refusal(dissolve_team(red, [(outsider, green)])) == "409 not_on_team"
    expect refusal(split_team(red, [outsider], "Gold")) == "409 not_on_team"
    expect refusal(class.credit(bo, draft, outsider)) == "409 not_on_team"
    expect refusal(assign_to(outsider, sketch)) == "409 not_eligible"
    expect start_project([[bo, cy, di, ed, flo]]).status() == 201
  })
}

test "a leaver's work is still marked and critiqued, and they get feedback, but not their team's" {
  with_class(class => {
    (sketch, draft) = (class.sketch([ann]), class.draft([ann]))
    _ = leave(ann)
    expect mark(sketch, 70).status() == 204

    // She's no longer Bo's teammate.
    expect assign_to(bo, sketch).status() == 201 and held_ids() == []
    expect say(class.by(bo), "/critiques/1", "Too dark").status() == 201
    for path in ["/works/{sketch}", "/works/{draft}", "/teams/{red}", "/students/{ann}"] {
      expect say(tutor(), path, path).status() == 201
    }

    expect class.heard(ann) == ["Too dark", "/works/{sketch}", "/works/{draft}", "/students/{ann}"]
  })
}

test "a draft is shelved when its last contributor leaves, and its old team loses it" {
  with_class(class => {
    id = class.draft([ann])
    expect leave(ann).json_at("projects.0.passed_drafts")
      == `[{"work_id":1,"from_team_id":1,"to_team_id":null}]`
    expect class.by(bo).get("/projects/1/works").int_at("items.size") == 0
    expect revise(class.by(bo), id, title: "Mine").status() == 404
    expect class.submit(bo, id).status() == 404

    expect combine_teams(red, green).json_at("passed_drafts") == "[]"
    expect tutor().get("/projects/1/works").json_at("items.0.team_name") == "null"
  })
}

test "a leaver's critique is handed on, or is on hold until a later repair, unless it's written" {
  with_class(class => {
    _ = combine_teams(blue, red)
    (first, second) = (class.sketch([ann]), class.sketch([ann]))
    _ = (assign_to(cy, first), assign_to(cy, second), assign_to(di, second))
    _ = (assign_to(cy, class.sketch([ann])), say(class.by(cy), "/critiques/4", "Too dark"))
    expect leave(cy).json_at("projects.0.critiques")
      == `{"reassigned":[{"critique_id":1,"from_critic_id":4,"to_critic_id":5}],"unrepaired_ids":[2]}`
    expect critic_ids() == [di, cy, di, cy] and held_ids() == [2]

    gus = add_person("gus").int_at("id")
    expect critic_ids() == [di, gus, di, cy] and held_ids() == []
  })
}

test "an author's leaving ends their teammate's hold, but not one whose critic has left too" {
  with_server(() => {
    class = studio.Class { students: ["ann", "bo", "cy"].map(name => enroll(name)) }
    _ = start_project([[ann], [bo, cy]])
    id = class.sketch([ann])
    _ = (assign_to(bo, id), assign_to(cy, id), combine_teams(green, red), leave(cy))
    expect held_ids() == [1, 2]
    expect leave(ann).json_at("projects.0.critiques") == `{"reassigned":[],"unrepaired_ids":[2]}`
    expect critic_ids() == [bo, cy] and held_ids() == [2]
  })
}

test "a leaver's token reads only who they are and their portfolio, and can still be replaced" {
  with_class(class => {
    _ = (class.sketch([ann]), class.draft([ann]), leave(ann))
    client = if each(false, true) { studio.sign_in("ann", ann).client } else { class.by(ann) }
    expect client.get("/me").body == `{"id":2,"name":"ann","role":"student","has_left":true}`
    for part in ["portfolio", "works", "feedback"] {
      expect client.get("/students/{ann}/{part}").status() == 200
      expect client.get("/students/{bo}/{part}").status() == 404
    }

    next = client.get("/students/{ann}/works?limit=1").text_at("next")
    expect client.get("/students/{ann}/works?after={next}").int_at("items.0.id") == 2

    for path in [
      "/people",
      "/projects",
      "/projects/1",
      "/projects/1/works",
      "/projects/1/critiques",
      "/works/1",
      "/works/999",
    ] {
      expect refusal(client.get(path)) == "403 has_left"
    }
  })
}

test "a leaver's repeat of an earlier write is refused too" {
  with_class(class => {
    keyed = class.by(ann).with_header("idempotency-key", "k")
    expect keyed.post("/projects/1/works", `{"title":"Pears"}`).status() == 201
    _ = leave(ann)
    expect refusal(keyed.post("/projects/1/works", `{"title":"Pears"}`)) == "403 has_left"
  })
}
