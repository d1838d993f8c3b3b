// A tutor credits a student on a draft.
import server/scenarios
import server/test_db
import ./studio {
  ann, blue, bo, come_back, credit, cy, di, ed, enroll, flo, green, leave, makers, red, refusal,
  start_project, tutor, with_class,
}

with scenarios

const first_edit: Str = `{"version":1,"title":"Plums","body":"In charcoal"}`

fn holder(work: Int) -> Int { tutor().get("/works/{work}").int_at("team_id") }

test "any tutor credits a student from any team, and only the draft's makers change" {
  with_class(class => {
    id = class.draft([ann])
    expect class.by(ann).put("/works/{id}", first_edit).int_at("version") == 2
    expected = tutor().get("/works/{id}").body.replace(`"maker_ids":[2]`, `"maker_ids":[2,4]`)
    expect credit(id, cy, enroll("tess", "tutor").client).status() == 204
    expect class.by(cy).get("/works/{id}").body == expected

    // As for any maker on another team, the draft isn't his to change.
    expect refusal(class.credit(cy, id, di)) == "403 other_team"
    expect refusal(class.submit(cy, id, version: 2)) == "403 other_team"
    expect class.by(di).get("/works/{id}").status() == 404
  })
}

test "a repeated credit or a refused one changes nothing, and the first refusal is given" {
  with_class(class => {
    (draft, sketch) = (class.draft([ann, bo]), class.sketch([ann]))
    _ = (credit(draft, cy), leave(bo))
    tess = enroll("tess", "tutor")

    rows = test_db.read_rows()
    for maker in [ann, cy] { expect credit(draft, maker).status() == 204 }
    for id in [ann, bo, di, tess.id, 999] {
      expect credit(999, id).status() == 404
      expect refusal(credit(sketch, id)) == "409 submitted"
    }

    for id in [bo, 1, tess.id, 0, -1, 999] {
      expect refusal(credit(draft, id)) == "409 no_such_student"
    }

    expect test_db.read_rows() == rows
  })
}

test "a credit passes the draft to a team that then has more of its makers, and not in a tie" {
  with_class(class => {
    (id, other) = (class.draft([ann]), class.draft([ann]))
    for student in [cy, ed] {
      expect credit(id, student).status() == 204 and holder(id) == red
    }

    expect credit(id, flo).status() == 204 and holder(id) == blue
    expect credit(id, di).status() == 204 and holder(id) == blue
    expect holder(other) == red and makers(other) == [ann]

    expect class.by(bo).get("/works/{id}").status() == 404
    expect refusal(class.submit(ann, id)) == "403 other_team"
    expect class.submit(flo, id).status() == 204
    expect tutor().get("/works/{id}").text_at("team_name") == "Blue"
  })
}

test "a credit counts the teams of the draft's own project, and only makers who are in the class" {
  with_class(class => {
    project = start_project([[ann, bo, ed], [cy, flo], [di]])
    id = class.draft([ann, bo, ed], project: 2)
    _ = (leave(bo), leave(ed))
    for student in [cy, di] { _ = credit(id, student) }
    expect holder(id) == project.int_at("team_ids.0")
    expect credit(id, flo).status() == 204 and holder(id) == project.int_at("team_ids.1")
  })
}

test "a credit takes a draft off the shelf, and its first maker's return doesn't take it back" {
  with_class(class => {
    id = class.draft([ann])
    _ = leave(ann)
    expect refusal(credit(id, ann)) == "409 no_such_student"
    expect credit(id, cy).status() == 204 and holder(id) == green
    expect class.by(di).put("/works/{id}", first_edit).status() == 200
    expect come_back(ann).json_at("projects.0.passed_drafts") == "[]"
    expect makers(id) == [ann, cy, di]
  })
}

test "a leaver's credit is refused before its body is read, even as a repeat" {
  with_class(class => {
    id = class.draft([ann])
    keyed = class.by(ann).with_header("idempotency-key", "k")
    expect credit(id, bo, keyed).status() == 204
    _ = leave(ann)
    expect refusal(credit(id, bo, keyed)) == "403 has_left"
    expect refusal(class.by(ann).post("/works/{id}/makers", "\{}")) == "403 has_left"
  })
}
