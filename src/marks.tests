import server/scenarios
import ./studio { ann, bo, mark, with_class }

with scenarios

test "a tutor marks submitted work, and can correct the mark" {
  with_class(class => {
    id = class.draft([ann, bo])
    expect mark(id, 70).text_at("code") == "not_submitted"
    expect class.submit(ann, id).status() == 204
    expect class.by(bo).get("/works/{id}").json_at("mark") == "null"

    expect mark(id, 70).status() == 204 and mark(id, 0).status() == 204
    expect mark(id, -1).status() == 400 and mark(id, 101).status() == 400
    expect class.by(ann).put("/works/{id}/mark", `{"mark":100}`).status() == 403
    expect class.by(bo).get("/works/{id}").int_at("mark") == 0
  })
}
