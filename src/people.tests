import server/scenarios { anonymous }
import ./studio { enroll, tutor, with_server }

with scenarios

test "only tutors add people and hand out tokens, and a new token ends the last one" {
  with_server(() => {
    (ann, tess) = (enroll("ann"), enroll("tess", "tutor"))
    expect ann.client.get("/me").body == `{"id":2,"name":"ann","role":"student"}`
    expect ann.client.get("/people").int_at("items.size") == 3
    expect anonymous().get("/people").status() == 401

    expect ann.client.post("/people", `{"name":"bo","role":"tutor"}`).status() == 403
    expect ann.client.post("/people/{ann.id}/token", "").status() == 403
    expect tess.client.post("/people/{ann.id}/token", "").status() == 201
    expect ann.client.get("/me").status() == 401
  })
}

test "a name can't be blank" {
  with_server(() => {
    expect tutor().post("/people", `{"name":" ","role":"student"}`).status() == 400
  })
}
