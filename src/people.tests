// The class list and its tokens. What only the admin may do is in admin.tests.
import tasks
import server/scenarios { anonymous, wait }
import ./studio { enroll, tutor, with_server, with_token }

with scenarios

test "only tutors add people and hand out tokens, and a new token ends the last one" {
  with_server(() => {
    (ann, tess) = (enroll("ann"), enroll("tess", "tutor"))
    expect ann.client.get("/me").body == `{"id":2,"name":"ann","role":"student","has_left":false}`
    expect ann.client.get("/people").int_at("items.size") == 3
    expect anonymous().get("/people").status() == 401

    expect ann.client.post("/people", `{"name":"bo","role":"tutor"}`).status() == 403
    expect ann.client.post("/people/{ann.id}/token", "").status() == 403
    expect tess.client.post("/people/{ann.id}/token", "").status() == 201
    expect ann.client.get("/me").status() == 401
  })
}

test "any tutor adds a student, and replaces their own token" {
  with_server(() => {
    tess = enroll("tess", "tutor")
    expect studio.add_person("ann", "student", tess.client).status() == 201
    expect tess.client.post("/people/99/token", "").status() == 404

    reply = tess.client.post("/people/{tess.id}/token", "")
    expect reply.status() == 201
    renewed = with_token("tess", reply.text_at("token"))
    expect tess.client.get("/me").status() == 401 and renewed.get("/me").int_at("id") == tess.id
    expect renewed.post("/people/99/token", "").status() == 404
  })
}

test "a repeated request for a token gets a new one, which outlasts the token of whoever asked" {
  with_server(() => {
    (ed, tess) = (enroll("ed"), enroll("tess", "tutor"))
    keyed = tess.client.with_header("idempotency-key", "k")
    (first, second) =
      (keyed.post("/people/{ed.id}/token", ""), keyed.post("/people/{ed.id}/token", ""))
    expect first.status() == 201 and second.status() == 201
    expect with_token("ed", first.text_at("token")).get("/me").status() == 401
    renewed = with_token("ed", second.text_at("token"))
    expect renewed.get("/me").int_at("id") == ed.id

    expect tutor().post("/people/{tess.id}/token", "").status() == 201
    expect tess.client.get("/me").status() == 401 and renewed.get("/me").int_at("id") == ed.id
  })
}

test "whoever has a stolen token can't keep it alive by a request that they've already begun" {
  with_server(() => {
    tess = enroll("tess", "tutor")
    (thief, path) = (tess.client.with_slow_body(2s), "/people/{tess.id}/token")
    (renewed, replaced) = tasks.all(
      () => thief.post(path, "\{}"),
      () => {
        wait(1s)
        tutor().post(path, "")
      },
    )

    expect renewed.status() == 401
    expect with_token("tess", replaced.text_at("token")).get("/me").status() == 200
  })
}

test "a write that's retried with a new token isn't done twice" {
  with_server(() => {
    tess = enroll("tess", "tutor")
    add_ann = `{"name":"ann","role":"student"}`
    first = tess.client.with_header("idempotency-key", "k").post("/people", add_ann)
    renewed = with_token("tess", tutor().post("/people/{tess.id}/token", "").text_at("token"))
    expect renewed.with_header("idempotency-key", "k").post("/people", add_ann).body == first.body
    expect tutor().get("/people").int_at("items.size") == 3
  })
}

test "a name can't be blank" {
  with_server(() => {
    expect tutor().post("/people", `{"name":" ","role":"student"}`).status() == 400
  })
}
