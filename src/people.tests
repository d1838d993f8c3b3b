import tasks
import server/scenarios { anonymous, wait }
import ./studio { enroll, tutor, with_server, with_token }

with scenarios

test "only tutors add people and hand out tokens, and a new token ends the last one" {
  with_server(() => {
    (ann, tess) = (enroll("ann"), enroll("tess", "tutor"))
    expect ann.client.get("/me").body == `{"id":2,"name":"ann","role":"student"}`
    expect ann.client.get("/people").int_at("items.size") == 3
    expect anonymous().get("/people").status() == 401

    expect ann.client.post("/people", `{"name":"bo","role":"tutor"}`).status() == 403
    expect ann.client.post("/people/{ann.id}/token", "").status() == 403
    expect tess.client.post("/people/{ann.id}/token", "").status() == 201
    expect ann.client.get("/me").status() == 401
  })
}

test "whoever has a stolen token can't keep it alive by a request that they've already begun" {
  with_server(() => {
    tess = enroll("tess", "tutor")
    (thief, path) = (tess.client.with_slow_body(2s), "/people/{tess.id}/token")
    (renewed, replaced) = tasks.all(
      () => thief.post(path, "\{}"),
      () => {
        wait(1s)
        tutor().post(path, "")
      },
    )

    expect renewed.status() == 401
    expect with_token("tess", replaced.text_at("token")).get("/me").status() == 200
  })
}

test "a write that's retried with a new token isn't done twice" {
  with_server(() => {
    tess = enroll("tess", "tutor")
    add_ann = `{"name":"ann","role":"student"}`
    first = tess.client.with_header("idempotency-key", "k").post("/people", add_ann)
    renewed = with_token("tess", tutor().post("/people/{tess.id}/token", "").text_at("token"))
    expect renewed.with_header("idempotency-key", "k").post("/people", add_ann).body == first.body
    expect tutor().get("/people").int_at("items.size") == 3
  })
}

test "a name can't be blank" {
  with_server(() => {
    expect tutor().post("/people", `{"name":" ","role":"student"}`).status() == 400
  })
}
