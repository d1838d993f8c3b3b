import tasks
import server/scenarios
import ./studio { ann, bo, cy, makers, refusal, revise, tutor, with_class }

with scenarios

test "a draft is seen by its team and by tutors" {
  with_class(class => {
    id = class.draft([ann])
    expect class.by(bo).get("/works/{id}").text_at("team_name") == "Red"
    expect class.by(bo).get("/projects/1/works").int_at("items.size") == 1
    expect tutor().get("/projects/1/works").int_at("items.size") == 1
    expect class.by(cy).get("/projects/1/works").int_at("items.size") == 0
    expect class.by(cy).get("/works/{id}").status() == 404
    expect revise(class.by(cy), id, body: "In charcoal").status() == 404
    expect revise(tutor(), id, body: "In charcoal").status() == 403
    expect class.by(ann).post("/projects/2/works", `{"title":"Pears"}`).status() == 404
  })
}

test "whoever edits a draft becomes one of its makers" {
  with_class(class => {
    id = class.draft([ann])
    expect makers(id) == [ann]
    expect revise(class.by(bo), id, body: "In charcoal").int_at("version") == 2
    expect makers(id) == [ann, bo]
    expect class.by(ann).get("/works/{id}").text_at("body") == "In charcoal"
  })
}

test "saving a draft unchanged doesn't make a teammate one of its makers" {
  with_class(class => {
    id = class.draft([ann])
    saved = revise(class.by(bo), id)
    expect makers(id) == [ann]
    expect saved.int_at("version") == 1 and class.submit(ann, id).status() == 204
  })
}

test "a maker can credit a teammate, and nobody else" {
  with_class(class => {
    id = class.draft([ann])
    expect class.credit(bo, id, bo).text_at("code") == "not_a_maker"
    expect class.credit(ann, id, cy).text_at("code") == "not_on_team"
    expect class.credit(ann, id, 1).text_at("code") == "not_on_team"
    for _ in 0..2 { expect class.credit(ann, id, bo).status() == 204 }
    expect makers(id) == [ann, bo]
  })
}

test "the caller's team and credit are checked before the version, and that before the text" {
  with_class(class => {
    id = class.draft([ann])
    expect studio.credit(id, cy).status() == 204
    expect refusal(revise(class.by(cy), id, version: 9)) == "403 other_team"
    expect refusal(class.submit(bo, id, version: 9)) == "403 not_a_maker"
    expect refusal(revise(class.by(bo), id, version: 9)) == "409 stale_version"
    expect makers(id) == [ann, cy]
  })
}

test "of two edits at once, one is refused, so neither is silently lost" {
  with_class(class => {
    id = class.draft([ann])
    statuses = simulate(only: [], () => {
      tasks.map_index(2, i => revise(class.by(ann + i), id, body: "In charcoal").status())
    })

    expect statuses.sorted() == [200, 409]
    expect makers(id).has(bo) == (statuses[1] == 200)
  })
}

test "a maker submits the version that they read, and then nothing in it changes" {
  with_class(class => {
    id = class.draft([ann])
    expect class.submit(bo, id).text_at("code") == "not_a_maker"
    expect class.submit(ann, id, version: 2).text_at("code") == "stale_version"
    expect class.submit(ann, id).status() == 204

    expect class.submit(ann, id).text_at("code") == "submitted"
    expect revise(class.by(ann), id, body: "In charcoal").text_at("code") == "submitted"
    expect class.credit(ann, id, bo).text_at("code") == "submitted"
    expect class.by(bo).get("/works/{id}").status() == 404
    expect makers(id) == [ann]
  })
}
