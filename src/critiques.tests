import tasks
import server/scenarios
import ./studio { ann, assign_anyone, assign_to, bo, cy, di, ed, enroll, flo, mark, with_class }

with scenarios

test "a critic can't be an author, an author's teammate, a tutor or its critic already" {
  with_class(class => {
    id = class.sketch([ann])
    expect assign_to(cy, id).status() == 201
    for critic in [ann, bo, 1, 99, cy] {
      expect assign_to(critic, id).text_at("code") == "not_eligible"
    }

    expect assign_to(cy, class.draft([ann])).text_at("code") == "not_submitted"
    expect class.by(di).post("/works/{id}/critiques", "\{}").status() == 403
  })
}

test "a critic sees the work, but not its mark or its other critics" {
  with_class(class => {
    id = class.sketch([ann])
    expect class.by(cy).get("/works/{id}").status() == 404
    _ = (mark(id, 70), assign_to(cy, id), assign_to(ed, id))
    expect class.by(cy).get("/works/{id}").json_at("mark") == "null"
    expect class.by(cy).get("/projects/1/critiques").json_at("items")
      == `[{"id":1,"work_id":1,"critic_id":4,"is_written":false,"is_on_hold":false}]`
    expect class.by(ann).get("/projects/1/critiques").int_at("items.size") == 0
  })
}

test "the service chooses the least busy outsider, until there's none" {
  with_class(class => {
    (first, second) = (class.sketch([ann]), class.sketch([bo]))
    expect assign_anyone(first).int_at("critic_id") == cy
    for critic in [di, ed, flo, cy] { expect assign_anyone(second).int_at("critic_id") == critic }
    expect assign_anyone(second).text_at("code") == "no_critic"
  })
}

test "two assignments at once can't take a work past its limit" {
  with_class(class => {
    id = class.sketch([ann])
    for name in ["gus", "hal", "ivy"] { _ = enroll(name) }
    for _ in 0..4 { expect assign_anyone(id).status() == 201 }
    statuses = simulate(only: [], () => tasks.map_index(2, _ => assign_anyone(id).status()))
    expect statuses.sorted() == [201, 409]
  })
}
