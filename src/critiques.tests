import tasks
import server/scenarios
import ./studio {
  ann, assign_anyone, assign_to, blue, bo, combine_teams, critic_ids, cy, di, ed, enroll, flo,
  green, held_ids, mark, move_student, red, say, split_team, start_project, with_class,
}

with scenarios

test "a critic can't be an author, an author's teammate, a tutor or its critic already" {
  with_class(class => {
    id = class.sketch([ann])
    expect assign_to(cy, id).status() == 201
    for critic in [ann, bo, 1, 99, cy] {
      expect assign_to(critic, id).text_at("code") == "not_eligible"
    }

    expect assign_to(cy, class.draft([ann])).text_at("code") == "not_submitted"
    expect class.by(di).post("/works/{id}/critiques", "\{}").status() == 403
  })
}

test "a critic sees the work, but not its mark or its other critics" {
  with_class(class => {
    id = class.sketch([ann])
    expect class.by(cy).get("/works/{id}").status() == 404
    _ = (mark(id, 70), assign_to(cy, id), assign_to(ed, id))
    expect class.by(cy).get("/works/{id}").json_at("mark") == "null"
    expect class.by(cy).get("/projects/1/critiques").json_at("items")
      == `[{"id":1,"work_id":1,"critic_id":4,"is_written":false,"is_on_hold":false}]`
    expect class.by(ann).get("/projects/1/critiques").int_at("items.size") == 0
  })
}

test "the service chooses the least busy outsider, until there's none" {
  with_class(class => {
    (first, second) = (class.sketch([ann]), class.sketch([bo]))
    expect assign_anyone(first).int_at("critic_id") == cy
    for critic in [di, ed, flo, cy] { expect assign_anyone(second).int_at("critic_id") == critic }
    expect assign_anyone(second).text_at("code") == "no_critic"
  })
}

test "two assignments at once can't take a work past its limit" {
  with_class(class => {
    id = class.sketch([ann])
    for name in ["gus", "hal", "ivy"] { _ = enroll(name) }
    for _ in 0..4 { expect assign_anyone(id).status() == 201 }
    statuses = simulate(only: [], () => tasks.map_index(2, _ => assign_anyone(id).status()))
    expect statuses.sorted() == [201, 409]
  })
}

test "a critique is on hold while it's unwritten and its critic is on any author's team" {
  with_class(class => {
    id = class.sketch([ann, bo])
    for critic in [cy, di, ed, flo] {
      expect assign_to(critic, id).json_at("is_on_hold") == "false"
    }

    expect say(class.by(di), "/critiques/2", "Too dark").status() == 201

    _ = move_student(bo, green)
    expect held_ids() == [1]
    expect held_ids(class.by(cy)) == [1] and held_ids(class.by(ed)) == []
    _ = move_student(ann, blue)
    expect held_ids() == [1, 3, 4]

    _ = split_team(blue, [ed], "Gold")
    expect held_ids() == [1, 4] and critic_ids() == [cy, di, ed, flo]
  })
}

test "being an author's teammate in another project doesn't hold a critique" {
  with_class(class => {
    _ = start_project([[ann, bo, cy, di, ed, flo]])
    _ = assign_to(cy, class.sketch([ann]))
    expect held_ids() == []
  })
}

test "a critique on hold counts toward its critic's load and its work's limit, and shows the work" {
  with_class(class => {
    gus = enroll("gus").id
    _ = move_student(gus, blue)
    id = class.sketch([ann])
    for critic in [cy, di, ed, flo, gus] { expect assign_to(critic, id).status() == 201 }
    _ = combine_teams(green, red)
    expect held_ids() == [1, 2]

    expect class.by(cy).get("/works/{id}").status() == 200
    expect assign_anyone(id).text_at("code") == "too_many"

    // Cy and Di are passed over until Ann and Bo have as many as they do.
    other = class.sketch([ed])
    for critic in [ann, bo] { expect assign_anyone(other).int_at("critic_id") == critic }
    expect assign_anyone(class.sketch([flo])).int_at("critic_id") == ann
  })
}
