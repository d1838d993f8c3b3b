import tasks
import server/scenarios
import ./studio { ann, bo, cy, di, ed, enroll, flo, start_project, tutor, with_class, with_server }

with scenarios

test "a project shows its teams to the class" {
  with_class(class => {
    expect class.by(ann).get("/projects").text_at("items.0.name") == "Still life"
    expect class.by(ann).get("/projects/1").text_at("teams.1.name") == "Green"
    expect studio.teams() == [[ann, bo], [cy, di], [ed, flo]]
    expect class.by(ann).get("/projects/2").status() == 404
  })
}

test "a project's teams must have each student exactly once" {
  with_class(_ => {
    cases: List<List<List<Int>>> = [
      [],
      [[ann, bo, cy], [di, ed]],
      [[ann, bo, cy], [cy, di, ed, flo]],
      [[ann, bo, cy], [di, ed, ed]],
      [[ann, bo, cy], [di, ed, flo, 1]],  // That's the tutor.
      [[ann, bo, cy, di, ed, flo], []],
    ]

    for teams in cases { expect start_project(teams).status() == 400 }
    expect tutor().get("/projects").int_at("items.size") == 1
  })
}

test "two teams can't share a name" {
  with_server(() => {
    _ = (enroll("ann"), enroll("bo"))
    teams = `[{"name":"Red","student_ids":[2]},{"name":"Red","student_ids":[3]}]`
    reply = tutor().post("/projects", `{"name":"Ink","teams":` + teams + "}")
    expect reply.status() == 409 and reply.text_at("code") == "name_taken"
  })
}

test "a late student joins the smallest team of each project, and a tutor joins none" {
  with_class(_ => {
    expect start_project([[ann, bo, cy, di, ed], [flo]]).status() == 201
    gus = enroll("gus").id
    _ = enroll("tess", "tutor")
    expect studio.teams() == [[ann, bo, gus], [cy, di], [ed, flo]]
    expect studio.teams(2) == [[ann, bo, cy, di, ed], [flo, gus]]
  })
}

test "a student who joins while a project is started isn't left out of it" {
  with_server(() => {
    _ = enroll("ann")
    (_, started) = simulate(only: [], () => {
      tasks.all(() => enroll("bo").id, () => start_project([[ann]]).status())
    })

    if started == 201 {
      expect studio.teams().map(team => team.size) == [2]
    } else {
      expect started == 400
    }
  })
}
