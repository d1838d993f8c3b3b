// A tutor moves a student, or dissolves, combines or splits teams.
import tasks
import server/scenarios { wait }
import ./studio {
  ann, assign_to, blue, bo, combine_teams, critic_ids, cy, di, dissolve_team, ed, flo, green,
  makers, mark, move_student, red, refusal, say, split_team, start_project, teams, tutor,
  with_class,
}
import ./term { reach_midterm }
import ./term_rules { check_regrouping, check_rules, look }

with scenarios

test "a tutor moves, combines, splits and dissolves, in one project alone" {
  with_class(class => {
    _ = start_project([[ann, cy, ed], [bo, di, flo]])
    expect class.by(ann).post("/projects/1/move", `{"student_id":2,"team_id":2}`).status() == 403
    expect move_student(ann, green).json_at("moved_students")
      == `[{"student_id":2,"from_team_id":1,"to_team_id":2}]`
    expect teams() == [[bo], [ann, cy, di], [ed, flo]]

    expect combine_teams(green, blue).status() == 200
    expect teams() == [[bo], [ann, cy, di, ed, flo]]

    gold = split_team(blue, [cy, flo], "Gold").int_at("moved_students.0.to_team_id")
    expect teams() == [[bo], [ann, di, ed], [cy, flo]]

    expect dissolve_team(gold, [(flo, blue)]).status() == 200
    expect teams() == [[bo, cy], [ann, di, ed, flo]]
    expect teams(2) == [[ann, cy, ed], [bo, di, flo]]
  })
}

test "a refused regrouping changes nothing" {
  with_class(_ => {
    elsewhere = start_project([[ann, bo, cy, di, ed, flo]]).int_at("team_ids.0")
    expect move_student(ann, elsewhere).text_at("code") == "no_such_team"
    expect move_student(1, red).text_at("code") == "no_such_student"
    expect dissolve_team(red, [(ann, green), (bo, elsewhere)]).text_at("code") == "no_such_team"
    expect split_team(red, [ann], "Blue").text_at("code") == "name_taken"
    expect split_team(red, [ann, bo], "Gold").text_at("code") == "not_a_split"
    expect tutor().post("/projects/9/dissolve", `{"team_id":1}`).status() == 404
    expect teams() == [[ann, bo], [cy, di], [ed, flo]]
    expect split_team(red, [ann], "Gold").status() == 200
  })
}

test "a split's name is checked before its team, and an ended team's name is still taken" {
  with_class(_ => {
    expect combine_teams(blue, green).status() == 200
    for team in [green, blue] {
      expect refusal(split_team(team, [ed], "Blue")) == "409 name_taken"
    }

    expect refusal(split_team(blue, [ed], "Gold")) == "409 no_such_team"
    expect split_team(green, [ed], "Gold").status() == 200
  })
}

test "submitted work keeps its authors, its team's name and its mark" {
  with_class(class => {
    id = class.sketch([ann, bo])
    _ = mark(id, 70)
    before = class.by(ann).get("/works/{id}").body
    _ = (move_student(cy, red), move_student(ann, blue), dissolve_team(red))
    expect class.by(ann).get("/works/{id}").body == before
    expect makers(id) == [ann, bo]
  })
}

test "a draft follows most of its contributors, and one who is left behind keeps their credit" {
  with_class(class => {
    _ = move_student(cy, red)
    id = class.draft([ann, bo, cy])
    expect move_student(ann, blue).json_at("passed_drafts") == "[]"
    expect class.submit(ann, id).text_at("code") == "other_team"
    expect class.by(ed).get("/works/{id}").status() == 404

    expect move_student(bo, blue).json_at("passed_drafts")
      == `[{"work_id":1,"from_team_id":1,"to_team_id":3}]`
    expect class.submit(cy, id).text_at("code") == "other_team"
    expect class.credit(ann, id, ed).status() == 204 and class.submit(ed, id).status() == 204
    expect makers(id) == [ann, bo, cy, ed]
    expect class.by(cy).get("/works/{id}").text_at("team_name") == "Blue"
  })
}

test "a critique stays with a student who moves, until they and an author are on one team" {
  with_class(class => {
    id = class.sketch([ann, bo])
    _ = (assign_to(cy, id), assign_to(ed, id))
    expect move_student(cy, blue).json_at("critiques") == `{"reassigned":[],"unrepaired_ids":[]}`
    expect move_student(cy, red).json_at("critiques.reassigned")
      == `[{"critique_id":1,"from_critic_id":4,"to_critic_id":5}]`
    expect class.by(cy).get("/works/{id}").status() == 404
    expect class.by(di).get("/works/{id}").status() == 200

    _ = move_student(bo, green)  // This time it's the author who moves.
    expect critic_ids() == [flo, ed]
  })
}

test "moving a student back doesn't return a critique that was handed on" {
  with_class(class => {
    expect assign_to(ann, class.sketch([di])).int_at("id") == 1
    expect move_student(ann, green).json_at("critiques.reassigned")
      == `[{"critique_id":1,"from_critic_id":2,"to_critic_id":3}]`
    expect move_student(ann, red).json_at("critiques.reassigned") == "[]"
    expect say(class.by(ann), "/critiques/1", "Too dark").status() == 404
    expect say(class.by(bo), "/critiques/1", "Too dark").status() == 201
  })
}

test "a critique that nobody can take over is reported, and repaired by a later regrouping" {
  with_class(class => {
    _ = assign_to(cy, class.sketch([ann]))
    _ = combine_teams(blue, red)
    expect combine_teams(green, red).json_at("critiques.unrepaired_ids") == "[1]"
    expect critic_ids() == [cy]
    expect split_team(red, [flo], "Gold").json_at("critiques.unrepaired_ids") == "[]"
    expect critic_ids() == [flo]
  })
}

// ## Crashes and races

test "a regrouping is done whole and once, whatever fails" {
  set_time_limit(5m)
  with_class(class => {
    reach_midterm(class)
    before = look(1)
    retrying = tutor().with_header("idempotency-key", "k")
    _ = simulate(() => retrying.post("/projects/1/dissolve", `{"team_id":1}`))
    wait(1m)  // A write can outlast its connection, and `look` sends several requests.
    check_rules(before, look(1), class)
    check_regrouping(before, look(1))

    expect retrying.post("/projects/1/dissolve", `{"team_id":1}`).int_at("moved_students.size") == 2
    check_rules(before, look(1), class)
    check_regrouping(before, look(1))
    expect teams() == [[ann, cy, di], [bo, ed, flo]]
    expect tutor().get("/students/{ann}/portfolio").int_at("teams.size") == 2
  })
}

test "two tutors who combine the same teams in opposite ways leave one team" {
  with_class(_ => {
    (one, other) = simulate(only: [], () => {
      tasks.all(() => combine_teams(red, green).status(), () => combine_teams(green, red).status())
    })

    expect [one, other].sorted() == [200, 409]
    expect teams() == [[ann, bo, cy, di], [ed, flo]]
  })
}

test "a draft that's started while its maker is moved ends up on their new team" {
  with_class(class => {
    (id, status) = simulate(only: [], () => {
      tasks.all(() => class.draft([ann]), () => move_student(ann, blue).status())
    })

    expect status == 200 and tutor().get("/works/{id}").int_at("team_id") == blue
  })
}

test "a critique that's assigned while its critic joins the author isn't left invalid" {
  with_class(class => {
    id = class.sketch([ann])
    (assigned, moved) = simulate(only: [], () => {
      tasks.all(() => assign_to(cy, id).status(), () => move_student(cy, red).status())
    })

    expect moved == 200
    if assigned == 201 {
      expect critic_ids() == [di]
    } else {
      expect assigned == 409 and critic_ids().is_empty()
    }
  })
}

test "a client that's slow to send its request doesn't hold up the class" {
  with_class(class => {
    slow = class.by(ann).with_slow_body(20s)
    (started, moved) = tasks.all(
      () => slow.post("/projects/1/works", `{"title":"Pears"}`),
      () => {
        wait(5s)
        tutor().with_timeout(1s).post("/projects/1/move", `{"student_id":2,"team_id":3}`)
      },
    )

    expect moved.status() == 200 and started.status() == 201
  })
}
