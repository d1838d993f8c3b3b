// A student who has left comes back to the class. The last test in leaving.tests has a return too.
import tasks
import server/scenarios { wait }
import server/test_db
import ./leaving { keep_ann_busy, signs_of_ann }
import ./studio {
  ann, assign_to, blue, bo, combine_teams, come_back, credit, critic_ids, cy, di, ed, enroll, flo,
  green, held_ids, holder, leave, move_student, pass_draft, red, refusal, revise, say,
  start_project, teams, tutor, with_class,
}

with scenarios

test "any tutor seats a returning student in every project, even one that was made meanwhile" {
  with_class(class => {
    _ = (leave(ann), move_student(cy, red), start_project([[bo, cy, di], [ed], [flo]]))
    reply = come_back(ann, enroll("tess", "tutor").client)
    expect reply.json_at("projects.1")
      == `{"project_id":2,"moved_students":[{"student_id":2,"from_team_id":null,"to_team_id":5}],`
        + `"passed_drafts":[],"critiques":{"reassigned":[],"unrepaired_ids":[]}}`
    expect teams() == [[bo, cy], [ann, di], [ed, flo]]
    expect teams(project: 2) == [[bo, cy, di], [ann, ed], [flo]]

    expect class.by(ann).get("/me").json_at("has_left") == "false"
    expect class.by(ann).get("/works/{class.draft([ann], project: 2)}").int_at("team_id") == 5
  })
}

test "only a student who has left can return" {
  with_class(class => {
    _ = leave(ann)
    rows = test_db.read_rows()
    for caller in [ann, bo] { expect come_back(ann, class.by(caller)).status() == 403 }
    for id in [1, 999] { expect come_back(id).status() == 404 }
    expect refusal(come_back(bo)) == "409 not_left"
    expect test_db.read_rows() == rows
  })
}

test "a shelved draft passes to the first contributor to return, and stays there in a tie" {
  with_class(class => {
    id = class.draft([ann, bo])
    _ = (leave(ann), leave(bo), move_student(ed, green))
    expect come_back(bo).json_at("projects.0.passed_drafts")
      == `[{"work_id":1,"from_team_id":null,"to_team_id":3}]`
    _ = move_student(ed, blue)
    expect come_back(ann).json_at("projects.0.passed_drafts") == "[]"
    expect teams() == [[ann, cy, di], [bo, ed, flo]] and class.submit(bo, id).status() == 204
  })
}

test "a draft that went on without its maker stays in a tie at their return, until a tutor passes it" {
  with_class(class => {
    id = class.draft([ann])
    expect credit(id, cy).status() == 204
    expect leave(ann).json_at("projects.0.passed_drafts")
      == `[{"work_id":1,"from_team_id":1,"to_team_id":2}]`

    edited = revise(class.by(cy), id, title: "Plums")
    expect edited.status() == 200 and edited.int_at("version") == 2
    portfolio = class.by(ann).get("/students/{ann}/portfolio")
    expect portfolio.text_at("works.items.0.title") == "Plums"
    expect portfolio.text_at("works.items.0.team_name") == "Green"

    returned = come_back(ann)
    expect returned.int_at("projects.0.moved_students.0.to_team_id") == red
    expect returned.json_at("projects.0.passed_drafts") == "[]"
    expect pass_draft(id, red).status() == 204 and holder(id) == red
  })
}

test "a returning critic keeps what they still have, and doesn't take back what was handed on" {
  with_class(class => {
    _ = combine_teams(blue, red)
    (first, second) = (class.sketch([ann]), class.sketch([ann]))
    _ = (assign_to(cy, first), assign_to(cy, second), assign_to(di, second), leave(cy))
    expect critic_ids() == [di, cy, di] and held_ids() == [2]

    expect come_back(cy).json_at("projects.0.critiques") == `{"reassigned":[],"unrepaired_ids":[]}`
    expect critic_ids() == [di, cy, di] and held_ids() == []
    expect say(class.by(cy), "/critiques/2", "Too dark").status() == 201
  })
}

test "an author's return puts their new teammate's critique on hold" {
  with_class(class => {
    _ = (combine_teams(green, red), combine_teams(blue, red))
    id = class.sketch([ann])
    _ = (leave(ann), assign_to(bo, id))
    expect come_back(ann).json_at("projects.0.critiques")
      == `{"reassigned":[],"unrepaired_ids":[1]}`
    expect refusal(say(class.by(bo), "/critiques/1", "Perfect")) == "409 on_hold"
  })
}

// ## Crashes and races

test "a return is saved whole and once, whatever fails" {
  set_time_limit(5m)
  with_class(class => {
    keep_ann_busy(class)
    _ = leave(ann)
    retrying = tutor().with_header("idempotency-key", "k")
    _ = simulate(() => come_back(ann, retrying))
    wait(1m)
    expect Set.of(signs_of_ann()).size == 1

    expect come_back(ann, retrying).int_at("projects.1.passed_drafts.size") == 1
    expect not signs_of_ann().has(false)
    expect tutor().get("/students/{ann}/portfolio").int_at("teams.size") == 4
  })
}

test "a project that's made as a student returns is refused or has them" {
  with_class(_ => {
    _ = leave(ann)
    (made, returned) = simulate(only: [], () => {
      tasks.all(() => start_project([[bo, cy, di], [ed, flo]]), () => come_back(ann))
    })

    if returned.int_at("projects.size") == 2 {
      expect teams(project: 2) == [[bo, cy, di], [ann, ed, flo]]
    } else {
      expect refusal(made) == "400 not_the_class"
    }
  })
}
