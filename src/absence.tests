// Leavings and returns that crash, that race, or that meet data from before there were any.
import sql
import tasks
import server/scenarios { wait }
import ./studio {
  Class, ann, assign_to, bo, come_back, critic_ids, cy, di, ed, enroll, flo, green, held_ids, leave,
  move_student, refusal, start_project, teams, tutor, with_class, with_old_database, with_server,
}

with scenarios

// Ann is in two projects, and has a draft in each. She's to critique Cy's sketch.
fn keep_ann_busy(class: Class) {
  _ = start_project([[ann], [bo, cy, di, ed, flo]])
  _ = (class.draft([ann]), class.draft([ann], project: 2), assign_to(ann, class.sketch([cy])))
}

// Whether each thing that follows from Ann's being in the class is so.
fn signs_of_ann() -> List<Bool> {
  [
    tutor().get("/people").json_at("items.1.has_left") == "false",
    teams().any(team => team.has(ann)),
    teams(project: 2).any(team => team.has(ann)),
    tutor().get("/works/1").json_at("team_id") != "null",
    tutor().get("/works/2").json_at("team_id") != "null",
  ]
}

test "a leaving is saved whole and once, whatever fails" {
  set_time_limit(5m)
  with_class(class => {
    keep_ann_busy(class)
    retrying = tutor().with_header("idempotency-key", "k")
    _ = simulate(() => leave(ann, retrying))
    wait(1m)  // A write can outlast its connection.
    expect signs_of_ann() == List.filled(5, critic_ids() == [ann])

    expect leave(ann, retrying).int_at("projects.0.critiques.reassigned.0.to_critic_id") == bo
    expect not signs_of_ann().has(true) and critic_ids() == [bo]
    expect tutor().get("/students/{ann}/portfolio").int_at("teams.size") == 2
  })
}

test "a return is saved whole and once, whatever fails" {
  set_time_limit(5m)
  with_class(class => {
    keep_ann_busy(class)
    _ = leave(ann)
    retrying = tutor().with_header("idempotency-key", "k")
    _ = simulate(() => come_back(ann, retrying))
    wait(1m)
    expect Set.of(signs_of_ann()).size == 1

    expect come_back(ann, retrying).int_at("projects.1.passed_drafts.size") == 1
    expect not signs_of_ann().has(false)
    expect tutor().get("/students/{ann}/portfolio").int_at("teams.size") == 4
  })
}

test "when the last two students leave at once, one of them stays" {
  with_server(() => {
    _ = start_project([[enroll("ann").id], [enroll("bo").id]])
    replies = simulate(only: [], () => tasks.map_index(2, at => leave(ann + at)))
    stayed = replies.find_where(reply => reply.status() != 200) else panic("both left")
    expect refusal(replies[stayed]) == "409 last_student" and teams() == [[ann + stayed]]
  })
}

test "a draft that's started as its maker leaves is refused or shelved" {
  with_class(class => {
    (started, left) = simulate(only: [], () => {
      tasks.all(
        () => class.by(ann).post("/projects/1/works", `{"title":"Pears"}`),
        () => leave(ann),
      )
    })

    if left.json_at("projects.0.passed_drafts") == "[]" {
      expect refusal(started) == "403 has_left" and tutor().get("/works/1").status() == 404
    } else {
      expect started.status() == 201 and tutor().get("/works/1").json_at("team_id") == "null"
    }
  })
}

test "a critique that's assigned as its critic leaves is refused or handed on" {
  with_class(class => {
    id = class.sketch([cy])
    (assigned, _) = simulate(only: [], () => tasks.all(() => assign_to(ann, id), () => leave(ann)))
    if assigned.status() == 201 {
      expect critic_ids() == [bo]
    } else {
      expect refusal(assigned) == "409 not_eligible" and critic_ids() == []
    }
  })
}

test "a project that's made as a student returns is refused or has them" {
  with_class(_ => {
    _ = leave(ann)
    (made, returned) = simulate(only: [], () => {
      tasks.all(() => start_project([[bo, cy, di], [ed, flo]]), () => come_back(ann))
    })

    if returned.int_at("projects.size") == 2 {
      expect teams(project: 2) == [[bo, cy, di], [ann, ed, flo]]
    } else {
      expect refusal(made) == "400 not_the_class"
    }
  })
}

// Ann has a draft, and is to critique Bo's sketch.
const old_rows: Sql = """
  insert into project (name) values ('Still life');
  insert into team (project_id, name) values (1, 'Red'), (1, 'Green');
  with joined as (insert into person (name, role) values ('ann', 'student'), ('bo', 'student'))
  insert into seat values (1, 2, 1), (1, 3, 2);
  insert into work (project_id, team_id, started_by, title, body)
    values (1, 1, 2, 'Pears', ''), (1, 2, 3, 'Plums', '');
  insert into maker values (1, 2), (2, 3);
  update work set submitted_at = now() where id = 2;
  insert into critique (project_id, work_id, critic_id) values (1, 2, 2)
  """

test "everyone who was stored before students could leave is in the class, and can leave it" {
  with_old_database(:before_leaving, rows: old_rows, () => {
    for at in 0..3 {
      expect tutor().get("/people").json_at("items.{at}.has_left") == "false"
    }

    expect held_ids() == []

    expect leave(ann).json_at("projects.0.passed_drafts.0.to_team_id") == "null"
    expect teams() == [[bo]] and held_ids() == [1]
    expect come_back(ann).int_at("projects.0.passed_drafts.0.to_team_id") == green
  })
}
