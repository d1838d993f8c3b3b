// A student who joins late may be the only one who can take over a critique on hold.
import sql
import tasks
import server/scenarios { wait }
import ./studio {
  Class, add_person, ann, assign_to, blue, bo, combine_teams, critic_ids, cy, di, ed, flo, held_ids,
  move_student, red, say, sign_in, start_project, teams, tutor, with_class, with_old_database,
}

with scenarios

// Cy's critique of Ann's sketch is on hold, since the only outsider is Di, who has the other.
fn hold_first_critique(class: Class) {
  _ = combine_teams(blue, red)
  id = class.sketch([ann])
  _ = (assign_to(cy, id), assign_to(di, id))
  expect move_student(cy, red).json_at("critiques.unrepaired_ids") == "[1]"
}

test "a late student takes over a critique on hold as they join, and a tutor doesn't" {
  with_class(class => {
    hold_first_critique(class)
    expect add_person("tess", "tutor").json_at("critiques")
      == `{"reassigned":[],"unrepaired_ids":[]}`
    expect held_ids() == [1]

    late = add_person("gus").int_at("id")
    expect teams() == [[ann, bo, cy, ed, flo], [di, late]]
    expect critic_ids() == [late, di] and held_ids() == []
  })
}

test "a joining repairs and reports every project, oldest first" {
  with_class(class => {
    // Critiques 1 and 2 are in the newer project, and Gus can only take one of them.
    team_ids = start_project([[ann, bo, ed], [cy, di], [flo]]).json_at("team_ids")
    expect team_ids == "[4,5,6]"
    newer = class.sketch([ann], project: 2)
    _ = (assign_to(cy, newer), assign_to(di, newer), assign_to(flo, newer))
    _ = combine_teams(5, 4, project: 2)

    _ = combine_teams(blue, red)
    older = class.sketch([ann])
    _ = (assign_to(cy, older), assign_to(di, older), move_student(cy, red))

    reply = add_person("gus")
    expect reply.json_at("critiques.reassigned")
      == `[{"critique_id":4,"from_critic_id":4,"to_critic_id":8},`
        + `{"critique_id":1,"from_critic_id":4,"to_critic_id":8}]`
    expect reply.json_at("critiques.unrepaired_ids") == "[2]"
  })
}

test "a joining and its repairs are saved together and once, whatever fails" {
  set_time_limit(5m)
  with_class(class => {
    hold_first_critique(class)
    retrying = tutor().with_header("idempotency-key", "k")
    _ = simulate(() => add_person("gus", caller: retrying))
    wait(1m)  // A write can outlast its connection.
    expect critic_ids() == [teams()[1].get(1) else cy, di]

    reply = add_person("gus", caller: retrying)
    gus = reply.int_at("id")
    expect reply.int_at("critiques.reassigned.0.to_critic_id") == gus
    expect teams()[1] == [di, gus] and critic_ids() == [gus, di]
  })
}

test "of two students who join at once, the first takes over the critique and keeps it" {
  with_class(class => {
    hold_first_critique(class)
    replies = simulate(only: [], () => tasks.map_index(2, at => add_person("late {at}")))
    in_order = replies.sorted_by(reply => reply.int_at("id"))
    expect in_order.map(reply => reply.int_at("critiques.reassigned.size")) == [1, 0]
    expect critic_ids() == [in_order[0].int_at("id"), di]
  })
}

test "a student who joins while a critique is put on hold takes it over" {
  with_class(class => {
    _ = combine_teams(blue, red)
    id = class.sketch([ann])
    _ = (assign_to(cy, id), assign_to(di, id))
    (joined, moved) = simulate(only: [], () => {
      tasks.all(() => add_person("gus"), () => move_student(cy, red))
    })

    expect moved.status() == 200 and critic_ids() == [joined.int_at("id"), di]
  })
}

// Before there were holds, Bo and Cy were left as critics of their teammate Ann, and Bo wrote his.
// Di joined later, and took over nothing.
const old_rows: Sql = """
  insert into project (name) values ('Still life');
  insert into team (project_id, name) values (1, 'Red'), (1, 'Green');
  with joined as (
    insert into person (name, role)
    values ('ann', 'student'), ('bo', 'student'), ('cy', 'student'), ('di', 'student'))
  insert into seat values (1, 2, 1), (1, 3, 1), (1, 4, 1), (1, 5, 2);
  insert into work (project_id, team_id, started_by, title, body) values (1, 1, 2, 'Pears', '');
  insert into maker values (1, 2);
  update work set submitted_at = now();
  insert into critique (project_id, work_id, critic_id, is_written)
    values (1, 1, 3, true), (1, 1, 4, false);
  with given as (
    insert into feedback (writer_id, text, work_id, critique_id) values (3, 'Perfect', 1, 1)
    returning id)
  insert into recipient select 2, id from given
  """

test "a critique that was stored before there were holds is on hold, until a joining repairs it" {
  with_old_database(:before_holds, rows: old_rows, () => {
    expect held_ids() == [2]
    expect say(sign_in("cy", cy).client, "/critiques/2", "Perfect").text_at("code") == "on_hold"

    // Di is no busier than the newcomer, and joined first.
    expect add_person("ed").json_at("critiques.reassigned")
      == `[{"critique_id":2,"from_critic_id":4,"to_critic_id":5}]`
    expect critic_ids() == [bo, di]
    expect tutor().get("/students/{ann}/feedback").text_at("items.0.text") == "Perfect"
  })
}
