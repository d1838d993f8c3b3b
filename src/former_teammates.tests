// Someone who has been on the team that submitted a work may have helped with it.
import sql
import server/scenarios { TestClient }
import ./studio {
  Class, add_person, ann, assign_anyone, assign_to, blue, bo, come_back, critic_ids, cy, di, ed,
  flo, green, leave, move_student, red, second_blue, second_green, second_red, with_class,
  with_old_database, with_two_projects,
}

with scenarios

test "the service chooses a former teammate last, however busy the others are" {
  with_class(class => {
    (id, other) = (class.sketch([ann]), class.sketch([ann]))
    _ = move_student(bo, green)
    for critic in [cy, di, ed, flo] { expect assign_to(critic, other).status() == 201 }
    for critic in [cy, di, ed, flo, bo] { expect assign_anyone(id).int_at("critic_id") == critic }
  })
}

test "a repair passes over a former teammate, even one who left the team in that regrouping" {
  with_class(class => {
    _ = assign_to(cy, class.sketch([ann]))
    _ = studio.dissolve_team(red, [(ann, green), (bo, blue)])
    expect critic_ids() == [ed]
  })
}

test "a stay that ended by leaving the class counts, and a leaving's repair passes over it" {
  with_class(class => {
    _ = assign_to(cy, class.sketch([ann]))
    _ = (leave(bo), move_student(ed, red), come_back(bo))
    expect studio.teams() == [[ann, ed], [cy, di], [bo, flo]]
    _ = leave(cy)
    expect critic_ids() == [di]
  })
}

test "someone who is on the submitting team now has been on it, even if they came later" {
  with_class(class => {
    id = class.sketch([ann])
    _ = (move_student(cy, red), move_student(ann, blue))
    for critic in [di, bo, cy] { expect assign_anyone(id).int_at("critic_id") == critic }
  })
}

test "it's only the team that submitted the work that counts" {
  with_class(class => {
    id = class.draft([ann])
    _ = (move_student(ann, green), move_student(cy, blue))
    expect class.submit(ann, id).status() == 204
    for critic in [bo, ed, flo, cy] { expect assign_anyone(id).int_at("critic_id") == critic }
  })
}

fn bo_is_chosen_last(class: Class, tess: TestClient) {
  id = class.sketch([ann])
  expect move_student(bo, green, caller: tess).status() == 200
  for critic in [cy, di, ed, flo, bo] {
    expect assign_anyone(id, tess).int_at("critic_id") == critic
  }
}

fn bo_is_passed_over_but_can_be_named(class: Class, tess: TestClient) {
  id = class.sketch([ann], project: 2)
  expect assign_to(cy, id, tess).int_at("id") == 6
  expect move_student(bo, second_blue, project: 2, caller: tess).status() == 200
  expect move_student(cy, second_red, project: 2, caller: tess).json_at("critiques.reassigned")
    == `[{"critique_id":6,"from_critic_id":4,"to_critic_id":5}]`

  expect assign_to(bo, id, tess).status() == 201
  expect move_student(ed, second_green, project: 2, caller: tess).json_at("critiques.reassigned")
    == "[]"
}

test "a former teammate is chosen last in each project, but a tutor can name them, and that stands" {
  with_two_projects((class, tess) => {
    bo_is_chosen_last(class, tess)
    bo_is_passed_over_but_can_be_named(class, tess)
  })
}

// Bo was moved from Red, which submitted Ann's work. Cy's critique of it is on hold.
const old_rows: Sql = """
  insert into project (name) values ('Still life');
  insert into team (project_id, name) values (1, 'Red'), (1, 'Green');
  with joined as (
    insert into person (name, role) values ('ann', 'student'), ('bo', 'student'), ('cy', 'student'))
  insert into seat values (1, 2, 1), (1, 3, 2), (1, 4, 1);
  insert into departure (student_id, team_id) values (3, 1);
  insert into work (project_id, team_id, started_by, title, body) values (1, 1, 2, 'Pears', '');
  insert into maker values (1, 2);
  update work set submitted_at = now();
  insert into critique (project_id, work_id, critic_id) values (1, 1, 4)
  """

test "a stay that an earlier build saved counts, and a joining's repair passes over it" {
  with_old_database(:before_admins_token_ended, rows: old_rows, () => {
    expect add_person("di").int_at("critiques.reassigned.0.to_critic_id") == di
    expect assign_anyone(1).int_at("critic_id") == bo
  })
}
