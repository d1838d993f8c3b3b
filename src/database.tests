// No route should send these statements. The database has to refuse them all the same.
import error
import sql
import server/db { Db }
import server/scenarios
import server/test_db
import ./studio { ann, assign_to, cy, mark, say, with_class }

with scenarios

// Returns the failure's words, which name the rule that was broken.
fn refusal(statement: Sql) -> Text {
  with db.Pool = db.new_pool(), Db = test_db.of_scene() {
    db.transaction(tx => tx.execute(db.unchecked(statement))) catch error.Error(e) {
      return e.operator_message()
    }
  }

  "it was saved"
}

test "the database keeps each student on exactly one team of each project" {
  with_class(_ => {
    expect refusal("insert into seat values (1, 2, 2)").contains("seat_pkey")
    expect refusal("delete from seat where student_id = 2").contains("seat_is_kept")
    expect refusal("update seat set student_id = 1 where student_id = 2")
      .contains("seat_keeps_its_student")
    expect refusal("insert into project (name) values ('Ink')").contains("project_seats_everyone")
    expect refusal("insert into person (name, role) values ('gus', 'student')")
      .contains("student_is_seated")
  })
}

test "the database keeps submitted work, its authors and its mark" {
  with_class(class => {
    expect mark(class.sketch([ann]), 70).status() == 204
    expect refusal("update work set team_id = 2").contains("submitted_work_is_final")
    expect refusal("update work set submitted_at = null").contains("submitted_work_is_final")
    expect refusal("insert into maker values (1, 3)").contains("only_drafts_gain_makers")
    expect refusal("update maker set student_id = 3").contains("credit_is_final")
    expect refusal("delete from maker").contains("credit_is_kept")
    expect refusal("delete from mark").contains("mark_is_kept")
  })
}

test "the database keeps a maker from being their own critic" {
  with_class(class => {
    expect assign_to(cy, class.sketch([ann])).status() == 201
    expect refusal("update critique set critic_id = 2").contains("critic_is_no_maker")
    expect refusal("insert into critique (project_id, work_id, critic_id) values (1, 1, 2)")
      .contains("critic_is_no_maker")
  })
}

test "the database keeps a written critique with its critic" {
  with_class(class => {
    _ = assign_to(cy, class.sketch([ann]))
    expect say(class.by(cy), "/critiques/1", "Too dark").status() == 201
    expect refusal("update critique set critic_id = 5").contains("written_critique_is_final")
  })
}
