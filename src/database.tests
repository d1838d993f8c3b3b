// No route should send these statements. The database has to refuse them all the same.
import error
import sql
import server/db { Db }
import server/scenarios
import server/test_db
import ./studio {
  ann, assign_to, bo, cy, di, ed, flo, mark, move_student, red, say, start_project, tutor,
  with_class,
}

with scenarios

fn attempt(statement: Sql) -> Text { attempt_statement(db.unchecked(statement)) }

// Returns "it was saved", or else the database's words, which name the rule that was broken.
fn attempt_statement(statement: sql.Statement) -> Text {
  with db.Pool = db.new_pool(), Db = test_db.of_scene() {
    db.transaction(tx => tx.execute(statement)) catch error.Error(e) { return e.operator_message() }
  }

  "it was saved"
}

test "the database keeps each student in the class on exactly one team of each project" {
  with_class(_ => {
    expect attempt("insert into seat values (1, 2, 2)").contains("seat_pkey")
    expect attempt("delete from seat where student_id = 2").contains("only_a_leaver_loses_a_seat")
    expect attempt("update seat set student_id = 1 where student_id = 2")
      .contains("seat_keeps_its_student")
    expect attempt("insert into project (name) values ('Ink')").contains("project_seats_the_class")
    expect attempt("insert into person (name, role) values ('gus', 'student')")
      .contains("student_is_seated")
    expect attempt("update person set role = 'student' where id = 1").contains("role_is_final")
  })
}

const ann_leaves: Sql = """
  with unseated as (delete from seat where student_id = 2)
  update person set has_left = true where id = 2
  """

test "the database keeps a student off every team from when they leave until they return" {
  with_class(_ => {
    expect attempt("update person set has_left = true where id = 1").contains("only_students_leave")
    expect attempt("update person set has_left = true where id = 2")
      .contains("seats_follow_the_student")
    expect attempt(ann_leaves) == "it was saved"
    expect tutor().get("/people").json_at("items.1.has_left") == "true"

    expect attempt("insert into seat values (1, 2, 1)").contains("leaver_gains_no_seat")
    expect attempt("update person set has_left = false").contains("seats_follow_the_student")
    expect attempt(
      "with seated as (insert into seat values (1, 2, 1)) update person set has_left = false"
    ) == "it was saved"
  })
}

test "the database lets a student who has left keep a critique, but not gain or write one" {
  with_class(class => {
    _ = (assign_to(ann, class.sketch([cy])), assign_to(bo, class.sketch([di])))
    expect attempt(ann_leaves) == "it was saved"
    expect attempt("update critique set is_written = true where id = 1")
      .contains("critic_is_seated")
    expect attempt("update critique set critic_id = 2 where id = 2").contains("critic_is_seated")
    expect attempt("insert into critique (project_id, work_id, critic_id) values (1, 2, 2)")
      .contains("new_critic_is_seated")
  })
}

test "the database keeps submitted work, its authors and its mark" {
  with_class(class => {
    expect mark(class.sketch([ann]), 70).status() == 204
    expect attempt("update work set team_id = 2").contains("submitted_work_is_final")
    expect attempt("update work set submitted_at = null").contains("submitted_work_is_final")
    expect attempt("insert into maker values (1, 3)").contains("only_drafts_gain_makers")
    expect attempt("update maker set student_id = 3").contains("credit_is_final")
    expect attempt("delete from maker").contains("credit_is_kept")
    expect attempt("delete from mark").contains("mark_is_kept")

    _ = class.sketch([bo])
    expect attempt("update mark set work_id = 2").contains("mark_keeps_its_work")
  })
}

test "the database lets a draft have no team, but not a submitted work" {
  with_class(class => {
    id = class.draft([ann])
    expect attempt("update work set team_id = null") == "it was saved"
    shelved = tutor().get("/works/{id}")
    expect shelved.json_at("team_id") == "null" and shelved.json_at("team_name") == "null"
    expect attempt("update work set submitted_at = now()").contains("submitted_work_has_a_team")
  })
}

test "the database keeps a maker from being their own critic" {
  with_class(class => {
    expect assign_to(cy, class.sketch([ann])).status() == 201
    expect attempt("update critique set critic_id = 2").contains("critic_is_no_maker")
    expect attempt("insert into critique (project_id, work_id, critic_id) values (1, 1, 2)")
      .contains("critic_is_no_maker")
  })
}

test "the database keeps each critique, and a written one with its critic" {
  with_class(class => {
    _ = assign_to(cy, class.sketch([ann]))
    expect attempt("delete from critique").contains("critique_is_kept")
    expect say(class.by(cy), "/critiques/1", "Too dark").status() == 201
    expect attempt("update critique set critic_id = 5").contains("written_critique_is_final")
  })
}

// Tries to write critique 1, of Ann's work 1, as this student.
fn attempt_to_critique(writer: Int) -> Text {
  attempt_statement("""
    with given as (
      insert into feedback (writer_id, text, work_id, critique_id)
      values ({writer}, 'Perfect', 1, 1) returning id)
    insert into recipient select {ann}, id from given
    """)
}

test "the database keeps an author's teammate from writing a critique" {
  with_class(class => {
    _ = (assign_to(cy, class.sketch([ann])), start_project([[ann, bo, cy, di, ed, flo]]))
    for writer in [ann, bo] {
      expect attempt_to_critique(writer).contains("critique_is_by_outsider")
    }

    expect attempt_to_critique(cy) == "it was saved"
  })
}

test "the database keeps feedback as it was given, with the students that it was given to" {
  with_class(_ => {
    expect say(tutor(), "/teams/{red}", "Share the easel").status() == 201
    expect move_student(cy, red).status() == 200
    expect attempt("update feedback set text = 'Well done'").contains("feedback_is_final")
    expect attempt("update recipient set student_id = 4 where student_id = 2")
      .contains("recipient_is_final")
    expect attempt("delete from recipient where student_id = 2").contains("recipient_is_kept")
    expect attempt("insert into recipient select 4, id from feedback")
      .contains("only_new_feedback_gains_recipients")
    expect attempt("with lost as (delete from recipient) delete from feedback").contains("_is_kept")
  })
}

// Tries to give feedback about a work or a team, or neither, to these students.
fn attempt_to_address(work: Int?, team: Int?, students: List<Int>) -> Text {
  attempt_statement("""
    with given as (
      insert into feedback (writer_id, text, work_id, team_id) values (1, 'Hello', {work}, {team})
      returning id)
    insert into recipient select unnest({students}::bigint[]), id from given
    """)
}

test "the database has feedback go to exactly the students that it's about" {
  with_class(class => {
    work = class.sketch([ann, bo])
    expect move_student(cy, red).status() == 200
    cases: List<(Int?, Int?, List<Int>)> = [
      (work, none, [ann, bo]),
      (none, red, [ann, bo, cy]),
      (none, none, [cy]),
    ]
    for (work_id, team_id, meant) in cases {
      expect attempt_to_address(work_id, team_id, meant) == "it was saved"
      for wrong in [meant[1..], meant + [di], []] {
        expect attempt_to_address(work_id, team_id, wrong).contains("feedback_reaches_its_students")
      }
    }
  })
}
