// The tables, and the rules that the database keeps for every route.
import server/db
import server/db_rules
import server/idempotency_sql

pub type Migrations {}

const critic_is_seated: Literal =
  "exists (select 1 from seat where project_id = new.project_id and student_id = new.critic_id)"

// At startup the server runs any of these that it hasn't run before. To change a table, add a step
// at the end, and never edit one that has run.
pub Migrations is db.Schema {
  steps = [
    // Another app has another id, so neither starts on the other's database.
    db.app_id("db3db12b7db3e285"),
    idempotency_sql.create_table,
    db.step(
      "create_person",
      """
        create table person (
          id bigserial primary key,
          name text not null,
          role text not null check (role in ('student', 'tutor')),
          token_hash bytea unique);
        insert into person (name, role) values ('admin', 'tutor')
        """,
    ),
    // A seat is a student's place on a team. A team has ended once it has no seats, but its row
    // stays, since work and feedback name it.
    db.step(
      "create_project",
      """
        create table project (id bigserial primary key, name text not null);
        create table team (
          id bigserial primary key,
          project_id bigint not null references project,
          name text not null,
          unique (project_id, name),
          unique (project_id, id));
        create table seat (
          project_id bigint not null,
          student_id bigint not null references person,
          team_id bigint not null,
          primary key (project_id, student_id),
          foreign key (project_id, team_id) references team (project_id, id));
        create index seat_by_team on seat (team_id);
        create index seat_by_student on seat (student_id)
        """,
    ),
    // No longer in force. It's dropped below, where project_seats_the_class takes its place, and
    // leaves out students who have left.
    db_rules.on_insert(
      "project_seats_everyone",
      "project",
      """
        not exists (
          select id from person where role = 'student'
          except select student_id from seat where project_id = new.id)
        """,
    ),
    db_rules.on_insert(
      "student_is_seated",
      "person",
      """
        new.role <> 'student' or not exists (
          select id from project except select project_id from seat where student_id = new.id)
        """,
    ),
    db_rules.on_update(
      "seat_keeps_its_student",
      "seat",
      "new.project_id = old.project_id and new.student_id = old.student_id",
    ),
    // No longer in force. It's dropped below, where only_a_leaver_loses_a_seat takes its place.
    db_rules.on_delete("seat_is_kept", "seat", "false"),
    db.step(
      "create_work",
      """
        create table work (
          id bigserial primary key,
          project_id bigint not null,
          team_id bigint not null,
          started_by bigint not null references person,
          title text not null,
          body text not null,
          version bigint not null default 1,
          foreign key (project_id, team_id) references team (project_id, id));
        create index work_by_project on work (project_id, id);
        create index work_by_team on work (team_id);
        create table maker (
          work_id bigint not null references work,
          student_id bigint not null references person,
          primary key (work_id, student_id));
        create index maker_by_student on maker (student_id, work_id)
        """,
    ),
    db_rules.on_update("credit_is_final", "maker", "false"),
    db_rules.on_delete("credit_is_kept", "maker", "false"),
    // A mark has its own table, so that a submitted work's row never has to change.
    db.step(
      "submit_and_mark",
      """
        alter table work add column submitted_at timestamptz;
        create table mark (
          work_id bigint primary key references work,
          points bigint not null check (points between 0 and 100))
        """,
    ),
    db_rules.on_update("submitted_work_is_final", "work", "old.submitted_at is null"),
    db_rules.on_insert(
      "only_drafts_gain_makers",
      "maker",
      "exists (select 1 from work where id = new.work_id and submitted_at is null)",
    ),
    db_rules.on_delete("mark_is_kept", "mark", "false"),
    db.step(
      "create_critique",
      """
        create table critique (
          id bigserial primary key,
          project_id bigint not null,
          work_id bigint not null references work,
          critic_id bigint not null,
          is_written boolean not null default false,
          unique (work_id, critic_id),
          foreign key (project_id, critic_id) references seat (project_id, student_id));
        create index critique_by_project on critique (project_id, id);
        create index critique_by_critic on critique (critic_id, project_id)
        """,
    ),
    db_rules.always(
      "critic_is_no_maker",
      "critique",
      """
        not exists (
          select 1 from maker
          where maker.work_id = critique.work_id and maker.student_id = critique.critic_id)
        """,
    ),
    db.step(
      "create_feedback",
      """
        create table feedback (
          id bigserial primary key,
          writer_id bigint not null references person,
          text text not null,
          given_at timestamptz not null default now(),
          work_id bigint references work,
          critique_id bigint unique references critique,
          team_id bigint references team);
        create table recipient (
          student_id bigint not null references person,
          feedback_id bigint not null references feedback,
          primary key (student_id, feedback_id))
        """,
    ),
    db_rules.on_update("written_critique_is_final", "critique", "not old.is_written"),
    db.step(
      "create_departure",
      """
        create table departure (
          id bigserial primary key,
          student_id bigint not null references person,
          team_id bigint not null references team,
          left_at timestamptz not null default now());
        create index departure_by_student on departure (student_id)
        """,
    ),
    db.step(
      "index_recipient_by_feedback",
      "create index concurrently if not exists recipient_by_feedback on recipient (feedback_id)",
    ),
    db_rules.on_update("feedback_is_final", "feedback", "false"),
    db_rules.on_delete("feedback_is_kept", "feedback", "false"),
    db_rules.on_update("recipient_is_final", "recipient", "false"),
    db_rules.on_delete("recipient_is_kept", "recipient", "false"),
    // A row's `xmin` is the transaction that wrote it, or the savepoint. So feedback and its
    // recipients have to be added together.
    db_rules.on_insert(
      "only_new_feedback_gains_recipients",
      "recipient",
      """
        exists (
          select 1 from recipient join feedback on feedback.id = recipient.feedback_id
          where recipient.feedback_id = new.feedback_id and recipient.student_id = new.student_id
            and recipient.xmin = feedback.xmin)
        """,
    ),
    // It goes to all of a work's makers, all of a team's members, or one student.
    db_rules.on_insert(
      "feedback_reaches_its_students",
      "feedback",
      """
        (select array_agg(student_id order by student_id) from recipient where feedback_id = new.id)
        = case
          when new.work_id is not null then
            array(select student_id from maker where work_id = new.work_id order by student_id)
          when new.team_id is not null then
            array(select student_id from seat where team_id = new.team_id order by student_id)
          else array(select student_id from recipient where feedback_id = new.id limit 1)
        end
        """,
    ),
    // A tutor who became a student would have no seats.
    db_rules.on_update("role_is_final", "person", "new.role = old.role"),
    db_rules.on_update("mark_keeps_its_work", "mark", "new.work_id = old.work_id"),
    db_rules.on_delete("critique_is_kept", "critique", "false"),
    // It's only asked as the critique is written, since its writer may join an author later.
    db_rules.on_insert(
      "critique_is_by_outsider",
      "feedback",
      """
        not exists (
          select 1 from critique
            join maker on maker.work_id = critique.work_id
            join seat author on author.student_id = maker.student_id
            join seat writer on writer.team_id = author.team_id
          where critique.id = new.critique_id
            and writer.project_id = critique.project_id and writer.student_id = new.writer_id)
        """,
    ),
    // A draft is shelved, with no team, while none of its makers is in the class.
    db.step(
      "shelve_drafts",
      """
        alter table work alter column team_id drop not null,
          add constraint submitted_work_has_a_team check (team_id is not null or submitted_at is null)
        """,
    ),
    // An older build would let a student who has left read the class's work, so it mustn't start.
    db.step(
      "add_person_has_left",
      """
        alter table person add column has_left boolean not null default false,
          add constraint only_students_leave check (role = 'student' or not has_left)
        """,
    ).block_rollback(),
    // A student has seats exactly while they're in the class.
    db_rules.on_update(
      "seats_follow_the_student",
      "person",
      """
        case
          when new.has_left = old.has_left then true
          when new.has_left then not exists (select 1 from seat where student_id = new.id)
          else not exists (
            select id from project except select project_id from seat where student_id = new.id)
        end
        """,
    ),
    db_rules.on_insert(
      "leaver_gains_no_seat",
      "seat",
      "exists (select 1 from person where id = new.student_id and not has_left)",
    ),
    db_rules.on_delete(
      "only_a_leaver_loses_a_seat",
      "seat",
      "exists (select 1 from person where id = old.student_id and has_left)",
    ),
    db_rules.drop("seat_is_kept"),
    db_rules.on_insert(
      "project_seats_the_class",
      "project",
      """
        not exists (
          select id from person where role = 'student' and not has_left
          except select student_id from seat where project_id = new.id)
        """,
    ),
    db_rules.drop("project_seats_everyone"),
    // A critique can outlast its critic's seat, but they need one to be given it or to write it.
    db_rules.on_insert("new_critic_is_seated", "critique", critic_is_seated),
    db_rules.on_update("critic_is_seated", "critique", critic_is_seated),
    db.step(
      "critique_outlasts_seat",
      """
        alter table critique drop constraint critique_project_id_critic_id_fkey,
          add foreign key (critic_id) references person
        """,
    ),
    // This build refuses that token anyway, but an older one would still take it.
    db.step("end_admins_stored_token", "update person set token_hash = null where id = 1"),
  ]
}
