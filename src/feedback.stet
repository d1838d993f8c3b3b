// Feedback is addressed to students when it's written, and not to a team. So it stays with them
// wherever they move, and isn't shown to whoever takes their place.
import clock
import error
import json { Json }
import sql { Row }
import unicode
import server/db { Tx }
import server/http { Created }
import server/verbs { Verbs }
import ./access
import ./callers { Bearer, Student, Tutor, Writer }
import ./critiques
import ./ids { CritiqueId, FeedbackId, PersonId, TeamId, WorkId }
import ./inputs { Storable }
import ./works

pub fn add_routes(edit router: http.Router<Bearer>) {
  router.change("POST /critiques/:id/feedback", write_critique)
  router.change("POST /works/:id/feedback", give_to_makers)
  router.change("POST /teams/:id/feedback", give_to_team)
  router.change("POST /students/:id/feedback", give_to_student)
}

type Words = Storable
  where it.char_count() <= 4_000 and not unicode.trim(it).is_empty(),
    "must have 1 to 4,000 characters, and not be blank"

data NewFeedback is Json { text: Words }
data Given is Json { id: FeedbackId, recipient_ids: List<PersonId> }

// Feedback about none of these is for one student.
data About { work_id: WorkId? = none, critique_id: CritiqueId? = none, team_id: TeamId? = none }

fn write_critique(
  student: Student,
  edit tx: Tx,
  id: CritiqueId,
  new: NewFeedback,
) -> Created<Given> {
  critique = critiques.find(student.as_member(), edit tx, id)
  if critique.is_written { fail error.conflict("it has been written", code: "written") }
  if critique.is_on_hold {
    fail error.conflict("it's on hold while you're on an author's team", code: "on_hold")
  }

  tx.must_change("update {access.own_critiques(student)} set is_written = true where id = {id}")

  work = works.find(student.as_member(), edit tx, critique.work_id)
  give(
    student.as_writer(),
    edit tx,
    new,
    About { work_id: work.id, critique_id: id },
    work.maker_ids,
  )
}

fn give_to_makers(tutor: Tutor, edit tx: Tx, id: WorkId, new: NewFeedback) -> Created<Given> {
  work = works.find(tutor.as_member(), edit tx, id)
  give(tutor.as_writer(), edit tx, new, About { work_id: id }, work.maker_ids)
}

fn give_to_team(tutor: Tutor, edit tx: Tx, id: TeamId, new: NewFeedback) -> Created<Given> {
  members = tx.all<PersonId>(
    "select student_id from {access.seats()} where team_id = {id} order by student_id"
  )
  if members.is_empty() {
    fail error.not_found("that team has ended, or never existed")
  }

  give(tutor.as_writer(), edit tx, new, About { team_id: id }, members)
}

fn give_to_student(tutor: Tutor, edit tx: Tx, id: PersonId, new: NewFeedback) -> Created<Given> {
  access.check_is_student(edit tx, id)
  give(tutor.as_writer(), edit tx, new, About {}, [id])
}

// JavaScript reads any number below this exactly.
const id_limit = 1 << 53

data Recipient is Row { feedback_id: FeedbackId, student_id: PersonId }

fn give(
  writer: Writer,
  edit tx: Tx,
  new: NewFeedback,
  about: About,
  take recipient_ids: List<PersonId>,
) -> Created<Given> {
  // Gaps in a sequence would tell a student how much feedback others had. So the id is random, and
  // the time gives the order.
  id = FeedbackId(clock.random_id(id_limit))
  tx.execute("""
    insert into {access.feedback_by(writer)}
      (id, given_at, writer_id, text, work_id, critique_id, team_id)
    values ({id}, clock_timestamp(), {writer.id}, {new.text},
      {about.work_id}, {about.critique_id}, {about.team_id})
    """)

  recipients = recipient_ids.map(student_id => Recipient { feedback_id: id, student_id })
  _ = tx.insert_all(access.recipients_chosen_by(writer), recipients)
  Created(Given { id, recipient_ids })
}
