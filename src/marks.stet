// A tutor marks submitted work. All of its authors share the mark.
import json { Json }
import server/db { Tx }
import server/http
import server/verbs { Verbs }
import ./access
import ./callers { Bearer, Tutor }
import ./ids { WorkId }
import ./works

pub fn add_routes(edit router: http.Router<Bearer>) {
  router.change("PUT /works/:id/mark", set_mark)
}

type Points = Int where 0 <= it <= 100
data NewMark is Json { mark: Points }

fn set_mark(tutor: Tutor, edit tx: Tx, id: WorkId, new: NewMark) {
  _ = works.find_submitted(tutor, edit tx, id)
  tx.execute("""
    insert into {access.marks_for_tutor(tutor)} (work_id, points) values ({id}, {new.mark})
    on conflict (work_id) do update set points = excluded.points
    """)
}
