// Much can happen between a write's arrival and its turn. These scenes hold up each kind of write.
import json
import tasks
import time
import server/scenarios { Reply, StoredRow, TestClient, wait }
import server/test_db
import ./callers { Role }
import ./studio {
  User, ann, assign_to, behind_a_queue, come_back, cy, enroll, leave, refusal, tutor, with_class,
}

with scenarios

// A write that succeeds if it's sent in `with_each_write`'s class.
pub data Write { by: Role, method: Str = "POST", path: Str, body: Str }

const words: Str = `{"text":"Too dark"}`

// One for each route that writes.
pub const writes: List<Write> = [
  Write { by: :tutor, path: "/people", body: `{"name":"hal","role":"student"}` },
  Write { by: :tutor, path: "/people/3/token", body: `{}` },
  Write { by: :tutor, path: "/students/2/leave", body: `{}` },
  Write { by: :tutor, path: "/students/8/return", body: `{}` },
  Write {
    by: :tutor,
    path: "/projects",
    body: `{"name":"Ink","teams":[{"name":"Red","student_ids":[2,3,4,5,6,7]}]}`,
  },
  Write { by: :tutor, path: "/projects/1/move", body: `{"student_id":2,"team_id":2}` },
  Write { by: :tutor, path: "/projects/1/dissolve", body: `{"team_id":1}` },
  Write { by: :tutor, path: "/projects/1/combine", body: `{"team_id":1,"into_team_id":2}` },
  Write {
    by: :tutor,
    path: "/projects/1/split",
    body: `{"team_id":1,"student_ids":[2],"name":"Gold"}`,
  },
  Write { by: :tutor, path: "/works/2/makers", body: `{"student_id":4}` },
  Write { by: :tutor, path: "/works/2/pass", body: `{"team_id":1}` },
  Write { by: :tutor, method: "PUT", path: "/works/1/mark", body: `{"mark":70}` },
  Write { by: :tutor, path: "/works/1/critiques", body: `{}` },
  Write { by: :tutor, path: "/works/1/feedback", body: words },
  Write { by: :tutor, path: "/teams/1/feedback", body: words },
  Write { by: :tutor, path: "/students/2/feedback", body: words },
  Write { by: :student, path: "/projects/1/works", body: `{"title":"Plums","body":""}` },
  Write {
    by: :student,
    method: "PUT",
    path: "/works/2",
    body: `{"version":1,"title":"Plums","body":""}`,
  },
  Write { by: :student, path: "/works/2/makers", body: `{"student_id":3}` },
  Write { by: :student, path: "/works/2/submit", body: `{"version":1}` },
  Write { by: :student, path: "/critiques/1/feedback", body: words },
]

pub fn Write.send(self, client: TestClient) -> Reply { client.call(@method, @path, @body) }

// Work 1 is a sketch that Ann is to critique, and work 2 is her draft. Student 8 has left.
pub fn with_each_write(by: [Role] = Role.all, scene: fn(Write, User)) {
  chosen = writes.filter(write => by.has(write.by))
  write = chosen[each(0..chosen.size)]
  with_class(class => {
    _ = (assign_to(ann, class.sketch([cy])), class.draft([ann]), leave(enroll("gus").id))
    scene(write, if write.by == :tutor { enroll("tess", "tutor") } else { class.students[0] })
  })
}

test "no write is saved once its token has been replaced, even if it was begun before" {
  with_each_write((write, user) => {
    (reply, rows) = tasks.all(
      () => write.send(user.client.with_slow_body(2s)),
      () => {
        wait(1s)
        expect tutor().post("/people/{user.id}/token", "").status() == 201
        test_db.read_rows()
      },
    )

    expect reply.status() == 401
    expect test_db.read_rows() == rows
  })
}

test "a write is saved if it's only someone else's token that has been replaced" {
  with_each_write((write, user) => {
    (reply, _) = tasks.all(
      () => write.send(user.client.with_slow_body(2s)),
      () => {
        wait(1s)
        expect tutor().post("/people/{cy}/token", "").status() == 201
      },
    )

    expect reply.status() is 200..=204
  })
}

test "no write is saved once its student has left, even if it was begun before" {
  with_each_write(by: [:student], (write, user) => {
    (reply, rows) = tasks.all(
      () => write.send(user.client.with_slow_body(2s)),
      () => {
        wait(1s)
        expect leave(user.id).status() == 200
        test_db.read_rows()
      },
    )

    expect refusal(reply) == "403 has_left" and refusal(write.send(user.client)) == "403 has_left"
    expect test_db.read_rows() == rows
  })
}

test "no write is saved that was begun while its student was away, even if they're back by its turn" {
  with_each_write(by: [:student], (write, user) => {
    expect leave(user.id).status() == 200
    (reply, rows) = tasks.all(
      () => write.send(user.client.with_slow_body(2s)),
      () => {
        wait(1s)
        expect come_back(user.id).status() == 200
        test_db.read_rows()
      },
    )

    expect refusal(reply) == "403 has_left"
    expect test_db.read_rows() == rows
  })
}

// It finds them in any column of any table.
fn times_in(rows: [StoredRow]) -> List<Moment> {
  rows.flat_map(row => {
    json.parse(row.value)
      .root()
      .entries()
      .filter_map(column => time.parse(try column.value.as_text()))
  })
}

test "no write is dated before one that had its turn earlier" {
  with_each_write((write, user) => {
    before = test_db.read_rows()
    behind_a_queue(() => expect write.send(user.client).status() is 200..=204)
    changed = test_db.read_rows().filter(row => not before.has(row))
    queued = times_in(changed.filter(row => row.value.contains("Queued"))).max()
      else panic("the queued feedback has times")
    own = times_in(changed.filter(row => not row.value.contains("Queued")))
    expect own.filter(at => at < queued) == []
  })
}
