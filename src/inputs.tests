import json
import server/scenarios { Reply }
import server/test_db
import ./studio { add_person, ann, enroll, say, tutor, with_class }
import ./turns { Write, with_each_write }

with scenarios

fn bad_field(reply: Reply) -> Text {
  expect reply.status() == 400
  reply.text_at("field")
}

test "a draft's title has up to 100 characters and its body 4,000, however many bytes those take" {
  with_class(class => {
    replies = [(101, 0), (100, 4_001), (100, 4_000)].map(((title, body)) => {
      draft = json.object().put("title", "é".repeat(title)).put("body", "é".repeat(body))
      class.by(ann).post("/projects/1/works", draft.finish())
    })

    expect bad_field(replies[0]) == "title" and bad_field(replies[1]) == "body"
    expect replies[2].status() == 201 and replies[2].int_at("id") == 1
  })
}

test "a page's limit is from 1 to 100" {
  with_class(class => {
    for limit in [0, 101] {
      expect bad_field(class.by(ann).get("/projects/1/works?limit={limit}")) == "limit"
    }

    expect class.by(ann).get("/projects/1/works?limit=100").status() == 200
  })
}

test "a name, a title, a body or feedback with a NUL is refused by its field" {
  with_class(class => {
    caller = each(tutor(), enroll("tess", "tutor").client)
    rows = test_db.read_rows()
    start = `/projects/1/works`
    expect bad_field(add_person("a\0b", "student", caller)) == "name"
    expect bad_field(class.by(ann).post(start, `{"title":"a\u0000b"}`)) == "title"
    expect bad_field(class.by(ann).post(start, `{"title":"Pears","body":"a\u0000b"}`)) == "body"
    expect bad_field(say(caller, "/students/{ann}", "a\0b")) == "text"
    expect test_db.read_rows() == rows
  })
}

// The body, once for each text in it, with that one replaced.
fn with_each_text_as(body: Str, replacement: Str) -> List<Text> {
  parts = body.split('"').list()
  var bodies = List<Text>()
  for at in 1..parts.size by 2 {
    if parts[at + 1].starts_with(":") { continue }  // It's a field's name.
    bodies.push([parts[..at].join(`"`), replacement, parts[at + 1..].join(`"`)].join(`"`))
  }

  bodies
}

test "in every text of every write, a NUL is refused by the field that a text that's too long is" {
  with_each_write((write, user) => {
    rows = test_db.read_rows()
    expected = with_each_text_as(write.body, "a".repeat(4_001))
      .map(body => bad_field(Write { ..write, body }.send(user.client)))

    for text in [`\u0000`, `\u0000a`, `é\u0000é`, `a\u0000`] {
      for at, body in with_each_text_as(write.body, text) {
        expect bad_field(Write { ..write, body }.send(user.client)) == expected[at]
      }
    }

    expect test_db.read_rows() == rows
  })
}
