import server/scenarios { Reply }
import server/test_db
import ./studio { add_person, ann, say, tutor, with_class }

with scenarios

fn bad_field(reply: Reply) -> Text {
  expect reply.status() == 400
  reply.text_at("field")
}

test "a name, a title, a body or feedback with a NUL is refused by its field" {
  with_class(class => {
    rows = test_db.read_rows()
    start = `/projects/1/works`
    expect bad_field(add_person("a\0b")) == "name"
    expect bad_field(class.by(ann).post(start, `{"title":"a\u0000b"}`)) == "title"
    expect bad_field(class.by(ann).post(start, `{"title":"Pears","body":"a\u0000b"}`)) == "body"
    expect bad_field(say(tutor(), "/students/{ann}", "a\0b")) == "text"
    expect test_db.read_rows() == rows
  })
}
