// A scene is played with one student's mark and feedback, and without them. The rest of the class
// has to be sent the same bytes both times, by every route.
import server/scenarios { Reply, TestClient }
import server/two_worlds
import ./studio {
  ann, assign_to, blue, bo, cy, ed, mark, move_student, red, revise, say, tutor, with_server,
}

with scenarios

// Ann has to be alone on Red.
fn judge_ann(sketch: Int, draft: Int, critic: TestClient) -> Reply {
  for path in ["/works/{sketch}", "/works/{draft}", "/teams/{red}", "/students/{ann}"] {
    expect say(tutor(), path, "Too dark").status() == 201
  }

  expect say(critic, "/critiques/1", "Too flat").status() == 201
  mark(sketch, 70)
}

test "nobody can tell that a classmate has a mark or feedback" {
  set_time_limit(5m)
  two_worlds.run(with_server, worlds => {
    class = studio.start_class()
    _ = move_student(bo, blue)
    (sketch, draft) = (class.sketch([ann]), class.draft([ann]))
    _ = (assign_to(ed, sketch), assign_to(cy, sketch), say(tutor(), "/students/{bo}", "Before"))

    _ = worlds.secretly(
      owner: class.by(ann),
      outsiders: [class.by(bo), class.by(cy)],
      () => judge_ann(sketch, draft, class.by(ed)),
    )

    // Bo joins her team and her draft, and Cy critiques her sketch. Both then get what's theirs.
    expect move_student(bo, red).status() == 200 and class.credit(ann, draft, bo).status() == 204
    for outsider in [bo, cy] {
      for work in [sketch, draft] { _ = revise(class.by(outsider), work, title: "Plums") }
    }

    expect say(class.by(cy), "/critiques/2", "Too light").status() == 201
    expect mark(class.sketch([bo, ann]), 60).status() == 204
    for path in ["/works/{draft}", "/teams/{red}", "/students/{cy}"] {
      expect say(tutor(), path, "After").status() == 201
    }

    // A page's `next` could give something away too.
    worlds.also_get(["/students/{bo}/feedback?limit=2", "/projects/1/works?limit=1"])
  })
}
