import tasks
import server/scenarios
import ./studio {
  ann, assign_to, blue, bo, combine_teams, critic_ids, cy, di, ed, green, move_student, red, say,
  tutor, with_class,
}

with scenarios

test "feedback stays with the students it was for, and isn't shown to who comes after" {
  with_class(class => {
    id = class.sketch([ann, bo])
    _ = say(tutor(), "/teams/{red}", "Share the easel")
    _ = say(tutor(), "/students/{ann}", "Loosen your wrist")
    _ = (move_student(ann, blue), move_student(cy, red))
    _ = say(tutor(), "/teams/{red}", "Welcome cy")
    _ = say(tutor(), "/works/{id}", "Good shadows")

    expect class.heard(ann) == ["Share the easel", "Loosen your wrist", "Good shadows"]
    expect class.heard(bo) == ["Share the easel", "Welcome cy", "Good shadows"]
    expect class.heard(cy) == ["Welcome cy"]
    expect class.heard(ed).is_empty()
  })
}

test "only a student and tutors read their feedback, and it needs somebody to go to" {
  with_class(class => {
    expect say(class.by(bo), "/students/{ann}", "Hello").status() == 403
    expect say(tutor(), "/students/{ann}", " ").status() == 400
    expect say(tutor(), "/students/1", "Hello").status() == 404
    _ = combine_teams(green, blue)
    expect say(tutor(), "/teams/{green}", "Hello").status() == 404

    expect say(tutor(), "/students/{ann}", "Hello").status() == 201
    expect tutor().get("/students/{ann}/feedback").text_at("items.0.text") == "Hello"
    expect class.by(bo).get("/students/{ann}/feedback").status() == 404
  })
}

test "a critic writes once, to the authors, and that critique is then left alone" {
  with_class(class => {
    critique = "/critiques/{assign_to(cy, class.sketch([ann])).int_at("id")}"
    _ = move_student(ann, blue)
    expect say(class.by(di), critique, "Too dark").status() == 404
    expect say(class.by(cy), critique, "Too dark").status() == 201
    expect say(class.by(cy), critique, "Too light").text_at("code") == "written"
    expect class.heard(ann) == ["Too dark"]
    expect class.heard(bo).is_empty() and class.heard(ed).is_empty()

    _ = move_student(cy, blue)
    expect critic_ids() == [cy]
  })
}

test "a critique that's written as it's reassigned is one or the other" {
  with_class(class => {
    _ = assign_to(cy, class.sketch([ann]))
    (written, moved) = simulate(only: [], () => {
      tasks.all(
        () => say(class.by(cy), "/critiques/1", "Too dark").status(),
        () => move_student(cy, red).status(),
      )
    })

    expect moved == 200
    if written == 201 {
      expect critic_ids() == [cy] and class.heard(ann) == ["Too dark"]
    } else {
      expect written == 404 and critic_ids() == [di] and class.heard(ann).is_empty()
    }
  })
}
