import json
import tasks
import server/scenarios { wait }
import ./studio {
  ann, assign_to, behind_a_queue, blue, bo, cy, dissolve_team, ed, green, mark, move_student, red,
  say, start_project, tutor, with_class,
}

with scenarios

test "a portfolio has the work and feedback from each of a student's teams" {
  with_class(class => {
    _ = mark(class.sketch([ann, bo]), 70)
    _ = say(tutor(), "/teams/{red}", "Share the easel")
    _ = assign_to(ann, class.sketch([cy]))  // To critique a work isn't to make it.
    _ = dissolve_team(red, [(ann, blue)])
    _ = class.draft([ed])  // Nor is to be on its team.
    shared_draft = class.draft([ed, ann])
    _ = say(tutor(), "/works/{shared_draft}", "Keep going")

    seen = class.by(ann).get("/students/{ann}/portfolio")
    expect seen.int_at("works.items.size") == 2 and seen.int_at("feedback.items.size") == 2
    expect seen.text_at("works.items.0.team_name") == "Red"
      and seen.int_at("works.items.0.mark") == 70
    expect seen.int_at("works.items.1.id") == shared_draft
    expect seen.int_at("feedback.items.1.work_id") == shared_draft
    expect tutor().get("/students/{ann}/portfolio").body == seen.body
    expect class.by(bo).get("/students/{ann}/portfolio").status() == 404
    expect tutor().get("/students/1/portfolio").status() == 404
  })
}

test "a portfolio lists a student's teams in order, in every project" {
  with_class(_ => {
    _ = start_project([[2, 3, 4, 5, 6, 7]])
    for team in [blue, green, green, red] { _ = move_student(ann, team) }
    seen = tutor().get("/students/{ann}/portfolio")
    expect seen.int_at("teams.size") == 5
    for at, team in [red, blue, green, red, 4] {
      expect seen.int_at("teams.{at}.team_id") == team
      expect (seen.json_at("teams.{at}.left_at") == "null") == (at >= 3)
    }
  })
}

test "a team's feedback isn't dated after the student had left the team" {
  with_class(class => {
    behind_a_queue(() => {
      _ = tasks.all(
        () => say(tutor(), "/teams/{red}", "Share the easel"),
        () => {
          wait(1s)
          move_student(ann, blue)
        },
      )
    })

    seen = class.by(ann).get("/students/{ann}/portfolio")
    expect seen.int_at("feedback.items.0.team_id") == red
    given_at = json.decode<Moment>(seen.json_at("feedback.items.0.given_at"))
    expect given_at <= json.decode<Moment>(seen.json_at("teams.0.left_at"))
  })
}

test "a portfolio's works are read a page at a time" {
  with_class(class => {
    _ = (class.draft([ann]), class.draft([bo]))
    last = class.draft([ann])
    next = class.by(ann).get("/students/{ann}/works?limit=1").text_at("next")
    expect class.by(ann).get("/students/{ann}/works?after={next}").int_at("items.0.id") == last
  })
}

test "a portfolio's feedback is read a page at a time, in the order that it was given" {
  with_class(class => {
    for n in 0..8 { _ = say(tutor(), "/students/{ann}", "Note {n}") }
    var after = ""
    for n in 0..8 {
      page = class.by(ann).get("/students/{ann}/feedback?limit=1&after={after}")
      expect page.text_at("items.0.text") == "Note {n}"
      if n < 7 { after = page.text_at("next") }
    }
  })
}
