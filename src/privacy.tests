import json
import server/access_test { Customer }
import server/request_search
import server/scenarios
import ./studio {
  assign_to, dissolve_team, enroll, mark, move_student, red, revise, say, split_team, tutor,
  with_server,
}

with scenarios

// Project 1 starts with one team, which the customers are split from.
fn with_project(scene: fn()) {
  with_server(() => {
    _ = studio.start_project([[enroll("first").id]])
    scene()
  })
}

fn split_off(students: List<Int>, name: Str) -> Int {
  split_team(red, students, name).int_at("moved_students.0.to_team_id")
}

// A customer here is an author and their critic, who have nothing to do with the other pair. Each
// comes with a student who has left.
fn set_up_pair(name: Str) -> Customer {
  leaver = enroll("{name} the leaver")
  _ = (studio.leave(leaver.id), studio.come_back(leaver.id), studio.leave(leaver.id))

  (author, critic) = (enroll("{name} the author"), enroll("{name} the critic"))
  _ = (move_student(author.id, red), move_student(critic.id, red))
  pair = split_off([author.id, critic.id], "Pair {author.id}")
  _ = dissolve_team(pair, [(author.id, red), (critic.id, red)])
  _ = studio.combine_teams(split_off([author.id], "Alone {author.id}"), red)
  team = split_off([author.id], "Team {author.id}")
  _ = split_off([critic.id], "Team {critic.id}")

  work = json.object().put("title", "{name}'s pears").finish()
  for round in 0..3 {
    id = author.client.post("/projects/1/works", work).int_at("id")
    _ = author.client.post(
      "/works/{id}/makers",
      json.object().put("student_id", author.id).finish(),
    )
    if round == 2 { break }  // One stays a draft.

    _ = (author.client.post("/works/{id}/submit", `{"version":1}`), mark(id, 70))
    critique = assign_to(critic.id, id).int_at("id")
    if round == 0 {
      _ = say(critic.client, "/critiques/{critique}", "Too dark, {name}")
    }
  }

  draft = author.client.post("/projects/1/works", work).int_at("id")
  _ = revise(author.client, draft, title: "{name}'s plums", body: "In ink")
  _ = studio.pass_draft(draft, team)
  _ = say(tutor(), "/teams/{team}", "Well done, {name}")
  for list in [
    "/projects/1/works",
    "/students/{author.id}/works",
    "/students/{author.id}/feedback",
  ] {
    _ = author.client.get("{list}?after={author.client.get("{list}?limit=1").text_at("next")}")
  }

  list = "/projects/1/critiques"
  _ = critic.client.get("{list}?after={critic.client.get("{list}?limit=1").text_at("next")}")

  students = [author.client, critic.client]
  Customer {
    people: students,
    staff: [tutor()],
    refused: [(leaver.client, "/* except /me /healthz /students/:id/*")],
    staff_only: [
      "POST /people",
      "/people/:id/token",
      "/students/:id/leave",
      "/students/:id/return",
      "POST /projects",
      "/projects/:id/move",
      "/projects/:id/dissolve",
      "/projects/:id/combine",
      "/projects/:id/split",
      "/works/:id/pass",
      "/works/:id/mark",
      "/works/:id/critiques",
      "/works/:id/feedback",
      "/teams/:id/feedback",
      "POST /students/:id/feedback",
    ],
  }
}

// This finds each route by itself, including any that are added later.
test "no route shows or changes another student's work or feedback" {
  set_time_limit(5m)
  access_test.run(with_project, set_up_pair, [
    :shared("GET /people"),
    :shared("GET /projects"),
    :shared("GET /projects/:id"),
  ])
}

// A request that broke one of the database's rules would get a 500. Each seed sends 750, and takes
// several seconds. For a longer search, make it a parameter of the type `request_search.Seed`.
test "no request breaks a rule or panics" {
  set_time_limit(5m)
  request_search.run(with_project, each(0, 1, 2, 3, 4), set_up_pair)
}
