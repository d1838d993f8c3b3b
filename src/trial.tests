// The owner's trial class, played in order on a new database.
import server/scenarios { Reply }
import ./studio {
  Class, User, add_person, ann, assign_to, blue, bo, combine_teams, critic_ids, cy, di, enroll,
  green, held_ids, red, refusal, say, sign_in, split_team, start_project, teams, tutor, with_server,
  with_token,
}

with scenarios

const no_repairs: Str = `{"reassigned":[],"unrepaired_ids":[]}`

// Ann, Bo and Cy each have a team. Bo has critique 1 of Ann's sketch, and Cy has critique 2.
fn start_trial() -> Class {
  class = Class { students: ["Ann", "Bo", "Cy"].map(name => enroll(name)) }
  expect start_project([[ann], [bo], [cy]]).status() == 201
  work = class.sketch([ann])
  for critic in [bo, cy] {
    expect assign_to(critic, work).json_at("is_on_hold") == "false"
  }

  class
}

fn expect_left_on_hold(critique: Int, reply: Reply) {
  expect reply.json_at("critiques.reassigned") == "[]"
  expect reply.json_at("critiques.unrepaired_ids") == "[{critique}]"
}

fn is_first_written() -> Bool {
  tutor().get("/projects/1/critiques").json_at("items.0.is_written") == "true"
}

fn put_bo_with_ann(class: Class) {
  expect_left_on_hold(1, combine_teams(green, red))
  expect held_ids() == [1] and held_ids(class.by(bo)) == [1]
  expect refusal(say(class.by(bo), "/critiques/1", "Perfect")) == "409 on_hold"
  expect not is_first_written() and class.heard(ann).is_empty()
}

fn part_bo_from_ann_and_back() {
  parted = split_team(red, [bo], "Gold")
  expect parted.json_at("critiques") == no_repairs
  expect critic_ids() == [bo, cy] and held_ids() == []
  expect_left_on_hold(1, combine_teams(parted.int_at("moved_students.0.to_team_id"), red))
}

fn add_di(class: Class) {
  expect add_person("Di").body
    == `{"id":5,"critiques":{"reassigned":[{"critique_id":1,"from_critic_id":3,"to_critic_id":5}],`
      + `"unrepaired_ids":[]}}`
  expect teams() == [[ann, bo], [cy, di]] and critic_ids() == [di, cy]
  expect say(class.by(bo), "/critiques/1", "Perfect").status() == 404
  expect say(sign_in("Di", di).client, "/critiques/1", "Too dark").status() == 201
}

fn add_ed_to_the_only_team() {
  expect_left_on_hold(2, combine_teams(blue, red))
  expect is_first_written() and critic_ids() == [di, cy] and held_ids() == [2]
  expect_left_on_hold(2, add_person("Ed"))
}

fn enroll_tutor(name: Str) -> User {
  added = add_person(name, "tutor")
  expect added.json_at("critiques") == no_repairs
  sign_in(name, added.int_at("id"))
}

fn try_to_act_as_admin(tess: User, uma: User) {
  people = tutor().get("/people").body
  for reply in [
    add_person("Vic", "tutor", tess.client),
    tess.client.post("/people/{uma.id}/token", ""),
    tess.client.post("/people/1/token", ""),
  ] {
    expect refusal(reply) == "403 admin_only"
  }

  expect tutor().get("/people").body == people and uma.client.get("/me").status() == 200
}

fn do_what_each_may(tess: User, uma: User) {
  expect add_person("Flo", "student", tess.client).status() == 201
  expect tess.client.post("/people/{ann}/token", "").status() == 201
  renewed = tess.client.post("/people/{tess.id}/token", "")
  expect renewed.status() == 201
  expect with_token("Tess", renewed.text_at("token")).post("/people/999/token", "").status() == 404

  admin = tutor()
  expect refusal(admin.post("/people/1/token", "")) == "409 admin_token"
  expect add_person("Vic", "tutor", admin).status() == 201
  expect admin.post("/people/{uma.id}/token", "").status() == 201
}

test "in the trial class, critiques are held and repaired, and only the admin manages tutors" {
  with_server(() => {
    class = start_trial()
    put_bo_with_ann(class)
    part_bo_from_ann_and_back()
    add_di(class)
    add_ed_to_the_only_team()

    (tess, uma) = (enroll_tutor("Tess"), enroll_tutor("Uma"))
    try_to_act_as_admin(tess, uma)
    do_what_each_may(tess, uma)
  })
}
