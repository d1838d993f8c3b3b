// A critique is on hold while it's unwritten and isn't valid. What a student's joining, leaving or
// return does to one is tested with that subject.
import tasks
import server/scenarios { Reply }
import server/test_db
import ./studio {
  Class, add_person, ann, assign_anyone, assign_to, blue, bo, combine_teams, critic_ids, cy, di, ed,
  enroll, flo, green, held_ids, move_student, red, refusal, say, sign_in, split_team, start_project,
  teams, tutor, with_class, with_server,
}

with scenarios

test "a critique is on hold while it's unwritten and its critic is on any author's team" {
  with_class(class => {
    id = class.sketch([ann, bo])
    for critic in [cy, di, ed, flo] {
      expect assign_to(critic, id).json_at("is_on_hold") == "false"
    }

    expect say(class.by(di), "/critiques/2", "Too dark").status() == 201

    _ = move_student(bo, green)
    expect held_ids() == [1]
    expect held_ids(class.by(cy)) == [1] and held_ids(class.by(ed)) == []
    _ = move_student(ann, blue)
    expect held_ids() == [1, 3, 4]

    _ = split_team(blue, [ed], "Gold")
    expect held_ids() == [1, 4] and critic_ids() == [cy, di, ed, flo]
  })
}

test "being an author's teammate in another project doesn't hold a critique" {
  with_class(class => {
    _ = start_project([[ann, bo, cy, di, ed, flo]])
    _ = assign_to(cy, class.sketch([ann]))
    expect held_ids() == []
  })
}

test "a critique on hold counts toward its critic's load and its work's limit, and shows the work" {
  with_class(class => {
    gus = enroll("gus").id
    _ = move_student(gus, blue)
    id = class.sketch([ann])
    for critic in [cy, di, ed, flo, gus] { expect assign_to(critic, id).status() == 201 }
    _ = combine_teams(green, red)
    expect held_ids() == [1, 2]

    expect class.by(cy).get("/works/{id}").status() == 200
    expect assign_anyone(id).text_at("code") == "too_many"

    // Cy and Di are passed over until Ann and Bo have as many as they do.
    other = class.sketch([ed])
    for critic in [ann, bo] { expect assign_anyone(other).int_at("critic_id") == critic }
    expect assign_anyone(class.sketch([flo])).int_at("critic_id") == ann
  })
}

test "a critique on hold can't be written until its critic is parted from the authors" {
  with_class(class => {
    _ = assign_to(cy, class.sketch([ann]))
    _ = (combine_teams(blue, red), combine_teams(green, red))
    rows = test_db.read_rows()
    expect refusal(say(class.by(cy), "/critiques/1", "Perfect")) == "409 on_hold"
    expect say(class.by(di), "/critiques/1", "Perfect").status() == 404
    expect test_db.read_rows() == rows

    expect split_team(red, [bo, cy], "Gold").json_at("critiques.reassigned") == "[]"
    expect say(class.by(cy), "/critiques/1", "Too dark").status() == 201
    expect class.heard(ann) == ["Too dark"]
  })
}

test "a critique that's written as it's put on hold is one or the other" {
  with_class(class => {
    _ = (assign_to(cy, class.sketch([ann])), combine_teams(blue, red))
    (written, combined) = simulate(only: [], () => {
      tasks.all(() => say(class.by(cy), "/critiques/1", "Perfect"), () => combine_teams(green, red))
    })

    if combined.json_at("critiques.unrepaired_ids") == "[1]" {
      expect written.text_at("code") == "on_hold" and class.heard(ann).is_empty()
    } else {
      expect written.status() == 201 and class.heard(ann) == ["Perfect"]
    }
  })
}

// ## One class, through several holds

const no_repairs: Str = `{"reassigned":[],"unrepaired_ids":[]}`

// Ann, Bo and Cy each have a team. Bo has critique 1 of Ann's sketch, and Cy has critique 2.
fn start_with_two_critics() -> Class {
  class = Class { students: ["Ann", "Bo", "Cy"].map(name => enroll(name)) }
  expect start_project([[ann], [bo], [cy]]).status() == 201
  work = class.sketch([ann])
  for critic in [bo, cy] {
    expect assign_to(critic, work).json_at("is_on_hold") == "false"
  }

  class
}

fn expect_left_on_hold(critique: Int, reply: Reply) {
  expect reply.json_at("critiques.reassigned") == "[]"
  expect reply.json_at("critiques.unrepaired_ids") == "[{critique}]"
}

fn is_first_written() -> Bool {
  tutor().get("/projects/1/critiques").json_at("items.0.is_written") == "true"
}

fn put_bo_with_ann(class: Class) {
  expect_left_on_hold(1, combine_teams(green, red))
  expect held_ids() == [1] and held_ids(class.by(bo)) == [1]
  expect refusal(say(class.by(bo), "/critiques/1", "Perfect")) == "409 on_hold"
  expect not is_first_written() and class.heard(ann).is_empty()
}

fn part_bo_from_ann_and_back() {
  parted = split_team(red, [bo], "Gold")
  expect parted.json_at("critiques") == no_repairs
  expect critic_ids() == [bo, cy] and held_ids() == []
  expect_left_on_hold(1, combine_teams(parted.int_at("moved_students.0.to_team_id"), red))
}

fn add_di(class: Class) {
  expect add_person("Di").body
    == `{"id":5,"critiques":{"reassigned":[{"critique_id":1,"from_critic_id":3,"to_critic_id":5}],`
      + `"unrepaired_ids":[]}}`
  expect teams() == [[ann, bo], [cy, di]] and critic_ids() == [di, cy]
  expect say(class.by(bo), "/critiques/1", "Perfect").status() == 404
  expect say(sign_in("Di", di).client, "/critiques/1", "Too dark").status() == 201
}

fn add_ed_to_the_only_team() {
  expect_left_on_hold(2, combine_teams(blue, red))
  expect is_first_written() and critic_ids() == [di, cy] and held_ids() == [2]
  expect_left_on_hold(2, add_person("Ed"))
}

test "critiques are put on hold and repaired as a class of three is regrouped and grows" {
  with_server(() => {
    class = start_with_two_critics()
    put_bo_with_ann(class)
    part_bo_from_ann_and_back()
    add_di(class)
    add_ed_to_the_only_team()

    // Critique 2 is still on hold, but a tutor's joining doesn't report it.
    expect add_person("Tess", "tutor").json_at("critiques") == no_repairs
  })
}
