// A student who joins late may be the only one who can take over a critique on hold.
import server/scenarios
import ./studio {
  Class, add_person, ann, assign_to, blue, bo, combine_teams, critic_ids, cy, di, ed, flo, held_ids,
  move_student, red, start_project, teams, with_class,
}

with scenarios

// Cy's critique of Ann's sketch is on hold, since the only outsider is Di, who has the other.
fn hold_first_critique(class: Class) {
  _ = combine_teams(blue, red)
  id = class.sketch([ann])
  _ = (assign_to(cy, id), assign_to(di, id))
  expect move_student(cy, red).json_at("critiques.unrepaired_ids") == "[1]"
}

test "a late student takes over a critique on hold as they join, and a tutor doesn't" {
  with_class(class => {
    hold_first_critique(class)
    expect add_person("tess", "tutor").json_at("critiques")
      == `{"reassigned":[],"unrepaired_ids":[]}`
    expect held_ids() == [1]

    late = add_person("gus").int_at("id")
    expect teams() == [[ann, bo, cy, ed, flo], [di, late]]
    expect critic_ids() == [late, di] and held_ids() == []
  })
}

test "a joining repairs and reports every project, oldest first" {
  with_class(class => {
    // Critiques 1 and 2 are in the newer project, and Gus can only take one of them.
    team_ids = start_project([[ann, bo, ed], [cy, di], [flo]]).json_at("team_ids")
    expect team_ids == "[4,5,6]"
    newer = class.sketch([ann], project: 2)
    _ = (assign_to(cy, newer), assign_to(di, newer), assign_to(flo, newer))
    _ = combine_teams(5, 4, project: 2)

    _ = combine_teams(blue, red)
    older = class.sketch([ann])
    _ = (assign_to(cy, older), assign_to(di, older), move_student(cy, red))

    reply = add_person("gus")
    expect reply.json_at("critiques.reassigned")
      == `[{"critique_id":4,"from_critic_id":4,"to_critic_id":8},`
        + `{"critique_id":1,"from_critic_id":4,"to_critic_id":8}]`
    expect reply.json_at("critiques.unrepaired_ids") == "[2]"
  })
}
