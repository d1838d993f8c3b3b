# Studio teams

An HTTP service on Postgres for one art class, whose project teams change midterm. A tutor moves a
student, or dissolves, combines or splits teams. In the same transaction, each draft passes to the
team with the most of its contributors, and critiques that are no longer valid are reassigned.
One that nobody could take over is on hold, and can't be written, until a regrouping or a late student
puts that right. Submitted work keeps its authors and its mark, and each student has a portfolio from
all their teams.

A tutor can also record that a student has left the class, and later that they've returned. Meanwhile
they're on no team, their critiques are handed on, and they can only read their portfolio. A draft
with no contributor in the class is shelved until one returns, or a tutor credits someone on it.

A tutor can credit any student in the class on any draft. If that student's team then has the most of
its contributors, with no tie, the draft passes to that team. If teams tie for a draft, a tutor can pass
it to any of them, as after a mistaken move.

## Running it

Postgres 14 or later has to be installed. This builds the server, and runs it on a development
database at http://127.0.0.1:8080:

    export ADMIN_TOKEN=$(openssl rand -hex 16)
    stet build
    kit/bin/with-database tmp/main

In production, set `DATABASE_URL`, and `HOST`, `PORT` and `HOSTS` as needed. Several copies can share
a database. Only `ADMIN_TOKEN` signs in the admin, who is person 1 and the first tutor. With that set
in another shell, on a new database:

    call() { curl -s "127.0.0.1:8080$2" -H "Authorization: Bearer $1" ${3:+--json "$3"}; echo; }
    tutor() { call "$ADMIN_TOKEN" "$@"; }

    # Students 2, 3 and 4, each on their own team.
    for name in Ann Bo Cy; do tutor /people '{"name":"'$name'","role":"student"}'; done
    tutor /projects '{"name":"Still life","teams":[{"name":"Red","student_ids":[2]},
      {"name":"Green","student_ids":[3]},{"name":"Blue","student_ids":[4]}]}'

    # Ann submits one sketch and starts another, and Bo is to critique the first.
    ann=$(tutor /people/2/token '{}' | cut -d'"' -f4)
    call $ann /projects/1/works '{"title":"Pears"}'
    call $ann /works/1/submit '{"version":1}'
    call $ann /projects/1/works '{"title":"Plums"}'
    tutor /works/1/critiques '{"critic_id":3}'
    tutor /teams/1/feedback '{"text":"Bold lines"}'

    # Red joins Green. The draft goes with Ann, and Cy takes over Bo's critique.
    tutor /projects/1/combine '{"team_id":1,"into_team_id":2}'
    call $ann /students/2/portfolio

Earlier builds let any tutor add tutors and get anyone's token, and those tokens still work. So after
an upgrade, the admin should check the class list, and replace each other tutor's token. A token that
an earlier build gave person 1 gets 401. Stop those builds, since they'd still give out and take a new one.

Builds from before students could leave won't start once this one has migrated the database. Stop any
that are still running before you record a leaving, since they'd still let that student in.

### After a leak, or when a tutor goes

Replacing a tutor's token, or changing `ADMIN_TOKEN`, doesn't end the tokens that they fetched for
others, and no route shows who fetched one. So the admin should do these in order:
1. If they had `ADMIN_TOKEN`, change it and restart every copy of the server. Then replace every other
   tutor's token. If they only had a tutor's token, replace that one.
2. Check `GET /people` for anyone they added. Nobody can be removed, so replace the token of an unwanted
   tutor, or of one who has gone, and give it to nobody. Record an unwanted student as having left.
3. Replace every student's token, even if they've left. This comes last, since a tutor who can still
   sign in could fetch them again.
4. Check the teams, marks, credits, critiques and feedback for changes that nobody meant.

## Routes

Send a bearer token, and JSON. A `?` marks an optional field.

| Route | Who | Body, or what it shows |
|-|-|-|
| `GET /me` | Anyone, even if they've left | The caller, with `has_left` |
| `GET /people` | Anyone in the class | The class list, with `has_left` for each person |
| `POST /people` | Tutor. Only the admin adds a tutor | `name`, `role` (`student` or `tutor`) |
| `POST /people/:id/token` | Tutor. Only the admin gets another tutor's | A new token, which ends their last one. The admin's own is 409 `admin_token` |
| `POST /students/:id/leave`, `/students/:id/return` | Tutor | `{}` |
| `POST /projects` | Tutor | `name`, `teams: [{name, student_ids}]` |
| `GET /projects`, `GET /projects/:id` | Anyone in the class | The projects, and one with its teams |
| `POST /projects/:id/move` | Tutor | `student_id`, `team_id` |
| `POST /projects/:id/dissolve` | Tutor | `team_id`, `moves?: [{student_id, team_id}]` |
| `POST /projects/:id/combine` | Tutor | `team_id`, `into_team_id` |
| `POST /projects/:id/split` | Tutor | `team_id`, and the new team's `student_ids` and `name` |
| `POST /projects/:id/works` | Student | Starts a draft: `title`, `body?` |
| `PUT /works/:id` | The draft's team | The `version` that was read, `title`, `body` |
| `POST /works/:id/makers` | A maker on that team, or a tutor | `student_id`. A maker credits a teammate, and a tutor any student in the class |
| `POST /works/:id/pass` | Tutor | `team_id`, of a team that has the most of the draft's contributors |
| `POST /works/:id/submit` | A maker on that team | The `version` that was read |
| `GET /works/:id`, `GET /projects/:id/works` | Tutors, makers, critics and a draft's team | The works that the caller may see |
| `PUT /works/:id/mark` | Tutor | `mark` |
| `POST /works/:id/critiques` | Tutor | `critic_id?`. Without it, the service chooses, and prefers a student who has never been on the work's team |
| `GET /projects/:id/critiques` | Anyone in the class | A student's own assignments, or all for a tutor, each with `is_written` and `is_on_hold` |
| `POST /critiques/:id/feedback` | Its critic | Writes the critique: `text`. If it's on hold, that's 409 `on_hold` |
| `POST /works/:id/feedback`, `/teams/:id/feedback`, `/students/:id/feedback` | Tutor | `text` |
| `GET /students/:id/portfolio` | That student, even if they've left, or a tutor | Their teams, and the first page of their works and feedback |
| `GET /students/:id/works`, `/students/:id/feedback` | The same | More pages of those |
| `GET /healthz` | Public | Whether the server is up |

- A regrouping replies with `moved_students`, `passed_drafts`, and `critiques`, which has those that
  were `reassigned` and the `unrepaired_ids` of any that nobody could take over. Those are on hold.
- `POST /people` replies with the `id`, and with `critiques` as a regrouping does. A student's joining
  repairs every project, oldest first. For a tutor, both lists are empty.
- A leaving or a return replies with `projects`, oldest first. Each has its `project_id` and what a
  regrouping replies, with null for no team. It can get 409 `has_left`, `not_left` or `last_student`.
- A student who has left gets 403 `has_left` for whatever else a student could do.
- A credit replies 204. But if a tutor's passes the draft or takes it off the shelf, it replies 200 with
  `passed_drafts`, as a regrouping does. A tutor's refusals, in order, are 404, 409 `submitted` and 409
  `no_such_student`, which includes a student who has left.
- A pass replies 204, even if that team holds the draft already. Its refusals, in order, are 404, 409
  `submitted` and 409 `not_most`. That's for any id but that of a team with at least one of the draft's
  contributors, and as many as any other team.
- A shelved draft's `team_id` and `team_name` are null.
- A tutor who tries what only the admin may gets 403 `admin_only`.
- A list has up to 100 `items`. If it has a `next`, pass that as `?after=` for more.
- A refusal has an `error`, and a `code` if a rule refused it. A write that's sent again within a day
  with the same `Idempotency-Key` header gets the first reply, apart from one for a token. If that
  was over 1 MiB, it gets 409 `already_done`.
- The quotas are 500 students, counting those who have left, 2,000 works in a project, of which a
  student can start 100, and 5 critiques of a work. A name or a title has up to 100 characters, and
  any other text 4,000. One that's longer, or has a NUL character, gets 400 with the `field`.
- Writes run one at a time. At those quotas, a regrouping holds up the others for up to about 3 s. A
  joining can take that long for each project, though 0.1 to 0.5 s is more usual for a full one. There's
  no quota of projects, but a request ends after 30 s. So a student could join 40 full projects with
  8,000 critiques on hold in each, but not 70. The same limit applies to a leaving or a return,
  which took 11 s to hand on 2,000 critiques in each of 40 full projects.
- There's no rate limit, since students are known by name and a tutor can replace their token.

## Limits

- A credit needs no consent, and can't be undone. An edit keeps no earlier text. No draft can be
  removed, even from a full project.
- Moving a student back doesn't return a critique that was handed on.
- Writes that are queued can delay reads, and a server that's frozen can hold up another's writes.

NOTES.md has the rules, and what was decided where the spec is silent.

## What's proved, checked and tested

**Proved,** for every input, of the functions that work out a regrouping:
- A move, a dissolve, a combine or a split is refused exactly when it makes no sense, as when a team
  has ended, a student is named twice or isn't on the team, or a split would leave a side empty.
- Otherwise nobody is dropped from the project or added to it, and each is on one team. A move,
  a combine or a split moves exactly the students that it should. A dissolve sends each student that
  the tutor named where the tutor said, sends the rest to other existing teams, and moves nobody else.
- A draft is shelved exactly when none of its contributors is on a team. Otherwise it goes to a team
  that has one of them, and no team has more. Unless a tutor passes it, it only goes from one team to
  another that has more.
- The check of a tutor's pass accepts exactly the teams that have one of the draft's contributors,
  and as many as any other. Placing the draft again leaves it there for as long as that's so. It's only
  tested that the route makes that check, and changes nothing but the draft's team.
- Repairing a work's critiques leaves valid and written ones alone, and drops none. A new critic is on
  a team, and is never an author, an author's teammate, or that work's critic already. An invalid
  critique is only left on hold if nobody can take it over then.
- Choosing a critic, and repairing a work's critiques, only takes someone who has been on the team that
  submitted the work if every eligible student has. Finding who has been on that team is only tested,
  and so is that the least busy of those who remain gets each critique.

A joining, a leaving, a return and a tutor's credit use the same functions for drafts or critiques. But
the proofs stop at those functions. It's only tested that each route calls them for every draft and
critique that it should, gives them the right students and teams, and saves their answers. It's also
only tested that a split makes a new team, and is refused if that team's name has been used.

**Proved** of the two functions that decide who may add a person or replace a token: they refuse
exactly when someone other than the admin would add a tutor or replace another tutor's token, or anyone
would get a token for the admin. It's also proved that a caller who is found by a stored token is never
the admin, whatever the database holds. It's only tested that the admin's token is compared with the
present `ADMIN_TOKEN`, that the routes know who is calling and whose token it is, that they change just
that person, and that only a student can be recorded as leaving or returning.

**Proved of every route,** including any that's added: before it writes, it takes a lock and then calls
the token check, in the same transaction. That doesn't cover migrations, or the library's own writes.
What those two steps achieve is only tested:
- All writes take the same lock, and take it before they read the class's data.
- The token that's checked is the caller's, and it's refused if it has been replaced or its student
  has left. `ADMIN_TOKEN` is only checked at sign-in.

**Checked by the database** at each commit:
- Every student in the class has exactly one team in each project, and one who has left has none.
- Nobody who has left is given a critique, or has one marked as written.
- A submitted work and its authors never change, and its mark isn't deleted or moved to another work.
- Nobody's credit for a work is changed or taken away.
- No critic made the work, no critique is deleted, and a written one keeps its critic.
- A new critique's writer isn't on a team with any of the work's authors.
- New feedback goes to exactly a work's makers, a team's members or one person. After that, neither
  it nor its recipients can be changed, added to or deleted.

The database doesn't stop a mark from being changed, or a valid critique from being reassigned. So
it's only tested that a regrouping keeps every mark. One function gives write access to marks, and the
build fails if any module but the one for marking uses it, but not if someone adds a second.

**Only tested:**
- How ties are broken, which team a late or returning student or an unnamed member of a dissolved one
  goes to, which eligible critic is chosen, what a regrouping or a credit reports, and what a portfolio
  has. Generated terms of up to 200 steps, with two projects and students who join, leave and return,
  are compared with a plain model.
- Which critiques are shown on hold and refused with `on_hold`, and that a joining, a leaving or a
  return repairs and reports every project. The generated terms cover those too.
- Who may see or do what, on every route, including what a student who has left is refused.
- Who is credited for a draft, whom a student or a tutor may credit, and that the last student can't
  leave.
- That a NUL in any text of any write is refused by its field.
- That the times in a portfolio are in the order in which things were saved.
- That a student's replies don't depend on a classmate's marks or feedback. One scene is played with
  and without them, and the replies are compared byte for byte. That leaves out timing, and one thing
  that does depend on them: a written critique is never passed to another student. Works and
  critiques are numbered in order, so a student can tell about how many there are.
- Calls that race, crashes during a regrouping, a joining, a leaving, a return, a tutor's credit or a
  pass, thousands of generated requests, a busy class on two servers, and the largest project.
