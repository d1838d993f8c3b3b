# Studio teams

This is an HTTP service, on Postgres, for one art class whose project teams change midterm. It lets a
tutor change the teams without anyone losing credit for their work or the feedback that was meant for
them, and without anyone critiquing their own work.

## How a class works

Every student in the class is on one team in each **project**. Tutors set up the projects and their
teams. The **admin** is the first tutor, and is the only one who can add others.

A **work** is a title and a text. It starts as a **draft**, which one team holds, and only that team
can edit. A work's **makers** are the students who started it, edited it or were credited on it. A maker
on the team that holds a draft can submit it. It's then a **submitted work**, which never changes, and
a tutor can mark it. **Contributors** and **authors** are other words for the same people: a draft's
makers are its contributors, and a submitted work's makers are its authors. Replies call both `maker_ids`.

A **critique** is a review of a submitted work, which a tutor assigns to a student, its **critic**. What
the critic writes goes to the authors as **feedback**, and tutors give feedback too. Each student has a
**portfolio**, with their works and feedback from every team that they've been on.

In a **regrouping**, a tutor moves a student, or dissolves, combines or splits teams. The service then
does two things in the same transaction:
- It places each draft with a team that has the most of its contributors, which means at least as many
  as any other team. If teams tie, a tutor can **pass** the draft to any of them, as after a mistaken move.
- It repairs the critiques. One is valid while its critic is on a team that has none of the work's
  authors. An unwritten one that's no longer valid is handed to another student. If nobody can take it
  over, it's **on hold**, and can't be written until the teams or the class change.

A tutor can credit any student in the class on any draft. If that student's team then has more of its
contributors than the team that held it, the draft goes to their team.

A tutor can record that a student has **left** the class, and later that they've returned. Meanwhile the
student is on no team, and their unwritten critiques are handed on or put on hold. They stay on the
class list, keep their credit and marks, and can still read their portfolio. A draft with no contributor
in the class is **shelved**, with no team, until one returns or a tutor credits someone on it.

NOTES.md has the rules that must always hold, and what was decided where the spec is silent.

## Trying a regrouping

You need Stet, Postgres 14 or later, and curl 7.82 or later. Run all of these commands in one bash shell,
from the top of the project. The first few build the server, and start it on a new database:

    export ADMIN_TOKEN=$(openssl rand -hex 16)
    stet build
    DATA=$(mktemp -d) kit/bin/with-database tmp/main 2> server.log &
    curl -s --retry 60 --retry-delay 1 --retry-connrefused 127.0.0.1:8080/healthz

The next ones set up a class of three, with the admin as its tutor:

    call() { curl -s "127.0.0.1:8080$2" -H "Authorization: Bearer $1" ${3:+--json "$3"}; echo; }
    tutor() { call "$ADMIN_TOKEN" "$@"; }

    # Ann, Bo and Cy are students 2, 3 and 4, on teams 1, 2 and 3.
    for name in Ann Bo Cy; do tutor /people '{"name":"'$name'","role":"student"}'; done
    tutor /projects '{"name":"Still life","teams":[{"name":"Red","student_ids":[2]},
      {"name":"Green","student_ids":[3]},{"name":"Blue","student_ids":[4]}]}'

    # Ann submits work 1 and starts work 2. Bo is to critique the first, and Red gets some feedback.
    ann=$(tutor /people/2/token '{}' | cut -d'"' -f4)
    call $ann /projects/1/works '{"title":"Pears"}'
    call $ann /works/1/submit '{"version":1}'
    call $ann /projects/1/works '{"title":"Plums"}'
    tutor /works/1/critiques '{"critic_id":3}'
    tutor /teams/1/feedback '{"text":"Bold lines"}'

Now combine Red into Green:

    tutor /projects/1/combine '{"team_id":1,"into_team_id":2}'

The tutor gets this reply, on one line:

```json
{
  "moved_students": [{"student_id": 2, "from_team_id": 1, "to_team_id": 2}],
  "passed_drafts": [{"work_id": 2, "from_team_id": 1, "to_team_id": 2}],
  "critiques": {
    "reassigned": [{"critique_id": 1, "from_critic_id": 3, "to_critic_id": 4}],
    "unrepaired_ids": []
  }
}
```

Ann has moved to Green, and her draft has gone with her. Bo is now her teammate, so Cy has taken over
his critique. If nobody could have, it would be on hold, and listed in `unrepaired_ids`. Ann can see the
result in her portfolio:

    call $ann /students/2/portfolio

It has Red, which she has left, and Green. "Pears" is still with Red, "Plums" is with Green, and she
still has the feedback "Bold lines". When you've finished, `kill $!` stops the server.

## Routes

Send a bearer token, and JSON. A `?` marks an optional field.

| Route | Who | Body, or what it shows |
|-|-|-|
| `GET /me` | Anyone, even if they've left | The caller, with `has_left` |
| `GET /people` | Anyone in the class | The class list, with `has_left` for each person |
| `POST /people` | Tutor. Only the admin adds a tutor | `name`, `role` (`student` or `tutor`) |
| `POST /people/:id/token` | Tutor. Only the admin gets another tutor's | A new token, which ends their last one. The admin's own is 409 `admin_token` |
| `POST /students/:id/leave`, `/students/:id/return` | Tutor | `{}` |
| `POST /projects` | Tutor | `name`, `teams: [{name, student_ids}]` |
| `GET /projects`, `GET /projects/:id` | Anyone in the class | The projects, and one with its teams |
| `POST /projects/:id/move` | Tutor | `student_id`, `team_id` |
| `POST /projects/:id/dissolve` | Tutor | `team_id`, `moves?: [{student_id, team_id}]` |
| `POST /projects/:id/combine` | Tutor | `team_id`, `into_team_id` |
| `POST /projects/:id/split` | Tutor | `team_id`, and the new team's `student_ids` and `name` |
| `POST /projects/:id/works` | Student | Starts a draft: `title`, `body?` |
| `PUT /works/:id` | The draft's team | The `version` that was read, `title`, `body` |
| `POST /works/:id/makers` | A maker on that team, or a tutor | `student_id`. A maker credits a teammate, and a tutor any student in the class |
| `POST /works/:id/pass` | Tutor | `team_id`, of a team that has the most of the draft's contributors |
| `POST /works/:id/submit` | A maker on that team | The `version` that was read |
| `GET /works/:id`, `GET /projects/:id/works` | Tutors, makers, critics and a draft's team | The works that the caller may see |
| `PUT /works/:id/mark` | Tutor | `mark` |
| `POST /works/:id/critiques` | Tutor | `critic_id?`. Without it, the service chooses, and prefers a student who has never been on the work's team |
| `GET /projects/:id/critiques` | Anyone in the class | A student's own assignments, or all for a tutor, each with `is_written` and `is_on_hold` |
| `POST /critiques/:id/feedback` | Its critic | Writes the critique: `text`. If it's on hold, that's 409 `on_hold` |
| `POST /works/:id/feedback`, `/teams/:id/feedback`, `/students/:id/feedback` | Tutor | `text` |
| `GET /students/:id/portfolio` | That student, even if they've left, or a tutor | Their teams, and the first page of their works and feedback |
| `GET /students/:id/works`, `/students/:id/feedback` | The same | More pages of those |
| `GET /healthz` | Public | Whether the server is up |

- Every regrouping replies as the one above does.
- `POST /people` replies with the `id`, and with `critiques` as a regrouping does. A student's joining
  repairs every project, oldest first. Adding a tutor repairs nothing, so both lists are empty.
- A leaving or a return replies with `projects`, oldest first. Each has its `project_id` and what a
  regrouping replies, with null for no team. It can get 409 `has_left` or `not_left`. The only student
  still in the class can't leave, which is 409 `last_student`.
- A student who has left gets 403 `has_left` for whatever else a student could do. A tutor can still
  replace their token.
- A credit replies 204. But if a tutor's credit moves the draft or takes it off the shelf, it replies 200
  with `passed_drafts`, as a regrouping does. A tutor's refusals, in order, are 404, 409 `submitted` and
  409 `no_such_student`, which includes a student who has left.
- A pass replies 204, even if that team holds the draft already. Its refusals, in order, are 404, 409
  `submitted` and 409 `not_most`. The last is for any id but that of a team with at least one of the
  draft's contributors, and as many as any other team.
- A shelved draft's `team_id` and `team_name` are null.
- A tutor who tries what only the admin may gets 403 `admin_only`.
- A list comes a page at a time, in `items`. If it has a `next`, pass that as `?after=` for more.
- A refusal has an `error`, and a `code` if a rule refused it.
- A write that's sent again with the same `Idempotency-Key` header gets the first reply. A request for
  a token is the exception, and gets a new token.

## Quotas, timings and limits

| What | At most |
|-|-|
| Students, counting those who have left | 500 |
| Works in a project | 2,000 |
| Works that one student starts in a project | 100 |
| Critiques of a work | 5 |
| Characters in a name or a title | 100 |
| Characters in any other text | 4,000 |
| Items in a page, which `?limit=` can lower | 100 |

- A text that's too long, or has a NUL character, gets 400 with its `field`.
- An `Idempotency-Key` lasts for a day. If the first reply was over 1 MiB, a repeat gets 409 `already_done`.
- There's no rate limit, since students are known by name and a tutor can replace their token. A read
  that had begun when its token was replaced, or its student left, can still be answered for about 5 s.

These timings are rough, and depend on the machine:
- Writes run one at a time. At the quotas, a regrouping holds up the others for up to about 3 s. Writes
  that are queued can delay reads, and a server that's frozen can hold up another's writes.
- A joining can take that long for each project, though 0.1 to 0.5 s is more usual for a full one. A
  leaving took 11 s to hand on 2,000 critiques in each of 40 full projects.
- There's no quota of projects, but a request ends after 30 s. That limits a joining, a leaving or a
  return to very roughly 70 full projects with 8,000 critiques on hold in each. In one trial, joining 70
  took 26 s, and joining 95 got 503 and saved nothing.

Some things can't be undone:
- A credit needs no consent, and can't be taken back. An edit keeps no earlier text.
- No draft can be removed, even from a full project.
- Moving a student back doesn't return a critique that was handed on.

## Running it for a class

Set `DATABASE_URL` and `ADMIN_TOKEN`, and `HOST`, `PORT` and `HOSTS` as needed. Several copies of the
server can share a database. `ADMIN_TOKEN` needs at least 16 bytes. It's the only token that signs in the
admin, who is person 1. Everyone else gets a token from `POST /people/:id/token`.

### After a leak, or when a tutor goes

Replacing a tutor's token, or changing `ADMIN_TOKEN`, doesn't end the tokens that they fetched for
others, and no route shows who fetched one. So the admin should do these in order:
1. If they had `ADMIN_TOKEN`, change it and restart every copy of the server. Then replace every other
   tutor's token. If they only had a tutor's token, replace that one.
2. Check `GET /people` for anyone they added. Nobody can be removed, so replace the token of an unwanted
   tutor, or of one who has gone, and give it to nobody. Record an unwanted student as having left.
3. Replace every student's token, even if they've left. This comes last, since a tutor who can still
   sign in could fetch them again.
4. Check the teams, marks, credits, critiques and feedback for changes that nobody meant.

### Upgrading from an earlier build

Stop every earlier build that's still running. Some would still give person 1 a token and accept it, and
those from before students could leave would let in a student who has left. The latter won't start again
once this build has migrated the database.

Some earlier builds let any tutor add tutors and get anyone's token, and those tokens still work. So the
admin should check the class list, and replace each other tutor's token. A token that an earlier build
gave person 1 gets 401.

## What's proved, checked and tested

### Proved

The compiler proves these of the functions that make each decision, for every input that they could be
given. What the routes give those functions, and do with their answers, is under "Only tested".

Of working out the new teams:
- A move, a dissolve, a combine or a split is refused exactly when it makes no sense, as when a team
  has ended, a student is named twice or isn't on the team, or a split would leave a side empty.
- Otherwise nobody is dropped from the project or added to it, and each student is on one team.
- A move, a combine or a split moves exactly the students that it should. A dissolve sends each student
  that the tutor named where the tutor said, sends the rest to other existing teams, and moves nobody else.

Of placing a draft, and checking a tutor's pass:
- A draft is shelved exactly when none of its contributors is on a team. Otherwise it's placed with a team
  that has one of them, and no team has more.
- Placing a draft only takes it from one team to another if that has more of its contributors.
- The check of a pass accepts exactly the teams that have one of the draft's contributors, and as many as
  any other. Placing the draft again leaves it there for as long as that's so.

Of choosing a critic, and repairing a work's critiques:
- A repair leaves valid and written critiques alone, and drops none.
- A new critic is on a team, and is never an author, an author's teammate, or that work's critic already.
- A repair only leaves a critique on hold if nobody can take it over.
- Someone who has been on the team that submitted the work is only chosen if every eligible student has.

Of deciding what only the admin may do:
- The checks for adding a person and replacing a token refuse exactly when someone other than the admin
  would add a tutor or replace another tutor's token, or anyone would get a token for the admin.
- A caller who is found by a stored token is never the admin, whatever the database holds.

One thing is proved of the routes themselves. Each route that's added with `router.change`, as all that
write are, takes a lock and then calls the token check before its own first write, in the same transaction.

### Checked by the database

Postgres refuses to commit anything that breaks one of these:
- Every student in the class has exactly one team in each project, and one who has left has none.
- Nobody who has left is given a critique, or has one marked as written.
- A submitted work and its authors never change, and its mark isn't deleted or moved to another work.
- Nobody's credit for a work is changed or taken away.
- No critic made the work, no critique is deleted, and a written one keeps its critic.
- A new critique's writer isn't on a team with any of the work's authors.
- New feedback goes to exactly a work's makers, a team's members or one person. After that, neither
  it nor its recipients can be changed, added to or deleted.

### Only tested

That the routes use the proved functions properly:
- A regrouping, a joining, a leaving, a return and a tutor's credit each call them for every draft and
  critique that they should, give them the right students and teams, and save their answers.
- A pass makes its check, and changes nothing but the draft's team.
- A split makes a new team, and is refused if that team's name has been used.
- The service finds everyone who has been on the team that submitted a work.
- The routes know who is calling and whose token it is, and change just that person.

What the lock and the token check achieve:
- All routes that write take the same lock, and take it before they read the class's data. Migrations and
  the library's own writes are outside both the proof and this rule.
- The token that's checked is the caller's, and it's refused if it has been replaced or its student has left.
- The admin's token is compared with the present `ADMIN_TOKEN`, which is only done at sign-in.

What the database would allow, but no route does:
- No regrouping changes a mark. One function gives write access to marks, and the build fails if any
  module but the one for marking uses it, though not if someone adds a second.
- No route reassigns a valid critique.

What generated terms compare with a plain model, over up to 200 steps in two projects:
- Ties between teams are broken as NOTES.md says, and so are ties between critics. The least busy of the
  preferred critics gets each critique.
- A late or returning student, or an unnamed member of a dissolved team, goes to the smallest team.
- The right critiques are shown on hold, and refused with `on_hold`.
- A regrouping or a credit reports what it changed. A joining, a leaving or a return repairs and reports
  every project.
- Each portfolio has all that it should, and nothing else.

The rest:
- Every route keeps to who may see or do what, including what a student who has left is refused.
- The right students are credited for a draft, and a student or a tutor can only credit whom they may.
- Only a student can be recorded as leaving or returning, and the last student can't leave.
- A NUL in any text of any write is refused by its field.
- The times in a portfolio are in the order in which things were saved.
- A student's replies don't depend on a classmate's marks or feedback. One scene is played with and
  without them, and the replies are compared byte for byte. That leaves out timing, and two things that
  a student can notice: a written critique is never handed on, and works and critiques are numbered in
  order, which shows about how many there are.
- The rules hold through calls that race, and through crashes during a regrouping, a joining, a leaving,
  a return, a tutor's credit or a pass. They also hold through thousands of generated requests, for a busy
  class on two servers, and in the largest project.
- The example above gets the reply that it shows.
