# Reviews

The owner has answered every question below. The first review's item 1, and the second's items 1 and 4,
have been mended, and a tutor can now pass back the draft in its item 3. The rest stay as they are, and
README.md gives their limits.

## 2027-01-09, at e554507
**No bug was found.**

### What was tried
All of it was on the built server, with Postgres.
- Four random terms of 5,000 steps, with every kind of regrouping, joining, leaving, returning and
  credit. The replies, and what each student could see, matched a separate model of NOTES.md's rules.
- Twelve callers on two servers for 45 s, retrying with `Idempotency-Key`, while one server was killed
  and the database's connections were cut every few seconds. No draft or feedback was lost or doubled,
  no credit was lost, and every draft was with a team that had the most of its contributors.
- Strangers, repeats, reused keys, and a token replaced or a student leaving while a write was on its way.
- Odd and longest text, ids out of range, misspelt fields, bad and borrowed page cursors, and a database
  with another time zone and date style.
- A class of 500 with 2,000 works and 9,500 critiques, all added through the routes, then combined into
  one team and split again. No regrouping took over 0.6 s.
- These gaps that README.md and NOTES.md name: the time that a joining takes, and changing a mark or a
  valid critique by plain SQL. Both are as they say.

### For the owner to decide
Each of these follows the written rules, but could hurt a user. Red is Ann and Bo, and Green is Cy and Di.
1. **A tutor's credit can take a draft from its team, and the reply doesn't say so.** Ann starts a
   draft, and a tutor credits Cy, Di and then Bo. Each gets a bare 204. The draft is now Green's, and
   Ann's edit gets 403 `other_team`. With Bo credited first, the same four makers leave it with Red.
   Should the reply say that it moved?
2. **A credit given by mistake can't be undone, and an edit keeps no earlier text.** Ann starts a draft
   and leaves. A tutor credits Ed on it by a slip of the id. Ed empties its body and submits it. Ann's
   text is gone, and her portfolio has the empty work for good. Should a tutor be able to take back a
   credit on a draft, or earlier versions be kept?
3. **A student can be made an author without knowing.** Cy starts a draft, credits Di and submits it at
   once. It's marked 0. That work and mark stay in Di's portfolio, and no tutor can remove her from it.
4. **A joining can become impossible in a very large class.** With 8,000 critiques on hold in each
   project, it took 26 s for 70 projects. For 95 it got 503 after 30 s, and saved nothing. Other writes
   waited all that time, though reads didn't. A real class is unlikely to come near this.

### What README.md called proved
The claims bear out its rules for seats, drafts, critiques and the admin. Two slips, made in scratch
copies, showed that it said too much elsewhere, so it has been reworded:
- Every claim was still proved when writes checked a blank token in place of the caller's.
- `stet check` still passed when a regrouping set every mark to 0, through a new function in
  src/access.stet.

## 2027-01-09, second review, at 26c2f46
**No bug was found.** This looked where the review above didn't, and left README.md's account of the
proofs alone.

### What was tried
All of it was on the built server, with Postgres.
- An upgrade from the first build (a5d9f37), after 1,500 random steps on it. Portfolios were the same,
  and its tokens and `Idempotency-Key` replies still worked. Older builds then refused to start. One
  that was left running gave some 500s and let a leaver read the class list, so do stop it as README.md says.
- A dump and a restore, with more steps afterwards. Portfolios were the same.
- Three restarts of Postgres under twelve callers who retried with keys. No draft or feedback was lost
  or doubled, and the server carried on by itself.
- 500 students each starting and submitting a work at once, which took under 2 s. Forty edits of one
  version, forty twins of one key, and forty critiques of one work at once saved one, one and five.
- Half-sent bodies, 2,000 wrong tokens from one address, and one student flooding writes from 700
  threads. None held up another caller.
- 2,000 works with 480 makers each and 10,000 critiques, added by SQL. No regrouping took over 1.4 s.
  Seven projects with 5,000 works in all, added through the routes with no `analyze` once they grew,
  had no call over 0.1 s.
- A portfolio's `next` on another server, feedback with equal times, marks such as `79.5` and `"80"`,
  another project's team, a refused split's name, and README.md's example as it's written.

### For the owner to decide
Each of these follows the written rules, but could hurt a user. Red is Ann and Bo, Green is Cy and Di,
and Blue is Ed and Flo.
1. **Changing `ADMIN_TOKEN` doesn't shut out someone who had the old one.** They call
   `POST /people/1/token` first. After a restart with a new setting, the old setting gets 401, but their
   token is still the admin's, and added a tutor. No route shows that it exists. Replacing person 1's
   token is the way out, but README.md only advises that after an upgrade. Should a new setting end it?
2. **Replacing a tutor's token doesn't end the students' tokens that they fetched.** Tess gets a token
   for Ed, and the admin then replaces hers. She gets 401 as herself, but still reads Ed's portfolio as
   Ed, until his token is replaced too. The only sign that Ed gets is that his own has stopped working.
3. **Moving a student back doesn't undo a move.** Red holds a draft by Ann and Cy, and Ann is to critique
   Di's work. A tutor moves Ann to Green by mistake, and straight back. The draft stays with Green, since
   it's a tie, so Ann's edit gets 403 `other_team`. Her critique stays with Bo, so sending it gets 404.
   No route hands a draft or a critique back. Should a tutor be able to?
4. **The service can choose a critic who was the author's teammate when the work was submitted.** Ann
   submits for Red, and Bo is moved to Green. Asked to choose a critic, the service takes Bo, though four
   students were never on Red. He wasn't credited, but may have helped. Should it prefer the others?
5. **A project that's full stays full.** In a class of 30, twenty students each start 100 drafts. A
   classmate's first draft then gets 409 `project_full`, and no route removes a draft. With 500 students,
   the quota is only four works each.
6. **A held-up write can hold up reads too,** which adds to item 4 of the first review. With 30 writes
   waiting behind a regrouping, `GET /projects/1` waited 1 s for it to end, while `/healthz` answered at
   once. And when one of two servers was frozen amid twelve writes, a write to the other got 503 after
   30 s. The next one succeeded.
