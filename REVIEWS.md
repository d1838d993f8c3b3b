# Reviews

## 2027-01-09, at e554507
**No bug was found.**

### What was tried
All of it was on the built server, with Postgres.
- Four random terms of 5,000 steps, with every kind of regrouping, joining, leaving, returning and
  credit. The replies, and what each student could see, matched a separate model of NOTES.md's rules.
- Twelve callers on two servers for 45 s, retrying with `Idempotency-Key`, while one server was killed
  and the database's connections were cut every few seconds. No draft or feedback was lost or doubled,
  no credit was lost, and every draft was with a team that had the most of its contributors.
- Strangers, repeats, reused keys, and a token replaced or a student leaving while a write was on its way.
- Odd and longest text, ids out of range, misspelt fields, bad and borrowed page cursors, and a database
  with another time zone and date style.
- A class of 500 with 2,000 works and 9,500 critiques, all added through the routes, then combined into
  one team and split again. No regrouping took over 0.6 s.
- These gaps that README.md and NOTES.md name: the time that a joining takes, and changing a mark or a
  valid critique by plain SQL. Both are as they say.

### For the owner to decide
Each of these follows the written rules, but could hurt a user. Red is Ann and Bo, and Green is Cy and Di.
1. **A tutor's credit can take a draft from its team, and the reply doesn't say so.** Ann starts a
   draft, and a tutor credits Cy, Di and then Bo. Each gets a bare 204. The draft is now Green's, and
   Ann's edit gets 403 `other_team`. With Bo credited first, the same four makers leave it with Red.
   Should the reply say that it moved?
2. **A credit given by mistake can't be undone, and an edit keeps no earlier text.** Ann starts a draft
   and leaves. A tutor credits Ed on it by a slip of the id. Ed empties its body and submits it. Ann's
   text is gone, and her portfolio has the empty work for good. Should a tutor be able to take back a
   credit on a draft, or earlier versions be kept?
3. **A student can be made an author without knowing.** Cy starts a draft, credits Di and submits it at
   once. It's marked 0. That work and mark stay in Di's portfolio, and no tutor can remove her from it.
4. **A joining can become impossible in a very large class.** With 8,000 critiques on hold in each
   project, it took 26 s for 70 projects. For 95 it got 503 after 30 s, and saved nothing. Other writes
   waited all that time, though reads didn't. A real class is unlikely to come near this.

### What README.md called proved
The claims bear out its rules for seats, drafts, critiques and the admin. Two slips, made in scratch
copies, showed that it said too much elsewhere, so it has been reworded:
- Every claim was still proved when writes checked a blank token in place of the caller's.
- `stet check` still passed when a regrouping set every mark to 0, through a new function in
  src/access.stet.
