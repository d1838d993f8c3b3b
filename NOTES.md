# Notes

## Open questions about the spec
There are none.

## Rules that must always hold
1. Regrouping never changes who is credited for my submitted work, or its mark.
2. While I'm in the class, I'm on exactly one team in each project.
3. I'm never assigned to critique work that I helped make.
4. A critique assignment of mine that's still valid is left alone, and so is one that I've written.
5. A draft is with a team that has the most of its contributors who are in the class, and is shelved
   exactly when there are none.
6. My portfolio has all of my work and the feedback that was meant for me, whichever teams I've been
   on. No other student can read it.
7. Once my token has been replaced, nothing more is saved with the old one.
8. No critique is written by someone who, at that moment, is on a team with one of the work's authors.
9. A student's joining leaves valid and written critiques alone, and leaves none on hold that someone
   could take over.
10. Nobody but the admin can make a tutor, or get another tutor's token.
11. From when I leave until I return, I'm on no team, I'm given no new critique, and nothing that I
    send is saved.
12. Leaving and returning never change the authors or mark of submitted work, or drop a work or
    feedback from anyone's portfolio.
13. A tutor's credit never changes submitted work, and never takes away anyone's credit.
14. As a student, I can only credit a teammate, on a draft that I helped make and that my team holds.
15. Nobody is the admin unless they have the server's present `ADMIN_TOKEN`.
16. The service never chooses a critic who has been on the submitting team while an eligible student
    hasn't.
17. Passing a draft never changes its text, its makers or any submitted work, and leaves it with a team
    that has the most of its contributors.

## Other rules
- A server holds one class. Every tutor manages every project, and every student who is in the class
  takes part in every project.
- Any tutor may record that a student has left, or has returned. The only student still in the class
  can't leave. Each leaving or return is saved whole or not at all.
- A student who has left stays in the class list, and counts toward the 500. A new project, a
  regrouping, a credit or a critique assignment treats them as it does someone who isn't a student.
- They keep their credit and marks, and their submitted work can still be marked and critiqued. They
  get feedback on their works or for them alone, but no team's.
- Their token only reads `/me` and their own portfolio. Whatever else a student could do gets 403
  `has_left`, and what no student could do is refused as it is for any student. A tutor can still
  replace the token.
- The admin is person 1, and has no stored token. Every tutor may add a student and replace a
  student's token, and every other tutor may replace their own.
- There's no rate limit, since students are known by name and a tutor can replace their token.
- A write is refused if its token is replaced or its student leaves while it's on its way. So is one
  that was sent just before they returned. A read that had already begun can still be answered, for
  about 5 s.
- A new project's teams must have every student in the class exactly once. A student who joins later,
  or returns, is put on the smallest team of each project, or the oldest of those.
- A team ends when nobody is left on it. Its name can't be used again in that project.
- When a team is dissolved, the members that the tutor names move first. The rest go one at a time
  to the smallest team, or the oldest of those.
- A work is a title and a text, which can hold links. The server keeps no pictures.
- Works and critiques are numbered in order, though that shows about how many there are.
- A draft's contributors are whoever started it, edited it, or was credited by a tutor or by a
  contributor on the same team. Credit is never taken away. Only the team that holds a draft can edit it.
- Any tutor may credit any student who is in the class, on any draft, even a shelved one. It keeps its
  title, body and version. Crediting a contributor again changes nothing, and is refused if they've left.
- A tutor's credit places that draft again, as rule 5 needs. So it passes to the student's team if that
  now has more of its contributors than the team that held it.
- Saving a draft with the same title and body isn't an edit. It earns no credit, and keeps the version.
- A team holds "most of" a draft's contributors if it has at least as many as any other team.
- If teams tie for a draft, it stays with its team if that's one of them. Otherwise it follows the
  most contributors from that team, and then goes to the oldest team.
- Any tutor may pass a draft to another of the teams that tie for it. It keeps its version, and later
  regroupings and credits place it as usual. A shelved draft can't be passed.
- Each regrouping, leaving or return places drafts again. A shelved draft has no team, nobody can
  edit it, and only its makers and tutors see it. It passes to the team of the first contributor to
  return, or of a student whom a tutor credits on it.
- Any contributor on the team that holds a draft can submit it. It then keeps that team's name, and
  can't be edited.
- A work has one mark, from 0 to 100, which a tutor can correct. Only its authors and tutors see it.
- Only submitted work is critiqued. When the service chooses a critic, for a new critique or a repair,
  it takes an eligible student who has never been on the team that submitted the work, if there is one.
  Then it takes the one with the fewest critiques in that project, written or not, and then the first
  to join the class.
- Any stay that a portfolio shows counts for that, even one that began after the submission or hasn't
  ended. It doesn't make anyone ineligible, so a tutor can name them, and their critique stays valid.
- A critique is valid while its critic is on a team that has none of the work's authors. An author
  who has left is nobody's teammate. One that's unwritten and isn't valid is on hold, as when its
  critic has left. Its critic can't write it, but can still see the work while they're in the class,
  and it still counts toward their load and the work's five.
- A critique on hold that becomes valid again stays with its critic. One that was handed on isn't
  taken back while it's valid.
- Each regrouping tries to repair its project's critiques on hold. A student's joining, leaving or
  return does the same for every project once the seats have changed, and is saved with those repairs
  or not at all. Adding a tutor repairs nothing.
- Two gaps are accepted. A classmate could notice that a critique has been written, since it's then
  never reassigned. And plain SQL can reassign a valid critique, though no route does.
- Feedback goes to a work's makers or a team's members as they are when it's written. So someone who
  joins a team or a draft later doesn't get what came before. It names its writer, and is final.
- Feedback is listed in the order that it was given. Its ids are random, so they don't show how much
  other students have had.
- A submission, a move or feedback is dated from when it's saved, and not from when it was sent.
