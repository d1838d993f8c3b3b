# Notes

## Open questions about the spec
There are none.

## Rules that must always hold
1. Regrouping never changes who is credited for my submitted work, or its mark.
2. I'm on exactly one team in each project.
3. I'm never assigned to critique work that I helped make.
4. A critique assignment of mine that's still valid is left alone, and so is one that I've written.
5. A draft is always with a team that holds the most of its contributors.
6. My portfolio has all of my work and the feedback that was meant for me, whichever teams I've been
   on. No other student can read it.
7. Once my token has been replaced, nothing more is saved with the old one.
8. No critique is written by someone who, at that moment, is on a team with one of the work's authors.
9. A student's joining leaves valid and written critiques alone, and leaves none on hold that someone
   could take over.
10. Nobody but the admin can make a tutor, or get another tutor's token.

## Other rules
- A server holds one class. Every tutor manages every project, and every student takes part in every
  project. Nobody can leave the class.
- The admin is person 1, by `ADMIN_TOKEN` or by a token of their own. Every tutor may add a student,
  and replace a student's token or their own.
- There's no rate limit, since students are known by name and a tutor can replace their token.
- A write whose token is replaced while it's on its way is refused. A read that had already begun
  can still be answered, for about 5 s.
- A new project's teams must have every student exactly once. A student who joins the class later is
  put on the smallest team of each project, or the oldest of those.
- A team ends when nobody is left on it. Its name can't be used again in that project.
- When a team is dissolved, the members that the tutor names move first. The rest go one at a time
  to the smallest team, or the oldest of those.
- A work is a title and a text, which can hold links. The server keeps no pictures.
- Works and critiques are numbered in order, though that shows about how many there are.
- A draft's contributors are whoever started it, edited it, or was credited by a contributor on the
  same team. Credit is never taken away. Only the team that holds a draft can change it.
- Saving a draft with the same title and body isn't an edit. It earns no credit, and keeps the version.
- A team holds "most of" a draft's contributors if it has at least as many as any other team.
- If teams tie for a draft, it stays with its team if that's one of them. Otherwise it follows the
  most contributors from that team, and then goes to the oldest team.
- Any contributor on the team that holds a draft can submit it. It then keeps that team's name, and
  can't be edited.
- A work has one mark, from 0 to 100, which a tutor can correct. Only its authors and tutors see it.
- Only submitted work is critiqued. When the service chooses a critic, it takes the eligible student
  with the fewest critiques in that project, written or not, and then the first to join the class.
- A critique is valid while its critic's team has none of the work's authors. One that's unwritten
  and isn't valid is on hold. Its critic can't write it, but can still see the work, and it still
  counts toward their load and the work's five.
- If a regrouping parts a critic from the authors, the critique is valid again, and stays with them.
- Each regrouping tries to repair its project's critiques on hold. A student's joining does the same
  for every project once they're seated, and is saved with those repairs or not at all. Adding a
  tutor repairs nothing.
- Two gaps are accepted. A classmate could notice that a critique has been written, since it's then
  never reassigned. And plain SQL can reassign a valid critique, though no route does.
- Feedback goes to a work's makers or a team's members as they are when it's written. So someone who
  joins a team or a draft later doesn't get what came before. It names its writer, and is final.
- Feedback is listed in the order that it was given. Its ids are random, so they don't show how much
  other students have had.
- A submission, a move or feedback is dated from when it's saved, and not from when it was sent.
