# Notes

## Open questions about the spec
- **What makes a critique assignment stop being valid?** The spec only bars a work's makers, and
  regrouping can't change those, so that alone would leave nothing to repair. Here a critique is
  assigned to one student, and is valid while that student is on a team with none of the work's
  authors. If nobody can take over an invalid one, it stays with its critic, who never made the work.
- **What should become of a critique that nobody could take over?** Here only a regrouping's reply
  reports it, and its critic can still write it, though they're now an author's teammate. A student
  who joins late only takes it over at the next regrouping. It could be put on hold, or repaired as
  they join.
- **Does "most of their contributors" mean more than half?** Here it means more than, or as many as,
  any other team, so that a draft always has a team.
- **Does one server hold several classes?** Here it holds one. Every tutor manages every project,
  and every student takes part in every project. Nobody can leave the class.
- **Is every tutor fully trusted?** Here any tutor can add a tutor, or get a token for anyone, even the
  admin, and act as them. So replacing a tutor's stolen token doesn't end any that were made with it.
  Those two routes could be kept for the admin.
- **Should a student's writes have a rate limit?** Here they have none. Each that has an
  `Idempotency-Key` keeps about 400 bytes for a day, so a script could store tens of GB.
- **Are a sketch's pictures kept here?** Not now. A work is a title and a text, which can hold links.

## Rules that must always hold
1. Regrouping never changes who is credited for my submitted work, or its mark.
2. I'm on exactly one team in each project.
3. I'm never assigned to critique work that I helped make.
4. A critique assignment of mine that's still valid is left alone, and so is one that I've written.
5. A draft is always with a team that holds the most of its contributors.
6. My portfolio has all of my work and the feedback that was meant for me, whichever teams I've been
   on. No other student can read it.
7. Once my token has been replaced, nothing more is saved with the old one.

## Other rules
- A write whose token is replaced while it's on its way is refused. A read that had already begun
  can still be answered, for about 5 s.
- A new project's teams must have every student exactly once. A student who joins the class later is
  put on the smallest team of each project, or the oldest of those.
- A team ends when nobody is left on it. Its name can't be used again in that project.
- When a team is dissolved, the members that the tutor names move first. The rest go one at a time
  to the smallest team, or the oldest of those.
- A draft's contributors are whoever started it, edited it, or was credited by a contributor on the
  same team. Credit is never taken away. Only the team that holds a draft can change it.
- Saving a draft with the same title and body isn't an edit. It earns no credit, and keeps the version.
- If teams tie for a draft, it stays with its team if that's one of them. Otherwise it follows the
  most contributors from that team, and then goes to the oldest team.
- Any contributor on the team that holds a draft can submit it. It then keeps that team's name, and
  can't be edited.
- A work has one mark, from 0 to 100, which a tutor can correct. Only its authors and tutors see it.
- Only submitted work is critiqued. When the service chooses a critic, it takes the eligible student
  with the fewest critiques in that project, written or not, and then the first to join the class.
- Each regrouping tries again to repair its project's critiques that an earlier one couldn't.
- Feedback goes to a work's makers or a team's members as they are when it's written. So someone who
  joins a team or a draft later doesn't get what came before. It names its writer, and is final.
- Feedback is listed in the order that it was given. Its ids are random, so they don't show how much
  other students have had.
- A submission, a move or feedback is dated from when it's saved, and not from when it was sent.
