# Notes

## Rules that must always hold
1. No regrouping, leaving, return, credit or pass changes my submitted work, its authors or its mark.
2. While I'm in the class, I'm on exactly one team in each project. From when I leave until I return,
   I'm on no team, I'm given no new critique, and nothing that I send is saved.
3. I'm never assigned to critique work that I helped make.
4. A critique assignment of mine that's still valid is left alone, and so is one that I've written. A
   student's joining keeps to that too, and leaves none on hold that someone could take over.
5. No critique is written by someone who, at that moment, is on a team with one of the work's authors.
6. The service never chooses a critic who has been on the submitting team while an eligible student
   hasn't.
7. A draft is with a team that has the most of its contributors who are in the class, and is shelved
   exactly when there are none. Passing it keeps to that too, and never changes its text or its makers.
8. Nobody's credit is ever taken away. As a student, I can only credit a teammate, on a draft that I
   helped make and that my team holds.
9. My portfolio has all of my work and the feedback that was meant for me, whichever teams I've been
   on, and whoever leaves or returns. No other student can read it.
10. Once my token has been replaced, nothing more is saved with the old one.
11. Nobody is the admin unless they have the server's present `ADMIN_TOKEN`, and nobody but the admin
    can make a tutor or get another tutor's token.

## Other rules

### People
- Every tutor manages every project.
- A leaving, a return or a joining is saved whole, with all that it does to every project, or not at all.
- A new project, a regrouping, a credit or a critique assignment treats a student who has left as it
  does someone who isn't a student.
- Their submitted work can still be marked and critiqued. They get feedback on their works or for them
  alone, but no team's. What no student could do is refused them as it is for any student.
- A write is refused if its token is replaced or its student leaves while it's on its way. So is one
  that was sent just before they returned.

### Teams
- A new project's teams must have every student in the class exactly once. A student who joins later,
  or returns, is put on the smallest team of each project, or the oldest of those.
- A team ends when nobody is left on it. Its name can't be used again in that project.
- When a team is dissolved, the members that the tutor names move first. The rest go one at a time
  to the smallest team, or the oldest of those.

### Works
- A work's text can hold links. The server keeps no pictures.
- Saving a draft with the same title and body isn't an edit. It earns no credit, and keeps the version.
- A credit or a pass keeps the draft's title, body and version. Crediting a contributor again changes
  nothing, and is refused if they've left.
- Each regrouping, leaving or return places drafts again, and a tutor's credit places that one draft. A
  draft that a tutor has passed is placed like any other.
- If teams tie for a draft, it stays with its team if that's one of them. Otherwise it follows the
  most contributors from that team, and then goes to the oldest team.
- Nobody can edit or pass a shelved draft, and only its makers and tutors see it. It goes to the team
  of the first contributor to return, or of a student whom a tutor credits on it.
- A submitted work keeps the name of the team that submitted it.
- A work has one mark, from 0 to 100, which a tutor can correct. Only its authors and tutors see it.

### Critiques
- When the service chooses a critic, for a new critique or a repair, it keeps to rule 6. Then it takes
  the eligible student with the fewest critiques in that project, written or not, and then the first
  to join the class.
- Any stay that a portfolio shows counts for rule 6, even one that began after the submission or hasn't
  ended. It doesn't make anyone ineligible, so a tutor can name them, and their critique stays valid.
- An author who has left is nobody's teammate, when deciding whether a critique is valid.
- The critic of a critique on hold can see the work while they're in the class. It counts toward their
  load and the work's five.
- A critique on hold that becomes valid again stays with its critic. One that was handed on isn't
  taken back while it's valid.
- Each regrouping tries to repair its project's critiques on hold. A student's joining, leaving or
  return does the same for every project, once the seats have changed.

### Feedback and dates
- Feedback goes to a work's makers or a team's members as they are when it's written. So someone who
  joins a team or a draft later doesn't get what came before. It names its writer.
- Feedback is listed in the order that it was given. Its ids are random, so they don't show how much
  other students have had.
- A submission, a move or feedback is dated from when it's saved, and not from when it was sent.
