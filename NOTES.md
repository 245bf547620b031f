# Notes

## Open questions
None.

## Rules that must always hold
Who may see and do what:

- Nobody gets a new account without a tutor's or an admin's invitation, apart from the admin that the settings add. A call to join is refused and sends no mail, even with a code that an earlier release mailed.
- A visitor can only sign in, accept an invitation or reset a password.
- A learner practices published exercises, and sees only their own routes and habits.
- A tutor writes exercises, reads those of other tutors, and sees each learner's routes and habits. Only its author or an admin changes an exercise.
- An admin is a tutor who also gives out roles.
- Nobody moves or gives up for someone else, not even a tutor.

Practice:

- The shortest route reaches the target, no route is shorter, and it uses only the moves that the learner *had*. Those are Next item, Previous item, and the jumps that were switched on when the attempt began.
- Until they finish or give up, a learner isn't told the shortest route, its length, or any item but the target and those they landed on, not even by a refusal or a suggestion. They can still read their own earlier attempts.
- A jump by level never moves anyone to anything but a heading of exactly that level.
- With all levels off, giving headings levels changes no landing, no shortest route's moves and no habit.
- A move or giving up from an *outdated position* is refused, and isn't counted. A position is outdated once any other move has been made, even if that led back to the same item.
- A move or giving up from an *old screen* is refused, and isn't counted. A screen is old if it lacks one of the attempt's moves, as after an upgrade, or doesn't say which it has. It's asked to reload, whatever else is wrong with the press. It can still start an attempt, which goes on after the reload.
- Each press counts once. No move is taken back, no attempt is erased, and one that has ended never changes.
- An attempt ends as soon as it lands on the target. It's "reached" exactly then, and is compared with the true shortest length.
- Editing, unpublishing or deleting an exercise doesn't change an attempt that has begun.

Reports:

- Nobody is said to have missed a jump that they didn't have, or any jump on a route that was as short as can be.
- Habits come only from a learner's last 20 attempts to end that took or missed a shortcut, or all of those if there are fewer. One that was saved without the time of its end counts from when it began. Any other attempt still shows in their history, and counts as a try, as a first or best try, and towards the day's limit.
- Every exercise that's suggested for a jump is published, and its shortest route uses that jump as often as the line says. A learner is only suggested one that they've finished or given up with the items, target and jumps that it has now, and an attempt at a copy doesn't count. Reading the suggestions starts no attempt and changes no habit.
- No table hides a row without saying so. It shows all its rows, or gives their count and a way to the rest.

Saved data:

- What an earlier release saved still opens, and keeps its accounts, moves, results and habits. Exercises and attempts from before headings had levels have all levels off.

## Other rules
Exercises:

- A heading may have a level from 1 to 6, written `heading 2: Sport` or `h2: Sport`, in either case, with or without the space. The editor gives back the first form. Levels may come in any order. Any other level, even `h02`, or a level on another kind of item, is refused with its line's number.
- README.md says when a target has a *twin*. That's checked when a page is written, edited or published, so a twin that's already published stays so. Marks of any shape count, wherever they stand. These are the finer points:
  - A number's own marks are a point, comma or colon between two digits, and a point or a minus that begins it, as in `.5`, `-5` and `-$5`. A dash of any shape there is the same minus. One that joins, as in `Covid-19` or `9-5`, is a space. `<` and `>` are symbols, and not brackets.
  - Items that are nothing but marks differ if their marks do, apart from pauses at the end. So `«` and `»` differ, and `?` and `…` are twins. Quotes or brackets around a run such as `--` don't count either.
  - Two headings with the same words differ only if both have levels and those differ. `heading: Level 2 parking` and `h2: Parking` are twins too, since only a pause tells them apart.
- A copy is a draft whose title begins "Copy of ", unless that would make it longer than 80 characters. It then has the same title.
- Exercises are listed in the order that they were written. The samples are offered only while a site has no exercises, and loading them skips any whose title is already there.

Moving:

- A learner has at most one attempt under way at each exercise, and starting again continues it. An attempt starts at the top of the page, just before the first item.
- A press that finds nothing, such as Next heading after the last heading, leaves the learner where they were and still counts.
- A tutor can let jumps wrap around the ends of the page. Next item and Previous item never wrap.
- Each level is switched on by itself, whatever "By heading" says, and all six start off. One that's on adds a Previous and a Next button after the others, lowest level first, whether or not the page has such a heading.
- A level's key is its digit, and Shift with that key goes back. In the row of digits it's the key that counts, and not the symbol that it types, even on a keyboard whose digits need Shift.
- Quick presses all count, in order. If one is refused or reaches the target, those waiting behind it are dropped.

Wording:

- A learner hears "Heading level 2: Sport.", the whole page gives the level in the same way, and a sentence says: the level 2 heading “Sport”. A plain `heading:` has no level. In a route, a comma keeps a level apart from a count, as in "Next heading level 2, twice".
- A sentence quotes an item as it's written, and drops only a single full stop that ends other text. So it has “Renew now”, but “Read more...”, “Read more . . .” and “.”.

Habits and results:

- A jump is a *shortcut* where it starts a shortest route to the target, and neither Next item nor Previous item does. A learner *neglects* a jump if they missed more of its shortcuts than they took.
- A shortcut counts once in an attempt, however long the learner walked beside it. It isn't missed if they took that jump in the end, while it still saved a move. A move that's just as good misses nothing, but doesn't undo an earlier miss. If two jumps would have done, only the one that the app's shortest route would take is missed.
- The shortcuts of all six levels add up into two habits, "Previous heading by level" and "Next heading by level", which are listed after Next heading. A jump by level never counts as taking Next heading or Previous heading.
- "Worth practicing" lists the neglected jumps with the most missed first, and ties in the order of the table of habits. Each has a line, in that order, which suggests up to three exercises or says "no exercise to suggest". Those whose shortest route now uses the jump most often come first, and ties go to the first written. "1 of 3 moves" says how many of that route's moves are the jump, and how many it has. A learner's titles start or continue an attempt, and stay listed during it. A tutor's are picked from all that are published, and lead to the exercise.
- A learner may try again after seeing the answer. Those tries count towards their habits too, so the tutor is shown each learner's first try beside their best. The best is the one with the fewest extra moves, even if the page has been edited since.
- Tutors can practice too, even on drafts. They're left out of the lists of learners and of results, and so is a learner while they're disabled.
- A table of up to 25 rows opens with no count or paging buttons. Once "Rows per page" has been changed, they stay however short it gets.
