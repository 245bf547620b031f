# Notes

## Open questions
None.

## Rules that must always hold
Who may see and do what:

- Nobody gets a new account without a tutor's or an admin's invitation, apart from the admin that the settings add.
- A visitor can only sign in, accept an invitation or reset a password.
- A learner practices published exercises, and sees only their own routes and habits.
- A tutor writes exercises, reads those of other tutors, and sees each learner's routes and habits. Only its author or an admin changes an exercise.
- An admin is a tutor who also gives out roles.
- Nobody moves or gives up for someone else, not even a tutor.

Practice:

- The shortest route reaches the target, and no route is shorter.
- The shortest route uses only the moves that the learner had.
- A jump by level never moves anyone to anything but a heading of exactly that level.
- With all levels off, giving headings levels changes no landing, no shortest route's moves and no habit.
- Until they finish or give up, a learner isn't told the shortest route, its length, or any item but the target and those they landed on, not even by a refusal. They can still read their own earlier attempts.
- No move is counted from a screen that lacks one of the attempt's moves, and nobody gives up from one.
- A move sent from an outdated position is refused, and isn't counted.
- Each press counts once. No move is taken back, and an attempt that has ended never changes.
- An attempt ends as soon as it lands on the target. It's "reached" exactly then, and is compared with the true shortest length.
- No attempt is erased.
- Editing, unpublishing or deleting an exercise doesn't change an attempt that has begun.
- Nobody is said to have missed a jump that they didn't have, or any jump on a route that was as short as can be.
- An attempt that neither took nor missed a shortcut never changes anyone's habits.
- Every exercise that's suggested for a jump is published, and its shortest route uses that jump as often as the line says.
- A learner's suggestions tell them nothing about the shortest route of a page that they haven't finished or given up.
- Reading the suggestions starts no attempt and changes no habit.
- No table hides a row without saying so. It shows all its rows, or gives their count and a way to the rest.
- Data that was saved before headings had levels still opens. Its exercises and attempts, ended or under way, have all levels off, and keep their moves, results and habits.

## Other rules
- A call to join is refused and sends no mail, even with a code that was mailed earlier. Those who joined by themselves before keep their accounts and attempts.
- One site is one school. Every learner gets every published exercise, and every tutor sees every learner's routes. There are no classes.
- The moves that a learner *had* are Next item, Previous item, and whichever of the heading, link, field and level jumps the tutor had switched on when the attempt began.
- A heading may have a level from 1 to 6, written `heading 2: Sport` or `h2: Sport`, in either case, with or without the space. The editor gives back the first form. Levels may come in any order. Any other level, even `h02`, or a level on another kind of item, is refused with its line's number.
- A learner hears "Heading level 2: Sport.", the whole page gives the level in the same way, and a sentence says: the level 2 heading “Sport”. A plain `heading:` has no level.
- A sentence quotes an item as it's written, and drops only a single full stop that ends other text. So it has “Renew now”, but “Read more...”, “Read more . . .” and “.”.
- Each level is switched on by itself, whatever "By heading" says, and all six start off. One that's on adds a Previous and a Next button after the others, lowest level first, whether or not the page has such a heading.
- A jump by level lands on the nearest heading of exactly that level, and wraps when the other jumps do. Next heading and Previous heading stop at every heading.
- A level's key is its digit, and Shift with that key goes back. In the row of digits it's the key that counts, and not the symbol that it types, even on a keyboard whose digits need Shift.
- In a route, a comma keeps a level apart from a count, as in "Next heading level 2, twice".
- The shortcuts of all six levels add up into two habits, "Previous heading by level" and "Next heading by level", which are listed after Next heading. A jump by level never counts as taking Next heading or Previous heading.
- A jump is a *shortcut* where it starts a shortest route to the target, and neither Next item nor Previous item does.
- A learner *neglects* a jump if they missed more of its shortcuts than they took, over the last 20 of their attempts to end that took or missed at least one shortcut, or all of those if there are fewer. Any other attempt still shows in their history, and counts as a try, as a first or best try, and towards the day's limit.
- Under "Worth practicing", each neglected jump has a line, in that sentence's order, which suggests up to three published exercises that *train* it, or says "no exercise to suggest". An exercise, as it stands now, trains a jump if its suggested shortest route uses it. Levels count together, as in habits. Those that use the jump most often come first, and ties go in the order that they were written.
- A suggestion's figures, as in "1 of 3 moves", are how many of that route's moves are the jump, and how many it has.
- A learner's own lines name only exercises that they've finished or given up with the items, target and jumps that those have now, and go on naming them during another try. The rest take none of the three places. An attempt at a copy doesn't count. A tutor's lines are picked from all that are published.
- On "Your progress", a suggested title starts or continues an attempt. On a tutor's screen for a learner, it leads to the exercise.
- Shortcuts are judged with the whole page known, so sensible exploring can count as a miss. The figures are for a tutor to read, and aren't a grade.
- A learner may try again after seeing the answer. Those tries count towards their habits too, so the tutor is shown each learner's first try beside their best.
- An attempt starts at the top of the page, just before the first item.
- A press that finds nothing, such as Next heading after the last heading, leaves the learner where they were and still counts.
- A tutor can let jumps wrap around the ends of the page. Next item and Previous item never wrap.
- A position is outdated once any other move has been made, even if that led back to the same item. Giving up from one is refused too.
- A screen that lacks one of an attempt's moves, as after an upgrade, is asked to reload when it moves or gives up. It can still start the attempt, which goes on after the reload. A tab from before screens said which moves they have is asked too, in any attempt.
- A learner has at most one attempt under way at each exercise. Starting again continues it.
- The target can't read the same as another item, since a learner couldn't tell which was meant. README.md has the rule. It's checked when a page is written, edited or published, so a page with such a twin that's already published stays so.
- A number's own marks are a point, comma or colon between two digits, and a point or a minus that begins it, as in `.5`, `-5` and `-$5`. A dash of any shape there is the same minus. One that joins, as in `Covid-19` or `9-5`, is a space. `<` and `>` are symbols, and not brackets.
- Items that are nothing but marks differ if their marks do, apart from pauses at the end. So `«` and `»` differ, and `?` and `…` are twins. Quotes or brackets around a run such as `--` don't count either.
- Two headings with the same words read differently only if both have levels and those differ. `heading: Level 2 parking` and `h2: Parking` are twins too, since only a pause tells them apart.
- A page has at most 150 items of 200 characters each, and an attempt at most 1,000 moves.
- Nobody can start more than 500 attempts in 24 hours. They can still continue one that's under way.
- A shortcut counts once in an attempt, however long the learner walked beside it. It isn't missed if they took that jump in the end, while it still saved a move. A move that's just as good misses nothing, but doesn't undo an earlier miss. If two jumps would have done, only the one that the app suggests is missed.
- An attempt that was saved without the time of its end counts as having ended when it began.
- Of moves that are equally good, the app suggests a forward one first, and then goes by heading, levels 1 to 6, field, link and item, in that order.
- Tutors can practice too, even on drafts. They're left out of the lists of learners, as are disabled accounts.
- Quick presses all count, in order. If one is refused or reaches the target, those waiting behind it are dropped.
- A learner's best try is the one with the fewest extra moves, even if the page has been edited since.
- A table of up to 25 rows opens with no count or paging buttons. Once "Rows per page" has been changed, they stay however short it gets.
- Exercises are listed in the order that they were written. The samples are offered only while a site has no exercises, and loading them skips any whose title is already there.
