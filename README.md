# Fewest Jumps

Blind learners practice moving through pretend web pages by headings, heading levels, links and fields, and compare their route with the shortest one.

- **A tutor** types a page with one item on each line, picks its target, and chooses which jumps are allowed. They see which jumps each learner neglects, and can watch a route as it's made.
- **A learner** moves by labeled buttons, or by NVDA's keys, and their screen reader says where they landed. On finishing or giving up, they get their count, a shortest route in words, and the shortcuts that they passed.
- **Both** are told which exercises train each neglected jump, and how much of the shortest route that jump makes up. A learner is only told of exercises that they've finished or given up, as those stand now.

A first try isn't always a first sight of the page, since the learner may have met it in a copy of the exercise.

A target is refused if another item of its kind reads the same. Case, extra spaces and invisible characters make no difference, and a quote, apostrophe, bracket, pause, hyphen or dash, of any shape, counts as a space wherever it stands. So "Sign-in" and "Sign in" are twins. A number's own marks, as in 1.5 or -5, still tell items apart, and items that are nothing but marks are compared by those. The rule can't foresee every voice, which may say two different items alike, such as "Write" and "Right".

NOTES.md has the rules.

## Starting it
It's written in Stet. The tests and `stet run --watch` need Node 22.15 or later, and two scripts need Python 3.

    ADMIN_EMAIL=you@example.com ADMIN_PASSWORD=… stet run --watch    # http://127.0.0.1:8081
    stet test --scripts    # runs the tests, and tries the built server
    stet prove             # proves the claims
    stet accept            # records the saved types, after they change

Sign in as that admin, and under Exercises write one or publish the six samples. Everyone else needs an invitation. Under People, tutors invite and disable learners, who choose a password by a mailed link. `stet run` prints the mail. Admins also give out roles, and can demote or disable each other.

## What's proved
The proofs are about calls that return. They trust Stet's store and its sign-in, and stop at the values that the server sends. So what a screen shows of those, and what it sends back, is only tested.

**Moves and routes** (share/moves.stet, share/shortest.stet, src/levels_off.stet)
- A move lands on the nearest item of its kind in its direction. If there's none, a jump goes on from the other end exactly when wrapping is on. A move that finds nothing stays put.
- A jump by level does the same among the headings of exactly that level, and never moves anyone to anything else. Next heading and Previous heading stop at every heading.
- The route that's called shortest reaches the target, uses only the moves that were switched on, and is no longer than any other route of those moves. Of equally good moves it takes a forward one first, and then goes by heading, levels 1 to 6, field, link and item.
- With all levels off, two pages that differ only in their headings' levels have the same landings and the same shortest route, and any route takes and misses the same shortcuts on both.

**Practice** (src/practice.stet, src/attempt_view.stet)
- Starting an exercise leads to the learner's own attempt that's under way there. That a start isn't wrongly refused is only tested.
- A move is accepted exactly when the learner's attempt is under way, their screen says that it has all of the attempt's moves and had seen every earlier move, the move is switched on, and they've made fewer than 1,000. It's then saved, and the reply says truly whether it reached the target.
- Giving up is accepted exactly when the attempt is under way, and the screen says that it has all of its moves and had seen every move made. Neither it nor a move changes any other attempt.
- A screen that lacks one of the attempt's moves is told to reload. That a screen has the buttons that it says it has, and that one from an earlier release is refused, is only tested.
- A learner can read each of their attempts, and gets the one that they asked for. It lists the item that each move landed on. It comes with the whole page and the shortest route once it has ended, and not before. Nor does its score give the shortest length before then.

**What's saved, whichever call saves it** (src/state.stet)
- Only tutors write exercises, and only its author or an admin changes one.
- An exercise is published only if it passes the check that no other item reads the same as its target. The check itself is only tested.
- Only its learner changes an attempt. It keeps its page and its earlier moves, grows by one move at a time, and never changes once it has ended.
- A learner can't start an attempt while they have another under way at that exercise, or after they've started 500 in 24 hours.
- An attempt is "reached" exactly when its route ends on the target, and no move is made after that. One that has ended is saved with the true shortest length, the shortcuts that it took and missed, and the time.

**Habits** (src/habits.stet, src/progress.stet)
- A move is marked as taking or missing a shortcut exactly when it did, as NOTES.md defines that. An attempt counts the same jump to the same item once, and not as missed if it was ever taken as a shortcut.
- No jump is missed if it was switched off, or on a route that was as short as can be.
- Habits come from the learner's last 20 attempts to end that took or missed a shortcut. Each that's picked is theirs, has ended and took or missed one, and no such attempt is left out while there's room. That 20 are picked, and that they're the latest, is only tested.
- The shortcuts of the attempts that are added up give each habit its true totals, and it's "neglected" exactly when more were missed than taken. The jumps by level share two habits, one for each direction, and count towards no other.
- Picking and adding up are proved separately. That a report adds up just the picked attempts, once each and for the right learner, is only tested.

**Suggested exercises** (src/suggestions.stet, src/progress.stet)
- Every exercise that's suggested for a jump is published, and its shortest route uses that jump. Its figures, as in "3 of 5 moves", are true of that route. The jumps by level count together, as in habits.
- A learner is only suggested exercises that they've finished or given up, as their pages stand now. A tutor may be suggested any.
- Of those, the three that use a jump most often are picked, in that order, or all if there are fewer. So no other exercise takes a place or changes the order. That ties go to the first written, and that these are suggested for just the neglected jumps, is only tested.
- Reading the suggestions can't change what's saved, which the compiler checks.

**Accounts** (src/main.stet, src/people.stet)
- An account is added only by an invitation, or as the admin that the settings name. This rules out each other way that Stet's library has today, so a new way needs a new claim.
- Only a tutor or an admin can invite anyone. That only an admin gives out roles, and who may disable whom, is only tested.

**Secrets** (src/secrecy.stet, src/access.stet)
- Whether a move or giving up is refused, and in what words, doesn't depend on the page's items or its target.
- An attempt that's under way gives away nothing that lies ahead. It looks the same on any two pages that have the same target and jumps, and have sounded the same so far.
- Other learners' attempts make no difference to the reply when someone reads their own attempt, moves or gives up.
- A saved attempt is opened only for its learner and for tutors.
- That learners can't read a page from the tutors' screens, and that no other reply gives a secret away, is only tested.

## What's checked as it runs
- The rules under "What's saved" are also checked at every change. So is one that isn't proved: only a tutor sets someone else's name.
- The proofs don't cover attempts that another release saved. Before it serves, a release checks that those stop at their targets and have a true "reached" and shortest length, and it won't start otherwise. So a change to where moves land has to allow for older attempts (`stet doc STORE-RULES.invariants`).

## What's only tested
- That no other reply, such as a list of exercises or a record of habits, gives away the page ahead or another learner's route (src/access.tests). Nothing checks what a reply's timing gives away.
- That the whole server agrees with a plain model, on generated pages, routes, edits and restarts (src/model.tests).
- All that the screens show, say and send, including the route in words, the reports, the lines of suggestions, paging, the keys and where the focus goes. Keyboards other than a US one are only tested with made-up key events.
- Reading a page and its levels from text, refusing a target that reads like another item, and accepting an invitation and signing in.
- That data from before invitations, or from before levels, still opens, with its accounts, routes, results and habits, and that a twin that was published under an earlier rule stays so (test/older_data.py).
- Outdated windows, quick and simultaneous presses, lost replies, crashes, the largest page and a long history.

**It hasn't been tried with a real screen reader.** Its focus, its live region's text and its buttons' names were checked in Chromium.

## Reading the code
- share/ has what both sides use: the pretend page, the moves, the shortest route and the wording.
- src/ is the server. Start at state.stet, access.stet and attempt.stet.
- site/src/ has the screens, which app.stet lists. A learner practices in attempt_screen.stet.

The page uses Stet's look, data tables, dialogs, toasts, shortcuts and icons. These parts were left out:
- code_view's field takes over the Tab key, which could trap a tutor who is blind too, so a page is typed in a plain textarea.
- sortable isn't needed, since items are reordered as lines of text.
- combobox could pick the target, but a native select is what screen readers handle best.
- shortcuts knows a key by the symbol that it types, so it can't name Shift with a digit. The levels' keys are read and listed in move_pad.stet.
- tabs would hide half of a comparison from someone who reads by headings.

## Putting it online
Stet's pages are experimental, and `stet doc KNOWN.pages` lists their known bugs.

For a hosting service, run `stet release --verify --target x86_64-linux-gnu` and then `stet deploy docker`, which adds a Dockerfile and out/backup. Ship everything in out/, and give it these settings. `stet doc DEPLOY BACKUPS` has the rest.
- HOST=0.0.0.0 serves other machines, and PORT is 8080 by default. HOSTS lists the names that people call it by, separated by commas, such as notes.example.com or a router's nas.lan or nas.fritz.box. The server refuses any other, apart from an address or a local name such as localhost.
- STET_BEHIND_PROXY=https says that a proxy in front of it handles TLS. With no proxy, as on a local network, set it to `none`. Passwords and cookies then travel unencrypted.
- DATA is the folder that it saves in, which has to be on a disk that lasts. After the first start, set DATA_THERE=1, so that it won't start empty if that disk is missing. Back it up with `out/backup --from FOLDER --to NEW_FOLDER`, and never with cp. A release from before heading levels can't start on what a later one has saved, so take a backup before that upgrade.
- Each start works out every published exercise's shortest route, which took about a second for 1,000 of the largest.
- STET_MEMORY limits its memory, as in 2G. Each attempt stays there for good, with its own copy of its page: about 1 KB for a sample, and over 100 KB for the largest page. Nothing more is saved once it's three quarters full.
- ADMIN_EMAIL and ADMIN_PASSWORD add an admin. Use an address that's yours, since its mail can reset the password. If no admin can sign in, a new address adds another.
- SMTP is the mail relay's HOST:PORT, and SMTP_LOGIN is user:password@HOST if it needs a login. MAIL_FROM is the sender's address, and SITE_URL is where a mail's links lead. Without mail, nobody can be invited.
