# Fewest Jumps

Fewest Jumps is a web app for people who teach and learn screen readers, the programs that speak a page aloud. Blind learners practice moving through pretend web pages by headings, heading levels, links and fields, and compare their route with the shortest one.

A tutor types a page with one item on each line, picks its target, and chooses which jumps are allowed. A learner then moves by labeled buttons, or by the keys of the screen reader NVDA, and hears where they landed. When they finish or give up, they get their count, a shortest route in words, and the shortcuts that they passed. Both can see which jumps the learner neglects and which exercises train those, and the tutor can watch a route as it's made.

**It hasn't been tried with a real screen reader.** Its focus, its live region's text and its buttons' names were checked in Chromium.

## Trying it
You need Stet, the language that it's written in, and Node 22.15 or later. Start the server from this folder:

    ADMIN_EMAIL=admin@example.com ADMIN_PASSWORD=a-long-password stet run --watch

1. Open http://127.0.0.1:8081, and sign in as `admin@example.com` with the password `a-long-password`.
2. Follow **Exercises**, and press **Publish six sample exercises**.
3. Follow **Practice**, and press **Start** beside "The town library". Your target is the text “Saturday, 10 am to 4 pm”.
4. Press **Next item** once, **Next heading** three times, and **Next item** twice.

The result reads "Target reached in 6 moves. The shortest route takes 5." Below that is a shortest route:

    Next heading 3 times, to the heading “Opening hours”.
    Next item twice, to the text “Saturday, 10 am to 4 pm”.

Ctrl+C stops the server, and what it saved stays in the folder data/.

Everyone else needs an invitation. Under People, tutors invite and disable learners, who choose a password by a mailed link. `stet run` prints that mail and doesn't send it. Admins also give out roles, and can demote or disable each other.

## What a tutor should know
- One site is one school, with no classes. Every learner gets every published exercise, and every tutor sees every learner's routes.
- A page has at most 150 items of 200 characters each, and an attempt has at most 1,000 moves. Nobody can start more than 500 attempts in 24 hours, but they can still continue one that's under way.
- A target is refused if it has a *twin*, which is another item of its kind that reads the same. Case, extra spaces and invisible characters make no difference, and a quote, apostrophe, bracket, pause, hyphen or dash counts as a space. So "Sign-in" and "Sign in" are twins, and so are "Grade A-" and "Grade A". A number's own marks, as in 1.5 or -5, still tell items apart. The rule can't foresee every voice, which may say two different items alike, such as "Write" and "Right".
- Shortcuts are judged with the whole page known, so sensible exploring can count as a miss. The figures are for you to read, and aren't a grade.
- A first try isn't always a first sight of the page, since the learner may have met it in a copy of the exercise.

NOTES.md has the rest of the rules, such as what counts as a shortcut.

## What's proved
Stet's prover shows that these hold for every input. The proofs are about calls that return. They trust Stet's store and its sign-in, and stop at the values that the server sends.

**Moves and routes** (share/moves.stet, share/shortest.stet, src/levels_off.stet)
- A move lands on the nearest item of its kind in its direction. If there's none, a jump goes on from the other end exactly when wrapping is on. A move that finds nothing stays put.
- A jump by level does the same among the headings of exactly that level, and never moves anyone to anything else. Next heading and Previous heading stop at every heading.
- The route that's called shortest reaches the target, uses only the moves that were switched on, and is no longer than any other route of those moves. Of equally good moves it takes a forward one first, and then goes by heading, levels 1 to 6, field, link and item.
- With all levels off, two pages that differ only in their headings' levels have the same landings and the same shortest route, and any route takes and misses the same shortcuts on both.

**Practice** (src/practice.stet, src/attempt.stet, src/attempt_view.stet)
- Starting an exercise leads to the learner's own attempt that's under way there.
- A move is accepted exactly when the learner's attempt is under way, their screen says that it has all of the attempt's moves and had seen every earlier move, the move is switched on, and they've made fewer than 1,000. It's then saved, and the reply says truly whether it reached the target.
- Giving up is accepted exactly when the attempt is under way, and the screen says that it has all of its moves and had seen every move made. Neither it nor a move changes any other attempt.
- A screen that says it lacks one of the attempt's moves is told to reload.
- A learner can read each of their attempts, and gets the one that they asked for. It lists the item that each move landed on. It comes with the whole page and the shortest route once it has ended, and not before. Nor does its score give the shortest length before then.

**What's saved, whichever call saves it** (src/state.stet)
- Only tutors write exercises, and only its author or an admin changes one.
- An exercise is published only if it passes the check for twins.
- Only its learner changes an attempt. It keeps its page and its earlier moves, grows by one move at a time, and never changes once it has ended.
- A learner can't start an attempt while they have another under way at that exercise, or after they've started 500 in 24 hours.
- An attempt is "reached" exactly when its route ends on the target, and no move is made after that. One that has ended is saved with the true shortest length, the shortcuts that it took and missed, and the time.

**Habits** (src/habits.stet, src/counted.stet, src/progress.stet)
- A move is marked as taking or missing a shortcut exactly when it did, as NOTES.md defines that. An attempt counts the same jump to the same item once, and not as missed if it was ever taken as a shortcut.
- No jump is missed if it was switched off, or on a route that was as short as can be.
- Each attempt that's picked to count towards a learner's habits is theirs, has ended, and took or missed a shortcut. No such attempt is left out while there's room.
- The shortcuts of the attempts that are added up give each habit its true totals, and it's "neglected" exactly when more were missed than taken. The jumps by level share two habits, one for each direction, and count towards no other.

**Suggested exercises** (src/suggestions.stet, src/progress.stet)
- Every exercise that's suggested for a jump is published, and its shortest route uses that jump. Its figures, as in "3 of 5 moves", are true of that route. The jumps by level count together, as in habits.
- A learner is only suggested exercises that they've finished or given up, as their pages stand now. A tutor may be suggested any.
- Of those, the three that use a jump most often are picked, in that order, or all if there are fewer. So no other exercise takes a place or changes the order.
- Reading the suggestions can't change what's saved, which the compiler checks.

**Accounts** (src/main.stet, src/people.stet)
- An account is added only by an invitation, or as the admin that the settings name. This rules out each other way that Stet's library has today, so a new way needs a new claim.
- Only a tutor or an admin can invite anyone.

**Secrets** (src/secrecy.stet, src/access.stet)
- Whether a move or giving up is refused, and in what words, doesn't depend on the page's items or its target.
- An attempt that's under way gives away nothing that lies ahead. It looks the same on any two pages that have the same target and jumps, and have sounded the same so far.
- Other learners' attempts make no difference to the reply when someone reads their own attempt, moves or gives up.
- A saved attempt is opened only for its learner and for tutors.

## What's checked as it runs
- The rules under "What's saved" are also checked at every change. So is one that isn't proved: only a tutor sets someone else's name.
- The proofs don't cover attempts that another release saved. Before it serves, a release checks that those stop at their targets and have a true "reached" and shortest length, and it won't start otherwise. So a change to where moves land has to allow for older attempts (`stet doc STORE-RULES.invariants`).

## What's only tested
No proof covers these, so they're only known to hold in the cases that the tests try.

- **Screens.** Tests read back what the screens show, say and send, including the route in words, the reports, the suggestions, paging, the keys and where the focus goes. They check that a screen has the buttons that it says it has, and that one from an earlier release is refused. Keyboards other than a US one are only tried with made-up key events.
- **Exercises.** A page and its levels are read correctly from text, and the check for twins finds the right ones (src/sound.tests).
- **Practice.** A start isn't wrongly refused. Moves count once through outdated windows, quick or simultaneous presses, lost replies and crashes. The largest page and a long history both work.
- **Habits.** The attempts that are picked are the latest 20, and a report adds up just those, once each and for the right learner.
- **Suggestions.** They're given for just the neglected jumps, and ties go to the exercise that was written first.
- **Accounts.** Accepting an invitation and signing in work. Only an admin gives out roles, a tutor can only disable learners, and nobody can disable themselves.
- **Secrets.** Learners can't read a page from the tutors' screens, and no other reply, such as a list of exercises or a record of habits, gives away the page ahead or another learner's route (src/access.tests). Nothing checks what a reply's timing gives away.
- **The whole server.** It agrees with a plain model on generated pages, routes, edits and restarts (src/model.tests).
- **Older data.** What was saved before invitations or before levels still opens, with its accounts, routes, results and habits. A twin that an earlier release published stays so, but can't be published again (test/older_data.py).

## Reading the code
- share/ has what both sides use: the pretend page, the moves, the shortest route and the wording.
- src/ is the server. Start at state.stet, access.stet and attempt.stet.
- site/src/ has the screens, which app.stet lists. A learner practices in attempt_screen.stet.
- Tests are in the .tests files beside the code, and the helpers that the scenes share are in src/helpers.tests. The scripts in test/ try the built server, and two of them need Python 3.

Run these after a change:

    stet test --scripts    # runs the tests and the scripts
    stet prove             # proves the claims
    stet accept            # records the saved types, if they've changed

The page uses Stet's look, data tables, dialogs, toasts, shortcuts and icons. These parts were left out:
- code_view's field takes over the Tab key, which could trap a tutor who is blind too, so a page is typed in a plain textarea.
- sortable isn't needed, since items are reordered as lines of text.
- combobox could pick the target, but a native select is what screen readers handle best.
- shortcuts knows a key by the symbol that it types, so it can't name Shift with a digit. So move_pad.stet reads the levels' keys itself, and lists all the keys without that part's help sheet.
- tabs would hide half of a comparison from someone who reads by headings.

## Putting it online
Stet's pages are experimental, and `stet doc KNOWN.pages` lists their known bugs.

For a hosting service, run `stet release --verify --target x86_64-linux-gnu` and then `stet deploy docker`, which adds a Dockerfile and out/backup. Ship everything in out/, and give it these settings. `stet doc DEPLOY BACKUPS` has the rest.
- HOST=0.0.0.0 serves other machines, and PORT is 8080 by default. HOSTS lists the names that people call it by, separated by commas, such as notes.example.com or a router's nas.lan or nas.fritz.box. The server refuses any other, apart from an address or a local name such as localhost.
- STET_BEHIND_PROXY=https says that a proxy in front of it handles TLS. With no proxy, as on a local network, set it to `none`. Passwords and cookies then travel unencrypted.
- DATA is the folder that it saves in, which has to be on a disk that lasts. After the first start, set DATA_THERE=1, so that it won't start empty if that disk is missing. Back it up with `out/backup --from FOLDER --to NEW_FOLDER`, and never with cp. A release from before heading levels can't start on what a later one has saved, so take a backup before that upgrade.
- Each start works out every published exercise's shortest route. With 1,000 of the largest, a start took two to three seconds.
- STET_MEMORY limits its memory, as in 2G. Each attempt stays there for good, with its own copy of its page. That takes about 2.3 KB for a sample, and about 150 KB for the largest page. Nothing more is saved once it's three quarters full.
- ADMIN_EMAIL and ADMIN_PASSWORD add an admin. Use an address that's yours, since its mail can reset the password. If no admin can sign in, a new address adds another.
- SMTP is the mail relay's HOST:PORT, and SMTP_LOGIN is user:password@HOST if it needs a login. MAIL_FROM is the sender's address, and SITE_URL is where a mail's links lead. Without mail, nobody can be invited.
