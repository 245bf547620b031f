# Reviews

## 2027-01-08, at 9d7011b
One bug, which is a small one. All of this was on the built server, by its calls and in Chromium.

### Bug: a target can be published beside an item that differs only in the spaces around a dash
**Input.** A tutor writes this page, picks its last line as the target, saves it and publishes it.

    link: Hours — Saturday
    text: Or by phone
    link: Hours—Saturday

**The right answer** is the refusal "Another item reads the same as the target." NOTES.md says that neither spacing nor a dash between words makes two items differ, and a dash is often written with no spaces.

**What it did.** It saved and published the page. A learner was told: Your target is the link “Hours—Saturday”. She pressed Next link and got "Link: Hours — Saturday.", and her attempt went on, with nothing to say why that wasn't the target.

These pairs were accepted too, though the same rule names spacing, pauses and brackets:
- `Hours—Saturday` or `Hours–Saturday`, and `Hours Saturday`. With spaces around the dash, it's refused.
- `Hours:Saturday` and `Hours: Saturday`.
- `Wait…what` and `Wait… what`.
- `Fares(adult)` and `Fares (adult)`.

### For the owner to decide
README.md or NOTES.md allows each of these, or is silent, so they aren't counted as bugs.

1. **Suggestions tell a learner about a route that's still withheld.** This is the open question in NOTES.md, and the order can give an exact count. Ann finished "The town library" and "The morning paper" by Next item, and only started "The island ferry". Her line was "Next heading: The town library (3 of 5 moves), The island ferry and The morning paper (2 of 5 moves)." So the ferry takes that jump two or three times, and since it also led her line for Next link, she knew both kinds of move in its route.
2. **A title with no figures can seem to share the next one's.** Her other line was "Next link: The island ferry and Form (1 of 1 move)." The ferry takes three moves. Nothing on the screen says why some titles have no figures.
3. **Learners can fill the server, and attempts are never erased.** With STET_MEMORY=256M, four learners started and gave up the largest page 1,660 times, within their daily limits. Another learner's next move was then refused with "This site has no room to save that." It was accepted after a restart. At that rate, one account can add about 60 MB a day.
4. **A copy gives away a first try.** Ann gave up a published copy of "The island ferry" with no moves, read the route, and followed it in the original. The tutor's results gave her one try there, in the fewest moves.
5. **A learner can be said to neglect a jump after taking one that's as good.** The page was `t: a`, `h3: b`, `t: c`, `t: d`, `t: e` and the target `h2: Goal`, with level 2 on. Bo pressed Next item three times and then Next heading level 2. "Next heading by level" was in use, and "Next heading" was neglected, for the very heading that he had jumped to.
6. **A tutor's unsaved page stays in the browser's storage after they sign out.** A learner who signed in next wasn't shown it, but on a shared computer it can be read with the browser's tools.

### What was tried, and held
- **Answers.** 250 random pages of up to 150 items, with random jumps, levels, routes, unpublishing and kills of the server, agreed with a model written afresh. That covered landings, shortest routes and their ties, habits, suggestions and who gets their figures. The editor's route, which the browser works out, agreed on the 84 that were opened. Both progress screens gave the ticket's five lines.
- **Callers.** A visitor and a learner on the tutors' calls, extreme attempt numbers, a repeated press, eight starts and presses at once, two admins demoting each other at once, and a tutor inviting a taken address or an invited admin.
- **Practice.** Quick presses with up to 300 ms of delay, leaving or giving up while presses wait, a restart under them, the levels' keys, Back, and sorting and paging 139 attempts. If waiting presses reach the target, an open "Give up?" stays open, and accepting it is refused.
- **The editor.** Odd lines and levels, a reload, two people editing, a deletion during an edit, and typing in the largest page, which took under 0.1 s a key.

It wasn't tried with a real screen reader, or on data from earlier releases.

## 2027-01-08, again, at dcb5987
Four bugs, of which the last two are slight. The code is as it was for the review above, and this one looked where that didn't. All of it was on the built server, by its calls and in Chromium.

### Bug 1: in a tab that was opened before levels were released, a learner is judged by jumps that they never had
**Input.** Serve a build of 470198b, which has no levels, and leave Ann signed in on "Your progress". Stop it, and start today's build on the same data. The tutor publishes the six samples. Without reloading, Ann follows Practice, starts "The morning paper", and presses Next heading 11 times, which is a shortest route by the buttons that she has.

**The right answer** is that she gets the levels' buttons, or is asked to reload before she can move. SPEC.md says that the shortest route uses only the moves that the learner had, and NOTES.md that nobody is said to have missed a jump that they didn't have.

**What it did.** Her screen had no level's button, said "Jumps by heading and link", and gave no warning. All 11 presses were accepted, and only after the last did it say "This page is out of date. Please reload it." She then got "Target reached in 11 moves. The shortest route takes 5.", by Next heading level 2. Her tutor is told that she neglects "Next heading by level", with 4 missed. That attempt stays as her first try.

It takes a tab that stays open across that upgrade. A tab from the first release, bdea1b3, did the same.

### Bug 2: a table can hide most of its rows, with no sign of them and no way to page
**Input.** A school has 26 learners. The tutor opens Learners, and sets "Rows per page" to 10. In another tab, one learner is disabled under People.

**The right answer** is all 25 learners, or ten with "1–10 of 25" and the paging buttons.

**What it did.** It went on showing ten, but the count, the paging buttons and "Rows per page" all vanished. So the list looks whole, and the other 15 can't be reached until it's reloaded. Exercises did the same when one of 26 was deleted elsewhere and the list was refreshed.

### Bug 3: two different marks are refused as twins
**Input.** A tutor writes a toolbar with a link for more and one for help, and picks the last line as the target.

    link: Home
    link: …
    link: ?

**The right answer** is to save it. NOTES.md only discounts a pause that comes after a word, and here the mark is all that there is to read. `«` beside `»` is accepted, and so is `-` beside `+`.

**What it did.** It refused, with "Another item reads the same as the target. Reword one of them." It also refuses `?` beside `!` or `...`.

### Bug 4: an item that ends in three dots is misquoted
**Input.** A page's target is `link: Read more...`.

**The right answer** is to quote it as it was written, or with no dots.

**What it did.** It said: Your target is the link “Read more..”, with two. The result and the shortest route do the same, while landing there gives "Link: Read more...". That would show in braille or under a magnifier.

### More cases of the first review's bug
These pairs were published too, though NOTES.md names curly apostrophes and dashes between words:
- `Today's news` and `Today‘s news`, whose apostrophe curls the other way (U+2018).
- `Hours Saturday` and `Hours -- Saturday`.
- `Hours — Saturday` and `Hours ― Saturday` (U+2015).
- `Sign-in` with a plain hyphen and with a non-breaking one (U+2011).

### For the owner to decide
1. **Two learners who share a name look the same.** Learners had two rows called "Ann", with no address. No screen changes a name once its invitation has been accepted.
2. **An invitation doesn't say what it's for.** Its subject is "You're invited", and its text is a link, how long that lasts, and "If you didn't expect this email, ignore it." It names neither the app nor the tutor. If the relay rejects the address, the invitation still succeeds.
3. **A letter's key does nothing in a Russian layout.** The H key, which types "р" there, made no move, though a level's key goes by its place. This was a made-up key event.
4. **A copy of an exercise whose title has 73 characters or more has the very same title,** with no "Copy of".

### What was tried, and held
- **Older data.** The first release saved 501 random attempts at 60 random pages, and was killed. Today's build gave the same routes, reviews, scores, results and exercises. Sessions, an unused invitation and an editor's unsaved typing outlasted the upgrade.
- **Damage.** A journal that's cut in half, a second server on the same folder, and going back to the first release each stop the start with a message.
- **Mail and accounts,** through a stand-in relay. An invitation outlasted an outage and a kill, and one that was withdrawn wasn't sent. 80 learners accepted from one address. Odd addresses, no mail settings, and an ADMIN_EMAIL that's already taken did no harm.
- **Keys and focus.** Holding Enter, Space or an arrow is one move, and Caps Lock makes no difference. The focus was right after starting, finishing, giving up and signing in again mid-attempt. Buttons are disabled until the script has come. A tab whose cookie became another learner's made no move for them.
- **Text and the editor.** Markup, control characters and right-to-left text in titles and items, reordering and breaking lines around the target, two new drafts in two tabs, Cancel, Back, and deleting on a slow network.
- **Size.** With 200 learners and 20,000 attempts, the lists of learners and results took under 20 ms, and a start after a kill 0.4 s. On the largest page, in emoji, the 1,000th move showed in under 0.1 s with a tutor watching.

It wasn't tried with a real screen reader, in another browser, or by restoring a backup.
