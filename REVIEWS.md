# Reviews

## 2027-01-08, at 9d7011b
One bug, which is a small one. All of this was on the built server, by its calls and in Chromium.

### Bug: a target can be published beside an item that differs only in the spaces around a dash
**Input.** A tutor writes this page, picks its last line as the target, saves it and publishes it.

    link: Hours — Saturday
    text: Or by phone
    link: Hours—Saturday

**The right answer** is the refusal "Another item reads the same as the target." NOTES.md says that neither spacing nor a dash between words makes two items differ, and a dash is often written with no spaces.

**What it did.** It saved and published the page. A learner was told: Your target is the link “Hours—Saturday”. She pressed Next link and got "Link: Hours — Saturday.", and her attempt went on, with nothing to say why that wasn't the target.

These pairs were accepted too, though the same rule names spacing, pauses and brackets:
- `Hours—Saturday` or `Hours–Saturday`, and `Hours Saturday`. With spaces around the dash, it's refused.
- `Hours:Saturday` and `Hours: Saturday`.
- `Wait…what` and `Wait… what`.
- `Fares(adult)` and `Fares (adult)`.

### For the owner to decide
README.md or NOTES.md allows each of these, or is silent, so they aren't counted as bugs.

1. **Suggestions tell a learner about a route that's still withheld.** This is the open question in NOTES.md, and the order can give an exact count. Ann finished "The town library" and "The morning paper" by Next item, and only started "The island ferry". Her line was "Next heading: The town library (3 of 5 moves), The island ferry and The morning paper (2 of 5 moves)." So the ferry takes that jump two or three times, and since it also led her line for Next link, she knew both kinds of move in its route.
2. **A title with no figures can seem to share the next one's.** Her other line was "Next link: The island ferry and Form (1 of 1 move)." The ferry takes three moves. Nothing on the screen says why some titles have no figures.
3. **Learners can fill the server, and attempts are never erased.** With STET_MEMORY=256M, four learners started and gave up the largest page 1,660 times, within their daily limits. Another learner's next move was then refused with "This site has no room to save that." It was accepted after a restart. At that rate, one account can add about 60 MB a day.
4. **A copy gives away a first try.** Ann gave up a published copy of "The island ferry" with no moves, read the route, and followed it in the original. The tutor's results gave her one try there, in the fewest moves.
5. **A learner can be said to neglect a jump after taking one that's as good.** The page was `t: a`, `h3: b`, `t: c`, `t: d`, `t: e` and the target `h2: Goal`, with level 2 on. Bo pressed Next item three times and then Next heading level 2. "Next heading by level" was in use, and "Next heading" was neglected, for the very heading that he had jumped to.
6. **A tutor's unsaved page stays in the browser's storage after they sign out.** A learner who signed in next wasn't shown it, but on a shared computer it can be read with the browser's tools.

### What was tried, and held
- **Answers.** 250 random pages of up to 150 items, with random jumps, levels, routes, unpublishing and kills of the server, agreed with a model written afresh. That covered landings, shortest routes and their ties, habits, suggestions and who gets their figures. The editor's route, which the browser works out, agreed on the 84 that were opened. Both progress screens gave the ticket's five lines.
- **Callers.** A visitor and a learner on the tutors' calls, extreme attempt numbers, a repeated press, eight starts and presses at once, two admins demoting each other at once, and a tutor inviting a taken address or an invited admin.
- **Practice.** Quick presses with up to 300 ms of delay, leaving or giving up while presses wait, a restart under them, the levels' keys, Back, and sorting and paging 139 attempts. If waiting presses reach the target, an open "Give up?" stays open, and accepting it is refused.
- **The editor.** Odd lines and levels, a reload, two people editing, a deletion during an edit, and typing in the largest page, which took under 0.1 s a key.

It wasn't tried with a real screen reader, or on data from earlier releases.
