# Reviews

## 2027-01-09, at 24f2fa9

### What was tried
- **On the built server:** 3,000 random reports, steps and verdicts by six people, checked against a model written apart from the code, with every report of the edition sent twice as the list to confirm. Three people confirming the same reports at once, 40 times, half of them with a `kill -9`. Strangers' calls, a second author added at startup, and pastes of 83,000 builds and 33,000 editions. None gave a wrong answer.
- **On the page:** forms left open while others gave verdicts, late and lost replies, outages, restarts, reloads, odd addresses, a phone's screen, and odd characters in names. All four bugs below were seen here, by `stet eval`.
- **On the proofs:** three slips were planted in a copy, and all 154 claims still passed. Sending removed all of the player's steps on the edition, every report was shown as confirmed, and a suggested build lost its download. README.md now says that those things are only tested.

### Bugs, worst first
Each starts from `moss_knight()` in src/steps.tests. Builds 100 to 160 are listed, and Moss Knight (USA) is confirmed good on 120 and bad on 140. Ann, Bo and Cy are players, and "tom" is a tester.

**1. An answer is saved, with no warning, for a build that the player didn't try.**
- Input: Ann opens the edition's page, is offered 130, and goes to try it. Tom reopens the report on 140, and a minute later confirms Bo's "doesn't run on 150". Five minutes on, Ann comes back to the open page and clicks "It didn't".
- Right answer: the click is stopped and she's told. NOTES.md says so for whenever "something else moves their next build while the page is open", and it's what happens if Tom confirms "runs on 132" instead.
- What it did: it saved "Didn't run on 135", and gave no warning. Her search goes on from that false step, and can point to the wrong build.
- Also seen: Tom confirms "runs on 145" and then "doesn't run on 155", and her "It ran" is saved for 150.
- Also seen: she has answered that 130 ran, and is offered 135. Tom confirms "doesn't run on 133". Half an hour later she sends an ordinary report on 160 from that page, and then clicks "It ran", which is saved for 132. After just a minute, that click is stopped.

**2. A player can take a name that looks just like a tester's, or like "The author".**
- Input: under "Your account", Ann changes her name to `tom` or `The author` followed by U+FFFC, which Chromium doesn't draw.
- Right answer: it's refused, as `tom` with a zero-width space is. NOTES.md says that nobody gets a name that reads like another account's, whatever its spaces or invisible characters, and that only an author gets one that reads like "The author". These aren't letters from another alphabet, which README.md excuses.
- What it did: "Your name has been changed." In Chromium, a report under such a name reads "tom · now, Confirmed by tom", as if he had confirmed his own, or "The author · now".
- Also accepted, and drawn as "tom": `tom` followed by U+FFF9 or by U+2800 (a blank), and `to`, U+200A (a hair space), `m`.

**3. A tester's own confirmation gets their next verdict refused as out of date.**
- Input: Ann and Cy each report that it runs on 130. On the edition's page, Tom confirms Ann's, which confirms Cy's too. Thirty seconds later he sees his mistake, and reopens Ann's. He then clicks Reopen on Cy's, types a reason and presses "Reopen report". Nobody else has done anything.
- Right answer: Cy's is reopened. It hasn't changed since he opened that form, and its only change was his own.
- What it did: "That wasn't saved, because this has changed since you opened it. Please check it and try again." Cy's report stayed confirmed until he pressed a second time.

**4. On a slow connection, a Confirm form opens over another report's form, and takes the typing.**
- Input: Ann reports that it runs on 130, and Cy that it doesn't on 131. In the queue, with replies to matching/list 1.5 seconds late, Tom clicks Confirm on Ann's. No form has come yet, so he clicks Reject on Cy's, and starts typing a reason.
- Right answer: he stays in the form that he's typing in, as he does if both clicks are on one report.
- What it did: the form for confirming Ann's report opened on top, and his next key went into its note. The reason that he'd begun was still in the form beneath.

### Gaps for the owner to decide
README.md or NOTES.md names each of these, and each was tried.
- **Undoing one mistaken confirmation takes a reopening for each report that it confirmed.** With six confirmed together on 130, reopening one leaves the result standing. The opposite report is still refused with "A tester has to reopen that one first", which doesn't say that there are five. With sixty, that's sixty forms, each needing a reason.
- **Look-alike letters and direction overrides get past the check on names.** `tom` with a Cyrillic o is accepted, and so is U+202E followed by `mot`. An override also turns round the text after the name. For `ann` followed by U+202E, the tester's Confirm form on build 132 reads "ann.231 dliub no snur (ASU) thginK ssoM taht syas".
- **A form closes if its row is pushed to the next page.** Tom is typing a note on the queue's twentieth report when a more urgent one is made. His form closes, and the note is quoted.
- **A wrapped line in a pasted changelog can become a build.** "161 New timer, so that", with "3 more games boot" on the next line, lists builds 161 and 3. The author is only told "Added 2 builds."

The owner has already settled these three, which are as NOTES.md says.
- Deleting a suspect that nobody has tried can blame another. With 121 good and 123 bad, deleting 122 gives "Build 123 broke it".
- Retitling a game takes its confirmed reports with it, even to the title of a quite different game.
- A tester can confirm a report that they made from a second account.
