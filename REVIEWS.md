# Reviews

## 2027-01-09, at 24f2fa9

### What was tried
- **On the built server:** 3,000 random reports, steps and verdicts by six people, checked against a model written apart from the code, with every report of the edition sent twice as the list to confirm. Three people confirming the same reports at once, 40 times, half of them with a `kill -9`. Strangers' calls, a second author added at startup, and pastes of 83,000 builds and 33,000 editions. None gave a wrong answer.
- **On the page:** forms left open while others gave verdicts, late and lost replies, outages, restarts, reloads, odd addresses, a phone's screen, and odd characters in names. All four bugs below were seen here, by `stet eval`.
- **On the proofs:** three slips were planted in a copy, and all 154 claims still passed. Sending removed all of the player's steps on the edition, every report was shown as confirmed, and a suggested build lost its download. README.md now says that those things are only tested.

### Bugs, worst first
Each starts from `moss_knight()` in src/steps.tests. Builds 100 to 160 are listed, and Moss Knight (USA) is confirmed good on 120 and bad on 140. Ann, Bo and Cy are players, and "tom" is a tester.

**1. An answer is saved, with no warning, for a build that the player didn't try.**
- Input: Ann opens the edition's page, is offered 130, and goes to try it. Tom reopens the report on 140, and a minute later confirms Bo's "doesn't run on 150". Five minutes on, Ann comes back to the open page and clicks "It didn't".
- Right answer: the click is stopped and she's told. NOTES.md says so for whenever "something else moves their next build while the page is open", and it's what happens if Tom confirms "runs on 132" instead.
- What it did: it saved "Didn't run on 135", and gave no warning. Her search goes on from that false step, and can point to the wrong build.
- Also seen: Tom confirms "runs on 145" and then "doesn't run on 155", and her "It ran" is saved for 150.
- Also seen: she has answered that 130 ran, and is offered 135. Tom confirms "doesn't run on 133". Half an hour later she sends an ordinary report on 160 from that page, and then clicks "It ran", which is saved for 132. After just a minute, that click is stopped.

**2. A player can take a name that looks just like a tester's, or like "The author".**
- Input: under "Your account", Ann changes her name to `tom` or `The author` followed by U+FFFC, which Chromium doesn't draw.
- Right answer: it's refused, as `tom` with a zero-width space is. NOTES.md says that nobody gets a name that reads like another account's, whatever its spaces or invisible characters, and that only an author gets one that reads like "The author". These aren't letters from another alphabet, which README.md excuses.
- What it did: "Your name has been changed." In Chromium, a report under such a name reads "tom · now, Confirmed by tom", as if he had confirmed his own, or "The author · now".
- Also accepted, and drawn as "tom": `tom` followed by U+FFF9 or by U+2800 (a blank), and `to`, U+200A (a hair space), `m`.

**3. A tester's own confirmation gets their next verdict refused as out of date.**
- Input: Ann and Cy each report that it runs on 130. On the edition's page, Tom confirms Ann's, which confirms Cy's too. Thirty seconds later he sees his mistake, and reopens Ann's. He then clicks Reopen on Cy's, types a reason and presses "Reopen report". Nobody else has done anything.
- Right answer: Cy's is reopened. It hasn't changed since he opened that form, and its only change was his own.
- What it did: "That wasn't saved, because this has changed since you opened it. Please check it and try again." Cy's report stayed confirmed until he pressed a second time.

**4. On a slow connection, a Confirm form opens over another report's form, and takes the typing.**
- Input: Ann reports that it runs on 130, and Cy that it doesn't on 131. In the queue, with replies to matching/list 1.5 seconds late, Tom clicks Confirm on Ann's. No form has come yet, so he clicks Reject on Cy's, and starts typing a reason.
- Right answer: he stays in the form that he's typing in, as he does if both clicks are on one report.
- What it did: the form for confirming Ann's report opened on top, and his next key went into its note. The reason that he'd begun was still in the form beneath.

### Gaps for the owner to decide
README.md or NOTES.md names each of these, and each was tried.
- **Undoing one mistaken confirmation takes a reopening for each report that it confirmed.** With six confirmed together on 130, reopening one leaves the result standing. The opposite report is still refused with "A tester has to reopen that one first", which doesn't say that there are five. With sixty, that's sixty forms, each needing a reason.
- **Look-alike letters and direction overrides get past the check on names.** `tom` with a Cyrillic o is accepted, and so is U+202E followed by `mot`. An override also turns round the text after the name. For `ann` followed by U+202E, the tester's Confirm form on build 132 reads "ann.231 dliub no snur (ASU) thginK ssoM taht syas".
- **A form closes if its row is pushed to the next page.** Tom is typing a note on the queue's twentieth report when a more urgent one is made. His form closes, and the note is quoted.
- **A wrapped line in a pasted changelog can become a build.** "161 New timer, so that", with "3 more games boot" on the next line, lists builds 161 and 3. The author is only told "Added 2 builds."

The owner has already settled these three, which are as NOTES.md says.
- Deleting a suspect that nobody has tried can blame another. With 121 good and 123 bad, deleting 122 gives "Build 123 broke it".
- Retitling a game takes its confirmed reports with it, even to the title of a quite different game.
- A tester can confirm a report that they made from a second account.

## 2027-01-09, a second review, at 1c284d3
The program hasn't changed since the review above, so its bugs still stand, and aren't repeated here.

### What was tried
- **Saved data:** starting on the first release's data (203070a), with repeated reports and names and titles that read alike. Going back to that release, two servers on one folder, and each data file cut short, emptied, altered or removed. The server either kept every report, or refused to start and said why.
- **Accounts and mail:** two authors demoting each other at once, 150 times. Repeated and disabled invitations, sessions that end under an open form, and a relay that refuses, stalls or is down across a restart. No good mail was lost.
- **Lists:** pastes from spreadsheets, searches and sorts of odd titles, markup in titles, and extreme page numbers. With 20,000 builds and 6,000 regressed editions, each list took under 0.2 seconds. It took 3 to 4 with the largest page that can be asked for, or with 19,000 builds unavailable.
- **The page, in Chromium on the built server and by `stet eval`:** rows that move under an open form, Back and reloads, hidden and offline tabs, two editors on one edition, odd numbers and notes, and 30 runs of random steps.
- **Not tried:** the Dockerfile and backups. README.md's `stet deploy docker` and `--verify` need Stet's extra tools, which weren't installed, and which it doesn't mention. The rest of `stet release` passed.

### Bugs, worst first
All were seen in Chromium. The first three start from `moss_knight()`, as above. None is in the server's answers.

**5. "Report on this build" isn't stopped when the build has moved, so a public report is made on a build that the player didn't try.**
- Input: Ann opens the edition's page, is offered 130, and goes to try it. Tom confirms Bo's "runs on 132". She comes back to the open page, and clicks "Report on this build", "Yes, it ran" and "Send report".
- Right answer: she's stopped and told, as she is if she clicks "It ran" beside it. NOTES.md says that if something else moves a person's next build while the page is open, "their next click is stopped and they're told, so that an answer isn't saved for a build that they didn't try".
- What it did: the form opened with "Build that you tried" filled in as 136, and nothing said that this had changed. It saved "Runs on build 136" in her name, and her range became 136 to 140.
- Also seen: the same under Regressions, where that button is the only way to answer.

**6. A look at another screen, or a reload, loses the warning that the next build has moved.**
- Input: Ann is offered 130, and Tom confirms "runs on 132" while her page is open. She comes back, clicks Builds, goes Back, and clicks "It ran".
- Right answer: the click is stopped, by the same rule. The build moved while the page was open, and this is her first answer since. It is stopped if she stays on the page, or if the verdict comes during a minute that she spends under Builds.
- What it did: it saved "Ran on 136", with no warning. Unlike bug 1, this takes just one ordinary verdict.
- Also seen: the same if she reloads in place of that, or if the verdict comes during six minutes under Builds. The owner may mean the rule not to cover those two.

**7. The queue turns its own page, and closes the tester's form, once its last page has been emptied.**
- Input: Ann reports that it doesn't run on each of 141 to 160, and then that it runs on 101. Tom goes to the queue's page 2, confirms its one report, and is shown page 1. He clicks Reject on the first report there, on 141, and starts typing. Bo reports that it runs on 102.
- Right answer: Tom stays on page 1, in his form. Bo's report goes last in the queue, and none of the twenty that Tom is looking at has moved.
- What it did: the screen jumped to page 2, with only Bo's report. His form closed, and his reason was quoted in a notice. This isn't the gap above, where a row is pushed to the next page.

**8. On a phone, the drawing of a search prints its counts over its build numbers.**
- Input: builds 202701000 to 202701299, with an edition confirmed good on the first and bad on the last. Open Regressions at 390 pixels wide.
- Right answer: each number can be read, since builds may go up to 999,999,999.
- What it did: "149 builds" and "148 builds" ran on from the numbers before them, and over the first digit of the next build and of the first bad one. With builds 1000 to 4999, and steps on 1010 and 4900, "1,944 builds" runs into "2955" on the edition's page.

### Gaps for the owner to decide
Each was tried, and no rule forbids it.
- **A disabled author can get back in by an invitation that she sent earlier.** Bea, an author, invites her second address as an author, and is then disabled. The link still works, and the new account can disable the first author. The invitation is listed under People meanwhile, and can be withdrawn there.
- **One account can still bury the queue.** A note of "x", 998 line breaks and "y" is 20,000 pixels tall. Fifty such reports made the queue's first page 400,000 pixels long, and they stay when their player is disabled. Each then has to be rejected, with a reason, and deleted.
- **The author can't change anyone's name,** so a false one stays beside its reports. One more kind gets past the check: "The author" in mathematical sans-serif letters (from U+1D5A0), which Chromium draws almost the same. A name of 100 Ws also pushes every other column of People out of sight at 1,024 pixels.
- **A second press of "It ran" can answer for the next build.** With the reply 1.5 seconds late, Ann presses again just as it arrives. That saves "Ran on 135", which had been on the screen for a twentieth of a second. Two presses 0.6 seconds apart do the same on a fast connection.
- **A pasted line is skipped as "already listed" even if it says something else.** Of "Tidal Racer | USA | | TR-001" and "Tidal Racer | USA | | TR-001GH", only the first disc is listed. Of "161 Fix sound" and "161 New timer", the second change is dropped. The author gets a count, but isn't told which lines.
- **Searching for "Moss Knight (USA)" finds nothing,** though that's how the queue and the forms name the edition. "Moss Knight USA" finds it.
- **Someone who's been invited, and tries to join instead, is told that someone else has their name.** The invitation holds it, and they aren't pointed to that.
