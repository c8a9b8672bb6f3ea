# Notes

## Open questions
- Should invitations be withdrawn for an author who was disabled or demoted before that did so? They aren't, since nothing says which came first. People lists them, and each can be withdrawn there.

## Rules that always hold
Who may do what. Each kind of person may also do all that's listed above them.

| Who | May |
|-|-|
| A visitor | See every game, edition, build, report and verdict, with people's names |
| A player | Report whether an edition ran on a build, withdraw their own report if it has never had a verdict, and take, see, undo and send their own steps |
| A tester | Confirm, reject or reopen other people's reports |
| The author | List games, editions and builds, delete rejected reports, see email addresses, and give out roles |

- A suggested build always lies strictly between the last confirmed good build and the first confirmed bad one after it.
- A suggested build is one that the author has listed, and hasn't marked unavailable.
- Reports about different editions never count toward each other.
- Only confirmed reports count toward a status or the public suggestion.
- A person's next build lies strictly inside their own range, which lies within the confirmed one.
- In one tab, nothing is saved or filled in for a build that took the place of the one that a person was offered, unless they moved it themselves or have been told.
- A step changes nothing that anyone else is shown, and nothing on another edition.
- Only its own person takes or undoes a step. Steps never keep the author from deleting a build or an edition, and they go with it.
- A person has at most 50 steps on an edition, and one on each build.
- Confirming one player's "Names the culprit" reports on an edition, in either order, leaves it with one suspect.
- Confirming a "Possible fix" makes its edition Working.
- Nobody confirms, rejects or reopens their own report, not even the author. "Their own" means their own account's, so the author has to choose testers whom they trust not to use a second one.
- Only a tester or the author gives a verdict, and only in their own name.
- A confirmation never changes a report that doesn't match the chosen one, or that its form didn't list. Reports **match** if they have the same edition, build and result.
- The verdicts of one confirmation are saved together, or not at all, and never twice.
- Nobody reports in someone else's name, and a report can't be edited, so a verdict is always about what the tester read.
- A report's verdicts are only ever added to, and a confirmed report can't be deleted. Nothing that a player does removes a verdict. Verdicts only go with a rejected report that the author deletes.
- An edition is never confirmed both to run and not to run on the same build. The second confirmation is refused until the first report is reopened.
- A player has at most one report on an edition and a build that's waiting or confirmed, whether it was just made or was reopened.
- A player makes no report while 50 or more of theirs are waiting. Reopening can take them past 50, since otherwise a player could keep a wrong verdict from being undone.
- A report is always about an edition and a build that are listed.
- Once an edition has reports, it stays the same game, region and revision.
- A build is only given a download address that gets a Download button, so never one with a user name or a password.
- Only the author changes the lists of games, editions and builds.
- Nobody gets a name that reads like another account's by joining, being invited or renaming. Disabled and invited accounts count, and names are compared as titles are.
- Nobody gets a name with a character that can't be seen, other than an ordinary space.
- Only an author gets a name that reads like "The author".
- Once an author is disabled or demoted, no invitation from before then makes anyone a tester or an author.
- Only the author sees anyone's email address.

## Other rules
- A report says that a game runs or that it doesn't. How well it plays goes in its note.
- An edition is **Working** if no confirmed bad build follows its last confirmed good one, and **Regressed** if one does. It's **Not working** if all its confirmed reports are bad, and **Untested** if it has none.
- Builds are in the order of their numbers, which may have gaps. The suspects for a break are the listed builds after the last good one, up to and including the first bad one. So with 2 good and 5 bad, build 5 is blamed if 3 and 4 aren't listed.
- If a game breaks, works again and breaks again, only the latest break is narrowed down.
- The public suggestion is the middle one of the available builds between those two, or the later of the middle two. A report that's waiting doesn't move it.
- An unavailable build is still a suspect, and can still be reported on.
- A build whose saved address gets no button can be corrected, or edited with that address left as it is. The address stays, and is sent to visitors, until the author corrects it.
- Only a waiting report can be confirmed or rejected. Rejecting or reopening a report takes a reason. A reopened report waits for a verdict again.
- A player may report again on an edition and a build once their earlier report is rejected or withdrawn. A rejected report can't be reopened while the one that was made again is waiting or confirmed.
- A verdict stands if its tester later loses that role or is disabled.
- Two games can't share a title, nor two editions of a game a region and a revision, whatever their capitals, extra spaces or invisible characters. Any such pair that an earlier release saved stays.
- An edition's serial can always be corrected, and so can its game's title, even once it has reports, unless another game has the new one. Games aren't merged.
- An edition or a build that has reports can't be deleted. A game goes with its last edition.
- A tester's queue leaves out their own reports. It has those that name the culprit first, then possible breaks, reports that narrow a search, those that contradict a confirmed one, possible fixes, first results and the rest, each oldest first.
- A player's waiting reports name the culprit if, without any steps, they narrow that player's range to one suspect. Only those that moved an end to where it is are marked, so none is once the confirmed range has one suspect.
- On a Regressed or Not working edition, a good report after every confirmed bad build is a possible fix. One that lies after the first bad build and before a later one is a possible break, unless it's a dispute.
- A build is only said to have broken an edition while that's regressed, and it's the only suspect.
- A pasted list skips what is already listed, and adds nothing if any line has a mistake.
- A form for a report or a verdict closes if other people's changes take what it was opened from off the screen. The page then quotes what was typed.
- A new name may have only letters of any alphabet with their marks, decimal digits, punctuation, ASCII's symbols and ordinary spaces, and none that's invisible. So `£`, `€`, emoji, zero-width joiners and a mark that doesn't follow a letter are refused. That goes for joining, inviting and renaming, but not for titles. A name that's already saved stays until its person changes it.
- People can change or respell their own names. Two that read alike and are already saved stay, and both people can sign in and rename.
- Disabling or demoting an author withdraws every unused invitation to be a tester or an author, whoever sent it, even a disabled or expired one. Whoever made the change is shown each one's name, address and role under People, until they dismiss that or reload. Invitations to be a player stay.
- Changing someone who's only invited withdraws nothing, and nor does disabling an author who's already disabled.
- An author who's added at startup is called "The author", even if that name is taken.
- Whoever has the name "The author" keeps it until they change it, even if they aren't an author. They can't respell it then, and no author can take it meanwhile.
- A name isn't held while its code to join is in the mail. If it's taken meanwhile, the same code works with another.
- Titles and revisions of any allowed length wrap, on every screen. The top bar stays within the screen at every width from 390 pixels.
- A search uses only its first ten words, from its first 1,000 bytes.

Confirming matching reports together:
- The form for confirming lists the other waiting reports that match, including reopened ones but not the tester's own, which waits for another tester. They're in the order that they were made, each with its player's name and note. With none, the form says nothing of them.
- That list is read as the form opens, and doesn't change while it's open, so that nothing is confirmed unread. A matching report that's made or reopened later keeps waiting. If the chosen report has just been withdrawn, confirmed or rejected, they're told so, and the form doesn't open.
- Confirming gives the chosen report and each listed one its own verdict, in that person's name and with the same note. They're told how many were confirmed, counting the chosen one.
- A listed report that has since been withdrawn or had a verdict is passed over, even if it's waiting again. If the chosen one is refused, none is confirmed.
- Rejecting and reopening apply to one report at a time. So a result counts until each report that confirmed it is reopened.

A person's own search:
- On a Regressed edition's page, anyone who's signed in has their own search, in place of the public suggestion. The lists of games, regressions and builds show everyone the public one.
- A **step** says that a build ran, that it didn't, or that they can't test it. It isn't a report. It's refused unless its build is listed and lies strictly between the last confirmed good build and the first bad one. A second step on a build replaces the first, even when they have 50.
- **Their range** starts from those two builds, and takes their steps and waiting reports on that edition that lie strictly between them. The highest that ran is their last good build, and the lowest after it that didn't is their first bad one.
- Other steps are kept but ignored, and count toward the 50. While an edition isn't Regressed, its steps are kept but aren't shown.
- Making a report removes their step on that edition and build, and withdrawing the report doesn't bring it back. A waiting report outranks a step.
- **Their next build** is the middle one, or the later of the middle two, of the available builds strictly inside their range. Those that they can't test are left out, and are still suspects.
- When no build is left, they're told the build that their search points to, or how many suspects remain. If the testers have confirmed the culprit, the page says that too.
- Undo removes one step. "Start again" asks first, and removes all of their steps on that edition, but none of their reports.
- **Sending** makes an ordinary report of each end of their range that rests on a step, the good one first, with one optional note for both. It makes all of those or none. It's only offered when there's such an end, and "Your reports" links to each edition where there is.
- "Send to the testers" is the most prominent button in the search's panel once no build is left to try, even if several suspects remain. Until then it's a plain one.
- Sending is refused if it would leave them with more than 50 waiting, or if what it would send has changed since they were shown it. As for any report, that includes the edition's title and serial.
- If the author changes an edition's region or revision, which takes its having no reports, it's another edition, so its steps go.

When the build that someone was offered moves:
- Their next click on "It ran", "It didn't", "Can't test it" or "Report on this build" is stopped, even a visitor's. Nothing is saved, no form opens, and they're told the old build and the new. The click after that goes through, unless the build has moved again. A double click counts as one.
- Only their own step, undo, report or starting again, in that tab, moves it with no warning. So one comes after a verdict that they gave, a report that they withdrew, or what they did in another tab. A change of their own doesn't cancel a warning that's already due.
- A build is offered by the edition's page, Regressions and the list of games, and the warning follows them from one to another, and through signing in and out. Once they've seen their own search, only a move of that search's build stops them there.
- A build that has moved and come back is stopped too, if the one in between was on their screen for two seconds, since they may have tried that.
