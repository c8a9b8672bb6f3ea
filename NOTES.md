# Notes

## Open questions
There are none.

## Rules that always hold
Who may do what. Each kind of person may also do all that's listed above them, and nothing that's listed below.

| Who | May |
|-|-|
| A visitor | See every game, edition, build, report and verdict, with people's names |
| A player | Report whether an edition ran on a build, withdraw their own report if it has never had a verdict, and take, see, undo and send their own steps |
| A tester | Confirm, reject or reopen other people's reports |
| The author | Change the lists of games, editions and builds, delete rejected reports, see email addresses, and give out roles |

**Suggestions**
- A suggested build always lies strictly between the last confirmed good build and the first confirmed bad one after it. It's listed, and isn't marked unavailable.
- Only an edition's own confirmed reports count toward its status or its public suggestion. Reports about different editions never count toward each other.
- A person's next build lies strictly inside their own range, which lies within the confirmed one.
- In one tab, nothing is saved or filled in for a build that took the place of the one that a person was offered, unless they moved it themselves or have been told (see "When an offered build moves").

**Reports**
- A report is made in one's own name, is about an edition and a build that are listed, and is never edited.
- A player has at most one report on an edition and a build that's waiting or confirmed, whether it was just made or was reopened.
- A player makes no report while 50 or more of theirs are waiting. Reopening can take them past 50, since otherwise a player could keep a wrong verdict from being undone.

**Verdicts**
- Nobody confirms, rejects or reopens a report that their own account made, not even the author. A verdict is only given in one's own name.
- A report's verdicts are only ever added to. They only go with a rejected report that the author deletes.
- An edition is never confirmed both to run and not to run on the same build. The second confirmation is refused until the first report is reopened.
- A confirmation never changes a report that doesn't match the chosen one, or that its form didn't list. Reports **match** if they have the same edition, build and result. Its verdicts are saved together, or not at all, and never twice.
- Confirming a "Possible fix" makes its edition Working. Confirming one player's "Names the culprit" reports on an edition, in either order, leaves it with one suspect.

**Steps**
- A step changes nothing that anyone else is shown, and nothing on another edition.
- Only its own person takes or undoes a step. Steps never keep the author from deleting a build or an edition, and they go with it.
- A person has at most 50 steps on an edition, and one on each build.

**Editions and builds**
- Once an edition has reports, it stays the same game, region and revision.
- A build is only given a download address that gets a Download button, so never one with a user name or a password.

**Accounts**
- By joining, being invited or renaming, nobody gets a name that reads like another account's, even a disabled or invited one, or that has an unseen character other than an ordinary space. Only an author gets one that reads like "The author".
- Disabling or demoting an author withdraws, in the same change, every unused invitation to be a tester or an author, whoever sent it, even a disabled or expired one. It withdraws no others.

## Other rules
**Statuses and suspects**
- An edition is **Working** if no confirmed bad build follows its last confirmed good one, and **Regressed** if one does. It's **Not working** if all its confirmed reports are bad, and **Untested** if it has none.
- Builds are in the order of their numbers, which may have gaps. If a game breaks, works again and breaks again, only the latest break is narrowed down, and a build is only blamed while the edition is Regressed.
- The public suggestion is the middle one of the available builds inside the break, or the later of the middle two.
- An unavailable build is still a suspect, and can still be reported on.

**Reports and verdicts**
- A report says that a game runs or that it doesn't. How well it plays goes in its note.
- Only a waiting report can be confirmed or rejected. Rejecting or reopening a report takes a reason. A reopened report waits for a verdict again.
- Rejecting and reopening apply to one report at a time, so a result counts until each report that confirmed it is reopened.
- A verdict stands if its tester later loses that role or is disabled.
- The form for confirming lists the other waiting reports that match, including reopened ones, oldest first, each with its player's name and note. With none, it says nothing of them.
- That list is read as the form opens, and doesn't change while it's open, so that nothing is confirmed unread. If the chosen report has just been withdrawn, confirmed or rejected, the tester is told so, and the form doesn't open.
- Each report that's confirmed gets its own verdict, with the same note, and the tester is told how many there were. A listed report that has since been withdrawn or had a verdict is passed over, even if it's waiting again.
- A form for a report or a verdict closes if other people's changes take what it was opened from off the screen. The page then quotes what was typed.

**The testers' queue**
- A tester's queue leaves out their own reports. It has those that name the culprit first, then possible breaks, reports that narrow a search, those that contradict a confirmed one, possible fixes, first results and the rest, each oldest first.
- A player's waiting reports name the culprit if, without any steps, they narrow that player's range to one suspect. Only those that moved an end to where it is are marked, so none is once the confirmed range has one suspect.
- On a Regressed or Not working edition, a good report after every confirmed bad build is a possible fix. One that lies after the first bad build and before a later one is a possible break, unless it's a dispute.

**A person's own search**
- On a Regressed edition's page, anyone who's signed in has their own search, in place of the public suggestion. The lists of games, regressions and builds show everyone the public one.
- A **step** says that a build ran, that it didn't, or that they can't test it. It's refused unless its build is listed and lies strictly inside the confirmed range. A second step on a build replaces the first, even when they have 50.
- **Their range** starts from the confirmed one, and takes their steps and waiting reports on that edition that lie strictly inside it. The highest that ran is their last good build, and the lowest after it that didn't is their first bad one.
- Other steps are kept but ignored, and count toward the 50. While an edition isn't Regressed, its steps are kept but aren't shown.
- Making a report removes their step on that edition and build, and withdrawing the report doesn't bring it back. A waiting report outranks a step.
- **Their next build** is chosen from their range as the public one is. Those that they can't test are left out, and are still suspects.
- When no build is left, they're told the build that their search points to, or how many suspects remain. If the testers have confirmed the culprit, the page says that too.
- Undo removes one step. "Start again" asks first, and removes all of their steps on that edition, but none of their reports.
- **Sending** makes an ordinary report of each end of their range that rests on a step, the good one first, with one optional note for both. It's only offered when there's such an end, and "Your reports" links to each edition where there is. Its button is the most prominent in the panel once no build is left to try, and is plain until then.
- Sending is refused if it would leave them with more than 50 waiting, or if what it would send has changed since they were shown it. As for any report, that includes the edition's title and serial.

**When an offered build moves**
- The next click on "It ran", "It didn't", "Can't test it" or "Report on this build" is stopped, even a visitor's, and they're told the old build and the new. The click after that goes through, unless the build has moved again. A double click counts as one.
- Only their own step, undo, report or starting again, in that tab, moves it with no warning, and none of those cancels a warning that's already due. So one comes after a verdict that they gave, a report that they withdrew, or what they did in another tab.
- A build is offered by the edition's page, Regressions and the list of games, and the warning follows them from one to another, and through signing in and out. Once they've seen their own search, only a move of that search's build stops them there.
- A build that has moved and come back is stopped too, if the one in between was on their screen for two seconds, since they may have tried that.

**Games, editions and builds**
- Titles, revisions and people's names **read alike** if they differ only in capitals, spacing or invisible characters. Two games can't have titles that read alike, nor two editions of a game the same region and such revisions.
- An edition or a build that has reports can't be deleted. A game goes with its last edition.
- If the author changes an edition's region or revision, it's another edition, so its steps go.
- A pasted list skips what is already listed, and adds nothing if any line has a mistake.
- A search box uses only its first ten words, from its first 1,000 bytes.

**Accounts**
- A person's new name may have only letters of any alphabet with their marks, decimal digits, punctuation, ASCII's symbols and ordinary spaces. So `£`, `€`, emoji, zero-width joiners and a mark that doesn't follow a letter are refused.
- People can change or respell their own names. A name isn't held while its code to join is in the mail, and if it's taken meanwhile, the same code works with another.
- An author who's added at startup is called "The author", even if that name is taken. Someone who has that name and isn't an author keeps it until they change it, but can't respell it.
- Whoever disables or demotes an author is shown each withdrawn invitation's name, address and role under People, until they dismiss that or reload. Nothing is withdrawn for someone who's only invited, or for disabling an author again.

**Old data and small screens**
- What an earlier release saved stays until someone changes it, even if it would be refused today. That covers names, titles and revisions, a download address that gets no button, and the invitations of an author who went back then. None of it keeps anyone from signing in, renaming or editing.
- Titles and revisions of any allowed length wrap, on every screen. The top bar stays within the screen at every width from 390 pixels.
