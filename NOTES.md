# Notes

## Open questions
- **Should a download address that was saved earlier with a password be hidden?** It gets no button, but visitors are still sent it until the author corrects it. Any such password is already public, so it should be changed.
- **Should someone who isn't an author keep the name "The author"?** A demoted author keeps it, and so does a player who took it under an earlier release. They can change it but not respell it, and while they have it no author can take it. The author could be allowed to rename them.

## Rules that always hold
Who may do what. Each kind of person may also do all that's listed above them.

| Who | May |
|-|-|
| A visitor | See every game, edition, build, report and verdict, with people's names |
| A player | Report whether an edition ran on a build, and withdraw their own report if it has never had a verdict |
| A tester | Confirm, reject or reopen other people's reports |
| The author | List games, editions and builds, delete rejected reports, see email addresses, and give out roles |

- A suggested build always lies strictly between the last confirmed good build and the first confirmed bad one after it.
- A suggested build is one that the author has listed, and hasn't marked unavailable.
- Reports about different editions never count toward each other.
- Only confirmed reports count toward a status or a suggestion.
- Confirming a "Possible fix" makes its edition Working.
- Nobody confirms, rejects or reopens their own report, not even the author. "Their own" means their own account's, so the author has to choose testers whom they trust not to use a second one.
- Only a tester or the author gives a verdict, and only in their own name.
- Nobody reports in someone else's name, and a report can't be edited, so a verdict is always about what the tester read.
- A report's verdicts are only ever added to, and a confirmed report can't be deleted. Nothing that a player does removes a verdict. Verdicts only go with a rejected report that the author deletes.
- An edition is never confirmed both to run and not to run on the same build. The second confirmation is refused until the first report is reopened.
- A player has at most one report on an edition and a build that's waiting or confirmed, whether it was just made or was reopened.
- A player makes no report while 50 or more of theirs are waiting. Reopening can take them past 50, since otherwise a player could keep a wrong verdict from being undone.
- A report is always about an edition and a build that are listed.
- Once an edition has reports, it stays the same game, region and revision.
- A build is only given a download address that gets a Download button, so never one with a user name or a password.
- Only the author changes the lists of games, editions and builds.
- Nobody gets a name that reads like another account's by joining, being invited or renaming. Disabled and invited accounts count, and names are compared as titles are.
- Only an author gets a name that reads like "The author".
- Only the author sees anyone's email address.

## Other rules
- A report says that a game runs or that it doesn't. How well it plays goes in its note.
- An edition is **Working** if no confirmed bad build follows its last confirmed good one, and **Regressed** if one does. It's **Not working** if all its confirmed reports are bad, and **Untested** if it has none.
- Builds are in the order of their numbers, which may have gaps. The suspects for a break are the listed builds after the last good one, up to and including the first bad one. So with 2 good and 5 bad, build 5 is blamed if 3 and 4 aren't listed.
- If a game breaks, works again and breaks again, only the latest break is narrowed down.
- The suggestion is the middle one of the available builds between those two, or the later of the middle two. A report that's waiting doesn't move it.
- An unavailable build is still a suspect, and can still be reported on.
- A build whose saved address gets no button can be corrected, or edited with that address left as it is.
- Only a waiting report can be confirmed or rejected. Rejecting or reopening a report takes a reason. A reopened report waits for a verdict again.
- A player may report again on an edition and a build once their earlier report is rejected or withdrawn. A rejected report can't be reopened while the one that was made again is waiting or confirmed.
- A verdict stands if its tester later loses that role or is disabled.
- Two games can't share a title, nor two editions of a game a region and a revision, whatever their capitals, extra spaces or invisible characters. Any such pair that an earlier release saved stays.
- An edition's serial can always be corrected, and so can its game's title, even once it has reports, unless another game has the new one. Games aren't merged.
- An edition or a build that has reports can't be deleted. A game goes with its last edition.
- A tester's queue leaves out their own reports. It has possible breaks first, then reports that narrow a search, those that contradict a confirmed one, possible fixes, first results and the rest, each oldest first.
- On a Regressed or Not working edition, a good report after every confirmed bad build is a possible fix. One that lies after the first bad build and before a later one is a possible break, unless it's a dispute.
- A build is only said to have broken an edition while that's regressed, and it's the only suspect.
- A pasted list skips what is already listed, and adds nothing if any line has a mistake.
- A form for a report or a verdict closes if other people's changes take what it was opened from off the screen. The page then quotes what was typed.
- People can change or respell their own names. Two that read alike and are already saved stay, and both people can sign in and rename.
- An author who's added at startup is called "The author", even if that name is taken.
- A name isn't held while its code to join is in the mail. If it's taken meanwhile, the same code works with another.
- Titles and revisions of any allowed length wrap, on every screen.
- A search uses only its first ten words, from its first 1,000 bytes.
