# Verdicts

A compatibility list for a console emulator. The author lists game editions and numbered builds, players report whether an edition ran on a build, and trusted testers repeat each test and confirm or reject it. One confirmation settles the waiting reports that say the same. Visitors see every edition's status. When a working game breaks, the app narrows down the builds responsible and suggests the next one to try. Anyone who's signed in can finish that search alone, in steps that only they see, and send the testers just its last two results. NOTES.md has the rules.

If something else moves the build that a person was offered, their next answer is stopped, and they're told the old build and the new. **That lasts only as long as the browser tab, and a new tab starts afresh.** The tab's storage keeps the numbers of those builds until it's closed, even after a sign-out, though the page shows nobody another's. If the browser refuses to store them, they last until a reload.

## Starting it
    ADMIN_EMAIL=you@example.com ADMIN_PASSWORD=a-long-password stet run --watch

Open http://127.0.0.1:8081 and sign in as that author. Add or paste some builds and games, and make testers under People, in your account's menu. Anyone can join as a player, with a code that's mailed to them, which `stet run` prints instead. The server also starts with no settings, but then has no author. An author can demote or disable any other author, which withdraws every unused invitation to be a tester or an author.

    stet prove --thorough             # proves the claims
    stet test --thorough --scripts    # needs Node 22.15 or later, Python 3 and Chromium
    stet accept                       # records the saved types, after they change

## What's proved
All but the last of these are about the server, where a request is taken as the page sent it.

**What visitors are told,** for any saved reports and builds (src/bisect.stet, and each query's claims).
- An edition's status, last good build and first bad build come from its own confirmed reports alone. No other edition's reports count, and nor do waiting or rejected ones. The totals by status, the number of regressions and an edition's list of confirmed builds are right too.
- A publicly suggested build lies strictly between the last confirmed good build and the first confirmed bad one after it. It's listed and available, and has no confirmed result for that edition. Whenever there's such a build, one is suggested.
- The suspects that a search names are the listed builds after the last good one, up to and including the first bad one. A build that the author hasn't listed, or has deleted, is never a suspect.
- A build is said to have broken an edition just when it's the only suspect. That goes for the edition's search and for the list of builds.

**Two of the queue's labels** (src/queue.stet, own_range.stet and verdicts.stet). Each is true when the queue is sent. Another verdict or a newly listed build can change that.
- A report is a "Possible fix" just when confirming it would turn a Regressed or Not working edition into a Working one.
- A report "Names the culprit" just when its player's waiting reports alone narrow the search to one suspect, and it's one of the one or two that do so. No confirmed report contradicts it.
- Confirming all of one player's "Names the culprit" reports on an edition, in either order, leaves it with one suspect. That holds when they're confirmed along with another player's too.

**A person's own search,** for any saved steps, reports and builds (src/own_range.stet, searches.stet, steps.stet and sending.stet).
- Their range lies within the confirmed one. It's narrowed by their own steps and waiting reports on that edition, as NOTES.md says, and by nothing else.
- Their next build lies strictly inside their range. It's available, and they have no step on it and no report that's waiting or confirmed. They get one whenever their range has an available build left, apart from those that they can't test.
- Their search points to a build just when that's the only suspect in their range. Their list of steps has all of their own on that edition, and no others.
- A step is accepted just when its build is listed and strictly inside the confirmed range, and it wouldn't be their 51st on that edition.
- Taking a step, undoing one and starting again change only that person's steps on that edition.
- Making a report removes their step on that build, and no other. That's proved for the report form, and only tested for "Send to the testers".
- Sending makes a report, with their note, of each end of their range that rests on a step, and touches no other report. It's accepted just when there's such an end, the ends and the edition are still as they were shown, and it leaves them no more than 50 waiting.
- A step never keeps the author from deleting a build or an edition.

**Confirming matching reports together,** for any saved reports and whatever list the browser sends (src/matching.stet and src/verdicts.stet).
- The list that's sent for the form has every other waiting report with the same edition, build and result, apart from the tester's own, and no others. Each has its own note. Their order and the names are only tested.
- A confirmation changes the chosen report and the listed ones that match it, and no others. It passes over any that's the tester's own, isn't waiting, or has had a verdict since it was listed.
- Each report that it confirms gains exactly one verdict, in the tester's name and with their note. The count that the tester is sent is right.
- Nothing on the list can get a confirmation refused. That the page sends just what its form showed is only tested.

**What no change can do,** including one that's added later (src/state.stet). These are checked again as each change is saved.
- Nobody confirms, rejects or reopens a report that their own account made.
- Only a tester or the author gives a verdict, in their own name, and a report's earlier verdicts are never altered.
- A report is made in one's own name and is never edited. It's only removed by its player before it has had any verdict, or by the author once it's rejected.
- Nothing that a player or a tester does removes a verdict. Verdicts only go when the author deletes a rejected report.
- No report is made, or reopened after a rejection, if its player has another on that edition and build that's waiting or confirmed.
- Only its own person takes, changes or removes a step, unless it goes with its build or edition. Nobody gets a 51st on an edition. An edition that's given another region or revision keeps no steps.
- No report is made while 50 of its player's are waiting.
- An edition that has reports keeps its game, region and revision. The author can still change that game's title, and the edition's serial.
- A build is only given a download address that Stet's `safe_href` accepts. That the page has a button for such an address is only tested.
- Only the author changes games, editions, builds or someone else's name.
- Nobody gets a name with a character that Unicode calls ignorable, a control, format, private or unassigned one, or any space but the ordinary one (src/names.stet). Which other characters are refused, including the blank symbols and letters, is only tested.
- Nobody gets a name that reads like another account's, unless they're respelling their own or are an author who's added at startup. Only an author can give anyone a name that reads like "The author". Which names read alike is only tested, and some look-alikes get through (see below).

**What's always true of the saved rows** (src/validity.stet). Every change is proved to keep these, and a new release doesn't start unless the rows that it finds pass a check, which is proved right.
- Every report's edition and build are listed, and so are every step's, and every edition's game.
- An edition is never confirmed both good and bad on one build.
- No report has a verdict by the account that made it.

**That valid requests are accepted** (src/reports.stet and src/verdicts.stet). A well-formed request to make, withdraw, delete, confirm, reject or reopen a report is refused only for the reasons in NOTES.md, or because the screen was out of date. Otherwise that report is saved or removed as was asked, and no other is touched, apart from the matches that are confirmed with it.

**That a name is saved unless it's taken, is only for authors or fails the check on its characters** (`set_name` in src/account.stet). That it's given the right person and role is only tested, and so is the check before a code to join is mailed.

**That an address which was saved earlier never keeps its build from being edited** (`update` in src/builds.stet).

**That a long search is cut short** (src/main.stet). The lists of games and builds use at most 1,000 bytes of a search, a filter or a sort order.

**That the page checks an answer before it sends it** (site/src/app.stet and offers.stet). The check passes a click only if the tab has no other build on record as offered there. Keeping that record, and making the check for "Report on this build", are only tested.

The proofs stop at what a query returns and at what a mutation hands to the store. They take the word of Stet's store, including its indexes, and of its sign-in, which says who is calling and with what role. They say nothing of a call that panics or runs out of memory.

## What's checked in other ways
- As each change is saved, the store refuses a second game with the same title, or a second edition with the same region and revision, whatever their capitals.
- The compiler holds the code to package.stet. No change can skip the proofs, only src/people.stet can list accounts, disable one or set a role, and the code for games, builds and reports can't call the functions that look one up.

## What's only tested
- That the screens show the queries' answers.
- That a click is stopped when the offered build has moved, and not after the person's own change. That's tried on drawn histories of verdicts, changes of their own, other screens and reloads. A quick second press can still answer for the build that the first one brought.
- That disabling or demoting an author withdraws just the invitations to be a tester or an author, and lists them. That's compared with a model on drawn changes to accounts, and raced with sending and accepting one.
- Which characters a name may have. Every character is tried.
- What a report's row says, such as its player, its note, its verdicts and whether it's confirmed. Also the download and the list of changes beside a suggested build.
- That the longest titles and revisions wrap on each screen, in Chromium at 390, 800, 1,024 and 1,280 pixels. That the top bar fits is tested at ten widths from 390 pixels, and the form for confirming sixty reports with the longest notes at 390.
- Which rows a list has, and in what order: searching, filters, paging, the queue and the lists of reports. Also the queue's other labels, the links to searches that have something to send, that the good end is sent first, the names beside a regression or a blamed build, and which buttons a report offers.
- That the public suggestion and a person's next build are the middle ones, that following the suggestion finds the culprit within the promised number of tests, and the counts of suspects.
- That the author's valid changes are accepted, including pasted lists.
- That titles, revisions or people's names read alike if they differ only in capitals, spacing or invisible characters. **Look-alike letters aren't caught,** so "Tom" with a Cyrillic o, or in mathematical letters, counts as another name. A title or a revision can also hide a blank character or a direction override, and so can a name that an earlier release saved.
- That an invitation under "The author" is refused unless it's for an author, and that no mail is sent for a refused name.
- That a report or a verdict is saved just once, that sending saves both reports or neither, and that a confirmation saves all its verdicts or none, through races, lost replies and crashes. Also that a refused confirmation saves none.
- That only the author can see email addresses or manage accounts. Two scenes are each played with two different addresses, and no reply to a tester or a visitor may differ, unless they have that person's password.
- **That nobody else can tell what steps a person has taken.** A scene is played with two steps and without them, and no reply to another player, a tester, the author or a visitor may differ. It calls every query, including any that's added later. The steps aren't `Private` rows, since their keys, which that doesn't hide, would give most of a search away. The app's other tables are public.
- Speed. test/large.py loads 6,000 editions, 5,000 builds and 1,200 confirmed reports, and has a player search 300 editions, with 50 steps on one. It then confirms 200 matching reports at once, and withdraws 200 invitations. Those and the slowest list each took under a tenth of a second.

## The code
- src/ is the server. Start with bisect.stet and own_range.stet, then state.stet, state_rules.stet and validity.stet for what's saved and its rules, and access.stet for who may do what.
- site/src/ is the page, with a file for each screen, and offers.stet for the builds that a tab has offered. share/ has what both sides use.
- The tables, paging, dialogs, menus, toasts and icons are Stet's own parts. `tabs` isn't used for a game's editions, which are links, since each has its own address. `combobox` isn't used for a build, since players know its number and the form offers one. Reports and regressions are lists and not `data_table`s, since each holds a thread or a drawing. A person's steps are a row of chips, and the matching reports in the form for confirming are a plain list, with nothing to sort or filter. So are the withdrawn invitations, which aren't a toast since they're needed while each is sent again.

## Putting it online
Stet's pages are experimental.

For a hosting service, run `stet release --verify --target x86_64-linux-gnu` and then `stet deploy docker`, which adds a Dockerfile and out/backup. Ship everything in out/, and give it these settings. `stet doc DEPLOY BACKUPS` has the rest.
- HOST=0.0.0.0 serves other machines, and PORT is 8080 by default. HOSTS lists the names that people call it by, separated by commas, such as games.example.com or a router's nas.lan or nas.fritz.box. The server refuses any other, apart from an address or a local name such as localhost.
- STET_BEHIND_PROXY=https says that a proxy in front of it handles TLS. With no proxy, as on a local network, set it to `none`. Passwords and cookies then travel unencrypted.
- DATA is the folder that it saves in, which has to be on a disk that lasts. After the first start, set DATA_THERE=1, so that it won't start empty if that disk is missing. Back it up with `out/backup --from FOLDER --to NEW_FOLDER`, and never with cp.
- ADMIN_EMAIL and ADMIN_PASSWORD add the author. Use an address that's yours, since its mail can reset the password. If no author can sign in, a new address adds another.
- SMTP is the mail relay's HOST:PORT, and SMTP_LOGIN is user:password@HOST if it needs a login. MAIL_FROM is the sender's address, and SITE_URL is where a mail's links lead. Nobody can join until mail can be sent.

**If you upgrade from an earlier release, check People once.** An author who was disabled or demoted back then may have left invitations to be a tester or an author. They still work until you withdraw them there.
