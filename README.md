# Verdicts

A compatibility list for a console emulator. The author lists game editions and numbered builds, players report whether an edition ran on a build, and trusted testers repeat each test and confirm or reject it. Visitors see every edition's status. When a working game breaks, the app narrows down the builds responsible and suggests the next one to try. NOTES.md has the rules.

## Starting it
    ADMIN_EMAIL=you@example.com ADMIN_PASSWORD=a-long-password stet run --watch

Open http://127.0.0.1:8081 and sign in as that author. Add or paste some builds and games, and make testers under People, in your account's menu. Anyone can join as a player, with a code that's mailed to them, which `stet run` prints instead. The server also starts with no settings, but then has no author. An author can demote or disable any other author.

    stet prove --thorough             # proves the claims
    stet test --thorough --scripts    # needs Node 22.15 or later, Python 3 and Chromium
    stet accept                       # records the saved types, after they change

## What's proved
For any saved reports and builds (src/bisect.stet):
- An edition's status, last good build and first bad build are just what its own confirmed reports make them. No other edition's reports count, and nor do waiting or rejected ones.
- A suggested build lies strictly between the last confirmed good build and the first confirmed bad one after it. It's listed and available, and has no confirmed result for that edition. There's a suggestion whenever such a build exists.

For every change that the server can make (src/state.stet), and checked again as each is saved:
- Nobody confirms, rejects or reopens a report that their own account made.
- Only a tester or the author gives a verdict, in their own name, and a report's earlier verdicts are never altered.
- A report is made in one's own name and is never edited. It's only removed by its player while it waits, or by the author once it's rejected.
- An edition is never confirmed both good and bad on one build.
- Only the author changes games, editions and builds.

The proofs take the word of Stet's store and of its sign-in.

## What's only tested
- That the queries pass those answers on, and that the screens show them. Nothing about the page is proved.
- That the suggestion is the middle build, and that following it finds the culprit within the promised number of tests.
- The suspects, the totals, searching, pasting, and the order of the queue.
- That a report or a verdict which should be accepted is saved as it was sent, and just once, through races, lost replies and crashes.
- That an edition or a build which has reports stays listed, and that such an edition keeps its region and revision. The rules for these are proved, but the build's rests on an index that's only tested.
- That only the author can see email addresses or manage accounts. All the app's own tables are public, so none is `Private`.
- Speed. test/large.py loads 6,000 editions, 5,000 builds and 1,200 confirmed reports. The slowest list then took under a tenth of a second.

## The code
- src/ is the server. Start with bisect.stet, then state.stet and state_rules.stet for what's saved and its rules, and access.stet for who may do what.
- site/src/ is the page, with a file for each screen. share/ has what both sides use.
- The tables, paging, dialogs, menus, toasts and icons are Stet's own parts. `tabs` isn't used for a game's editions, which are links, since each has its own address. `combobox` isn't used for a build, since players know its number and the form offers one. Reports and regressions are lists and not `data_table`s, since each holds a thread or a drawing.

## Putting it online
Stet's pages are experimental.

For a hosting service, run `stet release --verify --target x86_64-linux-gnu` and then `stet deploy docker`, which adds a Dockerfile and out/backup. Ship everything in out/, and give it these settings. `stet doc DEPLOY BACKUPS` has the rest.
- HOST=0.0.0.0 serves other machines, and PORT is 8080 by default. HOSTS lists the names that people call it by, separated by commas, such as games.example.com or a router's nas.lan or nas.fritz.box. The server refuses any other, apart from an address or a local name such as localhost.
- STET_BEHIND_PROXY=https says that a proxy in front of it handles TLS. With no proxy, as on a local network, set it to `none`. Passwords and cookies then travel unencrypted.
- DATA is the folder that it saves in, which has to be on a disk that lasts. After the first start, set DATA_THERE=1, so that it won't start empty if that disk is missing. Back it up with `out/backup --from FOLDER --to NEW_FOLDER`, and never with cp.
- ADMIN_EMAIL and ADMIN_PASSWORD add the author. Use an address that's yours, since its mail can reset the password. If no author can sign in, a new address adds another.
- SMTP is the mail relay's HOST:PORT, and SMTP_LOGIN is user:password@HOST if it needs a login. MAIL_FROM is the sender's address, and SITE_URL is where a mail's links lead. Nobody can join until mail can be sent.
