# Verdicts

Verdicts is a compatibility list for a console emulator. The emulator's author lists game editions and numbered builds. Players report whether an edition ran on a build, and trusted testers repeat each test and confirm or reject it. Visitors see every edition's status. When a working game breaks, the app suggests builds to try until it can say which one broke it.

## Try it
With Stet installed, run this in the project's folder. It saves its data in data/.

    ADMIN_EMAIL=you@example.com ADMIN_PASSWORD=a-long-password stet run --watch

1. When it's ready, open http://127.0.0.1:8081, and sign in with that address and password. You're the author.
2. Under **Builds**, choose **Paste a list**, and add these lines:

   ```
   1 First release
   2 Faster sound
   3 New timer
   4 Save states
   5 Wide screen
   ```

3. Under **Games**, choose **Paste a list**, and add this line:

   ```
   Moss Knight | USA
   ```

4. Nobody can confirm their own report, so you need a second account. Open the same address in a private window, and choose **Sign in or join** and then **Create an account**. Join as `Ann`, with `ann@example.com` and `another-password`. No mail is sent, so copy her code from the terminal, where it follows "Your code to join".
5. As Ann, open Moss Knight. Use **Report a result** to say that it ran on build 1, and again to say that it didn't on build 5.
6. As the author, open **Review**. For each report, choose **Confirm** and then **I got the same result**.
7. Ann's page now says "Try build 3 next". Click **It didn't**, and then **It ran** for build 2. Those answers are *steps*, which only she sees. Choose **Send to the testers** and then **Send**, which turns them into reports.
8. As the author, confirm those two as well. The game's page now tells everyone "Build 3 broke it".

To let others confirm reports, make them testers under **People**, in your account's menu. NOTES.md has the rest of the app's rules.

## What's proved
Stet proves these for any saved data and any request. The first three are the rules in the brief, SPEC.md.

1. **A suggested build always lies strictly between the last confirmed good build and the first confirmed bad one after it.** It's also listed and available, and the public gets a suggestion whenever there's such a build.
2. **Reports about different editions never count toward each other.** An edition's status comes from its own confirmed reports alone.
3. **Nobody confirms their own report,** or rejects or reopens it. "Their own" means their own account's.

These are proved too:
- A build is blamed just when it's the only listed one after the last good build, up to the first bad one.
- A person's own search stays within the confirmed builds, and is narrowed only by their own steps and waiting reports on that edition. Taking or undoing a step changes nothing else, and steps never keep a build or an edition from being deleted.
- Sending a search makes a report of each end that rests on a step, and touches no other report.
- A confirmation gives one verdict each to the chosen report and to the listed ones that match it and still wait, apart from the tester's own. It changes no other report.
- The queue's labels "Possible fix" and "Names the culprit" are true when the queue is sent.
- A valid request to make, withdraw, delete, confirm, reject or reopen a report is refused only for the reasons in NOTES.md, or because the screen was out of date.
- The page checks whether the offered build has moved before it saves any step. Which clicks that stops is only tested.

Every change, including any that's added later, is proved to keep the rules in src/state.stet. They're checked again as it's saved, and these are the main ones:
- Only a tester or the author gives a verdict, in their own name. Reports and verdicts are never edited, and a verdict only goes with a rejected report that the author deletes.
- An edition is never confirmed both good and bad on one build. Once it has reports, it keeps its game, region and revision, though the author can still correct its title and serial.
- Only the author changes games, editions and builds, and only its own person takes or undoes a step.
- No player makes a report while 50 of theirs are waiting, or takes a 51st step on an edition.
- Nobody gets a name with a character that Unicode calls ignorable. Nor does anyone get one that reads like another account's, unless they're respelling their own or are an author who's added at startup.

The proofs stop at what a query returns and what a change hands to the store. They trust Stet's store and sign-in, and say nothing of a call that panics or runs out of memory.

## What's only tested
- The screens show the server's answers, and fit a phone. A report's row, the rows and order of each list, and the queue's other labels are right.
- The suggestion is the middle build, the counts of suspects are right, and a search ends within the promised number of tests.
- A click is stopped if the offered build has moved, unless the person's own step or report moved it.
- Only the author sees email addresses or manages accounts, and nobody else can tell what steps a person has taken.
- Disabling or demoting an author withdraws the invitations to be a tester or an author.
- Names and titles read alike as NOTES.md says, and a name has only the characters that it lists.
- The author's valid changes are accepted, including pasted lists.
- Reports and verdicts are saved just once, and together, through races, lost replies and crashes. Sending removes just the steps that it turns into reports.
- The app is quick. With 6,000 editions and 5,000 builds, each request that test/large.py times takes under a tenth of a second.

## Known limits
These four are bugs:
- After a tester confirms several reports together and reopens one, their first try at reopening another can be refused as out of date.
- On a slow connection, a Confirm form can open over another report's form, and take the typing.
- Once a tester has emptied the queue's last page, a new report can turn the page by itself and close their form.
- On a phone, the drawing of a search can print its counts over long build numbers.

No rule forbids the rest:
- Undoing a confirmation takes a separate reopening for each report that it confirmed.
- A form closes if its row is pushed to the next page, though what was typed is quoted.
- One account can bury the queue, since a note that's full of line breaks is shown at its full height.
- A tester can confirm a report that they made from a second account, so choose testers whom you trust.
- The warning that a build has moved lasts only as long as the tab, or until a reload if the browser stores nothing. The tab keeps those build numbers even after a sign-out.
- A quick second press of "It ran" can answer for the next build.
- Deleting a suspect that nobody has tried can put the blame on another build.
- Retitling a game takes its reports with it, even to the title of a quite different game.
- A wrapped line in a pasted changelog becomes a build if it starts with a number.
- A pasted line is skipped as already listed even if its serial or description differs, and the author isn't told which.
- Searching for "Moss Knight (USA)" finds nothing, though "Moss Knight USA" works.
- Look-alike letters, such as a Cyrillic o, pass as a different name. A title, a revision or a name from an earlier release can also hide a blank character or a direction override.
- The author can't change anyone else's name, and a very long one pushes the other columns of People out of sight.
- Someone who's been invited, and tries to join instead, is told that someone else has their name.

## Putting it online
Stet's pages are experimental. For a hosting service, run these, and ship the Dockerfile and everything in out/.

    stet release --verify --target x86_64-linux-gnu
    stet deploy docker

**Both need Stet's extra tools,** which are a separate download. Without them, the first still builds out/main but can't verify it, and the second stops without writing the Dockerfile or out/backup. A plain `stet release` doesn't need them.

Give the server these settings. `stet doc DEPLOY BACKUPS` has the rest.
- HOST=0.0.0.0 serves other machines, and PORT is 8080 by default. HOSTS lists the names that people call it by, separated by commas, such as games.example.com or a router's nas.lan or nas.fritz.box. The server refuses any other, apart from an address or a local name such as localhost.
- STET_BEHIND_PROXY=https says that a proxy in front of it handles TLS. With no proxy, as on a local network, set it to `none`. Passwords and cookies then travel unencrypted.
- DATA is the folder that it saves in, which has to be on a disk that lasts. After the first start, set DATA_THERE=1, so that it won't start empty if that disk is missing. Back it up with `out/backup --from FOLDER --to NEW_FOLDER`, and never with cp.
- ADMIN_EMAIL and ADMIN_PASSWORD add the author. Use an address that's yours, since its mail can reset the password. If no author can sign in, a new address adds another.
- SMTP is the mail relay's HOST:PORT, and SMTP_LOGIN is user:password@HOST if it needs a login. MAIL_FROM is the sender's address, and SITE_URL is where a mail's links lead. Nobody can join until mail can be sent.

**If you upgrade from an earlier release, check People once.** An author who was disabled or demoted back then may have left invitations to be a tester or an author. They still work until you withdraw them there.

## Working on it
    stet prove --thorough             # proves the claims
    stet test --thorough --scripts    # needs Node 22.15 or later, Python 3 and Chromium
    stet accept                       # records the saved types, after they change

The server is in src/. Start with bisect.stet, which finds the build to try or to blame, and then state.stet for what's saved and access.stet for who may do what. The page is in site/src/, and share/ has what both sides use. Each feature's tests are beside it, and their helpers are in src/helpers/. AGENTS.md has the conventions.

The tables, paging, dialogs, menus, toasts and icons are Stet's own parts. Editions are links and not `tabs`, since each has its own address. A build is typed and not picked from a `combobox`, since players know its number. Reports, regressions, steps and matching reports aren't `data_table`s, since they hold threads or drawings, or have nothing to sort. Withdrawn invitations aren't a toast, since they're needed while each is sent again.
