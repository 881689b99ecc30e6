# Exit Answers

An exit questionnaire that holds each leaver's answers until enough others can be released with them.

- **A leaver** chooses their reasons, says whether they'd return, may name their department, and picks the earliest date for their answers to be used. They can change or withdraw their reply until it's in a batch.
- **A personnel officer** sees how many replies are ready, releases as many as are enough for what each was promised, and sees each batch's totals charted beside earlier ones, or as a spreadsheet. Each batch is also split into parts by department, as far as leaves no small group, and a department can be followed across batches, even if it's renamed. A released batch keeps the names that it had.
- **An admin** invites both, sets the minimum batch size and the time zone, and adds, renames and closes departments. Admins see no replies or totals, and can demote or disable each other.

NOTES.md has the rules and the owner's decisions.

## Starting it
It needs Stet, and Node 22.15 or later.

    ADMIN_EMAIL=you@example.com ADMIN_PASSWORD=a-long-password stet run

Open http://127.0.0.1:8080, sign in, and invite an officer and five leavers. Their links are printed in the terminal. To check a change, run `stet prove --thorough` and `stet test --thorough --scripts`.

Choose admins who are outside personnel and manage no leavers. An admin is trusted, as whoever runs the server is, since either could learn what a leaver said.

Start reading at src/state.stet and src/rules.stet, which have the data and how it may change. src/replies.stet is for leavers, src/batches.stet is for officers, src/selection.stet picks a batch's replies, src/split.stet picks its parts, and site/src/ is the page. src/recount.stet and src/readiness.stet say what the right totals and counts are.

## What's proved, and what's tested
A reply is *waiting* until it's in a batch, and *ready* once its date has come. Its *promise* is the minimum batch size when it was sent. A batch's *parts* are the departments that are shown separately, and "Everyone else".

Proved for every change that the server can make, including any that's added later (src/rules.stet). Each is also checked as the change is saved.
- Only an officer can release a batch. Only an admin can change the settings or the departments, mark someone as disabled, or set someone else's name.
- Nobody else can send, change or withdraw your reply, and no officer or admin can send one of their own.
- A batch has at least the minimum number of replies, and at least as many as each was promised. Changing a reply doesn't change its promise.
- No reply goes into a batch before its date begins, in the time zone that the company had when it was sent. Nor is a batch dated before any of its replies.
- A batch takes as many ready replies as the promises allow: none that it leaves could have joined it, alone or with others.
- A batch's totals count each of its replies once, and no others.
- Each of those replies is counted in exactly one part: its own department's if that's shown, and otherwise "Everyone else". The parts add up to the batch's totals, so subtracting some leaves only other whole parts.
- Every part, including "Everyone else", has at least the minimum at its release, and at least as many replies as anyone in it was promised.
- A reply that's in a batch never moves to another, and a batch and its parts never change.
- A reply's answers, including its department, are kept while it waits. They're deleted from the app's table when it's withdrawn or released.
- A department is never removed, and is never given a name that's blank, or that matches another's, "Everyone else" or "Rather not say". Which names match or are blank is only tested (see "Where the proofs stop").

Proved of the calls that the server has today. A new one needs its own claims.
- A leaver's reply or change is accepted if their screen is up to date, the date hasn't passed, and their department is allowed.
- They can pick only an open department, "Rather not say" or the one that their reply already has. A new reply needs no pick just when none is open, and is then read back as "Rather not say".
- A reply's answers and date are saved as given, with the minimum and time zone that were shown, and its author reads back the same.
- A leaver who is signed in can always withdraw a reply that isn't in a batch.
- Only an officer is given the counts, and they're right: how many replies are ready, how many would go, the size that would take them all, and how many more a batch needs.
- An officer's release succeeds just when the counts that they saw are still right, and some group of ready replies meets the minimum and its own promises. The batch has the size that was shown, and that day's date at the company.
- Only an officer is given the batches, each with its saved totals, date and parts. A part has the name that its department had at the release.
- The departments that an officer can follow have each been a part, and have their present names. That none is missing is only tested.
- A rename succeeds just when the department exists, nobody has renamed it meanwhile, and the trimmed name is either its present one, or has 1 to 40 characters, isn't blank and matches neither another department's nor one of the app's own. That "meanwhile" starts when the dialog opens is only tested.
- A rename changes only that department's name, and saving the same name changes nothing. The released batches read just the same afterward.
- No admin can disable a leaver. Nothing else in the app disables anyone, removes an account that's in use, or lets an admin replace its password or address (src/main.stet).

Proved to stay secret (src/secrecy.stet). The first two cover the four queries about replies: your own reply, the next batch's counts, the released batches and the departments to follow.
- They tell nobody else what a waiting reply says, which department it names, or that there is one before its date.
- They look the same to everyone else whichever of two leavers sends a reply, if it's sent at the same moment and for the same date. The moment and the date do show in the officer's count, and can give its author away (below).
- Sending, changing, withdrawing and releasing tell the caller nothing more about other people's replies, even by a refusal.
- What an admin is told on listing, adding, renaming, closing or reopening departments depends only on that list.

Where the proofs stop:
- They're about calls that succeed or are refused. They don't rule out a panic, which saves nothing, and they say nothing of how long a call takes.
- The compiler keeps other code from reading answers, and from trying a release on a copy of the state (src/main.stet). It wouldn't stop a new mutation in src/batches.stet from doing the second, or a new query from listing who has replied.
- They trust Stet's store and sign-in, and the server's clock.
- They take the start of a day, and today's date, from Stet's time zones, which is only tested. The moment when a reply's date begins is fixed as it's saved, so it doesn't follow a country that later changes its clocks.
- They take trimming from Stet's Unicode tables, and which names match from src/department_names.stet, which is only tested. It ignores case, spacing, and control and invisible characters. **Other lookalikes still count as different,** such as "Sales" with a Cyrillic "а". So do "Satış" and "SATIŞ", since Turkish capitals aren't matched. Matching names that an earlier version saved stay until an admin renames them.
- An earlier version of the app could disable a leaver. While they stay disabled, their reply isn't ready and no batch takes it, so the counts could show whose it is.
- Data that another version saved is only checked when the server starts: for answers that are missing or left over, and for batches' numbers and sizes.

Checked on every change, but not proved: a second count of the replies in each batch, against its size.

Only tested:
- Which departments become parts, and their order. The proofs would allow a release that showed fewer, so the split is compared with a plain version on generated batches.
- That a batch's parts don't depend on a reply that stays behind.
- That the minimum and the time zone are saved as an admin chose them. The proofs go by the saved ones.
- Adding, closing and reopening a department, including that a good new name is accepted, and saved as typed. Also the order of the list, and the departments and names that a leaver is offered.
- That data from before there were departments, from before they could be renamed, or with names that now match, still opens. Each was also checked by hand, with the earlier version.
- That the other routes give no reply away, and that nothing tells who is in a released batch, apart from what its parts suggest (below).
- That a sign-in ends after an hour, however it's used, and that a page that's left open is then cleared, even offline, in a hidden tab, after a sleep or with its clock put back. A page whose scripts never arrive shows nothing, since the server draws no screen. That the hour covers an earlier version's sign-ins was checked by hand.
- That a browser's files keep nothing that a leaver picks, whether or not they seal it or sign out. test/handed_back.py searches a real profile. **Only Chromium 156 on Linux was checked,** and not Firefox, Safari or a phone's browser.
- Invitations, roles and passwords, and that only admins can see people and settings.
- The steps for restoring a backup, on a copy of a stopped server's data. `out/backup` wasn't tried.
- Races between a release and each call that could change it, races for a department's name, dropped connections and crashes.
- Everything on the page, including the charts' percentages and the spreadsheets.

## What it doesn't protect against
- **Whoever runs the server** can read replies in its files, which aren't encrypted, and its log says which accounts replied. Deleted answers stay in those files for a day or two, and in backups. So the officer shouldn't run it.
- **Restoring a backup** can bring back a withdrawn reply, and let the officer work it out. The proofs don't cover that, so follow the steps under "Restoring a backup". They only protect a leaver who acts on them.
- **Whoever can read a leaver's mail** can reset their password. Invite leavers at a private address.
- **Whoever has a device that a leaver left signed in** can read and change their reply until an hour after they signed in. Leavers are told of that, and advised to sign out. The hour is no help if the browser has saved their password. A page that has been open since a version without the hour only hides its screen, and only once it reaches the server.
- **An offline page can't always tell that the hour is over.** It goes by the device's clock and by how long it has been running, which may leave out a sleep. If the clock is put back and the device also sleeps, the page stays until one of the two reaches the hour, or it reaches the server.
- **A browser's files still show the visit:** its history, how far a page was scrolled, the address that signed in, and perhaps that a reply was sent. Picks that were made before the app kept them out stay in Chromium's files until it has been started twice more.
- **An admin who works with an officer,** or invites themselves as one, can learn what a leaver said, by filling the rest of a batch with made-up leavers and subtracting their answers. Leavers are warned of this.
- **An officer who watches the count** sees when a reply becomes ready, or a ready one is withdrawn, and may guess whose it is from who is leaving then. After the minimum is lowered, the numbers that would go and stay, the number missing and the size that would take them all also show that some ready replies were sent before that, which may point to one person.
- **Totals can tell on people** if everyone in a batch agrees, or if the rest reveal their own answers.
- **A department's totals can tell on people just as a batch's can, and personnel knows who left it.** If five left Sales and its part has five, the officer can guess that they all replied. They can also guess who is in "Everyone else". Nothing checks that a leaver names their real department.
- **An admin can give a department a name that means something else,** and the replies that are waiting in it are then released under that name. Refusing would tell the admin that there are some.

## Parts of the page
The tables, dialogs, menus, toasts, tooltips, icons and time zone picker are Stet's. It has no part for charts, so those are drawn in site/src/charts.stet and site/src/bars.stet. The reasons are checkboxes and not a `MultiSelect`, so that a leaver sees them all with their hints. A department is picked by radio buttons or a plain select, and not a `combobox`, since the list is short and "Rather not say" should be in sight. The navigation has links and not `tabs`, since each screen has an address.

## Putting it online
Stet's pages are experimental, and `stet doc KNOWN.pages` lists their known bugs.

A version from before departments won't start on the data once one has been added or another batch released, so back up before upgrading. A leaver whose page was opened before that upgrade may have to reload it to send or change a reply. Likewise, a version from before renaming won't start once a department has been renamed, or has been a part of a new batch.

For a hosting service, run `stet release --verify --target x86_64-linux-gnu` and then `stet deploy docker`, which adds a Dockerfile and out/backup. Ship everything in out/, and give it these settings. `stet doc DEPLOY BACKUPS` has the rest.
- HOST=0.0.0.0 serves other machines, and PORT is 8080 by default. HOSTS lists the names that people call it by, separated by commas, such as notes.example.com or a router's nas.lan or nas.fritz.box. The server refuses any other, apart from an address or a local name such as localhost.
- STET_BEHIND_PROXY=https says that a proxy in front of it handles TLS. With no proxy, as on a local network, set it to `none`. Passwords and cookies then travel unencrypted.
- DATA is the folder that it saves in, which has to be on a disk that lasts. After the first start, set DATA_THERE=1, so that it won't start empty if that disk is missing. Back it up with `out/backup --from FOLDER --to NEW_FOLDER`, and never with cp. **Read "Restoring a backup", below, before you restore one.**
- ADMIN_EMAIL and ADMIN_PASSWORD add an admin. Use an address that's yours, since its mail can reset the password. If no admin can sign in, a new address adds another.
- SMTP is the mail relay's HOST:PORT, and SMTP_LOGIN is user:password@HOST if it needs a login. MAIL_FROM is the sender's address, and SITE_URL is where a mail's links lead.

### Restoring a backup
**A restore undoes every later change, withdrawal and release, and the app can't tell that it has.** A reply that was withdrawn or counted since is waiting again, and one that was changed has its old answers and date. If those are released, the officer can subtract a batch that they saw before the restore from the new one, and **the difference may be one person's reply,** even one that was withdrawn. So:

1. **Disable the officers before they can reach the restored site.** Start it where only an admin can reach it, such as with HOST=127.0.0.1 and no proxy, and disable each on the People screen. Cancel the invitation of any who hasn't accepted. Then open the site to everyone.
2. **Ask all leavers to check their reply, and to withdraw it if it has been withdrawn or counted since** the backup. Ask them all, since nobody else knows whose it is.
3. **Only then enable the officers.**
