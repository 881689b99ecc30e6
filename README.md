# Exit Answers

Exit Answers asks people who are leaving a company why, and whether they'd return. It holds each reply until enough others can be released with it, so that personnel sees only totals.

- **A leaver** answers, may name their department, and picks the earliest date for their answers to be used. They can change or withdraw their reply until it's in a batch.
- **A personnel officer** releases the ready replies as a batch, and sees its totals charted beside earlier ones, or as a spreadsheet.
- **An admin** invites both, and keeps the settings and the list of departments. Admins see no replies or totals.

A reply is *ready* once its date has come. Its *promise* is the minimum batch size when it was sent. A batch's *parts* are the departments that are large enough to show separately, and "Everyone else".

## Try it
You need Stet, and Node 22.15 or later. Start the server in this folder:

    ADMIN_EMAIL=admin@example.com ADMIN_PASSWORD=a-long-password stet run

1. Open http://127.0.0.1:8080, and sign in with that address and password.
2. Under **Settings**, lower the minimum batch size from 5 to 3, and click **Save**.
3. Under **People**, click **Invite** to add olga@example.com as a personnel officer. Then invite ann@example.com, bo@example.com and cy@example.com as leavers. Each mail is printed in the terminal, with its link.
4. Open Ann's link, set a password, click **Sign in with it**, and sign in as her. Pick **Workload**, **Yes** and **Today**, and click **Seal my reply**.
5. Do the same as Bo. Then do it as Cy, but pick **My manager**, **No** and **Today**.
6. Open Olga's link, and sign in the same way. She sees "3 replies are ready". Click **Release batch 1**, and then **Release**.

Batch 1 now shows that 67% would return, and that the top reason is Workload, with 2 of 3. The server saves it in the folder data.

## What's proved
These hold for every change that the server can make, including any that's added later.
- Only an officer can release a batch, and only an admin can change the settings or the departments.
- Nobody else can send, change or withdraw your reply, and no officer or admin can send one.
- No reply goes into a batch before its date, or into a second batch. A batch never changes.
- A batch takes as many ready replies as their promises allow.
- A batch and each of its parts meet the minimum, and the promise of every reply in them.
- Each reply is counted once in its batch and in exactly one part, so the parts add up to the batch.
- A reply's answers are kept while it waits, and are deleted when it's withdrawn or released.
- No department is removed, or given a name that's blank or matches another's or one of the app's own. Which names match or are blank is only tested.

These hold for today's calls, so a new call needs its own claims.
- A leaver's reply is accepted if their screen is up to date, and its date and department are allowed. It's saved as given, and they can withdraw it until it's in a batch. No admin can disable a leaver.
- Only an officer is given the counts and the batches. The counts are right, and the batches are as they were saved.
- An officer's release succeeds just when the counts that they saw still hold, and enough replies can go.
- A rename succeeds just when the name is allowed and nobody has renamed that department meanwhile. It changes no released batch.
- The queries about replies and batches tell nobody else what a waiting reply says, or that there is one before its date. They look the same to everyone else whichever of two leavers replies, if the moment and the date are the same.
- Sending, changing, withdrawing, releasing and editing departments tell the caller nothing more about other people's replies, even by a refusal.

The proofs trust Stet's store, sign-in, time zones and Unicode tables, and the server's clock. They don't rule out a panic, which saves nothing, or say how long a call takes. They don't cover data that another version saved. That's only checked as the server starts, for missing or leftover answers, and for batches' numbers and sizes.

## What's only tested
- Tests check which departments become parts, their order, and that they don't depend on a reply that stays behind.
- They check invitations, roles, passwords and settings, and adding, closing and listing departments.
- They check that the other calls give no reply away, and that races, lost connections and crashes do no harm.
- They check everything on the page, including the charts, the spreadsheets, and that it clears when a sign-in's hour ends.
- They check that earlier versions' data opens, and follow the steps for a restore on a copy of a stopped server's data.
- They check that a browser's files keep nothing that a leaver picks, but **only in Chromium on Linux.**

Nobody has tried `stet deploy`, `out/backup`, or a mail relay that has TLS or a login.

## What it doesn't protect against
- **Whoever runs the server** can read replies in its files, which aren't encrypted, so the officer shouldn't run it. Deleted answers stay there for a day or two, and in backups.
- **The log** says which accounts replied or withdrew. An admin can match its account ids to people, so admins and personnel shouldn't read it.
- **An admin** who works with an officer, or invites themselves as one, can fill a batch with made-up leavers and subtract their answers. Choose admins who are outside personnel and manage no leavers.
- **An officer who watches the count** sees a reply become ready or be withdrawn, and may guess whose it is. After the minimum is lowered, the counts also show that some replies were sent before that.
- **Totals can tell on people** if everyone in a batch or a part agrees, or if the rest reveal their answers. Personnel knows who left each department, and so may guess who is in a part.
- **Whoever can read a leaver's mail** can reset their password, so invite leavers at a private address.
- **Whoever has a leaver's device** can read and change their reply until an hour after they signed in, or at any time if it saved their password. An offline page can outlast the hour if its clock is put back and it also sleeps.
- **A browser's files** still show the visit, the address that signed in, and perhaps that a reply was sent. Picks that an earlier version let Chromium save stay until it has been started twice more.
- **A leaver whom an earlier version disabled** can't withdraw, and the count can show which reply is theirs when they're enabled.

## Other limits
- A high-contrast mode doesn't draw the charts' columns.
- An invitation that the mail relay refuses stays "Invited". Only the log says that a mail was given up, and not whose.
- In the second spreadsheet, "Download by department", a reused name stands for two departments.
- A rename can give a department a name that means something else. Its waiting replies are released under that name, and their authors get no notice.
- Nothing checks that a leaver names their real department.
- Some lookalike names count as different, such as "Sales" with a Cyrillic "а", or "Satış" and "SATIŞ".
- The moment when a reply's date begins is fixed as it's saved, even if that country later changes its clocks.
- If a store file is cut short, the server starts without its later changes, and only the log says so.

## Putting it online
Stet's web pages are still experimental. Run `stet release --verify --target x86_64-linux-gnu` and then `stet deploy docker`, which adds a Dockerfile and out/backup. Ship everything in out/, with these settings.
- HOST=0.0.0.0 serves other machines, and PORT is 8080 by default. HOSTS lists the site's names, separated by commas, and the server refuses any other but a local one.
- STET_BEHIND_PROXY=https says that a proxy handles TLS. With no proxy, set it to `none`, and passwords and cookies then travel unencrypted.
- DATA is a folder on a disk that lasts. After the first start, set DATA_THERE=1, so that the server won't start empty if that disk is missing.
- ADMIN_EMAIL and ADMIN_PASSWORD add an admin. Use your own address, since its mail can reset the password. If no admin can sign in, a new address adds another.
- SMTP is the mail relay's HOST:PORT, and SMTP_LOGIN is user:password@HOST if it needs one. MAIL_FROM is the sender, and SITE_URL is where a mail's link leads.

Back up with `out/backup --from FOLDER --to NEW_FOLDER`, and never with cp. Do so before an upgrade, since the earlier version may not start on the data afterward. A page that's open during an upgrade stays on the earlier version until it's reloaded.

### Restoring a backup
**A restore undoes every later change, withdrawal and release, and the app can't tell that it has.** If those replies are released again, the officer can subtract a batch that they saw before, and **the difference may be one person's reply,** even one that was withdrawn. The proofs don't cover this, and these steps only protect a leaver who acts on them.

1. **Disable the officers before they can reach the restored site.** Start it where only an admin can reach it, such as with HOST=127.0.0.1 and no proxy, and disable each on the People screen. Cancel the invitation of any who hasn't accepted. Then open the site to everyone.
2. **Ask all leavers to check their reply, and to withdraw it if it has been withdrawn or counted since** the backup. Ask them all, since nobody else knows whose it is.
3. **Only then enable the officers.**

## Changing it
NOTES.md has the rules, and AGENTS.md says where things are. Check a change with `stet prove --thorough` and `stet test --thorough --scripts`.

The page uses Stet's own parts, but there's none for charts. It leaves out `MultiSelect` for the reasons and `combobox` for departments, so that every choice is in sight, and `tabs`, since each screen has an address.
