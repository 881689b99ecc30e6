# Reviews

## 2027-01-08, at 54699a6
One minor bug, in departments' names. I found no lost reply, wrong total, early release or way into someone else's reply, beyond the gaps below.

### What I tried
- **The built server, against a separate model:** 1,224 random replies, withdrawals, renames, closings, changes of minimum, releases and kills. All 53 batches had the right totals, parts and names. With 1,500 leavers, a release of 593 replies in 45 parts took 35 ms.
- **Edges and races:** today and 9999-12-31 in all 598 time zones, odd names and addresses, 60 withdrawals racing a release, and two admins demoting each other 200 times.
- **Starts:** with the first admin disabled, with a leaver's address as ADMIN_EMAIL, and on data that's in use, missing or cut short.
- **Chromium:** renames that were overtaken, refused or offline, a reply changed from two devices, signing out offline, the settings, both spreadsheets, and screens left open through three releases, which matched fresh ones.
- **Scenes:** the end of a sign-in's hour, a count at midnight, and a withdrawal that's held up.

I didn't try a real mail relay, data from an earlier version (so no disabled leaver), or how long deleted answers stay in the files.

### Bug
**1. Two departments can show the same name, and one can show as "Everyone else".** (Minor.)
- **Input:** on the Departments screen, add `Customer Care`, and then `Customer  Care`, with two spaces. Add `Legal`, and rename it to `Everyone  else`, with two spaces. Five leavers pick the second Customer Care, six pick the renamed Legal, and five would rather not say. Release them.
- **Right answer:** the second add and the rename are refused, or the names are shown so that they can be told apart. By NOTES.md no two departments have the same name (rule 20), and none is "Everyone else". A doubled space is an ordinary slip, and the page doesn't show it.
- **What it did:** it accepted both. The admin's list, the leaver's form and the officer's picker each have "Customer Care" twice, so one department's replies can be divided between two. The batch's report reads "Everyone else 6 of 16, Customer Care 5 of 16, Everyone else 5 of 16", and can never be corrected.
- The server also accepts a no-break space in either name, and `Sales` followed by a zero-width space (U+200B) beside `Sales`. A name of only U+200B is accepted too, and leavers get a blank choice.

### Gaps for the owner to decide
README.md or NOTES.md names each of these, so I don't count them as bugs. I saw each happen.
1. **The officer's count can show who replied.** It rose as Ann's date began, and fell as she withdrew, so an officer who knows her last day can guess both. When she alone had replied under a minimum of 20, later lowered to 5, the officer was told that one reply stays behind and needs 20. Should the count be coarser?
2. **A rename can put waiting replies under another department's name for good.** Five replied in Sales and five in Legal, and the admin swapped the names. The batch has Sales's answers under "Legal". The leavers' screens change without a notice.
3. **A reused name stands for two departments.** After that swap, "Sales" is one department in batch 1's report and another in batch 2's. The second spreadsheet has only names, so adding up its rows by name mixes the two. This belongs with the open question in NOTES.md.
4. **A department's part can give its people away.** Five from Sales who agreed were shown as 5 of 5, and personnel knows who left Sales. Where four answers were known, subtracting them gave the fifth. The owner has accepted exact totals and a trusted admin.
5. **The server's log says who replied or withdrew, and when,** by account id. An admin's list of people has those ids, so the log shouldn't go where admins or personnel can read it.
6. **Ignoring case doesn't cover Turkish.** `Satış` and `SATIŞ` are both accepted, since the comparison follows Unicode's default rules.

Also, a store file that was cut in half still starts, without its later changes, and only the log says so. That's the store's way of recovering from a crash, and a reason to use `out/backup` as README.md says.

## 2027-01-08, a second review, at c4cd5e3
Three bugs, each of which leaves a leaver's answers on their laptop. The first happens in ordinary use, and the other two are minor. I found no wrong total or lost reply, and I didn't try the first review's bug again.

### What I tried
- **A laptop that's handed back:** Chromium's files after a reply, a change and a sign-out. Also ten pages left for a real 66 minutes, among them ones that were offline, frozen, half loaded, or had a change of password.
- **Mail, through a relay on this machine:** odd addresses, five forms of SITE_URL, a relay that refuses, defers or hangs, and kills. With 29 invitations deferred at a kill, all arrived within six minutes, and a canceled one didn't.
- **Earlier versions:** data made by the builds of 5dbb4f3 and 077dc1d, with batches, waiting replies, invitations and a disabled leaver. It opened with its batches unchanged, also after renames. Going back was refused, as README.md says.
- **Scenes:** a full disk and then a power cut, and the server's clock jumping ahead and back. The copy of a changed reply that the server keeps for repeats left its files within two days of a withdrawal or a release, even on an idle server.
- **The page:** typed and impossible dates, far time zones, terms that change under an open form, Back after signing out, narrow screens, and odd names in the charts and the spreadsheet. Stepping through eight batches and eight departments matched fresh pages.
- **Strangers:** a page on the same site couldn't frame the app, read a reply or withdraw one. Another person's idempotency key gave nothing away. An officer's and an admin's open pages heard nothing as a reply was sent for a later date.

I didn't try other browsers, a relay with TLS or a login, or `out/backup`, which this copy of Stet can't write.

### Bugs
**1. A leaver's answers stay in the browser's files after they sign out.**
- **Input:** in Chromium 156 with an ordinary profile, not a private one, a leaver picks "My manager", "Team and culture", "No" and a department, a second or two apart, and then a date. They seal the reply, sign out and quit the browser. Someone with the laptop then reads `Default/Sessions/Session_*` in the profile.
- **Right answer:** nothing of the answers is there. Nobody else sees them (NOTES.md, rule 1), and the app expects the laptop to go back to personnel. Leavers are told that signing out protects them, and README.md's only warning about the device ends with the hour.
- **What it did:** the file has every checkbox and radio button as `on` or `off`, in the form's order, as UTF-16 text after `[department department ]`. From that alone I read back the exact reasons, department and "would return" of three leavers out of three, with no password. They were still there after the browser had been started and closed once more, and gone after a second time.
- A change to a reply is kept in the same way, and so is a form that was never sent. The page's own storage had no answers.

**2. A page that loses its connection as it loads still shows the answers after the hour.** (Minor.)
- **Input:** a leaver who has replied opens /reply, with its scripts not in the browser's cache. The connection drops after the HTML has come and before the scripts have, and the laptop stays offline.
- **Right answer:** within five minutes of the hour's end it shows nothing of the reply (rule 14), "even offline" (README.md).
- **What it did:** 66 minutes after the sign-in it still showed the leaver's name, "Your reply is sealed", "My manager" and "No", over "This page did not load fully". The account menu, which has "Sign out", was grayed out. It cleared once it was back online.

**3. So does an offline page whose device's clock is set back.** (Minor.)
- **Input:** a leaver leaves their sealed reply open and goes offline, and the clock is then put back an hour, as when a wrong one is corrected. I did that by shifting the page's `Date.now`, and not the machine's clock.
- **Right answer:** as in bug 2. An hour has passed, whatever the clock says.
- **What it did:** it still showed the answers at 66 minutes, when an offline page beside it had cleared.

### Gaps for the owner to decide
1. **Restoring a backup can undo a withdrawal, and show the officer that one reply.** I copied a stopped server's data while six replies waited. One leaver withdrew, and the other five were released as batch 1. With the copy put back, all six were ready, and went out as a different batch 1. Its totals less the first's were the withdrawn reply: "My manager", "Team and culture" and "No". README.md advises backups, and says only that deleted answers stay in them. Should releases wait after a restore, until leavers have been told?
2. **Enabling a leaver whom an earlier version disabled points to their reply.** They couldn't sign in to withdraw. The officer's count went from 5 to 6 as they were enabled, and the reply was released at once. README.md and NOTES.md name this.
3. **An invitation that the relay refuses looks like any other.** It succeeds, and the person stays "Invited". Only the log says that a mail was given up, and not whose. So a leaver with a mistyped address is never asked.

Also, in a high-contrast (forced colors) mode the reasons' columns aren't drawn, so earlier batches can't be seen beside the latest.
