# Reviews

## 2027-01-08, at 54699a6
One minor bug, in departments' names. I found no lost reply, wrong total, early release or way into someone else's reply, beyond the gaps below.

### What I tried
- **The built server, against a separate model:** 1,224 random replies, withdrawals, renames, closings, changes of minimum, releases and kills. All 53 batches had the right totals, parts and names. With 1,500 leavers, a release of 593 replies in 45 parts took 35 ms.
- **Edges and races:** today and 9999-12-31 in all 598 time zones, odd names and addresses, 60 withdrawals racing a release, and two admins demoting each other 200 times.
- **Starts:** with the first admin disabled, with a leaver's address as ADMIN_EMAIL, and on data that's in use, missing or cut short.
- **Chromium:** renames that were overtaken, refused or offline, a reply changed from two devices, signing out offline, the settings, both spreadsheets, and screens left open through three releases, which matched fresh ones.
- **Scenes:** the end of a sign-in's hour, a count at midnight, and a withdrawal that's held up.

I didn't try a real mail relay, data from an earlier version (so no disabled leaver), or how long deleted answers stay in the files.

### Bug
**1. Two departments can show the same name, and one can show as "Everyone else".** (Minor.)
- **Input:** on the Departments screen, add `Customer Care`, and then `Customer  Care`, with two spaces. Add `Legal`, and rename it to `Everyone  else`, with two spaces. Five leavers pick the second Customer Care, six pick the renamed Legal, and five would rather not say. Release them.
- **Right answer:** the second add and the rename are refused, or the names are shown so that they can be told apart. By NOTES.md no two departments have the same name (rule 20), and none is "Everyone else". A doubled space is an ordinary slip, and the page doesn't show it.
- **What it did:** it accepted both. The admin's list, the leaver's form and the officer's picker each have "Customer Care" twice, so one department's replies can be divided between two. The batch's report reads "Everyone else 6 of 16, Customer Care 5 of 16, Everyone else 5 of 16", and can never be corrected.
- The server also accepts a no-break space in either name, and `Sales` followed by a zero-width space (U+200B) beside `Sales`. A name of only U+200B is accepted too, and leavers get a blank choice.

### Gaps for the owner to decide
README.md or NOTES.md names each of these, so I don't count them as bugs. I saw each happen.
1. **The officer's count can show who replied.** It rose as Ann's date began, and fell as she withdrew, so an officer who knows her last day can guess both. When she alone had replied under a minimum of 20, later lowered to 5, the officer was told that one reply stays behind and needs 20. Should the count be coarser?
2. **A rename can put waiting replies under another department's name for good.** Five replied in Sales and five in Legal, and the admin swapped the names. The batch has Sales's answers under "Legal". The leavers' screens change without a notice.
3. **A reused name stands for two departments.** After that swap, "Sales" is one department in batch 1's report and another in batch 2's. The second spreadsheet has only names, so adding up its rows by name mixes the two. This belongs with the open question in NOTES.md.
4. **A department's part can give its people away.** Five from Sales who agreed were shown as 5 of 5, and personnel knows who left Sales. Where four answers were known, subtracting them gave the fifth. The owner has accepted exact totals and a trusted admin.
5. **The server's log says who replied or withdrew, and when,** by account id. An admin's list of people has those ids, so the log shouldn't go where admins or personnel can read it.
6. **Ignoring case doesn't cover Turkish.** `Satış` and `SATIŞ` are both accepted, since the comparison follows Unicode's default rules.

Also, a store file that was cut in half still starts, without its later changes, and only the log says so. That's the store's way of recovering from a crash, and a reason to use `out/backup` as README.md says.
