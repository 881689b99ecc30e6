# Notes

## Open questions
None.

The owner has settled these:
- **Totals are exact,** even when everyone in a batch agrees. Leavers are warned that the totals then show their answer.
- **The list of reasons is fixed.**
- **An admin invites people and sets the minimum, with no second approver,** since one admin could invite that approver too. An admin is trusted, as whoever runs the server is. Leavers are warned that an admin could work out their answers.
- **A leaver can't be disabled.** An invitation can be canceled until it's accepted. If a stranger accepts it, their one reply counts.
- **With no department open, someone whose reply names a closed one is still asked,** and can keep it or pick "Rather not say".
- **A released batch keeps its names,** in the spreadsheet too, even if one is later reused. "By department" has the present name, and says which batches used another.

## Rules that always hold
| Who | May | May not |
|-|-|-|
| A leaver | Send one reply, and read, change or withdraw it until it's in a batch | See anyone else's reply, any count or any totals |
| A personnel officer | See how many replies are ready, release them, and see the totals of each batch and its parts | See a reply or who sent one, manage accounts or departments, or change the minimum |
| An admin | Invite people, disable officers and admins, set the minimum and the time zone, and add, rename, close and reopen departments | See a reply, who sent one, any count or any totals, or shut a leaver out |

1. Nobody sees my answers but me, and my department is one of them. The officer sees only the totals of a batch and of its parts.
2. Nobody but me can send, change or withdraw my reply.
3. I can withdraw my reply at any time until it's in a batch.
4. My reply is never in a batch before the date that I chose.
5. No batch is smaller than the minimum, or than the minimum that I was shown when I replied.
6. My reply is in at most one batch.
7. A batch's totals count just the replies that went into it, each once.
8. A batch never changes, not even the names of its parts, and is never removed.
9. Only a personnel officer can release a batch.
10. A batch takes as many ready replies as their promises and the minimum allow, so the officer can't choose who is in it.
11. My answers are kept as I gave them while my reply waits, and are deleted when it's withdrawn or released.
12. Nobody is told that I replied, or that there's a reply before its date. The officer may still guess the first from the count, as README.md says.
13. Nobody can fetch, change or withdraw my reply with a sign-in that's more than an hour old.
14. Within five minutes of that hour's end, a page that I left open shows the sign-in screen, and nothing of my answers or of whether I replied. The hour is over once either my device's clock or the time that the page has been running says so. A page whose scripts never came shows nothing of me at all.
15. No totals that the officer can see, or get by subtracting some from others, cover fewer replies than the minimum at their release, or than anyone among them was promised.
16. Each reply in a batch is counted in exactly one part, its own department's or "Everyone else". The parts add up to the batch's totals, and never change.
17. While my reply waits, nobody else can learn which department it names. Nothing that an officer or an admin is shown or refused depends on that.
18. Nothing says which departments are in "Everyone else".
19. Only an admin can rename a department.
20. No department is given a name that's blank, or that matches another's, open or closed, or "Everyone else" or "Rather not say".
21. Nothing that I pick, including my date, is in my browser's saved files, whether or not I send it or sign out.

## Other rules
- The app can't know what happened after a backup, so the rules above don't hold across a restore. README.md has the steps to take.
- Nobody can join without an invitation. Admins see who has accepted theirs, and so know that the rest haven't replied.
- Everyone's sign-in ends an hour after it began, an officer's and an admin's too. Changing a password takes the old one, and begins a new hour.
- Whatever hasn't been sent when a sign-in ends is lost, on any screen.
- A reply has at least one reason, and no free text, since people can be recognized by their words.
- The chosen date is today or later. It begins at midnight in the company's time zone, as that was set when the reply was sent. If the zone has changed since, the reply waits until the date has begun in both. The zone is UTC until an admin changes it.
- The minimum starts at 5, and can be from 3 to 50. A raise applies to waiting replies for as long as it lasts, but their authors are still shown the minimum that they were promised.
- A reply that was promised a larger batch than the others can make stays behind. It's still ready, keeps its promise, and goes into the first batch that can take it.
- Once a reply is released, its author sees only which batch it's in, and can't reply again.
- Someone who has withdrawn may reply again.
- A leaver whom an earlier release disabled stays so, and their reply is left out of batches, until an admin enables them. They aren't told of that, and it can then be released at once, so ask them first.
- A leaver's account can't be given another role, or the other way round. An officer who leaves is invited at another address.
- Inviting an address again before it has accepted sends a new link, and is refused if the role differs.

### Departments
- A name is saved as typed, apart from trimming, and then has 1 to 40 characters. A department is never removed.
- To compare names, case is ignored, white space of any kind is a space, and other control characters and invisible ones (Unicode's default ignorable) are left out. Each run of spaces then counts as one, and those at the ends as none. A name with nothing left is blank.
- A name that an earlier version saved stays usable even if it's blank or matches another. Saving it unchanged succeeds, and any other name has to follow rule 20.
- Any department can be renamed, open or closed, any number of times. It keeps its status, its place in the order and its replies, and its old name is free for another. A change of case or spacing alone is allowed, and saving the same name changes nothing.
- Leavers see a new name at once, even in a reply that's waiting. A batch has the names that its departments had at its release.
- A rename is refused if the department has been renamed since its dialog was opened, even back to the same name. The admin is then shown the present name, keeps what they typed, and can save again. Closing or reopening it meanwhile doesn't matter.
- While any is open, a new reply has to pick an open one or "Rather not say", and nothing is preselected. A reply that was sent without the question counts as "Rather not say", and has that picked when its author changes it.
- A reply keeps a department that closes, and is counted under it. Once it's saved with another, it can't go back.
- If the department that's picked on an unsent form closes, the reply is refused until its author picks again. If that leaves none to pick, the question goes instead.
- A part is large enough if it meets the minimum at the release, and the promise of every reply in it. Each department that's large enough is a part, and any other replies are "Everyone else". While that isn't large enough, the smallest department joins it whole, or in a tie the one added last.
- Parts are listed largest first, ties in the order added, and "Everyone else" last. A batch from before there were departments has only that part.
- A department's screen compares its latest part with all its earlier ones together. A batch where it wasn't a part reads "Not shown separately", and is left out of its sums.
