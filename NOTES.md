# Notes

## Open questions
None.

## Rules that always hold
README.md says what they don't protect against, such as a guess from the count, or a restored backup.

| Who | Only they may | They may not |
|-|-|-|
| A leaver | Send their one reply, and read, change or withdraw it at any time until it's in a batch | See any count or any totals |
| A personnel officer | See how many replies are ready, release them, and see the totals of each batch and its parts | Manage accounts, departments or settings |
| An admin | Invite people, disable officers and admins, set the minimum and the time zone, and add, rename, close and reopen departments | See any count or any totals, or disable a leaver |

1. Nobody else sees my answers, including my department, or is told that I replied, or that there's a reply before its date. While my reply waits, nothing that anyone else is shown or refused depends on what it says.
2. My answers are kept as I gave them while my reply waits, and are deleted when it's withdrawn or released.
3. My reply is never in a batch before the date that I chose.
4. No totals that the officer can see, or get by subtracting some from others, cover fewer replies than the minimum at their release, or than the minimum that anyone among them was shown when they replied.
5. My reply is in at most one batch, and is counted there once, in exactly one part: my department's or "Everyone else". A batch counts no other replies, and its parts add up to it. Totals are exact, even when everyone agrees.
6. A batch takes as many ready replies as their promises and the minimum allow, so the officer can't choose who is in it.
7. A batch is never changed or removed. Its parts keep their names, in the spreadsheet too, even if one is later reused.
8. Nothing says which departments are in "Everyone else".
9. No department is removed, or given a name that's blank, or that matches another's, open or closed, or "Everyone else" or "Rather not say".
10. Everyone's sign-in ends an hour after it began. Within five minutes of that, a page that I left open shows the sign-in screen, and nothing of my answers or of whether I replied. The page goes by my device's clock or its own running time, whichever ends the hour first, and shows nothing of me if its scripts never came.
11. Nothing that I pick, including my date, is in my browser's saved files, whether or not I send it or sign out.

## Other rules

### Accounts
- Nobody can join without an invitation. An admin is trusted, and invites people and sets the minimum with no second approver, since they could invite that approver too.
- Admins see who has accepted, and so know that the rest haven't replied. If a stranger accepts a leaver's invitation, their one reply counts.
- An invitation's link lasts a week, and the invitation can be canceled until it's accepted. Inviting that address again sends a new link, and is refused if the role differs.
- An admin can move someone else between officer and admin. A leaver's account can't be given another role, or the other way round, so an officer who leaves is invited at another address.
- Changing a password takes the old one, and begins a new hour. Whatever hasn't been sent when a sign-in ends is lost, on any screen.

### Replies
- A reply has at least one reason from a fixed list, and no free text, since people can be recognized by their words.
- The chosen date is today or later. It begins at midnight in the company's time zone, as that was set when the reply was sent. If the zone has changed since, the reply waits until the date has begun in both. The zone is UTC until an admin changes it.
- The minimum starts at 5, and can be from 3 to 50. Changing a reply doesn't change its promise. A raise applies to waiting replies for as long as it lasts, but their authors are still shown the minimum that they were promised.
- A reply that was promised a larger batch than the others can make stays behind. It's still ready, and goes into the first batch that can take it.
- Leavers are warned that an admin could work out their answers, that the totals show an answer if everyone agrees, and that they should sign out of a shared device.
- Someone who has withdrawn may reply again. Once a reply is released, its author sees only which batch it's in, and can't send another.

### Departments
- A name is saved as typed, apart from trimming, and then has 1 to 40 characters.
- To compare names, case is ignored, white space of any kind is a space, and other control characters and invisible ones (Unicode's default ignorable) are left out. Each run of spaces then counts as one, and those at the ends as none. A name with nothing left is blank.
- Any department can be renamed, open or closed, even by case or spacing alone. That changes only its name, which leavers see at once, and frees the old one. Saving the same name always succeeds, and changes nothing.
- A rename is refused if the department has been renamed since its dialog was opened, even back to the same name, but not if it was closed or reopened. The admin is then shown the present name, keeps what they typed, and can save again.
- While any department is open, a new reply has to pick an open one or "Rather not say", and nothing is preselected. A reply that was sent without the question counts as "Rather not say", and has that picked when its author changes it.
- A reply keeps a department that closes, and is counted under it. Its author is still asked the question, even if none is open. Once the reply is saved with another pick, it can't go back.
- If the department that's picked on an unsent form closes, the reply is refused until its author picks again. If that leaves none to pick, the question goes instead.

### Parts
- Each department that's large enough for rule 4 is a part, and any other replies are "Everyone else". While that isn't large enough, the smallest department joins it whole, or in a tie the one added last.
- Parts are listed largest first, ties in the order added, and "Everyone else" last. They have the names that their departments had at the release.
- "By department" has a department's present name, and says which batches used another. It compares the latest part with all the earlier ones together. A batch where it wasn't a part reads "Not shown separately", and is left out of its sums.

### Data from an earlier version
- A disabled leaver's reply is left out of batches until an admin enables them. They aren't told of that, and it can then be released at once, so ask them first.
- A batch with no saved parts is all "Everyone else".
- A saved name that breaks rule 9 can still be picked, closed and reopened.
