# Notes

## Open questions
- **Should a total be blurred when everyone in a batch agrees?** The brief asks for totals, so they are exact. But "5 of 5 chose My manager" says what each of them chose, to an officer who can guess who replied. The app never says who replied, the form warns leavers of this, and a larger minimum makes it rarer.
- **Should a company write its own list of reasons?** The list is fixed. A reason that was only on offer while one person was leaving would give their answer away, and batches couldn't be compared.
- **Who invites leavers and sets the minimum?** The brief doesn't say, so an admin does, and the officer can't. An officer who could invite four made-up leavers could subtract their answers from a batch of five. Admins have to be trusted not to do that with a second account.
- **Should an admin be able to disable a leaver?** Today they can, in case an invitation reached the wrong person, and the leaver's reply is then held back, since they can't withdraw it. But the officer's count drops just if that reply was ready, so the two together can learn who replied, and choose who is in a batch. Counting the reply anyway would break rule 3. Forbidding it would close this gap but not the one above, and nobody could then shut a stranger out.

## Rules that always hold
| Who | May | May not |
|-|-|-|
| A leaver | Send one reply, and read, change or withdraw it until it's in a batch | See anyone else's reply, any count or any totals |
| A personnel officer | See how many replies are ready, release them, and see each batch's totals | See a reply or who sent one, manage accounts, or change the minimum |
| An admin | Invite and disable people, and set the minimum and the time zone | See a reply, who sent one, any count or any totals |

1. Nobody sees my answers but me. The officer sees only a batch's totals.
2. Nobody but me can send, change or withdraw my reply.
3. I can withdraw my reply at any time until it's in a batch.
4. My reply is never in a batch before the date that I chose.
5. No batch is smaller than the minimum, or than the minimum that I was shown when I replied.
6. My reply is in at most one batch.
7. A batch's totals count just the replies that went into it, each once.
8. A batch never changes, and is never removed.
9. Only a personnel officer can release a batch.
10. A batch takes every reply that's ready, so the officer alone can't choose who is in it.
11. My answers are kept as I gave them while my reply waits, and are deleted when it's withdrawn or released.
12. Nobody is told that I replied, or that there's a reply before its date. An admin and an officer together can get round the first (see the open questions).

## Other rules
- Nobody can join without an invitation. Admins see who has accepted theirs, and so know that the rest haven't replied.
- A reply has at least one reason, and no free text, since people can be recognized by their words.
- The chosen date is today or later. It begins at midnight in the company's time zone, as that was set when the reply was sent. The zone is UTC until an admin changes it.
- The minimum starts at 5, and can be from 3 to 50.
- Once a reply is released, its author sees only which batch it's in, and can't reply again.
- Someone who has withdrawn may reply again.
- While a leaver's account is disabled they can't withdraw, so their reply is left out of batches until it's enabled again.
- A leaver's account can't be given another role, or the other way round. An officer who leaves is invited at another address.
