# Notes

SPEC.md and README.md give the main rules, which are only repeated here if they must always hold. What these notes say of a proposal, a swap or a swap's days goes for a single day too, unless it's about the day in return.

## Rules that must always hold

### Swaps
1. Siblings are always placed together.
2. No host gets more children than the places it offered.
3. Both days of a swap are agreed together, or canceled together.
4. A household is never sent to two hosts on the same day.
5. Children are only sent to a host on a day when school is closed and their household needs cover.
6. A swap is only agreed when one household has proposed it and the other has accepted. Its days never change, and once it has ended it stays ended. It only ends without either household's say for a cause that's true: a proposal has run out or become impossible, or one of its closures or households has been removed.
7. Nobody agrees to a day that has passed, and nobody is bound by a proposal that was accepted after it ran out.
8. A canceling and the new answer that's given with it are saved together, or neither is. The choice of answer makes no difference to what the two households owe each other.

### Days owed
9. Every day of cover that's given is returned, still booked to be returned, or counted as owed exactly once. Only hosting that household, or being let off by it, lessens a debt.
10. **A date counts once.** One that a host has given a household stays given, and counts nothing more if they book it again. If that's in a swap, the swap's other day is a *return day*, which counts as a single day does. Find a swap says when a date already counts, and whoever cancels a booking of it, even its host, is told that it counts as given.
11. **The limit of two.** No single day is agreed that raises its guest's total past two.
    - The total is what it owes to each household that's still in the swap, counting the single days and return days booked for its own children as given. What one household owes it doesn't offset what it owes another.
    - So it can always ask for a day that it's owed, or for a date that already counts with that host. At the limit it's only offered those, and is told why.
    - Any other request is refused with the reason, and one that's waiting is closed. Its host is never told that the limit is why.
    - Canceling, agreeing a swap, letting someone off and letting a household back in are never refused for the limit, though each can raise a total and so close a request.

### Who may see and do what
| Who | May see | May do |
|-|-|-|
| A visitor | Nothing | Make an account, and sign in |
| A parent whose household is waiting, or has been removed | The school's name, their own household, and the closure days | Edit their household or leave it, and answer for each closure |
| A parent whose household has been let in | Also the other households' names, adults' names, introductions, numbers of children and the days that they could swap or be asked for, as well as their own swaps and balances, and the unsolved days of a household that they owe | Also propose, accept, decline and cancel their own swaps, let off a household that owes them, and invite another adult into their household |
| An organizer | Every household's name, introduction and number of children, its totals of days owing and owed, everyone's email address, and how well each day is covered | List the closures, rename the school, let households in and remove them, and invite or disable parents |
| An admin | The same | Also choose the organizers, and set the school's time zone |

12. A household's phone number, address and care notes are only shown to its own adults, and to a household that it has an agreed swap with, until that swap's last day. Organizers don't see them.
13. Only an organizer changes the closures, or lets a household in. A swap is only proposed or agreed between households that have been let in, and one that's removed, or left by its last adult, has no swap that isn't over. Nothing that a household changes about itself stops an organizer from removing it.
14. Only a household's own adults speak for it, and an invitation only works while its sender still does.
15. No change leaves a household in the swap with nobody there who can sign in.
16. Only an admin changes the school's time zone.

### Emails
17. **A day that's still on.** No email says that a day is off if, when it's sent, those children are booked with that host for it.
    - An email about anything that has closed or been canceled says so of such a day, in its subject too. It leaves out any reason that would rule the day out, such as that its host can no longer host. Its balance is the one from when the booking ended.
    - If all of its days are still on, it's dropped for good. If the new booking is then canceled, that has an email of its own.

## Other rules that a user would notice

### The school's calendar
- A day passes at midnight in the school's time zone. Today can still be listed, answered for and swapped.
- No closure can be listed until an admin has set the zone, and the organizer's screens say so. Until then, days go by UTC.
- A new time zone is refused while it would change today's date to or from a day of an agreed swap. A proposal that has run out doesn't come back with it.
- A closure can be up to 550 days ahead. A break of up to 31 days is added at once, without its weekends.
- If a closure is removed and listed again, its answers come back, but its swaps don't.

### Households and their adults
- A household has 1 to 10 children and up to 4 adults. An organizer's own household needs no letting in.
- In a day, an account can start up to 5 households, and a household can send up to 10 invitations.
- Letting a household in is refused if its details or its adults have changed since the organizer saw them.
- An adult joins a household by an invitation to their email address, which no organizer approves. Any adult can remove another, and when one goes, the household's open invitations go too.
- The last adult, or one who would leave only disabled adults behind, can't leave while a swap is agreed and isn't over. When they do leave, the household is removed, and its contact details and introduction are deleted.

### Answers and matches
- A household that could host offers 1 to 12 places, and doesn't need cover that day. One that can't host either needs cover or has other plans, and only the first makes the day unsolved.
- While a swap is agreed, a household can't take back its answer for either day, or offer fewer places than it has children coming. It can't change its number of children while it has a host ahead.
- A household's hardest day is the one that the fewest other households could swap for. A tie goes to the day on which the school is shortest of places, and then to the earlier one.
- A day's matches start with any that has a proposal open, and then with the household whose return day is shortest of places.
- Under them come the households that could be asked for a single day, including any that's a match: first those who owe the asker a day, then by most places free, then by name. Three are shown, and the rest on request.
- Parents are shown the school's total of free places, and not each household's.

### Proposals
- A proposal holds no places, so a household can ask several others for the same day. One that stops being possible is closed for good.
- A household can have 30 proposals and requests waiting, and make 100 in a day. Answering, withdrawing and canceling have no limit.
- A proposal runs out at 9:00 am on its first day, by the school's clock, or an hour after it was made if that's later. It never outlasts its first day. It then can't be accepted, declined or withdrawn, and is listed as "No longer possible".
- Both households are shown when it runs out, with the seconds left off, and the email that asks for an answer says so.
- "Add to calendar" saves a copy of an agreed swap's days, which doesn't change if the swap is canceled.

### Canceling
- Either household may cancel until the last day ends, and the swap then shows any day that was given. Whoever cancels is first told who will owe what, and the email says so too.
- A household that cancels is asked about the day that it hosts, if that's today or later. It could still host, which is chosen to begin with, or it can't and needs cover, or it can't and has other plans.
- "We can't host" closes the proposals and requests that need it to host that day, and the dialog first says how many. The email says that it can no longer host then, but not which answer it gave.
- A host with several bookings on a day cancels each by itself, and "We can't host" comes with the last. Until then the dialog says that other children are coming, and the families who are canceled on aren't told that they can no longer host.
- "We can't host" is refused if that day has passed, or if the numbers of proposals, requests or other children for it have changed since the dialog showed them. "We could still host" is never refused for those.

### Balances
- Any two households have one balance, in days, however many children came. One that's square isn't listed.
- A booked day is given once it has passed, or if its guest cancels on the day itself. If its host cancels on the day, it isn't.
- A household that's owed can let the other off a day at a time, which emails them.
- Canceling or letting off is refused if who would owe what has changed since the screen showed it, as it can at midnight. The screen then shows what's so, and they can try again.
- A balance outlasts a household's removal, and the other household still sees it, without the removed one's unsolved days. The removed one's screens show no balances, though the email about a swap that its removal cancels gives that one. If it's let off a day, its email doesn't say by whom.
- Organizers' totals include debts with removed households, and leave out days that are only booked. A household that all of its adults have left is listed for them while it has a total.

### Removing and disabling
- Before a removal, an organizer is told the rule for days owed, and no names. They're never refused a removal or a disabling because they owe a day.
- On a booked day itself, an organizer's action counts as the guest's canceling if they are or have been in the guest household, and aren't now in the host's. Otherwise it counts as the host's.
- Disabling an account stops its emails, and withdraws the invitations that it sent to its household.
- Disabling the last adult who can sign in also removes their household, even one that's waiting, with all the effects and refusals of an organizer's removal. If that's refused, nobody is disabled. The screen warns of it first, and one that was too old to warn is refused. Once the organizer has confirmed that warning, the household is removed even if another adult has joined it since.
- Enabling an adult doesn't let their household back in. One in which nobody can sign in can't be let in, no swap can be proposed to it, and its proposals can't be accepted.

### Emails
- Nobody is emailed about their own action. An email never has contact details, unless someone types them in a message.
- An email that says that a swap is waiting or agreed is dropped if that has changed before it can be sent.
- A closure for today or any of the next seven days is emailed to every household in the swap. Later closures are only emailed to households that had answered all the earlier ones. A break is one email, and starts on the first day that it adds to the list.
- When an adult joins a household that's in the swap, the organizers are emailed, and so is each household with which it has an agreed swap that isn't over. Each person gets one email, which names the adult and the household.
