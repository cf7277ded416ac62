# Notes

## Open questions about the spec
It has an answer for now, which is what the app does.
- **Does a return day count toward the limit of two while it's only booked?** That's a swap's other day, when one of its days had already been given. The ticket only says that it counts once it's given. It has nothing new in return, so until then it's in its guest's total as a booked single day is. Otherwise a household at the limit could claim one owed day twice, and a waiting request could become impossible at midnight with nobody told. The swap itself is never refused for the limit.

## Rules that must always hold

### Swaps and single days
What these notes say of a proposal, a swap or a swap's days goes for a single day too, unless it's about the day in return.

1. Siblings are always placed together.
2. No host gets more children than the places it offered.
3. Both days of a swap are agreed together, or canceled together.
4. A household is never sent to two hosts on the same day.
5. Children are only sent to a host on a day when school is closed and their household needs cover.
6. A swap is only agreed when one household has proposed it and the other has accepted. Its days never change, and once it has ended it stays ended. It only ends without either household's say for a cause that's true: a proposal has run out or become impossible, or one of its closures or households has been removed.
7. Nobody agrees to a day that has passed, and nobody is bound by a proposal that was accepted after it ran out.

### Days owed
8. Every day of cover that's given is returned, still booked to be returned, or counted as owed exactly once. A host's day with one household's children counts once, however often it's booked. Only hosting that household, or being let off by it, lessens a debt.
9. No single day is agreed that raises its guest's total past two. That total is what it owes to each household that's still in the swap, counting the single days and return days booked for its own children as given. What one household owes it doesn't offset what it owes another.

### Who may see and do what
| Who | May see | May do |
|-|-|-|
| A visitor | Nothing | Make an account, and sign in |
| A parent whose household is waiting, or has been removed | The school's name, their own household, and the closure days | Edit their household or leave it, and answer for each closure |
| A parent whose household has been let in | Also the other households' names, adults' names, introductions, numbers of children and the days that they could swap or be asked for, as well as their own swaps and balances, and the unsolved days of a household that they owe | Also propose, accept, decline and cancel their own swaps, let off a household that owes them, and invite another adult into their household |
| An organizer | Every household's name, introduction and number of children, its totals of days owing and owed, everyone's email address, and how well each day is covered | List the closures, rename the school, let households in and remove them, and invite or disable parents |
| An admin | The same | Also choose the organizers, and set the school's time zone |

10. Only an organizer changes the closures, or lets a household in. A swap is only proposed or agreed between households that have been let in, and one that's removed, or left by its last adult, has no swap that isn't over. Nothing that a household changes about itself stops an organizer from removing it.
11. Only a household's own adults speak for it, and an invitation only works while its sender still does.
12. A household's phone number, address and care notes are only shown to its own adults, and to a household that it has an agreed swap with, until that swap's last day. Organizers don't see them.
13. No change leaves a household in the swap with nobody there who can sign in.
14. Only an admin changes the school's time zone.

### Saying that you can't host
15. A canceling and the new answer that's given with it are saved together, or neither is.
16. The choice of answer makes no difference to what the two households owe each other.

### Emails
17. No email says that a day is off if, when it's sent, those children are booked with that host for it.

## Other rules that a user would notice

### Decided by the owner
- A household can ask another to host on one unsolved day, with no day in return. Under each day's matches come the households that could be asked: first those who owe the asker a day, then by most places free, then by name. Three are shown, and the rest on request.
- Any two households have one balance, in days, however many children came. It outlasts a household's removal.
- A booked day is given once it has passed, or if its guest cancels on the day itself. If its host cancels on the day, it isn't.
- A single day that's given counts one to its host. So does the first day of a swap that ends, for any cause, with only that day given. Other swaps count nothing unless they have a return day, nor do those that ended before days were counted.
- A date that already counts as given by that host to that household stays given, and counts nothing more if it's booked again. So the limit of two doesn't stop them from asking for it. If it's booked again in a swap, that swap's other day, its return day, counts one to its host once it's given. Bookings that an older build agreed count as they did.
- A household that's owed can let the other off, a day at a time, which emails them.
- Either household may cancel until the last day ends. A swap is canceled whole, and shows any day that was given. Whoever cancels is first told who will owe what, and the email says so too.
- A household that cancels is asked about the day that it hosts, if that's today or later. It could still host, which is chosen to begin with, or it can't and needs cover, or it can't and has other plans. Either of the last two becomes its answer for that day, and no other answer changes.
- A host with several bookings on a day cancels each by itself, and "We can't host" comes with the last. Until then the dialog says that other children are coming, and the families who are canceled on aren't told that they can no longer host.
- That answer closes the proposals and requests that need it to host that day, and the dialog first says how many. The email about the canceling says that it can no longer host then, but not which answer it gave.
- Before a removal, an organizer is told the rule for days owed, and no names. A removed household's screens show no balances, though the email about a swap that its removal cancels gives that one. If it's let off a day, its email doesn't say by whom. Parents don't see how many places another household has free.
- An organizer can't cancel just one swap, and is never refused a removal or a disabling because they owe a day. On a booked day itself, their action counts as the guest's canceling if they are or have been in the guest household, and aren't now in the host's. Otherwise it counts as the host's.
- A request that would raise its household's total, and leave it above two, is refused with the reason, and one that's waiting is closed. So a day that's owed can always be claimed. Swaps and canceling have no such limit.
- A household doesn't need cover on a day that it could host. Only a day that it can't host counts as unsolved, and it can also say that it has other plans for one.
- For each household, the hardest day is the one that the fewest other households could swap for. A tie goes to the day on which the school is shortest of places, and then to the earlier one.
- One server is one school. Anyone can make an account, but an organizer lets each household in.
- In a day, a household can make up to 100 proposals and send up to 10 invitations, and an account can start up to 5 households. Answering, withdrawing and canceling have no limit.
- A closure for today or any of the next seven days is emailed to every household in the swap, and a break that starts by then is one email. Later closures are only emailed to households that had answered all the earlier ones.
- An email about anything that has closed or been canceled goes by what's booked when it's sent. If the same children are then booked with the same host on one of its days, it says that this day is still on. If that's so of all its days, it isn't sent.

### The rest
- A day passes at midnight in the school's time zone. Today can still be listed, answered for and swapped.
- No closure can be listed until an admin has set the zone, and the organizer's screens say so. Any that an older build listed stay, and go by UTC until then.
- A new time zone is refused while it would change today's date to or from a day of an agreed swap. A proposal that has run out doesn't come back with it.
- A closure can be up to 550 days ahead. A break of up to 31 days is added at once, without its weekends. For its email, it starts on the first day that it adds to the list.
- A household has 1 to 10 children and up to 4 adults, and offers 1 to 12 places. An organizer's own household needs no letting in.
- A proposal holds no places, so a household can ask several others for the same day, with up to 30 proposals waiting. One that stops being possible is closed for good.
- A proposal runs out at 9:00 am on its first day, by the school's clock, or an hour after it was made if that's later. It never outlasts its first day, and one from a build that didn't record when it was made runs out at 9:00 am. It then can't be accepted, declined or withdrawn, and is listed as "No longer possible".
- Both households are shown when a proposal runs out, with the seconds left off, and the email that asks for an answer says so.
- A day's matches start with any that has a proposal open, and then with the household whose return day is shortest of places.
- Requests for single days and proposals of swaps share the limits of 30 waiting and 100 a day. A household that's a match for a swap can be asked for a single day too.
- A household at the limit of two is only offered those that it could still ask, and is told why. A host is never told that the limit is why a request closed.
- Find a swap says when a day already counts with a host. Whoever cancels a booking of such a day is told that it counts as given, even if they're its host.
- Canceling, agreeing a return day, letting someone off and letting a household back in can each raise a total, and so close a request. A single day that's already agreed stays.
- Canceling or letting off is refused if who would owe what has changed since the screen showed it, as it can at midnight. The screen then shows what's so, and they can try again.
- Canceling with "We can't host" is also refused if that day has passed, or if the numbers of proposals, requests or other children for it have changed since the dialog showed them. "We could still host" is never refused for those.
- A balance that's square isn't listed. One with a household that has been removed is, without that household's unsolved days. Organizers' totals include such debts, and leave out days that are only booked. A household that all of its adults have left is listed for them while it has a total.
- While a swap is agreed, a household can't take back its answer for either day, or offer fewer places than it has children coming. It can't change its number of children while it has a host ahead.
- Removing a closure or a household cancels each of its swaps that isn't over, even one whose first day has passed. If a closure is listed again its answers come back, but its swaps don't.
- Letting a household in is refused if its details or its adults have changed since the organizer saw them.
- An adult joins a household by an invitation to their email address. Any adult can remove another, and when one goes, the household's open invitations go too.
- No organizer approves a new adult. When one joins a household that's in the swap, the organizers are emailed, and so is each household with which it has an agreed swap that isn't over. Each person gets one email, which names the adult and the household.
- The last adult, or one who would leave only disabled adults behind, can't leave while a swap is agreed and isn't over. When they do leave, the household is removed, and its contact details and introduction are deleted.
- Disabling an account stops its emails, and withdraws the invitations that it sent to its household.
- Disabling the last adult who can sign in also removes their household, even one that's waiting, with all the effects and refusals of an organizer's removal. If that's refused, nobody is disabled. The screen warns of it first, and one that was too old to warn is refused. Once the organizer has confirmed that warning, the household is removed even if another adult has joined it since.
- Enabling an adult doesn't let their household back in, and one in which nobody can sign in can't be let in.
- A household that an older build left in with nobody who can sign in stays until an organizer removes it. It's still listed as a match, but no swap can be proposed to it, and its proposals can't be accepted.
- An email that says that a swap is waiting or agreed is dropped if that has changed before it can be sent.
- A day that's still on is named in the subject too, and the email leaves out any reason that would rule that day out, such as that its host can no longer host. Its balance is the one from when the booking ended. An email that's dropped stays dropped, and if the new booking is canceled, that has its own.
- Nobody is emailed about their own action. An email never has contact details, unless someone types them in a message.
- "Add to calendar" saves a copy, which doesn't change if the swap is canceled.
